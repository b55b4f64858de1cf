test tax_on {
  17_400, 18 => 3132
  2880, 18   => 519
  46_560, 7  => 3260
  154_000, 7 => 10_780
  1, 1       => 1
  0, 18      => 0
  17_400, 0  => 0
}

test most_before_tax {
  20_532, 18      => 17_400
  20_531, 18      => 17_399
  3399, 18        => 2880
  3398, 18        => 2879
  1, 1            => 0
  999_999_999, 50 => 666_666_666
  999_999_999, 0  => 999_999_999
}
