test "a rate reads the same with or without a percent sign" {
  rate = each(0..=50)
  expect read_rate("{rate}") == rate and read_rate(" {rate}% ") == rate
}

expect read_rate("") == 0 and read_rate("  ") == 0

test "a rate that isn't a whole percentage from 0 to 50 is refused" {
  expect read_rate(each("-1", "+1", "7.5", "7,5", "18.0", "51", "51%", "9".repeat(40))) is none
  expect read_rate(each("vat", "%", "%18", "18%%", "1 8", "1e1")) is none
}

test tax_on {
  17_400, 18 => 3132
  2880, 18   => 519
  46_560, 7  => 3260
  154_000, 7 => 10_780
  1, 1       => 1
  0, 18      => 0
  17_400, 0  => 0
}

test most_before_tax {
  20_532, 18      => 17_400
  20_531, 18      => 17_399
  3399, 18        => 2880
  3398, 18        => 2879
  1, 1            => 0
  999_999_999, 50 => 666_666_666
  999_999_999, 0  => 999_999_999
}
