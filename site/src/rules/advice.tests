import ./samples { booking, sample_need }

test "each month is judged by its weakest period" {
  need = Need { ..sample_need(), pace: :half_month, months: Set.of([:jan, :feb, :mar]) }
  advice = assess(need, [booking("Nightjar", [0, 16, 32, 60]), booking("Weaver", [50, 51])])

  // Two days of 55% give 79.75%, which is just short. Nothing is booked late in March.
  expect advice.months.map(month => month.weakest) == [chance.certain, 797_500_000, 0]
  expect advice.months.map(month => month.verdict) == [:covered, :at_risk, :blind]
  expect advice.months_judged(:blind) == [:mar]
  expect advice.periods_covered() == 4
  expect advice.sum_of_bills == 4 * 1400 + 20 * 120
}

test "a chance that's exactly the confidence reaches it, and an even chance isn't blind" {
  expect verdict_for(sample_need(), 800_000_000) == :covered
  expect verdict_for(sample_need(), 500_000_000) == :at_risk
  expect verdict_for(sample_need(), 499_999_999) == :blind
}

test "with nothing booked, nothing is paid and every month is blind" {
  advice = assess(sample_need(), [])
  expect advice.sum_of_bills == 0 and advice.months_judged(:blind) == [:jan]
}
