test "a budget reads the same with or without commas or a dollar sign" (dollars: Budget) {
  for figure in ["{dollars}", dollars.with_commas()] {
    expect read_budget(figure) == dollars and read_budget(" ${figure} ") == dollars
  }
}

expect read_budget("0") == 0 and read_budget("$999,999,999") == 999_999_999

test "a budget that isn't whole dollars within the limits is refused" {
  expect read_budget(each("-5", "+5", "12.50", "12.00", "lots", "12k", "1e3", "12 000")) is none
  expect read_budget(each("1000000000", "1,000,000,000", "9".repeat(40))) is none
  expect read_budget(each("$", "$$5", "5$", ",", ",500", "500,", "12,50", "1,2000")) is none
}
