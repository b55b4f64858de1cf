import random
import ./examples { Example }
import ./model { costs_of_covering, least_cost }
import ./samples { drawn_need, hard_need_for_no_limit }

fn is_cheapest(question: Question) -> Bool {
  cost = question.answer().advice.sum_of_bills
  allowed = catalog.filter(satellite => not question.left_out.has(satellite.name))
  least_cost(question.need, allowed, limit_on_bills: cost) == cost
}

test "no order meets an example's need for less" {
  need = Need { ..each(Example.all).question().need, buys_long_shots: each(true, false) }
  expect is_cheapest(Question { need })
}

test "no order from the real catalog meets a need for less" (seed: u32) {
  set_time_limit(120s)
  var rng = random.new(seed)
  need = drawn_need(edit rng, most_months: 12)
  left_out = Set.of(catalog.map(satellite => satellite.name).filter(_ => rng.below(5) == 0))
  expect is_cheapest(Question { need, left_out })
}

test "no order costs less, for a need that's hard with no limit" {
  set_time_limit(120s)
  expect is_cheapest(Question {
    need: Need { ..hard_need_for_no_limit(), confidence: each(80, 90) },
  })
}

fn taxed(example: Example, tax_rate: Rate) -> (Int, Int, Int) {
  answer = Question { ..example.question(), tax_rate }.answer()
  (answer.advice.sum_of_bills, answer.tax(), answer.total())
}

test taxed {
  :town, 18    => (17_400, 3132, 20_532)
  :town, 50    => (17_400, 8700, 26_100)
  :town, 0     => (17_400, 0, 17_400)
  :road, 7     => (46_560, 3260, 49_820)
  :flood, 7    => (154_000, 10_780, 164_780)
  :grazing, 18 => (0, 0, 0)
}

test "the tax is rounded once, and not for each supplier" {
  // By themselves, these would have $260 and $293 of tax.
  need = Need { ..Example.maize.question().need, confidence: 60 }
  answer = Question { need, tax_rate: 1 }.answer()
  expect answer.advice.orders.map(order => order.bill.cost) == [25_920, 29_260, 0]
  expect answer.tax() == 552 and answer.total() == 55_732
}

// The town's total and the periods that it covers, with 18% of tax.
fn taxed_town_for(budget: Budget) -> (Int, Int) {
  answer = Question { ..Example.town.question(), budget, tax_rate: 18 }.answer()
  (answer.total(), answer.advice.periods_covered())
}

test taxed_town_for {
  20_532 => (20_532, 4)
  20_531 => (18_172, 3)
  17_400 => (17_346, 3)
  12_000 => (11_564, 3)
  3304   => (3304, 1)
  3303   => (0, 0)
}

// This counts in cents, and shares nothing with tax.stet.
fn plain_total(bills: Int, rate: Int) -> Int {
  cents = bills * (100 + rate)
  if cents % 100 == 0 { cents / 100 } else { cents / 100 + 1 }
}

test "a budget covers as many periods as it can pay for with their tax" (seed: u32) {
  set_time_limit(120s)
  var rng = random.new(seed)
  question = Question { need: drawn_need(edit rng, most_months: 3), tax_rate: Rate(rng.below(51)) }
  budget = Budget(rng.below(min(question.answer().total(), 100_000) + 1))
  totals = costs_of_covering(question.need, catalog, budget)
    .map(bills => plain_total(bills, question.tax_rate))
    .filter(total => total <= budget)

  // The least budget for that many periods, and a dollar less, are where rounding could go wrong.
  least = totals[totals.size - 1]
  for limit in [Int(budget), least, max(0, least - 1)] {
    answer = Question { ..question, budget: Budget(limit) }.answer()
    expect answer.total() == plain_total(answer.advice.sum_of_bills, question.tax_rate)
    expect answer.total() <= limit
    expect answer.advice.periods_covered() == totals.count(total => total <= limit) - 1
  }
}
