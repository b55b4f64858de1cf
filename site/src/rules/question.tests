import random
import ./model { least_cost }
import ./samples { drawn_need, sample_need }

fn is_cheapest(question: Question) -> Bool {
  cost = question.answer().advice.cost
  allowed = catalog.filter(satellite => not question.left_out.has(satellite.name))
  least_cost(question.need, allowed, budget: cost) == cost
}

test "no order meets an example's need for less" {
  need = Need { ..each(Example.all).question().need, buys_long_shots: each(true, false) }
  expect is_cheapest(Question { need })
}

test "no order from the real catalog meets a need for less" (seed: u32) {
  set_time_limit(120s)
  var rng = random.new(seed)
  need = drawn_need(edit rng, most_months: 12)
  left_out = Set.of(catalog.map(satellite => satellite.name).filter(_ => rng.below(5) == 0))
  expect is_cheapest(Question { need, left_out })
}

test "no order meets the hardest need that's known for less" {
  set_time_limit(120s)
  need = Need {
    ..sample_need(),
    pace: :three_days,
    width_km: 1,
    months: Set.of(Month.all),
    confidence: each(80, 90),
  }

  expect is_cheapest(Question { need })
}
