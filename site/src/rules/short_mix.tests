import random
import ./budget { Budget }
import ./calendar { Month }
import ./examples { Example }
import ./mix
import ./model { better_moves, costs_of_covering, idle_passes, next_passes }
import ./question { Question }
import ./samples { busy_fleet, drawn_need, hard_need_for_a_short_budget, named }
import ./satellites { catalog }

fn asked(example: Example, budget: Budget, buys_long_shots: Bool) -> Question {
  Question { need: Need { ..example.question().need, buys_long_shots }, budget }
}

fn paid_passes(advice: Advice) -> List<(Text, Int)> {
  advice.bookings
    .filter(booking => not booking.satellite.is_free())
    .map(booking => (booking.satellite.name, booking.days.size))
}

fn percentages(advice: Advice) -> List<Int> {
  advice.months.map(month => Int(chance.whole_percent(month.weakest)))
}

test "a short budget covers the periods that it can, and spends no more" {
  advice = asked(:town, 12_000, buys_long_shots: false).answer().advice
  expect advice.sum_of_bills == 9800 and paid_passes(advice) == [("Bateleur", 14)]
  expect percentages(advice) == [83, 82, 90, 0]
}

test "what's left goes to the period that couldn't be covered" {
  advice = asked(:town, 12_000, buys_long_shots: true).answer().advice
  expect advice.sum_of_bills == 11_900 and paid_passes(advice) == [("Bateleur", 17)]
  expect percentages(advice) == [83, 82, 90, 38] and advice.months_judged(:blind) == [:nov]

  nearly = asked(:town, 17_399, buys_long_shots: true).answer().advice
  expect nearly.sum_of_bills == 15_400 and paid_passes(nearly) == [("Bateleur", 22)]
  expect percentages(nearly)[3] == 72 and nearly.months_judged(:at_risk) == [:nov]
}

test "a budget that's under every minimum orders nothing" {
  expect asked(:town, 2799, buys_long_shots: true).answer().advice.orders == []
  expect asked(:town, 2800, buys_long_shots: true).answer().advice.months_judged(:covered) == [:aug]
}

test "long shots take what's left of the maize's budget, until no pass is affordable" {
  expect asked(:maize, 30_000, buys_long_shots: true).answer().advice.periods_covered() == 20
  advice = asked(:maize, 50_000, buys_long_shots: true).answer().advice
  expect advice.periods_covered() == 22 and 50_000 - 380 < advice.sum_of_bills <= 50_000
}

test "a camera's pass isn't kept once infrared is bought for its day" {
  // Over a small area Weaver is the better value, so it takes every day before Sunbird gets one.
  need = Need { ..Example.maize.question().need, width_km: 10, length_km: 10 }
  advice = Question { need, budget: 40_000 }.answer().advice
  expect paid_passes(advice).size == 2 and idle_passes(need, advice.bookings) == []
  expect 40_000 - 380 < advice.sum_of_bills <= 40_000
}

test "a budget that's enough changes nothing" {
  question = asked(each(Example.all), 0, buys_long_shots: each(true, false))
  whole = mix.recommend(question.need, catalog)
  budget = Budget(whole.sum_of_bills + each(0, 1, 900_000_000))
  expect Question { ..question, budget }.answer().advice == whole
}

fn flood_for(budget: Budget) -> (Int, Int) {
  advice = asked(:flood, budget, buys_long_shots: false).answer().advice
  (advice.sum_of_bills, advice.periods_covered())
}

test flood_for {
  0      => (0, 8)
  5599   => (0, 8)
  5600   => (5600, 12)
  39_999 => (21_000, 23)
  40_000 => (40_000, 24)
}

test "one dollar more can change the supplier" {
  need = Need {
    ..Example.road.question().need,
    place: :ashanti,
    width_km: 50,
    length_km: 50,
    months: Set.of([:jan, :feb, :mar, :apr]),
    buys_long_shots: false,
  }

  less = Question { need, budget: 5599 }.answer().advice
  expect less.sum_of_bills == 4320
    and less.periods_covered() == 3
    and paid_passes(less) == [("Weaver", 9)]
  more = Question { need, budget: 5600 }.answer().advice
  expect more.periods_covered() == 4 and paid_passes(more) == [("Nightjar", 4)]
}

test "no budget is named that the field wouldn't take" {
  // Each of Fish Owl's passes takes 10,000 scenes, for $19 million.
  need = Need {
    ..Example.flood.question().need,
    width_km: 1000,
    length_km: 1000,
    months: Set.of(Month.all),
  }

  expect least_bills_to_cover(need, [named("Fish Owl")], 52) == 988_000_000
  expect least_bills_to_cover(need, [named("Fish Owl")], 53) is none
}

// Compares the mix with the plain model, at a limit and just under what the mix needed of it.
fn check_against_model(need: Need, fleet: [Satellite], limit_on_bills: Dollars) {
  costs = costs_of_covering(need, fleet, limit_on_bills)
  for limit in [Int(limit_on_bills), max(0, costs[costs.size - 1] - 1)] {
    advice = recommend_within(need, fleet, limit)
    most = costs.count(cost => cost <= limit) - 1
    expect advice.sum_of_bills <= limit and advice.periods_covered() == most
    if need.buys_long_shots {
      expect next_passes(need, fleet, advice.bookings, limit) == []
    } else {
      expect advice.sum_of_bills == costs[most]
    }

    if most + 1 < costs.size {
      expect least_bills_to_cover(need, fleet, most + 1) == costs[most + 1]
    }

    expect better_moves(need, advice.bookings) == []
    expect idle_passes(need, advice.bookings) == []
  }
}

// Any sum up to the whole answer's, but often a small one, where minimums matter most.
fn drawn_limit(edit rng: random.Rng, need: Need, fleet: [Satellite]) -> Dollars {
  most = min(mix.recommend(need, fleet).sum_of_bills, [15_000, largest_budget][rng.below(2)])
  rng.below(most + 1)
}

test "no order covers more, or as much for less, with the real catalog" (seed: u32) {
  set_time_limit(120s)
  var rng = random.new(seed)
  need = drawn_need(edit rng, most_months: 6)
  fleet = catalog.filter(_ => rng.below(5) > 0)
  check_against_model(need, fleet, drawn_limit(edit rng, need, fleet))
}

test "no order covers more, or as much for less, where paid passes compete on most days" (
  seed: u32,
) {
  set_time_limit(120s)
  var rng = random.new(seed)
  need = drawn_need(edit rng, most_months: 2)
  fleet = busy_fleet(edit rng)
  check_against_model(need, fleet, drawn_limit(edit rng, need, fleet))
}

test "no order covers more, or as much for less, where most of the money goes on long shots" (
  seed: u32,
) {
  set_time_limit(120s)
  var rng = random.new(seed)
  need = Need {
    ..drawn_need(edit rng, most_months: 6),
    subject_meters: 15,
    needs_color: true,
    pace: :three_days,
    length_km: 20,
    confidence: 95,
    buys_long_shots: true,
  }

  check_against_model(need, catalog, rng.below(mix.recommend(need, catalog).sum_of_bills + 1))
}

test "no order covers more, or as much for less, for a need that's hard with a short budget" {
  set_time_limit(120s)
  check_against_model(hard_need_for_a_short_budget(), catalog, 107_279)
}
