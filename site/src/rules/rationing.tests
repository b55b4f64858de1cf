import random
import ./calendar { Day }
import ./chance { certain, one_percent }
import ./market/goal { Market, Offer, Purchase }
import ./sky { Percent }

fn sure_goal(day: Day, prices: [Dollars?]) -> Goal {
  var offers = List<Offer>()
  for supplier, price in prices {
    if price is some(dollars) { offers.push(Offer { supplier, price: dollars, chance: 100 }) }
  }

  Goal { markets: [Market { day, free_chance: 0, offers }], allowed_miss: 0 }
}

fn days_bought(goals: [Goal], minimums: [Dollars], limit_on_bills: Dollars) -> List<Day> {
  meet_most(goals, minimums, limit_on_bills).purchases().map(purchase => purchase.day).sorted()
}

test "the cheapest goal is given up, if its minimum would keep out two dearer ones" {
  goals = [sure_goal(0, [10, none]), sure_goal(1, [none, 30]), sure_goal(2, [none, 30])]
  expect [49, 50, 59, 60, 109, 110].map(
    limit_on_bills => days_bought(goals, [50, 60], limit_on_bills)
  ) == [[], [0], [0], [1, 2], [1, 2], [0, 1, 2]]
}

test "no more is spent than so many goals need" {
  goals = [sure_goal(0, [40]), sure_goal(1, [10]), sure_goal(2, [30])]
  expect days_bought(goals, [1], 79) == [1, 2]
}

expect days_bought([], [10], 100) == []
expect meet_some([sure_goal(0, [10])], 2, [10], 100) is none

// Four goals of two days each, with up to three suppliers on a day.
fn drawn_goals(edit rng: random.Rng) -> List<Goal> {
  var goals = List<Goal>()
  for first in 0..8 by 2 {
    var markets = List<Market>()
    for day in first..first + 2 {
      var offers = List<Offer>()
      for supplier in 0..3 {
        chance: Percent = [50, 60, 100][supplier]
        if rng.below(3) > 0 {
          offers.push(Offer { supplier, price: 1 + rng.below(9), chance })
        }
      }

      markets.push(Market { day, free_chance: if rng.below(4) == 0 { 50 } else { 0 }, offers })
    }

    goal = Goal { markets, allowed_miss: [20, 25, 40, 50][rng.below(4)] * one_percent }
    if is_met(goal, markets.flat_map(on_sale)) { goals.push(goal) }
  }

  goals
}

fn on_sale(market: Market) -> List<Purchase> {
  market.offers.map(offer => Purchase { day: market.day, offer })
}

fn is_met(goal: Goal, purchases: [Purchase]) -> Bool {
  var miss: Int = certain
  for market in goal.markets {
    best = purchases.filter(one => one.day == market.day).map(one => one.offer.chance).max() else 0
    miss = miss * (100 - max(best, market.free_chance)) / 100
  }

  miss <= goal.allowed_miss
}

fn plain_bill(purchases: [Purchase], minimums: [Dollars]) -> Int {
  var total = 0
  for supplier, minimum in minimums {
    own = purchases.filter(one => one.offer.supplier == supplier)
    if not own.is_empty() { total += max(minimum, own.sum(one => one.offer.price)) }
  }

  total
}

test "no choice of passes meets as many goals for less, or more within the limit" (seed: u32) {
  set_time_limit(120s)
  var rng = random.new(seed)
  goals = drawn_goals(edit rng)
  minimums: List<Dollars> = List.filled_by(3, _ => 1 + rng.below(20))

  var choices: List<List<Purchase>> = [[]]
  for market in goals.flat_map(goal => goal.markets) {
    choices += choices.flat_map(choice => on_sale(market).map(one => choice + [one]))
  }

  scores = Set.of(
    choices.map(
      choice => (goals.count(goal => is_met(goal, choice)), -plain_bill(choice, minimums))
    )
  )
  for limit_on_bills in 0..60 {
    bought = meet_most(goals, minimums, limit_on_bills).purchases()
    expect (goals.count(goal => is_met(goal, bought)), -plain_bill(bought, minimums))
      == scores.keys().filter(score => -score.1 <= limit_on_bills).max()
  }
}
