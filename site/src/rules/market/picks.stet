// Any choice of passes at all, for the claims that none does better than a search. `picks` has
// the number of the supplier that's bought from on each day, or -1. None of this runs.
import ../chance { Chance, certain, miss_after }
import ../satellites { Dollars }
import ../sky { Percent }
import ./basket { charge }
import ./goal { Goal, Market, Offer }

pub spec fn pick_on(picks: [Int], day: Int) -> Int { picks.get(day) else -1 }

pub spec fn picked(market: Market, picks: [Int]) -> Offer? {
  market.offer_of(pick_on(picks, market.day))
}

pub spec fn picked_chance(market: Market, picks: [Int]) -> Percent {
  if picked(market, picks) is some(offer) {
    max(offer.chance, market.free_chance)
  } else {
    market.free_chance
  }
}

pub spec fn picked_price(market: Market, picks: [Int], supplier: Int) -> Int {
  if picked(market, picks) is some(offer) and offer.supplier == supplier { offer.price } else { 0 }
}

// The chance of no view in the goal's first few days.
pub spec fn picked_miss(goal: Goal, picks: [Int], days: Int) -> Chance {
  require 0 <= days <= goal.markets.size
  decreases days

  if days == 0 { return certain }
  miss_after(picked_miss(goal, picks, days - 1), picked_chance(goal.markets[days - 1], picks))
}

pub spec fn is_picked(goal: Goal, picks: [Int]) -> Bool {
  picked_miss(goal, picks, goal.markets.size) <= goal.allowed_miss
}

pub spec fn spend_on(markets: [Market], picks: [Int], supplier: Int) -> Int {
  claim result >= 0

  markets.sum(market => picked_price(market, picks, supplier))
}

pub spec fn spend_over(goals: [Goal], picks: [Int], supplier: Int) -> Int {
  claim result >= 0

  goals.sum(goal => spend_on(goal.markets, picks, supplier))
}

pub spec fn picked_bill(goals: [Goal], picks: [Int], minimums: [Dollars]) -> Int {
  range_list(0, minimums.size).sum(i => charge(spend_over(goals, picks, i), minimums[i]))
}

// Whether the picks are on sale, meet this many of the goals, and cost no more than the limit.
pub spec fn meets_enough_within(
  picks: [Int],
  goals: [Goal],
  wanted: Int,
  minimums: [Dollars],
  limit: Int,
) -> Bool {
  (every goal in goals {
    every market in goal.markets {
      pick_on(picks, market.day) < 0 or picked(market, picks) is not none
    }
  })
    and goals.count(goal => is_picked(goal, picks)) >= wanted
    and picked_bill(goals, picks, minimums) <= limit
}

pub spec fn can_meet(goals: [Goal], wanted: Int, minimums: [Dollars], limit: Int) -> Bool {
  any picks: List<Int> { meets_enough_within(picks, goals, wanted, minimums, limit) }
}

// Whether the first goals can do whatever the second can, at no more cost.
pub spec fn loses_nothing(narrowed: [Goal], goals: [Goal], minimums: [Dollars]) -> Bool {
  every wanted: Int {
    every limit: Int {
      if can_meet(goals, wanted, minimums, limit) { can_meet(narrowed, wanted, minimums, limit) }
    }
  }
}
