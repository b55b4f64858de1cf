// Why an attempt's chance can be relied on from day to day, and what its choices have to include.
part of attempt

// Whether an attempt's `miss` can be relied on, after the goal's first few days.
pub spec fn Attempt.is_honest(self, goal: Goal, days: Int) -> Bool {
  require 0 <= days <= goal.markets.size

  goal.miss_with(@basket.bought(), days) <= max(@miss, goal.allowed_miss)
}

// Whether an attempt is an earlier one, carried through this market's day.
pub spec fn Attempt.follows(self, earlier: Attempt, market: Market) -> Bool {
  @basket.spends.size == earlier.basket.spends.size
    and (every purchase in earlier.basket.bought() { @basket.bought().has(purchase) })
    and (every purchase in @basket.bought() {
      earlier.basket.bought().has(purchase) or market.sells(purchase)
    })
    and @miss >= miss_after(earlier.miss, market.chance_with(@basket.bought()))
}

pub proof fn stays_honest(goal: Goal, days: Int, attempt: Attempt, choice: Attempt) {
  require 0 <= days < goal.markets.size and attempt.is_honest(goal, days)
  require choice.follows(attempt, goal.markets[days])
  claim choice.is_honest(goal, days + 1)

  more_miss_less(goal, attempt.basket.bought(), choice.basket.bought(), days)
}

pub spec fn Attempt.goes_without(self, earlier: Attempt, market: Market) -> Bool {
  @basket.spends == earlier.basket.spends and @miss == miss_after(earlier.miss, market.free_chance)
}

pub spec fn Attempt.buys(self, earlier: Attempt, offer: Offer) -> Bool {
  @miss == miss_after(earlier.miss, offer.chance)
    and @basket.spends.size == earlier.basket.spends.size
    and (every i, spend in @basket.spends {
      spend == earlier.basket.spends[i] + (if i == offer.supplier { Int(offer.price) } else { 0 })
    })
}

// Whether no choice is left out, but for a pass that would do no better than going without.
pub spec fn has_choices(choices: [Attempt], earlier: Attempt, market: Market) -> Bool {
  (any choice in choices { choice.goes_without(earlier, market) })
    and (every offer in market.offers {
      earlier.miss == 0
        or offer.chance <= market.free_chance
        or (any choice in choices { choice.buys(earlier, offer) })
    })
}
