// Why a goal that's met stays met, whatever else is bought or taken off sale.
part of goal

// Whether a goal is the same as another, except that it may have fewer offers.
pub spec fn Goal.narrows(self, whole: Goal) -> Bool {
  @allowed_miss == whole.allowed_miss
    and @markets.size == whole.markets.size
    and (every i, market in @markets { market.narrows(whole.markets[i]) })
}

pub spec fn Market.narrows(self, whole: Market) -> Bool {
  @day == whole.day
    and @free_chance == whole.free_chance
    and (every offer in @offers { whole.offers.has(offer) })
}

// Buying more never makes a period likelier to be missed.
pub proof fn more_miss_less(goal: Goal, fewer: [Purchase], more: [Purchase], days: Int) {
  require 0 <= days <= goal.markets.size
  require every purchase in fewer { more.has(purchase) }
  claim goal.miss_with(more, days) <= goal.miss_with(fewer, days)

  if days > 0 {
    more_miss_less(goal, fewer, more, days - 1)
    market = goal.markets[days - 1]
    chance.better_days_miss_less(
      goal.miss_with(more, days - 1),
      market.chance_with(more),
      goal.miss_with(fewer, days - 1),
      market.chance_with(fewer),
    )
  }
}

pub proof fn stays_met(goal: Goal, fewer: [Purchase], more: [Purchase]) {
  about goal.is_met_by(fewer), goal.is_met_by(more)

  require goal.is_met_by(fewer) and (every purchase in fewer { more.has(purchase) })

  claim goal.is_met_by(more)

  more_miss_less(goal, fewer, more, goal.markets.size)
}

// What some purchases achieve doesn't depend on what else was on offer.
pub proof fn same_miss(goal: Goal, whole: Goal, purchases: [Purchase], days: Int) {
  require goal.narrows(whole) and 0 <= days <= goal.markets.size
  claim goal.miss_with(purchases, days) == whole.miss_with(purchases, days)

  if days > 0 { same_miss(goal, whole, purchases, days - 1) }
}

pub proof fn same_goals_met(goals: [Goal], wholes: [Goal], purchases: [Purchase]) {
  require goals.size == wholes.size and (every i, goal in goals { goal.narrows(wholes[i]) })
  claim goals.count(goal => goal.is_met_by(purchases))
    == wholes.count(whole => whole.is_met_by(purchases))

  if goals.size > 0 {
    last = goals.size - 1
    same_goals_met(goals[..last], wholes[..last], purchases)
    same_miss(goals[last], wholes[last], purchases, goals[last].markets.size)
  }
}
