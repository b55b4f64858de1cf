// Finds the cheapest passes to buy, so that every period reaches its goal.
//
// If there were no minimum orders, each period could be settled by itself. A minimum ties them
// together, since a pass is free until its supplier's minimum is used up. So the search first
// settles each period alone, and then goes through the whole season looking for something cheaper.
import ./chance { Chance, certain, miss_after }
import ./market/goal {
  Goal, Market, Offer, Purchase, are_on_sale, more_miss_less, same_miss, stays_met,
}
import ./market/outclassed { without_outclassed }
import ./satellites { Dollars }

part proofs/search

const stages = 4

// Drafts share their earlier purchases, so that adding one doesn't copy the rest.
type Trail = start | after(Purchase, Frozen<Trail>)

// The purchases up to some day. Only `miss` and `toward_minimum` bear on the days that follow.
data Draft {
  trail: Frozen<Trail>,
  // The price of its passes, before any order is raised to its minimum.
  spent: Int,
  // What it has spent with each supplier, counted no higher than that supplier's minimum.
  toward_minimum: List<Int>,
  // The chance of no view yet in this period, or 0 once the period has reached its goal.
  miss: Chance,
}

// Every goal has to be within reach. `minimums` has each supplier's smallest bill.
pub fn cheapest_purchases(all_goals: [Goal], minimums: [Dollars]) -> List<Purchase> {
  claim are_on_sale(all_goals, result)
  claim every goal in all_goals { goal.is_met_by(result) }

  goals = without_outclassed(all_goals, minimums)
  alone = goals.map(goal => cheapest_alone(goal, minimums.size))
  first_guess = alone.flat_map(draft => draft.purchases())
  prove every i, goal in goals { goal.is_met_by(first_guess) } by {
    stays_met(goal, alone[i].bought(), first_guess)
  }

  prove every i, goal in all_goals { goal.is_met_by(first_guess) } by {
    same_miss(goals[i], goal, first_guess, goal.markets.size)
  }

  least = alone.sum(draft => draft.spent)
  room = bill(first_guess, minimums) - least
  if room == 0 { return first_guess }

  // The work grows steeply with the ceiling, and whatever is found under a low one is the cheapest
  // of all. So the ceiling is raised in stages, up to the first guess's bill.
  for stage in 1..=stages {
    ceiling = least + room * stage / stages
    if cheapest_under(ceiling, goals, alone, minimums) is some(draft) { return draft.purchases() }
  }

  first_guess
}

// A draft is dropped as soon as it's sure to reach the ceiling. `alone` has the cheapest draft for
// each goal by itself, which is the least that the goal can add.
fn cheapest_under(ceiling: Int, goals: [Goal], alone: [Draft], minimums: [Dollars]) -> Draft? {
  claim if result is some(draft) { are_on_sale(goals, draft.bought()) }
  claim if result is some(draft) {
    every goal in goals { goal.is_met_by(draft.bought()) }
  }

  var drafts: List<Draft> = [empty_draft(minimums.size)]
  var least_to_come = alone.sum(draft => draft.spent)
  for i, goal in goals {
    invariant every draft in drafts { are_on_sale(goals, draft.bought()) }
    invariant every draft in drafts {
      every done in goals[..i] { done.is_met_by(draft.bought()) }
    }

    least_to_come -= alone[i].spent
    drafts = pursue(
      goal,
      drafts,
      minimums,
      draft => draft.spent + max(least_to_come, draft.top_up(minimums)) < ceiling,
    )
  }

  drafts.min_by(draft => draft.spent + draft.top_up(minimums))
}

fn cheapest_alone(goal: Goal, suppliers: Size) -> Draft {
  claim every purchase in result.bought() { goal.sells(purchase) }
  claim goal.is_met_by(result.bought())

  no_minimums: List<Dollars> = List.filled(suppliers, 0)
  drafts = pursue(goal, [empty_draft(suppliers)], no_minimums, _ => true)
  drafts.min_by(draft => draft.spent) else panic("a goal is out of reach")
}

// Carries the drafts through a period's days, and returns those that reach its goal.
fn pursue(
  goal: Goal,
  starts: [Draft],
  minimums: [Dollars],
  is_promising: fn(Draft) -> Bool,
) -> List<Draft> {
  claim every draft in result {
    any start in starts { draft.follows(start, goal) }
  }

  claim every draft in result { goal.is_met_by(draft.bought()) }

  var drafts = starts.map(draft => Draft { ..draft, miss: certain })
  for days, market in goal.markets {
    invariant every draft in drafts { draft.is_honest(goal, days) }
    invariant every draft in drafts {
      any start in starts { draft.follows(start, goal) }
    }

    prove every draft in drafts {
      every choice in draft.choices(market, minimums) { choice.is_honest(goal, days + 1) }
    } by {
      stays_honest(goal, days, draft, choice)
    }

    var next = drafts.flat_map(draft => draft.choices(market, minimums).filter(is_promising))
    for edit draft in next {
      if draft.miss <= goal.allowed_miss { draft.miss = 0 }
    }

    drafts = unbeaten(next)
  }

  drafts.filter(draft => draft.miss == 0)
}

// A draft can go without on this day, or buy any pass that sees more than the free ones do.
fn Draft.choices(self, market: Market, minimums: [Dollars]) -> List<Draft> {
  claim every choice in result {
    choice.bought() == @bought()
      or (any offer in market.offers {
        choice.bought() == @bought() + [Purchase { day: market.day, offer }]
      })
  }

  claim every choice in result {
    choice.miss >= miss_after(@miss, market.chance_with(choice.bought()))
  }

  var choices: List<Draft> = [Draft { ..self, miss: miss_after(@miss, market.free_chance) }]
  for offer in market.offers {
    if @miss > 0 and offer.chance > market.free_chance {
      choices.push(@buy(Purchase { day: market.day, offer }, minimums))
    }
  }

  choices
}

fn Draft.buy(self, purchase: Purchase, minimums: [Dollars]) -> Draft {
  claim result.bought() == @bought() + [purchase]

  Offer { supplier, price, chance } = purchase.offer
  var toward_minimum = copy @toward_minimum
  toward_minimum[supplier] = min(toward_minimum[supplier] + price, minimums[supplier])
  Draft {
    trail: Frozen.of(:after(purchase, @trail)),
    spent: @spent + price,
    toward_minimum,
    miss: miss_after(@miss, chance),
  }
}

// One draft beats another that's as far toward each minimum, if it's no likelier to miss and has
// spent no more.
fn unbeaten(take drafts: List<Draft>) -> List<Draft> {
  claim every draft in result { (old drafts).has(draft) }

  drafts.sort_by(draft => (draft.toward_minimum[..], draft.miss, draft.spent))
  var kept = List<Draft>()
  for draft in take drafts {
    is_beaten = kept.last() is some(last)
      and last.toward_minimum == draft.toward_minimum
      and last.spent <= draft.spent
    if not is_beaten { kept.push(draft) }
  }

  kept
}

fn empty_draft(suppliers: Size) -> Draft {
  Draft {
    trail: Frozen.of(:start),
    spent: 0,
    toward_minimum: List.filled(suppliers, 0),
    miss: certain,
  }
}

// What it would cost to raise each order that has been begun to its minimum.
fn Draft.top_up(self, minimums: [Dollars]) -> Int {
  var total = 0
  for supplier, so_far in @toward_minimum {
    if so_far > 0 { total += minimums[supplier] - so_far }
  }

  total
}

fn bill(purchases: [Purchase], minimums: [Dollars]) -> Int {
  var draft = empty_draft(minimums.size)
  for purchase in purchases { draft = draft.buy(purchase, minimums) }
  draft.spent + draft.top_up(minimums)
}

fn Draft.purchases(self) -> List<Purchase> {
  claim result == @bought()

  var purchases = List<Purchase>(), trail = @trail
  while trail is :after(purchase, earlier) {
    invariant trail.value.listed() + purchases.reversed() == @bought()

    purchases.push(purchase)
    trail = earlier
  }

  purchases.reversed()
}
