// Finds the cheapest passes to buy, so that every period reaches its goal.
//
// If there were no minimum orders, each period could be settled by itself. A minimum ties them
// together, since a pass is free until its supplier's minimum is used up. So the search first
// settles each period alone, and then goes through the whole season looking for something cheaper.
//
// rationing.stet is a second search, for when only some of the goals can be met. Both are made from
// what's in market/. This one carries a single lot of attempts through the season in date order,
// while that one takes the cheapest goals first, and so has to work out each one's ways by
// themselves. It could meet every goal too, but where orders tie it would choose other passes.
import ./market/attempt { Attempt, stays_honest }
import ./market/basket { Basket }
import ./market/goal { Goal, Market, Purchase, are_on_sale, same_miss, stays_met }
import ./market/outclassed { without_outclassed }
import ./satellites { Dollars }

const stages = 4

// Every goal has to be within reach. `minimums` has each supplier's smallest bill.
pub fn cheapest_purchases(all_goals: [Goal], minimums: [Dollars]) -> List<Purchase> {
  claim are_on_sale(all_goals, result)
  claim every goal in all_goals { goal.is_met_by(result) }

  goals = without_outclassed(all_goals, minimums)
  alone = goals.map(goal => cheapest_alone(goal, minimums.size))
  first_guess = alone.flat_map(basket => basket.purchases())
  prove every i, goal in goals { goal.is_met_by(first_guess) } by {
    stays_met(goal, alone[i].bought(), first_guess)
  }

  prove every i, goal in all_goals { goal.is_met_by(first_guess) } by {
    same_miss(goals[i], goal, first_guess, goal.markets.size)
  }

  least = alone.sum(basket => basket.spent)
  room = bill_for_all(alone, minimums) - least
  if room == 0 { return first_guess }

  // The work grows steeply with the ceiling, and whatever is found under a low one is the cheapest
  // of all. So the ceiling is raised in stages, up to the first guess's bill.
  for stage in 1..=stages {
    ceiling = least + room * stage / stages
    if cheapest_under(ceiling, goals, alone, minimums) is some(basket) { return basket.purchases() }
  }

  first_guess
}

fn bill_for_all(baskets: [Basket], minimums: [Dollars]) -> Int {
  var all = Basket.empty(minimums.size)
  for basket in baskets { all = all.joined(basket) }
  all.bill(minimums)
}

// An attempt is dropped as soon as it's sure to reach the ceiling. `alone` has the cheapest basket
// for each goal by itself, which is the least that the goal can add.
fn cheapest_under(ceiling: Int, goals: [Goal], alone: [Basket], minimums: [Dollars]) -> Basket? {
  claim if result is some(basket) { are_on_sale(goals, basket.bought()) }
  claim if result is some(basket) {
    every goal in goals { goal.is_met_by(basket.bought()) }
  }

  var baskets: List<Basket> = [Basket.empty(minimums.size)]
  var least_to_come = alone.sum(basket => basket.spent)
  for i, goal in goals {
    invariant every basket in baskets { are_on_sale(goals, basket.bought()) }
    invariant every basket in baskets {
      every done in goals[..i] { done.is_met_by(basket.bought()) }
    }

    least_to_come -= alone[i].spent
    baskets = pursue(
      goal,
      baskets,
      minimums,
      basket => basket.spent + least_to_come < ceiling and basket.bill(minimums) < ceiling,
    )
  }

  baskets.min_by(basket => basket.bill(minimums))
}

fn cheapest_alone(goal: Goal, suppliers: Size) -> Basket {
  claim every purchase in result.bought() { goal.sells(purchase) }
  claim goal.is_met_by(result.bought())

  no_minimums: List<Dollars> = List.filled(suppliers, 0)
  baskets = pursue(goal, [Basket.empty(suppliers)], no_minimums, _ => true)
  baskets.min_by(basket => basket.spent) else panic("a goal is out of reach")
}

// Whether a basket has all that it started with, and nothing else but what the goal sells.
spec fn adds_only_what_it_sells(goal: Goal, start: Basket, basket: Basket) -> Bool {
  (every purchase in start.bought() { basket.bought().has(purchase) })
    and (every purchase in basket.bought() { start.bought().has(purchase) or goal.sells(purchase) })
}

// Carries the baskets through a period's days, and returns those that reach its goal.
fn pursue(
  goal: Goal,
  starts: [Basket],
  minimums: [Dollars],
  is_promising: fn(Basket) -> Bool,
) -> List<Basket> {
  claim every basket in result {
    any start in starts { adds_only_what_it_sells(goal, start, basket) }
  }

  claim every basket in result { goal.is_met_by(basket.bought()) }

  var attempts = starts.map(start => Attempt.starting_with(start))
  for days, market in goal.markets {
    invariant every attempt in attempts { attempt.is_honest(goal, days) }
    invariant every attempt in attempts {
      any start in starts { adds_only_what_it_sells(goal, start, attempt.basket) }
    }

    var next = promising_choices(attempts, market, is_promising)
    prove every choice in next {
      every attempt in attempts {
        if choice.follows(attempt, market) { choice.is_honest(goal, days + 1) }
      }
    } by {
      stays_honest(goal, days, attempt, choice)
    }

    // Once the goal is reached, a smaller chance of a miss is worth nothing more.
    for edit attempt in next {
      if attempt.miss <= goal.allowed_miss { attempt.miss = 0 }
    }

    attempts = best_toward_minimums(next, minimums)
  }

  attempts.filter(attempt => attempt.miss == 0).map(attempt => attempt.basket)
}

// The search spends much of its time here, and `filter` would copy each choice that it kept.
fn promising_choices(
  attempts: [Attempt],
  market: Market,
  is_promising: fn(Basket) -> Bool,
) -> List<Attempt> {
  claim every choice in result {
    any attempt in attempts { choice.follows(attempt, market) }
  }

  var promising = List<Attempt>()
  for attempt in attempts {
    for choice in take attempt.choices(market) {
      if is_promising(choice.basket) { promising.push(choice) }
    }
  }

  promising
}

// Of the attempts that are equally far toward each minimum, one is dropped if another is no
// likelier to miss and has spent no more. They can be many, and sorting saves comparing each with
// the rest. Their order here also decides which is chosen among orders that cost the same.
fn best_toward_minimums(take attempts: List<Attempt>, minimums: [Dollars]) -> List<Attempt> {
  claim every attempt in result { (old attempts).has(attempt) }

  attempts.sort_with((one, other) => {
    order = one.basket.compare_toward(other.basket, minimums)
    order < 0 or (order == 0 and (one.miss, one.basket.spent) < (other.miss, other.basket.spent))
  })

  var kept = List<Attempt>()
  for attempt in take attempts {
    is_beaten = kept.last() is some(last)
      and last.basket.compare_toward(attempt.basket, minimums) == 0
      and last.basket.spent <= attempt.basket.spent
    if not is_beaten { kept.push(attempt) }
  }

  kept
}
