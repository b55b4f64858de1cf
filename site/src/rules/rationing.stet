// Finds the cheapest passes that meet some number of goals, when there isn't money for them all.
//
// It first lists the few ways of meeting each goal that could be worth having. Then it goes through
// the goals, cheapest first, and either meets each in one of those ways or skips it.
// search.stet says why that isn't the way to meet them all.
import ./chance { Chance, miss_after }
import ./market/attempt { Attempt, has_choices, stays_honest }
import ./market/basket { Basket, charge }
import ./market/goal { Goal, are_on_sale, same_goals_met, stays_met }
import ./market/outclassed { without_outclassed }
import ./market/picks {
  can_meet, is_picked, loses_nothing, meets_enough_within, picked_bill, picked_chance, picked_miss,
  picked_price, spend_on, spend_over,
}
import ./satellites { Dollars }

part proofs/rationing
part proofs/rationing_is_best

// The ways of meeting one goal.
data Menu { goal: Goal, ways: List<Basket>, cheapest: Basket }

// Of the baskets that are equally far toward each minimum, only the cheapest can matter.
type Shelf = Map<List<Int>, Basket>

pub spec fn goals_met(goals: [Goal], basket: Basket) -> Int {
  goals.count(goal => goal.is_met_by(basket.bought()))
}

// Whether a basket has only what's on sale, and meets this many of the goals.
pub spec fn serves(basket: Basket, goals: [Goal], wanted: Int, suppliers: Int) -> Bool {
  basket.spends.size == suppliers
    and are_on_sale(goals, basket.bought())
    and goals_met(goals, basket) >= wanted
}

// Whether no choice of passes within the limit meets so many goals for less than what was found.
pub spec fn is_cheapest(
  found: Basket?,
  goals: [Goal],
  wanted: Int,
  minimums: [Dollars],
  limit_on_bills: Int,
) -> Bool {
  every limit: Int {
    if limit <= limit_on_bills and can_meet(goals, wanted, minimums, limit) {
      found is some(basket)
        and basket.spends.size == minimums.size
        and basket.billed(minimums) <= limit
    }
  }
}

// Meets as many of the goals as the limit can, for the least that so many can cost. Every goal has
// to be within reach, and `minimums` has each supplier's smallest bill.
pub fn meet_most(goals: [Goal], minimums: [Dollars], limit_on_bills: Dollars) -> Basket {
  claim serves(result, goals, 0, minimums.size) and result.billed(minimums) <= limit_on_bills

  // No choice of passes within the limit meets more of them, or as many for less.
  claim every more in goals_met(goals, result) + 1..=goals.size {
    not can_meet(goals, more, minimums, limit_on_bills)
  }

  claim every met in 0..=goals.size {
    met != goals_met(goals, result) or is_cheapest(result, goals, met, minimums, limit_on_bills)
  }

  menus = ranked_menus(goals, minimums)
  for wanted in reverse 0..goals.size + 1 {
    // Each larger number has been tried, and is beyond the limit.
    invariant every more in wanted..=goals.size {
      not can_meet(goals, more, minimums, limit_on_bills)
    }

    if cheapest_of(menus, wanted, minimums, limit_on_bills) is some(basket) { return basket }
  }

  panic("meeting no goal costs nothing")
}

// The cheapest way to meet this many of the goals, unless that's over the limit.
pub fn meet_some(
  goals: [Goal],
  wanted: Size,
  minimums: [Dollars],
  limit_on_bills: Dollars,
) -> Basket? {
  claim if result is some(basket) {
    serves(basket, goals, wanted, minimums.size) and basket.billed(minimums) <= limit_on_bills
  }

  claim is_cheapest(result, goals, wanted, minimums, limit_on_bills)

  if wanted > goals.size { return none }
  cheapest_of(ranked_menus(goals, minimums), wanted, minimums, limit_on_bills)
}

fn ranked_menus(goals: [Goal], minimums: [Dollars]) -> List<Menu> {
  claim are_ranked(result, minimums.size) and result.size == goals.size
  claim loses_nothing(goals_of(result), goals, minimums)
  claim every basket: Basket {
    goals_met(goals_of(result), basket) == goals_met(goals, basket)
      and (if are_on_sale(goals_of(result), basket.bought()) {
        are_on_sale(goals, basket.bought())
      })
  }

  narrowed = without_outclassed(goals, minimums)
  menus = narrowed.map(goal => menu_for(goal, minimums.size)).sorted_by(menu => menu.cheapest.spent)
  prove every basket: Basket { goals_met(narrowed, basket) == goals_met(goals, basket) } by {
    same_goals_met(narrowed, goals, basket.bought())
  }

  proof order_makes_no_difference(goals_of(menus), narrowed, minimums)
  menus
}

fn menu_for(goal: Goal, suppliers: Size) -> Menu {
  claim identical(result.goal, goal) and result.is_sound(suppliers)
  claim result.is_complete(suppliers)

  var attempts: List<Attempt> = [Attempt.starting_with(Basket.empty(suppliers))]
  for days, market in goal.markets {
    invariant every attempt in attempts { is_sound_so_far(attempt, goal, days, suppliers) }
    invariant every picks: List<Int> {
      any attempt in attempts { keeps_up(attempt, goal, days, picks) }
    }

    prove every attempt in attempts {
      every choice in attempt.choices(market) { is_sound_so_far(choice, goal, days + 1, suppliers) }
    } by {
      stays_honest(goal, days, attempt, choice)
    }

    spec before = attempts
    choices = attempts.flat_map(attempt => attempt.choices(market))
    prove every attempt in before { has_choices(choices, attempt, market) }
    attempts = best_for_any_basket(choices, goal.allowed_miss)
    proof some_attempt_keeps_up(goal, days, before, choices, attempts)
  }

  ways =
    attempts.filter(attempt => attempt.miss <= goal.allowed_miss).map(attempt => attempt.basket)
  cheapest = ways.min_by(way => way.spent) else panic("a goal is out of reach")
  Menu { goal, ways, cheapest }
}

// A way of meeting a goal has to suit any basket that it's later joined to, however far that is
// toward each minimum. So an attempt is dropped only if another is as good with every supplier.
fn best_for_any_basket(attempts: [Attempt], allowed_miss: Chance) -> List<Attempt> {
  claim every attempt in result { attempts.has(attempt) }
  claim every attempt in attempts {
    any other in result { outdoes(other, attempt, allowed_miss) }
  }

  var kept = List<Attempt>()
  for attempt in attempts {
    if kept.any(other => beats(other, attempt, allowed_miss)) { continue }
    kept.retain(other => not beats(attempt, other, allowed_miss))
    kept.push(attempt)
  }

  kept
}

// Whether an attempt is as near to the goal as the other, and spends no more with any supplier.
fn beats(attempt: Attempt, other: Attempt, allowed_miss: Chance) -> Bool {
  claim result == outdoes(attempt, other, allowed_miss)

  attempt.miss <= max(other.miss, allowed_miss)
    and attempt.basket.spends.size == other.basket.spends.size
    and (every supplier, spend in attempt.basket.spends { spend <= other.basket.spends[supplier] })
}

// Without minimums, the first goals' cheapest ways would be the answer. The work grows with the
// ceiling, so the search only looks for something that's cheaper than they are.
fn cheapest_of(
  menus: [Menu],
  wanted: Size,
  minimums: [Dollars],
  limit_on_bills: Dollars,
) -> Basket? {
  proved require are_ranked(menus, minimums.size) and wanted <= menus.size
  claim if result is some(basket) {
    serves(basket, goals_of(menus), wanted, minimums.size)
      and basket.billed(minimums) <= limit_on_bills
  }

  claim is_cheapest(result, goals_of(menus), wanted, minimums, limit_on_bills)

  proof nothing_costs_less(menus, wanted, minimums)
  if least_for(menus, wanted) > limit_on_bills { return none }

  var guess = Basket.empty(minimums.size)
  for i in 0..wanted {
    spec before = guess
    guess = guess.joined(menus[i].cheapest)
    proof one_more_is_met(before, menus[i].cheapest, guess, menus, i, i, minimums.size)
  }

  guessed = guess.bill(minimums)
  if cheapest_up_to(min(limit_on_bills, guessed - 1), menus, wanted, minimums) is some(basket) {
    return basket
  }

  if guessed <= limit_on_bills { guess } else { none }
}

// No way of meeting this many of the goals spends less.
fn least_for(menus: [Menu], wanted: Size) -> Int {
  claim wanted <= menus.size and result == least_of(menus, wanted)

  menus[..wanted].sum(menu => menu.cheapest.spent)
}

fn cheapest_up_to(ceiling: Int, menus: [Menu], wanted: Size, minimums: [Dollars]) -> Basket? {
  proved require are_ranked(menus, minimums.size) and wanted <= menus.size
  claim if result is some(basket) {
    serves(basket, goals_of(menus), wanted, minimums.size) and basket.billed(minimums) <= ceiling
  }

  claim is_cheapest(result, goals_of(menus), wanted, minimums, ceiling)

  if ceiling < 0 { return none }

  // The baskets on shelves[n] still lack n goals.
  var shelves = List.filled(wanted + 2, Shelf())
  stock(edit shelves[wanted], Basket.empty(minimums.size), minimums)
  proof starts_on_track(shelves, menus, wanted, ceiling, minimums)
  for i, menu in menus {
    invariant are_sound(shelves, menus, i, wanted, ceiling, minimums)
    invariant misses_nothing(shelves, menus, i, wanted, ceiling, minimums)

    spec before = shelves
    move_on(edit shelves, menu, menus[i + 1..], ceiling, minimums)
    proof shelves_stay_sound(before, shelves, menus, i, wanted, ceiling, minimums)
    proof still_misses_nothing(before, shelves, menus, i, wanted, ceiling, minimums)
  }

  proof ends_on_track(shelves, menus, wanted, ceiling, minimums)
  best = try shelves[0].values().min_by(basket => basket.bill(minimums))
  proof serves_them_all(best, menus, menus.size, wanted, minimums.size)
  best
}

// Each basket skips the menu's goal and stays on its shelf, and also meets it and moves down one.
fn move_on(
  edit shelves: List<Shelf>,
  menu: Menu,
  later: [Menu],
  ceiling: Int,
  minimums: [Dollars],
) {
  proved require every shelf in shelves { is_labeled(shelf, minimums) }
  claim shelves.size == old shelves.size
    and (every shelf in shelves { is_labeled(shelf, minimums) })
  claim every lacking in 0..min(shelves.size - 1, later.size + 1) {
    has_moved_on(shelves, old shelves, lacking, menu, later, ceiling, minimums)
  }

  claim every lacking, shelf in shelves {
    identical(shelf, (old shelves)[lacking])
      or (lacking + 1 < shelves.size
        and comes_from(
          shelf,
          (old shelves)[lacking],
          (old shelves)[lacking + 1],
          menu,
          ceiling,
          minimums,
        ))
  }

  for lacking in 0..min(shelves.size - 1, later.size + 1) {
    if shelves[lacking].is_empty() and shelves[lacking + 1].is_empty() { continue }
    var shelf = replace(edit shelves[lacking], Shelf())
    most_spent = ceiling - least_for(later, lacking)
    restock(edit shelf, shelves[lacking + 1], menu, most_spent, ceiling, minimums)
    shelves[lacking] = shelf
  }
}

// A basket that spends more than `most_spent` can't meet the rest of its goals under the ceiling.
fn restock(
  edit shelf: Shelf,
  starts: Shelf,
  menu: Menu,
  most_spent: Int,
  ceiling: Int,
  minimums: [Dollars],
) {
  proved require is_labeled(shelf, minimums)
  claim is_labeled(shelf, minimums)
    and comes_from(shelf, old shelf, starts, menu, ceiling, minimums)
  claim is_restocked(shelf, old shelf, starts, menu, most_spent, ceiling, minimums)

  shelf.retain((_, basket) => basket.spent <= most_spent)
  for _, start in starts {
    invariant is_labeled(shelf, minimums)
      and comes_from(shelf, old shelf, starts, menu, ceiling, minimums)
    invariant every label, done in starts {
      _rest.has(label)
        or (every way in menu.ways { has_tried(shelf, done, way, most_spent, ceiling, minimums) })
    }

    spec before = shelf
    for i, way in menu.ways {
      invariant is_labeled(shelf, minimums)
        and comes_from(shelf, old shelf, starts, menu, ceiling, minimums)
      invariant improves_on(shelf, before)
      invariant every done in menu.ways[..i] {
        has_tried(shelf, start, done, most_spent, ceiling, minimums)
      }

      if start.spent + way.spent > most_spent { continue }
      basket = start.joined(way)
      prove basket.spends == plus(start, way)
      if basket.bill(minimums) <= ceiling { stock(edit shelf, basket, minimums) }
    }
  }
}

fn stock(edit shelf: Shelf, take basket: Basket, minimums: [Dollars]) {
  proved require is_labeled(shelf, minimums) and basket.spends.size == minimums.size
  claim is_labeled(shelf, minimums)
    and improves_on(shelf, old shelf)
    and holds(shelf, (old basket).spends, minimums)
  claim every label, kept in shelf {
    identical(kept, old basket) or ((old shelf).get(label) is some(same) and identical(same, kept))
  }

  toward = basket.toward(minimums)
  if shelf.get(toward) is some(rival) and rival.spent <= basket.spent { return }
  shelf[toward] = basket
}
