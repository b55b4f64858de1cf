// Finds the cheapest passes that meet some number of goals, when there isn't money for them all.
//
// It first lists the few ways of meeting each goal that could be worth having. Then it goes through
// the goals, cheapest first, and either meets each in one of those ways or skips it.
import ./basket { Basket }
import ./chance { Chance, certain, miss_after }
import ./satellites { Dollars }
import ./search { Goal, Market, Purchase, are_on_sale, without_outclassed }

part proofs/rationing

// The ways of meeting one goal.
data Menu { goal: Goal, ways: List<Basket>, cheapest: Basket }

// Some passes in a goal's first few days, and the chance that they leave of no view.
data Attempt { basket: Basket, miss: Chance }

// Of the baskets that are equally far toward each minimum, only the cheapest can matter.
type Shelf = Map<List<Int>, Basket>

pub spec fn goals_met(goals: [Goal], basket: Basket) -> Int {
  goals.count(goal => goal.is_met_by(basket.bought()))
}

// Whether a basket has only what's on sale, and meets this many of the goals.
pub spec fn serves(basket: Basket, goals: [Goal], wanted: Int, suppliers: Int) -> Bool {
  basket.spends.size == suppliers
    and are_on_sale(goals, basket.bought())
    and goals_met(goals, basket) >= wanted
}

// Meets as many of the goals as the budget can, for the least that so many can cost. Every goal has
// to be within reach, and `minimums` has each supplier's smallest bill.
pub fn meet_most(goals: [Goal], minimums: [Dollars], budget: Dollars) -> Basket {
  claim serves(result, goals, 0, minimums.size) and result.billed(minimums) <= budget

  menus = ranked_menus(goals, minimums)
  for wanted in reverse 1..=goals.size {
    if cheapest_of(menus, wanted, minimums, budget) is some(basket) { return basket }
  }

  Basket.empty(minimums.size)
}

// The cheapest way to meet this many of the goals, unless that's over the budget.
pub fn meet_some(goals: [Goal], wanted: Size, minimums: [Dollars], budget: Dollars) -> Basket? {
  claim if result is some(basket) {
    serves(basket, goals, wanted, minimums.size) and basket.billed(minimums) <= budget
  }

  if wanted > goals.size { return none }
  cheapest_of(ranked_menus(goals, minimums), wanted, minimums, budget)
}

fn ranked_menus(goals: [Goal], minimums: [Dollars]) -> List<Menu> {
  claim are_ranked(result, minimums.size) and result.size == goals.size
  claim every basket: Basket {
    goals_met(goals_of(result), basket) == goals_met(goals, basket)
      and (if are_on_sale(goals_of(result), basket.bought()) {
        are_on_sale(goals, basket.bought())
      })
  }

  narrowed = without_outclassed(goals, minimums)
  menus = narrowed.map(goal => menu_for(goal, minimums.size)).sorted_by(menu => menu.cheapest.spent)
  prove every basket: Basket { goals_met(narrowed, basket) == goals_met(goals, basket) } by {
    search.same_goals_met(narrowed, goals, basket.bought())
  }

  menus
}

fn menu_for(goal: Goal, suppliers: Size) -> Menu {
  claim identical(result.goal, goal) and result.is_sound(suppliers)

  var attempts: List<Attempt> = [Attempt { basket: Basket.empty(suppliers), miss: certain }]
  for days, market in goal.markets {
    invariant every attempt in attempts { attempt.is_honest(goal, days, suppliers) }

    prove every attempt in attempts {
      every choice in attempt.choices(market) { choice.is_honest(goal, days + 1, suppliers) }
    } by {
      search.more_miss_less(goal, attempt.basket.bought(), choice.basket.bought(), days)
    }

    attempts = unbeaten(attempts.flat_map(attempt => attempt.choices(market)), goal.allowed_miss)
  }

  ways =
    attempts.filter(attempt => attempt.miss <= goal.allowed_miss).map(attempt => attempt.basket)
  cheapest = ways.min_by(way => way.spent) else panic("a goal is out of reach")
  Menu { goal, ways, cheapest }
}

// An attempt can go without on this day, or buy any one pass.
fn Attempt.choices(self, market: Market) -> List<Attempt> {
  claim every choice in result { choice.follows(self, market) }

  [Attempt { ..self, miss: miss_after(@miss, market.free_chance) }]
    + market.offers.map(offer => Attempt {
      basket: @basket.adding(Purchase { day: market.day, offer }),
      miss: miss_after(@miss, offer.chance),
    })
}

fn unbeaten(attempts: [Attempt], allowed_miss: Chance) -> List<Attempt> {
  claim every attempt in result { attempts.has(attempt) }

  var kept = List<Attempt>()
  for attempt in attempts {
    if kept.any(other => other.beats(attempt, allowed_miss)) { continue }
    kept.retain(other => not attempt.beats(other, allowed_miss))
    kept.push(attempt)
  }

  kept
}

// Whether it's as near to the goal as the other, and spends no more with any supplier.
fn Attempt.beats(self, other: Attempt, allowed_miss: Chance) -> Bool {
  @miss <= max(other.miss, allowed_miss)
    and (every supplier, spend in @basket.spends { spend <= other.basket.spends[supplier] })
}

// Without minimums, the first goals' cheapest ways would be the answer. The work grows with the
// ceiling, so the search only looks for something that's cheaper than they are.
fn cheapest_of(menus: [Menu], wanted: Size, minimums: [Dollars], budget: Dollars) -> Basket? {
  proved require are_ranked(menus, minimums.size) and wanted <= menus.size
  claim if result is some(basket) {
    serves(basket, goals_of(menus), wanted, minimums.size) and basket.billed(minimums) <= budget
  }

  if least_for(menus, wanted) > budget { return none }

  var guess = Basket.empty(minimums.size)
  for i in 0..wanted {
    invariant has_met(guess, menus, i, i, minimums.size)

    spec before = guess
    guess = guess.joined(menus[i].cheapest)
    proof one_more_is_met(before, menus[i].cheapest, guess, menus, i, i, minimums.size)
  }

  proof serves_them_all(guess, menus, wanted, wanted, minimums.size)
  guessed = guess.bill(minimums)
  if cheapest_up_to(min(budget, guessed - 1), menus, wanted, minimums) is some(basket) {
    return basket
  }

  if guessed <= budget { guess } else { none }
}

// No way of meeting this many of the goals spends less.
fn least_for(menus: [Menu], wanted: Size) -> Int {
  menus[..wanted].sum(menu => menu.cheapest.spent)
}

fn cheapest_up_to(ceiling: Int, menus: [Menu], wanted: Size, minimums: [Dollars]) -> Basket? {
  proved require are_ranked(menus, minimums.size) and wanted <= menus.size
  claim if result is some(basket) {
    serves(basket, goals_of(menus), wanted, minimums.size) and basket.billed(minimums) <= ceiling
  }

  if ceiling < 0 { return none }

  // The baskets on shelves[n] still lack n goals.
  var shelves = List.filled(wanted + 2, Shelf())
  stock(edit shelves[wanted], Basket.empty(minimums.size), minimums)
  for i, menu in menus {
    invariant are_sound(shelves, menus, i, wanted, ceiling, minimums)

    spec before = shelves
    move_on(edit shelves, menu, menus[i + 1..], ceiling, minimums)
    proof shelves_stay_sound(before, shelves, menus, i, wanted, ceiling, minimums)
  }

  best = try shelves[0].values().min_by(basket => basket.bill(minimums))
  proof serves_them_all(best, menus, menus.size, wanted, minimums.size)
  best
}

// Each basket skips the menu's goal and stays on its shelf, and also meets it and moves down one.
fn move_on(
  edit shelves: List<Shelf>,
  menu: Menu,
  later: [Menu],
  ceiling: Int,
  minimums: [Dollars],
) {
  claim shelves.size == old shelves.size
  claim every lacking, shelf in shelves {
    identical(shelf, (old shelves)[lacking])
      or (lacking + 1 < shelves.size
        and comes_from(
          shelf,
          (old shelves)[lacking],
          (old shelves)[lacking + 1],
          menu,
          ceiling,
          minimums,
        ))
  }

  for lacking in 0..min(shelves.size - 1, later.size + 1) {
    invariant shelves.size == old shelves.size
    invariant every at, shelf in shelves {
      identical(shelf, (old shelves)[at])
        or (at < lacking
          and comes_from(shelf, (old shelves)[at], (old shelves)[at + 1], menu, ceiling, minimums))
    }

    if shelves[lacking].is_empty() and shelves[lacking + 1].is_empty() { continue }
    var shelf = replace(edit shelves[lacking], Shelf())
    most_spent = ceiling - least_for(later, lacking)
    restock(edit shelf, shelves[lacking + 1], menu, most_spent, ceiling, minimums)
    shelves[lacking] = shelf
  }
}

// A basket that spends more than `most_spent` can't meet the rest of its goals under the ceiling.
fn restock(
  edit shelf: Shelf,
  starts: Shelf,
  menu: Menu,
  most_spent: Int,
  ceiling: Int,
  minimums: [Dollars],
) {
  claim comes_from(shelf, old shelf, starts, menu, ceiling, minimums)

  shelf.retain((_, basket) => basket.spent <= most_spent)
  for _, start in starts {
    invariant comes_from(shelf, old shelf, starts, menu, ceiling, minimums)

    for way in menu.ways {
      invariant comes_from(shelf, old shelf, starts, menu, ceiling, minimums)

      if start.spent + way.spent > most_spent { continue }
      basket = start.joined(way)
      if basket.bill(minimums) <= ceiling { stock(edit shelf, basket, minimums) }
    }
  }
}

fn stock(edit shelf: Shelf, take basket: Basket, minimums: [Dollars]) {
  toward = basket.toward(minimums)
  if shelf.get(toward) is some(rival) and rival.spent <= basket.spent { return }
  shelf[toward] = basket
}
