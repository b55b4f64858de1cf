// Finds the cheapest passes that meet some number of goals, when there isn't money for them all.
//
// It first lists the few ways of meeting each goal that could be worth having. Then it goes through
// the goals, cheapest first, and either meets each in one of those ways or skips it.
import ./basket { Basket }
import ./chance { Chance, certain, miss_after }
import ./satellites { Dollars }
import ./search { Goal, Market, Purchase, without_outclassed }

// The ways of meeting one goal.
data Menu { ways: List<Basket>, cheapest: Basket }

// Some passes in a goal's first few days, and the chance that they leave of no view.
data Attempt { basket: Basket, miss: Chance }

// Of the baskets that are equally far toward each minimum, only the cheapest can matter.
type Shelf = Map<List<Int>, Basket>

// Meets as many of the goals as the budget can, for the least that so many can cost. Every goal has
// to be within reach, and `minimums` has each supplier's smallest bill.
pub fn meet_most(goals: [Goal], minimums: [Dollars], budget: Dollars) -> Basket {
  menus = ranked_menus(goals, minimums)
  for wanted in reverse 1..=goals.size {
    if cheapest_of(menus, wanted, minimums, budget) is some(basket) { return basket }
  }

  Basket.empty(minimums.size)
}

// The cheapest way to meet this many of the goals, unless that's over the budget.
pub fn meet_some(goals: [Goal], wanted: Size, minimums: [Dollars], budget: Dollars) -> Basket? {
  if wanted > goals.size { return none }
  cheapest_of(ranked_menus(goals, minimums), wanted, minimums, budget)
}

fn ranked_menus(goals: [Goal], minimums: [Dollars]) -> List<Menu> {
  without_outclassed(goals, minimums)
    .map(goal => menu_for(goal, minimums.size))
    .sorted_by(menu => menu.cheapest.spent)
}

fn menu_for(goal: Goal, suppliers: Size) -> Menu {
  var attempts: List<Attempt> = [Attempt { basket: Basket.empty(suppliers), miss: certain }]
  for market in goal.markets {
    attempts = unbeaten(attempts.flat_map(attempt => attempt.choices(market)), goal.allowed_miss)
  }

  ways =
    attempts.filter(attempt => attempt.miss <= goal.allowed_miss).map(attempt => attempt.basket)
  cheapest = ways.min_by(way => way.spent) else panic("a goal is out of reach")
  Menu { ways, cheapest }
}

// An attempt can go without on this day, or buy any one pass.
fn Attempt.choices(self, market: Market) -> List<Attempt> {
  [Attempt { ..self, miss: miss_after(@miss, market.free_chance) }]
    + market.offers.map(offer => Attempt {
      basket: @basket.adding(Purchase { day: market.day, offer }),
      miss: miss_after(@miss, offer.chance),
    })
}

fn unbeaten(attempts: [Attempt], allowed_miss: Chance) -> List<Attempt> {
  var kept = List<Attempt>()
  for attempt in attempts {
    if kept.any(other => other.beats(attempt, allowed_miss)) { continue }
    kept.retain(other => not attempt.beats(other, allowed_miss))
    kept.push(attempt)
  }

  kept
}

// Whether it's as near to the goal as the other, and spends no more with any supplier.
fn Attempt.beats(self, other: Attempt, allowed_miss: Chance) -> Bool {
  @miss <= max(other.miss, allowed_miss)
    and (every supplier, spend in @basket.spends { spend <= other.basket.spends[supplier] })
}

// Without minimums, the first goals' cheapest ways would be the answer. The work grows with the
// ceiling, so the search only looks for something that's cheaper than they are.
fn cheapest_of(menus: [Menu], wanted: Size, minimums: [Dollars], budget: Dollars) -> Basket? {
  if least_for(menus, wanted) > budget { return none }

  var guess = Basket.empty(minimums.size)
  for menu in menus[..wanted] { guess = guess.joined(menu.cheapest) }
  guessed = guess.bill(minimums)
  if cheapest_up_to(min(budget, guessed - 1), menus, wanted, minimums) is some(basket) {
    return basket
  }

  if guessed <= budget { guess } else { none }
}

// No way of meeting this many of the goals spends less.
fn least_for(menus: [Menu], wanted: Size) -> Int {
  menus[..wanted].sum(menu => menu.cheapest.spent)
}

fn cheapest_up_to(ceiling: Int, menus: [Menu], wanted: Size, minimums: [Dollars]) -> Basket? {
  // The baskets on shelves[n] still lack n goals.
  var shelves = List.filled(wanted + 2, Shelf())
  stock(edit shelves[wanted], Basket.empty(minimums.size), minimums)
  for i, menu in menus {
    later = menus[i + 1..]
    for lacking in 0..=min(wanted, later.size) {
      if shelves[lacking].is_empty() and shelves[lacking + 1].is_empty() { continue }

      // Those that are here skip the goal, and those on the next shelf meet it and join them.
      most_spent = ceiling - least_for(later, lacking)
      var shelf = replace(edit shelves[lacking], Shelf())
      shelf.retain((_, basket) => basket.spent <= most_spent)
      for _, start in shelves[lacking + 1] {
        for way in menu.ways {
          if start.spent + way.spent > most_spent { continue }
          basket = start.joined(way)
          if basket.bill(minimums) <= ceiling { stock(edit shelf, basket, minimums) }
        }
      }

      shelves[lacking] = shelf
    }
  }

  shelves[0].values().min_by(basket => basket.bill(minimums))
}

fn stock(edit shelf: Shelf, take basket: Basket, minimums: [Dollars]) {
  toward = basket.toward(minimums)
  if shelf.get(toward) is some(rival) and rival.spent <= basket.spent { return }
  shelf[toward] = basket
}
