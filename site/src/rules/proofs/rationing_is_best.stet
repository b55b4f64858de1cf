// Why no choice of passes does better than the search. Whatever is picked, some attempt keeps up
// with it through each goal, and some basket stays on track to cost no more through the season.
part of rationing

spec fn outdoes(attempt: Attempt, other: Attempt, allowed_miss: Chance) -> Bool {
  attempt.miss <= max(other.miss, allowed_miss)
    and attempt.basket.spends.size == other.basket.spends.size
    and (every i, spend in attempt.basket.spends { spend <= other.basket.spends[i] })
}

// Whether an attempt is as near to the goal as the picks are, and spends no more with any supplier.
spec fn keeps_up(attempt: Attempt, goal: Goal, days: Int, picks: [Int]) -> Bool {
  require 0 <= days <= goal.markets.size

  attempt.miss <= max(picked_miss(goal, picks, days), goal.allowed_miss)
    and (every i, spend in attempt.basket.spends {
      spend <= spend_on(goal.markets[..days], picks, i)
    })
}

proof fn some_choice_keeps_up(
  goal: Goal,
  days: Int,
  picks: [Int],
  attempt: Attempt,
  choices: [Attempt],
) {
  require 0 <= days < goal.markets.size and keeps_up(attempt, goal, days, picks)
  require has_choices(choices, attempt, goal.markets[days])
  claim any choice in choices { keeps_up(choice, goal, days + 1, picks) }

  market = goal.markets[days]
  today = picked_chance(market, picks)
  prove miss_after(attempt.miss, today)
    <= max(picked_miss(goal, picks, days + 1), goal.allowed_miss)
  prove every i: Int {
    spend_on(goal.markets[..days + 1], picks, i)
      == spend_on(goal.markets[..days], picks, i) + picked_price(market, picks, i)
  }
}

proof fn some_attempt_keeps_up(
  goal: Goal,
  days: Int,
  before: [Attempt],
  choices: [Attempt],
  after: [Attempt],
) {
  require 0 <= days < goal.markets.size
  require every picks: List<Int> {
    any attempt in before { keeps_up(attempt, goal, days, picks) }
  }

  require every attempt in before { has_choices(choices, attempt, goal.markets[days]) }
  require every choice in choices {
    any other in after { outdoes(other, choice, goal.allowed_miss) }
  }

  claim every picks: List<Int> {
    any attempt in after { keeps_up(attempt, goal, days + 1, picks) }
  }

  prove every picks: List<Int> {
    every attempt in before {
      if keeps_up(attempt, goal, days, picks) {
        any other in after { keeps_up(other, goal, days + 1, picks) }
      }
    }
  } by {
    some_choice_keeps_up(goal, days, picks, attempt, choices)
  }
}

spec fn fits_in(way: Basket, goal: Goal, picks: [Int], suppliers: Int) -> Bool {
  way.spends.size == suppliers
    and (every i, spend in way.spends { spend <= spend_on(goal.markets, picks, i) })
}

// Whether any picks that meet the goal spend as much with every supplier as one of its ways does.
spec fn Menu.is_complete(self, suppliers: Int) -> Bool {
  every picks: List<Int> {
    if is_picked(@goal, picks) {
      any way in @ways { fits_in(way, @goal, picks, suppliers) }
    }
  }
}

proof fn order_makes_no_difference(sorted: [Goal], goals: [Goal], minimums: [Dollars]) {
  require is_permutation(sorted, goals)
  claim loses_nothing(sorted, goals, minimums)

  prove every wanted: Int {
    every limit: Int {
      every picks: List<Int> {
        if meets_enough_within(picks, goals, wanted, minimums, limit) {
          meets_enough_within(picks, sorted, wanted, minimums, limit)
        }
      }
    }
  }
}

spec fn least_of(menus: [Menu], wanted: Int) -> Int {
  require 0 <= wanted <= menus.size

  menus[..wanted].sum(menu => menu.cheapest.spent)
}

spec fn picks_met(menus: [Menu], picks: [Int]) -> Int {
  goals_of(menus).count(goal => is_picked(goal, picks))
}

spec fn picks_spend(menus: [Menu], picks: [Int], suppliers: Int) -> Int {
  range_list(0, suppliers).sum(i => spend_over(goals_of(menus), picks, i))
}

proof fn first_menu_comes_off(menus: [Menu], picks: [Int]) {
  require menus.size > 0
  claim picks_met(menus, picks)
    == picks_met(menus[1..], picks) + Int(is_picked(menus[0].goal, picks))
  claim every i: Int {
    spend_over(goals_of(menus), picks, i)
      == spend_on(menus[0].goal.markets, picks, i) + spend_over(goals_of(menus[1..]), picks, i)
  }
}

proof fn way_is_paid_for(menus: [Menu], picks: [Int], way: Basket, n: Int) {
  require menus.size > 0
    and 0 <= n <= way.spends.size
    and fits_in(way, menus[0].goal, picks, way.spends.size)
  decreases n
  claim way.spends[..n].sum() + picks_spend(menus[1..], picks, n) <= picks_spend(menus, picks, n)

  if n > 0 { way_is_paid_for(menus, picks, way, n - 1) }
}

proof fn picks_spend_the_least(menus: [Menu], picks: List<Int>, wanted: Int, suppliers: Int) {
  require are_ranked(menus, suppliers) and 0 <= wanted <= picks_met(menus, picks) and suppliers >= 0
  decreases menus.size
  claim wanted <= menus.size and least_of(menus, wanted) <= picks_spend(menus, picks, suppliers)

  if wanted > 0 {
    if is_picked(menus[0].goal, picks) {
      picks_spend_the_least(menus[1..], picks, wanted - 1, suppliers)
      prove every way in menus[0].ways {
        if fits_in(way, menus[0].goal, picks, suppliers) {
          least_of(menus, wanted) <= picks_spend(menus, picks, suppliers)
        }
      } by {
        way_is_paid_for(menus, picks, way, suppliers)
      }
    } else {
      // The goals are ranked, so those that are met in its place cost no less.
      picks_spend_the_least(menus[1..], picks, wanted, suppliers)
    }
  }
}

proof fn nothing_costs_less(menus: [Menu], wanted: Int, minimums: [Dollars]) {
  require are_ranked(menus, minimums.size) and 0 <= wanted <= menus.size
  claim every limit: Int {
    if can_meet(goals_of(menus), wanted, minimums, limit) { least_of(menus, wanted) <= limit }
  }

  prove every picks: List<Int> {
    if picks_met(menus, picks) >= wanted {
      least_of(menus, wanted) <= picked_bill(goals_of(menus), picks, minimums)
    }
  } by {
    picks_spend_the_least(menus, picks, wanted, minimums.size)
  }
}

spec fn plus(start: Basket, way: Basket) -> [Int] {
  require start.spends.size == way.spends.size

  range_list(0, start.spends.size).map(i => start.spends[i] + way.spends[i])
}

spec fn bill_of(spends: [Int], minimums: [Dollars]) -> Int {
  require spends.size == minimums.size

  range_list(0, minimums.size).sum(i => charge(spends[i], minimums[i]))
}

// Whether a basket is as far toward each minimum as these spends are, for no more in all.
spec fn stands_for(basket: Basket, spends: [Int], minimums: [Dollars]) -> Bool {
  basket.spends.size == minimums.size
    and spends.size == minimums.size
    and basket.spent <= spends.sum()
    and (every i, minimum in minimums { min(basket.spends[i], minimum) == min(spends[i], minimum) })
}

spec fn holds(shelf: Shelf, spends: [Int], minimums: [Dollars]) -> Bool {
  any _, basket in shelf { stands_for(basket, spends, minimums) }
}

spec fn is_labeled(shelf: Shelf, minimums: [Dollars]) -> Bool {
  every label, basket in shelf {
    basket.spends.size == minimums.size
      and label.size == minimums.size
      and (every i, minimum in minimums { label[i] == min(basket.spends[i], minimum) })
  }
}

spec fn improves_on(shelf: Shelf, before: Shelf) -> Bool {
  every label, basket in before { shelf.get(label) is some(now) and now.spent <= basket.spent }
}

proof fn still_holds(shelf: Shelf, before: Shelf, spends: [Int], minimums: [Dollars]) {
  about improves_on(shelf, before), holds(before, spends, minimums)

  require is_labeled(shelf, minimums) and is_labeled(before, minimums)
  require improves_on(shelf, before) and holds(before, spends, minimums)

  claim holds(shelf, spends, minimums)
}

spec fn has_tried(
  shelf: Shelf,
  start: Basket,
  way: Basket,
  most_spent: Int,
  ceiling: Int,
  minimums: [Dollars],
) -> Bool {
  if start.spends.size == minimums.size
      and way.spends.size == minimums.size
      and start.spent + way.spent <= most_spent
      and bill_of(plus(start, way), minimums) <= ceiling {
    holds(shelf, plus(start, way), minimums)
  }
}

spec fn is_restocked(
  shelf: Shelf,
  before: Shelf,
  starts: Shelf,
  menu: Menu,
  most_spent: Int,
  ceiling: Int,
  minimums: [Dollars],
) -> Bool {
  (every _, basket in before {
    basket.spent > most_spent or holds(shelf, basket.spends, minimums)
  })
    and (every _, start in starts {
      every way in menu.ways { has_tried(shelf, start, way, most_spent, ceiling, minimums) }
    })
}

spec fn has_moved_on(
  shelves: [Shelf],
  before: [Shelf],
  lacking: Int,
  menu: Menu,
  later: [Menu],
  ceiling: Int,
  minimums: [Dollars],
) -> Bool {
  0 <= lacking <= later.size
    and lacking + 1 < shelves.size
    and shelves.size == before.size
    and is_restocked(
      shelves[lacking],
      before[lacking],
      before[lacking + 1],
      menu,
      ceiling - least_of(later, lacking),
      ceiling,
      minimums,
    )
}

// The first few suppliers' bills, if these spends are followed by the picks for the rest of the
// goals.
spec fn final_bill(spends: [Int], rest: [Menu], picks: [Int], minimums: [Dollars], n: Int) -> Int {
  require 0 <= n <= minimums.size and spends.size == minimums.size

  range_list(0, n).sum(i => charge(spends[i] + spend_over(goals_of(rest), picks, i), minimums[i]))
}

// Whether a basket can go on with the picks, and end as well as they do.
spec fn is_on_track(
  shelves: [Shelf],
  rest: [Menu],
  picks: [Int],
  limit: Int,
  minimums: [Dollars],
) -> Bool {
  any lacking in 0..shelves.size - 1 {
    lacking <= picks_met(rest, picks)
      and (any _, basket in shelves[lacking] {
        basket.spends.size == minimums.size
          and final_bill(basket.spends, rest, picks, minimums, minimums.size) <= limit
      })
  }
}

spec fn misses_nothing(
  shelves: [Shelf],
  menus: [Menu],
  done: Int,
  wanted: Int,
  ceiling: Int,
  minimums: [Dollars],
) -> Bool {
  require 0 <= done <= menus.size

  every picks: List<Int> {
    every limit: Int {
      if limit <= ceiling and meets_enough_within(picks, goals_of(menus), wanted, minimums, limit) {
        is_on_track(shelves, menus[done..], picks, limit, minimums)
      }
    }
  }
}

// Beyond a minimum, each dollar that's spent is a dollar on the bill.
proof fn stand_in_ends_as_well(
  basket: Basket,
  spends: [Int],
  rest: [Menu],
  picks: [Int],
  minimums: [Dollars],
  n: Int,
) {
  require 0 <= n <= minimums.size
    and stands_for(basket, spends, minimums)
    and (every spend in spends { spend >= 0 })
  decreases n
  claim final_bill(basket.spends, rest, picks, minimums, n) - basket.spends[..n].sum()
    == final_bill(spends, rest, picks, minimums, n) - spends[..n].sum()

  if n > 0 {
    stand_in_ends_as_well(basket, spends, rest, picks, minimums, n - 1)
  }
}

// Spends that could end well are within the search's bounds, and so is whatever stands for them.
proof fn good_spends_are_kept(
  shelves: [Shelf],
  lacking: Int,
  spends: [Int],
  later: [Menu],
  picks: List<Int>,
  limit: Int,
  minimums: [Dollars],
) {
  require are_ranked(later, minimums.size)
    and 0 <= lacking <= picks_met(later, picks)
    and lacking + 1 < shelves.size
  require spends.size == minimums.size and (every spend in spends { spend >= 0 })
  require final_bill(spends, later, picks, minimums, minimums.size) <= limit
  claim lacking <= later.size
    and spends.sum() + least_of(later, lacking) <= limit
    and bill_of(spends, minimums) <= limit
  claim if holds(shelves[lacking], spends, minimums) {
    is_on_track(shelves, later, picks, limit, minimums)
  }

  picks_spend_the_least(later, picks, lacking, minimums.size)
  prove every _, basket in shelves[lacking] {
    if stands_for(basket, spends, minimums) {
      final_bill(basket.spends, later, picks, minimums, minimums.size) <= limit
    }
  } by {
    stand_in_ends_as_well(basket, spends, later, picks, minimums, minimums.size)
  }
}

proof fn spending_less_ends_as_well(
  before: [Int],
  after: [Int],
  rest: [Menu],
  picks: [Int],
  minimums: [Dollars],
  n: Int,
) {
  require 0 <= n <= minimums.size
    and before.size == minimums.size
    and after.size == minimums.size
    and rest.size > 0
  require every i, spend in after {
    spend <= before[i] + spend_on(rest[0].goal.markets, picks, i)
  }

  decreases n
  claim final_bill(after, rest[1..], picks, minimums, n)
    <= final_bill(before, rest, picks, minimums, n)

  if n > 0 {
    spending_less_ends_as_well(before, after, rest, picks, minimums, n - 1)
  }
}

// The basket meets the next goal if the picks do and it lacks any, and otherwise skips it.
proof fn stays_on_track(
  before: [Shelf],
  shelves: [Shelf],
  rest: [Menu],
  picks: List<Int>,
  limit: Int,
  ceiling: Int,
  minimums: [Dollars],
  lacking: Int,
  basket: Basket,
) {
  require rest.size > 0
    and are_ranked(rest, minimums.size)
    and limit <= ceiling
    and shelves.size == before.size
  require every at in 0..min(shelves.size - 1, rest.size) {
    has_moved_on(shelves, before, at, rest[0], rest[1..], ceiling, minimums)
  }

  require 0 <= lacking < before.size - 1 and lacking <= picks_met(rest, picks)
  require any _, same in before[lacking] { identical(same, basket) }
  require basket.spends.size == minimums.size
    and final_bill(basket.spends, rest, picks, minimums, minimums.size) <= limit
  claim is_on_track(shelves, rest[1..], picks, limit, minimums)

  (menu, later) = (rest[0], rest[1..])
  first_menu_comes_off(rest, picks)
  prove are_ranked(later, minimums.size)
  if lacking > 0 and is_picked(menu.goal, picks) {
    prove every way in menu.ways {
      if fits_in(way, menu.goal, picks, minimums.size) {
        is_on_track(shelves, later, picks, limit, minimums)
      }
    } by {
      spending_less_ends_as_well(
        basket.spends,
        plus(basket, way),
        rest,
        picks,
        minimums,
        minimums.size,
      )
      good_spends_are_kept(shelves, lacking - 1, plus(basket, way), later, picks, limit, minimums)
      prove plus(basket, way).sum() == basket.spent + way.spent
      prove has_tried(
        shelves[lacking - 1],
        basket,
        way,
        ceiling - least_of(later, lacking - 1),
        ceiling,
        minimums,
      )
    }
  } else {
    good_spends_are_kept(shelves, lacking, basket.spends, later, picks, limit, minimums)
  }
}

proof fn starts_on_track(
  shelves: [Shelf],
  menus: [Menu],
  wanted: Int,
  ceiling: Int,
  minimums: [Dollars],
) {
  require wanted >= 0 and shelves.size == wanted + 2
  require any _, basket in shelves[wanted] {
    basket.spends.size == minimums.size and (every spend in basket.spends { spend == 0 })
  }

  claim misses_nothing(shelves, menus, 0, wanted, ceiling, minimums)
}

proof fn still_misses_nothing(
  before: [Shelf],
  shelves: [Shelf],
  menus: [Menu],
  done: Int,
  wanted: Int,
  ceiling: Int,
  minimums: [Dollars],
) {
  require 0 <= done < menus.size
    and are_ranked(menus, minimums.size)
    and shelves.size == before.size
  require misses_nothing(before, menus, done, wanted, ceiling, minimums)
  require every at in 0..min(shelves.size - 1, menus.size - done) {
    has_moved_on(shelves, before, at, menus[done], menus[done + 1..], ceiling, minimums)
  }

  claim misses_nothing(shelves, menus, done + 1, wanted, ceiling, minimums)

  rest = menus[done..]
  prove every picks: List<Int> {
    every limit: Int {
      every lacking in 0..before.size - 1 {
        every _, basket in before[lacking] {
          if limit <= ceiling
              and lacking <= picks_met(rest, picks)
              and basket.spends.size == minimums.size
              and final_bill(basket.spends, rest, picks, minimums, minimums.size) <= limit {
            is_on_track(shelves, rest[1..], picks, limit, minimums)
          }
        }
      }
    }
  } by {
    stays_on_track(before, shelves, rest, picks, limit, ceiling, minimums, lacking, basket)
  }
}

proof fn ends_on_track(
  shelves: [Shelf],
  menus: [Menu],
  wanted: Int,
  ceiling: Int,
  minimums: [Dollars],
) {
  require shelves.size > 0 and misses_nothing(shelves, menus, menus.size, wanted, ceiling, minimums)
  claim every limit: Int {
    if limit <= ceiling and can_meet(goals_of(menus), wanted, minimums, limit) {
      any _, basket in shelves[0] {
        basket.spends.size == minimums.size and basket.billed(minimums) <= limit
      }
    }
  }

  prove every picks: List<Int> {
    every _, basket in shelves[0] {
      if basket.spends.size == minimums.size {
        basket.billed(minimums)
          <= final_bill(basket.spends, menus[menus.size..], picks, minimums, minimums.size)
      }
    }
  }
}
