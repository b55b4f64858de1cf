// Why the basket that's found has only what's on sale, and meets as many goals as it should.
part of rationing

spec fn goals_of(menus: [Menu]) -> [Goal] { menus.map(menu => menu.goal) }

// Whether an attempt has only what the goal sells, and its `miss` can be relied on.
spec fn is_sound_so_far(attempt: Attempt, goal: Goal, days: Int, suppliers: Int) -> Bool {
  require 0 <= days <= goal.markets.size

  attempt.basket.spends.size == suppliers
    and (every purchase in attempt.basket.bought() { goal.sells(purchase) })
    and attempt.is_honest(goal, days)
}

spec fn Menu.is_sound(self, suppliers: Int) -> Bool {
  @ways.has(@cheapest)
    and (every way in @ways {
      way.spends.size == suppliers
        and way.spent >= @cheapest.spent
        and (every purchase in way.bought() { @goal.sells(purchase) })
        and @goal.is_met_by(way.bought())
    })
}

spec fn are_ranked(menus: [Menu], suppliers: Int) -> Bool {
  (every menu in menus { menu.is_sound(suppliers) and menu.is_complete(suppliers) })
    and (every later in 0..menus.size {
      every earlier in 0..later { menus[earlier].cheapest.spent <= menus[later].cheapest.spent }
    })
}

// Whether a basket has only what's on sale, and meets `count` of the first few menus' goals.
spec fn has_met(basket: Basket, menus: [Menu], done: Int, count: Int, suppliers: Int) -> Bool {
  require 0 <= done <= menus.size

  basket.spends.size == suppliers
    and are_on_sale(goals_of(menus), basket.bought())
    and goals_met(goals_of(menus)[..done], basket) >= count
}

spec fn is_joined(basket: Basket, start: Basket, way: Basket) -> Bool {
  basket.bought() == start.bought() + way.bought() and basket.spends.size == start.spends.size
}

// Whether each basket was on the shelf before, or is under the ceiling and meets the menu's goal.
spec fn comes_from(
  shelf: Shelf,
  before: Shelf,
  starts: Shelf,
  menu: Menu,
  ceiling: Int,
  minimums: [Dollars],
) -> Bool {
  every toward, basket in shelf {
    (before.get(toward) is some(same) and identical(same, basket))
      or (basket.spends.size == minimums.size
        and basket.billed(minimums) <= ceiling
        and (any _, start in starts {
          any way in menu.ways { is_joined(basket, start, way) }
        }))
  }
}

spec fn are_sound(
  shelves: [Shelf],
  menus: [Menu],
  done: Int,
  wanted: Int,
  ceiling: Int,
  minimums: [Dollars],
) -> Bool {
  require 0 <= done <= menus.size

  shelves.size == wanted + 2
    and (every lacking, shelf in shelves {
      every _, basket in shelf {
        has_met(basket, menus, done, wanted - lacking, minimums.size)
          and basket.billed(minimums) <= ceiling
      }
    })
}

proof fn one_more_is_met(
  start: Basket,
  way: Basket,
  basket: Basket,
  menus: [Menu],
  done: Int,
  count: Int,
  suppliers: Int,
) {
  require 0 <= done < menus.size and menus[done].is_sound(suppliers) and menus[done].ways.has(way)
  require has_met(start, menus, done, count, suppliers) and is_joined(basket, start, way)
  claim has_met(basket, menus, done + 1, count + 1, suppliers)

  stays_met(menus[done].goal, way.bought(), basket.bought())
}

proof fn shelves_stay_sound(
  before: [Shelf],
  shelves: [Shelf],
  menus: [Menu],
  done: Int,
  wanted: Int,
  ceiling: Int,
  minimums: [Dollars],
) {
  require 0 <= done < menus.size and menus[done].is_sound(minimums.size)
  require are_sound(before, menus, done, wanted, ceiling, minimums) and shelves.size == before.size
  require every lacking, shelf in shelves {
    identical(shelf, before[lacking])
      or (lacking + 1 < shelves.size
        and comes_from(shelf, before[lacking], before[lacking + 1], menus[done], ceiling, minimums))
  }

  claim are_sound(shelves, menus, done + 1, wanted, ceiling, minimums)

  prove every lacking in 0..shelves.size - 1 {
    every _, start in before[lacking + 1] {
      every way in menus[done].ways {
        every _, basket in shelves[lacking] {
          if is_joined(basket, start, way) {
            has_met(basket, menus, done + 1, wanted - lacking, minimums.size)
          }
        }
      }
    }
  } by {
    one_more_is_met(start, way, basket, menus, done, wanted - lacking - 1, minimums.size)
  }
}

proof fn serves_them_all(basket: Basket, menus: [Menu], done: Int, count: Int, suppliers: Int) {
  require 0 <= done <= menus.size and has_met(basket, menus, done, count, suppliers)
  claim serves(basket, goals_of(menus), count, suppliers)
}
