import ./calendar { Day }
import ./chance { certain }
import ./market/goal { Offer }

fn sure_offer(supplier: Size, price: Dollars) -> Offer { Offer { supplier, price, chance: 100 } }

fn one_day_goal(day: Day, offers: [Offer]) -> Goal {
  Goal { markets: [Market { day, free_chance: 0, offers }], allowed_miss: 0 }
}

fn suppliers_chosen(goals: [Goal], minimums: [Dollars]) -> List<Size> {
  cheapest_purchases(goals, minimums).map(purchase => purchase.offer.supplier)
}

test "the cheaper pass loses until there's enough to fill its minimum" {
  offers = [sure_offer(0, 10), sure_offer(1, 40)]
  goals = [0, 1, 2].map(day => one_day_goal(Day(day), offers))
  expect suppliers_chosen(goals[..2], [100, 40]) == [1, 1]
  expect suppliers_chosen(goals, [100, 40]) == [0, 0, 0]
}

test "a minimum that a later period forces is put to use in an earlier one" {
  goals = [
    one_day_goal(0, [sure_offer(0, 10), sure_offer(1, 50)]),
    one_day_goal(1, [sure_offer(1, 50)]),
  ]
  expect suppliers_chosen(goals, [10, 100]) == [1, 1]
}

test "nothing is bought when a free pass is coming that will do" {
  markets = [
    Market { day: 0, free_chance: 0, offers: [sure_offer(0, 10)] },
    Market { day: 1, free_chance: 80, offers: [] },
  ]
  expect suppliers_chosen([Goal { markets, allowed_miss: certain / 5 }], [10]) == []
}

expect suppliers_chosen([], [10]) == []

test "a supplier with dearer passes is kept if its minimum is lower, or it passes on other days" {
  both = one_day_goal(0, [sure_offer(0, 10), sure_offer(1, 20)])
  expect suppliers_chosen([both], [50, 20]) == [1]
  expect suppliers_chosen([both, one_day_goal(1, [sure_offer(1, 20)])], [30, 40]) == [1, 1]
}
