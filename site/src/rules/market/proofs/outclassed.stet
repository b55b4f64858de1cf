// Why nothing is lost by leaving out a supplier that's outclassed: its rival can take its days.
part of outclassed

spec fn is_market_matched(market: Market, rival: Int, supplier: Int) -> Bool {
  if market.offer_of(supplier) is some(offer) {
    market.offer_of(rival) is some(other)
      and other.price <= offer.price
      and other.chance >= offer.chance
  }
}

spec fn is_market_without(market: Market, whole: Market, supplier: Int) -> Bool {
  market.narrows(whole)
    and (every other: Int {
      market.offer_of(other) == if other == supplier { none } else { whole.offer_of(other) }
    })
}

spec fn is_goal_without(goal: Goal, whole: Goal, supplier: Int) -> Bool {
  goal.narrows(whole)
    and (every i, market in goal.markets { is_market_without(market, whole.markets[i], supplier) })
}

// Whether `swapped` buys from the rival on each day that `picks` buys from the supplier.
spec fn swaps(swapped: [Int], picks: [Int], rival: Int, supplier: Int) -> Bool {
  rival >= 0
    and supplier >= 0
    and rival != supplier
    and swapped.size == picks.size
    and (every day, pick in picks {
      swapped[day] == if pick == supplier { rival } else { pick }
    })
}

// The most that the swapped picks may spend with supplier i, given what the others spent.
spec fn after_swap(i: Int, rival: Int, supplier: Int, own: Int, suppliers: Int) -> Int {
  if i == supplier { 0 } else if i == rival { own + suppliers } else { own }
}

spec fn is_goal_matched(goal: Goal, picks: [Int], rival: Int, supplier: Int) -> Bool {
  every market in goal.markets {
    is_market_matched(market, rival, supplier)
      and (pick_on(picks, market.day) < 0 or picked(market, picks) is not none)
  }
}

proof fn swap_a_day(
  market: Market,
  whole: Market,
  picks: [Int],
  swapped: [Int],
  rival: Int,
  supplier: Int,
) {
  require is_market_without(market, whole, supplier)
    and is_market_matched(whole, rival, supplier)
    and swaps(swapped, picks, rival, supplier)
  require pick_on(picks, whole.day) < 0 or picked(whole, picks) is not none
  claim pick_on(swapped, market.day) < 0 or picked(market, swapped) is not none
  claim picked_chance(market, swapped) >= picked_chance(whole, picks)
  claim every i: Int {
    picked_price(market, swapped, i) <= after_swap(
      i,
      rival,
      supplier,
      picked_price(whole, picks, i),
      picked_price(whole, picks, supplier),
    )
  }
}

proof fn swap_a_goal(
  goal: Goal,
  whole: Goal,
  picks: [Int],
  swapped: [Int],
  rival: Int,
  supplier: Int,
  days: Int,
) {
  require is_goal_without(goal, whole, supplier)
    and is_goal_matched(whole, picks, rival, supplier)
    and swaps(swapped, picks, rival, supplier)
  require 0 <= days <= goal.markets.size
  decreases days
  claim every market in goal.markets[..days] {
    pick_on(swapped, market.day) < 0 or picked(market, swapped) is not none
  }

  claim picked_miss(goal, swapped, days) <= picked_miss(whole, picks, days)
  claim every i: Int {
    spend_on(goal.markets[..days], swapped, i) <= after_swap(
      i,
      rival,
      supplier,
      spend_on(whole.markets[..days], picks, i),
      spend_on(whole.markets[..days], picks, supplier),
    )
  }

  if days > 0 {
    swap_a_goal(goal, whole, picks, swapped, rival, supplier, days - 1)
    swap_a_day(goal.markets[days - 1], whole.markets[days - 1], picks, swapped, rival, supplier)
  }
}

proof fn swap_all_goals(
  goals: [Goal],
  wholes: [Goal],
  picks: [Int],
  swapped: [Int],
  rival: Int,
  supplier: Int,
) {
  require goals.size == wholes.size and swaps(swapped, picks, rival, supplier)
  require every i, goal in goals {
    is_goal_without(goal, wholes[i], supplier)
      and is_goal_matched(wholes[i], picks, rival, supplier)
  }

  decreases goals.size
  claim every goal in goals {
    every market in goal.markets {
      pick_on(swapped, market.day) < 0 or picked(market, swapped) is not none
    }
  }

  claim goals.count(goal => is_picked(goal, swapped))
    >= wholes.count(whole => is_picked(whole, picks))
  claim every i: Int {
    spend_over(goals, swapped, i) <= after_swap(
      i,
      rival,
      supplier,
      spend_over(wholes, picks, i),
      spend_over(wholes, picks, supplier),
    )
  }

  if goals.size > 0 {
    last = goals.size - 1
    swap_all_goals(goals[..last], wholes[..last], picks, swapped, rival, supplier)
    swap_a_goal(
      goals[last],
      wholes[last],
      picks,
      swapped,
      rival,
      supplier,
      goals[last].markets.size,
    )
  }
}

// The rival's bill grows by no more than the supplier's was, since its minimum is the lower.
proof fn swap_the_bills(
  goals: [Goal],
  wholes: [Goal],
  picks: [Int],
  swapped: [Int],
  rival: Int,
  supplier: Int,
  minimums: [Dollars],
  n: Int,
) {
  require 0 <= rival < minimums.size
    and 0 <= supplier < minimums.size
    and minimums[rival] < minimums[supplier]
  require 0 <= n <= minimums.size
  require every i: Int {
    spend_over(goals, swapped, i) <= after_swap(
      i,
      rival,
      supplier,
      spend_over(wholes, picks, i),
      spend_over(wholes, picks, supplier),
    )
  }

  decreases n

  spec saved = charge(spend_over(wholes, picks, supplier), minimums[supplier])

  claim range_list(0, n).sum(i => charge(spend_over(goals, swapped, i), minimums[i]))
    <= range_list(0, n).sum(i => charge(spend_over(wholes, picks, i), minimums[i]))
      + (if rival < n { saved } else { 0 })
      - (if supplier < n { saved } else { 0 })

  if n > 0 {
    swap_the_bills(goals, wholes, picks, swapped, rival, supplier, minimums, n - 1)
  }
}

proof fn rival_takes_over(
  goals: [Goal],
  wholes: [Goal],
  rival: Int,
  supplier: Int,
  minimums: [Dollars],
) {
  require 0 <= rival < minimums.size
    and 0 <= supplier < minimums.size
    and minimums[rival] < minimums[supplier]
  require goals.size == wholes.size
    and (every i, goal in goals { is_goal_without(goal, wholes[i], supplier) })
  require every whole in wholes {
    every market in whole.markets { is_market_matched(market, rival, supplier) }
  }

  claim loses_nothing(goals, wholes, minimums)

  prove every wanted: Int {
    every limit: Int {
      every picks: List<Int> {
        if meets_enough_within(picks, wholes, wanted, minimums, limit) {
          can_meet(goals, wanted, minimums, limit)
        }
      }
    }
  } by {
    swapped = picks.map(pick => if pick == supplier { rival } else { pick })
    swap_all_goals(goals, wholes, picks, swapped, rival, supplier)
    swap_the_bills(goals, wholes, picks, swapped, rival, supplier, minimums, minimums.size)
  }
}
