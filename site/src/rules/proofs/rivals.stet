// Why no order does better than the search's basket. Any order can be read as picks, which meet the
// goal of each period that it covers, and cost no more.
part of short_mix

// Whether there's one booking for each of some usable satellites, with every pass of the rival's.
spec fn offers_it_all(need: Need, on_offer: [Booking], rival: [Booking]) -> Bool {
  is_each_booked_once(on_offer)
    and (every all in on_offer { need.can_use(all.satellite) })
    and chance.has_passes_of(need, rival, on_offer)
}

spec fn books(rival: [Booking], satellite: Satellite, day: Int) -> Bool {
  0 <= day < days_in_year and has_pass(rival, satellite, Day(day))
}

spec fn pays_for(rival: [Booking], all: Booking, day: Int) -> Bool {
  all.satellite.scene_price > 0 and books(rival, all.satellite, day) and all.days.has(Day(day))
}

// Whether a pick is the paid pass of the rival's that sees most on this day, or -1 if it has none.
spec fn is_best_pick(on_offer: [Booking], rival: [Booking], day: Int, pick: Int) -> Bool {
  (pick == -1 or (0 <= pick < on_offer.size and pays_for(rival, on_offer[pick], day)))
    and (every all in on_offer {
      if pays_for(rival, all, day) {
        pick >= 0 and Int(all.satellite.sensor) <= Int(on_offer[pick].satellite.sensor)
      }
    })
}

spec fn best_pick(on_offer: [Booking], rival: [Booking], day: Int) -> Int {
  claim is_best_pick(on_offer, rival, day, result)

  last = on_offer.last() else return -1
  earlier = best_pick(on_offer[..on_offer.size - 1], rival, day)
  if not pays_for(rival, last, day) { return earlier }
  if 0 <= earlier < on_offer.size
      and Int(on_offer[earlier].satellite.sensor) >= Int(last.satellite.sensor) {
    return earlier
  }

  on_offer.size - 1
}

spec fn reads_as(on_offer: [Booking], rival: [Booking], picks: [Int]) -> Bool {
  picks.size == days_in_year
    and (every day, pick in picks { is_best_pick(on_offer, rival, day, pick) })
}

spec fn is_goal_of(
  need: Need,
  on_offer: [Booking],
  free: [Booking],
  period: Period,
  goal: Goal,
) -> Bool {
  describes(need, period, free, on_offer, goal)
    and (every market in goal.markets { has_every_price(need, on_offer, market) })
}

spec fn is_read(
  need: Need,
  on_offer: [Booking],
  free: [Booking],
  rival: [Booking],
  picks: [Int],
) -> Bool {
  offers_it_all(need, on_offer, rival)
    and is_within(free, on_offer)
    and has_free_passes(free, on_offer)
    and reads_as(on_offer, rival, picks)
}

proof fn picks_see_the_day(
  need: Need,
  on_offer: [Booking],
  free: [Booking],
  rival: [Booking],
  picks: [Int],
  period: Period,
  goal: Goal,
  at: Int,
) {
  require is_read(need, on_offer, free, rival, picks)
    and is_goal_of(need, on_offer, free, period, goal)
    and 0 <= at < goal.markets.size

  spec market = goal.markets[at]
  spec clear = need.place.clear_days(period.month)

  claim pick_on(picks, market.day) < 0 or picked(market, picks) is not none
  claim chance.day_chance(need, rival, market.day, clear) <= picked_chance(market, picks)

  pick = picks[market.day]
  prove if pick >= 0 {
    picked(market, picks) is some(offer)
      and offer.chance == on_offer[pick].satellite.sensor.chance(clear)
  }

  prove every i, all in on_offer {
    if all.days.has(market.day) and has_pass(rival, all.satellite, market.day) {
      all.satellite.sensor.chance(clear) <= picked_chance(market, picks)
    }
  } by {
    prove all.satellite.scene_price > 0
      or free[i].chance_on(need, market.day, clear) == all.satellite.sensor.chance(clear)
  }

  prove every booking in rival {
    booking.chance_on(need, market.day, clear) <= picked_chance(market, picks)
  }
}

proof fn picks_see_the_period(
  need: Need,
  on_offer: [Booking],
  free: [Booking],
  rival: [Booking],
  picks: [Int],
  period: Period,
  goal: Goal,
  days: Int,
) {
  require is_read(need, on_offer, free, rival, picks)
    and is_goal_of(need, on_offer, free, period, goal)
    and 0 <= days <= goal.markets.size
  decreases days
  claim every market in goal.markets[..days] {
    pick_on(picks, market.day) < 0 or picked(market, picks) is not none
  }

  claim picked_miss(goal, picks, days)
    <= chance.miss_until(need, rival, period, period.first + days)

  if days > 0 {
    picks_see_the_period(need, on_offer, free, rival, picks, period, goal, days - 1)
    picks_see_the_day(need, on_offer, free, rival, picks, period, goal, days - 1)
  }
}

proof fn picks_meet_the_goals(
  need: Need,
  on_offer: [Booking],
  free: [Booking],
  rival: [Booking],
  picks: [Int],
  periods: [Period],
  goals: [Goal],
) {
  require is_read(need, on_offer, free, rival, picks) and goals.size == periods.size
  require every i, goal in goals {
    is_goal_of(need, on_offer, free, periods[i], goal) and is_covered(need, on_offer, periods[i])
  }

  decreases goals.size
  claim every goal in goals {
    every market in goal.markets {
      pick_on(picks, market.day) < 0 or picked(market, picks) is not none
    }
  }

  claim goals.count(goal => is_picked(goal, picks))
    >= periods.count(period => is_covered(need, rival, period))

  if goals.size > 0 {
    last = goals.size - 1
    picks_meet_the_goals(need, on_offer, free, rival, picks, periods[..last], goals[..last])
    picks_see_the_period(
      need,
      on_offer,
      free,
      rival,
      picks,
      periods[last],
      goals[last],
      goals[last].markets.size,
    )
  }
}

// How many days before `end` are bought from the supplier.
spec fn days_picked(picks: [Int], supplier: Int, end: Int) -> Int {
  range_list(0, end).count(day => pick_on(picks, day) == supplier)
}

spec fn picked_in(picks: [Int], supplier: Int, period: Period) -> Int {
  days_picked(picks, supplier, period.end) - days_picked(picks, supplier, period.first)
}

proof fn goal_spends_by_the_day(
  goal: Goal,
  picks: [Int],
  supplier: Int,
  price: Int,
  first: Int,
  days: Int,
) {
  require 0 <= days <= goal.markets.size and first >= 0 and price >= 0
  require every i, market in goal.markets {
    market.day == first + i
      and (every offer in market.offers { offer.supplier != supplier or offer.price == price })
  }

  decreases days
  claim spend_on(goal.markets[..days], picks, supplier)
    <= price * (days_picked(picks, supplier, first + days) - days_picked(picks, supplier, first))

  if days > 0 {
    goal_spends_by_the_day(goal, picks, supplier, price, first, days - 1)
    is_bought = pick_on(picks, first + days - 1) == supplier
    prove picked_price(goal.markets[days - 1], picks, supplier) <= if is_bought { price } else { 0 }
  }
}

proof fn goals_spend_by_the_day(
  need: Need,
  on_offer: [Booking],
  free: [Booking],
  picks: [Int],
  supplier: Int,
  periods: [Period],
  goals: [Goal],
) {
  require 0 <= supplier < on_offer.size and goals.size == periods.size
  require every i, goal in goals { is_goal_of(need, on_offer, free, periods[i], goal) }
  decreases goals.size

  spec price = price_of_pass(need, on_offer[supplier].satellite)

  claim spend_over(goals, picks, supplier)
    <= price * periods.sum(period => picked_in(picks, supplier, period))

  if goals.size > 0 {
    last = goals.size - 1
    goals_spend_by_the_day(need, on_offer, free, picks, supplier, periods[..last], goals[..last])
    goal_spends_by_the_day(
      goals[last],
      picks,
      supplier,
      price,
      periods[last].first,
      goals[last].markets.size,
    )
    prove spend_on(goals[last].markets, picks, supplier)
      <= price * picked_in(picks, supplier, periods[last])
  }
}

// No day is counted twice, since the periods follow one another.
proof fn days_are_picked_once(picks: [Int], supplier: Int, periods: [Period], end: Int) {
  require end >= 0 and calendar.run_in_order(periods, end)
  decreases periods.size
  claim periods.sum(period => picked_in(picks, supplier, period))
    <= days_picked(picks, supplier, end)

  if periods.last() is some(last) {
    days_are_picked_once(picks, supplier, periods[..periods.size - 1], last.first)
  }
}

spec fn passes_of(rival: [Booking], satellite: Satellite) -> Int {
  claim result >= 0

  rival.sum(booking => if booking.satellite == satellite { Int(booking.days.size) } else { 0 })
}

spec fn paid_to(need: Need, rival: [Booking], satellite: Satellite) -> Int {
  rival.sum(booking => if booking.satellite == satellite {
    cost_of(need, satellite, booking.days.size)
  } else {
    0
  })
}

spec fn is_booked(booking: Booking, day: Int) -> Bool {
  0 <= day < days_in_year and booking.days.has(Day(day))
}

proof fn one_booking_has_its_days(booking: Booking) {
  claim range_list(0, days_in_year).count(day => is_booked(booking, day)) <= booking.days.size

  days = range_list(0, days_in_year).filter(day => is_booked(booking, day))
  pigeonhole(days, day => day, booking.days.keys().map(day => Int(day)))
}

proof fn each_day_takes_a_pass(rival: [Booking], satellite: Satellite) {
  decreases rival.size
  claim range_list(0, days_in_year).count(day => books(rival, satellite, day))
    <= passes_of(rival, satellite)

  if rival.last() is some(last) {
    earlier = rival[..rival.size - 1]
    each_day_takes_a_pass(earlier, satellite)
    one_booking_has_its_days(last)
  }
}

// Splitting a supplier's passes between orders never costs less.
proof fn one_order_is_cheapest(need: Need, rival: [Booking], satellite: Satellite) {
  decreases rival.size
  claim cost_of(need, satellite, passes_of(rival, satellite)) <= paid_to(need, rival, satellite)

  if rival.last() is some(last) {
    earlier = rival[..rival.size - 1]
    one_order_is_cheapest(need, earlier, satellite)
    prove scenes_for(need, satellite, passes_of(earlier, satellite) + last.days.size)
      <= scenes_for(need, satellite, passes_of(earlier, satellite))
        + scenes_for(need, satellite, last.days.size)
  }
}

proof fn supplier_is_paid_no_more(
  need: Need,
  on_offer: [Booking],
  free: [Booking],
  rival: [Booking],
  picks: [Int],
  goals: [Goal],
  supplier: Int,
) {
  require reads_as(on_offer, rival, picks)
    and are_the_goals(need, on_offer, free, goals)
    and 0 <= supplier < on_offer.size

  spec satellite = on_offer[supplier].satellite

  claim charge(spend_over(goals, picks, supplier), satellite.minimum_scenes * satellite.scene_price)
    <= paid_to(need, rival, satellite)

  goals_spend_by_the_day(need, on_offer, free, picks, supplier, in_reach(need, on_offer), goals)
  prove every period in need.periods() { picked_in(picks, supplier, period) >= 0 }

  periods_run_in_order(need)
  days_are_picked_once(picks, supplier, need.periods(), days_in_year)
  each_day_takes_a_pass(rival, satellite)
  prove days_picked(picks, supplier, days_in_year)
    <= range_list(0, days_in_year).count(day => books(rival, satellite, day))
  prove in_reach(need, on_offer).sum(period => picked_in(picks, supplier, period))
    <= passes_of(rival, satellite)
  cost_is_the_charge(
    need,
    satellite,
    passes_of(rival, satellite),
    spend_over(goals, picks, supplier),
  )
  one_order_is_cheapest(need, rival, satellite)
}

proof fn one_supplier_has_it(on_offer: [Booking], satellite: Satellite, cost: Int, n: Int) {
  require is_each_booked_once(on_offer) and 0 <= n <= on_offer.size and cost >= 0
  decreases n
  claim range_list(0, n).sum(i => if satellite == on_offer[i].satellite { cost } else { 0 })
    <= if (any i in 0..n { satellite == on_offer[i].satellite }) { cost } else { 0 }

  if n > 0 { one_supplier_has_it(on_offer, satellite, cost, n - 1) }
}

proof fn suppliers_share_the_bills(need: Need, on_offer: [Booking], rival: [Booking]) {
  require is_each_booked_once(on_offer)
  decreases rival.size
  claim range_list(0, on_offer.size).sum(i => paid_to(need, rival, on_offer[i].satellite))
    <= sum_of_bills(need, rival)

  if rival.last() is some(last) {
    suppliers_share_the_bills(need, on_offer, rival[..rival.size - 1])
    one_supplier_has_it(
      on_offer,
      last.satellite,
      cost_of(need, last.satellite, last.days.size),
      on_offer.size,
    )
  }
}

proof fn rival_meets_the_goals(
  need: Need,
  on_offer: [Booking],
  free: [Booking],
  goals: [Goal],
  least: [Dollars],
  rival: [Booking],
  wanted: Int,
  limit: Int,
) {
  require offers_it_all(need, on_offer, rival)
    and is_within(free, on_offer)
    and has_free_passes(free, on_offer)
  require are_the_goals(need, on_offer, free, goals) and are_the_minimums(on_offer, least)
  require wanted <= covered_count(need, rival) and sum_of_bills(need, rival) <= limit
  claim wanted <= goals.size and can_meet(goals, wanted, least, limit)

  picks = range_list(0, days_in_year).map(day => best_pick(on_offer, rival, day))
  picks_meet_the_goals(need, on_offer, free, rival, picks, in_reach(need, on_offer), goals)
  prove every period in need.periods() {
    period_chance(need, rival, period) <= period_chance(need, on_offer, period)
  } by {
    chance.more_passes_never_hurt(need, rival, on_offer, period)
  }

  prove covered_count(need, rival)
    == in_reach(need, on_offer).count(period => is_covered(need, rival, period))
  prove every i in 0..on_offer.size {
    charge(spend_over(goals, picks, i), least[i]) <= paid_to(need, rival, on_offer[i].satellite)
  } by {
    supplier_is_paid_no_more(need, on_offer, free, rival, picks, goals, i)
  }

  suppliers_share_the_bills(need, on_offer, rival)
}

spec fn are_the_minimums(on_offer: [Booking], least: [Dollars]) -> Bool {
  least.size == on_offer.size
    and (every i, all in on_offer {
      least[i] == all.satellite.minimum_scenes * all.satellite.scene_price
    })
}

// Whether no order from what's on offer covers more periods within the limit.
spec fn covers_most_of(
  need: Need,
  on_offer: [Booking],
  limit_on_bills: Int,
  bookings: [Booking],
) -> Bool {
  every rival: List<Booking> {
    if offers_it_all(need, on_offer, rival) and sum_of_bills(need, rival) <= limit_on_bills {
      covered_count(need, rival) <= covered_count(need, bookings)
    }
  }
}

// Whether no order from what's on offer covers as many periods for less.
spec fn costs_least_of(need: Need, on_offer: [Booking], bookings: [Booking]) -> Bool {
  every rival: List<Booking> {
    if offers_it_all(need, on_offer, rival)
        and covered_count(need, rival) >= covered_count(need, bookings) {
      sum_of_bills(need, rival) >= sum_of_bills(need, bookings)
    }
  }
}

proof fn met_goals_are_covered(
  need: Need,
  periods: [Period],
  goals: [Goal],
  purchases: [Purchase],
  bookings: [Booking],
) {
  require goals.size == periods.size
  require every i, goal in goals {
    if goal.is_met_by(purchases) { is_covered(need, bookings, periods[i]) }
  }

  decreases goals.size
  claim goals.count(goal => goal.is_met_by(purchases))
    <= periods.count(period => is_covered(need, bookings, period))

  if goals.size > 0 {
    met_goals_are_covered(
      need,
      periods[..goals.size - 1],
      goals[..goals.size - 1],
      purchases,
      bookings,
    )
  }
}

proof fn covers_what_it_meets(
  need: Need,
  on_offer: [Booking],
  free: [Booking],
  goals: [Goal],
  basket: Basket,
  bookings: [Booking],
) {
  require are_the_goals(need, on_offer, free, goals) and are_on_sale(goals, basket.bought())
  require is_within(free, bookings) and is_within(bookings, on_offer)
  require every one in basket.bought() {
    one.offer.supplier < bookings.size and bookings[one.offer.supplier].days.has(one.day)
  }

  claim goals_met(goals, basket) <= covered_count(need, bookings)

  periods = in_reach(need, on_offer)
  prove every i, goal in goals {
    if goal.is_met_by(basket.bought()) { is_covered(need, bookings, periods[i]) }
  } by {
    offers_are_true(need, free, on_offer, periods, goals, basket.bought(), periods[i])
    goal_is_reached(need, periods[i], free, on_offer, goal, basket.bought(), bookings)
  }

  met_goals_are_covered(need, periods, goals, basket.bought(), bookings)
}

proof fn orders_are_on_offer(need: Need, satellites: [Satellite], on_offer: [Booking]) {
  require is_each_booked_once(on_offer) and (every all in on_offer { need.can_use(all.satellite) })
  require every satellite in satellites {
    if need.can_use(satellite) { takes_every_pass(need, on_offer, satellite) }
  }

  claim every rival: List<Booking> {
    if can_be_ordered(need, satellites, rival) { offers_it_all(need, on_offer, rival) }
  }
}

proof fn no_order_does_better(
  need: Need,
  satellites: [Satellite],
  on_offer: [Booking],
  limit_on_bills: Int,
  chosen: [Booking],
) {
  spec usable = satellites.filter(satellite => need.can_use(satellite))
  spec kept = chosen.filter(booking => not booking.days.is_empty())

  require on_offer.size == usable.size and (every i, all in on_offer { all.satellite == usable[i] })
  require every satellite in satellites {
    if need.can_use(satellite) { takes_every_pass(need, on_offer, satellite) }
  }

  require covers_most_of(need, on_offer, limit_on_bills, chosen)
    and (need.buys_long_shots or costs_least_of(need, on_offer, chosen))
  require sum_of_bills(need, kept) == sum_of_bills(need, chosen)
  require every period in need.periods() {
    period_chance(need, kept, period) == period_chance(need, chosen, period)
  }

  claim if have_distinct_names(satellites) {
    covers_most(need, satellites, limit_on_bills, kept)
      and (need.buys_long_shots or costs_least(need, satellites, kept))
  }

  if have_distinct_names(satellites) {
    orders_are_on_offer(need, satellites, on_offer)
    prove covered_count(need, kept) == covered_count(need, chosen)
  }
}

proof fn basket_beats_every_order(
  need: Need,
  on_offer: [Booking],
  free: [Booking],
  goals: [Goal],
  least: [Dollars],
  limit_on_bills: Dollars,
  basket: Basket,
  bookings: [Booking],
) {
  spec met = goals_met(goals, basket)

  require is_within(free, on_offer) and has_free_passes(free, on_offer)
  require are_the_goals(need, on_offer, free, goals)
    and are_the_minimums(on_offer, least)
    and basket.spends.size == least.size
  require every more in met + 1..=goals.size { not can_meet(goals, more, least, limit_on_bills) }
  require rationing.is_cheapest(basket, goals, met, least, limit_on_bills)
  require met <= covered_count(need, bookings)
    and sum_of_bills(need, bookings) <= basket.billed(least) <= limit_on_bills

  claim covers_most_of(need, on_offer, limit_on_bills, bookings)
    and costs_least_of(need, on_offer, bookings)

  prove every rival: List<Booking> {
    if offers_it_all(need, on_offer, rival)
        and sum_of_bills(need, rival) <= limit_on_bills
        and covered_count(need, rival) > met {
      false
    }
  } by {
    rival_meets_the_goals(need, on_offer, free, goals, least, rival, met + 1, limit_on_bills)
  }

  prove every rival: List<Booking> {
    if offers_it_all(need, on_offer, rival)
        and sum_of_bills(need, rival) <= limit_on_bills
        and covered_count(need, rival) >= met {
      basket.billed(least) <= sum_of_bills(need, rival)
    }
  } by {
    prove sum_of_bills(need, rival) >= 0
    rival_meets_the_goals(need, on_offer, free, goals, least, rival, met, sum_of_bills(need, rival))
  }
}

proof fn still_the_best(
  need: Need,
  on_offer: [Booking],
  limit_on_bills: Int,
  first: [Booking],
  bookings: [Booking],
) {
  require builds_on(need, on_offer, first, bookings)
  require covers_most_of(need, on_offer, limit_on_bills, first)
    and costs_least_of(need, on_offer, first)
  claim covers_most_of(need, on_offer, limit_on_bills, bookings)
  claim if sum_of_bills(need, bookings) <= sum_of_bills(need, first) {
    costs_least_of(need, on_offer, bookings)
  }
}

proof fn orders_meet_the_goals(
  need: Need,
  satellites: [Satellite],
  on_offer: [Booking],
  free: [Booking],
  goals: [Goal],
  least: [Dollars],
  wanted: Int,
) {
  spec usable = satellites.filter(satellite => need.can_use(satellite))

  require on_offer.size == usable.size and (every i, all in on_offer { all.satellite == usable[i] })
  require every satellite in satellites {
    if need.can_use(satellite) { takes_every_pass(need, on_offer, satellite) }
  }

  require is_within(free, on_offer) and has_free_passes(free, on_offer)
  require are_the_goals(need, on_offer, free, goals) and are_the_minimums(on_offer, least)

  claim every rival: List<Booking> {
    if have_distinct_names(satellites)
        and can_be_ordered(need, satellites, rival)
        and covered_count(need, rival) >= wanted {
      sum_of_bills(need, rival) >= 0 and can_meet(goals, wanted, least, sum_of_bills(need, rival))
    }
  } by {
    prove have_distinct_names(usable)
    rival_meets_the_goals(
      need,
      on_offer,
      free,
      goals,
      least,
      rival,
      wanted,
      sum_of_bills(need, rival),
    )
  }
}
