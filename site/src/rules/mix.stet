// Turns a need into the cheapest mix of satellites that meets it.
import ./advice { Advice, assess }
import ./calendar { Day, Month, Period }
import ./chance { Booking, aim_for, certain, day_chance, period_chance }
import ./cost { pass_price }
import ./market/goal { Goal, Market, Offer, Purchase, are_on_sale }
import ./moves { is_rearranged, move_passes }
import ./need { Need }
import ./promises {
  can_be_ordered, chance_owed, has_real_passes, is_each_booked_once, is_pass, is_within, meets_need,
  no_move_helps, takes_every_pass,
}
import ./satellites { Satellite, have_distinct_names }
import ./search
import ./spares { add_spare_passes, is_used_up, scenes_billed }

part proofs/mix

pub fn recommend(need: Need, satellites: [Satellite]) -> Advice {
  // No money goes to a satellite that can't show the subject.
  claim every order in result.orders { need.can_use(order.booking.satellite) }

  // It books only satellites that it was given, and each just once, so no minimum is paid twice.
  claim every booking in result.bookings { satellites.has(booking.satellite) }
  claim if have_distinct_names(satellites) { is_each_booked_once(result.bookings) }

  // Every booking has a pass, and every pass is one that really takes place in the season.
  claim every booking in result.bookings {
    not booking.days.is_empty() and has_real_passes(need, booking)
  }

  // Every usable free pass is taken.
  claim every satellite in satellites {
    if satellite.is_free() and need.can_use(satellite) {
      takes_every_pass(need, result.bookings, satellite)
    }
  }

  // Each period reaches the confidence wherever any order could.
  claim meets_need(need, satellites, result.bookings)

  // No move of a paid pass would raise its period's chance, or keep that and widen its gaps.
  claim no_move_helps(need, result.bookings)

  // Its figures are those of its own bookings, whatever the search believed.
  claim identical(result, assess(need, result.bookings))

  on_offer = passes_on_offer(need, satellites)
  chosen = choose_passes(need, on_offer)
  proof each_is_booked_once(need, satellites, chosen)
  proof offered_passes_are_kept(need, satellites, on_offer, chosen)
  proof moves.still_no_move_helps(need, chosen)
  assess(need, chosen.filter(booking => not booking.days.is_empty()))
}

pub fn passes_on_offer(need: Need, satellites: [Satellite]) -> List<Booking> {
  satellites
    .filter(satellite => need.can_use(satellite))
    .map(satellite => every_pass(need, satellite))
}

// Books every pass that a satellite makes in the months that matter.
pub fn every_pass(need: Need, satellite: Satellite) -> Booking {
  claim result.satellite == satellite
  claim every day: Day { result.days.has(day) == is_pass(need, satellite, day) }

  var days = Set<Day>()
  periods = need.periods()
  for i, period in periods {
    invariant every day: Day {
      days.has(day)
        == (satellite.passes_over(need.place, day)
          and (any done in periods[..i] { done.first <= day < done.end }))
    }

    spec before = days
    for day in period.first..period.end {
      invariant every other: Day {
        days.has(other)
          == (before.has(other)
            or (satellite.passes_over(need.place, other) and period.first <= other < day))
      }

      if satellite.passes_over(need.place, day) { days.add(day) }
    }
  }

  Booking { satellite, days }
}

// Returns a booking for each satellite on offer, which may be empty: its free passes, those that
// are bought, and those that fill out its minimum, with each paid pass on its best day.
fn choose_passes(need: Need, on_offer: [Booking]) -> List<Booking> {
  proved require offers_every_pass(need, on_offer)
  claim is_within(result, on_offer) and has_free_passes(result, on_offer)
  claim meets_aims(need, on_offer, result) and no_move_helps(need, result)

  claim every i, all in on_offer { is_used_up(need, result, result[i], all) }

  // Each supplier is paid just what the needed passes would cost without spare ones or moves.
  claim every i, needed in needed_passes(need, on_offer) {
    scenes_billed(need, result[i]) == scenes_billed(need, needed)
  }

  var bookings = needed_passes(need, on_offer)
  spec bought = bookings

  // A move can make way for another, or leave a day on which a spare pass would help. Every round
  // but the last improves a period, so they come to an end.
  loop {
    invariant is_within(bookings, on_offer) and has_free_passes(bookings, on_offer)

    // No round takes a period below its aim, or changes a bill.
    invariant meets_aims(need, on_offer, bookings)
    invariant every i, booking in bookings {
      scenes_billed(need, booking) == scenes_billed(need, bought[i])
    }

    spec before = bookings
    add_spare_passes(need, edit bookings, on_offer)
    proof still_meets_aims(need, on_offer, before, bookings)
    spec filled = bookings
    if not move_passes(need, edit bookings) { return bookings }
    proof moves_keep_the_mix(need, on_offer, filled, bookings)
  }
}

// The free passes, and the cheapest of the others that bring each period to its goal.
fn needed_passes(need: Need, on_offer: [Booking]) -> List<Booking> {
  claim is_within(result, on_offer) and has_free_passes(result, on_offer)
  claim meets_aims(need, on_offer, result)

  free = free_passes(on_offer)
  goals = need.periods().map(period => goal_for(need, period, free, on_offer))
  minimums = on_offer.map(all => all.satellite.minimum_bill())
  purchases = search.cheapest_purchases(goals, minimums)
  bookings = booked(free, purchases)
  prove every period in need.periods() {
    period_chance(need, bookings, period)
      >= chance_owed(need, period_chance(need, on_offer, period))
  } by {
    offers_are_true(need, free, on_offer, need.periods(), goals, purchases, period)
    goal_is_reached(
      need,
      period,
      free,
      on_offer,
      goal_for(need, period, free, on_offer),
      purchases,
      bookings,
    )
  }

  bookings
}

pub fn free_passes(on_offer: [Booking]) -> List<Booking> {
  on_offer.map(all => if all.satellite.is_free() { all } else { Booking { ..all, days: Set() } })
}

pub fn booked(free: [Booking], purchases: [Purchase]) -> List<Booking> {
  claim is_within(free, result)
  claim every purchase in purchases {
    purchase.offer.supplier < result.size and result[purchase.offer.supplier].days.has(purchase.day)
  }

  // Nothing else is booked.
  claim every i, booking in result {
    booking.days.size <= free[i].days.size + purchases.count(one => one.offer.supplier == i)
      and (every day in booking.days {
        free[i].days.has(day)
          or (any one in purchases { one.offer.supplier == i and one.day == day })
      })
  }

  var bookings = free.list()
  for at, purchase in purchases {
    invariant every i, booking in bookings {
      booking.days.size <= free[i].days.size + purchases[..at].count(one => one.offer.supplier == i)
        and (every day in booking.days {
          free[i].days.has(day)
            or (any one in purchases { one.offer.supplier == i and one.day == day })
        })
    }

    bookings[purchase.offer.supplier].days.add(purchase.day)
  }

  bookings
}

pub fn goal_for(need: Need, period: Period, free: [Booking], on_offer: [Booking]) -> Goal {
  claim describes(need, period, free, on_offer, result)
  claim every market in result.markets { has_every_price(need, on_offer, market) }

  aim = aim_for(need, period_chance(need, on_offer, period))
  clear = need.place.clear_days(period.month)
  var markets = List<Market>()
  for day in period.first..period.end {
    var offers = List<Offer>()
    for supplier, all in on_offer {
      if not all.days.has(day) or all.satellite.is_free() { continue }
      offers.push(Offer {
        supplier,
        price: pass_price(need, all.satellite),
        chance: all.chance_on(need, day, clear),
      })
    }

    markets.push(Market { day, free_chance: day_chance(need, free, day, clear), offers })
  }

  Goal { markets, allowed_miss: certain - aim }
}
