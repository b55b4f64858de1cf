// The cheapest mix of satellites that meets a need, with no limit on what it costs.
import ./advice { Advice, assess }
import ./chance { Booking, period_chance }
import ./moves { is_rearranged, move_passes }
import ./need { Need }
import ./promises {
  can_be_ordered, chance_owed, has_real_passes, is_each_booked_once, is_within, meets_need,
  no_move_helps, takes_every_pass,
}
import ./satellites { Satellite, have_distinct_names }
import ./search
import ./spares { add_spare_passes, is_used_up, scenes_billed }
import ./supply {
  booked, each_is_booked_once, free_passes, goal_for, goal_is_reached, has_free_passes, minimums_of,
  offers_are_true, offers_every_pass, passes_on_offer,
}

part proofs/mix

pub fn recommend(need: Need, satellites: [Satellite]) -> Advice {
  // No money goes to a satellite that can't show the subject.
  claim every order in result.orders { need.can_use(order.booking.satellite) }

  // It books only satellites that it was given, and each just once, so no minimum is paid twice.
  claim every booking in result.bookings { satellites.has(booking.satellite) }
  claim if have_distinct_names(satellites) { is_each_booked_once(result.bookings) }

  // Every booking has a pass, and every pass is one that really takes place in the season.
  claim every booking in result.bookings {
    not booking.days.is_empty() and has_real_passes(need, booking)
  }

  // Every usable free pass is taken.
  claim every satellite in satellites {
    if satellite.is_free() and need.can_use(satellite) {
      takes_every_pass(need, result.bookings, satellite)
    }
  }

  // Each period reaches the confidence wherever any order could.
  claim meets_need(need, satellites, result.bookings)

  // No move of a paid pass would raise its period's chance, or keep that and widen its gaps.
  claim no_move_helps(need, result.bookings)

  // Its figures are those of its own bookings, whatever the search believed.
  claim identical(result, assess(need, result.bookings))

  on_offer = passes_on_offer(need, satellites)
  chosen = passes_for_every_period(need, on_offer)
  proof each_is_booked_once(need, satellites, chosen)
  proof offered_passes_are_kept(need, satellites, on_offer, chosen)
  proof moves.still_no_move_helps(need, chosen)
  assess(need, chosen.filter(booking => not booking.days.is_empty()))
}

// Returns a booking for each satellite on offer, which may be empty: its free passes, those that
// are bought, and those that fill out its minimum, with each paid pass on its best day.
fn passes_for_every_period(need: Need, on_offer: [Booking]) -> List<Booking> {
  proved require offers_every_pass(need, on_offer)
  claim is_within(result, on_offer) and has_free_passes(result, on_offer)
  claim meets_aims(need, on_offer, result) and no_move_helps(need, result)

  claim every i, all in on_offer { is_used_up(need, result, result[i], all) }

  // Each supplier is paid just what the needed passes would cost without spare ones or moves.
  claim every i, needed in needed_passes(need, on_offer) {
    scenes_billed(need, result[i]) == scenes_billed(need, needed)
  }

  var bookings = needed_passes(need, on_offer)
  spec bought = bookings

  // A move can make way for another, or leave a day on which a spare pass would help. Every round
  // but the last improves a period, so they come to an end.
  loop {
    invariant is_within(bookings, on_offer) and has_free_passes(bookings, on_offer)

    // No round takes a period below its aim, or changes a bill.
    invariant meets_aims(need, on_offer, bookings)
    invariant every i, booking in bookings {
      scenes_billed(need, booking) == scenes_billed(need, bought[i])
    }

    spec before = bookings
    add_spare_passes(need, edit bookings, on_offer)
    proof still_meets_aims(need, on_offer, before, bookings)
    spec filled = bookings
    if not move_passes(need, edit bookings) { return bookings }
    proof moves_keep_the_mix(need, on_offer, filled, bookings)
  }
}

// The free passes, and the cheapest of the others that bring each period to its goal.
fn needed_passes(need: Need, on_offer: [Booking]) -> List<Booking> {
  claim is_within(result, on_offer) and has_free_passes(result, on_offer)
  claim meets_aims(need, on_offer, result)

  free = free_passes(on_offer)
  goals = need.periods().map(period => goal_for(need, period, free, on_offer))
  purchases = search.cheapest_purchases(goals, minimums_of(on_offer))
  bookings = booked(free, purchases)
  prove every period in need.periods() {
    period_chance(need, bookings, period)
      >= chance_owed(need, period_chance(need, on_offer, period))
  } by {
    offers_are_true(need, free, on_offer, need.periods(), goals, purchases, period)
    goal_is_reached(
      need,
      period,
      free,
      on_offer,
      goal_for(need, period, free, on_offer),
      purchases,
      bookings,
    )
  }

  bookings
}
