// Why the mix still meets the need once passes are added or moved, and empty bookings are dropped.
part of mix

// Whether each period gets what it's owed, given the chance that all the passes on offer would
// give.
spec fn meets_aims(need: Need, on_offer: [Booking], bookings: [Booking]) -> Bool {
  every period in need.periods() {
    period_chance(need, bookings, period)
      >= chance_owed(need, period_chance(need, on_offer, period))
  }
}

// What holds of the choice among the passes on offer still holds once its empty bookings are
// dropped.
proof fn offered_passes_are_kept(
  need: Need,
  satellites: [Satellite],
  on_offer: [Booking],
  chosen: [Booking],
) {
  spec bookings = chosen.filter(booking => not booking.days.is_empty())

  require every satellite in satellites {
    if need.can_use(satellite) { takes_every_pass(need, on_offer, satellite) }
  }

  require is_within(chosen, on_offer) and has_free_passes(chosen, on_offer)
  require meets_aims(need, on_offer, chosen)

  claim meets_need(need, satellites, bookings)
  claim every satellite in satellites {
    if satellite.is_free() and need.can_use(satellite) {
      takes_every_pass(need, bookings, satellite)
    }
  }

  // No pass is lost with them.
  prove chance.has_passes_of(need, chosen, bookings)

  // So no period's chance falls.
  still_meets_aims(need, on_offer, chosen, bookings)
  aims_meet_need(need, satellites, on_offer, bookings)
}

proof fn still_meets_aims(need: Need, on_offer: [Booking], fewer: [Booking], more: [Booking]) {
  require meets_aims(need, on_offer, fewer) and chance.has_passes_of(need, fewer, more)
  claim meets_aims(need, on_offer, more)

  prove every period in need.periods() {
    period_chance(need, fewer, period) <= period_chance(need, more, period)
  } by {
    chance.more_passes_never_hurt(need, fewer, more, period)
  }
}

proof fn moves_keep_the_mix(need: Need, on_offer: [Booking], before: [Booking], after: [Booking]) {
  require offers_every_pass(need, on_offer) and is_rearranged(need, before, after)
  require is_within(before, on_offer) and has_free_passes(before, on_offer)
  require meets_aims(need, on_offer, before)
  claim is_within(after, on_offer) and has_free_passes(after, on_offer)
  claim meets_aims(need, on_offer, after)
  claim every i, booking in after {
    scenes_billed(need, booking) == scenes_billed(need, before[i])
  }
}

// No order could do better than taking every pass that's on offer.
proof fn aims_meet_need(
  need: Need,
  satellites: [Satellite],
  on_offer: [Booking],
  bookings: [Booking],
) {
  require every satellite in satellites {
    if need.can_use(satellite) { takes_every_pass(need, on_offer, satellite) }
  }

  require meets_aims(need, on_offer, bookings)
  claim meets_need(need, satellites, bookings)

  prove every rival: List<Booking> {
    every period in need.periods() {
      if can_be_ordered(need, satellites, rival) {
        period_chance(need, rival, period) <= period_chance(need, on_offer, period)
      }
    }
  } by {
    chance.more_passes_never_hurt(need, rival, on_offer, period)
  }
}
