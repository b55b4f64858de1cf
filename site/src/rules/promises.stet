// What an order has to be, in the terms that the claims about a mix use. None of this runs.
import ./calendar { Day }
import ./chance { Booking, Chance, one_percent, period_chance }
import ./need { Need }
import ./satellites { Satellite }

// Whether the satellite is overhead on this day, in a month that matters.
pub spec fn is_pass(need: Need, satellite: Satellite, day: Day) -> Bool {
  satellite.passes_over(need.place, day) and need.is_in_season(day)
}

pub spec fn has_real_passes(need: Need, booking: Booking) -> Bool {
  every day in booking.days { is_pass(need, booking.satellite, day) }
}

pub spec fn takes_every_pass(need: Need, bookings: [Booking], satellite: Satellite) -> Bool {
  every day: Day {
    if is_pass(need, satellite, day) {
      any booking in bookings { booking.satellite == satellite and booking.days.has(day) }
    }
  }
}

pub spec fn is_each_booked_once(bookings: [Booking]) -> Bool {
  every later in 0..bookings.size {
    every earlier in 0..later {
      bookings[earlier].satellite.name != bookings[later].satellite.name
    }
  }
}

// Whether all of these passes could be ordered, from these satellites.
pub spec fn can_be_ordered(need: Need, satellites: [Satellite], bookings: [Booking]) -> Bool {
  every booking in bookings {
    satellites.has(booking.satellite) and has_real_passes(need, booking)
  }
}

// The chance that a period has to be given, if `possible` can be had: the confidence where that's
// within reach, and otherwise all that's possible, unless long shots aren't wanted.
pub spec fn chance_owed(need: Need, possible: Chance) -> Int {
  if possible >= need.confidence * one_percent { return need.confidence * one_percent }
  if need.buys_long_shots { possible } else { 0 }
}

// Whether each period gets what it's owed, whatever else could have been ordered.
pub spec fn meets_need(need: Need, satellites: [Satellite], bookings: [Booking]) -> Bool {
  every rival: List<Booking> {
    if can_be_ordered(need, satellites, rival) {
      every period in need.periods() {
        period_chance(need, bookings, period)
          >= chance_owed(need, period_chance(need, rival, period))
      }
    }
  }
}

// Whether two lists book the same satellites, and the second has every pass that the first has.
pub spec fn is_within(fewer: [Booking], more: [Booking]) -> Bool {
  fewer.size == more.size
    and (every i, booking in fewer {
      booking.satellite == more[i].satellite
        and (every day in booking.days { more[i].days.has(day) })
    })
}
