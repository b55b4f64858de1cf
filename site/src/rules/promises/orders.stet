// Which passes can be ordered, and which a list of bookings has.
part of promises

// Whether the satellite is overhead on this day, in a month that matters.
pub spec fn is_pass(need: Need, satellite: Satellite, day: Day) -> Bool {
  satellite.passes_over(need.place, day) and need.is_in_season(day)
}

pub spec fn has_real_passes(need: Need, booking: Booking) -> Bool {
  every day in booking.days { is_pass(need, booking.satellite, day) }
}

// Whether all of these passes could be ordered, from these satellites.
pub spec fn can_be_ordered(need: Need, satellites: [Satellite], bookings: [Booking]) -> Bool {
  every booking in bookings {
    satellites.has(booking.satellite) and has_real_passes(need, booking)
  }
}

pub spec fn is_each_booked_once(bookings: [Booking]) -> Bool {
  every later in 0..bookings.size {
    every earlier in 0..later {
      bookings[earlier].satellite.name != bookings[later].satellite.name
    }
  }
}

pub spec fn has_pass(bookings: [Booking], satellite: Satellite, day: Day) -> Bool {
  any booking in bookings { booking.satellite == satellite and booking.days.has(day) }
}

pub spec fn takes_every_pass(need: Need, bookings: [Booking], satellite: Satellite) -> Bool {
  every day: Day {
    if is_pass(need, satellite, day) {
      any booking in bookings { booking.satellite == satellite and booking.days.has(day) }
    }
  }
}

// Whether two lists book the same satellites, and the second has every pass that the first has.
pub spec fn is_within(fewer: [Booking], more: [Booking]) -> Bool {
  fewer.size == more.size
    and (every i, booking in fewer {
      booking.satellite == more[i].satellite
        and (every day in booking.days { more[i].days.has(day) })
    })
}
