// Puts to use the passes that a minimum order has already paid for.
import ./calendar { Day, Period }
import ./chance { Booking, certain, day_chance, period_chance }
import ./cost { bill_for, scenes_a_pass, scenes_for }
import ./need { Need }
import ./promises { is_within }

pub spec fn scenes_billed(need: Need, booking: Booking) -> Int {
  scenes_for(need, booking.satellite, booking.days.size)
}

// Whether a booking's bill has no room for another pass, or else no pass on offer would help.
pub spec fn is_used_up(
  need: Need,
  bookings: [Booking],
  booking: Booking,
  on_offer: Booking,
) -> Bool {
  scenes_billed(need, booking) < (booking.days.size + 1) * scenes_a_pass(need, booking.satellite)
    or (every period in need.periods() {
      every day in period.first..period.end { not helps(need, bookings, on_offer, period, day) }
    })
}

pub fn add_spare_passes(need: Need, edit bookings: List<Booking>, on_offer: [Booking]) {
  proved require is_within(bookings, on_offer)
  claim is_within(old bookings, bookings) and is_within(bookings, on_offer)

  // A spare pass never raises a bill.
  claim every i, booking in bookings {
    scenes_billed(need, booking) == scenes_billed(need, (old bookings)[i])
  }

  // None is left unused while it could help.
  claim every i, all in on_offer { is_used_up(need, bookings, bookings[i], all) }

  // The sensors that see the most go first, so that no spare pass cancels an earlier one.
  turns = List.filled_by(on_offer.size, i => i).sorted_by(i => -Int(on_offer[i].satellite.sensor))
  prove every i in 0..on_offer.size { turns.has(i) }
  for turn, i in turns {
    invariant every j in turns[..turn] { is_used_up(need, bookings, bookings[j], on_offer[j]) }

    // Each supplier's turn leaves every bill as it was.
    invariant every j, booking in bookings {
      scenes_billed(need, booking) == scenes_billed(need, (old bookings)[j])
    }

    spec before = bookings
    for added in 0..spare_passes(need, bookings[i]) {
      invariant is_within(old bookings, bookings) and is_within(bookings, on_offer)
      invariant is_within(before, bookings) and bookings[i].days.size == before[i].days.size + added
      invariant every j, booking in bookings { j == i or identical(booking, before[j]) }

      day = most_helpful_day(need, bookings, on_offer[i]) else break
      bookings[i].days.add(day)
    }

    prove every j in turns[..turn] { is_used_up(need, bookings, bookings[j], on_offer[j]) } by {
      stays_used_up(need, before, bookings, bookings[j], on_offer[j])
    }
  }
}

// The passes that a minimum order has already paid for.
fn spare_passes(need: Need, booking: Booking) -> Int {
  claim every passes in booking.days.size..=booking.days.size + result {
    scenes_for(need, booking.satellite, passes) == scenes_billed(need, booking)
  }

  claim scenes_billed(need, booking)
    < (booking.days.size + result + 1) * scenes_a_pass(need, booking.satellite)

  bill_for(need, booking.satellite, booking.days.size).spare_scenes()
    / scenes_a_pass(need, booking.satellite)
}

// Whether the pass that's on offer on this day would see more than those that are booked, in a
// period that isn't yet certain.
spec fn helps(
  need: Need,
  bookings: [Booking],
  on_offer: Booking,
  period: Period,
  day: Day,
) -> Bool {
  clear = need.place.clear_days(period.month)
  period.first <= day < period.end
    and period_chance(need, bookings, period) < certain
    and on_offer.chance_on(need, day, clear) > day_chance(need, bookings, day, clear)
}

// Whether no other day that this satellite could help in the period has less of a chance so far.
spec fn is_barest(
  need: Need,
  bookings: [Booking],
  on_offer: Booking,
  period: Period,
  day: Day,
) -> Bool {
  clear = need.place.clear_days(period.month)
  every other in period.first..period.end {
    if helps(need, bookings, on_offer, period, other) {
      day_chance(need, bookings, day, clear) <= day_chance(need, bookings, other, clear)
    }
  }
}

// Finds the day on offer that would do the most for the weakest period that it can help.
fn most_helpful_day(need: Need, bookings: [Booking], on_offer: Booking) -> Day? {
  claim if result is some(day) {
    on_offer.days.has(day)
      and (every booking in bookings {
        booking.satellite != on_offer.satellite or not booking.days.has(day)
      })
  }

  spec helped = need.periods().filter(period => any day in period.first..period.end {
    helps(need, bookings, on_offer, period, day)
  })

  claim (result is none) == helped.is_empty()
  claim if result is some(day) {
    any weakest in helped {
      helps(need, bookings, on_offer, weakest, day)
        and (every period in helped {
          period_chance(need, bookings, weakest) <= period_chance(need, bookings, period)
        })
        and is_barest(need, bookings, on_offer, weakest, day)
    }
  }

  chances = need.periods().map(period => (period_chance(need, bookings, period), period))
  weakest_first = chances.sorted_by(pair => pair.0)
  prove every pair in weakest_first {
    need.periods().has(pair.1) and pair.0 == period_chance(need, bookings, pair.1)
  }

  prove every period in helped {
    weakest_first.has((period_chance(need, bookings, period), period))
  }

  for i, (so_far, period) in weakest_first {
    invariant every pair in weakest_first[..i] { not helped.has(pair.1) }

    if so_far == certain { break }
    if barest_day(need, bookings, on_offer, period) is some(day) { return day }
  }

  none
}

// A pass shares its day's cloud with those that are booked, so it adds most where they see least.
fn barest_day(need: Need, bookings: [Booking], on_offer: Booking, period: Period) -> Day? {
  proved require period_chance(need, bookings, period) < certain
  claim match result {
    some(day) => helps(need, bookings, on_offer, period, day)
      and is_barest(need, bookings, on_offer, period, day)
    none => every day in period.first..period.end {
      not helps(need, bookings, on_offer, period, day)
    }
  }

  clear = need.place.clear_days(period.month)
  var barest: Day? = none
  for day in period.first..period.end {
    invariant if barest is some(found) { helps(need, bookings, on_offer, period, found) }
    invariant every earlier in period.first..day {
      if helps(need, bookings, on_offer, period, earlier) {
        barest is some(found)
          and day_chance(need, bookings, found, clear) <= day_chance(need, bookings, earlier, clear)
      }
    }

    so_far = day_chance(need, bookings, day, clear)
    if on_offer.chance_on(need, day, clear) <= so_far { continue }
    if barest is some(found) and day_chance(need, bookings, found, clear) <= so_far { continue }
    barest = day
  }

  barest
}

// A pass that wouldn't help before won't once more are booked.
proof fn stays_used_up(
  need: Need,
  fewer: [Booking],
  more: [Booking],
  booking: Booking,
  on_offer: Booking,
) {
  require is_within(fewer, more) and is_used_up(need, fewer, booking, on_offer)
  claim is_used_up(need, more, booking, on_offer)

  prove every period in need.periods() {
    period_chance(need, fewer, period) <= period_chance(need, more, period)
  } by {
    chance.more_passes_never_hurt(need, fewer, more, period)
  }

  prove every period in need.periods() {
    every day in period.first..period.end {
      day_chance(need, fewer, day, need.place.clear_days(period.month))
        <= day_chance(need, more, day, need.place.clear_days(period.month))
    }
  }
}
