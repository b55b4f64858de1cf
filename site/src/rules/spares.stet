// Puts to use the passes that a minimum order has already paid for.
import ./calendar { Day, Period }
import ./chance { Booking, certain, day_chance, period_chance }
import ./cost { bill_for, scenes_a_pass, scenes_for }
import ./need { Need }
import ./promises { is_within }

pub spec fn scenes_billed(need: Need, booking: Booking) -> Int {
  scenes_for(need, booking.satellite, booking.days.size)
}

pub fn add_spare_passes(need: Need, edit bookings: List<Booking>, on_offer: [Booking]) {
  proved require is_within(bookings, on_offer)
  claim is_within(old bookings, bookings) and is_within(bookings, on_offer)

  // A spare pass never raises a bill.
  claim every i, booking in bookings {
    scenes_billed(need, booking) == scenes_billed(need, (old bookings)[i])
  }

  for i, all in on_offer {
    invariant is_within(old bookings, bookings) and is_within(bookings, on_offer)
    invariant every j, booking in bookings {
      scenes_billed(need, booking) == scenes_billed(need, (old bookings)[j])
    }

    spec before = bookings
    for added in 0..spare_passes(need, bookings[i]) {
      invariant is_within(old bookings, bookings) and is_within(bookings, on_offer)
      invariant before[i].days.size <= bookings[i].days.size <= before[i].days.size + added
      invariant every j, booking in bookings { j == i or identical(booking, before[j]) }

      day = most_helpful_day(need, bookings, all) else break
      bookings[i].days.add(day)
    }
  }
}

// The passes that a minimum order has already paid for.
fn spare_passes(need: Need, booking: Booking) -> Int {
  claim every passes in booking.days.size..=booking.days.size + result {
    scenes_for(need, booking.satellite, passes) == scenes_billed(need, booking)
  }

  bill_for(need, booking.satellite, booking.days.size).spare_scenes()
    / scenes_a_pass(need, booking.satellite)
}

// Whether the pass that's on offer on this day would see more than those that are booked, in a
// period that isn't yet certain.
spec fn helps(
  need: Need,
  bookings: [Booking],
  on_offer: Booking,
  period: Period,
  day: Day,
) -> Bool {
  clear = need.place.clear_days(period.month)
  period.first <= day < period.end
    and period_chance(need, bookings, period) < certain
    and on_offer.chance_on(need, day, clear) > day_chance(need, bookings, day, clear)
}

// Finds a day on offer that would raise the chance of the weakest period that it can help.
fn most_helpful_day(need: Need, bookings: [Booking], on_offer: Booking) -> Day? {
  claim if result is some(day) { on_offer.days.has(day) }
  spec helped = need.periods().filter(period => any day in period.first..period.end {
    helps(need, bookings, on_offer, period, day)
  })

  claim (result is none) == helped.is_empty()
  claim if result is some(day) {
    any weakest in helped {
      helps(need, bookings, on_offer, weakest, day)
        and (every period in helped {
          period_chance(need, bookings, weakest) <= period_chance(need, bookings, period)
        })
    }
  }

  chances = need.periods().map(period => (period_chance(need, bookings, period), period))
  prove every period in need.periods() {
    chances.has((period_chance(need, bookings, period), period))
  }

  weakest_first = chances.sorted_by(pair => pair.0)
  prove every pair in weakest_first {
    need.periods().has(pair.1) and pair.0 == period_chance(need, bookings, pair.1)
  }

  prove every period in helped {
    weakest_first.has((period_chance(need, bookings, period), period))
  }

  for i, (so_far, period) in weakest_first {
    invariant every pair in weakest_first[..i] { not helped.has(pair.1) }

    if so_far == certain { break }
    clear = need.place.clear_days(period.month)
    for day in period.first..period.end {
      invariant every earlier in period.first..day {
        not helps(need, bookings, on_offer, period, earlier)
      }

      if on_offer.chance_on(need, day, clear) > day_chance(need, bookings, day, clear) {
        return day
      }
    }
  }

  none
}
