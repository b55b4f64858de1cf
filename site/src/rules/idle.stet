// Drops the paid passes that add nothing. Passes are bought one at a time, so a later one can see
// all that an earlier one did.
import ./calendar { Day, Period }
import ./chance { Booking, certain, day_chance, day_chances, period_chance }
import ./moves { chances_without, leaves_out }
import ./need { Need, no_day_is_in_two_periods }
import ./placement
import ./promises {
  exact_miss, has_pass, is_needed, is_only_pass_dropped, is_within, no_pass_is_idle,
}
import ./sky { Percent }
import ./supply { has_free_passes }

part proofs/idle

// Returns false if there were none.
pub fn drop_idle_passes(need: Need, edit bookings: List<Booking>) -> Bool {
  claim is_thinned(need, old bookings, bookings)
  claim if not result {
    identical(bookings, old bookings) and no_pass_is_idle(need, bookings)
  }

  var has_dropped = false
  periods = need.periods()
  for at, period in periods {
    invariant is_thinned(need, old bookings, bookings)
    invariant has_dropped or identical(bookings, old bookings)
    invariant has_dropped
      or (every done in periods[..at] {
        every booking in old bookings { are_needed(need, old bookings, done, booking, done.end) }
      })

    if drop_within(need, edit bookings, period) { has_dropped = true }
  }

  has_dropped
}

fn drop_within(need: Need, edit bookings: List<Booking>, period: Period) -> Bool {
  proved require need.periods().has(period)
  claim is_thinned(need, old bookings, bookings)
  claim if not result {
    identical(bookings, old bookings)
      and (every booking in bookings { are_needed(need, bookings, period, booking, period.end) })
  }

  var has_dropped = false
  for i in 0..bookings.size {
    invariant is_thinned(need, old bookings, bookings)
    invariant has_dropped
      or (every done in (old bookings)[..i] {
        are_needed(need, old bookings, period, done, period.end)
      })

    if bookings[i].satellite.is_free() { continue }
    spec had_dropped = has_dropped
    for day in period.first..period.end {
      invariant is_thinned(need, old bookings, bookings)
      invariant has_dropped or (identical(bookings, old bookings) and not had_dropped)
      invariant has_dropped or are_needed(need, old bookings, period, (old bookings)[i], day)

      if not (bookings[i].days.has(day) and is_idle(need, bookings, period, i, day)) { continue }
      spec before = bookings
      bookings[i].days.swap_remove(day)
      proof chances_are_kept(need, before, bookings, period, i, day)
      has_dropped = true
    }
  }

  has_dropped
}

// Whether another satellite sees as much on the same day, or another pass makes the period certain.
fn is_idle(need: Need, bookings: [Booking], period: Period, i: Int, day: Day) -> Bool {
  proved require 0 <= i < bookings.size
    and period.first <= day < period.end
    and bookings[i].days.has(day)
  claim if result {
    is_outdone(need, bookings, period, i, day)
  } else {
    is_needed(need, bookings, period, bookings[i].satellite, day)
  }

  others = chances_without(need, bookings, period, bookings[i].satellite, day)
  own = bookings[i].chance_on(need, day, need.place.clear_days(period.month))
  proof pass_that_adds_is_needed(need, bookings, period, i, day, others)
  others[day - period.first] >= own or others.has(100)
}
