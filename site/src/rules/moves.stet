// Moves paid passes to better days of their own periods, which changes no bill.
import ./calendar { Day, Period }
import ./chance { Booking, certain, day_chance, period_chance }
import ./need { Need, no_day_is_in_two_periods }
import ./placement { merit, with_pass }
import ./promises {
  chance_owed, exact_miss, has_pass, improves, is_only_move_made, is_open, is_pass, no_move_helps,
  would_help,
}
import ./satellites { Satellite }
import ./sky { Percent }

part proofs/moves

// One satellite's pass, taken from one day to another.
pub data Move { satellite: Satellite, from: Day, to: Day }

// Gives each paid pass one turn to move, and returns false if none did.
pub fn move_passes(need: Need, edit bookings: List<Booking>) -> Bool {
  claim is_rearranged(need, old bookings, bookings)
  claim if not result {
    identical(bookings, old bookings) and no_move_helps(need, bookings)
  }

  var has_moved = false
  periods = need.periods()
  for at, period in periods {
    invariant is_rearranged(need, old bookings, bookings)
    invariant has_moved or identical(bookings, old bookings)
    invariant has_moved
      or (every done in periods[..at] {
        every move: Move { not would_help(move, need, old bookings, done) }
      })

    if period_chance(need, bookings, period) == certain {
      proof certain_periods_are_settled(need, bookings, period)
    } else if move_within(need, edit bookings, period) {
      has_moved = true
    }
  }

  has_moved
}

fn move_within(need: Need, edit bookings: List<Booking>, period: Period) -> Bool {
  proved require need.periods().has(period)
  claim is_rearranged(need, old bookings, bookings)
  claim if not result {
    identical(bookings, old bookings)
      and (every move: Move { not would_help(move, need, bookings, period) })
  }

  var has_moved = false
  for i in 0..bookings.size {
    invariant is_rearranged(need, old bookings, bookings)
    invariant has_moved
      or (every done in (old bookings)[..i] {
        stays_put(need, old bookings, period, done, period.end)
      })

    if bookings[i].satellite.is_free() { continue }
    spec had_moved = has_moved
    for from in period.first..period.end {
      invariant has_moved or (identical(bookings, old bookings) and not had_moved)
      invariant has_moved or stays_put(need, old bookings, period, (old bookings)[i], from)

      if not bookings[i].days.has(from) { continue }
      move = best_move(need, bookings, period, bookings[i].satellite, from) else continue
      proof move_rearranges(need, old bookings, bookings, period, move)
      bookings = after_move(bookings, move)
      has_moved = true
    }
  }

  has_moved
}

// Finds the best day for one pass, if that's better than the day that it has. Of days that tie, it
// takes the earliest.
fn best_move(
  need: Need,
  bookings: [Booking],
  period: Period,
  satellite: Satellite,
  from: Day,
) -> Move? {
  require period.first <= from < period.end
  claim match result {
    some(move) => move.satellite == satellite
      and move.from == from
      and period.first <= move.to < period.end
      and satellite.passes_over(need.place, move.to)
      and keeps_aim(need, bookings, period, move)
    none => every move: Move {
      if move.satellite == satellite and move.from == from {
        not would_help(move, need, bookings, period)
      }
    }
  }

  others = chances_without(need, bookings, period, satellite, from)
  own = satellite.sensor.chance(need.place.clear_days(period.month))
  merit_now = merit(others, own, from - period.first)
  var better = List<Day>()
  for to in period.first..period.end {
    invariant every day in better {
      period.first <= day < period.end and satellite.passes_over(need.place, day)
    }

    invariant every move: Move {
      if move.satellite == satellite
          and move.from == from
          and move.to < to
          and would_help(move, need, bookings, period) {
        better.has(move.to)
      }
    }

    if not satellite.passes_over(need.place, to) { continue }
    if merit(others, own, to - period.first) > merit_now {
      better.push(to)
    } else {
      prove every move: Move {
        if move.satellite == satellite and move.from == from and move.to == to {
          not would_help(move, need, bookings, period)
        }
      } by {
        no_more_merit_is_no_help(need, bookings, period, move, others)
      }
    }
  }

  better.sort_by(to => (merit(others, own, to - period.first), -to))
  for at, to in reverse better {
    invariant every move: Move {
      if move.satellite == satellite
          and move.from == from
          and would_help(move, need, bookings, period) {
        better[..at].has(move.to)
      }
    }

    move = Move { satellite, from, to }
    if keeps_aim(need, bookings, period, move) { return move }
  }

  none
}

// The chance of each of the period's days, if this satellite's pass on `from` weren't booked.
pub fn chances_without(
  need: Need,
  bookings: [Booking],
  period: Period,
  satellite: Satellite,
  from: Day,
) -> List<Percent> {
  require period.first <= from < period.end
  claim leaves_out(need, bookings, period, satellite, from, result)

  clear = need.place.clear_days(period.month)
  var chances = chance.day_chances(need, bookings, period)
  var left: Percent = 0
  for booking in bookings {
    if booking.satellite != satellite { left = max(left, booking.chance_on(need, from, clear)) }
  }

  chances[from - period.first] = left
  chances
}

// A period's chance is rounded day by day, so a move can cost it a few billionths. That mustn't
// take it below its aim.
fn keeps_aim(need: Need, bookings: [Booking], period: Period, move: Move) -> Bool {
  claim result or not would_help(move, need, bookings, period)

  moved = after_move(bookings, move)
  prove every after: List<Booking> {
    if is_open(move, need, bookings, period) and is_only_move_made(move, bookings, after) {
      period_chance(need, after, period) == period_chance(need, moved, period)
    }
  } by {
    same_passes_same_chances(need, moved, after, period)
  }

  period_chance(need, moved, period) >= chance.aim_for(need, period_chance(need, bookings, period))
}

fn after_move(bookings: [Booking], move: Move) -> List<Booking> {
  claim if has_pass(bookings, move.satellite, move.from)
      and not has_pass(bookings, move.satellite, move.to) {
    is_only_move_made(move, bookings, result)
  }

  bookings.map(booking => booking_after(booking, move))
}

fn booking_after(booking: Booking, move: Move) -> Booking {
  spec is_moved = booking.satellite == move.satellite
    and booking.days.has(move.from)
    and not booking.days.has(move.to)
  claim result.satellite == booking.satellite and result.days.size == booking.days.size
  claim every day: Day {
    result.days.has(day)
      == if is_moved and (day == move.from or day == move.to) {
        day == move.to
      } else {
        booking.days.has(day)
      }
  }

  if booking.satellite != move.satellite
      or not booking.days.has(move.from)
      or booking.days.has(move.to) {
    return booking
  }

  var days = copy booking.days
  days.swap_remove(move.from)
  days.add(move.to)
  Booking { ..booking, days }
}
