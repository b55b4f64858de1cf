// Moves paid passes to better days of their own periods, which changes no bill.
import ./calendar { Day, Period }
import ./chance { Booking, certain, day_chance, period_chance }
import ./need { Need }
import ./placement { merit }
import ./satellites { Satellite }
import ./sky { Percent }

data Move { satellite: Satellite, from: Day, to: Day }

// Gives each paid pass one turn to move, and returns false if none did.
pub fn move_passes(need: Need, edit bookings: List<Booking>) -> Bool {
  var has_moved = false
  for period in need.periods() {
    if period_chance(need, bookings, period) == certain { continue }
    for i in 0..bookings.size {
      if bookings[i].satellite.is_free() { continue }
      for from in period.first..period.end {
        if not bookings[i].days.has(from) { continue }
        move = best_move(need, bookings, period, bookings[i].satellite, from) else continue
        bookings = after_move(bookings, move)
        has_moved = true
      }
    }
  }

  has_moved
}

// Finds the best day for one pass, if that's better than the day that it has. Of days that tie, it
// takes the earliest.
fn best_move(
  need: Need,
  bookings: [Booking],
  period: Period,
  satellite: Satellite,
  from: Day,
) -> Move? {
  others = chances_without(need, bookings, period, satellite, from)
  own = satellite.sensor.chance(need.place.clear_days(period.month))
  merit_now = merit(others, own, from - period.first)
  var better = List<Day>()
  for to in period.first..period.end {
    if satellite.passes_over(need.place, to) and merit(others, own, to - period.first) > merit_now {
      better.push(to)
    }
  }

  better.sort_by(to => (merit(others, own, to - period.first), -to))
  to = try better.last_where(to => keeps_aim(need, bookings, period, Move { satellite, from, to }))
  Move { satellite, from, to }
}

// The chance of each of the period's days, if this satellite's pass on `from` weren't booked.
fn chances_without(
  need: Need,
  bookings: [Booking],
  period: Period,
  satellite: Satellite,
  from: Day,
) -> List<Percent> {
  clear = need.place.clear_days(period.month)
  var chances = chance.day_chances(need, bookings, period)
  var left: Percent = 0
  for booking in bookings {
    if booking.satellite != satellite { left = max(left, booking.chance_on(need, from, clear)) }
  }

  chances[from - period.first] = left
  chances
}

// A period's chance is rounded day by day, so a move can cost it a few billionths. That mustn't
// take it below its aim.
fn keeps_aim(need: Need, bookings: [Booking], period: Period, move: Move) -> Bool {
  period_chance(need, after_move(bookings, move), period)
    >= chance.aim_for(need, period_chance(need, bookings, period))
}

fn after_move(bookings: [Booking], move: Move) -> List<Booking> {
  var moved = bookings.list()
  for edit booking in moved {
    if booking.satellite != move.satellite or booking.days.has(move.to) { continue }
    if booking.days.swap_remove(move.from) { booking.days.add(move.to) }
  }

  moved
}
