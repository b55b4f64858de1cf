// Drops the paid passes that add nothing. Passes are bought one at a time, so a later one can see
// all that an earlier one did.
import ./calendar { Day, Period }
import ./chance { Booking }
import ./moves { chances_without }
import ./need { Need }
import ./satellites { Satellite }

// Returns false if there were none.
pub fn drop_idle_passes(need: Need, edit bookings: List<Booking>) -> Bool {
  var has_dropped = false
  for period in need.periods() {
    for i in 0..bookings.size {
      if bookings[i].satellite.is_free() { continue }
      for day in period.first..period.end {
        if bookings[i].days.has(day)
            and is_idle(need, bookings, period, bookings[i].satellite, day) {
          bookings[i].days.swap_remove(day)
          has_dropped = true
        }
      }
    }
  }

  has_dropped
}

// Whether another pass sees as much on the same day, or makes the period certain.
fn is_idle(
  need: Need,
  bookings: [Booking],
  period: Period,
  satellite: Satellite,
  day: Day,
) -> Bool {
  others = chances_without(need, bookings, period, satellite, day)
  own = satellite.sensor.chance(need.place.clear_days(period.month))
  others[day - period.first] >= own or others.has(100)
}
