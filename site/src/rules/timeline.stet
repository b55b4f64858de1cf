// What each satellite in a mix does on each day.
import ./advice { Advice }
import ./calendar { Day, Month }
import ./chance { Booking, day_chance }
import ./sky { Percent }

pub table Mark | title: Str {
  counted      | "Ordered"
  shared       | "Ordered, but shares its cloud with another pass"
  skipped      | "Passes, but isn't ordered"
}

pub fn chance_on(advice: Advice, month: Month, day: Day) -> Percent {
  day_chance(advice.need, advice.bookings, day, advice.need.place.clear_days(month))
}

// Of the passes that are ordered on a day, just one is counted: the first that sees the most.
pub fn mark(advice: Advice, booking: Booking, month: Month, day: Day) -> Mark? {
  need = advice.need
  if not booking.satellite.passes_over(need.place, day) { return none }
  if not booking.days.has(day) { return :skipped }

  best =
    try advice.bookings.max_by(other => other.chance_on(need, day, need.place.clear_days(month)))
  if best.satellite.name == booking.satellite.name { :counted } else { :shared }
}
