// The chance that each period is owed, and whether it gets that.
part of promises

pub spec fn is_covered(need: Need, bookings: [Booking], period: Period) -> Bool {
  period_chance(need, bookings, period) >= need.confidence * one_percent
}

pub spec fn covered_count(need: Need, bookings: [Booking]) -> Int {
  need.periods().count(period => is_covered(need, bookings, period))
}

// The chance that a period has to be given, if `possible` can be had: the confidence where that's
// within reach, and otherwise all that's possible, unless long shots aren't wanted.
pub spec fn chance_owed(need: Need, possible: Chance) -> Int {
  if possible >= need.confidence * one_percent { return need.confidence * one_percent }
  if need.buys_long_shots { possible } else { 0 }
}

// Whether each period gets what it's owed, whatever else could have been ordered.
pub spec fn meets_need(need: Need, satellites: [Satellite], bookings: [Booking]) -> Bool {
  every rival: List<Booking> {
    if can_be_ordered(need, satellites, rival) {
      every period in need.periods() {
        period_chance(need, bookings, period)
          >= chance_owed(need, period_chance(need, rival, period))
      }
    }
  }
}

// The chance of missing every one of these days, unrounded, as a product of percentages.
pub spec fn exact_miss(chances: [Percent]) -> Int {
  claim result >= 0

  last = chances.last() else return 1
  exact_miss(chances[..chances.size - 1]) * (100 - last)
}
