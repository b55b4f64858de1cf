// What an order has to be, in the terms that the claims about a mix use. None of this runs.
import ./calendar { Day, Period }
import ./chance { Booking, Chance, day_chance, day_chances, one_percent, period_chance }
import ./cost { scenes_a_pass, scenes_for }
import ./moves { Move }
import ./need { Need }
import ./satellites { Satellite }
import ./sky { Percent }

// Whether the satellite is overhead on this day, in a month that matters.
pub spec fn is_pass(need: Need, satellite: Satellite, day: Day) -> Bool {
  satellite.passes_over(need.place, day) and need.is_in_season(day)
}

pub spec fn has_real_passes(need: Need, booking: Booking) -> Bool {
  every day in booking.days { is_pass(need, booking.satellite, day) }
}

pub spec fn takes_every_pass(need: Need, bookings: [Booking], satellite: Satellite) -> Bool {
  every day: Day {
    if is_pass(need, satellite, day) {
      any booking in bookings { booking.satellite == satellite and booking.days.has(day) }
    }
  }
}

pub spec fn is_each_booked_once(bookings: [Booking]) -> Bool {
  every later in 0..bookings.size {
    every earlier in 0..later {
      bookings[earlier].satellite.name != bookings[later].satellite.name
    }
  }
}

// Whether all of these passes could be ordered, from these satellites.
pub spec fn can_be_ordered(need: Need, satellites: [Satellite], bookings: [Booking]) -> Bool {
  every booking in bookings {
    satellites.has(booking.satellite) and has_real_passes(need, booking)
  }
}

// The chance that a period has to be given, if `possible` can be had: the confidence where that's
// within reach, and otherwise all that's possible, unless long shots aren't wanted.
pub spec fn chance_owed(need: Need, possible: Chance) -> Int {
  if possible >= need.confidence * one_percent { return need.confidence * one_percent }
  if need.buys_long_shots { possible } else { 0 }
}

// Whether each period gets what it's owed, whatever else could have been ordered.
pub spec fn meets_need(need: Need, satellites: [Satellite], bookings: [Booking]) -> Bool {
  every rival: List<Booking> {
    if can_be_ordered(need, satellites, rival) {
      every period in need.periods() {
        period_chance(need, bookings, period)
          >= chance_owed(need, period_chance(need, rival, period))
      }
    }
  }
}

// Whether two lists book the same satellites, and the second has every pass that the first has.
pub spec fn is_within(fewer: [Booking], more: [Booking]) -> Bool {
  fewer.size == more.size
    and (every i, booking in fewer {
      booking.satellite == more[i].satellite
        and (every day in booking.days { more[i].days.has(day) })
    })
}

pub spec fn has_pass(bookings: [Booking], satellite: Satellite, day: Day) -> Bool {
  any booking in bookings { booking.satellite == satellite and booking.days.has(day) }
}

pub spec fn price_of_pass(need: Need, satellite: Satellite) -> Int {
  scenes_a_pass(need, satellite) * satellite.scene_price
}

pub spec fn cost_of(need: Need, satellite: Satellite, passes: Int) -> Int {
  scenes_for(need, satellite, passes) * satellite.scene_price
}

pub spec fn total_cost(need: Need, bookings: [Booking]) -> Int {
  bookings.sum(booking => cost_of(need, booking.satellite, booking.days.size))
}

// The least whole number of dollars that pays these bills and this percentage more.
pub spec fn total_with_tax(bills: Int, rate: Int) -> Int {
  (bills * (100 + rate) + 99).floor_div(100)
}

pub spec fn is_covered(need: Need, bookings: [Booking], period: Period) -> Bool {
  period_chance(need, bookings, period) >= need.confidence * one_percent
}

pub spec fn covered_count(need: Need, bookings: [Booking]) -> Int {
  need.periods().count(period => is_covered(need, bookings, period))
}

// Whether no order within the budget covers more periods.
pub spec fn covers_most(
  need: Need,
  satellites: [Satellite],
  budget: Int,
  bookings: [Booking],
) -> Bool {
  every rival: List<Booking> {
    if can_be_ordered(need, satellites, rival) and total_cost(need, rival) <= budget {
      covered_count(need, rival) <= covered_count(need, bookings)
    }
  }
}

// The same, for a budget that has to pay the tax as well.
pub spec fn covers_most_with_tax(
  need: Need,
  satellites: [Satellite],
  budget: Int,
  rate: Int,
  bookings: [Booking],
) -> Bool {
  every rival: List<Booking> {
    if can_be_ordered(need, satellites, rival)
        and total_with_tax(total_cost(need, rival), rate) <= budget {
      covered_count(need, rival) <= covered_count(need, bookings)
    }
  }
}

// Whether no order covers as many periods for less.
pub spec fn costs_least(need: Need, satellites: [Satellite], bookings: [Booking]) -> Bool {
  every rival: List<Booking> {
    if can_be_ordered(need, satellites, rival)
        and covered_count(need, rival) >= covered_count(need, bookings) {
      total_cost(need, rival) >= total_cost(need, bookings)
    }
  }
}

// Whether a pass of this satellite's would raise the chance of some day in the period.
pub spec fn could_help(need: Need, bookings: [Booking], all: Booking, period: Period) -> Bool {
  clear = need.place.clear_days(period.month)
  any day in period.first..period.end {
    all.chance_on(need, day, clear) > day_chance(need, bookings, day, clear)
  }
}

// Whether the budget has room for no more passes that would help an uncovered period.
pub spec fn is_spent(need: Need, bookings: [Booking], on_offer: [Booking], budget: Int) -> Bool {
  every period in need.periods() {
    is_covered(need, bookings, period) or is_beyond_help(need, bookings, on_offer, budget, period)
  }
}

pub spec fn is_beyond_help(
  need: Need,
  bookings: [Booking],
  on_offer: [Booking],
  budget: Int,
  period: Period,
) -> Bool {
  bookings.size == on_offer.size
    and (every i, booking in bookings {
      total_cost(need, bookings) + added_cost(need, booking) > budget
        or not could_help(need, bookings, on_offer[i], period)
    })
}

// What one more pass would add to the bill.
pub spec fn added_cost(need: Need, booking: Booking) -> Int {
  cost_of(need, booking.satellite, booking.days.size + 1)
    - cost_of(need, booking.satellite, booking.days.size)
}

// Whether `after` has just the passes of `before`, apart from this one.
pub spec fn drops(satellite: Satellite, day: Day, before: [Booking], after: [Booking]) -> Bool {
  every other: Satellite {
    every other_day: Day {
      has_pass(after, other, other_day)
        == (has_pass(before, other, other_day) and not (other == satellite and other_day == day))
    }
  }
}

// Whether dropping this pass would lower its period's exact chance.
pub spec fn is_needed(
  need: Need,
  bookings: [Booking],
  period: Period,
  satellite: Satellite,
  day: Day,
) -> Bool {
  every after: List<Booking> {
    if drops(satellite, day, bookings, after) {
      exact_miss(day_chances(need, after, period)) > exact_miss(day_chances(need, bookings, period))
    }
  }
}

pub spec fn no_pass_is_idle(need: Need, bookings: [Booking]) -> Bool {
  every period in need.periods() {
    every booking in bookings {
      every day in period.first..period.end {
        if booking.satellite.scene_price > 0 and booking.days.has(day) {
          is_needed(need, bookings, period, booking.satellite, day)
        }
      }
    }
  }
}

// Whether a move takes a paid pass to a day of the same period on which its satellite is overhead
// and not yet booked.
pub spec fn is_open(move: Move, need: Need, bookings: [Booking], period: Period) -> Bool {
  move.satellite.scene_price > 0
    and period.first <= move.from < period.end
    and period.first <= move.to < period.end
    and move.satellite.passes_over(need.place, move.to)
    and has_pass(bookings, move.satellite, move.from)
    and not has_pass(bookings, move.satellite, move.to)
}

// Whether `after` has just the passes of `before`, once this move is made.
pub spec fn leads(move: Move, before: [Booking], after: [Booking]) -> Bool {
  every satellite: Satellite {
    every day: Day {
      has_pass(after, satellite, day)
        == if satellite == move.satellite and (day == move.from or day == move.to) {
          day == move.to
        } else {
          has_pass(before, satellite, day)
        }
    }
  }
}

// Whether `after` is better for the period, and its rounding leaves it what it's owed.
pub spec fn improves(need: Need, period: Period, before: [Booking], after: [Booking]) -> Bool {
  is_better(day_chances(need, after, period), day_chances(need, before, period))
    and period_chance(need, after, period) >= chance_owed(need, period_chance(need, before, period))
}

pub spec fn would_help(move: Move, need: Need, bookings: [Booking], period: Period) -> Bool {
  is_open(move, need, bookings, period)
    and (any after: List<Booking> {
      leads(move, bookings, after) and improves(need, period, bookings, after)
    })
}

pub spec fn no_move_helps(need: Need, bookings: [Booking]) -> Bool {
  every period in need.periods() {
    every move: Move { not would_help(move, need, bookings, period) }
  }
}

// The chance of missing every one of these days, unrounded, as a product of percentages.
pub spec fn exact_miss(chances: [Percent]) -> Int {
  claim result >= 0

  last = chances.last() else return 1
  exact_miss(chances[..chances.size - 1]) * (100 - last)
}

// Whether a gap of this length ends on this day. A day has a pass if it has any chance.
pub spec fn ends_gap(chances: [Percent], day: Int, length: Int) -> Bool {
  0 <= day - length < day < chances.size
    and chances[day - length] > 0
    and chances[day] > 0
    and (every between in day - length + 1..day { chances[between] == 0 })
}

// How many gaps of this length there are among the first few days.
pub spec fn gap_count(chances: [Percent], length: Int, days: Int) -> Int {
  decreases days

  if days <= 0 { return 0 }
  gap_count(chances, length, days - 1) + (if ends_gap(chances, days - 1, length) { 1 } else { 0 })
}

// Of two sorted lists of gaps, the wider has fewer of the first length at which they differ.
pub spec fn has_wider_gaps(after: [Percent], before: [Percent]) -> Bool {
  any length in 1..before.size {
    gap_count(after, length, after.size) < gap_count(before, length, before.size)
      and (every shorter in 1..length {
        gap_count(after, shorter, after.size) == gap_count(before, shorter, before.size)
      })
  }
}

// Whether a period's days give a better chance than before, or keep one that's under 100% and have
// wider gaps.
pub spec fn is_better(after: [Percent], before: [Percent]) -> Bool {
  exact_miss(after) < exact_miss(before)
    or (exact_miss(after) == exact_miss(before)
      and exact_miss(before) > 0
      and has_wider_gaps(after, before))
}
