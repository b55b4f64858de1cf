// What it means to make the most of a short budget. A limit on the bills is before tax.
part of promises

// Whether no order within the limit covers more periods.
pub spec fn covers_most(
  need: Need,
  satellites: [Satellite],
  limit_on_bills: Int,
  bookings: [Booking],
) -> Bool {
  every rival: List<Booking> {
    if can_be_ordered(need, satellites, rival) and sum_of_bills(need, rival) <= limit_on_bills {
      covered_count(need, rival) <= covered_count(need, bookings)
    }
  }
}

// The same, for a budget that has to pay the tax as well.
pub spec fn covers_most_with_tax(
  need: Need,
  satellites: [Satellite],
  budget: Int,
  rate: Int,
  bookings: [Booking],
) -> Bool {
  every rival: List<Booking> {
    if can_be_ordered(need, satellites, rival)
        and total_with_tax(sum_of_bills(need, rival), rate) <= budget {
      covered_count(need, rival) <= covered_count(need, bookings)
    }
  }
}

// Whether no order covers as many periods for less.
pub spec fn costs_least(need: Need, satellites: [Satellite], bookings: [Booking]) -> Bool {
  every rival: List<Booking> {
    if can_be_ordered(need, satellites, rival)
        and covered_count(need, rival) >= covered_count(need, bookings) {
      sum_of_bills(need, rival) >= sum_of_bills(need, bookings)
    }
  }
}

// Whether the limit has room for no more passes that would help an uncovered period.
pub spec fn is_spent(
  need: Need,
  bookings: [Booking],
  on_offer: [Booking],
  limit_on_bills: Int,
) -> Bool {
  every period in need.periods() {
    is_covered(need, bookings, period)
      or is_beyond_help(need, bookings, on_offer, limit_on_bills, period)
  }
}

pub spec fn is_beyond_help(
  need: Need,
  bookings: [Booking],
  on_offer: [Booking],
  limit_on_bills: Int,
  period: Period,
) -> Bool {
  bookings.size == on_offer.size
    and (every i, booking in bookings {
      sum_of_bills(need, bookings) + added_cost(need, booking) > limit_on_bills
        or not could_help(need, bookings, on_offer[i], period)
    })
}

// Whether a pass of this satellite's would raise the chance of some day in the period.
pub spec fn could_help(need: Need, bookings: [Booking], all: Booking, period: Period) -> Bool {
  clear = need.place.clear_days(period.month)
  any day in period.first..period.end {
    all.chance_on(need, day, clear) > day_chance(need, bookings, day, clear)
  }
}
