// Why a goal is true to its period, so that purchases that meet it give the period its chance.
part of supply

pub spec fn has_free_passes(bookings: [Booking], on_offer: [Booking]) -> Bool {
  bookings.size == on_offer.size
    and (every i, all in on_offer {
      if all.satellite.is_free() {
        every day in all.days { bookings[i].days.has(day) }
      }
    })
}

pub spec fn offers_every_pass(need: Need, on_offer: [Booking]) -> Bool {
  every all in on_offer {
    every day: Day { all.days.has(day) == is_pass(need, all.satellite, day) }
  }
}

pub proof fn each_is_booked_once(need: Need, satellites: [Satellite], chosen: [Booking]) {
  spec usable = satellites.filter(satellite => need.can_use(satellite))

  require chosen.size == usable.size
    and (every i, booking in chosen { booking.satellite == usable[i] })

  claim if have_distinct_names(satellites) {
    is_each_booked_once(chosen.filter(booking => not booking.days.is_empty()))
  }

  if have_distinct_names(satellites) { prove have_distinct_names(usable) }
}

// Whether an offer is for a pass that its supplier makes on this day, and has that pass's chance.
pub spec fn is_true_offer(
  need: Need,
  on_offer: [Booking],
  offer: Offer,
  day: Day,
  month: Month,
) -> Bool {
  offer.supplier < on_offer.size
    and on_offer[offer.supplier].days.has(day)
    and offer.chance == on_offer[offer.supplier].chance_on(need, day, need.place.clear_days(month))
}

// Whether a goal asks for what the period is owed, and has a true market for each of its days.
pub spec fn describes(
  need: Need,
  period: Period,
  free: [Booking],
  on_offer: [Booking],
  goal: Goal,
) -> Bool {
  clear = need.place.clear_days(period.month)
  goal.allowed_miss == certain - chance_owed(need, period_chance(need, on_offer, period))
    and goal.markets.size == period.end - period.first
    and (every i, market in goal.markets {
      market.day == period.first + i
        and market.free_chance == day_chance(need, free, market.day, clear)
        and (every offer in market.offers {
          is_true_offer(need, on_offer, offer, market.day, period.month)
        })
    })
}

// Whether a market offers just the paid passes of its day, each at its price.
pub spec fn has_every_price(need: Need, on_offer: [Booking], market: Market) -> Bool {
  (every offer in market.offers {
    offer.supplier < on_offer.size
      and on_offer[offer.supplier].satellite.scene_price > 0
      and offer.price == price_of_pass(need, on_offer[offer.supplier].satellite)
  })
    and (every i, all in on_offer {
      if all.days.has(market.day) and all.satellite.scene_price > 0 {
        any offer in market.offers { offer.supplier == i }
      }
    })
}

// The chance that the search counted on is no more than the bookings really give.
proof fn purchases_count(
  need: Need,
  period: Period,
  goal: Goal,
  purchases: [Purchase],
  bookings: [Booking],
  days: Int,
) {
  spec clear = need.place.clear_days(period.month)

  require 0 <= days <= goal.markets.size and goal.markets.size == period.end - period.first
  require every i, market in goal.markets {
    market.day == period.first + i
      and market.chance_with(purchases) <= day_chance(need, bookings, market.day, clear)
  }

  claim chance.miss_until(need, bookings, period, period.first + days)
    <= goal.miss_with(purchases, days)

  if days > 0 {
    purchases_count(need, period, goal, purchases, bookings, days - 1)
  }
}

// A pass that's bought for a day in this period was priced on this month's cloud.
pub proof fn offers_are_true(
  need: Need,
  free: [Booking],
  on_offer: [Booking],
  periods: [Period],
  goals: [Goal],
  purchases: [Purchase],
  period: Period,
) {
  require goals.size == periods.size and need.periods().has(period)
  require every i, goal in goals {
    need.periods().has(periods[i]) and describes(need, periods[i], free, on_offer, goal)
  }

  require are_on_sale(goals, purchases)
  claim every purchase in purchases {
    if period.first <= purchase.day < period.end {
      is_true_offer(need, on_offer, purchase.offer, purchase.day, period.month)
    }
  }

  prove every other in need.periods() {
    other.month == period.month or other.end <= period.first or period.end <= other.first
  } by {
    calendar.no_day_is_in_two_months(other.month, period.month)
  }
}

pub proof fn goal_is_reached(
  need: Need,
  period: Period,
  free: [Booking],
  on_offer: [Booking],
  goal: Goal,
  purchases: [Purchase],
  bookings: [Booking],
) {
  require describes(need, period, free, on_offer, goal) and goal.is_met_by(purchases)
  require is_within(free, bookings) and is_within(bookings, on_offer)
  require every purchase in purchases {
    if period.first <= purchase.day < period.end {
      is_true_offer(need, on_offer, purchase.offer, purchase.day, period.month)
        and bookings[purchase.offer.supplier].days.has(purchase.day)
    }
  }

  claim period_chance(need, bookings, period) >= certain - goal.allowed_miss

  // Each purchase is booked, so its day is at least as good as the search took it to be.
  prove every purchase in purchases {
    if period.first <= purchase.day < period.end {
      purchase.offer.chance
        <= day_chance(need, bookings, purchase.day, need.place.clear_days(period.month))
    }
  }

  purchases_count(need, period, goal, purchases, bookings, period.end - period.first)
}
