// The passes that are on offer for a need, put as the searches take them, and the bookings that
// their purchases come to. Both mixes are made from these.
import ./calendar { Day, Month, Period }
import ./chance { Booking, aim_for, certain, day_chance, period_chance }
import ./cost { pass_price }
import ./market/goal { Goal, Market, Offer, Purchase, are_on_sale }
import ./need { Need }
import ./promises { chance_owed, is_each_booked_once, is_pass, is_within, price_of_pass }
import ./satellites { Dollars, Satellite, have_distinct_names }

part proofs/supply

// Every pass of each satellite that can show the subject. A supplier's number is its place here.
pub fn passes_on_offer(need: Need, satellites: [Satellite]) -> List<Booking> {
  satellites
    .filter(satellite => need.can_use(satellite))
    .map(satellite => every_pass(need, satellite))
}

// Books every pass that a satellite makes in the months that matter.
pub fn every_pass(need: Need, satellite: Satellite) -> Booking {
  claim result.satellite == satellite
  claim every day: Day { result.days.has(day) == is_pass(need, satellite, day) }

  var days = Set<Day>()
  periods = need.periods()
  for i, period in periods {
    invariant every day: Day {
      days.has(day)
        == (satellite.passes_over(need.place, day)
          and (any done in periods[..i] { done.first <= day < done.end }))
    }

    spec before = days
    for day in period.first..period.end {
      invariant every other: Day {
        days.has(other)
          == (before.has(other)
            or (satellite.passes_over(need.place, other) and period.first <= other < day))
      }

      if satellite.passes_over(need.place, day) { days.add(day) }
    }
  }

  Booking { satellite, days }
}

pub fn free_passes(on_offer: [Booking]) -> List<Booking> {
  on_offer.map(all => if all.satellite.is_free() { all } else { Booking { ..all, days: Set() } })
}

// Each supplier's smallest bill.
pub fn minimums_of(on_offer: [Booking]) -> List<Dollars> {
  on_offer.map(all => all.satellite.minimum_bill())
}

pub fn goal_for(need: Need, period: Period, free: [Booking], on_offer: [Booking]) -> Goal {
  claim describes(need, period, free, on_offer, result)
  claim every market in result.markets { has_every_price(need, on_offer, market) }

  aim = aim_for(need, period_chance(need, on_offer, period))
  clear = need.place.clear_days(period.month)
  var markets = List<Market>()
  for day in period.first..period.end {
    var offers = List<Offer>()
    for supplier, all in on_offer {
      if not all.days.has(day) or all.satellite.is_free() { continue }
      offers.push(Offer {
        supplier,
        price: pass_price(need, all.satellite),
        chance: all.chance_on(need, day, clear),
      })
    }

    markets.push(Market { day, free_chance: day_chance(need, free, day, clear), offers })
  }

  Goal { markets, allowed_miss: certain - aim }
}

// The free passes, with those that are bought.
pub fn booked(free: [Booking], purchases: [Purchase]) -> List<Booking> {
  claim is_within(free, result)
  claim every purchase in purchases {
    purchase.offer.supplier < result.size and result[purchase.offer.supplier].days.has(purchase.day)
  }

  // Nothing else is booked.
  claim every i, booking in result {
    booking.days.size <= free[i].days.size + purchases.count(one => one.offer.supplier == i)
      and (every day in booking.days {
        free[i].days.has(day)
          or (any one in purchases { one.offer.supplier == i and one.day == day })
      })
  }

  var bookings = free.list()
  for at, purchase in purchases {
    invariant every i, booking in bookings {
      booking.days.size <= free[i].days.size + purchases[..at].count(one => one.offer.supplier == i)
        and (every day in booking.days {
          free[i].days.has(day)
            or (any one in purchases { one.offer.supplier == i and one.day == day })
        })
    }

    bookings[purchase.offer.supplier].days.add(purchase.day)
  }

  bookings
}
