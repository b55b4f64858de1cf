// Turns a need into the cheapest mix of satellites that meets it.
import ./advice { Advice, assess }
import ./calendar { Day, Period }
import ./chance { Booking, certain, day_chance, one_percent, period_chance }
import ./cost { bill_for, pass_price, scenes_a_pass }
import ./need { Need }
import ./satellites { Satellite }
import ./search { Goal, Market, Offer }

pub fn recommend(need: Need, satellites: [Satellite]) -> Advice {
  // No money goes to a satellite that can't show the subject.
  claim every order in result.orders { need.can_use(order.booking.satellite) }

  // Its figures are those of its own bookings, whatever the search believed.
  claim result == assess(need, result.bookings)

  usable = satellites.filter(satellite => need.can_use(satellite))
  days = choose_days(need, usable)
  var bookings = List<Booking>()
  for i, satellite in usable {
    if not days[i].is_empty() { bookings.push(Booking { satellite, days: days[i] }) }
  }

  assess(need, bookings)
}

// Books every pass that a satellite makes in the months that matter.
pub fn every_pass(need: Need, satellite: Satellite) -> Booking {
  var days = Set<Day>()
  for period in need.periods() {
    for day in period.first..period.end {
      if satellite.passes_over(need.place, day) { days.add(day) }
    }
  }

  Booking { satellite, days }
}

// Returns the days to book for each of these satellites: its free passes, those that are bought,
// and those that fill out its minimum.
fn choose_days(need: Need, usable: [Satellite]) -> List<Set<Day>> {
  on_offer = usable.map(satellite => every_pass(need, satellite))
  var bookings =
    on_offer.map(all => if all.satellite.is_free() { all } else { Booking { ..all, days: Set() } })

  goals = need.periods().map(period => goal_for(need, period, free: bookings, on_offer))
  minimums = usable.map(satellite => satellite.minimum_bill())
  for purchase in search.cheapest_purchases(goals, minimums) {
    bookings[purchase.offer.supplier].days.add(purchase.day)
  }

  for i, all in on_offer {
    for _ in 0..spare_passes(need, bookings[i]) {
      day = most_helpful_day(need, bookings, all) else break
      bookings[i].days.add(day)
    }
  }

  bookings.map(booking => booking.days)
}

// A period that can't reach the confidence aims for its best chance, or else is left to free
// passes.
fn goal_for(need: Need, period: Period, free: [Booking], on_offer: [Booking]) -> Goal {
  wanted = need.confidence * one_percent
  best = period_chance(need, on_offer, period)
  aim = if best >= wanted { wanted } else if need.buys_long_shots { best } else { 0 }

  clear = need.place.clear_days(period.month)
  var markets = List<Market>()
  for day in period.first..period.end {
    var offers = List<Offer>()
    for supplier, all in on_offer {
      if not all.days.has(day) or all.satellite.is_free() { continue }
      offers.push(Offer {
        supplier,
        price: pass_price(need, all.satellite),
        chance: all.chance_on(need, day, clear),
      })
    }

    markets.push(Market { day, free_chance: day_chance(need, free, day, clear), offers })
  }

  Goal { markets, allowed_miss: certain - aim }
}

// The passes that a minimum order has already paid for.
fn spare_passes(need: Need, booking: Booking) -> Int {
  bill_for(need, booking.satellite, booking.days.size).spare_scenes()
    / scenes_a_pass(need, booking.satellite)
}

// Finds a day on offer that would raise the chance of the weakest period that it can help.
fn most_helpful_day(need: Need, bookings: [Booking], on_offer: Booking) -> Day? {
  chances = need.periods().map(period => (period_chance(need, bookings, period), period))
  for (so_far, period) in chances.sorted_by(pair => pair.0) {
    if so_far == certain { break }
    clear = need.place.clear_days(period.month)
    for day in period.first..period.end {
      if on_offer.chance_on(need, day, clear) > day_chance(need, bookings, day, clear) {
        return day
      }
    }
  }

  none
}
