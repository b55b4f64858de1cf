// Turns a need into the cheapest mix of satellites that meets it.
import ./advice { Advice, assess }
import ./calendar { Day, Month, Period }
import ./chance { Booking, Chance, certain, day_chance, one_percent, period_chance }
import ./cost { bill_for, pass_price, scenes_a_pass, scenes_for }
import ./need { Need }
import ./satellites { Satellite, have_distinct_names }
import ./search { Goal, Market, Offer, Purchase }

// Whether the satellite is overhead on this day, in a month that matters.
pub spec fn is_pass(need: Need, satellite: Satellite, day: Day) -> Bool {
  satellite.passes_over(need.place, day) and need.is_in_season(day)
}

pub spec fn has_real_passes(need: Need, booking: Booking) -> Bool {
  every day in booking.days { is_pass(need, booking.satellite, day) }
}

pub spec fn takes_every_pass(need: Need, bookings: [Booking], satellite: Satellite) -> Bool {
  every day: Day {
    if is_pass(need, satellite, day) {
      any booking in bookings { booking.satellite == satellite and booking.days.has(day) }
    }
  }
}

pub spec fn is_each_booked_once(bookings: [Booking]) -> Bool {
  every later in 0..bookings.size {
    every earlier in 0..later {
      bookings[earlier].satellite.name != bookings[later].satellite.name
    }
  }
}

// Whether all of these passes could be ordered, from these satellites.
pub spec fn can_be_ordered(need: Need, satellites: [Satellite], bookings: [Booking]) -> Bool {
  every booking in bookings {
    satellites.has(booking.satellite) and has_real_passes(need, booking)
  }
}

// The chance that a period has to be given, if `possible` can be had: the confidence where that's
// within reach, and otherwise all that's possible, unless long shots aren't wanted.
pub spec fn chance_owed(need: Need, possible: Chance) -> Int {
  if possible >= need.confidence * one_percent { return need.confidence * one_percent }
  if need.buys_long_shots { possible } else { 0 }
}

// Whether each period gets what it's owed, whatever else could have been ordered.
pub spec fn meets_need(need: Need, satellites: [Satellite], bookings: [Booking]) -> Bool {
  every rival: List<Booking> {
    if can_be_ordered(need, satellites, rival) {
      every period in need.periods() {
        period_chance(need, bookings, period)
          >= chance_owed(need, period_chance(need, rival, period))
      }
    }
  }
}

pub fn recommend(need: Need, satellites: [Satellite]) -> Advice {
  // No money goes to a satellite that can't show the subject.
  claim every order in result.orders { need.can_use(order.booking.satellite) }

  // It books only satellites that it was given, and each just once, so no minimum is paid twice.
  claim every booking in result.bookings { satellites.has(booking.satellite) }
  claim if have_distinct_names(satellites) { is_each_booked_once(result.bookings) }

  // Every booking has a pass, and every pass is one that really takes place in the season.
  claim every booking in result.bookings {
    not booking.days.is_empty() and has_real_passes(need, booking)
  }

  // Every usable free pass is taken.
  claim every satellite in satellites {
    if satellite.is_free() and need.can_use(satellite) {
      takes_every_pass(need, result.bookings, satellite)
    }
  }

  // Each period reaches the confidence wherever any order could.
  claim meets_need(need, satellites, result.bookings)

  // Its figures are those of its own bookings, whatever the search believed.
  claim identical(result, assess(need, result.bookings))

  usable = satellites.filter(satellite => need.can_use(satellite))
  chosen = choose_passes(need, usable)
  spec all_chosen = chosen
  bookings = chosen.filter(booking => not booking.days.is_empty())
  spec on_offer = usable.map(satellite => every_pass(need, satellite))
  prove chance.has_passes_of(need, all_chosen, bookings)
  prove meets_aims(need, on_offer, bookings) by {
    still_meets_aims(need, on_offer, all_chosen, bookings)
  }

  proof aims_meet_need(need, satellites, on_offer, bookings)
  assess(need, bookings)
}

// Books every pass that a satellite makes in the months that matter.
pub fn every_pass(need: Need, satellite: Satellite) -> Booking {
  claim result.satellite == satellite
  claim every day: Day { result.days.has(day) == is_pass(need, satellite, day) }

  var days = Set<Day>()
  periods = need.periods()
  for i, period in periods {
    invariant every day: Day {
      days.has(day)
        == (satellite.passes_over(need.place, day)
          and (any done in periods[..i] { done.first <= day < done.end }))
    }

    spec before = days
    for day in period.first..period.end {
      invariant every other: Day {
        days.has(other)
          == (before.has(other)
            or (satellite.passes_over(need.place, other) and period.first <= other < day))
      }

      if satellite.passes_over(need.place, day) { days.add(day) }
    }
  }

  Booking { satellite, days }
}

// Whether two lists book the same satellites, and the second has every pass that the first has.
spec fn is_within(fewer: [Booking], more: [Booking]) -> Bool {
  fewer.size == more.size
    and (every i, booking in fewer {
      booking.satellite == more[i].satellite
        and (every day in booking.days { more[i].days.has(day) })
    })
}

// Whether each period gets what it's owed, given the chance that all the passes on offer would
// give.
spec fn meets_aims(need: Need, on_offer: [Booking], bookings: [Booking]) -> Bool {
  every period in need.periods() {
    period_chance(need, bookings, period)
      >= chance_owed(need, period_chance(need, on_offer, period))
  }
}

// Returns a booking for each of these satellites, which may be empty: its free passes, those that
// are bought, and those that fill out its minimum.
fn choose_passes(need: Need, usable: [Satellite]) -> List<Booking> {
  claim result.size == usable.size
  claim every i, booking in result {
    booking.satellite == usable[i] and has_real_passes(need, booking)
  }

  claim every booking in result {
    if booking.satellite.is_free() {
      every day: Day {
        booking.days.has(day) == is_pass(need, booking.satellite, day)
      }
    }
  }

  claim meets_aims(need, usable.map(satellite => every_pass(need, satellite)), result)

  // Each supplier is paid just what the needed passes would cost without the spare ones.
  spec needed = needed_passes(need, usable.map(satellite => every_pass(need, satellite)))
  claim every i, booking in result {
    scenes_billed(need, booking) == scenes_billed(need, needed[i])
  }

  on_offer = usable.map(satellite => every_pass(need, satellite))
  var bookings = needed_passes(need, on_offer)
  spec before = bookings
  add_spare_passes(need, edit bookings, on_offer)
  proof still_meets_aims(need, on_offer, before, bookings)
  bookings
}

// The free passes, and the cheapest of the others that bring each period to its goal.
fn needed_passes(need: Need, on_offer: [Booking]) -> List<Booking> {
  claim is_within(result, on_offer)
  claim meets_aims(need, on_offer, result)
  claim every i, all in on_offer {
    if all.satellite.is_free() {
      every day in all.days { result[i].days.has(day) }
    }
  }

  var bookings =
    on_offer.map(all => if all.satellite.is_free() { all } else { Booking { ..all, days: Set() } })
  spec free = bookings

  goals = need.periods().map(period => goal_for(need, period, free: bookings, on_offer))
  minimums = on_offer.map(all => all.satellite.minimum_bill())
  purchases = search.cheapest_purchases(goals, minimums)
  for i, purchase in purchases {
    invariant is_within(free, bookings) and is_within(bookings, on_offer)
    invariant every done in purchases[..i] { bookings[done.offer.supplier].days.has(done.day) }

    bookings[purchase.offer.supplier].days.add(purchase.day)
  }

  prove every period in need.periods() {
    period_chance(need, bookings, period)
      >= chance_owed(need, period_chance(need, on_offer, period))
  } by {
    offers_are_true(need, free, on_offer, goals, purchases, period)
    goal_is_reached(
      need,
      period,
      free,
      on_offer,
      goal_for(need, period, free, on_offer),
      purchases,
      bookings,
    )
  }

  bookings
}

spec fn scenes_billed(need: Need, booking: Booking) -> Int {
  scenes_for(need, booking.satellite, booking.days.size)
}

// Books the passes that each minimum order has already paid for.
fn add_spare_passes(need: Need, edit bookings: List<Booking>, on_offer: [Booking]) {
  proved require is_within(bookings, on_offer)
  claim is_within(old bookings, bookings) and is_within(bookings, on_offer)

  // A spare pass never raises a bill.
  claim every i, booking in bookings {
    scenes_billed(need, booking) == scenes_billed(need, (old bookings)[i])
  }

  for i, all in on_offer {
    invariant is_within(old bookings, bookings) and is_within(bookings, on_offer)
    invariant every j, booking in bookings {
      scenes_billed(need, booking) == scenes_billed(need, (old bookings)[j])
    }

    spec before = bookings
    for added in 0..spare_passes(need, bookings[i]) {
      invariant is_within(old bookings, bookings) and is_within(bookings, on_offer)
      invariant before[i].days.size <= bookings[i].days.size <= before[i].days.size + added
      invariant every j, booking in bookings { j == i or identical(booking, before[j]) }

      day = most_helpful_day(need, bookings, all) else break
      bookings[i].days.add(day)
    }
  }
}

// Whether an offer is for a pass that its supplier makes on this day, and has that pass's chance.
spec fn is_true_offer(
  need: Need,
  on_offer: [Booking],
  offer: Offer,
  day: Day,
  month: Month,
) -> Bool {
  offer.supplier < on_offer.size
    and on_offer[offer.supplier].days.has(day)
    and offer.chance == on_offer[offer.supplier].chance_on(need, day, need.place.clear_days(month))
}

// Whether a goal asks for what the period is owed, and has a true market for each of its days.
spec fn describes(
  need: Need,
  period: Period,
  free: [Booking],
  on_offer: [Booking],
  goal: Goal,
) -> Bool {
  clear = need.place.clear_days(period.month)
  goal.allowed_miss == certain - chance_owed(need, period_chance(need, on_offer, period))
    and goal.markets.size == period.end - period.first
    and (every i, market in goal.markets {
      market.day == period.first + i
        and market.free_chance == day_chance(need, free, market.day, clear)
        and (every offer in market.offers {
          is_true_offer(need, on_offer, offer, market.day, period.month)
        })
    })
}

// A period that can't reach the confidence aims for its best chance, or else is left to free
// passes.
fn goal_for(need: Need, period: Period, free: [Booking], on_offer: [Booking]) -> Goal {
  claim describes(need, period, free, on_offer, result)

  wanted = need.confidence * one_percent
  best = period_chance(need, on_offer, period)
  aim = if best >= wanted { wanted } else if need.buys_long_shots { best } else { 0 }

  clear = need.place.clear_days(period.month)
  var markets = List<Market>()
  for day in period.first..period.end {
    var offers = List<Offer>()
    for supplier, all in on_offer {
      if not all.days.has(day) or all.satellite.is_free() { continue }
      offers.push(Offer {
        supplier,
        price: pass_price(need, all.satellite),
        chance: all.chance_on(need, day, clear),
      })
    }

    markets.push(Market { day, free_chance: day_chance(need, free, day, clear), offers })
  }

  Goal { markets, allowed_miss: certain - aim }
}

// The passes that a minimum order has already paid for.
fn spare_passes(need: Need, booking: Booking) -> Int {
  claim every passes in booking.days.size..=booking.days.size + result {
    scenes_for(need, booking.satellite, passes) == scenes_billed(need, booking)
  }

  bill_for(need, booking.satellite, booking.days.size).spare_scenes()
    / scenes_a_pass(need, booking.satellite)
}

// Whether the pass that's on offer on this day would see more than those that are booked, in a
// period that isn't yet certain.
spec fn helps(
  need: Need,
  bookings: [Booking],
  on_offer: Booking,
  period: Period,
  day: Day,
) -> Bool {
  clear = need.place.clear_days(period.month)
  period.first <= day < period.end
    and period_chance(need, bookings, period) < certain
    and on_offer.chance_on(need, day, clear) > day_chance(need, bookings, day, clear)
}

// Finds a day on offer that would raise the chance of the weakest period that it can help.
fn most_helpful_day(need: Need, bookings: [Booking], on_offer: Booking) -> Day? {
  claim if result is some(day) { on_offer.days.has(day) }
  spec helped = need.periods().filter(period => any day in period.first..period.end {
    helps(need, bookings, on_offer, period, day)
  })

  claim (result is none) == helped.is_empty()
  claim if result is some(day) {
    any weakest in helped {
      helps(need, bookings, on_offer, weakest, day)
        and (every period in helped {
          period_chance(need, bookings, weakest) <= period_chance(need, bookings, period)
        })
    }
  }

  chances = need.periods().map(period => (period_chance(need, bookings, period), period))
  prove every period in need.periods() {
    chances.has((period_chance(need, bookings, period), period))
  }

  weakest_first = chances.sorted_by(pair => pair.0)
  prove every pair in weakest_first {
    need.periods().has(pair.1) and pair.0 == period_chance(need, bookings, pair.1)
  }

  prove every period in helped {
    weakest_first.has((period_chance(need, bookings, period), period))
  }

  for i, (so_far, period) in weakest_first {
    invariant every pair in weakest_first[..i] { not helped.has(pair.1) }

    if so_far == certain { break }
    clear = need.place.clear_days(period.month)
    for day in period.first..period.end {
      invariant every earlier in period.first..day {
        not helps(need, bookings, on_offer, period, earlier)
      }

      if on_offer.chance_on(need, day, clear) > day_chance(need, bookings, day, clear) {
        return day
      }
    }
  }

  none
}

proof fn still_meets_aims(need: Need, on_offer: [Booking], fewer: [Booking], more: [Booking]) {
  require meets_aims(need, on_offer, fewer) and chance.has_passes_of(need, fewer, more)
  claim meets_aims(need, on_offer, more)

  prove every period in need.periods() {
    period_chance(need, fewer, period) <= period_chance(need, more, period)
  } by {
    chance.more_passes_never_hurt(need, fewer, more, period)
  }
}

// No order could do better than taking every pass that's on offer.
proof fn aims_meet_need(
  need: Need,
  satellites: [Satellite],
  on_offer: [Booking],
  bookings: [Booking],
) {
  require every satellite in satellites {
    if need.can_use(satellite) { takes_every_pass(need, on_offer, satellite) }
  }

  require meets_aims(need, on_offer, bookings)
  claim meets_need(need, satellites, bookings)

  prove every rival: List<Booking> {
    every period in need.periods() {
      if can_be_ordered(need, satellites, rival) {
        period_chance(need, rival, period) <= period_chance(need, on_offer, period)
      }
    }
  } by {
    chance.more_passes_never_hurt(need, rival, on_offer, period)
  }
}

// The chance that the search counted on is no more than the bookings really give.
proof fn purchases_count(
  need: Need,
  period: Period,
  goal: Goal,
  purchases: [Purchase],
  bookings: [Booking],
  days: Int,
) {
  spec clear = need.place.clear_days(period.month)

  require 0 <= days <= goal.markets.size and goal.markets.size == period.end - period.first
  require every i, market in goal.markets {
    market.day == period.first + i
      and market.chance_with(purchases) <= day_chance(need, bookings, market.day, clear)
  }

  claim chance.miss_until(need, bookings, period, period.first + days)
    <= goal.miss_with(purchases, days)

  if days > 0 {
    purchases_count(need, period, goal, purchases, bookings, days - 1)
    market = goal.markets[days - 1]
    chance.better_days_miss_less(
      chance.miss_until(need, bookings, period, market.day),
      day_chance(need, bookings, market.day, clear),
      goal.miss_with(purchases, days - 1),
      market.chance_with(purchases),
    )
  }
}

// A pass that's bought for a day in this period was priced on this month's cloud.
proof fn offers_are_true(
  need: Need,
  free: [Booking],
  on_offer: [Booking],
  goals: [Goal],
  purchases: [Purchase],
  period: Period,
) {
  require goals.size == need.periods().size and need.periods().has(period)
  require every i, goal in goals { describes(need, need.periods()[i], free, on_offer, goal) }
  require search.are_on_sale(goals, purchases)
  claim every purchase in purchases {
    if period.first <= purchase.day < period.end {
      is_true_offer(need, on_offer, purchase.offer, purchase.day, period.month)
    }
  }

  prove every other in need.periods() {
    other.month == period.month or other.end <= period.first or period.end <= other.first
  } by {
    calendar.no_day_is_in_two_months(other.month, period.month)
  }
}

proof fn goal_is_reached(
  need: Need,
  period: Period,
  free: [Booking],
  on_offer: [Booking],
  goal: Goal,
  purchases: [Purchase],
  bookings: [Booking],
) {
  require describes(need, period, free, on_offer, goal) and goal.is_met_by(purchases)
  require is_within(free, bookings) and is_within(bookings, on_offer)
  require every purchase in purchases {
    if period.first <= purchase.day < period.end {
      is_true_offer(need, on_offer, purchase.offer, purchase.day, period.month)
        and bookings[purchase.offer.supplier].days.has(purchase.day)
    }
  }

  claim period_chance(need, bookings, period) >= certain - goal.allowed_miss

  clear = need.place.clear_days(period.month)
  prove every purchase in purchases {
    if period.first <= purchase.day < period.end {
      purchase.offer.chance <= day_chance(need, bookings, purchase.day, clear)
    }
  }

  prove every day: Day {
    day_chance(need, free, day, clear) <= day_chance(need, bookings, day, clear)
  }

  purchases_count(need, period, goal, purchases, bookings, period.end - period.first)
}
