// Why the mix for a short budget costs no more than its basket, and keeps what that covers.
part of short_mix

spec fn in_reach(need: Need, on_offer: [Booking]) -> [Period] {
  need.periods().filter(period => is_covered(need, on_offer, period))
}

spec fn are_the_goals(need: Need, on_offer: [Booking], free: [Booking], goals: [Goal]) -> Bool {
  goals.size == in_reach(need, on_offer).size
    and (every i, goal in goals {
      describes(need, in_reach(need, on_offer)[i], free, on_offer, goal)
        and (every market in goal.markets { has_every_price(need, on_offer, market) })
    })
}

// Whether a purchase is of a paid pass that's on offer, at its price.
spec fn is_true_purchase(need: Need, on_offer: [Booking], purchase: Purchase) -> Bool {
  purchase.offer.supplier < on_offer.size
    and on_offer[purchase.offer.supplier].days.has(purchase.day)
    and on_offer[purchase.offer.supplier].satellite.scene_price > 0
    and purchase.offer.price == price_of_pass(need, on_offer[purchase.offer.supplier].satellite)
}

proof fn purchases_are_true(
  need: Need,
  on_offer: [Booking],
  free: [Booking],
  goals: [Goal],
  purchases: [Purchase],
) {
  require are_the_goals(need, on_offer, free, goals) and are_on_sale(goals, purchases)
  claim every purchase in purchases { is_true_purchase(need, on_offer, purchase) }
}

proof fn spend_is_by_the_pass(purchases: [Purchase], supplier: Int, price: Int) {
  require every one in purchases { one.offer.supplier != supplier or one.offer.price == price }
  claim spend_with(purchases, supplier)
    == price * purchases.count(one => one.offer.supplier == supplier)

  if purchases.size > 0 {
    spend_is_by_the_pass(purchases[..purchases.size - 1], supplier, price)
  }
}

// A supplier's bill is the same in scenes as in dollars, and grows with its passes.
proof fn cost_is_the_charge(need: Need, satellite: Satellite, passes: Int, spend: Int) {
  require passes >= 0

  spec price = price_of_pass(need, satellite)
  spec minimum = satellite.minimum_scenes * satellite.scene_price

  claim if passes * price <= spend { cost_of(need, satellite, passes) <= charge(spend, minimum) }
  claim if passes * price >= spend { cost_of(need, satellite, passes) >= charge(spend, minimum) }
}

proof fn costs_its_bill(
  need: Need,
  on_offer: [Booking],
  least: [Dollars],
  basket: Basket,
  bookings: [Booking],
) {
  require least.size == on_offer.size
    and basket.spends.size == on_offer.size
    and bookings.size == on_offer.size
  require every purchase in basket.bought() { is_true_purchase(need, on_offer, purchase) }
  require every i, booking in bookings {
    booking.satellite == on_offer[i].satellite
      and least[i] == booking.satellite.minimum_scenes * booking.satellite.scene_price
      and (booking.satellite.scene_price == 0
        or booking.days.size <= basket.bought().count(one => one.offer.supplier == i))
  }

  claim sum_of_bills(need, bookings) <= basket.billed(least)

  prove every i, booking in bookings {
    cost_of(need, booking.satellite, booking.days.size) <= charge(basket.spends[i], least[i])
  } by {
    spend_is_by_the_pass(basket.bought(), i, price_of_pass(need, booking.satellite))
    cost_is_the_charge(need, booking.satellite, booking.days.size, basket.spends[i])
  }
}

// Whether these are passes on offer, with every free one, and cover each period that `first` did.
spec fn builds_on(need: Need, on_offer: [Booking], first: [Booking], bookings: [Booking]) -> Bool {
  is_within(bookings, on_offer)
    and has_free_passes(bookings, on_offer)
    and (every period in need.periods() {
      if is_covered(need, first, period) { is_covered(need, bookings, period) }
    })
}

proof fn more_passes_keep_it(
  need: Need,
  on_offer: [Booking],
  first: [Booking],
  before: [Booking],
  after: [Booking],
) {
  require builds_on(need, on_offer, first, before)
    and is_within(before, after)
    and is_within(after, on_offer)
  claim builds_on(need, on_offer, first, after)

  prove every period in need.periods() {
    period_chance(need, before, period) <= period_chance(need, after, period)
  } by {
    chance.more_passes_never_hurt(need, before, after, period)
  }
}

proof fn no_dearer(need: Need, after: [Booking], before: [Booking]) {
  require after.size == before.size
  require every i, booking in after {
    booking.satellite == before[i].satellite
      and spares.scenes_billed(need, booking) <= spares.scenes_billed(need, before[i])
  }

  claim sum_of_bills(need, after) <= sum_of_bills(need, before)

  if after.size > 0 {
    no_dearer(need, after[..after.size - 1], before[..after.size - 1])
  }
}

proof fn moves_keep_it(
  need: Need,
  on_offer: [Booking],
  first: [Booking],
  before: [Booking],
  after: [Booking],
) {
  require offers_every_pass(need, on_offer) and builds_on(need, on_offer, first, before)
  require moves.is_rearranged(need, before, after)
  claim builds_on(need, on_offer, first, after)
    and sum_of_bills(need, after) <= sum_of_bills(need, before)

  no_dearer(need, after, before)
}

proof fn drops_keep_it(
  need: Need,
  on_offer: [Booking],
  first: [Booking],
  before: [Booking],
  after: [Booking],
) {
  require builds_on(need, on_offer, first, before) and idle.is_thinned(need, before, after)
  claim builds_on(need, on_offer, first, after)
    and sum_of_bills(need, after) <= sum_of_bills(need, before)

  no_dearer(need, after, before)
}

proof fn empty_bookings_change_nothing(need: Need, chosen: [Booking]) {
  spec kept = chosen.filter(booking => not booking.days.is_empty())

  require no_pass_is_idle(need, chosen)

  claim no_pass_is_idle(need, kept) and sum_of_bills(need, kept) == sum_of_bills(need, chosen)
  claim every period in need.periods() {
    period_chance(need, kept, period) == period_chance(need, chosen, period)
  }

  prove every satellite: Satellite {
    every day: Day {
      has_pass(chosen, satellite, day) == has_pass(kept, satellite, day)
    }
  }

  prove every period in need.periods() {
    chance.day_chances(need, kept, period) == chance.day_chances(need, chosen, period)
      and period_chance(need, kept, period) == period_chance(need, chosen, period)
  } by {
    moves.same_passes_same_chances(need, chosen, kept, period)
  }

  prove every satellite: Satellite {
    every day: Day {
      every after: List<Booking> {
        is_only_pass_dropped(satellite, day, kept, after)
          == is_only_pass_dropped(satellite, day, chosen, after)
      }
    }
  }

  prove every period in need.periods() {
    every satellite: Satellite {
      every day: Day {
        if is_needed(need, chosen, period, satellite, day) {
          is_needed(need, kept, period, satellite, day)
        }
      }
    }
  }
}

proof fn free_passes_are_kept(
  need: Need,
  satellites: [Satellite],
  on_offer: [Booking],
  chosen: [Booking],
) {
  require every satellite in satellites {
    if need.can_use(satellite) { takes_every_pass(need, on_offer, satellite) }
  }

  require is_within(chosen, on_offer) and has_free_passes(chosen, on_offer)
  claim every satellite in satellites {
    if satellite.is_free() and need.can_use(satellite) {
      takes_every_pass(need, chosen.filter(booking => not booking.days.is_empty()), satellite)
    }
  }
}
