// The mix for a budget that's too short for the whole answer. Everything here is before tax, and
// `limit_on_bills` is what the budget leaves for the suppliers once that has been set aside.
import ./advice { Advice, assess }
import ./budget { largest_budget }
import ./calendar { Day, Period, days_in_year }
import ./chance { Booking, period_chance, reaches_confidence }
import ./cost { scenes_for }
import ./idle { drop_idle_passes }
import ./leftovers { spend_leftovers }
import ./market/basket { Basket, charge, spend_with }
import ./market/goal { Goal, Purchase, are_on_sale }
import ./market/picks {
  can_meet, is_picked, pick_on, picked, picked_chance, picked_miss, picked_price, spend_on,
  spend_over,
}
import ./moves { move_passes }
import ./need { Need, periods_run_in_order }
import ./promises {
  can_be_ordered, cost_of, costs_least, covered_count, covers_most, has_pass, has_real_passes,
  is_covered, is_each_booked_once, is_needed, is_only_pass_dropped, is_spent, is_within,
  no_move_helps, no_pass_is_idle, price_of_pass, sum_of_bills, takes_every_pass,
}
import ./rationing { goals_met }
import ./satellites { Dollars, Satellite, have_distinct_names }
import ./spares { add_spare_passes, is_used_up }
import ./supply {
  booked, describes, each_is_booked_once, free_passes, goal_for, goal_is_reached, has_every_price,
  has_free_passes, minimums_of, offers_are_true, offers_every_pass, passes_on_offer,
}

part proofs/rivals
part proofs/short_mix

pub fn recommend_within(need: Need, satellites: [Satellite], limit_on_bills: Dollars) -> Advice {
  claim result.sum_of_bills <= limit_on_bills

  // No order within the limit covers more periods. Without long shots, none covers as many for
  // less.
  claim if have_distinct_names(satellites) {
    covers_most(need, satellites, limit_on_bills, result.bookings)
      and (need.buys_long_shots or costs_least(need, satellites, result.bookings))
  }

  // No paid pass could be dropped, and leave its period the same chance.
  claim no_pass_is_idle(need, result.bookings)

  // The rest is as for a mix that has no limit.
  claim every order in result.orders { need.can_use(order.booking.satellite) }
  claim every booking in result.bookings { satellites.has(booking.satellite) }
  claim if have_distinct_names(satellites) { is_each_booked_once(result.bookings) }
  claim every booking in result.bookings {
    not booking.days.is_empty() and has_real_passes(need, booking)
  }

  claim every satellite in satellites {
    if satellite.is_free() and need.can_use(satellite) {
      takes_every_pass(need, result.bookings, satellite)
    }
  }

  claim no_move_helps(need, result.bookings)
  claim identical(result, assess(need, result.bookings))

  on_offer = passes_on_offer(need, satellites)
  chosen = passes_within_limit(need, on_offer, limit_on_bills)

  // Each booking is within its offer.
  prove every i, booking in chosen {
    has_real_passes(need, on_offer[i]) and has_real_passes(need, booking)
  }

  proof each_is_booked_once(need, satellites, chosen)
  proof moves.still_no_move_helps(need, chosen)
  proof free_passes_are_kept(need, satellites, on_offer, chosen)
  proof empty_bookings_change_nothing(need, chosen)
  proof no_order_does_better(need, satellites, on_offer, limit_on_bills, chosen)
  assess(need, chosen.filter(booking => not booking.days.is_empty()))
}

// The least that the bills can come to for this many periods, unless that's more than any budget.
pub fn least_bills_to_cover(need: Need, satellites: [Satellite], periods: Size) -> Dollars? {
  claim if result is some(bills) { bills <= largest_budget }

  // No order covers that many for less, or within the largest budget if there's none.
  claim every rival: List<Booking> {
    if have_distinct_names(satellites)
        and can_be_ordered(need, satellites, rival)
        and covered_count(need, rival) >= periods {
      sum_of_bills(need, rival) >= (result else (largest_budget + 1))
    }
  }

  on_offer = passes_on_offer(need, satellites)
  goals = goals_in_reach(need, on_offer)
  proof orders_meet_the_goals(
    need,
    satellites,
    on_offer,
    free_passes(on_offer),
    goals,
    minimums_of(on_offer),
    periods,
  )
  basket = try rationing.meet_some(goals, periods, minimums_of(on_offer), largest_budget)
  basket.bill(minimums_of(on_offer))
}

// Returns a booking for each satellite on offer, which may be empty.
fn passes_within_limit(need: Need, on_offer: [Booking], limit_on_bills: Dollars) -> List<Booking> {
  proved require offers_every_pass(need, on_offer)
  claim is_within(result, on_offer) and has_free_passes(result, on_offer)
  claim sum_of_bills(need, result) <= limit_on_bills
  claim covers_most_of(need, on_offer, limit_on_bills, result)
  claim need.buys_long_shots or costs_least_of(need, on_offer, result)
  claim no_move_helps(need, result) and no_pass_is_idle(need, result)

  // No spare pass is left unused while it could help, and nor is any money that was to be spent.
  claim every i, all in on_offer { is_used_up(need, result, result[i], all) }
  claim if need.buys_long_shots { is_spent(need, result, on_offer, limit_on_bills) }

  var bookings = covering_passes(need, on_offer, limit_on_bills)
  spec bought = bookings
  _ = spend_leftovers(need, edit bookings, on_offer, limit_on_bills)
  proof more_passes_keep_it(need, on_offer, bought, bought, bookings)

  // A move can free a day, and a dropped pass frees money. Every round but the last improves a
  // period, or keeps its chance with fewer passes, so they come to an end.
  loop {
    invariant builds_on(need, on_offer, bought, bookings)
      and sum_of_bills(need, bookings) <= limit_on_bills
    invariant need.buys_long_shots or sum_of_bills(need, bookings) <= sum_of_bills(need, bought)

    spec before = bookings
    add_spare_passes(need, edit bookings, on_offer)
    proof no_dearer(need, bookings, before)
    spec filled = bookings
    has_moved = move_passes(need, edit bookings)
    proof moves_keep_it(need, on_offer, bought, filled, bookings)
    spec moved = bookings
    has_dropped = drop_idle_passes(need, edit bookings)
    proof drops_keep_it(need, on_offer, bought, moved, bookings)
    has_bought = spend_leftovers(need, edit bookings, on_offer, limit_on_bills)
    proof still_the_best(need, on_offer, limit_on_bills, bought, bookings)
    if not (has_moved or has_dropped or has_bought) { return bookings }
  }
}

// The free passes, and the cheapest of the others that cover as many periods as the limit can.
fn covering_passes(need: Need, on_offer: [Booking], limit_on_bills: Dollars) -> List<Booking> {
  claim is_within(result, on_offer) and has_free_passes(result, on_offer)
  claim sum_of_bills(need, result) <= limit_on_bills
  claim covers_most_of(need, on_offer, limit_on_bills, result)
    and costs_least_of(need, on_offer, result)

  goals = goals_in_reach(need, on_offer)
  basket = rationing.meet_most(goals, minimums_of(on_offer), limit_on_bills)
  free = free_passes(on_offer)
  bookings = booked(free, basket.purchases())
  proof purchases_are_true(need, on_offer, free, goals, basket.bought())
  proof costs_its_bill(need, on_offer, minimums_of(on_offer), basket, bookings)
  proof covers_what_it_meets(need, on_offer, free, goals, basket, bookings)
  proof basket_beats_every_order(
    need,
    on_offer,
    free,
    goals,
    minimums_of(on_offer),
    limit_on_bills,
    basket,
    bookings,
  )
  bookings
}

// A goal for each period that some order could cover.
fn goals_in_reach(need: Need, on_offer: [Booking]) -> List<Goal> {
  claim are_the_goals(need, on_offer, free_passes(on_offer), result)

  free = free_passes(on_offer)
  need.periods()
    .filter(period => reaches_confidence(need, period_chance(need, on_offer, period)))
    .map(period => goal_for(need, period, free, on_offer))
}
