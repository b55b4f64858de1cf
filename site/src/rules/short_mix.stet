// The mix for a budget that's too short for the whole answer.
import ./advice { Advice, assess }
import ./budget { Budget, largest_budget }
import ./chance { Booking, one_percent, period_chance }
import ./idle { drop_idle_passes }
import ./leftovers { spend_leftovers }
import ./mix { booked, free_passes, goal_for, passes_on_offer }
import ./moves { move_passes }
import ./need { Need }
import ./rationing
import ./satellites { Dollars, Satellite }
import ./search { Goal }
import ./spares { add_spare_passes }

pub fn recommend_within(need: Need, satellites: [Satellite], budget: Budget) -> Advice {
  on_offer = passes_on_offer(need, satellites)
  chosen = choose_passes(need, on_offer, budget)
  assess(need, chosen.filter(booking => not booking.days.is_empty()))
}

// The least budget that covers this many periods, if any does.
pub fn least_budget(need: Need, satellites: [Satellite], periods: Size) -> Budget? {
  on_offer = passes_on_offer(need, satellites)
  goals = goals_in_reach(need, on_offer)
  basket = try rationing.meet_some(goals, periods, minimums(on_offer), largest_budget)
  Budget(basket.bill(minimums(on_offer)))
}

// Returns a booking for each satellite on offer, which may be empty.
fn choose_passes(need: Need, on_offer: [Booking], budget: Budget) -> List<Booking> {
  basket = rationing.meet_most(goals_in_reach(need, on_offer), minimums(on_offer), budget)
  var bookings = booked(free_passes(on_offer), basket.purchases())

  // A move can free a day, and a dropped pass frees money. Every round but the last improves a
  // period, or keeps its chance with fewer passes, so they come to an end.
  loop {
    if need.buys_long_shots { spend_leftovers(need, edit bookings, on_offer, budget) }
    add_spare_passes(need, edit bookings, on_offer)
    has_moved = move_passes(need, edit bookings)
    has_dropped = drop_idle_passes(need, edit bookings)
    if not (has_moved or has_dropped) { return bookings }
  }
}

// A goal for each period that some order could cover.
fn goals_in_reach(need: Need, on_offer: [Booking]) -> List<Goal> {
  free = free_passes(on_offer)
  need.periods()
    .filter(period => period_chance(need, on_offer, period) >= need.confidence * one_percent)
    .map(period => goal_for(need, period, free, on_offer))
}

fn minimums(on_offer: [Booking]) -> List<Dollars> {
  on_offer.map(all => all.satellite.minimum_bill())
}
