// Spends what a short budget has left on the periods that it couldn't cover.
import ./calendar { Day, Period }
import ./chance { Booking, day_chance, period_chance, reaches_confidence }
import ./cost { bill_for }
import ./need { Need }
import ./promises {
  added_cost, could_help, is_beyond_help, is_covered, is_spent, is_within, sum_of_bills,
}

// A pass that could be added to a period, which would then be missed `after / before` as often.
data Bargain { supplier: Size, day: Day, before: Int, after: Int, price: Int }

// Returns false if nothing was bought.
pub fn spend_leftovers(
  need: Need,
  edit bookings: List<Booking>,
  on_offer: [Booking],
  limit_on_bills: Int,
) -> Bool {
  proved require is_within(bookings, on_offer) and sum_of_bills(need, bookings) <= limit_on_bills
  claim is_within(old bookings, bookings) and is_within(bookings, on_offer)
  claim sum_of_bills(need, bookings) <= limit_on_bills
  claim if need.buys_long_shots {
    is_spent(need, bookings, on_offer, limit_on_bills)
  } else {
    not result
  }

  claim result or identical(bookings, old bookings)

  if not need.buys_long_shots { return false }
  var has_bought = false
  while next_bargain(need, bookings, on_offer, limit_on_bills) is some(bargain) {
    invariant is_within(old bookings, bookings) and is_within(bookings, on_offer)

    // Each pass is affordable when it's bought.
    invariant sum_of_bills(need, bookings) <= limit_on_bills

    bookings[bargain.supplier].days.add(bargain.day)
    has_bought = true
  }

  has_bought
}

// The best pass for the weakest uncovered period that an affordable pass can help.
fn next_bargain(
  need: Need,
  bookings: [Booking],
  on_offer: [Booking],
  limit_on_bills: Int,
) -> Bargain? {
  proved require bookings.size == on_offer.size
  claim match result {
    some(bargain) => bargain.supplier < bookings.size
      and on_offer[bargain.supplier].days.has(bargain.day)
      and sum_of_bills(need, bookings) + added_cost(need, bookings[bargain.supplier])
        <= limit_on_bills
    none => is_spent(need, bookings, on_offer, limit_on_bills)
  }

  left = limit_on_bills
    - bookings.sum(booking => bill_for(need, booking.satellite, booking.days.size).cost)
  prove left == limit_on_bills - sum_of_bills(need, bookings)
  prices = bookings.map(booking => price_of_another(need, booking))
  weakest_first = need.periods()
    .map(period => (period_chance(need, bookings, period), period))
    .filter(pair => not reaches_confidence(need, pair.0))
    .sorted_by(pair => pair.0)
  prove every period in need.periods() {
    is_covered(need, bookings, period)
      or weakest_first.has((period_chance(need, bookings, period), period))
  }

  for i, (_, period) in weakest_first {
    invariant every pair in weakest_first[..i] {
      is_beyond_help(need, bookings, on_offer, limit_on_bills, pair.1)
    }

    if best_bargain(need, bookings, on_offer, period, prices, left) is some(bargain) {
      return bargain
    }

    prove is_beyond_help(need, bookings, on_offer, limit_on_bills, period)
  }

  none
}

// What one more pass would add to the bill. The first takes a whole minimum, and the next few may
// take nothing.
fn price_of_another(need: Need, booking: Booking) -> Int {
  claim result == added_cost(need, booking)

  bill_for(need, booking.satellite, booking.days.size + 1).cost
    - bill_for(need, booking.satellite, booking.days.size).cost
}

fn best_bargain(
  need: Need,
  bookings: [Booking],
  on_offer: [Booking],
  period: Period,
  prices: [Int],
  left: Int,
) -> Bargain? {
  proved require prices.size == on_offer.size
  claim match result {
    some(bargain) => bargain.supplier < prices.size
      and on_offer[bargain.supplier].days.has(bargain.day)
      and prices[bargain.supplier] <= left
    none => every i, price in prices {
      price > left or not could_help(need, bookings, on_offer[i], period)
    }
  }

  clear = need.place.clear_days(period.month)
  var best: Bargain? = none
  for day in period.first..period.end {
    invariant best is not none
      or (every i, price in prices {
        every earlier in period.first..day {
          price > left
            or on_offer[i].chance_on(need, earlier, clear)
              <= day_chance(need, bookings, earlier, clear)
        }
      })

    before = 100 - day_chance(need, bookings, day, clear)
    spec had_one = best is not none
    for supplier, price in prices {
      invariant best is not none
        or (not had_one
          and (every i in 0..supplier {
            prices[i] > left or 100 - on_offer[i].chance_on(need, day, clear) >= before
          }))

      if price > left { continue }
      after = 100 - on_offer[supplier].chance_on(need, day, clear)
      if after >= before { continue }
      bargain = Bargain { supplier, day, before, after, price }
      if best is some(rival) and not bargain.beats(rival) { continue }
      best = bargain
    }
  }

  best
}

// Whether it adds more chance for each dollar, or as much for each and more in all. The two are for
// the same period, and the fractions are multiplied out so that nothing is rounded.
fn Bargain.beats(self, rival: Bargain) -> Bool {
  gain = (@before - @after) * rival.before
  rival_gain = (rival.before - rival.after) * @before
  (gain * rival.price, gain) > (rival_gain * @price, rival_gain)
}
