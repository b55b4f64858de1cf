// Spends what a short budget has left on the periods that it couldn't cover.
import ./calendar { Day, Period }
import ./chance { Booking, day_chance, one_percent, period_chance }
import ./cost { bill_for }
import ./need { Need }

// A pass that could be added to a period, which would then be missed `after / before` as often.
data Bargain { supplier: Size, day: Day, before: Int, after: Int, price: Int }

pub fn spend_leftovers(need: Need, edit bookings: List<Booking>, on_offer: [Booking], budget: Int) {
  while next_bargain(need, bookings, on_offer, budget) is some(bargain) {
    bookings[bargain.supplier].days.add(bargain.day)
  }
}

// The best pass for the weakest uncovered period that an affordable pass can help.
fn next_bargain(need: Need, bookings: [Booking], on_offer: [Booking], budget: Int) -> Bargain? {
  left = budget - bookings.sum(booking => bill_for(need, booking.satellite, booking.days.size).cost)
  prices = bookings.map(booking => price_of_another(need, booking))
  weakest_first = need.periods()
    .map(period => (period_chance(need, bookings, period), period))
    .filter(pair => pair.0 < need.confidence * one_percent)
    .sorted_by(pair => pair.0)
  for (_, period) in weakest_first {
    if best_bargain(need, bookings, on_offer, period, prices, left) is some(bargain) {
      return bargain
    }
  }

  none
}

// What one more pass would add to the bill. The first takes a whole minimum, and the next few may
// take nothing.
fn price_of_another(need: Need, booking: Booking) -> Int {
  bill_for(need, booking.satellite, booking.days.size + 1).cost
    - bill_for(need, booking.satellite, booking.days.size).cost
}

fn best_bargain(
  need: Need,
  bookings: [Booking],
  on_offer: [Booking],
  period: Period,
  prices: [Int],
  left: Int,
) -> Bargain? {
  clear = need.place.clear_days(period.month)
  var best: Bargain? = none
  for day in period.first..period.end {
    before = 100 - day_chance(need, bookings, day, clear)
    for supplier, price in prices {
      if price > left { continue }
      after = 100 - on_offer[supplier].chance_on(need, day, clear)
      if after >= before { continue }
      bargain = Bargain { supplier, day, before, after, price }
      if best is some(rival) and not bargain.beats(rival) { continue }
      best = bargain
    }
  }

  best
}

// Whether it adds more chance for each dollar, or as much for each and more in all. The two are for
// the same period, and the fractions are multiplied out so that nothing is rounded.
fn Bargain.beats(self, rival: Bargain) -> Bool {
  gain = (@before - @after) * rival.before
  rival_gain = (rival.before - rival.after) * @before
  (gain * rival.price, gain) > (rival_gain * @price, rival_gain)
}
