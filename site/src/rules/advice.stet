// What a set of bookings costs, and how each month is likely to go. Every price and chance that the
// page shows for a mix comes from here, and not from the search that chose the mix.
import ./calendar { Month, Period }
import ./chance { Booking, Chance, one_percent, period_chance }
import ./cost { Bill, bill_for }
import ./need { Need }

pub data Order { booking: Booking, bill: Bill }
pub data Outlook { period: Period, chance: Chance }

pub table Verdict | title: Str {
  covered         | "Covered"
  at_risk         | "At risk"
  blind           | "Likely blind"
}

// A month is judged by its weakest period.
pub data MonthOutlook {
  key month: Month,
  outlooks: List<Outlook>,
  weakest: Chance,
  verdict: Verdict,
}

pub data Advice {
  need: Need,
  bookings: List<Booking>,
  orders: List<Order>,
  cost: Int,
  months: List<MonthOutlook>,
}

pub fn assess(need: Need, bookings: [Booking]) -> Advice {
  claim result.need == need and result.bookings == bookings

  // Each booking is billed for all of its days, and the total is the sum of the bills.
  claim result.orders.size == bookings.size
  claim every i, order in result.orders {
    order.booking == bookings[i]
      and order.bill == bill_for(need, bookings[i].satellite, bookings[i].days.size)
  }

  claim result.cost == result.orders.sum(order => order.bill.cost)

  // Each month that matters is judged, on these same bookings.
  claim result.months == need.season().map(month => month_outlook(need, bookings, month))

  orders = bookings.map(booking => Order {
    booking,
    bill: bill_for(need, booking.satellite, booking.days.size),
  })

  Advice {
    need,
    bookings,
    orders,
    cost: orders.sum(order => order.bill.cost),
    months: need.season().map(month => month_outlook(need, bookings, month)),
  }
}

fn month_outlook(need: Need, bookings: [Booking], month: Month) -> MonthOutlook {
  claim result.month == month and result.outlooks.size == need.pace.periods_a_month
  claim every i, outlook in result.outlooks {
    outlook.period == month.periods(need.pace)[i]
      and outlook.chance == period_chance(need, bookings, outlook.period)
  }

  // A month is never called covered while a period in it falls short, and it's called blind just
  // when one is more likely to be missed than seen.
  claim (result.verdict == :covered)
    == (every outlook in result.outlooks { outlook.chance >= need.confidence * one_percent })
  claim (result.verdict == :blind)
    == (any outlook in result.outlooks { outlook.chance < chance.certain - outlook.chance })

  outlooks = month.periods(need.pace)
    .map(period => Outlook { period, chance: period_chance(need, bookings, period) })
  var weakest: Chance = chance.certain
  for outlook in outlooks { weakest = min(weakest, outlook.chance) }
  MonthOutlook { month, outlooks, weakest, verdict: verdict_for(need, weakest) }
}

pub fn verdict_for(need: Need, chance_of_view: Chance) -> Verdict {
  if chance_of_view >= need.confidence * one_percent { return :covered }
  if chance_of_view >= 50 * one_percent { :at_risk } else { :blind }
}

pub fn Advice.outlooks(self) -> List<Outlook> { @months.flat_map(month => month.outlooks) }

pub fn Advice.periods_covered(self) -> Int {
  @outlooks().count(outlook => verdict_for(@need, outlook.chance) == :covered)
}

pub fn Advice.months_judged(self, verdict: Verdict) -> List<Month> {
  @months.filter(outlook => outlook.verdict == verdict).map(outlook => outlook.month)
}

pub fn Advice.outlook_for(self, month: Month) -> MonthOutlook? {
  @months.first_where(outlook => outlook.month == month)
}
