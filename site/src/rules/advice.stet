// What a set of bookings costs, and how each month is likely to go. Every price and chance that the
// page shows for a mix comes from here, and not from the search that chose the mix.
import ./calendar { Month, Period }
import ./chance { Booking, Chance, one_percent, period_chance, reaches_confidence, whole_percent }
import ./cost { Bill, bill_for }
import ./need { Need }
import ./promises { sum_of_bills }

pub data Order { booking: Booking, bill: Bill }
pub data Outlook { period: Period, chance: Chance }

pub table Verdict | title: Str {
  covered         | "Covered"
  at_risk         | "At risk"
  blind           | "Likely blind"
}

// A month is judged by its weakest period.
pub data MonthOutlook {
  key month: Month,
  outlooks: List<Outlook>,
  weakest: Chance,
  verdict: Verdict,
}

pub data Advice {
  need: Need,
  bookings: List<Booking>,
  orders: List<Order>,
  // The suppliers' bills together, before tax.
  sum_of_bills: Int,
  months: List<MonthOutlook>,
}

pub fn assess(need: Need, bookings: [Booking]) -> Advice {
  claim identical(result.need, need) and identical(result.bookings, bookings)

  // Each booking is billed for all of its days, and the bills are added up.
  claim result.orders.size == bookings.size
  claim every i, order in result.orders {
    identical(order.booking, bookings[i])
      and order.bill == bill_for(need, bookings[i].satellite, bookings[i].days.size)
  }

  claim result.sum_of_bills == result.orders.sum(order => order.bill.cost)

  // Each month that matters is judged, on these same bookings.
  claim result.months == need.season().map(month => month_outlook(need, bookings, month))

  orders = bookings.map(booking => Order {
    booking,
    bill: bill_for(need, booking.satellite, booking.days.size),
  })

  Advice {
    need,
    bookings,
    orders,
    sum_of_bills: orders.sum(order => order.bill.cost),
    months: need.season().map(month => month_outlook(need, bookings, month)),
  }
}

fn month_outlook(need: Need, bookings: [Booking], month: Month) -> MonthOutlook {
  claim result.month == month and result.outlooks.size == month.period_count(need.pace)
  claim every i, outlook in result.outlooks {
    outlook.period == month.periods(need.pace)[i]
      and outlook.chance == period_chance(need, bookings, outlook.period)
  }

  // The figure that's shown under a month is the lowest of its periods' chances.
  claim every outlook in result.outlooks { result.weakest <= outlook.chance }
  claim any outlook in result.outlooks { result.weakest == outlook.chance }

  // A month is never called covered while a period in it falls short, and it's called blind just
  // when one is more likely to be missed than seen.
  claim (result.verdict == :covered)
    == (every outlook in result.outlooks { outlook.chance >= need.confidence * one_percent })
  claim (result.verdict == :blind)
    == (any outlook in result.outlooks { outlook.chance < chance.certain - outlook.chance })

  outlooks = month.periods(need.pace)
    .map(period => Outlook { period, chance: period_chance(need, bookings, period) })
  var weakest: Chance = chance.certain
  for i, outlook in outlooks {
    invariant if i == 0 {
      weakest == chance.certain
    } else {
      any earlier in outlooks { earlier.chance == weakest }
    }

    weakest = min(weakest, outlook.chance)
  }

  MonthOutlook { month, outlooks, weakest, verdict: verdict_for(need, weakest) }
}

pub fn verdict_for(need: Need, chance_of_view: Chance) -> Verdict {
  // A verdict never disagrees with the percentage that's shown beside it.
  claim (result == :covered) == (whole_percent(chance_of_view) >= need.confidence)
  claim (result == :blind) == (whole_percent(chance_of_view) < 50)

  if reaches_confidence(need, chance_of_view) { return :covered }
  if chance_of_view >= 50 * one_percent { :at_risk } else { :blind }
}

pub fn Advice.outlooks(self) -> List<Outlook> { @months.flat_map(month => month.outlooks) }

pub fn Advice.periods_covered(self) -> Int {
  claim result == @outlooks().count(outlook => outlook.chance >= @need.confidence * one_percent)

  @outlooks().count(outlook => verdict_for(@need, outlook.chance) == :covered)
}

pub fn Advice.months_judged(self, verdict: Verdict) -> List<Month> {
  claim result.size == @months.count(outlook => outlook.verdict == verdict)
  claim every month: Month {
    result.has(month)
      == (any outlook in @months { outlook.month == month and outlook.verdict == verdict })
  }

  @months.filter(outlook => outlook.verdict == verdict).map(outlook => outlook.month)
}

pub fn Advice.outlook_for(self, month: Month) -> MonthOutlook? {
  claim if result is some(outlook) { outlook.month == month and @months.has(outlook) }
  claim (result is none) == (every outlook in @months { outlook.month != month })

  @months.first_where(outlook => outlook.month == month)
}

// A month is listed as likely blind just when it matters, and has a period that these bookings are
// more likely to miss than to see.
pub proof fn blind_months_are_listed(need: Need, bookings: [Booking], month: Month) {
  spec advice = assess(need, bookings)
  claim advice.months_judged(:blind).has(month)
    == (need.months.has(month)
      and (any period in month.periods(need.pace) {
        2 * period_chance(need, bookings, period) < chance.certain
      }))
}

pub proof fn bills_are_summed(need: Need, bookings: [Booking]) {
  claim if assess(need, bookings) returns advice {
    advice.sum_of_bills == sum_of_bills(need, bookings)
  }
}

// In "5 of 6 periods covered", both figures count each of the season's periods once.
pub proof fn covered_periods_are_counted(need: Need, bookings: [Booking]) {
  spec advice = assess(need, bookings)
  claim advice.outlooks().size == need.periods().size
  claim advice.periods_covered() == need.periods()
    .count(period => period_chance(need, bookings, period) >= need.confidence * one_percent)

  outlooks_follow_periods(need, bookings, need.season(), advice.months)
}

proof fn outlooks_follow_periods(
  need: Need,
  bookings: [Booking],
  months: [Month],
  judged: [MonthOutlook],
) {
  require judged.size == months.size
  require every i, month in months { judged[i] == month_outlook(need, bookings, month) }
  claim judged.flat_map(one => one.outlooks)
    == months
      .flat_map(month => month.periods(need.pace))
      .map(period => Outlook { period, chance: period_chance(need, bookings, period) })

  if months.size > 0 {
    outlooks_follow_periods(need, bookings, months[..months.size - 1], judged[..months.size - 1])
  }
}
