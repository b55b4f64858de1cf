// The order, as a spreadsheet that the suppliers can work from and that adds up to the total.
import csv
import ./advice { Advice, Order }
import ./calendar { Day, Month }
import ./chance { Booking }
import ./cost { bill_for, scenes_a_pass }
import ./need { Need }
import ./tax { Rate, tax_on }
import ./wording

// Without this, a spreadsheet may not take the file for UTF-8.
const byte_order_mark = "\u{feff}"

type Date { month: Month, day: Day }
  claim @month.first_day <= @day < @month.end_day()

// One pass, or with no date, the scenes that are billed only to reach a minimum.
data Line { date: Date?, scenes: Int, cost: Int }

pub fn schedule_csv(advice: Advice, tax_rate: Rate) -> Text {
  need = advice.need
  var sheet = csv.Writer.for_programs(',')
  sheet.write_row([
    "Supplier",
    "Satellite",
    "Month",
    "Day",
    "Scenes",
    "Cost in dollars",
    "Place",
    "Width in km",
    "Length in km",
    "Note",
  ])

  for order in advice.orders {
    satellite = order.booking.satellite
    for line in lines_of(need, order) {
      (month, day, note) = match line.date {
        some(date) => (date.month.title, "{date.month.date_of(date.day)}", "")
        none => ("", "", "Unused part of the minimum order")
      }

      sheet.write_row([
        satellite.supplier,
        satellite.name,
        month,
        day,
        "{line.scenes}",
        "{line.cost}",
        need.place.title,
        "{need.width_km}",
        "{need.length_km}",
        note,
      ])
    }
  }

  tax = tax_on(advice.cost, tax_rate)
  if tax > 0 {
    sheet.write_row([
      "",
      "",
      "",
      "",
      "",
      "{tax}",
      need.place.title,
      "{need.width_km}",
      "{need.length_km}",
      wording.tax_name(tax_rate),
    ])
  }

  "{byte_order_mark}{sheet.take_text()}"
}

fn lines_of(need: Need, order: Order) -> List<Line> {
  // A supplier's lines add up to its bill, in scenes and in dollars.
  claim if order.bill == bill_for(need, order.booking.satellite, order.booking.days.size) {
    result.sum(line => line.scenes) == order.bill.scenes_charged
      and result.sum(line => line.cost) == order.bill.cost
  }

  claim every line in result {
    line.scenes > 0 and line.cost == line.scenes * order.booking.satellite.scene_price
  }

  // Each pass has a line, and just one more may follow them.
  claim result.size == order.booking.days.size + (if order.bill.spare_scenes() > 0 { 1 } else { 0 })
  claim every i, line in result { line.date == dates_of(need, order.booking).get(i) }

  price = order.booking.satellite.scene_price
  scenes = scenes_a_pass(need, order.booking.satellite)
  var lines = dates_of(need, order.booking).map(date => Line { date, scenes, cost: scenes * price })
  unused = order.bill.spare_scenes()
  if unused > 0 {
    lines.push(Line { date: none, scenes: unused, cost: unused * price })
  }

  lines
}

fn dates_of(need: Need, booking: Booking) -> List<Date> {
  // They're the days that are booked, and so billed and counted.
  claim every date in result { booking.days.has(date.day) }
  claim every day in booking.days {
    any date in result { date.day == day }
  }

  // Each comes once, in order round the year from the opening month.
  claim every i in 1..result.size {
    need.opening_month().days_until(result[i - 1].day)
      < need.opening_month().days_until(result[i].day)
  }

  opening = need.opening_month()
  booking.days.keys()
    .sorted_by(day => opening.days_until(day))
    .map(day => Date { month: Month.containing(day), day })
}
