// The order, as a spreadsheet that the suppliers can work from and that adds up to the bill.
import csv
import ./advice { Advice, Order }
import ./calendar { Day, Month }
import ./chance { Booking }
import ./cost { scenes_a_pass }
import ./need { Need }
import ./promises { has_real_passes }

type Date { month: Month, day: Day }
  claim @month.first_day <= @day < @month.end_day()

// One pass, or with no date, the scenes that are billed only to reach a minimum.
data Line { date: Date?, scenes: Int, cost: Int }

pub fn schedule_csv(advice: Advice) -> Text {
  need = advice.need
  var sheet = csv.Writer.for_programs(',')
  sheet.write_row([
    "Supplier",
    "Satellite",
    "Month",
    "Day",
    "Scenes",
    "Cost in dollars",
    "Place",
    "Width in km",
    "Length in km",
    "Note",
  ])

  for order in advice.orders {
    satellite = order.booking.satellite
    for line in lines_of(need, order) {
      (month, day, note) = match line.date {
        some(date) => (date.month.title, "{date.month.date_of(date.day)}", "")
        none => ("", "", "Unused part of the minimum order")
      }

      sheet.write_row([
        satellite.supplier,
        satellite.name,
        month,
        day,
        "{line.scenes}",
        "{line.cost}",
        need.place.title,
        "{need.width_km}",
        "{need.length_km}",
        note,
      ])
    }
  }

  sheet.take_text()
}

fn lines_of(need: Need, order: Order) -> List<Line> {
  price = order.booking.satellite.scene_price
  scenes = scenes_a_pass(need, order.booking.satellite)
  var lines = dates_of(need, order.booking).map(date => Line { date, scenes, cost: scenes * price })
  unused = order.bill.spare_scenes()
  if unused > 0 {
    lines.push(Line { date: none, scenes: unused, cost: unused * price })
  }

  lines
}

fn dates_of(need: Need, booking: Booking) -> List<Date> {
  // They're the days that are booked, and so billed and counted. Each comes once, in order.
  claim every date in result { booking.days.has(date.day) }
  claim if has_real_passes(need, booking) {
    every day in booking.days {
      any date in result { date.day == day }
    }
  }

  claim every i in 1..result.size { result[i - 1].day < result[i].day }

  var dates = List<Date>()
  season = need.season()
  for i, month in season {
    invariant every done in season[..i] {
      every day in booking.days {
        if done.first_day <= day < done.end_day() {
          any date in dates { date.day == day }
        }
      }
    }

    invariant if i == 0 {
      dates.is_empty()
    } else {
      every date in dates { date.day < season[i - 1].end_day() }
    }

    spec before = dates
    for day in month.first_day..month.end_day() {
      invariant every date in dates { date.day < day }
      invariant every date in before { dates.has(date) }
      invariant every earlier in booking.days {
        if month.first_day <= earlier < day {
          any date in dates { date.day == earlier }
        }
      }

      if booking.days.has(day) { dates.push(Date { month, day }) }
    }
  }

  dates
}
