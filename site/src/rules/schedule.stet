// The passes to order, as a spreadsheet to send to the suppliers.
import csv
import ./advice { Advice }
import ./calendar { Day, Month }
import ./chance { Booking }
import ./cost { scenes_a_pass }
import ./need { Need }
import ./promises { has_real_passes }

type Date { month: Month, day: Day }
  claim @month.first_day <= @day < @month.end_day()

pub fn schedule_csv(advice: Advice) -> Text {
  var sheet = csv.Writer.for_programs(',')
  sheet.write_row(["Supplier", "Satellite", "Month", "Day", "Scenes"])
  for booking in advice.bookings {
    satellite = booking.satellite
    scenes = scenes_a_pass(advice.need, satellite)
    for date in dates_of(advice.need, booking) {
      sheet.write_row([
        satellite.supplier,
        satellite.name,
        date.month.title,
        "{date.month.date_of(date.day)}",
        "{scenes}",
      ])
    }
  }

  sheet.take_text()
}

fn dates_of(need: Need, booking: Booking) -> List<Date> {
  // They're the days that are booked, and so billed and counted. Each comes once, in order.
  claim every date in result { booking.days.has(date.day) }
  claim if has_real_passes(need, booking) {
    every day in booking.days {
      any date in result { date.day == day }
    }
  }

  claim every i in 1..result.size { result[i - 1].day < result[i].day }

  var dates = List<Date>()
  season = need.season()
  for i, month in season {
    invariant every done in season[..i] {
      every day in booking.days {
        if done.first_day <= day < done.end_day() {
          any date in dates { date.day == day }
        }
      }
    }

    invariant if i == 0 {
      dates.is_empty()
    } else {
      every date in dates { date.day < season[i - 1].end_day() }
    }

    spec before = dates
    for day in month.first_day..month.end_day() {
      invariant every date in dates { date.day < day }
      invariant every date in before { dates.has(date) }
      invariant every earlier in booking.days {
        if month.first_day <= earlier < day {
          any date in dates { date.day == earlier }
        }
      }

      if booking.days.has(day) { dates.push(Date { month, day }) }
    }
  }

  dates
}
