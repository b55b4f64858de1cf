// The passes to order, as a spreadsheet to send to the suppliers.
import csv
import ./advice { Advice }
import ./cost { scenes_a_pass }

pub fn schedule_csv(advice: Advice) -> Text {
  var sheet = csv.Writer.for_programs(',')
  sheet.write_row(["Supplier", "Satellite", "Month", "Day", "Scenes"])
  for booking in advice.bookings {
    satellite = booking.satellite
    scenes = scenes_a_pass(advice.need, satellite)
    for month in advice.need.season() {
      for day in month.first_day..month.end_day() {
        if not booking.days.has(day) { continue }
        sheet.write_row([
          satellite.supplier,
          satellite.name,
          month.title,
          "{month.date_of(day)}",
          "{scenes}",
        ])
      }
    }
  }

  sheet.take_text()
}
