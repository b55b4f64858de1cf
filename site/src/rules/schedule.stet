// The order, as a spreadsheet that the suppliers can work from and that adds up to the total.
import csv
import ./advice { Advice, Order }
import ./calendar { Day, Month }
import ./chance { Booking }
import ./cost { bill_for, scenes_a_pass }
import ./need { Need }
import ./question { Answer }
import ./satellites { Satellite }
import ./wording

// Without this, a spreadsheet may not take the file for UTF-8.
const byte_order_mark = "\u{feff}"

// The sheet's columns, from left to right.
table Column | heading: Str {
  supplier   | "Supplier"
  satellite  | "Satellite"
  month      | "Month"
  day        | "Day"
  scenes     | "Scenes"
  cost       | "Cost in dollars"
  place      | "Place"
  width      | "Width in km"
  length     | "Length in km"
  note       | "Note"
}

// A row's cells, apart from the place and its sides, which are the same in every row. Those that
// aren't given are empty.
data Row {
  supplier: Text = "",
  satellite: Text = "",
  month: Text = "",
  day: Text = "",
  scenes: Text = "",
  cost: Int,
  note: Text = "",
}

type Date { month: Month, day: Day }
  claim @month.first_day <= @day < @month.end_day()

// One pass, or with no date, the scenes that are billed only to reach a minimum.
data Line { date: Date?, scenes: Int, cost: Int }

pub fn schedule_csv(answer: Answer) -> Text {
  var rows = suppliers_rows(answer.advice)
  if answer.tax() > 0 {
    rows.push(Row { cost: answer.tax(), note: wording.tax_name(answer.question.tax_rate) })
  }

  sheet_of(answer.advice.need, rows)
}

fn sheet_of(need: Need, rows: [Row]) -> Text {
  var sheet = csv.Writer.for_programs(',')
  sheet.write_row(Column.all.map(column => Text(column.heading)))
  for row in rows {
    sheet.write_row(Column.all.map(column => row.cell(column, need)))
  }

  "{byte_order_mark}{sheet.take_text()}"
}

fn Row.cell(self, column: Column, need: Need) -> Text {
  match column {
    :supplier => @supplier
    :satellite => @satellite
    :month => @month
    :day => @day
    :scenes => @scenes
    :cost => "{@cost}"
    :place => need.place.title
    :width => "{need.width_km}"
    :length => "{need.length_km}"
    :note => @note
  }
}

fn suppliers_rows(advice: Advice) -> List<Row> {
  advice.orders.flat_map(
    order => lines_of(advice.need, order).map(line => line.row(order.booking.satellite))
  )
}

fn Line.row(self, satellite: Satellite) -> Row {
  row = Row {
    supplier: satellite.supplier,
    satellite: satellite.name,
    scenes: "{@scenes}",
    cost: @cost,
  }

  match @date {
    some(date) => Row { ..row, month: date.month.title, day: "{date.month.date_of(date.day)}" }
    none => Row { ..row, note: "Unused part of the minimum order" }
  }
}

fn lines_of(need: Need, order: Order) -> List<Line> {
  // A supplier's lines add up to its bill, in scenes and in dollars.
  claim if order.bill == bill_for(need, order.booking.satellite, order.booking.days.size) {
    result.sum(line => line.scenes) == order.bill.scenes_charged
      and result.sum(line => line.cost) == order.bill.cost
  }

  claim every line in result {
    line.scenes > 0 and line.cost == line.scenes * order.booking.satellite.scene_price
  }

  // Each pass has a line, and just one more may follow them.
  claim result.size == order.booking.days.size + (if order.bill.spare_scenes() > 0 { 1 } else { 0 })
  claim every i, line in result { line.date == dates_of(need, order.booking).get(i) }

  price = order.booking.satellite.scene_price
  scenes = scenes_a_pass(need, order.booking.satellite)
  var lines = dates_of(need, order.booking).map(date => Line { date, scenes, cost: scenes * price })
  unused = order.bill.spare_scenes()
  if unused > 0 {
    lines.push(Line { date: none, scenes: unused, cost: unused * price })
  }

  lines
}

fn dates_of(need: Need, booking: Booking) -> List<Date> {
  // They're the days that are booked, and so billed and counted.
  claim every date in result { booking.days.has(date.day) }
  claim every day in booking.days {
    any date in result { date.day == day }
  }

  // Each comes once, in order round the year from the opening month.
  claim every i in 1..result.size {
    need.opening_month().days_until(result[i - 1].day)
      < need.opening_month().days_until(result[i].day)
  }

  opening = need.opening_month()
  booking.days.keys()
    .sorted_by(day => opening.days_until(day))
    .map(day => Date { month: Month.containing(day), day })
}
