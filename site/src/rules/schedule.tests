import random
import ./advice { assess }
import ./question { Question }
import ./samples { booking, drawn_need, named, sample_need }
import ./tax { Rate }

test "dates are listed by satellite and then in the season's order, across the ends of the year" {
  need = Need { ..sample_need(), length_km: 61, months: Set.of([:dec, :jan, :mar]) }
  advice = assess(need, [booking("Weaver", [364, 59, 30, 0]), booking("Sunbird", [0])])
  expect csv.rows(sheet_of(need, suppliers_rows(advice)), ',').map(row => row.join(" | ")) == [
    "Supplier | Satellite | Month | Day | Scenes | Cost in dollars | Place | Width in km | Length in km | Note",
    "Flock Labs | Weaver | December | 31 | 3 | 360 | Atlas foothills | 10 | 61 | ",
    "Flock Labs | Weaver | January | 1 | 3 | 360 | Atlas foothills | 10 | 61 | ",
    "Flock Labs | Weaver | January | 31 | 3 | 360 | Atlas foothills | 10 | 61 | ",
    "Flock Labs | Weaver | March | 1 | 3 | 360 | Atlas foothills | 10 | 61 | ",
    "Flock Labs | Weaver |  |  | 8 | 960 | Atlas foothills | 10 | 61 | Unused part of the minimum order",
    "Harmattan Space | Sunbird | January | 1 | 2 | 760 | Atlas foothills | 10 | 61 | ",
    "Harmattan Space | Sunbird |  |  | 4 | 1520 | Atlas foothills | 10 | 61 | Unused part of the minimum order",
  ]
}

// The months of the sheet's dates, as they come, if the first day of each is booked.
fn listed_months(months: [Month]) -> Text {
  need = Need { ..sample_need(), months: Set.of(months) }
  dates = dates_of(need, booking("Weaver", months.map(month => Day(month.first_day))))
  dates.map(date => Text(date.month.short)).join(" ")
}

test listed_months {
  [:jan, :feb, :nov, :dec]             => "Nov Dec Jan Feb"
  [:jan, :jun, :jul, :dec]             => "Dec Jan Jun Jul"
  [:jan, :sep, :nov, :dec]             => "Nov Dec Jan Sep"
  [:feb, :nov, :dec]                   => "Feb Nov Dec"
  [:jan, :oct, :nov]                   => "Jan Oct Nov"
  Month.all.filter(one => one != :feb) => "Mar Apr May Jun Jul Aug Sep Oct Nov Dec Jan"
  Month.all                            => "Jan Feb Mar Apr May Jun Jul Aug Sep Oct Nov Dec"
}

test "ordering just what the sheet says gives the bills and chances that were shown" (seed: u32) {
  var rng = random.new(seed)
  answer = Question { need: drawn_need(edit rng, most_months: 12) }.answer()
  shown = answer.advice
  need = shown.need

  var days = Map<Text, List<Day>>(), taken = Map<Text, Int>(), billed = Map<Text, Int>(), total = 0
  for row in csv.rows(schedule_csv(answer), ',')[1..] {
    [supplier, name, title, date, count, cost, place, width, length, note] =
      row else panic("a row should have ten cells")
    scenes = number(count)
    expect supplier == named(name).supplier and scenes > 0
    expect number(cost) == scenes * named(name).scene_price
    expect place == need.place.title
    expect number(width) == need.width_km and number(length) == need.length_km
    billed.get_or_insert(name, 0) += scenes
    total += number(cost)
    if note != "" {
      expect note == "Unused part of the minimum order" and title == "" and date == ""
      continue
    }

    month = Month.all.first_where(month => month.title == title) else panic("no such month")
    expect 1 <= number(date) <= month.length
    days.get_or_insert(name, []).push(month.first_day + number(date) - 1)
    taken.get_or_insert(name, 0) += scenes
  }

  expect assess(need, days.map((name, listed) => booking(name, listed))) == shown
  expect taken.values() == shown.orders.map(order => order.bill.scenes_taken)
  expect billed.values() == shown.orders.map(order => order.bill.scenes_charged)
  expect total == shown.sum_of_bills
}

test "a tax adds one last line, and the costs still add up to the total" (seed: u32) {
  var rng = random.new(seed)
  need = drawn_need(edit rng, most_months: 4)
  tax_rate = Rate(rng.below(51))
  answer = Question { need, tax_rate }.answer()
  untaxed = csv.rows(schedule_csv(Question { need }.answer()), ',')
  rows = csv.rows(schedule_csv(answer), ',')

  expect rows[1..].sum(row => number(row[5])) == answer.total()
  expect rows[..untaxed.size] == untaxed
  line =
    "|||||{answer.tax()}|{need.place.title}|{need.width_km}|{need.length_km}|Tax at {tax_rate}%"
  expect rows[untaxed.size..].map(row => row.join("|")) == [line].filter(_ => answer.tax() > 0)
}

fn number(cell: Str) -> Int {
  cell.parse_digits(10) else panic("this should be a plain number")
}

test "the sheet begins with a byte-order mark, so that a spreadsheet reads its dash" {
  sheet = schedule_csv(Question { need: Need { ..sample_need(), place: :benue } }.answer())
  expect sheet.bytes.starts_with(concat([[u8(0xef), 0xbb, 0xbf], "Supplier,"]))
  expect sheet.contains(",Niger–Benue confluence,")
}
