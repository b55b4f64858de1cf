import random
import ./advice { assess }
import ./question { Question }
import ./samples { booking, drawn_need, named, sample_need }

test "dates are listed by satellite and then in the year's order, to the ends of the year" {
  need = Need { ..sample_need(), length_km: 61, months: Set.of([:dec, :jan, :mar]) }
  advice = assess(need, [booking("Weaver", [364, 59, 30, 0]), booking("Sunbird", [0])])
  expect csv.rows(schedule_csv(advice), ',').map(row => row.join(" | ")) == [
    "Supplier | Satellite | Month | Day | Scenes",
    "Flock Labs | Weaver | January | 1 | 3",
    "Flock Labs | Weaver | January | 31 | 3",
    "Flock Labs | Weaver | March | 1 | 3",
    "Flock Labs | Weaver | December | 31 | 3",
    "Harmattan Space | Sunbird | January | 1 | 2",
  ]
}

test "ordering just what the sheet says gives the bills and chances that were shown" (seed: u32) {
  var rng = random.new(seed)
  shown = Question { need: drawn_need(edit rng, most_months: 12) }.answer()

  var days = Map<Text, List<Day>>(), scenes = Map<Text, Int>()
  for row in csv.rows(schedule_csv(shown), ',')[1..] {
    [supplier, name, title, date, count] = row else panic("a row should have five cells")
    month = Month.all.first_where(month => month.title == title) else panic("no such month")
    number = date.to_int() else panic("a date should be a number")
    expect supplier == named(name).supplier and 1 <= number <= month.length
    days.get_or_insert(name, []).push(month.first_day + number - 1)
    scenes.get_or_insert(name, 0) += count.to_int() else panic("scenes should be a number")
  }

  expect assess(shown.need, days.map((name, listed) => booking(name, listed))) == shown
  expect scenes.values() == shown.orders.map(order => order.bill.scenes_taken)
}
