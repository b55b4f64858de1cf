import random
import ./calendar { Month, Pace }
import ./chance { one_percent }
import ./model { better_moves, least_cost }
import ./places { Place }
import ./samples { busy_fleet, drawn_need, named, sample_need }
import ./satellites { catalog }
import ./subjects { Subject }
import ./supply { every_pass }

fn passes(advice: Advice) -> List<(Text, Int)> {
  advice.bookings.map(booking => (booking.satellite.name, booking.days.size))
}

test "free pictures are enough when they come often enough" {
  // Ibis passes twice in each ten days, for 79.75%, and Hamerkop on the 1st, 13th and 25th.
  advice = recommend(Need { ..sample_need(), subject_meters: 60 }, catalog)
  expect passes(advice) == [("Ibis", 7), ("Hamerkop", 3)]
  expect advice.sum_of_bills == 0 and advice.periods_covered() == 3
}

test "scenes that a minimum has paid for are put to use" {
  // Two more passes would do. Sunbird's minimum of 6 at $380 is the smallest there is.
  advice = recommend(sample_need(), catalog)
  expect passes(advice) == [("Sunbird", 6), ("Ibis", 7)]
  expect advice.sum_of_bills == 2280
}

test "each spare pass goes to the period that's weakest by then" {
  // January needs two of Kestrel's five passes, for 79.75%, and July one, for 90%.
  need = Need { ..sample_need(), pace: :month, months: Set.of([:jan, :jul]), confidence: 60 }
  advice = recommend(need, [named("Kestrel")])
  expect advice.months.map(month => month.weakest) == [908_875_000, 990_000_000]
}

// Few periods are within reach in a cloudy month, so most of the paid passes are spare ones.
fn sparse_need(place: Place, month: Month) -> Need {
  Need {
    ..sample_need(),
    subject_meters: 15,
    needs_color: true,
    pace: :three_days,
    place,
    width_km: 25,
    length_km: 41,
    months: Set.of([month]),
    buys_long_shots: false,
  }
}

test "spare passes aren't put on top of one another while periods are blind" {
  // Only the last period can reach 80%, and it takes both minimums. That leaves 13 spare passes for
  // the other nine. One day of Sunbird gives 47%, one of Weaver 30%, and two of Weaver 51%.
  advice = recommend(sparse_need(:lake_chad, :jul), catalog)
  expect passes(advice) == [("Weaver", 10), ("Sunbird", 6)]
  expect advice.outlooks().map(outlook => chance.whole_percent(outlook.chance)).sorted()
    == [30, 47, 47, 47, 47, 51, 51, 51, 51, 80]
}

test "no spare pass would do better on another day of its period, in any place or month" {
  set_time_limit(120s)
  (subject, pace) = (each(Subject.water_hole, :plot), each(Pace.three_days, :five_days))
  for place in Place.all {
    for month in Month.all {
      asked = Need { ..sparse_need(place, month), subject_meters: subject.meters, pace }
      expect better_moves(asked, recommend(asked, catalog).bookings) == []
    }
  }
}

test "with the real catalog, no paid pass would do better on another day of its period" (
  seed: u32,
) {
  set_time_limit(120s)
  var rng = random.new(seed)
  asked = drawn_need(edit rng, most_months: 12)
  expect better_moves(asked, recommend(asked, catalog).bookings) == []
}

test "a question gets the same dates, in whatever order its months were ticked" (seed: u32) {
  var rng = random.new(seed)
  asked = drawn_need(edit rng, most_months: 12)
  reordered = Need { ..asked, months: Set.of(asked.months.keys().reversed()) }
  expect recommend(reordered, catalog).bookings == recommend(asked, catalog).bookings
}

test "a minimum order is shared by all the months" {
  // Each month takes one of Nightjar's passes, and its minimum is four at $1,400.
  need = Need { ..sample_need(), pace: :month, months: Set.of([:jan, :apr, :jul, :oct]) }
  expect recommend(need, [named("Nightjar")]).sum_of_bills == 5600
}

test "a supplier whose minimum is too much for one month wins over two" {
  // January and February are alike here. Each takes two of Sunbird's passes in every ten days, for
  // 88% at $2,280 a month, or three of Weaver's, for 90%, and its minimum of $2,400 covers both.
  fleet = [named("Weaver"), named("Sunbird")]
  expect passes(recommend(sample_need(), fleet)) == [("Sunbird", 6)]
  advice = recommend(Need { ..sample_need(), months: Set.of([:jan, :feb]) }, fleet)
  expect passes(advice) == [("Weaver", 20)] and advice.sum_of_bills == 2400
}

test "a subject that's too small for every satellite gets no order" {
  advice = recommend(Need { ..sample_need(), subject_meters: 1 }, catalog)
  expect advice.orders.is_empty() and advice.months_judged(:blind) == [:jan]
}

test "a period that can't reach the confidence gets its best chance, or nothing if that's preferred" {
  need = Need { ..sample_need(), pace: :three_days, confidence: 95 }
  expect passes(recommend(need, [named("Kestrel")])) == [("Kestrel", 11)]
  expect passes(recommend(Need { ..need, buys_long_shots: false }, [named("Kestrel")])) == []
}

test "with the real catalog, each period gets what's asked or the best there is, and asking less never costs more" (
  drawn: Need,
  subject: Subject,
) {
  set_time_limit(120s)
  asked = Need { ..drawn, subject_meters: subject.meters, buys_long_shots: true }
  advice = recommend(asked, catalog)
  everything = catalog.map(satellite => every_pass(asked, satellite))
  for outlook in advice.outlooks() {
    expect outlook.chance
      >= min(asked.confidence * one_percent, period_chance(asked, everything, outlook.period))
  }

  for booking in advice.bookings {
    expect every day in booking.days { booking.satellite.passes_over(asked.place, day) }
  }

  expect recommend(
    Need { ..asked, confidence: max(50, asked.confidence - 5) },
    catalog,
  ).sum_of_bills <= advice.sum_of_bills
}

test "with the real catalog and no long shots, just the periods within reach are covered" (
  seed: u32,
) {
  var rng = random.new(seed)
  asked = Need { ..drawn_need(edit rng, most_months: 12), buys_long_shots: false }
  advice = recommend(asked, catalog)
  everything = catalog.map(satellite => every_pass(asked, satellite))
  wanted = asked.confidence * one_percent
  expect advice.outlooks().map(outlook => outlook.chance >= wanted)
    == asked.periods().map(period => period_chance(asked, everything, period) >= wanted)
  if advice.periods_covered() == 0 { expect advice.sum_of_bills == 0 }
}

test "no order costs less, where paid passes compete on most days and minimums span months" (
  seed: u32,
) {
  set_time_limit(120s)
  var rng = random.new(seed)
  asked = drawn_need(edit rng, most_months: 4)
  fleet = busy_fleet(edit rng)
  cost = recommend(asked, fleet).sum_of_bills
  expect least_cost(asked, fleet, limit_on_bills: cost) == cost
}

test "no paid pass would do better on another day, where passes compete on most days" (seed: u32) {
  set_time_limit(120s)
  var rng = random.new(seed)
  asked = drawn_need(edit rng, most_months: 4)
  fleet = busy_fleet(edit rng)
  expect better_moves(asked, recommend(asked, fleet).bookings) == []
}
