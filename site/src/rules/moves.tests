import ./calendar { Month, Pace }
import ./model { better_moves }
import ./places { Place }
import ./samples { booking, sample_need }
import ./sky { Sensor }

// The dates in January of each booking, once no pass will move.
fn settled(need: Need, start: [Booking]) -> List<List<Int>> {
  var bookings = start.list()
  while move_passes(need, edit bookings) {}
  expect better_moves(need, bookings) == []
  bookings.map(one => one.days.map(day => day + 1).sorted())
}

test "a free pass stays where it is, and counts toward the gaps" {
  // Ibis has the 1st and the 6th, which leaves gaps of 5 and 4.
  expect settled(sample_need(), [booking("Weaver", [1]), booking("Ibis", [0, 5])]) == [[10], [1, 6]]
}

test "a better chance comes before a wider gap" {
  // On the 1st, Sunbird shares a day with Ibis. Any other day narrows the smallest gap.
  expect settled(sample_need(), [booking("Sunbird", [0]), booking("Ibis", [0, 5])])
    == [[10], [1, 6]]
}

test "a period that radar makes certain is left as it is" {
  expect settled(sample_need(), [booking("Weaver", [1, 2]), booking("Nightjar", [0])])
    == [[2, 3], [1]]
}

test "however ten days' passes begin, they end with no better move" {
  set_time_limit(120s)

  // Sunbird is overhead on days 0, 3, 6 and 9.
  infrared: List<Day> = each([], [0], [3, 6])
  for set in 0..(1 << 10) {
    days = List.filled_by(10, day => Day(day)).filter(day => (set >> day) & 1 == 1)
    start = [booking("Weaver", days), booking("Sunbird", infrared), booking("Ibis", [5])]
    expect settled(sample_need(), start).map(dates => dates.size) == [days.size, infrared.size, 1]
  }
}

test "chances too small to count in billionths are still told apart" {
  // Twelve days in the Sahara leave a miss of under a billionth, and so would thirteen.
  need = Need { ..sample_need(), place: :sahara, pace: :month }
  days = List.filled_by(12, day => Day(day))
  [cameras, [free]] = settled(need, [booking("Weaver", days), booking("Ibis", [3])])
    else panic("Ibis should keep its one pass")
  expect not cameras.has(free)
}

test "with these cloud figures, rounding never holds a move back" {
  // The first four passes are counted exactly, and each later one loses under a billionth. So it
  // would take a miss that's less than 31 billionths under a whole percent. A period that aims
  // for its best chance has every day at its best, so no move that's made changes its rounding.
  for clear in Set.of(
    Place.all.flat_map(place => Month.all.map(month => place.clear_days(month)))
  ) {
    for cameras in 0..=31 {
      for infrared in max(0, 5 - cameras)..=31 - cameras {
        var percent = 100.0
        for i in 0..cameras + infrared {
          sensor = if i < cameras { Sensor.camera } else { :infrared }
          percent *= F64(100 - sensor.chance(clear)) / 100.0
        }

        expect (percent * (1.0 - 1e-12)).ceil() - percent > 31e-7
      }
    }
  }
}
