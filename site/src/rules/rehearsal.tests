import ./advice { assess }
import ./samples { booking, sample_need }

fn every_day(roll: Int) -> Weather { Weather { rolls: List.filled(days_in_year, roll) } }

test "each sensor sees through just the skies that it's said to" {
  // The three periods have a camera, an infrared sensor and a radar.
  advice = assess(sample_need(), [
    booking("Weaver", [0]),
    booking("Sunbird", [12]),
    booking("Nightjar", [20]),
  ])
  years = [54, 55, 65, 66].map(every_day)
  expect years.map(weather => weather.sky(:atlas, :jan, 0)) == [:clear, :haze, :haze, :cloud]
  expect years.map(weather => weather.periods_seen(advice)) == [3, 2, 2, 1]
  expect periods_expected(advice) == 2
}

test "a source that's too coarse sees nothing, even in a cloudless year" {
  expect every_day(0).periods_seen(assess(sample_need(), [booking("Marabou", [0, 12, 20])])) == 0
}
