import random
import ./samples { booking, sample_need }

const early_january = Period { month: :jan, first: 0, end: 10 }

fn chance_of(bookings: [Booking]) -> Chance {
  period_chance(sample_need(), bookings, early_january)
}

// 55% of these days are clear, and infrared sees on 66% of them.
expect chance_of([]) == 0
expect chance_of([booking("Weaver", [3])]) == 550_000_000
expect chance_of([booking("Weaver", [3, 4])]) == 797_500_000
expect chance_of([booking("Weaver", [3]), booking("Sunbird", [6])]) == 847_000_000
expect chance_of([booking("Nightjar", [4])]) == certain

test "passes on the same day are one chance, which is the best sensor's" {
  expect chance_of([booking("Weaver", [0]), booking("Ibis", [0])]) == 550_000_000
  expect chance_of([booking("Sunbird", [0]), booking("Ibis", [0])]) == 660_000_000
}

test "a source that's too coarse adds nothing" {
  expect chance_of([booking("Marabou", [0, 1, 2]), booking("Weaver", [3])]) == 550_000_000
}

test "a pass outside the period adds nothing" {
  expect chance_of([booking("Weaver", [9, 10])]) == 550_000_000
}

expect whole_percent(799_999_999) == 79

test "the chance agrees with drawing a sky for each day, many times over" {
  bookings = [booking("Weaver", [0, 3]), booking("Ibis", [0, 5]), booking("Sunbird", [3])]
  var rng = random.new(7), seen = 0
  for _ in 0..50_000 {
    // A sky is clear below 55, and only hazy below 66.
    skies = List.filled_by(10, _ => rng.below(100))
    if skies[0] < 55 or skies[5] < 55 or skies[3] < 55 or skies[3] < 66 { seen += 1 }
  }

  expect (seen * (certain / 50_000) - chance_of(bookings)).abs() < one_percent / 2
}
