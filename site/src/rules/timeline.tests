import ./advice { assess }
import ./samples { booking, sample_need }

test "one pass counts on a shared day, and it's the one that sees the most" {
  weaver = booking("Weaver", [0, 5])
  sunbird = booking("Sunbird", [0])
  ibis = booking("Ibis", [0, 5])
  advice = assess(sample_need(), [weaver, sunbird, ibis])
  expect advice.bookings.map(one => mark(advice, one, :jan, 0)) == [:shared, :counted, :shared]
  expect advice.bookings.map(one => mark(advice, one, :jan, 5)) == [:counted, none, :shared]
  expect advice.bookings.map(one => mark(advice, one, :jan, 3)) == [:skipped, :skipped, none]
}
