import ./samples { booking, sample_need }

// The days of each booking that are kept. January's periods begin on days 0, 10 and 20.
fn kept(start: [Booking]) -> List<List<Day>> {
  var bookings = start.list()
  has_dropped = drop_idle_passes(sample_need(), edit bookings)
  expect has_dropped == (bookings != start)
  bookings.map(one => one.days.keys().sorted())
}

test "a pass is dropped if another sees as much on its day" {
  expect kept([booking("Weaver", [0, 1, 5]), booking("Sunbird", [0]), booking("Ibis", [5])])
    == [[1], [0], [5]]
}

test "of two passes that see the same, one is kept" {
  expect kept([booking("Kestrel", [0]), booking("Weaver", [0])]) == [[], [0]]
  expect kept([booking("Nightjar", [0, 4, 12])]) == [[4, 12]]
}

test "radar makes the rest of its own period's paid passes idle, and no free one" {
  expect kept([booking("Weaver", [9, 10]), booking("Nightjar", [0]), booking("Ibis", [0, 5])])
    == [[10], [0], [0, 5]]
}

expect kept([booking("Sunbird", [0]), booking("Ibis", [0])]) == [[0], [0]]
