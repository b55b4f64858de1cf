import ./samples { named, sample_need }

test "a subject has to be three pixels across" {
  ibis = named("Ibis")
  expect Need { ..sample_need(), subject_meters: 30 }.fit(ibis) == :usable
  expect Need { ..sample_need(), subject_meters: 29 }.fit(ibis) == :too_coarse
}

test "radar is no use where color matters" {
  need = Need { ..sample_need(), needs_color: true }
  expect need.fit(named("Nightjar")) == :colorless
  expect need.fit(named("Sunbird")) == :usable
}

test "periods are in the year's order, however the months were chosen" {
  need = Need { ..sample_need(), pace: :half_month, months: Set.of([:dec, :feb]) }
  expect need.periods().map(period => period.first) == [31, 45, 334, 349]
}
