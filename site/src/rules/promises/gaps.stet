// How evenly a period's passes are spread.
part of promises

// Of two sorted lists of gaps, the wider has fewer of the first length at which they differ.
pub spec fn has_wider_gaps(after: [Percent], before: [Percent]) -> Bool {
  any length in 1..before.size {
    gap_count(after, length, after.size) < gap_count(before, length, before.size)
      and (every shorter in 1..length {
        gap_count(after, shorter, after.size) == gap_count(before, shorter, before.size)
      })
  }
}

// How many gaps of this length there are among the first few days.
pub spec fn gap_count(chances: [Percent], length: Int, days: Int) -> Int {
  decreases days

  if days <= 0 { return 0 }
  gap_count(chances, length, days - 1) + (if ends_gap(chances, days - 1, length) { 1 } else { 0 })
}

// Whether a gap of this length ends on this day. A day has a pass if it has any chance.
pub spec fn ends_gap(chances: [Percent], day: Int, length: Int) -> Bool {
  0 <= day - length < day < chances.size
    and chances[day - length] > 0
    and chances[day] > 0
    and (every between in day - length + 1..day { chances[between] == 0 })
}
