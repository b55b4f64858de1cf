// Why a day's merit, which looks only at the day and its neighbors, speaks for the whole period.
part of placement

// A pass changes just its own day's factor.
pub proof fn one_factor_changes(chances: [Percent], day: Int, raised: Percent) {
  require 0 <= day < chances.size
  claim exact_miss(chances.with_item_at(day, raised)) * (100 - chances[day])
    == exact_miss(chances) * (100 - raised)
  claim if raised >= chances[day] {
    exact_miss(chances.with_item_at(day, raised)) <= exact_miss(chances)
  }

  last = chances.size - 1
  if day < last { one_factor_changes(chances[..last], day, raised) }
}

proof fn less_waste_misses_less(others: [Percent], own: Percent, from: Int, to: Int) {
  require 0 <= from < others.size and 0 <= to < others.size
  require min(others[from], own) <= min(others[to], own)

  spec before = exact_miss(with_pass(others, own, from))
  spec after = exact_miss(with_pass(others, own, to))

  claim before <= after
  claim if before == after and before > 0 { min(others[from], own) == min(others[to], own) }

  one_factor_changes(others, from, max(others[from], own))
  one_factor_changes(others, to, max(others[to], own))
  prove if others[to] >= own { with_pass(others, own, to) == others }
}

spec fn one_if(condition: Bool) -> Int {
  if condition { 1 } else { 0 }
}

// A pass on an empty day makes a gap on each side, in place of the one that it splits.
proof fn pass_splits_a_gap(others: [Percent], own: Percent, day: Int, length: Int, days: Int) {
  require 0 <= day < others.size <= far and others[day] == 0 and own > 0
  require 1 <= length < others.size and days <= others.size
  decreases days

  spec before = gap_before(others, day)
  spec after = gap_after(others, day)

  claim gap_count(with_pass(others, own, day), length, days)
    == gap_count(others, length, days)
      + one_if(days > day and before == length)
      + one_if(days > day + after and after == length)
      - one_if(days > day + after and before + after == length)

  if days > 0 { pass_splits_a_gap(others, own, day, length, days - 1) }
}

proof fn nearer_passes_narrow_gaps(others: [Percent], own: Percent, from: Int, to: Int) {
  require 0 <= from < others.size and 0 <= to < others.size and others.size <= far and own > 0
  require others[from] == 0 and others[to] == 0
  require merit(others, own, to) <= merit(others, own, from)
  claim not has_wider_gaps(with_pass(others, own, to), with_pass(others, own, from))

  moved = with_pass(others, own, to)
  stayed = with_pass(others, own, from)
  (a, b) = (gap_before(others, to), gap_after(others, to))
  (c, d) = (gap_before(others, from), gap_after(others, from))

  // The first length at which the two can differ.
  first = if min(a, b) < min(c, d) {
    min(a, b)
  } else if max(a, b) < max(c, d) {
    max(a, b)
  } else {
    far
  }

  prove every length in 1..others.size {
    (if length < first {
      gap_count(moved, length, others.size) == gap_count(stayed, length, others.size)
    })
      and (if length == first {
        gap_count(moved, length, others.size) > gap_count(stayed, length, others.size)
      })
  } by {
    pass_splits_a_gap(others, own, to, length, others.size)
    pass_splits_a_gap(others, own, from, length, others.size)
  }

  prove if first < others.size {
    gap_count(moved, first, others.size) > gap_count(stayed, first, others.size)
  }
}
