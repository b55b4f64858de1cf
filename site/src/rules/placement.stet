// Which day of a period suits one pass best. Days are counted from the period's first, and `others`
// has the chance that each of them gets from the other passes.
import ./calendar { days_in_year }
import ./promises { exact_miss, gap_count, has_wider_gaps, is_better }
import ./sky { Percent }

part proofs/placement

// Farther than any two days of a period are apart.
const far = days_in_year

// How well a day suits a pass whose own chance is `own`. The greater, the better.
//
// The chance comes first. A pass shares its day's cloud, so it's wasted as far as the others
// already see. Unlike the period's chance, whose rounding depends on the order of its days, that's
// exact.
//
// Then come the gaps that the pass would make, the narrower first. They're narrower than the gap
// that it splits, so the rest of the period's gaps can't change which day is best.
pub fn merit(others: [Percent], own: Percent, day: Int) -> (Int, Int, Int) {
  if others[day] > 0 { return (-min(others[day], own), 0, 0) }
  (before, after) = (gap_before(others, day), gap_after(others, day))
  (0, min(before, after), max(before, after))
}

// A day of no more merit is no better for the period, by its whole chance and all of its gaps.
pub proof fn merit_misses_nothing(others: [Percent], own: Percent, from: Int, to: Int) {
  require 0 <= from < others.size and 0 <= to < others.size and others.size <= far and own > 0
  require merit(others, own, to) <= merit(others, own, from)
  claim not is_better(with_pass(others, own, to), with_pass(others, own, from))

  less_waste_misses_less(others, own, from, to)
  if others[from] == 0 and others[to] == 0 {
    nearer_passes_narrow_gaps(others, own, from, to)
  } else if others[from] > 0 and others[to] > 0 {
    prove every length in 1..others.size {
      gap_count(with_pass(others, own, to), length, others.size)
        == gap_count(with_pass(others, own, from), length, others.size)
    }
  }
}

pub spec fn with_pass(others: [Percent], own: Percent, day: Int) -> [Percent] {
  require 0 <= day < others.size

  others.with_item_at(day, max(others[day], own))
}

fn gap_before(chances: [Percent], day: Int) -> Int {
  require 0 <= day < chances.size <= far
  claim result == far or (1 <= result <= day and chances[day - result] > 0)
  claim every earlier in 0..day { earlier <= day - result or chances[earlier] == 0 }

  for earlier in reverse 0..day {
    if chances[earlier] > 0 { return day - earlier }
  }

  far
}

fn gap_after(chances: [Percent], day: Int) -> Int {
  require 0 <= day < chances.size <= far
  claim result == far or (1 <= result < chances.size - day and chances[day + result] > 0)
  claim every later in day + 1..chances.size { later >= day + result or chances[later] == 0 }

  for later in day + 1..chances.size {
    if chances[later] > 0 { return later - day }
  }

  far
}
