// Which day of a period suits one pass best. Days are counted from the period's first, and `others`
// has the chance that each of them gets from the other passes.
import ./calendar { days_in_year }
import ./sky { Percent }

// Farther than any two days of a period are apart.
const far = days_in_year

// How well a day suits a pass whose own chance is `own`. The greater, the better.
//
// The chance comes first. A pass shares its day's cloud, so it's wasted as far as the others
// already see. Unlike the period's chance, whose rounding depends on the order of its days, that's
// exact.
//
// Then come the gaps that the pass would make, the narrower first. They're narrower than the gap
// that it splits, so the rest of the period's gaps can't change which day is best.
pub fn merit(others: [Percent], own: Percent, day: Int) -> (Int, Int, Int) {
  if others[day] > 0 { return (-min(others[day], own), 0, 0) }
  (before, after) = (gap_before(others, day), gap_after(others, day))
  (0, min(before, after), max(before, after))
}

fn gap_before(chances: [Percent], day: Int) -> Int {
  for earlier in reverse 0..day {
    if chances[earlier] > 0 { return day - earlier }
  }

  far
}

fn gap_after(chances: [Percent], day: Int) -> Int {
  for later in day + 1..chances.size {
    if chances[later] > 0 { return later - day }
  }

  far
}
