// Which day of a period suits one pass best. Days are counted from the period's first, and `others`
// has the chance that each of them gets from the other passes.
import ./sky { Percent }

// How well a day suits a pass whose own chance is `own`. The greater, the better.
//
// A pass shares its day's cloud, so it's wasted as far as the others already see. This compares
// days exactly, where the period's chance would differ in its rounding from one order to another.
pub fn merit(others: [Percent], own: Percent, day: Int) -> Int { -min(others[day], own) }
