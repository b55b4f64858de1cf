// Why the search's purchases are on sale, and meet every goal.
part of search

spec fn Trail.listed(self) -> [Purchase] {
  match self {
    :start => []
    :after(purchase, earlier) => earlier.value.listed() + [purchase]
  }
}

spec fn Draft.bought(self) -> [Purchase] { @trail.value.listed() }

// Whether a draft's `miss` can be relied on, after the goal's first few days.
spec fn Draft.is_honest(self, goal: Goal, days: Int) -> Bool {
  require 0 <= days <= goal.markets.size

  goal.miss_with(@bought(), days) <= max(@miss, goal.allowed_miss)
}

// Whether a draft has all that an earlier one had, and nothing else but what the goal sells.
spec fn Draft.follows(self, start: Draft, goal: Goal) -> Bool {
  (every purchase in start.bought() { @bought().has(purchase) })
    and (every purchase in @bought() { start.bought().has(purchase) or goal.sells(purchase) })
}

proof fn stays_honest(goal: Goal, days: Int, draft: Draft, choice: Draft) {
  require 0 <= days < goal.markets.size and draft.is_honest(goal, days)
  require every purchase in draft.bought() { choice.bought().has(purchase) }

  spec today = goal.markets[days].chance_with(choice.bought())

  require choice.miss >= miss_after(draft.miss, today)

  claim choice.is_honest(goal, days + 1)

  more_miss_less(goal, draft.bought(), choice.bought(), days)
}
