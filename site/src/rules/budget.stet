// The fixed sum that a ministry has to spend.

pub const largest_budget = 999_999_999

pub type Budget = Int where 0 <= it <= largest_budget
