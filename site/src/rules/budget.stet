// The fixed sum that a ministry has to spend.

pub const largest_budget = 999_999_999

pub type Budget = Int where 0 <= it <= largest_budget

// Reads whole dollars, such as "12000" or "$12,000". Commas have to be between the thousands, since
// some would write "12,50" for twelve and a half.
pub fn read_budget(typed: Str) -> Budget? {
  text = typed.trim()
  figure = text.strip_prefix("$") else text
  dollars = try figure.replace(",", "").parse_digits(10)
  if figure.has(',') and figure != dollars.with_commas() { return none }
  Budget.of(dollars)
}
