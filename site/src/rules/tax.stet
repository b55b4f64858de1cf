// The tax on an order. It's worked out once, on all the suppliers' bills together.
//
// Throughout the rules, *bills* are before tax, and a *total* or a *budget* includes it.
import ./budget { Budget }
import ./promises { total_with_tax }
import ./satellites { Dollars }

pub const highest_rate = 50

// In percent.
pub type Rate = Int where 0 <= it <= highest_rate

// Reads a whole percentage, such as "18" or "18%". A blank is no tax.
pub fn read_rate(typed: Str) -> Rate? {
  text = typed.trim()
  if text.is_empty() { return 0 }
  Rate.of(try (text.strip_suffix("%") else text).parse_digits(10))
}

pub fn tax_on(bills: Int, rate: Rate) -> Int {
  // It's the rate's share of the bills, rounded up to a whole dollar.
  claim bills * rate <= 100 * result < bills * rate + 100

  (bills * rate).ceil_div(100)
}

pub fn with_tax(bills: Int, rate: Rate) -> Int {
  claim result == total_with_tax(bills, rate)

  bills + tax_on(bills, rate)
}

// The most that the bills can come to, if the budget is to pay their tax as well.
pub fn most_before_tax(budget: Budget, rate: Rate) -> Dollars {
  claim every bills: Int { (total_with_tax(bills, rate) <= budget) == (bills <= result) }

  budget * 100 / (100 + rate)
}

// Larger bills always make a larger total, so the rate is no reason to prefer one order to another.
pub proof fn tax_keeps_the_cheaper_order(bills: Int, other_bills: Int, rate: Rate) {
  claim (total_with_tax(bills, rate) < total_with_tax(other_bills, rate)) == (bills < other_bills)
}
