// All that an official tells the adviser. `Question.answer` is in answer.stet.
import ./advice { Advice, assess, bills_are_summed }
import ./budget { Budget }
import ./chance { Booking }
import ./mix
import ./need { Confidence, Need }
import ./promises {
  can_be_ordered, costs_least, covered_count, covers_most, covers_most_with_tax, has_real_passes,
  is_each_booked_once, meets_need, no_move_helps, no_pass_is_idle, sum_of_bills, takes_every_pass,
  total_with_tax,
}
import ./satellites { Dollars, Satellite, catalog }
import ./short_mix
import ./tax { Rate, most_before_tax, tax_on, with_tax }

part answer
part proofs/answer

pub const confidences: List<Confidence> = [60, 70, 80, 90, 95]

// `left_out` names the satellites that the ministry won't or can't use. A budget has to pay the tax
// as well as the bills, and none is no limit.
pub data Question {
  need: Need,
  left_out: Set<Text> = Set(),
  budget: Budget? = none,
  tax_rate: Rate = 0,
}

pub fn Question.allowed(self) -> List<Satellite> {
  catalog.filter(satellite => not @left_out.has(satellite.name))
}

// What the budget leaves for the suppliers, once their tax is set aside.
fn Question.limit_on_bills(self) -> Dollars? { most_before_tax(try @budget, @tax_rate) }
