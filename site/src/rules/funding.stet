// How a question's budget bears on its answer.
import ./advice { Advice }
import ./budget { Budget }
import ./question { Question }

// The uncovered periods that more money could cover, and those that no money could.
pub data Shortfall { in_reach: Int, out_of_reach: Int }

// `shortfall` is none if the budget is enough for the whole answer.
pub data Funding { budget: Budget, unspent: Int, shortfall: Shortfall? }

// `advice` is the question's answer. Returns none if there's no limit.
pub fn funding_of(question: Question, advice: Advice) -> Funding? {
  budget = try question.budget
  whole = question.with_no_limit().answer()
  shortfall = Shortfall {
    in_reach: whole.periods_covered() - advice.periods_covered(),
    out_of_reach: whole.outlooks().size - whole.periods_covered(),
  }

  Funding {
    budget,
    unspent: budget - advice.cost,
    shortfall: if whole.cost > budget { shortfall } else { none },
  }
}
