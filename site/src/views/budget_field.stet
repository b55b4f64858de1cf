// The field for the budget.
import ../rules/budget { largest_budget, read_budget }
import ../rules/question { Question }
import ../rules/wording
import ./typed_field { TypedField }

pub view BudgetField(edit question: Question) {
  live kept = if @question.budget is some(limit) {
    "The budget is still {wording.dollars(limit)}."
  } else {
    "There's still no limit."
  }

  <TypedField
    question={edit @question}
    enter={enter_budget}
    shown={text_for(@question)}
    label="Budget in dollars"
    placeholder="No limit"
    hint_id="budget-limits"
    hint="For the whole season. Leave it blank for no limit."
    refusal="Use whole dollars from 0 to {largest_budget.with_commas()}, or leave it blank. {@kept}"
  />
}

fn enter_budget(question: Question, typed: Str) -> Question? {
  if typed.is_blank() { return Question { ..question, budget: none } }
  Question { ..question, budget: try read_budget(typed) }
}

fn text_for(question: Question) -> Text {
  if question.budget is some(limit) { limit.with_commas() } else { "" }
}
