// The field for the budget.
import ../rules/budget { largest_budget, read_budget }
import ../rules/question { Question }
import ../rules/wording

pub view BudgetField(edit question: Question) {
  var typed = text_for(@question)
  var is_refused = false

  fn take_entry() {
    entry = read_budget(@typed)
    @is_refused = entry is none and not @typed.is_blank()
    if not @is_refused and entry != @question.budget { @question.budget = entry }
  }

  // This waits for a pause, or "12.50" would leave a budget of $12 on its way to being refused.
  task follow_typing {
    restart on @typed

    await sleep(600ms)
    take_entry()
  }

  // Whatever else changes the question, the field then shows its budget.
  task follow_question {
    restart on @question

    if @is_refused or read_budget(@typed) != @question.budget {
      @typed = text_for(@question)
      @is_refused = false
    }
  }

  <label>
    "Budget in dollars"
    <input
      inputmode="numeric"
      autocomplete="off"
      placeholder="No limit"
      aria-describedby="budget-limits"
      aria-invalid={@is_refused}
      value={edit @typed}
      on.change={take_entry()}
    />
  </label>
  <small id="budget-limits" role="status" class.refused={@is_refused}>
    if @is_refused {
      "Use whole dollars from 0 to {largest_budget.with_commas()}, or leave it blank. "
      if @question.budget is some(limit) {
        "The budget is still {wording.dollars(limit)}."
      } else {
        "There's still no limit."
      }
    } else {
      "For the whole season. Leave it blank for no limit."
    }
  </small>
}

fn text_for(question: Question) -> Text {
  if question.budget is some(limit) { limit.with_commas() } else { "" }
}
