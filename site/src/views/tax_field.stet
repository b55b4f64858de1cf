// The field for the rate of tax.
import ../rules/question { Question }
import ../rules/tax { highest_rate, read_rate }
import ./typed_field { TypedField }

pub view TaxField(edit question: Question) {
  live rate = @question.tax_rate

  <TypedField
    question={edit @question}
    enter={enter_rate}
    shown={if @rate == 0 { "" } else { "{@rate}" }}
    label="Tax in percent"
    placeholder="No tax"
    hint_id="tax-limits"
    hint="It's added to the bills, and counts toward any budget."
    refusal="Use a whole number from 0 to {highest_rate}, or leave it blank. The rate is still {@rate}%."
  />
}

fn enter_rate(question: Question, typed: Str) -> Question? {
  Question { ..question, tax_rate: try read_rate(typed) }
}
