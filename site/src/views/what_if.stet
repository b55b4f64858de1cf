// What the ministry would gain by asking for a little less.
import ../rules/question { Answer, Question }
import ../rules/tradeoffs { Tradeoff, tradeoffs }
import ../rules/wording

pub view WhatIf(answer: Answer, on.ask: Question) {
  live options = tradeoffs(answer)

  <section id="what-if" tabindex="-1">
    <hgroup>
      <h2>"If you could bend a little"</h2>
      <p>
        if @options.is_empty() {
          "None of the changes that were tried would cost less or cover more months. "
          "A smaller area and fewer months weren't tried."
        } else {
          "Each of these changes one thing, and is planned afresh. Pick one to try it."
        }
      </p>
    </hgroup>
    if not @options.is_empty() {
      <ul>
        for option in @options key option.title {
          <li>
            <Card
              option={option}
              total_now={answer.total()}
              on.pick={on.ask(option.answer.question)}
            />
          </li>
        }
      </ul>
    }
  </section>
}

view Card(option: Tradeoff, total_now: Int, on.pick) {
  after = option.answer.advice
  total = option.answer.total()
  blind = after.months_judged(:blind)

  <button class="plain" on.click={on.pick()}>
    <b>{option.title}</b>
    " "
    <span class="price" class.covered={total < total_now}>
      {wording.dollars(total)}" "<small>{difference(total - total_now)}</small>
    </span>
    " "
    <small>
      "{after.periods_covered()} of {after.outlooks().size} periods covered. "
      if blind.is_empty() {
        "No blind months."
      } else {
        <span class="blind">"Likely blind: {wording.months(blind)}."</span>
      }
    </small>
  </button>
}

fn difference(amount: Int) -> Text {
  if amount == 0 { return "the same" }
  if amount < 0 { "{wording.dollars(-amount)} less" } else { "{wording.dollars(amount)} more" }
}
