// On a narrow screen the advice is below the questions, so this keeps its gist in view.
import icons { Icon }
import ../rules/question { Answer }
import ../rules/wording

// `answer` is none if the question can't be answered.
pub view Ticker(answer: Answer?) {
  <div class="ticker screen-only">
    <p role="status">
      if answer is some(given) {
        <b>{wording.dollars(given.total())}</b>
        " {given.advice.periods_covered()} of {given.advice.outlooks().size} periods covered"
      } else {
        "This can't be answered yet."
      }
    </p>
    <button class="small" on.click={Window.scroll_to("advice")}>
      if answer is none { "See why" } else { "See advice" }
      <Icon name={icons.arrow_down}/>
    </button>
  </div>
}
