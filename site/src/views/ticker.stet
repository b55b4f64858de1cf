// On a narrow screen the advice is below the questions, so this keeps its gist in view.
import icons { Icon }
import ../rules/advice { Advice }
import ../rules/wording

// `advice` is none if the question can't be answered.
pub view Ticker(advice: Advice?) {
  <div class="ticker screen-only">
    <p role="status">
      if advice is some(given) {
        <b>{wording.dollars(given.cost)}</b>
        " {given.periods_covered()} of {given.outlooks().size} periods covered"
      } else {
        "This can't be answered yet."
      }
    </p>
    <button class="small" on.click={Window.scroll_to("advice")}>
      if advice is none { "See why" } else { "See advice" }
      <Icon name={icons.arrow_down}/>
    </button>
  </div>
}
