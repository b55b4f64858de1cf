// An adviser that finds the cheapest mix of satellites likely to answer a ministry's question.
import icons { Icon }
import widgets/toasts
import widgets/tooltips
import ./rules/question { Example, Question }
import ./rules/wording
import ./views/fleet { Fleet }
import ./views/gallery { Gallery }
import ./views/masthead { Masthead }
import ./views/orders { Orders }
import ./views/questions { Questions }
import ./views/season { Season }
import ./views/summary { Summary }
import ./views/what_if { WhatIf }

var question = Example.maize.question()
live advice = @question.answer()

// The question before and after it was last replaced at one click.
var replacement: (Question, Question)? = none

fn ask(next: Question) {
  if next == @question { return }
  @replacement = (@question, next)
  @question = next
}

// Undo is only on offer until the next change, which it would otherwise take away too.
task offer_undo {
  restart on @question

  (before, after) = @replacement else return
  if after != @question {
    @replacement = none
  } else if await toasts.show_with_button("The question has changed.", "Undo") {
    @question = before
  }
}

view Page() {
  <Masthead question={@question} on.ask={ask(value)}/>
  <div class="desk">
    <Questions need={edit @question.need}/>
    <main id="advice">
      if wording.obstacle(@question) is some(why) {
        <section>
          <div class="empty" role="status"><Icon name={icons.satellite_dish}/><p>{why}</p></div>
        </section>
      } else {
        <section><Summary advice={@advice}/></section>
        <Season advice={@advice}/>
        <Orders advice={@advice}/>
        <WhatIf question={@question} advice={@advice} on.ask={ask(value)}/>
      }
      <Gallery need={@question.need}/>
      <Fleet advice={@advice} left_out={edit @question.left_out}/>
    </main>
  </div>
  <toasts.ToastList/>
  <tooltips.Tooltips/>
}
