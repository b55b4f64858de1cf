// An adviser that finds the cheapest mix of satellites likely to answer a ministry's question.
import icons { Icon }
import router
import widgets/toasts
import widgets/tooltips
import ./rules/question { Example, Question }
import ./rules/wording
import ./views/assumptions { Assumptions }
import ./views/fleet { Fleet }
import ./views/gallery { Gallery }
import ./views/masthead { Masthead }
import ./views/orders { Orders }
import ./views/questions { Questions }
import ./views/season { Season }
import ./views/sharing { BrowserPrinter, Printer, Sharing }
import ./views/summary { Summary }
import ./views/ticker { Ticker }
import ./views/typed_field { replace_entries }
import ./views/what_if { WhatIf }

with Printer = BrowserPrinter {}

var question = question_to_open()
live answer = @question.answer()
live advice = @answer.advice
live obstacle = wording.obstacle(@question)

// The question before and after it was last replaced at one click.
var replacement: (Question, Question)? = none

fn question_to_open() -> Question { sharing.question_in_address() else Example.maize.question() }

fn ask(next: Question) {
  if next == @question { return }
  sharing.step_in_address(@question, next)
  @replacement = (@question, next)
  @question = next
}

fn ask_example(example: Question) {
  ask(example)
  replace_entries()
}

// Undo is only on offer until the next change, which it would otherwise take away too.
task offer_undo {
  restart on @question

  (before, after) = @replacement else return
  if after != @question {
    @replacement = none
  } else if await toasts.show_with_button("The question has changed.", "Undo") {
    @question = before
    replace_entries()
  }
}

task report_broken_link {
  if sharing.has_broken_link() {
    toasts.show(
      "That link couldn't be read, so the page opened on an example.",
      kind: :warning,
      duration: 0s,
    )
  }
}

// Browsers limit how often an address may change, so this waits for a slider to come to rest.
task keep_address {
  restart on @question

  await sleep(200ms)
  if @question != question_to_open() { sharing.put_in_address(@question) }
}

task follow_back_and_forward {
  restart on router.url

  if router.arrival == :back_forward { @question = question_to_open() }
}

// Back or Forward may lead to the same address, which the task above wouldn't notice.
task replace_entries_on_back_and_forward {
  loop {
    await Window.wait_for(["popstate"])
    replace_entries()
  }
}

view Page() {
  <Masthead question={@question} on.ask={ask_example(value)}/>
  <div class="desk">
    <div class="asking">
      <Questions question={edit @question}/>
      <Ticker answer={if @obstacle is none { @answer } else { none }}/>
    </div>
    <main id="advice">
      if @obstacle is some(why) {
        <section>
          <div class="empty" role="status"><Icon name={icons.satellite_dish}/><p>{why}</p></div>
        </section>
      } else {
        <Summary answer={@answer}>
          <Sharing question={@question}/>
        </Summary>
        <Season advice={@advice}/>
        <Orders answer={@answer}/>
        <WhatIf answer={@answer} on.ask={ask(value)}/>
      }
      <Gallery need={@question.need}/>
      <Fleet advice={@advice} left_out={edit @question.left_out}/>
      <Assumptions/>
    </main>
  </div>
  <toasts.ToastList/>
  <tooltips.Tooltips/>
}
