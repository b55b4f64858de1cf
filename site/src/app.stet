// An adviser that finds the cheapest mix of satellites likely to answer a ministry's question.
import icons { Icon }
import router
import widgets/toasts
import widgets/tooltips
import ./rules/examples { Example }
import ./rules/question { Question }
import ./rules/wording
import ./views/assumptions { Assumptions }
import ./views/fleet { Fleet }
import ./views/gallery { Gallery }
import ./views/masthead { Masthead }
import ./views/orders { Orders }
import ./views/questions { Questions }
import ./views/season { Season }
import ./views/sharing { BrowserPrinter, Printer, Sharing }
import ./views/summary { Summary }
import ./views/ticker { Ticker }
import ./views/typed_field { replace_entries }
import ./views/what_if { WhatIf }

with Printer = BrowserPrinter {}

var question = question_to_open()
live answer = @question.answer()
live advice = @answer.advice
live obstacle = wording.obstacle(@question)

// The question before and after the last example or suggestion, for as long as Undo is on offer.
var undoable: (Question, Question)? = none

fn question_to_open() -> Question { sharing.question_in_address() else Example.maize.question() }

// Replaces the question, and anything that's typed in the form, even if the question is the same.
fn start_over(next: Question) {
  if next != @question { @question = next }
  replace_entries()
}

// Lets Undo and Back return to the present question, once it has become the next.
fn keep_way_back(next: Question) {
  if next == @question { return }
  sharing.step_in_address(@question, next)
  @undoable = (@question, next)
}

fn ask_example(example: Question) {
  keep_way_back(example)
  start_over(example)
}

// A suggestion changes one thing, so what's typed in the other fields is kept.
fn ask_suggestion(suggested: Question) {
  keep_way_back(suggested)
  @question = suggested
}

// Undo is only on offer until the next change, which it would otherwise take away too.
task offer_undo {
  restart on @question

  (before, after) = @undoable else return
  if after != @question {
    @undoable = none
  } else if await toasts.show_with_button("The question has changed.", "Undo") {
    start_over(before)
  }
}

task report_broken_link {
  if sharing.has_broken_link() {
    toasts.show(
      "That link couldn't be read, so the page opened on an example.",
      kind: :warning,
      duration: 0s,
    )
  }
}

// Browsers limit how often an address may change, so this waits for a slider to come to rest.
task keep_address {
  restart on @question

  await sleep(200ms)
  if @question != question_to_open() { sharing.put_in_address(@question) }
}

task follow_back_and_forward {
  restart on router.url

  if router.arrival == :back_forward { start_over(question_to_open()) }

  // Either may also lead to the same address, which doesn't restart this task.
  loop {
    await Window.wait_for(["popstate"])
    start_over(@question)
  }
}

view Page() {
  <Masthead question={@question} on.ask={ask_example(value)}/>
  <div class="desk">
    <div class="asking">
      <Questions question={edit @question}/>
      <Ticker answer={if @obstacle is none { @answer } else { none }}/>
    </div>
    <main id="advice">
      if @obstacle is some(why) {
        <section>
          <div class="empty" role="status"><Icon name={icons.satellite_dish}/><p>{why}</p></div>
        </section>
      } else {
        <Summary answer={@answer}>
          <Sharing question={@question}/>
        </Summary>
        <Season advice={@advice}/>
        <Orders answer={@answer}/>
        <WhatIf answer={@answer} on.ask={ask_suggestion(value)}/>
      }
      <Gallery need={@question.need}/>
      <Fleet advice={@advice} left_out={edit @question.left_out}/>
      <Assumptions/>
    </main>
  </div>
  <toasts.ToastList/>
  <tooltips.Tooltips/>
}
