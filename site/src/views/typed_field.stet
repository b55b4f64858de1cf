// A field for a number in the question, such as the budget. What's typed there is an *entry*.
//
// - An entry is *taken* at Enter, on leaving the field, or after a pause in typing. If a click is
//   under way, that waits until the click has landed.
// - It's *kept* in its field through any other change to the question. So is one that was refused,
//   with its note, and the last good number stays in force.
// - It's *replaced* when something else changes its number, as a suggested budget does, and by
//   `replace_entries`, which app.stet calls for an example, Undo, Back and Forward.
//
// Waiting for a click takes listeners on the whole page, which can cancel a click on any of its
// buttons. They're at the end of this file, with what they rely on.
import browser
import ../rules/question { Question }

// The fields watch this count, since entries can be replaced while the question stays the same.
var times_replaced = 0

// Has every field show the question's number, in place of anything that was typed there.
pub fn replace_entries() { @times_replaced += 1 }

// `enter` gives the question that an entry would make, or none if it's refused. `shown` is the
// number that the question has now, as it would be typed.
pub view TypedField(
  edit question: Question,
  enter: fn(Question, Str) -> Question?,
  shown: Str,
  label: Str,
  placeholder: Str,
  hint_id: Literal,
  hint: Str,
  refusal: Str,
) {
  var typed: Text = shown
  var is_refused = false
  var has_focus = false

  // Taking an entry can move whatever is being pressed, and the click would miss it. So this waits
  // until the click has landed, and is in time to be counted by it.
  action take_entry() {
    restart if running

    await until not @is_click_under_way
    entered = enter(@question, @typed)
    @is_refused = entered is none
    if entered is some(next) and next != @question { @question = next }
  }

  // This waits for a pause, or "12.50" would be taken for 12 on its way to being refused.
  task take_after_a_pause {
    restart on @typed

    await sleep(600ms)
    take_entry()
  }

  // An entry that means the same as the number is left as it was written, as "18%" is.
  task replace_entry {
    restart on shown, @times_replaced

    if @is_refused or enter(@question, @typed) != @question {
      @typed = shown
      @is_refused = false
    }
  }

  // The browser only keeps the caret in view.
  task keep_refusal_in_view {
    restart on @typed, @is_refused

    if @is_refused and @has_focus {
      await next_draw()
      Window.scroll_into_view("{hint_id}-field")
    }
  }

  // on.change wouldn't do, since it misses an entry that's typed back to what was last entered.
  <div id="{hint_id}-field" class="typed-field">
    <label>
      {label}
      <input
        inputmode="numeric"
        autocomplete="off"
        placeholder={placeholder}
        aria-describedby={hint_id}
        aria-invalid={@is_refused}
        value={edit @typed}
        on.keydown.enter={take_entry()}
        on.focus={@has_focus = true}
        on.blur={
          @has_focus = false
          take_entry()
        }
      />
    </label>
    <small id={hint_id} role="status" class.refused={@is_refused}>
      if @is_refused { {refusal} } else { {hint} }
    </small>
  </div>
}

// It's true from a press until its click has found its target, just before that acts on it. A
// browser reports a finger's tap as the mouse's, too.
var is_click_under_way = false

// A click goes to the window, then to the document, and only then to its target, which the browser
// has already chosen. Each listener is an event of its own to Stet, which resumes what's waiting
// and redraws the page before the next. So a click has three steps:
//
// 1. The window's listener lets the waiting entry be taken, and the page is redrawn with it.
// 2. The document's listener cancels the click if that has withdrawn its button.
// 3. The target's own handler runs, and sees the new question.
//
// That's why these are two listeners. In a single one, the check would come before the redrawing.
// The tests of clicks in typed_field.tests fail if Stet stops redrawing between them.
task follow_clicks {
  window.on_mousedown(event => @is_click_under_way = begins_click(event), capture: true)
  window.on_click(_ => @is_click_under_way = false, capture: true)
  document.on_click(event => cancel_if_withdrawn(event), capture: true)
}

// A select opens its list at the press, and the page may never hear the release.
fn begins_click(event: MouseEvent) -> Bool {
  event.button == 0 and event.target?.as<HTMLSelectElement>() is none
}

// A button that has just been removed or disabled would still get the click. A removed suggestion
// would then ask its old question, and a disabled download would give an empty order.
fn cancel_if_withdrawn(click: Event) {
  button = click.target?.as<Element>()?.closest("button") else return
  if not button.is_connected or button.matches(":disabled") { click.stop_propagation() }
}

// A press can end with no click, and a drag or a menu can even take the release away from the page.
task end_press_with_no_click {
  run while @is_click_under_way

  await Window.wait_for(["mouseup", "dragend", "contextmenu", "keydown"])

  // Any click comes before this is over.
  await sleep(1ms)
  @is_click_under_way = false
}
