// A field for a number in the question, which keeps its last good value while an entry is refused.
import ../rules/question { Question }
import ./mouse

var replacements = 0

// Has every field show the question's number, in place of anything that was typed there.
pub fn replace_entries() { @replacements += 1 }

// `enter` gives the question that an entry would make, or none if it's refused. `shown` is the
// number that the question has now, as it would be typed.
pub view TypedField(
  edit question: Question,
  enter: fn(Question, Str) -> Question?,
  shown: Str,
  label: Str,
  placeholder: Str,
  hint_id: Literal,
  hint: Str,
  refusal: Str,
) {
  var typed: Text = shown
  var is_refused = false
  var has_focus = false

  // Taking an entry can move whatever is being pressed, and the click would miss it. So this waits
  // until the click has landed, and is in time to be counted by it.
  action take_entry() {
    restart if running

    await until not mouse.is_pressed
    entered = enter(@question, @typed)
    @is_refused = entered is none
    if entered is some(next) and next != @question { @question = next }
  }

  // This waits for a pause, or "12.50" would be taken for 12 on its way to being refused.
  task follow_typing {
    restart on @typed

    await sleep(600ms)
    take_entry()
  }

  // An entry outlasts any change to the rest of the question.
  task follow_number {
    restart on shown, @replacements

    if @is_refused or enter(@question, @typed) != @question {
      @typed = shown
      @is_refused = false
    }
  }

  // The browser only keeps the caret in view.
  task keep_refusal_in_view {
    restart on @typed, @is_refused

    if @is_refused and @has_focus {
      await next_draw()
      Window.scroll_into_view("{hint_id}-field")
    }
  }

  // on.change wouldn't do, since it misses an entry that's typed back to what was last entered.
  <div id="{hint_id}-field" class="typed-field">
    <label>
      {label}
      <input
        inputmode="numeric"
        autocomplete="off"
        placeholder={placeholder}
        aria-describedby={hint_id}
        aria-invalid={@is_refused}
        value={edit @typed}
        on.keydown.enter={take_entry()}
        on.focus={@has_focus = true}
        on.blur={
          @has_focus = false
          take_entry()
        }
      />
    </label>
    <small id={hint_id} role="status" class.refused={@is_refused}>
      if @is_refused { {refusal} } else { {hint} }
    </small>
  </div>
}
