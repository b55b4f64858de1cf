// Whether a click is under way. A browser reports a finger's tap as the mouse's, too.
import browser

// It's true from a press until its click has found its target, just before that acts on it.
pub var is_pressed = false

task follow_clicks {
  window.on_mousedown(event => @is_pressed = begins_click(event), capture: true)
  window.on_click(_ => @is_pressed = false, capture: true)
  document.on_click(event => drop_if_withdrawn(event), capture: true)
}

// Whatever waited for the click has been drawn by now, and may have removed or disabled its button.
// That would still get the click, and a removed suggestion would ask its old question.
fn drop_if_withdrawn(click: Event) {
  button = click.target?.as<Element>()?.closest("button") else return
  if not button.is_connected or button.matches(":disabled") { click.stop_propagation() }
}

// A drag or a menu can even take the release away from the page.
task end_press_with_no_click {
  run while @is_pressed

  await Window.wait_for(["mouseup", "dragend", "contextmenu", "keydown"])

  // Any click comes before this is over.
  await sleep(1ms)
  @is_pressed = false
}

// A select opens its list at the press, and the page may never hear the release.
fn begins_click(event: MouseEvent) -> Bool {
  event.button == 0 and event.target?.as<HTMLSelectElement>() is none
}
