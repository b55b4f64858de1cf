// Whether a click is under way. A browser reports a finger's tap as the mouse's, too.
import browser

pub var is_pressed = false

task follow_presses {
  window.on_mousedown(event => @is_pressed = begins_click(event), capture: true)

  // A drag or a menu can take the release away from the page.
  loop {
    await Window.wait_for(["mouseup", "dragend", "contextmenu", "keydown"])
    @is_pressed = false
  }
}

// A select opens its list at the press, and the page may never hear the release.
fn begins_click(event: MouseEvent) -> Bool {
  event.button == 0 and event.target?.as<HTMLSelectElement>() is none
}
