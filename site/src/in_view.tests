// What's being used has to be in the window, and clear of the bar with the total.
import test_tabs { BrowserTab, css, open_blank_tab, wait }
import ./steps { budget_label, tax_label, town_link }

with test_tabs

data Screen { tab: BrowserTab, height: Int }

fn open_town_at(width: Int, height: Int) -> Screen {
  tab = open_blank_tab()
  tab.resize(width, height)
  tab.visit("/?q={town_link}")
  Screen { tab, height }
}

// Scrolling stops at whole pixels, so an edge may be out by less than one.
fn Screen.shows(self, target: Str) -> Bool {
  box = @tab.bounding_box(target)
  bar = css(".ticker")
  bottom = if @tab.is_visible(bar) { @tab.bounding_box(bar).y } else { F64(@height) }
  box.y > -1.0 and box.y + box.height < min(bottom, F64(@height)) + 1.0
}

test "the tax and its refusal aren't hidden by the bar" {
  screen = open_town_at(1024, 768)
  tab = screen.tab
  while not tab.is_focused(tax_label) { tab.press("tab") }
  expect screen.shows(tax_label)
  for key in ["7", ".", "5"] { tab.press(key) }
  wait(1s)
  expect screen.shows(tax_label) and screen.shows(css("#tax-limits.refused"))
}

// These have one, two and three columns of questions above the advice, and then one beside it.
const sizes: List<(Int, Int)> = [
  (320, 480),
  (360, 740),
  (390, 844),
  (700, 360),
  (800, 600),
  (1024, 768),
  (1093, 500),
  (1100, 650),
  (1280, 800),
]

// Presses the key until the target has the focus, and looks at each control on the way.
fn Screen.walk(self, key: Str, to: Str) {
  while not @tab.is_focused(to) {
    @tab.press(key)
    expect @shows(css(":focus"))
  }
}

test "each control that's tabbed to is in view, on the way down the form and back" {
  set_time_limit(120s)
  (width, height) = each(sizes)
  screen = open_town_at(width, height)
  screen.walk("tab", tax_label)
  screen.walk("shift+tab", "Is the maize failing?")
}

// Each field that can refuse an entry, with its note while it does.
const fields: List<(Text, Text)> = [
  ("Width in km", css(".sides:has(:invalid) small")),
  ("Length in km", css(".sides:has(:invalid) small")),
  (budget_label, css("#budget-limits.refused")),
  (tax_label, css("#tax-limits.refused")),
]

fn Screen.press_keys(self, keys: [Str]) {
  for key in keys { @tab.press(key) }
  wait(1s)
}

test "an entry and its whole refusal are in view while it's typed, and the field once it's mended" {
  set_time_limit(120s)
  (width, height) = each(sizes)
  screen = open_town_at(width, height)
  for (field, note) in fields {
    screen.walk("tab", field)
    screen.press_keys(["7", ".", "5"])
    expect screen.shows(field) and screen.shows(note)

    // The browser would bring back only the caret.
    screen.tab.scroll_by(field, 0.0, -2000.0)
    screen.press_keys(["5"])
    expect screen.shows(field) and screen.shows(note)

    screen.press_keys(["backspace", "backspace", "backspace"])
    expect screen.shows(field) and not screen.tab.is_visible(note)
  }
}

test "a refusal that appears on leaving a field doesn't hide the next, and shows on coming back" {
  set_time_limit(120s)
  (width, height) = each(sizes)
  screen = open_town_at(width, height)
  screen.walk("tab", budget_label)
  for key in ["l", "o", "t", "s"] { screen.tab.press(key) }
  screen.walk("tab", tax_label)
  screen.press_keys(["v", "a", "t"])
  screen.walk("shift+tab", "Is the maize failing?")
  for (field, note) in fields[2..] {
    screen.walk("tab", field)
    expect screen.shows(note)
  }
}
