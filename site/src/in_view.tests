// What's being used has to be in the window, and clear of the bar with the total.
import test_tabs { BrowserTab, css, open_blank_tab, wait }
import ./steps { town_link }

with test_tabs

const tax = "Tax in percent"

data Screen { tab: BrowserTab, height: Int }

fn open_town_at(width: Int, height: Int) -> Screen {
  tab = open_blank_tab()
  tab.resize(width, height)
  tab.visit("/?q={town_link}")
  Screen { tab, height }
}

// Scrolling stops at whole pixels, so an edge may be out by less than one.
fn Screen.shows(self, target: Str) -> Bool {
  box = @tab.bounding_box(target)
  bar = css(".ticker")
  bottom = if @tab.is_visible(bar) { @tab.bounding_box(bar).y } else { F64(@height) }
  box.y > -1.0 and box.y + box.height < min(bottom, F64(@height)) + 1.0
}

test "the tax and its refusal aren't hidden by the bar" {
  screen = open_town_at(1024, 768)
  tab = screen.tab
  while not tab.is_focused(tax) { tab.press("tab") }
  expect screen.shows(tax)
  for key in ["7", ".", "5"] { tab.press(key) }
  wait(1s)
  expect screen.shows(tax) and screen.shows(css("#tax-limits.refused"))
}
