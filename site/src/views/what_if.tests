import test_tabs { css, open_tab, wait }
import ../steps { figures, open_january }

with test_tabs

test "only the changes that help are offered" {
  // Each of these makes the free pictures enough. Color doesn't matter, and no period is a long
  // shot.
  tab = open_january()
  expect tab.texts(css("#what-if button")) == [
    "Look twice a month $0 $2,280 less 2 of 2 periods covered. No blind months.",
    "Settle for things 60 m across $0 $2,280 less 3 of 3 periods covered. No blind months.",
    "Accept a chance of 70% $0 $2,280 less 3 of 3 periods covered. No blind months.",
  ]
  tab.click(css("#what-if li:first-child button"))
  expect tab.is_visible("No small change would cost less or cover more months.")
}

test "each change gives the figures that it promised" {
  tab = open_tab("/")
  card = css("#what-if li:nth-child({each(1..=4)}) button")
  promised = tab.texts(card).join("")
  tab.click(card)
  expect promised.contains(" {figures(tab)[0]} ")
  expect promised.contains(" {figures(tab)[1]} periods covered")
}

test "a change can be undone" {
  tab = open_january()
  tab.click("Allow Sunbird")
  tab.click(css("#what-if li:last-child button"))
  expect figures(tab)[0] == "$2,280" and tab.is_checked("Allow Sunbird")
  tab.click("Undo")
  expect figures(tab)[0] == "$2,400" and not tab.is_checked("Allow Sunbird")
}

test "Undo is withdrawn once the question is changed again, so it can't take that change away" {
  tab = open_january()
  tab.click("Is the maize failing?")
  expect tab.is_visible("Undo")
  tab.click("90%")
  wait(1s)
  expect not tab.is_visible("Undo")
}

test "picking an example twice still lets you go back to your own question" {
  tab = open_january()
  tab.double_click("Is the maize failing?")
  tab.click("Undo")
  expect figures(tab) == ["$2,280", "3 of 3", "None"]
}

test "a subject that's many times larger isn't offered as a small change" {
  // Where color matters, the next satellite to help with a 30 m plot would need 750 m.
  tab = open_tab("/")
  expect tab.count(css("#what-if li")) == 4 and not tab.has_text(css("#what-if"), "Settle for")
}

test "a dearer change is offered if it lights up blind months" {
  tab = open_tab("/")
  tab.click("Where that's out of reach, buy the best chance")
  expect figures(tab) == ["$33,640", "22 of 48", "June to October"]
  expect tab.texts(css("#what-if button")).has(
    "Do without color, so that radar counts $64,200 $30,560 more 48 of 48 periods covered. No blind months."
  )
}

test "your own question can be had back after browsing the examples" {
  tab = open_january()
  tab.click("Is the maize failing?")
  tab.click("Who is clearing the forest?")
  wait(1m)
  tab.back()
  expect tab.attribute("Is the maize failing?", "aria-pressed") == "true"
  tab.back()
  expect figures(tab) == ["$2,280", "3 of 3", "None"]
}
