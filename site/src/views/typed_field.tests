import test_tabs { BrowserTab, css, open_tab, wait }
import ../steps { figures, open_town, pick_suggestion, set_budget, set_rate }

with test_tabs

const budget = "Budget in dollars"
const tax = "Tax in percent"

fn notes(tab: BrowserTab) -> List<Text> { tab.texts(css(".refused")) }

fn entries(tab: BrowserTab) -> List<Text> { [tab.value(budget), tab.value(tax)] }

test "a refused budget stays, with its note, when a rate is typed after it" {
  tab = open_town()
  tab.type(budget, "12 000")
  tab.press("tab")
  tab.type(tax, "18")
  wait(5s)
  expect figures(tab)[0] == "$20,532" and entries(tab) == ["12 000", "18"]
  expect notes(tab)
    == ["Use whole dollars from 0 to 999,999,999, or leave it blank. There's still no limit."]

  tab.type(budget, "12000")
  wait(1s)
  expect figures(tab)[..2] == ["$11,564", "3 of 4"] and notes(tab) == []
}

test "a refused rate stays, with its note, when the confidence is changed" {
  tab = open_town()
  tab.type(tax, "7.5")
  tab.click("90%")
  wait(5s)
  expect figures(tab)[0] == "$22,200" and entries(tab) == ["", "7.5"]
  expect notes(tab) == ["Use a whole number from 0 to 50, or leave it blank. The rate is still 0%."]

  tab.type(tax, "18")
  wait(1s)
  expect figures(tab)[0] == "$26,196" and notes(tab) == []
}

test "refused entries outlast a suggestion that sets neither, but not an example" {
  tab = open_town()
  set_budget(tab, "lots")
  set_rate(tab, "vat")
  pick_suggestion(tab, "Accept a chance of 70%")
  wait(5s)
  expect figures(tab)[0] == "$13,300" and entries(tab) == ["lots", "vat"] and notes(tab).size == 2

  tab.click("Where has the river flooded?")
  wait(1s)
  expect figures(tab)[0] == "$154,000" and entries(tab) == ["", ""] and notes(tab) == []
}

test "a suggested budget replaces a refused one" {
  tab = open_town()
  set_budget(tab, "12000")
  expect figures(tab)[0] == "$11,900"
  set_budget(tab, "lots")
  expect notes(tab).size == 1
  pick_suggestion(tab, "Raise the budget to $17,400")
  wait(1s)
  expect figures(tab)[0] == "$17,400" and entries(tab) == ["17,400", ""] and notes(tab) == []
}

test "an example replaces refused entries, even if it's the one that's open" {
  tab = open_town()
  set_budget(tab, "lots")
  set_rate(tab, "vat")
  tab.click("How fast is the town growing?")
  wait(1s)
  expect figures(tab)[0] == "$17,400" and entries(tab) == ["", ""] and notes(tab) == []
}

test "Back replaces a refused entry, even if it leads to the same question" {
  tab = open_town()
  pick_suggestion(tab, "Accept a chance of 70%")
  tab.click("80%")
  wait(1s)
  set_rate(tab, "vat")
  tab.back()
  wait(1s)
  expect figures(tab)[0] == "$17,400" and entries(tab) == ["", ""] and notes(tab) == []
}
