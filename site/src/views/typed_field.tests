import test_tabs { BrowserTab, css, open_tab, wait }
import ../rules/link
import ../steps {
  budget_label, copied_query, figures, open_town, pick_suggestion, set_budget, set_rate, suggestion,
  suggestion_titles, tax_label, town_link,
}

with test_tabs

fn notes(tab: BrowserTab) -> List<Text> { tab.texts(css(".refused")) }

fn entries(tab: BrowserTab) -> List<Text> { [tab.value(budget_label), tab.value(tax_label)] }

test "a refused budget stays, with its note, when a rate is typed after it" {
  tab = open_town()
  tab.type(budget_label, "12 000")
  tab.press("tab")
  tab.type(tax_label, "18")
  wait(5s)
  expect figures(tab)[0] == "$20,532" and entries(tab) == ["12 000", "18"]
  expect notes(tab)
    == ["Use whole dollars from 0 to 999,999,999, or leave it blank. There's still no limit."]

  tab.type(budget_label, "12000")
  wait(1s)
  expect figures(tab)[..2] == ["$11,564", "3 of 4"] and notes(tab) == []
}

test "a refused rate stays, with its note, when the confidence is changed" {
  tab = open_town()
  tab.type(tax_label, "7.5")
  tab.click("90%")
  wait(5s)
  expect figures(tab)[0] == "$22,200" and entries(tab) == ["", "7.5"]
  expect notes(tab) == ["Use a whole number from 0 to 50, or leave it blank. The rate is still 0%."]

  tab.type(tax_label, "18")
  wait(1s)
  expect figures(tab)[0] == "$26,196" and notes(tab) == []
}

test "refused entries outlast a suggestion that sets neither, but not an example" {
  tab = open_town()
  set_budget(tab, "lots")
  set_rate(tab, "vat")
  pick_suggestion(tab, "Accept a chance of 70%")
  wait(5s)
  expect figures(tab)[0] == "$13,300" and entries(tab) == ["lots", "vat"] and notes(tab).size == 2

  tab.click("Where has the river flooded?")
  wait(1s)
  expect figures(tab)[0] == "$154,000" and entries(tab) == ["", ""] and notes(tab) == []
}

test "a suggested budget replaces a refused one" {
  tab = open_town()
  set_budget(tab, "12000")
  expect figures(tab)[0] == "$11,900"
  set_budget(tab, "lots")
  expect notes(tab).size == 1
  pick_suggestion(tab, "Raise the budget to $17,400")
  wait(1s)
  expect figures(tab)[0] == "$17,400" and entries(tab) == ["17,400", ""] and notes(tab) == []
}

test "an example replaces refused entries, even if it's the one that's open" {
  tab = open_town()
  set_budget(tab, "lots")
  set_rate(tab, "vat")
  tab.click("How fast is the town growing?")
  wait(1s)
  expect figures(tab)[0] == "$17,400" and entries(tab) == ["", ""] and notes(tab) == []
}

test "Back replaces a refused entry, even if it leads to the same question" {
  tab = open_town()
  pick_suggestion(tab, "Accept a chance of 70%")
  tab.click("80%")
  wait(1s)
  set_rate(tab, "vat")
  tab.back()
  wait(1s)
  expect figures(tab)[0] == "$17,400" and entries(tab) == ["", ""] and notes(tab) == []
}

// `number` is what's in force while the field has this entry. A blank budget's is 0.
table Entry      | is_budget: Bool | typed: Str | is_refused: Bool | number: Int {
  short_budget   | true            | "$12000"   | false            | 12000
  blank_budget   | true            | ""         | false            | 0
  refused_budget | true            | "12 000"   | true             | 0
  rate           | false           | "18%"      | false            | 18
  blank_rate     | false           | ""         | false            | 0
  refused_rate   | false           | "7.5"      | true             | 0
}

type Move = pause | change_form | untick | suggestion | example | undo | back | forward

// Each move follows its entries at once, before any pause has taken them.
data Turn { entries: List<Entry> where it.size <= 2, move: Move }
type Turns = List<Turn> where it.size <= 4

// `entry` is the last that was typed in this field, or none if that has been replaced.
fn expect_field(tab: BrowserTab, label: Str, note: Str, entry: Entry?, in_force: Int) {
  is_refused = entry?.is_refused else false
  expect tab.count(css("{note}.refused")) == if is_refused { 1 } else { 0 }
  expect (tab.attribute(label, "aria-invalid") == "true") == is_refused
  if entry is some(last) {
    expect tab.value(label) == last.typed
    expect is_refused or in_force == last.number
  } else {
    expect tab.value(label) == if in_force == 0 { "" } else { in_force.with_commas() }
  }
}

// A number that's replaced by itself keeps the way that it was written, as "18%" does.
fn if_still_in_force(entry: Entry?, in_force: Int) -> Entry? {
  last = try entry
  if not last.is_refused and last.number == in_force { last } else { none }
}

test "what's typed is in force, or in its field with a note, until it's replaced" (turns: Turns) {
  set_time_limit(120s)
  tab = open_tab("/?q={town_link}")
  pick_suggestion(tab, "Accept a chance of 70%")
  var last_budget: Entry? = none
  var last_rate: Entry? = none

  // There are at least this many steps to go back, and forward.
  var behind = 1, ahead = 0
  for turn in turns {
    for entry in turn.entries {
      tab.type(if entry.is_budget { budget_label } else { tax_label }, entry.typed)
      if entry.is_budget { last_budget = entry } else { last_rate = entry }
    }

    var replaces_both = false
    match turn.move {
      :pause => {}
      :change_form => tab.click("January")
      :untick => tab.click("Allow Fish Owl")
      :suggestion => {
        tab.focus(css("#what-if"))
        if suggestion_titles(tab).last() is some(title) {
          pick_suggestion(tab, title)
          if title.starts_with("Raise the budget") or title == "Spend with no limit" {
            last_budget = none
          }

          (behind, ahead) = (behind + 1, 0)
        }
      }
      :example => {
        tab.click("How fast is the town growing?")
        (replaces_both, ahead) = (true, 0)
      }
      :undo => {
        tab.focus(css("#what-if"))
        if tab.is_visible("Undo") {
          tab.click("Undo")
          replaces_both = true
        }
      }
      :back => if behind > 0 {
        tab.back()
        (replaces_both, behind, ahead) = (true, behind - 1, ahead + 1)
      }
      :forward => if ahead > 0 {
        tab.forward()
        (replaces_both, behind, ahead) = (true, behind + 1, ahead - 1)
      }
    }

    wait(1s)
    asked = link.read(tab.address().cut('=').1 else "") else panic("the address has the question")
    if replaces_both {
      last_budget = if_still_in_force(last_budget, asked.budget else 0)
      last_rate = if_still_in_force(last_rate, asked.tax_rate)
    }

    expect_field(tab, budget_label, "#budget-limits", last_budget, asked.budget else 0)
    expect_field(tab, tax_label, "#tax-limits", last_rate, asked.tax_rate)
  }
}

type Press = quick | held_past_the_pause | tap

// Controls that act at the end of a press, from all over the page.
const controls: List<Text> = [
  "Download the order",
  "Copy link",
  "Try a year of weather",
  "Allow Fish Owl",
  "Where has the river flooded?",
  "90%",
  "January",
  "Where that's out of reach, buy the best chance",
]

fn outcome(tab: BrowserTab) -> List<Text> {
  wait(1s)
  [tab.address(), copied_query(tab)]
    + entries(tab)
    + tab.texts(css(".refused, .figure, .days h3, .draw button, #fleet tbody th"))
    + tab.downloads().map(file => file.text())
}

test "a click straight after typing does what it would after Enter" {
  set_time_limit(120s)
  (entry, press, width) = each(
    (Entry.short_budget, Press.tap, 360),
    (Entry.refused_budget, Press.quick, 1024),
    (Entry.rate, Press.held_past_the_pause, 1280),
  )
  control = each(
    controls + [
      css("[data-month=aug]"),
      css("#fleet label b", text: "Bateleur"),
      suggestion("Settle for things 10 m across"),
    ]
  )
  var outcomes = List<List<Text>>()
  for is_hasty in [false, true] {
    tab = open_tab("/?q=usd30000.tax5.{town_link}", browser: "hasty: {is_hasty}")
    tab.resize(width, 800)
    tab.type(if entry.is_budget { budget_label } else { tax_label }, entry.typed)
    if not is_hasty { tab.press("enter") }
    match press {
      :quick => tab.click(control)
      :tap => tab.tap(control)
      :held_past_the_pause => {
        tab.hover(control)
        tab.pointer_down()
        wait(1s)
        tab.pointer_up()
      }
    }

    outcomes.push(outcome(tab))
    tab.close()
  }

  expect outcomes[1] == outcomes[0]
}

test "a click picks a suggestion that the entry reorders, but not one that it withdraws" {
  // With this budget, doing without color becomes the dearest of the four.
  tab = open_tab("/")
  tab.type(budget_label, "36000")
  pick_suggestion(tab, "Do without color")
  wait(1s)
  expect not tab.is_checked("Its color matters, as for a crop's health")
  expect tab.address().starts_with("/?q=usd36000.") and entries(tab) == ["36000", ""]

  town = open_tab("/?q={town_link}", browser: "colleague")
  town.type(budget_label, "3000")
  pick_suggestion(town, "Accept a chance of 70%")
  wait(1s)
  expect town.address() == "/?q=usd3000.{town_link}" and entries(town) == ["3000", ""]
}

test "an entry is taken even if the press that left its field makes no click" {
  tab = open_town()
  tab.type(tax_label, "18")
  tab.hover("Download the order")
  tab.pointer_down()
  tab.hover("Print")
  tab.pointer_up()
  wait(100ms)
  expect figures(tab)[0] == "$20,532" and tab.downloads().is_empty()
}

test "a click downloads nothing if the entry leaves nothing to order" {
  tab = open_town()
  tab.type(budget_label, "0")
  tab.hover("Download the order")
  tab.pointer_down()
  tab.pointer_up()
  expect figures(tab)[0] == "$0" and tab.downloads().is_empty()
}

test "Undo straight after typing replaces a refused entry, and is withdrawn by a good one" {
  (typed, total, left) = each(("vat", "$83,580", ""), ("18", "$20,532", "18"))
  tab = open_town()
  tab.type(tax_label, typed)
  tab.click("Undo")
  wait(1s)
  expect figures(tab)[0] == total and entries(tab) == ["", left] and notes(tab) == []
}
