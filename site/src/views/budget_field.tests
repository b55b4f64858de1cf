import test_tabs { BrowserTab, css, open_tab, wait }
import ../steps { budget_label, copy_link, download_order, figures, open_town, set_budget }

with test_tabs

const whole_answer: List<Text> = ["$17,400", "4 of 4", "None"]
const for_12000: List<Text> = ["$11,900", "3 of 4", "November"]

fn hint(tab: BrowserTab) -> Text { tab.texts(css("#budget-limits")).join("") }

test "a budget may have commas or a dollar sign, and a blank one is no limit" {
  tab = open_town()
  expect tab.value(budget_label) == "" and figures(tab) == whole_answer
  set_budget(tab, each("$12,000", "12,000", "12000"))
  expect figures(tab) == for_12000
  set_budget(tab, "")
  expect figures(tab) == whole_answer
}

test "a budget that's refused says what's allowed, and keeps the last good budget" {
  // None of these is sent by Enter, and two of them begin with a good budget.
  tab = open_town()
  tab.type(budget_label, "$12,000")
  wait(1s)
  for text in ["-5", "12.50", "lots", "1000000000"] {
    tab.type(budget_label, text)
    wait(1s)
    expect hint(tab)
      == "Use whole dollars from 0 to 999,999,999, or leave it blank. The budget is still $12,000."
    expect tab.value(budget_label) == text and tab.attribute(budget_label, "aria-invalid") == "true"
    expect figures(tab) == for_12000
  }

  set_budget(tab, "12000")
  expect hint(tab) == "For the whole season. Leave it blank for no limit."
}

test "a refused entry is put back once an example is picked" {
  tab = open_town()
  set_budget(tab, "lots")
  expect hint(tab).ends_with("There's still no limit.") and figures(tab) == whole_answer
  tab.click("Is the maize failing?")
  expect tab.value(budget_label) == "" and hint(tab).starts_with("For the whole season.")
}

test "a link opens with the same budget and dates" {
  tab = open_town()
  set_budget(tab, "12000")
  other = open_tab("/?{copy_link(tab)}", browser: "colleague")
  expect other.value(budget_label) == "12,000" and figures(other) == for_12000
  expect download_order(other).text() == download_order(tab).text()
}

test "a link that's cut short is reported, and not taken for another budget or none" {
  link = "/?q=usd12000.house.any.month.kigali.20.20.feb-may-aug-nov.80.none.long_shots"
  expect figures(open_tab(link)) == for_12000
  tab = open_tab(link[..each(9, 12, link.size - 11, link.size - 1)], browser: "colleague")
  expect tab.has_text(css("body"), "That link couldn't be read")
  expect not tab.has_text(css(".requirement"), "Rwandan hills")
}

test "picking an example clears the budget, and going back restores it" {
  tab = open_town()
  set_budget(tab, "12000")
  tab.click(each("How fast is the town growing?", "Where has the river flooded?"))
  wait(1s)
  expect tab.value(budget_label) == "" and ["$17,400", "$154,000"].has(figures(tab)[0])
  if each(true, false) { tab.back() } else { tab.click("Undo") }
  wait(1s)
  expect tab.value(budget_label) == "12,000" and figures(tab) == for_12000
}
