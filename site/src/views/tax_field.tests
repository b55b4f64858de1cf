import test_tabs { BrowserTab, css, open_tab, wait }
import ../steps {
  budget_label, copy_link, download_order, figures, open_taxed_town, open_town, pick_suggestion,
  set_budget, set_rate, sums, tax_label, town_link,
}

with test_tabs

const at_18: List<Text> = ["Before tax $17,400", "Tax at 18% $3,132", "Total $20,532"]

fn hint(tab: BrowserTab) -> Text { tab.texts(css("#tax-limits")).join("") }

test "the form ends with the rate, which may have a percent sign" {
  tab = open_town()
  expect tab.texts(css(".step:last-child label")) == [tax_label] and tab.value(tax_label) == ""
  set_rate(tab, each("18", "18%"))
  expect sums(tab) == at_18 and figures(tab)[0] == "$20,532"
  set_rate(tab, "50")
  expect figures(tab)[0] == "$26,100"
}

test "a rate that's refused says what's allowed, and keeps the last good rate" {
  // Two of these begin with a good rate.
  tab = open_town()
  set_rate(tab, each("18", "18%"))
  is_entered = each(true, false)
  for text in ["-1", "7.5", "51", "vat"] {
    tab.type(tax_label, text)
    if is_entered { tab.press("enter") } else { wait(1s) }
    expect hint(tab) == "Use a whole number from 0 to 50, or leave it blank. The rate is still 18%."
    expect tab.value(tax_label) == text and tab.attribute(tax_label, "aria-invalid") == "true"
    expect sums(tab) == at_18
  }

  set_rate(tab, "18")
  expect hint(tab) == "It's added to the bills, and counts toward any budget."
}

test "a pause takes the rate so far, which stays in force once the rest is refused" {
  tab = open_town()
  tab.type(tax_label, "7")
  wait(1s)
  for key in [".", "5"] { tab.press(key) }
  wait(1s)
  expect tab.value(tax_label) == "7.5" and hint(tab).ends_with("The rate is still 7%.")
  expect figures(tab)[0] == "$18,618"
}

test "a rate that's typed back after a pause is taken at once, by Enter or on leaving" {
  tab = open_town()
  set_rate(tab, "18")
  tab.type(tax_label, "50")
  wait(1s)
  tab.type(tax_label, "18")
  if each(true, false) { tab.press("enter") } else { tab.focus("Place") }
  expect sums(tab) == at_18
}

test "0 and a blank each give no tax, and the link that there always was" {
  tab = open_taxed_town()
  set_rate(tab, each("0", ""))
  expect sums(tab) == ["Total $17,400"] and figures(tab)[0] == "$17,400"
  expect copy_link(tab) == "q={town_link}"
  expect not download_order(tab).text().contains("Tax")
}

test "a link opens with the same rate, an example clears it, and going back restores it" {
  first = open_town()
  set_rate(first, "18%")
  tab = open_tab("/?{copy_link(first)}", browser: "colleague")
  expect tab.value(tax_label) == "18" and sums(tab) == at_18

  tab.click("Where has the river flooded?")
  wait(1s)
  expect tab.value(tax_label) == "" and sums(tab) == ["Total $154,000"]
  if each(true, false) { tab.back() } else { tab.click("Undo") }
  wait(1s)
  expect tab.value(tax_label) == "18" and sums(tab) == at_18
}

test "picking a suggestion leaves the rate in the field" {
  tab = open_town()
  set_rate(tab, "18")
  pick_suggestion(tab, "Settle for things 10 m across")
  wait(1s)
  expect tab.value(tax_label) == "18" and figures(tab)[0] == "$3,399"
}

test "a budget and a rate that are typed with no pause between them are both taken" {
  tab = open_town()
  var entries = [(budget_label, "12000"), (tax_label, "18")]
  if each(true, false) { entries.reverse() }
  for (label, text) in entries { tab.type(label, text) }
  wait(1s)
  expect tab.value(budget_label) == "12000" and tab.value(tax_label) == "18"
  expect sums(tab) == ["Before tax $9,800", "Tax at 18% $1,764", "Total $11,564"]
  expect copy_link(tab) == "q=usd12000.tax18.{town_link}"
}

test "a budget that was enough can be short once there's a tax" {
  tab = open_town()
  set_budget(tab, "17400")
  set_rate(tab, "1")
  expect figures(tab)[..2] == ["$15,554", "3 of 4"]
  expect tab.has_text(css(".budget"), "Your budget of $17,400 is short, and $1,846 is unspent.")
}
