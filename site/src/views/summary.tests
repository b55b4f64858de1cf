import test_tabs { BrowserTab, css, open_tab }
import ../steps {
  downloaded_lines, figures, headline, line_costs, open_january, open_taxed_town, open_town, rows,
  set_budget,
}

with test_tabs

fn budget_note(tab: BrowserTab) -> Text { tab.texts(css(".budget")).join("") }

test "a short budget says so, with what's unspent and what more money could cover" {
  tab = open_town()
  expect budget_note(tab) == ""
  tab.click("Where that's out of reach, buy the best chance")
  set_budget(tab, "12000")
  expect headline(tab) == "Buy pictures from Bateleur."
  expect figures(tab) == ["$9,800", "3 of 4", "November"]
  expect budget_note(tab)
    == "Your budget of $12,000 is short, and $2,200 is unspent. More money could cover the 1 period that's left."
  expect tab.texts(css(".weakest")) == ["83%", "82%", "90%", "0%"]
  expect rows(tab, "#orders") == ["Bateleur Savanna Optics | 1 | 14 | 14 | $700 | $9,800"]
}

test "the chart, the trial weather and the download follow a short budget's mix" {
  tab = open_town()
  set_budget(tab, "12000")
  expect budget_note(tab).starts_with("Your budget of $12,000 is short, and $100 is unspent.")
  expect tab.texts(css(".weakest")) == ["83%", "82%", "90%", "38%"]
  expect line_costs(downloaded_lines(tab)) == List.filled(17, 700)

  tab.click("Try a year of weather")
  set_budget(tab, "0")
  expect tab.texts(css("#year-result"))
    == ["You'd have seen 0 of 4 periods. An average year gives about 0."]
}

test "periods that no money could cover are counted apart" {
  tab = open_tab("/")
  set_budget(tab, "30000")
  expect figures(tab)[1] == "20 of 48"
  expect budget_note(tab).ends_with(
    "Of the 28 uncovered periods, more money could cover 2, and no money could cover 26."
  )
}

test "a budget can be short of a long shot alone" {
  // Eight passes of Bateleur leave November at 72%, and that's all there are.
  tab = open_town()
  tab.click("Allow Kestrel")
  tab.click("Allow Fish Owl")
  set_budget(tab, "12000")
  expect budget_note(tab).ends_with("No money could cover the 1 period that's left.")
}

test "a budget that's enough says so, even if some periods are out of reach" {
  tab = open_tab("/")
  set_budget(tab, "83580")
  expect budget_note(tab) == "Your budget of $83,580 is enough, and $0 is unspent."
  set_budget(tab, "100000")
  expect budget_note(tab) == "Your budget of $100,000 is enough, and $16,420 is unspent."
}

test "the cost for the season is the total, and says what rate it includes" {
  expect open_town().texts(css("#cost dd")) == ["$17,400", "15 passes in all"]
  expect open_taxed_town().texts(css("#cost dd"))
    == ["$20,532", "Includes tax at 18%", "15 passes in all"]
}

test "a budget has to pay the tax, and what's unspent is what the total leaves" {
  tab = open_taxed_town()
  set_budget(tab, "20532")
  expect budget_note(tab) == "Your budget of $20,532 is enough, and $0 is unspent."

  // This would pay the bills alone. With their tax, it pays for 22 of Bateleur's passes at $826.
  set_budget(tab, "20000")
  expect figures(tab)[..2] == ["$18,172", "3 of 4"]
  expect budget_note(tab).starts_with("Your budget of $20,000 is short, and $1,828 is unspent.")
}

test "the headline says when the budget covers no period" {
  tab = open_town()
  set_budget(tab, "2799")
  expect headline(tab) == "Order nothing: the budget covers no period."
  expect figures(tab)[..2] == ["$0", "0 of 4"]

  // Ibis alone covers just the last period of January at 80%, and none at 95%.
  free = open_january()
  free.click("95%")
  set_budget(free, "0")
  expect headline(free)
    == "The budget covers no period. Buy nothing, and use the free pictures from Ibis."
}

test "the headline says when no mix covers a period, and doesn't blame a budget for that" {
  // Only Kestrel can show a car, and one pass in three days sees on 5% of August's.
  tab = open_tab("/?q=car.any.three_days.ashanti.10.10.aug.80.none.long_shots")
  set_budget(tab, each("", "5000", "999999"))
  expect headline(tab)
    == "No period is covered, as no mix can reach your confidence. Buy pictures from Kestrel."
  set_budget(tab, "100")
  expect headline(tab) == "Order nothing: no mix can reach your confidence in any period."
}
