import test_tabs { BrowserTab, css, open_tab }
import ../steps {
  budget_label, figures, open_january, open_taxed_town, open_town, pick_suggestion, set_budget,
  suggestion_titles, suggestions, sums,
}

with test_tabs

test "only the changes that help are offered" {
  // Each of these makes the free pictures enough. Color doesn't matter, and no period is a long
  // shot.
  tab = open_january()
  expect suggestions(tab) == [
    "Look twice a month $0 $2,280 less 2 of 2 periods covered. No blind months.",
    "Settle for things 60 m across $0 $2,280 less 3 of 3 periods covered. No blind months.",
    "Accept a chance of 70% $0 $2,280 less 3 of 3 periods covered. No blind months.",
  ]
  pick_suggestion(tab, "Look twice a month")
  expect tab.texts(css("#what-if p")) == [
    "None of the changes that were tried would cost less or cover more months. A smaller area and fewer months weren't tried.",
  ]
}

test "with nothing to suggest, the page doesn't rule out changes that it never tried" {
  // Kestrel's scenes are 12 km square, so one kilometer less halves the bill.
  tab = open_tab("/?q=car.any.month.sahara.13.13.jan-feb-mar.60.none.long_shots")
  expect figures(tab)[0] == "$10,800" and suggestions(tab).size == 0
  expect tab.has_text(css("#what-if"), "A smaller area and fewer months weren't tried.")
  tab.type("Width in km", "12")
  expect figures(tab)[0] == "$5,400"
}

test "each change gives the figures that it promised" {
  tab = open_tab("/")
  card = each(0..4)
  promised = suggestions(tab)[card]
  pick_suggestion(tab, suggestion_titles(tab)[card])
  expect promised.contains(" {figures(tab)[0]} ")
  expect promised.contains(" {figures(tab)[1]} periods covered")
}

test "suggestions keep the rate, and their costs and differences include the tax" {
  tab = open_taxed_town()
  expect suggestions(tab) == [
    "Settle for things 10 m across $3,399 $17,133 less 4 of 4 periods covered. No blind months.",
    "Accept a chance of 70% $15,694 $4,838 less 4 of 4 periods covered. No blind months.",
  ]
  pick_suggestion(tab, "Settle for things 10 m across")
  expect sums(tab) == ["Before tax $2,880", "Tax at 18% $519", "Total $3,399"]
}

test "a subject that's many times larger isn't offered as a small change" {
  // Where color matters, the next satellite to help with a 30 m plot would need 750 m.
  tab = open_tab("/")
  expect suggestions(tab).size == 4 and not tab.has_text(css("#what-if"), "Settle for")
}

test "a dearer change is offered if it lights up blind months" {
  tab = open_tab("/")
  tab.click("Where that's out of reach, buy the best chance")
  expect figures(tab) == ["$33,640", "22 of 48", "June to October"]
  expect suggestions(tab).has(
    "Do without color, so that radar counts $64,200 $30,560 more 48 of 48 periods covered. No blind months."
  )
}

// The cards that change the budget.
fn money_cards(tab: BrowserTab) -> List<Text> {
  suggestions(tab).filter(card => card.contains("budget") or card.contains("limit"))
}

test "a short budget is offered the least that covers more, and no limit" {
  tab = open_town()
  expect money_cards(tab) == []
  set_budget(tab, "2799")
  expect money_cards(tab) == [
    "Raise the budget to $2,800 $2,800 $2,800 more 1 of 4 periods covered. Likely blind: February, May and November.",
    "Spend with no limit $17,400 $17,400 more 4 of 4 periods covered. No blind months.",
  ]
  pick_suggestion(tab, "Raise the budget")
  expect tab.value(budget_label) == "2,800" and figures(tab)[..2] == ["$2,800", "1 of 4"]
  pick_suggestion(tab, "no limit")
  expect tab.value(budget_label) == "" and figures(tab)[..2] == ["$17,400", "4 of 4"]
}

test "the budget that's offered pays the tax too" {
  tab = open_taxed_town()
  set_budget(tab, "2800")
  expect money_cards(tab) == [
    "Raise the budget to $3,304 $3,304 $3,304 more 1 of 4 periods covered. Likely blind: February, May and November.",
    "Spend with no limit $20,532 $20,532 more 4 of 4 periods covered. No blind months.",
  ]
  pick_suggestion(tab, "Raise the budget")
  expect tab.value(budget_label) == "3,304" and figures(tab)[..2] == ["$3,304", "1 of 4"]
}

test "a larger budget that buys the same as no limit is offered once" {
  tab = open_town()
  tab.click("Where that's out of reach, buy the best chance")
  set_budget(tab, "12000")
  expect money_cards(tab) == [
    "Raise the budget to $17,400, which buys the same as no limit $17,400 $7,600 more 4 of 4 periods covered. No blind months.",
  ]
  set_budget(tab, "17400")
  expect money_cards(tab) == []
}

test "the flood's next period takes a second radar" {
  tab = open_tab(
    "/?q=usd39999.flooded_field.any.three_days.benue.20.50.aug-sep-oct.90.none.no_long_shots"
  )
  expect figures(tab)[..2] == ["$21,000", "23 of 30"]
  expect money_cards(tab)[0]
    .starts_with("Raise the budget to $40,000 $40,000 $19,000 more 24 of 30")
}

test "no larger budget is offered once it has covered all that money can" {
  tab = open_tab("/")
  set_budget(tab, "30000")
  expect money_cards(tab)[0].starts_with("Raise the budget to $31,340 $31,340 ")
  expect money_cards(tab)[0].contains(" 21 of 48 ")
  set_budget(tab, "50000")
  [only] = money_cards(tab) else panic("just no limit should be offered")
  expect only.starts_with("Spend with no limit $83,580 ") and only.contains(" 22 of 48 ")
}

test "a change whose whole answer would fit is offered, and keeps the budget" {
  // Giving up the long shots covers no more months, and blinds more. It costs $33,640.
  give_up = "Give up on periods that can't reach 80%"
  tab = open_tab("/")
  set_budget(tab, "33639")
  expect not suggestion_titles(tab).has(give_up)
  set_budget(tab, "33640")
  pick_suggestion(tab, give_up)
  expect tab.texts(css(".budget")) == ["Your budget of $33,640 is enough, and $0 is unspent."]
}

test "a larger budget can cover one more period, and leave months blind that weren't" {
  tab = open_tab("/")
  tab.click("Where has the river flooded?")
  set_budget(tab, "96000")
  expect figures(tab) == ["$82,680", "26 of 30", "None"]
  expect suggestion_titles(tab).has("Raise the budget to $97,000")
  pick_suggestion(tab, "Raise the budget to $97,000")
  expect figures(tab) == ["$97,000", "27 of 30", "September and October"]
}
