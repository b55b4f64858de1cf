import test_tabs { css, open_tab, role }
import ./rules/link
import ./rules/samples { hard_need_for_no_limit }
import ./steps {
  figures, headline, open_january, open_taxed_town, open_town, pick_suggestion, rows, sums,
}

with test_tabs

test "the page opens on an example, already answered" {
  tab = open_tab("/")
  expect tab.attribute("Is the maize failing?", "aria-pressed") == "true"
  expect tab.texts(css(".requirement")) == [
    "You need color pictures with pixels of 10 m or finer, about every 5 days, over 50 × 50 km (Ashanti forest), from March to October.",
  ]
  expect tab.texts(css("#blind dd")) == ["August", "At risk: June, July, September and October"]
}

test "the README's example runs as it's shown" {
  tab = open_tab(
    "/?q=usd12000.tax18.house.any.month.kigali.20.20.feb-may-aug-nov.80.none.long_shots"
  )
  expect rows(tab, "#orders") == ["Bateleur Savanna Optics | 1 | 14 | 14 | $700 | $9,800"]
  expect sums(tab) == ["Before tax $9,800", "Tax at 18% $1,764", "Total $11,564"]
  expect figures(tab) == ["$11,564", "3 of 4", "November"]
  pick_suggestion(tab, "Raise the budget to $20,532")
  expect figures(tab) == ["$20,532", "4 of 4", "None"]
}

test "a small order is charged at the supplier's minimum" {
  // Ibis gives 79.75% in the first two periods, so two passes have to be bought. The smallest
  // minimum is Sunbird's, of 6 scenes at $380.
  tab = open_january()
  expect headline(tab) == "Buy from Sunbird, and add the free pictures from Ibis."
  expect figures(tab) == ["$2,280", "3 of 3", "None"]
  expect tab.is_visible("13 passes in all")
  expect tab.attribute("Is the maize failing?", "aria-pressed") == "false"
}

test "asking for less confidence makes the free pictures enough" {
  tab = open_january()
  tab.click("70%")
  expect headline(tab) == "Buy nothing, and use the free pictures from Ibis."
  expect figures(tab) == ["$0", "3 of 3", "None"]
}

test "one more kilometer can take a whole scene more" {
  // Sunbird's scenes are 60 km square. Two passes of 2 × 1 scenes are within its minimum, but two
  // of 2 × 2 cost $3,040. Weaver's two passes of 3 × 3 are within its own minimum of 20 at $120.
  tab = open_january()
  tab.type("Width in km", "61")
  tab.type("Length in km", "60")
  expect figures(tab)[0] == "$2,280"
  tab.type("Length in km", "61")
  expect figures(tab)[0] == "$2,400"
  expect headline(tab) == "Buy from Weaver, and add the free pictures from Ibis."
}

test "a free source stops counting once the subject is too small for it" {
  // Without Ibis, each period takes two of Sunbird's passes, for 88%.
  tab = open_january()
  tab.type("Size of the subject", "5")
  expect tab.is_visible("15 m across, like a water hole")
  expect headline(tab) == "Buy pictures from Sunbird."
  expect figures(tab) == ["$2,280", "3 of 3", "None"]
}

test "a satellite that passes as often as asked is enough in February too" {
  // Ibis is free and passes every 5 days, and 65% of February's days are clear in the Nile Delta.
  free = open_tab("/?q=plot.color.five_days.nile_delta.100.100.feb.60.none.long_shots")
  expect headline(free) == "Buy nothing, and use the free pictures from Ibis."

  // Only Kestrel can show a car. It passes every 3 days, and 85% of days are clear in Gezira.
  sharp = open_tab("/?q=car.any.three_days.gezira.10.10.feb.80.none.long_shots")
  expect sharp.texts(css("#blind dd")) == ["None"]
  expect sharp.texts(css(".weakest")) == ["85%"]
}

test "radar is bought for a cloudy season, unless color matters" {
  tab = open_tab("/")
  expect not headline(tab).contains("Nightjar")
  tab.click("Its color matters, as for a crop's health")
  expect headline(tab).contains("Nightjar")
  expect figures(tab)[1..] == ["48 of 48", "None"]
}

test "a question with no answer says what to change" {
  tab = open_tab("/")
  tab.type("Size of the subject", "0")
  expect tab.has_text(css(".empty"), "No satellite is sharp enough: this takes pixels of 33 cm")
  tab.click("All year")
  tab.click("No months")
  expect tab.is_visible("Choose at least one month in which it matters.")
  expect figures(tab) == []
  tab.click("Is there grass for the herds?")
  expect figures(tab) == ["$0", "18 of 18", "None"]
}

test "a side that isn't from 1 to 1000 km leaves the advice as it was" {
  tab = open_tab("/")
  before = figures(tab)
  tab.type("Width in km", each("", "0", "-5", "1001", "2.5", "wide"))
  expect figures(tab) == before
}

test "a side that's left invalid is put back, with a notice of what's allowed" {
  tab = open_tab("/")
  (side, text) = each(("Width in km", "1500"), ("Width in km", "0"), ("Length in km", "2.5"))
  tab.type(side, text)
  tab.focus("Place")
  expect tab.value(side) == "50"
  expect tab.has_text(role(:alert), "{side}: Use a whole number from 1 to 1000.")
  expect tab.is_visible("Whole numbers, 1 to 1000")
}

test "a side that's left blank is put back, with no notice" {
  tab = open_town()
  tab.type("Width in km", "")
  tab.press("tab")
  expect tab.value("Width in km") == "20" and figures(tab)[0] == "$17,400"
  expect tab.texts(role(:alert)).join("") == ""
}

test "a side that's mended is taken, with no notice" {
  tab = open_tab("/")
  tab.type("Width in km", "1500")
  tab.press("backspace")
  tab.focus("Place")
  expect tab.has_text(css(".requirement"), "over 150 × 50 km")
  expect not tab.screen().contains("Use a whole number")
}

test "pressing All year twice leaves the whole year chosen" {
  tab = open_tab("/")
  tab.double_click("All year")
  expect tab.count(css(".months [aria-pressed=true]")) == 12
  expect tab.has_text(css(".requirement"), "(Ashanti forest), all year.")
}

test "on a phone, nothing overflows and the gist stays beside the questions" {
  tab = open_tab("/")
  tab.resize(360, 740)
  tab.click("3 days")
  tab.click("All year")
  expect not tab.overflows_horizontally(css("html"))
  expect tab.texts(css(".ticker p")) == ["{figures(tab)[0]} {figures(tab)[1]} periods covered"]
  tab.click("No months")
  expect tab.is_visible("This can't be answered yet.")
}

test "the gist on a phone includes the tax" {
  tab = open_taxed_town()
  tab.resize(360, 740)
  expect tab.texts(css(".ticker p")) == ["$20,532 4 of 4 periods covered"]
  expect not tab.overflows_horizontally(css("html"))
}

test "no run of clicks and typing makes the page panic" {
  set_time_limit(120s)
  open_tab("/").run_random_steps(60)
}

test "a need that's hard with no limit is answered" {
  // rules/answer.tests checks its cost against the plain model.
  tab = open_tab("/?q={link.write(Question { need: hard_need_for_no_limit() })}")
  expect figures(tab)[1] == "119 of 119"
  tab.click("80%")
  expect figures(tab) == ["$22,080", "119 of 119", "None"]
}
