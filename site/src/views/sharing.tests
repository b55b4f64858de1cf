import test_tabs { css, open_tab, wait }
import ../steps { copy_link, figures, open_january, suggestions }

with test_tabs

const warning = "That link couldn't be read, so the page opened on an example."

test "a copied link opens the same question in another browser" {
  tab = open_january()
  tab.click("Allow Sunbird")
  query = copy_link(tab)
  expect tab.is_visible("The link is copied.")
  expect (tab.copied() else "").starts_with("http")

  other = open_tab("/?{query}", browser: "colleague")
  expect figures(other) == ["$2,400", "3 of 3", "None"]
  expect not other.is_checked("Allow Sunbird")
}

test "a reload keeps the question" {
  tab = open_january()
  wait(1s)
  tab.reload()
  expect figures(tab) == ["$2,280", "3 of 3", "None"]
}

test "a damaged link is reported, and not answered as if it were whole" {
  expect not open_tab("/").is_visible(warning)
  tab = open_tab("/?q=plot.color.five")
  expect tab.is_visible(warning)
  expect tab.attribute("Is the maize failing?", "aria-pressed") == "true"
}

test "the warning about a damaged link doesn't call your own question an example" {
  tab = open_tab("/?q=plot.color.five")
  tab.click("90%")
  wait(1m)
  expect tab.texts(css("[data-kind=warning]")).all(text => not text.contains("this is an example"))
  expect tab.has_text(css("[data-kind=warning]"), "That link couldn't be read")
}

test "a link that a mail program breaks at a hyphen doesn't bring back an unticked satellite" {
  tab = open_january()
  tab.click("Allow Weaver")
  tab.click("Allow Sunbird")
  query = copy_link(tab)

  other = open_tab("/?{query.cut_last('-').0}", browser: "colleague")
  expect other.has_text(css("body"), "That link couldn't be read")
}

test "an older link, which ends with the unticked satellites, opens and is copied in today's order" {
  town = "house.any.month.kigali.20.20.feb-may-aug-nov.80"
  tab = open_tab("/?q={town}.long_shots.kestrel-fish_owl")
  expect not tab.is_visible(warning)
  expect tab.has_text(css(".requirement"), "You've left out Kestrel and Fish Owl.")
  expect figures(tab)[..2] == ["$15,400", "3 of 4"]
  expect (suggestions(tab).last() else "").starts_with("Allow every satellite $17,400 $2,000 more ")
  expect copy_link(tab) == "q={town}.kestrel-fish_owl.long_shots"
}

test "a link in the older order is reported if it has a budget, as none ever did" {
  tab = open_tab("/?q=usd12000.house.any.month.kigali.20.20.feb-may-aug-nov.80.long_shots.none")
  expect tab.is_visible(warning)
  expect tab.attribute("Is the maize failing?", "aria-pressed") == "true"
  expect figures(tab)[0] == "$83,580"
}
