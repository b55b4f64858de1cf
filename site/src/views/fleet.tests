import test_tabs { css, open_tab }
import ../steps { budget_label, figures, headline, open_january, rows, tax_label }

with test_tabs

test "each satellite is compared for this question" {
  // Kestrel passes 4, 3 and 4 times in the three periods, for 95.9%, 90.9% and 95.9%. Hamerkop
  // passes in each and sees through cloud, but its pixels are too large to count.
  tab = open_january()
  table = rows(tab, "#fleet")
  expect table.size == 9
  expect table[0]
    == "Kestrel | Camera Clear sky only | 50 cm | Every 3 days | $900 min. order $4,500 | 94% | Not chosen"
  expect table[6] == "Ibis | Camera Clear sky only | 10 m | Every 5 days | Free | 83% | In the mix"
  expect table[7]
    == "Hamerkop | Radar Through any cloud | 20 m | Every 12 days | Free | — | Too coarse"
}

test "radar is ruled out where color matters, and a pass is priced for the whole area" {
  expect rows(open_tab("/"), "#fleet")[1]
    == "Fish Owl | Radar Through any cloud | 1 m | Every 2 days | $47,500 min. order $5,700 | — | Can't see color"
}

test "leaving a satellite out gives the next cheapest mix, until it's allowed again" {
  tab = open_january()
  tab.click("Allow Sunbird")
  expect headline(tab) == "Buy from Weaver, and add the free pictures from Ibis."
  expect figures(tab)[0] == "$2,400"
  expect rows(tab, "#fleet")[5].ends_with("| 97% | Left out")
  expect tab.has_text(css(".requirement"), "during January. You've left out Sunbird.")
  tab.click("Allow Sunbird")
  expect figures(tab)[0] == "$2,280"
}

test "leaving out the only satellite that would do is explained" {
  tab = open_january()
  tab.type("Size of the subject", "1")
  tab.click("Allow Kestrel")
  expect tab.has_text(css(".empty"), "Allow Kestrel again")
  tab.click("Allow Kestrel")
  expect headline(tab) == "Buy pictures from Kestrel."
}

test "an unticked satellite stays out of the order when another example is picked, even if it's free" {
  tab = open_tab("/")
  name = each("Weaver", "Ibis")
  expect tab.has_text(css("#orders"), name)
  tab.click("Allow {name}")
  expect not tab.has_text(css("#orders"), name)
  tab.click("Is there grass for the herds?")
  expect not tab.has_text(css("#orders"), name) and not tab.is_checked("Allow {name}")
}

test "an example replaces the budget, the rate and the long shots, but not what's unticked" {
  tab = open_tab(
    "/?q=usd12000.tax18.house.any.month.kigali.20.20.feb-may-aug-nov.80.sunbird.no_long_shots"
  )
  tab.click("Is the maize failing?")
  expect tab.value(budget_label) == "" and tab.value(tax_label) == ""
  expect tab.is_checked("Where that's out of reach, buy the best chance")
  expect not tab.is_checked("Allow Sunbird")
  expect figures(tab) == ["$93,600", "7 of 48", "July to September"]
}
