// Steps that the page's tests share.
import test_tabs { BrowserTab, css, open_tab }

// A question that's small enough to work out by hand: a 30 m subject in 10 × 10 km of the Atlas
// foothills, every 10 days in January. There 55% of days are clear, infrared sees on 66%, and every
// satellite passes on the 1st. Ibis is free, and passes on the 1st, 6th, 11th and so on.
pub fn open_january() -> BrowserTab {
  tab = open_tab("/")
  tab.click("Its color matters, as for a crop's health")
  tab.click("10 days")
  tab.type("Place", "Atlas foothills")
  tab.type("Width in km", "10")
  tab.type("Length in km", "10")
  tab.click("No months")
  tab.click("January")
  tab
}

pub fn open_town() -> BrowserTab {
  tab = open_tab("/")
  tab.click("How fast is the town growing?")
  tab
}

pub const town_link = "house.any.month.kigali.20.20.feb-may-aug-nov.80.none.long_shots"

// The town example, with 18% of tax.
pub fn open_taxed_town() -> BrowserTab { open_tab("/?q=tax18.{town_link}") }

pub fn set_budget(tab: BrowserTab, text: Str) {
  tab.type("Budget in dollars", text)
  tab.press("enter")
}

pub fn set_rate(tab: BrowserTab, text: Str) {
  tab.type("Tax in percent", text)
  tab.press("enter")
}

pub fn pick_suggestion(tab: BrowserTab, title: Str) {
  tab.click(css("#what-if button", showing: title))
}

// The cost, the periods that are covered and the blind months.
pub fn figures(tab: BrowserTab) -> List<Text> { tab.texts(css(".figure")) }

// The lines under the table of orders.
pub fn sums(tab: BrowserTab) -> List<Text> { tab.texts(css(".sums p")) }

pub fn headline(tab: BrowserTab) -> Text { tab.texts(css(".headline")).join("") }

// The rows of the table in this section, each with bars between its cells.
pub fn rows(tab: BrowserTab, section: Str) -> List<Text> {
  columns = tab.count(css("{section} thead th"))
  tab.texts(css("{section} tbody tr > *")).chunks(columns).list().map(cells => cells.join(" | "))
}
