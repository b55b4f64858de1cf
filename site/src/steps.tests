// Steps that the page's tests share.
import test_tabs { BrowserTab, TestFile, css, open_tab }

pub const budget_label = "Budget in dollars"
pub const tax_label = "Tax in percent"

// A question that's small enough to work out by hand: a 30 m subject in 10 × 10 km of the Atlas
// foothills, every 10 days in January. There 55% of days are clear, infrared sees on 66%, and every
// satellite passes on the 1st. Ibis is free, and passes on the 1st, 6th, 11th and so on.
pub fn open_january() -> BrowserTab {
  tab = open_tab("/")
  tab.click("Its color matters, as for a crop's health")
  tab.click("10 days")
  tab.type("Place", "Atlas foothills")
  tab.type("Width in km", "10")
  tab.type("Length in km", "10")
  tab.click("No months")
  tab.click("January")
  tab
}

pub fn open_town() -> BrowserTab {
  tab = open_tab("/")
  tab.click("How fast is the town growing?")
  tab
}

pub const town_link = "house.any.month.kigali.20.20.feb-may-aug-nov.80.none.long_shots"

// The town example, with 18% of tax.
pub fn open_taxed_town() -> BrowserTab { open_tab("/?q=tax18.{town_link}") }

pub fn set_budget(tab: BrowserTab, text: Str) {
  tab.type(budget_label, text)
  tab.press("enter")
}

pub fn set_rate(tab: BrowserTab, text: Str) {
  tab.type(tax_label, text)
  tab.press("enter")
}

// The target for the suggestion that has these words.
pub fn suggestion(title: Str) -> Text { css("#what-if button", showing: title) }

pub fn pick_suggestion(tab: BrowserTab, title: Str) { tab.click(suggestion(title)) }

// Each suggestion's title and figures, cheapest first.
pub fn suggestions(tab: BrowserTab) -> List<Text> { tab.texts(css("#what-if button")) }

pub fn suggestion_titles(tab: BrowserTab) -> List<Text> { tab.texts(css("#what-if button b")) }

// What follows the "?" of the link that was last copied, or "" if none has been.
pub fn copied_query(tab: BrowserTab) -> Text { (tab.copied() else "").cut('?').1 else "" }

// Returns the link's query.
pub fn copy_link(tab: BrowserTab) -> Text {
  tab.click("Copy link")
  copied_query(tab)
}

pub fn download_order(tab: BrowserTab) -> TestFile {
  earlier = tab.downloads().size
  tab.click("Download the order")
  [file] = tab.downloads()[earlier..] else panic("one file should be downloaded")
  file
}

// A download's lines, after its heading.
pub fn order_lines(file: TestFile) -> List<Text> {
  file.text().lines()[1..].map(line => Text(line))
}

pub fn downloaded_lines(tab: BrowserTab) -> List<Text> { order_lines(download_order(tab)) }

// The column of dollars in a download's lines.
pub fn line_costs(lines: [Text]) -> List<Int> {
  lines.map(line => line.split(',').list()[5].to_int() else panic("a cost is a number"))
}

// The cost, the periods that are covered and the blind months.
pub fn figures(tab: BrowserTab) -> List<Text> { tab.texts(css(".figure")) }

// The lines under the table of orders.
pub fn sums(tab: BrowserTab) -> List<Text> { tab.texts(css(".sums p")) }

pub fn headline(tab: BrowserTab) -> Text { tab.texts(css(".headline")).join("") }

// The rows of the table in this section, each with bars between its cells.
pub fn rows(tab: BrowserTab, section: Str) -> List<Text> {
  columns = tab.count(css("{section} thead th"))
  tab.texts(css("{section} tbody tr > *")).chunks(columns).list().map(cells => cells.join(" | "))
}
