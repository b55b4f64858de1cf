import test_tabs { BrowserTab, css, open_tab }
import ./steps { figures, open_january, open_taxed_town, open_town, rows, set_budget, sums }
import ./views/sharing { Printer }

data FakePrinter {}

FakePrinter is Printer {
  fn print(self) {}
}

// This has the largest bills, the most periods and every month.
const widest = "/?q=plot.any.three_days.atlas.1000.1000.jan-feb-mar-apr-may-jun-jul-aug-sep-oct-nov-dec.95.none.long_shots"

// The width of A4 inside margins of 15 mm. US Letter is wider.
const paper_width = 680

fn put_on_paper(tab: BrowserTab) {
  tab.resize(paper_width, 1000)
  tab.set_printing(true)
}

test "Print asks for one printout" with test_tabs, Printer = FakePrinter {} {
  tab = open_tab("/")
  expect Printer.print.calls.size == 0
  tab.click("Print")
  expect Printer.print.calls.size == 1
}

test "a printout has the question, the advice and what it assumes" with test_tabs {
  tab = open_january()
  tab.click("Allow Kestrel")
  put_on_paper(tab)
  expect tab.texts(css(".requirement")) == [
    "You need pictures with pixels of 10 m or finer, about every 10 days, over 10 × 10 km (Atlas foothills), during January. You've left out Kestrel.",
  ]
  expect figures(tab) == ["$2,280", "3 of 3", "None"]
  expect rows(tab, "#orders") == [
    "Sunbird Harmattan Space | 1 | 6 | 6 the minimum | $380 | $2,280",
    "Ibis Open Earth Program | 1 | 7 | 7 | Free | $0",
  ]
  expect tab.texts(css(".total")) == ["Total $2,280"]
  expect tab.texts(css(".verdict")) == ["Covered"]
  expect rows(tab, "#fleet").size == 9
  expect tab.is_visible("The satellites, suppliers, prices and cloud figures are all invented.")
}

test "a printout has the budget, and what it leaves uncovered" with test_tabs {
  tab = open_town()
  set_budget(tab, "12000")
  on_screen = tab.texts(css(".budget"))
  put_on_paper(tab)
  expect on_screen.size == 1 and tab.texts(css(".budget")) == on_screen
}

test "a printout has the sum before tax, the tax with its rate, and the total" with test_tabs {
  tab = open_taxed_town()
  put_on_paper(tab)
  expect sums(tab) == ["Before tax $17,400", "Tax at 18% $3,132", "Total $20,532"]
  expect figures(tab)[0] == "$20,532" and tab.is_visible("Includes tax at 18%")
}

test "a printout begins with a title, and says there that the figures are invented" with test_tabs {
  tab = open_tab("/")
  caveat = "Every satellite, price and cloud figure in this advice is invented."
  expect not tab.is_visible(caveat)
  put_on_paper(tab)
  expect tab.texts(css("h1, .masthead p, .requirement"))[..3]
    == ["Imagery adviser", "Which pictures from space?", caveat]
  expect tab.bounding_box(css(".caveat")).y < tab.bounding_box(css(".requirement")).y
}

test "a printout leaves out the form, the examples and the buttons, until it's done"
    with test_tabs {
  tab = open_tab("/")
  controls = [
    "Width in km",
    "Is the maize failing?",
    "Print",
    "Copy link",
    "Download the order",
    "Try a year of weather",
  ]
  put_on_paper(tab)
  expect controls.filter(control => tab.is_visible(control)) == []
  tab.set_printing(false)
  expect controls.all(control => tab.is_visible(control))
}

test "nothing runs off the paper, or would have to be scrolled to" with test_tabs {
  tab = open_tab(each("/", widest, widest.replace("q=", "q=tax50.")))
  tab.click("Try a year of weather")
  put_on_paper(tab)
  expect not tab.overflows_horizontally(css("html, .scroller, .figure"))
  expect tab.bounding_boxes(css("td, .column"))
    .all(box => 0.0 <= box.x and box.x + box.width <= F64(paper_width) + 0.5)
}
