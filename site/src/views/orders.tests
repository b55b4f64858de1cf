import test_tabs { css, open_tab, wait }
import ../rules/examples { Example }
import ../rules/link
import ../steps {
  budget_label, download_order, downloaded_lines, figures, headline, line_costs, open_january,
  open_taxed_town, open_town, order_lines, rows, set_budget, suggestion_titles, sums, tax_label,
  town_link,
}

with test_tabs

fn lines_for(lines: [Text], satellite: Str) -> List<Text> {
  lines.filter(line => line.contains(",{satellite},"))
}

fn column(lines: [Text], index: Int) -> List<Text> {
  lines.map(line => Text(line.split(',').list()[index]))
}

test "the order lists each supplier's bill, dearest first, and they add up" {
  // Weaver's scenes are 25 km square, so 50 × 50 km takes four.
  tab = open_tab("/")
  expect rows(tab, "#orders") == [
    "Weaver Flock Labs | 4 | 110 | 440 | $120 | $52,800",
    "Sunbird Harmattan Space | 1 | 81 | 81 | $380 | $30,780",
    "Ibis Open Earth Program | 1 | 49 | 49 | Free | $0",
  ]
  expect tab.texts(css(".total")) == ["Total $83,580"]
}

test "the bills are shown before tax, and the tax is added below them" {
  untaxed = open_town()
  expect sums(untaxed) == ["Total $17,400"]
  tab = open_taxed_town()
  expect rows(tab, "#orders") == [
    "Bateleur Savanna Optics | 1 | 14 | 14 | $700 | $9,800",
    "Fish Owl Atlantic Radar | 4 | 1 | 4 | $1,900 | $7,600",
  ]
  expect rows(tab, "#fleet") == rows(untaxed, "#fleet")
  expect sums(tab) == ["Before tax $17,400", "Tax at 18% $3,132", "Total $20,532"]
}

test "scenes that are paid for only to reach the minimum are pointed out" {
  tab = open_january()
  expect rows(tab, "#orders")[0]
    == "Sunbird Harmattan Space | 1 | 6 | 6 the minimum | $380 | $2,280"
  tab.type("Width in km", "61")
  tab.type("Length in km", "70")
  expect rows(tab, "#orders")[0]
    == "Weaver Flock Labs | 9 | 2 | 20 the minimum, 2 unused | $120 | $2,400"
}

test "the sketch shows the area on whole scenes" {
  tab = open_january()
  tab.type("Length in km", "70")
  expect tab.attribute(css(".tiling.infrared"), "viewBox") == "0 0 120 60"
  expect tab.attribute(css(".tiling.infrared .area"), "x") == "25"
  expect tab.attribute(css(".tiling.infrared .area"), "width") == "70"
  expect tab.attribute(css(".tiling.infrared path"), "d")
    == "M0 0V60M60 0V60M120 0V60M0 0H120M0 60H120"
}

test "the download has a line for each pass that's ordered" {
  tab = open_january()
  tab.type("Width in km", "111")
  tab.click("January")
  tab.click("February")
  tab.click("Month")
  file = download_order(tab)
  expect file.name == "passes-to-order.csv"
  expect file.body[..4] == [0xef, 0xbb, 0xbf, 'S']
  expect file.text().lines()[0]
    == "Supplier,Satellite,Month,Day,Scenes,Cost in dollars,Place,Width in km,Length in km,Note"
  expect order_lines(file) == [5, 10, 15, 20, 25].map(
    day => "Open Earth Program,Ibis,February,{day},2,0,Atlas foothills,111,10,"
  )
}

test "the download has each supplier's billed passes, and follows the question" {
  tab = open_tab("/")
  lines = downloaded_lines(tab)
  expect lines.size == 240
  expect ["Weaver", "Sunbird", "Ibis"].map(name => lines_for(lines, name).size) == [110, 81, 49]

  tab.click("Allow Weaver")
  second = download_order(tab)
  expect not second.text().contains("Weaver")
  expect tab.is_visible("{order_lines(second).size} passes in all")
}

test "the download bills the unused part of a minimum, after the supplier's dates" {
  // Six passes of three scenes leave two of Weaver's 20.
  tab = open_tab("/?q=road.any.month.gezira.25.75.jan.80.none.long_shots")
  expect tab.texts(css(".total")) == ["Total $2,400"]
  lines = downloaded_lines(tab)
  passes = List.filled_by(31, i => "Flock Labs,Weaver,January,{i + 1},3,360,Gezira plain,25,75,")
  expect lines.size == 7 and lines[..6] == passes.filter(pass => lines.has(pass))
  expect lines[0] == passes[0] and lines[5] == passes[30]
  expect lines[6] == "Flock Labs,Weaver,,,2,240,Gezira plain,25,75,Unused part of the minimum order"
}

test "the download ends with the tax, so that its costs add up to the total" {
  untaxed = downloaded_lines(open_town())
  lines = downloaded_lines(open_tab("/?q=tax18.{town_link}", browser: "colleague"))
  expect lines == untaxed + [",,,,,3132,Rwandan hills,20,20,Tax at 18%"]
  expect line_costs(lines).sum() == 20532
}

test "a budget can pay exactly for a minimum and its tax, and a dollar less orders nothing" {
  tab = open_tab("/?q=usd2568.tax7.road.any.month.ashanti.25.75.jan-aug.80.none.no_long_shots")
  expect figures(tab) == ["$2,568", "1 of 2", "August"]
  expect downloaded_lines(tab) == [
    "Flock Labs,Weaver,January,1,3,360,Ashanti forest,25,75,",
    "Flock Labs,Weaver,January,16,3,360,Ashanti forest,25,75,",
    "Flock Labs,Weaver,January,31,3,360,Ashanti forest,25,75,",
    "Flock Labs,Weaver,August,1,3,360,Ashanti forest,25,75,",
    "Flock Labs,Weaver,August,16,3,360,Ashanti forest,25,75,",
    "Flock Labs,Weaver,August,31,3,360,Ashanti forest,25,75,",
    "Flock Labs,Weaver,,,2,240,Ashanti forest,25,75,Unused part of the minimum order",
    ",,,,,168,Ashanti forest,25,75,Tax at 7%",
  ]

  set_budget(tab, "2567")
  expect headline(tab) == "Order nothing: the budget covers no period."
  expect suggestion_titles(tab).has("Raise the budget to $2,568")
}

test "one click downloads the order, with what has just been typed counted in it" {
  (field, entry, total) = each((tax_label, "18", 20532), (budget_label, "12000", 11900))
  tab = open_town()
  tab.type(field, entry)
  tab.hover("Download the order")
  tab.pointer_down()
  wait(100ms)
  tab.pointer_up()

  [file] = tab.downloads() else panic("one file should be downloaded")
  lines = order_lines(file)
  expect (lines.last() == ",,,,,3132,Rwandan hills,20,20,Tax at 18%") == (entry == "18")
  expect line_costs(lines).sum() == total
}

test "a free order has $0 of tax, and its download has no line for that" {
  grazing = Example.grazing.question()
  tab = open_tab("/?q=tax18.{link.write(grazing)}")
  expect sums(tab) == ["Before tax $0", "Tax at 18% $0", "Total $0"]
  expect downloaded_lines(tab)
    == downloaded_lines(open_tab("/?q={link.write(grazing)}", browser: "colleague"))
}

test "a season that crosses New Year is ordered from its first month, and charted from January" {
  tab = open_tab("/?q=plot.color.ten_days.zambia.50.50.jan-feb-mar-apr-nov-dec.80.none.long_shots")
  lines = downloaded_lines(tab)
  ibis = lines_for(lines, "Ibis")
  expect ibis.size == 36
  expect ibis[0] == "Open Earth Program,Ibis,November,2,1,0,Zambian maize belt,50,50,"
  expect ibis[11].contains(",December,27,") and ibis[12].contains(",January,1,")
  expect ibis[35].contains(",April,26,")
  expect column(lines, 9).all(note => note == "")
  expect line_costs(lines).sum() == 16840
  expect tab.texts(css(".column"))[0].contains("Jan")
}

test "the months apart from the run across New Year follow it" {
  tab = open_tab("/?q=plot.color.ten_days.zambia.50.50.jan-jun-jul-dec.80.none.long_shots")
  expect tab.texts(css(".total")) == ["Total $8,100"]
  var months = column(lines_for(downloaded_lines(tab), "Ibis"), 2)
  months.dedup()
  expect months == ["December", "January", "June", "July"]
}

test "a season with December but not January is ordered from the start of the year" {
  tab = open_tab("/")
  tab.click("Is there grass for the herds?")
  expect downloaded_lines(tab)[0] == "Open Earth Program,Ibis,March,2,12,0,Shebelle Valley,300,400,"
}

test "a season of every month is ordered from January" {
  tab = open_tab("/")
  tab.click("Who is clearing the forest?")
  expect column(lines_for(downloaded_lines(tab), "Ibis"), 2)[0] == "January"
}
