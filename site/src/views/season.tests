import test_tabs { BoundingBox, BrowserTab, css, open_tab }
import ../steps { figures, open_january }

with test_tabs

test "each bar and each day shows the chance that was worked out by hand" {
  tab = open_january()
  tab.click("70%")

  // Ibis alone passes twice, twice and three times: 1 − 0.45² and 1 − 0.45³.
  expect tab.texts(css(".period-chances td")) == ["79%", "79%", "90%"]
  expect tab.attribute(css(".bar:nth-child(3)"), "data-tip") == "21–31 Jan: 90%"
  expect tab.attribute(css(".bar:nth-child(3)"), "style") == "height: 90%;"
  expect tab.attribute(css(".aim"), "style") == "--height: 70;"
  expect tab.texts(css(".weakest")) == ["79%"]
  expect tab.texts(css(".day-chances td"))[..7] == ["55", "", "", "", "", "55", ""]
  expect tab.is_visible("January, when 45% of days are cloudy")
}

test "two satellites on the same day are drawn as one chance" {
  // At 60 m, Hamerkop's free radar counts too. It passes with Ibis on the 1st.
  tab = open_january()
  tab.type("Size of the subject", "7")
  expect tab.count(css(".mark.shared[data-date]")) == 1
  expect tab.attribute(css(".camera .shared"), "data-date") == "1"
  expect tab.count(css(".radar .counted")) == 3
  expect tab.texts(css(".day-chances td"))[0] == "100"
}

test "the weakest month is open until another is picked, and again if that one is dropped" {
  tab = open_tab("/")
  expect tab.texts(css(".verdict"))[2..6] == ["Covered", "At risk", "At risk", "Likely blind"]
  expect tab.is_visible("August, when 95% of days are cloudy")
  tab.click(css("[data-month=apr]"))
  expect tab.is_visible("April, when 75% of days are cloudy")
  tab.click("April")
  expect tab.is_visible("August, when 95% of days are cloudy")
}

test "a blind period has every pass ordered, and still falls short" {
  // In August, cameras see on 5% of days and infrared on 28%. From the 1st to the 5th Sunbird
  // passes once, for 1 − 0.72 × 0.95⁴, and in the next five days twice, for 1 − 0.72² × 0.95³.
  tab = open_tab("/")
  expect tab.texts(css(".period-chances td"))[..2] == ["41%", "55%"]
  expect tab.count(css(".period-chances .blind")) == tab.count(css("[data-month=aug] .bar.blind"))
}

test "the figure under each month is that of its weakest period" {
  // In these months, that's five days of cameras with one infrared pass among them. In June cameras
  // see on 15% of days and infrared on 36%, for 1 − 0.64 × 0.85⁴. October's first period does
  // better.
  tab = open_tab("/")
  expect tab.texts(css(".weakest"))[3..] == ["66%", "55%", "41%", "55%", "75%"]
  expect tab.attribute(css("[data-month=oct] .bar:first-child"), "data-tip") == "1–5 Oct: 81%"
}

// The dates that a satellite is ordered for, in the month that's open.
fn dates(tab: BrowserTab, satellite: Str) -> List<Int> {
  row = tab.texts(css(".passes th")).find_where(name => name.starts_with(satellite))
    else panic("this satellite should be in the mix")
  List
    .filled_by(31, i => i + 1)
    .filter(
      date => tab.count(css(".passes:nth-child({row + 1}) [data-date='{date}']:not(.skipped)")) == 1
    )
}

test "a pass isn't bought on a free picture's day, when another day costs the same" {
  // In March cameras see on 30% of days and infrared on 47%, for 1 − 0.7² × 0.53². With Sunbird on
  // the 2nd, it would be 1 − 0.7 × 0.53², or 80%.
  tab = open_tab("/?q=plot.color.ten_days.zambia.50.50.jan-feb-mar-apr-nov-dec.80.none.long_shots")
  expect figures(tab)[..2] == ["$16,840", "18 of 18"]
  tab.click(css("[data-month=mar]"))
  expect dates(tab, "Ibis").filter(date => date <= 10) == [2, 7]
  expect dates(tab, "Sunbird").filter(date => date <= 10) == [5, 8]
  expect tab.texts(css(".period-chances td"))[0] == "86%"
}

test "the road's passes are spread over each period, at the same price and chance" {
  // Three of Weaver's passes give 1 − 0.55³ in April and in May.
  tab = open_tab("/")
  tab.click("Is the new road being built?")
  expect figures(tab)[..2] == ["$46,560", "21 of 21"]
  tab.click(css("[data-month=apr]"))
  expect tab.texts(css(".period-chances td"))[0] == "83%"
  expect dates(tab, "Weaver").filter(date => date <= 10) is [1, 5 | 6, 10]
  tab.click(css("[data-month=may]"))
  expect dates(tab, "Weaver").filter(date => date >= 21) == [21, 26, 31]
  expect tab.is_visible(
    "Real cloud can linger for days, or hide just part of an area. So take a chance that rests on neighboring days as hopeful. Within each period, passes are spread out where that costs nothing."
  )
}

test "passes are spread only to days when their satellite is overhead" {
  // Bateleur comes every 4 days, and three of its passes give 1 − 0.45³.
  tab = open_tab("/")
  tab.click("How fast is the town growing?")
  expect figures(tab)[0] == "$17,400"
  tab.click(css("[data-month=aug]"))
  expect tab.texts(css(".period-chances td")) == ["90%"]
  expect dates(tab, "Bateleur") is [1, 13 | 17, 29]
}

fn is_inside(inner: BoundingBox, outer: BoundingBox) -> Bool {
  outer.x <= inner.x
    and inner.x + inner.width <= outer.x + outer.width
    and outer.y <= inner.y
    and inner.y + inner.height <= outer.y + outer.height
}

test "on a phone, the months' figures are apart, and the open month's bars are in its frame" {
  tab = open_tab("/")
  tab.click(each("Who is clearing the forest?", "Where has the river flooded?"))
  tab.resize(each(320, 360, 390), 740)
  boxes = tab.bounding_boxes(css(".weakest"))
  expect boxes.all(box => boxes.count(other => other.overlaps(box)) == 1)
  frame = tab.bounding_box(css("[role=tab][aria-selected=true]"))
  expect tab.bounding_boxes(css("[aria-selected=true] .bar")).all(bar => is_inside(bar, frame))
  expect not tab.overflows_horizontally(css("html"))
}

// The box, less the width of a frame's line all round.
fn within_frame(box: BoundingBox) -> BoundingBox {
  BoundingBox { x: box.x + 1.5, y: box.y + 1.5, width: box.width - 3.0, height: box.height - 3.0 }
}

test "at any width from 320 px, each month is large enough to read, and keeps to its own frame" {
  set_time_limit(120s)

  // One has 100% in every month. The other has the most bars, and the longest verdicts.
  need = each("flooded_field.any.month.ashanti.10.10", "plot.color.three_days.ashanti.50.50")
  tab = open_tab("/?q={need}.jan-feb-mar-apr-may-jun-jul-aug-sep-oct-nov-dec.80.none.long_shots")

  // Each layout is at its tightest just past a whole number of rems.
  for width in [320] + List.filled_by(28, i => 321 + 32 * i) {
    tab.resize(width, 800)
    frames = tab.bounding_boxes(css("[role=tab]")).map(frame => within_frame(frame))
    expect frames.size == 12
    expect frames.all(frame => frames.count(other => other.overlaps(frame)) == 1)
    for part in [".bars", ".name", ".weakest"] {
      boxes = tab.bounding_boxes(css(".column {part}"))
      expect boxes.size == 12
      for i, box in boxes { expect is_inside(box, frames[i]) }
    }

    expect not tab.overflows_horizontally(css("html, .column, .bars, .name, .weakest"))
    expect tab.bounding_boxes(css(".bar")).all(bar => bar.width >= 2.0)

    // That's a line of 12 px type.
    expect tab.bounding_boxes(css(".name, .weakest")).all(text => text.height >= 15.0)

    // The line for 80% crosses every month at that height.
    aims = tab.bounding_boxes(css(".aim, .second-aim")).map(aim => aim.y + aim.height / 2.0)
    for bars in tab.bounding_boxes(css(".bars")) {
      expect aims.any(aim => (aim - (bars.y + 0.2 * bars.height)).abs() < 1.0)
    }
  }
}
