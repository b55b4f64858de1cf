import test_tabs { css, open_tab }
import ../steps { figures, open_january }

with test_tabs

test "a period is seen just when the sky is clear on one of its passes" {
  tab = open_january()
  tab.click("70%")
  tab.click("Try a year of weather")
  for _ in 0..12 {
    // Ibis is the whole mix, and passes on these dates.
    seen = [[1, 6].list(), [11, 16].list(), [21, 26, 31].list()].map(
      dates => dates.any(date => tab.count(css("td:nth-of-type({date}) .sky-clear")) == 1)
    )
    expect tab.texts(css(".outcomes td")).map(outcome => outcome == "Seen") == seen
    expect tab.count(css(".bar.missed")) == seen.count(is_seen => not is_seen)
    expect tab.texts(css("#year-result")) == [
      "You'd have seen {seen.count(is_seen => is_seen)} of 3 periods. An average year gives about 3.",
    ]
    tab.click("Try another year")
  }
}

test "trying the weather changes no advice, and can be put away" {
  tab = open_tab("/")
  before = figures(tab)
  tab.click("Try a year of weather")
  expect tab.count(css(".bar.missed")) > 0 and figures(tab) == before
  tab.click("Hide the weather")
  expect tab.count(css(".bar.missed, .sky")) == 0
}
