import test_tabs { css, open_tab }

with test_tabs

test "a click on the map chooses the nearest place" {
  tab = open_tab("/")
  tab.click(css(".pin[data-tip^='Western Cape']"))
  expect tab.value("Place") == "cape"
  expect tab.attribute(css("#map .chosen"), "cy") == "33"
  expect tab.texts(css(".months small"))[0] == "20%"
}

test "a pin gives the cloud in the months that matter" {
  // From August to October, 10, 15 and 35 days in a hundred are cloudy there.
  tab = open_tab("/")
  tab.click("Where has the river flooded?")
  expect tab.attribute(css(".pin[data-tip^='Zambian']"), "data-tip")
    == "Zambian maize belt: 20% cloudy"
}
