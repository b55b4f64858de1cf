import test_tabs { css, open_tab }

with test_tabs

test "the gallery follows the subject, and says which pictures can't be used" {
  tab = open_tab("/")
  expect tab.texts(css("#gallery li:not(.usable)")) == [
    "Fish Owl 1 m, no color",
    "Nightjar 3 m, no color",
    "Hamerkop 20 m, too coarse",
    "Marabou 250 m, too coarse",
  ]
  tab.click("How fast is the town growing?")
  expect tab.is_visible("How a house looks from orbit")
  expect tab.texts(css("#gallery .usable")) == ["Kestrel 50 cm", "Fish Owl 1 m", "Bateleur 1.5 m"]
  expect tab.attribute(css("#gallery li:nth-child(2) svg"), "viewBox") == "0 0 25 25"
}
