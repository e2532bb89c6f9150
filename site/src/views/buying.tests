import test_tabs { css, open_tab }
import ./helpers { start_with }

with test_tabs

test "the example's shopping list" {
  tab = open_tab("/")
  tab.click("Shopping")
  expect tab.texts(css("#buying strong")) == [
    "Exterior pine plywood, 5/8 in (16 mm), 48 × 96 in",
    "2×4 timber, 72 in long",
    "Angle brackets",
    "Wall anchors",
    "Wood screws",
    "Large washers",
  ]
  expect tab.texts(css(".needed")) == ["5", "2", "4", "124", "18", "142"]
  expect tab.texts(css(".to-buy")) == ["5", "2", "4", "137", "20", "157"]
}

test "the list is copied as a message" {
  tab = open_tab("/")
  start_with(tab, "36", "48")
  tab.click("Shopping")
  tab.click("Copy the list")
  expect tab.copied()
    == "Storm shutters\n1 × Exterior pine plywood, 5/8 in (16 mm), 48 × 96 in\n20 × Wall anchors\n20 × Large washers"
}
