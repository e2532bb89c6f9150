import test_tabs { css, open_tab }
import ./helpers { enter, shutters, start_with, totals }

with test_tabs

test "the first screen has the example house and its totals" {
  tab = open_tab("/")
  expect tab.texts(css(".wall text")) == ["A1", "A2", "B1", "B2", "B3", "C1", "C2", "D1a", "D1b"]

  // There are 2 × 18 fasteners on A, 3 × 14 on B, 2 × 10 on C, and 26 anchors and 18 screws on D.
  expect tab.texts(css(".stats dd")) == [
    "5",
    "302 lb to haul home",
    "9",
    "for 8 openings",
    "142",
    "124 into the wall",
    "45 lb",
    "D1a, 80 × 42 in",
  ]
}

test "the saving doesn't push a button out from under a click" {
  tab = open_tab("/")
  tab.resize(1280, 900)
  start_with(tab, "48", "48")
  enter(tab, "How many of A", "4")
  enter(tab, "Narrowest part", "24")
  before = tab.bounding_box(css(".stats")).height
  enter(tab, "Narrowest part", "12")
  expect tab.count(css(".saving")) == 1 and tab.bounding_box(css(".stats")).height == before
}

test "too little overlap stops the plan until that's mended, and the page says how much it takes" {
  tab = open_tab("/")
  advice = "The overlap has to be at least 1 in more than the edge distance, so 2 in or more."
  for overlap in ["1", "1 1/16", "1 15/16"] {
    enter(tab, "Overlap", overlap)
    expect tab.has_text(css(".alert"), advice) and totals(tab) == []
    expect tab.is_visible(advice)
  }

  tab.click("Metric")
  expect tab.has_text(css(".alert"), "at least 2.5 cm more than the edge distance, so 5.1 cm or")
  enter(tab, "Edge distance", "15/16 in")
  expect totals(tab)[1] == "9"
}

test "too many pieces get an explanation in place of a plan" {
  tab = open_tab("/")
  start_with(tab, "20'", "80")
  enter(tab, "How many of A", "99")
  expect tab.has_text(css(".alert"), "That makes 594 pieces, and one plan can have 500.")
  expect totals(tab) == [] and tab.is_disabled("Print the plan")
}

test "a seam that's too near the side to be fastened gets an explanation in place of a plan" {
  tab = open_tab("/")
  start_with(tab, "40", "48")
  enter(tab, "Overlap", "12")
  enter(tab, "Sheet width", "24")
  tab.type("Grain may run", "Up and down only")
  enter(tab, "Left side to middle of post of A", "13")
  expect totals(tab) == [] and tab.is_disabled("Print the plan")
  expect tab.has_text(css(".alert"), "Opening A (Window) can't be fastened.")
  enter(tab, "Left side to middle of post of A", "20")
  expect shutters(tab) == "A1a A1b A1c A1d"
}
