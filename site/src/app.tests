import test_tabs { css, open_tab }

with test_tabs

test "the first screen has the example house and its totals" {
  tab = open_tab("/")
  expect tab.texts(css(".wall text")) == ["A1", "A2", "B1", "B2", "B3", "C1", "C2", "D1a", "D1b"]

  // There are 2 × 18 fasteners on A, 3 × 14 on B, 2 × 10 on C, and 26 anchors and 18 screws on D.
  expect tab.texts(css(".stats dd")) == [
    "5",
    "302 lb to haul home",
    "9",
    "for 8 openings",
    "142",
    "124 into the wall",
    "45 lb",
    "D1a, 80 × 42 in",
  ]
}
