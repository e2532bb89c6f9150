import test_tabs { css, open_tab }
import ./helpers { enter, start_with }

with test_tabs

test "each piece has its size and weight" {
  tab = open_tab("/")
  tab.click("Weights")

  // A square inch of this plywood weighs 0.0131 lb.
  expect tab.texts(css("#carrying strong")).join(", ")
    == "33 lb, 33 lb, 23 lb, 23 lb, 23 lb, 11 lb, 11 lb, 45 lb, 45 lb"
  expect tab.texts(css("#carrying td"))[..3] == ["A1", "Living room", "44 × 56 in"]
}

test "each piece is drawn on the sheet that the table names" {
  tab = open_tab("/")
  tab.click("Weights")
  cells = tab.texts(css("#carrying td"))
  expect cells.size == 9 * 5
  tab.click("Cutting")
  for row in cells.chunks(5) {
    expect tab.texts(css("#sheet-{row[3]} .painted")).has(row[0])
  }
}

test "a piece over 50 lb needs two people" {
  tab = open_tab("/")
  start_with(tab, "40", "71")
  tab.click("Weights")
  expect tab.texts(css("#carrying td:last-child")) == ["50 lb"]
  enter(tab, "Height of A", "72")
  expect tab.texts(css("#carrying td:last-child")) == ["Two people 51 lb"]
}

test "a long table has all of its rows, so that they can be printed" {
  tab = open_tab("/")
  start_with(tab, "10", "10")
  enter(tab, "How many of A", "99")
  tab.click("Weights")
  expect tab.count(css("#carrying .tag")) == 99
}
