import test_tabs { BrowserTab, css, open_tab }
import ../rules/sawyer { Sawyer }
import ../rules/job { Job }
import ../rules/length { millimeter }
import ./helpers { drawn, enter, start_with }

with test_tabs

fn two_on_a_sheet() -> BrowserTab {
  tab = open_tab("/")
  start_with(tab, "30", "38")
  enter(tab, "How many of A", "2")
  tab.type("Grain may run", "Up and down only")
  tab
}

test "each of the example's pieces is in the diagrams once, and is freed by one cut" {
  tab = open_tab("/")
  labels = "A1 A2 B1 B2 B3 C1 C2 D1a D1b"
  expect tab.texts(css(".sheets .painted")).sorted().join(" ") == labels
  expect tab.texts(css(".sheets .tag")).sorted().join(" ") == labels
  expect tab.count(css(".sheets article")) == 5
}

test "pieces are drawn a blade apart, with the cuts between them" {
  tab = two_on_a_sheet()
  (area, ends) = (["x", "y", "width", "height"], ["x1", "y1", "x2", "y2"])
  expect drawn(tab, "[data-label=A1] rect", area) == "0 0 736 608"
  expect drawn(tab, "[data-label=A2] rect", area) == "738 0 736 608"
  expect drawn(tab, "[data-number='1'] line", ends) == "0 609 1536 609"
  expect drawn(tab, "[data-number='2'] line", ends) == "737 0 737 608"
  expect drawn(tab, "[data-number='3'] line", ends) == "1475 0 1475 608"
  expect tab.texts(css(".sheets .size")) == ["46 × 38 in", "46 × 38 in"]
  expect tab.is_visible("75% used")
  expect tab.has_text(css("#cutting"), "where 1/8 in is left for it")
}

test "each step is measured on the board that the steps before it left" {
  tab = two_on_a_sheet()
  expect tab.texts(css(".step")) == [
    "Rip 38 in from the top of the whole sheet",
    "Crosscut 46 in from the left of the 96 × 38 in board",
    "Crosscut 46 in from the left of the 49 7/8 × 38 in board",
  ]
  expect [1, 2, 3].map(n => tab.texts(css(".sheets li:nth-child({n}) .tag")).join(" "))
    == ["", "A1", "A2"]
}

test "sawing by the steps on the page makes each piece that it lists" {
  tab = open_tab("/")
  tab.click("Metric")
  enter(tab, "Sheet width", "125")
  enter(tab, "Sheet length", "305")
  enter(tab, "Blade width", "0.5")
  tab.type("Grain may run", "Up and down only")
  job = Job {
    units: :metric,
    sheet_width: 1250 * millimeter,
    sheet_length: 3050 * millimeter,
    kerf: 5 * millimeter,
    grain: :upright,
  }

  tab.click("Weights")
  var to_cut = Map.of(tab.texts(css("#carrying td")).chunks(5).list(), row => (row[0], row[2]))
  expect to_cut.size == 9
  tab.click("Cutting")
  for sheet in 1..=tab.count(css(".sheets article")) {
    var sawyer = Sawyer(job)
    for index, step in tab.texts(css("#sheet-{sheet} .step")) {
      sawyer.follow(step)
      for label in tab.texts(css("#sheet-{sheet} li:nth-child({index + 1}) .tag")) {
        sawyer.put_aside(to_cut.swap_remove(label) else panic("that piece isn't left to cut"))
      }
    }
  }

  expect to_cut.is_empty()
}

test "a chosen step shows its board, until the cuts change" {
  tab = two_on_a_sheet()
  tab.click(css(".sheets li:nth-child(3) button"))
  expect drawn(tab, ".chosen-board", ["x", "y", "width", "height"]) == "738 0 798 608"
  enter(tab, "Width of A", "31")
  expect tab.count(css(".chosen-board")) == 0
}

test "a panel the size of a sheet has no cuts" {
  tab = open_tab("/")
  start_with(tab, "40", "88")
  expect tab.is_visible("Use this sheet whole.") and tab.count(css(".step")) == 0
}
