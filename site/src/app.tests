import test_tabs { BrowserTab, css, open_tab }
import ./views/helpers { enter, totals }

with test_tabs

test "the example in README.md is just as the page shows it" {
  tab = open_tab("/")
  tab.click("Clear it and start your own")
  for (letter, width) in [("A", "48"), ("B", "24")] {
    tab.click("Add a window or door")
    enter(tab, "Width of {letter}", width)
  }

  expect totals(tab) == ["3", "3", "48", "24 lb"] and tab.is_visible("B1, 32 × 56 in")
  tab.click("Drilling")
  expect tab.texts(css("#panel-0 h4"))[..2].all(words => words.contains(": 28 × 56 in"))
  expect tab.is_visible("An upright 2×4, 48 in long, centered 24 in from the left side.")
  expect tab.is_visible("Save plywood would save 1")

  tab.type("Seams", "Save plywood")
  parts = tab.texts(css("#panel-0 h4"))
  expect parts[0].contains(": 15 7/8 × 56 in") and parts[1].contains(": 40 1/8 × 56 in")
  expect totals(tab)[0] == "2"
  tab.click("Keep the current seam of A")
  tab.click("Remove B")
  expect tab.texts(css("#panel-0 h4")) == parts
}

test "the plan says what it was made from, and can only be printed while there is one" {
  tab = open_tab("/")
  expect tab.is_visible("Planned with 4 in of overlap, and fasteners at most 12 in apart.")
  expect not tab.is_disabled("Print the plan")
  tab.click("Clear it and start your own")
  expect tab.is_disabled("Print the plan")
}

test "every chapter fits a small phone, even with a long name" {
  tab = open_tab("/")
  tab.resize(340, 700)
  enter(tab, "Name of A", "W".repeat(60))
  for chapter in ["Drilling", "Shopping", "Weights", "Cutting"] {
    tab.click(chapter)
    expect not tab.overflows_horizontally(css("html"))
  }
}

// Whether all of a control is on a screen 900 high, and above the bar at the foot of the fields.
fn is_in_sight(tab: BrowserTab, control: Str) -> Bool {
  (box, bar) = (tab.bounding_box(control), tab.bounding_box(css(".entries nav")))
  0.0 <= box.y and box.y + box.height <= bar.y and bar.y + bar.height <= 900.0
}

test "with seven openings, the builder's numbers are in sight, and the rest are a press away" {
  tab = open_tab("/")
  tab.resize(1280, 900)
  for _ in 0..3 { tab.click("Add a window or door") }
  tab.reload()
  builders = [
    "Overlap", "Fastener spacing", "Edge distance", "Grain may run", "Seams", "Narrowest part",
    "Drilling marks",
  ]
  expect tab.count(css(".opening")) == 7 and builders.all(field => is_in_sight(tab, field))
  expect is_in_sight(tab, "Width of A") and not is_in_sight(tab, "Blade width")
  for (button, field) in [
    ("Plywood", "Blade width"),
    ("Openings", "Width of A"),
    ("Builder's numbers", "Overlap"),
  ] {
    tab.click(button)
    expect is_in_sight(tab, field) and is_in_sight(tab, "Print the plan")
  }
}

test "a printout has every chapter, and no fields" {
  tab = open_tab("/")
  expect tab.texts(css("h2")) == ["From your builder", "Windows and doors", "Plywood and saw"]
  tab.set_printing(true)
  expect tab.texts(css("h2"))
    == ["Cutting diagrams", "Fasteners and seams", "Shopping list", "Pieces and their weights"]
}

test "clicking and typing at random breaks nothing" {
  set_time_limit(120s)
  open_tab("/").run_random_steps(80)
}
