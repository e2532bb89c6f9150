import test_tabs { BrowserTab, css, open_tab }
import ./helpers { drawn, enter, expect_warning, shutters, start_with, totals }

with test_tabs

test "the overlap, the spacing and the edge distance each change the plan" {
  tab = open_tab("/")
  start_with(tab, "36", "48")
  enter(tab, "Overlap", "6")
  enter(tab, "Fastener spacing", "6")

  // The fasteners' outline is 46 by 58, and then 42 by 54.
  expect tab.is_visible("A1, 48 × 60 in") and totals(tab)[2] == "36"
  enter(tab, "Edge distance", "3")
  expect totals(tab)[2] == "32" and tab.value("Edge distance") == "3"
}

test "a panel is split only while it fits no sheet in an allowed direction" {
  tab = open_tab("/")
  start_with(tab, "52", "30")
  expect shutters(tab) == "A1"
  tab.type("Grain may run", "Up and down only")
  expect shutters(tab) == "A1a A1b"
  enter(tab, "Sheet width", "5 ft")
  expect shutters(tab) == "A1"
  enter(tab, "Width of A", "52 1/16")
  expect shutters(tab) == "A1a A1b"
}

test "the blade's width can cost a sheet" {
  tab = open_tab("/")
  start_with(tab, "40", "39 15/16")
  enter(tab, "How many of A", "2")
  expect totals(tab)[0] == "1"
  enter(tab, "Blade width", "3/16")
  expect totals(tab)[0] == "2"
  enter(tab, "Sheet length", "10'")
  expect tab.value("Sheet length") == "120" and tab.value("Sheet width") == "48"
  expect totals(tab)[0] == "1"
}

test "thicker or denser plywood weighs more" {
  tab = open_tab("/")
  tab.type("Thickness", "3/4 in (19 mm)")

  // D1a is 2.1677 m², so it's 23.95 kg at 580 kg/m³ and 28.91 kg at 700.
  expect totals(tab)[3] == "53 lb"
  tab.type("Wood", "Marine hardwood")
  expect totals(tab)[3] == "64 lb"
}

test "the page says what Save plywood would save, and then does, for each narrowest part" {
  tab = open_tab("/")
  start_with(tab, "48", "48")
  enter(tab, "How many of A", "4")
  expect totals(tab)[..2] == ["8", "8"]
  expect tab.texts(css(".saving")) == ["Save plywood would save 2"]
  tab.type("Seams", "Save plywood")
  expect totals(tab)[..2] == ["6", "8"] and tab.texts(css(".saving")) == ["Save plywood saves 2"]
  enter(tab, "Narrowest part", "10")
  expect totals(tab)[0] == "5" and tab.texts(css(".saving")) == ["Save plywood saves 3"]
  enter(tab, "Narrowest part", "24")
  expect totals(tab)[0] == "8" and tab.count(css(".saving")) == 0
  enter(tab, "Narrowest part", "5")
  expect tab.is_visible("Enter 5 15/16 to 24 in. Still using 24 in.")
  expect_warning(tab, ["Narrowest part: “5” was refused. Still using 24 in."])
}

test "the timber, the drawings, the weights and the list follow a seam that's moved" {
  tab = open_tab("/")
  start_with(tab, "72", "48")
  enter(tab, "How many of A", "2")
  tab.click("Drilling")
  expect tab.count(css(".seam-note")) == 0
  tab.type("Seams", "Save plywood")
  expect tab.texts(css(".seam-note"))
    == ["Seam moved Show your builder the wider part, b, which is 80 × 44 in."]
  expect tab.texts(css("#panel-0 li")) == ["A level 2×4, 72 in long, centered 8 in from the top."]
  expect drawn(tab, "rect.support", ["x", "y", "width", "height"]) == "64 164 1152 56"

  // Part b is 2.271 m², and so 20.91 kg. It has 22 fasteners, and part a has 16.
  expect totals(tab) == ["3", "4", "76", "47 lb"]
  tab.click("Shopping")
  expect tab.texts(css(".item strong"))[1] == "2×4 timber, 72 in long"
  expect tab.texts(css(".to-buy"))[..2] == ["3", "2"]
}

test "a house that was saved before there were seam settings has equal parts" {
  tab = open_tab("/")
  earlier =
    `{"openings":[{"id":0,"width":1219200000,"height":1219200000,"quantity":4,"post":null}]}`
  tab.store(:local, "shutter-job", earlier)
  tab.reload()
  expect (tab.value("Seams"), tab.value("Narrowest part"), totals(tab)[0]) == ("equal", "12", "8")
}

test "the seam settings are saved and undone, and the narrowest part rounds up" {
  tab = open_tab("/")
  tab.type("Seams", "Save plywood")
  enter(tab, "Narrowest part", "15 cm")
  tab.click("Undo")
  tab.click("Undo")
  expect (tab.value("Seams"), tab.value("Narrowest part")) == ("equal", "12")
  tab.click("Redo")
  tab.click("Redo")
  tab.reload()
  expect (tab.value("Seams"), tab.value("Narrowest part")) == ("saving", "5 15/16")
}

// The first window's marks down its sides, and what the small print says of them.
fn marks_and_note(tab: BrowserTab) -> (Text, Text) {
  notes = tab.texts(css(".small-print p")).filter(line => line.contains("Easy to read"))
  (tab.texts(css("#panel-0 dd"))[5..].join(", "), notes.join(" "))
}

fn easy_note(figure: Str) -> Text {
  "Drilling marks are Easy to read: between the corners, each is at the nearest {figure}, "
    + "unless that would break the spacing or a clearance."
}

test "an earlier house is evenly spread, and Easy to read is undone, saved and printed" {
  tab = open_tab("/")
  expect tab.value("Drilling marks") == "even"
  earlier = `{"openings":[{"id":0,"width":914400000,"height":1219200000}],"seams":"saving"}`
  tab.store(:local, "shutter-job", earlier)
  tab.reload()
  tab.click("Drilling")
  even: (Text, Text) = ("1, 11 3/4, 22 9/16, 33 3/8, 44 3/16, 55", "")
  easy: (Text, Text) = ("1, 12, 22 1/2, 33 1/2, 44, 55", easy_note("half inch"))
  expect shutters(tab) == "A1"
  expect tab.value("Drilling marks") == "even" and marks_and_note(tab) == even
  tab.type("Drilling marks", "Easy to read")
  expect marks_and_note(tab) == easy
  tab.click("Undo")
  expect tab.value("Drilling marks") == "even" and marks_and_note(tab) == even
  tab.type("Drilling marks", "Easy to read")
  tab.reload()
  expect tab.value("Drilling marks") == "easy"
  tab.click("Metric")
  tab.set_printing(true)
  expect marks_and_note(tab) == ("2.6, 30, 57, 85, 112, 139.8", easy_note("centimeter"))
}

test "Drilling marks has no bearing on the cutting diagrams, or on what Save plywood saves" {
  tab = open_tab("/")
  start_with(tab, "48", "48")
  enter(tab, "How many of A", "4")
  tab.type("Seams", "Save plywood")
  cutting = tab.texts(css("#cutting"))
  for marking in ["Easy to read", "Evenly spread"] {
    tab.type("Drilling marks", marking)
    expect totals(tab)[0] == "6" and tab.texts(css(".saving")) == ["Save plywood saves 2"]
    expect tab.texts(css("#cutting")) == cutting
  }
}
