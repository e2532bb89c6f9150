import test_tabs { css, open_tab }
import ../rules/job { Job, Opening }
import ../rules/length { inch, millimeter }
import ../rules/panel { lay_out }
import ../rules/typed_length { read_length }
import ./helpers { drawn, enter, start_with }

with test_tabs

test "a window's holes are listed, and drawn in the same places" {
  tab = open_tab("/")
  tab.click("Drilling")
  expect tab.texts(css("#panel-0 h4")) == ["44 × 56 in, 18 anchors"]
  expect tab.texts(css("#panel-0 .end")) == ["Make 2"]
  expect tab.texts(css("#panel-0 .measured")) == ["36 × 48 in window"]
  expect tab.texts(css("#panel-0 .dimension")) == ["44 in", "56 in"]
  figures = tab.texts(css("#panel-0 dd"))
  expect figures[..5] == ["1", "11 1/2", "22", "32 1/2", "43"]
  expect figures[5..] == ["1", "11 3/4", "22 9/16", "33 3/8", "44 3/16", "55"]
  expect tab.count(css("#panel-0 circle.anchor")) == 18
  expect drawn(tab, "#panel-0 circle:nth-of-type(6)", ["cx", "cy"]) == "688 188"
  expect drawn(tab, "#panel-0 rect.hole", ["x", "y", "width", "height"]) == "64 64 576 768"
}

test "in metric, the written marks keep to the edge distance and the spacing" {
  tab = open_tab("/")
  tab.click("Metric")
  start_with(tab, "70", "100")
  enter(tab, "Overlap", "10")
  enter(tab, "Edge distance", "3.5")
  enter(tab, "Fastener spacing", "41.5")
  tab.click("Drilling")
  expect tab.texts(css("#drilling dd")) == ["3.5", "45", "86.5", "3.5", "41.1", "78.8", "116.5"]

  // Two steps of 41.5 cm are now a hair too long.
  enter(tab, "Fastener spacing", "41.49")
  expect tab.texts(css("#drilling dd"))[..4] == ["3.5", "31.1", "58.8", "86.5"]
}

test "the page gives the least distances for anchors and screws, in either units" {
  tab = open_tab("/")
  tab.click("Drilling")
  for (units, anchor, screw) in [("Inches", "1 in", "3/4 in"), ("Metric", "2.5 cm", "1.9 cm")] {
    tab.click(units)
    words = tab.texts(css(".clearances"))[0]
    expect words.contains("each anchor at least {anchor} from the opening")
    expect words.contains("each screw at least {screw} from the edges and ends of its timber")
    expect words.ends_with("Your builder may want more.")
  }
}

test "a split panel's holes are measured from each part's own edges" {
  tab = open_tab("/")
  tab.click("Drilling")
  expect tab.texts(css("#panel-3 h4"))[1] == "Part b: 80 × 42 in, 10 anchors and 12 screws"
  expect tab.texts(css("#panel-3 dd"))[21..] == ["3/4", "10 7/8", "21", "31 1/8", "41 1/4"]
  expect tab.count(css("#panel-3 circle.screw")) == 18
  expect tab.texts(css("#panel-3 li")) == [
    "A level 2×4, 72 in long, centered 38 in from the top.",
    "A 2×4 along the floor, 72 in long.",
  ]
}

test "an upright seam has new timber behind it, unless there's a post" {
  tab = open_tab("/")
  start_with(tab, "72", "60")
  tab.click("Drilling")
  expect tab.texts(css("#drilling li"))
    == ["An upright 2×4, 60 in long, centered 36 in from the left side."]
  expect drawn(tab, "rect.support", ["x", "y", "width", "height"]) == "612 64 56 960"
  enter(tab, "Left side to middle of post of A", "30")
  expect tab.texts(css("#drilling li"))
    == ["Your post, at least 3 1/2 in wide, centered 30 in from the left side."]
  expect tab.texts(css("#drilling dd"))[11..16] == ["3/4", "11 13/16", "22 7/8", "33 15/16", "45"]
}

test "the page says how wide a post has to be, when it asks for one and when it uses one" {
  tab = open_tab("/")
  expect tab.has_text(css(".post"), "at least 3 1/2 in wide")
  enter(tab, "Left side to middle of post of D", "36")
  tab.click("Drilling")
  expect tab.has_text(css("#panel-3 ul"), "at least 3 1/2 in wide")
}

// The length that's written between two phrases, in marks.
fn read_between(before: Str, after: Str, words: Str, units: Units) -> Int? {
  (_, some(rest)) = words.cut_text(before) else return none
  (figure, some(_)) = rest.cut_text(after) else return none
  (try read_length(figure, units)) / units.mark
}

// The proofs are about the plan's rectangles, and the homeowner has only these words.
test "the words give each support the size and the line that it has in the plan" (
  opening: Opening,
  settings: Job,
) {
  set_time_limit(120s)

  // The edge distance has no bearing on the timber, and the least one allows the most overlaps.
  job = Job { ..settings, inset: 9 * millimeter, overlap: max(settings.overlap, 34 * millimeter) }
  (panel, units) = (lay_out(opening, job), job.units)
  for support in panel.supports {
    words = describe(support, panel.hole, units)
    face = if words.contains("2×4") {
      inch * 7 / 2 / units.mark
    } else {
      read_between("at least ", " wide", words, units) else panic("it doesn't say how wide")
    }

    length = read_between(", ", " long", words, units)
    is_short = length is some(marks) and marks * units.mark < inch * 7 / 2
    expect words.contains("ask your builder") == is_short
    (hole, rect) = (panel.hole, support.rect)
    if read_between("centered ", " from the left side", words, units) is some(middle) {
      expect rect == Rect { ..hole, x: hole.x + middle - face / 2, width: face }
      expect words.starts_with("Your post") or length == rect.height
    } else if read_between("centered ", " from the top", words, units) is some(middle) {
      expect (rect.y, rect.height) == (hole.y + middle - face / 2, face) and length == rect.width
    } else {
      expect words.contains("along the floor")
      expect (rect.bottom(), rect.height) == (hole.bottom(), face) and length == rect.width
    }
  }
}

test "with Easy to read, the drawing, the list and the printout have the written holes" {
  tab = open_tab("/")
  start_with(tab, "72", "48")
  tab.type("Drilling marks", "Easy to read")
  tab.set_printing(true)
  expect tab.texts(css("#panel-0 h4"))[..2] == [
    "Part a: 40 × 56 in, 14 anchors and 4 screws",
    "Part b: 40 × 56 in, 14 anchors and 4 screws",
  ]
  down = "1, 12, 22 1/2, 33 1/2, 44, 55"
  figures = tab.texts(css("#panel-0 dd"))
  expect figures.join(", ")
    == "1, 10 1/2, 20, 29 1/2, 39 1/4, {down}, 3/4, 10 1/2, 20, 29 1/2, 39, {down}"

  marks = figures.map(it => (read_length(it, :inches) else panic("it isn't a length")) * 16 / inch)
  var written = Set<Text>()
  for (left, across) in [(0, marks[..5]), (40 * 16, marks[11..16])] {
    for x in across {
      written.add("{left + x} 16")
      written.add("{left + x} 880")
    }

    for y in marks[5..11] {
      written.add("{left + across[0]} {y}")
      written.add("{left + across[4]} {y}")
    }
  }

  circles = List.filled_by(tab.count(css("#panel-0 circle")), i => {
    drawn(tab, "#panel-0 circle:nth-of-type({i + 1})", ["cx", "cy"])
  })

  expect circles.sorted() == written.keys().sorted()
  expect (tab.count(css("#panel-0 circle.anchor")), tab.count(css("#panel-0 circle.screw")))
    == (28, 8)

  // These have their spares: two sheets, a timber, its brackets, anchors, screws and washers.
  expect tab.texts(css(".to-buy")) == ["2", "1", "2", "31", "9", "40"]
}

test "a short 2×4 beside a post gets no brackets, and its line says to ask the builder" {
  tab = open_tab("/")
  start_with(tab, "60", "80")
  tab.type("Kind of A", "Door")
  enter(tab, "Left side to middle of post of A", "5")
  tab.click("Drilling")
  expect tab.texts(css("#panel-0 h4"))[..2].all(words => words.contains(": 68 × 42 in"))
  ask = "That's too short for brackets, so ask your builder how to fix it."
  expect tab.texts(css("#panel-0 li"))[1..] == [
    "A level 2×4, 3 1/4 in long, centered 38 in from the top. {ask}",
    "A level 2×4, 53 1/4 in long, centered 38 in from the top.",
    "A 2×4 along the floor, 3 1/4 in long. {ask}",
    "A 2×4 along the floor, 53 1/4 in long.",
  ]
  tab.click("Shopping")
  expect tab.texts(css(".item strong"))[1..4]
    == ["2×4 timber, 53 1/4 in long", "2×4 timber, 3 1/4 in long", "Angle brackets"]
  expect tab.texts(css(".to-buy"))[1..4] == ["2", "2", "4"]
}
