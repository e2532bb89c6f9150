import json
import test_tabs { BrowserTab, css, open_tab }
import ../rules/job { Kind }
import ../rules/length { inch }
import ./helpers { enter, expect_warning, start_with, totals }

with test_tabs

const upright = "Left side to upright seam of A"
const level = "Top to level seam of A"
const keep = "Keep the current seam of A"
const keep_all = "Keep the current seams of A"

// The size of each of an opening's parts, as the Drilling tab gives it.
fn part_sizes(tab: BrowserTab, id: Int = 0) -> List<Text> {
  tab.click("Drilling")
  tab.texts(css("#panel-{id} h4:has(+ dl)")).map(words => Text(words.cut(',').0))
}

const halves: List<Text> = ["Part a: 28 × 56 in", "Part b: 28 × 56 in"]

const thirds: List<Text> = [
  "Part a: 34 5/8 × 56 in",
  "Part b: 34 11/16 × 56 in",
  "Part c: 34 11/16 × 56 in",
]

test "only a panel in two parts, with no post, is offered fields for its seam" {
  tab = open_tab("/")
  start_with(tab, "48", "48")
  expect tab.is_visible(keep) and tab.is_visible(upright)
  (field, typed) =
    each(("Width of A", "36"), ("Width of A", "96"), ("Left side to middle of post of A", "24"))
  enter(tab, field, typed)
  expect tab.count(css(".seam input")) == 0
  expect tab.count(css(".seam")) == if typed == "96" { 1 } else { 0 }
}

test "an entered seam is used, is warned of while the panel is whole, and then comes back" {
  tab = open_tab("/")
  start_with(tab, "48", "48")
  tab.type("Seams", each("Equal parts", "Save plywood"))
  enter(tab, upright, "12")
  tab.click("Drilling")
  expect tab.texts(css("#panel-0 h4"))[..2] == [
    "Part a: 16 × 56 in, 10 anchors and 4 screws",
    "Part b: 40 × 56 in, 14 anchors and 4 screws",
  ]
  expect tab.texts(css("#panel-0 li"))
    == ["An upright 2×4, 48 in long, centered 12 in from the left side."]
  expect tab.texts(css(".seam-note"))
    == ["Seam entered Show your builder the wider part, b, which is 40 × 56 in."]

  enter(tab, "Width of A", "36")
  expect part_sizes(tab) == ["44 × 56 in"] and tab.count(css(".seam-note")) == 0
  expect tab.value(upright) == "12" and tab.is_disabled(keep)
  expect tab.is_visible("This isn't used. The panel is in one piece.")
  expect_warning(tab, ["{upright}: “12” isn't used. The panel is in one piece."])

  enter(tab, "Width of A", "48")
  expect part_sizes(tab) == ["Part a: 16 × 56 in", "Part b: 40 × 56 in"]
  expect_warning(tab, [])
}

test "a seam that leaves too narrow a part, or one that fits no sheet, is left out" {
  tab = open_tab("/")
  start_with(tab, "48", "48")
  enter(tab, upright, "7")
  expect part_sizes(tab) == halves
  expect_warning(tab, ["{upright}: “7” isn't used. It would leave a part under 12 in across."])

  enter(tab, level, "12")
  expect part_sizes(tab) == ["Part a: 56 × 16 in", "Part b: 56 × 40 in"]
  expect tab.value(upright) == ""
  expect_warning(tab, [])

  tab.type("Grain may run", "Up and down only")
  expect part_sizes(tab) == halves
  reason = "It would leave a part that fits no sheet in an allowed direction."
  expect_warning(tab, ["{level}: “12” isn't used. {reason}"])
}

test "a seam waits for a smaller narrowest part, and for a post to be cleared" {
  tab = open_tab("/")
  start_with(tab, "48", "48")
  enter(tab, upright, "7")
  enter(tab, "Narrowest part", "11")
  expect part_sizes(tab)[0] == "Part a: 11 × 56 in"
  enter(tab, "Left side to middle of post of A", "24")
  tab.reload()
  expect part_sizes(tab) == halves and tab.value("Narrowest part") == "11"
  expect_warning(tab, ["{upright}: “7” isn't used. The opening has a post."])
  enter(tab, "Left side to middle of post of A", "")
  expect part_sizes(tab)[0] == "Part a: 11 × 56 in"
}

test "a seam isn't used where it would make a 2×4 too short for its brackets" {
  tab = open_tab("/")
  start_with(tab, "36", "80")
  tab.type("Kind of A", "Door")
  enter(tab, "Overlap", "10")
  enter(tab, upright, "5 1/4")
  expect part_sizes(tab) == ["Part a: 15 1/4 × 90 in", "Part b: 40 3/4 × 90 in"]
  expect tab.texts(css("#panel-0 li"))[1..]
    == ["A 2×4 along the floor, 3 1/2 in long.", "A 2×4 along the floor, 29 in long."]
  expect_warning(tab, [])
  expect tab.copied() is some(message) and message.lines().has("6 × Angle brackets")

  reason = "It would make a 2×4 under 3 1/2 in long, which is too short for its brackets."
  for typed in ["5 3/16", "2"] {
    enter(tab, upright, typed)
    expect part_sizes(tab) == ["Part a: 56 × 45 in", "Part b: 56 × 45 in"]
    expect tab.is_visible("This isn't used. {reason}")
    expect_warning(tab, ["{upright}: “{typed}” isn't used. {reason}"])
  }
}

test "in metric, a seam may leave a 2×4 of 8.9 cm, and no less" {
  tab = open_tab("/")
  tab.click("Metric")
  start_with(tab, "90", "200")
  tab.type("Kind of A", "Door")
  enter(tab, "Overlap", "25")
  enter(tab, upright, "13.3")
  tab.click("Drilling")
  expect tab.texts(css("#panel-0 li"))[1..]
    == ["A 2×4 along the floor, 8.9 cm long.", "A 2×4 along the floor, 72.3 cm long."]
  expect_warning(tab, [])
  expect tab.copied() is some(message) and message.lines().has("6 × Angle brackets")

  enter(tab, upright, "13.2")
  reason = "It would make a 2×4 under 8.9 cm long, which is too short for its brackets."
  expect tab.is_visible("This isn't used. {reason}")
  expect part_sizes(tab) == ["Part a: 140 × 112.5 cm", "Part b: 140 × 112.5 cm"]
  expect_warning(tab, ["{upright}: “13.2” isn't used. {reason}"])
  expect tab.copied() is some(later) and later.lines().has("4 × Angle brackets")
}

test "text that isn't a length is refused, and the seam that was entered is still used" {
  tab = open_tab("/")
  start_with(tab, "48", "48")
  enter(tab, upright, "12")
  enter(tab, upright, "left")
  expect_warning(tab, ["{upright}: “left” was refused. Still using 12 in."])
  expect part_sizes(tab)[0] == "Part a: 16 × 56 in"
}

test "one press fills in the seam, in place of anything refused, and a blank clears it" {
  tab = open_tab("/")
  start_with(tab, "48", "48")
  enter(tab, upright, "7")
  enter(tab, level, "middle")
  enter(tab, level, "")
  expect tab.value(upright) == "7"
  enter(tab, level, "middle")
  tab.click(keep)
  expect (tab.value(upright), tab.value(level)) == ("24", "")
  expect_warning(tab, [])
  expect part_sizes(tab) == halves and tab.count(css(".seam-note")) == 1

  enter(tab, upright, "")
  expect tab.count(css(".seam-note")) == 0
  tab.click("Undo")
  expect tab.value(upright) == "24"
}

test "a press keeps an equal seam that couldn't be entered" {
  tab = open_tab("/")
  start_with(tab, "36", "48")
  enter(tab, "Sheet width", "36")
  tab.type("Grain may run", "Up and down only")
  enter(tab, "Narrowest part", "24")
  enter(tab, upright, "7")
  for _ in 0..2 { tab.click(keep) }
  expect_warning(tab, [])
  expect part_sizes(tab) == ["Part a: 22 × 56 in", "Part b: 22 × 56 in"]
  expect tab.value(upright) == "" and tab.texts(css(".seam-note .badge")) == ["Seam kept"]

  // An entry takes its place, and has to meet the conditions.
  enter(tab, upright, "18")
  expect_warning(tab, ["{upright}: “18” isn't used. It would leave a part under 24 in across."])
  expect tab.count(css(".seam-note")) == 0
}

test "a moved seam that's kept stays when the opening that it made room for is removed" {
  tab = open_tab("/")
  start_with(tab, "48", "48")
  tab.click("Add a window or door")
  enter(tab, "Width of B", "24")
  expect totals(tab)[0] == "3"
  tab.type("Seams", "Save plywood")
  moved = part_sizes(tab)
  expect totals(tab)[0] == "2" and moved == ["Part a: 15 7/8 × 56 in", "Part b: 40 1/8 × 56 in"]
  tab.click("Metric")
  expect totals(tab)[0] == "2"
  tab.click("Inches")
  tab.click("Remove B")
  expect totals(tab)[0] == "2" and part_sizes(tab) == halves

  tab.click("Undo")
  tab.click(keep)
  tab.click("Remove B")
  expect part_sizes(tab) == moved and tab.value(upright) == "11 7/8"
  tab.reload()
  expect part_sizes(tab) == moved
}

test "three parts are kept by one press, are warned of while they don't suit, and are released" {
  tab = open_tab("/")
  start_with(tab, "96", "48")
  tab.type("Seams", "Save plywood")
  tab.click(keep_all)
  tab.click("Add a window or door")
  enter(tab, "Width of B", "24")
  expect part_sizes(tab) == thirds and totals(tab)[0] == "4"
  tab.reload()
  expect part_sizes(tab) == thirds and totals(tab)[0] == "4"
  expect tab.texts(css(".seam-note .badge")) == ["Seams kept"]

  enter(tab, "Width of A", "72")
  expect part_sizes(tab).size == 2
  expect_warning(tab, ["The kept seams of A aren't used. The panel now has 2 parts."])
  enter(tab, "Width of A", "96")
  expect_warning(tab, [])
  expect part_sizes(tab) == thirds

  tab.click("Release the seams of A")
  expect totals(tab)[0] == "3"
  tab.click("Undo")
  expect part_sizes(tab) == thirds
}

test "kept seams outlast a switch of units" {
  tab = open_tab("/")
  start_with(tab, "96", "48")
  tab.click(keep_all)
  expect tab.is_visible("The kept seams of A won't move until released.")
  tab.click("Metric")
  expect part_sizes(tab)
    == ["Part a: 88 × 142.4 cm", "Part b: 88.1 × 142.4 cm", "Part c: 88.2 × 142.4 cm"]
  expect tab.texts(css(".seam-note"))
    == ["Seams kept Show your builder the widest part, c, which is 88.2 × 142.4 cm."]
  expect_warning(tab, [])
  tab.click("Inches")
  expect part_sizes(tab) == thirds
}

test "kept seams wait for a post to be cleared, and aren't used on a whole panel" {
  tab = open_tab("/")
  start_with(tab, "96", "48")
  tab.click(keep_all)
  enter(tab, "Left side to middle of post of A", "44")
  expect part_sizes(tab) == ["Part a: 48 × 56 in", "Part b: 28 × 56 in", "Part c: 28 × 56 in"]
  expect_warning(tab, ["The kept seams of A aren't used. They wouldn't suit the post."])
  enter(tab, "Left side to middle of post of A", "")
  expect part_sizes(tab) == thirds and tab.texts(css(".seam-note .badge")) == ["Seams kept"]
  enter(tab, "Width of A", "36")
  expect_warning(tab, ["The kept seams of A aren't used. The panel now has 1 part."])
}

test "kept seams replace an entry that isn't used, and one Undo brings that back" {
  tab = open_tab("/")
  start_with(tab, "48", "48")
  enter(tab, upright, "12")
  enter(tab, "Width of A", "96")
  reason = "The panel has 3 parts, and an entered seam makes two."
  expect tab.is_visible("This isn't used. {reason}")
  tab.click(keep_all)
  expect_warning(tab, [])
  expect part_sizes(tab) == thirds and tab.texts(css(".seam-note .badge")) == ["Seams kept"]
  expect tab.count(css(".seam input")) == 0
  tab.click("Undo")
  expect tab.value(upright) == "12"
  expect_warning(tab, ["{upright}: “12” isn't used. {reason}"])
}

test "moved seams that are kept outlast their reason, under either Drilling marks setting" {
  tab = open_tab("/")
  start_with(tab, "96", "48")
  tab.type("Seams", "Save plywood")
  tab.type("Drilling marks", "Easy to read")
  tab.click("Add a window or door")
  enter(tab, "Width of B", "24")
  tab.click(keep_all)
  tab.click("Remove B")
  for (marking, middle) in [("Easy to read", "8"), ("Evenly spread", "8 1/16")] {
    tab.type("Drilling marks", marking)
    expect part_sizes(tab)
      == ["Part a: 15 7/8 × 56 in", "Part b: 44 1/16 × 56 in", "Part c: 44 1/16 × 56 in"]
    expect tab.texts(css("#panel-0 dd"))[..3].join(", ") == "1, {middle}, 15 1/8"
  }
}

test "a level seam on an opening with a post is kept by one press, and released by another" {
  tab = open_tab("/")
  start_with(tab, "72", "48")
  tab.type("Seams", "Save plywood")
  enter(tab, "Left side to middle of post of A", "20")
  tab.click(keep)
  enter(tab, "How many of A", "2")
  expect part_sizes(tab) == ["Part a: 80 × 28 in", "Part b: 80 × 28 in"] and totals(tab)[0] == "4"
  tab.click("Release the seam of A")
  expect totals(tab)[0] == "3"
}

// These are windows and doors of two to six parts, with and without a post.
const shapes: List<(Int, Int, Int?)> = [
  (48, 48, none),
  (96, 48, none),
  (100, 100, none),
  (72, 48, 20),
  (96, 48, 44),
  (48, 100, 24),
]

test "wherever Save plywood moves seams, one press holds them and another lets them go" {
  set_time_limit(5m)
  tab = open_tab("/")
  for (width, height, from_left) in shapes {
    var times_moved = 0
    for kind in Kind.all {
      post = from_left.map(it => it * inch)
      opening = Opening {
        id: 0,
        kind,
        width: width * inch,
        height: height * inch,
        post,
        quantity: 3,
      }

      tab.store(:local, "shutter-job", json.encode(Job { openings: [opening], seams: :saving }))
      tab.reload()
      cut = part_sizes(tab)
      if tab.count(css(".seam-note")) == 0 { continue }

      times_moved += 1
      tab.click(css("button", showing: "Keep the current"))
      tab.type("Seams", "Equal parts")
      tab.reload()
      expect part_sizes(tab) == cut and tab.count(css(".seam-note")) == 1
      tab.click(css("button", showing: "Release"))
      expect part_sizes(tab) != cut and tab.count(css(".seam-note")) == 0
    }

    expect times_moved > 0
  }
}

// A is kept before the rest are added.
fn build_growing_house(tab: BrowserTab) {
  tab.click("Clear it and start your own")
  tab.type("Seams", "Save plywood")
  for (letter, count, width, height) in [
    ("A", "2", "48", "48"), ("B", "3", "48", "54"), ("C", "2", "44", "60"),
  ] {
    tab.click("Add a window or door")
    enter(tab, "Width of {letter}", width)
    enter(tab, "Height of {letter}", height)
    enter(tab, "How many of {letter}", count)
    if letter == "A" { tab.click(keep) }
  }

  tab.click("Drilling")
}

// The sheets, and then every part and timber.
fn cuts(tab: BrowserTab) -> (Text, List<Text>) {
  tab.click("Drilling")
  (totals(tab)[0], tab.texts(css("#drilling :is(h4, li)")))
}

test "keeping one seam moves no other, and costs no sheet" {
  tab = open_tab("/")
  build_growing_house(tab)
  noted = cuts(tab)
  expect noted.0 == "9"
  expect tab.texts(css("#panel-1 li"))
    == ["An upright 2×4, 54 in long, centered 31 7/8 in from the left side."]
  for letter in ["C", "B"] {
    tab.click("Keep the current seam of {letter}")
    expect cuts(tab) == noted
    tab.reload()
    expect cuts(tab) == noted
  }
}

test "a press says which other seams it kept, and one Undo reverses it all" {
  tab = open_tab("/")
  build_growing_house(tab)
  noted = cuts(tab)
  tab.click("Keep the current seam of C")
  expect tab.texts(css(".also-kept")) == ["The seams of B were kept too, so that none would move."]
  expect tab.texts(css(".seam-note .badge")) == ["Seam entered", "Seam kept", "Seam entered"]
  tab.click("Undo")
  expect tab.texts(css(".seam-note .badge")) == ["Seam entered", "Seam moved", "Seam moved"]
  expect cuts(tab) == noted and tab.count(css(".also-kept")) == 0
}

test "an opening that's kept by another's press still has its entry, and its warning" {
  tab = open_tab("/")
  build_growing_house(tab)
  (field, other) = ("Left side to upright seam of B", "Top to level seam of B")
  enter(tab, field, "7")
  enter(tab, other, "30 in.")
  tab.click("Keep the current seam of C")
  expect tab.texts(css("#panel-1 .seam-note .badge")) == ["Seam kept"]
  expect_warning(tab, [
    "{field}: “7” isn't used. It would leave a part under 12 in across.",
    "{other}: “30 in.” was refused. Still using none.",
  ])
}

test "an entry that can be used again comes before kept seams, and Release clears both" {
  tab = open_tab("/")
  build_growing_house(tab)
  field = "Left side to upright seam of B"
  enter(tab, field, "7")
  tab.click("Keep the current seam of C")
  expect part_sizes(tab, id: 1) == ["Part a: 35 7/8 × 62 in", "Part b: 20 1/8 × 62 in"]
  enter(tab, "Narrowest part", "11")
  expect part_sizes(tab, id: 1) == ["Part a: 11 × 62 in", "Part b: 45 × 62 in"]
  expect_warning(tab, ["The kept seam of B isn't used. The entered seam is used instead."])
  tab.click("Release the seam of B")
  expect tab.value(field) == ""
  expect_warning(tab, [])
}
