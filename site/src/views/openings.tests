import test_tabs { css, open_tab }
import ./helpers { enter, expect_warning, press_with_mouse, shutters, start_with, totals }

with test_tabs

test "clearing the example leaves a bare wall, and a new window goes up on it" {
  tab = open_tab("/")
  tab.click("Clear it and start your own")
  expect tab.is_visible("Add a window or a door, and its shutter will appear on this wall.")
  tab.click("Add a window or door")
  expect tab.is_focused("Name of A")
  expect shutters(tab) == "A1" and totals(tab) == ["1", "1", "18", "33 lb"]
}

test "a door's panel stops at the floor" {
  tab = open_tab("/")
  start_with(tab, "32", `6' 8"`)
  expect tab.value("Height of A") == "80" and tab.is_visible("A1, 40 × 88 in")
  tab.type("Kind of A", "Door")
  expect tab.is_visible("A1, 40 × 84 in")
}

test "the other openings keep their letters when one is removed" {
  tab = open_tab("/")
  tab.click("Remove B")
  tab.click("Add a window or door")
  expect shutters(tab) == "A1 A2 C1 C2 D1a D1b E1"
}

test "a size that can't be used stays to be corrected, and the plan keeps the last good one" {
  tab = open_tab("/")
  enter(tab, "Width of A", "three feet")
  expect tab.texts(css("small.danger")) == [`Write it like 36 1/2 or 3' 6". Still using 36 in.`]
  enter(tab, "Width of A", "3")
  expect tab.texts(css("small.danger")) == ["Enter 3 15/16 to 360 in. Still using 36 in."]
  expect tab.value("Width of A") == "3" and totals(tab) == ["5", "9", "142", "45 lb"]
  enter(tab, "Width of A", "")
  expect tab.count(css("small.danger")) == 1
  enter(tab, "Width of A", "3'")
  expect tab.value("Width of A") == "36" and tab.count(css("small.danger")) == 0
}

test "an example in a field's message stays on one line, however wide the field is" {
  tab = open_tab("/")
  enter(tab, "Width of A", "three feet")
  for width in 320..=480 by 10 {
    tab.resize(width, 900)
    boxes = ["36 1/2", `3' 6"`].map(text => tab.bounding_box(css(".sample", text: text)))
    expect boxes.all(box => box.height < 20.0)
  }
}

test "many copies are all counted, though only six are drawn" {
  tab = open_tab("/")
  start_with(tab, "36", "48")
  enter(tab, "How many of A", "10")
  expect totals(tab) == ["10", "10", "180", "33 lb"]
  expect shutters(tab) == "A1 A2 A3 A4 A5 A6" and tab.is_visible("+4 more")
  for mistake in ["0", "100", "1.5", ""] { enter(tab, "How many of A", mistake) }
  expect totals(tab) == ["10", "10", "180", "33 lb"]
}

test "a post moves the seam, until it's outside the opening or is cleared" {
  tab = open_tab("/")
  start_with(tab, "72", "60")
  post = "Left side to middle of post of A"
  warning = "That's too near the right side, or beyond it, so the post isn't used."
  enter(tab, post, "30")
  expect tab.is_visible("A1b, 46 × 68 in")
  enter(tab, post, "80")
  expect tab.is_visible(warning) and tab.is_visible("A1a, 40 × 68 in")
  enter(tab, post, "")
  expect not tab.is_visible(warning)
}

test "the house is kept after a reload, and is the same in another tab" {
  tab = open_tab("/")
  other = open_tab("/")
  enter(tab, "Name of A", "Kitchen")
  other.click("Remove D")
  tab.reload()
  expect tab.value("Name of A") == "Kitchen" and shutters(tab) == "A1 A2 B1 B2 B3 C1 C2"
}

test "a save that's been damaged gives way to the example" {
  tab = open_tab("/")
  twin = `{"id":0,"width":500000000,"height":500000000}`
  for damaged in [`{"spacing":0}`, "\{\"openings\":[{twin},{twin}]}"] {
    tab.store(:local, "shutter-job", damaged)
    tab.reload()
    expect tab.is_visible("The house that was saved in this browser couldn't be read.")
    expect totals(tab) == ["5", "9", "142", "45 lb"]
  }
}

test "removing every opening keeps the builder's numbers, and can be undone" {
  tab = open_tab("/")
  enter(tab, "Overlap", "5")
  tab.click("Remove all")
  expect shutters(tab) == "" and tab.value("Overlap") == "5"
  tab.click("Undo")
  expect totals(tab)[1] == "9"
}

test "too many pieces get an explanation in place of a plan" {
  tab = open_tab("/")
  start_with(tab, "20'", "80")
  enter(tab, "How many of A", "99")
  expect tab.has_text(css(".alert"), "That makes 594 pieces, and one plan can have 500.")
  expect totals(tab) == [] and tab.is_disabled("Print the plan")
}

test "a seam that's too near the side to be fastened gets an explanation in place of a plan" {
  tab = open_tab("/")
  start_with(tab, "40", "48")
  enter(tab, "Overlap", "12")
  enter(tab, "Sheet width", "24")
  tab.type("Grain may run", "Up and down only")
  enter(tab, "Left side to middle of post of A", "13")
  expect totals(tab) == [] and tab.is_disabled("Print the plan")
  expect tab.has_text(css(".alert"), "Opening A (Window) can't be fastened.")
  enter(tab, "Left side to middle of post of A", "20")
  expect shutters(tab) == "A1a A1b A1c A1d"
}

test "a press straight after typing takes the entry, and adds or removes an opening" {
  tab = open_tab("/")
  tab.resize(each(1400, 390), 900)
  start_with(tab, "36", "48")
  typed = each("48", "4x")
  tab.type("Width of A", typed)
  press_with_mouse(tab, "Add a window or door")
  expect tab.count(css(".opening")) == 2 and tab.value("Width of A") == typed
  if typed == "4x" {
    expect_warning(tab, ["Width of A: “4x” was refused. Still using 36 in."])
  } else {
    expect shutters(tab) == "A1a A1b B1"
  }

  enter(tab, "Width of A", "36")
  tab.type("Width of A", "48")
  press_with_mouse(tab, "Remove B")
  expect shutters(tab) == "A1a A1b" and tab.value("Width of A") == "48"
}
