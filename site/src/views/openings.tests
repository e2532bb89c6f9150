import test_tabs { open_tab }
import ./helpers { enter, shutters, start_with, totals }

with test_tabs

test "clearing the example leaves a bare wall, and a new window goes up on it" {
  tab = open_tab("/")
  tab.click("Clear it and start your own")
  expect tab.is_visible("Add a window or a door, and its shutter will appear on this wall.")
  tab.click("Add a window or door")
  expect tab.is_focused("Name of A")
  expect shutters(tab) == "A1" and totals(tab) == ["1", "1", "18", "33 lb"]
}

test "a door's panel stops at the floor" {
  tab = open_tab("/")
  start_with(tab, "32", `6' 8"`)
  expect tab.value("Height of A") == "80" and tab.is_visible("A1, 40 × 88 in")
  tab.type("Kind of A", "Door")
  expect tab.is_visible("A1, 40 × 84 in")
}

test "the other openings keep their letters when one is removed" {
  tab = open_tab("/")
  tab.click("Remove B")
  tab.click("Add a window or door")
  expect shutters(tab) == "A1 A2 C1 C2 D1a D1b E1"
}

test "many copies are all counted, though only six are drawn" {
  tab = open_tab("/")
  start_with(tab, "36", "48")
  enter(tab, "How many of A", "10")
  expect totals(tab) == ["10", "10", "180", "33 lb"]
  expect shutters(tab) == "A1 A2 A3 A4 A5 A6" and tab.is_visible("+4 more")
  for mistake in ["0", "100", "1.5", ""] { enter(tab, "How many of A", mistake) }
  expect totals(tab) == ["10", "10", "180", "33 lb"]
}

test "a post moves the seam, until it's outside the opening or is cleared" {
  tab = open_tab("/")
  start_with(tab, "72", "60")
  post = "Left side to middle of post of A"
  warning = "That's too near the right side, or beyond it, so the post isn't used."
  enter(tab, post, "30")
  expect tab.is_visible("A1b, 46 × 68 in")
  enter(tab, post, "80")
  expect tab.is_visible(warning) and tab.is_visible("A1a, 40 × 68 in")
  enter(tab, post, "")
  expect not tab.is_visible(warning)
}

test "the house is kept after a reload, and is the same in another tab" {
  tab = open_tab("/")
  other = open_tab("/")
  enter(tab, "Name of A", "Kitchen")
  other.click("Remove D")
  tab.reload()
  expect tab.value("Name of A") == "Kitchen" and shutters(tab) == "A1 A2 B1 B2 B3 C1 C2"
}

test "a save that's been damaged gives way to the example" {
  tab = open_tab("/")
  twin = `{"id":0,"width":500000000,"height":500000000}`
  for damaged in [`{"spacing":0}`, "\{\"openings\":[{twin},{twin}]}"] {
    tab.store(:local, "shutter-job", damaged)
    tab.reload()
    expect tab.is_visible("The house that was saved in this browser couldn't be read.")
    expect totals(tab) == ["5", "9", "142", "45 lb"]
  }
}

test "removing every opening keeps the builder's numbers, and can be undone" {
  tab = open_tab("/")
  enter(tab, "Overlap", "5")
  tab.click("Remove all")
  expect shutters(tab) == "" and tab.value("Overlap") == "5"
  tab.click("Undo")
  expect totals(tab)[1] == "9"
}
