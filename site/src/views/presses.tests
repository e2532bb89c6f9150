import json
import test_tabs { BrowserTab, css, open_blank_tab, open_tab, role, wait }
import ../rules/example { example_job }
import ./helpers { enter, expect_warning, shutters, start_with }

with test_tabs

// The page has time to be drawn while the button is down, and the pointer stays where it is.
fn press_with_mouse(tab: BrowserTab, control: Str) {
  tab.hover(control)
  tab.pointer_down()
  wait(100ms)
  tab.pointer_up()
}

test "a press straight after typing takes the entry, and adds or removes an opening" {
  tab = open_tab("/")
  tab.resize(each(1400, 390), 900)
  start_with(tab, "36", "48")
  typed = each("48", "4x")
  tab.type("Width of A", typed)
  press_with_mouse(tab, "Add a window or door")
  expect tab.count(css(".opening")) == 2 and tab.value("Width of A") == typed
  if typed == "4x" {
    expect_warning(tab, ["Width of A: “4x” was refused. Still using 36 in."])
  } else {
    expect shutters(tab) == "A1a A1b B1"
  }

  enter(tab, "Width of A", "36")
  tab.type("Width of A", "48")
  press_with_mouse(tab, "Remove B")
  expect shutters(tab) == "A1a A1b" and tab.value("Width of A") == "48"
}

// The first brings more fields, the second a message, and the third takes fields away.
const entries: List<(Text, Text)> = [("Width of A", "48"), ("Overlap", "4x"), ("Height of D", "30")]

const buttons: List<Text> = ["Metric", "Remove C", "Add a window or door", "Remove all", "Drilling"]

// What's saved, and all that the page shows.
fn outcome(tab: BrowserTab) -> (Text?, Text) { (tab.stored(:local, "shutter-job"), tab.screen()) }

test "a press straight after typing ends as if Enter had come first, wherever the button goes" {
  set_time_limit(5m)
  tab = open_blank_tab()
  (width, is_touch) = each((1400, false), (390, false), (390, true))
  tab.resize(width, 900)
  if is_touch { tab.add_touch_screen() }
  tab.visit("/")
  for (field, typed) in entries {
    for button in buttons {
      var outcomes = List<(Text?, Text)>()
      for presses_enter in [true, false] {
        tab.store(:local, "shutter-job", json.encode(example_job))
        tab.reload()
        tab.type(field, typed)
        if presses_enter { tab.press("enter") }
        if is_touch { tab.tap(button) } else { press_with_mouse(tab, button) }
        outcomes.push(outcome(tab))
      }

      expect outcomes[0] == outcomes[1]
    }
  }
}

test "a button does its job even if the entry takes it off the page" {
  tab = open_tab("/")
  tab.type("Width of A", "48")
  press_with_mouse(tab, "Clear it and start your own")
  expect shutters(tab) == ""
  tab.click("Undo")
  expect tab.value("Width of A") == "48"
}

test "a half-finished entry is taken in the units that it was typed in" {
  tab = open_tab("/")
  enter(tab, "Height of A", "tall")
  tab.type("Width of A", "40")
  tab.click("Metric")
  expect tab.value("Width of A") == "101.6"
  expect tab.value("Height of A") == "122" and tab.count(css("small.danger")) == 0
}

test "a list that's copied straight after typing is for what was typed" {
  tab = open_tab("/")
  start_with(tab, "36", "48")
  tab.click("Shopping")
  tab.type("How many of A", "7")
  press_with_mouse(tab, "Copy the list")
  expect tab.copied() is some(message) and message.lines()[1].starts_with("7 × Exterior pine")
}

test "an entry that's refused as the focus leaves for a button is in the warning" {
  tab = open_tab("/")
  tab.click("Shopping")
  enter(tab, "Overlap", "abc")
  tab.type("Overlap", "wide")
  tab.click("Copy the list")
  expect tab.copied() is some(message) and message.lines()[1].starts_with("Overlap: “wide”")
}

test "the warning, or a refused count, doesn't push a button out from under a click" {
  tab = open_tab("/")
  before = tab.bounding_box("Drilling")
  tab.type("Overlap", "abc")
  tab.click("Drilling")
  expect tab.bounding_box("Drilling") == before and tab.is_visible(css("#drilling"))
  expect tab.count(css(".overview li")) == 1
  tab.type("How many of A", "0")
  tab.click("Remove B")
  expect tab.is_visible("How many of A: Enter a number from 1 to 99.")
  expect tab.count(css(".opening")) == 3
}

test "a press that's let go elsewhere does nothing, and the field can still be finished" {
  tab = open_tab("/")
  tab.type("Width of A", "48")
  tab.hover("Remove A")
  tab.pointer_down()
  tab.point_at("Remove A", -100.0, 0.0)
  tab.pointer_up()
  tab.press("enter")
  expect shutters(tab).starts_with("A1a A1b A2a A2b B1")
}

test "a button that's clicked after typing has the focus, but no ring or tip as if from a key" {
  tab = open_tab("/")
  enter(tab, "Width of A", "40")
  tab.type("Width of A", "48")
  press_with_mouse(tab, "Undo")
  expect tab.value("Width of A") == "40" and tab.is_focused(role(:button, "Undo"))
  expect tab.count(css(":focus-visible")) == 0
}
