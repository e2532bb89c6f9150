import json
import test_tabs { BrowserTab, css, open_blank_tab, open_tab, role }
import ../rules/example { example_job }
import ./helpers { enter, press_with_mouse, shutters, start_with }

with test_tabs

// The first brings more fields, the second a message, and the third takes fields away.
const entries: List<(Text, Text)> = [("Width of A", "48"), ("Overlap", "4x"), ("Height of D", "30")]

const buttons: List<Text> = ["Metric", "Remove C", "Add a window or door", "Remove all", "Drilling"]

// What's saved, and all that the page shows.
fn outcome(tab: BrowserTab) -> (Text?, Text) { (tab.stored(:local, "shutter-job"), tab.screen()) }

test "a press straight after typing ends as if Enter had come first, wherever the button goes" {
  set_time_limit(5m)
  tab = open_blank_tab()
  (width, is_touch) = each((1400, false), (390, false), (390, true))
  tab.resize(width, 900)
  if is_touch { tab.add_touch_screen() }
  tab.visit("/")
  for (field, typed) in entries {
    for button in buttons {
      var outcomes = List<(Text?, Text)>()
      for presses_enter in [true, false] {
        tab.store(:local, "shutter-job", json.encode(example_job))
        tab.reload()
        tab.type(field, typed)
        if presses_enter { tab.press("enter") }
        if is_touch { tab.tap(button) } else { press_with_mouse(tab, button) }
        outcomes.push(outcome(tab))
      }

      expect outcomes[0] == outcomes[1]
    }
  }
}

test "a button does its job even if the entry takes it off the page" {
  tab = open_tab("/")
  tab.type("Width of A", "48")
  press_with_mouse(tab, "Clear it and start your own")
  expect shutters(tab) == ""
  tab.click("Undo")
  expect tab.value("Width of A") == "48"
}

test "a list that's copied straight after typing is for what was typed" {
  tab = open_tab("/")
  start_with(tab, "36", "48")
  tab.click("Shopping")
  tab.type("How many of A", "7")
  press_with_mouse(tab, "Copy the list")
  expect tab.copied() is some(message) and message.lines()[1].starts_with("7 × Exterior pine")
}

test "a press that's let go elsewhere does nothing, and the field can still be finished" {
  tab = open_tab("/")
  tab.type("Width of A", "48")
  tab.hover("Remove A")
  tab.pointer_down()
  tab.point_at("Remove A", -100.0, 0.0)
  tab.pointer_up()
  tab.press("enter")
  expect shutters(tab).starts_with("A1a A1b A2a A2b B1")
}

test "a button that's clicked after typing has the focus, but no ring or tip as if from a key" {
  tab = open_tab("/")
  enter(tab, "Width of A", "40")
  tab.type("Width of A", "48")
  press_with_mouse(tab, "Undo")
  expect tab.value("Width of A") == "40" and tab.is_focused(role(:button, "Undo"))
  expect tab.count(css(":focus-visible")) == 0
}
