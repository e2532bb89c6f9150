import json
import test_tabs { BrowserTab, open_blank_tab, open_tab }
import ../rules/example { example_job }
import ./helpers { press_with_mouse, shutters }

with test_tabs

// The first brings more fields, the second a message, and the third takes fields away.
const entries: List<(Text, Text)> = [("Width of A", "48"), ("Overlap", "4x"), ("Height of D", "30")]

const buttons: List<Text> = ["Metric", "Remove C", "Add a window or door", "Remove all", "Drilling"]

// What's saved, and all that the page shows.
fn outcome(tab: BrowserTab) -> (Text?, Text) { (tab.stored(:local, "shutter-job"), tab.screen()) }

test "a press straight after typing ends as if Enter had come first, wherever the button goes" {
  set_time_limit(5m)
  tab = open_blank_tab()
  (width, is_touch) = each((1400, false), (390, false), (390, true))
  tab.resize(width, 900)
  if is_touch { tab.add_touch_screen() }
  tab.visit("/")
  for (field, typed) in entries {
    for button in buttons {
      var outcomes = List<(Text?, Text)>()
      for presses_enter in [true, false] {
        tab.store(:local, "shutter-job", json.encode(example_job))
        tab.reload()
        tab.type(field, typed)
        if presses_enter { tab.press("enter") }
        if is_touch { tab.tap(button) } else { press_with_mouse(tab, button) }
        outcomes.push(outcome(tab))
      }

      expect outcomes[0] == outcomes[1]
    }
  }
}

test "a button does its job even if the entry takes it off the page" {
  tab = open_tab("/")
  tab.type("Width of A", "48")
  press_with_mouse(tab, "Clear it and start your own")
  expect shutters(tab) == ""
  tab.click("Undo")
  expect tab.value("Width of A") == "48"
}
