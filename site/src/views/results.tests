import test_tabs { BrowserTab, css, open_tab }
import ./helpers { enter, start_with }

with test_tabs

// The plan on screen, the printout and the copied list each begin with just these refusals.
fn expect_warning(tab: BrowserTab, lines: [Text]) {
  heading = "Warning: this plan doesn't use all that was entered."
  for is_printing in [true, false] {
    tab.set_printing(is_printing)
    expect tab.texts(css(".overview > :first-child li")) == lines
    expect tab.is_visible(heading) == not lines.is_empty()
  }

  tab.click("Shopping")
  tab.click("Copy the list")
  warning = if lines.is_empty() { "" } else { "{heading}\n{lines.join("\n")}\n\n" }
  expect tab.copied() is some(message) and message.starts_with("{warning}Storm shutters\n")
}

test "the plan, the printout and the copied list begin with each entry that's refused" {
  tab = open_tab("/")
  start_with(tab, "36", "48")
  enter(tab, "Height of A", "6 ft. 8 in")
  enter(tab, "Overlap", "abc")
  height = "Height of A: “6 ft. 8 in” was refused. Still using 48 in."
  overlap = "Overlap: “abc” was refused. Still using 4 in."
  expect_warning(tab, [height, overlap])
  expect tab.is_enabled("Print the plan")
  enter(tab, "Height of A", "80")
  expect_warning(tab, [overlap])
  enter(tab, "Overlap", "4")
  expect_warning(tab, [])
}
