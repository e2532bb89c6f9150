import test_tabs { BrowserTab, css }

pub fn enter(tab: BrowserTab, field: Str, text: Str) {
  tab.type(field, text)
  tab.press("enter")
}

// The sheets, the pieces, the fasteners and the heaviest piece.
pub fn totals(tab: BrowserTab) -> List<Text> { tab.texts(css(".stats dt + dd")) }

pub fn shutters(tab: BrowserTab) -> Text { tab.texts(css(".wall text")).join(" ") }

// Leaves the page with just one opening, which is A.
pub fn start_with(tab: BrowserTab, width: Str, height: Str) {
  tab.click("Clear it and start your own")
  tab.click("Add a window or door")
  enter(tab, "Width of A", width)
  enter(tab, "Height of A", height)
}

// The attributes of a shape, which are in sixteenths of an inch.
pub fn drawn(tab: BrowserTab, selector: Str, names: [Str]) -> Text {
  names.map(name => tab.attribute(css(selector), name) else "?").join(" ")
}

// The plan on screen, the printout and the copied list each begin with just these refusals.
pub fn expect_warning(tab: BrowserTab, lines: [Text]) {
  heading = "Warning: this plan doesn't use all that was entered."
  for is_printing in [true, false] {
    tab.set_printing(is_printing)
    expect tab.texts(css(".overview > :first-child li")) == lines
    expect tab.is_visible(heading) == not lines.is_empty()
  }

  // This uses the keyboard, since notices from earlier steps can lie over the button.
  tab.click("Shopping")
  tab.press_in("Copy the list", "enter")
  warning = if lines.is_empty() { "" } else { "{heading}\n{lines.join("\n")}\n\n" }
  expect tab.copied() is some(message) and message.starts_with("{warning}Storm shutters\n")
}
