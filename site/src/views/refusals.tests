import test_tabs { BrowserTab, css, open_tab }
import ./helpers { enter, expect_warning, start_with }

with test_tabs

test "the plan, the printout and the copied list begin with each entry that's refused" {
  tab = open_tab("/")
  start_with(tab, "36", "48")
  enter(tab, "Height of A", "6 ft. 8 in")
  enter(tab, "Overlap", "abc")
  height = "Height of A: “6 ft. 8 in” was refused. Still using 48 in."
  overlap = "Overlap: “abc” was refused. Still using 4 in."
  expect_warning(tab, [height, overlap])
  expect tab.is_enabled("Print the plan")
  enter(tab, "Height of A", "80")
  expect_warning(tab, [overlap])
  enter(tab, "Overlap", "4")
  expect_warning(tab, [])
}

test "a post that isn't used is in the warning" {
  tab = open_tab("/")
  post = "Left side to middle of post of D"
  for typed in ["80", "middle"] {
    enter(tab, post, typed)
    expect_warning(tab, ["{post}: “{typed}” was refused. Still using none."])
  }

  enter(tab, post, "")
  expect_warning(tab, [])
}

// Finds the fields on the page itself, so that one that's added later is tried too. A name can be
// anything, and so is never refused.
fn fields_that_can_refuse(tab: BrowserTab) -> List<Text> {
  var names = List<Text>()
  selector = "input:not([id^=name])"
  tab.focus("Print the plan")
  while names.size < tab.count(css(selector)) {
    tab.press("tab")
    if tab.count(css("{selector}:focus")) == 1 { names.push(tab.name_of(css(":focus"))) }
  }

  names
}

test "whichever fields refuse an entry, the warning has each of them, with what it still uses" {
  set_time_limit(120s)
  tab = open_tab("/")
  start_with(tab, "72", "60")
  enter(tab, "Left side to middle of post of A", "30")
  (units, symbol) = each(("Inches", "in"), ("Metric", "cm"))
  tab.click(units)
  fields = fields_that_can_refuse(tab).map(name => (name, tab.value(name)))
  lines = fields.map(((name, kept)) => {
    in_use = if name.starts_with("How many") { kept } else { "{kept} {symbol}" }
    "{name}: “0” was refused. Still using {in_use}."
  })

  for (name, _) in fields { enter(tab, name, "0") }
  expect_warning(tab, lines)
  for (name, kept) in fields[1..] { enter(tab, name, kept) }
  expect_warning(tab, lines[..1])
}

test "a refusal goes with its opening, or when its field is given another value" {
  tab = open_tab("/")
  enter(tab, "Width of A", "40")
  enter(tab, "Width of A", "")
  enter(tab, "How many of D", "1.5")
  count = "How many of D: “1.5” was refused. Still using 1."
  expect_warning(tab, ["Width of A: A blank was refused. Still using 40 in.", count])
  tab.click("Undo")
  expect_warning(tab, [count])
  tab.click("Remove D")
  tab.click("Add a window or door")
  expect_warning(tab, [])
}

test "switching units drops a refused length, but not a refused count" {
  tab = open_tab("/")
  start_with(tab, "36", "48")
  enter(tab, "How many of A", "0")
  enter(tab, "Width of A", "wide")
  count = "How many of A: “0” was refused. Still using 1."
  expect_warning(tab, [count, "Width of A: “wide” was refused. Still using 36 in."])
  tab.click("Metric")
  expect (tab.value("Width of A"), tab.value("How many of A")) == ("91.5", "0")
  expect_warning(tab, [count])
}

test "a refused post or seam outlasts a moment with no plan" {
  tab = open_tab("/")
  start_with(tab, "72", "48")
  field = each("Left side to middle of post of A", "Left side to upright seam of A")
  enter(tab, field, "30 in.")
  if each(true, false) {
    enter(tab, "Overlap", "1 1/2")
    enter(tab, "Edge distance", "1/2")
  } else {
    enter(tab, "Overlap", "1")
    tab.click("Undo")
  }

  expect tab.value(field) == "30 in."
  expect_warning(tab, ["{field}: “30 in.” was refused. Still using none."])
}

// Between them, these leave no plan, a whole panel, a panel in many parts, a post and a seam.
const sizes_to_try: List<Text> = ["1", "30", "96", "192"]

test "whichever length is changed, every other field keeps its refusal and its warning" {
  set_time_limit(5m)
  tab = open_tab("/")
  start_with(tab, "72", "48")
  fields = fields_that_can_refuse(tab)
  for name in fields { enter(tab, name, "-1") }
  for changed in fields {
    for size in sizes_to_try {
      before = tab.stored(:local, "shutter-job")
      enter(tab, changed, size)
      warning = tab.texts(css(".overview li"))
      for name in fields.filter(it => it != changed) {
        expect warning.any(line => line.starts_with("{name}: “-1” was refused."))
        expect tab.value(name) == "-1"
      }

      enter(tab, changed, "-1")
      if tab.stored(:local, "shutter-job") != before {
        tab.click("Undo")
        enter(tab, changed, "-1")
      }
    }
  }
}

test "a seam's refusal outlasts an entry in the other direction" {
  tab = open_tab("/")
  start_with(tab, "48", "48")
  upright = "Left side to upright seam of A"
  enter(tab, upright, "12")
  enter(tab, upright, "30 in.")
  enter(tab, "Top to level seam of A", "12")
  expect_warning(tab, ["{upright}: “30 in.” was refused. Still using none."])
}

test "a field that stays only for its refusal can refuse again, and goes once it's cleared" {
  tab = open_tab("/")
  start_with(tab, "72", "48")
  field = each("Left side to middle of post of A", "Top to level seam of A")
  enter(tab, field, "30 in.")
  enter(tab, "Width of A", "36")
  enter(tab, field, "middle")
  expect_warning(tab, ["{field}: “middle” was refused. Still using none."])
  enter(tab, field, "")
  expect_warning(tab, [])
  expect not tab.is_visible(field)
}
