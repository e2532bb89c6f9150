import test_tabs { css, open_tab }
import ./helpers { enter, totals }

with test_tabs

test "a size that can't be used stays to be corrected, and the plan keeps the last good one" {
  tab = open_tab("/")
  enter(tab, "Width of A", "three feet")
  expect tab.texts(css("small.danger")) == [`Write it like 36 1/2 or 3' 6". Still using 36 in.`]
  enter(tab, "Width of A", "3")
  expect tab.texts(css("small.danger")) == ["Enter 3 15/16 to 360 in. Still using 36 in."]
  expect tab.value("Width of A") == "3" and totals(tab) == ["5", "9", "142", "45 lb"]
  enter(tab, "Width of A", "")
  expect tab.count(css("small.danger")) == 1
  enter(tab, "Width of A", "3'")
  expect tab.value("Width of A") == "36" and tab.count(css("small.danger")) == 0
}

test "an example in a field's message stays on one line, however wide the field is" {
  tab = open_tab("/")
  enter(tab, "Width of A", "three feet")
  for width in 320..=480 by 10 {
    tab.resize(width, 900)
    boxes = ["36 1/2", `3' 6"`].map(text => tab.bounding_box(css(".sample", text: text)))
    expect boxes.all(box => box.height < 20.0)
  }
}
