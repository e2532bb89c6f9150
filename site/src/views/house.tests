import test_tabs { open_tab }
import ./helpers { drawn, start_with }

with test_tabs

test "a shutter on the wall has its panel's shape and fasteners" {
  tab = open_tab("/")
  start_with(tab, "4", "6")
  expect drawn(tab, ".wall rect", ["width", "height"]) == "192 224"
  expect drawn(tab, ".wall path", ["d"]) == "M16 16h0M176 16h0M176 208h0M16 208h0"
}
