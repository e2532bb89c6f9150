test "inches are written with their fraction in its lowest terms" {
  written = [0, 1, 2, 16, 584, 591].map(marks => Units.inches.figure(marks))
  expect written == ["0", "1/16", "1/8", "1", "36 1/2", "36 15/16"]
}

test "millimeters are written as centimeters" {
  expect Units.metric.measure(3) == "0.3 cm"
  expect Units.metric.dimensions(915, 2440) == "91.5 × 244 cm"
}

test "a length between two marks goes to the one that's asked for" {
  expect Units.metric.marks(foot, :up) == 305
  expect Units.metric.marks(foot, :down) == 304
  expect Units.inches.marks(foot, each(Rounding.up, Rounding.down)) == 192
}
