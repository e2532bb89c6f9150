import ./stock { Grain }

fn sheet(grain: Grain) -> Stock { Stock { length: 96, width: 48, kerf: 1, grain } }

test "a panel the size of a sheet is left whole, since it needs no cut" {
  expect divide(48, 96, none, sheet(:either)) == Division { xs: [0, 48], ys: [0, 96] }
  expect divide(96, 48, 40, sheet(:either)) == Division { xs: [0, 96], ys: [0, 48] }
}

test "a panel that only fits when it's turned is split if it may not be" {
  expect divide(60, 40, none, sheet(:level)).piece_count() == 1
  expect divide(60, 40, none, sheet(:upright)) == Division { xs: [0, 30, 60], ys: [0, 40] }
  expect divide(40, 60, none, sheet(:level)) == Division { xs: [0, 40], ys: [0, 30, 60] }
}

test "the split with the fewest pieces wins, and then the one with the shortest seam" {
  expect divide(100, 96, none, sheet(:either)) == Division { xs: [0, 33, 66, 100], ys: [0, 96] }
  expect divide(80, 56, none, sheet(:either)) == Division { xs: [0, 40, 80], ys: [0, 56] }
  expect divide(56, 80, none, sheet(:either)) == Division { xs: [0, 56], ys: [0, 40, 80] }
}

test "a seam goes on a post that's already there" {
  expect divide(56, 80, 20, sheet(:either)) == Division { xs: [0, 20, 56], ys: [0, 80] }
  expect divide(120, 80, 30, sheet(:either)).xs == [0, 30, 75, 120]
}

test "a panel that's too large both ways is split both ways" {
  expect divide(90, 100, none, sheet(:upright)) == Division { xs: [0, 45, 90], ys: [0, 50, 100] }
}
