import ./seams { Division, divide }

fn seams_of(width: Int, height: Int, post: Int?, grain: Grain) -> Division {
  sizes = Sizes { width, height, post, short: 48, long: 96, per_mark: 1 }
  divide(best_split(sizes, sizes, grain, :window) else panic("nothing is trimmed"))
}

test "a panel the size of a sheet is left whole, since it needs no cut" {
  expect seams_of(48, 96, none, :either) == Division { xs: [0, 48], ys: [0, 96] }
  expect seams_of(96, 48, 40, :either) == Division { xs: [0, 96], ys: [0, 48] }
}

test "a panel that only fits when it's turned is split if it may not be" {
  expect seams_of(60, 40, none, :level).piece_count() == 1
  expect seams_of(60, 40, none, :upright) == Division { xs: [0, 30, 60], ys: [0, 40] }
  expect seams_of(40, 60, none, :level) == Division { xs: [0, 40], ys: [0, 30, 60] }
}

test "the split with the fewest pieces wins, and then the one with the shortest seam" {
  expect seams_of(100, 96, none, :either) == Division { xs: [0, 33, 66, 100], ys: [0, 96] }
  expect seams_of(80, 56, none, :either) == Division { xs: [0, 40, 80], ys: [0, 56] }
  expect seams_of(56, 80, none, :either) == Division { xs: [0, 56], ys: [0, 40, 80] }
}

test "a seam goes on a post that's already there" {
  expect seams_of(56, 80, 20, :either) == Division { xs: [0, 20, 56], ys: [0, 80] }
  expect seams_of(120, 80, 30, :either).xs == [0, 30, 75, 120]
}

test "a panel that's too large both ways is split both ways" {
  expect seams_of(90, 100, none, :upright) == Division { xs: [0, 45, 90], ys: [0, 50, 100] }
}
