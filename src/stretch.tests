import ./samples { chart_of, steady }

// The ends are given in hundredths of a cell, east and then north.
fn barrier(rows: [Str], from: (Int, Int), to: (Int, Int)) -> Obstacle? {
  stretch = Stretch {
    from: Point { east: from.0 * 100_000, north: from.1 * 100_000 },
    to: Point { east: to.0 * 100_000, north: to.1 * 100_000 },
  }

  stretch.barrier(chart_of(rows, steady(0, 0)))
}

test "land bars a stretch if there's water after it, and excluded water always does" {
  (row, expected) = each<(Str, Obstacle?)>(
    ("....", none),
    (".###", none),
    (".#..", :land),
    (".#.#", :land),
    (".#?#", :land),
    (".x##", :excluded),
    (".#.x", :excluded),
  )
  expect barrier([row], (50, 50), (350, 50)) == expected
}

test "both ends count, and a cell has its south and west edges" {
  expect barrier([".#."], (50, 50), (200, 50)) == :land
  expect barrier([".#."], (50, 50), (199, 50)) is none
  expect barrier([".#."], (250, 50), (100, 50)) is none
  expect barrier(["...", ".x."], (50, 100), (250, 100)) is none
  expect barrier([".x.", "..."], (50, 100), (250, 100)) == :excluded
  expect barrier(["."], (50, 50), (50, 50)) is none
}

test "a line through a corner is in the cell to its northeast, and in no other that it touches" {
  southwest = (50, 50)
  northeast = (150, 150)
  northwest = (50, 150)
  southeast = (150, 50)
  expect barrier(["x.", ".x"], southwest, northeast) is none
  expect barrier(["x.", ".x"], northeast, southwest) is none
  expect barrier(["..", "x."], northwest, southeast) is none
  expect barrier(["..", "x."], southeast, northwest) is none
  expect barrier([".#", ".."], northwest, southeast) == :land
  expect barrier([".#", ".."], southeast, northwest) == :land
}

test "a line that clips a cell by less than a billionth of a degree is in it" {
  stretch = Stretch {
    from: Point { east: 9_999_999, north: 9_999_999 },
    to: Point { east: 15_000_001, north: 15_000_000 },
  }

  expect stretch.barrier(chart_of(["..", ".x"], steady(0, 0))) == :excluded
  expect stretch.barrier(chart_of(["x.", ".."], steady(0, 0))) is none
}
