test "a grid may be north up, rotated or mirrored" {
  expect is_invertible([500_000.0, 0.05, 0.0, 4_100_000.0, 0.0, -0.05])
  expect is_invertible([0.0, 0.0, 1.0, 0.0, 1.0, 0.0])
  expect is_invertible([8.5, 1e-8, 1e-9, 47.3, 1e-9, -1e-8])
}

test "a grid whose pixels have no area is refused" {
  expect not is_invertible([0.0, 0.0, 0.0, 0.0, 0.0, -1.0])
  expect not is_invertible([0.0, 0.1, 0.3, 0.0, 0.7, 2.1])
  expect not is_invertible([0.0, 1e-200, 0.0, 0.0, 0.0, 1e-200])
}

test "a grid has to be finite" {
  expect not is_invertible([each(F64.nan(), F64.infinity()), 1.0, 0.0, 0.0, 0.0, 1.0])
  expect not is_invertible([0.0, 1e200, 0.0, 0.0, 0.0, 1e200])
}

const metres: Transform = [100.0, 1.0, 0.0, 200.0, 0.0, -1.0]

test "a mapping finds the same place in another grid" {
  turned: Transform = [110.0, 0.0, 2.0, 190.0, 2.0, 0.0]  // Columns go north, and rows go east.
  expect Mapping(turned, metres).apply(1.0, 3.0) == (16.0, 8.0)
  expect Mapping(metres, turned).apply(16.0, 8.0) == (1.0, 3.0)
}

test "a tile that lines up with the grid gets a window of its own size, despite rounding" {
  project: Transform = [500_000.0, 0.1, 0.0, 4_100_000.0, 0.0, -0.1]
  tile: Transform = [500_000.3, 0.1, 0.0, 4_100_000.7, 0.0, -0.1]
  window = window_around(tile, 4, 3, project)
  expect (window.column, window.row, window.width, window.height) == (3, -7, 4, 3)
}

test "a turned tile's window has all of its corners" {
  expect window_around([110.0, 1.0, -1.0, 190.0, -1.0, -1.0], 3, 2, metres) == Window {
    column: 8,
    row: 10,
    width: 5,
    height: 5,
    transform: [108.0, 1.0, 0.0, 190.0, 0.0, -1.0],
  }
}

test "a tile that's smaller than a pixel gets a window of one" {
  window = window_around([100.0, 0.01, 0.0, 200.0, 0.0, -0.01], 2, 2, metres)
  expect (window.width, window.height) == (1, 1)
}

test "a window can't be too large or too far away" {
  expect window_around(metres, 1 << 14, 1 << 13, metres).height == 1 << 13
  expect window_around(metres, 1 << 14, (1 << 13) + 1, metres) fails :too_large
  expect window_around([0.0, 1e9, 0.0, 0.0, 0.0, -1e9], 1, 1, metres) fails :too_large
  expect window_around([each(1e12, -1e308), 1.0, 0.0, 0.0, 0.0, -1.0], 1, 1, metres) fails :too_far
}

test "any two grids give a window or a misfit" (tile: [F64; 6], project: [F64; 6], width: u16) {
  if not (is_invertible(tile) and is_invertible(project)) { return }
  _ = window_around(tile, Int(width) + 1, 3, project) catch _ { return }
}
