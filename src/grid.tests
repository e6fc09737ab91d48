import math

test "a grid may be north up, rotated or mirrored" {
  expect is_invertible([500_000.0, 0.05, 0.0, 4_100_000.0, 0.0, -0.05])
  expect is_invertible([0.0, 0.0, 1.0, 0.0, 1.0, 0.0])
  expect is_invertible([8.5, 1e-8, 1e-9, 47.3, 1e-9, -1e-8])
}

test "a grid whose pixels have no area is refused" {
  expect not is_invertible([0.0, 0.0, 0.0, 0.0, 0.0, -1.0])
  expect not is_invertible([0.0, 0.1, 0.3, 0.0, 0.7, 2.1])
  expect not is_invertible([0.0, 1e-200, 0.0, 0.0, 0.0, 1e-200])
}

test "a grid has to be finite" {
  expect not is_invertible([each(F64.nan(), F64.infinity()), 1.0, 0.0, 0.0, 0.0, 1.0])
  expect not is_invertible([0.0, 1e200, 0.0, 0.0, 0.0, 1e200])
}

const metres: Transform = [100.0, 1.0, 0.0, 200.0, 0.0, -1.0]

test "a mapping finds the same place in another grid" {
  turned: Transform = [110.0, 0.0, 2.0, 190.0, 2.0, 0.0]  // Columns go north, and rows go east.
  expect Mapping(turned, metres).apply(1.0, 3.0) == (16.0, 8.0)
  expect Mapping(metres, turned).apply(16.0, 8.0) == (1.0, 3.0)
}

test "a tile that lines up with the grid gets a window of its own size, despite rounding" {
  project: Transform = [500_000.0, 0.1, 0.0, 4_100_000.0, 0.0, -0.1]
  tile: Transform = [500_000.3, 0.1, 0.0, 4_100_000.7, 0.0, -0.1]
  window = window_around(tile, 4, 3, project)
  expect (window.column, window.row, window.width, window.height) == (3, -7, 4, 3)
}

test "a turned tile's window has all of its corners" {
  expect window_around([110.0, 1.0, -1.0, 190.0, -1.0, -1.0], 3, 2, metres) == Window {
    column: 8,
    row: 10,
    width: 5,
    height: 5,
    transform: [108.0, 1.0, 0.0, 190.0, 0.0, -1.0],
  }
}

test "a tile that's smaller than a pixel gets a window of one" {
  window = window_around([100.0, 0.01, 0.0, 200.0, 0.0, -0.01], 2, 2, metres)
  expect (window.width, window.height) == (1, 1)
}

test "a window can't be too large or too far away" {
  expect window_around(metres, 1 << 14, 1 << 13, metres).height == 1 << 13
  expect window_around(metres, 1 << 14, (1 << 13) + 1, metres) fails :too_large
  expect window_around([0.0, 1e9, 0.0, 0.0, 0.0, -1e9], 1, 1, metres) fails :too_large
  expect window_around([each(1e12, -1e308), 1.0, 0.0, 0.0, 0.0, -1.0], 1, 1, metres) fails :too_far
}

test "a tile that's both too large and too far away is refused for what's wrong with its columns" {
  expect window_around([0.0, 1e9, 0.0, each(8e10, 1e12), 0.0, -1.0], 1, 1, metres) fails :too_large
  expect window_around([each(8e10, 1e12), 1.0, 0.0, 0.0, 0.0, -1e9], 1, 1, metres) fails :too_far
}

test "any two grids give a window or a misfit" (tile: [F64; 6], project: [F64; 6], width: u16) {
  if not (is_invertible(tile) and is_invertible(project)) { return }
  _ = window_around(tile, Int(width) + 1, 3, project) catch _ { return }
}

test "a tile is refused where rounding would put its window beside its pixels" {
  // These axes are nearly parallel. The window began at column 77,415,155, and left out 24 pixels.
  project: Transform = [0.0, 1.0, 1.0, 0.0, 1.0, 1.000000002]
  tile: Transform = [77_415_159.0, 3.0, 3.0, 77_415_159.0, 3.0, 3.0000000059999996]
  expect window_around(tile, 4, 4, project) fails :too_far

  // Near the project's corner, floats are precise enough even for these.
  near: Transform = [10.0, 3.0, 3.0, 10.0, 3.0, 3.0000000059999996]
  expect window_around(near, 4, 4, project).column == 10
}

type Hundredths = Int where -100 <= it <= 100

// A grid at any angle, whose pixels may be stretched ten to one, and sheared by up to 63 degrees.
data Shape { turn: u8, stretch: Hundredths, shear: Hundredths }

fn Shape.at(self, x: F64, y: F64, size: F64) -> Transform {
  angle = F64(@turn) * math.tau / 256.0
  (cos, sin) = (size * angle.cos(), size * angle.sin())
  (height, shear) = (F64(10.0).pow(F64(@stretch) / 100.0), F64(@shear) / 50.0)
  [x, cos, height * (shear * cos - sin), y, sin, height * (shear * sin + cos)]
}

test "a likely tile is accepted, even a billion pixels from its project's corner" (
  tile_shape: Shape,
  project_shape: Shape,
  scale: Hundredths,
  column: Hundredths,
  row: Hundredths,
) {
  project = project_shape.at(0.0, 0.0, 0.01)
  (x, y) = locate(project, F64(column) * 1e7, F64(row) * 1e7)
  tile = tile_shape.at(x, y, F64(10.0).pow(F64(scale) / 50.0 - 3.0))
  expect window_around(tile, 1, 1, project) succeeds
}

test "a turned tile is accepted right up to the limit of 2^36 pixels" {
  far = F64(max_offset - 100)
  tile =
    Shape { turn: each(u8(0), 13, 32), stretch: 0, shear: 0 }.at(far, -far, each(1e-6, 0.3, 7.0))
  expect window_around(tile, 4, 3, [0.0, 1.0, 0.0, 0.0, 0.0, -1.0]) succeeds
}

// These count twentieths of a project's pixel, so that many fall just on a quarter or an edge.
pub type Place = Int where -30 <= it <= 30
pub type Stride = Int where 1 <= it <= 5
pub type Count = Int where 1 <= it <= 8

// The model follows README.md's rule for a result's rectangle, in whole numbers. It returns the
// first pixel between two corners, and how many there are.
pub fn model_span(one: Int, other: Int) -> (Int, Int) {
  (low, high) = (min(one, other), max(one, other))
  var (first, last) = (low.floor_div(20), high.floor_div(20))
  if 20 * (first + 1) - low <= 5 { first += 1 }
  if high - 20 * last <= 5 { last -= 1 }
  if first <= last { (first, last - first + 1) } else { ((low + high).floor_div(40), 1) }
}

test "a window matches a plain model, however its corners are rounded" (
  corner: [Place; 2],
  stride: [Stride; 2],
  count: [Count; 2],
  is_flipped: Bool,
) {
  (across, down) = (if is_flipped { -stride[0] } else { stride[0] }, stride[1])
  project: Transform = [500_000.0, 0.02, 0.0, 9_100_000.0, 0.0, -0.02]
  (x, y) = (500_000.0 + F64(corner[0]) / 1000.0, 9_100_000.0 - F64(corner[1]) / 1000.0)
  tile: Transform = [x, F64(across) / 1000.0, 0.0, y, 0.0, -F64(down) / 1000.0]
  window = window_around(tile, count[0], count[1], project)
  expect (window.column, window.width) == model_span(corner[0], corner[0] + across * count[0])
  expect (window.row, window.height) == model_span(corner[1], corner[1] + down * count[1])
}

test "one tile's outline gives its window, and so do its pieces' at any angle" (
  tile_shape: Shape,
  project_shape: Shape,
  corner: [Place; 2],
  stride: Stride,
  sizes: [Count; 3],
) {
  project = project_shape.at(0.0, 0.0, 1.0)
  tile = tile_shape.at(F64(corner[0]) / 20.0, F64(corner[1]) / 20.0, F64(stride) / 20.0)
  [left, right, height] = sizes
  window = window_around(tile, left + right, height, project)
  expected = Rect {
    column: window.column,
    row: window.row,
    width: window.width,
    height: window.height,
  }

  expect Outline(tile, left + right, height, project).rect() == expected

  rest = Outline(moved(tile, left, 0) else panic("it's near"), right, height, project)
  expect Outline(tile, left, height, project).joined(rest).rect() == expected
}
