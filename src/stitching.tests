import math
import ./grid { Transform }
import ./pixels

pub const metres: Transform = [100.0, 1.0, 0.0, 200.0, 0.0, -1.0]

pub data TestTile {
  transform: Transform,
  width: Int,
  values: List<F32>,
  nodata: F32? = none,
  flight: Size = 0,
}

pub fn TestTile.height(self) -> Int { @values.size / @width }

pub fn TestTile.footprint(self, project: Transform) -> Footprint {
  Footprint(@transform, @width, @height(), project)
}

pub fn TestTile.patch(self, project: Transform, block: Rect) -> Patch? {
  tile = @footprint(project)
  crop = try tile.crop(block)
  values = List.filled_by(crop.pixel_count(), i => {
    @values[(crop.row + i / crop.width) * @width + crop.column + i % crop.width]
  })

  bytes = pixels.encode(values)
  Patch {
    flight: @flight,
    tile,
    crop,
    pixels: Raster { width: crop.width, height: crop.height, nodata: @nodata, bytes },
  }
}

pub fn stitch(
  tiles: [TestTile],
  project: Transform,
  block: Rect,
  threshold: Threshold,
) -> List<F32?> {
  patches = tiles.filter_map(tile => tile.patch(project, block))
  pixels.decode(render(patches, block, threshold, Int.max_value()).0)
}

fn at(x: F64, take values: List<F32>, nodata: F32? = none, y: F64 = 200.0) -> TestTile {
  TestTile { transform: [x, 1.0, 0.0, y, 0.0, -1.0], width: values.size, values, nodata }
}

fn row_of(tiles: [TestTile], threshold: Threshold) -> List<F32?> {
  stitch(tiles, metres, Rect { column: 0, row: 0, width: 5, height: 1 }, threshold)
}

const a = at(100.5, [10.0, 20.0])
const b = at(102.5, [30.0, 40.0])

test "touching tiles have no seam, even if the lender is outside the block" {
  expect row_of([a, b], 1.0) == [none, 15.0, 25.0, 35.0, none]
  expect row_of([at(100.5, [10.0, 20.0, 30.0, 40.0])], 1.0) == [none, 15.0, 25.0, 35.0, none]
  expect stitch([a, b], metres, Rect { column: 2, row: 0, width: 1, height: 2 }, 1.0)
    == [25.0, none]
}

test "a neighbour is borrowed across a corner too" {
  tiles = [
    at(100.5, [10.0], y: 199.5),
    at(101.5, [20.0], y: 199.5),
    at(100.5, [30.0], y: 198.5),
    at(101.5, [40.0], y: 198.5),
  ]

  expect stitch(tiles, metres, Rect { column: 0, row: 0, width: 3, height: 3 }, 0.5)
    == [none, 15.0, none, 20.0, 25.0, none, none, none, none]
}

test "each tile's pixels are judged by its own marker" {
  overlapping = [at(100.0, [10.0, 20.0, -9999.0], -9999.0), at(101.0, [40.0, 50.0, 0.0, 70.0], 0.0)]
  expect row_of(overlapping, 0.5) == [10.0, 30.0, 50.0, none, 70.0]
  expect row_of([at(100.5, [10.0, -9999.0], -9999.0), b], 0.5) == [10.0, 10.0, 30.0, 35.0, none]
  expect row_of([a, at(102.5, [30.0, 40.0], 20.0)], 1.0) == [none, 15.0, 25.0, 35.0, none]
}

test "tiles line up to within a hundredth of a pixel" {
  expect row_of([a, at(102.25, b.values)], 1.0) == [none, 15.0, none, 37.5, none]
  expect row_of([a, at(102.4921875, b.values)], 1.0) == [none, 15.0, 25.078125, 35.078125, none]
  expect row_of([a, at(102.49, b.values)], 1.0)[2] is not none
  expect row_of([a, at(102.4899, b.values)], 1.0)[2] is none
  expect row_of([TestTile { ..a, transform: [100.5, 1.0, 0.0, 200.0, 0.0, -1.001] }, b], 1.0)[2]
    is none
}

test "samples that miss the threshold don't add up, and several lenders give their mean" {
  expect row_of([a, a], 1.0) == [none, 15.0, none, none, none]
  expect row_of([a, b, at(100.5, [10.0, 60.0])], 1.0) == [none, 25.0, 35.0, 35.0, none]
}

test "the mean of the largest floats doesn't overflow" {
  huge = at(100.0, [F32.max_value(), -F32.max_value()])
  expect row_of([huge, huge, huge], 1.0)[..2] == [F32.max_value(), -F32.max_value()]
}

test "rendering stops at its limit on effort, but not before one pixel" {
  block = Rect { column: 0, row: 0, width: 5, height: 1 }
  patches = [a, b].filter_map(tile => tile.patch(metres, block))
  (whole, effort) = render(patches, block, 1.0, Int.max_value())
  expect render(patches, block, 1.0, 0).0 == whole[..4]
  half = render(patches, block, 1.0, effort / 2).0
  expect 4 < half.size < whole.size and whole.starts_with(half)
}

type Near = Int where -3 <= it <= 3
type Length = Int where 1 <= it <= 3
type Percent = Int where 1 <= it <= 100

// A grid at any angle, whose pixels are 0.3 to 2.9 of the project's across.
pub data Pose { turn: u8, size: u8, is_mirrored: Bool, east: u8, north: u8 }

// Returns the grid that starts at one of this one's pixels.
pub fn Pose.moved(self, column: F64, row: F64) -> Transform {
  (angle, size) = (F64(@turn) * math.tau / 256.0, 0.3 + F64(@size) / 100.0)
  down = if @is_mirrored { size } else { -size }
  (t1, t2, t4, t5) =
    (size * angle.cos(), -down * angle.sin(), size * angle.sin(), down * angle.cos())
  (x, y) = (100.0 + F64(@east) / 257.0, 200.0 + F64(@north) / 257.0)
  [x + column * t1 + row * t2, t1, t2, y + column * t4 + row * t5, t4, t5]
}

// These are in pixels. Lining up isn't transitive, since `over` and `under` each do with `exact`.
table Slip | by: F64 {
  exact    | 0.0
  over     | 0.007
  under    | -0.007
  apart    | 0.3
}

// A tile that's on one of two grids, or nearly. Each tile's marker is another's data.
pub data Drawn {
  flight: Length,
  is_on_second: Bool,
  column: Near,
  row: Near,
  slips: [Slip; 2],
  width: Length,
  height: Length,
  values: [Near; 9],
  nodata: Near?,
}

pub fn Drawn.tile(self, poses: [Pose; 2]) -> TestTile {
  pose = poses[if @is_on_second { 1 } else { 0 }]
  transform = pose.moved(F64(@column) + @slips[0].by, F64(@row) + @slips[1].by)
  values = @values[..@width * @height].map(value => F32(value))
  TestTile {
    transform,
    width: @width,
    values,
    nodata: @nodata.map(marker => F32(marker)),
    flight: @flight,
  }
}

// The model follows README.md's rules for a mosaic's pixels, through map coordinates, and asks
// every tile each time.
fn TestTile.position_of(self, x: F64, y: F64) -> (F64, F64) {
  [t0, t1, t2, t3, t4, t5] = @transform
  determinant = t1 * t5 - t2 * t4
  ((t5 * (x - t0) - t2 * (y - t3)) / determinant, (t1 * (y - t3) - t4 * (x - t0)) / determinant)
}

fn TestTile.has(self, x: F64, y: F64) -> Bool {
  0.0 <= x < F64(@width) and 0.0 <= y < F64(@height())
}

fn TestTile.valid_at(self, x: F64, y: F64) -> F64? {
  if not @has(x, y) { return none }
  value = @values[(y * F64(@width) + x).to_int() else panic("it's small")]
  if @nodata == value { none } else { F64(value) }
}

fn model_mean(values: [F64]) -> F64? {
  if values.is_empty() { none } else { values.sum() / F64(values.size) }
}

fn model_neighbour(tiles: [TestTile], tile: TestTile, x: F64, y: F64) -> F64? {
  if tile.has(x, y) { return tile.valid_at(x, y) }

  // Each tile that lines up and has a pixel there, as its flight and that pixel.
  offers = tiles.filter_map(other => {
    (across, down) = tile.position_of(other.transform[0], other.transform[3])
    lines_up = [1, 2, 4, 5].all(i => tile.transform[i] == other.transform[i])
      and [across, down].all(apart => (apart - apart.round()).abs() <= 0.01)
    (column, row) = (x - across.round(), y - down.round())
    if lines_up and other.has(column, row) {
      some((other.flight, other.valid_at(column, row)))
    } else {
      none
    }
  })

  own = offers.filter(offer => offer.0 == tile.flight)
  model_mean((if own.is_empty() { offers } else { own }).filter_map(offer => offer.1))
}

fn model_pixel(tiles: [TestTile], column: Int, row: Int, threshold: F64) -> F64? {
  model_mean(tiles.filter_map(tile => {
    exact = tile.position_of(100.5 + F64(column), 199.5 - F64(row))
    (x, y) = ((exact.0 * 65_536.0).round() / 65_536.0, (exact.1 * 65_536.0).round() / 65_536.0)
    if not tile.has(x, y) { return none }

    var weight = 0.0, sum = 0.0
    for i in 0..4 {
      (across, down) = ((x - 0.5).floor() + F64(i % 2), (y - 0.5).floor() + F64(i / 2))
      share = (1.0 - (x - across - 0.5).abs()) * (1.0 - (y - down - 0.5).abs())
      sum += share * (model_neighbour(tiles, tile, across, down) else continue)
      weight += share
    }

    if weight >= threshold { sum / weight } else { none }
  }))
}

fn expect_alike(actual: F32?, expected: F64?, slack: F64) {
  expect (actual is none) == (expected is none)
  if actual is some(value) and expected is some(other) { expect F64(value).is_near(other, slack) }
}

test "each pixel matches a plain model, in a large block or by itself" (
  poses: [Pose; 2],
  drawn: [Drawn; 8],
  percent: Percent,
) {
  (tiles, threshold) = (drawn.map(tile => tile.tile(poses)), F64(percent) / 100.0)
  block = Rect { column: -10, row: -10, width: 20, height: 20 }
  for i, actual in stitch(tiles, metres, block, threshold) {
    alone = Rect { column: i % 20 - 10, row: i / 20 - 10, width: 1, height: 1 }
    expect_alike(actual, model_pixel(tiles, alone.column, alone.row, threshold), 1e-5)
    expect stitch(tiles, metres, alone, threshold) == [actual]
  }
}

// Returns the pieces of 0..4 that are left by cuts before 1, 2 and 3.
fn spans(cuts: [Bool; 3]) -> List<(Int, Int)> {
  edges = [0, 1, 2, 3, 4].filter(edge => edge is 0 | 4 or cuts[edge - 1])
  List.filled_by(edges.size - 1, i => (edges[i], edges[i + 1]))
}

// Cuts a picture of 4 by 4 into strips, and each strip in its own places. Each has its own marker.
fn cut_up(
  picture: [i8?; 16],
  pose: Pose,
  rows: [Bool; 3],
  columns: [[Bool; 3]; 4],
) -> List<TestTile> {
  spans(rows).flat_map(((top, bottom)) => spans(columns[top]).map(((left, right)) => {
    (width, marker) = (right - left, F32(1000 + 4 * top + left))
    values = List.filled_by(width * (bottom - top), i => {
      picture[4 * (top + i / width) + left + i % width].map(value => F32(value)) else marker
    })

    TestTile { transform: pose.moved(F64(left), F64(top)), width, values, nodata: marker }
  }))
}

test "however a picture is cut into touching tiles, its mosaic is the same" (
  picture: [i8?; 16],
  pose: Pose,
  rows: [Bool; 3],
  columns: [[Bool; 3]; 4],
  percent: Percent,
) {
  (block, threshold) = (Rect { column: -18, row: -18, width: 36, height: 36 }, F64(percent) / 100.0)
  whole = stitch(cut_up(picture, pose, [false; 3], [[false; 3]; 4]), metres, block, threshold)
  for i, actual in stitch(cut_up(picture, pose, rows, columns), metres, block, threshold) {
    expect_alike(actual, whole[i].map(value => F64(value)), 1e-4)
  }
}

// The other flights' tiles are on the picture's grid, or nearly, or on another.
test "a cut changes nothing, however other flights overlap the picture" (
  picture: [i8?; 16],
  poses: [Pose; 2],
  rows: [Bool; 3],
  columns: [[Bool; 3]; 4],
  drawn: [Drawn; 8],
  percent: Percent,
) {
  (block, threshold) = (Rect { column: -18, row: -18, width: 36, height: 36 }, F64(percent) / 100.0)
  others = drawn.map(tile => tile.tile(poses))
  uncut = cut_up(picture, poses[0], [false; 3], [[false; 3]; 4])
  whole = stitch(uncut + others, metres, block, threshold)
  for i, actual in stitch(
    cut_up(picture, poses[0], rows, columns) + others,
    metres,
    block,
    threshold,
  ) {
    expect_alike(actual, whole[i].map(value => F64(value)), 1e-4)
  }
}

// The source point is one step before the cut, where the other flight's first tile has just ended.
test "another flight's cut doesn't make two touching tiles both take a point" {
  x = 100.5 + 1.0 / 65_536.0
  others = [100.495, 102.495].map(left => TestTile { ..at(left, [30.0, 30.0]), flight: 1 })
  expect row_of(others + [at(x, [10.0, 10.0, 10.0, 10.0])], 1.0)[2] == 20.0
  expect row_of(others + [at(x, [10.0, 10.0]), at(x + 2.0, [10.0, 10.0])], 1.0)[2] == 20.0
}

// The source point is half a step before the cut, so each tile rounds it to its own outside.
test "rounding opens no hole where two tiles touch, or four" {
  slip = 1.0 / 131_072.0
  (x, y) = (100.5 + slip, each(199.5, 199.5 - slip))
  block = Rect { column: 0, row: 0, width: 3, height: 3 }
  values: List<F32> = [10.0, 20.0, 30.0, 40.0]
  whole = stitch([TestTile { ..at(x, values, y: y), width: 2 }], metres, block, 0.25)
  quarters = List.filled_by(4, i => at(x + F64(i % 2), [values[i]], y: y - F64(i / 2)))
  for i, actual in stitch(quarters, metres, block, 0.25) {
    expect_alike(actual, whole[i].map(value => F64(value)), 1e-3)
  }

  expect whole[4] is not none and whole[3] is none
}
