import math
import ./pixels

const metres: Transform = [100.0, 1.0, 0.0, 200.0, 0.0, -1.0]
const marker: F32 = -9999.0

fn plan(source: Raster, tile: Transform, project: Transform, threshold: Threshold) -> Reprojection {
  window = grid.window_around(tile, source.width, source.height, project)
  Reprojection { source, to_source: Mapping(project, tile), window, threshold }
}

fn Reprojection.all(self) -> List<F32?> { pixels.decode(@render(0, @pixel_count())) }

fn raster_of(width: Int, values: [F32]) -> Raster {
  Raster { width, height: values.size / width, nodata: marker, bytes: pixels.encode(values) }
}

test "a tile that lines up with the grid is unchanged, even at the strictest threshold" {
  project: Transform = [0.0, 0.01, 0.0, 0.0, 0.0, -0.01]
  tile: Transform = [654_321.07, 0.01, 0.0, 9_876_543.21, 0.0, -0.01]
  source = raster_of(3, [0.1, marker, 0.3, 0.4, 0.5, 1e30])
  expect plan(source, tile, project, 1.0).all() == [0.1, none, 0.3, 0.4, 0.5, 1e30]
}

test "a shift of half a pixel averages each pair" {
  source = raster_of(4, [10.0, 20.0, marker, 40.0])
  tile: Transform = [100.5, 1.0, 0.0, 200.0, 0.0, -1.0]
  expect plan(source, tile, metres, 0.5).all() == [10.0, 15.0, 20.0, 40.0, none]
  expect plan(source, tile, metres, 0.6).all() == [none, 15.0, none, none, none]
}

test "a quarter turn moves each pixel whole" {
  source = raster_of(3, [1.0, 2.0, 3.0, 4.0, 5.0, 6.0])
  tile: Transform = [110.0, 0.0, -1.0, 190.0, -1.0, 0.0]  // Columns go south, and rows go west.
  expect plan(source, tile, metres, 1.0).all() == [4.0, 1.0, 5.0, 2.0, 6.0, 3.0]
}

test "a mean that equals the tile's marker is still valid" {
  source = raster_of(2, [marker - 1.0, marker + 1.0])
  tile: Transform = [100.5, 1.0, 0.0, 200.0, 0.0, -1.0]
  expect plan(source, tile, metres, 1.0).all() == [none, marker, none]
}

test "a result is the same however it's cut into pieces" {
  source = raster_of(3, [1.0, 2.0, 3.0, 4.0, 5.0, 6.0])
  whole = plan(source, [110.0, 1.0, -1.0, 190.0, -1.0, -1.0], metres, 0.5)
  cut = each(0..26)
  expect whole.render(0, cut) + whole.render(cut, 25) == whole.render(0, 25)
}

type Small = Int where -20 <= it <= 20
type Percent = Int where 1 <= it <= 100

// A grid near the same place in UTM, at any angle, with pixels of 5 to 25 cm that may be sheared.
data Pose { east: Small, north: Small, turn: u8, width: Small, height: Small, shear: Small }

fn Pose.transform(self, is_mirrored: Bool) -> Transform {
  angle = F64(@turn) * math.tau / 256.0
  width = 0.15 + F64(@width) / 200.0
  height = (0.15 + F64(@height) / 200.0) * if is_mirrored { 1.0 } else { -1.0 }
  shear = F64(@shear) / 400.0
  [
    500_000.0 + F64(@east) * 0.37,
    width * angle.cos(),
    shear * angle.cos() - height * angle.sin(),
    4_100_000.0 + F64(@north) * 0.37,
    width * angle.sin(),
    shear * angle.sin() + height * angle.cos(),
  ]
}

// The model works from SPEC.md's words, in floats, through map coordinates. It returns a project
// pixel's source point.
fn model_point(tile: Transform, project: Transform, column: Int, row: Int) -> (F64, F64) {
  (across, down) = (F64(column) + 0.5, F64(row) + 0.5)
  east = project[0] + across * project[1] + down * project[2] - tile[0]
  north = project[3] + across * project[4] + down * project[5] - tile[3]
  determinant = tile[1] * tile[5] - tile[4] * tile[2]
  (
    (tile[5] * east - tile[2] * north) / determinant,
    (tile[1] * north - tile[4] * east) / determinant,
  )
}

// Returns the valid weight and the weighted sum at a point, by asking every pixel of a 4 by 3 tile.
fn model_totals(values: [i8?; 12], x: F64, y: F64) -> (F64, F64) {
  var weight = 0.0, sum = 0.0
  for i, value in values {
    share =
      max(0.0, 1.0 - (x - F64(i % 4) - 0.5).abs()) * max(0.0, 1.0 - (y - F64(i / 4) - 0.5).abs())
    sum += F64(value else continue) * share
    weight += share
  }

  (weight, sum)
}

// A point moves by up to half a step along each axis, so a weight moves by up to a step.
const weight_slack = 1.1 / 65_536.0

test "each pixel in and around the window matches a plain model" (
  values: [i8?; 12],
  tile_pose: Pose,
  project_pose: Pose,
  is_mirrored: Bool,
  percent: Percent,
) {
  (tile, project) = (tile_pose.transform(is_mirrored), project_pose.transform(false))
  threshold = F64(percent) / 100.0
  source = raster_of(4, values.map(value => value.map(it => F32(it)) else marker))
  planned = plan(source, tile, project, threshold)
  (window, result) = (planned.window, planned.all())

  for row in -2..window.height + 2 {
    for column in -2..window.width + 2 {
      is_in_window = 0 <= column < window.width and 0 <= row < window.height
      actual = if is_in_window { result[row * window.width + column] } else { none }
      (x, y) = model_point(tile, project, window.column + column, window.row + row)
      (weight, sum) = model_totals(values, x, y)
      depth = min(min(x, 4.0 - x), min(y, 3.0 - y))  // It's negative outside the tile.

      if actual is some(value) {
        expect depth >= -weight_slack and weight >= threshold - weight_slack
        expect F64(value).is_near(sum / weight, 512.0 * weight_slack / weight)
      } else {
        expect depth <= weight_slack or weight < threshold + weight_slack
      }
    }
  }
}
