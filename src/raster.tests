import ./pixels

fn two_by_two(values: [F32], nodata: F32? = none) -> Raster {
  Raster { width: 2, height: 2, nodata, bytes: pixels.encode(values) }
}

// Takes a position in pixels.
fn at(x: F64, y: F64) -> Point {
  steps = F64(steps_per_pixel)
  Point { x: (x * steps).to_int() else panic("x"), y: (y * steps).to_int() else panic("y") }
}

test "a pixel's centre has that pixel's value" {
  raster = two_by_two([10.0, 20.0, 30.0, 40.0])
  expect raster.sample(at(0.5, 0.5), 1.0) == 10.0
  expect raster.sample(at(1.5, 0.5), 1.0) == 20.0
  expect raster.sample(at(0.5, 1.5), 1.0) == 30.0
  expect raster.sample(at(1.5, 1.5), 1.0) == 40.0
}

test "a point between centres is weighted toward the nearer ones" {
  raster = two_by_two([0.0, 16.0, 32.0, 64.0])
  expect raster.sample(at(0.75, 0.5), 1.0) == 4.0
  expect raster.sample(at(0.75, 1.25), 1.0) == 31.0  // (1 * 16 + 9 * 32 + 3 * 64) / 16
}

test "the marker, NaN and the infinities are all nodata" {
  hole = each(F32(-9999.0), F32.nan(), F32.infinity(), -F32.infinity())
  raster = two_by_two([10.0, hole, 20.0, 60.0], nodata: -9999.0)
  expect raster.sample(at(1.0, 1.0), 0.75) == 30.0
  expect raster.sample(at(1.0, 1.0), 0.76) is none
  expect raster.sample(at(1.5, 0.5), 0.01) is none
  expect raster.sample(at(0.5, 0.5), 1.0) == 10.0
}

test "a marker of 3.4e38 or more stands for every such pixel, and the float below only for itself" {
  sign = each(F32(1.0), F32(-1.0))
  least: F32 = 3.4e38
  sizes = [F32.from_bits(least.bits() - 1), least, F32.max_value()]
  (marker, pixel) = (each(0..3), each(0..3))
  raster = two_by_two([sign * sizes[pixel], -sign * sizes[pixel], 0.0, 0.0], sign * sizes[marker])
  expect (raster.sample(at(0.5, 0.5), 1.0) is none) == ((marker == 0) == (pixel == 0))
  expect raster.sample(at(1.5, 0.5), 1.0) == -sign * sizes[pixel]
}

test "a neighbour past the edge counts as nodata" {
  raster = two_by_two([10.0, 20.0, 30.0, 40.0])
  expect raster.sample(at(0.0, 1.0), 0.5) == 20.0
  expect raster.sample(at(0.0, 1.0), 0.51) is none
  expect raster.sample(at(0.0, 0.0), 0.25) == 10.0
  expect raster.sample(at(1.75, 0.5), 0.75) == 20.0
}

test "a point outside the tile is nodata, however near a valid pixel it is" {
  raster = two_by_two([10.0, 20.0, 30.0, 40.0])
  outside = each(-1, 2 * steps_per_pixel, Int.min_value(), Int.max_value())
  expect raster.sample(Point { x: outside, y: steps_per_pixel }, 0.01) is none
  expect raster.sample(Point { x: steps_per_pixel, y: outside }, 0.01) is none
}
