// Reprojects a tile by inverse mapping: each target pixel's centre is taken back to a point in the
// tile, which is sampled there.
import ./bilinear { Threshold }
import ./grid { Mapping, Transform, Window }
import ./raster { bytes_per_pixel, Point, Raster, Side, steps_per_pixel }

// `to_source` maps the project's pixels to the tile's.
pub data Reprojection { source: Raster, to_source: Mapping, window: Window, threshold: Threshold }

pub fn Reprojection.pixel_count(self) -> Int { @window.width * @window.height }

// A result is made a piece at a time, so it's never in memory whole.
const pixels_per_piece = 1 << 16

// Returns the piece that follows the `done` pixels, and adds it to them. Returns none at the end.
pub fn Reprojection.next_piece(self, edit done: Size) -> List<u8>? {
  require done <= @pixel_count()
  claim if result is some(piece) {
    old done < done <= @window.width * @window.height and piece == @render(old done, done)
  } else {
    old done == done == @window.width * @window.height
  }

  if done == @pixel_count() { return none }
  first = done
  done = min(first + pixels_per_piece, @pixel_count())
  @render(first, done)
}

// Returns the bytes of the window's pixels `first..end`, counted in reading order. Nodata is always
// NaN, since a mean of valid pixels could equal the tile's own marker.
fn Reprojection.render(self, first: Size, end: Size) -> List<u8> {
  require first <= end <= @pixel_count()
  claim result.size == 4 * (end - first)
  claim every row in 0..@window.height {
    every column in 0..@window.width {
      spec index = row * @window.width + column
      if first <= index < end {
        is_written(result, index - first, @pixel(@window.column + column, @window.row + row))
      }
    }
  }

  var bytes = List<u8>()
  bytes.reserve((end - first) * bytes_per_pixel)
  for index in first..end {
    invariant bytes.size == 4 * (index - first)
    invariant every done in first..index {
      is_written(
        bytes,
        done - first,
        @pixel(@window.column + done % @window.width, @window.row + done / @window.width),
      )
    }

    value = @pixel(@window.column + index % @window.width, @window.row + index / @window.width)
    bytes.put_le32((value else F32.nan()).bits())
  }

  bytes
}

// Returns the value of one of the project's pixels, or none for nodata.
fn Reprojection.pixel(self, column: Int, row: Int) -> F32? {
  spec centre = @to_source.apply(F64(column) + 0.5, F64(row) + 0.5)
  claim if is_near_side(centre.0, @source.width) and is_near_side(centre.1, @source.height) {
    any point: Point {
      is_nearest_step(point.x, centre.0)
        and is_nearest_step(point.y, centre.1)
        and identical(result, @source.sample(point, @threshold))
    }
  } else {
    result is none
  }

  // So a valid pixel is never taken for nodata in a result.
  claim if result is some(value) { value.is_finite() }

  @source.sample(try source_point(@to_source, column, row), @threshold)
}

// Returns none for a point that's too far off to count in steps, and so is outside the tile.
// Without `inline`, here and on `Raster.neighbours`, a tile's result took 7% longer.
pub inline fn source_point(to_source: Mapping, column: Int, row: Int) -> Point? {
  (x, y) = to_source.apply(F64(column) + 0.5, F64(row) + 0.5)
  Point { x: try nearest_step(x), y: try nearest_step(y) }
}

fn nearest_step(position: F64) -> Int? {
  claim every side: Side {
    if is_near_side(position, side) {
      result is some(step) and is_nearest_step(step, position)
    } else {
      not (result is some(step) and 0 <= step < side * 65_536)
    }
  }

  (position * F64(steps_per_pixel)).round().to_int()
}

// The terms that the claims use.

// Whether a position is within a tile's side, or at most half a step before it.
spec fn is_near_side(position: F64, side: Side) -> Bool {
  -0.5 <= position * 65_536.0 <= F64(side * 65_536)
}

// The thousandth is room for this sum's own rounding.
spec fn is_nearest_step(step: Int, position: F64) -> Bool {
  (F64(step) - position * 65_536.0).abs() <= 0.501
}

// Whether the float at `index` in a result is this pixel.
spec fn is_written(bytes: [u8], index: Int, pixel: F32?) -> Bool {
  bytes.le32(4 * index) is some(bits)
    and if pixel is some(value) { bits == value.bits() } else { F32.from_bits(bits).is_nan() }
}
