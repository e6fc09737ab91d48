// Reprojects a tile by inverse mapping: each target pixel's centre is taken back to a point in the
// tile, which is sampled there.
import ./bilinear { Threshold }
import ./grid { Mapping, Transform, Window }
import ./raster { bytes_per_pixel, Point, Raster, steps_per_pixel }

// `to_source` maps the project's pixels to the tile's.
pub data Reprojection { source: Raster, to_source: Mapping, window: Window, threshold: Threshold }

pub fn Reprojection.pixel_count(self) -> Int { @window.width * @window.height }

// Returns the bytes of the window's pixels `first..end`, counted in reading order. Nodata is always
// NaN, since a mean of valid pixels could equal the tile's own marker.
pub fn Reprojection.render(self, first: Size, end: Size) -> List<u8> {
  require first <= end <= @pixel_count()

  var bytes = List<u8>()
  bytes.reserve((end - first) * bytes_per_pixel)
  for index in first..end {
    value = @pixel(@window.column + index % @window.width, @window.row + index / @window.width)
    bytes.put_le32((value else F32.nan()).bits())
  }

  bytes
}

// Returns the value of one of the project's pixels, or none for nodata.
fn Reprojection.pixel(self, column: Int, row: Int) -> F32? {
  (x, y) = @to_source.apply(F64(column) + 0.5, F64(row) + 0.5)

  // A point that's too far off to count in steps is outside the tile.
  @source.sample(Point { x: try nearest_step(x), y: try nearest_step(y) }, @threshold)
}

fn nearest_step(position: F64) -> Int? { (position * F64(steps_per_pixel)).round().to_int() }
