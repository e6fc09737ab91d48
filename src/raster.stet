// A tile's pixels, and the value at any point among them.
import ./bilinear { full_weight, Neighbour, Threshold, Value }

// A pixel is a little-endian 32-bit float. Rows go from the top down, with nothing between them.
pub const bytes_per_pixel = 4

// That's 128 MiB, and room for a 33 megapixel camera.
pub const max_pixels = 1 << 25

pub type Side = Int where 1 <= it <= max_pixels

// A pixel is nodata if the marker `nodata` stands for it, or it isn't finite.
pub data Raster { width: Side, height: Side, nodata: F32?, bytes: List<u8> }
  where bytes.size == width * height * bytes_per_pixel

// Points are measured in steps from the tile's top left corner. Whole steps absorb the rounding in
// map coordinates, which would otherwise decide the pixels that are just at a threshold or an edge.
pub const steps_per_pixel = 1 << 16
const half_pixel = steps_per_pixel / 2

pub data Point { x: Int, y: Int }

// Returns the column and row of the pixel that the point is in.
pub fn Point.pixel(self) -> (Int, Int) {
  (@x.floor_div(steps_per_pixel), @y.floor_div(steps_per_pixel))
}

// Returns the column and row of the top left one of the point's four neighbours.
pub fn Point.first_neighbour(self) -> (Int, Int) {
  Point { x: @x - half_pixel, y: @y - half_pixel }.pixel()
}

// Returns the value at `point`, or none if it's nodata there.
pub fn Raster.sample(self, point: Point, threshold: Threshold) -> F32? {
  claim if is_inside(self, point) {
    identical(result, bilinear.blend(@neighbours(point), threshold))
  } else {
    result is none
  }

  if not @covers(point) { return none }
  bilinear.blend(@neighbours(point), threshold)
}

// The top and left edges are inside and the other two aren't, so tiles that touch share no point.
fn Raster.covers(self, point: Point) -> Bool {
  0 <= point.x < @width * steps_per_pixel and 0 <= point.y < @height * steps_per_pixel
}

// Returns the four pixels whose centres are around `point`, in reading order.
pub inline fn Raster.neighbours(self, point: Point) -> [Neighbour; 4] {
  require @covers(point)
  claim result.sum(neighbour => neighbour.weight) == full_weight
  claim is_neighbour(self, point, centre_before(point.x), centre_before(point.y), result[0])
  claim is_neighbour(self, point, centre_before(point.x) + 1, centre_before(point.y), result[1])
  claim is_neighbour(self, point, centre_before(point.x), centre_before(point.y) + 1, result[2])
  claim is_neighbour(self, point, centre_before(point.x) + 1, centre_before(point.y) + 1, result[3])

  (x, y) = (point.x + half_pixel, point.y + half_pixel)
  (column, row) = (x / steps_per_pixel, y / steps_per_pixel)  // of the bottom right neighbour
  (right, lower) = (x % steps_per_pixel, y % steps_per_pixel)
  (left, upper) = (steps_per_pixel - right, steps_per_pixel - lower)
  [
    Neighbour { value: @pixel(column - 1, row - 1), weight: left * upper },
    Neighbour { value: @pixel(column, row - 1), weight: right * upper },
    Neighbour { value: @pixel(column - 1, row), weight: left * lower },
    Neighbour { value: @pixel(column, row), weight: right * lower },
  ]
}

// Returns none for a pixel that's nodata, or past the tile's edge.
pub fn Raster.pixel(self, column: Int, row: Int) -> Value? {
  claim (result is not none) == is_valid(self, column, row)
  claim if result is some(value) { value == stored(self, column, row) }

  if not (0 <= column < @width and 0 <= row < @height) { return none }
  bits = @bytes.le32((row * @width + column) * bytes_per_pixel) else panic("the size is checked")
  value = F32.from_bits(bits)
  if value.abs() < extreme {
    return if @nodata == value { none } else { value }
  }

  is_marked = @nodata is some(marker)
    and if value > 0.0 { marker >= extreme } else { marker <= -extreme }
  if value.is_finite() and not is_marked { value } else { none }
}

// GIS tools mark nodata with the largest or the lowest float, and print it rounded in many ways. So
// all the floats from here on count as one marker.
const extreme: F32 = 3.4e38

// The terms that the claims use.

spec fn is_inside(raster: Raster, point: Point) -> Bool {
  0 <= point.x.floor_div(steps_per_pixel) < raster.width
    and 0 <= point.y.floor_div(steps_per_pixel) < raster.height
}

spec fn stored(raster: Raster, column: Int, row: Int) -> F32 {
  F32.from_bits(raster.bytes.le32(4 * (column + raster.width * row)) else 0)
}

spec fn is_valid(raster: Raster, column: Int, row: Int) -> Bool {
  0 <= column < raster.width
    and 0 <= row < raster.height
    and stored(raster, column, row).is_finite()
    and not (raster.nodata is some(marker) and stands_for(marker, stored(raster, column, row)))
}

spec fn stands_for(marker: F32, value: F32) -> Bool {
  marker == value
    or (marker >= 3.4e38 and value >= 3.4e38)
    or (marker <= -3.4e38 and value <= -3.4e38)
}

// Along one axis, the last pixel whose centre is at or before `position`.
spec fn centre_before(position: Int) -> Int { (position - half_pixel).floor_div(steps_per_pixel) }

// Along one axis, a pixel's weight falls from all at its own centre to none at the next one's.
spec fn nearness(position: Int, pixel: Int) -> Int {
  steps_per_pixel - (position - (pixel * steps_per_pixel + half_pixel)).abs()
}

// Whether `neighbour` is the pixel at `column` and `row`, with its bilinear weight for `point`.
spec fn is_neighbour(
  raster: Raster,
  point: Point,
  column: Int,
  row: Int,
  neighbour: Neighbour,
) -> Bool {
  neighbour.weight == nearness(point.x, column) * nearness(point.y, row)
    and (neighbour.value is not none) == is_valid(raster, column, row)
    and if neighbour.value is some(value) { value == stored(raster, column, row) } else { true }
}
