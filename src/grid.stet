// Georeferenced grids, which say where on the map each pixel lies.
part proofs/grid

import ./raster { Side }
import ./rect { Rect }
import ./round_trip

// The six numbers of a grid, in the order of GDAL's geotransform. The point that is `column` pixels
// across and `row` pixels down from the grid's top left corner is on the map at
//
//     x = transform[0] + column * transform[1] + row * transform[2]
//     y = transform[3] + column * transform[4] + row * transform[5]
pub type Transform = [F64; 6] where is_invertible(it), "must be finite, and give pixels an area"

// Rounding can leave a tiny area where both axes point the same way, so that is refused too.
fn is_invertible(numbers: [F64; 6]) -> Bool {
  (straight, crossed) = (numbers[1] * numbers[5], numbers[2] * numbers[4])
  area = (straight - crossed).abs()
  numbers.all(number => number.is_finite())
    and area.is_finite()
    and area >= F64.smallest_normal()
    and area >= 1e-9 * straight.abs()
}

// How one coordinate depends on a position in a grid's pixels.
pub data Axis { start: F64, per_column: F64, per_row: F64 }

pub fn Axis.at(self, column: F64, row: F64) -> F64 {
  @start + column * @per_column + row * @per_row
}

// A box between positions in a grid's pixels.
pub data Corners { left: F64, top: F64, right: F64, bottom: F64 }

// Returns the least and the most that the coordinate is at a box's corners.
pub fn Axis.range_over(self, box: Corners) -> (F64, F64) {
  (a, b) = (@at(box.left, box.top), @at(box.right, box.top))
  (c, d) = (@at(box.left, box.bottom), @at(box.right, box.bottom))
  (min(min(a, b), min(c, d)), max(max(a, b), max(c, d)))
}

// Takes a position in one grid's pixels to the same place in another's.
pub type Mapping { pub readonly x: Axis, pub readonly y: Axis }

pub fn Mapping.new(from: Transform, to: Transform) -> Mapping {
  // Map coordinates are large, so subtract the corners before anything is rounded.
  (x, y) = in_pixels(to, from[0] - to[0], from[3] - to[3])
  (x_per_column, y_per_column) = in_pixels(to, from[1], from[4])
  (x_per_row, y_per_row) = in_pixels(to, from[2], from[5])
  Mapping {
    x: Axis { start: x, per_column: x_per_column, per_row: x_per_row },
    y: Axis { start: y, per_column: y_per_column, per_row: y_per_row },
  }
}

pub fn Mapping.apply(self, column: F64, row: F64) -> (F64, F64) {
  (@x.at(column, row), @y.at(column, row))
}

// Returns where a position in a grid's pixels is on the map.
fn locate(transform: Transform, column: F64, row: F64) -> (F64, F64) {
  x = transform[0] + column * transform[1] + row * transform[2]
  y = transform[3] + column * transform[4] + row * transform[5]
  (x, y)
}

// Returns the columns and rows that make up a move of `x` and `y` on the map.
fn in_pixels(transform: Transform, x: F64, y: F64) -> (F64, F64) {
  area = transform[1] * transform[5] - transform[2] * transform[4]
  ((x * transform[5] - y * transform[2]) / area, (y * transform[1] - x * transform[4]) / area)
}

// Two grids line up if their pixels are alike, and their corners a whole number of those apart. If
// so, this returns the column and row of `from` that `to`'s corner is at.
pub fn pixels_apart(from: Transform, to: Transform) -> (Int, Int)? {
  if from[1] != to[1] or from[2] != to[2] or from[4] != to[4] or from[5] != to[5] { return none }
  (columns, rows) = in_pixels(from, to[0] - from[0], to[3] - from[3])
  (try whole_pixels(columns), try whole_pixels(rows))
}

// That's a hundredth of a pixel, and enough more that rounding doesn't refuse just a hundredth.
const max_misalignment = 0.01 + 1e-6

// Tiles that are more than `max_offset` apart have nothing to lend each other.
fn whole_pixels(distance: F64) -> Offset? {
  whole = distance.round()
  if (distance - whole).abs() > max_misalignment { return none }
  whole.to_int(-max_offset, max_offset)
}

// That's 512 MiB, and room for the largest tile at half its pixel size.
pub const max_window_pixels = 1 << 27

// Much further from a grid's corner, floats couldn't place a point precisely within its pixel.
const max_offset = 1 << 36

pub type Offset = Int where -max_offset <= it <= max_offset
pub type Span = Int where 1 <= it <= max_window_pixels

// A result's Rect as it's saved with its tile, within the limits on a result. `transform` is the
// project's, moved to its corner.
pub data Window { column: Offset, row: Offset, width: Span, height: Span, transform: Transform }
  where width * height <= max_window_pixels

pub type Misfit = too_far | too_large

// Returns a window that has every pixel of `project` whose centre is in the tile.
pub fn window_around(tile: Transform, width: Side, height: Side, project: Transform) -> Window {
  claim if succeeds {
    spec to_project = Mapping(tile, project)
    has_corners(to_project.x, F64(width), F64(height), result.column, result.width)
      and has_corners(to_project.y, F64(width), F64(height), result.row, result.height)
  }

  // No pixel whose source point is in the tile is left out.
  claim if succeeds {
    every column: Offset, row: Offset {
      if is_in_tile(Mapping(project, tile), column, row, width, height) { result.has(column, row) }
    }
  } by {
    leaves_none_out(Mapping(project, tile), Mapping(tile, project), width, height, result)
  }

  mapping = Mapping(tile, project)
  refuse_too_wide(Extent(mapping.x, F64(width), F64(height)))
  area = Outline(tile, width, height, project).rect()
  if area.is_larger_than(max_window_pixels) { fail Misfit.too_large }

  // The window comes from one mapping, and its pixels from the opposite one. Far out on a grid
  // whose axes are nearly parallel, rounding can make the two disagree by many pixels.
  (across, down) = (F64(area.column.abs() + area.width), F64(area.row.abs() + area.height))
  if not round_trip.is_precise(Mapping(project, tile), mapping, across, down) {
    fail Misfit.too_far
  }

  transform = moved(project, area.column, area.row) else fail Misfit.too_far
  Window { column: area.column, row: area.row, width: area.width, height: area.height, transform }
}

// A tile that's too wide is refused for that, even if its rows are too far away as well.
fn refuse_too_wide(columns: Extent) {
  (first, end) = columns.edges()
  if end - first > max_window_pixels { fail Misfit.too_large }
}

// Returns the same grid with its corner at one of its pixels, or none if floats can't say where.
pub fn moved(transform: Transform, column: Int, row: Int) -> Transform? {
  (x, y) = locate(transform, F64(try Offset.of(column)), F64(try Offset.of(row)))
  Transform.of([x, transform[1], transform[2], y, transform[4], transform[5]])
}

// The outermost corners of one tile or of several, on a project's grid.
pub type Outline { x: Extent, y: Extent }

pub fn Outline.new(tile: Transform, width: Side, height: Side, project: Transform) -> Outline {
  mapping = Mapping(tile, project)
  Outline {
    x: Extent(mapping.x, F64(width), F64(height)),
    y: Extent(mapping.y, F64(width), F64(height)),
  }
}

pub fn Outline.joined(self, other: Outline) -> Outline {
  claim every x: F64, y: F64 {
    if @has(x, y) or other.has(x, y) { result.has(x, y) }
  }

  Outline { x: @x.joined(other.x), y: @y.joined(other.y) }
}

// Returns the rectangle of a tile's result, or of a mosaic that was asked for without a window.
pub fn Outline.rect(self) -> Rect {
  claim if succeeds {
    every column: Offset, row: Offset {
      if @has(F64(column) + 0.5, F64(row) + 0.5) { result.has(column, row) }
    }
  } by {
    edges_have_pixel(@x, column)
    edges_have_pixel(@y, row)
  }

  (column, end_column) = @x.edges()
  (row, end_row) = @y.edges()
  Rect { column, row, width: end_column - column, height: end_row - row }
}

// The outermost corners along one axis.
data Extent { least: Position, most: Position }

type Position = F64 where it.abs() <= round_trip.furthest

fn Extent.new(axis: Axis, width: F64, height: F64) -> Extent {
  (least, most) = axis.range_over(Corners { left: 0.0, top: 0.0, right: width, bottom: height })
  Extent { least: position_of(least), most: position_of(most) }
}

fn position_of(corner: F64) -> Position { Position.of(corner) else fail Misfit.too_far }

fn Extent.joined(self, other: Extent) -> Extent {
  Extent { least: min(@least, other.least), most: max(@most, other.most) }
}

// A picture and its pieces round the same corner differently. So a corner that's this close to a
// quarter of a pixel is taken to be on it, and likewise a middle that's this close to an edge.
const slack = 1e-6

// The claims let a corner be this far outside its rectangle. That's a quarter of a pixel, and a
// hundredth for `slack` and for rounding. The proofs need it to be under half a pixel, even with
// the fifth that round_trip.stet allows, so that no pixel's centre is left out.
const overhang = 0.26

// Returns the first pixel that the corners reach into, and the one after the last. A quarter of a
// pixel or less doesn't count: that is well short of its centre, and so rounding doesn't give a
// tile that lines up with the grid a border of nodata.
fn Extent.edges(self) -> (Offset, Offset) {
  claim if succeeds {
    result.0 < result.1 and F64(result.0) - overhang <= @least and @most <= F64(result.1) + overhang
  }

  (first, end) = (edge_before(@least), edge_after(@most))
  if first < end { return (first, end) }

  // The corners are all beside one edge, so their middle is in the pixel before it or after it.
  is_before = (@least + @most) / 2.0 + slack < F64(first)
  pixel = if is_before { first - 1 } else { first }
  (Offset.of(pixel) else fail Misfit.too_far, Offset.of(pixel + 1) else fail Misfit.too_far)
}

fn edge_before(corner: F64) -> Offset {
  claim if succeeds { F64(result) - overhang <= corner }

  offset_of((corner + (0.25 + slack)).floor())
}

fn edge_after(corner: F64) -> Offset {
  claim if succeeds { corner <= F64(result) + overhang }

  offset_of((corner - (0.25 + slack)).ceil())
}

fn offset_of(position: F64) -> Offset {
  position.to_int(-max_offset, max_offset) else fail Misfit.too_far
}

// The terms that the claims use.

// Whether `to_source` takes the centre of a project's pixel into a tile, or onto its edge.
spec fn is_in_tile(
  to_source: Mapping,
  column: Offset,
  row: Offset,
  width: Side,
  height: Side,
) -> Bool {
  (x, y) = to_source.apply(F64(column) + 0.5, F64(row) + 0.5)
  0.0 <= x <= F64(width) and 0.0 <= y <= F64(height)
}

spec fn Window.has(self, column: Int, row: Int) -> Bool {
  @column <= column < @column + @width and @row <= row < @row + @height
}

spec fn Outline.has(self, x: F64, y: F64) -> Bool {
  @x.least <= x <= @x.most and @y.least <= y <= @y.most
}

spec fn has_corners(axis: Axis, width: F64, height: F64, first: Offset, count: Span) -> Bool {
  is_near_span(axis.at(0.0, 0.0), first, count)
    and is_near_span(axis.at(width, 0.0), first, count)
    and is_near_span(axis.at(0.0, height), first, count)
    and is_near_span(axis.at(width, height), first, count)
}

spec fn is_near_span(position: F64, first: Offset, count: Span) -> Bool {
  F64(first) - overhang <= position <= F64(first + count) + overhang
}
