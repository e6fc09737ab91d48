// Where a tile lies on a project's grid, and which of its pixels a part of a mosaic needs.
import ./grid { Axis, Corners, Mapping, Transform }
import ./raster { Side }
import ./rect { Rect }

// `bounds` is the tile's own pixels. `reach` has each of the project's pixels that the tile could
// be sampled for, or lend a neighbour to.
pub type Footprint {
  pub readonly transform: Transform,
  pub readonly bounds: Rect,
  pub readonly to_source: Mapping,
  pub readonly reach: Rect,
}

// A tile's pixel is a neighbour of the points up to half a pixel past its edge. The rest of this
// allows for tiles that don't quite line up, and for rounding.
const margin = 0.75

// The tile has to be one that `grid.window_around` accepts.
pub fn Footprint.new(tile: Transform, width: Side, height: Side, project: Transform) -> Footprint {
  (right, bottom) = (F64(width) + margin, F64(height) + margin)
  reach = pixels_around(
    Mapping(tile, project),
    Corners { left: -margin, top: -margin, right, bottom },
    0.0,
  )
  bounds = Rect { column: 0, row: 0, width, height }
  Footprint { transform: tile, bounds, to_source: Mapping(project, tile), reach }
}

// Returns the tile's pixels that `block` of the project's grid needs, or none if it needs none.
pub fn Footprint.crop(self, block: Rect) -> Rect? {
  part = try @reach.overlap(block)
  (left, top) = (F64(part.column) + 0.5, F64(part.row) + 0.5)
  (right, bottom) = (F64(part.end_column() - 1) + 0.5, F64(part.end_row() - 1) + 0.5)
  pixels_around(@to_source, Corners { left, top, right, bottom }, margin).overlap(@bounds)
}

// Returns the pixels that are within `spare` of where `mapping` takes a box.
fn pixels_around(mapping: Mapping, box: Corners, spare: F64) -> Rect {
  (column, end_column) = pixels_along(mapping.x, box, spare)
  (row, end_row) = pixels_along(mapping.y, box, spare)
  Rect { column, row, width: end_column - column, height: end_row - row }
}

fn pixels_along(axis: Axis, box: Corners, spare: F64) -> (Int, Int) {
  (least, most) = axis.range_over(box)
  (pixel_at(least - spare), pixel_at(most + spare) + 1)
}

// Beside a tile whose pixels are tiny, a position may be too large for an Int. No tile or mosaic
// has a pixel this far out, so it makes no difference which of those is returned.
const beyond = 1 << 40

fn pixel_at(position: F64) -> Int { position.floor().to_int_clamped(-beyond, beyond) }
