// Works out a mosaic's pixels. Each tile is sampled as for its own result, except that a neighbour
// past its edge is borrowed from the tiles that line up with it, and from its own flight's first.
import ./bilinear { Neighbour, Threshold, Value }
import ./footprint { Footprint }
import ./grid
import ./mean { Mean }
import ./raster { bytes_per_pixel, Point, Raster, steps_per_pixel }
import ./rect { Rect }
import ./reprojection

// The part of a tile that a block of the mosaic needs. `pixels` are those in `crop`, and
// `flight` tells the mosaic's flights apart.
pub data Patch { flight: Size, tile: Footprint, crop: Rect, pixels: Raster }

// Effort counts the times that a patch is looked at, and a sample takes about as long as this many.
pub const effort_per_sample = 4

// Returns the bytes of a block's pixels in reading order, and the effort that they took. Tiles may
// lie thousands deep, so it stops at the first pixel that brings the effort to `max_effort`.
pub fn render(
  patches: [Patch],
  block: Rect,
  threshold: Threshold,
  max_effort: Int,
) -> (List<u8>, Int) {
  var bytes = List<u8>(), effort = 0
  bytes.reserve(block.byte_count())
  for row in block.row..block.end_row() {
    var in_row = List<read Patch>()
    for patch in patches {
      if patch.tile.reach.row <= row < patch.tile.reach.end_row() { in_row.push(patch) }
    }

    effort += patches.size
    var start = block.column
    while start < block.end_column() {
      (near, end) = run_from(in_row, start, block.end_column())
      effort += in_row.size
      for column in start..end {
        stitched = pixel(near, column, row, threshold)
        bytes.put_le32((stitched.value else F32.nan()).bits())
        effort += stitched.effort
        if effort >= max_effort { return (bytes, effort) }
      }

      start = end
    }
  }

  (bytes, effort)
}

// Returns the patches that reach a column, and the next column that others do, or else `limit`.
fn run_from(in_row: [read Patch], column: Int, limit: Int) -> (List<read Patch>, Int) {
  var near = List<read Patch>(), end = limit
  for patch in in_row {
    reach = patch.tile.reach
    if column < reach.column {
      end = min(end, reach.column)
    } else if column < reach.end_column() {
      near.push(patch)
      end = min(end, reach.end_column())
    }
  }

  (near, end)
}

// `value` is none for nodata.
data Sample { value: Value?, effort: Int }

// Returns the mean of the tiles' valid samples for one of the project's pixels.
fn pixel(near: [read Patch], column: Int, row: Int, threshold: Threshold) -> Sample {
  claim (result.value is none)
    == near.all(patch => patch.sample(near, column, row, threshold).value is none)
  claim if result.value is some(value) {
    near.any(
      patch => patch.sample(near, column, row, threshold).value is some(low) and low <= value
    )
      and near.any(
        patch => patch.sample(near, column, row, threshold).value is some(high) and high >= value
      )
  }

  var mean = Mean(), effort = 1
  for at, patch in near {
    invariant (mean.count == 0)
      == near[..at].all(done => done.sample(near, column, row, threshold).value is none)
    invariant if mean.count > 0 {
      near[..at].any(done => done.sample(near, column, row, threshold).value == mean.smallest)
        and near[..at].any(done => done.sample(near, column, row, threshold).value == mean.largest)
    }

    sample = patch.sample(near, column, row, threshold)
    if sample.value is some(value) { mean.add(value) }
    effort += sample.effort
  }

  Sample { value: mean.value(), effort }
}

fn Patch.sample(self, near: [read Patch], column: Int, row: Int, threshold: Threshold) -> Sample {
  point = @held_point(near, column, row) else return Sample { value: none, effort: 1 }
  (neighbours, effort) = @neighbours(near, point)
  Sample { value: bilinear.blend(neighbours, threshold), effort: effort_per_sample + effort }
}

// Returns the four pixels around a point in this tile, and the effort of borrowing any of them.
fn Patch.neighbours(self, near: [read Patch], point: Point) -> ([Neighbour; 4], Int) {
  spec own = @pixels.neighbours(@in_crop(point))
  claim every i in 0..4 {
    spec (x, y) = (point.first_neighbour().0 + i % 2, point.first_neighbour().1 + i / 2)
    result.0[i].weight == own[i].weight
      and result.0[i].value
        == if @tile.bounds.has(x, y) or own[i].weight == 0 {
          own[i].value
        } else {
          @borrowed(near, x, y)
        }
  }

  var neighbours = @pixels.neighbours(@in_crop(point)), effort = 0
  (left, top) = point.first_neighbour()
  for i in 0..4 {
    (x, y) = (left + i % 2, top + i / 2)

    // A neighbour with no weight makes no difference, and tiles on the project's own grid have
    // many.
    if not @tile.bounds.has(x, y) and neighbours[i].weight > 0 {
      neighbours[i].value = @borrowed(near, x, y)
      effort += near.size
    }
  }

  (neighbours, effort)
}

fn Patch.in_crop(self, point: Point) -> Point {
  Point { x: point.x - @crop.column * steps_per_pixel, y: point.y - @crop.row * steps_per_pixel }
}

// Returns a project pixel's source point, if that's in this tile.
//
// Each tile rounds the point for itself, so where two touch, both may put it just outside. The one
// whose top or left edge that is then takes it, or there would be a hole.
fn Patch.held_point(self, near: [read Patch], column: Int, row: Int) -> Point? {
  point = try reprojection.source_point(@tile.to_source, column, row)
  if @holds(point) { return point }
  if point.x < -1 or point.y < -1 { return none }

  on_edge = Point { x: max(point.x, 0), y: max(point.y, 0) }
  if @holds(on_edge) and @is_in_seam(near, point, column, row) { on_edge } else { none }
}

fn Patch.holds(self, point: Point) -> Bool {
  (x, y) = point.pixel()
  @tile.bounds.has(x, y)
}

// Whether this tile puts a pixel's source point in one that would lend to it there, by whose own
// rounding it's not.
fn Patch.is_in_seam(self, near: [read Patch], point: Point, column: Int, row: Int) -> Bool {
  (x, y) = point.pixel()
  lenders = @lenders(near, x, y)
  near.any(other => {
    other.is_among(lenders, self)
      and other.covers(self, x, y)
      and reprojection.source_point(other.tile.to_source, column, row) is some(its_own)
      and not other.holds(its_own)
  })
}

type Lenders = own_flight | other_flights

// Where a tile's own flight has a pixel, even of nodata, no other flight lends. The tile would have
// had just that pixel if its picture hadn't been cut.
fn Patch.lenders(self, near: [read Patch], x: Int, y: Int) -> Lenders {
  has_own = near.any(other => other.flight == @flight and other.covers(self, x, y))
  if has_own { :own_flight } else { :other_flights }
}

fn Patch.is_among(self, lenders: Lenders, borrower: Patch) -> Bool {
  (@flight == borrower.flight) == (lenders is :own_flight)
}

// Whether this tile lines up with the borrower, and has a pixel where that counts `x` and `y`.
fn Patch.covers(self, borrower: Patch, x: Int, y: Int) -> Bool {
  grid.pixels_apart(borrower.tile.transform, @tile.transform) is some((across, down))
    and @tile.bounds.has(x - across, y - down)
}

// Returns the mean of the valid pixels that this tile's lenders have at a place.
fn Patch.borrowed(self, near: [read Patch], x: Int, y: Int) -> Value? {
  spec from = @lenders(near, x, y)
  claim (result is none) == near.all(other => other.lent_to(self, from, x, y) is none)
  claim if result is some(value) {
    near.any(other => other.lent_to(self, from, x, y) is some(low) and low <= value)
      and near.any(other => other.lent_to(self, from, x, y) is some(high) and high >= value)
  }

  lenders = @lenders(near, x, y)
  var mean = Mean()
  for at, other in near {
    invariant (mean.count == 0) == near[..at].all(done => done.lent_to(self, lenders, x, y) is none)
    invariant if mean.count > 0 {
      near[..at].any(done => done.lent_to(self, lenders, x, y) == mean.smallest)
        and near[..at].any(done => done.lent_to(self, lenders, x, y) == mean.largest)
    }

    if other.lent_to(self, lenders, x, y) is some(value) { mean.add(value) }
  }

  mean.value()
}

// `x` and `y` count the borrower's pixels. Returns none unless this tile is a lender, and has a
// valid pixel there.
fn Patch.lent_to(self, borrower: Patch, lenders: Lenders, x: Int, y: Int) -> Value? {
  if not @is_among(lenders, borrower) { return none }
  (across, down) = try grid.pixels_apart(borrower.tile.transform, @tile.transform)
  @pixels.pixel(x - across - @crop.column, y - down - @crop.row)
}
