// Bounds how far rounding can move a position that's taken to another grid's pixels and back again.
part proofs/round_trip

import ./grid { Axis, Mapping }

// Positions are within this many pixels of their grid's corner.
pub const furthest = 1e11

// Returns true only if any position that comes back within `across` columns and `down` rows of the
// corner has moved by at most a fifth of a pixel. `precise_trip_comes_back` proves that.
pub fn is_precise(there: Mapping, back: Mapping, across: F64, down: F64) -> Bool {
  if not [there.x, there.y, back.x, back.y].all(is_moderate) { return false }
  is_slight(drift(there, back.x, :column), drift(there, back.y, :row), across, down)
}

fn is_slight(x: Axis, y: Axis, across: F64, down: F64) -> Bool {
  // The most that any position drifts says how far out one that comes back here can have started.
  columns = across + 2.0 * x.at(furthest, furthest) + 1.0
  rows = down + 2.0 * y.at(furthest, furthest) + 1.0
  [x, y].all(axis => is_within(axis, 1.0) and axis.at(columns, rows) <= 0.19)
}

// The bounds don't allow for overflow.
pub fn is_moderate(axis: Axis) -> Bool { is_within(axis, 1e22) }

fn is_within(axis: Axis, limit: F64) -> Bool {
  axis.start.abs() <= limit and axis.per_column.abs() <= limit and axis.per_row.abs() <= limit
}

type Coordinate = column | row

// Returns about the most that the trip can change a coordinate, as an axis to be given a position's
// distances from the corner.
fn drift(there: Mapping, back: Axis, coordinate: Coordinate) -> Axis {
  trip = combine(there.x, there.y, back)
  size = combine(magnitude(there.x), magnitude(there.y), magnitude(back))
  plus_rounding(deviation(trip, coordinate), size)
}

// Returns one axis that gives `back.at(x.at(…), y.at(…))`, but for rounding.
fn combine(x: Axis, y: Axis, back: Axis) -> Axis {
  Axis {
    start: back.at(x.start, y.start),
    per_column: x.per_column * back.per_column + y.per_column * back.per_row,
    per_row: x.per_row * back.per_column + y.per_row * back.per_row,
  }
}

// Returns how far `trip` is from the axis that would leave the coordinate as it was.
fn deviation(trip: Axis, coordinate: Coordinate) -> Axis {
  match coordinate {
    :column => magnitude(Axis { ..trip, per_column: trip.per_column - 1.0 })
    :row => magnitude(Axis { ..trip, per_row: trip.per_row - 1.0 })
  }
}

fn magnitude(axis: Axis) -> Axis {
  Axis { start: axis.start.abs(), per_column: axis.per_column.abs(), per_row: axis.per_row.abs() }
}

// The most that a trip's rounding adds up to, as a share of the size of the terms in its sums.
const rounding = 2e-15

fn plus_rounding(axis: Axis, size: Axis) -> Axis {
  Axis {
    start: axis.start + rounding * size.start,
    per_column: axis.per_column + rounding * size.per_column,
    per_row: axis.per_row + rounding * size.per_row,
  }
}
