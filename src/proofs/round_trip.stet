// The proof that `is_precise` allows for all of a trip's rounding.
part of round_trip

pub proof fn precise_trip_comes_back(
  there: Mapping,
  back: Mapping,
  across: F64,
  down: F64,
  column: F64,
  row: F64,
) {
  require is_precise(there, back, across, down), is_position(across, down), is_position(column, row)

  spec x = back.x.at(there.x.at(column, row), there.y.at(column, row))
  spec y = back.y.at(there.x.at(column, row), there.y.at(column, row))

  require x.abs() <= across + 0.5, y.abs() <= down + 0.5

  claim (x - column).abs() <= 0.2 and (y - row).abs() <= 0.2

  drift_is_a_bound(there, back.x, :column, column, row)
  drift_is_a_bound(there, back.y, :row, column, row)
  slight_drift_is_enough(
    drift(there, back.x, :column),
    drift(there, back.y, :row),
    across,
    down,
    column,
    row,
    x,
    y,
  )
}

spec fn is_position(column: F64, row: F64) -> Bool {
  column.abs() <= furthest and row.abs() <= furthest
}

spec fn is_positive(axis: Axis) -> Bool {
  axis.start >= 0.0 and axis.per_column >= 0.0 and axis.per_row >= 0.0
}

spec fn is_near(actual: F64, ideal: F64, drift: F64) -> Bool {
  (actual - ideal).abs() <= 1.01 * drift + 0.001
}

spec fn Coordinate.of(self, column: F64, row: F64) -> F64 {
  if self is :column { column } else { row }
}

proof fn slight_drift_is_enough(
  drift_x: Axis,
  drift_y: Axis,
  across: F64,
  down: F64,
  column: F64,
  row: F64,
  x: F64,
  y: F64,
) {
  require is_slight(drift_x, drift_y, across, down), is_positive(drift_x), is_positive(drift_y)
  require is_position(across, down), is_position(column, row)
  require x.abs() <= across + 0.5, y.abs() <= down + 0.5
  require is_near(x, column, drift_x.at(column.abs(), row.abs()))
  require is_near(y, row, drift_y.at(column.abs(), row.abs()))
  claim (x - column).abs() <= 0.2 and (y - row).abs() <= 0.2

  drift_grows(drift_x, column.abs(), row.abs(), furthest, furthest)
  drift_grows(drift_y, column.abs(), row.abs(), furthest, furthest)
  started_nearby(
    column,
    x,
    across,
    drift_x.at(column.abs(), row.abs()),
    drift_x.at(furthest, furthest),
  )
  started_nearby(row, y, down, drift_y.at(column.abs(), row.abs()), drift_y.at(furthest, furthest))
  spec columns = across + 2.0 * drift_x.at(furthest, furthest) + 1.0
  spec rows = down + 2.0 * drift_y.at(furthest, furthest) + 1.0
  drift_grows(drift_x, column.abs(), row.abs(), columns, rows)
  drift_grows(drift_y, column.abs(), row.abs(), columns, rows)
}

proof fn started_nearby(start: F64, end: F64, reach: F64, drift: F64, most: F64) {
  require start.abs() <= furthest, reach.abs() <= furthest, 0.0 <= drift <= most, most <= 3e11
  require end.abs() <= reach + 0.5, is_near(end, start, drift)
  claim start.abs() <= reach + 2.0 * most + 1.0 <= 1e12
}

proof fn drift_grows(axis: Axis, column: F64, row: F64, across: F64, down: F64) {
  require is_within(axis, 1.0), is_positive(axis)
  require 0.0 <= column <= across, across <= 1e12, 0.0 <= row <= down, down <= 1e12
  claim 0.0 <= axis.at(column, row) <= axis.at(across, down)
  claim axis.at(furthest, furthest) <= 3e11
}

proof fn drift_is_a_bound(
  there: Mapping,
  back: Axis,
  coordinate: Coordinate,
  column: F64,
  row: F64,
) {
  require is_moderate(there.x), is_moderate(there.y), is_moderate(back), is_position(column, row)

  spec bound = drift(there, back, coordinate)

  require is_within(bound, 1.0)

  spec end = back.at(there.x.at(column, row), there.y.at(column, row))
  claim is_near(end, coordinate.of(column, row), bound.at(column.abs(), row.abs()))
    and is_positive(bound)

  spec size = combine(magnitude(there.x), magnitude(there.y), magnitude(back))
  rounding_is_small(there.x, there.y, back, column, row)
  errors_add_up(combine(there.x, there.y, back), size, coordinate, column, row, end)
}

proof fn rounding_is_small(x: Axis, y: Axis, back: Axis, column: F64, row: F64) {
  require is_moderate(x), is_moderate(y), is_moderate(back), is_position(column, row)

  spec end = back.at(x.at(column, row), y.at(column, row))
  spec size = combine(magnitude(x), magnitude(y), magnitude(back)).at(column.abs(), row.abs())
  claim (end - combine(x, y, back).at(column, row)).abs() <= rounding * size + 1e-4
}

proof fn errors_add_up(
  trip: Axis,
  size: Axis,
  coordinate: Coordinate,
  column: F64,
  row: F64,
  end: F64,
) {
  require is_within(trip, 1e45), is_within(size, 1e45), is_positive(size), is_position(column, row)

  spec off = deviation(trip, coordinate)
  spec bound = plus_rounding(off, size)

  require is_within(bound, 1.0)
  require (end - trip.at(column, row)).abs() <= rounding * size.at(column.abs(), row.abs()) + 1e-4

  claim is_near(end, coordinate.of(column, row), bound.at(column.abs(), row.abs()))
    and is_positive(bound)

  parts_are_small(off, size)
  deviation_is_a_bound(trip, coordinate, column, row)
  plus_rounding_adds(off, size, column.abs(), row.abs())
  triangle(
    end,
    trip.at(column, row),
    coordinate.of(column, row),
    rounding * size.at(column.abs(), row.abs()),
    off.at(column.abs(), row.abs()),
    bound.at(column.abs(), row.abs()),
  )
}

proof fn parts_are_small(off: Axis, size: Axis) {
  require is_positive(off),
    is_positive(size),
    is_within(size, 1e45),
    is_within(plus_rounding(off, size), 1.0)
  claim is_within(off, 1.0) and is_within(size, 1e15) and is_positive(plus_rounding(off, size))
}

proof fn deviation_is_a_bound(trip: Axis, coordinate: Coordinate, column: F64, row: F64) {
  spec off = deviation(trip, coordinate)

  require is_within(off, 1.0), is_position(column, row)

  claim (trip.at(column, row) - coordinate.of(column, row)).abs()
      <= 1.001 * off.at(column.abs(), row.abs()) + 0.0005 by {
    cases coordinate
  }

  prove is_within(trip, 3.0)
}

proof fn plus_rounding_adds(off: Axis, size: Axis, column: F64, row: F64) {
  require is_positive(off), is_positive(size), is_within(off, 1.0), is_within(size, 1e15)
  require 0.0 <= column <= furthest, 0.0 <= row <= furthest
  claim off.at(column, row) + rounding * size.at(column, row)
    <= 1.001 * plus_rounding(off, size).at(column, row) + 0.0001
  claim 0.0 <= off.at(column, row) <= 1e12 and 0.0 <= rounding * size.at(column, row) <= 1e12
  claim 0.0 <= plus_rounding(off, size).at(column, row) <= 1e12
}

proof fn triangle(end: F64, middle: F64, start: F64, first: F64, second: F64, both: F64) {
  require start.abs() <= furthest, 0.0 <= first <= 1e12, 0.0 <= second <= 1e12, 0.0 <= both <= 1e12
  require (end - middle).abs() <= first + 1e-4, (middle - start).abs() <= 1.001 * second + 0.0005
  require second + first <= 1.001 * both + 0.0001
  claim is_near(end, start, both) by { cases end - middle >= 0.0 }
}
