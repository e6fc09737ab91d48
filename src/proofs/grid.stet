// The proof that a window leaves no pixel out.
part of grid

proof fn leaves_none_out(there: Mapping, back: Mapping, width: Side, height: Side, window: Window) {
  require has_corners(back.x, F64(width), F64(height), window.column, window.width)
  require has_corners(back.y, F64(width), F64(height), window.row, window.height)
  require round_trip.is_precise(
    there,
    back,
    F64(window.column.abs() + window.width),
    F64(window.row.abs() + window.height),
  )
  claim every column: Offset, row: Offset {
    if is_in_tile(there, column, row, width, height) { window.has(column, row) }
  } by {
    has_pixel(there, back, width, height, window, column, row)
  }
}

// A pixel's source point is taken back to between the tile's corners, which the window has, and to
// near the pixel's own centre.
proof fn has_pixel(
  there: Mapping,
  back: Mapping,
  width: Side,
  height: Side,
  window: Window,
  column: Offset,
  row: Offset,
) {
  spec across = F64(window.column.abs() + window.width)
  spec down = F64(window.row.abs() + window.height)

  require has_corners(back.x, F64(width), F64(height), window.column, window.width)
  require has_corners(back.y, F64(width), F64(height), window.row, window.height)
  require round_trip.is_precise(there, back, across, down)
  require is_in_tile(there, column, row, width, height)

  claim window.has(column, row)

  spec x = there.x.at(F64(column) + 0.5, F64(row) + 0.5)
  spec y = there.y.at(F64(column) + 0.5, F64(row) + 0.5)
  is_between_corners(
    back.x,
    F64(width),
    F64(height),
    x,
    y,
    F64(window.column) - overhang,
    F64(window.column + window.width) + overhang,
  )
  is_between_corners(
    back.y,
    F64(width),
    F64(height),
    x,
    y,
    F64(window.row) - overhang,
    F64(window.row + window.height) + overhang,
  )
  span_has_pixel(back.x.at(x, y), window.column, window.width, column)
  span_has_pixel(back.y.at(x, y), window.row, window.height, row)
  round_trip.precise_trip_comes_back(there, back, across, down, F64(column) + 0.5, F64(row) + 0.5)
}

proof fn is_between_corners(
  axis: Axis,
  width: F64,
  height: F64,
  x: F64,
  y: F64,
  low: F64,
  high: F64,
) {
  require round_trip.is_moderate(axis),
    0.0 <= x <= width,
    width <= 1e9,
    0.0 <= y <= height,
    height <= 1e9
  require low <= axis.at(0.0, 0.0) <= high, low <= axis.at(width, 0.0) <= high
  require low <= axis.at(0.0, height) <= high, low <= axis.at(width, height) <= high
  claim low <= axis.at(x, y) <= high

  moves_one_way(axis, width, 0.0, x, 0.0)
  moves_one_way(axis, width, height, x, height)
  moves_one_way(axis, width, height, x, y)
}

// Rounding never reverses an order, so this holds exactly.
proof fn moves_one_way(axis: Axis, width: F64, height: F64, x: F64, y: F64) {
  require round_trip.is_moderate(axis),
    0.0 <= x <= width,
    width <= 1e9,
    0.0 <= y <= height,
    height <= 1e9
  claim if axis.per_column >= 0.0 {
    axis.at(0.0, y) <= axis.at(x, y) <= axis.at(width, y)
  } else {
    axis.at(0.0, y) >= axis.at(x, y) >= axis.at(width, y)
  }

  claim if axis.per_row >= 0.0 {
    axis.at(x, 0.0) <= axis.at(x, y) <= axis.at(x, height)
  } else {
    axis.at(x, 0.0) >= axis.at(x, y) >= axis.at(x, height)
  }
}

proof fn span_has_pixel(position: F64, first: Offset, count: Span, pixel: Offset) {
  require is_near_span(position, first, count)
  claim position.abs() <= F64(first.abs() + count) + 0.5
  claim if (position - (F64(pixel) + 0.5)).abs() <= 0.2 { first <= pixel < first + count }
}

proof fn edges_have_pixel(extent: Extent, pixel: Offset) {
  claim every first: Offset, end: Offset {
    if F64(first) - overhang
        <= extent.least
        <= F64(pixel) + 0.5
        <= extent.most
        <= F64(end) + overhang {
      first <= pixel < end
    }
  }
}
