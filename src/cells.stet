// A mosaic is saved as cells, which are rectangles in reading order with a file each. A cell is
// about square, so that it takes only a small part of each tile, however the tile is turned.
//
// Saved cells are known only by their numbers, so this layout can't change.
import ./raster { bytes_per_pixel }
import ./rect { Rect }

const max_cell_pixels = 1 << 20
pub type CellPixels = Int where 1 <= it <= max_cell_pixels

const usual_width = 2048

// Returns the width and height of each cell but those at the right and bottom edges.
fn cell_size(area: Rect) -> (Size, Size) {
  width = min(area.width, max(usual_width, max_cell_pixels / area.height))
  (width, min(area.height, max_cell_pixels / width))
}

pub fn count(area: Rect) -> Size {
  (width, height) = cell_size(area)
  area.width.ceil_div(width) * area.height.ceil_div(height)
}

pub fn at(area: Rect, number: Size) -> Rect {
  (width, height) = cell_size(area)
  across = area.width.ceil_div(width)
  (column, row) = (area.column + number % across * width, area.row + number / across * height)
  area.overlap(Rect { column, row, width, height }) else panic("there is no such cell")
}

// Returns the numbers of the cells that have some of `part`, which is inside `area`.
pub fn under(area: Rect, part: Rect) -> List<Size> {
  (width, height) = cell_size(area)
  var numbers = List<Size>()
  for down in (part.row - area.row) / height..(part.end_row() - area.row).ceil_div(height) {
    for across in (part.column - area.column) / width
        ..(part.end_column() - area.column).ceil_div(width) {
      numbers.push(down * area.width.ceil_div(width) + across)
    }
  }

  numbers
}

// Returns the bytes of the cells from `number` on.
pub fn bytes_from(area: Rect, number: Size) -> Size {
  cell = at(area, number)
  before = (cell.row - area.row) * area.width + (cell.column - area.column) * cell.height
  area.byte_count() - before * bytes_per_pixel
}
