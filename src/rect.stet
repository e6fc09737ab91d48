// Rectangles of whole pixels, in a project's grid or a tile's.
import ./raster { bytes_per_pixel }

// Its top left pixel is at `column` and `row`.
pub data Rect { column: Int, row: Int, width: Size, height: Size } where width >= 1 and height >= 1

// Returns the pixels in `column..end_column` and `row..end_row`, or none if there aren't any.
pub fn between(column: Int, row: Int, end_column: Int, end_row: Int) -> Rect? {
  if end_column <= column or end_row <= row { return none }
  Rect { column, row, width: end_column - column, height: end_row - row }
}

pub fn Rect.end_column(self) -> Int { @column + @width }

pub fn Rect.end_row(self) -> Int { @row + @height }

pub fn Rect.pixel_count(self) -> Size { @width * @height }

// This works even if `pixel_count` would overflow.
pub fn Rect.is_larger_than(self, pixels: Size) -> Bool { @width > pixels / @height }

pub fn Rect.byte_count(self) -> Size { @pixel_count() * bytes_per_pixel }

pub fn Rect.has(self, column: Int, row: Int) -> Bool {
  @column <= column < @end_column() and @row <= row < @end_row()
}

pub fn Rect.overlap(self, other: Rect) -> Rect? {
  between(
    max(@column, other.column),
    max(@row, other.row),
    min(@end_column(), other.end_column()),
    min(@end_row(), other.end_row()),
  )
}

// Returns where a pixel starts among this rectangle's bytes.
pub fn Rect.offset_of(self, column: Int, row: Int) -> Size {
  require @has(column, row)

  ((row - @row) * @width + column - @column) * bytes_per_pixel
}

// Returns each way to cut this in half, which is none for one pixel.
pub fn Rect.halvings(self) -> List<[Rect; 2]> {
  var ways = List<[Rect; 2]>()
  if @width > 1 {
    left = Rect { ..self, width: @width / 2 }
    ways.push([left, Rect { ..self, column: left.end_column(), width: @width - left.width }])
  }

  if @height > 1 {
    top = Rect { ..self, height: @height / 2 }
    ways.push([top, Rect { ..self, row: top.end_row(), height: @height - top.height }])
  }

  ways
}

// Returns what's left after the first `count` pixels in reading order, with the next ones last.
pub fn Rect.after(self, count: Size) -> List<Rect> {
  rest_of_row = between(
    @column + count % @width,
    @row + count / @width,
    @end_column(),
    @row + count.ceil_div(@width),
  )
  later_rows = between(@column, @row + count.ceil_div(@width), @end_column(), @end_row())
  [later_rows, rest_of_row].filter_map(part => part)
}

// Copies `pixels`, which are all of `part`'s or its first ones, to their places in this one's
// `bytes`.
pub fn Rect.paste(self, edit bytes: [u8], part: Rect, pixels: [u8]) {
  var row = part.row
  for line in pixels.chunks(part.width * bytes_per_pixel) {
    at = @offset_of(part.column, row)
    bytes[at..at + line.size].copy_from(line)
    row += 1
  }
}
