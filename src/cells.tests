import ./geotiff

// It's a power of two, or just beside one.
data Length { power: Power, offset: Offset }
type Power = Int where 0 <= it <= 29
type Offset = Int where -1 <= it <= 1

fn Length.pixels(self) -> Size { max((1 << @power) + @offset, 1) }

test "the cells are small and few, and cover any shape of mosaic once" (
  across: Length,
  down: Length,
) {
  width = min(across.pixels(), geotiff.max_pixels)
  area = Rect { column: -7, row: 5, width, height: min(down.pixels(), geotiff.max_pixels / width) }
  all = List.filled_by(count(area), number => at(area, number))
  expect all.sum(cell => cell.pixel_count()) == area.pixel_count() and all.size <= 1100
  expect under(area, area) == List.filled_by(all.size, number => number)
  for number, cell in all {
    expect cell.pixel_count() <= max_cell_pixels and under(area, cell) == [number]
    expect bytes_from(area, number) == all[number..].sum(later => later.byte_count())
  }
}

test "a part that straddles a corner is under four cells" {
  area = Rect { column: -7, row: 5, width: 5000, height: 2000 }
  expect at(area, 4) == Rect { column: 2041, row: 517, width: 2048, height: 512 }
  expect under(area, Rect { column: 2040, row: 516, width: 2, height: 2 }) == [0, 1, 3, 4]
}
