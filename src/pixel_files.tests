type Small = Int where 1 <= it <= 9

test "a crop's rows are kept, wherever the chunks end" (
  kept: Small,
  gap: u8,
  size: Small,
  rows: Small,
) {
  stride = kept + Int(gap) % 5
  whole = List.filled_by((rows - 1) * stride + kept, i => u8(i))
  var bytes = List<u8>(), at = 0
  for chunk in whole.chunks(size) {
    add_cropped(edit bytes, chunk, at, kept, stride)
    at += chunk.size
  }

  expect bytes == whole.filter(i => Int(i) % stride < kept)
}

test "a few pixels of a very wide tile cost a read for each row, and not the rows between" {
  crop = Rect { column: 7, row: 0, width: 2, height: 2 }
  expect cost_of(Rect { ..crop, column: 0, width: 1 << 24 }, crop) == 2 * (pixels_per_read + 2)
  expect cost_of(Rect { ..crop, column: 0, width: 100 }, crop) == pixels_per_read + 102
}
