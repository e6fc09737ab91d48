import ./grid { Transform }
import ./pixels
import ./stitching { Drawn, metres, Pose, stitch }

test "a cell is the same however it's cut into blocks, and wherever their effort runs out" (
  poses: [Pose; 2],
  drawn: [Drawn; 8],
  max_kept: u8,
  max_effort: u8,
) {
  tiles = drawn.map(tile => tile.tile(poses))
  footprints = tiles.map(tile => tile.footprint(metres))
  cell = Rect { column: -6, row: -5, width: 13, height: 11 }
  var left: List<Rect> = [cell], bytes = List.filled(cell.byte_count(), u8(0)), made = 0
  while not left.is_empty() {
    block = take_next(edit left, footprints, Int(max_kept))
    patches = tiles.filter_map(tile => tile.patch(metres, block))
    expect patches.sum(patch => patch.crop.pixel_count()) <= max(Int(max_kept), 9 * patches.size)

    (piece, _) = stitching.render(patches, block, 0.5, 4 * Int(max_effort))
    cell.paste(edit bytes, block, piece)
    left.append(block.after(piece.size / 4))
    made += piece.size
  }

  expect made == bytes.size and pixels.decode(bytes) == stitch(tiles, metres, cell, 0.5)
}

const whole_cell = Rect { column: 2048, row: 1024, width: 2048, height: 512 }

// Returns how many blocks a cell takes, under a stack of tiles that are all alike.
fn blocks_under(depth: Int, transform: Transform, width: Int, height: Int) -> Int {
  tiles = List.filled(depth, Footprint(transform, width, height, metres))
  var left: List<Rect> = [whole_cell], count = 0
  while not left.is_empty() {
    expect load_of(tiles, take_next(edit left, tiles)).kept_pixels <= max_kept_pixels
    count += 1
  }

  count
}

test "a cell takes few blocks, even under tiles that are deep, turned, fine or stretched" {
  expect blocks_under(1, metres, 8192, 4096) == 1
  expect blocks_under(1, [100.0, 0.7, 0.7, -2000.0, 0.7, -0.7], 8192, 4096) == 1
  expect blocks_under(100, metres, 8192, 4096) <= 32
  expect blocks_under(100, [100.0, 0.7, 0.7, -2000.0, 0.7, -0.7], 8192, 4096) <= 128
  expect blocks_under(1, [2200.0, 0.001, 0.0, -900.0, 0.0, -0.001], 8192, 4096) <= 40
  expect blocks_under(1, [2148.0, 1.0 / 16_384.0, 0.0, -824.0, 0.0, -512.0], 1 << 25, 1) <= 8
}
