// Cuts a mosaic's cell into blocks, so that what one turn loads is bounded however the tiles lie.
//
// A cell is usually one block. It's more where tiles lie deep, or are much finer than the grid.
import ./footprint { Footprint }
import ./pixel_files { pixels_per_read }
import ./rect { Rect }

// A block's crops add up to at most this many pixels, which is 32 MiB.
pub const max_kept_pixels = 1 << 23

// A block may take as long to read as this many times the pixels that it may keep.
const read_per_kept = 16

// Each tile may also take a few reads, since no smaller block would spare it those.
const reads_per_tile = 4

// What a block needs of its `tiles`. `reading` is counted as `pixel_files.cost_of` does.
pub data Load { tiles: Int = 0, kept_pixels: Int = 0, reading: Int = 0 }

pub fn load_of(tiles: [Footprint], block: Rect) -> Load {
  var load = Load {}
  for tile in tiles {
    crop = tile.crop(block) else continue
    load.tiles += 1
    load.kept_pixels += crop.pixel_count()
    load.reading += pixel_files.cost_of(tile.bounds, crop)
  }

  load
}

fn Load.fits(self, max_kept: Int) -> Bool {
  @kept_pixels <= max_kept
    and @reading <= read_per_kept * max_kept + @tiles * reads_per_tile * pixels_per_read
}

// Takes the next block from the end of `left`, which is the rest of a cell. One pixel always fits,
// since it needs at most nine of each tile's.
pub fn take_next(
  edit left: List<Rect>,
  tiles: [Footprint],
  max_kept: Int = max_kept_pixels,
) -> Rect {
  var block = left.pop() else panic("a cell with nothing left is done")
  while not load_of(tiles, block).fits(max_kept) {
    // The best way to halve it depends on how the tiles are turned and stretched.
    ways = block.halvings()
    halves = ways.min_by(halves => halves.sum(half => load_of(tiles, half).reading)) else break
    left.push(halves[1])
    block = halves[0]
  }

  block
}
