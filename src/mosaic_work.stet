// One turn's work on a mosaic: stitching its next block, and saving the cell which that's in.
//
// The draft says where the next turn starts, so nothing is kept in memory between turns, and a
// crash loses only the one that's under way.
import error
import streams
import tasks
import server/attachments
import server/private_rows { Private }
import server/rules
import ./access
import ./assignments { MosaicAssignment }
import ./blocks
import ./cells
import ./footprint { Footprint }
import ./helper_thread
import ./pixel_files
import ./raster { bytes_per_pixel, Raster }
import ./rect { Rect }
import ./room
import ./state { database, Draft, Project, State }
import ./stitching { effort_per_sample, Patch }
import ./turns { loaded_per_work }
import ./under_way { Need }

// That's an eighth of the largest tile's work. Reading the block, and its last pixel, come on top.
const max_effort = effort_per_sample << 24

// As measured, looking a tile up takes about as long as making this many pixels.
const work_per_tile = 8

// Returns the most memory that a turn takes, for a mosaic of this many tiles and bytes of them. As
// measured, that's its crops, a few copies of a cell, and the lists of tiles.
pub fn memory_for(area: Rect, tiles: Size, tile_bytes: Size) -> Size {
  crops = min(tile_bytes, blocks.max_kept_pixels * bytes_per_pixel)
  crops + 4 * cells.at(area, 0).byte_count() + tiles * (2 << 10)
}

// Adds a block to a mosaic. `charge` is told the work that it took, even if saving it then fails.
pub fn advance(job: MosaicAssignment, charge: fn(Size)) {
  (draft, project) = access.draft_for(database.state(), job) else return
  need = Need { memory_bytes: draft.memory_bytes, disk_bytes: draft.next_cell().byte_count() }
  _progress = room.begin_result(:mosaic(job.key()), need)
  stitched = stitch_block(job, draft, project)
  charge(stitched.work)
  save(job, draft, stitched)
}

// The cell's `bytes` with one more block in them, what's `left` of it, and the `work` that it took.
data Stitched { bytes: List<u8>, left: List<Rect>, work: Size }

// A picked tile that the cell needs.
data Source { flight: Size, tile: Footprint, file: attachments.File, nodata: F32? }

fn stitch_block(job: MosaicAssignment, draft: Draft, project: Project) -> Stitched {
  cell = draft.next_cell()
  state = database.state()
  (sources, looked_up) = helper_thread.compute(() => find_sources(state, job, draft, project))
  footprints = sources.map(source => source.tile)
  (block, rest, reading) = helper_thread.compute(() => {
    var left: List<Rect> = if draft.left.is_empty() { [cell] } else { draft.left }
    block = blocks.take_next(edit left, footprints)
    (block, left, blocks.load_of(footprints, block).reading)
  })

  patches = load(sources, block)
  threshold = project.threshold
  (pixels, effort) =
    helper_thread.compute(() => stitching.render(patches, block, threshold, max_effort))

  var bytes = if draft.left.is_empty() {
    List.filled(cell.byte_count(), u8(0))
  } else {
    pixel_files.read(access.begun_cell_for(database.state(), job, draft.cells_done), cell, cell)
  }

  cell.paste(edit bytes, block, pixels)
  work = looked_up * work_per_tile + reading / loaded_per_work + effort / effort_per_sample
  Stitched { bytes, left: rest + block.after(pixels.size / bytes_per_pixel), work }
}

// Also returns how many tiles there were to look through.
fn find_sources(
  state: State,
  job: MosaicAssignment,
  draft: Draft,
  project: Project,
) -> (List<Source>, Size) {
  cell = draft.next_cell()
  var sources = List<Source>()
  looked_up = access.each_tile_for(state, job, (flight, stored) => {
    layout = stored.layout
    tile = Footprint(layout.transform, layout.width, layout.height, project.transform)
    if tile.crop(cell) is not none {
      sources.push(Source { flight, tile, file: stored.original, nodata: layout.nodata })
    }
  })

  (sources, looked_up)
}

fn load(sources: [Source], block: Rect) -> List<Patch> {
  var patches = List<Patch>()
  for source in sources {
    crop = source.tile.crop(block) else continue
    if not tasks.yield_now() { fail error.unavailable("the mosaic was interrupted") }
    bytes = pixel_files.read(source.file, source.tile.bounds, crop)
    pixels = Raster { width: crop.width, height: crop.height, nodata: source.nodata, bytes }
    patches.push(Patch { flight: source.flight, tile: source.tile, crop, pixels })
  }

  patches
}

// `draft` is the one that the block was stitched from.
fn save(job: MosaicAssignment, draft: Draft, stitched: Stitched) {
  var at: Size = 0
  attachments.create(
    rules.no_caller(),
    job.id,  // As for a tile's result, this mustn't wait for the crew's deleted files to be freed.
    database.upload_folder(),
    stitched.bytes.size,
    () => streams.next_from(stitched.bytes, edit at),
    database,
    (state, _, file) => keep_cell(edit state, job, draft, stitched.left, file),
  )
}

fn keep_cell(
  edit state: State,
  job: MosaicAssignment,
  draft: Draft,
  left: List<Rect>,
  file: attachments.File,
) {
  // The mosaic may have been deleted, or an earlier try saved after all.
  (current, _) = access.draft_for(state, job) else return
  if current != draft { return }

  state.cells.put((job.crew, job.id, draft.cells_done), Private(job.crew, file))
  cells_done = draft.cells_done + if left.is_empty() { 1 } else { 0 }
  if cells_done == cells.count(draft.area) {
    state.drafts.remove(job.key())
  } else {
    state.drafts.put(job.key(), Private(job.crew, Draft { ..draft, cells_done, left }))
  }
}
