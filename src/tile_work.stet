// One turn's work on a tile: loading it, reprojecting it and saving its result.
import error
import tasks
import server/attachments
import server/private_rows { Private }
import server/rules
import ./access
import ./assignments { TileAssignment }
import ./grid { Mapping }
import ./helper_thread
import ./pixel_files
import ./raster { bytes_per_pixel, Raster }
import ./rect { Rect }
import ./reprojection { Reprojection }
import ./room
import ./state { database, result_bytes, State, Tile }
import ./under_way { Need }

pub fn reproject(job: TileAssignment) {
  claim if succeeds {
    access.tile_for(_, job) returned none or save(job, _, _) returned _
  }

  (tile, project) = access.tile_for(database.state(), job) else return
  need = Need { memory_bytes: tile.layout.byte_count(), disk_bytes: result_bytes(tile.window) }
  progress = room.begin_result(:tile(job.key(), tile), need)
  if access.tile_for(database.state(), job) is none { return }  // It was deleted during that wait.

  work = Reprojection {
    source: load(tile),
    to_source: Mapping(from: project.transform, to: tile.layout.transform),
    window: tile.window,
    threshold: project.threshold,
  }

  // A task can call the store only if there's room for a copy of all that it owns. So the one that
  // saves the result just borrows the tile.
  tasks.isolated(() => save(job, work, progress)) catch tasks.StopReport(stop) {
    fail error.other("{stop}")
  }
}

fn load(tile: Tile) -> Raster {
  layout = tile.layout
  whole = Rect { column: 0, row: 0, width: layout.width, height: layout.height }
  bytes = pixel_files.read(tile.original, whole, whole)
  Raster { width: layout.width, height: layout.height, nodata: layout.nodata, bytes }
}

fn save(job: TileAssignment, work: Reprojection, progress: room.Progress) {
  claim if succeeds { attachments.create returned _ }

  // A file waits until its owner's deleted ones have been freed. If that were the crew or the
  // flight, deleting many tiles would stall its next, and every crew that's behind it in the line.
  owner = "{job.flight}/{database.state().tiles_deleted((job.crew, job.flight))}"
  var done: Size = 0
  attachments.create(
    rules.no_caller(),
    owner,
    database.upload_folder(),
    work.pixel_count() * bytes_per_pixel,
    () => {
      progress.record(done * bytes_per_pixel)
      (piece, end) = helper_thread.compute(() => piece_after(work, done))
      done = end
      piece
    },
    database,
    (state, _, file) => keep_result(edit state, job, file),
  )
}

// Also returns where the piece ends, since a helper thread can't edit its caller's count.
fn piece_after(work: Reprojection, done: Size) -> (List<u8>?, Size) {
  var end = done
  piece = work.next_piece(edit end)
  (piece, end)
}

fn keep_result(edit state: State, job: TileAssignment, file: attachments.File) {
  claim if succeeds { not access.is_tile_unfinished(state, job) }

  // A deleted tile's result never goes to a later tile of that name.
  claim if not access.is_tile_unfinished(old state, job) { identical(state, old state) }

  if access.tile_for(state, job) is none { return }
  state.results.insert(job.key(), Private(job.crew, file))
  state.owed.remove(job.key())
}
