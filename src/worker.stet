// Reprojects tiles in the background. Each tile's job is saved with the tile, so it survives a
// restart, which a job in server/work_queue wouldn't.
import error
import tasks
import server/attachments
import server/blobs
import server/http
import server/jobs
import server/private_rows { Private }
import server/rules
import server/saved_state { Tx }
import ./access
import ./grid { Mapping }
import ./raster { bytes_per_pixel, Raster }
import ./reprojection { Reprojection }
import ./state { database, State, Tile, TileJob }

data Reprojections {}

Reprojections is jobs.Queue {
  name = "reprojections"
  Value = TileJob
}

// Call this in the change that adds the tile. The crew owns the job, and owners take turns.
pub fn add_job(edit tx: Tx, job: TileJob) { Reprojections {}.add(edit tx, job.crew, job) }

// Jobs share one core, so more at once would only take more memory. No crew gets both places, so a
// second crew starts at once. Whatever could be wrong with a tile was refused at its upload. A
// failure here is the machine's, such as a full disk, and so a job is never given up.
pub fn start(edit router: http.Router<Text>) {
  options = jobs.Options {
    max_concurrent: 2,
    max_concurrent_per_owner: 1,
    give_up: :not_ever,
    try_timeout: 30m,
    limits: tasks.Limits { cpu: :total(10m) },
  }

  router.background(() => Reprojections {}.run_calls(database, :exact, reproject, options))
}

// This may run again after a crash, or find that the flight has been deleted.
fn reproject(job: jobs.Job<TileJob>) {
  (tile, project) = access.work_for(database.state(), job) else return
  save(job.value, Reprojection {
    source: load(tile),
    to_source: Mapping(from: project.transform, to: tile.layout.transform),
    window: tile.window,
    threshold: project.threshold,
  })
}

// server/attachments keeps its files in server/blobs, and has no call of its own to read one back.
fn load(tile: Tile) -> Raster {
  layout = tile.layout
  var bytes = List<u8>()
  bytes.reserve(layout.byte_count())
  blob = tile.original.blob
  blobs.read(database.upload_folder(), blob, 0, blob.size, chunk => bytes.extend(chunk))
  Raster { width: layout.width, height: layout.height, nodata: layout.nodata, bytes }
}

// A result is written a piece at a time, so it's never in memory whole, and requests and the other
// job get the core between pieces.
const pixels_per_piece = 1 << 16

fn save(job: TileJob, work: Reprojection) {
  var done: Size = 0
  attachments.create(
    rules.no_caller(),
    job.crew,
    database.upload_folder(),
    work.pixel_count() * bytes_per_pixel,
    () => {
      if done == work.pixel_count() { return none }
      if not tasks.yield_now() { fail error.unavailable("the reprojection was interrupted") }
      first = done
      done = min(first + pixels_per_piece, work.pixel_count())
      some(work.render(first, done))
    },
    database,
    (state, _, file) => {
      if state.awaits_result(job.key()) { state.results.insert(job.key(), Private(job.crew, file)) }
    },
  )
}
