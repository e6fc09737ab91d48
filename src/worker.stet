// Reprojects tiles and makes mosaics in the background, in the order that turns.stet gives.
//
// The line is in memory. A stored tile without a result is one that's waiting, so every start puts
// those back in line, and after that each upload's job brings its tile. The jobs don't do the work
// themselves: server/jobs would give crews a tile each, whatever its size, and a job that waited
// for a fairer turn would take memory for every busy crew.
//
// A mosaic gets in line in the same ways. It takes a turn for each block, and each lines up the
// next.
import cores
import error
import tasks
import server/attachments
import server/http
import server/jobs
import server/private_rows { Private }
import server/rules
import server/saved_state { Tx }
import ./access
import ./assignments { Assignment, Job, MosaicAssignment }
import ./drafting
import ./grid { Mapping }
import ./pixel_files
import ./raster { bytes_per_pixel, Raster }
import ./rect { Rect }
import ./reprojection { Reprojection }
import ./retries
import ./room
import ./state { State, database, MosaicJob, result_bytes, Tile, TileJob, TileKey }
import ./turns { Turn, Work }
import ./under_way { Need }

data Reprojections {}

Reprojections is jobs.Queue {
  name = "reprojections"
  Value = TileJob
}

// Call this in the change that adds the tile.
pub fn add_job(edit tx: Tx, key: TileKey) {
  job = TileJob(key)
  Reprojections {}.add(edit tx, job.crew, job)
}

data Mosaics {}

Mosaics is jobs.Queue {
  name = "mosaics"
  Value = MosaicJob
}

// Call this in the change that adds the mosaic.
pub fn add_mosaic_job(edit tx: Tx, job: MosaicJob) { Mosaics {}.add(edit tx, job.crew, job) }

shared port Line = turns.Line { add, start, charge, finish, withdraw }
shared port Retries = retries.Retries { add, time_to_next, take_due }

const line_moved = tasks.Notify.new()
const turn_failed = tasks.Notify.new()

// README.md's figure for memory allows for the largest tile in each. With less, one waits for the
// other.
const places = 2

pub fn start(edit router: http.Router<Text>) { router.background(run) }

fn run() {
  options = jobs.Options { max_concurrent: 8, give_up: :not_ever }
  with Line = turns.Line(), Retries = retries.Retries() {
    line_up_stored_tiles()
    line_up_stored_mosaics()
    _ = tasks.all(
      () => Reprojections {}.run_calls(
        database,
        :exact,
        job => line_up(assignments.for_job(database.state(), job)),
        options,
      ),
      () => Mosaics {}.run_calls(
        database,
        :exact,
        job => line_up_mosaic(assignments.for_mosaic_job(job)),
        options,
      ),
      () => tasks.each_index(places, _ => take_turns()),
      line_up_retries,
    )
  }
}

fn line_up_stored_tiles() {
  for flight in database.state().flights.all().keys() {
    if not tasks.yield_now() { return }
    line_up_all(assignments.left_waiting(database.state(), flight))
  }
}

fn line_up_all(waiting: [Assignment]) {
  claim if succeeds {
    every job in waiting { line_up(job) called }
  }

  for job in waiting { line_up(job) }
}

fn line_up(job: Assignment) {
  claim if succeeds {
    access.work_for(_, job) returned none
      or any Line.add(turn) returned _ { turn.job == :tile(job) }
  }

  (tile, _) = access.work_for(database.state(), job) else return
  Line.add(Turn { job: :tile(job), work: turns.work_of(tile) })
  line_moved.wake_all()
}

fn line_up_stored_mosaics() {
  for job in assignments.mosaics_left_waiting(database.state()) {
    if not tasks.yield_now() { return }
    line_up_mosaic(job)
  }
}

fn line_up_mosaic(job: MosaicAssignment) {
  claim if succeeds {
    access.draft_for(_, job) returned none
      or any Line.add(turn) returned _ { turn.job == :mosaic(job) }
  }

  (draft, _) = access.draft_for(database.state(), job) else return
  Line.add(Turn { job: :mosaic(job), work: turns.least_work_on(draft.next_cell().pixel_count()) })
  line_moved.wake_all()
}

fn line_up_retries() {
  claim after Retries.take_due(_) returned some(turn) { Line.add(turn) called }

  while turn_failed.wait(Retries.time_to_next(Clock.monotonic())) is not :canceled {
    while Retries.take_due(Clock.monotonic()) is some(turn) { Line.add(turn) }
    line_moved.wake_all()
  }
}

fn take_turns() {
  claim after Line.start() returned some(turn) { take_turn(turn) called }

  while tasks.may_wait() {
    if Line.start() is some(turn) {
      take_turn(turn)
      line_moved.wake_all()
    } else if line_moved.wait(forever) is :canceled {
      return
    }
  }
}

fn take_turn(turn: Turn) {
  claim try_turn(turn) called or is_waiting(_, turn.job) returned false
  claim Line.finish(turn.job.crew()) called or Line.withdraw(turn.job.crew()) called

  // It may have been deleted, or a start and a job may both have brought it.
  if is_waiting(database.state(), turn.job) {
    try_turn(turn)
    room.end_turn()
    Line.finish(turn.job.crew())
  } else {
    Line.withdraw(turn.job.crew())
  }
}

fn is_waiting(state: State, job: Job) -> Bool {
  match job {
    // If it can't be opened, its try will say why.
    :tile(tile) => (access.work_for(state, tile) is not none) catch _ { true }
    :mosaic(mosaic) => state.drafts.has(mosaic.key())
  }
}

// Whatever could be wrong with a tile or a mosaic was refused when it was sent. A failure here is
// the machine's, such as a full disk, and so neither is ever given up.
fn try_turn(turn: Turn) {
  claim work_on(turn) returned _ or Retries.add(turn, _) called or is_stopping returned true

  limits = tasks.Limits { cpu: :total(10m) }
  tasks.isolated(limits, () => tasks.limit_waits(30m, () => work_on(turn))) catch failure {
    if is_stopping() { return }
    match turn.job {
      :tile(job) =>
        Log.line("reprojections: a tile of flight {job.flight} will be tried again: {failure}")
      :mosaic(job) => if is_waiting(database.state(), turn.job) {
        Log.line("mosaics: mosaic {job.id} will be tried again: {failure}")
      }
    }

    Retries.add(turn, Clock.monotonic())
    turn_failed.wake_all()
  }
}

fn work_on(turn: Turn) {
  claim if succeeds {
    match turn.job {
      :tile(job) => reproject(job) returned _
      :mosaic(job) => line_up_mosaic(job) returned _
    }
  }

  match turn.job {
    :tile(job) => reproject(job)
    :mosaic(job) => {
      advance(job, turn.work)
      line_up_mosaic(job)
    }
  }
}

// The next start lines up whatever is left.
fn is_stopping() -> Bool { tasks.is_canceled() }

fn reproject(job: Assignment) {
  claim if succeeds {
    access.work_for(_, job) returned none or save(job, _, _) returned _
  }

  (tile, project) = access.work_for(database.state(), job) else return
  need = Need { memory_bytes: tile.layout.byte_count(), disk_bytes: result_bytes(tile.window) }
  progress = room.begin_result(:tile(job.key()), need, tile)
  if access.work_for(database.state(), job) is none { return }  // It was deleted during that wait.

  work = Reprojection {
    source: load(tile),
    to_source: Mapping(from: project.transform, to: tile.layout.transform),
    window: tile.window,
    threshold: project.threshold,
  }

  // A task can call the store only if there's room for a copy of all that it owns. So the one that
  // saves the result just borrows the tile.
  tasks.isolated(() => save(job, work, progress)) catch tasks.StopReport(stop) {
    fail error.other("{stop}")
  }
}

fn load(tile: Tile) -> Raster {
  layout = tile.layout
  whole = Rect { column: 0, row: 0, width: layout.width, height: layout.height }
  bytes = pixel_files.read(tile.original, whole, whole)
  Raster { width: layout.width, height: layout.height, nodata: layout.nodata, bytes }
}

fn save(job: Assignment, work: Reprojection, progress: room.Progress) {
  claim if succeeds { attachments.create returned _ }

  // A file waits until its owner's deleted ones have been freed. If that were the crew or the
  // flight, deleting many tiles would stall its next, and every crew that's behind it in the line.
  owner = "{job.flight}/{database.state().tiles_deleted((job.crew, job.flight))}"
  var done: Size = 0
  attachments.create(
    rules.no_caller(),
    owner,
    database.upload_folder(),
    work.pixel_count() * bytes_per_pixel,
    () => {
      progress.record(done * bytes_per_pixel)
      compute_piece(work, edit done)
    },
    database,
    (state, _, file) => keep_result(edit state, job, file),
  )
}

// This uses a helper thread. The worker's own core serves requests too, and there each read of an
// upload would wait for a whole piece.
fn compute_piece(work: Reprojection, edit done: Size) -> List<u8>? {
  (piece, end) = cores.compute(() => {
    var end = done
    piece = work.next_piece(edit end)
    (piece, end)
  }) else fail error.unavailable("the reprojection was interrupted")

  done = end
  piece
}

fn keep_result(edit state: State, job: Assignment, file: attachments.File) {
  claim if succeeds { not access.is_unfinished(state, job) }

  // A deleted tile's result never goes to a later tile of that name.
  claim if not access.is_unfinished(old state, job) { identical(state, old state) }

  if access.work_for(state, job) is none { return }
  state.results.insert(job.key(), Private(job.crew, file))
  state.owed.remove(job.key())
}

// Adds a block to a mosaic. Its crew has been charged for `work` so far.
fn advance(job: MosaicAssignment, work: Work) {
  (draft, project) = access.draft_for(database.state(), job) else return
  need = Need { memory_bytes: draft.memory_bytes, disk_bytes: draft.next_cell().byte_count() }
  _progress = room.begin_result(:mosaic(job.key()), need)
  stitched = drafting.stitch_block(job, draft, project)
  Line.charge(job.crew, max(stitched.work - work, 0))
  drafting.save(job, draft, stitched)
}
