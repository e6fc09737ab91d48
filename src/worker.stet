// Runs the line of tiles and mosaics in the background, in the order that turns.stet gives. A
// turn's work is in tile_work.stet or mosaic_work.stet. A tile takes one turn. A mosaic takes one
// for each block, and each lines up the next.
//
// The line is in memory. Every start fills it with what the store says is waiting, and after that
// each new tile or mosaic is brought by its job. The jobs don't do the work themselves: server/jobs
// would give crews a tile each, whatever its size, and a job that waited for a fairer turn would
// take memory for every busy crew.
import tasks
import server/http
import server/jobs
import server/saved_state { Tx }
import ./access
import ./assignments { Job, MosaicAssignment, TileAssignment }
import ./mosaic_work
import ./retries
import ./room
import ./state { database, MosaicJob, State, TileJob, TileKey }
import ./tile_work
import ./turns { Turn }

data Reprojections {}

Reprojections is jobs.Queue {
  name = "reprojections"
  Value = TileJob
}

// Call this in the change that adds the tile.
pub fn add_tile_job(edit tx: Tx, key: TileKey) {
  job = TileJob(key)
  Reprojections {}.add(edit tx, job.crew, job)
}

data Mosaics {}

Mosaics is jobs.Queue {
  name = "mosaics"
  Value = MosaicJob
}

// Call this in the change that adds the mosaic.
pub fn add_mosaic_job(edit tx: Tx, job: MosaicJob) { Mosaics {}.add(edit tx, job.crew, job) }

shared port Line = turns.Line { add, start, charge, finish, withdraw }
shared port Retries = retries.Retries { add, time_to_next, take_due }

const line_moved = tasks.Notify.new()
const turn_failed = tasks.Notify.new()

// README.md's figure for memory allows for the largest tile in each. With less, one waits for the
// other.
const places = 2

pub fn start(edit router: http.Router<Text>) { router.background(run) }

fn run() {
  options = jobs.Options { max_concurrent: 8, give_up: :not_ever }
  with Line = turns.Line(), Retries = retries.Retries() {
    line_up_stored_tiles()
    line_up_stored_mosaics()
    _ = tasks.all(
      () => Reprojections {}.run_calls(
        database,
        :exact,
        job => line_up_tile(assignments.for_tile_job(database.state(), job)),
        options,
      ),
      () => Mosaics {}.run_calls(
        database,
        :exact,
        job => line_up_mosaic(assignments.for_mosaic_job(job)),
        options,
      ),
      () => tasks.each_index(places, _ => take_turns()),
      line_up_retries,
    )
  }
}

fn line_up_stored_tiles() {
  for flight in database.state().flights.all().keys() {
    if not tasks.yield_now() { return }
    line_up_tiles(assignments.tiles_left_waiting(database.state(), flight))
  }
}

fn line_up_tiles(waiting: [TileAssignment]) {
  claim if succeeds {
    every job in waiting { line_up_tile(job) called }
  }

  for job in waiting { line_up_tile(job) }
}

fn line_up_tile(job: TileAssignment) {
  claim if succeeds {
    access.tile_for(_, job) returned none
      or any Line.add(turn) returned _ { turn.job == :tile(job) }
  }

  (tile, _) = access.tile_for(database.state(), job) else return
  Line.add(Turn { job: :tile(job), work: turns.work_of_tile(tile) })
  line_moved.wake_all()
}

fn line_up_stored_mosaics() {
  for job in assignments.mosaics_left_waiting(database.state()) {
    if not tasks.yield_now() { return }
    line_up_mosaic(job)
  }
}

fn line_up_mosaic(job: MosaicAssignment) {
  claim if succeeds {
    access.draft_for(_, job) returned none
      or any Line.add(turn) returned _ { turn.job == :mosaic(job) }
  }

  (draft, _) = access.draft_for(database.state(), job) else return
  Line.add(Turn {
    job: :mosaic(job),
    work: turns.least_work_of_cell(draft.next_cell().pixel_count()),
  })

  line_moved.wake_all()
}

fn line_up_retries() {
  claim after Retries.take_due(_) returned some(turn) { Line.add(turn) called }

  while turn_failed.wait(Retries.time_to_next(Clock.monotonic())) is not :canceled {
    while Retries.take_due(Clock.monotonic()) is some(turn) { Line.add(turn) }
    line_moved.wake_all()
  }
}

fn take_turns() {
  claim after Line.start() returned some(turn) { take_turn(turn) called }

  while tasks.may_wait() {
    if Line.start() is some(turn) {
      take_turn(turn)
      line_moved.wake_all()
    } else if line_moved.wait(forever) is :canceled {
      return
    }
  }
}

fn take_turn(turn: Turn) {
  claim try_turn(turn) called or is_waiting(_, turn.job) returned false
  claim Line.finish(turn.job.crew()) called or Line.withdraw(turn.job.crew()) called

  // It may have been deleted, or a start and a job may both have brought it.
  if is_waiting(database.state(), turn.job) {
    try_turn(turn)
    room.end_turn()
    Line.finish(turn.job.crew())
  } else {
    Line.withdraw(turn.job.crew())
  }
}

fn is_waiting(state: State, job: Job) -> Bool {
  match job {
    // If it can't be opened, its try will say why.
    :tile(tile) => (access.tile_for(state, tile) is not none) catch _ { true }
    :mosaic(mosaic) => state.drafts.has(mosaic.key())
  }
}

// Whatever could be wrong with a tile or a mosaic was refused when it was sent. A failure here is
// the machine's, such as a full disk, and so neither is ever given up.
fn try_turn(turn: Turn) {
  claim work_on(turn) returned _ or Retries.add(turn, _) called or is_stopping returned true

  limits = tasks.Limits { cpu: :total(10m) }
  tasks.isolated(limits, () => tasks.limit_waits(30m, () => work_on(turn))) catch failure {
    if is_stopping() { return }
    match turn.job {
      :tile(job) =>
        Log.line("reprojections: a tile of flight {job.flight} will be tried again: {failure}")
      :mosaic(job) => if is_waiting(database.state(), turn.job) {
        Log.line("mosaics: mosaic {job.id} will be tried again: {failure}")
      }
    }

    Retries.add(turn, Clock.monotonic())
    turn_failed.wake_all()
  }
}

fn work_on(turn: Turn) {
  claim if succeeds {
    match turn.job {
      :tile(job) => tile_work.reproject(job) returned _
      :mosaic(job) => line_up_mosaic(job) returned _
    }
  }

  match turn.job {
    :tile(job) => tile_work.reproject(job)
    :mosaic(job) => {
      mosaic_work.advance(job, charge: work => Line.charge(job.crew, max(work - turn.work, 0)))
      line_up_mosaic(job)
    }
  }
}

// The next start lines up whatever is left.
fn is_stopping() -> Bool { tasks.is_canceled() }
