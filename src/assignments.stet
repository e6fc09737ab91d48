// The worker's right to open one tile, or one mosaic and its tiles. Only this module can make an
// assignment: from a job that a queue has really handed out, or at the start, for what's still
// waiting.
import server/jobs
import ./state { MosaicJob, MosaicKey, State, TileJob, TileKey }

// The tile is among the first `accepted` of its flight, unlike any that takes its name later.
pub type TileAssignment {
  pub readonly crew: Text,
  pub readonly flight: Text,
  pub readonly name: Text,
  pub readonly accepted: Size,
}

pub fn TileAssignment.key(self) -> TileKey { (@crew, @flight, @name) }

pub type MosaicAssignment { pub readonly crew: Text, pub readonly id: Text }

pub fn MosaicAssignment.key(self) -> MosaicKey { (@crew, @id) }

pub type Job = tile(TileAssignment) | mosaic(MosaicAssignment)

pub fn Job.crew(self) -> Str {
  match self {
    :tile(tile) => tile.crew
    :mosaic(mosaic) => mosaic.crew
  }
}

pub fn for_tile_job(state: State, job: jobs.Job<TileJob>) -> TileAssignment {
  claim result.crew == job.value.crew
    and result.flight == job.value.flight
    and result.name == job.value.name
    and result.accepted == state.tiles_accepted((result.crew, result.flight))

  TileJob { crew, flight, name } = job.value
  TileAssignment { crew, flight, name, accepted: state.tiles_accepted((crew, flight)) }
}

// Returns one for each of a flight's tiles that has no result. Their jobs may have ended before a
// restart, so this needs none, and a claim in main.stet keeps it to the worker's start.
pub fn tiles_left_waiting(state: State, flight: (Text, Text)) -> List<TileAssignment> {
  claim every tile in result {
    (tile.crew, tile.flight) == flight and is_waiting(state, tile.key())
  }

  claim every tile in result { tile.accepted == state.tiles_accepted(flight) }

  claim if state.tiles.count_in(:under(flight)) != state.results.count_in(:under(flight)) {
    every name: Text {
      if is_waiting(state, (flight.0, flight.1, name)) { result.any(tile => tile.name == name) }
    }
  }

  // A result is kept only with its tile, so equal counts mean that all are done.
  if state.tiles.count_under(flight) == state.results.count_under(flight) { return [] }

  stored = state.tiles.all().under(flight).keys()
  prove every key in stored { state.tiles.has(key) }
  prove every key in stored { key.0 == flight.0 and key.1 == flight.1 }
  prove every name: Text {
    if state.tiles.has((flight.0, flight.1, name)) { stored.has((flight.0, flight.1, name)) }
  }

  keys = stored.filter(key => state.awaits_result(key))
  accepted = state.tiles_accepted(flight)
  keys.map(((crew, id, name)) => TileAssignment { crew, flight: id, name, accepted })
}

pub fn for_mosaic_job(job: jobs.Job<MosaicJob>) -> MosaicAssignment {
  claim result.crew == job.value.crew and result.id == job.value.id

  MosaicAssignment { crew: job.value.crew, id: job.value.id }
}

// Returns one for each mosaic that's waiting. Like `tiles_left_waiting`, it's kept to the worker's
// start.
pub fn mosaics_left_waiting(state: State) -> List<MosaicAssignment> {
  claim every key: MosaicKey {
    (state.drafts.row(key) is not none) == result.any(job => job.key() == key)
  }

  state.drafts.all().keys().map(((crew, id)) => MosaicAssignment { crew, id })
}

spec fn is_waiting(state: State, key: TileKey) -> Bool {
  state.tiles.row(key) is not none and state.results.row(key) is none
}
