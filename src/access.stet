// Who may do what. Handlers look inside flights, tiles and mosaics only through these functions.
//
// A crew may read and delete whatever its drones have sent. A drone may start a flight and add
// tiles to it, but reads nothing back, so one that's lost gives nothing away.
import error
import server/api_keys
import server/attachments
import server/http { SignedIn }
import server/members { Members }
import server/private_rows { Private, Reader }
import server/saved_state { Tx }
import ./assignments { MosaicAssignment, TileAssignment }
import ./state { Draft, Flight, is_drone_of, Mosaic, Project, Selection, State, Tile, TileKey }

// The routes that take these options accept a drone's key and nothing else. No other route does.
pub const for_drones = http.Options { caller_kinds: ["team_key"] }

pub check Crew { reader: Reader }

pub fn crew_for(caller: SignedIn<Text>) -> Crew {
  claim result.reader.owner == caller.id

  Crew { reader: private_rows.read_as(caller.id) }
}

// Inside a change, the crew is the one that the rules will hold it to.
pub fn writer_for(tx: Tx) -> Crew {
  claim result.reader.owner == tx.user_id

  Crew { reader: private_rows.read_as(tx.user_id) }
}

pub fn Crew.id(self) -> Str { @reader.owner }

// Returns none for another crew's row.
pub fn Crew.read<T: Copy + Owned>(self, stored: Private<T>) -> T? { stored.read(@reader) }

// Another crew's flight gets 404, as if it didn't exist.
pub fn Crew.flight(self, state: State, id: Str) -> Flight {
  error.found(@read(error.found(state.flights.get((@id(), id)))))
}

pub fn Crew.tile(self, state: State, flight_id: Str, name: Str) -> Tile {
  error.found(@read(error.found(state.tiles.get((@id(), flight_id, name)))))
}

// Returns none while the tile is waiting to be reprojected.
pub fn Crew.result_of(self, state: State, flight_id: Str, name: Str) -> attachments.File? {
  _ = @tile(state, flight_id, name)
  @read(try state.results.get((@id(), flight_id, name)))
}

pub fn Crew.mosaic(self, state: State, id: Str) -> Mosaic {
  error.found(@read(error.found(state.mosaics.get((@id(), id)))))
}

// Returns none while the mosaic is waiting.
pub fn Crew.cell_of(self, state: State, id: Str, number: Int) -> attachments.File? {
  _ = @mosaic(state, id)
  if state.drafts.has((@id(), id)) { return none }
  error.found(@read(error.found(state.cells.get((@id(), id, number)))))
}

// Visits each tile with its flight's number in the selection. Returns how many tiles it looked
// through, which includes those that came too late to be picked.
pub fn Crew.each_picked(
  self,
  state: State,
  selection: Selection,
  visit: fn(Size, Tile) fails error.Error,
) -> Size {
  var count = 0
  for number, pick in selection.picks {
    for row in selection.candidates(state, @id(), pick) {
      tile = error.found(@read(row.value()))
      if pick.has(tile) { visit(number, tile) }
      count += 1
    }
  }

  count
}

// Whether a mosaic that's waiting has picked this tile.
pub fn Crew.is_picked(self, state: State, flight_id: Str, name: Str) -> Bool {
  key: TileKey = (@id(), flight_id, name)
  stored = state.tiles.get(key) else return false
  tile = @read(stored) else panic("a row is under the crew that owns it")
  for row in state.drafts.all_with_key(it => it.flight, (@id(), flight_id)) {
    draft = @read(row.value()) else panic("a row is under the crew that owns it")
    for pick in draft.selection.picks {
      if pick.flight != flight_id or not pick.has(tile) { continue }
      candidates = draft.selection.candidates(state, @id(), pick)
      if candidates.from(key).through(key).count() > 0 { return true }
    }
  }

  false
}

pub check Drone { pub readonly id: Text, crew: Crew }

pub fn drone_for(accounts: Members, caller: SignedIn<Text>) -> Drone {
  claim if succeeds {
    api_keys.team_of(accounts, caller) == result.crew.reader.owner
  }

  crew = api_keys.team_of(accounts, caller) else fail error.forbidden()
  Drone { id: caller.id.trim_prefix("key:"), crew: Crew { reader: private_rows.read_as(crew) } }
}

// Call this in a change that's made for the drone. The rules go by `tx.user_id`, and a proof
// doesn't know that it's the caller's, so this fails unless that's one of the crew's keys.
pub fn Drone.confirm(self, tx: Tx) {
  claim if succeeds { is_drone_of(tx.members, tx.user_id, @crew.reader.owner) }

  if not is_drone_of(tx.members, tx.user_id, @crew_id()) { fail error.forbidden() }
}

pub fn Drone.crew_id(self) -> Str { @crew.id() }

// Another drone's flight gets 404, even if they have the same crew.
pub fn Drone.flight(self, state: State, id: Str) -> Flight {
  claim if succeeds { result.drone == @id }

  flight = @crew.flight(state, id)
  if flight.drone != @id { fail error.not_found() }
  flight
}

// Returns the tile, if any, that this drone has already uploaded under that name.
pub fn Drone.tile(self, state: State, flight_id: Str, name: Str) -> Tile? {
  _ = @flight(state, flight_id)
  @crew.read(try state.tiles.get((@crew_id(), flight_id, name)))
}

// Returns the one tile that's assigned, with its project, or none if there's nothing left to do.
pub fn tile_for(state: State, job: TileAssignment) -> (Tile, Project)? {
  claim before private_rows.read_as(owner) { owner == job.crew }
  claim before Crew.tile(_, _, flight_id, name) { flight_id == job.flight and name == job.name }
  claim if succeeds { (result is not none) == is_tile_unfinished(state, job) }

  if not state.awaits_result(job.key()) { return none }
  crew = Crew { reader: private_rows.read_as(job.crew) }
  flight = crew.flight(state, job.flight)
  tile = crew.tile(state, job.flight, job.name)
  if tile.position >= job.accepted { return none }
  (tile, state.project(flight.project))
}

// The tile that was assigned is still stored, and has no result.
pub spec fn is_tile_unfinished(state: State, job: TileAssignment) -> Bool {
  state.results.row(job.key()) is none
    and state.tiles.row(job.key()) is some(stored)
    and stored.read(private_rows.read_as(job.crew)) is some(tile)
    and tile.position < job.accepted
}

// Lets the worker open only the mosaic that's assigned, and the tiles that it picked.
pub fn crew_of(job: MosaicAssignment) -> Crew {
  claim result.reader.owner == job.crew

  Crew { reader: private_rows.read_as(job.crew) }
}

// Returns the draft that's assigned, with its project, or none if the mosaic is done or deleted.
pub fn draft_for(state: State, job: MosaicAssignment) -> (Draft, Project)? {
  crew = crew_of(job)
  draft = error.found(crew.read(try state.drafts.get(job.key())))
  (draft, state.project(crew.mosaic(state, job.id).project))
}

// It's as `Crew.each_picked`, and fails if the mosaic has been deleted.
pub fn each_tile_for(
  state: State,
  job: MosaicAssignment,
  visit: fn(Size, Tile) fails error.Error,
) -> Size {
  (draft, _) = error.found(draft_for(state, job))
  crew_of(job).each_picked(state, draft.selection, visit)
}

pub fn begun_cell_for(state: State, job: MosaicAssignment, number: Int) -> attachments.File {
  error.found(crew_of(job).read(error.found(state.cells.get((job.crew, job.id, number)))))
}
