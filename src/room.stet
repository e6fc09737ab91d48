// Keeps the memory and disk that accepted tiles need for their results, and mosaics to be finished.
//
// What's free is measured, and what's owed is worked out from the store and from what's under way.
// A tile goes from arriving to owed to written, and those are read in that order, so one that moves
// on meanwhile may be counted twice but is never missed.
import error
import io
import runtime
import tasks
import unix { DiskSpace, FileInfo }
import server/config
import server/rules
import ./state { database, max_tiles_per_flight, State }
import ./under_way { Need, Subject, UnderWay, Writing }

pub locked port Pending = UnderWay {
  view,
  add_upload,
  end_upload,
  add_result,
  record_progress,
  end_result,
  end_turn,
}

// Call this before serving. If there's no memory even for that, the server starts all the same, and
// is full until the waiting tiles are done or deleted.
pub fn count_what_is_owed() {
  state = database.state()
  if not has_memory(state, state.tiles.size() - state.results.size(), 0) { return }

  for flight in state.flights.all().keys() {
    if state.tiles.count_under(flight) == state.results.count_under(flight) { continue }
    database.change(rules.no_caller(), (draft, _) => draft.refill_owed(flight)) catch failure {
      return Log.line("room: the waiting tiles couldn't all be counted: {failure}")
    }
  }
}

// Returns the 507 for a request that would add a row, if that could take what's owed. A change
// can't measure anything, so call this first, and fail inside the change once nothing else is
// wrong.
pub fn refusal() -> error.Error? { check(none).refusal }

// An upload's room, for both the tile and its result, or a new mosaic's. It's given up when this is
// dropped, and by then what was accepted is in the store.
pub unique type Hold { number: Int } cleanup Pending.end_upload(number)

// Fails with 507 if there's no room.
pub fn hold(need: Need) -> Hold {
  claim if succeeds { last check(need) returned seen and seen.refusal is none }

  loop {
    seen = check(need)
    if seen.refusal is some(failure) { fail failure }
    if Pending.add_upload(seen.admitted, need) { return Hold { number: seen.admitted } }
  }
}

// A result that's being written. What's on the disk already is no longer owed.
pub unique type Progress { number: Int } cleanup end_result(number)

const result_ended = tasks.Notify.new()

// Memory is kept for only one tile or block to be loaded. So this waits for those that were begun
// before it, unless there's enough for them all.
pub fn begin_result(subject: Subject, need: Need) -> Progress {
  progress = Progress { number: Pending.add_result(Writing { subject, need }, stored_bytes()) }
  if not result_ended.wait_until(() => may_load(progress.number, need)) {
    fail error.unavailable("the wait for memory was interrupted")
  }

  progress
}

fn may_load(number: Int, need: Need) -> Bool {
  under_way = Pending.view()
  var ahead = 0
  for other, writing in under_way.results {
    if other == number { break }
    ahead += writing.need.memory_bytes
  }

  state = database.state()
  ahead == 0 or has_memory(state, owed_by(state, under_way).parts, ahead + need.memory_bytes)
}

fn end_result(number: Int) {
  Pending.end_result(number)
  result_ended.wake_all()
}

pub fn Progress.record(self, written_bytes: Size) {
  Pending.record_progress(@number, written_bytes, stored_bytes())
}

fn stored_bytes() -> Int { runtime.read(:memory_long_lived) else 0 }

// While a tile's memory is being freed, the runtime leaves that much out of what's stored. The
// worker isn't freeing one as it records its progress, so its own measure shows what's missing.
fn overlooked_bytes(under_way: UnderWay) -> Int { max(under_way.stored_bytes - stored_bytes(), 0) }

// Call this once a turn's task has ended. Its memory is freed only then, after its result's end.
pub fn end_turn() { Pending.end_turn() }

// `admitted` is the count of uploads that the look allowed for.
data Look { admitted: Int, refusal: error.Error? }

// While a tile's memory is being allocated, the runtime counts it as stored. As measured, that's
// for 0.1 ms, or 10 ms on an overloaded machine. So one look isn't enough to refuse by.
fn check(upload: Need?) -> Look {
  claim if succeeds { last shortage(_, upload) returned result.refusal }

  first = look(upload)
  if first.refusal is none { first } else { look_again(upload) }
}

const time_between_looks = 100ms

fn look_again(upload: Need?) -> Look {
  if tasks.sleep(time_between_looks) is not :woke {
    fail error.unavailable("the check for room was interrupted")
  }

  look(upload)
}

fn look(upload: Need?) -> Look {
  seen = Pending.view()
  Look { admitted: seen.admitted, refusal: shortage(seen, upload) }
}

fn shortage(under_way: UnderWay, upload: Need?) -> error.Error? {
  state = database.state()
  if not state.knows_what_is_owed() {
    return full("the start couldn't count all the waiting tiles")
  }

  var owed = owed_by(state, under_way)
  if upload is some(need) { owed.add_upload(need) }
  if not has_memory(state, owed.parts, owed.largest_load + overlooked_bytes(under_way)) {
    return full("the memory is needed for what's been accepted")
  }

  if not has_disk(owed) { return full("the disk is needed for what's been accepted") }
  none
}

// The reason is only logged, so a crew learns nothing but that the server is full.
fn full(take reason: error.Sentence) -> error.Error {
  error.with_client_message(error.new(507, reason, "full"), "the server is full")
}

// What's still needed by the tiles that are arriving or have no result, and by waiting mosaics.
// Those tiles and the mosaics' unfinished cells are the `parts`, and a cell is allowed as much as a
// tile.
data Owed { parts: Int, bytes_to_write: Int, largest_load: Int }

fn owed_by(state: State, under_way: UnderWay) -> Owed {
  var owed = Owed {
    parts: state.owed.size() + state.owed_cells(),
    bytes_to_write: state.owed_result_bytes() + state.owed_mosaic_bytes(),
    largest_load: max(state.largest_owed_tile(), state.largest_owed_block()),
  }

  for _, need in under_way.uploads { owed.add_upload(need) }
  for _, writing in under_way.results {
    // A result is written to its end even if its tile or mosaic has been deleted.
    is_counted = match writing.subject {
      :tile(key, tile) => state.is_owed(key, tile)
      :mosaic(key) => state.drafts.has(key)
    }

    if not is_counted { owed.bytes_to_write += writing.need.disk_bytes }
    owed.bytes_to_write -= writing.written_bytes
  }

  owed
}

fn Owed.add_upload(edit self, need: Need) {
  @parts += need.parts
  @bytes_to_write += need.disk_bytes
  @largest_load = max(@largest_load, need.memory_bytes)
}

// For the rows that a tile has still to get, and its place in the line.
const memory_per_tile = 1 << 10

// A flight is deleted in one change, which as measured holds up to this much for each of its tiles.
// So is a mosaic, which has fewer cells.
const memory_per_deleted_tile = 6 << 10

// For the pieces of results, and for a password's hash.
const spare_memory = 8 << 20

// The library allows 70% of the limit. The rest is for requests, and the runtime stops work at 87%.
fn has_memory(state: State, owed_parts: Int, loaded_bytes: Int) -> Bool {
  longest_flight = min(state.results.size() + state.cells.size() + owed_parts, max_tiles_per_flight)
  rows = owed_parts * memory_per_tile + longest_flight * memory_per_deleted_tile
  config.has_memory_for_growth(loaded_bytes + rows + spare_memory)
}

// For the last blocks of a tile's two files, and for its rows.
const disk_per_tile = 16 << 10

// server/attachments saves no file unless twice the store's size is left free. The store also needs
// room to rewrite itself, and grows with each login and deletion, which aren't refused.
const spare_stores = 4
const spare_disk = 16 << 20
const spare_files = 64

fn has_disk(owed: Owed) -> Bool {
  folder = database.upload_folder().path
  store_bytes =
    io.list(folder).sum(entry => if entry.stat.kind is :file { entry.stat.size } else { 0 })
  spare = spare_disk + spare_stores * store_bytes

  // The tiles' folder is made by the first upload, unless it's a link to another disk.
  store_disk = space_at(folder) else fail error.unavailable("the data folder is missing")
  tiles_disk = space_at("{folder}/blobs") else store_disk
  bytes = owed.bytes_to_write + owed.parts * disk_per_tile
  has_space(store_disk, spare, spare_files)
    and has_space(tiles_disk, spare + bytes, spare_files + 2 * owed.parts)
}

fn space_at(folder: Path) -> DiskSpace? {
  match FileInfo.disk_space(folder) {
    :ok(space) => space
    :failed(:missing) => none
    :failed(why) => fail error.unavailable("the disk's free space couldn't be read: {why}")
  }
}

// A total is 0 if the file system has no such limit.
fn has_space(disk: DiskSpace, bytes: Int, files: Int) -> Bool {
  (disk.total == 0 or bytes <= disk.available) and (disk.files == 0 or files <= disk.files_free)
}
