// The stored data, and the rules that it follows. A crew is one account, so a crew's id is a
// member's id.
import json { Json }
import server/api_keys
import server/attachments
import server/members { Members }
import server/private_rows { Private }
import server/saved_state { Tx }
import server/store
import ./access
import ./bilinear { Threshold }
import ./cells
import ./grid { Transform, Window }
import ./raster { bytes_per_pixel, Side }
import ./rect { Rect }

pub type Name = Text where 1 <= it.char_count() <= 100

// A common grid. `crew` created it, and any crew that is given its id may fly for it.
pub data Project { crew: Text, name: Name, transform: Transform, threshold: Threshold }

pub data ProjectIndexes { crew: store.Index<Text> }

pub ProjectIndexes is store.Indexes<Text, Project> {
  fn add_keys(edit self, _id: Text, project: Project) { @crew.add(project.crew) }
}

pub data Flight { name: Name, project: Text, drone: Text, started_at: Moment }

const name_characters =
  ascii_set_where(c => c is 'a'..='z' | 'A'..='Z' | '0'..='9' | '.' | '-' | '_')

pub type TileName = Text where 1 <= it.size <= 100 and it.bytes.all(c => name_characters.has(c))

// What a drone says about a tile's bytes.
pub data Layout { width: Side, height: Side, transform: Transform, nodata: F32? }

pub fn Layout.byte_count(self) -> Size { @width * @height * bytes_per_pixel }

// `window` is the part of the project's grid that the tile's result covers. `position` is how many
// tiles its flight had accepted before it, or 0 for a tile from before there were mosaics.
pub data Tile {
  layout: Layout,
  window: Window,
  original: attachments.File,
  uploaded_at: Moment,
  position: Size = 0,
}

// A crew's id, a flight's id and a tile's name.
pub type TileKey = (Text, Text, Text)

pub fn result_bytes(window: Window) -> Size { window.width * window.height * bytes_per_pixel }

// A tile's result counts from the moment of its upload, so there's always room for it in the quota.
fn Tile.stored_bytes(self) -> Size { @layout.byte_count() + result_bytes(@window) }

pub data TileIndexes { bytes_by_crew: store.Index<Text> }

pub TileIndexes is store.Indexes<TileKey, Private<Tile>> {
  fn add_keys(edit self, key: TileKey, stored: Private<Tile>) {
    @bytes_by_crew.add_amount(key.0, stored.read_for_index(@bytes_by_crew).stored_bytes())
  }
}

// `result_bytes` has only the key "", so that it adds up all crews' together.
pub data OwedIndexes { tile_bytes: store.Index<Int>, result_bytes: store.Index<Text> }

pub OwedIndexes is store.Indexes<TileKey, Private<Tile>> {
  fn add_keys(edit self, _key: TileKey, stored: Private<Tile>) {
    tile = stored.read_for_index(@tile_bytes)
    @tile_bytes.add(tile.layout.byte_count())
    @result_bytes.add_amount("", result_bytes(tile.window))
  }
}

// The job of reprojecting one tile. It's the tile's key, as the queue saves it.
pub data TileJob { crew: Text, flight: Text, name: Text }
pub TileJob is Json { is_saved = true }

pub fn TileJob.new(key: TileKey) -> TileJob {
  claim (result.crew, result.flight, result.name) == key

  (crew, flight, name) = key
  TileJob { crew, flight, name }
}

// `area` is the part of the project's grid that it covers, and `transform` is moved to that corner.
pub data Mosaic { name: Name, project: Text, tiles: Int, area: Rect, transform: Transform }

// A crew's id and a mosaic's.
pub type MosaicKey = (Text, Text)

pub data MosaicIndexes { bytes_by_crew: store.Index<Text> }

pub MosaicIndexes is store.Indexes<MosaicKey, Private<Mosaic>> {
  fn add_keys(edit self, key: MosaicKey, stored: Private<Mosaic>) {
    @bytes_by_crew.add_amount(key.0, stored.read_for_index(@bytes_by_crew).area.byte_count())
  }
}

// Those that are left of the first `tiles` that a flight accepted. No later tile joins them.
pub data Pick { flight: Text, tiles: Size }

// The tiles in `picks` whose names start with `prefix`.
pub data Selection { picks: List<Pick>, prefix: Text }

pub fn Selection.has(self, flight: Str, name: Str, tile: Tile) -> Bool {
  name.starts_with(@prefix)
    and @picks.any(pick => pick.flight == flight and tile.position < pick.tiles)
}

// What it takes to finish a mosaic, which has one of these for as long as it's waiting. `left` is
// the parts of its next cell that aren't stitched yet, and is empty if that cell hasn't been begun.
// A turn at it takes at most `memory_bytes`.
pub data Draft {
  selection: Selection,
  area: Rect,
  memory_bytes: Size,
  cells_done: Size = 0,
  left: List<Rect> = [],
}

pub fn Draft.next_cell(self) -> Rect { cells.at(@area, @cells_done) }

pub fn Draft.cells_left(self) -> Size { cells.count(@area) - @cells_done }

// A cell that takes several turns is saved again at each. Beside the last copy, server/attachments
// may have four that it hasn't freed yet.
const spare_copies = 5

pub fn Draft.bytes_to_write(self) -> Size {
  cells.bytes_from(@area, @cells_done) + spare_copies * cells.at(@area, 0).byte_count()
}

// A crew's id, a mosaic's id and a cell's number.
pub type CellKey = (Text, Text, Int)

// The job of making one mosaic.
pub data MosaicJob { crew: Text, id: Text }
pub MosaicJob is Json { is_saved = true }

// The last two have only the key "", so that they add up all crews' together.
pub data DraftIndexes {
  flight: store.Index<(Text, Text)>,
  memory_bytes: store.Index<Int>,
  bytes_to_write: store.Index<Text>,
  cells_left: store.Index<Text>,
}

pub DraftIndexes is store.Indexes<MosaicKey, Private<Draft>> {
  fn add_keys(edit self, key: MosaicKey, stored: Private<Draft>) {
    draft = stored.read_for_index(@flight)
    for pick in draft.selection.picks { @flight.add((key.0, pick.flight)) }
    @memory_bytes.add(draft.memory_bytes)
    @bytes_to_write.add_amount("", draft.bytes_to_write())
    @cells_left.add_amount("", draft.cells_left())
  }
}

// A `Private` row belongs to a crew, and can only be looked into through access.stet.
pub type State {
  pub projects: store.Table<Text, Project, store.InMemory, ProjectIndexes> = store.Table(),
  pub flights: store.Table<(Text, Text), Private<Flight>> = store.Table(),  // by crew and id
  pub tiles: store.Table<TileKey, Private<Tile>, store.InMemory, TileIndexes> = store.Table(),
  pub results: store.Table<TileKey, Private<attachments.File>> = store.Table(),

  // How many tiles have been deleted from each flight that has lost any.
  pub deletions: store.Table<(Text, Text), Size> = store.Table(),

  // A copy of each tile that has no result yet, for the sake of its indexes. Each start refills it.
  pub owed: store.Table<TileKey, Private<Tile>, store.Unsaved, OwedIndexes> = store.Table(),

  pub mosaics: store.Table<MosaicKey, Private<Mosaic>, store.InMemory, MosaicIndexes> =
    store.Table(),
  pub drafts: store.Table<MosaicKey, Private<Draft>, store.InMemory, DraftIndexes> = store.Table(),
  pub cells: store.Table<CellKey, Private<attachments.File>> = store.Table(),
}

pub State is store.Tables

pub const database = saved_state.Database<State>.new()

pub fn State.project(self, id: Str) -> Project {
  @projects.get(id) else panic("a project is never removed")
}

pub fn State.awaits_result(self, key: TileKey) -> Bool { @tiles.has(key) and not @results.has(key) }

pub fn State.tiles_deleted(self, flight: (Text, Text)) -> Size { @deletions.get(flight) else 0 }

// This never goes down, so a new tile never has the position of one that was deleted.
pub fn State.tiles_accepted(self, flight: (Text, Text)) -> Size {
  @tiles.count_under(flight) + @tiles_deleted(flight)
}

pub fn State.remove_tile(edit self, key: TileKey) {
  claim @tiles.row(key) is none and @results.row(key) is none
  claim @tiles.differs_only_at(old @tiles, key) and @results.differs_only_at(old @results, key)

  @tiles.remove(key)
  @results.remove(key)
  @owed.remove(key)
  @deletions.put((key.0, key.1), @tiles_deleted((key.0, key.1)) + 1)
}

// Whether a mosaic that's waiting names this flight.
pub fn State.is_in_use(self, flight: (Text, Text)) -> Bool {
  @drafts.count_by(it => it.flight, flight) > 0
}

fn State.bytes_stored_by(self, crew: Str) -> Int {
  @tiles.sum_by(it => it.bytes_by_crew, crew) + @mosaics.sum_by(it => it.bytes_by_crew, crew)
}

pub fn State.is_owed(self, key: TileKey, tile: Tile) -> Bool {
  @owed.get(key) == Private(key.0, tile)
}

// Returns the size of the largest tile that has no result yet, or 0.
pub fn State.largest_owed_tile(self) -> Int {
  @owed.all_by(it => it.tile_bytes).reversed().limit(1).map(row => row.walk_key()).first() else 0
}

pub fn State.owed_result_bytes(self) -> Size { @owed.sum_by(it => it.result_bytes, "") }

// Returns the most memory that a turn at any waiting mosaic takes, or 0.
pub fn State.largest_owed_block(self) -> Int {
  @drafts.all_by(it => it.memory_bytes).reversed().limit(1).map(row => row.walk_key()).first()
    else 0
}

pub fn State.owed_mosaic_bytes(self) -> Size { @drafts.sum_by(it => it.bytes_to_write, "") }

pub fn State.owed_cells(self) -> Size { @drafts.sum_by(it => it.cells_left, "") }

// It's false only until a start has refilled `owed`, or if that had to stop short.
pub fn State.knows_what_is_owed(self) -> Bool { @owed.size() == @tiles.size() - @results.size() }

pub fn State.refill_owed(edit self, flight: (Text, Text)) {
  for key in @tiles.all().under(flight).keys() {
    if @awaits_result(key) {
      @owed.put(key, @tiles.get(key) else panic("it was just listed"))
    }
  }
}

const max_projects_per_crew = 1000
const max_flights_per_crew = 100_000
pub const max_tiles_per_flight = 10_000  // so that one change can delete a flight
const max_tiles_per_crew = 100_000
const max_mosaics_per_crew = 1000
const max_bytes_per_crew = 100 << 30

// The library's limits on files are never tighter than the quotas above.
pub const store_options = saved_state.Options {
  files: attachments.Options {
    max_bytes_per_owner: max_bytes_per_crew,
    max_files_per_owner: 2 * max_tiles_per_crew,
  },
}

pub State is saved_state.Stored {
  keeps_members = true
  keeps_files = true
  keeps_jobs = true

  // This runs after every change, whichever route or job made it. If a rule is broken, nothing is
  // saved. It's also proved that no change breaks one, apart from the quotas.
  fn rules(before: State, after: State, edit tx: Tx) {
    // A new table won't compile until it's listed here.
    State { projects, flights, tiles, results, deletions: _, owed, mosaics, drafts, cells: _ } =
      after

    // Results from before and after a change of grid wouldn't line up.
    are_fixed = projects.all_old_rows(before.projects, _ => false)
    kept_are_fixed = tx.keeps_rule("a project is never changed or removed", are_fixed)
    proved require kept_are_fixed

    are_own = projects.all_new_values(before.projects, it => it.crew, id => id == tx.user_id)
    kept_are_own = tx.keeps_rule("a project belongs to the crew that created it", are_own)
    proved require kept_are_own

    are_unaltered = is_unaltered(before.flights, flights)
      and is_unaltered(before.tiles, tiles)
      and is_unaltered(before.results, results)
      and is_unaltered(before.mosaics, mosaics)
    kept_are_unaltered = tx.keeps_rule("what a crew has stored is never altered", are_unaltered)
    proved require kept_are_unaltered

    removed_by_owner = flights.all_old_rows(before.flights, row => row.owner == tx.user_id)
      and tiles.all_old_rows(before.tiles, row => row.owner == tx.user_id)
      and results.all_old_rows(before.results, row => row.owner == tx.user_id)
    tx.guard_rule("only a crew removes what it has stored", removed_by_owner)

    have_true_owner = flights.all_changes(before.flights, (key, _, row) => is_under(key.0, row))
      and tiles.all_changes(before.tiles, (key, _, row) => is_under(key.0, row))
      and results.all_changes(before.results, (key, _, row) => is_under(key.0, row))
      and mosaics.all_changes(before.mosaics, (key, _, row) => is_under(key.0, row))
      and drafts.all_changes(before.drafts, (key, _, row) => is_under(key.0, row))
      and after.cells.all_changes(before.cells, (key, _, row) => is_under(key.0, row))
    kept_have_true_owner =
      tx.keeps_rule("a row is stored under the crew that owns it", have_true_owner)
    proved require kept_have_true_owner

    tiles_follow = tiles_follow_flights(before, after)
    kept_tiles_follow = tx.keeps_rule("a tile is kept only with its flight", tiles_follow)
    proved require kept_tiles_follow

    results_follow = results_follow_tiles(before, after)
    tx.guard_rule("a result is kept for just as long as its tile", results_follow)

    by_own_crew = mosaics.all_changes(before.mosaics, (key, _, _) => key.0 == tx.user_id)
    kept_by_own_crew = tx.keeps_rule("only a crew adds or removes its mosaics", by_own_crew)
    proved require kept_by_own_crew

    drafts_follow = drafts_follow_mosaics(before, after)
    kept_drafts_follow =
      tx.keeps_rule("a mosaic waits from its start, and never again once it's done", drafts_follow)
    proved require kept_drafts_follow

    cells_follow = cells_follow_mosaics(before, after)
    kept_cells_follow =
      tx.keeps_rule("a mosaic's cells change only while it waits, and go with it", cells_follow)
    proved require kept_cells_follow

    are_unused = flights.all_changes(before.flights, (key, _, row) => {
      row is not none or not after.is_in_use(key)
    })

    kept_are_unused = tx.keeps_rule("a flight is kept while a waiting mosaic names it", are_unused)
    proved require kept_are_unused

    are_unpicked = are_removed_unpicked(before, after, access.writer_for(tx))
    kept_are_unpicked =
      tx.keeps_rule("a tile is kept while a waiting mosaic has picked it", are_unpicked)
    proved require kept_are_unpicked

    are_counted = are_deletions_counted(before, after)
    kept_are_counted = tx.keeps_rule("a flight's count of accepted tiles never falls", are_counted)
    proved require kept_are_counted

    guard_quotas(before, after, edit tx)

    by_own_drone = is_uploaded_by_own_drone(before, after, tx)
    kept_by_own_drone = tx.keeps_rule("only a crew's drones upload for it", by_own_drone)
    proved require kept_by_own_drone

    is_counted = tiles.all_changes(before.tiles, (key, _, _) => is_owed_if_waiting(after, key))
      and results.all_changes(before.results, (key, _, _) => is_owed_if_waiting(after, key))
      and owed.all_changes(before.owed, (key, _, _) => is_owed_if_waiting(after, key))
    tx.guard_rule("a tile is owed its room for just as long as it has no result", is_counted)

    // Two of the rules above rest on what's true of the rows that a change doesn't read.
    if not tx.skips_proof {
      proved require if before.is_valid() { after.is_valid() }
      proved require if before.is_valid() { removed_by_owner }
      proved require if before.is_valid() { results_follow }
    }
  }
}

// Each row belongs to the crew that it's stored under, each tile has its flight, and each result
// has its tile.
spec fn State.is_valid(self) -> Bool {
  (every key: (Text, Text) {
    if @flights.row(key) is some(flight) { flight.owner == key.0 }
  })
    and (every key: TileKey {
      if @tiles.row(key) is some(tile) {
        tile.owner == key.0 and @flights.row((key.0, key.1)) is not none
      }
    })
    and (every key: TileKey {
      if @results.row(key) is some(file) { file.owner == key.0 and @tiles.row(key) is not none }
    })
}

pub proof fn new_state_is_valid() { claim State {}.is_valid() }

fn is_unaltered<K: store.SavedKey, V: Copy + Owned + Equal, By: store.Indexes<K, Private<V>>>(
  before: store.Table<K, Private<V>, store.InMemory, By>,
  after: store.Table<K, Private<V>, store.InMemory, By>,
) -> Bool {
  after.all_changes(before, (_, old_row, new_row) => old_row is none or new_row is none)
}

fn is_under<V>(crew: Str, row: Private<V>?) -> Bool { row is none or row?.owner == crew }

fn tiles_follow_flights(before: State, after: State) -> Bool {
  follow_flight = after.tiles.all_changes(before.tiles, ((crew, flight, _), _, row) => {
    row is none or after.flights.has((crew, flight))
  })

  none_left_behind = after.flights.all_changes(before.flights, (key, _, row) => {
    row is not none or after.tiles.count_under(key) == 0
  })

  follow_flight and none_left_behind
}

fn are_removed_unpicked(before: State, after: State, crew: access.Crew) -> Bool {
  after.tiles.all_changes(before.tiles, ((owner, flight, name), _, row) => {
    row is not none
      or not after.is_in_use((owner, flight))
      or not crew.is_picked(before, flight, name)
  })
}

fn are_deletions_counted(before: State, after: State) -> Bool {
  for_tiles = after.tiles.all_changes(before.tiles, ((crew, flight, _), _, row) => {
    row is not none or keeps_count(before, after, (crew, flight))
  })

  for_counts =
    after.deletions.all_changes(before.deletions, (key, _, _) => keeps_count(before, after, key))
  for_tiles and for_counts
}

fn keeps_count(before: State, after: State, flight: (Text, Text)) -> Bool {
  not after.flights.has(flight) or after.tiles_accepted(flight) >= before.tiles_accepted(flight)
}

fn results_follow_tiles(before: State, after: State) -> Bool {
  follow_tile = after.results.all_changes(before.results, (key, _, row) => {
    (row is not none) == after.tiles.has(key)
  })

  none_left_behind =
    after.tiles.all_changes(before.tiles, (key, _, _) => not after.results.has(key))
  follow_tile and none_left_behind
}

fn drafts_follow_mosaics(before: State, after: State) -> Bool {
  come_and_go_together = after.mosaics.all_changes(before.mosaics, (key, _, row) => {
    (row is not none) == after.drafts.has(key)
  })

  none_come_later = after.drafts.all_changes(before.drafts, (key, old_row, _) => {
    old_row is not none or (after.mosaics.has(key) and not before.mosaics.has(key))
  })

  come_and_go_together and none_come_later
}

fn cells_follow_mosaics(before: State, after: State) -> Bool {
  follow_mosaic = after.cells.all_changes(before.cells, ((crew, id, _), _, row) => {
    if row is none { not after.mosaics.has((crew, id)) } else { before.drafts.has((crew, id)) }
  })

  none_left_behind = after.mosaics.all_changes(before.mosaics, (key, _, row) => {
    row is not none or after.cells.count_under(key) == 0
  })

  follow_mosaic and none_left_behind
}

fn is_owed_if_waiting(state: State, key: TileKey) -> Bool {
  state.owed.has(key) == state.awaits_result(key)
}

fn is_uploaded_by_own_drone(before: State, after: State, tx: Tx) -> Bool {
  own_flights = after.flights.all_changes(before.flights, ((crew, _), _, row) => {
    row is none or is_drone_of(tx.members, tx.user_id, crew)
  })

  own_tiles = after.tiles.all_changes(before.tiles, ((crew, _, _), _, row) => {
    row is none or is_drone_of(tx.members, tx.user_id, crew)
  })

  own_flights and own_tiles
}

pub fn is_drone_of(accounts: Members, user_id: Str, crew: Str) -> Bool {
  // The rules and the routes both call this, so neither would notice a mistake in it.
  claim if result {
    api_keys.list(accounts, :team(crew)).any(key => user_id == "key:{key.id}")
  }

  key_id = user_id.strip_prefix("key:") else return false
  api_keys.list(accounts, :team(crew)).any(key => key.id == key_id)
}

// A request may go over a quota, and then gets 409 with the rule's message.
fn guard_quotas(before: State, after: State, edit tx: Tx) {
  tx.guard_rule(
    "a crew has at most 1,000 projects",
    after.projects.count_by(it => it.crew, tx.user_id) <= max_projects_per_crew,
    message: "Your crew has too many projects.",
  )

  within_limit = after.flights.all_changes(before.flights, ((crew, _), _, _) => {
    after.flights.count_under(crew) <= max_flights_per_crew
  })

  tx.guard_rule(
    "a crew has at most 100,000 flights",
    within_limit,
    message: "Your crew has too many flights.",
  )

  fit_flight = after.tiles.all_changes(before.tiles, ((crew, flight, _), _, row) => {
    row is none or after.tiles.count_under((crew, flight)) <= max_tiles_per_flight
  })

  tx.guard_rule(
    "a flight has at most 10,000 tiles",
    fit_flight,
    message: "The flight has too many tiles.",
  )

  fit_crew = after.tiles.all_changes(before.tiles, ((crew, _, _), _, row) => {
    row is none
      or (after.tiles.count_under(crew) <= max_tiles_per_crew
        and after.bytes_stored_by(crew) <= max_bytes_per_crew)
  })

  tx.guard_rule(
    "a crew stores at most 100,000 tiles and 100 GiB",
    fit_crew,
    message: "Your crew's storage is full. Delete a flight to make room.",
  )

  few_enough = after.mosaics.all_changes(before.mosaics, ((crew, _), _, row) => {
    row is none or after.mosaics.count_under(crew) <= max_mosaics_per_crew
  })

  tx.guard_rule(
    "a crew has at most 1,000 mosaics",
    few_enough,
    message: "Your crew has too many mosaics.",
  )

  mosaics_fit = after.mosaics.all_changes(before.mosaics, ((crew, _), _, row) => {
    row is none or after.bytes_stored_by(crew) <= max_bytes_per_crew
  })

  tx.guard_rule(
    "a crew's mosaics count toward its 100 GiB",
    mosaics_fit,
    message: "Your crew's storage is full. Delete a flight or a mosaic to make room.",
  )
}
