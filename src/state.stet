// The stored data, and the rules that it follows. A crew is one account, so a crew's id is a
// member's id.
import json { Json }
import server/api_keys
import server/attachments
import server/private_rows { Private }
import server/saved_state { Tx }
import server/store
import ./bilinear { Threshold }
import ./grid { Transform, Window }
import ./raster { bytes_per_pixel, Side }

pub type Name = Text where 1 <= it.char_count() <= 100

// A common grid. `crew` created it, and any crew that is given its id may fly for it.
pub data Project { crew: Text, name: Name, transform: Transform, threshold: Threshold }

pub data ProjectIndexes { crew: store.Index<Text> }

pub ProjectIndexes is store.Indexes<Text, Project> {
  fn add_keys(edit self, _id: Text, project: Project) { @crew.add(project.crew) }
}

pub data Flight { name: Name, project: Text, drone: Text, started_at: Moment }

const name_characters =
  ascii_set_where(c => c is 'a'..='z' | 'A'..='Z' | '0'..='9' | '.' | '-' | '_')

pub type TileName = Text where 1 <= it.size <= 100 and it.bytes.all(c => name_characters.has(c))

// What a drone says about a tile's bytes.
pub data Layout { width: Side, height: Side, transform: Transform, nodata: F32? }

pub fn Layout.byte_count(self) -> Size { @width * @height * bytes_per_pixel }

// `window` is the part of the project's grid that the tile's result covers.
pub data Tile { layout: Layout, window: Window, original: attachments.File, uploaded_at: Moment }

// A crew's id, a flight's id and a tile's name.
pub type TileKey = (Text, Text, Text)

// A tile's result counts from the moment of its upload, so there's always room for it in the quota.
fn Tile.stored_bytes(self) -> Size {
  @layout.byte_count() + @window.width * @window.height * bytes_per_pixel
}

pub data TileIndexes { bytes_by_crew: store.Index<Text> }

pub TileIndexes is store.Indexes<TileKey, Private<Tile>> {
  fn add_keys(edit self, key: TileKey, stored: Private<Tile>) {
    @bytes_by_crew.add_amount(key.0, stored.read_for_index(@bytes_by_crew).stored_bytes())
  }
}

// The job of reprojecting one tile.
pub data TileJob { crew: Text, flight: Text, name: Text }
pub TileJob is Json { is_saved = true }

pub fn TileJob.key(self) -> TileKey { (@crew, @flight, @name) }

// A `Private` row belongs to a crew, and can only be looked into through access.stet.
pub type State {
  pub projects: store.Table<Text, Project, store.InMemory, ProjectIndexes> = store.Table(),
  pub flights: store.Table<(Text, Text), Private<Flight>> = store.Table(),  // by crew and id
  pub tiles: store.Table<TileKey, Private<Tile>, store.InMemory, TileIndexes> = store.Table(),
  pub results: store.Table<TileKey, Private<attachments.File>> = store.Table(),
}

pub State is store.Tables

pub const database = saved_state.Database<State>.new()

pub fn State.project_of(self, flight: Flight) -> Project {
  @projects.get(flight.project) else panic("a project is never removed")
}

pub fn State.awaits_result(self, key: TileKey) -> Bool { @tiles.has(key) and not @results.has(key) }

const max_projects_per_crew = 1000
const max_flights_per_crew = 100_000
const max_tiles_per_flight = 10_000  // so that one change can delete a flight
const max_tiles_per_crew = 100_000
const max_bytes_per_crew = 100 << 30

// The library's limits on files are never tighter than the quotas above.
pub const store_options = saved_state.Options {
  files: attachments.Options {
    max_bytes_per_owner: max_bytes_per_crew,
    max_files_per_owner: 2 * max_tiles_per_crew,
  },
}

pub State is saved_state.Stored {
  keeps_members = true
  keeps_files = true
  keeps_jobs = true

  // This runs after every change, whichever route or job made it. If a rule is broken, nothing is
  // saved. A rule with a message is one that a request may break, and gets 409.
  fn rules(before: State, after: State, edit tx: Tx) {
    // A new table won't compile until it's listed here.
    State { projects: _, flights: _, tiles: _, results: _ } = after
    guard_projects(before, after, edit tx)
    guard_flights(before, after, edit tx)
    guard_tiles(before, after, edit tx)
    guard_tile_quotas(before, after, edit tx)
    guard_results(before, after, edit tx)
    guard_uploaders(before, after, edit tx)
  }
}

fn guard_projects(before: State, after: State, edit tx: Tx) {
  // Results from before and after a change of grid wouldn't line up.
  are_fixed = after.projects.all_old_rows(before.projects, _ => false)
  tx.guard_rule("a project is never changed or removed", are_fixed)

  are_own = after.projects.all_new_values(before.projects, it => it.crew, id => id == tx.user_id)
  tx.guard_rule("a project belongs to the crew that created it", are_own)

  tx.guard_rule(
    "a crew has at most 1,000 projects",
    after.projects.count_by(it => it.crew, tx.user_id) <= max_projects_per_crew,
    message: "Your crew has too many projects.",
  )
}

fn guard_flights(before: State, after: State, edit tx: Tx) {
  guard_crew_rows(before.flights, after.flights, key => key.0, edit tx)

  within_limit = after.flights.all_changes(before.flights, ((crew, _), _, _) => {
    after.flights.count_under(crew) <= max_flights_per_crew
  })

  tx.guard_rule(
    "a crew has at most 100,000 flights",
    within_limit,
    message: "Your crew has too many flights.",
  )
}

fn guard_tiles(before: State, after: State, edit tx: Tx) {
  guard_crew_rows(before.tiles, after.tiles, key => key.0, edit tx)

  // So a tile is never removed alone, and its name never comes to mean another tile.
  follow_flight = after.tiles.all_changes(before.tiles, ((crew, flight, _), _, row) => {
    (row is not none) == after.flights.has((crew, flight))
  })

  none_left_behind = after.flights.all_changes(before.flights, (key, _, row) => {
    row is not none or after.tiles.count_under(key) == 0
  })

  tx.guard_rule("a tile is kept for just as long as its flight", follow_flight and none_left_behind)
}

fn guard_tile_quotas(before: State, after: State, edit tx: Tx) {
  fit_flight = after.tiles.all_changes(before.tiles, ((crew, flight, _), _, row) => {
    row is none or after.tiles.count_under((crew, flight)) <= max_tiles_per_flight
  })

  tx.guard_rule(
    "a flight has at most 10,000 tiles",
    fit_flight,
    message: "The flight has too many tiles.",
  )

  fit_crew = after.tiles.all_changes(before.tiles, ((crew, _, _), _, row) => {
    row is none
      or (after.tiles.count_under(crew) <= max_tiles_per_crew
        and after.tiles.sum_by(it => it.bytes_by_crew, crew) <= max_bytes_per_crew)
  })

  tx.guard_rule(
    "a crew stores at most 100,000 tiles and 100 GiB",
    fit_crew,
    message: "Your crew's storage is full. Delete a flight to make room.",
  )
}

fn guard_results(before: State, after: State, edit tx: Tx) {
  guard_crew_rows(before.results, after.results, key => key.0, edit tx)

  follow_tile = after.results.all_changes(before.results, (key, _, row) => {
    (row is not none) == after.tiles.has(key)
  })

  none_left_behind =
    after.tiles.all_changes(before.tiles, (key, _, _) => not after.results.has(key))
  tx.guard_rule("a result is kept for just as long as its tile", follow_tile and none_left_behind)
}

// The rules for every table of `Private` rows. `crew_in` finds the crew in a row's key.
fn guard_crew_rows<K: store.SavedKey, V: Copy + Owned + Equal, By: store.Indexes<K, Private<V>>>(
  before: store.Table<K, Private<V>, store.InMemory, By>,
  after: store.Table<K, Private<V>, store.InMemory, By>,
  crew_in: fn(K) -> Text,
  edit tx: Tx,
) {
  are_fixed = after.all_changes(before, (_, old_row, new_row) => old_row is none or new_row is none)
  tx.guard_rule("what a crew has stored is never altered", are_fixed)

  removed_by_owner = after.all_old_rows(before, row => row.owner == tx.user_id)
  tx.guard_rule("only a crew removes what it has stored", removed_by_owner)

  have_true_owner =
    after.all_changes(before, (key, _, row) => row is none or row?.owner == crew_in(key))
  tx.guard_rule("a row is stored under the crew that owns it", have_true_owner)
}

fn guard_uploaders(before: State, after: State, edit tx: Tx) {
  own_flights = after.flights.all_changes(before.flights, ((crew, _), _, row) => {
    row is none or is_by_drone_of(tx, crew)
  })

  own_tiles = after.tiles.all_changes(before.tiles, ((crew, _, _), _, row) => {
    row is none or is_by_drone_of(tx, crew)
  })

  tx.guard_rule("only a crew's drones upload for it", own_flights and own_tiles)
}

fn is_by_drone_of(tx: Tx, crew: Str) -> Bool {
  key_id = tx.user_id.strip_prefix("key:") else return false
  api_keys.list(tx.members, :team(crew)).any(key => key.id == key_id)
}
