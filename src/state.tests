// These tests break each rule in `State.rules` on purpose. The routes never do, so nothing else
// would notice if a rule were weakened or removed.
import ./grid { Span }

// Returns the rule, if any, that stops `user_id` from making this edit to `before`.
fn broken_rule(user_id: Str, before: State = sample_state(), make_edit: fn(edit State)) -> Text? {
  var after = copy before, tx = saved_state.fake_tx(user_id, Moment.epoch())
  make_edit(edit after)
  saved_state.run_rules(before, after, edit tx)
  tx.broken_rule.map(rule => "{rule.text()}")
}

// Returns the message of the quota, if any, that this edit goes over. A test's change can't have a
// drone's key, so `broken_rule` would refuse every new flight or tile.
fn broken_quota(before: State = sample_state(), make_edit: fn(edit State)) -> Text? {
  var after = copy before, tx = saved_state.fake_tx("", Moment.epoch())
  make_edit(edit after)
  guard_quotas(before, after, edit tx)
  tx.broken_rule.map(rule => "{rule.text()}")
}

fn sample_state() -> State {
  var state = State {}
  state.projects.put("quarry", project_of("ann"))
  state.flights.put(("ann", "dawn"), flight_of("ann"))
  state.tiles.put(("ann", "dawn", "t1"), tile_of("ann"))
  state.results.put(("ann", "dawn", "t1"), result_of("ann"))
  state
}

const needs_a_drone = "only a crew's drones upload for it"

fn flight_of(crew: Str, name: Name = "Dawn") -> Private<Flight> {
  Private(crew, Flight { name, project: "quarry", drone: "hawk", started_at: Moment.epoch() })
}

fn project_of(crew: Str) -> Project {
  Project { crew, name: "Quarry", transform: [0.0, 1.0, 0.0, 0.0, 0.0, -1.0], threshold: 0.5 }
}

// Each size is a width and a height.
pub fn fake_tile(size: (Side, Side) = (1, 1), result_size: (Span, Span) = (1, 1)) -> Tile {
  transform: Transform = [0.0, 1.0, 0.0, 0.0, 0.0, -1.0]
  Tile {
    layout: Layout { width: size.0, height: size.1, transform, nodata: none },
    window: Window { column: 0, row: 0, width: result_size.0, height: result_size.1, transform },
    original: attachments.fake_file(),
    uploaded_at: Moment.epoch(),
  }
}

fn tile_of(crew: Str, contents: Str = "abcd") -> Private<Tile> {
  Private(crew, Tile { ..fake_tile(), original: attachments.fake_file(contents) })
}

fn result_of(crew: Str, contents: Str = "efgh") -> Private<attachments.File> {
  Private(crew, attachments.fake_file(contents))
}

fn remove_flight(edit state: State) {
  state.results.remove(("ann", "dawn", "t1"))
  state.flights.remove(("ann", "dawn"))
  state.tiles.remove(("ann", "dawn", "t1"))
}

test "a project is never changed or removed" {
  rule = "a project is never changed or removed"
  stricter = Project { ..project_of("ann"), threshold: 1.0 }
  expect broken_rule("ann", state => state.projects.put("quarry", stricter)) == rule
  expect broken_rule("ann", state => state.projects.remove("quarry")) == rule
}

test "a project belongs to the crew that created it" {
  expect broken_rule("bo", state => state.projects.put("dam", project_of("bo"))) is none
  expect broken_rule("bo", state => state.projects.put("dam", project_of("ann")))
    == "a project belongs to the crew that created it"
}

fn add_projects(edit state: State, count: Int) {
  for i in 0..count { state.projects.put("{i}", project_of("bo")) }
}

test "a crew has at most 1,000 projects" {
  expect broken_rule("bo", state => add_projects(edit state, 1000)) is none
  expect broken_rule("bo", state => add_projects(edit state, 1001))
    == "Your crew has too many projects."
}

test "only a crew's drones start its flights" {
  user_id = each("ann", "bo", "key:unknown", "")
  expect broken_rule(user_id, state => state.flights.put(("ann", "dusk"), flight_of("ann")))
    == needs_a_drone
}

test "a flight is never altered, and only its crew removes it" {
  expect broken_rule("ann", state => state.flights.put(("ann", "dawn"), flight_of("ann", "Dusk")))
    == "what a crew has stored is never altered"
  expect broken_rule("ann", state => remove_flight(edit state)) is none
  expect broken_rule(each("bo", ""), state => remove_flight(edit state))
    == "only a crew removes what it has stored"
}

test "a flight is stored under the crew that owns it" {
  expect broken_rule("bo", state => state.flights.put(("ann", "dusk"), flight_of("bo")))
    == "a row is stored under the crew that owns it"
}

fn add_flights(edit state: State, count: Int) {
  for i in 0..count { state.flights.put(("bo", "{i}"), flight_of("bo")) }
}

test "a crew has at most 100,000 flights" {
  set_time_limit(120s)
  expect broken_quota(state => add_flights(edit state, 100_000)) is none
  expect broken_quota(state => add_flights(edit state, 100_001))
    == "Your crew has too many flights."
}

test "only a crew's drones add its tiles, and nobody alters one" {
  expect broken_rule("ann", state => state.tiles.put(("ann", "dawn", "t2"), tile_of("ann")))
    == needs_a_drone
  expect broken_rule("ann", state => state.tiles.put(("ann", "dawn", "t1"), tile_of("ann", "wxyz")))
    == "what a crew has stored is never altered"
}

test "a tile is removed only by its crew, with its result, and is then counted as deleted" {
  key: TileKey = ("ann", "dawn", "t1")
  expect broken_rule("ann", state => state.remove_tile(key)) is none
  expect broken_rule(each("bo", ""), state => state.remove_tile(key))
    == "only a crew removes what it has stored"
  expect broken_rule("ann", state => state.tiles.remove(key))
    == "a result is kept for just as long as its tile"

  rule = "a flight's count of accepted tiles never falls"
  expect broken_rule("ann", state => {
    state.tiles.remove(key)
    state.results.remove(key)
  }) == rule

  var emptied = sample_state()
  emptied.remove_tile(key)
  expect broken_rule("ann", emptied, state => state.deletions.remove(("ann", "dawn"))) == rule
}

test "a tile is kept only with its flight" {
  rule = "a tile is kept only with its flight"
  expect broken_rule("ann", state => state.flights.remove(("ann", "dawn"))) == rule
  expect broken_rule("ann", state => state.tiles.put(("ann", "dusk", "t1"), tile_of("ann"))) == rule
}

test "a result is never altered, and is kept for just as long as its tile" {
  key: TileKey = ("ann", "dawn", "t1")
  rule = "a result is kept for just as long as its tile"
  expect broken_rule("ann", state => state.results.put(key, result_of("ann", "wxyz")))
    == "what a crew has stored is never altered"
  expect broken_rule("ann", state => state.results.remove(key)) == rule
  expect broken_rule("", state => state.results.put(("ann", "dawn", "t2"), result_of("ann")))
    == rule
  expect broken_rule("ann", state => {
    remove_flight(edit state)
    state.results.put(key, result_of("ann"))
  }) == rule
}

test "a tile is owed its room for just as long as it has no result" {
  key: TileKey = ("ann", "dawn", "t1")
  rule = "a tile is owed its room for just as long as it has no result"
  expect broken_rule("", state => state.owed.put(key, tile_of("ann"))) == rule

  var waiting = sample_state()
  waiting.results.remove(key)
  waiting.refill_owed(("ann", "dawn"))
  expect broken_rule("", waiting, state => state.owed.remove(key)) == rule
  expect broken_rule("", waiting, state => state.results.put(key, result_of("ann"))) == rule
  expect broken_rule("ann", waiting, state => remove_flight(edit state)) == rule
}

test "what's owed is every crew's waiting results, and the largest of their tiles" {
  var state = sample_state()
  for (crew, width) in [("bo", 300), ("cy", 2)] {
    tile = fake_tile(size: (width, 1), result_size: (5, 1))
    state.tiles.put((crew, "dawn", "t1"), Private(crew, tile))
  }

  expect not state.knows_what_is_owed() and state.largest_owed_tile() == 0
  for crew in ["ann", "bo", "cy"] { state.refill_owed((crew, "dawn")) }
  expect state.knows_what_is_owed()
  expect (state.largest_owed_tile(), state.owed_result_bytes()) == (1200, 40)
}

fn add_tiles(edit state: State, flights: Int, tiles_each: Int, tile: Private<Tile>) {
  add_flights(edit state, flights)
  for flight in 0..flights {
    for i in 0..tiles_each { state.tiles.put(("bo", "{flight}", "{i}"), tile) }
  }
}

const storage_is_full = "Your crew's storage is full. Delete a flight to make room."

test "a flight has at most 10,000 tiles, and a crew 100,000" {
  set_time_limit(120s)
  tile = tile_of("bo")
  expect broken_quota(state => add_tiles(edit state, 10, 10_000, tile)) is none
  expect broken_quota(state => add_tiles(edit state, 1, 10_001, tile))
    == "The flight has too many tiles."
  expect broken_quota(state => add_tiles(edit state, 11, 9091, tile)) == storage_is_full
}

test "a crew's 100 GiB includes the results that it's waiting for" {
  half_a_gib = Private("bo", fake_tile(size: (1 << 25, 1), result_size: (3 << 25, 1)))
  expect broken_quota(state => add_tiles(edit state, 1, 200, half_a_gib)) is none
  expect broken_quota(state => add_tiles(edit state, 1, 201, half_a_gib)) == storage_is_full
}

test "a deleted tile counts toward neither its flight's 10,000 tiles nor its crew's 100 GiB" {
  half_a_gib = fake_tile(result_size: ((1 << 27) - 1, 1))
  (count, tile, refusal) = each(
    (10_000, fake_tile(), "The flight has too many tiles."),
    (200, half_a_gib, storage_is_full),
  )
  stored = Private("bo", tile)
  var full = sample_state()
  add_tiles(edit full, 1, count, stored)
  full.remove_tile(("bo", "0", "7"))
  expect broken_quota(full, state => state.tiles.put(("bo", "0", "a"), stored)) is none
  full.tiles.put(("bo", "0", "a"), stored)
  expect broken_quota(full, state => state.tiles.put(("bo", "0", "b"), stored)) == refusal
}

const map: MosaicKey = ("ann", "map")

fn area_of(width: Size) -> Rect { Rect { column: 0, row: 0, width, height: 1 } }

fn mosaic_of(crew: Str, width: Size = 1) -> Private<Mosaic> {
  transform = project_of(crew).transform
  Private(crew, Mosaic {
    name: "Map",
    project: "quarry",
    tiles: 1,
    area: area_of(width),
    transform,
  })
}

fn draft_of(crew: Str) -> Private<Draft> {
  selection = Selection { picks: [Pick { flight: "dawn", tiles: 1 }], prefix: "" }
  Private(crew, Draft { selection, area: area_of(1), memory_bytes: 0 })
}

fn add_mosaic(edit state: State, key: MosaicKey, width: Size = 1) {
  state.mosaics.put(key, mosaic_of(key.0, width))
  state.drafts.put(key, draft_of(key.0))
}

fn with_mosaic(is_done: Bool) -> State {
  var state = sample_state()
  add_mosaic(edit state, map)
  if is_done { state.drafts.remove(map) }
  state
}

test "only a crew adds or removes its mosaics, and nobody alters one" {
  (rule, done) = ("only a crew adds or removes its mosaics", with_mosaic(is_done: true))
  expect broken_rule("ann", state => add_mosaic(edit state, map)) is none
  expect broken_rule("ann", done, state => state.mosaics.remove(map)) is none
  for user_id in ["bo", ""] {
    expect broken_rule(user_id, state => add_mosaic(edit state, map)) == rule
    expect broken_rule(user_id, done, state => state.mosaics.remove(map)) == rule
  }

  expect broken_rule("ann", done, state => state.mosaics.put(map, mosaic_of("ann", 2)))
    == "what a crew has stored is never altered"
  expect broken_rule("ann", state => state.mosaics.put(map, mosaic_of("bo")))
    == "a row is stored under the crew that owns it"
}

test "a mosaic waits from its start, and never again once it's done" {
  rule = "a mosaic waits from its start, and never again once it's done"
  expect broken_rule("ann", state => state.mosaics.put(map, mosaic_of("ann"))) == rule
  expect broken_rule("ann", with_mosaic(is_done: false), state => state.mosaics.remove(map)) == rule
  for before in [sample_state(), with_mosaic(is_done: true)] {
    expect broken_rule("", before, state => state.drafts.put(map, draft_of("ann"))) == rule
  }
}

test "a flight is kept while a waiting mosaic names it" {
  expect broken_rule("ann", with_mosaic(is_done: true), state => remove_flight(edit state)) is none
  expect broken_rule("ann", with_mosaic(is_done: false), state => remove_flight(edit state))
    == "a flight is kept while a waiting mosaic names it"
}

test "a tile is kept while a waiting mosaic has picked it" {
  key: TileKey = ("ann", "dawn", "t1")
  expect broken_rule("ann", with_mosaic(is_done: true), state => state.remove_tile(key)) is none
  expect broken_rule("ann", with_mosaic(is_done: false), state => state.remove_tile(key))
    == "a tile is kept while a waiting mosaic has picked it"
}

fn add_mosaics(edit state: State, count: Int, width: Size) {
  for i in 0..count { add_mosaic(edit state, ("bo", "{i}"), width) }
}

test "a crew has at most 1,000 mosaics" {
  expect broken_rule("bo", state => add_mosaics(edit state, 1000, 1)) is none
  expect broken_rule("bo", state => add_mosaics(edit state, 1001, 1))
    == "Your crew has too many mosaics."
}

test "a crew's mosaics and its tiles share its 100 GiB" {
  var full = sample_state(), with_tile = sample_state()
  add_mosaics(edit full, 50, 1 << 29)
  add_tiles(edit with_tile, 1, 1, tile_of("bo"))
  expect broken_rule("bo", state => add_mosaics(edit state, 50, 1 << 29)) is none
  expect broken_quota(full, state => add_tiles(edit state, 1, 1, tile_of("bo"))) == storage_is_full
  expect broken_rule("bo", with_tile, state => add_mosaics(edit state, 50, 1 << 29))
    == "Your crew's storage is full. Delete a flight or a mosaic to make room."
}

test "a mosaic's cells change only while it waits, and go with it" {
  rule = "a mosaic's cells change only while it waits, and go with it"
  key: CellKey = ("ann", "map", 0)
  var done = with_mosaic(is_done: true)
  done.cells.put(key, result_of("ann"))
  other = result_of("ann", "wxyz")
  expect broken_rule("", with_mosaic(is_done: false), state => state.cells.put(key, other)) is none
  expect broken_rule("", state => state.cells.put(key, other)) == rule
  expect broken_rule("", done, state => state.cells.put(key, other)) == rule
  expect broken_rule("ann", done, state => state.cells.remove(key)) == rule
  expect broken_rule("ann", done, state => state.mosaics.remove(map)) == rule
}
