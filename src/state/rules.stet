// The rules that every change to the tables has to keep.
part of state

pub State is saved_state.Stored {
  keeps_members = true
  keeps_files = true
  keeps_jobs = true

  // This runs after every change, whichever route or job made it. If a rule is broken, nothing is
  // saved.
  fn rules(before: State, after: State, edit tx: Tx) {
    // A new table won't compile until it's listed here. Give it its rules too.
    State {
      projects: _,
      flights: _,
      tiles: _,
      results: _,
      deletions: _,
      owed: _,
      mosaics: _,
      drafts: _,
      cells: _,
    } = after

    // It's also proved that no change breaks these.
    keep_what_is_stored(before, after, edit tx)
    keep_owners(before, after, edit tx)
    keep_flights_whole(before, after, edit tx)
    keep_mosaics_whole(before, after, edit tx)
    keep_uploads_to_drones(before, after, edit tx)
    if not tx.skips_proof {
      proved require if before.is_valid() { after.is_valid() }
    }

    // These are only checked at run time.
    guard_quotas(before, after, edit tx)
    guard_owed_room(before, after, edit tx)
  }
}

// Each row belongs to the crew that it's stored under, each tile has its flight, and each result
// has its tile. Two rules' proofs rest on this being true of the rows that a change doesn't read.
spec fn State.is_valid(self) -> Bool {
  (every key: (Text, Text) {
    if @flights.row(key) is some(flight) { flight.owner == key.0 }
  })
    and (every key: TileKey {
      if @tiles.row(key) is some(tile) {
        tile.owner == key.0 and @flights.row((key.0, key.1)) is not none
      }
    })
    and (every key: TileKey {
      if @results.row(key) is some(file) { file.owner == key.0 and @tiles.row(key) is not none }
    })
}

pub proof fn new_state_is_valid() { claim State {}.is_valid() }

fn keep_what_is_stored(before: State, after: State, edit tx: Tx) {
  // Results from before and after a change of grid wouldn't line up.
  projects_are_fixed = tx.keeps_rule(
    "a project is never changed or removed",
    after.projects.all_old_rows(before.projects, _ => false),
  )
  proved require projects_are_fixed

  rows_are_unaltered = tx.keeps_rule(
    "what a crew has stored is never altered",
    is_unaltered(before.flights, after.flights)
      and is_unaltered(before.tiles, after.tiles)
      and is_unaltered(before.results, after.results)
      and is_unaltered(before.mosaics, after.mosaics),
  )
  proved require rows_are_unaltered
}

fn is_unaltered<K: store.SavedKey, V: Copy + Owned + Equal, By: store.Indexes<K, Private<V>>>(
  before: store.Table<K, Private<V>, store.InMemory, By>,
  after: store.Table<K, Private<V>, store.InMemory, By>,
) -> Bool {
  after.all_changes(before, (_, old_row, new_row) => old_row is none or new_row is none)
}

fn keep_owners(before: State, after: State, edit tx: Tx) {
  State { projects, flights, tiles, results, mosaics, drafts, .. } = after

  creator_is_owner = tx.keeps_rule(
    "a project belongs to the crew that created it",
    projects.all_new_values(before.projects, it => it.crew, id => id == tx.user_id),
  )
  proved require creator_is_owner

  removed_by_owner = flights.all_old_rows(before.flights, row => row.owner == tx.user_id)
    and tiles.all_old_rows(before.tiles, row => row.owner == tx.user_id)
    and results.all_old_rows(before.results, row => row.owner == tx.user_id)
  tx.guard_rule("only a crew removes what it has stored", removed_by_owner)
  if not tx.skips_proof {
    proved require if before.is_valid() { removed_by_owner }
  }

  stored_under_owner = tx.keeps_rule(
    "a row is stored under the crew that owns it",
    flights.all_changes(before.flights, (key, _, row) => is_under(key.0, row))
      and tiles.all_changes(before.tiles, (key, _, row) => is_under(key.0, row))
      and results.all_changes(before.results, (key, _, row) => is_under(key.0, row))
      and mosaics.all_changes(before.mosaics, (key, _, row) => is_under(key.0, row))
      and drafts.all_changes(before.drafts, (key, _, row) => is_under(key.0, row))
      and after.cells.all_changes(before.cells, (key, _, row) => is_under(key.0, row)),
  )
  proved require stored_under_owner

  changed_by_owner = tx.keeps_rule(
    "only a crew adds or removes its mosaics",
    mosaics.all_changes(before.mosaics, (key, _, _) => key.0 == tx.user_id),
  )
  proved require changed_by_owner
}

fn is_under<V>(crew: Str, row: Private<V>?) -> Bool { row is none or row?.owner == crew }

fn keep_flights_whole(before: State, after: State, edit tx: Tx) {
  tiles_follow =
    tx.keeps_rule("a tile is kept only with its flight", tiles_follow_flights(before, after))
  proved require tiles_follow

  results_follow = results_follow_tiles(before, after)
  tx.guard_rule("a result is kept for just as long as its tile", results_follow)
  if not tx.skips_proof {
    proved require if before.is_valid() { results_follow }
  }

  deletions_are_counted = tx.keeps_rule(
    "a flight's count of accepted tiles never falls",
    are_deletions_counted(before, after),
  )
  proved require deletions_are_counted
}

fn tiles_follow_flights(before: State, after: State) -> Bool {
  follow_flight = after.tiles.all_changes(before.tiles, ((crew, flight, _), _, row) => {
    row is none or after.flights.has((crew, flight))
  })

  none_left_behind = after.flights.all_changes(before.flights, (key, _, row) => {
    row is not none or after.tiles.count_under(key) == 0
  })

  follow_flight and none_left_behind
}

fn results_follow_tiles(before: State, after: State) -> Bool {
  follow_tile = after.results.all_changes(before.results, (key, _, row) => {
    (row is not none) == after.tiles.has(key)
  })

  none_left_behind =
    after.tiles.all_changes(before.tiles, (key, _, _) => not after.results.has(key))
  follow_tile and none_left_behind
}

fn are_deletions_counted(before: State, after: State) -> Bool {
  for_tiles = after.tiles.all_changes(before.tiles, ((crew, flight, _), _, row) => {
    row is not none or keeps_count(before, after, (crew, flight))
  })

  for_counts =
    after.deletions.all_changes(before.deletions, (key, _, _) => keeps_count(before, after, key))
  for_tiles and for_counts
}

fn keeps_count(before: State, after: State, flight: (Text, Text)) -> Bool {
  not after.flights.has(flight) or after.tiles_accepted(flight) >= before.tiles_accepted(flight)
}

fn keep_mosaics_whole(before: State, after: State, edit tx: Tx) {
  drafts_follow = tx.keeps_rule(
    "a mosaic waits from its start, and never again once it's done",
    drafts_follow_mosaics(before, after),
  )
  proved require drafts_follow

  cells_follow = tx.keeps_rule(
    "a mosaic's cells change only while it waits, and go with it",
    cells_follow_mosaics(before, after),
  )
  proved require cells_follow

  named_flights_stay = tx.keeps_rule(
    "a flight is kept while a waiting mosaic names it",
    are_removed_unnamed(before, after),
  )
  proved require named_flights_stay

  picked_tiles_stay = tx.keeps_rule(
    "a tile is kept while a waiting mosaic has picked it",
    are_removed_unpicked(before, after, access.writer_for(tx)),
  )
  proved require picked_tiles_stay
}

fn drafts_follow_mosaics(before: State, after: State) -> Bool {
  come_and_go_together = after.mosaics.all_changes(before.mosaics, (key, _, row) => {
    (row is not none) == after.drafts.has(key)
  })

  none_come_later = after.drafts.all_changes(before.drafts, (key, old_row, _) => {
    old_row is not none or (after.mosaics.has(key) and not before.mosaics.has(key))
  })

  come_and_go_together and none_come_later
}

fn cells_follow_mosaics(before: State, after: State) -> Bool {
  follow_mosaic = after.cells.all_changes(before.cells, ((crew, id, _), _, row) => {
    if row is none { not after.mosaics.has((crew, id)) } else { before.drafts.has((crew, id)) }
  })

  none_left_behind = after.mosaics.all_changes(before.mosaics, (key, _, row) => {
    row is not none or after.cells.count_under(key) == 0
  })

  follow_mosaic and none_left_behind
}

fn are_removed_unnamed(before: State, after: State) -> Bool {
  after.flights.all_changes(before.flights, (key, _, row) => {
    row is not none or not after.is_in_use(key)
  })
}

fn are_removed_unpicked(before: State, after: State, crew: access.Crew) -> Bool {
  after.tiles.all_changes(before.tiles, ((owner, flight, name), _, row) => {
    row is not none
      or not after.is_in_use((owner, flight))
      or not crew.is_picked(before, flight, name)
  })
}

fn keep_uploads_to_drones(before: State, after: State, edit tx: Tx) {
  own_flights = after.flights.all_changes(before.flights, ((crew, _), _, row) => {
    row is none or is_drone_of(tx.members, tx.user_id, crew)
  })

  own_tiles = after.tiles.all_changes(before.tiles, ((crew, _, _), _, row) => {
    row is none or is_drone_of(tx.members, tx.user_id, crew)
  })

  sent_by_own_drone = tx.keeps_rule("only a crew's drones upload for it", own_flights and own_tiles)
  proved require sent_by_own_drone
}

pub fn is_drone_of(accounts: Members, user_id: Str, crew: Str) -> Bool {
  // The rules and the routes both call this, so neither would notice a mistake in it.
  claim if result {
    api_keys.list(accounts, :team(crew)).any(key => user_id == "key:{key.id}")
  }

  key_id = user_id.strip_prefix("key:") else return false
  api_keys.list(accounts, :team(crew)).any(key => key.id == key_id)
}
