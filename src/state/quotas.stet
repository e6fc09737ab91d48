// The limits on what one crew stores. They're checked at run time, and not proved.
part of state

const max_projects_per_crew = 1000
const max_flights_per_crew = 100_000
pub const max_tiles_per_flight = 10_000  // so that one change can delete a flight
const max_tiles_per_crew = 100_000
const max_mosaics_per_crew = 1000
const max_bytes_per_crew = 100 << 30

// The library's limits on files are never tighter than the quotas above.
pub const store_options = saved_state.Options {
  files: attachments.Options {
    max_bytes_per_owner: max_bytes_per_crew,
    max_files_per_owner: 2 * max_tiles_per_crew,
  },
}

// A tile's result counts from the moment of its upload, so there's always room for it in the quota.
fn Tile.stored_bytes(self) -> Size { @layout.byte_count() + result_bytes(@window) }

pub data TileIndexes { bytes_by_crew: store.Index<Text> }

pub TileIndexes is store.Indexes<TileKey, Private<Tile>> {
  fn add_keys(edit self, key: TileKey, stored: Private<Tile>) {
    @bytes_by_crew.add_amount(key.0, stored.read_for_index(@bytes_by_crew).stored_bytes())
  }
}

pub data MosaicIndexes { bytes_by_crew: store.Index<Text> }

pub MosaicIndexes is store.Indexes<MosaicKey, Private<Mosaic>> {
  fn add_keys(edit self, key: MosaicKey, stored: Private<Mosaic>) {
    @bytes_by_crew.add_amount(key.0, stored.read_for_index(@bytes_by_crew).area.byte_count())
  }
}

fn State.bytes_stored_by(self, crew: Str) -> Int {
  @tiles.sum_by(it => it.bytes_by_crew, crew) + @mosaics.sum_by(it => it.bytes_by_crew, crew)
}

// A request may go over a quota, and then gets 409 with the rule's message.
fn guard_quotas(before: State, after: State, edit tx: Tx) {
  tx.guard_rule(
    "a crew has at most 1,000 projects",
    after.projects.count_by(it => it.crew, tx.user_id) <= max_projects_per_crew,
    message: "Your crew has too many projects.",
  )

  within_limit = after.flights.all_changes(before.flights, ((crew, _), _, _) => {
    after.flights.count_under(crew) <= max_flights_per_crew
  })

  tx.guard_rule(
    "a crew has at most 100,000 flights",
    within_limit,
    message: "Your crew has too many flights.",
  )

  fit_flight = after.tiles.all_changes(before.tiles, ((crew, flight, _), _, row) => {
    row is none or after.tiles.count_under((crew, flight)) <= max_tiles_per_flight
  })

  tx.guard_rule(
    "a flight has at most 10,000 tiles",
    fit_flight,
    message: "The flight has too many tiles.",
  )

  fit_crew = after.tiles.all_changes(before.tiles, ((crew, _, _), _, row) => {
    row is none
      or (after.tiles.count_under(crew) <= max_tiles_per_crew
        and after.bytes_stored_by(crew) <= max_bytes_per_crew)
  })

  tx.guard_rule(
    "a crew stores at most 100,000 tiles and 100 GiB",
    fit_crew,
    message: "Your crew's storage is full. Delete a flight to make room.",
  )

  few_enough = after.mosaics.all_changes(before.mosaics, ((crew, _), _, row) => {
    row is none or after.mosaics.count_under(crew) <= max_mosaics_per_crew
  })

  tx.guard_rule(
    "a crew has at most 1,000 mosaics",
    few_enough,
    message: "Your crew has too many mosaics.",
  )

  mosaics_fit = after.mosaics.all_changes(before.mosaics, ((crew, _), _, row) => {
    row is none or after.bytes_stored_by(crew) <= max_bytes_per_crew
  })

  tx.guard_rule(
    "a crew's mosaics count toward its 100 GiB",
    mosaics_fit,
    message: "Your crew's storage is full. Delete a flight or a mosaic to make room.",
  )
}
