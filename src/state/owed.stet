// Adds up the room that's owed to waiting tiles and mosaics, for room.stet.
part of state

// `result_bytes` has only the key "", so that it adds up all crews' together.
pub data OwedIndexes { tile_bytes: store.Index<Int>, result_bytes: store.Index<Text> }

pub OwedIndexes is store.Indexes<TileKey, Private<Tile>> {
  fn add_keys(edit self, _key: TileKey, stored: Private<Tile>) {
    tile = stored.read_for_index(@tile_bytes)
    @tile_bytes.add(tile.layout.byte_count())
    @result_bytes.add_amount("", result_bytes(tile.window))
  }
}

// A cell that takes several turns is saved again at each. Beside the last copy, server/attachments
// may have four that it hasn't freed yet.
const spare_copies = 5

pub fn Draft.bytes_to_write(self) -> Size {
  cells.bytes_from(@area, @cells_done) + spare_copies * cells.at(@area, 0).byte_count()
}

// The last two have only the key "", so that they add up all crews' together.
pub data DraftIndexes {
  flight: store.Index<(Text, Text)>,
  memory_bytes: store.Index<Int>,
  bytes_to_write: store.Index<Text>,
  cells_left: store.Index<Text>,
}

pub DraftIndexes is store.Indexes<MosaicKey, Private<Draft>> {
  fn add_keys(edit self, key: MosaicKey, stored: Private<Draft>) {
    draft = stored.read_for_index(@flight)
    for pick in draft.selection.picks { @flight.add((key.0, pick.flight)) }
    @memory_bytes.add(draft.memory_bytes)
    @bytes_to_write.add_amount("", draft.bytes_to_write())
    @cells_left.add_amount("", draft.cells_left())
  }
}

pub fn State.is_owed(self, key: TileKey, tile: Tile) -> Bool {
  @owed.get(key) == Private(key.0, tile)
}

// Returns the size of the largest tile that has no result yet, or 0.
pub fn State.largest_owed_tile(self) -> Int {
  @owed.all_by(it => it.tile_bytes).reversed().limit(1).map(row => row.walk_key()).first() else 0
}

pub fn State.owed_result_bytes(self) -> Size { @owed.sum_by(it => it.result_bytes, "") }

// Returns the most memory that a turn at any waiting mosaic takes, or 0.
pub fn State.largest_owed_block(self) -> Int {
  @drafts.all_by(it => it.memory_bytes).reversed().limit(1).map(row => row.walk_key()).first()
    else 0
}

pub fn State.owed_mosaic_bytes(self) -> Size { @drafts.sum_by(it => it.bytes_to_write, "") }

pub fn State.owed_cells(self) -> Size { @drafts.sum_by(it => it.cells_left, "") }

// It's false only until a start has refilled `owed`, or if that had to stop short.
pub fn State.knows_what_is_owed(self) -> Bool { @owed.size() == @tiles.size() - @results.size() }

pub fn State.refill_owed(edit self, flight: (Text, Text)) {
  for key in @tiles.all().under(flight).keys() {
    if @awaits_result(key) {
      @owed.put(key, @tiles.get(key) else panic("it was just listed"))
    }
  }
}

fn guard_owed_room(before: State, after: State, edit tx: Tx) {
  is_counted = after.tiles.all_changes(before.tiles, (key, _, _) => is_owed_if_waiting(after, key))
    and after.results.all_changes(before.results, (key, _, _) => is_owed_if_waiting(after, key))
    and after.owed.all_changes(before.owed, (key, _, _) => is_owed_if_waiting(after, key))
  tx.guard_rule("a tile is owed its room for just as long as it has no result", is_counted)
}

fn is_owed_if_waiting(state: State, key: TileKey) -> Bool {
  state.owed.has(key) == state.awaits_result(key)
}
