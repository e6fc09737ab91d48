// The stored data, and the rules that it follows. A crew is one account, so a crew's id is a
// member's id.
part state/records, state/owed, state/rules, state/quotas

import json { Json }
import server/api_keys
import server/attachments
import server/members { Members }
import server/private_rows { Private }
import server/saved_state { Tx }
import server/store
import ./access
import ./bilinear { Threshold }
import ./cells
import ./grid { Transform, Window }
import ./raster { bytes_per_pixel, Side }
import ./rect { Rect }

// A `Private` row belongs to a crew, and can only be looked into through access.stet.
pub type State {
  pub projects: store.Table<Text, Project, store.InMemory, ProjectIndexes> = store.Table(),
  pub flights: store.Table<(Text, Text), Private<Flight>> = store.Table(),  // by crew and id
  pub tiles: store.Table<TileKey, Private<Tile>, store.InMemory, TileIndexes> = store.Table(),
  pub results: store.Table<TileKey, Private<attachments.File>> = store.Table(),

  // How many tiles have been deleted from each flight that has lost any.
  pub deletions: store.Table<(Text, Text), Size> = store.Table(),

  // A copy of each tile that has no result yet, for the sake of its indexes. Each start refills it.
  pub owed: store.Table<TileKey, Private<Tile>, store.Unsaved, OwedIndexes> = store.Table(),

  pub mosaics: store.Table<MosaicKey, Private<Mosaic>, store.InMemory, MosaicIndexes> =
    store.Table(),
  pub drafts: store.Table<MosaicKey, Private<Draft>, store.InMemory, DraftIndexes> = store.Table(),
  pub cells: store.Table<CellKey, Private<attachments.File>> = store.Table(),
}

pub State is store.Tables

pub const database = saved_state.Database<State>.new()

pub fn State.project(self, id: Str) -> Project {
  @projects.get(id) else panic("a project is never removed")
}

pub fn State.awaits_result(self, key: TileKey) -> Bool { @tiles.has(key) and not @results.has(key) }

pub fn State.tiles_deleted(self, flight: (Text, Text)) -> Size { @deletions.get(flight) else 0 }

// This never goes down, so a new tile never has the position of one that was deleted.
pub fn State.tiles_accepted(self, flight: (Text, Text)) -> Size {
  @tiles.count_under(flight) + @tiles_deleted(flight)
}

pub fn State.remove_tile(edit self, key: TileKey) {
  claim @tiles.row(key) is none and @results.row(key) is none
  claim @tiles.differs_only_at(old @tiles, key) and @results.differs_only_at(old @results, key)

  @tiles.remove(key)
  @results.remove(key)
  @owed.remove(key)
  @deletions.put((key.0, key.1), @tiles_deleted((key.0, key.1)) + 1)
}

// Whether a mosaic that's waiting names this flight.
pub fn State.is_in_use(self, flight: (Text, Text)) -> Bool {
  @drafts.count_by(it => it.flight, flight) > 0
}
