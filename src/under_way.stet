// The uploads that are arriving and the results that are being written, which the store doesn't
// know of yet. A mosaic counts as an upload until it's accepted, and each of its turns as a result.
//
// All cores share these, so a panic in one of the methods would end the server.
must only panic explicitly

import ./state { MosaicKey, Tile, TileKey }

// `parts` is one for a tile, and a mosaic's count of cells.
pub data Need { memory_bytes: Size, disk_bytes: Size, parts: Size = 1 }

// What a result is for. The Tile tells a deleted tile from a later one of its name.
pub type Subject = tile(TileKey, Tile) | mosaic(MosaicKey)

pub data Writing { subject: Subject, need: Need, written_bytes: Size = 0 }

// Uploads are numbered by `admitted`, and results by `begun`, which is also the order they're in.
// `stored_bytes` is the long-lived memory as the worker last measured it, or 0 between turns.
pub type UnderWay {
  pub readonly uploads: Map<Int, Need> = Map(),
  pub readonly results: Map<Int, Writing> = Map(),
  pub readonly admitted: Int = 0,
  pub readonly begun: Int = 0,
  pub readonly stored_bytes: Int = 0,
}

pub fn UnderWay.new() -> UnderWay { UnderWay {} }

pub fn UnderWay.view(self) -> UnderWay { self }

// Adds an upload under the number `seen`, unless another has been added since `admitted` was that.
pub fn UnderWay.add_upload(edit self, seen: Int, need: Need) -> Bool {
  if seen != @admitted { return false }
  @uploads[seen] = need
  @admitted +%= 1  // It only tells uploads apart, so it may wrap.
  true
}

pub fn UnderWay.end_upload(edit self, number: Int) { _ = @uploads.swap_remove(number) }

// Returns the result's number.
pub fn UnderWay.add_result(edit self, writing: Writing, stored_bytes: Int) -> Int {
  @begun +%= 1  // It only tells results apart, so it may wrap.
  @results[@begun] = writing
  @stored_bytes = stored_bytes
  @begun
}

pub fn UnderWay.record_progress(edit self, number: Int, written_bytes: Size, stored_bytes: Int) {
  if edit @results.get(number) is some(writing) { writing.written_bytes = written_bytes }
  @stored_bytes = stored_bytes
}

pub fn UnderWay.end_result(edit self, number: Int) {
  @results.retain((other, _) => other != number)
}

pub fn UnderWay.end_turn(edit self) {
  if @results.is_empty() { @stored_bytes = 0 }
}
