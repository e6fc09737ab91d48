// The uploads that are arriving and the results that are being written, which the store doesn't
// know of yet.
//
// All cores share these, so a panic in one of the methods would end the server.
must only panic explicitly

import ./state { TileKey }

// The sizes of a tile and of its result.
pub data Need { tile_bytes: Size, result_bytes: Size }

pub data Writing { need: Need, written_bytes: Size = 0 }

// `results` are in the order that they were begun. `admitted` counts the uploads so far.
pub type UnderWay {
  pub readonly uploads: Map<Int, Need> = Map(),
  pub readonly results: Map<TileKey, Writing> = Map(),
  pub readonly admitted: Int = 0,
}

pub fn UnderWay.new() -> UnderWay { UnderWay {} }

pub fn UnderWay.view(self) -> UnderWay { self }

// Adds an upload under the number `seen`, unless another has been added since `admitted` was that.
pub fn UnderWay.add_upload(edit self, seen: Int, need: Need) -> Bool {
  if seen != @admitted { return false }
  @uploads[seen] = need
  @admitted +%= 1  // It only tells uploads apart, so it may wrap.
  true
}

pub fn UnderWay.end_upload(edit self, number: Int) { _ = @uploads.swap_remove(number) }

pub fn UnderWay.set_result(edit self, key: TileKey, writing: Writing) { @results[key] = writing }

pub fn UnderWay.end_result(edit self, key: TileKey) { @results.retain((other, _) => other != key) }
