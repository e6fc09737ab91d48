pub fn fake_tile_job(crew: Str, name: Str) -> Job {
  :tile(TileAssignment { crew, flight: "dawn", name, accepted: 1 })
}

pub fn fake_mosaic_job(crew: Str) -> Job { :mosaic(MosaicAssignment { crew, id: "map" }) }
