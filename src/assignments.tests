pub fn fake_tile(crew: Str, name: Str) -> Job { :tile(Assignment { crew, flight: "dawn", name }) }

pub fn fake_mosaic(crew: Str) -> Job { :mosaic(MosaicAssignment { crew, id: "map" }) }
