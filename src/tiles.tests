import server/scenarios { anonymous, becomes_true, kill, set_disk_fault }
import ./helpers { ramp, set_free_bytes, start_survey, Survey, with_server }
import ./pixels

with scenarios

test "a tile waits and then is done, and its flight counts it" {
  with_server(() => {
    ann = start_survey("ann")
    set_disk_fault(:slow(1s))
    expect ann.upload("t1").text_at("status") == "waiting"
    expect ann.crew.get(ann.path).int_at("tiles") == 1 and ann.tiles_done() == 0

    expect becomes_true(1m, () => ann.tiles_done() == 1)
    tile = ann.crew.get("{ann.path}/tiles/t1")
    expect tile.text_at("status") == "done"
    expect tile.json_at("original.transform") == "[100.5,1,0,200,0,-1]"
    expect tile.json_at("original.nodata") == "-9999"
    expect tile.int_at("reprojected.width") == 5
  })
}

test "a flight's tiles are listed by name, a page at a time, and only for its crew" {
  with_server(() => {
    (ann, bo) = (start_survey("ann"), start_survey("bo"))
    other = ann.next_flight()
    for name in ["c", "a", "b"] { _ = ann.upload(name) }
    _ = other.upload("d")

    first = ann.crew.get("{ann.path}/tiles?limit=2")
    expect (first.text_at("tiles.0.name"), first.text_at("tiles.1.name")) == ("a", "b")
    second = ann.crew.get("{ann.path}/tiles?from={first.text_at("next")}")
    expect second.int_at("tiles.size") == 1 and second.text_at("tiles.0.name") == "c"

    for path in ["tiles", "tiles/a", "tiles/a/original", "tiles/a/reprojected"] {
      expect bo.crew.get("{ann.path}/{path}").status() == 404
      expect ann.drone.get("{ann.path}/{path}").status() == 401
    }
  })
}

test "a download is resumed only with its ETag" {
  with_server(() => {
    ann = start_survey("ann")
    expect ann.upload_row("t1", 100.5, ramp)
    (path, resuming) = ("{ann.path}/tiles/t1/original", ann.crew.with_header("range", "bytes=8-"))
    whole = resuming.get(path)
    expect whole.status() == 200 and whole.bytes() == pixels.encode(ramp)
    rest = resuming.with_header("if-range", whole.header("etag")).get(path)
    expect rest.status() == 206 and rest.bytes() == pixels.encode([30.0, 40.0])
  })
}

// Expects the flight to have just these tiles, and waits until they're done.
fn expect_tiles(survey: Survey, names: List<Text>) {
  listed = survey.crew.get("{survey.path}/tiles")
  expect List.filled_by(listed.int_at("tiles.size"), i => listed.text_at("tiles.{i}.name")) == names
  expect survey.crew.get(survey.path).int_at("tiles") == names.size
  expect becomes_true(1m, () => survey.tiles_done() == names.size)
}

fn survey_of_two() -> Survey {
  ann = start_survey("ann").on_grid("1")
  expect ann.upload_row("a", 100.5, [10.0, 20.0]) and ann.upload_row("b", 102.5, [90.0, 100.0])
  expect_tiles(ann, ["a", "b"])
  ann
}

test "a deleted tile is gone from its flight and from new mosaics, and its name is free" {
  with_server(() => {
    ann = survey_of_two()
    first = ann.post_mosaic()
    expect ann.pixels_of(first) == [none, 15.0, 55.0, 95.0, none]
    first_file = ann.geotiff_of(first)

    expect ann.delete_tile("b").status() == 204 and ann.tiles_done() == 1
    expect_tiles(ann, ["a"])
    expect ann.result_of("a") == [none, 15.0, none]
    for path in ["b", "b/original", "b/reprojected"] {
      expect ann.crew.get("{ann.path}/tiles/{path}").status() == 404
    }

    expect ann.delete_tile("b").status() == 404
    without = ann.post_mosaic()
    expect ["tiles", "width", "height"].map(field => without.int_at(field)) == [1, 3, 1]
    expect ann.pixels_of(without) == [none, 15.0, none] and ann.geotiff_of(first) == first_file

    expect ann.upload_row("b", 102.5, [30.0, 40.0]) and ann.result_of("b") == [none, 35.0, none]
    expect ann.crew.get("{ann.path}/tiles/b/original").bytes() == pixels.encode([30.0, 40.0])
    mended = ann.post_mosaic()
    expect mended.int_at("tiles") == 2 and ann.pixels_of(mended) == [none, 15.0, 25.0, 35.0, none]
    layout = "width=2&height=1&transform=102.5,1,0,200,0,-1"
    expect ann.upload("b", layout, [90.0, 100.0]).status() == 409

    expect ann.upload_row("stray", 500_000.0, [7.0], y: 4_100_000.0)
    expect_tiles(ann, ["a", "b", "stray"])
    expect ann.post_mosaic().status() == 422 and ann.delete_tile("stray").status() == 204
    again = ann.post_mosaic()
    expect again.int_at("tiles") == 2 and ann.geotiff_of(again) == ann.geotiff_of(mended)

    kill()
    scenarios.start([])
    expect_tiles(ann, ["a", "b"])
  })
}

test "a deletion that's repeated under its key leaves a later tile of that name" {
  with_server(() => {
    ann = start_survey("ann")
    keyed = Survey { ..ann, crew: ann.crew.with_header("idempotency-key", "k1") }
    for _ in 0..2 {
      expect ann.upload_row("t1", 100.5, ramp) and keyed.delete_tile("t1").status() == 204
    }

    expect_tiles(ann, ["t1"])
  })
}

test "only its crew can delete a tile, by its exact name" {
  with_server(() => {
    ann = survey_of_two()
    bo = Survey { ..start_survey("bo"), project: ann.project }.next_flight()
    expect bo.upload("a").status() == 201
    for (stranger, status) in [(ann.drone, 401), (anonymous(), 401), (bo.crew, 404)] {
      expect stranger.delete("{ann.path}/tiles/a").status() == status
    }

    for name in ["A", "a%20", "a".repeat(4000)] { expect ann.delete_tile(name).status() == 404 }
    expect ann.delete_tile("a".repeat(9000)).status() == 414
    expect_tiles(ann, ["a", "b"])
    expect_tiles(bo, ["a"])
  })
}

test "a flight outlasts its last tile, which can be deleted after its drone is revoked" {
  with_server(() => {
    ann = survey_of_two()
    second = ann.next_flight()
    expect second.upload_row("a", 100.5, [1.0, 3.0])
    for name in ["a", "b"] { expect ann.delete_tile(name).status() == 204 }
    expect_tiles(ann, [])
    expect ann.post_mosaic().status() == 422
    expect second.result_of("a") == [none, 2.0, none]
    expect ann.crew.get("{second.path}/tiles/a/original").bytes() == pixels.encode([1.0, 3.0])

    expect ann.upload_row("a", 100.5, [10.0, 20.0]) and ann.result_of("a") == [none, 15.0, none]
    expect ann.crew.delete("/drones/{ann.drone_id}").status() == 204
    expect ann.delete_tile("a").status() == 204
    expect ann.crew.delete(ann.path).status() == 204
  })
}

test "a waiting mosaic keeps just the tiles that it picked, and gains none that come later" {
  with_server(() => {
    ann = start_survey("ann")
    for i, name in ["red-0", "red-1", "blue", "red-2"] {
      expect ann.upload_row(name, 100.0 + F64(i), [F32(i)])
    }

    expect ann.delete_tile("red-0").status() == 204
    set_disk_fault(:slow(100ms))

    // The tiles are in the last of its nine cells.
    reply = ann.post_mosaic(`,"prefix":"red","window":[-8388608,0,8388612,1]`)
    expect ann.delete_tile("blue").status() == 204
    for name in ["red-0", "red-3"] { expect ann.upload_row(name, 100.0, [9.0]) }
    expect ann.delete_tile("red-3").status() == 204
    for name in ["red-1", "red-2"] {
      refused = ann.delete_tile(name)
      expect refused.status() == 409 and refused.text_at("error") == "in_use"
    }

    set_disk_fault(:ok)
    expect pixels.decode(ann.geotiff_of(reply).last_items(16)) == [none, 1.0, none, 3.0]
    expect ann.delete_tile("red-1").status() == 204
  })
}

test "a waiting mosaic keeps a tile whose name is its prefix, but not one whose name is shorter" {
  with_server(() => {
    ann = start_survey("ann")
    for name in ["re", "red", "red-1"] { expect ann.upload(name).status() == 201 }
    set_disk_fault(:slow(100ms))
    expect ann.post_mosaic(`,"prefix":"red","window":[0,0,4096,4096]`).int_at("tiles") == 2
    expect ann.delete_tile("re").status() == 204 and ann.delete_tile("red").status() == 409
  })
}

test "a waiting mosaic keeps a tile that's outside its window, until it's deleted" {
  with_server(() => {
    ann = start_survey("ann")
    expect ann.upload_row("inside", 100.0, [1.0]) and ann.upload_row("outside", 90.0, [2.0])
    set_free_bytes(2 << 30)  // The mosaic is 1 GiB.
    set_disk_fault(:slow(100ms))
    mosaic = ann.post_mosaic(`,"window":[0,0,16384,16384]`)
    expect mosaic.int_at("tiles") == 2

    refused = ann.delete_tile("outside")
    expect refused.status() == 409 and refused.text_at("error") == "in_use"
    expect ann.crew.delete("/mosaics/{mosaic.text_at("id")}").status() == 204
    expect ann.delete_tile("outside").status() == 204
  })
}
