import server/scenarios { becomes_true, set_disk_fault }
import ./helpers { post_flight, start_survey, Survey, with_server }

with scenarios

test "a tile waits and then is done, and its flight counts it" {
  with_server(() => {
    ann = start_survey("ann")
    set_disk_fault(:slow(1s))
    expect ann.upload("t1").text_at("status") == "waiting"
    expect ann.crew.get(ann.path).int_at("tiles") == 1 and ann.tiles_done() == 0

    expect becomes_true(1m, () => ann.tiles_done() == 1)
    tile = ann.crew.get("{ann.path}/tiles/t1")
    expect tile.text_at("status") == "done"
    expect tile.json_at("original.transform") == "[100.5,1,0,200,0,-1]"
    expect tile.json_at("original.nodata") == "-9999"
    expect tile.int_at("reprojected.width") == 5
  })
}

test "a flight's tiles are listed by name, a page at a time, and only for its crew" {
  with_server(() => {
    (ann, bo) = (start_survey("ann"), start_survey("bo"))
    other = Survey { ..ann, path: "/flights/{post_flight(ann.drone, ann.project).text_at("id")}" }
    for name in ["c", "a", "b"] { _ = ann.upload(name) }
    _ = other.upload("d")

    first = ann.crew.get("{ann.path}/tiles?limit=2")
    expect (first.text_at("tiles.0.name"), first.text_at("tiles.1.name")) == ("a", "b")
    second = ann.crew.get("{ann.path}/tiles?from={first.text_at("next")}")
    expect second.int_at("tiles.size") == 1 and second.text_at("tiles.0.name") == "c"

    for path in ["tiles", "tiles/a", "tiles/a/original", "tiles/a/reprojected"] {
      expect bo.crew.get("{ann.path}/{path}").status() == 404
      expect ann.drone.get("{ann.path}/{path}").status() == 401
    }
  })
}
