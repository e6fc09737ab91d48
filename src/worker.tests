import server/scenarios { set_disk_fault }
import ./helpers { post_flight, post_project, reprojected_strip, start_survey, Survey, with_server }

with scenarios

test "an uploaded tile is reprojected in the background" {
  with_server(() => {
    ann = start_survey("ann")
    set_disk_fault(:slow(1s))
    expect ann.upload("t1").status() == 201
    early = ann.crew.get("{ann.path}/tiles/t1/reprojected")
    expect early.status() == 409 and early.text_at("error") == "not_ready"
    expect ann.result_of("t1") == reprojected_strip
    expect ann.crew.get("{ann.path}/tiles/t2/reprojected").status() == 404
  })
}

test "a tile is reprojected with the grid and threshold of its flight's project" {
  with_server(() => {
    (ann, bo) = (start_survey("ann"), start_survey("bo"))
    strict = post_project(bo.crew, "100.25,1,0,200,0,-1", threshold: "0.8").text_at("id")
    flight = Survey { ..ann, path: "/flights/{post_flight(ann.drone, strict).text_at("id")}" }
    expect flight.upload("t1").status() == 201
    expect flight.result_of("t1") == [none, 17.5, none, none]
  })
}

test "a result of several pieces is whole" {
  with_server(() => {
    ann = start_survey("ann")
    values = List.filled_by(300 * 300, i => F32(i))
    layout = "width=300&height=300&transform=100,1,0,200,0,-1"
    expect ann.upload("t1", layout, values).status() == 201
    expect ann.result_of("t1") == values.map(value => some(value))
  })
}
