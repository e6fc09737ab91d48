import server/scenarios
import ./helpers { post_flight, start_survey, with_server }

with scenarios

test "a drone starts flights, which its crew lists with the newest first" {
  with_server(() => {
    ann = start_survey("ann")
    second = post_flight(ann.drone, ann.project)
    expect second.status() == 201

    listed = ann.crew.get("/flights")
    expect listed.int_at("flights.size") == 2 and listed.json_at("flights.0") == second.body
    expect ann.crew.get(ann.path).text_at("drone") == ann.drone_id
  })
}

test "a flight needs a project, and a drone whose key hasn't been revoked" {
  with_server(() => {
    ann = start_survey("ann")
    expect post_flight(ann.drone, "nothing").status() == 404
    expect post_flight(ann.crew, ann.project).status() == 401

    expect ann.crew.delete("/drones/{ann.drone_id}").status() == 204
    expect post_flight(ann.drone, ann.project).status() == 401
    expect ann.crew.get(ann.path).status() == 200
  })
}

test "two crews fly for one project, and each sees only its own flights" {
  with_server(() => {
    (ann, bo) = (start_survey("ann"), start_survey("bo"))
    id = post_flight(bo.drone, ann.project).text_at("id")
    expect bo.crew.get("/flights/{id}").text_at("project") == ann.project
    expect ann.crew.get("/flights/{id}").status() == 404
    expect ann.crew.get("/flights").int_at("flights.size") == 1
  })
}

test "only its crew can delete a flight" {
  with_server(() => {
    (ann, bo) = (start_survey("ann"), start_survey("bo"))
    expect bo.crew.delete(ann.path).status() == 404
    expect ann.drone.delete(ann.path).status() == 401
    expect ann.crew.delete(ann.path).status() == 204
    expect ann.crew.get(ann.path).status() == 404
  })
}
