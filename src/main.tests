// Tests of the whole server, which find each route by themselves.
import server/access_test { Customer }
import server/request_search
import server/scenarios { anonymous, becomes_true, TestClient }
import server/two_worlds
import ./helpers {
  log_in, new_drone, post_flight, post_mosaic, post_project, sign_up, start_survey, Survey,
  with_server,
}

with scenarios

fn add_tile(crew: TestClient, drone: TestClient, path: Str, text: Str) {
  layout = "width=4&height=1&transform=100,1,0,200,0,-1&nodata=0"
  expect drone.call_with_bytes("PUT", "{path}?{layout}", text.pad_end(16)).status() == 201
  expect crew.get("{path}/original").status() == 200
  expect becomes_true(1m, () => crew.get("{path}/reprojected").status() == 200)
}

fn set_up_crew(name: Str) -> Customer {
  (crew, spare) = (sign_up(name), log_in(name))
  (drone, lost_drone) = (new_drone(crew), new_drone(crew))
  project = post_project(crew).text_at("id")

  var flights = List<Text>()
  for pilot in [drone.client, lost_drone.client] {
    flight = post_flight(pilot, project).text_at("id")
    tiles = "/flights/{flight}/tiles"

    // The other crew's drone will be made to send a copy of the first upload, so its bytes are
    // nobody's. The second's spell this crew's name, so that a leak of them is noticed.
    add_tile(crew, pilot, "{tiles}/plain", "")
    add_tile(crew, pilot, "{tiles}/{name}-tile", name)
    flights.push(flight)
  }

  geotiff = "/mosaics/{post_mosaic(crew, flights).text_at("id")}/geotiff"
  expect becomes_true(1m, () => crew.get(geotiff).status() == 200)

  Customer {
    people: [crew, drone.client],
    leavers: [
      (spare, spare.new_request("POST", "/logout", "")),
      (lost_drone.client, crew.new_request("DELETE", "/drones/{lost_drone.id}", "")),
    ],
  }
}

test "each route keeps crews apart" {
  set_time_limit(5m)

  // Any crew that's given a project's id may see its grid, and fly for it.
  access_test.run(with_server, set_up_crew, [
    :shared_input("GET /projects/:id", "id"),
    :shared_input("POST /flights", "project"),
  ])
}

test "no sequence of requests breaks a rule" (seed: request_search.Seed) {
  set_time_limit(5m)
  request_search.run(with_server, seed, set_up_crew)
}

test "another crew can't tell that a flight has been flown, even for its own project" {
  set_time_limit(5m)
  two_worlds.run(with_server, worlds => {
    (ann, bo) = (start_survey("ann"), start_survey("bo"))
    expect bo.upload("t1").status() == 201
    _ = bo.result_of("t1")

    flight = worlds.secretly(owner: ann.crew, outsiders: [bo.crew, bo.drone, anonymous()], () => {
      started = post_flight(ann.drone, bo.project)
      secret = Survey { ..ann, path: "/flights/{started.text_at("id")}" }
      for name in ["t1", "t2"] { expect secret.upload(name).status() == 201 }
      _ = secret.result_of("t2")
      _ = secret.wait_for(secret.post_mosaic())
      started
    })

    path = "/flights/{flight.text_at("id")}"
    worlds.also_get([
      "/flights?limit=1",
      "/mosaics?limit=1",
      "{bo.path}/tiles?limit=1",
      "{path}/tiles/t2/reprojected",
    ])
  })
}
