// Tests of the whole server, which find each route by themselves.
import server/access_test { Customer }
import server/request_search
import server/scenarios
import ./helpers { log_in, new_drone, post_flight, post_project, sign_up, with_server }

with scenarios

fn set_up_crew(name: Str) -> Customer {
  (crew, spare) = (sign_up(name), log_in(name))
  (drone, lost_drone) = (new_drone(crew), new_drone(crew))
  _ = post_flight(drone.client, post_project(crew).text_at("id"))
  Customer {
    people: [crew, drone.client],
    leavers: [
      (spare, spare.new_request("POST", "/logout", "")),
      (lost_drone.client, crew.new_request("DELETE", "/drones/{lost_drone.id}", "")),
    ],
  }
}

test "each route keeps crews apart" {
  set_time_limit(5m)

  // Any crew that's given a project's id may see its grid, and fly for it.
  access_test.run(with_server, set_up_crew, [
    :shared_input("GET /projects/:id", "id"),
    :shared_input("POST /flights", "project"),
  ])
}

test "no sequence of requests breaks a rule" (seed: request_search.Seed) {
  request_search.run(with_server, seed, set_up_crew)
}
