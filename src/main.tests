// Tests of the whole server, which find each route by themselves.
import server/access_test { Customer }
import server/request_search
import server/scenarios
import ./helpers { log_in, new_drone, post_project, sign_up, with_server }

with scenarios

fn set_up_crew(name: Str) -> Customer {
  (crew, spare) = (sign_up(name), log_in(name))
  _ = post_project(crew)
  _ = new_drone(crew)
  Customer { people: [crew], leavers: [(spare, spare.new_request("POST", "/logout", ""))] }
}

test "each route keeps crews apart" {
  set_time_limit(5m)
  access_test.run(with_server, set_up_crew, [:shared_input("GET /projects/:id", "id")])
}

test "no sequence of requests breaks a rule" (seed: request_search.Seed) {
  request_search.run(with_server, seed, set_up_crew)
}
