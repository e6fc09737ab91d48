import server/scenarios { count_writes_containing, wait }
import ./helpers { new_drone, post_project, sign_up, with_server }

with scenarios

test "each drone gets a key of its own, which is shown once and never stored" {
  with_server(() => {
    ann = sign_up("ann")
    (hawk, kite) = (ann.post("/drones", `{"name":"hawk"}`), ann.post("/drones", `{"name":"kite"}`))
    key = hawk.text_at("key")
    expect key.starts_with("drone_") and key != kite.text_at("key")

    listed = ann.get("/drones")
    expect listed.int_at("drones.size") == 2 and listed.text_at("drones.0.name") == "hawk"
    expect not listed.contains(key) and count_writes_containing(key) == 0
  })
}

test "a drone that's registered again under its idempotency key gets 409, and is added once" {
  with_server(() => {
    ann = sign_up("ann")
    keyed = ann.with_header("idempotency-key", "k2")
    for status in [201, 409] {
      expect keyed.post("/drones", `{"name":"hawk"}`).status() == status
    }

    expect ann.get("/drones").int_at("drones.size") == 1
  })
}

test "an old session needs the password to register a drone" {
  with_server(() => {
    ann = sign_up("ann")
    wait(11m)
    expect ann.post("/drones", `{"name":"hawk"}`).status() == 403
    expect ann.post("/drones", `{"name":"hawk","password":"ann password"}`).status() == 201
  })
}

test "a drone's key can't do what its crew can" {
  with_server(() => {
    drone = new_drone(sign_up("ann")).client
    expect drone.get("/drones").status() == 401
    expect drone.post("/drones", `{"name":"kite"}`).status() == 401
    expect post_project(drone).status() == 401
  })
}

test "only its own crew can revoke a drone" {
  with_server(() => {
    (ann, bo) = (sign_up("ann"), sign_up("bo"))
    drone = new_drone(ann)
    expect bo.delete("/drones/{drone.id}").status() == 404
    expect ann.delete("/drones/{drone.id}").status() == 204
    expect ann.get("/drones").int_at("drones.size") == 0
  })
}
