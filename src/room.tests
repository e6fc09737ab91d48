import runtime
import tasks
import server/private_rows { Private }
import server/scenarios {
  anonymous, becomes_true, checkpoint, kill, served_routes, set_disk_fault, start, wait,
}
import ./state { Tile, fake_tile, TileKey }
import ./helpers {
  full_disk, post_flight, post_project, reprojected_strip, roomy_disk, set_free_bytes, start_survey,
  strip, strip_layout, Survey, with_server,
}

with scenarios

// The disk is a sixteenth of 1.25 GiB, and each result is just under 32 MiB.
test "a tile is refused if the disk can't hold its result too, until there's room" {
  set_time_limit(5m)
  with_server(() => {
    (ann, bo, cy) = (start_survey("ann"), start_survey("bo"), start_survey("cy"))
    set_free_bytes(80 << 20)
    set_disk_fault(:slow(100ms))
    expect ann.upload_square("t1", 2895).status() == 201
    second = bo.upload_square("t1", 2895).status()
    expect cy.upload_square("t1", 2895).status() == 507

    kill()
    start([])
    expect cy.upload_square("t1", 2895).status() == 507
    expect cy.crew.get(cy.path).int_at("tiles") == 0
    expect becomes_true(5m, () => ann.tiles_done() == 1)
    expect second == 507 or becomes_true(5m, () => bo.tiles_done() == 1)

    for survey in [ann, bo] { expect survey.crew.delete(survey.path).status() == 204 }
    wait(1m)
    expect cy.upload_square("t1", 2895).status() == 201
  })
}

// The disk is a sixteenth of 0.75 GiB, beside the 21 MiB that the server leaves free.
test "a waiting tile's room comes back when it's deleted" {
  set_time_limit(5m)
  with_server(() => {
    ann = start_survey("ann").on_grid("1")
    set_free_bytes((48 + 21) << 20)
    set_disk_fault(:slow(1s))
    expect ann.upload_square("t1", 2895).status() == 201
    expect ann.upload_square("t2", 2895).status() == 507
    expect ann.tiles_done() == 0 and ann.delete_tile("t1").status() == 204
    expect becomes_true(1m, () => ann.upload_square("t2", 2895).status() == 201)
    expect becomes_true(5m, () => ann.tiles_done() == 1)
    expect ann.crew.get(ann.path).int_at("tiles") == 1
  })
}

// One pixel, whose result is 400 bytes.
fn tile_at(position: Size) -> Tile { Tile { ..fake_tile(result_size: (10, 10)), position } }

test "what's written for a deleted tile isn't taken off the room of a later one of its name" {
  (position, expected) = each((0, 100), (1, 500))
  key: TileKey = ("ann", "dawn", "t1")
  var stored = State {}, begun = UnderWay()
  need = Need { memory_bytes: 4, disk_bytes: 400 }
  _ = begun.add_result(Writing { subject: :tile(key, tile_at(0)), need, written_bytes: 300 }, 0)
  stored.owed.put(key, Private("ann", tile_at(position)))
  expect owed_by(stored, begun).bytes_to_write == expected
}

test "a repeat whose tile is deleted as it arrives is a new tile, which needs room" {
  (free_bytes, status, tiles) = each((roomy_disk, 201, 1), (full_disk, 507, 0))
  with_server(() => {
    ann = start_survey("ann")
    expect ann.upload("t1").status() == 201
    set_free_bytes(free_bytes)
    slow = ann.slowed(10s)
    (upload, deleted) = tasks.all(
      () => slow.upload("t1"),
      () => {
        wait(5s)
        ann.delete_tile("t1")
      },
    )

    expect deleted.status() == 204 and upload.status() == status
    expect ann.crew.get(ann.path).int_at("tiles") == tiles
  })
}

table Square | side: Int {
  large      | 850
  medium     | 600
  small      | 200
  tiny       | 1
}

// A square tile that shrinks to one pixel, or the other way round.
data Sent { by_bo: Bool, square: Square, shrinks: Bool, is_slow: Bool }
type Step = send([Sent; 3]) | restart | delete(by_bo: Bool) | pause

fn Sent.bytes(self) -> Int { 4 * (@square.side * @square.side + 1) }

fn Sent.upload(self, survey: Survey, name: Str) -> Int {
  sender = survey.slowed(if @is_slow { 5s } else { 0s })
  if not @shrinks { return sender.upload_square(name, @square.side).status() }
  layout = "width={@square.side}&height={@square.side}&transform=100,0.001,0,200,0,-0.001"
  sender.upload(name, layout, List.filled(@square.side * @square.side, F32(7.5))).status()
}

// README.md says that 16 MiB are left free, and four times the store's files, which are about 1.3
// MiB.
const drawn_disk = 26 << 20
const most_for_tiles = drawn_disk - (21 << 20)
const least_for_tiles = drawn_disk - (23 << 20)

fn expect_room_is_kept(steps: [Step]) {
  with_server(() => {
    var surveys = ["ann", "bo"].map(name => start_survey(name))
    var (tiles, bytes) = ([0, 0], [0, 0])
    set_free_bytes(drawn_disk)
    set_disk_fault(:slow(100ms))
    since = checkpoint()
    for at, step in steps {
      match step {
        :send(burst) => {
          asked = bytes.sum() + burst.sum(sent => sent.bytes())
          statuses = tasks.map_index(burst.size, i => {
            burst[i].upload(surveys[if burst[i].by_bo { 1 } else { 0 }], "t{at}-{i}")
          })

          for i, sent in burst {
            if statuses[i] == 201 {
              crew = if sent.by_bo { 1 } else { 0 }
              tiles[crew] += 1
              bytes[crew] += sent.bytes()
            } else {
              // What's being received counts twice until it has all arrived.
              arriving = burst.sum(other => if other.shrinks { other.bytes() } else { 0 })
              expect statuses[i] == 507 and asked + arriving > least_for_tiles
            }
          }

          expect bytes.sum() <= most_for_tiles
        }
        :restart => {
          kill()
          start([])
        }
        :delete(by_bo) => {
          crew = if by_bo { 1 } else { 0 }
          edit survey = surveys[crew]
          expect survey.crew.delete(survey.path).status() == 204
          wait(10s)
          survey = survey.next_flight()
          tiles[crew] = 0
          bytes[crew] = 0
        }
        :pause => wait(700ms)
      }
    }

    for i, survey in surveys {
      expect survey.crew.get(survey.path).int_at("tiles") == tiles[i]
      expect becomes_true(5m, () => survey.tiles_done() == tiles[i])
    }

    expect not since.was_logged("will be tried again")
  })
}

test "whatever crews send, what's accepted fits on the disk and what fits is accepted" (
  steps: [Step; 8],
) {
  set_time_limit(5m)
  expect_room_is_kept(steps)
}

test "what's owed counts while tiles arrive together, and after a restart" {
  set_time_limit(120s)
  sent = Sent {
    by_bo: false,
    square: :medium,
    shrinks: each(false, true),
    is_slow: each(false, true),
  }

  burst = Step.send([sent; 3])
  expect_room_is_kept([burst, :restart, burst, :delete(false), burst, burst])
}

test "a tile that fits is accepted while another's result is being written, even after a restart" {
  (delay, is_restarted) = (each(0ms, 500ms, 1500ms, 2500ms), each(false, true))
  with_server(() => {
    (ann, bo) = (start_survey("ann"), start_survey("bo"))
    set_free_bytes(drawn_disk)
    set_disk_fault(:slow(1s))
    expect ann.upload_square("t1", Square.large.side).status() == 201
    if is_restarted {
      kill()
      start([])
    }

    wait(delay)
    expect bo.upload_square("t1", Square.medium.side).status() == 201
  })
}

test "an upload holds its room while it arrives, and gives it up if it's dropped" {
  with_server(() => {
    (ann, bo) = (start_survey("ann"), start_survey("bo"))
    set_free_bytes(drawn_disk)
    slow = Survey { ..ann, drone: ann.drone.with_slow_body(20s).with_timeout(10s) }
    (dropped, meanwhile) = tasks.all(
      () => slow.upload_square("t1", 900),
      () => {
        wait(2s)
        bo.upload_square("t1", 900)
      },
    )

    expect dropped.end is not :status(201) and meanwhile.status() == 507
    expect meanwhile.body == `{"error":"full","message":"the server is full"}`
    wait(2m)
    expect bo.upload_square("t1", 900).status() == 201
  })
}

test "a start with no memory to count the waiting tiles takes nothing until they're done" {
  with_server(() => {
    ann = start_survey("ann")
    set_disk_fault(:slow(1s))
    ann.upload_backlog(6)

    kill()
    runtime.simulate_memory_shortage(true)
    start([])
    runtime.simulate_memory_shortage(false)
    expect ann.upload("new").status() == 507
    expect becomes_true(5m, () => ann.tiles_done() == 6)
    expect ann.upload("new").status() == 201
  })
}

test "a repeat on a full disk is checked like any other, and writes nothing" {
  with_server(() => {
    (ann, bo) = (start_survey("ann"), start_survey("bo"))
    first = ann.upload("t1")
    _ = ann.result_of("t1")
    set_disk_fault(:full)
    again = ann.upload("t1")
    expect again.status() == 200 and again.json_at("original") == first.json_at("original")
    expect ann.upload("t1", strip_layout.replace("-9999", "0")).status() == 409
    expect ann.upload("t1", values: strip[..3]).status() == 400
    expect ann.upload("t1", values: strip + [50.0]).status() == 413
    expect Survey { ..ann, drone: bo.drone }.upload("t1").status() == 404

    set_disk_fault(:ok)
    set_free_bytes(full_disk)
    slow = ann.slowed(10s)
    (upload, revoked) = tasks.all(
      () => slow.upload("t1"),
      () => {
        wait(5s)
        ann.crew.delete("/drones/{ann.drone_id}")
      },
    )

    expect revoked.status() == 204 and upload.status() == 401
  })
}

// This is 64 MiB. It also needs 20 MiB for copies of a cell, and the server leaves 21 to 23.
const large_window = `,"window":[0,0,4096,4096]`

test "a mosaic is refused unless the disk can hold it beside all that's accepted" {
  set_time_limit(5m)
  with_server(() => {
    (ann, bo) = (start_survey("ann"), start_survey("bo"))
    for survey in [ann, bo] { expect survey.upload("t1").status() == 201 }
    set_free_bytes(48 << 20)
    expect ann.post_mosaic(large_window).status() == 507
    expect ann.crew.get("/mosaics").int_at("mosaics.size") == 0

    set_free_bytes(112 << 20)
    set_disk_fault(:slow(100ms))
    since = checkpoint()
    surveys = [ann, bo]
    replies = tasks.map_index(2, i => surveys[i].post_mosaic(large_window))
    expect replies.map(reply => reply.status()).sorted() == [201, 507]
    (winner, loser) = if replies[0].status() == 201 { (0, 1) } else { (1, 0) }

    // Its room is kept, through a restart, until it's deleted.
    expect bo.upload_square("t2", 2000).status() == 507
    kill()
    start([])
    expect bo.upload_square("t2", 2000).status() == 507
    expect surveys[loser].post_mosaic(large_window).status() == 507
    path = "/mosaics/{replies[winner].text_at("id")}"
    expect surveys[winner].crew.get(path).text_at("status") == "waiting"
    expect surveys[winner].crew.delete(path).status() == 204
    wait(1m)

    // What has been written isn't counted twice.
    next = surveys[loser].post_mosaic(large_window)
    expect next.status() == 201
    wait(5s)
    expect bo.upload_square("t2", 500).status() == 201
    _ = surveys[loser].wait_for(next)
    expect not since.was_logged("will be tried again")
  })
}

test "a mosaic doesn't take the room that a tile is owed" {
  with_server(() => {
    ann = start_survey("ann")
    set_free_bytes(112 << 20)
    set_disk_fault(:slow(1s))
    expect ann.upload_square("t1", 2000).status() == 201
    expect ann.post_mosaic(large_window).status() == 507
  })
}

test "a mosaic that's asked for again under its key is answered as before, even on a full disk" {
  with_server(() => {
    ann = start_survey("ann")
    expect ann.upload("t1").status() == 201
    keyed = Survey { ..ann, crew: ann.crew.with_header("idempotency-key", "a key for the map") }
    first = keyed.post_mosaic()
    set_free_bytes(full_disk)
    expect first.status() == 201 and keyed.post_mosaic().body == first.body
  })
}

// A new route that writes has to be added here, so that it can't take the room unnoticed.
test "a full server refuses each route that adds data, and serves the others" {
  with_server(() => {
    ann = start_survey("ann")
    expect ann.upload("t1").status() == 201
    _ = ann.result_of("t1")
    mosaic = "/mosaics/{ann.post_mosaic().text_at("id")}"
    set_free_bytes(full_disk)

    login = "name=ann&password=ann+password"
    writes = [
      ("POST /join", anonymous().post("/join", login.replace("ann", "bo"), :form), 507),
      ("POST /projects", post_project(ann.crew), 507),
      ("POST /drones", ann.crew.post("/drones", `{"name":"Hawk"}`), 507),
      ("POST /flights", post_flight(ann.drone, ann.project), 507),
      ("PUT /flights/:id/tiles/:name", ann.upload("t2"), 507),
      ("PUT /flights/:id/tiles/:name", ann.upload("t1"), 200),
      ("PUT /flights/:id/tiles/:name", ann.upload("t1", values: [1.0, 2.0, 3.0, 4.0]), 409),
      ("POST /mosaics", ann.post_mosaic(), 507),
      ("POST /mosaics", ann.post_mosaic(`,"prefix":"u"`), 422),
      ("POST /login", anonymous().post("/login", login, :form), 200),
    ]

    expect ann.result_of("t1") == reprojected_strip and ann.crew.get(ann.path).int_at("tiles") == 1
    removals = [
      ("DELETE /mosaics/:id", ann.crew.delete(mosaic), 204),
      ("DELETE /flights/:id/tiles/:name", ann.delete_tile("t1"), 204),
      ("DELETE /flights/:id", ann.crew.delete(ann.path), 204),
      ("DELETE /drones/:id", ann.crew.delete("/drones/{ann.drone_id}"), 204),
      ("POST /logout", ann.crew.post("/logout", ""), 204),
    ]

    for (route, reply, status) in writes { expect (route, reply.status()) == (route, status) }
    for (route, reply, status) in removals { expect (route, reply.status()) == (route, status) }
    for (method, path) in served_routes() {
      route = "{method} {path}"
      expect method == "GET" or writes.any(it => it.0 == route) or removals.any(it => it.0 == route)
    }
  })
}
