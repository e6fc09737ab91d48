import system { FakeDisk }
import tasks
import server/scenarios {
  count_files_containing, becomes_true, kill, main_host, Reply, start, stored_rows, wait,
}
import ./helpers {
  full_disk, new_drone, post_flight, ramp, reprojected_strip, roomy_disk, set_free_bytes,
  start_survey, strip, strip_layout, Survey, traceable, with_server,
}
import ./pixels

with scenarios

test "an uploaded tile is placed on the project's grid, and can be downloaded as it was sent" {
  with_server(() => {
    ann = start_survey("ann")
    reply = ann.upload("t1", "width=2&height=2&transform=103,2,0,205,0,-2")
    expect reply.status() == 201
    expect (reply.int_at("reprojected.column"), reply.int_at("reprojected.row")) == (3, -5)
    expect (reply.int_at("reprojected.width"), reply.int_at("reprojected.height")) == (4, 4)
    expect reply.json_at("reprojected.transform") == "[103,1,0,205,0,-1]"
    expect ann.crew.get("{ann.path}/tiles/t1/original").bytes() == pixels.encode(strip)
  })
}

test "a tile that doesn't make sense is refused, and nothing is kept" {
  with_server(() => {
    ann = start_survey("ann")
    for (layout, status) in [
      ("width=5&height=1&transform=100,1,0,200,0,-1", 400),  // The body is too short.
      ("width=3&height=1&transform=100,1,0,200,0,-1", 413),
      ("width=0&height=1&transform=100,1,0,200,0,-1", 400),
      ("width=8192&height=4097&transform=100,1,0,200,0,-1", 400),
      ("width=4&height=1", 400),
      ("width=4&height=1&transform=100,1,0,200,0", 400),
      ("width=4&height=1&transform=100,1,0,200,0,-1,", 400),
      ("width=4&height=1&transform=100,1,2,200,2,4", 400),
      ("width=4&height=1&transform=nan,1,0,200,0,-1", 400),
      ("width=4&height=1&transform=100,1,0,200,0,-1&nodata=none", 400),
      ("width=4&height=1&transform=100,1,0,200,0,-1&nodata=inf", 400),
      ("width=4&height=1&transform=100,1,0,200,0,-1&nodata", 400),
      ("width=4&height=1&transform=100,1,0,200,0,-1&nodata=1&nodata=2", 400),
      ("width=4&height=1&transform=100,1,0,200,0,-1&nodata=1e39", 400),
      ("width=4&height=1&transform=1e300,1,0,200,0,-1", 422),
      ("width=4&height=1&transform=6e10,1,1,200,1,1.000001", 422),  // It can't be placed precisely.
      ("width=4&height=1&transform=100,1e5,0,200,0,-1e5", 422),
    ] {
      expect (layout, ann.upload("t1", layout).status()) == (layout, status)
    }

    for name in ["a%20b", "a".repeat(101)] { expect ann.upload(name).text_at("field") == "name" }
    expect ann.crew.get("{ann.path}/tiles/t1/original").status() == 404
  })
}

fn with_header(survey: Survey, name: Str, value: Str) -> Survey {
  Survey { ..survey, drone: survey.drone.with_header(name, value) }
}

test "a body that's partial or encoded is refused, even if it's the right size" {
  with_server(() => {
    ann = start_survey("ann")
    for (name, value, status) in [
      ("content-range", "bytes 0-15/32", 400),
      ("upload-complete", "?0", 400),
      ("content-encoding", "gzip", 415),
      ("content-encoding", "identity, gzip", 415),
      ("content-type", "Multipart/Form-Data; boundary=x", 415),
      ("content-encoding", "Identity", 201),
      ("content-encoding", "", 200),
      ("upload-complete", "?1", 200),
    ] {
      expect (value, with_header(ann, name, value).upload("t1").status()) == (value, status)
    }
  })
}

test "a full server refuses a wrong query, flight or place as usual, but looks at no encoding" {
  with_server(() => {
    ann = start_survey("ann")
    encoded = with_header(ann, "content-encoding", "gzip")
    expect ann.upload("old").status() == 201
    for name in ["new", "old"] { expect encoded.upload(name).status() == 415 }

    set_free_bytes(full_disk)
    for survey in [ann, encoded] {
      expect survey.upload("new").status() == 507 and survey.upload("old").status() == 200
    }

    expect ann.upload("new", "{unmarked}&no_data=0").status() == 400
    expect Survey { ..ann, path: "/flights/unknown" }.upload("new").status() == 404
    expect ann.upload("new", unmarked.replace("100.5", "1000000000000")).status() == 422
  })
}

const unmarked = "width=4&height=1&transform=100.5,1,0,200,0,-1"

test "a marker that's misspelled or empty is refused by name, and nothing is kept" {
  with_server(() => {
    ann = start_survey("ann")
    for (name, value) in [("no_data", "-9999"), ("NODATA", "-9999"), ("nodata", "")] {
      reply = ann.upload("t1", "{unmarked}&{name}={value}")
      expect reply.status() == 400 and reply.text_at("field") == name
    }

    expect ann.upload("t1", unmarked.replace("width", "wdth")).text_at("field") == "wdth"
    expect ann.crew.get(ann.path).int_at("tiles") == 0
    expect ann.upload("t1", "{unmarked}&nodata=-9999").status() == 201
    expect ann.result_of("t1") == reprojected_strip
  })
}

test "the lowest float is nodata under a marker that's rounded, and data under any other" {
  with_server(() => {
    ann = start_survey("ann")
    values: List<F32> = [10.0, 20.0, -3.4028235e38, 40.0]
    for marker in ["-3.40282e38", "-3.4e38"] {
      expect ann.upload(marker, "{unmarked}&nodata={marker}", values).status() == 201
      expect ann.result_of(marker) == reprojected_strip
    }

    for marker in ["3.40282e38", "-3.39e38"] {
      expect ann.upload(marker, "{unmarked}&nodata={marker}", values).status() == 201
      expect ann.result_of(marker) == [10.0, 15.0, -1.7014117e38, -1.7014117e38, none]
    }
  })
}

// Whatever its name, and wherever it comes in the query, a marker is never just ignored.
test "a marker is either refused by name or kept out of the result" (name: Text, is_first: Bool) {
  set_time_limit(120s)
  with_server(() => {
    ann = start_survey("ann")
    for i, sent_as in [name[..], "nodata{name}"] {
      marker = "{sent_as.percent_encode()}=-9999"
      reply =
        ann.upload("t{i}", if is_first { "{marker}&{unmarked}" } else { "{unmarked}&{marker}" })
      if sent_as == "nodata" {
        expect ann.result_of("t{i}") == reprojected_strip
      } else {
        expect reply.status() == 400 and (sent_as == "" or reply.text_at("field") == sent_as)
      }
    }
  })
}

test "a marker of NaN is the same as none, even for a repeat" {
  with_server(() => {
    ann = start_survey("ann")
    values = [10.0, 20.0, F32.nan(), 40.0]
    expect ann.upload("t1", "{unmarked}&nodata=NaN", values).status() == 201
    expect ann.result_of("t1") == reprojected_strip
    for marker in ["", "&nodata=nan", "&nodata=NAN"] {
      expect ann.upload("t1", "{unmarked}{marker}", values).status() == 200
    }
  })
}

test "a repeat needs the same number as its marker, even if another stands for the same pixels" {
  with_server(() => {
    ann = start_survey("ann")
    values: List<F32> = [10.0, 20.0, F32.min_value(), 40.0]
    for (marker, status) in [("-3.4e38", 201), ("-3.4e%2B38", 200), ("-3.4e+38", 400)] {
      expect ann.upload("t1", "{unmarked}&nodata={marker}", values).status() == status
    }

    expect is_conflict(ann.upload("t1", "{unmarked}&nodata=-3.40282e38", values), "name_in_use")
  })
}

test "a tile may be sent again, but never replaced" {
  with_server(() => {
    ann = start_survey("ann")
    first = ann.upload("t1")
    again = ann.upload("t1")
    expect again.status() == 200 and again.json_at("uploaded_at") == first.json_at("uploaded_at")
    expect ann.upload("t1", values: [1.0, 2.0, 3.0, 4.0]).status() == 409
    expect ann.upload("t1", strip_layout.replace("-9999", "0")).status() == 409
    expect ann.crew.get("{ann.path}/tiles/t1/original").bytes() == pixels.encode(strip)
  })
}

test "when two tiles arrive under one name at once, the one that's accepted is kept" {
  with_server(() => {
    ann = start_survey("ann")
    rivals = [List.filled(4, F32(1.0)), List.filled(4, F32(2.0))]
    statuses = simulate(
      only: [],
      () => tasks.map(rivals, values => ann.upload("t1", values: values).status()),
    )
    expect statuses.sorted() == [201, 409]
    winner = rivals[if statuses[0] == 201 { 0 } else { 1 }]
    expect ann.crew.get("{ann.path}/tiles/t1/original").bytes() == pixels.encode(winner)
  })
}

test "only the drone that started a flight uploads to it, until it's revoked" {
  with_server(() => {
    (ann, bo) = (start_survey("ann"), start_survey("bo"))
    expect Survey { ..ann, drone: bo.drone }.upload("t1").status() == 404
    expect Survey { ..ann, drone: new_drone(ann.crew).client }.upload("t1").status() == 404
    expect Survey { ..ann, drone: ann.crew }.upload("t1").status() == 401

    expect ann.crew.delete("/drones/{ann.drone_id}").status() == 204
    expect ann.upload("t1").status() == 401
  })
}

test "a drone that's revoked in the middle of an upload stores nothing" {
  with_server(() => {
    ann = start_survey("ann")
    slow = ann.slowed(10s)
    (upload, revoked) = tasks.all(
      () => slow.upload("t1"),
      () => {
        wait(5s)
        ann.crew.delete("/drones/{ann.drone_id}")
      },
    )

    expect revoked.status() == 204 and upload.status() == 401
    expect ann.crew.get(ann.path).int_at("tiles") == 0
  })
}

test "deleting a flight deletes its tiles' files" {
  with_server(() => {
    ann = start_survey("ann")
    expect ann.upload_traceable("t1").status() == 201
    _ = ann.result_of("t1")
    expect count_files_containing(traceable) == 2

    expect ann.crew.delete(ann.path).status() == 204
    expect ann.crew.get("{ann.path}/tiles/t1/original").status() == 404
    expect becomes_true(5m, () => count_files_containing(traceable) == 0)
  })
}

fn under_key(survey: Survey, key: Str) -> Survey { with_header(survey, "idempotency-key", key) }

const pair = "width=2&height=1&transform=100.5,1,0,200,0,-1"

test "an upload's idempotency key is ignored, and a new flight's isn't" {
  with_server(() => {
    ann = under_key(start_survey("ann").on_grid("1"), "k1")
    expect ann.upload("a", pair, [10.0, 20.0]).status() == 201
    expect ann.upload("a", pair, [10.0, 20.0]).status() == 200
    expect ann.crew.get(ann.path).int_at("tiles") == 1

    expect ann.delete_tile("a").status() == 204
    expect ann.upload("a", pair, [10.0, 20.0]).status() == 201
    expect ann.crew.get(ann.path).int_at("tiles") == 1 and ann.result_of("a") == [none, 15.0, none]

    expect ann.delete_tile("a").status() == 204
    expect ann.upload("a", pair, [30.0, 40.0]).status() == 201
    expect ann.result_of("a") == [none, 35.0, none]
    expect ann.upload("b", pair, [10.0, 20.0]).status() == 201

    flights = ann.crew.get("/flights").int_at("flights.size")
    drone = under_key(ann, "k2").drone
    expect post_flight(drone, ann.project).body == post_flight(drone, ann.project).body
    expect ann.crew.get("/flights").int_at("flights.size") == flights + 1
  })
}

// A changed byte is `at` that many from the file's start, and may be among the library's own.
type Damage = removed | cut_short(to: u8) | changed(at: Size, bits: Bits) | lengthened
type Bits = u8 where it > 0

// Finds a tile's file by the pixels that it starts with.
fn files_of(disk: FakeDisk, values: [F32]) -> List<Text> {
  start_bytes = pixels.encode(values)
  disk.files.filter_map((path, bytes) => if bytes.starts_with(start_bytes) {
    some(copy path)
  } else {
    none
  })
}

fn damage_file(values: [F32], damage: Damage) {
  main_host().edit_disk(disk => {
    for path in files_of(disk, values) {
      edit bytes = disk.files.get(path) else panic("it was just listed")
      match damage {
        :removed => _ = disk.files.swap_remove(path)
        :cut_short(to) => bytes.truncate(Int(to) % bytes.size)
        :changed(at, bits) => bytes[at % bytes.size] ^= bits
        :lengthened => bytes.push(0)
      }
    }
  })
}

fn is_conflict(reply: Reply, error: Str) -> Bool {
  reply.status() == 409 and reply.text_at("error") == error
}

test "a repeat of a tile whose file is lost or damaged is refused, until the tile is deleted" {
  // The last of these makes the 40 a 41.
  damage = each(Damage.removed, :cut_short(12), :changed(14, 4))
  with_server(() => {
    ann = start_survey("ann").on_grid("1")
    expect ann.upload("t1", unmarked, ramp).status() == 201
    _ = ann.result_of("t1")
    wait(1m)
    damage_file(ramp, damage)

    before = stored_rows()
    again = ann.upload("t1", unmarked, ramp)
    expect is_conflict(again, "damaged") and again.contains("delete the tile and send it again")
    expect is_conflict(ann.upload("t1", unmarked, [10.0, 20.0, 30.0, 41.0]), "name_in_use")
    expect ann.result_of("t1") == [none, 15.0, 25.0, 35.0, none] and stored_rows() == before

    expect ann.delete_tile("t1").status() == 204
    expect ann.upload("t1", unmarked, ramp).status() == 201
    expect ann.crew.get("{ann.path}/tiles/t1/original").bytes() == pixels.encode(ramp)
  })
}

test "a lost result isn't noticed or mended by a repeat, and a mosaic doesn't need it" {
  with_server(() => {
    ann = start_survey("ann")
    expect ann.upload("t1", unmarked, ramp).status() == 201
    _ = ann.result_of("t1")
    damage_file([10.0, 15.0, 25.0, 35.0], :removed)

    download = "{ann.path}/tiles/t1/reprojected"
    expect ann.crew.get(download).status() == 503
    expect ann.upload("t1", unmarked, ramp).status() == 200
    expect ann.crew.get(download).status() == 503
    expect ann.pixels_of(ann.post_mosaic()) == [10.0, 15.0, 25.0, 35.0, none]
  })
}

test "one changed byte in the middle of a large tile is noticed, even on a full server" {
  set_time_limit(120s)
  with_server(() => {
    ann = start_survey("ann")
    layout = "width=2000&height=2000&transform=100,0.01,0,200,0,-0.01"
    (first, second) = (List.filled(4_000_000, F32(1.0)), List.filled(4_000_000, F32(2.0)))
    expect ann.upload("first", layout, first).status() == 201
    expect ann.upload("second", layout, second).status() == 201
    expect becomes_true(1m, () => ann.tiles_done() == 2)
    damage_file(second[..1000], :changed(8_000_000, 1))

    for is_full in [false, true] {
      set_free_bytes(if is_full { full_disk } else { roomy_disk })
      expect ann.upload("new").status() == if is_full { 507 } else { 201 }
      expect ann.upload("first", layout, first).status() == 200
      expect is_conflict(ann.upload("second", layout, second), "damaged")
      expect ann.delete_tile("new").status() == if is_full { 404 } else { 204 }
    }
  })
}

test "a file that's lost while a repeat arrives is noticed, even if its tile came after that began" {
  first_delay = each(0s, 3s)
  with_server(() => {
    ann = start_survey("ann")
    slow = ann.slowed(10s)
    (again, _) = tasks.all(
      () => {
        wait(1s)
        slow.upload("t1")
      },
      () => {
        wait(first_delay)
        expect ann.upload("t1").status() == 201
        wait(3s)
        damage_file(strip, :removed)
      },
    )

    expect is_conflict(again, "damaged")
  })
}

test "a file that can't be opened just now isn't called damaged, or whole" {
  with_server(() => {
    ann = start_survey("ann")
    expect ann.upload("t1").status() == 201
    _ = ann.result_of("t1")
    main_host().edit_disk(disk => { disk.denied = files_of(disk, strip) })
    expect ann.upload("t1").status() == 503
    main_host().edit_disk(disk => { disk.denied = [] })
    expect ann.upload("t1").status() == 200
  })
}

test "a new tile gets 503 while the data folder can't be read" {
  with_server(() => {
    ann = start_survey("ann")
    main_host().edit_disk(disk => { disk.denied = ["data"] })
    expect ann.upload("t1").status() == 503
  })
}

// Returns the repeat's status, and how many tiles that leaves.
fn repeat_while_deleting(survey: Survey) -> (Int, Int) {
  (again, deleted) = simulate(
    only: [],
    () => tasks.all(() => survey.upload("t1").status(), () => survey.delete_tile("t1").status()),
  )

  expect deleted == 204
  (again, survey.crew.get(survey.path).int_at("tiles"))
}

test "a repeat that races with its tile's deletion comes either before it or after" {
  set_time_limit(5m)
  with_server(() => {
    ann = start_survey("ann")
    expect ann.upload("t1").status() == 201
    expect repeat_while_deleting(ann) is (200, 0) | (201, 1)
  })
}

test "a repeat that races with a lost tile's deletion is either refused or stored" {
  set_time_limit(5m)
  with_server(() => {
    ann = start_survey("ann")
    expect ann.upload("t1").status() == 201
    damage_file(strip, :removed)
    expect repeat_while_deleting(ann) is (409 | 503, 0) | (201, 1)
  })
}

// There are few names, pixels and keys, so that steps often meet.
type Few = Int where 0 <= it <= 1
type Key = none_sent | first | second | empty | overlong

type Step =
  | send(name: Few, pixel: Few, key: Key)
  | delete(name: Few)
  | damage(name: Few, damage: Damage)
  | set_full(Bool)
  | restart

fn Key.on(self, survey: Survey) -> Survey {
  match self {
    :none_sent => survey
    :first | :second => under_key(survey, @name)
    :empty => under_key(survey, "")
    :overlong => under_key(survey, "k".repeat(2000))
  }
}

// No result starts with the same pixels, so `damage_file` finds just the original.
fn values_of(name: Few, pixel: Few) -> List<F32> { [F32(name) + 0.5, F32(pixel) + 10.5] }

// The model is just what's stored under each name.
data Kept { pixel: Few, is_whole: Bool = true }

fn expect_true_answers(survey: Survey, steps: [Step]) {
  var stored: [Kept?; 2] = [none, none], is_full = false
  for step in steps {
    match step {
      :send(name, pixel, key) => {
        reply = key.on(survey).upload("t{name}", pair, values_of(name, pixel))
        match stored[name] {
          none => expect reply.status() == if is_full { 507 } else { 201 }
          some(kept) if kept.pixel != pixel => expect is_conflict(reply, "name_in_use")
          some(kept) if not kept.is_whole => expect is_conflict(reply, "damaged")
          some(_) => expect reply.status() == 200
        }

        if reply.status() is 200 | 201 {
          expect survey.crew.get("{survey.path}/tiles/t{name}/original").bytes()
            == pixels.encode(values_of(name, pixel))
          stored[name] = Kept { pixel }
        }
      }
      :delete(name) => {
        expect survey.delete_tile("t{name}").status()
          == if stored[name] is none { 404 } else { 204 }
        stored[name] = none
      }
      :damage(name, damage) => if edit stored[name] is some(kept) and kept.is_whole {
        damage_file(values_of(name, kept.pixel), damage)
        kept.is_whole = false
      }
      :set_full(now) => {
        set_free_bytes(if now { full_disk } else { roomy_disk })
        is_full = now
      }
      :restart => {
        kill()
        start([])
      }
    }

    expect survey.crew.get(survey.path).int_at("tiles") == stored.count(kept => kept is not none)
  }
}

test "an upload's answer goes by what's stored, and a 200 or 201 means that its tile is" (
  steps: [Step; 24],
) {
  set_time_limit(5m)
  with_server(() => expect_true_answers(start_survey("ann"), steps))
}

test "wherever a file is damaged, a repeat is refused, on a full server too" (
  damages: [(Damage, Bool); 8],
) {
  set_time_limit(5m)
  send = Step.send(0, 0, :none_sent)
  steps = damages.flat_map(((damage, is_full)) => {
    [send, :set_full(is_full), send, :damage(0, damage), send, :delete(0), :set_full(false)]
  })

  with_server(() => expect_true_answers(start_survey("ann"), steps))
}

test "whatever was sent to a flight, deleting it leaves no row to take up room" (
  sent: [(Few, Few, Key); 4],
) {
  set_time_limit(5m)
  with_server(() => {
    ann = start_survey("ann")
    before = stored_rows().map(row => row.table).sorted()
    next = ann.next_flight()
    for (name, pixel, key) in sent {
      _ = key.on(next).upload("t{name}", pair, values_of(name, pixel))
    }

    expect ann.crew.delete(next.path).status() == 204
    wait(1m)
    expect stored_rows().map(row => row.table).sorted() == before
  })
}
