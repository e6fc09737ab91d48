import tasks
import server/scenarios { set_disk_fault, wait }
import ./grid { Count, model_span, Place, Stride }
import ./helpers { post_mosaic, start_survey, Survey, with_server }

with scenarios

fn area_of(reply: scenarios.Reply) -> List<Int> {
  ["column", "row", "width", "height"].map(field => reply.int_at(field))
}

test "a mosaic covers its tiles' results, or its window" {
  with_server(() => {
    ann = start_survey("ann")
    second = ann.next_flight()
    expect ann.upload_row("a", 100.5, [10.0, 20.0])
      and second.upload_row("b", 97.0, [30.0], y: 202.0)

    reply = post_mosaic(ann.crew, [ann.id(), second.id(), ann.next_flight().id()])
    expect reply.status() == 201 and reply.text_at("status") == "waiting"
    expect reply.text_at("name") == "ann map" and reply.text_at("project") == ann.project
    expect reply.int_at("tiles") == 2 and area_of(reply) == [-3, -2, 6, 3]
    expect reply.json_at("transform") == "[97,1,0,202,0,-1]"

    part = ann.post_mosaic(`,"window":[2,-7,1,2]`)
    expect area_of(part) == [2, -7, 1, 2] and part.json_at("transform") == "[102,1,0,207,0,-1]"
  })
}

test "a prefix picks the tiles whose names start with it" {
  with_server(() => {
    ann = start_survey("ann")
    for i, name in ["red", "red-1", "re", "Red-2", "infrared"] {
      expect ann.upload_row(name, 100.0 + F64(i), [1.0])
    }

    red = ann.post_mosaic(`,"prefix":"red"`)
    expect red.int_at("tiles") == 2 and area_of(red) == [0, 0, 2, 1]
    expect ann.post_mosaic(`,"prefix":""`).int_at("tiles") == 5
  })
}

test "a request that's wrong is refused, and creates nothing" {
  with_server(() => {
    (ann, bo) = (start_survey("ann"), start_survey("bo"))
    theirs = Survey { ..bo, project: ann.project }.next_flight()
    elsewhere = Survey { ..ann, project: bo.project }.next_flight()
    for survey in [ann, theirs, elsewhere] { expect survey.upload("t1").status() == 201 }

    cases: List<(List<Text>, Int)> = [
      ([], 400),
      ([ann.id(), ann.id()], 400),
      (List.filled_by(101, i => "{i}"), 400),
      (List.filled_by(100, i => "{i}"), 404),
      (["x".repeat(50_000)], 404),
      ([theirs.id()], 404),
      ([ann.id(), elsewhere.id(), theirs.id()], 404),
      ([ann.id(), elsewhere.id()], 422),
      ([ann.next_flight().id()], 422),
    ]

    for (flights, status) in cases {
      expect (flights, post_mosaic(ann.crew, flights).status()) == (flights, status)
    }

    for (more, status) in [
      (`,"prefx":"t"`, 400),
      (`,"window":[0,0,0,1]`, 400),
      (`,"window":[0,0,1,-1]`, 400),
      (`,"window":[0,0,1]`, 400),
      (`,"window":[0,0,1,1,1]`, 400),
      (`,"window":[0.5,0,1,1]`, 400),
      (`,"prefix":"u"`, 422),
      (",\"prefix\":\"{"t".repeat(50_000)}\"", 422),
      (`,"window":[0,0,32768,16385]`, 422),
      (`,"window":[0,0,9223372036854775807,9223372036854775807]`, 422),
      (`,"window":[9223372036854775807,0,2,2]`, 422),
    ] {
      expect (more, ann.post_mosaic(more).status()) == (more, status)
    }

    expect ann.upload_row("far", 1e9, [1.0]) and ann.post_mosaic().status() == 422
    expect ann.crew.get("/mosaics").int_at("mosaics.size") == 0
  })
}

test "a crew lists its mosaics in pages with the newest first, and only it can see or delete one" {
  with_server(() => {
    (ann, bo) = (start_survey("ann"), start_survey("bo"))
    expect ann.upload("t1").status() == 201
    older = ann.post_mosaic().text_at("id")
    newer = ann.post_mosaic().text_at("id")
    first = ann.crew.get("/mosaics?limit=1")
    expect first.int_at("mosaics.size") == 1 and first.text_at("mosaics.0.id") == newer
    expect ann.crew.get("/mosaics?from={first.text_at("next")}").text_at("mosaics.0.id") == older
    expect bo.crew.get("/mosaics").int_at("mosaics.size") == 0

    path = "/mosaics/{older}"
    for (stranger, status) in [(bo.crew, 404), (ann.drone, 401)] {
      expect stranger.get(path).status() == status and stranger.delete(path).status() == status
    }

    expect ann.drone.get("/mosaics").status() == 401
    expect Survey { ..ann, crew: ann.drone }.post_mosaic().status() == 401
    expect ann.crew.get(path).text_at("id") == older
    expect ann.crew.delete(path).status() == 204 and ann.crew.get(path).status() == 404
  })
}

test "a flight can't be deleted until each waiting mosaic that names it is" {
  with_server(() => {
    ann = start_survey("ann")
    (empty, other) = (ann.next_flight(), ann.next_flight())
    expect ann.upload("t1").status() == 201
    set_disk_fault(:slow(100ms))
    large = `,"window":[0,0,4096,4096]`
    ids = List.filled_by(2, _ => post_mosaic(ann.crew, [ann.id(), empty.id()], large).text_at("id"))
    expect ann.crew.delete(other.path).status() == 204
    for id in ids {
      for named in [ann, empty] { expect ann.crew.delete(named.path).status() == 409 }
      expect ann.crew.delete("/mosaics/{id}").status() == 204
    }

    for named in [ann, empty] { expect ann.crew.delete(named.path).status() == 204 }
  })
}

test "a mosaic is made in the background, and then outlives its flight" {
  with_server(() => {
    ann = start_survey("ann")
    expect ann.upload("t1").status() == 201
    path = ann.wait_for(ann.post_mosaic(`,"window":[0,0,2049,513]`))
    expect ann.crew.delete(ann.path).status() == 204
    expect ann.crew.get(path).text_at("status") == "done"
    expect ann.crew.delete(path).status() == 204
  })
}

// The deletion is still being saved when the mosaic's tiles are picked.
fn post_while_deleting(survey: Survey, name: Str) -> scenarios.Reply {
  set_disk_fault(:slow(1s))
  (deleted, asked) = tasks.all(
    () => survey.delete_tile(name),
    () => {
      wait(100ms)
      survey.post_mosaic()
    },
  )

  expect deleted.status() == 204
  asked
}

test "a tile that's deleted just before a mosaic is saved isn't in its count or its rectangle" {
  with_server(() => {
    ann = start_survey("ann")
    expect ann.upload_row("a", 100.0, [1.0]) and ann.upload_row("b", 98.0, [2.0])
    reply = post_while_deleting(ann, "b")
    expect reply.int_at("tiles") == 1 and area_of(reply) == [0, 0, 1, 1]
    expect ann.pixels_of(reply) == [1.0]
    expect post_while_deleting(ann, "a").status() == 422
  })
}

test "a mosaic that's asked for as a tile is deleted has either all of that tile or none" {
  set_time_limit(5m)
  with_server(() => {
    ann = start_survey("ann")
    expect ann.upload_row("a", 100.0, [1.0]) and ann.upload_row("b", 101.0, [2.0])
    (asked, deleted) = simulate(
      only: [],
      () => tasks.all(() => ann.post_mosaic(), () => ann.delete_tile("b").status()),
    )

    if asked.int_at("tiles") == 2 {
      expect deleted is 204 | 409 and ann.pixels_of(asked) == [1.0, 2.0]
    } else {
      expect deleted == 204 and ann.pixels_of(asked) == [1.0]
    }
  })
}

// Fives, in pixels of a tenth of the project's, with their corner at `x` and `y`.
data Fine { width: Int, height: Int, x: F64, y: F64 = 200.0 }

// Returns the rectangles of a new flight's results, and the reply to asking for its mosaic.
fn fly_fine(survey: Survey, tiles: [Fine]) -> (List<List<Int>>, scenarios.Reply) {
  flight = survey.next_flight()
  var results = List<List<Int>>()
  for i, tile in tiles {
    layout = "width={tile.width}&height={tile.height}&transform={tile.x},0.1,0,{tile.y},0,-0.1"
    reply = flight.upload("t{i}", layout, List.filled(tile.width * tile.height, F32(5.0)))
    results.push(
      ["column", "row", "width", "height"].map(field => reply.int_at("reprojected.{field}"))
    )
  }

  (results, flight.post_mosaic())
}

test "a narrow tile's result is the pixel that holds its middle" {
  with_server(() => {
    ann = start_survey("ann")
    cases: List<List<Fine>> = [
      [Fine { width: 9, height: 10, x: 100.0 }],
      [Fine { width: 8, height: 10, x: 100.0 }, Fine { width: 1, height: 10, x: 100.8 }],
      [Fine { width: 10, height: 8, x: 100.0 }, Fine { width: 10, height: 1, x: 100.0, y: 199.2 }],
    ]

    for tiles in cases {
      (results, mosaic) = fly_fine(ann, tiles)
      expect results.all(result => result == [0, 0, 1, 1])
      expect area_of(mosaic) == [0, 0, 1, 1] and ann.pixels_of(mosaic) == [5.0]
    }

    (results, mosaic) = fly_fine(ann, [Fine { width: 1, height: 1, x: 99.8, y: 200.2 }])
    expect results == [[-1, -1, 1, 1]]
    expect area_of(mosaic) == [-1, -1, 1, 1] and ann.pixels_of(mosaic) == [none]
  })
}

test "a mosaic's rectangle goes by its tiles' corners, and may leave out a narrow one's result" {
  with_server(() => {
    ann = start_survey("ann")
    cases: List<(Int, F64, List<F32?>)> = [(10, 101.0, [5.0]), (12, 101.2, [5.0, none])]
    for (width, cut_at, expected) in cases {
      (_, whole) = fly_fine(ann, [Fine { width: width + 1, height: 10, x: 100.0 }])
      (results, cut) = fly_fine(ann, [
        Fine { width, height: 10, x: 100.0 },
        Fine { width: 1, height: 10, x: cut_at },
      ])
      expect results[1] == [1, 0, 1, 1]
      for mosaic in [whole, cut] {
        expect area_of(mosaic) == [0, 0, expected.size, 1] and ann.pixels_of(mosaic) == expected
      }
    }

    expect ann.upload("narrow", "width=1&height=10&transform=101,0.1,0,200,0,-0.1", [5.0; 10])
        .status()
      == 201
    expect ann.result_of("narrow") == [none]
  })
}

// Along one axis, a picture starts at `start`, and is cut once into pieces of these `sizes`.
data Cut { start: Place, stride: Stride, sizes: [Count; 2] }

fn Cut.edge(self, pieces: Int) -> Int { @start + @stride * @sizes[..pieces].sum() }

fn expect_uncut_rectangle(survey: Survey, across: Cut, down: Cut) {
  flight = survey.next_flight()
  for i in 0..4 {
    (width, height) = (across.sizes[i % 2], down.sizes[i / 2])
    (x, y) = (100.0 + F64(across.edge(i % 2)) / 20.0, 200.0 - F64(down.edge(i / 2)) / 20.0)
    transform = "{x},{F64(across.stride) / 20.0},0,{y},0,{-F64(down.stride) / 20.0}"
    layout = "width={width}&height={height}&transform={transform}"
    expect flight.upload("t{i}", layout, List.filled(width * height, F32(5.0))).status() == 201
  }

  (column, width) = model_span(across.start, across.edge(2))
  (row, height) = model_span(down.start, down.edge(2))
  mosaic = flight.post_mosaic()
  expect area_of(mosaic) == [column, row, width, height]

  wider = flight.post_mosaic(`,"window":[-3,-3,10,10]`)
  expect survey.pixels_of(mosaic).filter_map(pixel => pixel)
    == survey.pixels_of(wider).filter_map(pixel => pixel)
}

test "a cut picture's mosaic has the whole one's rectangle, and leaves out no valid pixel" (
  cuts: [(Cut, Cut); 8],
) {
  set_time_limit(5m)
  with_server(() => {
    ann = start_survey("ann")
    for (across, down) in cuts { expect_uncut_rectangle(ann, across, down) }
  })
}

// In floats, the last piece ends just past the quarter, and the whole picture just on it.
test "rounding doesn't widen a cut picture that ends a quarter of a pixel into a column" {
  with_server(() => {
    cut = Cut { start: 10, stride: 1, sizes: [8, 7] }
    expect_uncut_rectangle(start_survey("ann"), cut, cut)
  })
}
