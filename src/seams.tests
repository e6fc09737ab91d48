// Scenes about a mosaic's pixels where its tiles touch or overlap. stitching.tests has the same
// rules without a server.
import server/scenarios
import ./helpers { new_drone, post_mosaic, start_survey, Survey, with_server }

with scenarios

test "touching tiles make one map without a seam, and their own results stay as they were" {
  with_server(() => {
    ann = start_survey("ann").on_grid(threshold: "1")
    expect ann.upload_row("a", 100.5, [10.0, 20.0]) and ann.upload_row("b", 102.5, [30.0, 40.0])
    expect ann.pixels_of(ann.post_mosaic()) == [none, 15.0, 25.0, 35.0, none]
    expect ann.pixels_of(ann.post_mosaic(`,"window":[2,0,1,2]`)) == [25.0, none]
    expect ann.pixels_of(ann.post_mosaic(`,"window":[-9,0,1,1]`)) == [none]
    expect ann.pixels_of(ann.post_mosaic(`,"prefix":"a"`)) == [none, 15.0, none]
    expect ann.result_of("a") == [none, 15.0, none]
  })
}

test "two drones' flights are blended, each without its own nodata" {
  with_server(() => {
    ann = start_survey("ann")
    other = Survey { ..ann, drone: new_drone(ann.crew).client }.next_flight()
    expect ann.upload_row("t1", 100.0, [10.0, 20.0, -9999.0], more: "&nodata=-9999")
    expect other.upload_row("t1", 101.0, [40.0, 50.0, 0.0, 70.0], more: "&nodata=0")
    expect ann.pixels_of(post_mosaic(ann.crew, [ann.id(), other.id()]))
      == [10.0, 30.0, 50.0, none, 70.0]
  })
}

// Starts a flight with a tile of one row at each x. Its marker is -9999.
fn flight_of(survey: Survey, rows: [(F64, List<F32>)]) -> Text {
  flight = survey.next_flight()
  for i, (x, values) in rows {
    expect flight.upload_row("t{i}", x, values, more: "&nodata=-9999")
  }

  flight.id()
}

test "a cut leaves no seam where another flight overlaps it" {
  with_server(() => {
    ann = start_survey("ann").on_grid("1")
    thirties = flight_of(ann, [(100.5, [30.0, 30.0, 30.0, 30.0])])
    cases: List<(List<F32>, List<F32?>)> = [
      ([10.0, 10.0, 10.0, 10.0], [none, 20.0, 20.0, 20.0, none]),
      ([10.0, -9999.0, 10.0, 10.0], [none, 30.0, 30.0, 20.0, none]),
    ]

    for (picture, expected) in cases {
      whole = flight_of(ann, [(100.5, copy picture)])
      cut = flight_of(ann, [(100.5, copy picture[..2]), (102.5, copy picture[2..])])
      for flight in [whole, cut] {
        expect ann.pixels_of(post_mosaic(ann.crew, [thirties, flight])) == expected
      }
    }
  })
}

test "other flights lend where a tile's own has no pixel, and all of its own tiles where it has" {
  with_server(() => {
    ann = start_survey("ann").on_grid("1")
    halves = [flight_of(ann, [(100.5, [10.0, 20.0])]), flight_of(ann, [(102.5, [30.0, 40.0])])]
    expect ann.pixels_of(post_mosaic(ann.crew, [halves[0], halves[1]]))
      == [none, 15.0, 25.0, 35.0, none]

    all = flight_of(ann, [
      (100.5, [10.0, 10.0]),
      (102.5, [10.0, 10.0]),
      (100.5, [30.0, 30.0, 30.0, 30.0]),
    ])
    expect ann.pixels_of(post_mosaic(ann.crew, [all])) == [none, 20.0, 22.5, 20.0, none]
  })
}
