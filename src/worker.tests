import tasks
import server/scenarios {
  becomes_true, checkpoint, count_files_containing, day, power_loss, set_disk_fault, wait,
}
import ./pixels
import ./helpers {
  new_drone, post_project, reprojected_strip, start_survey, strip, Survey, traceable, with_server,
}

with scenarios

test "an uploaded tile is reprojected in the background" {
  with_server(() => {
    ann = start_survey("ann")
    set_disk_fault(:slow(1s))
    expect ann.upload("t1").status() == 201
    early = ann.crew.get("{ann.path}/tiles/t1/reprojected")
    expect early.status() == 409 and early.text_at("error") == "not_ready"
    expect ann.result_of("t1") == reprojected_strip
    expect ann.crew.get("{ann.path}/tiles/t2/reprojected").status() == 404
  })
}

test "a tile is reprojected with the grid and threshold of its flight's project" {
  with_server(() => {
    (ann, bo) = (start_survey("ann"), start_survey("bo"))
    strict = post_project(bo.crew, "100.25,1,0,200,0,-1", threshold: "0.8").text_at("id")
    flight = Survey { ..ann, project: strict }.next_flight()
    expect flight.upload("t1").status() == 201
    expect flight.result_of("t1") == [none, 17.5, none, none]
  })
}

test "a result of several pieces is whole" {
  with_server(() => {
    ann = start_survey("ann")
    values = List.filled_by(300 * 300, i => F32(i))
    layout = "width=300&height=300&transform=100,1,0,200,0,-1"
    expect ann.upload("t1", layout, values).status() == 201
    expect ann.result_of("t1") == values.map(value => some(value))
  })
}

// Each run has a different fault: a crash, a power loss, a full disk or a failed sync.
test "whatever fails, an accepted tile is kept and gets its result" {
  set_time_limit(5m)
  with_server(() => {
    ann = start_survey("ann")
    replies = simulate(() => {
      sent = tasks.map_index(2, i => ann.upload("t{i}"))
      wait(2s)  // so that faults reach the jobs too
      sent
    })

    for i, reply in replies {
      // A drone that isn't told that its tile was accepted sends it again.
      if reply.end is not :status(201) { expect ann.upload("t{i}").status() is 200 | 201 }
      expect ann.result_of("t{i}") == reprojected_strip
      expect ann.crew.get("{ann.path}/tiles/t{i}/original").bytes() == pixels.encode(strip)
    }

    expect ann.crew.get(ann.path).int_at("tiles") == 2
  })
}

test "a tile outlasts a disk that's full for a week" {
  with_server(() => {
    ann = start_survey("ann")
    set_disk_fault(:slow(1s))
    expect ann.upload("t1").status() == 201
    set_disk_fault(:full)
    since = checkpoint()
    wait(day * 7)
    expect ann.tiles_done() == 0 and since.was_logged("reprojections")

    set_disk_fault(:ok)
    expect ann.result_of("t1") == reprojected_strip
  })
}

test "a server that's told to stop in the middle of a tile does, and finishes it after a start" {
  set_time_limit(120s)
  with_server(() => {
    ann = start_survey("ann")
    set_disk_fault(:slow(100ms))
    ann.upload_squares(20, 1000)
    since = checkpoint()
    scenarios.send_sigterm()
    expect becomes_true(1m, () => since.exit_codes() == [0])
    expect not since.was_logged("will be tried again")

    scenarios.start([])
    expect ann.tiles_done() < 20
    expect becomes_true(5m, () => ann.tiles_done() == 20)
  })
}

test "a small flight doesn't wait for other crews' large ones, even after a restart" {
  is_restarted = each(false, true)
  with_server(() => {
    busy = ["ann", "bo", "cy"].map(name => start_survey(name))
    late = start_survey("di")
    set_disk_fault(:slow(100ms))  // so that tiles arrive much faster than they're reprojected
    tasks.each_index(busy.size, i => busy[i].upload_backlog(30))
    late.upload_backlog(3)
    if is_restarted {
      power_loss()
      scenarios.start([])
    }

    expect becomes_true(5m, () => late.tiles_done() == 3)
    for survey in busy { expect 2 <= survey.tiles_done() <= 10 }
    expect becomes_true(5m, () => busy.all(survey => survey.tiles_done() == 30))
  })
}

// Expects all of a crew's tiles to be done while the busy crews, which still have over half of
// their own to do, get at most `most` each.
fn expect_done_beside(late: Survey, count: Int, busy: [Survey], backlog: Int, most: Int) {
  before = busy.map(survey => survey.tiles_done())
  expect becomes_true(5m, () => late.tiles_done() == count)
  for i, survey in busy {
    expect before[i] <= backlog / 2 and survey.tiles_done() - before[i] <= most
  }
}

test "a flight of small tiles doesn't wait for one of each busy crew's large tiles at every turn" {
  set_time_limit(5m)
  (crew_count, is_restarted) = each((2, false), (5, false), (2, true))
  with_server(() => {
    busy = List.filled_by(crew_count, i => start_survey("busy{i}"))
    late = start_survey("di")
    set_disk_fault(:slow(100ms))
    tasks.each_index(busy.size, i => busy[i].upload_squares(20, 1000))
    late.upload_squares(12, 1)
    if is_restarted {
      scenarios.kill()
      scenarios.start([])
    }

    expect_done_beside(late, 12, busy, backlog: 20, most: 4)
    for i in 0..12 { expect late.result_of("t{i}") == [7.5] }
  })
}

test "a large tile doesn't wait for other crews' many small ones" {
  set_time_limit(120s)
  with_server(() => {
    busy = ["ann", "bo"].map(name => start_survey(name))
    late = start_survey("di")
    set_disk_fault(:slow(100ms))
    tasks.each_index(busy.size, i => busy[i].upload_squares(60, 1))
    late.upload_squares(1, 1000)
    expect_done_beside(late, 1, busy, backlog: 60, most: 4)
  })
}

test "the others go on when a busy crew deletes its flight, and its next one isn't held up" {
  set_time_limit(120s)
  with_server(() => {
    (ann, bo, di) = (start_survey("ann"), start_survey("bo"), start_survey("di"))
    set_disk_fault(:slow(100ms))
    _ = tasks.all(() => ann.upload_squares(20, 1000), () => bo.upload_squares(20, 512))
    di.upload_squares(12, 1)
    expect ann.crew.delete(ann.path).status() == 204

    next = ann.next_flight()
    next.upload_squares(1, 1)
    expect_done_beside(next, 1, [bo], backlog: 20, most: 4)
    expect becomes_true(5m, () => bo.tiles_done() == 20 and di.tiles_done() == 12)
  })
}

// A result's side, and about how much work its tile is, counting the smallest as 1.
table Square | side: Int | work: Int {
  tiny       | 1         | 1
  medium     | 256       | 2
  large      | 512       | 5
}

// A crew's tiles, which it may spread over two drones.
data Backlog { square: Square, has_two_drones: Bool }

const work_per_backlog = 40
const max_lead = 3 * Square.large.work

fn upload_spread(survey: Survey, backlog: Backlog) {
  var flights: List<Survey> = [survey]
  if backlog.has_two_drones {
    flights.push(Survey { ..survey, drone: new_drone(survey.crew).client }.next_flight())
  }

  count = work_per_backlog / backlog.square.work / flights.size
  tasks.each_index(flights.size, i => flights[i].upload_squares(count, backlog.square.side))
}

fn work_done(survey: Survey, backlog: Backlog) -> Int {
  reply = survey.crew.get("/flights")
  tiles = List.filled_by(reply.int_at("flights.size"), i => reply.int_at("flights.{i}.tiles_done"))
  tiles.sum() * backlog.square.work
}

// Compares the crews' shares once a second, from the end of the uploads until one crew is done.
fn expect_equal_shares(backlogs: [Backlog]) {
  with_server(() => {
    surveys = List.filled_by(backlogs.size, i => start_survey("crew{i}"))
    set_disk_fault(:slow(100ms))
    tasks.each_index(surveys.size, i => upload_spread(surveys[i], backlogs[i]))

    var done = tasks.map_index(surveys.size, i => work_done(surveys[i], backlogs[i]))
    var shares = List<Int>()
    before = copy done
    while done.all(work => work < work_per_backlog) {
      shares = List.filled_by(done.size, i => done[i] - before[i])
      expect shares.all(one => shares.all(other => one - other <= max_lead))
      wait(1s)
      done = tasks.map_index(surveys.size, i => work_done(surveys[i], backlogs[i]))
    }

    // Otherwise too little was seen for any shares to be unequal, as when a crew was done early.
    expect shares.any(share => share > max_lead)
  })
}

type Backlogs = List<Backlog> where 2 <= it.size <= 4

test "crews that have tiles waiting get about equal shares of the work" (backlogs: Backlogs) {
  set_time_limit(5m)
  expect_equal_shares(backlogs)
}

test "a crew's share doesn't grow with the size of its tiles or the number of its drones" {
  set_time_limit(120s)
  expect_equal_shares([
    Backlog { square: :tiny, has_two_drones: false },
    Backlog { square: each(Square.tiny, Square.large), has_two_drones: true },
  ])
}

test "a flight that's deleted while its tiles arrive and are reprojected leaves nothing behind" {
  set_time_limit(5m)
  with_server(() => {
    ann = start_survey("ann")
    delay = each(0ms, 250ms, 450ms, 650ms, 850ms)
    set_disk_fault(:slow(100ms))
    (statuses, deleted) = simulate(
      only: [],
      () => tasks.all(
        () => tasks.map_index(2, i => ann.upload_traceable("t{i}").status()),
        () => {
          wait(delay)
          ann.crew.delete(ann.path).status()
        },
      ),
    )

    expect deleted == 204 and statuses.all(status => status is 201 | 404)
    wait(1m)
    expect count_files_containing(traceable) == 0

    // No job is left to fail again and again.
    since = checkpoint()
    wait(30m)
    expect not since.was_logged("reprojections")
  })
}

test "a tile never gets the result of a deleted one that had its name" {
  set_time_limit(5m)
  delay = 50ms * each(0..8)
  with_server(() => {
    ann = start_survey("ann")
    set_disk_fault(:slow(100ms))

    // The second is on its way already, so it can be stored while the first is being reprojected.
    (_, second) = tasks.all(
      () => {
        expect ann.upload_traceable("t1").status() == 201
        expect ann.delete_tile("t1").status() == 204
      },
      () => {
        wait(50ms + delay)
        ann.upload("t1").status()
      },
    )

    expect second == 201 or (second == 409 and ann.upload("t1").status() == 201)
    expect ann.result_of("t1") == reprojected_strip and ann.tiles_done() == 1
    wait(1m)
    since = checkpoint()
    wait(30m)
    expect count_files_containing(traceable) == 0 and not since.was_logged("reprojections")
  })
}

// Otherwise a crew would be charged for a small tile's work, and have a large one done.
test "a tile doesn't take the turn of a deleted one that had its name" {
  with_server(() => {
    ann = start_survey("ann")
    set_disk_fault(:slow(100ms))
    ann.upload_backlog(10)
    expect ann.upload("again").status() == 201
    tasks.each_index(10, i => { expect ann.upload("later{i}").status() == 201 })
    expect ann.delete_tile("again").status() == 204 and ann.upload("again").status() == 201
    expect ann.tiles_done() < 10
    expect ann.result_of("again") == reprojected_strip and ann.tiles_done() == 21
  })
}

test "whatever fails, a deleted tile stays deleted, and the others get their own results" {
  set_time_limit(5m)
  with_server(() => {
    ann = start_survey("ann")
    expect ann.upload("other").status() == 201 and ann.upload_row("t1", 100.0, [7.0])
    layout = "width=1&height=1&transform=100,1,0,200,0,-1"
    (deleted, sent) = simulate(() => {
      replies = (ann.delete_tile("t1"), ann.upload("t1", layout, [8.0]))
      wait(2s)
      replies
    })

    original = ann.crew.get("{ann.path}/tiles/t1/original")
    if original.status() == 404 {
      expect sent.end is not :status(201)
    } else {
      kept = pixels.decode(original.bytes())
      expect ann.result_of("t1") == kept
      expect kept == [8.0] or (deleted.end is not :status(204) and sent.end is not :status(201))
    }

    expect ann.result_of("other") == reprojected_strip
  })
}

test "other crews don't wait while the files of a busy flight's deleted tiles are freed" {
  set_time_limit(5m)
  with_server(() => {
    (ann, bo) = (start_survey("ann"), start_survey("bo"))
    tasks.each_index(20, lane => {
      for i in lane..1000 by 20 { expect ann.upload("bad{i}").status() == 201 }
    })

    expect becomes_true(5m, () => ann.tiles_done() == 1000)
    set_disk_fault(:slow(100ms))
    _ = tasks.all(() => ann.upload_backlog(30), () => bo.upload_backlog(30))
    tasks.each_index(1000, i => { expect ann.delete_tile("bad{i}").status() == 204 })
    for _ in 0..5 {
      before = bo.tiles_done()
      wait(1s)
      expect bo.tiles_done() > before
    }
  })
}
