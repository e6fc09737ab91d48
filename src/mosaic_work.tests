import tasks
import server/scenarios {
  becomes_true, checkpoint, count_files_containing, day, kill, set_disk_fault, wait,
}

import ./helpers { reprojected_strip, start_survey, Survey, traceable, with_server }
import ./pixels

with scenarios

// Each of its two cells has part of the strip.
const two_cells = `,"window":[-1048574,0,1048579,1]`

fn expect_strip(survey: Survey, id: Str) -> List<u8> {
  path = "/mosaics/{id}/geotiff"
  expect becomes_true(15m, () => survey.crew.get(path).status() == 200)
  file = survey.crew.get(path).bytes()
  expect pixels.decode(file.last_items(24)) == [none, 10.0, 15.0, 20.0, 40.0, none]
  file
}

// Each run has a different fault: a crash, a power loss, a full disk or a failed sync.
test "whatever fails, an accepted mosaic is finished" {
  set_time_limit(5m)
  with_server(() => {
    ann = start_survey("ann")
    expect ann.upload("t1").status() == 201
    _ = ann.result_of("t1")
    reply = simulate(() => {
      sent = ann.post_mosaic(two_cells)
      wait(2s)  // so that faults reach its turns too
      sent
    })

    // One whose reply was lost may have been accepted too.
    listed = ann.crew.get("/mosaics")
    expect reply.end is not :status(201) or listed.text_at("mosaics.0.id") == reply.text_at("id")
    for i in 0..listed.int_at("mosaics.size") {
      _ = expect_strip(ann, listed.text_at("mosaics.{i}.id"))
    }
  })
}

// This is so much shorter that it gets many more of the faults.
test "whatever fails, an accepted mosaic of one small cell is finished" {
  set_time_limit(5m)
  with_server(() => {
    ann = start_survey("ann")
    expect ann.upload("t1").status() == 201
    _ = ann.result_of("t1")
    reply = simulate(() => {
      sent = ann.post_mosaic()
      wait(2s)
      sent
    })

    accepted = if reply.end is :status(201) { reply } else { ann.post_mosaic() }
    expect ann.pixels_of(accepted) == reprojected_strip
  })
}

test "a mosaic is finished after a kill, and stays the same when its flight is deleted" {
  delay = each(0ms, 500ms, 1s)
  with_server(() => {
    ann = start_survey("ann")
    set_disk_fault(:slow(200ms))
    expect ann.upload("t1").status() == 201
    id = ann.post_mosaic(two_cells).text_at("id")
    wait(delay)
    expect ann.crew.get("/mosaics/{id}/geotiff").status() == 409
    expect ann.crew.delete(ann.path).status() == 409
    kill()
    scenarios.start([])

    file = expect_strip(ann, id)
    expect ann.crew.delete(ann.path).status() == 204
    wait(1m)
    expect expect_strip(ann, id) == file
  })
}

test "a mosaic outlasts a disk that's full for a day" {
  with_server(() => {
    ann = start_survey("ann")
    set_disk_fault(:slow(1s))
    expect ann.upload("t1").status() == 201
    reply = ann.post_mosaic()
    set_disk_fault(:full)
    since = checkpoint()
    wait(day)
    expect since.was_logged("mosaics: mosaic {reply.text_at("id")} will be tried again")

    set_disk_fault(:ok)
    _ = expect_strip(ann, ann.post_mosaic(two_cells).text_at("id"))
    expect ann.pixels_of(reply) == reprojected_strip
  })
}

test "a mosaic that's asked for as its flight is deleted is either finished or refused" {
  set_time_limit(5m)
  with_server(() => {
    ann = start_survey("ann")
    expect ann.upload("t1").status() == 201
    (asked, deleted) = simulate(
      only: [],
      () => tasks.all(() => ann.post_mosaic(), () => ann.crew.delete(ann.path).status()),
    )

    if asked.status() == 201 {
      expect deleted is 204 | 409 and ann.pixels_of(asked) == reprojected_strip
    } else {
      expect asked.status() == 404 and deleted == 204
    }
  })
}

test "a mosaic that's deleted at any point, and then its flight, leaves nothing behind" {
  delay = each(0ms, 300ms, 600ms, 900ms, 5s)
  with_server(() => {
    ann = start_survey("ann")
    expect ann.upload_traceable("t1").status() == 201
    _ = ann.result_of("t1")
    set_disk_fault(:slow(100ms))
    since = checkpoint()
    id = ann.post_mosaic(`,"window":[0,0,1048577,1]`).text_at("id")
    wait(delay)
    for path in ["/mosaics/{id}", ann.path] { expect ann.crew.delete(path).status() == 204 }

    wait(30m)
    expect count_files_containing(traceable) == 0 and not since.was_logged("will be tried again")
  })
}

test "a cell whose tiles are too many to load together is made over several turns" {
  set_time_limit(120s)
  is_restarted = each(false, true)
  with_server(() => {
    ann = start_survey("ann")

    // Each is a ramp that shrinks to 256 by 64, and is 7 more than the last.
    for i in 0..3 {
      layout = "width=1024&height=3072&transform=100,0.25,0,200,0,{-1.0 / 48.0}"
      values = List.filled_by(1024 * 3072, at => F32(7 * i + at % 1024 + at / 1024))
      expect ann.upload("t{i}", layout, values).status() == 201
    }

    expect becomes_true(1m, () => ann.tiles_done() == 3)
    set_disk_fault(:slow(100ms))
    reply = ann.post_mosaic()
    if is_restarted {
      wait(1s)
      kill()
      scenarios.start([])
    }

    expect ann.pixels_of(reply)
      == List.filled_by(256 * 64, at => some(F32(7 + 4 * (at % 256) + 48 * (at / 256) + 25)))
  })
}

test "a small flight doesn't wait for other crews' large mosaics, however many they have" {
  set_time_limit(5m)
  with_server(() => {
    (busy, late) = (["ann", "bo"].map(name => start_survey(name)), start_survey("cy"))
    set_disk_fault(:slow(100ms))
    for survey in busy {
      expect survey.upload("t1").status() == 201
      tasks.each_index(3, _ => {
        expect survey.post_mosaic(`,"window":[0,0,2048,2048]`).status() == 201
      })
    }

    late.upload_backlog(12)
    expect becomes_true(5m, () => late.tiles_done() == 12)
    for survey in busy { expect not survey.crew.get("/mosaics").contains("done") }
    expect becomes_true(
      5m,
      () => busy.all(survey => not survey.crew.get("/mosaics").contains("waiting")),
    )
  })
}

// A cell is about as much work as one of the tiles.
test "a mosaic gets about the same share as other crews' tiles" {
  set_time_limit(5m)
  with_server(() => {
    (busy, cy) = (["ann", "bo"].map(name => start_survey(name)), start_survey("cy"))
    expect cy.upload("t1").status() == 201
    set_disk_fault(:slow(100ms))
    tasks.each_index(40, i => {
      expect busy[i % 2].upload_square("t{i}", 1024).status() == 201
    })

    reply = cy.post_mosaic(`,"window":[0,0,4096,2048]`)
    before = busy.map(survey => survey.tiles_done())
    _ = cy.wait_for(reply)
    for i, survey in busy { expect 6 <= survey.tiles_done() - before[i] <= 10 }
  })
}
