import tasks
import server/scenarios {
  becomes_true, checkpoint, kill, main_host, Reply, set_disk_fault, start, wait,
}
import ./helpers { post_flight, start_survey, Survey, with_server }

with scenarios

fn set_free_bytes(count: Int) {
  main_host().edit_disk(disk => { disk.free_bytes = count })
}

// Uploads one pixel, whose result is `side` pixels square.
fn upload_square(survey: Survey, name: Str, side: Int) -> Reply {
  survey.upload(name, "width=1&height=1&transform=100,{side},0,200,0,-{side}", [7.5])
}

// The disk is a sixteenth of 1.25 GiB, and each result is just under 32 MiB.
test "a tile is refused if the disk can't hold its result too, until there's room" {
  set_time_limit(5m)
  with_server(() => {
    (ann, bo, cy) = (start_survey("ann"), start_survey("bo"), start_survey("cy"))
    set_free_bytes(80 << 20)
    set_disk_fault(:slow(100ms))
    expect upload_square(ann, "t1", 2895).status() == 201
    second = upload_square(bo, "t1", 2895).status()
    expect upload_square(cy, "t1", 2895).status() == 507

    kill()
    start([])
    expect upload_square(cy, "t1", 2895).status() == 507
    expect cy.crew.get(cy.path).int_at("tiles") == 0
    expect becomes_true(5m, () => ann.tiles_done() == 1)
    expect second == 507 or becomes_true(5m, () => bo.tiles_done() == 1)

    for survey in [ann, bo] { expect survey.crew.delete(survey.path).status() == 204 }
    wait(1m)
    expect upload_square(cy, "t1", 2895).status() == 201
  })
}
