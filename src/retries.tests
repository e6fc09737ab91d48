import ./assignments { fake_tile_job }

fn turn_for(name: Str, failures: Int = 0) -> Turn {
  Turn { job: fake_tile_job("ann", name), work: 1, failures }
}

test "a tile's wait doubles from a second to ten minutes" {
  var retries = Retries(), turn = turn_for("t1"), now = Clock.monotonic()
  for seconds in [1, 2, 4, 8, 16, 32, 64, 128, 256, 512, 600, 600] {
    retries.add(turn, now)
    expect retries.time_to_next(now) == 1s * seconds
    now += 1s * seconds
    expect retries.take_due(now - 1ms) is none
    turn = retries.take_due(now) else panic("it's due")
  }

  expect retries.time_to_next(now) == forever
}

test "a tile that keeps failing doesn't delay another's retry" {
  var retries = Retries()
  now = Clock.monotonic()
  retries.add(turn_for("hopeless", failures: 1_000_000), now)
  retries.add(turn_for("unlucky"), now)
  expect retries.take_due(now + 1s)?.job == fake_tile_job("ann", "unlucky")
  expect retries.take_due(now + 1s) is none and retries.time_to_next(now) == 10m
}
