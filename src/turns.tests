import ./assignments { fake_mosaic_job, fake_tile_job }
import ./state { fake_tile }

const large = 36_000_000
const small = 400_000

fn Line.add_tiles(edit self, crew: Str, count: Int, work: Work) {
  for i in 0..count { @add(Turn { job: fake_tile_job(crew, "t{i}"), work }) }
}

// Does `count` tiles, one at a time, and returns their crews' names, which are a letter each.
fn Line.run(edit self, count: Int) -> Text {
  var names = ""
  for _ in 0..count {
    turn = @start() else break
    @finish(turn.job.crew())
    names.add(turn.job.crew())
  }

  names
}

test "a tile's work is its result's pixels, a sixteenth of its own, and 65,536 for saving it" {
  tile = fake_tile(size: (8192, 4096), result_size: (300, 20))
  expect work_of_tile(tile) == 6000 + 2_097_152 + 65_536
}

test "a crew gets as much work in small tiles as another does in large ones" {
  var line = Line()
  line.add_tiles("a", 3, 3 * small)
  line.add_tiles("b", 9, small)
  expect line.run(20) == "abbbabbbabbb"
}

test "a crew that's alone leaves room for another to start at once" {
  var line = Line()
  line.add_tiles("a", 2, large)
  expect line.start()?.job == fake_tile_job("a", "t0") and line.start() is none
  line.add_tiles("b", 3, small)
  expect line.run(20) == "bbb"
  line.finish("a")
  expect line.start()?.job == fake_tile_job("a", "t1")
}

test "a crew earns nothing by being idle, and loses nothing by having been alone" {
  var line = Line()
  line.add_tiles("b", 1, small)
  line.add_tiles("a", 103, small)
  _ = line.run(101)
  line.add_tiles("b", 5, small)
  expect line.run(20) == "babababb"
}

test "a crew that sends one large tile at a time gets no more than its share" {
  var line = Line()
  line.add_tiles("b", 200, small)
  for _ in 0..2 {
    line.add_tiles("a", 1, large)
    while line.run(1) == "b" {}
  }

  expect line.run(200).size == 200 - large / small - 1
}

test "a deleted flight's tiles cost their crew nothing" {
  var line = Line()
  line.add_tiles("a", 5, large)
  line.add_tiles("a", 1, small)
  line.add_tiles("b", 5, small)
  for _ in 0..5 {
    line.withdraw((line.start() else panic("there are tiles")).job.crew())
  }

  expect line.run(2) == "ab"
}

test "a crew gets its turn even if new crews keep arriving faster than they're served" {
  work = each(small, large, max_work)
  var line = Line()
  line.add_tiles("a", 2, max_work)
  expect line.run(1) == "a"

  var newcomers = 0
  for round in 0..3000 {
    for i in 0..2 { line.add_tiles("{round}.{i}", 1, work) }
    if line.run(1) == "a" { break }
    newcomers += 1
  }

  expect 1 <= newcomers <= max_let_by / work + 1
}

test "a new crew waits for at most one tile of each other's, however many came just before it" {
  others = each(3, 10, 100)
  var line = Line()
  line.add_tiles("a", 5, max_work)
  expect line.run(1) == "a"
  for i in 0..others { line.add_tiles("{i}", 5, large) }
  line.add_tiles("z", 1, small)
  expect line.run(others + 2).has('z')
}

test "a turn that takes more than it was lined up with counts in full" {
  var line = Line()
  line.add_tiles("a", 2, small)
  line.add_tiles("b", 9, small)
  _ = line.start()
  line.charge("a", 4 * small)
  line.finish("a")
  expect line.run(20) == "bbbbbabbbb"
}

// Two turns run at a time, and each ends after as many ticks as it has work.
test "a mosaic's small turns get their share beside two crews' large tiles" {
  var line = Line(), running = List<(Int, Turn)>(), blocks = 0
  for crew in ["a", "b"] { line.add_tiles(crew, 100, 50) }
  line.add(Turn { job: fake_mosaic_job("m"), work: 2 })
  for tick in 0..3000 {
    for (end, turn) in running {
      if end != tick { continue }
      if turn.job is :mosaic(_) {
        blocks += 1
        line.add(turn)
      }

      line.finish(turn.job.crew())
    }

    running.retain(((end, _)) => end != tick)
    while running.size < 2 and line.start() is some(turn) { running.push((tick + turn.work, turn)) }
  }

  for crew in ["a", "b"] {
    tiles = 100 - (line.crews.get(crew)?.turns.size else 0)
    expect (2 * blocks - 50 * tiles).abs() <= 2 * 50
  }
}

type CrewNumber = Int where 0 <= it < 4
type Count = Int where 1 <= it <= 12

table Kind | work: Work {
  tiny     | 1
  medium   | 3
  large    | 10
}

type Step = upload(CrewNumber, Count, Kind) | start | finish(CrewNumber)

// What a crew would see. `leads` is the most work that it has had beyond each other crew's, over
// any time up to now throughout which that crew had tiles waiting.
data Seen { waiting: Deque<Work> = Deque(), is_running: Bool = false, leads: [Int; 4] = [0; 4] }

fn note_start(edit seen: [Seen], turn: Turn) {
  number = turn.job.crew().to_int() else panic("a crew's name is its number")
  expect not seen[number].is_running and seen[number].waiting.pop_front() == turn.work
  seen[number].is_running = true

  for other in 0..seen.size {
    if other == number { continue }
    seen[other].leads[number] = max(seen[other].leads[number] - turn.work, 0)
    is_waiting = not seen[other].waiting.is_empty()
    seen[number].leads[other] = if is_waiting { seen[number].leads[other] + turn.work } else { 0 }
    expect seen[number].leads[other] <= 2 * Kind.large.work
  }
}

test "no crew gets over two tiles' work ahead of one that waits, and every tile is done" (
  steps: List<Step>,
) {
  var line = Line(), seen = List.filled(4, Seen {})
  for step in steps {
    match step {
      :upload(number, count, kind) => {
        line.add_tiles("{number}", count, kind.work)
        for _ in 0..count { seen[number].waiting.push_back(kind.work) }
      }
      :start => if line.start() is some(turn) { note_start(edit seen, turn) }
      :finish(number) => if replace(edit seen[number].is_running, false) { line.finish("{number}") }
    }
  }

  loop {
    for number, edit crew in seen {
      if replace(edit crew.is_running, false) { line.finish("{number}") }
    }

    note_start(edit seen, line.start() else break)
    if line.start() is some(second) { note_start(edit seen, second) }
  }

  expect seen.all(crew => crew.waiting.is_empty()) and line.crews.is_empty()
}
