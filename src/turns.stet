// Decides whose tile or mosaic is worked on next, so that crews get equal shares of the work.
//
// A crew that starts a tile has a debt of that tile's work, and the waiting crew with the least
// debt goes next. When it does, what it owed is taken off every debt, since the others have all
// waited that long. No debt goes below zero, so a crew can't save up a share by being idle.
//
// A mosaic takes a turn for each of its blocks, and each of those is treated as a tile is.
//
// The worker shares a Line, so a panic in one of its methods would end the server.
must only panic explicitly

import ./assignments { Job }
import ./cells { CellPixels }
import ./grid { max_window_pixels }
import ./raster { max_pixels }
import ./state { Tile }

// Work is counted in pixels of a result. As measured, loading 16 of a tile's own pixels takes about
// as long as making one of those, and saving a result, however small, as making tens of thousands.
pub const loaded_per_work = 16
const work_to_save = 1 << 16
const max_work = max_window_pixels + max_pixels / loaded_per_work + work_to_save

pub type Work = Int where 0 <= it <= max_work

pub fn work_of_tile(tile: Tile) -> Work {
  // Each start calls this for every waiting tile, so a panic would keep all crews waiting.
  claim never panics

  // No larger tile is accepted, but a Layout is saved, so its type can't be narrowed to say so.
  loaded = min(tile.layout.width * tile.layout.height, max_pixels)
  tile.window.width * tile.window.height + loaded / loaded_per_work + work_to_save
}

// A mosaic's turn is lined up as if its cell were a tile's result, and charged for any more later.
pub fn least_work_of_cell(cell_pixels: CellPixels) -> Work { cell_pixels + work_to_save }

// A tile or a mosaic in the line. `failures` counts the tries at it that have failed.
pub data Turn { job: Job, work: Work, failures: Int = 0 }

// That's about a minute's work.
const max_let_by = 8 * max_work

// `arrival` settles a tie between debts. `let_by` is the work that newcomers have brought ahead of
// this crew since its last turn. `has_more` says that its running turn will line up another.
data Crew {
  arrival: Int,
  turns: Deque<Turn> = Deque(),
  debt: Work = 0,
  let_by: Size = 0,
  is_running: Bool = false,
  has_more: Bool = false,
} where let_by <= max_let_by

pub type Line { crews: Map<Text, Crew> = Map(), arrivals: Int = 0 }
  claim every name, crew in @crews {
    every turn in crew.turns.items() { turn.job.crew() == name }
  }

pub fn Line.new() -> Line {
  claim every name: Text {
    result.waiting(name).is_empty() and not result.is_running(name)
  }

  Line {}
}

pub fn Line.add(edit self, take turn: Turn) {
  claim never panics
  claim every name: Text {
    @waiting(name) == (old self).waiting(name) + if name == turn.job.crew() { [turn] } else { [] }
  }

  claim every name: Text { @is_running(name) == (old self).is_running(name) }

  if not @crews.has(turn.job.crew()) { @admit(turn.job.crew(), turn.work) }
  edit crew = @crews.get(turn.job.crew()) else panic("it has been admitted")
  crew.turns.push_back(turn)
}

// A newcomer has no debt, and so goes ahead of the crews that do. An endless stream of newcomers
// would keep those waiting forever, so a crew that has let enough by counts as a newcomer itself.
fn Line.admit(edit self, name: Str, work: Work) {
  proved require not @crews.has(name)
  claim @crews.has(name)
  claim every other: Text {
    @waiting(other) == (old self).waiting(other)
      and @is_running(other) == (old self).is_running(other)
  }

  @arrivals +%= 1  // It only settles ties, so it may wrap.
  for _, edit crew in @crews {
    if crew.debt == 0 or not crew.is_waiting() { continue }
    if crew.let_by + work <= max_let_by {
      crew.let_by += work
    } else {
      crew.debt = 0
      crew.arrival = @arrivals
    }
  }

  @crews[name] = Crew { arrival: @arrivals }
}

// Starts the next turn, which `finish` or `withdraw` has to end. A crew has one at a time, so one
// that's alone leaves room for another to start at once. While the crew with the least debt has one
// running, nobody starts, or they would get ahead of it by a large tile for each of its small ones.
pub fn Line.start(edit self) -> Turn? {
  claim never panics

  // A tile leaves the line only as the result, and it's the first of its crew's.
  claim every name: Text {
    if result is some(turn) and name == turn.job.crew() {
      (old self).waiting(name) == [turn] + @waiting(name)
        and not (old self).is_running(name)
        and @is_running(name)
    } else {
      (old self).waiting(name) == @waiting(name)
        and @is_running(name) == (old self).is_running(name)
    }
  }

  // The line never stands still with a tile waiting and none running.
  claim if result is none and (every name: Text { not @is_running(name) }) {
    every name: Text { @waiting(name).is_empty() }
  }

  (name, waited) = try @next_crew()
  for _, edit crew in @crews { crew.debt = max(crew.debt - waited, 0) }

  edit next = @crews.get(name) else panic("it was just found")
  turn = next.turns.pop_front() else panic("it has a tile waiting")
  next.debt = turn.work
  next.let_by = 0
  next.is_running = true
  next.has_more = turn.job is :mosaic(_)
  @crews.retain((_, crew) => crew.is_busy() or crew.debt > 0)
  turn
}

// Returns the name and debt of the crew that may start a tile now.
fn Line.next_crew(self) -> (Text, Work)? {
  claim if result is some((name, debt)) {
    @crews.get(name) is some(crew)
      and not crew.turns.is_empty()
      and not crew.is_running
      and crew.debt == debt
  } else {
    (every _, crew in @crews { crew.turns.is_empty() }) or any _, crew in @crews { crew.is_running }
  }

  waiting = @crews.filter_map((name, crew) => {
    if crew.is_waiting() { (crew.debt, crew.is_running, crew.arrival, name[..]) } else { none }
  })

  (debt, is_running, _, name) = try waiting.min()
  if is_running { none } else { (name, debt) }
}

// Adds to the debt of a crew whose running turn has taken more work than it was lined up with.
pub fn Line.charge(edit self, name: Str, work: Size) {
  claim never panics
  claim every other: Text {
    @waiting(other) == (old self).waiting(other)
      and @is_running(other) == (old self).is_running(other)
  }

  if edit @crews.get(name) is some(crew) { crew.debt = min(crew.debt + work, max_work) }
}

pub fn Line.finish(edit self, name: Str) {
  claim never panics
  claim every other: Text {
    @waiting(other) == (old self).waiting(other)
      and @is_running(other) == (other != name and (old self).is_running(other))
  }

  if edit @crews.get(name) is some(crew) { crew.is_running = false }
  if not @crews.any((_, crew) => crew.is_busy()) { @crews.clear() }
}

// Ends a turn that had nothing to do, as for a deleted tile, and so costs its crew nothing.
pub fn Line.withdraw(edit self, name: Str) {
  claim never panics
  claim every other: Text {
    @waiting(other) == (old self).waiting(other)
      and @is_running(other) == (other != name and (old self).is_running(other))
  }

  if edit @crews.get(name) is some(crew) { crew.debt = 0 }
  @finish(name)
}

// A crew keeps its place between a mosaic's blocks, or others' large tiles would take its share.
fn Crew.is_waiting(self) -> Bool { not @turns.is_empty() or (@is_running and @has_more) }

fn Crew.is_busy(self) -> Bool { @is_running or not @turns.is_empty() }

// The terms that the claims use.

// A crew's tiles in the line, in order.
spec fn Line.waiting(self, name: Str) -> [Turn] {
  if @crews.get(name) is some(crew) { crew.turns.items() } else { [] }
}

spec fn Line.is_running(self, name: Str) -> Bool {
  @crews.get(name) is some(crew) and crew.is_running
}
