// Keeps the tiles that have failed out of the line, until it's time to try each of them again.
import backoff
import ./turns { Turn }

data Retry { due: MonotonicTime, turn: Turn }

fn is_sooner(a: Retry, b: Retry) -> Bool { a.due < b.due }

pub type Retries { waiting: Heap<Retry> = Heap() }

pub fn Retries.new() -> Retries { Retries {} }

// A tile's wait doubles from a second to ten minutes.
pub fn Retries.add(edit self, take turn: Turn, now: MonotonicTime) {
  failures = turn.failures + 1
  due = now + backoff.delay_after(failures, 1s, 10m)
  @waiting.push(Retry { due, turn: Turn { ..turn, failures } }, is_sooner)
}

pub fn Retries.time_to_next(self, now: MonotonicTime) -> Duration {
  next = @waiting.peek() else return forever
  max(next.due - now, 0s)
}

pub fn Retries.take_due(edit self, now: MonotonicTime) -> Turn? {
  if @time_to_next(now) > 0s { return none }
  @waiting.pop(is_sooner)?.turn
}
