// Keeps the turns that have failed out of the line, until it's time to try each of them again.
//
// The worker shares these, so a panic in one of the methods would end the server.
import backoff
import ./assignments { Job }
import ./turns { Turn }

data Retry { due: MonotonicTime, turn: Turn }

fn is_sooner(a: Retry, b: Retry) -> Bool { a.due < b.due }

pub type Retries { waiting: Heap<Retry> = Heap() }
  claim is_heap(@waiting.items(), is_sooner)

pub fn Retries.new() -> Retries { Retries {} }

// A turn's wait doubles from a second to ten minutes.
pub fn Retries.add(edit self, take turn: Turn, now: MonotonicTime) {
  claim never panics
  claim every job: Job {
    @count_of(job) == (old self).count_of(job) + if job == turn.job { 1 } else { 0 }
  }

  failures = turn.failures.saturating_add(1)  // By then, the wait has long stopped growing.
  due = now + backoff.delay_after(failures, 1s, 10m)
  @waiting.push(Retry { due, turn: Turn { ..turn, failures } }, is_sooner)
}

pub fn Retries.time_to_next(self, now: MonotonicTime) -> Duration {
  claim never panics
  claim every retry in @waiting.items() { result <= max(retry.due - now, 0s) }

  next = @waiting.peek() else return forever
  max(next.due - now, 0s)
}

pub fn Retries.take_due(edit self, now: MonotonicTime) -> Turn? {
  claim never panics
  claim every job: Job {
    @count_of(job) == (old self).count_of(job) - if result?.job == job { 1 } else { 0 }
  }

  claim if result is none {
    every retry in @waiting.items() { retry.due > now }
  }

  if @time_to_next(now) > 0s { return none }
  @waiting.pop(is_sooner)?.turn
}

spec fn Retries.count_of(self, job: Job) -> Int {
  @waiting.items().count(retry => retry.turn.job == job)
}
