// Keeps long computations off the worker's core. That serves requests too, and there each read of
// an upload would wait for one to end.
import cores
import error
import tasks

pub fn compute<R: Copy + Owned>(work: pure fn() -> R fails error.Error allowing tasks.Pauses) -> R {
  cores.compute(work) else fail error.unavailable("the work was interrupted")
}
