// The server's capacity: a fixed number of workers, each of which runs one call at a time.
import shared_state
import tasks
import ./calls { Run }
import ./state { Shared }

// Runs until it's canceled.
pub fn run_all(count: Int) {
  tasks.workers(
    max_tasks: count,
    () => state.call_admitted.wait_for_item(start_next),
    run => work(run),
  )
}

fn start_next() -> Run? {
  shared_state.change(Shared, (shared, _) => shared.start_next(Clock.monotonic()))
}

fn work(run: Run) {
  // The sleep is only cut short once every connection has ended, so nobody is left to tell.
  if Timer.sleep(run.attempt.call.cost) is not :woke { return }
  shared_state.change(Shared, (shared, tx) => shared.complete(edit tx, run, Clock.monotonic()))
}
