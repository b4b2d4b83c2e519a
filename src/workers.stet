// The server's capacity: a fixed number of workers, each of which runs one call at a time. A timer
// runs beside them.
import shared_state
import tasks
import server/listener
import ./calls { Run }
import ./shedder
import ./state { Shared }

// Runs until it's canceled.
pub fn run_all(count: Int) { _ = tasks.all(() => run_pool(count), keep_time) }

fn keep_time() {
  // A tick refuses calls for their deadlines, so it has to go by the real time.
  claim before state.State.tick(_, _, now) { last Clock.monotonic returned now }

  while tasks.sleep(shedder.tick_interval) is :woke {
    if listener.is_draining() {
      shared_state.change(Shared, (shared, tx) => shared.shut_down(edit tx, Clock.monotonic()))
    }

    shared_state.change(Shared, (shared, tx) => shared.tick(edit tx, Clock.monotonic()))
  }
}

fn run_pool(count: Int) {
  tasks.workers(
    max_tasks: count,
    () => state.call_may_start.wait_for_item(start_next),
    run => work(run),
  )
}

fn start_next() -> Run? {
  // Deadlines are judged by the time as it is, and not as it was when the worker began to wait.
  claim before state.State.start_next(_, _, now) { last Clock.monotonic returned now }
  claim if succeeds { last state.State.start_next returned result }

  shared_state.change(Shared, (shared, tx) => shared.start_next(edit tx, Clock.monotonic()))
}

fn work(run: Run) {
  // A worker spends the call's cost once, and then reports that same call with the time.
  claim Timer.sleep.calls.size == 1
  claim after Timer.sleep(_) returned :woke { state.State.complete called }
  claim before state.State.complete(_, _, ended, now) {
    ended == run
      and Timer.sleep(run.attempt.call.cost) returned :woke
      and last Clock.monotonic returned now
  }

  // The sleep is only cut short once every connection has ended, so nobody is left to tell.
  if Timer.sleep(run.attempt.call.cost) is not :woke { return }
  shared_state.change(Shared, (shared, tx) => shared.complete(edit tx, run, Clock.monotonic()))
}
