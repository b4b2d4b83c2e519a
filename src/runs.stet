// The calls that are running, and the workers that slow ones hold.
import shared_state { Table, Visitor }
import ./calls { Importance, Name, Run, Ticket }
import ./costs { Costs }

type Running { importance: Importance, kind: Name, is_of_slow_kind: Bool, started: MonotonicTime }

pub type Runs { slow_after: Duration, running: Table<Ticket, Running> = Table() }

pub fn Runs.new(slow_after: Duration) -> Runs { Runs { slow_after } }

pub fn Runs.visit_tables(edit self, edit visitor: Visitor) { @running.visit(edit visitor) }

pub fn Runs.start(edit self, run: Run, costs: Costs) {
  call = run.attempt.call
  @running.put(run.attempt.ticket, Running {
    importance: call.importance,
    kind: call.kind,
    is_of_slow_kind: costs.slow_cost(call.kind) is not none,
    started: run.started,
  })
}

pub fn Runs.end(edit self, ticket: Ticket) { @running.remove(ticket) }

fn Runs.holds_worker(self, run: Running, now: MonotonicTime) -> Bool {
  now - run.started >= @slow_after
}

// How many workers are held by a slow run.
pub fn Runs.held(self, now: MonotonicTime) -> Size {
  @running.count((_, run) => @holds_worker(run, now))
}

// How many of those hold a run that's no more important than this, and is due to end within
// `patience`. Runs vary a little, so one is only given up on once it's `slow_after` overdue.
pub fn Runs.lent(
  self,
  importance: Importance,
  patience: Duration,
  costs: Costs,
  now: MonotonicTime,
) -> Size {
  @running.count((_, run) => {
    if not @holds_worker(run, now) or run.importance.is_above(importance) { return false }
    due = run.started + (costs.slow_cost(run.kind) else return false)
    now - @slow_after < due <= now + patience
  })
}

// How many workers the calls that are more important than this can't count on: those that are held,
// and those that are about to be. The start of one of their own runs is part of their demand.
pub fn Runs.taken(self, importance: Importance, now: MonotonicTime) -> Size {
  @running.count((_, run) => {
    @holds_worker(run, now) or (run.is_of_slow_kind and not run.importance.is_above(importance))
  })
}
