// Decides what runs and when. It never waits or reads a clock, so a test can drive it directly.
import shared_state { Visitor }
import ./calls { Attempt, Call, ClientId, Refusal, Run, Ticket }
import ./costs { Costs }
import ./line { Line }
import ./ranks { Seed }

pub const tick_interval = 10ms

pub data Settings { seed: Seed = 0 }

pub type Shedder {
  settings: Settings,
  line: Line = Line(),
  pub readonly costs: Costs = Costs(),
  next_ticket: Ticket = 0,
}

pub fn Shedder.new(settings: Settings) -> Shedder { Shedder { settings } }

pub fn Shedder.visit_tables(edit self, edit visitor: Visitor) {
  @line.visit_tables(edit visitor)
  @costs.visit_tables(edit visitor)
}

// Takes in a call, and returns the calls that are refused as a result.
pub fn Shedder.submit(
  edit self,
  client: ClientId,
  take call: Call,
  now: MonotonicTime,
) -> List<Refusal> {
  rank = ranks.rank_of(@settings.seed, call.journey, call.importance)
  attempt = Attempt { ticket: @next_ticket, client, call, rank, arrived: now }
  @next_ticket += 1
  if not has_time(attempt, @costs, now) { return [Refusal { attempt, reason: :deadline }] }
  @line.add(attempt)
  []
}

// Whether the call would typically meet its deadline, if it started now.
fn has_time(attempt: Attempt, costs: Costs, now: MonotonicTime) -> Bool {
  time_left = attempt.deadline() - now
  if time_left <= 0s { return false }
  typical = costs.trusted(attempt.call.kind, now) else return true
  typical <= time_left
}

// Picks the call for a worker that's free. It also returns the calls that it had to pass over.
pub fn Shedder.start_next(edit self, now: MonotonicTime) -> (Run?, List<Refusal>) {
  var refusals = List<Refusal>()
  while @line.remove_next() is some(attempt) {
    if has_time(attempt, @costs, now) { return (Run { attempt, started: now }, refusals) }
    refusals.push(Refusal { attempt, reason: :deadline })
  }

  (none, refusals)
}

// Records that a worker has run a call to its end.
pub fn Shedder.complete(edit self, run: Run, now: MonotonicTime) {
  @costs.learn(run.attempt.call.kind, now - run.started, now)
}

// Call this every `tick_interval`, so that a refusal doesn't have to wait for a free worker.
pub fn Shedder.tick(edit self, now: MonotonicTime) -> List<Refusal> {
  out_of_time = @line.remove_where(attempt => not has_time(attempt, @costs, now))
  out_of_time.map(attempt => Refusal { attempt, reason: :deadline })
}

// Drops the waiting calls of a client that has disconnected.
pub fn Shedder.withdraw(edit self, client: ClientId) {
  _ = @line.remove_where(attempt => attempt.client == client)
}
