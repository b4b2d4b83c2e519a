// Decides what runs and when. It never waits or reads a clock, so a test can drive it directly.
import shared_state { Visitor }
import ./calls { Attempt, Call, ClientId, Run, Ticket }
import ./line { Line }
import ./ranks { Seed }

pub data Settings { seed: Seed = 0 }

pub type Shedder { settings: Settings, line: Line = Line(), next_ticket: Ticket = 0 }

pub fn Shedder.new(settings: Settings) -> Shedder { Shedder { settings } }

pub fn Shedder.visit_tables(edit self, edit visitor: Visitor) { @line.visit_tables(edit visitor) }

pub fn Shedder.submit(edit self, client: ClientId, take call: Call, now: MonotonicTime) {
  rank = ranks.rank_of(@settings.seed, call.journey, call.importance)
  @line.add(Attempt { ticket: @next_ticket, client, call, rank, arrived: now })
  @next_ticket += 1
}

// Picks the call for a worker that's free.
pub fn Shedder.start_next(edit self, now: MonotonicTime) -> Run? {
  Run { attempt: try @line.remove_next(), started: now }
}

// Drops the waiting calls of a client that has disconnected.
pub fn Shedder.withdraw(edit self, client: ClientId) {
  _ = @line.remove_where(attempt => attempt.client == client)
}
