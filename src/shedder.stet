// Decides what runs and when. It never waits or reads a clock, so a test can drive it directly.
import shared_state { Queue, Visitor }
import ./calls { Attempt, Call, ClientId, Run }

pub type Shedder { waiting: Queue<Attempt> = Queue(), next_ticket: Int = 0 }

pub fn Shedder.new() -> Shedder { Shedder {} }

pub fn Shedder.visit_tables(edit self, edit visitor: Visitor) { @waiting.visit(edit visitor) }

pub fn Shedder.submit(edit self, client: ClientId, take call: Call, now: MonotonicTime) {
  @waiting.push_back(Attempt { ticket: @next_ticket, client, call, arrived: now })
  @next_ticket += 1
}

// Picks the call for a worker that's free.
pub fn Shedder.start_next(edit self, now: MonotonicTime) -> Run? {
  Run { attempt: try @waiting.pop_front(), started: now }
}
