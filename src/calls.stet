// What a client asks the server to run.
import ./gate { Threshold }
import ./ranks { Rank }

pub type ClientId = distinct Int

// A call's id, a journey or a kind of work. It's safe to put in a reply as it is.
pub type Name = Text where 1 <= it.size <= 64, it.bytes.all(byte => name_bytes.has(byte))

const name_bytes =
  ascii_set_where(byte => byte is 'a'..='z' | 'A'..='Z' | '0'..='9' | '-' | '_' | '.' | ':' | '/')

// The most important comes first.
pub type Importance = critical | high | normal | low

// Whether this is the more important of the two.
pub fn Importance.is_above(self, other: Importance) -> Bool { Int(self) < Int(other) }

pub data Call {
  id: Name,
  journey: Name,
  importance: Importance,
  time_allowed: Duration,  // from the call's arrival to its deadline
  kind: Name,

  // How long the simulated work holds a worker. Only the worker may look at it, since a real
  // service doesn't know what a call costs until it has run.
  cost: Duration,
}

// Tickets count up, so no two attempts have the same one, even if one is a retry of the other.
pub type Ticket = Int

// One arrival of a call.
pub data Attempt {
  ticket: Ticket,
  client: ClientId,
  call: Call,
  rank: Rank,
  arrived: MonotonicTime,
}

pub fn Attempt.deadline(self) -> MonotonicTime { @arrived + @call.time_allowed }

pub type Reason =
  | shed(threshold: Threshold)  // Its rank wasn't below the threshold.
  | deadline                    // It expired, or had less time left than its kind typically takes.
  | shutdown                    // The server is stopping.
  | withdrawn                   // Its client disconnected.
  | abandoned                   // Its journey was abandoned.

// An attempt that never ran, and never will.
pub data Refusal { attempt: Attempt, reason: Reason }

pub spec fn times_refused(refusals: [Refusal], ticket: Ticket) -> Int {
  refusals.count(refusal => refusal.attempt.ticket == ticket)
}

// An attempt that has been given to a worker.
pub data Run { attempt: Attempt, started: MonotonicTime }

pub fn Run.is_late(self, ended: MonotonicTime) -> Bool { ended > @attempt.deadline() }
