// Adds up the work that's done for each journey, and books it as useful or wasted when it ends.
import shared_state { KeyQueue, Table, Visitor }
import ./calls { Name }

pub type Ending = finished | abandoned

// Why a journey couldn't be ended.
pub type NotEnded = unknown | busy

pub data Totals {
  finished: Int = 0,
  broken: Int = 0,       // journeys that were abandoned after some of their calls had run
  turned_away: Int = 0,  // journeys that were abandoned with nothing run
  useful_work: Duration = 0s,
  wasted_work: Duration = 0s,
  open_work: Duration = 0s,  // done for journeys that haven't ended yet
}

type Journey {
  work: Duration = 0s,
  has_run: Bool = false,
  unanswered: Size = 0,
  last_answered: MonotonicTime,
}

pub type Journeys {
  timeout: Duration,
  max_quiet: Size,
  open: Table<Name, Journey> = Table(),
  quiet: KeyQueue<Name> = KeyQueue(),  // those with no unanswered call, the longest quiet first
  pub readonly totals: Totals = Totals {},
}

// A journey is abandoned once it has been quiet for `timeout`, or for longer than `max_quiet`
// others.
pub fn Journeys.new(timeout: Duration, max_quiet: Size = 1_000_000) -> Journeys {
  Journeys { timeout, max_quiet }
}

pub fn Journeys.visit_tables(edit self, edit visitor: Visitor) {
  @open.visit(edit visitor)
  @quiet.visit(edit visitor)
}

pub fn Journeys.open_count(self) -> Size { @open.size() }

pub fn Journeys.call_arrived(edit self, name: Name, now: MonotonicTime) {
  @open.get_or_insert(name, Journey { last_answered: now }).unanswered += 1
  @quiet.remove(name)
}

// `work` is none for a call that was refused.
pub fn Journeys.call_answered(edit self, name: Name, work: Duration?, now: MonotonicTime) {
  edit journey = @open.at_to_edit(name)
  if work is some(took) {
    journey.has_run = true
    journey.work += took
    @totals.open_work += took
  }

  journey.last_answered = now
  journey.unanswered -= 1
  if journey.unanswered == 0 { @quiet.push_back(name) }
  if @quiet.size() > @max_quiet and @quiet.first() is some(quietest) {
    _ = @book(quietest, :abandoned)
  }
}

// Returns the work that was done for the journey.
pub fn Journeys.end(edit self, name: Name, ending: Ending) -> Duration fails NotEnded {
  journey = @open.get(name) else fail NotEnded.unknown
  if journey.unanswered > 0 { fail NotEnded.busy }
  @book(name, ending)
}

pub fn Journeys.abandon_timed_out(edit self, now: MonotonicTime) {
  while @quiet.first() is some(name) and now - @open.at(name).last_answered >= @timeout {
    _ = @book(name, :abandoned)
  }
}

fn Journeys.book(edit self, name: Name, ending: Ending) -> Duration {
  journey = copy @open.at(name)
  @open.remove(name)
  @quiet.remove(name)
  @totals.open_work -= journey.work
  match ending {
    :finished => {
      @totals.finished += 1
      @totals.useful_work += journey.work
    }
    :abandoned => {
      if journey.has_run { @totals.broken += 1 } else { @totals.turned_away += 1 }
      @totals.wasted_work += journey.work
    }
  }

  journey.work
}
