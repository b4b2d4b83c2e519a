// Records what becomes of each call, in the counts and sums that a report shows.
import shared_state { Visitor }
import ./calls { Attempt, Call, Name, Reason, Refusal, Run, Ticket, times_refused }
import ./journeys { Ending, Journeys, NotEnded }
import ./plans { Plan }

// What has become of the calls that have left the line, or never joined it.
pub data Tally {
  running: Int = 0,
  done: Int = 0,
  late: Int = 0,
  shed: Int = 0,
  deadline: Int = 0,
  shutdown: Int = 0,
  withdrawn: Int = 0,
}

pub spec fn Tally.total(self) -> Int {
  @running + @done + @late + @shed + @deadline + @shutdown + @withdrawn
}

// This is `earlier` with each refusal counted under its reason, and `started` more calls running.
pub spec fn Tally.has_counted(self, refusals: [Refusal], started: Int, earlier: Tally) -> Bool {
  @running == earlier.running + started
    and @done == earlier.done
    and @late == earlier.late
    and @shed == earlier.shed + refusals.count(refusal => refusal.reason is :shed(_))
    and @deadline == earlier.deadline + refusals.count(refusal => refusal.reason is :deadline)
    and @shutdown == earlier.shutdown + refusals.count(refusal => refusal.reason is :shutdown)
    and @withdrawn
      == earlier.withdrawn + refusals.count(refusal => refusal.reason is :withdrawn | :abandoned)
}

// This is `earlier` with one running call counted as late, or else as done.
pub spec fn Tally.has_ended_run(self, is_late: Bool, earlier: Tally) -> Bool {
  @running == earlier.running - 1
    and @late == earlier.late + (if is_late { 1 } else { 0 })
    and @done == earlier.done + (if is_late { 0 } else { 1 })
    and self == Tally { ..earlier, running: @running, late: @late, done: @done }
}

pub type Ledger { pub readonly tally: Tally = Tally {}, pub readonly journeys: Journeys }
  // Work is only added by a run that has ended, and only made useful by a client's word.
  claim every pub method except [complete] {
    @journeys.totals.all_work() == (old @journeys).totals.all_work()
  }

  claim every pub method except [end_journey] {
    @journeys.totals.useful_work == old @journeys.totals.useful_work
  }

  claim every pub method except [begin, complete] {
    @journeys.keeps_plans(old @journeys, changed: none)
  }

  claim every pub method except [begin, arrive] { @journeys.has_opened_none(old @journeys) }
  claim every pub method except [begin, arrive] { @journeys.keeps_first_tickets(old @journeys, 0) }

pub fn Ledger.new(journey_timeout: Duration) -> Ledger {
  Ledger { journeys: Journeys(journey_timeout) }
}

pub fn Ledger.visit_tables(edit self, edit visitor: Visitor) {
  @journeys.visit_tables(edit visitor)
}

pub fn Ledger.begin(
  edit self,
  journey: Name,
  take plan: Plan,
  next_ticket: Ticket,
  now: MonotonicTime,
) {
  @journeys.begin(journey, plan, next_ticket, now)
}

pub fn Ledger.arrive(edit self, call: Call, ticket: Ticket, now: MonotonicTime) {
  @journeys.call_arrived(call.journey, ticket, now)
}

pub fn Ledger.start(edit self, take attempt: Attempt, now: MonotonicTime) -> Run {
  @journeys.call_started(attempt.call.journey)
  @tally.running += 1
  Run { attempt, started: now }
}

pub fn Ledger.complete(edit self, run: Run, now: MonotonicTime) {
  if @journeys.is_open_for(run.attempt) {
    if not run.is_late(now) { @journeys.tick_off(run.attempt.call) }
    @journeys.call_answered(run.attempt.call.journey, now - run.started, now)
  } else {
    @journeys.add_waste(now - run.started)
  }

  @tally.running -= 1
  if run.is_late(now) { @tally.late += 1 } else { @tally.done += 1 }
}

pub fn Ledger.refuse(
  edit self,
  take attempt: Attempt,
  reason: Reason,
  now: MonotonicTime,
) -> Refusal {
  // An abandoned journey has ended by the time that its calls are refused.
  if reason is not :abandoned { @journeys.call_answered(attempt.call.journey, none, now) }
  match reason {
    :shed(_) => @tally.shed += 1
    :deadline => @tally.deadline += 1
    :shutdown => @tally.shutdown += 1
    :withdrawn | :abandoned => @tally.withdrawn += 1
  }

  Refusal { attempt, reason }
}

pub fn Ledger.refuse_all(
  edit self,
  attempts: [Attempt],
  reason: Reason,
  now: MonotonicTime,
) -> List<Refusal> {
  claim result == attempts.map(attempt => Refusal { attempt, reason })
  claim every ticket: Ticket {
    times_refused(result, ticket) == attempts.count(attempt => attempt.ticket == ticket)
  }

  claim @tally.has_counted(result, 0, old @tally)
  claim @tally.total() == (old @tally).total() + attempts.size
  claim if reason is :abandoned { identical(@journeys, old @journeys) }

  var refusals = List<Refusal>()
  for at, attempt in attempts {
    invariant @tally.total() == (old @tally).total() + at
    invariant if reason is :abandoned { identical(@journeys, old @journeys) }

    refusals.push(@refuse(attempt, reason, now))
  }

  refusals
}

// Returns the work that was done for the journey.
pub fn Ledger.end_journey(edit self, name: Name, ending: Ending) -> Duration fails NotEnded {
  @journeys.end(name, ending)
}

pub fn Ledger.abandon_timed_out(edit self, now: MonotonicTime) { @journeys.abandon_timed_out(now) }
