// Records what becomes of each call and each journey, in the counts and sums that a report shows.
// It adds up the work that's done for a journey, and books it as useful or wasted when that ends.
import shared_state { KeyQueue, Table, Visitor }
import ./calls { Attempt, Call, Name, Reason, Refusal, Run, Ticket, times_refused }
import ./plans { Plan, Step }
import ./tally { Tally }

pub type Ending = finished | abandoned

// Why a journey couldn't be ended.
pub type NotEnded = unknown | busy | unfinished(left: Size)

// Durations clamp at 36,000 years. This stops just short of that, so every sum of work is exact.
type Work = Duration where 0 <= it.micros() < 1 << 60

pub data Totals {
  finished: Int = 0,
  broken: Int = 0,       // journeys that were abandoned after some of their calls had started
  turned_away: Int = 0,  // journeys that were abandoned with nothing run
  useful_work: Work = 0s,
  wasted_work: Work = 0s,
  open_work: Work = 0s,  // done for journeys that haven't ended yet
}

// All the work that a report shows, in microseconds.
pub spec fn Totals.all_work(self) -> Int {
  @useful_work.micros() + @wasted_work.micros() + @open_work.micros()
}

type Journey {
  // The next ticket when it opened. A call with a lower one was for an earlier journey of this
  // name.
  first_ticket: Ticket,
  work: Work = 0s,
  has_run: Bool = false,
  unanswered: Size = 0,
  last_answered: MonotonicTime,

  // What's left of its plan, if it has one. It's frozen because a change copies each row that it
  // edits, and the memory that's kept back for refusing the whole line has no room for plans.
  plan: Frozen<List<Step>>? = none,
}

fn Journey.steps_left(self) -> [Step] {
  if @plan is some(plan) { plan.value[..] } else { [] }
}

pub type Ledger {
  timeout: Duration,
  max_quiet: Size,
  open: Table<Name, Journey> = Table(),
  quiet: KeyQueue<Name> = KeyQueue(),  // those with no unanswered call, the longest quiet first
  pub readonly totals: Totals = Totals {},
  pub readonly tally: Tally = Tally {},

  // The work in `open` again, since a claim can't add up a Table's rows.
  shares: ProofOnly<SpecMap<Name, Duration>> = proof_only(SpecMap<Name, Duration>()),
}
  // The open work in a report is the sum of the open journeys' work.
  claim every name: Name { @shares.get(name) == @work_of(name) }
  claim @totals.open_work.micros() == @shares.entry_list().sum(share => share.value.micros())

  // Work and journeys move from one total to another, and none is lost or counted twice.
  claim every method except [complete, call_answered, add_waste] {
    @totals.all_work() == (old @totals).all_work()
  }
  claim every method except [begin, arrive] { @ever_opened() == (old self).ever_opened() }

  // Only a client can say that a journey has finished.
  claim every method except [end, book] {
    @totals.useful_work == old @totals.useful_work and @totals.finished == old @totals.finished
  }

  // A plan is only set as its journey begins, and only shortened by a run that has ended.
  claim every method except [begin, complete, tick_off] { @keeps_plans(old self, changed: none) }

  // Only a plan or a call opens a journey. That sets its first ticket, which never changes.
  claim every method except [begin, arrive] { @keeps_first_tickets(old self, opened_at: none) }

// The work done for a journey, if it's open.
pub spec fn Ledger.work_of(self, name: Name) -> Duration? {
  if @open.get(name) is some(journey) { some(journey.work) } else { none }
}

spec fn Ledger.ever_opened(self) -> Int {
  @open.size() + @totals.finished + @totals.broken + @totals.turned_away
}

// Every journey that's open, but for `changed`, has the work that it had in `earlier`.
pub spec fn Ledger.keeps_work(self, earlier: Ledger, changed: Name?) -> Bool {
  every name: Name {
    if name != changed and @work_of(name) is some(work) { earlier.work_of(name) == work }
  }
}

// Every journey that's open, but for `changed`, has the steps left that it had in `earlier`. So one
// that has opened since then has none.
pub spec fn Ledger.keeps_plans(self, earlier: Ledger, changed: Name?) -> Bool {
  every name: Name {
    if name != changed and @is_open(name) { @steps_left(name) == earlier.steps_left(name) }
  }
}

pub spec fn Ledger.first_ticket(self, name: Name) -> Ticket? { @open.get(name)?.first_ticket }

// Every journey that's open has the first ticket that it had in `earlier`, or `opened_at` if it has
// opened since then. So if that's none, no journey has opened.
pub spec fn Ledger.keeps_first_tickets(self, earlier: Ledger, opened_at: Ticket?) -> Bool {
  every name: Name {
    if @first_ticket(name) is some(first) { first == (earlier.first_ticket(name) else opened_at) }
  }
}

// Since `earlier`, the call's journey has lost one step with the call's importance and kind, if it
// had any, and no other step.
pub spec fn Ledger.has_ticked_off(self, call: Call, earlier: Ledger) -> Bool {
  every step: Step {
    had = earlier.steps_left(call.journey).count(other => other == step)
    is_done = step.importance == call.importance and step.kind == call.kind
    @steps_left(call.journey).count(other => other == step)
      == if is_done and had > 0 { had - 1 } else { had }
  }
}

// A journey is abandoned once it has been quiet for `timeout`, or for longer than `max_quiet`
// others.
pub fn Ledger.new(timeout: Duration, max_quiet: Size = 1_000_000) -> Ledger {
  Ledger { timeout, max_quiet }
}

pub fn Ledger.visit_tables(edit self, edit visitor: Visitor) {
  @open.visit(edit visitor)
  @quiet.visit(edit visitor)
}

pub fn Ledger.open_count(self) -> Size { @open.size() }

pub fn Ledger.is_open(self, name: Name) -> Bool { @open.has(name) }

// Whether one of the journey's calls is unanswered.
pub fn Ledger.is_busy(self, name: Name) -> Bool {
  @open.get(name) is some(journey) and journey.unanswered > 0
}

// Whether the journey that this call was sent for is still open, and not just one of that name.
pub fn Ledger.is_open_for(self, attempt: Attempt) -> Bool {
  @open.get(attempt.call.journey) is some(journey) and journey.first_ticket <= attempt.ticket
}

// What's left of a journey's plan. That's nothing if it has no plan, or isn't open.
pub fn Ledger.steps_left(self, name: Name) -> [Step] {
  if @open.get(name) is some(journey) { journey.steps_left() } else { [] }
}

// Where this call's step is among those that are left, if it has one.
pub fn Ledger.step_for(self, call: Call) -> Size? {
  @steps_left(call.journey).find_where(step => step.is_for(call))
}

pub fn Ledger.begin(
  edit self,
  name: Name,
  take plan: Plan,
  next_ticket: Ticket,
  now: MonotonicTime,
) {
  require not @is_open(name)
  claim @keeps_first_tickets(old self, opened_at: next_ticket)
  claim @keeps_plans(old self, changed: name)
  claim if @is_open(name) { @steps_left(name) == old plan }
  claim @ever_opened() == (old self).ever_opened() + 1

  steps: List<Step> = plan
  @open.put(name, Journey { first_ticket: next_ticket, last_answered: now, plan: Frozen.of(steps) })
  @shares = proof_only(@shares.with_entry(name, 0s))
  @quiet.push_back(name)
  @limit_quiet()
}

pub fn Ledger.arrive(edit self, name: Name, ticket: Ticket, now: MonotonicTime) {
  claim @totals == old @totals and @keeps_work(old self, changed: name)
  claim @work_of(name) == ((old self).work_of(name) else 0s)
  claim @keeps_first_tickets(old self, opened_at: ticket)
  claim @open.size() == (old @open).size() + if (old @open).has(name) { 0 } else { 1 }

  @open.get_or_insert(name, Journey { first_ticket: ticket, last_answered: now }).unanswered += 1
  @shares = proof_only(@shares.with_entry(name, @open.at(name).work))
  @quiet.remove(name)
}

pub fn Ledger.start(edit self, take attempt: Attempt, now: MonotonicTime) -> Run {
  @tally.running += 1
  Run { attempt, started: now }
}

pub fn Ledger.complete(edit self, run: Run, now: MonotonicTime) {
  if @is_open_for(run.attempt) {
    if not run.is_late(now) { @tick_off(run.attempt.call) }
    @call_answered(run.attempt.call.journey, now - run.started, now)
  } else {
    @add_waste(now - run.started)
  }

  @tally.running -= 1
  if run.is_late(now) { @tally.late += 1 } else { @tally.done += 1 }
}

pub fn Ledger.refuse(
  edit self,
  take attempt: Attempt,
  reason: Reason,
  now: MonotonicTime,
) -> Refusal {
  // An abandoned journey has ended by the time that its calls are refused.
  if reason is not :abandoned { @call_answered(attempt.call.journey, none, now) }
  match reason {
    :shed(_) => @tally.shed += 1
    :deadline => @tally.deadline += 1
    :shutdown => @tally.shutdown += 1
    :withdrawn | :abandoned => @tally.withdrawn += 1
  }

  Refusal { attempt, reason }
}

pub fn Ledger.refuse_all(
  edit self,
  attempts: [Attempt],
  reason: Reason,
  now: MonotonicTime,
) -> List<Refusal> {
  claim result == attempts.map(attempt => Refusal { attempt, reason })
  claim every ticket: Ticket {
    times_refused(result, ticket) == attempts.count(attempt => attempt.ticket == ticket)
  }

  claim @tally.has_counted(result, 0, old @tally)
  claim @tally.total() == (old @tally).total() + attempts.size
  claim if reason is :abandoned { identical(self, Ledger { ..old self, tally: @tally }) }

  var refusals = List<Refusal>()
  for at, attempt in attempts {
    invariant @tally.total() == (old @tally).total() + at
    invariant if reason is :abandoned { identical(self, Ledger { ..old self, tally: @tally }) }

    refusals.push(@refuse(attempt, reason, now))
  }

  refusals
}

// Takes one step off a journey's plan, if any that's left is for this call.
fn Ledger.tick_off(edit self, call: Call) {
  claim @has_ticked_off(call, old self) and @keeps_plans(old self, changed: call.journey)
  claim every name: Name { @work_of(name) == (old self).work_of(name) }

  at = @step_for(call) else return
  steps = @steps_left(call.journey)
  rest = steps[..at] + steps[at + 1..]
  @open.at_to_edit(call.journey).plan = Frozen.of(rest)
}

// `work` is none for a call that was refused.
fn Ledger.call_answered(edit self, name: Name, work: Duration?, now: MonotonicTime) {
  // The work is added once, and to its own journey.
  claim @totals.all_work() == (old @totals).all_work() + (work else 0s).micros()
  claim @keeps_work(old self, changed: name)
  claim if @work_of(name) is some(sum) {
    (old self).work_of(name) is some(earlier)
      and sum.micros() == earlier.micros() + (work else 0s).micros()
  }

  edit journey = @open.at_to_edit(name)
  if work is some(took) {
    journey.has_run = true
    journey.work += took
    @totals.open_work += took
  }

  journey.last_answered = now
  journey.unanswered -= 1
  if journey.unanswered == 0 { @quiet.push_back(name) }
  @shares = proof_only(@shares.with_entry(name, @open.at(name).work))
  @limit_quiet()
}

// Books a run that ended after its journey was abandoned.
fn Ledger.add_waste(edit self, work: Duration) {
  claim @totals.wasted_work.micros() == (old @totals).wasted_work.micros() + work.micros()

  @totals.wasted_work += work
}

fn Ledger.limit_quiet(edit self) {
  if @quiet.size() > @max_quiet and @quiet.first() is some(quietest) {
    _ = @book(quietest, :abandoned)
  }
}

// Takes the calls that were in line off a journey that's about to be abandoned, so that `end` can
// tell that any others are running. Unlike a refusal, this never makes the journey quiet.
pub fn Ledger.call_off(edit self, name: Name, count: Size) {
  claim every other: Name { other == name or @open.get(other) == (old @open).get(other) }
  claim (old @open).get(name) is some(was)
    and @open.get(name) is some(journey)
    and identical(journey, Journey { ..was, unanswered: journey.unanswered })
    and journey.unanswered == was.unanswered - count
  claim @totals == old @totals and @open.size() == (old @open).size()

  @open.at_to_edit(name).unanswered -= count
}

// Returns the work that was done for the journey. To abandon one, first call off its waiting calls.
pub fn Ledger.end(edit self, name: Name, ending: Ending) -> Duration fails NotEnded {
  claim succeeds
    == ((old @open).get(name) is some(journey)
      and (ending is :abandoned or (journey.unanswered == 0 and journey.steps_left().is_empty())))
  claim if succeeds {
    @has_booked(name, ending, old self, in_line: 0) and (old self).work_of(name) == result
  }

  claim if fails { identical(self, old self) }

  journey = @open.get(name) else fail NotEnded.unknown
  if ending is :finished and journey.unanswered > 0 { fail NotEnded.busy }
  left = journey.steps_left().size
  if ending is :finished and left > 0 { fail NotEnded.unfinished(left) }
  @book(name, ending)
}

pub fn Ledger.abandon_timed_out(edit self, now: MonotonicTime) {
  claim @keeps_work(old self, changed: none)

  while @quiet.first() is some(name) and now - @open.at(name).last_answered >= @timeout {
    _ = @book(name, :abandoned)
  }
}

// Just this journey has closed since `earlier`. It's counted by its ending, and its work is useful
// if it finished and wasted if it didn't. `in_line` is how many of its calls were waiting then.
pub spec fn Ledger.has_booked(
  self,
  name: Name,
  ending: Ending,
  earlier: Ledger,
  in_line: Int,
) -> Bool {
  journey = earlier.open.get(name) else return false
  was = earlier.totals
  is_finished = ending is :finished
  has_started = journey.has_run or journey.unanswered > in_line
  work = journey.work.micros()
  @work_of(name) is none
    and (every other: Name { other == name or @open.get(other) == earlier.open.get(other) })
    and @open.size() == earlier.open.size() - 1
    and @totals.finished == was.finished + (if is_finished { 1 } else { 0 })
    and @totals.broken == was.broken + (if not is_finished and has_started { 1 } else { 0 })
    and @totals.turned_away == was.turned_away + (if is_finished or has_started { 0 } else { 1 })
    and @totals.open_work.micros() == was.open_work.micros() - work
    and @totals.useful_work.micros()
      == was.useful_work.micros() + (if is_finished { work } else { 0 })
    and @totals.wasted_work.micros()
      == was.wasted_work.micros() + (if is_finished { 0 } else { work })
}

fn Ledger.book(edit self, name: Name, ending: Ending) -> Duration {
  claim @has_booked(name, ending, old self, in_line: 0) and (old self).work_of(name) == result

  journey = copy @open.at(name)
  @open.remove(name)
  @shares = proof_only(@shares.without(name))
  @quiet.remove(name)
  @totals.open_work -= journey.work
  match ending {
    :finished => {
      @totals.finished += 1
      @totals.useful_work += journey.work
    }
    :abandoned => {
      is_running = journey.unanswered > 0
      if journey.has_run or is_running { @totals.broken += 1 } else { @totals.turned_away += 1 }
      @totals.wasted_work += journey.work
    }
  }

  journey.work
}
