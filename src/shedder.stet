// Decides what runs and when. It never waits or reads a clock, so a test can drive it directly.
part ticks

import shared_state { Visitor }
import ./calls { Attempt, Call, ClientId, Importance, Name, Refusal, Run, Ticket, times_refused }
import ./costs { Costs }
import ./demand { least_work }
import ./door { Door }
import ./gate { Gate, Pressure, TargetDelay, Threshold, WorkerCount }
import ./ledger { Ending, Ledger, NotEnded, Totals }
import ./line { Line }
import ./needs { Needs }
import ./plans { Plan, Step, Verdict }
import ./ranks { Rank, Seed }
import ./runs { Runs }
import ./shelter { Shelter }
import ./tally { Tally }

pub const tick_interval = 10ms
pub const most_waiting = 10_000

pub data Settings {
  workers: WorkerCount = 1,
  target_delay: TargetDelay = 50ms,
  max_waiting: Size = most_waiting,
  seed: Seed = 0,
  journey_timeout: Duration = 30s,
}

// A run that has lasted this long is slow. There's no knowing when it will end, so until it does,
// its worker is left out of the capacity.
fn Settings.slow_after(self) -> Duration { 4 * @target_delay }

// A slow call that's still kept from a worker after this long is shed.
fn Settings.kept_for(self) -> Duration { 16 * @target_delay }

pub data Report {
  threshold: Threshold,
  delay: Duration,
  calls: Int,
  waiting: Int,
  tally: Tally,
  open_journeys: Int,
  totals: Totals,
  door: Threshold,
  declined: Int,
}

pub type Shedder {
  settings: Settings,
  gate: Gate,
  shelter: Shelter = Shelter(expects_rush: true),
  door: Door,
  line: Line = Line(),
  runs: Runs,
  needs: Needs,
  pub readonly costs: Costs,
  ledger: Ledger,
  next_ticket: Ticket = 0,
  declined: Int = 0,

  // Until the first plan, the door counts no calls and just follows the threshold. Counting them
  // would slow a server that's never sent one.
  has_weighed_plan: Bool = false,
  is_shutting_down: Bool = false,
}
  // A call waits at the rank of its journey and importance, however long or often it has tried.
  claim every ticket: Ticket {
    if @line.get(ticket) is some(attempt) {
      ticket < @next_ticket and attempt.rank == @rank_for(attempt.call)
    }
  }

  // The threshold applies to the line too, so a journey's calls are never split by when they came.
  claim every ticket: Ticket {
    if @line.get(ticket) is some(attempt) { attempt.rank < @gate.threshold }
  }

  claim @gate.workers == @settings.workers
  claim @door.limit() <= @gate.threshold
  claim every pub method except [begin] { @declined == old @declined }
  claim every pub method except [tick] { @door.empty_adjustments == old @door.empty_adjustments }

  // A plan is only set as its journey begins, and only shortened by a run that has ended.
  claim every pub method except [begin, complete] {
    @ledger.keeps_plans(old @ledger, changed: none)
  }

  // A journey's calls are those that arrive while it's open, and none from before that.
  claim every pub method {
    @ledger.keeps_first_tickets(old @ledger, opened_at: old @next_ticket)
      and every attempt: Attempt {
        if @ledger.is_open(attempt.call.journey) {
          @ledger.is_open_for(attempt)
            == (attempt.ticket >= old @next_ticket or (old @ledger).is_open_for(attempt))
        }
      }
  }

  claim every name: Name {
    if @ledger.first_ticket(name) is some(first) { first <= @next_ticket }
  }

  // No call is left waiting for a server that's stopping.
  claim if @is_shutting_down {
    every ticket: Ticket { @line.get(ticket) is none }
  }
  claim every pub method except [shut_down] { @is_shutting_down == old @is_shutting_down }

  // Each call that has arrived is in exactly one of a report's counts.
  claim @next_ticket == @line.size() + @ledger.tally.total()
  claim every pub method except [
    submit,
    start_next,
    complete,
    tick,
    shut_down,
    withdraw,
    end_journey,
  ] { @ledger.tally == old @ledger.tally }

  // The work in a report only grows when a run ends, and only a client can make it useful.
  claim every pub method except [complete] {
    @totals().all_work() == (old self).totals().all_work()
  }
  claim every pub method except [end_journey] {
    @totals().useful_work == (old self).totals().useful_work
  }

  // Nothing that happens changes the rank that a retry would get.
  claim every pub method { @settings.seed == old @settings.seed }

  // A call never changes while it waits, and never rejoins the line. Only a call that has just left
  // the line or arrived is ever started or refused, so none is both.
  claim every pub method {
    @next_ticket >= old @next_ticket and every ticket: Ticket {
      if ticket < old @next_ticket and @line.get(ticket) is some(attempt) {
        (old @line).get(ticket) == attempt
      }
    }
  }

  // Calls only join or leave the line in the methods that return what became of them.
  claim every pub method except [submit, start_next, tick, shut_down, withdraw, end_journey] {
    @next_ticket == old @next_ticket
      and every ticket: Ticket { @line.get(ticket) == (old @line).get(ticket) }
  }

spec fn Shedder.totals(self) -> Totals { @ledger.totals }

spec fn Shedder.rank_for(self, call: Call) -> Rank {
  ranks.rank_of(@settings.seed, call.journey, call.importance)
}

// The attempt that a call becomes if it arrives now.
spec fn Shedder.arrival(self, client: ClientId, call: Call, now: MonotonicTime) -> Attempt {
  Attempt { ticket: @next_ticket, client, call, rank: @rank_for(call), arrived: now }
}

spec fn Shedder.verdict_for(self, journey: Name, plan: Plan) -> Verdict {
  if @ledger.is_open(journey) { return :already }
  if @is_shutting_down { return :shutdown }
  rank = plans.rank_of(@settings.seed, journey, plan)
  if rank < @door.limit() { :begun } else { :declined(rank, @door.limit()) }
}

// The call has expired, or has less time left than its kind typically takes.
spec fn Shedder.is_out_of_time(self, attempt: Attempt, now: MonotonicTime) -> Bool {
  deadline = attempt.arrived + attempt.call.time_allowed
  now >= deadline
    or (@costs.trusted(attempt.call.kind, now) is some(typical) and typical > deadline - now)
}

// The reason that a refusal gives is true. Only `withdraw` may say that the client has gone, and
// only `end_journey` that the journey was abandoned.
spec fn Shedder.may_refuse(self, refusal: Refusal, now: MonotonicTime) -> Bool {
  match refusal.reason {
    :shed(threshold) =>
      threshold == @gate.threshold and @rank_for(refusal.attempt.call) >= threshold
    :deadline => @is_out_of_time(refusal.attempt, now)
    :shutdown => @is_shutting_down
    :withdrawn | :abandoned => false
  }
}

// Every call that has left the line since `earlier` is refused and counted exactly once, and no
// other is. Each is just as it was in line, down to its client and its deadline.
spec fn Shedder.accounts_for(self, refusals: [Refusal], earlier: Shedder) -> Bool {
  refusals.all(refusal => @line.has_lost(refusal.attempt, earlier.line))
    and @ledger.tally.has_counted(refusals, 0, earlier.ledger.tally)
    and every ticket: Ticket {
      times_refused(refusals, ticket) == @line.times_lost(ticket, earlier.line)
    }
}

// The harm that shedding must never do: a call is shed while a less important one stays in line,
// or one of its own journey and importance.
pub proof fn shedding_is_fair(
  shedder: Shedder,
  shed: Refusal,
  waiting: Attempt,
  now: MonotonicTime,
) {
  require shed.reason is :shed(_) and shedder.may_refuse(shed, now)
  require shedder.line.get(waiting.ticket) == waiting

  claim Int(waiting.call.importance) <= Int(shed.attempt.call.importance)
  claim waiting.call.journey != shed.attempt.call.journey
    or waiting.call.importance != shed.attempt.call.importance
}

pub fn Shedder.new(settings: Settings, now: MonotonicTime) -> Shedder {
  claim result.next_ticket == 0 and result.ledger.tally == Tally {} and not result.is_shutting_down
  claim result.door.limit() == ranks.rank_count and result.declined == 0
  claim result.totals() == Totals {} and result.ledger.open_count() == 0

  Shedder {
    settings,
    gate: Gate(settings.workers, settings.target_delay, now),
    door: Door(settings.workers, settings.target_delay, now),
    runs: Runs(settings.slow_after()),
    needs: Needs(settings.workers, settings.target_delay, now),
    costs: Costs(settings.slow_after()),
    ledger: Ledger(settings.journey_timeout),
  }
}

pub fn Shedder.visit_tables(edit self, edit visitor: Visitor) {
  @gate.visit_tables(edit visitor)
  @door.visit_tables(edit visitor)
  @line.visit_tables(edit visitor)
  @runs.visit_tables(edit visitor)
  @costs.visit_tables(edit visitor)
  @ledger.visit_tables(edit visitor)
}

// Opens a journey with a plan, or turns it away before any work is done for it.
pub fn Shedder.begin(edit self, journey: Name, take plan: Plan, now: MonotonicTime) -> Verdict {
  // For an unopened journey, the verdict comes from the plan's rank and the door alone.
  claim result == (old self).verdict_for(journey, old plan)
  claim @door.limit() == (old @door).limit() and @gate.threshold == old @gate.threshold

  // A journey is never begun while one of its steps would be shed.
  claim if result is :begun {
    every step in old plan {
      ranks.rank_of(@settings.seed, journey, step.importance) < @gate.threshold
    }
  }

  // It starts with its whole plan. Any other verdict leaves the journeys and the counts alone.
  claim @ledger.keeps_plans(old @ledger, changed: journey)
  claim if result is :begun and @ledger.is_open(journey) { @ledger.steps_left(journey) == old plan }

  claim if result is not :begun { identical(@ledger, old @ledger) }
  claim if result is :already { identical(self, old self) }
  claim @declined == old @declined + if result is :begun | :already { 0 } else { 1 }

  if @ledger.is_open(journey) { return :already }
  if @is_shutting_down {
    @declined += 1
    return :shutdown
  }

  rank = plans.rank_of(@settings.seed, journey, plan)
  @note_plan(journey, plan, rank, now)
  if not @door.admits(rank) {
    @declined += 1
    return :declined(rank, @door.limit())
  }

  @ledger.begin(journey, plan, @next_ticket, now)
  :begun
}

// Counts a plan as demand, whether or not the door admits it. That doesn't move the door yet.
fn Shedder.note_plan(edit self, journey: Name, plan: Plan, rank: Rank, now: MonotonicTime) {
  @has_weighed_plan = true
  importance = ranks.importance_of(rank)
  work = @expected_work(plan)
  @door.note_demand(rank, work)
  if @door.admits(rank) {
    slow_part = plan.sum(step => @costs.slow_part(step.kind))
    if slow_part > 0s {
      @door.reserve_worker(journey, importance, from: now + work, slow_part)
    }
  } else {
    // Its calls won't come to show that it needed the workers.
    @needs.note_demand(importance, work)
  }
}

fn Shedder.expected_work(self, steps: [Step]) -> Duration {
  steps.sum(step => @costs.expected(step.kind, step.importance))
}

// Takes in a call, and returns the calls that are refused as a result.
pub fn Shedder.submit(
  edit self,
  client: ClientId,
  take call: Call,
  now: MonotonicTime,
) -> List<Refusal> {
  // Admission comes from the rank and the threshold alone. A call that the threshold shuts out is
  // shed here, and `may_refuse` says that no other call ever is.
  claim if @rank_for(old call) >= old @gate.threshold {
    result is [refusal] and refusal.attempt.call == old call and refusal.reason is :shed(_)
  }

  // A call that's under the threshold and in time gets into a line that has room.
  claim if @rank_for(old call) < old @gate.threshold
      and not @is_out_of_time((old self).arrival(client, old call, now), now)
      and not @is_shutting_down
      and (old @line).size() < @settings.max_waiting {
    result.is_empty()
  }

  // The call waits as it came, with a deadline that counts from now, or else it's refused.
  claim if @line.get(old @next_ticket) is some(attempt) {
    attempt == (old self).arrival(client, old call, now)
  }

  claim every refusal in result {
    @may_refuse(refusal, now)
      and @line.get(refusal.attempt.ticket) is none
      and (refusal.attempt == (old self).arrival(client, old call, now)
        or @line.has_lost(refusal.attempt, old @line))
  }

  // The new call, and each one that was waiting, is either in line or refused exactly once.
  claim @next_ticket == old @next_ticket + 1
  claim every ticket: Ticket {
    times_refused(result, ticket)
      == if ticket == old @next_ticket {
        if @line.get(ticket) is none { 1 } else { 0 }
      } else {
        @line.times_lost(ticket, old @line)
      }
  }

  claim @ledger.tally.has_counted(result, 0, old @ledger.tally)

  rank = ranks.rank_of(@settings.seed, call.journey, call.importance)
  attempt = Attempt { ticket: @next_ticket, client, call, rank, arrived: now }

  // A call that has no chance wouldn't take a worker at any threshold, so it isn't demand.
  is_in_time = has_time(attempt, @costs, now)
  if is_in_time { @note_call(attempt.call, rank, now) }

  @ledger.arrive(attempt.call.journey, attempt.ticket, now)
  @next_ticket += 1
  if not @gate.admits(rank) {
    return [@ledger.refuse(attempt, :shed(@gate.threshold), now)]
  }

  if not is_in_time { return [@ledger.refuse(attempt, :deadline, now)] }
  if @is_shutting_down { return [@ledger.refuse(attempt, :shutdown, now)] }
  @line.add(attempt)
  if @line.size() <= @settings.max_waiting { return [] }

  // Refusing just the newcomer would split its journey, so a full line lowers the threshold.
  @gate.close_to(@line.median_rank())
  @door.close_to(@gate.threshold)
  shed_waiting(edit @line, edit @ledger, @gate, now)
}

// Counts a call as demand, whether or not the threshold admits it.
fn Shedder.note_call(edit self, call: Call, rank: Rank, now: MonotonicTime) {
  work = @costs.expected(call.kind, call.importance)
  @gate.note_demand(rank, work)
  @shelter.note_demand(call.importance, work)
  @needs.note_demand(call.importance, work)
  @needs.note_deadline(call.importance, call.time_allowed, now)

  // The door has already counted a plan's steps.
  if @has_weighed_plan and @ledger.step_for(call) is none { @door.note_demand(rank, work) }
}

// Whether the call would typically meet its deadline, if it started now.
fn has_time(attempt: Attempt, costs: Costs, now: MonotonicTime) -> Bool {
  time_left = attempt.deadline() - now
  if time_left <= 0s { return false }
  typical = costs.trusted(attempt.call.kind, now) else return true
  typical <= time_left
}

// A call that's known to be slow is kept from a worker that more important calls need.
fn may_start(call: Call, costs: Costs, needs: Needs, taken: pure fn() -> Size) -> Bool {
  cost = costs.slow_cost(call.kind) else return true
  needs.can_spare_worker(call.importance, cost, taken())
}

// Picks the call for a worker that's free. It also returns those that it found to be out of time.
pub fn Shedder.start_next(edit self, now: MonotonicTime) -> (Run?, List<Refusal>) {
  // Expired work is never started.
  claim if result.0 is some(run) {
    run.started == now and now - run.attempt.arrived < run.attempt.call.time_allowed
  }

  // That deadline is the one that the call had in line.
  claim if result.0 is some(run) { @line.has_lost(run.attempt, old @line) }
  claim every refusal in result.1 {
    @may_refuse(refusal, now) and @line.has_lost(refusal.attempt, old @line)
  }

  // Every call that leaves the line comes back exactly once, as the run or as a refusal.
  claim every ticket: Ticket {
    times_refused(result.1, ticket) + (if result.0?.attempt.ticket == ticket { 1 } else { 0 })
      == @line.times_lost(ticket, old @line)
  }

  claim @ledger.tally.has_counted(result.1, if result.0 is none { 0 } else { 1 }, old @ledger.tally)

  var refusals = List<Refusal>()
  while @line.remove_next(
    next => may_start(next.call, @costs, @needs, () => @runs.taken(next.call.importance, now))
  ) is some(attempt) {
    invariant @next_ticket == @line.size() + @ledger.tally.total()
    invariant @line.is_part_of(old @line)
    invariant every refusal in refusals { @may_refuse(refusal, now) }
    invariant @accounts_for(refusals, old self)

    if has_time(attempt, @costs, now) {
      run = @ledger.start(attempt, now)
      @runs.start(run, @costs)
      return (run, refusals)
    }

    @gate.note_missed_deadline()
    refusals.push(@ledger.refuse(attempt, :deadline, now))
  }

  (none, refusals)
}

// Records that a worker has run a call to its end.
pub fn Shedder.complete(edit self, run: Run, now: MonotonicTime) {
  // It moves from running to done if it ended by its deadline, and to late if not.
  claim @ledger.tally.has_ended_run(
    is_late: now > run.attempt.arrived + run.attempt.call.time_allowed,
    earlier: old @ledger.tally,
  )

  // The time that it took is reported once, as work for its own journey.
  claim @totals().all_work() == (old self).totals().all_work() + (now - run.started).micros()
  claim @ledger.keeps_work(old @ledger, changed: run.attempt.call.journey)

  // If that journey has been abandoned, the time is wasted, and no open journey changes.
  claim if not (old @ledger).is_open_for(run.attempt) {
    @totals().wasted_work.micros()
        == (old self).totals().wasted_work.micros() + (now - run.started).micros()
      and @ledger.keeps_work(old @ledger, changed: none)
  }

  // It ticks off a step of its own journey's plan if it ended by its deadline, and nothing if not.
  claim @ledger.keeps_plans(old @ledger, changed: run.attempt.call.journey)
  claim if now > run.attempt.arrived + run.attempt.call.time_allowed
      or not (old @ledger).is_open_for(run.attempt) {
    @ledger.keeps_plans(old @ledger, changed: none)
  } else if @ledger.is_open(run.attempt.call.journey) {
    @ledger.has_ticked_off(run.attempt.call, old @ledger)
  }

  @runs.end(run.attempt.ticket)
  @costs.learn(run.attempt.call.kind, run.attempt.call.importance, now - run.started, now)
  @ledger.complete(run, now)
}

// The threshold applies to the line too, or a burst's worst calls would use up the capacity that
// was freed for better ones.
fn shed_waiting(
  edit line: Line,
  edit ledger: Ledger,
  gate: Gate,
  now: MonotonicTime,
) -> List<Refusal> {
  shut_out = line.remove_where(attempt => not gate.admits(attempt.rank))
  ledger.refuse_all(shut_out, :shed(gate.threshold), now)
}

// Refuses every call that hasn't started, now and from now on.
pub fn Shedder.shut_down(edit self, now: MonotonicTime) -> List<Refusal> {
  claim @is_shutting_down and @accounts_for(result, old self)
  claim every refusal in result { refusal.reason is :shutdown }

  @is_shutting_down = true
  @ledger.refuse_all(@line.remove_where(_ => true), :shutdown, now)
}

// Drops the waiting calls of a client that has disconnected.
pub fn Shedder.withdraw(edit self, client: ClientId, now: MonotonicTime) -> List<Refusal> {
  claim @accounts_for(result, old self)

  // It drops all of that client's calls, and nobody else's.
  claim every refusal in result {
    refusal.reason is :withdrawn and refusal.attempt.client == client
  }

  claim every ticket: Ticket {
    if @line.get(ticket) is some(attempt) { attempt.client != client }
  }

  @ledger.refuse_all(@line.remove_where(attempt => attempt.client == client), :withdrawn, now)
}

// Returns the work that was done for the journey, and the waiting calls that abandoning it called
// off. A call that's running can't be refused, since a refusal says that nothing ran.
pub fn Shedder.end_journey(
  edit self,
  name: Name,
  ending: Ending,
  now: MonotonicTime,
) -> (Duration, List<Refusal>) fails NotEnded {
  claim if succeeds {
    @ledger.has_booked(name, ending, old @ledger, in_line: result.1.size)
      and (old @ledger).work_of(name) == result.0
  }

  // No work becomes useful while a step of its journey's plan is left.
  claim if not (old @ledger).steps_left(name).is_empty() {
    @totals().useful_work == (old self).totals().useful_work
  }

  claim if fails { identical(self, old self) }

  // An open journey can always be abandoned. That refuses its waiting calls, in order of arrival.
  claim if ending is :abandoned { succeeds == (old @ledger).is_open(name) }
  claim if succeeds {
    @accounts_for(result.1, old self)
      and result.1.all(refusal => refusal.reason is :abandoned and ending is :abandoned)
      and every at in 1..result.1.size {
        result.1[at - 1].attempt.ticket <= result.1[at].attempt.ticket
      }
  }

  claim if ending is :abandoned and (old @ledger).is_busy(name) {
    every ticket: Ticket {
      if @line.get(ticket) is some(attempt) { attempt.call.journey != name }
    }
  }

  // Other journeys lose no call, now or through a lower threshold.
  claim every ticket: Ticket {
    if (old @line).get(ticket) is some(attempt) and attempt.call.journey != name {
      @line.get(ticket) == attempt
    }
  }

  claim identical(@gate, old @gate)
  claim if not (old @ledger).is_busy(name) { Line.remove_where never called }

  unsent = @expected_work(@ledger.steps_left(name))

  // The line may be long, so it's only searched for a journey that could have a call in it.
  var called_off = List<Attempt>()
  if ending is :abandoned and @ledger.is_busy(name) {
    called_off = @line.remove_where(attempt => attempt.call.journey == name)
    @ledger.call_off(name, called_off.size)
  }

  // The journey ends first. If the refusals left it quiet, it could push out another quiet one.
  work = @ledger.end(name, ending)
  @door.release(unsent)

  // The journey is fully booked by now, and the refusals only change the tally.
  prove @ledger.has_booked(name, ending, old @ledger, in_line: called_off.size)
  (work, @ledger.refuse_all(called_off, :abandoned, now))
}

// How many calls are running or in line.
pub fn Shedder.unanswered_calls(self) -> Int { @line.size() + @ledger.tally.running }

pub fn Shedder.has_waiting_calls(self) -> Bool { @line.size() > 0 }

pub fn Shedder.worker_count(self) -> WorkerCount { @settings.workers }

pub fn Shedder.report(self, now: MonotonicTime) -> Report {
  claim result.calls == result.waiting + result.tally.total()
  claim result.waiting == @line.size() and result.tally == @ledger.tally
  claim result.totals == @totals() and result.open_journeys == @ledger.open_count()
  claim result.door == @door.limit() <= result.threshold and result.declined == @declined

  Report {
    threshold: @gate.threshold,
    delay: @line.delay(now, _ => true),
    calls: @next_ticket,
    waiting: @line.size(),
    tally: @ledger.tally,
    open_journeys: @ledger.open_count(),
    totals: @ledger.totals,
    door: @door.limit(),
    declined: @declined,
  }
}
