// Takes a Shedder through generated histories, and checks NOTES.md's rules from the outside: by
// what it returns and reports, against a plain record of what was sent.
import random
import ./calls { Call, ClientId, Importance, Name, Reason, Refusal, Run }
import ./ledger { Ending, Totals }
import ./plans
import ./ranks
import ./shedder { Settings, Shedder }
import ./tally { Tally }

const seed = 7
const journey_timeout = 150ms  // Two waits can reach it, and one can't.
const slow_after = 40ms        // four target delays

type Who = ann | bob | cy
type Client = Int where 0 <= it < 2  // Clients share journeys.
type Kind = search | pay | mail
type Millis = Int where 0 <= it <= 120
type Burst = Int where 1 <= it <= 4
type Plan = List<(Importance, Kind)> where 1 <= it.size <= 3

type Step =
  | begin(Who, Plan)
  | submit(Client, Who, Importance, Kind, time_allowed: Millis, Burst)
  | follow_plan(Client, Who)
  | start
  | complete(is_oldest: Bool)
  | wait(Millis)
  | tick
  | end(Who, Ending)
  | disconnect(Client)

data Sent {
  client: ClientId,
  call: Call,
  number: Int,
  deadline: MonotonicTime,
  was_passed_over: Bool = false,
}

fn Sent.is_ahead_of(self, other: Sent) -> Bool {
  (rank_of(@call), @number) < (rank_of(other.call), other.number)
}

data Running { run: Run, sent: Sent, started: MonotonicTime, is_abandoned: Bool = false }

data OpenJourney {
  work: Duration = 0s,
  has_run: Bool = false,
  last_answered: MonotonicTime,
  planned: List<plans.Step> = [],
  done: List<plans.Step> = [],  // every call that was done, in the plan or not
}

// The steps that have been planned more often than they've been done.
fn OpenJourney.steps_left(self) -> Int {
  Set.of(@planned).keys().sum(step => {
    max(@planned.count(other => other == step) - @done.count(other => other == step), 0)
  })
}

// Any fair estimate of a kind's cost is between its shortest run and its longest.
data Timings {
  shortest: Duration,
  longest: Duration,
  last_ended: MonotonicTime,
  on_record: List<Duration> = [],  // the last 16 runs
}

fn Timings.add(edit self, took: Duration, now: MonotonicTime) {
  if now - @last_ended >= 10s { @on_record = @on_record.map(run => min(run, took)) }
  @on_record = @on_record.last_items(15) + [took]
  @shortest = min(@shortest, took)
  @longest = max(@longest, took)
  @last_ended = now
}

// README.md's rule: both the median and the mean are over four target delays.
fn Timings.is_slow(self) -> Bool {
  2 * @on_record.count(run => run > slow_after) > @on_record.size
    and @on_record.sum(run => run.ms()) > slow_after.ms() * @on_record.size
}

type History {
  shedder: Shedder,
  now: MonotonicTime,
  stated_cost: Duration = 0s,
  sent_count: Int = 0,
  best_rank: Int = 1024,  // of any call that has been sent, or plan that has been declined
  waiting: Map<Name, Sent> = Map(),
  running: List<Running> = [],
  open: Map<Name, OpenJourney> = Map(),
  timings: Map<Name, Timings> = Map(),
  tally: Tally = Tally {},
  totals: Totals = Totals {},
  timed_out: Int = 0,
  declined: Int = 0,
  unfinished: Int = 0,
  plans_finished: Int = 0,
  called_off: Int = 0,
  passed_over: Int = 0,
  outlived: Int = 0,  // runs that ended after their journey's name had been opened again
  is_shut_down: Bool = false,
}

fn History.new() -> History {
  now = Clock.monotonic()
  settings = Settings { target_delay: 10ms, max_waiting: 6, seed, journey_timeout }
  History { shedder: Shedder(settings, now), now }
}

fn rank_of(call: Call) -> Int { ranks.rank_of(seed, call.journey, call.importance) }

fn History.threshold(self) -> Int { @shedder.report(@now).threshold }

fn History.take_step(edit self, step: Step) {
  match step {
    :begin(who, plan) => @begin(who.name, plan)
    :submit(client, who, importance, kind, time_allowed, burst) => {
      for _ in 0..burst {
        @submit(ClientId(client), who, importance, kind, time_allowed * 1ms)
      }
    }
    :follow_plan(client, who) => @follow_plan(ClientId(client), who)
    :start => @start()
    :complete(is_oldest) => @complete(is_oldest)
    :wait(ms) => @now += ms * 1ms
    :tick => @tick()
    :end(who, ending) => @end(who.name, ending)
    :disconnect(client) => @disconnect(ClientId(client))
  }

  @check_report()
}

fn History.take_steps(edit self, steps: [Step]) {
  for step in steps { @take_step(step) }
}

fn History.begin(edit self, journey: Name, plan: Plan) {
  planned = plan.map(((importance, kind)) => plans.Step { importance, kind: kind.name })
  step_ranks = planned.map(step => ranks.rank_of(seed, journey, step.importance))
  rank = step_ranks.max() else panic("the plan is empty")
  door = @shedder.report(@now).door
  verdict = @shedder.begin(journey, planned, @now)
  if @open.has(journey) {
    expect verdict == :already
  } else if @is_shut_down or rank >= door {
    expect verdict == if @is_shut_down { :shutdown } else { :declined(rank, door) }
    @declined += 1
    @best_rank = min(@best_rank, rank)
  } else {
    expect verdict == :begun and step_ranks.all(each => each < @threshold())
    @open[journey] = OpenJourney { last_answered: @now, planned }
  }
}

fn History.submit(
  edit self,
  client: ClientId,
  who: Who,
  importance: Importance,
  kind: Kind,
  time_allowed: Duration,
) {
  @sent_count += 1
  id: Name = "c{@sent_count}"
  call = Call {
    id,
    journey: who.name,
    importance,
    time_allowed,
    kind: kind.name,
    cost: @stated_cost,
  }

  @best_rank = min(@best_rank, rank_of(call))
  @waiting[id] = Sent { client, call, number: @sent_count, deadline: @now + time_allowed }
  _ = @open.get_or_insert(who.name, OpenJourney { last_answered: @now })
  @check_refusals(@shedder.submit(client, call, @now))
}

// Sends every step of the journey's plan, which calls that are drawn at random seldom do.
fn History.follow_plan(edit self, client: ClientId, who: Who) {
  planned = copy (@open.get(who.name) else return).planned
  for step in planned {
    kind = Kind.from_name(step.kind) else panic("no such kind")
    @submit(client, who, step.importance, kind, 120ms)
  }
}

fn History.check_refusals(
  edit self,
  refusals: [Refusal],
  gone: ClientId? = none,
  abandoned: Name? = none,
) {
  for refusal in refusals {
    sent = @waiting.swap_remove(refusal.attempt.call.id) else panic("it wasn't waiting")
    expect refusal.attempt.client == sent.client and refusal.attempt.rank == rank_of(sent.call)
    @open[sent.call.journey].last_answered = @now
    match refusal.reason {
      :shed(threshold) => {
        expect threshold == @threshold() and rank_of(sent.call) >= threshold
        @tally.shed += 1
      }
      :deadline => {
        longest = @timings.get(sent.call.kind)?.longest else 0s
        expect sent.deadline <= @now or sent.deadline - @now < longest
        @tally.deadline += 1
      }
      :shutdown => {
        expect @is_shut_down
        @tally.shutdown += 1
      }
      :withdrawn => {
        expect gone == sent.client
        @tally.withdrawn += 1
      }
      :abandoned => {
        expect abandoned == sent.call.journey
        @tally.withdrawn += 1
        @called_off += 1
      }
    }
  }
}

// It hasn't expired, and it has time for the shortest run of its kind, if that has run lately.
fn History.has_a_chance(self, sent: Sent) -> Bool {
  if @timings.get(sent.call.kind) is some(timings) and @now - timings.last_ended < 10s {
    if sent.deadline - @now < timings.shortest { return false }
  }

  @now < sent.deadline
}

// Its kind is slow now, and something more important has wanted a worker.
fn History.may_be_kept(self, sent: Sent) -> Bool {
  timings = @timings.get(sent.call.kind) else return false
  timings.is_slow() and @best_rank < 256 * Int(sent.call.importance)
}

// A call that has been kept doesn't pass another kept call, even if its own kind has turned quick
// since. NOTES.md has this as an open question.
fn History.may_be_passed_over(self, sent: Sent) -> Bool {
  if @may_be_kept(sent) { return true }
  sent.was_passed_over
    and @waiting.any((_, other) => other.is_ahead_of(sent) and @may_be_kept(other))
}

fn History.start(edit self) {
  (picked, refusals) = @shedder.start_next(@now)
  @check_refusals(refusals)
  run = picked else {
    @pass_over(@waiting.values())
    return
  }

  sent = @waiting.swap_remove(run.attempt.call.id) else panic("it wasn't waiting")
  expect @has_a_chance(sent)
  @pass_over(@waiting.values().filter(other => other.is_ahead_of(sent)))
  @running.push(Running { run, sent, started: @now })
  @tally.running += 1
}

// A free worker has left these calls in line, though their turn had come.
fn History.pass_over(edit self, passed: [Sent]) {
  for sent in passed {
    expect @may_be_passed_over(sent)
    @waiting[sent.call.id].was_passed_over = true
    @passed_over += 1
  }
}

fn History.complete(edit self, is_oldest: Bool) {
  if @running.is_empty() { return }
  ended = @running.remove(if is_oldest { 0 } else { @running.size - 1 })
  @shedder.complete(ended.run, @now)
  @tally.running -= 1
  if @now <= ended.sent.deadline { @tally.done += 1 } else { @tally.late += 1 }

  call = ended.sent.call
  took = @now - ended.started
  first = Timings { shortest: took, longest: took, last_ended: @now }
  @timings.get_or_insert(call.kind, first).add(took, @now)

  if ended.is_abandoned {
    @totals.wasted_work += took
    if @open.has(call.journey) { @outlived += 1 }
    return
  }

  work = @open[call.journey].work + took
  @open[call.journey] = OpenJourney {
    ..@open[call.journey],
    work,
    has_run: true,
    last_answered: @now,
  }

  if @now <= ended.sent.deadline {
    @open[call.journey].done.push(plans.Step { importance: call.importance, kind: call.kind })
  }
}

fn History.tick(edit self) {
  @check_refusals(@shedder.tick(@now))
  expect @waiting.all((_, sent) => @has_a_chance(sent))
  for name in @open.keys() {
    if not @is_busy(name) and @now - @open[name].last_answered >= journey_timeout {
      @book(name, :abandoned)
      @timed_out += 1
    }
  }
}

fn History.disconnect(edit self, client: ClientId) {
  refusals = @shedder.withdraw(client, @now)
  expect refusals.size == @waiting.count((_, sent) => sent.client == client)
  @check_refusals(refusals, gone: client)
}

fn History.shut_down(edit self) {
  @is_shut_down = true
  @check_refusals(@shedder.shut_down(@now))
  @check_report()
}

fn History.is_busy(self, journey: Name) -> Bool {
  @waiting.any((_, sent) => sent.call.journey == journey)
    or @running.any(running => running.sent.call.journey == journey and not running.is_abandoned)
}

fn History.end(edit self, journey: Name, ending: Ending) {
  if ending is :abandoned and @open.has(journey) {
    @abandon(journey)
  } else if @is_busy(journey) {
    expect @shedder.end_journey(journey, ending, @now) fails :busy
  } else if ending is :finished and @open.get(journey)?.steps_left() is some(left) and left > 0 {
    expect @shedder.end_journey(journey, ending, @now) fails :unfinished(said) and said == left
    @unfinished += 1
  } else if @open.has(journey) {
    expect @shedder.end_journey(journey, ending, @now) == (@open[journey].work, [])
    @book(journey, ending)
  } else {
    expect @shedder.end_journey(journey, ending, @now) fails :unknown
  }
}

// Its waiting calls are refused in the order that they were sent, and its running ones carry on.
fn History.abandon(edit self, journey: Name) {
  waiting = @waiting.values().filter(sent => sent.call.journey == journey)
  (work, refusals) = @shedder.end_journey(journey, :abandoned, @now)
  expect work == @open[journey].work
  expect refusals.map(refusal => (refusal.attempt.call.id, refusal.reason))
    == waiting.sorted_by(sent => sent.number).map(sent => (sent.call.id, Reason.abandoned))
  @check_refusals(refusals, abandoned: journey)

  for edit running in @running {
    if running.sent.call.journey == journey and not running.is_abandoned {
      running.is_abandoned = true
      @open[journey].has_run = true
    }
  }

  @book(journey, :abandoned)
}

fn History.book(edit self, name: Name, ending: Ending) {
  journey = @open.swap_remove(name) else panic("it wasn't open")
  if ending is :finished {
    if not journey.planned.is_empty() { @plans_finished += 1 }
    @totals.finished += 1
    @totals.useful_work += journey.work
  } else {
    if journey.has_run { @totals.broken += 1 } else { @totals.turned_away += 1 }
    @totals.wasted_work += journey.work
  }
}

fn History.check_report(self) {
  report = @shedder.report(@now)
  expect @waiting.all((_, sent) => rank_of(sent.call) < report.threshold)
  expect @waiting.size <= if @is_shut_down { 0 } else { 6 }
  expect report.calls == @sent_count and report.waiting == @waiting.size and report.tally == @tally
  expect report.door <= report.threshold and report.declined == @declined

  open_work = @open.values().sum(journey => journey.work.micros()) * 1us
  expect report.open_journeys == @open.size
  expect report.totals == Totals { ..@totals, open_work }
}

// Shuts down, takes some more steps, and lets everything end. Then nothing may be left open.
fn History.wind_up(edit self, steps: [Step]) {
  @shut_down()
  @take_steps(steps)
  while not @running.is_empty() { @take_step(:complete(true)) }
  @now += journey_timeout
  @take_step(:tick)
  expect @shedder.report(@now).open_journeys == 0
}

test "the rules hold through any history" (steps: List<Step>, after_shutdown: List<Step>) {
  var history = History()
  history.take_steps(steps)
  history.wind_up(after_shutdown)
}

fn draw_planned_step(edit rng: random.Rng) -> (Importance, Kind) {
  (Importance.all[rng.below(4)], Kind.all[rng.below(3)])
}

fn draw_step(edit rng: random.Rng) -> Step {
  client = rng.below(2)
  who = Who.all[rng.below(3)]
  match rng.below(18) {
    0..=2 => {
      importance = Importance.all[rng.below(4)]
      :submit(client, who, importance, Kind.all[rng.below(3)], rng.below(121), 1 + rng.below(4))
    }
    3..=5 => :start
    6..=8 => :complete(rng.below(2) == 0)
    9..=11 => :wait(5 * rng.below(7))  // Round numbers land exactly on deadlines and timeouts.
    12..=13 => :tick
    14 => :end(who, Ending.all[rng.below(2)])
    15 => :begin(who, List.filled_by(1 + rng.below(2), _ => draw_planned_step(edit rng)))
    16 => :follow_plan(client, who)
    else => :disconnect(client)
  }
}

// Generated lists are short, so this makes sure that no outcome goes untried.
test "the rules hold through a long history, which reaches every outcome" {
  var history = History(), rng = random.new(each(1, 2, 3))
  for _ in 0..20_000 { history.take_step(draw_step(edit rng)) }
  expect history.timed_out > 0

  history.wind_up(List.filled_by(200, _ => draw_step(edit rng)))
  tally = history.tally
  totals = history.totals
  expect [tally.done, tally.late, tally.shed, tally.deadline].all(count => count > 0)
  expect tally.shutdown > 0 and tally.withdrawn > 0
  expect totals.finished > 0 and totals.broken > 0 and totals.turned_away > 0
  expect history.declined > 0 and history.unfinished > 0 and history.plans_finished > 0
  expect history.called_off > 0 and history.outlived > 0 and history.passed_over > 0
}

test "a kept call whose kind turns quick starts, unless it's behind another kept call" {
  var history = History()
  is_behind_another = each(false, true)

  // Both kinds are timed as slow, by calls that go on needing the only worker.
  for kind in [Kind.pay, :mail] {
    history.take_steps([:submit(0, :ann, :high, kind, 10, 1), :start, :wait(50), :complete(true)])
  }

  if is_behind_another { history.take_step(:submit(0, :bob, :low, :pay, 120, 1)) }
  history.take_steps([:submit(0, :bob, :low, :mail, 120, 1), :tick, :start])
  expect history.running.is_empty()

  history.take_steps([:submit(0, :ann, :high, :mail, 120, 1), :start, :complete(true), :start])
  expect not history.timings["mail"].is_slow()
  expect history.waiting.size == if is_behind_another { 2 } else { 0 }
  expect history.running.is_empty() == is_behind_another
}

test "no decision depends on the cost that a call states" {
  var cheap = History(), dear = History(), rng = random.new(1)
  dear.stated_cost = 1h
  for _ in 0..20_000 {
    step = draw_step(edit rng)
    cheap.take_step(step)
    dear.take_step(step)
    expect cheap.shedder.report(cheap.now) == dear.shedder.report(dear.now)
  }
}
