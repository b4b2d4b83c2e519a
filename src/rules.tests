// Takes a Shedder through generated histories, and checks NOTES.md's rules from the outside: by
// what it returns and reports, against a plain record of what was sent.
import ./calls { Call, ClientId, Importance, Name, Refusal, Run }
import ./journeys { Ending }
import ./ranks
import ./shedder { Settings, Shedder }

type Who = ann | bob | cy
type Millis = Int where 0 <= it <= 120
type Burst = Int where 1 <= it <= 4

type Step =
  | submit(Who, Importance, time_allowed: Millis, Burst)
  | start
  | complete
  | wait(Millis)
  | tick
  | end(Who, Ending)
  | disconnect(Who)

data Sent { call: Call, deadline: MonotonicTime }

type History {
  shedder: Shedder,
  now: MonotonicTime,
  sent_count: Int = 0,
  waiting: Map<Name, Sent> = Map(),
  running: Deque<Run> = Deque(),
  open_work: Map<Text, Duration> = Map(),
  useful: Duration = 0s,
  wasted: Duration = 0s,
  longest_run: Duration = 0s,
}

fn rank_of(call: Call) -> Int { ranks.rank_of(0, call.journey, call.importance) }

fn History.threshold(self) -> Int { @shedder.report(@now).threshold }

fn History.take_step(edit self, step: Step) {
  match step {
    :submit(who, importance, time_allowed, burst) => {
      for _ in 0..burst { @submit(who, importance, time_allowed * 1ms) }
    }
    :start => @start()
    :complete => @complete()
    :wait(ms) => @now += ms * 1ms
    :tick => {
      @check_refusals(@shedder.tick(@now))
      expect @waiting.all((_, sent) => sent.deadline > @now)
    }
    :end(who, ending) => @end(who.name, ending)
    :disconnect(who) => {
      refusals = @shedder.withdraw(ClientId(Int(who)), @now)
      expect refusals.size == @waiting.count((_, sent) => sent.call.journey == who.name)
      @check_refusals(refusals)
    }
  }
}

fn History.submit(edit self, who: Who, importance: Importance, time_allowed: Duration) {
  @sent_count += 1
  call = Call {
    id: "c{@sent_count}",
    journey: who.name,
    importance,
    time_allowed,
    kind: "k",
    cost: 0s,
  }

  @waiting[call.id] = Sent { call, deadline: @now + time_allowed }
  _ = @open_work.get_or_insert(who.name, 0s)
  @check_refusals(@shedder.submit(ClientId(Int(who)), call, @now))
}

fn History.check_refusals(edit self, refusals: [Refusal]) {
  for refusal in refusals {
    sent = @waiting.swap_remove(refusal.attempt.call.id) else panic("it wasn't waiting")
    if refusal.reason is :shed(_) { expect rank_of(sent.call) >= @threshold() }
    if refusal.reason is :deadline { expect sent.deadline - @now <= @longest_run }
  }
}

fn History.start(edit self) {
  (picked, refusals) = @shedder.start_next(@now)
  @check_refusals(refusals)
  run = picked else {
    expect @waiting.is_empty()
    return
  }

  sent = @waiting.swap_remove(run.attempt.call.id) else panic("it wasn't waiting")
  expect @now < sent.deadline
  expect @waiting.all((_, other) => rank_of(other.call) >= rank_of(sent.call))
  @running.push_back(run)
}

fn History.complete(edit self) {
  run = @running.pop_front() else return
  @shedder.complete(run, @now)
  @open_work[run.attempt.call.journey] += @now - run.started
  @longest_run = max(@longest_run, @now - run.started)
}

fn History.end(edit self, journey: Name, ending: Ending) {
  if @waiting.any((_, sent) => sent.call.journey == journey)
      or @running.any(run => run.attempt.call.journey == journey) {
    expect @shedder.end_journey(journey, ending) fails :busy
  } else if @open_work.swap_remove(journey) is some(work) {
    expect @shedder.end_journey(journey, ending) == work
    if ending is :finished { @useful += work } else { @wasted += work }
  } else {
    expect @shedder.end_journey(journey, ending) fails :unknown
  }
}

fn History.check_report(self) {
  report = @shedder.report(@now)
  expect @waiting.all((_, sent) => rank_of(sent.call) < report.threshold)
  expect report.waiting == @waiting.size and report.tally.running == @running.size

  tally = report.tally
  answered = tally.done + tally.late + tally.shed + tally.deadline + tally.withdrawn
  expect report.calls == @sent_count and answered == @sent_count - @waiting.size - @running.size

  expect report.open_journeys == @open_work.size
  expect report.totals.open_work.micros() == @open_work.values().sum(work => work.micros())
  expect report.totals.useful_work == @useful and report.totals.wasted_work == @wasted
}

test "the rules hold through any history" (steps: List<Step>) {
  now = Clock.monotonic()
  settings = Settings { target_delay: 10ms, max_waiting: 6, journey_timeout: 1h }
  var history = History { shedder: Shedder(settings, now), now }
  for step in steps {
    history.take_step(step)
    history.check_report()
  }
}
