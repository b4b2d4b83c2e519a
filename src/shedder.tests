import ./calls { Importance, Name }

const team = ClientId(0)

fn call_in(journey: Name, importance: Importance = :normal, time_allowed: Duration = 1h) -> Call {
  Call { id: journey, journey, importance, time_allowed, kind: "k", cost: 10ms }
}

fn ids_of(refusals: [Refusal]) -> List<Text> { refusals.map(refusal => refusal.attempt.call.id) }

test "a call that arrives with no time is refused" {
  now = Clock.monotonic()
  var shedder = Shedder(Settings {}, now)
  expect ids_of(shedder.submit(team, call_in("a", time_allowed: 0s), now)) == ["a"]
  expect shedder.start_next(now).0 is none
}

test "a worker passes over a call at the instant that it expires" {
  now = Clock.monotonic()
  var shedder = Shedder(Settings {}, now)
  _ = shedder.submit(team, call_in("a", :high, 5ms), now)
  _ = shedder.submit(team, call_in("b", :low, 5001us), now)
  (run, refusals) = shedder.start_next(now + 5ms)
  expect run?.attempt.call.id == "b"
  expect ids_of(refusals) == ["a"]
}

test "a tick refuses only the calls that have expired" {
  now = Clock.monotonic()
  var shedder = Shedder(Settings {}, now)
  _ = shedder.submit(team, call_in("a", time_allowed: 40ms), now)
  expect shedder.tick(now + 39ms) == []
  expect ids_of(shedder.tick(now + 40ms)) == ["a"]
}

test "a waiting call is refused as soon as its typical cost no longer fits" {
  now = Clock.monotonic()
  var shedder = Shedder(Settings {}, now)
  shedder.costs.learn("k", :normal, 30ms, now)
  _ = shedder.submit(team, call_in("a", time_allowed: 100ms), now)
  expect shedder.tick(now + 70ms) == []
  expect ids_of(shedder.tick(now + 71ms)) == ["a"]
}

test "a retry goes behind the calls that already wait at its rank" {
  now = Clock.monotonic()
  var shedder = Shedder(Settings {}, now)
  _ = shedder.submit(team, Call { ..call_in("j", time_allowed: 5ms), id: "a" }, now)
  _ = shedder.submit(team, Call { ..call_in("j"), id: "b" }, now)
  expect ids_of(shedder.tick(now + 10ms)) == ["a"]
  _ = shedder.submit(team, Call { ..call_in("j"), id: "a" }, now + 10ms)
  expect shedder.start_next(now + 10ms).0?.attempt.call.id == "b"
}

test "a full line sheds its worse half, and later calls of those journeys too" {
  now = Clock.monotonic()
  var shedder = Shedder(Settings { max_waiting: 3 }, now)
  for call in [call_in("a", :low), call_in("b", :high), call_in("c", :normal)] {
    expect shedder.submit(team, call, now) == []
  }

  expect ids_of(shedder.submit(team, call_in("d", :critical), now)) == ["a", "c"]
  expect ids_of(shedder.submit(team, call_in("c", :normal), now)) == ["c"]
  expect shedder.submit(team, call_in("b", :high), now) == []
}

test "calls with no chance don't crowd out the rest" {
  now = Clock.monotonic()
  var shedder = Shedder(Settings {}, now)
  shedder.costs.learn("k", :normal, 10ms, now)
  for _ in 0..1000 { _ = shedder.submit(team, call_in("hasty", :high, 1ms), now) }
  _ = shedder.submit(team, call_in("patient", :low), now)
  expect shedder.tick(now + 1s) == []
}

test "a burst that arrived before any cost was known is shed once it is" {
  now = Clock.monotonic()
  var shedder = Shedder(Settings {}, now)
  for n in 0..300 { expect shedder.submit(team, call_in("j{n}"), now) == [] }
  shedder.complete(shedder.start_next(now).0 else panic("nothing started"), now + 10ms)
  expect shedder.tick(now + 100ms).size > 280
}

test "a call that arrives during a shutdown is refused" {
  now = Clock.monotonic()
  var shedder = Shedder(Settings {}, now)
  expect shedder.shut_down(now) == []
  expect shedder.submit(team, call_in("a"), now).map(refusal => refusal.reason) == [:shutdown]
}

fn plan_of(importances: [Importance]) -> Plan {
  importances.map(importance => plans.Step { importance, kind: "k" })
}

test "a plan is declined by its least important step, as soon as that would be shed" {
  now = Clock.monotonic()
  var shedder = Shedder(Settings { max_waiting: 0 }, now)
  expect shedder.submit(team, call_in("a", :normal), now).size == 1
  door = ranks.rank_of(0, "a", :normal)
  expect shedder.begin("b", plan_of([:high, :low, :critical]), now)
    == :declined(ranks.rank_of(0, "b", :low), door)
  expect shedder.end_journey("b", :abandoned, now) fails :unknown

  // The door is shut to a plan of just its own rank.
  _ = shedder.end_journey("a", :abandoned, now)
  expect shedder.begin("a", plan_of([:normal]), now) == :declined(door, door)
  expect shedder.begin("b", plan_of([:high, :critical]), now) == :begun
  expect shedder.begin("b", plan_of([:low]), now) == :already
  report = shedder.report(now)
  expect report.door == door and report.declined == 2 and report.calls == 1
}

test "a plan that arrives during a shutdown is declined, unless its journey is open" {
  now = Clock.monotonic()
  var shedder = Shedder(Settings {}, now)
  expect shedder.begin("a", plan_of([:low]), now) == :begun
  expect shedder.shut_down(now) == []
  expect shedder.begin("a", plan_of([:low]), now) == :already
  expect shedder.begin("b", plan_of([:critical]), now) == :shutdown
  expect shedder.report(now).declined == 1 and shedder.report(now).open_journeys == 1
}

// A shedder whose one worker has nothing to do, and takes 10 ms for a call.
fn idle_shedder(now: MonotonicTime) -> Shedder {
  var shedder = Shedder(Settings {}, now)
  shedder.costs.learn("k", :normal, 10ms, now)
  shedder
}

test "steps that haven't been sent close the door, unless their journeys are abandoned" {
  now = Clock.monotonic()
  var shedder = idle_shedder(now)
  is_abandoned = each(false, true)
  for n in 0..10 {
    expect shedder.begin("j{n}", plan_of([:low, :low, :low]), now) == :begun
    if is_abandoned { _ = shedder.end_journey("j{n}", :abandoned, now) }
  }

  _ = shedder.tick(now + 50ms)
  report = shedder.report(now + 50ms)
  expect report.threshold == 1024 and (report.door == 1024) == is_abandoned
}

test "the door counts a call once, as a step of its plan or else by itself" {
  now = Clock.monotonic()
  var shedder = idle_shedder(now)
  importance = each(Importance.low, :normal)
  for n in 0..10 {
    expect shedder.begin("j{n}", plan_of([:low]), now) == :begun
    expect shedder.submit(team, call_in("j{n}", importance), now) == []
  }

  _ = shedder.tick(now + 50ms)
  report = shedder.report(now + 50ms)
  expect report.threshold == 1024 and (report.door == 1024) == (importance is :low)
}

test "a call that's called off isn't a missed deadline, even if it has run out of time" {
  now = Clock.monotonic()
  var shedder = idle_shedder(now)
  for _ in 0..100 { _ = shedder.submit(team, call_in("gone", :high, 20ms), now) }
  _ = shedder.submit(team, call_in("stays", :low), now)
  (_, refusals) = shedder.end_journey("gone", :abandoned, now + 25ms)
  expect refusals.map(refusal => refusal.reason) == List.filled(100, calls.Reason.abandoned)

  // A missed deadline would have brought the threshold down to fit all that demand.
  expect shedder.tick(now + 50ms) == []
  expect shedder.report(now + 50ms).threshold == 1024
}

// Sends a plan of 10 ms before each of these adjustments, and returns the door after the last.
fn Shedder.door_after(edit self, adjustments: Int, from: MonotonicTime) -> Threshold {
  for n in 1..=adjustments {
    _ = @begin("quick-{n}-of-{adjustments}", plan_of([:low]), from + n * 50ms)
    _ = @tick(from + n * 50ms)
  }

  @door.limit()
}

test "a plan with a slow step reserves a worker at the door, until its journey ends" {
  now = Clock.monotonic()
  (is_abandoned, journey_timeout, is_reserved) =
    each((false, 1h, true), (true, 1h, false), (false, 1s, false))
  var shedder = Shedder(Settings { journey_timeout }, now)
  shedder.costs.learn("k", :normal, 10ms, now)
  shedder.costs.learn("export", :normal, 1h, now)
  expect shedder.begin("j", [plans.Step { importance: :low, kind: "export" }], now) == :begun
  if is_abandoned { _ = shedder.end_journey("j", :abandoned, now) }
  expect (shedder.door_after(40, from: now) < 1024) == is_reserved

  // An idle server stops believing it.
  expect shedder.door_after(50, from: now + 2s) == 1024
}
