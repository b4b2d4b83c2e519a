import ./calls { Importance, Name }

const team = ClientId(0)

fn call_in(journey: Name, importance: Importance = :normal, time_allowed: Duration = 1h) -> Call {
  Call { id: journey, journey, importance, time_allowed, kind: "k", cost: 10ms }
}

fn ids_of(refusals: [Refusal]) -> List<Text> { refusals.map(refusal => refusal.attempt.call.id) }

test "a call that arrives with no time is refused" {
  var shedder = Shedder(Settings {})
  now = Clock.monotonic()
  expect ids_of(shedder.submit(team, call_in("a", time_allowed: 0s), now)) == ["a"]
  expect shedder.start_next(now).0 is none
}

test "a worker passes over a call at the instant that it expires" {
  var shedder = Shedder(Settings {})
  now = Clock.monotonic()
  _ = shedder.submit(team, call_in("a", :high, 5ms), now)
  _ = shedder.submit(team, call_in("b", :low, 5001us), now)
  (run, refusals) = shedder.start_next(now + 5ms)
  expect run?.attempt.call.id == "b"
  expect ids_of(refusals) == ["a"]
}

test "a tick refuses only the calls that have expired" {
  var shedder = Shedder(Settings {})
  now = Clock.monotonic()
  _ = shedder.submit(team, call_in("a", time_allowed: 40ms), now)
  expect shedder.tick(now + 39ms) == []
  expect ids_of(shedder.tick(now + 40ms)) == ["a"]
}

test "a waiting call is refused as soon as its typical cost no longer fits" {
  var shedder = Shedder(Settings {})
  now = Clock.monotonic()
  shedder.costs.learn("k", 30ms, now)
  _ = shedder.submit(team, call_in("a", time_allowed: 100ms), now)
  expect shedder.tick(now + 70ms) == []
  expect ids_of(shedder.tick(now + 71ms)) == ["a"]
}

test "a retry goes behind the calls that already wait at its rank" {
  var shedder = Shedder(Settings {})
  now = Clock.monotonic()
  _ = shedder.submit(team, Call { ..call_in("j", time_allowed: 5ms), id: "a" }, now)
  _ = shedder.submit(team, Call { ..call_in("j"), id: "b" }, now)
  expect ids_of(shedder.tick(now + 10ms)) == ["a"]
  _ = shedder.submit(team, Call { ..call_in("j"), id: "a" }, now + 10ms)
  expect shedder.start_next(now + 10ms).0?.attempt.call.id == "b"
}
