fn Journeys.whole_call(edit self, name: Name, work: Duration?, now: MonotonicTime) {
  @call_arrived(name, 0, now)
  if work is not none { @call_started(name) }
  @call_answered(name, work, now)
}

test "a journey's work is useful if it finishes, and wasted if it doesn't" {
  var journeys = Journeys(30s)
  now = Clock.monotonic()
  for name in ["won", "won", "lost", "going"] { journeys.whole_call(name, 10ms, now) }
  for name in ["lost", "shut-out"] { journeys.whole_call(name, none, now) }
  expect journeys.end("won", :finished) == 20ms
  expect journeys.end("lost", :abandoned) == 10ms
  expect journeys.end("shut-out", :abandoned) == 0s
  expect journeys.end("won", :abandoned) fails :unknown
  expect journeys.totals == Totals {
    finished: 1,
    broken: 1,
    turned_away: 1,
    useful_work: 20ms,
    wasted_work: 10ms,
    open_work: 10ms,
  }
}

test "a journey can't finish or time out while a call is unanswered" {
  var journeys = Journeys(30s)
  now = Clock.monotonic()
  journeys.whole_call("j", 1ms, now)
  journeys.call_arrived("j", 0, now)
  journeys.whole_call("j", none, now)
  journeys.abandon_timed_out(now + 1h)
  expect journeys.end("j", :finished) fails :busy
}

test "the timeout counts from a journey's last answer" {
  var journeys = Journeys(30s)
  now = Clock.monotonic()
  journeys.whole_call("a", 1ms, now)
  journeys.whole_call("b", 2ms, now + 1s)
  journeys.whole_call("a", 4ms, now + 2s)
  journeys.abandon_timed_out(now + 30999ms)
  expect journeys.totals.wasted_work == 0s
  journeys.abandon_timed_out(now + 31s)
  expect journeys.totals.wasted_work == 2ms and journeys.open_count() == 1
}

test "with too many quiet journeys, the quietest is abandoned" {
  var journeys = Journeys(30s, max_quiet: 2)
  now = Clock.monotonic()
  for name in ["a", "b", "a", "c"] { journeys.whole_call(name, 1ms, now) }
  expect journeys.totals.broken == 1
  expect journeys.end("b", :finished) fails :unknown
  expect journeys.end("a", :finished) == 2ms
}

test "a journey that has only begun is quiet" {
  var journeys = Journeys(30s, max_quiet: 2)
  now = Clock.monotonic()
  for name in ["a", "b", "c"] {
    journeys.begin(name, [Step { importance: :low, kind: "k" }], 0, now)
  }

  expect not journeys.is_open("a") and journeys.open_count() == 2
  journeys.abandon_timed_out(now + 30s)
  expect journeys.totals == Totals { turned_away: 3 }
}
