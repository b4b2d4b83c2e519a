import ./calls { ClientId }

// A call that's answered now, after that much work. If there's none, it's refused.
fn Ledger.whole_call(edit self, journey: Name, work: Duration?, now: MonotonicTime) {
  call = Call { id: "c", journey, importance: :low, time_allowed: 1h, kind: "k", cost: 0s }
  arrived = now - (work else 0s)
  attempt = Attempt { ticket: 0, client: ClientId(0), call, rank: 0, arrived }
  @arrive(journey, attempt.ticket, arrived)
  if work is none {
    _ = @refuse(attempt, :deadline, now)
  } else {
    @complete(@start(attempt, arrived), now)
  }
}

test "a journey's work is useful if it finishes, and wasted if it doesn't" {
  var ledger = Ledger(30s)
  now = Clock.monotonic()
  for name in ["won", "won", "lost", "going"] { ledger.whole_call(name, 10ms, now) }
  for name in ["lost", "shut-out"] { ledger.whole_call(name, none, now) }
  expect ledger.end("won", :finished) == 20ms
  expect ledger.end("lost", :abandoned) == 10ms
  expect ledger.end("shut-out", :abandoned) == 0s
  expect ledger.end("won", :abandoned) fails :unknown
  expect ledger.totals == Totals {
    finished: 1,
    broken: 1,
    turned_away: 1,
    useful_work: 20ms,
    wasted_work: 10ms,
    open_work: 10ms,
  }
}

test "a journey can't finish or time out while a call is unanswered" {
  var ledger = Ledger(30s)
  now = Clock.monotonic()
  ledger.whole_call("j", 1ms, now)
  ledger.arrive("j", 0, now)
  ledger.whole_call("j", none, now)
  ledger.abandon_timed_out(now + 1h)
  expect ledger.end("j", :finished) fails :busy
}

test "the timeout counts from a journey's last answer" {
  var ledger = Ledger(30s)
  now = Clock.monotonic()
  ledger.whole_call("a", 1ms, now)
  ledger.whole_call("b", 2ms, now + 1s)
  ledger.whole_call("a", 4ms, now + 2s)
  ledger.abandon_timed_out(now + 30999ms)
  expect ledger.totals.wasted_work == 0s
  ledger.abandon_timed_out(now + 31s)
  expect ledger.totals.wasted_work == 2ms and ledger.open_count() == 1
}

test "with too many quiet journeys, the quietest is abandoned" {
  var ledger = Ledger(30s, max_quiet: 2)
  now = Clock.monotonic()
  for name in ["a", "b", "a", "c"] { ledger.whole_call(name, 1ms, now) }
  expect ledger.totals.broken == 1
  expect ledger.end("b", :finished) fails :unknown
  expect ledger.end("a", :finished) == 2ms
}

test "a journey that has only begun is quiet" {
  var ledger = Ledger(30s, max_quiet: 2)
  now = Clock.monotonic()
  for name in ["a", "b", "c"] {
    ledger.begin(name, [Step { importance: :low, kind: "k" }], 0, now)
  }

  expect not ledger.is_open("a") and ledger.open_count() == 2
  ledger.abandon_timed_out(now + 30s)
  expect ledger.totals == Totals { turned_away: 3 }
}
