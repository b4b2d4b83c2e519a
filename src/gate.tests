// A gate for one worker, which has 100 ms of capacity by its first adjustment. Each of the first
// `ranks` ranks has offered 1 ms of work.
fn gate_with_demand(ranks: Rank) -> Gate {
  var gate = Gate(1, 100ms, Clock.monotonic())
  for rank in 0..ranks { gate.note_demand(rank, 1ms) }
  gate
}

fn Gate.next_threshold(edit self, delay: Duration, has_idle_worker: Bool = false) -> Threshold {
  @adjust(Pressure { delay, has_idle_worker }, free_workers: 1, @adjusted + 100ms)
  @threshold
}

test "nothing is shed until the delay is over its target" {
  var calm = gate_with_demand(500), congested = gate_with_demand(500)
  expect calm.next_threshold(100ms) == rank_count
  expect congested.next_threshold(101ms) == 100
}

test "a longer delay sheds more, but half of the capacity is always used" {
  var slow = gate_with_demand(500), stalled = gate_with_demand(500), light = gate_with_demand(50)
  expect slow.next_threshold(900ms) == 75
  expect stalled.next_threshold(1h) == 50
  expect light.next_threshold(1h) == rank_count
}

test "a missed deadline counts as overload, even with no delay to see" {
  var gate = gate_with_demand(500)
  gate.note_missed_deadline()
  expect gate.next_threshold(0s) == 103
}

test "a journey that's too large to fit is still let in when the line is short" {
  var gate = gate_with_demand(0)
  gate.note_demand(7, 10s)
  expect gate.next_threshold(1s) == 7
  expect gate.next_threshold(0s) == 8
}

test "the gate opens fully once the overload is over, and forgets it" {
  var gate = gate_with_demand(500)
  expect gate.next_threshold(1s) < 100
  for _ in 0..200 { _ = gate.next_threshold(0s) }
  expect gate.threshold == rank_count and gate.demand.is_empty()
}

test "idle workers raise the threshold in steps that double, until calls wait too long" {
  var gate = gate_with_demand(0)
  for rank in 0..rank_count { gate.note_demand(rank, 1h) }
  expect gate.next_threshold(1s) == 0
  expect gate.next_threshold(0s, has_idle_worker: true) == 1
  expect gate.next_threshold(0s, has_idle_worker: true) == 3
  expect gate.next_threshold(0s, has_idle_worker: true) == 7

  // The demand of the ranks that were let in is forgotten, so a delay doesn't shut them out again.
  expect gate.next_threshold(1s) == 7
  expect gate.next_threshold(0s, has_idle_worker: true) == 8
  for _ in 0..9 { _ = gate.next_threshold(0s, has_idle_worker: true) }
  expect gate.threshold == rank_count
}

test "a busy moment between two idle ones doesn't shorten the steps" {
  var gate = gate_with_demand(0)
  for rank in 0..rank_count { gate.note_demand(rank, 1h) }
  expect gate.next_threshold(1s) == 0
  for _ in 0..10 {
    _ = gate.next_threshold(0s, has_idle_worker: true)
    _ = gate.next_threshold(0s)
  }

  expect gate.threshold == rank_count
}
