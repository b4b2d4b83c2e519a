// High calls have offered this much work in each of many 100 ms.
fn needs_of(workers: WorkerCount, work: Duration, time_allowed: Duration = 5s) -> Needs {
  now = Clock.monotonic()
  var needs = Needs(workers, 100ms, now)
  for _ in 0..100 {
    needs.note_demand(:high, work)
    needs.note_deadline(:high, time_allowed, now)
    needs.adjust(100ms)
  }

  needs
}

// How many calls of 2 s can be started, one after another.
fn Needs.room(self, importance: Importance) -> Int {
  var taken = 0
  while taken < @workers and @can_spare_worker(importance, 2s, taken) { taken += 1 }
  taken
}

test "only calls that are less important than the work are kept" {
  needs = needs_of(8, 200ms)
  expect Importance.all.map(importance => needs.room(importance)) == [8, 8, 5, 5]
}

test "enough whole workers are left for the work to fill 90% of them" {
  expect [0ms, 89ms, 91ms, 620ms, 700ms, 1h].map(work => needs_of(8, work).room(:low))
    == [7, 7, 6, 1, 0, 0]
}

test "no call is kept once the work has stopped for a while" {
  var needs = needs_of(8, 800ms)
  for _ in 0..256 { needs.adjust(100ms) }
  expect needs.room(:low) == 8
}

test "the only worker is spared if the work is easy, and has time to wait" {
  expect needs_of(1, 79ms).room(:low) == 1
  expect needs_of(1, 81ms).room(:low) == 0
  expect needs_of(1, 10ms, time_allowed: 2s).room(:low) == 0
}

test "a short deadline is remembered among long ones, but not forever" {
  var needs = needs_of(1, 10ms, time_allowed: 300ms)
  needs.note_deadline(:critical, 1m, Clock.monotonic() + 12s)
  expect needs.room(:low) == 0
  needs.note_deadline(:critical, 1m, Clock.monotonic() + 13s)
  expect needs.room(:low) == 1
}

type WorkMillis = Int where 1 <= it <= 800
type Lull = Int where 0 <= it <= 32
type LongSeconds = Int where 13 <= it <= 3600
type Taken = Int where 0 <= it < 8

test "a lull never gives away a worker that's needed, if it wouldn't be back in time" (
  work_ms: WorkMillis,
  lull: Lull,
  seconds: LongSeconds,
  taken: Taken,
) {
  var needs = needs_of(8, work_ms * 1ms)
  for _ in 0..lull { needs.adjust(100ms) }
  if needs.can_spare_worker(:low, seconds * 1s, taken) { expect (7 - taken) * 100 >= work_ms }
}
