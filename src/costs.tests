import random

test "each kind's estimate comes from its own runs" {
  var costs = Costs(slow_after: 200ms)
  now = Clock.monotonic()
  for took in [10ms, 30ms, 20ms] { costs.learn("search", :normal, took, now) }
  costs.learn("pay", :normal, 100ms, now)
  expect costs.list() == [("pay", 100ms), ("search", 20ms)]
  expect costs.trusted("ship", now) is none
  expect costs.expected("pay", :normal) == 100ms and costs.expected("ship", :normal) == 40ms
}

test "a kind that hasn't run is taken to be like the others, but for less important slow ones" {
  var costs = Costs(slow_after: 200ms)
  now = Clock.monotonic()
  costs.learn("search", :low, 10ms, now)
  costs.learn("export", :normal, 2s, now)
  expect Importance.all.map(importance => costs.expected("ship", importance))
    == [10ms, 10ms, 105ms, 105ms]
}

test "an estimate follows a lasting change, and is only nudged by one odd run" {
  var costs = Costs(slow_after: 200ms)
  now = Clock.monotonic()
  for _ in 0..100 { costs.learn("pay", :normal, 10ms, now) }
  costs.learn("pay", :normal, 90ms, now)
  expect costs.trusted("pay", now) == 10ms and 14ms <= costs.expected("pay", :normal) <= 15ms
  for _ in 0..40 { costs.learn("pay", :normal, 90ms, now) }
  expect costs.trusted("pay", now) == 90ms and 89ms <= costs.expected("pay", :normal) <= 93ms

  // The first runs after the change looked odd, and their excess fades slowly.
  for _ in 0..500 { costs.learn("pay", :normal, 90ms, now) }
  expect 89ms <= costs.expected("pay", :normal) <= 90ms
}

test "a kind has turned slow once 9 of its last 16 runs were" {
  var costs = Costs(slow_after: 200ms)
  now = Clock.monotonic()
  for _ in 0..100 { costs.learn("pay", :normal, 5ms, now) }
  for _ in 0..8 { costs.learn("pay", :normal, 500ms, now) }
  expect costs.list() == [("pay", 5ms)]
  costs.learn("pay", :normal, 500ms, now)
  expect costs.list() == [("pay", (9 * 500ms + 7 * 5ms) / 16)]
  for _ in 0..7 { costs.learn("pay", :normal, 500ms, now) }
  expect costs.list() == [("pay", 500ms)]
}

test "a kind that's mostly quick isn't shut out by a chance streak of longer runs" {
  var costs = Costs(slow_after: 200ms), rng = random.new(1)
  now = Clock.monotonic()
  costs.learn("pay", :normal, 4ms, now)
  for _ in 0..5000 {
    costs.learn("pay", :normal, if rng.below(4) == 0 { 68ms } else { 4ms }, now)
    expect costs.trusted("pay", now) is some(cost) and cost < 60ms
  }
}

test "an old estimate isn't trusted, and a quicker run replaces it" {
  var costs = Costs(slow_after: 200ms)
  now = Clock.monotonic()
  costs.learn("pay", :normal, 1h, now)
  expect costs.trusted("pay", now + 9999ms) == 1h
  expect costs.trusted("pay", now + 10s) is none
  costs.learn("pay", :normal, 5ms, now + 10s)
  expect costs.trusted("pay", now + 10s) == 5ms and costs.expected("pay", :normal) == 5ms
}

test "with too many kinds, the one that ran longest ago is forgotten" {
  var costs = Costs(slow_after: 200ms)
  now = Clock.monotonic()
  for n in 0..max_kinds { costs.learn("kind-{n}", :normal, 1ms, now) }
  costs.learn("kind-0", :normal, 1ms, now)
  costs.learn("another", :normal, 1ms, now)
  expect costs.list().size == max_kinds
  expect costs.trusted("kind-0", now) == 1ms and costs.trusted("kind-1", now) is none
}

type QuickMillis = Int where 0 <= it <= 100
type SlowMillis = Int where 100 <= it <= 3_600_000
type QuickRuns = Int where 1 <= it <= 40
type PauseSeconds = Int where 0 <= it <= 20

// Some quick runs and then a slow one, with a silence before each of the two.
data Round { pauses: [PauseSeconds; 2], quick_runs: QuickRuns, slow_ms: SlowMillis }

test "wherever lone slow runs come, a call that has time for a quick run is never refused" (
  quick_ms: QuickMillis,
  rounds: List<Round>,
) {
  var costs = Costs(slow_after: 200ms), now = Clock.monotonic()
  for round in rounds {
    now += round.pauses[0] * 1s
    for _ in 0..round.quick_runs {
      costs.learn("pay", :normal, quick_ms * 1ms, now)
      expect costs.trusted("pay", now) == quick_ms * 1ms
    }

    now += round.pauses[1] * 1s
    costs.learn("pay", :normal, round.slow_ms * 1ms, now)
    expect costs.trusted("pay", now) == quick_ms * 1ms
  }
}
