// What the learned costs make of a rare slow run, and of a kind that really turns slow.
import ./crowds { Crowd, checkout, mixed, one_call }
import ./shops { Shop }

type QuickRuns = Int where 0 <= it <= 20
type SlowMillis = Int where 50 <= it <= 12_000

// Sends one payment, and returns whether it was done.
fn Shop.pay(edit self, cost_ms: Int, time_allowed: Duration) -> Bool {
  payer = @add(Crowd { steps: one_call(:critical, "pay", cost_ms), time_allowed }, at_once: 1)
  @drain()
  @outcome(payer).finished == 1
}

test "a rare slow call doesn't get the quick calls of its kind refused" {
  var shop = Shop()
  quick = shop.add(Crowd { spacing: 10ms, steps: one_call(:critical, "pay", 5) })
  slow = shop.add(Crowd { spacing: 8s, steps: one_call(:low, "pay", 3000), time_allowed: 1m })
  shop.serve([quick, slow], 40s)
  shop.drain()
  expect shop.outcome(quick).finished == 4000 and shop.outcome(slow).finished == 5
}

test "a rare slow payment doesn't break the other checkouts" {
  var shop = Shop(), steps = checkout(mixed, :exact)
  quick = shop.add(Crowd { steps })
  steps[3] = one_call(:critical, "pay", 3000)[0]
  slow = shop.add(Crowd { steps })
  for n in 1..=3200 {
    shop.arrive(if n % 500 == 0 { slow } else { quick })
    shop.serve([], 12ms + n % 2 * 1ms)
  }

  shop.drain()
  expect shop.outcome(quick).finished * 100 >= 3200 * 95
}

test "a kind that really turns slow is learned, and tried again after a silence" {
  var shop = Shop()
  for _ in 0..100 { expect shop.pay(5, 300ms) }
  for _ in 0..16 { expect shop.pay(500, 1m) }
  expect not shop.pay(500, 300ms)
  expect shop.report().tally.deadline == 1
  shop.serve([], 11s)
  for _ in 0..3 { expect shop.pay(5, 300ms) }
}

test "one slow run doesn't get a later burst of its kind shed" (
  slow_ms: SlowMillis,
  quick_runs_since: QuickRuns,
) {
  var shop = Shop()
  for _ in 0..400 { expect shop.pay(5, 300ms) }
  expect shop.pay(slow_ms, 1m)
  for _ in 0..quick_runs_since { expect shop.pay(5, 300ms) }

  burst = shop.add(Crowd { steps: one_call(:critical, "pay", 5), time_allowed: 1s }, at_once: 400)
  shop.drain()
  expect shop.outcome(burst).finished == 400
}
