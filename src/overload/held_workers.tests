// How the threshold and the door fit the workers that slow runs don't hold.
import /src/calls { Importance }
import ./crowds { Crowd, Overload, checkout, evenly, mixed, one_call, patient_calls, repeating }
import ./shops { Shop, default_workers, percent_of_capacity, warm_shop }

type Held = Int where 1 <= it < default_workers
type SlowSeconds = Int where 1 <= it <= 3600
type SomeHeld = Int where 1 <= it <= 6
type FewHeld = Int where 1 <= it <= 4
type ExportMillis = Int where 100 <= it <= 6000

// A fresh shop, in which this many workers run one export after another.
fn shop_with_exports(
  count: Int,
  cost_ms: Int = 600_000,
  importance: Importance = :critical,
) -> Shop {
  var shop = Shop()
  _ = shop.add(repeating("export", cost_ms, importance), at_once: count)
  shop.start_runs()
  shop
}

// Sends three times the checkouts that the free workers can do.
fn Shop.check_plans_finish(edit self, free_workers: Int, time: Duration) {
  shoppers = @add(evenly(60 * free_workers, checkout(mixed, :exact), gives_plan: true))
  @serve([shoppers], time)
  @drain()
  expect @outcome(shoppers).useful >= time * free_workers * 75 / 100
  expect @outcome(shoppers).wasted <= time * free_workers * 10 / 100
}

test "while slow calls hold six workers, what the other two can't do is shed early" {
  var shop = shop_with_exports(6, importance: each(Importance.critical, :low)), total_delay = 0s
  callers = shop.add(patient_calls(300))
  shop.serve([callers], 5s)
  for _ in 0..25 {
    total_delay += shop.report().delay
    shop.serve([callers], 1s)
  }

  shop.drain()
  tally = shop.report().tally
  expect tally.done >= 2600 and tally.deadline == 0 and tally.late == 0
  expect total_delay / 25 < 250ms
  expect shop.outcomes.all(outcome => outcome.longest_wait <= 2s)
}

test "however few workers are free, and whatever holds the rest, the line never grows old" (
  held: Held,
  seconds: SlowSeconds,
  importance: Importance,
  overload: Overload,
) {
  var shop = shop_with_exports(held, seconds * 1000, importance)
  callers = shop.add(patient_calls(overload * 50 * (default_workers - held)))
  for _ in 0..60 {
    shop.serve([callers], 100ms)
    expect shop.report().delay < 1s
  }

  expect shop.outcomes.all(outcome => outcome.longest_wait <= 2s)
}

test "when every worker is held, a few calls outwait a short stall, and none waits for long" {
  var shop = each(Shop(), warm_shop())
  shop.drain()
  _ = shop.add(repeating("export", 600_000), at_once: default_workers)
  early = shop.add(Crowd { steps: one_call(:normal, "k", 20), time_allowed: 1m }, at_once: 3)
  shop.serve([], 1s)
  expect shop.outcome(early).abandoned == 0

  callers = shop.add(patient_calls(each(1, 300)))
  for _ in 0..200 {
    shop.serve([callers], 100ms)
    expect shop.report().delay < 5s
  }
}

test "while slow calls hold some workers, the others' time goes to plans that finish" {
  held = each(4, 1)
  var shop = shop_with_exports(held, importance: each(Importance.critical, :low))
  shop.check_plans_finish(default_workers - held, 30s)
}

test "whenever workers come to be held, and by whatever calls, the plans that are begun finish" (
  held: SomeHeld,
  importance: Importance,
  is_warm: Bool,
) {
  var shop = if is_warm { warm_shop() } else { Shop() }
  _ = shop.add(repeating("export", 3_000_000, importance), at_once: held)
  shop.serve([], 100ms)
  shop.check_plans_finish(default_workers - held, 20s)
}

test "one caller who repeats a slow call doesn't shut the door" {
  var shop = shop_with_exports(1, 5000)
  shoppers = shop.add(evenly(40, checkout(mixed, :exact), gives_plan: true))
  shop.serve([shoppers], 40s)
  shop.drain(more_like: [shoppers])
  outcome = shop.outcome(shoppers)
  expect outcome.finished * 100 >= 1600 * 99
}

test "while four callers repeat a slow call, the other workers' time goes to plans that finish" {
  var shop = shop_with_exports(4, 5000)
  shop.check_plans_finish(4, 30s)
}

test "slow calls, in plans or not, get no plan declined that the other workers have room for" (
  held: FewHeld,
  cost_ms: ExportMillis,
  importance: Importance,
  gives_plan: Bool,
) {
  var shop = Shop()
  exporters = Crowd { steps: one_call(importance, "export", cost_ms), gives_plan, time_allowed: 1m }
  shoppers =
    shop.add(evenly(5 * (default_workers - held), checkout(mixed, :exact), gives_plan: true))
  for _ in 0..3 {
    _ = shop.add(exporters, at_once: held)
    shop.serve([shoppers], cost_ms * 1ms + 100ms)
  }

  expect shop.outcomes.all(outcome => outcome.declined == 0 and outcome.abandoned == 0)
}

test "under overload, the capacity goes to plans that finish, though each has a slow step" {
  var shop = Shop(), steps = checkout(mixed, :exact)
  pay_ms = each(300, 1000)
  steps[3] = one_call(:critical, "pay", pay_ms)[0]
  spacing = pay_ms * 1ms / (3 * default_workers)
  crowd = Crowd { spacing, steps, gives_plan: true, time_allowed: 3s }
  shop.serve([shop.add(crowd)], 5s)
  shoppers = shop.add(crowd)
  shop.serve([shoppers], 30s)
  shop.drain(more_like: [shoppers])
  outcome = shop.outcome(shoppers)
  expect percent_of_capacity(outcome.useful, 30s) >= 75
  expect percent_of_capacity(outcome.wasted, 30s) <= 5
}
