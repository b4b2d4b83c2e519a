// What a Shedder achieves for crowds of shoppers.
import ./calls { Importance }
import ./plans
import ./overload/crowds {
  Crowd, Step, all, checkout, checkout_cost_ms, checkout_steps, evenly, mixed, one_call,
  patient_calls, repeating, think_time,
}
import ./overload/shops { Outcome, Shop, default_workers, percent_of_capacity, warm_shop }

// What a crowd achieves in ten seconds, once the threshold has had three to settle.
fn settled_outcome(crowd: Crowd) -> Outcome {
  var shop = warm_shop()
  shop.serve([shop.add(crowd)], 3s)
  settled = shop.add(crowd)
  shop.serve([settled], 10s)
  shop.outcome(settled)
}

test "every checkout finishes while there's room" {
  expect settled_outcome(Crowd { percent_of_capacity: 70 }).abandoned == 0
}

test "under overload, the capacity goes to checkouts that finish" {
  crowd = Crowd { percent_of_capacity: each(150, 500, 2000), time_allowed: each(300ms, 1m) }
  outcome = settled_outcome(crowd)
  expect percent_of_capacity(outcome.useful, 10s) >= 85
  expect percent_of_capacity(outcome.wasted, 10s) <= 5
}

test "shedding calls at random wastes most of it" {
  outcome = settled_outcome(Crowd { percent_of_capacity: 500, keeps_journey: false })
  expect percent_of_capacity(outcome.wasted, 10s) >= 55
}

test "deadlines that are shorter than the target delay still move the threshold" {
  outcome = settled_outcome(Crowd { percent_of_capacity: 500, time_allowed: 40ms })
  expect percent_of_capacity(outcome.useful, 10s) >= 70
}

test "a sudden flood of less important work doesn't cost an important checkout" {
  var shop = warm_shop()
  important = shop.add(Crowd { percent_of_capacity: 40, steps: checkout(all(:high), :scattered) })
  flood = shop.add(Crowd { percent_of_capacity: 1000, steps: checkout(all(:low), :scattered) })
  shop.serve([important, flood], 5s)
  expect shop.outcome(important).finished > 250 and shop.outcome(important).abandoned == 0
  expect shop.outcome(flood).finished > 250
}

test "shedding stops soon after the overload does" {
  var shop = warm_shop()
  shop.serve([shop.add(Crowd { percent_of_capacity: 1000 })], 5s)
  shop.serve([shop.add(Crowd { percent_of_capacity: 50 })], 2s)
  later = shop.add(Crowd { percent_of_capacity: 50 })
  shop.serve([later], 3s)
  expect shop.outcome(later).abandoned == 0
}

test "shoppers who retry get through a rush about as fast as the workers allow" {
  var shop = warm_shop()

  // This is two seconds of work.
  shop.serve(
    [shop.add(Crowd { percent_of_capacity: 2000, time_allowed: 1m, retry_after: 5ms })],
    100ms,
  )
  shop.serve([], 5s)
  expect shop.still_here() == 0
}

type FewWorkers = Int where 1 <= it <= 3
type RushMillis = Int where 1 <= it <= 100
type PauseMillis = Int where 2 <= it <= 200

test "however soon shoppers retry, a rush is over in twice the time that its work takes" (
  workers: FewWorkers,
  rush_ms: RushMillis,
  pause_ms: PauseMillis,
  is_patient: Bool,
) {
  var shop = warm_shop(workers)
  time_allowed = if is_patient { 1m } else { 100ms }
  crowd = Crowd { percent_of_capacity: 2000, time_allowed, retry_after: pause_ms * 1ms }
  shop.serve([shop.add(crowd)], rush_ms * 1ms)
  work = shop.still_here() * checkout_cost_ms * 1ms / workers

  // The last shopper also has to think, and may pause before each step.
  shop.serve([], 2 * work + checkout_steps.size * (think_time + pause_ms * 1ms))
  expect shop.still_here() == 0
}

test "with room for everyone, hardly any plan is declined" {
  var shop = Shop()
  crowd = Crowd { percent_of_capacity: 70, steps: checkout(mixed, :scattered), gives_plan: true }
  shoppers = shop.add(crowd)
  shop.serve([shoppers], 18s)
  shop.drain(more_like: [shoppers])
  outcome = shop.outcome(shoppers)
  expect outcome.declined * 100 < outcome.finished and outcome.abandoned == 0
}

test "under overload, the capacity goes to plans that finish, though their importances are mixed" {
  var shop = Shop(seed: each(1, 2, 3))
  crowd = Crowd { percent_of_capacity: 300, steps: checkout(mixed, :scattered), gives_plan: true }
  shop.serve([shop.add(crowd)], 4s)
  shoppers = shop.add(crowd)
  shop.serve([shoppers], 14s)
  shop.drain(more_like: [shoppers])
  outcome = shop.outcome(shoppers)
  expect percent_of_capacity(outcome.useful, 14s) >= 80
  expect outcome.wasted * 100 <= 14s * default_workers * 8

  // All along, there was room for any critical plan.
  expect outcome.declined > 0 and shop.lowest_door >= 256
  expect shop.shedder.begin("urgent", [plans.Step { importance: :critical, kind: "pay" }], shop.now)
    == :begun
}

test "shoppers with and without plans share the capacity" {
  var shop = Shop()
  crowd = Crowd { percent_of_capacity: 150 }
  planners = Crowd { ..crowd, gives_plan: true }
  shop.serve([shop.add(planners), shop.add(crowd)], 4s)
  halves = [shop.add(planners), shop.add(crowd)]
  shop.serve(halves, 14s)
  shop.drain(more_like: halves)
  outcomes = halves.map(half => shop.outcome(half))
  expect percent_of_capacity(outcomes[0].useful + outcomes[1].useful, 14s) >= 80
  expect outcomes.all(half => 3 * half.finished >= outcomes[0].finished + outcomes[1].finished)
}

test "a spike doesn't displace the shoppers who are halfway through" {
  var shop = Shop(seed: each(1, 2, 3))
  steps = each(checkout(all(:normal), :scattered), checkout(mixed, :scattered))
  calm = Crowd { percent_of_capacity: 70, steps, gives_plan: true, time_between_steps: 3s }
  shop.serve([shop.add(calm)], 5s)
  halfway = shop.add(calm)
  shop.serve([halfway], 10s)
  spike = shop.add(Crowd { ..calm, percent_of_capacity: 500 })
  shop.serve([spike], 10s)
  shop.drain(more_like: [spike])
  (before, during) = (shop.outcome(halfway), shop.outcome(spike))
  expect percent_of_capacity(before.useful + during.useful, 20s) >= 65
  expect (before.wasted + during.wasted) * 100 <= 20s * default_workers * 12

  shop.drain()
  shop.serve([], 5s)
  expect shop.report().door == 1024
}

test "a sudden flood of less important plans doesn't cost an important one" {
  var shop = warm_shop()
  important = shop.add(Crowd {
    percent_of_capacity: 40,
    steps: checkout(all(:high), :scattered),
    gives_plan: true,
  })

  flood = shop.add(Crowd {
    percent_of_capacity: 1000,
    steps: checkout(all(:low), :scattered),
    gives_plan: true,
  })

  shop.serve([important, flood], 5s)
  outcome = shop.outcome(important)
  expect outcome.finished > 250 and outcome.abandoned == 0 and outcome.declined == 0
  expect shop.outcome(flood).finished > 250
}

test "plans that are sent again and again get through a rush" {
  var shop = each(Shop(), warm_shop())
  steps = [Step { importance: :normal, kind: "k", least_ms: 20, most_ms: 20 }]
  rush = shop.add(Crowd { steps, gives_plan: true, retry_after: 20ms })

  // They come at once, or over a second.
  start = shop.now
  each_ms = each(1000, 1)
  for _ in 0..1000 / each_ms {
    for _ in 0..each_ms { shop.arrive(rush) }
    shop.serve([], 1ms)
  }

  shop.serve([], start + 10s - shop.now)
  expect shop.outcome(rush).finished == 1000
}

test "slow shoppers hold the door while the workers are still mostly idle" {
  var shop = warm_shop()
  crowd = Crowd {
    percent_of_capacity: 500,
    steps: checkout(mixed, :scattered),
    gives_plan: true,
    time_between_steps: 3s,
  }

  shoppers = shop.add(crowd)
  shop.serve([shoppers], 10s)
  shop.drain(more_like: [shoppers])
  outcome = shop.outcome(shoppers)
  expect percent_of_capacity(outcome.useful, 10s) >= 80
  expect percent_of_capacity(outcome.wasted, 10s) <= 12
}

test "a rare slow call doesn't get the quick calls of its kind refused" {
  var shop = Shop()
  quick = shop.add(Crowd { spacing: 10ms, steps: one_call(:critical, "pay", 5) })
  slow = shop.add(Crowd { spacing: 8s, steps: one_call(:low, "pay", 3000), time_allowed: 1m })
  shop.serve([quick, slow], 40s)
  shop.drain()
  expect shop.outcome(quick).finished == 4000 and shop.outcome(slow).finished == 5
}

test "a rare slow payment doesn't break the other checkouts" {
  var shop = Shop(), steps = checkout(mixed, :exact)
  quick = shop.add(Crowd { steps })
  steps[3] = one_call(:critical, "pay", 3000)[0]
  slow = shop.add(Crowd { steps })
  for n in 1..=3200 {
    shop.arrive(if n % 500 == 0 { slow } else { quick })
    shop.serve([], 12ms + n % 2 * 1ms)
  }

  shop.drain()
  expect shop.outcome(quick).finished * 100 >= 3200 * 95
}

// Sends one payment, and returns whether it was done.
fn Shop.pay(edit self, cost_ms: Int, time_allowed: Duration) -> Bool {
  payer = @add(Crowd { steps: one_call(:critical, "pay", cost_ms), time_allowed }, at_once: 1)
  @drain()
  @outcome(payer).finished == 1
}

test "a kind that really turns slow is learned, and tried again after a silence" {
  var shop = Shop()
  for _ in 0..100 { expect shop.pay(5, 300ms) }
  for _ in 0..16 { expect shop.pay(500, 1m) }
  expect not shop.pay(500, 300ms)
  expect shop.report().tally.deadline == 1
  shop.serve([], 11s)
  for _ in 0..3 { expect shop.pay(5, 300ms) }
}

// 60% of what eight workers can do.
fn steady_calls() -> Crowd { evenly(240, one_call(:critical, "bg", 20), 1s) }

fn retrying_shoppers() -> Crowd {
  Crowd { steps: one_call(:normal, "k", 20), time_allowed: 1m, retry_after: 100ms }
}

test "shoppers who retry get through a rush while four callers keep four workers busy" {
  var shop = Shop()
  _ = shop.add(retrying_shoppers(), at_once: 1)
  _ = shop.add(repeating("bg", 20), at_once: 4)
  shop.serve([], 1s)
  rush = shop.add(retrying_shoppers(), at_once: 2000)
  shop.serve([], 20s)
  expect shop.outcome(rush).finished == 2000
}

test "shoppers who retry get through a rush beside evenly spaced calls" {
  var shop = Shop()
  _ = shop.add(retrying_shoppers(), at_once: 1)
  steady = shop.add(steady_calls())
  shop.serve([steady], 1s)
  rush = shop.add(retrying_shoppers(), at_once: 2000)
  shop.serve([steady], 25s)
  expect shop.outcome(rush).finished == 2000
}

test "plans that are sent again get through a rush beside evenly spaced calls" {
  var shop = Shop()
  _ = shop.add(retrying_shoppers(), at_once: 1)
  steady = shop.add(steady_calls())
  shop.serve([steady], 1s)
  rush = shop.add(Crowd { ..retrying_shoppers(), spacing: 2ms, gives_plan: true })
  shop.serve([rush, steady], 2s)
  shop.serve([steady], 10.5s)
  expect shop.outcome(rush).finished == 1000
}

type Callers = Int where 0 <= it <= 6

test "whatever share steady callers take, a rush is over in twice the time that its work takes" (
  callers: Callers,
  pause_ms: PauseMillis,
  gives_plan: Bool,
) {
  var shop = warm_shop()
  _ = shop.add(repeating("bg", 20), at_once: callers)
  shop.serve([], 1s)

  // This is two seconds of work for the other workers.
  spacing = 5ms / (default_workers - callers)
  rush = shop.add(Crowd { ..retrying_shoppers(), spacing, gives_plan, retry_after: pause_ms * 1ms })
  shop.serve([rush], 500ms)
  shop.serve([], 3.5s + pause_ms * 1ms)
  expect shop.still_here(rush) == 0
}

// A fresh shop, in which this many workers run one export after another.
fn shop_with_exports(
  count: Int,
  cost_ms: Int = 600_000,
  importance: Importance = :critical,
) -> Shop {
  var shop = Shop()
  _ = shop.add(repeating("export", cost_ms, importance), at_once: count)
  shop.start_runs()
  shop
}

test "while slow calls hold six workers, what the other two can't do is shed early" {
  var shop = shop_with_exports(6, importance: each(Importance.critical, :low)), total_delay = 0s
  callers = shop.add(patient_calls(300))
  shop.serve([callers], 5s)
  for _ in 0..25 {
    total_delay += shop.report().delay
    shop.serve([callers], 1s)
  }

  shop.drain()
  tally = shop.report().tally
  expect tally.done >= 2600 and tally.deadline == 0 and tally.late == 0
  expect total_delay / 25 < 250ms
  expect shop.outcomes.all(outcome => outcome.longest_wait <= 2s)
}

type Held = Int where 1 <= it < default_workers
type SlowSeconds = Int where 1 <= it <= 3600
type Overload = Int where 2 <= it <= 5

test "however few workers are free, and whatever holds the rest, the line never grows old" (
  held: Held,
  seconds: SlowSeconds,
  importance: Importance,
  overload: Overload,
) {
  var shop = shop_with_exports(held, seconds * 1000, importance)
  callers = shop.add(patient_calls(overload * 50 * (default_workers - held)))
  for _ in 0..60 {
    shop.serve([callers], 100ms)
    expect shop.report().delay < 1s
  }

  expect shop.outcomes.all(outcome => outcome.longest_wait <= 2s)
}

test "when every worker is held, a few calls outwait a short stall, and none waits for long" {
  var shop = each(Shop(), warm_shop())
  shop.drain()
  _ = shop.add(repeating("export", 600_000), at_once: default_workers)
  early = shop.add(Crowd { steps: one_call(:normal, "k", 20), time_allowed: 1m }, at_once: 3)
  shop.serve([], 1s)
  expect shop.outcome(early).abandoned == 0

  callers = shop.add(patient_calls(each(1, 300)))
  for _ in 0..200 {
    shop.serve([callers], 100ms)
    expect shop.report().delay < 5s
  }
}

// Sends three times the checkouts that the free workers can do.
fn Shop.check_plans_finish(edit self, free_workers: Int, time: Duration) {
  shoppers = @add(evenly(60 * free_workers, checkout(mixed, :exact), gives_plan: true))
  @serve([shoppers], time)
  @drain()
  expect @outcome(shoppers).useful >= time * free_workers * 75 / 100
  expect @outcome(shoppers).wasted <= time * free_workers * 10 / 100
}

test "while slow calls hold some workers, the others' time goes to plans that finish" {
  held = each(4, 1)
  var shop = shop_with_exports(held, importance: each(Importance.critical, :low))
  shop.check_plans_finish(default_workers - held, 30s)
}

type SomeHeld = Int where 1 <= it <= 6

test "whenever workers come to be held, and by whatever calls, the plans that are begun finish" (
  held: SomeHeld,
  importance: Importance,
  is_warm: Bool,
) {
  var shop = if is_warm { warm_shop() } else { Shop() }
  _ = shop.add(repeating("export", 3_000_000, importance), at_once: held)
  shop.serve([], 100ms)
  shop.check_plans_finish(default_workers - held, 20s)
}

test "one caller who repeats a slow call doesn't shut the door" {
  var shop = shop_with_exports(1, 5000)
  shoppers = shop.add(evenly(40, checkout(mixed, :exact), gives_plan: true))
  shop.serve([shoppers], 40s)
  shop.drain(more_like: [shoppers])
  outcome = shop.outcome(shoppers)
  expect outcome.finished * 100 >= 1600 * 99
}

test "while four callers repeat a slow call, the other workers' time goes to plans that finish" {
  var shop = shop_with_exports(4, 5000)
  shop.check_plans_finish(4, 30s)
}

type FewHeld = Int where 1 <= it <= 4
type ExportMillis = Int where 100 <= it <= 6000

test "slow calls, in plans or not, get no plan declined that the other workers have room for" (
  held: FewHeld,
  cost_ms: ExportMillis,
  importance: Importance,
  gives_plan: Bool,
) {
  var shop = Shop()
  exporters = Crowd { steps: one_call(importance, "export", cost_ms), gives_plan, time_allowed: 1m }
  shoppers =
    shop.add(evenly(5 * (default_workers - held), checkout(mixed, :exact), gives_plan: true))
  for _ in 0..3 {
    _ = shop.add(exporters, at_once: held)
    shop.serve([shoppers], cost_ms * 1ms + 100ms)
  }

  expect shop.outcomes.all(outcome => outcome.declined == 0 and outcome.abandoned == 0)
}

test "under overload, the capacity goes to plans that finish, though each has a slow step" {
  var shop = Shop(), steps = checkout(mixed, :exact)
  pay_ms = each(300, 1000)
  steps[3] = one_call(:critical, "pay", pay_ms)[0]
  spacing = pay_ms * 1ms / (3 * default_workers)
  crowd = Crowd { spacing, steps, gives_plan: true, time_allowed: 3s }
  shop.serve([shop.add(crowd)], 5s)
  shoppers = shop.add(crowd)
  shop.serve([shoppers], 30s)
  shop.drain(more_like: [shoppers])
  outcome = shop.outcome(shoppers)
  expect percent_of_capacity(outcome.useful, 30s) >= 75
  expect percent_of_capacity(outcome.wasted, 30s) <= 5
}

type QuickRuns = Int where 0 <= it <= 20
type SlowMillis = Int where 50 <= it <= 12_000

test "one slow run doesn't get a later burst of its kind shed" (
  slow_ms: SlowMillis,
  quick_runs_since: QuickRuns,
) {
  var shop = Shop()
  for _ in 0..400 { expect shop.pay(5, 300ms) }
  expect shop.pay(slow_ms, 1m)
  for _ in 0..quick_runs_since { expect shop.pay(5, 300ms) }

  burst = shop.add(Crowd { steps: one_call(:critical, "pay", 5), time_allowed: 1s }, at_once: 400)
  shop.drain()
  expect shop.outcome(burst).finished == 400
}

test "with no slow calls or other work, useful work is within three points of its benchmark" {
  // Each benchmark is in thousandths of capacity, as measured with no rules for either of those.
  (workers, gives_plan, time_allowed, benchmark) = each(
    (1, false, 300ms, 842),
    (1, true, 300ms, 781),
    (3, false, 60ms, 783),
    (3, true, 60ms, 704),
    (8, false, 300ms, 927),
    (8, true, 300ms, 849),
  )
  steps = if gives_plan { checkout(mixed, :scattered) } else { checkout(all(:normal), :scattered) }
  crowd = Crowd { percent_of_capacity: 300, steps, gives_plan, time_allowed }
  var useful = 0s
  for seed in 0..6 {
    var shop = Shop(workers, u64(seed))
    shoppers = shop.add(crowd)
    shop.serve([shoppers], 20s)
    useful += shop.outcome(shoppers).useful
  }

  expect useful * 1000 / (6 * 20s * workers) >= benchmark - 30
}

// A fresh shop that has timed one export, and nothing else.
fn shop_that_knows_exports(
  cost_ms: Int = 2000,
  importance: Importance = :low,
  workers: Size = default_workers,
) -> Shop {
  var shop = Shop(workers)
  _ = shop.add(
    Crowd { steps: one_call(importance, "export", cost_ms), time_allowed: 1h },
    at_once: 1,
  )
  shop.drain()
  shop
}

test "a low export that has ended doesn't get the first critical plans declined" {
  var shop = shop_that_knows_exports()
  crowd = Crowd { spacing: 25ms, steps: checkout(all(:critical), :scattered), gives_plan: true }
  shoppers = shop.add(crowd)
  shop.serve([shoppers], 2s)
  shop.drain(more_like: [shoppers])
  expect shop.outcome(shoppers).declined == 0
}

// The importance of some slow calls, and of the more important work beside them.
type Pairing = (Importance, Importance) where Int(it.0) > Int(it.1)
type KnownMillis = Int where 250 <= it <= 6000

test "slow calls that have ended make no difference to more important work" (
  pairing: Pairing,
  cost_ms: KnownMillis,
  overload: Overload,
  gives_plan: Bool,
) {
  var timed = shop_that_knows_exports(cost_ms, pairing.0), fresh = Shop()
  timed.serve([], 20s - timed.ms_served * 1ms)
  fresh.serve([], 20s)
  fresh.draw_like(timed)
  crowd = Crowd {
    percent_of_capacity: 50 * overload,
    steps: checkout(all(pairing.1), :scattered),
    gives_plan,
  }

  (in_timed, in_fresh) = (timed.add(crowd), fresh.add(crowd))
  timed.serve([in_timed], 2s)
  fresh.serve([in_fresh], 2s)
  expect timed.outcome(in_timed) == fresh.outcome(in_fresh)
}

fn exports(per_second: Int = 12, cost_ms: Int = 2000, importance: Importance = :low) -> Crowd {
  evenly(per_second, one_call(importance, "export", cost_ms), 10s)
}

// The shoppers come for 30 s, and the flood for the last 27. Returns what became of each.
fn Shop.run_flood(edit self, shoppers: Crowd, flood: Crowd) -> (Outcome, Outcome) {
  (first, second) = (@add(shoppers), @add(flood))
  @serve([first], 3s)
  @serve([first, second], 27s)
  @drain()
  (@outcome(first), @outcome(second))
}

test "a flood of low exports gives way to more important checkouts, and gets what's left" {
  (importance, time_allowed, gives_plan, cost_ms, per_second, least_finished, least_exported) =
    each(
      (Importance.critical, 5s, false, 2000, 12, 1176, 65),
      (Importance.critical, 5s, true, 2000, 12, 1130, 65),
      (Importance.normal, 5s, false, 2000, 6, 1176, 65),
      (Importance.high, 1m, false, 6000, 4, 1176, 22),
      (Importance.high, 300ms, false, 2000, 12, 980, 65),
      (Importance.high, 5s, false, 2000, 2, 1200, 54),
    )
  shoppers = evenly(40, checkout(all(importance), :slightly_over), time_allowed, gives_plan)
  var shop = shop_that_knows_exports(cost_ms)
  (bought, exported) = shop.run_flood(shoppers, exports(per_second, cost_ms))
  expect bought.finished >= least_finished and exported.finished >= least_exported
}

test "low exports take no capacity from checkouts that overload the server by themselves" {
  (gives_plan, least_percent) = each((true, 75), (false, 90))
  var shop = shop_that_knows_exports()
  shoppers = evenly(480, checkout(all(:high), :slightly_over), 5s, gives_plan)
  (bought, _) = shop.run_flood(shoppers, exports())
  expect percent_of_capacity(bought.useful, 30s) >= least_percent
}

test "exports that have never been timed give way once they have been" {
  var shop = Shop()
  shoppers = evenly(40, checkout(all(:critical), :slightly_over), 5s)
  expect shop.run_flood(shoppers, exports()).0.finished >= 1100
}

type EasyPercent = Int where 1 <= it <= 60

// Slow calls that would fill the workers `overload` times over.
fn flood_of(importance: Importance, cost_ms: Int, overload: Int, workers: Size) -> Crowd {
  spacing = cost_ms * 1ms / (overload * workers)
  Crowd { ..exports(1, cost_ms, importance), spacing, time_allowed: 1m }
}

test "whatever slow calls flood in, more important checkouts go on, and the flood gets the rest" (
  pairing: Pairing,
  cost_ms: KnownMillis,
  overload: Overload,
  percent: EasyPercent,
  is_patient: Bool,
  gives_plan: Bool,
) {
  var shop = shop_that_knows_exports(cost_ms, pairing.0)
  time_allowed = if is_patient { 1m } else { 300ms }
  shoppers =
    evenly(percent * 8 / 5, checkout(all(pairing.1), :slightly_over), time_allowed, gives_plan)
  (bought, exported) =
    shop.run_flood(shoppers, flood_of(pairing.0, cost_ms, overload, default_workers))
  expect bought.abandoned == 0 and bought.declined == 0

  // A margin may be kept for the checkouts, and workers only come whole.
  left_over = 27s * default_workers * (100 - percent * 6 / 5) / 100 - 27s
  expect exported.useful >= left_over * 85 / 100
}

test "checkouts that find low exports on every worker wait for them, and aren't shed" {
  (cost_ms, time_allowed) = each((2000, 5s), (6000, 1m), (20_000, 1m))
  var shop = shop_that_knows_exports(cost_ms)
  flood = shop.add(Crowd { ..exports(12, cost_ms), time_allowed: 1m })
  shoppers = shop.add(evenly(40, checkout(all(:critical), :slightly_over), time_allowed))
  shop.serve([flood], 1s)
  shop.serve([shoppers, flood], 20s)
  shop.drain()
  expect shop.outcome(shoppers).finished == 800
}

type Workers = Int where 1 <= it <= 12
type HeadStartMillis = Int where 0 <= it <= 7000

test "however many workers a flood of slow calls has taken, it gets nothing more important shed" (
  workers: Workers,
  pairing: Pairing,
  cost_ms: KnownMillis,
  head_start_ms: HeadStartMillis,
  percent: EasyPercent,
  is_patient: Bool,
  gives_plan: Bool,
) {
  var shop = shop_that_knows_exports(cost_ms, pairing.0, workers)
  shoppers = shop.add(Crowd {
    steps: checkout(all(pairing.1), :slightly_over),
    time_allowed: if is_patient { 1m } else { 300ms },
    spacing: checkout_cost_ms * 100ms / (percent * workers),
    gives_plan,
  })

  flood = shop.add(flood_of(pairing.0, cost_ms, 3, workers))
  shop.serve([flood], head_start_ms * 1ms)
  shop.serve([shoppers, flood], 20s)
  shop.drain()
  bought = shop.outcome(shoppers)
  expect bought.shed == 0 and bought.declined == 0
  if is_patient { expect bought.abandoned == 0 }
}

test "calls are still shed early behind exports that aren't due back in time, or are overdue" {
  (known_ms, time_allowed) = each((2000, 1m), (60_000, 5s))
  var shop = shop_that_knows_exports(known_ms)
  _ = shop.add(repeating("export", 600_000, :low), at_once: 6)
  crowd = Crowd { ..patient_calls(200), time_allowed }
  shop.serve([shop.add(crowd)], 5s)
  for _ in 0..20 {
    newcomers = shop.add(crowd)
    shop.serve([newcomers], 1s)
    expect shop.outcome(newcomers).shed > 0
    expect shop.report().delay < 1s
  }
}

test "slow calls get every worker when nothing more important wants one" {
  var shop = shop_that_knows_exports(importance: :normal)
  shoppers = evenly(40, checkout(all(:low), :slightly_over), 5s)
  (_, exported) = shop.run_flood(shoppers, exports(importance: :normal))
  expect percent_of_capacity(exported.useful, 27s) >= 95
}

test "one worker is shared between slow calls and checkouts that can outwait them" {
  var shop = shop_that_knows_exports(workers: 1)
  shoppers = evenly(5, checkout(all(:critical), :slightly_over), 5s)
  (bought, exported) = shop.run_flood(shoppers, exports(2))
  expect bought.finished == 150 and exported.useful >= 27s * 60 / 100
}

test "a flood gives way to more important calls that are slow too, and gets what's left" {
  report_ms = each(250, 1000, 3000)
  steps = one_call(:high, "report", report_ms)
  reports = Crowd { spacing: report_ms * 1ms / 2, steps, time_allowed: 10s }
  var shop = shop_that_knows_exports()
  (reported, exported) = shop.run_flood(reports, exports())
  expect reported.abandoned == 0 and exported.useful >= 27s * 4
}

test "a flood of planned exports gets no more important plan declined" {
  var shop = shop_that_knows_exports()
  steps = checkout(all(:high), :slightly_over)
  shoppers = shop.add(evenly(each(40, 90), steps, 5s, gives_plan: true))
  flood = shop.add(Crowd { ..exports(), gives_plan: true })
  shop.serve([flood], each(0s, 3s))
  shop.serve([shoppers, flood], 20s)
  shop.drain()
  expect shop.outcome(shoppers).declined == 0
}

test "very long exports don't take the workers of checkouts that come at random times" {
  (gives_plan, most_percent_lost) = each((false, 1), (true, 3))
  var finished = 0, lost = 0
  for percent in 20..=60 by 5 {
    var shop = shop_that_knows_exports(20_000)
    shoppers = Crowd {
      percent_of_capacity: percent,
      steps: checkout(all(:high), :scattered),
      time_allowed: 5s,
      gives_plan,
    }

    (bought, _) = shop.run_flood(shoppers, Crowd { ..exports(2, 20_000), time_allowed: 1m })
    finished += bought.finished
    lost += bought.abandoned + bought.declined
  }

  expect lost * 100 <= finished * most_percent_lost
}
