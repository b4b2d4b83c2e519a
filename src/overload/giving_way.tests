// How slow calls give way to more important work, whichever came first, and what's left for them.
import /src/calls { Importance }
import ./crowds {
  Crowd, Overload, all, checkout, checkout_cost_ms, evenly, one_call, patient_calls, repeating,
}
import ./shops { Outcome, Shop, default_workers, percent_of_capacity }

// The importance of some slow calls, and of the more important work beside them.
type Pairing = (Importance, Importance) where Int(it.0) > Int(it.1)

type KnownMillis = Int where 250 <= it <= 6000
type EasyPercent = Int where 1 <= it <= 60
type Workers = Int where 1 <= it <= 12
type HeadStartMillis = Int where 0 <= it <= 7000

// A fresh shop that has timed one export, and nothing else.
fn shop_that_knows_exports(
  cost_ms: Int = 2000,
  importance: Importance = :low,
  workers: Size = default_workers,
) -> Shop {
  var shop = Shop(workers)
  _ = shop.add(
    Crowd { steps: one_call(importance, "export", cost_ms), time_allowed: 1h },
    at_once: 1,
  )
  shop.drain()
  shop
}

fn exports(per_second: Int = 12, cost_ms: Int = 2000, importance: Importance = :low) -> Crowd {
  evenly(per_second, one_call(importance, "export", cost_ms), 10s)
}

// The shoppers come for 30 s, and the flood for the last 27. Returns what became of each.
fn Shop.run_flood(edit self, shoppers: Crowd, flood: Crowd) -> (Outcome, Outcome) {
  (first, second) = (@add(shoppers), @add(flood))
  @serve([first], 3s)
  @serve([first, second], 27s)
  @drain()
  (@outcome(first), @outcome(second))
}

// Slow calls that would fill the workers `overload` times over.
fn flood_of(importance: Importance, cost_ms: Int, overload: Int, workers: Size) -> Crowd {
  spacing = cost_ms * 1ms / (overload * workers)
  Crowd { ..exports(1, cost_ms, importance), spacing, time_allowed: 1m }
}

test "a low export that has ended doesn't get the first critical plans declined" {
  var shop = shop_that_knows_exports()
  crowd = Crowd { spacing: 25ms, steps: checkout(all(:critical), :scattered), gives_plan: true }
  shoppers = shop.add(crowd)
  shop.serve([shoppers], 2s)
  shop.drain(more_like: [shoppers])
  expect shop.outcome(shoppers).declined == 0
}

test "slow calls that have ended make no difference to more important work" (
  pairing: Pairing,
  cost_ms: KnownMillis,
  overload: Overload,
  gives_plan: Bool,
) {
  var timed = shop_that_knows_exports(cost_ms, pairing.0), fresh = Shop()
  timed.serve([], 20s - timed.ms_served * 1ms)
  fresh.serve([], 20s)
  fresh.draw_like(timed)
  crowd = Crowd {
    percent_of_capacity: 50 * overload,
    steps: checkout(all(pairing.1), :scattered),
    gives_plan,
  }

  (in_timed, in_fresh) = (timed.add(crowd), fresh.add(crowd))
  timed.serve([in_timed], 2s)
  fresh.serve([in_fresh], 2s)
  expect timed.outcome(in_timed) == fresh.outcome(in_fresh)
}

test "a flood of low exports gives way to more important checkouts, and gets what's left" {
  (importance, time_allowed, gives_plan, cost_ms, per_second, least_finished, least_exported) =
    each(
      (Importance.critical, 5s, false, 2000, 12, 1176, 65),
      (Importance.critical, 5s, true, 2000, 12, 1130, 65),
      (Importance.normal, 5s, false, 2000, 6, 1176, 65),
      (Importance.high, 1m, false, 6000, 4, 1176, 22),
      (Importance.high, 300ms, false, 2000, 12, 980, 65),
      (Importance.high, 5s, false, 2000, 2, 1200, 54),
    )
  shoppers = evenly(40, checkout(all(importance), :slightly_over), time_allowed, gives_plan)
  var shop = shop_that_knows_exports(cost_ms)
  (bought, exported) = shop.run_flood(shoppers, exports(per_second, cost_ms))
  expect bought.finished >= least_finished and exported.finished >= least_exported
}

test "low exports take no capacity from checkouts that overload the server by themselves" {
  (gives_plan, least_percent) = each((true, 75), (false, 90))
  var shop = shop_that_knows_exports()
  shoppers = evenly(480, checkout(all(:high), :slightly_over), 5s, gives_plan)
  (bought, _) = shop.run_flood(shoppers, exports())
  expect percent_of_capacity(bought.useful, 30s) >= least_percent
}

test "exports that have never been timed give way once they have been" {
  var shop = Shop()
  shoppers = evenly(40, checkout(all(:critical), :slightly_over), 5s)
  expect shop.run_flood(shoppers, exports()).0.finished >= 1100
}

test "whatever slow calls flood in, more important checkouts go on, and the flood gets the rest" (
  pairing: Pairing,
  cost_ms: KnownMillis,
  overload: Overload,
  percent: EasyPercent,
  is_patient: Bool,
  gives_plan: Bool,
) {
  var shop = shop_that_knows_exports(cost_ms, pairing.0)
  time_allowed = if is_patient { 1m } else { 300ms }
  shoppers =
    evenly(percent * 8 / 5, checkout(all(pairing.1), :slightly_over), time_allowed, gives_plan)
  (bought, exported) =
    shop.run_flood(shoppers, flood_of(pairing.0, cost_ms, overload, default_workers))
  expect bought.abandoned == 0 and bought.declined == 0

  // A margin may be kept for the checkouts, and workers only come whole.
  left_over = 27s * default_workers * (100 - percent * 6 / 5) / 100 - 27s
  expect exported.useful >= left_over * 85 / 100
}

test "checkouts that find low exports on every worker wait for them, and aren't shed" {
  (cost_ms, time_allowed) = each((2000, 5s), (6000, 1m), (20_000, 1m))
  var shop = shop_that_knows_exports(cost_ms)
  flood = shop.add(Crowd { ..exports(12, cost_ms), time_allowed: 1m })
  shoppers = shop.add(evenly(40, checkout(all(:critical), :slightly_over), time_allowed))
  shop.serve([flood], 1s)
  shop.serve([shoppers, flood], 20s)
  shop.drain()
  expect shop.outcome(shoppers).finished == 800
}

test "however many workers a flood of slow calls has taken, it gets nothing more important shed" (
  workers: Workers,
  pairing: Pairing,
  cost_ms: KnownMillis,
  head_start_ms: HeadStartMillis,
  percent: EasyPercent,
  is_patient: Bool,
  gives_plan: Bool,
) {
  var shop = shop_that_knows_exports(cost_ms, pairing.0, workers)
  shoppers = shop.add(Crowd {
    steps: checkout(all(pairing.1), :slightly_over),
    time_allowed: if is_patient { 1m } else { 300ms },
    spacing: checkout_cost_ms * 100ms / (percent * workers),
    gives_plan,
  })

  flood = shop.add(flood_of(pairing.0, cost_ms, 3, workers))
  shop.serve([flood], head_start_ms * 1ms)
  shop.serve([shoppers, flood], 20s)
  shop.drain()
  bought = shop.outcome(shoppers)
  expect bought.shed == 0 and bought.declined == 0
  if is_patient { expect bought.abandoned == 0 }
}

test "calls are still shed early behind exports that aren't due back in time, or are overdue" {
  (known_ms, time_allowed) = each((2000, 1m), (60_000, 5s))
  var shop = shop_that_knows_exports(known_ms)
  _ = shop.add(repeating("export", 600_000, :low), at_once: 6)
  crowd = Crowd { ..patient_calls(200), time_allowed }
  shop.serve([shop.add(crowd)], 5s)
  for _ in 0..20 {
    newcomers = shop.add(crowd)
    shop.serve([newcomers], 1s)
    expect shop.outcome(newcomers).shed > 0
    expect shop.report().delay < 1s
  }
}

test "slow calls get every worker when nothing more important wants one" {
  var shop = shop_that_knows_exports(importance: :normal)
  shoppers = evenly(40, checkout(all(:low), :slightly_over), 5s)
  (_, exported) = shop.run_flood(shoppers, exports(importance: :normal))
  expect percent_of_capacity(exported.useful, 27s) >= 95
}

test "one worker is shared between slow calls and checkouts that can outwait them" {
  var shop = shop_that_knows_exports(workers: 1)
  shoppers = evenly(5, checkout(all(:critical), :slightly_over), 5s)
  (bought, exported) = shop.run_flood(shoppers, exports(2))
  expect bought.finished == 150 and exported.useful >= 27s * 60 / 100
}

test "a flood gives way to more important calls that are slow too, and gets what's left" {
  report_ms = each(250, 1000, 3000)
  steps = one_call(:high, "report", report_ms)
  reports = Crowd { spacing: report_ms * 1ms / 2, steps, time_allowed: 10s }
  var shop = shop_that_knows_exports()
  (reported, exported) = shop.run_flood(reports, exports())
  expect reported.abandoned == 0 and exported.useful >= 27s * 4
}

test "a flood of planned exports gets no more important plan declined" {
  var shop = shop_that_knows_exports()
  steps = checkout(all(:high), :slightly_over)
  shoppers = shop.add(evenly(each(40, 90), steps, 5s, gives_plan: true))
  flood = shop.add(Crowd { ..exports(), gives_plan: true })
  shop.serve([flood], each(0s, 3s))
  shop.serve([shoppers, flood], 20s)
  shop.drain()
  expect shop.outcome(shoppers).declined == 0
}

test "very long exports don't take the workers of checkouts that come at random times" {
  (gives_plan, most_percent_lost) = each((false, 1), (true, 3))
  var finished = 0, lost = 0
  for percent in 20..=60 by 5 {
    var shop = shop_that_knows_exports(20_000)
    shoppers = Crowd {
      percent_of_capacity: percent,
      steps: checkout(all(:high), :scattered),
      time_allowed: 5s,
      gives_plan,
    }

    (bought, _) = shop.run_flood(shoppers, Crowd { ..exports(2, 20_000), time_allowed: 1m })
    finished += bought.finished
    lost += bought.abandoned + bought.declined
  }

  expect lost * 100 <= finished * most_percent_lost
}
