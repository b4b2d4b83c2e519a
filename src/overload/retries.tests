// How soon a rush is over, when its shoppers send each refused call or plan again.
import ./crowds {
  Crowd, Step, checkout_cost_ms, checkout_steps, evenly, one_call, repeating, think_time,
}
import ./shops { Shop, default_workers, warm_shop }

type FewWorkers = Int where 1 <= it <= 3
type RushMillis = Int where 1 <= it <= 100
type PauseMillis = Int where 2 <= it <= 200
type Callers = Int where 0 <= it <= 6

// 60% of what eight workers can do.
fn steady_calls() -> Crowd { evenly(240, one_call(:critical, "bg", 20), 1s) }

fn retrying_shoppers() -> Crowd {
  Crowd { steps: one_call(:normal, "k", 20), time_allowed: 1m, retry_after: 100ms }
}

test "shoppers who retry get through a rush about as fast as the workers allow" {
  var shop = warm_shop()

  // This is two seconds of work.
  shop.serve(
    [shop.add(Crowd { percent_of_capacity: 2000, time_allowed: 1m, retry_after: 5ms })],
    100ms,
  )
  shop.serve([], 5s)
  expect shop.still_here() == 0
}

test "however soon shoppers retry, a rush is over in twice the time that its work takes" (
  workers: FewWorkers,
  rush_ms: RushMillis,
  pause_ms: PauseMillis,
  is_patient: Bool,
) {
  var shop = warm_shop(workers)
  time_allowed = if is_patient { 1m } else { 100ms }
  crowd = Crowd { percent_of_capacity: 2000, time_allowed, retry_after: pause_ms * 1ms }
  shop.serve([shop.add(crowd)], rush_ms * 1ms)
  work = shop.still_here() * checkout_cost_ms * 1ms / workers

  // The last shopper also has to think, and may pause before each step.
  shop.serve([], 2 * work + checkout_steps.size * (think_time + pause_ms * 1ms))
  expect shop.still_here() == 0
}

test "plans that are sent again and again get through a rush" {
  var shop = each(Shop(), warm_shop())
  steps = [Step { importance: :normal, kind: "k", least_ms: 20, most_ms: 20 }]
  rush = shop.add(Crowd { steps, gives_plan: true, retry_after: 20ms })

  // They come at once, or over a second.
  start = shop.now
  each_ms = each(1000, 1)
  for _ in 0..1000 / each_ms {
    for _ in 0..each_ms { shop.arrive(rush) }
    shop.serve([], 1ms)
  }

  shop.serve([], start + 10s - shop.now)
  expect shop.outcome(rush).finished == 1000
}

test "shoppers who retry get through a rush while four callers keep four workers busy" {
  var shop = Shop()
  _ = shop.add(retrying_shoppers(), at_once: 1)
  _ = shop.add(repeating("bg", 20), at_once: 4)
  shop.serve([], 1s)
  rush = shop.add(retrying_shoppers(), at_once: 2000)
  shop.serve([], 20s)
  expect shop.outcome(rush).finished == 2000
}

test "shoppers who retry get through a rush beside evenly spaced calls" {
  var shop = Shop()
  _ = shop.add(retrying_shoppers(), at_once: 1)
  steady = shop.add(steady_calls())
  shop.serve([steady], 1s)
  rush = shop.add(retrying_shoppers(), at_once: 2000)
  shop.serve([steady], 25s)
  expect shop.outcome(rush).finished == 2000
}

test "plans that are sent again get through a rush beside evenly spaced calls" {
  var shop = Shop()
  _ = shop.add(retrying_shoppers(), at_once: 1)
  steady = shop.add(steady_calls())
  shop.serve([steady], 1s)
  rush = shop.add(Crowd { ..retrying_shoppers(), spacing: 2ms, gives_plan: true })
  shop.serve([rush, steady], 2s)
  shop.serve([steady], 10.5s)
  expect shop.outcome(rush).finished == 1000
}

test "whatever share steady callers take, a rush is over in twice the time that its work takes" (
  callers: Callers,
  pause_ms: PauseMillis,
  gives_plan: Bool,
) {
  var shop = warm_shop()
  _ = shop.add(repeating("bg", 20), at_once: callers)
  shop.serve([], 1s)

  // This is two seconds of work for the other workers.
  spacing = 5ms / (default_workers - callers)
  rush = shop.add(Crowd { ..retrying_shoppers(), spacing, gives_plan, retry_after: pause_ms * 1ms })
  shop.serve([rush], 500ms)
  shop.serve([], 3.5s + pause_ms * 1ms)
  expect shop.still_here(rush) == 0
}
