// How well the door is placed, for shoppers who give their plans first.
import /src/plans
import ./crowds { Crowd, all, checkout, mixed }
import ./shops { Shop, default_workers, percent_of_capacity, warm_shop }

test "with room for everyone, hardly any plan is declined" {
  var shop = Shop()
  crowd = Crowd { percent_of_capacity: 70, steps: checkout(mixed, :scattered), gives_plan: true }
  shoppers = shop.add(crowd)
  shop.serve([shoppers], 18s)
  shop.drain(more_like: [shoppers])
  outcome = shop.outcome(shoppers)
  expect outcome.declined * 100 < outcome.finished and outcome.abandoned == 0
}

test "under overload, the capacity goes to plans that finish, though their importances are mixed" {
  var shop = Shop(seed: each(1, 2, 3))
  crowd = Crowd { percent_of_capacity: 300, steps: checkout(mixed, :scattered), gives_plan: true }
  shop.serve([shop.add(crowd)], 4s)
  shoppers = shop.add(crowd)
  shop.serve([shoppers], 14s)
  shop.drain(more_like: [shoppers])
  outcome = shop.outcome(shoppers)
  expect percent_of_capacity(outcome.useful, 14s) >= 80
  expect outcome.wasted * 100 <= 14s * default_workers * 8

  // All along, there was room for any critical plan.
  expect outcome.declined > 0 and shop.lowest_door >= 256
  expect shop.shedder.begin("urgent", [plans.Step { importance: :critical, kind: "pay" }], shop.now)
    == :begun
}

test "shoppers with and without plans share the capacity" {
  var shop = Shop()
  crowd = Crowd { percent_of_capacity: 150 }
  planners = Crowd { ..crowd, gives_plan: true }
  shop.serve([shop.add(planners), shop.add(crowd)], 4s)
  halves = [shop.add(planners), shop.add(crowd)]
  shop.serve(halves, 14s)
  shop.drain(more_like: halves)
  outcomes = halves.map(half => shop.outcome(half))
  expect percent_of_capacity(outcomes[0].useful + outcomes[1].useful, 14s) >= 80
  expect outcomes.all(half => 3 * half.finished >= outcomes[0].finished + outcomes[1].finished)
}

test "a spike doesn't displace the shoppers who are halfway through" {
  var shop = Shop(seed: each(1, 2, 3))
  steps = each(checkout(all(:normal), :scattered), checkout(mixed, :scattered))
  calm = Crowd { percent_of_capacity: 70, steps, gives_plan: true, time_between_steps: 3s }
  shop.serve([shop.add(calm)], 5s)
  halfway = shop.add(calm)
  shop.serve([halfway], 10s)
  spike = shop.add(Crowd { ..calm, percent_of_capacity: 500 })
  shop.serve([spike], 10s)
  shop.drain(more_like: [spike])
  (before, during) = (shop.outcome(halfway), shop.outcome(spike))
  expect percent_of_capacity(before.useful + during.useful, 20s) >= 65
  expect (before.wasted + during.wasted) * 100 <= 20s * default_workers * 12

  shop.drain()
  shop.serve([], 5s)
  expect shop.report().door == 1024
}

test "a sudden flood of less important plans doesn't cost an important one" {
  var shop = warm_shop()
  important = shop.add(Crowd {
    percent_of_capacity: 40,
    steps: checkout(all(:high), :scattered),
    gives_plan: true,
  })

  flood = shop.add(Crowd {
    percent_of_capacity: 1000,
    steps: checkout(all(:low), :scattered),
    gives_plan: true,
  })

  shop.serve([important, flood], 5s)
  outcome = shop.outcome(important)
  expect outcome.finished > 250 and outcome.abandoned == 0 and outcome.declined == 0
  expect shop.outcome(flood).finished > 250
}

test "slow shoppers hold the door while the workers are still mostly idle" {
  var shop = warm_shop()
  crowd = Crowd {
    percent_of_capacity: 500,
    steps: checkout(mixed, :scattered),
    gives_plan: true,
    time_between_steps: 3s,
  }

  shoppers = shop.add(crowd)
  shop.serve([shoppers], 10s)
  shop.drain(more_like: [shoppers])
  outcome = shop.outcome(shoppers)
  expect percent_of_capacity(outcome.useful, 10s) >= 80
  expect percent_of_capacity(outcome.wasted, 10s) <= 12
}
