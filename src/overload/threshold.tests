// How well the threshold is placed, for crowds of quick calls.
import ./crowds { Crowd, all, checkout, mixed }
import ./shops { Outcome, Shop, percent_of_capacity, warm_shop }

// What a crowd achieves in ten seconds, once the threshold has had three to settle.
fn settled_outcome(crowd: Crowd) -> Outcome {
  var shop = warm_shop()
  shop.serve([shop.add(crowd)], 3s)
  settled = shop.add(crowd)
  shop.serve([settled], 10s)
  shop.outcome(settled)
}

test "every checkout finishes while there's room" {
  expect settled_outcome(Crowd { percent_of_capacity: 70 }).abandoned == 0
}

test "under overload, the capacity goes to checkouts that finish" {
  crowd = Crowd { percent_of_capacity: each(150, 500, 2000), time_allowed: each(300ms, 1m) }
  outcome = settled_outcome(crowd)
  expect percent_of_capacity(outcome.useful, 10s) >= 85
  expect percent_of_capacity(outcome.wasted, 10s) <= 5
}

test "shedding calls at random wastes most of it" {
  outcome = settled_outcome(Crowd { percent_of_capacity: 500, keeps_journey: false })
  expect percent_of_capacity(outcome.wasted, 10s) >= 55
}

test "deadlines that are shorter than the target delay still move the threshold" {
  outcome = settled_outcome(Crowd { percent_of_capacity: 500, time_allowed: 40ms })
  expect percent_of_capacity(outcome.useful, 10s) >= 70
}

test "a sudden flood of less important work doesn't cost an important checkout" {
  var shop = warm_shop()
  important = shop.add(Crowd { percent_of_capacity: 40, steps: checkout(all(:high), :scattered) })
  flood = shop.add(Crowd { percent_of_capacity: 1000, steps: checkout(all(:low), :scattered) })
  shop.serve([important, flood], 5s)
  expect shop.outcome(important).finished > 250 and shop.outcome(important).abandoned == 0
  expect shop.outcome(flood).finished > 250
}

test "shedding stops soon after the overload does" {
  var shop = warm_shop()
  shop.serve([shop.add(Crowd { percent_of_capacity: 1000 })], 5s)
  shop.serve([shop.add(Crowd { percent_of_capacity: 50 })], 2s)
  later = shop.add(Crowd { percent_of_capacity: 50 })
  shop.serve([later], 3s)
  expect shop.outcome(later).abandoned == 0
}

test "with no slow calls or other work, useful work is within three points of its benchmark" {
  // Each benchmark is in thousandths of capacity, as measured with no rules for either of those.
  (workers, gives_plan, time_allowed, benchmark) = each(
    (1, false, 300ms, 842),
    (1, true, 300ms, 781),
    (3, false, 60ms, 783),
    (3, true, 60ms, 704),
    (8, false, 300ms, 927),
    (8, true, 300ms, 849),
  )
  steps = if gives_plan { checkout(mixed, :scattered) } else { checkout(all(:normal), :scattered) }
  crowd = Crowd { percent_of_capacity: 300, steps, gives_plan, time_allowed }
  var useful = 0s
  for seed in 0..6 {
    var shop = Shop(workers, u64(seed))
    shoppers = shop.add(crowd)
    shop.serve([shoppers], 20s)
    useful += shop.outcome(shoppers).useful
  }

  expect useful * 1000 / (6 * 20s * workers) >= benchmark - 30
}
