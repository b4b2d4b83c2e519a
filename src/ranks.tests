test "journeys with similar names spread evenly over their importance's ranks" {
  var counts = List.filled(rank_count, 0)
  for n in 0..25_600 { counts[rank_of(0, "cart-{n}", :high)] += 1 }
  expect counts[256..512].sum() == 25_600
  expect counts[256..512].all(count => 60 <= count <= 140)
}

test "another seed favors other journeys" {
  journeys = List.filled_by(100, n => "cart-{n}")
  expect journeys.count(name => rank_of(0, name, :low) == rank_of(1, name, :low)) <= 3
}

test "a journey is as lucky at one importance as at another" (seed: Seed, journey: Text) {
  expect rank_of(seed, journey, :low) - rank_of(seed, journey, :critical) == 768
}
