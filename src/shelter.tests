// Of eight workers, low runs hold `lent`. High calls offer this much work in each of `times` 100
// ms.
fn Shelter.after(
  edit self,
  times: Int,
  work: Duration,
  lent: Size,
  is_delayed: Bool = false,
) -> Threshold {
  var limit: Threshold = 0
  for _ in 0..times {
    @note_demand(:high, work)
    limit = @adjust(100ms, 8 - lent, [0, lent, lent, lent], if is_delayed { :high } else { none })
  }

  limit
}

test "nothing is sheltered unless a worker has been lent" {
  var shelter = Shelter(expects_rush: true)
  expect shelter.after(100, 10ms, lent: 0, is_delayed: each(false, true)) == 0
}

test "work is sheltered if it fits in 80% of the workers, and more important work is anyway" {
  var easy = Shelter(expects_rush: true), hard = Shelter(expects_rush: true)
  expect easy.after(100, 630ms, lent: 8) == 768
  expect hard.after(100, 650ms, lent: 8) == 256
}

test "a shelter ends soon after the workers are back, and the line has caught up" {
  var shelter = Shelter(expects_rush: true)
  _ = shelter.after(1, 200ms, lent: 8)
  expect shelter.after(100, 200ms, lent: 0, is_delayed: true) == 768
  expect shelter.after(15, 200ms, lent: 0) == 768
  expect shelter.after(1, 200ms, lent: 0) == 0
}

test "work that was held up may make up for it, and no more" {
  var shelter = Shelter(expects_rush: true)

  // That's 64 s of work that could easily have been done, and then 10 s too much each second.
  _ = shelter.after(100, 0s, lent: 8, is_delayed: true)
  expect shelter.after(60, 1640ms, lent: 0, is_delayed: true) == 768
  expect shelter.after(5, 1640ms, lent: 0, is_delayed: true) == 0
}

test "where no rush is expected, slack isn't saved up" {
  var shelter = Shelter(expects_rush: false)
  _ = shelter.after(100, 0s, lent: 8, is_delayed: true)
  expect shelter.after(10, 1640ms, lent: 0, is_delayed: true) == 256
}

test "a shelter ends at once if no worker is free or due back" {
  var shelter = Shelter(expects_rush: true)
  _ = shelter.after(100, 10ms, lent: 8, is_delayed: true)
  expect shelter.adjust(100ms, free: 0, [0, 0, 0, 0], delayed: :high) == 0
}
