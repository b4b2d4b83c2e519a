// A door for one worker, which is adjusted every 100 ms.
fn new_door() -> Door { Door(1, 100ms, Clock.monotonic()) }

// Each rank offers this much work, and then the door is adjusted.
fn Door.next_limit(
  edit self,
  work: Duration,
  threshold: Threshold = 1024,
  has_calls: Bool = true,
) -> Threshold {
  for rank in 0..1024 { @note_demand(rank, work) }
  @adjust(threshold, has_calls, free_workers: 1, lent: [0, 0, 0, 0], @gate.adjusted + 100ms)
  @limit()
}

test "the door stays open for work that fits, and closes for work that doesn't" {
  var door = new_door()
  for _ in 0..100 { expect door.next_limit(80us) == 1024 }
  for _ in 0..100 { _ = door.next_limit(300us) }
  expect 290 <= door.limit() <= 310
}

test "the door is never above the threshold, and reopens when that does" {
  var door = new_door()
  for _ in 0..20 { expect door.next_limit(0s, threshold: 7) == 7 }
  expect door.next_limit(0s) == 1024
}

test "one huge burst only holds the door for a while" {
  var door = new_door()
  expect door.next_limit(1h) == 0
  for _ in 0..45 { _ = door.next_limit(0s) }
  expect door.limit() == 1024
}

test "plans that send no calls don't keep an idle server declining" {
  var door = new_door()

  // Time with nothing promised doesn't count. The door remembers 300 ms of its capacity.
  for _ in 0..100 { _ = door.next_limit(0s, has_calls: false) }
  for _ in 1..most_empty_adjustments { expect door.next_limit(1ms, has_calls: false) < 300 }
  for _ in 0..10 { _ = door.next_limit(1ms, has_calls: false) }
  for _ in 0..100 { expect door.next_limit(1ms, has_calls: false) == 1024 }

  // Once calls come, plans are believed again.
  expect door.next_limit(1ms) < 300
}
