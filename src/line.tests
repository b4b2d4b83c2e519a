import ./calls { Call, ClientId }

fn attempt_with(ticket: Ticket, rank: Rank) -> Attempt {
  call = Call { id: "c", journey: "j", importance: :low, time_allowed: 1s, kind: "k", cost: 1ms }
  Attempt { ticket, client: ClientId(0), call, rank, arrived: Clock.monotonic() }
}

type FewRanks = Int where 0 <= it < 3
type Step = add(FewRanks) | remove_next | remove_rank(FewRanks)

test "a line agrees with a sorted list" (steps: List<Step>) {
  var line = Line(), model = List<(Int, Int)>()
  for ticket, step in steps {
    match step {
      :add(rank) => {
        line.add(attempt_with(ticket, rank))
        model.push((rank, ticket))
        model.sort()
      }
      :remove_next => {
        expect line.remove_next()?.ticket == model.first().map(entry => entry.1)
        if not model.is_empty() { _ = model.remove(0) }
      }
      :remove_rank(rank) => {
        removed = line.remove_where(attempt => attempt.rank == rank).map(attempt => attempt.ticket)
        expect removed == model.filter(entry => entry.0 == rank).map(entry => entry.1)
        model.retain(entry => entry.0 != rank)
      }
    }

    expect line.size() == model.size
  }
}

test "calls that leave out of turn don't pile up, or disturb the rest" {
  var line = Line()
  line.add(attempt_with(0, 9))
  line.add(attempt_with(1, 3))
  for ticket in 2..1000 {
    line.add(attempt_with(ticket, 5))
    _ = line.remove_where(attempt => attempt.rank == 5)
  }

  expect line.order.size() < 200
  expect line.remove_next()?.ticket == 1
  expect line.remove_next()?.ticket == 0
  expect line.remove_next() is none
}
