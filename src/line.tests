import ./calls { Call, ClientId }

fn attempt_with(ticket: Ticket, rank: Rank) -> Attempt {
  call = Call { id: "c", journey: "j", importance: :low, time_allowed: 1s, kind: "k", cost: 1ms }
  Attempt { ticket, client: ClientId(0), call, rank, arrived: Clock.monotonic() }
}

type FewRanks = Int where 0 <= it < 3
type Step = add(FewRanks) | remove_next(best_kept: FewRanks?) | remove_rank(FewRanks)

// Calls with odd tickets are slow, and those of the worse ranks may be kept from a worker.
fn may_start(ticket: Ticket, rank: Int, best_kept: FewRanks?) -> Bool {
  ticket % 2 == 0 or rank < (best_kept else return true)
}

test "a line agrees with a sorted list" (steps: List<Step>) {
  var line = Line(), model = List<(Int, Int)>()
  for ticket, step in steps {
    match step {
      :add(rank) => {
        line.add(attempt_with(ticket, rank))
        model.push((rank, ticket))
        model.sort()
      }
      :remove_next(best_kept) => {
        next =
          model.first_where(entry => may_start(entry.1, entry.0, best_kept)).map(entry => entry.1)
        expect line.remove_next(
          attempt => may_start(attempt.ticket, attempt.rank, best_kept)
        )?.ticket == next
        model.retain(entry => entry.1 != next)
      }
      :remove_rank(rank) => {
        removed = line.remove_where(attempt => attempt.rank == rank).map(attempt => attempt.ticket)
        expect removed == model.filter(entry => entry.0 == rank).map(entry => entry.1)
        model.retain(entry => entry.0 != rank)
      }
    }

    expect line.size() == model.size
  }
}

test "calls that leave out of turn don't pile up, or disturb the rest" {
  var line = Line()
  line.add(attempt_with(0, 9))
  line.add(attempt_with(1, 3))
  for ticket in 2..1000 {
    line.add(attempt_with(ticket, 5))
    _ = line.remove_where(attempt => attempt.rank == 5)
  }

  expect line.order.size() < 200
  expect line.remove_next(_ => true)?.ticket == 1
  expect line.remove_next(_ => true)?.ticket == 0
  expect line.remove_next(_ => true) is none
}
