// The calls that are waiting for a worker. The best rank goes first, and then the earliest arrival.
import shared_state { PriorityQueue, Table, Visitor }
import ./calls { Attempt, Ticket }
import ./ranks { Rank }

pub type Line {
  attempts: Table<Ticket, Attempt> = Table(),

  // A call that leaves out of turn keeps its entry here, until that's reached or `compact` runs.
  order: PriorityQueue<(Rank, Ticket)> = PriorityQueue(),

  // The entries of calls that were passed over. They're apart, so that each search needn't pass
  // over them all again.
  kept: PriorityQueue<(Rank, Ticket)> = PriorityQueue(),
}
  claim every ticket: Ticket {
    if @get(ticket) is some(attempt) { attempt.ticket == ticket }
  }

pub spec fn Line.get(self, ticket: Ticket) -> Attempt? { @attempts.get(ticket) }

// Every call in this line was in `earlier`.
pub spec fn Line.is_part_of(self, earlier: Line) -> Bool {
  every ticket: Ticket { @get(ticket) is none or @get(ticket) == earlier.get(ticket) }
}

// This call was in `earlier`, and isn't in this line.
pub spec fn Line.has_lost(self, attempt: Attempt, earlier: Line) -> Bool {
  earlier.get(attempt.ticket) == attempt and @get(attempt.ticket) is none
}

// 1 if the call with this ticket has left the line since `earlier`, and otherwise 0.
pub spec fn Line.times_lost(self, ticket: Ticket, earlier: Line) -> Int {
  if earlier.get(ticket) is not none and @get(ticket) is none { 1 } else { 0 }
}

pub fn Line.new() -> Line { Line {} }

pub fn Line.visit_tables(edit self, edit visitor: Visitor) {
  @attempts.visit(edit visitor)
  @order.visit(edit visitor)
  @kept.visit(edit visitor)
}

pub fn Line.size(self) -> Size { @attempts.size() }

// The queue delay: how long the calls that match have waited so far, on average.
pub fn Line.delay(self, now: MonotonicTime, matches: fn(Attempt) -> Bool) -> Duration {
  var total = 0s, count = 0
  @attempts.each((_, attempt) => {
    if matches(attempt) {
      total += now - attempt.arrived
      count += 1
    }
  })

  if count == 0 { 0s } else { total / count }
}

pub fn Line.work_by_rank(self, cost_of: fn(Attempt) -> Duration) -> Map<Rank, Duration> {
  var work = Map<Rank, Duration>()
  @attempts.each((_, attempt) => { work.get_or_insert(attempt.rank, 0s) += cost_of(attempt) })
  work
}

pub fn Line.best_rank_where(self, matches: fn(Attempt) -> Bool) -> Rank? {
  var best = ranks.rank_count
  @attempts.each((_, attempt) => {
    if attempt.rank < best and matches(attempt) { best = attempt.rank }
  })

  Rank.of(best)
}

// At least half of the calls in line have this rank or a worse one.
pub fn Line.median_rank(self) -> Rank {
  require @size() > 0

  @attempts.keys().map(ticket => @attempts.at(ticket).rank).sorted()[@size() / 2]
}

pub fn Line.add(edit self, take attempt: Attempt) {
  claim @size()
    == (old self).size() + if (old self).get(old attempt.ticket) is none { 1 } else { 0 }
  claim every ticket: Ticket {
    @get(ticket)
      == if ticket == old attempt.ticket { some(old attempt) } else { (old self).get(ticket) }
  }

  if @order.size() + @kept.size() > 2 * @size() + 100 { @compact() }
  @order.push((attempt.rank, attempt.ticket))
  @attempts.put(attempt.ticket, attempt)
}

fn Line.compact(edit self) {
  var order = PriorityQueue<(Rank, Ticket)>()
  @attempts.each((ticket, attempt) => order.push((attempt.rank, ticket)))
  @order = order
  @kept = PriorityQueue()
}

// Removes the first call that may start. Those that it passes over keep their order, so while the
// first of them may not start, the others aren't asked.
pub fn Line.remove_next(edit self, may_start: pure fn(Attempt) -> Bool) -> Attempt? {
  claim @size() == (old self).size() - if result is none { 0 } else { 1 }
  claim @is_part_of(old self)
  claim if result is some(attempt) { @has_lost(attempt, old self) }
  claim every ticket: Ticket {
    if result?.ticket != ticket { @get(ticket) == (old self).get(ticket) }
  }

  var has_kept = false
  while @pop_entry(has_kept) is some((rank, ticket)) {
    if may_start(@attempts.get(ticket) else continue) { return @remove(ticket) }
    @kept.push((rank, ticket))
    has_kept = true
  }

  none
}

fn Line.pop_entry(edit self, skips_kept: Bool) -> (Rank, Ticket)? {
  if skips_kept { return @order.pop() }
  kept = @kept.first() else return @order.pop()
  if @order.first() is some(other) and other < kept { @order.pop() } else { @kept.pop() }
}

// Returns the calls that it removed, in order of arrival.
pub fn Line.remove_where(edit self, matches: pure fn(Attempt) -> Bool) -> List<Attempt> {
  claim @size() == (old self).size() - result.size
  claim @is_part_of(old self)
  claim every attempt in result { matches(attempt) and @has_lost(attempt, old self) }
  claim every at in 1..result.size { result[at - 1].ticket <= result[at].ticket }

  // No call that matches stays behind, and each one that leaves is returned once.
  claim every ticket: Ticket {
    if @get(ticket) is some(attempt) { not matches(attempt) }
  }

  claim every ticket: Ticket {
    result.count(attempt => attempt.ticket == ticket) == @times_lost(ticket, old self)
  }

  var removed = List<Attempt>()
  tickets = @attempts.keys()
  for at, ticket in tickets {
    invariant @size() == (old self).size() - removed.size
    invariant @is_part_of(old self)
    invariant every other: Ticket {
      if @get(other) is some(attempt) and matches(attempt) { tickets[at..].has(other) }
    }

    invariant every other: Ticket {
      removed.count(attempt => attempt.ticket == other) == @times_lost(other, old self)
    }

    invariant every attempt in removed { matches(attempt) and @has_lost(attempt, old self) }

    if matches(@attempts.at(ticket)) and @remove(ticket) is some(attempt) { removed.push(attempt) }
  }

  removed.sort_by(attempt => attempt.ticket)
  removed
}

fn Line.remove(edit self, ticket: Ticket) -> Attempt? {
  attempt = copy (try @attempts.get(ticket))
  @attempts.remove(ticket)
  attempt
}
