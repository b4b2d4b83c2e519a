// The calls that are waiting for a worker. The best rank goes first, and then the earliest arrival.
import shared_state { PriorityQueue, Table, Visitor }
import ./calls { Attempt, Ticket }
import ./ranks { Rank }

pub type Line {
  attempts: Table<Ticket, Attempt> = Table(),

  // A call that leaves out of turn keeps its entry here, until that's reached or `compact` runs.
  order: PriorityQueue<(Rank, Ticket)> = PriorityQueue(),
}

pub fn Line.new() -> Line { Line {} }

pub fn Line.visit_tables(edit self, edit visitor: Visitor) {
  @attempts.visit(edit visitor)
  @order.visit(edit visitor)
}

pub fn Line.size(self) -> Size { @attempts.size() }

// The queue delay: how long the calls in line have waited so far, on average.
pub fn Line.delay(self, now: MonotonicTime) -> Duration {
  if @size() == 0 { return 0s }
  var total = 0s
  @attempts.each((_, attempt) => { total += now - attempt.arrived })
  total / @size()
}

pub fn Line.work_by_rank(self, cost_of: fn(Attempt) -> Duration) -> Map<Rank, Duration> {
  var work = Map<Rank, Duration>()
  @attempts.each((_, attempt) => { work.get_or_insert(attempt.rank, 0s) += cost_of(attempt) })
  work
}

// At least half of the calls in line have this rank or a worse one.
pub fn Line.median_rank(self) -> Rank {
  require @size() > 0

  @attempts.keys().map(ticket => @attempts.at(ticket).rank).sorted()[@size() / 2]
}

pub fn Line.add(edit self, take attempt: Attempt) {
  if @order.size() > 2 * @size() + 100 { @compact() }
  @order.push((attempt.rank, attempt.ticket))
  @attempts.put(attempt.ticket, attempt)
}

fn Line.compact(edit self) {
  var order = PriorityQueue<(Rank, Ticket)>()
  @attempts.each((ticket, attempt) => order.push((attempt.rank, ticket)))
  @order = order
}

pub fn Line.remove_next(edit self) -> Attempt? {
  while @order.pop() is some((_, ticket)) {
    if @remove(ticket) is some(attempt) { return attempt }
  }

  none
}

// Returns the calls that it removed, in order of arrival.
pub fn Line.remove_where(edit self, matches: fn(Attempt) -> Bool) -> List<Attempt> {
  var removed = List<Attempt>()
  for ticket in @attempts.keys_where((_, attempt) => matches(attempt)).sorted() {
    removed.push(@remove(ticket) else panic("a table's keys are distinct"))
  }

  removed
}

fn Line.remove(edit self, ticket: Ticket) -> Attempt? {
  attempt = copy (try @attempts.get(ticket))
  @attempts.remove(ticket)
  attempt
}
