// The limit on the ranks of plans, and the rule that moves it.
//
// The real line gives its warning too late, since a plan's steps may come long after it was begun.
// So the door is the threshold of a second gate, in front of an imaginary line. Each plan joins
// that line whole as it's begun, and so does each call that's in no plan and ranks below the door.
//
// A declined plan counts as demand each time that it's sent, but never joins the line. So repeats
// leave the imaginary workers idle, and then the gate opens whatever the demand.
//
// A slow step can only use one worker, however long it is. So just its start joins the line, and
// for the rest of its time, its plan holds one of the imaginary workers.
import shared_state { Table, Visitor }
import ./calls { Importance, Name }
import ./gate { Gate, TargetDelay, Threshold, WorkerCount }
import ./ranks { Rank, rank_count }
import ./shelter { Lent, Shelter }

// These were tuned on the crowds in src/overload/.
const percent_to_fill = 90  // Steps come unevenly, and the rest of the capacity absorbs that.
const slack = 2  // The imaginary line may be this many times as long as the real one.
const memory = 3  // A door that swings breaks no journey, so it can follow a spike closely.

// However much work one burst promises, it holds the door for only this many target delays.
const longest_line = 32

// After this many adjustments with no real call, the promised work is taken not to be coming.
pub const patience = 64

// The time for which a plan's slow steps hold an imaginary worker.
type Hold { rank: Rank, from: MonotonicTime, until: MonotonicTime }

pub type Door {
  gate: Gate,
  shelter: Shelter = Shelter(expects_rush: false),
  promised: Duration = 0s,             // the work in the imaginary line
  holds: Table<Name, Hold> = Table(),  // by journey, and at most one for each worker

  // How many adjustments in a row have found no real call, while plans were expected or declined.
  pub readonly waited: Size = 0,
}

pub fn Door.new(workers: WorkerCount, target: TargetDelay, now: MonotonicTime) -> Door {
  Door { gate: Gate(workers, target, now, memory) }
}

pub fn Door.visit_tables(edit self, edit visitor: Visitor) {
  @gate.visit_tables(edit visitor)
  @holds.visit(edit visitor)
}

// Plans whose ranks are below this are begun.
pub fn Door.limit(self) -> Threshold { @gate.threshold }

pub fn Door.admits(self, rank: Rank) -> Bool { @gate.admits(rank) }

pub fn Door.close_to(edit self, threshold: Threshold) { @gate.close_to(threshold) }

pub fn Door.note_demand(edit self, rank: Rank, work: Duration) {
  @gate.note_demand(rank, padded(work))
  @shelter.note_demand(rank, work)
  if @admits(rank) { @promised += padded(work) }
}

// Takes back work that was promised, and won't be sent.
pub fn Door.release(edit self, work: Duration) { @promised = max(@promised - padded(work), 0s) }

pub fn Door.hold_worker(edit self, journey: Name, rank: Rank, from: MonotonicTime, time: Duration) {
  if @holds.size() < @gate.workers { @holds.put(journey, Hold { rank, from, until: from + time }) }
}

// Frees each imaginary worker whose time is up, or whose journey has ended.
pub fn Door.release_workers(edit self, now: MonotonicTime, is_open: pure fn(Name) -> Bool) {
  @holds.retain((journey, hold) => now < hold.until and is_open(journey))
}

pub fn padded(work: Duration) -> Duration { work * 100 / percent_to_fill }

// Call this whenever the threshold has been adjusted. `calls_held` is how many real calls are
// running or in line, and `free_workers` is how many workers aren't held by a slow run.
// `lent` is of real workers too.
pub fn Door.adjust(
  edit self,
  threshold: Threshold,
  calls_held: Int,
  free_workers: Size,
  lent: Lent,
  now: MonotonicTime,
) {
  claim @limit() <= threshold

  // Whatever plans are sent, a server that has no calls waits only so long before it eases.
  claim if calls_held == 0 and (old self).limit() < rank_count { @waited == old @waited + 1 }
  claim if @waited >= patience { @limit() > (old self).limit() or @limit() == threshold }

  // The two counts overlap, once a plan's slow step is running.
  free = min(free_workers, @gate.workers - @holds.count((_, hold) => hold.from <= now))
  capacity = (now - @gate.adjusted) * free
  is_idle = @promised < capacity

  // If every worker is held, the line is for the first that comes free.
  workers = max(free, 1)
  @promised = min(max(@promised - capacity, 0s), @gate.target * longest_line * workers)

  // The imaginary line has no order, so either every rank is delayed in it or none is.
  delay = @promised / workers / slack
  best_delayed = if delay > @gate.target { 0 } else { rank_count }
  lent_here = @lent(free, free_workers, lent, now)
  sheltered = @shelter.adjust(now - @gate.adjusted, free, lent_here, best_delayed)

  is_waiting = calls_held == 0 and (@promised > 0s or @limit() < rank_count)
  @waited = if is_waiting { @waited + 1 } else { 0 }
  if is_idle or @waited >= patience {
    @gate.adjust(delay: 0s, calls_held: 0, free, now)
  } else {
    @gate.adjust(delay, calls_held: @gate.workers, free, now)
  }

  @gate.open_to(sheltered)
  @close_to(threshold)
}

// How many imaginary workers are lent. A less important plan's hold is only ever a loan, since its
// slow step is kept from a real worker that's needed.
fn Door.lent(self, free: Size, free_workers: Size, lent: Lent, now: MonotonicTime) -> Lent {
  Importance.all.map(importance => {
    held = @holds.count((_, hold) => hold.from <= now and ranks.is_above(hold.rank, importance))
    min(free_workers + lent[Int(importance)], @gate.workers - held) - free
  })
}
