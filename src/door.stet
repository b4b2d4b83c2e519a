// The limit on the ranks of plans, and the rule that moves it.
//
// The real line gives its warning too late, since a plan's steps may come long after it was begun.
// So the door is the threshold of a second gate, in front of an imaginary line. Each plan joins
// that line whole as it's begun, and so does each call that's in no plan and ranks below the door.
//
// A declined plan counts as demand each time that it's sent, but never joins the line. So repeats
// leave the imaginary workers idle, and then the gate opens whatever the demand.
//
// A slow step can only use one worker, however long it is. So just its start joins the line, and
// for the rest of its time, its plan reserves one of the imaginary workers.
import shared_state { Table, Visitor }
import ./calls { Importance, Name }
import ./demand { with_margin }
import ./gate { Gate, Pressure, TargetDelay, Threshold, WorkerCount }
import ./ranks { Rank, rank_count }
import ./shelter { Lent, Shelter }

// These were tuned on the crowds in src/overload/.
const line_stretch = 2  // The imaginary line may be this many times as long as the real one.
const memory = 3        // A door that swings breaks no journey, so it can follow a spike closely.

// However much work one burst promises, it shuts the door for only this many target delays.
const longest_line = 32

// After this many adjustments with no real call, the promised work is taken not to be coming.
pub const most_empty_adjustments = 64

// The time for which a plan's slow steps reserve an imaginary worker.
type Reservation { importance: Importance, from: MonotonicTime, until: MonotonicTime }

pub type Door {
  gate: Gate,
  shelter: Shelter = Shelter(expects_rush: false),
  promised: Duration = 0s,                           // the work in the imaginary line
  reservations: Table<Name, Reservation> = Table(),  // by journey, up to one for each worker

  // How many adjustments in a row have found no real call, while plans were expected or declined.
  pub readonly empty_adjustments: Size = 0,
}

pub fn Door.new(workers: WorkerCount, target: TargetDelay, now: MonotonicTime) -> Door {
  Door { gate: Gate(workers, target, now, memory) }
}

pub fn Door.visit_tables(edit self, edit visitor: Visitor) {
  @gate.visit_tables(edit visitor)
  @reservations.visit(edit visitor)
}

// Plans whose ranks are below this are begun.
pub fn Door.limit(self) -> Threshold { @gate.threshold }

pub fn Door.admits(self, rank: Rank) -> Bool { @gate.admits(rank) }

pub fn Door.close_to(edit self, threshold: Threshold) { @gate.close_to(threshold) }

pub fn Door.note_demand(edit self, rank: Rank, work: Duration) {
  @gate.note_demand(rank, with_margin(work))
  @shelter.note_demand(ranks.importance_of(rank), work)
  if @admits(rank) { @promised += with_margin(work) }
}

// Takes back work that was promised, and won't be sent.
pub fn Door.release(edit self, work: Duration) {
  @promised = max(@promised - with_margin(work), 0s)
}

pub fn Door.reserve_worker(
  edit self,
  journey: Name,
  importance: Importance,
  from: MonotonicTime,
  time: Duration,
) {
  if @reservations.size() < @gate.workers {
    @reservations.put(journey, Reservation { importance, from, until: from + time })
  }
}

// Frees each imaginary worker whose time is up, or whose journey has ended.
pub fn Door.end_reservations(edit self, now: MonotonicTime, is_open: pure fn(Name) -> Bool) {
  @reservations.retain((journey, reservation) => now < reservation.until and is_open(journey))
}

// Call this whenever the threshold has been adjusted. The arguments describe the real server:
// whether any call is running or in line, and how many of its workers are free and lent.
pub fn Door.adjust(
  edit self,
  threshold: Threshold,
  has_calls: Bool,
  free_workers: Size,
  lent: Lent,
  now: MonotonicTime,
) {
  claim @limit() <= threshold

  // Whatever plans are sent, a server that has no calls waits only so long before it eases.
  claim if not has_calls and (old self).limit() < rank_count {
    @empty_adjustments == old @empty_adjustments + 1
  }

  claim if @empty_adjustments >= most_empty_adjustments {
    @limit() > (old self).limit() or @limit() == threshold
  }

  // Held and reserved workers overlap, once a plan's slow step is running.
  reserved = @reservations.count((_, reservation) => reservation.from <= now)
  free = min(free_workers, @gate.workers - reserved)
  elapsed = now - @gate.adjusted
  pressure = @work_off(elapsed, free)

  // The imaginary line has no order, so either every importance is delayed in it or none is.
  delayed: Importance? = if pressure.delay > @gate.target { :critical } else { none }
  sheltered = @shelter.adjust(elapsed, free, @lent(free, free_workers, lent, now), delayed)

  is_empty = not has_calls and (@promised > 0s or @limit() < rank_count)
  @empty_adjustments = if is_empty { @empty_adjustments + 1 } else { 0 }
  believes_plans = @empty_adjustments < most_empty_adjustments
  if believes_plans { @gate.adjust(pressure, free, now) } else { @gate.ease(free, now) }
  @gate.open_to(sheltered)
  @close_to(threshold)
}

// Lets the free imaginary workers take work from their line, and then measures it.
fn Door.work_off(edit self, elapsed: Duration, free: Size) -> Pressure {
  capacity = elapsed * free
  has_idle_worker = @promised < capacity

  // If no worker is free, the line is for the first that comes free.
  workers = max(free, 1)
  @promised = min(max(@promised - capacity, 0s), @gate.target * longest_line * workers)
  Pressure { delay: @promised / workers / line_stretch, has_idle_worker }
}

// How many imaginary workers are lent. A less important plan's reservation is only ever a loan,
// since its slow step is kept from a real worker that's needed.
fn Door.lent(self, free: Size, free_workers: Size, lent: Lent, now: MonotonicTime) -> Lent {
  Importance.all.map(importance => {
    reserved = @reservations.count(
      (_, reservation) => reservation.from <= now and reservation.importance.is_above(importance)
    )
    min(free_workers + lent[Int(importance)], @gate.workers - reserved) - free
  })
}
