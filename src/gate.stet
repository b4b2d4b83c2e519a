// The admission threshold, and the rule that moves it.
//
// Queue delay decides which way the threshold may move. Recent demand decides how far: to where the
// ranks under it would just keep the workers busy. A threshold that swings breaks every journey
// that it crosses, so demand is averaged over many adjustments.
//
// Demand can be far too high, since a shed call counts again each time that it's retried. So when
// a worker is idle, the threshold rises whatever the demand.
import shared_state { Table, Visitor }
import ./demand { Memory, faded, usual_memory }
import ./ranks { Rank, rank_count }

// Ranks below the threshold are admitted.
pub type Threshold = Int where 0 <= it <= rank_count

// The queue delay to stay under. It's also the time between adjustments, so that this one setting
// fits the gate to slower or faster calls.
pub type TargetDelay = Duration where 10ms <= it <= 1h

// Excess delay is worked off over this many target delays. It was tuned on the crowds in
// src/overload/.
const drain_targets = 32

pub const most_workers = 1000

pub type WorkerCount = Int where 1 <= it <= most_workers
type Stride = Int where 1 <= it <= rank_count

// What an adjustment finds in the line behind a gate, and at its workers.
pub data Pressure { delay: Duration, has_idle_worker: Bool }

pub type Gate {
  pub readonly threshold: Threshold = rank_count,
  pub readonly target: TargetDelay,
  pub readonly workers: WorkerCount,
  memory: Memory,
  demand: Table<Rank, Duration> = Table(),  // the work recently offered, whether or not it was shed
  capacity: Duration = 0s,  // the work that the free workers could have done in the same time
  pub readonly adjusted: MonotonicTime,
  has_missed_deadline: Bool = false,  // whether a call has run out of time in line since then
  stride: Stride = 1,  // how far the threshold has to rise, if a worker is found idle
}

pub fn Gate.new(
  workers: WorkerCount,
  target: TargetDelay,
  now: MonotonicTime,
  memory: Memory = usual_memory,
) -> Gate {
  Gate { target, workers, memory, adjusted: now }
}

pub fn Gate.visit_tables(edit self, edit visitor: Visitor) { @demand.visit(edit visitor) }

pub fn Gate.admits(self, rank: Rank) -> Bool { rank < @threshold }

pub fn Gate.note_demand(edit self, rank: Rank, work: Duration) {
  @demand.get_or_insert(rank, 0s) += work
}

// A rank's demand is at least the work that it has waiting. This corrects for a burst that was
// counted before anything was known of its cost.
pub fn Gate.note_backlog(edit self, rank: Rank, work: Duration) {
  edit demand = @demand.get_or_insert(rank, 0s)
  demand = max(demand, work)
}

pub fn Gate.note_missed_deadline(edit self) { @has_missed_deadline = true }

pub fn Gate.close_to(edit self, limit: Threshold) { @threshold = min(@threshold, limit) }

pub fn Gate.open_to(edit self, limit: Threshold) { @threshold = max(@threshold, limit) }

pub fn Gate.is_due(self, now: MonotonicTime) -> Bool { now - @adjusted >= @target }

// `free_workers` is how many workers aren't held by a slow run, and only their time is capacity.
pub fn Gate.adjust(edit self, pressure: Pressure, free_workers: Size, now: MonotonicTime) {
  // Shedding never grows while calls are served promptly, and never eases while they aren't.
  claim if pressure.delay <= @target and not old @has_missed_deadline {
    @threshold >= old @threshold
  }

  claim if pressure.delay > @target { @threshold <= old @threshold }

  // It always eases when a worker has nothing to do.
  claim if pressure.delay <= @target and pressure.has_idle_worker {
    @threshold > old @threshold or @threshold == rank_count
  }

  @capacity += (now - @adjusted) * free_workers
  @adjusted = now
  fitting = @ranks_within(@budget(pressure.delay))
  stride = replace(edit @stride, 1)
  if pressure.delay > @target {
    @threshold = min(@threshold, fitting)
  } else if pressure.has_idle_worker {
    if @threshold < rank_count { @open_for_idle_workers(stride, fitting) }
  } else if @has_missed_deadline {
    // Deadlines that are shorter than the target keep the delay low, however great the overload.
    @threshold = fitting
  } else {
    // The first rank that doesn't fit is let in too, or one large journey could idle the workers.
    @threshold = max(@threshold, min(fitting + 1, rank_count))

    // Retries come in waves, so a busy moment doesn't show that the last step was long enough.
    @stride = stride
  }

  @has_missed_deadline = false
  @fade()
}

// An adjustment that disregards the line, and so always eases the shedding.
pub fn Gate.ease(edit self, free_workers: Size, now: MonotonicTime) {
  @adjust(Pressure { delay: 0s, has_idle_worker: true }, free_workers, now)
}

// One idle moment may be chance, so the steps start small. They double until calls wait too long.
fn Gate.open_for_idle_workers(edit self, stride: Stride, fitting: Threshold) {
  @threshold = min(max(@threshold + stride, fitting + 1), rank_count)
  @stride = min(2 * stride, rank_count)

  // By the second step, the demand on record plainly isn't coming. It mustn't pull the threshold
  // back down.
  if stride > 1 { @demand.retain((rank, _) => rank >= @threshold) }
}

// How much of the recent demand to admit. It's never under half of the capacity, so that one long
// stall doesn't shut out even the most important calls.
fn Gate.budget(self, delay: Duration) -> Duration {
  per_thousand = 1000 - (delay - @target) * 1000 / (@target * drain_targets)
  @capacity * max(per_thousand, 500) / 1000
}

fn Gate.ranks_within(self, budget: Duration) -> Threshold {
  var total = 0s
  for rank in @demand.keys().sorted() {
    total += @demand.at(rank)
    if total > budget { return rank }
  }

  rank_count
}

fn Gate.fade(edit self) {
  @capacity = faded(@capacity, @memory)
  for rank in @demand.keys() { @demand.put(rank, faded(@demand.at(rank), @memory)) }
  @demand.retain((_, work) => work > 0s)
}
