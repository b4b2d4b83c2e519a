// How many workers the more important calls need. A slow call is kept in line if it would take one.
//
// A run can't be stopped. So if a slow call took every worker that happened to be free, a flood of
// them would soon hold them all, whatever its rank.
import ./calls { Importance }
import ./demand { easy_share, faded, least_work, with_margin }
import ./gate { TargetDelay, WorkerCount }

// In target delays, how long a short deadline is remembered, and how slowly a peak of work fades.
const deadline_memory = 128
const peak_memory = 512

// However short the deadlines, a worker that's due back within this many target delays is counted
// on.
const least_patience = 128

// What the calls that are more important than a given one have lately asked for.
type Need {
  work: Duration = 0s,
  workers: Size = 0,  // enough for that work, with its margin
  peak_work: Duration = 0s,
  peak_workers: Size = 0,  // the same, for the most that the work has lately been
  is_easy: Bool = true,
  least_time_allowed: Duration = 1h,
  least_time_seen: MonotonicTime,
}

pub type Needs {
  workers: WorkerCount,
  target: TargetDelay,
  above: [Need; 4],     // by importance
  span: Duration = 0s,  // the time over which the work was offered
}

pub fn Needs.new(workers: WorkerCount, target: TargetDelay, now: MonotonicTime) -> Needs {
  Needs { workers, target, above: [Need { least_time_seen: now }; 4] }
}

pub fn Needs.note_demand(edit self, importance: Importance, work: Duration) {
  for other in Importance.all {
    if importance.is_above(other) { @above[Int(other)].work += max(work, least_work) }
  }
}

pub fn Needs.note_deadline(
  edit self,
  importance: Importance,
  time_allowed: Duration,
  now: MonotonicTime,
) {
  memory = @target * deadline_memory
  for other in Importance.all {
    if not importance.is_above(other) { continue }
    edit need = @above[Int(other)]
    if time_allowed <= need.least_time_allowed or now - need.least_time_seen > memory {
      need.least_time_allowed = time_allowed
      need.least_time_seen = now
    }
  }
}

// Call this whenever the threshold is adjusted, with the time since it last was.
pub fn Needs.adjust(edit self, elapsed: Duration) {
  @span += elapsed
  for edit need in @above {
    need.workers = workers_for(need.work, @span)
    need.peak_work = max(faded(need.peak_work, peak_memory), min(need.work, @span * @workers))
    need.peak_workers = workers_for(need.peak_work, @span)
    need.is_easy = need.work <= easy_share(@span * @workers)
    need.work = faded(need.work)
  }

  @span = faded(@span)
}

fn workers_for(work: Duration, span: Duration) -> Size {
  with_margin(work).micros().ceil_div(span.micros())
}

// How soon a worker has to be due back, for the calls above this importance to count on it.
pub fn Needs.patience(self, importance: Importance) -> Duration {
  max(@above[Int(importance)].least_time_allowed, @target * least_patience)
}

// Whether a call that typically takes `cost` may have a worker, when `taken` others are already
// lost to more important calls.
pub fn Needs.can_spare_worker(self, importance: Importance, cost: Duration, taken: Size) -> Bool {
  need = @above[Int(importance)]
  if need.workers == 0 { return true }

  // A worker that won't be back in time mustn't be given away in a lull.
  needed = if cost > @patience(importance) { need.peak_workers } else { need.workers }
  if needed < @workers - taken { return true }

  // Workers only come whole, so a small server would otherwise never run a slow call.
  taken == 0 and need.is_easy and cost < need.least_time_allowed
}
