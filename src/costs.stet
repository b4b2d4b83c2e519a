// Learns what each kind of call typically costs, from the time that its runs took.
//
// A call is refused by its kind's typical cost, which ignores rare runs. Demand is a sum, so it
// goes by an average of them all. A slow run is only demand until it counts as slow, since from
// then on its worker is left out of the capacity.
import shared_state { KeyQueue, Table, Visitor }
import ./calls { Importance, Name }

const max_kinds = 1000
const runs_on_record = 16
const usual_spread = 4  // A usual run takes up to this many times the typical cost.

// An estimate that's too high gets its calls refused, and then no run would ever correct it. So one
// that's this old no longer refuses anything, and comes down to the next run if that's quicker.
const trusted_for = 10s

// The plain mean of the first `span` samples, and a moving average after that.
type Average { span: Size, value: Duration = 0s, samples: Size = 0 }

fn Average.add(edit self, sample: Duration) {
  @samples = min(@samples + 1, @span)
  @value = (@value * (@samples - 1) + sample) / @samples
}

// The median or the mean, whichever is less. A rare slow run can't move the median, and a chance
// majority of longer ones doesn't move the mean far.
fn typical_of(runs: [Duration]) -> Duration {
  require not runs.is_empty()

  // A call is only refused if most of the runs wouldn't have fitted in its time.
  claim 2 * runs.count(run => run >= result) > runs.size

  median = runs.sorted()[(runs.size - 1) / 2]
  var total = 0s
  for run in runs { total += run }
  min(median, total / runs.size)
}

type Estimate {
  runs: List<Duration> = [],  // the latest ones, oldest first
  typical: Duration = 0s,
  measured: MonotonicTime,

  // The average is in two parts. What a run takes beyond a usual one is spread over many more runs,
  // so that one of them doesn't make the next burst look several times its size.
  usual: Average = Average { span: 8 },
  excess: Average = Average { span: 128 },
}

fn Estimate.is_trusted(self, now: MonotonicTime) -> Bool { now - @measured < trusted_for }

fn Estimate.add(edit self, took: Duration, slow_after: Duration, now: MonotonicTime) {
  if not @is_trusted(now) {
    for edit run in @runs { run = min(run, took) }
    @usual.value = min(@usual.value, took)
    @excess.value = 0s
  }

  if @runs.size == runs_on_record { _ = @runs.remove(0) }
  @runs.push(took)
  @typical = typical_of(@runs)
  @measured = now

  demand = min(took, slow_after)
  usual = min(demand, usual_spread * @typical)
  @usual.add(usual)
  @excess.add(demand - usual)
}

fn Estimate.average(self) -> Duration { @usual.value + @excess.value }

pub type Costs {
  slow_after: Duration,
  estimates: Table<Name, Estimate> = Table(),
  oldest_first: KeyQueue<Name> = KeyQueue(),

  // The average of all kinds, for each importance. It leaves out less important runs that were
  // slow.
  all_kinds: [Average; 4] = [Average { span: 8 }; 4],
}

pub fn Costs.new(slow_after: Duration) -> Costs { Costs { slow_after } }

pub fn Costs.visit_tables(edit self, edit visitor: Visitor) {
  @estimates.visit(edit visitor)
  @oldest_first.visit(edit visitor)
}

pub fn Costs.learn(
  edit self,
  kind: Name,
  importance: Importance,
  took: Duration,
  now: MonotonicTime,
) {
  @estimates.get_or_insert(kind, Estimate { measured: now }).add(took, @slow_after, now)
  for other in Importance.all {
    if took >= @slow_after and other.is_above(importance) { continue }
    @all_kinds[Int(other)].add(min(took, @slow_after))
  }

  @oldest_first.remove(kind)
  @oldest_first.push_back(kind)
  if @oldest_first.size() > max_kinds and @oldest_first.pop_front() is some(oldest) {
    @estimates.remove(oldest)
  }
}

// The typical cost of a kind, if it's recent enough to refuse a call by.
pub fn Costs.trusted(self, kind: Name, now: MonotonicTime) -> Duration? {
  estimate = try @estimates.get(kind)
  if estimate.is_trusted(now) { estimate.typical } else { none }
}

// The best guess at a call's demand. A kind that hasn't run is taken to be like the others.
pub fn Costs.expected(self, kind: Name, importance: Importance) -> Duration {
  @estimates.get(kind)?.average() else @all_kinds[Int(importance)].value
}

// The typical cost of a kind, if it's known to be slow.
pub fn Costs.slow_cost(self, kind: Name) -> Duration? {
  estimate = try @estimates.get(kind)
  if estimate.typical > @slow_after { estimate.typical } else { none }
}

// How long a call of this kind typically goes on running once it counts as slow.
pub fn Costs.slow_part(self, kind: Name) -> Duration {
  (@slow_cost(kind) else return 0s) - @slow_after
}

// Every kind with its typical cost, in order of name.
pub fn Costs.list(self) -> List<(Name, Duration)> {
  @estimates.keys().sorted().map(kind => (kind, @estimates.at(kind).typical))
}
