// The counts of calls that a report shows.
import ./calls { Refusal }

// What has become of the calls that have left the line, or never joined it.
pub data Tally {
  running: Int = 0,
  done: Int = 0,
  late: Int = 0,
  shed: Int = 0,
  deadline: Int = 0,
  shutdown: Int = 0,
  withdrawn: Int = 0,
}

pub spec fn Tally.total(self) -> Int {
  @running + @done + @late + @shed + @deadline + @shutdown + @withdrawn
}

// This is `earlier` with each refusal counted under its reason, and `started` more calls running.
pub spec fn Tally.has_counted(self, refusals: [Refusal], started: Int, earlier: Tally) -> Bool {
  @running == earlier.running + started
    and @done == earlier.done
    and @late == earlier.late
    and @shed == earlier.shed + refusals.count(refusal => refusal.reason is :shed(_))
    and @deadline == earlier.deadline + refusals.count(refusal => refusal.reason is :deadline)
    and @shutdown == earlier.shutdown + refusals.count(refusal => refusal.reason is :shutdown)
    and @withdrawn
      == earlier.withdrawn + refusals.count(refusal => refusal.reason is :withdrawn | :abandoned)
}

// This is `earlier` with one running call counted as late, or else as done.
pub spec fn Tally.has_ended_run(self, is_late: Bool, earlier: Tally) -> Bool {
  @running == earlier.running - 1
    and @late == earlier.late + (if is_late { 1 } else { 0 })
    and @done == earlier.done + (if is_late { 0 } else { 1 })
    and self == Tally { ..earlier, running: @running, late: @late, done: @done }
}
