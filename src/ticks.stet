// What a Shedder does as time passes. Each tick ends whatever has run out of time. Once each target
// delay, a tick also makes an adjustment, which moves the threshold and the door.
part of shedder

// Call this every `tick_interval`, so that a refusal doesn't have to wait for a free worker.
pub fn Shedder.tick(edit self, now: MonotonicTime) -> List<Refusal> {
  claim @accounts_for(result, old self)
  claim every refusal in result { @may_refuse(refusal, now) }

  // No call waits on once it's out of time.
  claim every ticket: Ticket {
    if @line.get(ticket) is some(attempt) { not @is_out_of_time(attempt, now) }
  }

  // A server with a worker to spare always eases its shedding, whatever it has been sent.
  claim if (old @gate).is_due(now)
      and (old @line).size() == 0
      and old @ledger.tally.running < @settings.workers {
    @gate.threshold > old @gate.threshold or @gate.threshold == ranks.rank_count
  }

  // And it soon eases its declining, whatever plans it has been sent.
  claim if not (old @gate).is_due(now) { identical(@door, old @door) }
  claim if (old @gate).is_due(now)
      and (old @line).size() == 0
      and old @ledger.tally.running == 0
      and (old @door).limit() < ranks.rank_count {
    @door.empty_adjustments == old @door.empty_adjustments + 1
      and (@door.empty_adjustments < door.most_empty_adjustments
        or @door.limit() > (old @door).limit())
  }

  // These come before the adjustment. It has to see that a deadline was missed, and mustn't count
  // an expired call's wait, or a worker that's reserved for a journey that has timed out.
  @ledger.abandon_timed_out(now)
  refusals = @refuse_out_of_time(now)
  if @gate.is_due(now) { refusals + @adjust(now) } else { refusals }
}

fn Shedder.refuse_out_of_time(edit self, now: MonotonicTime) -> List<Refusal> {
  out_of_time = @line.remove_where(attempt => not has_time(attempt, @costs, now))
  if not out_of_time.is_empty() { @gate.note_missed_deadline() }
  @ledger.refuse_all(out_of_time, :deadline, now)
}

// Moves the threshold and the door, and returns the calls that are shed as a result.
fn Shedder.adjust(edit self, now: MonotonicTime) -> List<Refusal> {
  // The survey comes first, so that it judges each wait by the needs that caused it.
  survey = @survey(now)
  @needs.adjust(survey.elapsed)
  move_threshold(edit @gate, edit @shelter, survey, now)

  // The door and the line come last, since both have to fit under the new threshold.
  @door.end_reservations(now, journey => @ledger.is_open(journey))
  @door.adjust(@gate.threshold, survey.has_calls, survey.free_workers, survey.lent, now)
  shed_waiting(edit @line, edit @ledger, @gate, now)
}

fn move_threshold(edit gate: Gate, edit shelter: Shelter, survey: Survey, now: MonotonicTime) {
  for rank, work in survey.backlog { gate.note_backlog(rank, work) }
  pressure = Pressure { delay: survey.waits.delay, has_idle_worker: survey.has_idle_worker }
  sheltered = shelter.adjust(survey.elapsed, survey.free_workers, survey.lent, survey.waits.delayed)

  // Each of these overrules the one before. A call that has been kept too long is shed even if the
  // gate has room for it, and sheltered work isn't shed for either reason.
  gate.adjust(pressure, survey.free_workers, now)
  if survey.waits.kept_too_long is some(rank) { gate.close_to(rank) }
  gate.open_to(sheltered)
}

// The line and the workers, as an adjustment finds them.
data Survey {
  elapsed: Duration,             // since the last adjustment
  backlog: Map<Rank, Duration>,  // the work in line
  waits: Waits,
  has_calls: Bool,  // whether any is running or in line
  has_idle_worker: Bool,
  free_workers: Size,  // those that no slow run holds
  lent: shelter.Lent,
}

fn Shedder.survey(self, now: MonotonicTime) -> Survey {
  // If the first calls hold every worker, no cost is ever learned. The line must still be shed.
  backlog = @line.work_by_rank(
    attempt => max(@costs.expected(attempt.call.kind, attempt.call.importance), least_work)
  )
  lent = Importance.all.map(importance => {
    @runs.lent(importance, @needs.patience(importance), @costs, now)
  })

  Survey {
    elapsed: now - @gate.adjusted,
    backlog,
    waits: @waits(now),
    has_calls: @unanswered_calls() > 0,
    has_idle_worker: @unanswered_calls() < @settings.workers,
    free_workers: max(@settings.workers - @runs.held(now), 0),
    lent,
  }
}

// A call that's kept from a worker is no sign of an overload, so its wait is judged apart.
data Waits {
  delay: Duration = 0s,         // of the calls that aren't kept
  delayed: Importance? = none,  // the highest importance of those that are past the target
  kept_too_long: Rank? = none,  // the best rank of the kept calls that are due to be shed
}

fn Shedder.waits(self, now: MonotonicTime) -> Waits {
  claim if @line.size() == 0 { result == Waits {} }

  if @line.size() == 0 { return Waits {} }
  taken = Importance.all.map(importance => @runs.taken(importance, now))
  delay = @line.delay(now, attempt => not @is_kept(attempt.call, taken))
  best_delayed = @line.best_rank_where(attempt => {
    now - attempt.arrived > @settings.target_delay and not @is_kept(attempt.call, taken)
  })

  kept_too_long = @line.best_rank_where(attempt => {
    now - attempt.arrived >= @settings.kept_for() and @is_kept(attempt.call, taken)
  })

  Waits { delay, delayed: best_delayed.map(ranks.importance_of), kept_too_long }
}

fn Shedder.is_kept(self, call: Call, taken: [Size]) -> Bool {
  not may_start(call, @costs, @needs, () => taken[Int(call.importance)])
}
