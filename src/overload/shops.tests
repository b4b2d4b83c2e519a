// A simulated shop, which drives a Shedder with crowds of shoppers, a millisecond at a time. A test
// adds its crowds, serves them for a while, and then looks at the outcome of each.
import random
import /src/calls { Call, ClientId, Name, Refusal, Run }
import /src/plans
import /src/ranks
import /src/shedder { Settings, Shedder }
import ./crowds { Crowd, checkout_cost_ms }

pub const default_workers = 8
pub type CrowdId = distinct Int
type Shopper { crowd: CrowdId, has_begun: Bool = false, steps_done: Size = 0, work: Duration = 0s }

pub data Outcome {
  finished: Int = 0,
  abandoned: Int = 0,
  declined: Int = 0,
  shed: Int = 0,  // calls, and not checkouts
  useful: Duration = 0s,
  wasted: Duration = 0s,
  longest_wait: Duration = 0s,  // of any call that ran
}

pub type Shop {
  workers: Size,
  pub shedder: Shedder,
  pub readonly now: MonotonicTime,
  pub readonly ms_served: Int = 0,
  rng: random.Rng,
  crowds: List<Crowd> = [],                   // by id
  pub readonly outcomes: List<Outcome> = [],  // by id too
  shoppers: Map<Name, Shopper> = Map(),
  shopper_count: Int = 0,
  thinking: Deque<(MonotonicTime, Name)> = Deque(),
  retrying: Deque<(MonotonicTime, Name)> = Deque(),
  running: List<Run> = [],
  pub readonly lowest_door: Int = ranks.rank_count,
}

pub fn Shop.new(workers: Size = default_workers, seed: u64 = 1) -> Shop {
  now = Clock.monotonic()
  Shop { workers, shedder: Shedder(Settings { workers }, now), now, rng: random.new(seed) }
}

// A shop that has been running at half of its capacity, and so knows its costs.
pub fn warm_shop(workers: Size = default_workers) -> Shop {
  var shop = Shop(workers)
  shop.serve([shop.add(Crowd { percent_of_capacity: 50 })], 2s)
  shop
}

// Adds a crowd with an outcome of its own, and lets in this many of its shoppers at once.
pub fn Shop.add(edit self, take crowd: Crowd, at_once: Int = 0) -> CrowdId {
  id = CrowdId(@crowds.size)
  @crowds.push(crowd)
  @outcomes.push(Outcome {})
  for _ in 0..at_once { @arrive(id) }
  id
}

pub fn Shop.arrive(edit self, id: CrowdId) {
  name: Name = "shopper-{@shopper_count}"
  @shopper_count += 1
  @shoppers[name] = Shopper { crowd: id }
  @go_on(name)
}

// Lets time pass, while these crowds arrive at their rates. Earlier shoppers carry on.
pub fn Shop.serve(edit self, arriving: [CrowdId], time: Duration) {
  for _ in 0..time.ms() {
    @now += 1ms
    @end_runs()
    for id in arriving { @let_in(id) }
    while pop_due(edit @thinking, @now) is some(name) { @call(name) }
    while pop_due(edit @retrying, @now) is some(name) { @go_on(name) }
    if @ms_served % shedder.tick_interval.ms() == 0 { @handle_refusals(@shedder.tick(@now)) }
    @ms_served += 1
    @start_runs()
  }
}

// Serves until everyone who's in the shop now has left, but for those who repeat. To keep up the
// load meanwhile, shoppers like those of `more_like` go on arriving, in crowds of their own.
pub fn Shop.drain(edit self, more_like: [CrowdId] = []) {
  var latecomers = List<CrowdId>()
  for id in more_like { latecomers.push(@add(@crowds[Int(id)])) }
  while @shoppers.any(
    (_, shopper) => not latecomers.has(shopper.crowd) and not @crowds[Int(shopper.crowd)].repeats
  ) {
    @serve(latecomers, 100ms)
  }
}

// What has become of a crowd's shoppers so far.
pub fn Shop.outcome(self, id: CrowdId) -> Outcome { @outcomes[Int(id)] }

// How many shoppers haven't left yet, in one crowd or in all.
pub fn Shop.still_here(self, id: CrowdId? = none) -> Size {
  @shoppers.count((_, shopper) => id is none or id == shopper.crowd)
}

// From now on, this shop draws the same arrivals, costs and journey names as the other.
pub fn Shop.draw_like(edit self, other: Shop) {
  @rng = other.rng
  @shopper_count = other.shopper_count
}

pub fn Shop.report(self) -> shedder.Report { @shedder.report(@now) }

pub fn percent_of_capacity(work: Duration, time: Duration) -> Int {
  work * 100 / (time * default_workers)
}

fn pop_due(edit shoppers: Deque<(MonotonicTime, Name)>, now: MonotonicTime) -> Name? {
  if (try shoppers.first()).0 > now { return none }
  (try shoppers.pop_front()).1
}

fn Shop.let_in(edit self, id: CrowdId) {
  for _ in 0..@workers {
    if @rng.below(100 * checkout_cost_ms) < @crowds[Int(id)].percent_of_capacity { @arrive(id) }
  }

  spacing = (@crowds[Int(id)].spacing else return).micros()
  served = @ms_served * 1000
  for _ in served.ceil_div(spacing)..(served + 1000).ceil_div(spacing) { @arrive(id) }
}

// Sends the shopper's next step, after its plan if it has one that hasn't been begun.
fn Shop.go_on(edit self, name: Name) {
  crowd = @crowds[Int(@shoppers[name].crowd)]
  if crowd.gives_plan and not @shoppers[name].has_begun {
    plan = crowd.steps.map(step => plans.Step { importance: step.importance, kind: step.kind })
    match @shedder.begin(name, plan, @now) {
      :begun => @shoppers[name].has_begun = true
      :declined(_, door) => {
        @lowest_door = min(@lowest_door, door)
        @retry_or_leave(name)
        return
      }
      :already | :shutdown => panic("the plan wasn't weighed")
    }
  }

  @call(name)
}

fn Shop.call(edit self, name: Name) {
  shopper = @shoppers[name]
  crowd = @crowds[Int(shopper.crowd)]
  step = crowd.steps[shopper.steps_done]
  call = Call {
    id: name,
    journey: if crowd.keeps_journey { name } else { "{name}-{step.kind}" },
    importance: step.importance,
    time_allowed: crowd.time_allowed,
    kind: step.kind,
    cost: (step.least_ms + @rng.below(step.most_ms - step.least_ms + 1)) * 1ms,
  }

  @handle_refusals(@shedder.submit(ClientId(0), call, @now))
}

pub fn Shop.start_runs(edit self) {
  while @running.size < @workers {
    (run, refusals) = @shedder.start_next(@now)
    @handle_refusals(refusals)
    @running.push(run else return)
  }
}

fn Shop.end_runs(edit self) {
  ended = @running.filter(run => run.started + run.attempt.call.cost <= @now)
  @running.retain(run => run.started + run.attempt.call.cost > @now)
  for run in ended {
    @shedder.complete(run, @now)
    name = run.attempt.call.id
    edit shopper = @shoppers[name]
    shopper.work += run.attempt.call.cost
    edit longest_wait = @outcomes[Int(shopper.crowd)].longest_wait
    longest_wait = max(longest_wait, run.started - run.attempt.arrived)
    if run.is_late(@now) {
      @retry_or_leave(name)
      continue
    }

    shopper.steps_done += 1
    crowd = @crowds[Int(shopper.crowd)]
    if shopper.steps_done < crowd.steps.size {
      @thinking.push_back((@now + crowd.time_between_steps, name))
    } else if crowd.repeats {
      shopper.steps_done = 0
      @call(name)
    } else {
      @leave(name, has_finished: true)
    }
  }
}

fn Shop.handle_refusals(edit self, refusals: [Refusal]) {
  for refusal in refusals {
    name = refusal.attempt.call.id
    if refusal.reason is :shed(_) { @outcomes[Int(@shoppers[name].crowd)].shed += 1 }
    @retry_or_leave(name)
  }
}

fn Shop.retry_or_leave(edit self, name: Name) {
  if @crowds[Int(@shoppers[name].crowd)].retry_after is some(pause) {
    @retrying.push_back((@now + pause, name))
  } else {
    @leave(name, has_finished: false)
  }
}

fn Shop.leave(edit self, name: Name, has_finished: Bool = false) {
  shopper = @shoppers.swap_remove(name) else panic("a call was answered twice")
  crowd = @crowds[Int(shopper.crowd)]
  edit outcome = @outcomes[Int(shopper.crowd)]
  if crowd.gives_plan and not shopper.has_begun {
    outcome.declined += 1
    return
  }

  if crowd.keeps_journey {
    _ = @shedder.end_journey(name, if has_finished { :finished } else { :abandoned }, @now)
  }

  if has_finished {
    outcome.finished += 1
    outcome.useful += shopper.work
  } else {
    outcome.abandoned += 1
    outcome.wasted += shopper.work
  }
}
