// Drives a Shedder with crowds of shoppers, a millisecond at a time, to see what it achieves.
import random
import ./calls { Call, ClientId, Importance, Name, Refusal, Run }
import ./plans
import ./ranks
import ./shedder { Settings, Shedder }

const default_workers = 8

const checkout: [(Name, Int)] = [
  ("search", 5),
  ("cart", 5),
  ("ship", 10),
  ("pay", 20),
  ("mail", 10),
]

// Its cost is drawn evenly from this range.
data Step { importance: Importance, kind: Name, least_ms: Int, most_ms: Int }

fn checkout_with(importances: [Importance]) -> List<Step> {
  List.filled_by(checkout.size, at => {
    (kind, typical_ms) = checkout[at]
    Step { importance: importances[at], kind, least_ms: 1, most_ms: 2 * typical_ms - 1 }
  })
}

fn checkout_at(importance: Importance) -> List<Step> {
  checkout_with(List.filled(checkout.size, importance))
}

fn one_call(importance: Importance, kind: Name, ms: Int) -> List<Step> {
  [Step { importance, kind, least_ms: ms, most_ms: ms }]
}

const checkout_cost_ms = 50
const think_time = 100ms

// Shoppers who each go through `steps`, and give up at the first step that fails for good.
data Crowd {
  percent_of_capacity: Int = 0,  // how many arrive at random times, if each brings a checkout
  spacing: Duration? = none,     // the time between those who arrive evenly
  steps: List<Step> = checkout_at(:normal),
  gives_plan: Bool = false,
  time_between_steps: Duration = think_time,
  time_allowed: Duration = 300ms,
  keeps_journey: Bool = true,  // If not, each call draws its own rank, so calls are shed at random.
  retry_after: Duration? = none,  // how soon a step or a plan that failed is sent again, if it is
  repeats: Bool = false,  // If so, a shopper starts over as soon as it's done, and never leaves.
}

// Callers who each keep a worker busy.
fn repeating(kind: Name, cost_ms: Int, importance: Importance = :critical) -> Crowd {
  steps = one_call(importance, kind, cost_ms)
  Crowd { steps, time_allowed: 1h, retry_after: 1ms, repeats: true }
}

type Shopper { crowd: Int, has_begun: Bool = false, steps_done: Size = 0, work: Duration = 0s }

data Outcome {
  finished: Int = 0,
  abandoned: Int = 0,
  declined: Int = 0,
  shed: Int = 0,  // calls, and not checkouts
  useful: Duration = 0s,
  wasted: Duration = 0s,
  longest_wait: Duration = 0s,  // of any call that ran
}

type Shop {
  workers: Size,
  shedder: Shedder,
  now: MonotonicTime,
  ms_served: Int = 0,
  rng: random.Rng,
  crowds: List<Crowd> = [],
  outcomes: List<Outcome> = [],
  shoppers: Map<Name, Shopper> = Map(),
  shopper_count: Int = 0,
  thinking: Deque<(MonotonicTime, Name)> = Deque(),
  retrying: Deque<(MonotonicTime, Name)> = Deque(),
  running: List<Run> = [],
  lowest_door: Int = ranks.rank_count,
}

fn Shop.new(workers: Size = default_workers, seed: u64 = 1) -> Shop {
  now = Clock.monotonic()
  Shop { workers, shedder: Shedder(Settings { workers }, now), now, rng: random.new(seed) }
}

// Returns what became of each crowd's checkouts in that time. Earlier shoppers carry on.
fn Shop.serve(edit self, crowds: [Crowd], time: Duration) -> List<Outcome> {
  first = @crowds.size
  @crowds.extend(crowds)
  @outcomes.grow_by(crowds.size, Outcome {})
  for _ in 0..time.ms() {
    @now += 1ms
    @end_runs()
    for crowd in first..@crowds.size { @let_in(crowd) }
    while pop_due(edit @thinking, @now) is some(name) { @call(name) }
    while pop_due(edit @retrying, @now) is some(name) { @go_on(name) }
    if @ms_served % shedder.tick_interval.ms() == 0 { @handle_refusals(@shedder.tick(@now)) }
    @ms_served += 1
    @start_runs()
  }

  copy @outcomes[first..]
}

fn pop_due(edit shoppers: Deque<(MonotonicTime, Name)>, now: MonotonicTime) -> Name? {
  if (try shoppers.first()).0 > now { return none }
  (try shoppers.pop_front()).1
}

fn Shop.let_in(edit self, crowd: Int) {
  for _ in 0..@workers {
    if @rng.below(100 * checkout_cost_ms) < @crowds[crowd].percent_of_capacity { @arrive(crowd) }
  }

  spacing = (@crowds[crowd].spacing else return).micros()
  served = @ms_served * 1000
  for _ in served.ceil_div(spacing)..(served + 1000).ceil_div(spacing) { @arrive(crowd) }
}

// Lets in `count` shoppers at once, and returns where their crowd is in `outcomes`.
fn Shop.add(edit self, crowd: Crowd, count: Int) -> Int {
  at = @crowds.size
  _ = @serve([crowd], 0s)
  for _ in 0..count { @arrive(at) }
  at
}

fn Shop.arrive(edit self, crowd: Int) {
  name: Name = "shopper-{@shopper_count}"
  @shopper_count += 1
  @shoppers[name] = Shopper { crowd }
  @go_on(name)
}

// Sends the shopper's next step, after its plan if it has one that hasn't been begun.
fn Shop.go_on(edit self, name: Name) {
  crowd = @crowds[@shoppers[name].crowd]
  if crowd.gives_plan and not @shoppers[name].has_begun {
    plan = crowd.steps.map(step => plans.Step { importance: step.importance, kind: step.kind })
    match @shedder.begin(name, plan, @now) {
      :begun => @shoppers[name].has_begun = true
      :declined(_, door) => {
        @lowest_door = min(@lowest_door, door)
        @retry_or_leave(name)
        return
      }
      :already | :shutdown => panic("the plan wasn't weighed")
    }
  }

  @call(name)
}

fn Shop.call(edit self, name: Name) {
  shopper = @shoppers[name]
  crowd = @crowds[shopper.crowd]
  step = crowd.steps[shopper.steps_done]
  call = Call {
    id: name,
    journey: if crowd.keeps_journey { name } else { "{name}-{step.kind}" },
    importance: step.importance,
    time_allowed: crowd.time_allowed,
    kind: step.kind,
    cost: (step.least_ms + @rng.below(step.most_ms - step.least_ms + 1)) * 1ms,
  }

  @handle_refusals(@shedder.submit(ClientId(0), call, @now))
}

fn Shop.start_runs(edit self) {
  while @running.size < @workers {
    (run, refusals) = @shedder.start_next(@now)
    @handle_refusals(refusals)
    @running.push(run else return)
  }
}

fn Shop.end_runs(edit self) {
  ended = @running.filter(run => run.started + run.attempt.call.cost <= @now)
  @running.retain(run => run.started + run.attempt.call.cost > @now)
  for run in ended {
    @shedder.complete(run, @now)
    name = run.attempt.call.id
    edit shopper = @shoppers[name]
    shopper.work += run.attempt.call.cost
    edit longest_wait = @outcomes[shopper.crowd].longest_wait
    longest_wait = max(longest_wait, run.started - run.attempt.arrived)
    if run.is_late(@now) {
      @retry_or_leave(name)
      continue
    }

    shopper.steps_done += 1
    crowd = @crowds[shopper.crowd]
    if shopper.steps_done < crowd.steps.size {
      @thinking.push_back((@now + crowd.time_between_steps, name))
    } else if crowd.repeats {
      shopper.steps_done = 0
      @call(name)
    } else {
      @leave(name, has_finished: true)
    }
  }
}

fn Shop.handle_refusals(edit self, refusals: [Refusal]) {
  for refusal in refusals {
    name = refusal.attempt.call.id
    if refusal.reason is :shed(_) { @outcomes[@shoppers[name].crowd].shed += 1 }
    @retry_or_leave(name)
  }
}

fn Shop.retry_or_leave(edit self, name: Name) {
  if @crowds[@shoppers[name].crowd].retry_after is some(pause) {
    @retrying.push_back((@now + pause, name))
  } else {
    @leave(name, has_finished: false)
  }
}

fn Shop.leave(edit self, name: Name, has_finished: Bool = false) {
  shopper = @shoppers.swap_remove(name) else panic("a call was answered twice")
  crowd = @crowds[shopper.crowd]
  edit outcome = @outcomes[shopper.crowd]
  if crowd.gives_plan and not shopper.has_begun {
    outcome.declined += 1
    return
  }

  if crowd.keeps_journey {
    _ = @shedder.end_journey(name, if has_finished { :finished } else { :abandoned }, @now)
  }

  if has_finished {
    outcome.finished += 1
    outcome.useful += shopper.work
  } else {
    outcome.abandoned += 1
    outcome.wasted += shopper.work
  }
}

fn percent_of_capacity(work: Duration, time: Duration) -> Int {
  work * 100 / (time * default_workers)
}

// A shop that has been running at half of its capacity, and so knows its costs.
fn warm_shop(workers: Size = default_workers) -> Shop {
  var shop = Shop(workers)
  _ = shop.serve([Crowd { percent_of_capacity: 50 }], 2s)
  shop
}

// What a crowd achieves in ten seconds, once the threshold has had three to settle.
fn settled_outcome(crowd: Crowd) -> Outcome {
  var shop = warm_shop()
  _ = shop.serve([crowd], 3s)
  shop.serve([crowd], 10s)[0]
}

test "every checkout finishes while there's room" {
  expect settled_outcome(Crowd { percent_of_capacity: 70 }).abandoned == 0
}

test "under overload, the capacity goes to checkouts that finish" {
  crowd = Crowd { percent_of_capacity: each(150, 500, 2000), time_allowed: each(300ms, 1m) }
  outcome = settled_outcome(crowd)
  expect percent_of_capacity(outcome.useful, 10s) >= 85
  expect percent_of_capacity(outcome.wasted, 10s) <= 5
}

test "shedding calls at random wastes most of it" {
  outcome = settled_outcome(Crowd { percent_of_capacity: 500, keeps_journey: false })
  expect percent_of_capacity(outcome.wasted, 10s) >= 55
}

test "deadlines that are shorter than the target delay still move the threshold" {
  outcome = settled_outcome(Crowd { percent_of_capacity: 500, time_allowed: 40ms })
  expect percent_of_capacity(outcome.useful, 10s) >= 70
}

test "a sudden flood of less important work doesn't cost an important checkout" {
  var shop = warm_shop()
  important = Crowd { percent_of_capacity: 40, steps: checkout_at(:high) }
  outcomes =
    shop.serve([important, Crowd { percent_of_capacity: 1000, steps: checkout_at(:low) }], 5s)
  expect outcomes[0].finished > 250 and outcomes[0].abandoned == 0
  expect outcomes[1].finished > 250
}

test "shedding stops soon after the overload does" {
  var shop = warm_shop()
  _ = shop.serve([Crowd { percent_of_capacity: 1000 }], 5s)
  _ = shop.serve([Crowd { percent_of_capacity: 50 }], 2s)
  expect shop.serve([Crowd { percent_of_capacity: 50 }], 3s)[0].abandoned == 0
}

test "shoppers who retry get through a rush about as fast as the workers allow" {
  var shop = warm_shop()

  // This is two seconds of work.
  _ = shop.serve([Crowd { percent_of_capacity: 2000, time_allowed: 1m, retry_after: 5ms }], 100ms)
  _ = shop.serve([], 5s)
  expect shop.shoppers.size == 0
}

type FewWorkers = Int where 1 <= it <= 3
type RushMillis = Int where 1 <= it <= 100
type PauseMillis = Int where 2 <= it <= 200

test "however soon shoppers retry, a rush is over in twice the time that its work takes" (
  workers: FewWorkers,
  rush_ms: RushMillis,
  pause_ms: PauseMillis,
  is_patient: Bool,
) {
  var shop = warm_shop(workers)
  time_allowed = if is_patient { 1m } else { 100ms }
  crowd = Crowd { percent_of_capacity: 2000, time_allowed, retry_after: pause_ms * 1ms }
  _ = shop.serve([crowd], rush_ms * 1ms)
  work = shop.shoppers.size * checkout_cost_ms * 1ms / workers

  // The last shopper also has to think, and may pause before each step.
  _ = shop.serve([], 2 * work + checkout.size * (think_time + pause_ms * 1ms))
  expect shop.shoppers.size == 0
}

const mixed: [Importance] = [:high, :high, :normal, :critical, :low]

// What became of the shoppers who arrive in the next `time`. Others keep coming until they've left.
fn Shop.follow(edit self, crowds: [Crowd], time: Duration) -> List<Outcome> {
  first = @crowds.size
  _ = @serve(crowds, time)
  @keep_coming(crowds)
  copy @outcomes[first..first + crowds.size]
}

// Lets these crowds arrive until everyone who's in the shop now has left, but for those who repeat.
fn Shop.keep_coming(edit self, crowds: [Crowd]) {
  first = @crowds.size
  while @shoppers.any(
    (_, shopper) => shopper.crowd < first and not @crowds[shopper.crowd].repeats
  ) {
    _ = @serve(crowds, 100ms)
  }
}

test "with room for everyone, hardly any plan is declined" {
  var shop = Shop()
  crowd = Crowd { percent_of_capacity: 70, steps: checkout_with(mixed), gives_plan: true }
  outcome = shop.follow([crowd], 18s)[0]
  expect outcome.declined * 100 < outcome.finished and outcome.abandoned == 0
}

test "under overload, the capacity goes to plans that finish, though their importances are mixed" {
  var shop = Shop(seed: each(1, 2, 3))
  crowd = Crowd { percent_of_capacity: 300, steps: checkout_with(mixed), gives_plan: true }
  _ = shop.serve([crowd], 4s)
  outcome = shop.follow([crowd], 14s)[0]
  expect percent_of_capacity(outcome.useful, 14s) >= 80
  expect outcome.wasted * 100 <= 14s * default_workers * 8

  // All along, there was room for any critical plan.
  expect outcome.declined > 0 and shop.lowest_door >= 256
  expect shop.shedder.begin("urgent", [plans.Step { importance: :critical, kind: "pay" }], shop.now)
    == :begun
}

test "shoppers with and without plans share the capacity" {
  var shop = Shop()
  crowds = [
    Crowd { percent_of_capacity: 150, gives_plan: true },
    Crowd { percent_of_capacity: 150 },
  ]
  _ = shop.serve(crowds, 4s)
  outcomes = shop.follow(crowds, 14s)
  expect percent_of_capacity(outcomes[0].useful + outcomes[1].useful, 14s) >= 80
  expect outcomes.all(half => 3 * half.finished >= outcomes[0].finished + outcomes[1].finished)
}

test "a spike doesn't displace the shoppers who are halfway through" {
  var shop = Shop(seed: each(1, 2, 3))
  steps = each(checkout_at(:normal), checkout_with(mixed))
  calm = Crowd { percent_of_capacity: 70, steps, gives_plan: true, time_between_steps: 3s }
  _ = shop.serve([calm], 5s)
  _ = shop.serve([calm], 10s)
  during = shop.follow([Crowd { ..calm, percent_of_capacity: 500 }], 10s)[0]
  before = shop.outcomes[1]
  expect percent_of_capacity(before.useful + during.useful, 20s) >= 65
  expect (before.wasted + during.wasted) * 100 <= 20s * default_workers * 12

  shop.keep_coming([])
  _ = shop.serve([], 5s)
  expect shop.shedder.report(shop.now).door == 1024
}

test "a sudden flood of less important plans doesn't cost an important one" {
  var shop = warm_shop()
  important = Crowd { percent_of_capacity: 40, steps: checkout_at(:high), gives_plan: true }
  flood = Crowd { percent_of_capacity: 1000, steps: checkout_at(:low), gives_plan: true }
  outcomes = shop.serve([important, flood], 5s)
  expect outcomes[0].finished > 250 and outcomes[0].abandoned == 0 and outcomes[0].declined == 0
  expect outcomes[1].finished > 250
}

test "plans that are sent again and again get through a rush" {
  var shop = each(Shop(), warm_shop())
  steps = [Step { importance: :normal, kind: "k", least_ms: 20, most_ms: 20 }]
  rush = shop.add(Crowd { steps, gives_plan: true, retry_after: 20ms }, 0)

  // They come at once, or over a second.
  start = shop.now
  each_ms = each(1000, 1)
  for _ in 0..1000 / each_ms {
    for _ in 0..each_ms { shop.arrive(rush) }
    _ = shop.serve([], 1ms)
  }

  _ = shop.serve([], start + 10s - shop.now)
  expect shop.outcomes[rush].finished == 1000
}

test "slow shoppers hold the door while the workers are still mostly idle" {
  var shop = warm_shop()
  crowd = Crowd {
    percent_of_capacity: 500,
    steps: checkout_with(mixed),
    gives_plan: true,
    time_between_steps: 3s,
  }

  outcome = shop.follow([crowd], 10s)[0]
  expect percent_of_capacity(outcome.useful, 10s) >= 80
  expect percent_of_capacity(outcome.wasted, 10s) <= 12
}

// A checkout of mixed importances, whose steps always cost the same.
fn exact_checkout() -> List<Step> {
  List.filled_by(checkout.size, at => one_call(mixed[at], checkout[at].0, checkout[at].1)[0])
}

test "a rare slow call doesn't get the quick calls of its kind refused" {
  var shop = Shop()
  quick = Crowd { spacing: 10ms, steps: one_call(:critical, "pay", 5) }
  slow = Crowd { spacing: 8s, steps: one_call(:low, "pay", 3000), time_allowed: 1m }
  _ = shop.serve([quick, slow], 40s)
  shop.keep_coming([])
  expect shop.outcomes.map(outcome => outcome.finished) == [4000, 5]
}

test "a rare slow payment doesn't break the other checkouts" {
  var shop = Shop(), steps = exact_checkout()
  quick = shop.add(Crowd { steps }, 0)
  steps[3] = one_call(:critical, "pay", 3000)[0]
  slow = shop.add(Crowd { steps }, 0)
  for n in 1..=3200 {
    shop.arrive(if n % 500 == 0 { slow } else { quick })
    _ = shop.serve([], 12ms + n % 2 * 1ms)
  }

  shop.keep_coming([])
  expect shop.outcomes[quick].finished * 100 >= 3200 * 95
}

// Sends one payment, and returns whether it was done.
fn Shop.pay(edit self, cost_ms: Int, time_allowed: Duration) -> Bool {
  payer = @add(Crowd { steps: one_call(:critical, "pay", cost_ms), time_allowed }, 1)
  @keep_coming([])
  @outcomes[payer].finished == 1
}

test "a kind that really turns slow is learned, and tried again after a silence" {
  var shop = Shop()
  for _ in 0..100 { expect shop.pay(5, 300ms) }
  for _ in 0..16 { expect shop.pay(500, 1m) }
  expect not shop.pay(500, 300ms)
  expect shop.shedder.report(shop.now).tally.deadline == 1
  _ = shop.serve([], 11s)
  for _ in 0..3 { expect shop.pay(5, 300ms) }
}

// 60% of what eight workers can do.
fn steady_calls() -> Crowd {
  Crowd { spacing: 1s / 240, steps: one_call(:critical, "bg", 20), time_allowed: 1s }
}

fn retrying_shoppers() -> Crowd {
  Crowd { steps: one_call(:normal, "k", 20), time_allowed: 1m, retry_after: 100ms }
}

test "shoppers who retry get through a rush while four callers keep four workers busy" {
  var shop = Shop()
  _ = shop.add(retrying_shoppers(), 1)
  _ = shop.add(repeating("bg", 20), 4)
  _ = shop.serve([], 1s)
  rush = shop.add(retrying_shoppers(), 2000)
  _ = shop.serve([], 20s)
  expect shop.outcomes[rush].finished == 2000
}

test "shoppers who retry get through a rush beside evenly spaced calls" {
  var shop = Shop()
  _ = shop.add(retrying_shoppers(), 1)
  _ = shop.serve([steady_calls()], 1s)
  rush = shop.add(retrying_shoppers(), 2000)
  _ = shop.serve([steady_calls()], 25s)
  expect shop.outcomes[rush].finished == 2000
}

test "plans that are sent again get through a rush beside evenly spaced calls" {
  var shop = Shop()
  _ = shop.add(retrying_shoppers(), 1)
  _ = shop.serve([steady_calls()], 1s)
  rush = shop.crowds.size
  planners = Crowd { ..retrying_shoppers(), spacing: 2ms, gives_plan: true }
  _ = shop.serve([planners, steady_calls()], 2s)
  _ = shop.serve([steady_calls()], 10.5s)
  expect shop.outcomes[rush].finished == 1000
}

type Callers = Int where 0 <= it <= 6

test "whatever share steady callers take, a rush is over in twice the time that its work takes" (
  callers: Callers,
  pause_ms: PauseMillis,
  gives_plan: Bool,
) {
  var shop = warm_shop()
  _ = shop.add(repeating("bg", 20), callers)
  _ = shop.serve([], 1s)

  // This is two seconds of work for the other workers.
  rush = shop.crowds.size
  spacing = 5ms / (default_workers - callers)
  crowd = Crowd { ..retrying_shoppers(), spacing, gives_plan, retry_after: pause_ms * 1ms }
  _ = shop.serve([crowd], 500ms)
  _ = shop.serve([], 3.5s + pause_ms * 1ms)
  expect shop.shoppers.count((_, shopper) => shopper.crowd == rush) == 0
}

// A fresh shop, in which this many workers run one export after another.
fn shop_with_exports(
  count: Int,
  cost_ms: Int = 600_000,
  importance: Importance = :critical,
) -> Shop {
  var shop = Shop()
  _ = shop.add(repeating("export", cost_ms, importance), count)
  shop.start_runs()
  shop
}

fn patient_calls(per_second: Int) -> Crowd {
  Crowd { spacing: 1s / per_second, steps: one_call(:normal, "k", 20), time_allowed: 1m }
}

test "while slow calls hold six workers, what the other two can't do is shed early" {
  var shop = shop_with_exports(6, importance: each(Importance.critical, :low)), total_delay = 0s
  _ = shop.serve([patient_calls(300)], 5s)
  for _ in 0..25 {
    total_delay += shop.shedder.report(shop.now).delay
    _ = shop.serve([patient_calls(300)], 1s)
  }

  shop.keep_coming([])
  tally = shop.shedder.report(shop.now).tally
  expect tally.done >= 2600 and tally.deadline == 0 and tally.late == 0
  expect total_delay / 25 < 250ms
  expect shop.outcomes.all(outcome => outcome.longest_wait <= 2s)
}

type Held = Int where 1 <= it < default_workers
type SlowSeconds = Int where 1 <= it <= 3600
type Overload = Int where 2 <= it <= 5

test "however few workers are free, and whatever holds the rest, the line never grows old" (
  held: Held,
  seconds: SlowSeconds,
  importance: Importance,
  overload: Overload,
) {
  var shop = shop_with_exports(held, seconds * 1000, importance)
  crowd = patient_calls(overload * 50 * (default_workers - held))
  for _ in 0..60 {
    _ = shop.serve([crowd], 100ms)
    expect shop.shedder.report(shop.now).delay < 1s
  }

  expect shop.outcomes.all(outcome => outcome.longest_wait <= 2s)
}

test "when every worker is held, a few calls outwait a short stall, and none waits for long" {
  var shop = each(Shop(), warm_shop())
  shop.keep_coming([])
  _ = shop.add(repeating("export", 600_000), default_workers)
  early = shop.add(Crowd { steps: one_call(:normal, "k", 20), time_allowed: 1m }, 3)
  _ = shop.serve([], 1s)
  expect shop.outcomes[early].abandoned == 0

  crowd = patient_calls(each(1, 300))
  for _ in 0..200 {
    _ = shop.serve([crowd], 100ms)
    expect shop.shedder.report(shop.now).delay < 5s
  }
}

fn planned_checkouts(per_second: Int) -> Crowd {
  Crowd { spacing: 1s / per_second, steps: exact_checkout(), gives_plan: true }
}

// Sends three times the checkouts that the free workers can do.
fn Shop.check_plans_finish(edit self, free_workers: Int, time: Duration) {
  crowd = @crowds.size
  _ = @serve([planned_checkouts(60 * free_workers)], time)
  @keep_coming([])
  expect @outcomes[crowd].useful >= time * free_workers * 75 / 100
  expect @outcomes[crowd].wasted <= time * free_workers * 10 / 100
}

test "while slow calls hold some workers, the others' time goes to plans that finish" {
  held = each(4, 1)
  var shop = shop_with_exports(held, importance: each(Importance.critical, :low))
  shop.check_plans_finish(default_workers - held, 30s)
}

type SomeHeld = Int where 1 <= it <= 6

test "whenever workers come to be held, and by whatever calls, the plans that are begun finish" (
  held: SomeHeld,
  importance: Importance,
  is_warm: Bool,
) {
  var shop = if is_warm { warm_shop() } else { Shop() }
  _ = shop.add(repeating("export", 3_000_000, importance), held)
  _ = shop.serve([], 100ms)
  shop.check_plans_finish(default_workers - held, 20s)
}

test "one caller who repeats a slow call doesn't shut the door" {
  var shop = shop_with_exports(1, 5000)
  outcome = shop.follow([planned_checkouts(40)], 40s)[0]
  expect outcome.finished * 100 >= 1600 * 99
}

test "while four callers repeat a slow call, the other workers' time goes to plans that finish" {
  var shop = shop_with_exports(4, 5000)
  shop.check_plans_finish(4, 30s)
}

type FewHeld = Int where 1 <= it <= 4
type ExportMillis = Int where 100 <= it <= 6000

test "slow calls, in plans or not, get no plan declined that the other workers have room for" (
  held: FewHeld,
  cost_ms: ExportMillis,
  importance: Importance,
  gives_plan: Bool,
) {
  var shop = Shop()
  exporters = Crowd { steps: one_call(importance, "export", cost_ms), gives_plan, time_allowed: 1m }
  for _ in 0..3 {
    _ = shop.add(exporters, held)
    _ = shop.serve([planned_checkouts(5 * (default_workers - held))], cost_ms * 1ms + 100ms)
  }

  expect shop.outcomes.all(outcome => outcome.declined == 0 and outcome.abandoned == 0)
}

test "under overload, the capacity goes to plans that finish, though each has a slow step" {
  var shop = Shop(), steps = exact_checkout()
  pay_ms = each(300, 1000)
  steps[3] = one_call(:critical, "pay", pay_ms)[0]
  spacing = pay_ms * 1ms / (3 * default_workers)
  crowd = Crowd { spacing, steps, gives_plan: true, time_allowed: 3s }
  _ = shop.serve([crowd], 5s)
  outcome = shop.follow([crowd], 30s)[0]
  expect percent_of_capacity(outcome.useful, 30s) >= 75
  expect percent_of_capacity(outcome.wasted, 30s) <= 5
}

type QuickRuns = Int where 0 <= it <= 20
type SlowMillis = Int where 50 <= it <= 12_000

test "one slow run doesn't get a later burst of its kind shed" (
  slow_ms: SlowMillis,
  quick_runs_since: QuickRuns,
) {
  var shop = Shop()
  for _ in 0..400 { expect shop.pay(5, 300ms) }
  expect shop.pay(slow_ms, 1m)
  for _ in 0..quick_runs_since { expect shop.pay(5, 300ms) }

  burst = shop.add(Crowd { steps: one_call(:critical, "pay", 5), time_allowed: 1s }, 400)
  shop.keep_coming([])
  expect shop.outcomes[burst].finished == 400
}

test "with no slow calls or other work, useful work is within three points of its benchmark" {
  // Each benchmark is in thousandths of capacity, as measured with no rules for either of those.
  (workers, gives_plan, time_allowed, benchmark) = each(
    (1, false, 300ms, 842),
    (1, true, 300ms, 781),
    (3, false, 60ms, 783),
    (3, true, 60ms, 704),
    (8, false, 300ms, 927),
    (8, true, 300ms, 849),
  )
  steps = if gives_plan { checkout_with(mixed) } else { checkout_at(:normal) }
  crowd = Crowd { percent_of_capacity: 300, steps, gives_plan, time_allowed }
  var useful = 0s
  for seed in 0..6 {
    var shop = Shop(workers, u64(seed))
    useful += shop.serve([crowd], 20s)[0].useful
  }

  expect useful * 1000 / (6 * 20s * workers) >= benchmark - 30
}

// A fresh shop that has timed one export, and nothing else.
fn shop_that_knows_exports(
  cost_ms: Int = 2000,
  importance: Importance = :low,
  workers: Size = default_workers,
) -> Shop {
  var shop = Shop(workers)
  _ = shop.add(Crowd { steps: one_call(importance, "export", cost_ms), time_allowed: 1h }, 1)
  shop.keep_coming([])
  shop
}

test "a low export that has ended doesn't get the first critical plans declined" {
  var shop = shop_that_knows_exports()
  crowd = Crowd { spacing: 25ms, steps: checkout_at(:critical), gives_plan: true }
  expect shop.follow([crowd], 2s)[0].declined == 0
}

// The importance of some slow calls, and of the more important work beside them.
type Pairing = (Importance, Importance) where Int(it.0) > Int(it.1)
type KnownMillis = Int where 250 <= it <= 6000

test "slow calls that have ended make no difference to more important work" (
  pairing: Pairing,
  cost_ms: KnownMillis,
  overload: Overload,
  gives_plan: Bool,
) {
  var timed = shop_that_knows_exports(cost_ms, pairing.0), fresh = Shop()
  _ = timed.serve([], 20s - timed.ms_served * 1ms)
  _ = fresh.serve([], 20s)
  fresh.rng = timed.rng
  fresh.shopper_count = timed.shopper_count
  crowd = Crowd { percent_of_capacity: 50 * overload, steps: checkout_at(pairing.1), gives_plan }
  expect timed.serve([crowd], 2s) == fresh.serve([crowd], 2s)
}

// Evenly spaced checkouts. As on a real server, a step may take a little longer than its cost.
fn checkouts(importance: Importance, per_second: Int = 40, time_allowed: Duration = 5s) -> Crowd {
  steps = checkout.map(((kind, ms)) => Step { importance, kind, least_ms: ms, most_ms: ms + 1 })
  Crowd { spacing: 1s / per_second, steps, time_allowed }
}

fn exports(per_second: Int = 12, cost_ms: Int = 2000, importance: Importance = :low) -> Crowd {
  steps = one_call(importance, "export", cost_ms)
  Crowd { spacing: 1s / per_second, steps, time_allowed: 10s }
}

// Serves the shoppers for 30 s, and the flood for the last 27. Returns what became of each.
fn Shop.serve_beside(edit self, shoppers: Crowd, flood: Crowd) -> (Outcome, Outcome) {
  first = @crowds.size
  _ = @serve([shoppers], 3s)
  _ = @serve([shoppers, flood], 27s)
  @keep_coming([])
  (@outcomes[first].plus(@outcomes[first + 1]), @outcomes[first + 2])
}

fn Outcome.plus(self, other: Outcome) -> Outcome {
  Outcome {
    finished: @finished + other.finished,
    abandoned: @abandoned + other.abandoned,
    declined: @declined + other.declined,
    shed: @shed + other.shed,
    useful: @useful + other.useful,
    wasted: @wasted + other.wasted,
    longest_wait: max(@longest_wait, other.longest_wait),
  }
}

test "a flood of low exports gives way to more important checkouts, and gets what's left" {
  (shoppers, cost_ms, per_second, least_finished, least_exported) = each(
    (checkouts(:critical), 2000, 12, 1176, 65),
    (Crowd { ..checkouts(:critical), gives_plan: true }, 2000, 12, 1130, 65),
    (checkouts(:normal), 2000, 6, 1176, 65),
    (checkouts(:high, time_allowed: 1m), 6000, 4, 1176, 22),
    (checkouts(:high, time_allowed: 300ms), 2000, 12, 980, 65),
    (checkouts(:high), 2000, 2, 1200, 54),
  )
  var shop = shop_that_knows_exports(cost_ms)
  (bought, exported) = shop.serve_beside(shoppers, exports(per_second, cost_ms))
  expect bought.finished >= least_finished and exported.finished >= least_exported
}

test "low exports take no capacity from checkouts that overload the server by themselves" {
  (gives_plan, least_percent) = each((true, 75), (false, 90))
  var shop = shop_that_knows_exports()
  (bought, _) = shop.serve_beside(Crowd { ..checkouts(:high, 480), gives_plan }, exports())
  expect percent_of_capacity(bought.useful, 30s) >= least_percent
}

test "exports that have never been timed give way once they have been" {
  var shop = Shop()
  expect shop.serve_beside(checkouts(:critical), exports()).0.finished >= 1100
}

type EasyPercent = Int where 1 <= it <= 60

// Slow calls that would fill the workers `overload` times over.
fn flood_of(importance: Importance, cost_ms: Int, overload: Int, workers: Size) -> Crowd {
  spacing = cost_ms * 1ms / (overload * workers)
  Crowd { ..exports(1, cost_ms, importance), spacing, time_allowed: 1m }
}

test "whatever slow calls flood in, more important checkouts go on, and the flood gets the rest" (
  pairing: Pairing,
  cost_ms: KnownMillis,
  overload: Overload,
  percent: EasyPercent,
  is_patient: Bool,
  gives_plan: Bool,
) {
  var shop = shop_that_knows_exports(cost_ms, pairing.0)
  time_allowed = if is_patient { 1m } else { 300ms }
  shoppers = Crowd { ..checkouts(pairing.1, percent * 8 / 5, time_allowed), gives_plan }
  (bought, exported) =
    shop.serve_beside(shoppers, flood_of(pairing.0, cost_ms, overload, default_workers))
  expect bought.abandoned == 0 and bought.declined == 0

  // A margin may be kept for the checkouts, and workers only come whole.
  left_over = 27s * default_workers * (100 - percent * 6 / 5) / 100 - 27s
  expect exported.useful >= left_over * 85 / 100
}

// Lets the flood take every worker, and then the shoppers come too. Returns what became of them.
fn Shop.serve_after(edit self, shoppers: Crowd, flood: Crowd, head_start: Duration) -> Outcome {
  _ = @serve([flood], head_start)
  at = @crowds.size
  _ = @serve([shoppers, flood], 20s)
  @keep_coming([])
  @outcomes[at]
}

test "checkouts that find low exports on every worker wait for them, and aren't shed" {
  (cost_ms, time_allowed) = each((2000, 5s), (6000, 1m), (20_000, 1m))
  var shop = shop_that_knows_exports(cost_ms)
  flood = Crowd { ..exports(12, cost_ms), time_allowed: 1m }
  expect shop.serve_after(checkouts(:critical, 40, time_allowed), flood, 1s).finished == 800
}

type Workers = Int where 1 <= it <= 12
type HeadStartMillis = Int where 0 <= it <= 7000

test "however many workers a flood of slow calls has taken, it gets nothing more important shed" (
  workers: Workers,
  pairing: Pairing,
  cost_ms: KnownMillis,
  head_start_ms: HeadStartMillis,
  percent: EasyPercent,
  is_patient: Bool,
  gives_plan: Bool,
) {
  var shop = shop_that_knows_exports(cost_ms, pairing.0, workers)
  shoppers = Crowd {
    ..checkouts(pairing.1, time_allowed: if is_patient { 1m } else { 300ms }),
    spacing: checkout_cost_ms * 100ms / (percent * workers),
    gives_plan,
  }

  flood = flood_of(pairing.0, cost_ms, 3, workers)
  bought = shop.serve_after(shoppers, flood, head_start_ms * 1ms)
  expect bought.shed == 0 and bought.declined == 0
  if is_patient { expect bought.abandoned == 0 }
}

test "calls are still shed early behind exports that aren't due back in time, or are overdue" {
  (known_ms, time_allowed) = each((2000, 1m), (60_000, 5s))
  var shop = shop_that_knows_exports(known_ms)
  _ = shop.add(repeating("export", 600_000, :low), 6)
  crowd = Crowd { ..patient_calls(200), time_allowed }
  _ = shop.serve([crowd], 5s)
  for _ in 0..20 {
    expect shop.serve([crowd], 1s)[0].shed > 0
    expect shop.shedder.report(shop.now).delay < 1s
  }
}

test "slow calls get every worker when nothing more important wants one" {
  var shop = shop_that_knows_exports(importance: :normal)
  (_, exported) = shop.serve_beside(checkouts(:low), exports(importance: :normal))
  expect percent_of_capacity(exported.useful, 27s) >= 95
}

test "one worker is shared between slow calls and checkouts that can outwait them" {
  var shop = shop_that_knows_exports(workers: 1)
  (bought, exported) = shop.serve_beside(checkouts(:critical, 5), exports(2))
  expect bought.finished == 150 and exported.useful >= 27s * 60 / 100
}

test "a flood gives way to more important calls that are slow too, and gets what's left" {
  report_ms = each(250, 1000, 3000)
  steps = one_call(:high, "report", report_ms)
  reports = Crowd { spacing: report_ms * 1ms / 2, steps, time_allowed: 10s }
  var shop = shop_that_knows_exports()
  (reported, exported) = shop.serve_beside(reports, exports())
  expect reported.abandoned == 0 and exported.useful >= 27s * 4
}

test "a flood of planned exports gets no more important plan declined" {
  var shop = shop_that_knows_exports()
  shoppers = Crowd { ..checkouts(:high, each(40, 90)), gives_plan: true }
  flood = Crowd { ..exports(), gives_plan: true }
  expect shop.serve_after(shoppers, flood, each(0s, 3s)).declined == 0
}

test "very long exports don't take the workers of checkouts that come at random times" {
  (gives_plan, most_percent_lost) = each((false, 1), (true, 3))
  var total = Outcome {}
  for percent in 20..=60 by 5 {
    var shop = shop_that_knows_exports(20_000)
    shoppers = Crowd {
      percent_of_capacity: percent,
      steps: checkout_at(:high),
      time_allowed: 5s,
      gives_plan,
    }

    total =
      total.plus(shop.serve_beside(shoppers, Crowd { ..exports(2, 20_000), time_allowed: 1m }).0)
  }

  expect (total.abandoned + total.declined) * 100 <= total.finished * most_percent_lost
}
