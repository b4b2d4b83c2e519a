// The shoppers and callers that the tests in this folder send to a simulated shop.
import /src/calls { Importance, Name }

// One call that a shopper makes. Its cost is drawn evenly from this range.
pub data Step { importance: Importance, kind: Name, least_ms: Int, most_ms: Int }

pub fn one_call(importance: Importance, kind: Name, ms: Int) -> List<Step> {
  [Step { importance, kind, least_ms: ms, most_ms: ms }]
}

// Each step's kind, and its typical cost in milliseconds.
pub const checkout_steps: [(Name, Int)] = [
  ("search", 5),
  ("cart", 5),
  ("ship", 10),
  ("pay", 20),
  ("mail", 10),
]

pub const checkout_cost_ms = 50

// How a step's runs compare with its typical cost.
pub type Timing =
  | exact
  | slightly_over  // up to 1 ms longer, as on a real server
  | scattered      // from 1 ms to nearly twice as long

pub const mixed: [Importance] = [:high, :high, :normal, :critical, :low]

pub fn all(importance: Importance) -> List<Importance> {
  List.filled(checkout_steps.size, importance)
}

pub fn checkout(importances: [Importance], timing: Timing) -> List<Step> {
  List.filled_by(checkout_steps.size, at => {
    (kind, ms) = checkout_steps[at]
    (least_ms, most_ms) = match timing {
      :exact => (ms, ms)
      :slightly_over => (ms, ms + 1)
      :scattered => (1, 2 * ms - 1)
    }

    Step { importance: importances[at], kind, least_ms, most_ms }
  })
}

pub const think_time = 100ms

// Shoppers who each go through `steps`, and give up at the first step that fails for good.
pub data Crowd {
  percent_of_capacity: Int = 0,  // how many arrive at random times, if each brings a checkout
  spacing: Duration? = none,     // the time between those who arrive evenly
  steps: List<Step> = checkout(all(:normal), :scattered),
  gives_plan: Bool = false,
  time_between_steps: Duration = think_time,
  time_allowed: Duration = 300ms,
  keeps_journey: Bool = true,  // If not, each call draws its own rank, so calls are shed at random.
  retry_after: Duration? = none,  // how soon a step or a plan that failed is sent again, if it is
  repeats: Bool = false,  // If so, a shopper starts over as soon as it's done, and never leaves.
}

pub fn evenly(
  per_second: Int,
  take steps: List<Step>,
  time_allowed: Duration = 300ms,
  gives_plan: Bool = false,
) -> Crowd {
  Crowd { spacing: 1s / per_second, steps, time_allowed, gives_plan }
}

// Callers who each keep a worker busy.
pub fn repeating(kind: Name, cost_ms: Int, importance: Importance = :critical) -> Crowd {
  steps = one_call(importance, kind, cost_ms)
  Crowd { steps, time_allowed: 1h, retry_after: 1ms, repeats: true }
}

pub fn patient_calls(per_second: Int) -> Crowd {
  evenly(per_second, one_call(:normal, "k", 20), 1m)
}

// How many times over a crowd would fill the workers that it can have.
pub type Overload = Int where 2 <= it <= 5
