// How demand is weighed. The gate, the door, the needs and the shelter all go by these measures.

// If slow calls hold every worker, no cost is learned. So work that has to show counts as this
// much.
pub const least_work = 1ms

const easy_percent = 80

// These two were tuned on the crowds in src/overload/.
const percent_to_fill = 90  // Steps come unevenly, and the rest of the capacity absorbs that.
pub const usual_memory = 16

// The capacity that this much work should be given.
pub fn with_margin(work: Duration) -> Duration { work * 100 / percent_to_fill }

// The most work that this capacity can easily do.
pub fn easy_share(capacity: Duration) -> Duration { capacity * easy_percent / 100 }

// Each adjustment forgets one part in this many of the past.
pub type Memory = Int where it >= 1

pub fn faded(work: Duration, memory: Memory = usual_memory) -> Duration {
  work * (memory - 1) / memory
}
