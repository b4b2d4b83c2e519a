// Keeps the threshold or the door from shutting out important work that only waits for slow calls.
//
// A worker is lent if a less important slow run holds it, and is due to give it back in time. The
// gate writes that worker off, and sees an overload. But the work is sheltered from the gate for as
// long as it would easily fit, if the lent workers were counted too.
import ./calls { Importance }
import ./demand { easy_share, faded, least_work }
import ./gate { Threshold }
import ./ranks

// A shelter outlasts its cause by this many adjustments, since journeys pause between their steps.
const grace = 16

// For each importance, how many workers are lent as the calls above it see things.
pub type Lent = List<Size>

// How the calls that are more important than a given one are doing.
type Account {
  offered: Duration = 0s,      // their work since the last adjustment
  slack: Duration = 0s,        // how much more each worker could easily have done for them
  adjustments_left: Size = 0,  // for which they're sheltered
}

pub type Shelter {
  // Journeys that were held up send their next calls in a rush, so their slack is saved for that.
  // The door has no such rush, since it counts a plan's calls as it's begun.
  expects_rush: Bool,
  above: [Account; 4] = [Account {}; 4],
}

pub fn Shelter.new(expects_rush: Bool) -> Shelter { Shelter { expects_rush } }

pub fn Shelter.note_demand(edit self, importance: Importance, work: Duration) {
  for other in Importance.all {
    if importance.is_above(other) { @above[Int(other)].offered += max(work, least_work) }
  }
}

// Returns the limit below which ranks are sheltered. `free` is how many workers aren't held by a
// slow run, and `delayed` is the highest importance with a call that has waited too long.
pub fn Shelter.adjust(
  edit self,
  elapsed: Duration,
  free: Size,
  lent: Lent,
  delayed: Importance?,
) -> Threshold {
  var limit: Threshold = 0
  for importance in Importance.all {
    edit account = @above[Int(importance)]
    is_delayed = delayed is some(highest) and highest.is_above(importance)
    is_catching_up = account.adjustments_left > 0 and is_delayed
    account.adjust(elapsed, free, lent[Int(importance)], is_catching_up)
    if not (is_catching_up and @expects_rush) { account.slack = faded(account.slack) }
    if account.adjustments_left > 0 { limit = ranks.first_of(importance) }
  }

  limit
}

fn Account.adjust(edit self, elapsed: Duration, free: Size, lent: Size, is_catching_up: Bool) {
  workers = free + lent
  @slack += easy_share(elapsed) - replace(edit @offered, 0s) / max(workers, 1)
  if @slack < 0s or workers == 0 {
    @adjustments_left = 0
  } else if lent > 0 or is_catching_up {
    @adjustments_left = grace
  } else if @adjustments_left > 0 {
    @adjustments_left -= 1
  }
}
