// Every call has a rank, from its importance and its journey and nothing else. 0 is the best.
import siphash
import ./calls { Importance }

// Each importance has this many ranks, and a journey draws the same one of them in each.
const lots = 256
pub const rank_count = 4 * lots

pub type Rank = Int where 0 <= it < rank_count
pub type Seed = u64

// The seed never changes while the server runs. If it did, a retry could draw a better lot.
pub fn rank_of(seed: Seed, journey: Str, importance: Importance) -> Rank {
  lot = Int(siphash.siphash13([0; 16], seed, journey) % lots)
  Int(importance) * lots + lot
}

pub fn importance_of(rank: Rank) -> Importance { Importance.all[rank / lots] }

// As a threshold, this admits just the calls that are more important.
pub fn first_of(importance: Importance) -> Rank { Int(importance) * lots }

// No journey is lucky enough to outrank a more important call.
pub proof fn importance_comes_first(seed: Seed, a: Str, b: Str, c: Str, d: Str) {
  claim rank_of(seed, a, :critical)
    < rank_of(seed, b, :high)
    < rank_of(seed, c, :normal)
    < rank_of(seed, d, :low)
}

// Ranks and importances agree on what's more important, so either can be used to tell.
pub proof fn rank_shows_importance(seed: Seed, journey: Str, one: Importance, other: Importance) {
  claim importance_of(rank_of(seed, journey, one)) == one
  claim one.is_above(other) == (rank_of(seed, journey, one) < first_of(other))
}
