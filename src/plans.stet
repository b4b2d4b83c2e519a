// The steps that a journey can't finish without.
import ./calls { Call, Importance, Name }
import ./gate { Threshold }
import ./ranks { Rank, Seed }

pub const most_steps = 32

pub data Step { importance: Importance, kind: Name }

pub fn Step.is_for(self, call: Call) -> Bool {
  @importance == call.importance and @kind == call.kind
}

pub type Plan = List<Step> where 1 <= it.size <= most_steps

// A plan has the rank of its least important step, which is the first that would be shed.
pub fn rank_of(seed: Seed, journey: Str, plan: Plan) -> Rank {
  claim every step in plan { ranks.rank_of(seed, journey, step.importance) <= result }
  claim any step in plan { ranks.rank_of(seed, journey, step.importance) == result }

  least = plan.max_by(step => Int(step.importance)) else panic("a plan has a step")
  ranks.rank_of(seed, journey, least.importance)
}

// The answer to a plan.
pub type Verdict =
  | begun
  | already                                // The journey is open, with or without a plan.
  | shutdown                               // The server is stopping.
  | declined(rank: Rank, door: Threshold)  // Its rank wasn't below the door.
