// How things stood at the start of a rehearsal, or just after a move. In a list of scenes the start
// comes first, so the scene after move 3 is at 3.
import ./handling
import ./minutes { Minutes }
import ./nest { Nest }
import ./plan { Need, Plan }
import ./reserves { Reserve, are_forecast }

// The report needs only the time. The rest is for proofs, so a run doesn't store it.
pub data Scene {
  time: Minutes,
  nest: ProofOnly<Nest>,
  reserves: ProofOnly<List<Reserve>>,  // As they were forecast then.
}

pub inline fn Scene.new(time: Minutes, nest: Nest, reserves: List<Reserve>) -> Scene {
  claim result.time == time and identical(result.nest, nest) and result.reserves == reserves

  Scene { time, nest: proof_only(nest), reserves: proof_only(reserves) }
}

// Whether a need would be met at a later time, if nothing moved in between.
pub spec fn Scene.meets(self, plan: Plan, need: Need, time: Minutes) -> Bool {
  handling.is_met(plan, @nest, @reserves, time, need)
}

pub spec fn Scene.is_forecast(self, plan: Plan) -> Bool {
  are_forecast(plan, @nest, @reserves, @time)
}

pub spec fn are_in_order(scenes: [Scene]) -> Bool {
  every later in 0..scenes.size {
    every earlier in 0..later { scenes[earlier].time <= scenes[later].time }
  }
}

// Whether there was such a time, once this many moves had been made and before any more were.
// After the last move, time goes on for good.
pub spec fn is_instant(scenes: [Scene], move: Int, time: Int) -> Bool {
  0 <= move < scenes.size
    and scenes[move].time <= time
    and (move == scenes.size - 1 or time <= scenes[move + 1].time)
}
