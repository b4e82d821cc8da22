// Runs all the scripts of a plan together, and records what happens.
import ./nest { Place }
import ./plan { Plan }
import ./stage { Move, Stage }

pub data Rehearsal {
  moves: List<Move>,
  ending: Stage,
  waiting: List<Place>,  // Those that didn't finish their scripts.
}

pub fn Rehearsal.went_well(self) -> Bool { @waiting.is_empty() }

pub fn rehearse(plan: Plan) -> Rehearsal {
  claim terminates

  // Nobody is left waiting for a move that could have been made.
  claim every move: Move { not result.ending.is_agreed(plan, move) }
  claim every place: Place {
    result.waiting.has(place) == (result.ending.ready_for(plan, place) is not none)
  }

  var stage = Stage.new(plan), moves = List<Move>()
  while stage.next_move(plan) is some(move) {
    decreases stage.steps_left(plan)

    stage.make(plan, move)
    moves.push(move)
  }

  Rehearsal { moves, ending: stage, waiting: stage.unfinished(plan) }
}
