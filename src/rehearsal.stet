// Runs all the scripts of a plan together, and records what happens.
import ./plan { Plan }
import ./stage { Move, Stage }

pub data Rehearsal { moves: List<Move>, ending: Stage }

pub fn rehearse(plan: Plan) -> Rehearsal {
  claim terminates

  // Nobody is left waiting for a move that could have been made.
  claim every move: Move { not result.ending.is_agreed(plan, move) }

  var stage = Stage.new(plan), moves = List<Move>()
  while stage.next_move(plan) is some(move) {
    decreases stage.steps_left(plan)

    stage.make(plan, move)
    moves.push(move)
  }

  Rehearsal { moves, ending: stage }
}
