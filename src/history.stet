// All that happened in a rehearsal, waits included. It exists only in proofs, where it ties the
// journal to the rules of the stage.
import ./plan { Plan }
import ./stage { Event, Stage }

pub spec data Turn { before: Stage, event: Event }

pub spec data History { turns: List<Turn>, latest: Stage }

// How things stood once this many turns had been taken.
spec fn History.stage_at(self, at: Int) -> Stage { @turns.get(at)?.before else @latest }

// It begins as the plan says, each event was due when it came, and nothing else changed anything.
pub spec fn History.follows_rules(self, plan: Plan) -> Bool {
  @stage_at(0).is_start_of(plan) and every at, turn in @turns {
    turn.before.is_due(plan, turn.event) and turn.before.leads_to(turn.event, @stage_at(at + 1))
  }
}

pub spec fn History.moves(self) -> [Turn] { @turns.filter(turn => turn.event is :move(_)) }

pub spec fn History.then(self, event: Event, after: Stage) -> History {
  History { turns: @turns + [Turn { before: @latest, event }], latest: after }
}
