// All that happened in a rehearsal, waits included. It exists only in proofs, where it ties the
// journal to the rules of the stage. It also carries the proof that the record of missed times has
// every time that was missed, once, and no other.
import ./nest { Place }
import ./plan { Plan }
import ./stage { Event, MissedTime, Stage }

pub spec data Turn { before: Stage, event: Event }

pub spec data History { turns: List<Turn>, latest: Stage }

// How things stood once this many turns had been taken.
spec fn History.stage_at(self, at: Int) -> Stage { @turns.get(at)?.before else @latest }

// It begins as the plan says, each event was due when it came, and nothing else changed anything.
pub spec fn History.follows_rules(self, plan: Plan) -> Bool {
  @stage_at(0).is_start_of(plan) and every at, turn in @turns {
    turn.before.is_due(plan, turn.event) and turn.before.leads_to(turn.event, @stage_at(at + 1))
  }
}

pub spec fn History.moves(self) -> [Turn] { @turns.filter(turn => turn.event is :move(_)) }

pub spec fn History.shows_missed_time(self, plan: Plan, miss: MissedTime) -> Bool {
  any turn in @turns { turn.before.shows_missed_time(plan, miss) }
}

pub spec fn History.then(self, event: Event, after: Stage) -> History {
  History { turns: @turns + [Turn { before: @latest, event }], latest: after }
}

// These are the times that have been missed, each once, but for any whose wait has yet to end.
// Nobody has been at a set time that had gone by without missing it.
pub spec fn History.has_misses(self, plan: Plan, missed: [MissedTime]) -> Bool {
  (every at, miss in missed { not missed[..at].has(miss) })
    and (every miss in missed {
      @shows_missed_time(plan, miss)
        and @latest.steps_done.get(miss.place) is some(done)
        and miss.step < done
    })
    and (every miss: MissedTime {
      if @shows_missed_time(plan, miss) {
        missed.has(miss) or @latest.shows_missed_time(plan, miss)
      }
    })
    and every turn in @turns {
      turn.before.has_nobody_late(plan)
        or any miss: MissedTime { turn.before.shows_missed_time(plan, miss) }
    }
}

// A latecomer stays at its step until its wait ends, so it's enough to record the miss then.
pub proof fn misses_keep_up(
  plan: Plan,
  history: History,
  event: Event,
  after: Stage,
  earlier: [MissedTime],
  missed: [MissedTime],
) {
  spec before = history.latest

  require history.has_misses(plan, earlier) and before.is_on_time(plan)
  require before.is_due(plan, event) and before.leads_to(event, after)
  require missed == earlier
    or (missed.last() is some(miss)
      and missed == earlier + [miss]
      and before.shows_missed_time(plan, miss)
      and event.involves(miss.place))
  require every miss: MissedTime {
    if event is :wait_end(end)
        and end.place == miss.place
        and before.shows_missed_time(plan, miss) {
      missed.has(miss)
    }
  }

  claim history.then(event, after).has_misses(plan, missed)

  prove every place: Place {
    if before.ready_for(plan, place) is some(:wait_until_time(due)) and due < before.now {
      before.shows_missed_time(plan, MissedTime {
        place,
        step: before.steps_done[place],
        due,
        came: before.now,
      })
    }
  }
}
