// Runs all the scripts of a plan together, and keeps a journal of what happens.
import ./history { History, misses_keep_up }
import ./journal { Journal, verdict_is_sound }
import ./nest { Place }
import ./plan { Action, Partner, Plan }
import ./stage { MissedTime, Move, Stage }

pub data Rehearsal {
  journal: Journal,
  ending: Stage,
  missed: List<MissedTime>,
  waiting: List<Place>,  // Those that didn't finish their scripts.
  history: ProofOnly<History>,
}

pub fn Rehearsal.went_well(self) -> Bool {
  // A plan gets the all clear exactly when everyone finishes, no time is missed and no lapse is a
  // breach.
  claim result
    == (@waiting.is_empty()
      and @missed.is_empty()
      and every each in @journal.inspections { each.has_no_breach() })

  @waiting.is_empty()
    and @missed.is_empty()
    and @journal.inspections.all(inspection => inspection.breach_count() == 0)
}

// The steps that a place has got past were really taken. Its waits are over, and each of its other
// steps is matched, in order, by one of its moves. It took part in no move but those.
spec fn has_kept_to_script(plan: Plan, moves: [Move], stage: Stage, place: Place) -> Bool {
  require place < plan.parties.size and place < stage.steps_done.size

  script = plan.parties[place].script
  if stage.steps_done[place] > script.size { return false }
  done = script[..stage.steps_done[place]]
  halves =
    done.filter(step => step.action is not :wait(_) | :wait_until_cue(_) | :wait_until_time(_))
  own = moves.filter(move => move.actor == place or move.partner == place)
  stage.step_began[place] >= done.sum(step => if step.action is :wait(length) { length } else { 0 })
    and own.size == halves.size
    and every at in 0..own.size { is_half_of(halves[at].action, place, own[at]) }
}

spec fn is_half_of(action: Action, place: Place, move: Move) -> Bool {
  match action {
    :enter(partner) => move == Move { actor: place, verb: :enters, partner }
    :leave(partner) => move == Move { actor: place, verb: :leaves, partner }
    :open(partner) => move == Move { actor: place, verb: :opens, partner }
    :admit(to) => move.verb == :enters and is_given(to, place, move)
    :release(to) => move.verb == :leaves and is_given(to, place, move)
    :yield_to(to) => move.verb == :opens and is_given(to, place, move)
    :wait(_) | :wait_until_cue(_) | :wait_until_time(_) => false
  }
}

spec fn is_given(to: Partner, place: Place, move: Move) -> Bool {
  move.partner == place and (to == :anyone or to == :only(move.actor))
}

pub fn rehearse(plan: Plan) -> Rehearsal {
  claim terminates

  // The journal's moves are just those that were made, and each was agreed and came in its turn.
  claim result.history.follows_rules(plan) and identical(result.history.latest, result.ending)
  claim result.journal.tells(result.history)
  claim result.journal.latest().time <= result.ending.now

  // Nobody's step is skipped, no wait is cut short, and nobody is made to do what they didn't say.
  claim every place in 0..plan.parties.size {
    has_kept_to_script(plan, result.journal.moves, result.ending, place)
  }

  // Nobody gets past `wait until 6:00` before 6:00, at any point in the rehearsal.
  claim every turn in result.history.turns { turn.before.has_nobody_early(plan) }
  claim result.ending.has_nobody_early(plan)

  // Every missed time is recorded, once and with its true time, and nothing else is.
  claim every miss: MissedTime {
    result.missed.has(miss) == result.history.shows_missed_time(plan, miss)
  }

  claim every at, miss in result.missed { not result.missed[..at].has(miss) }

  // The journal covers the whole journey, every need and every artwork.
  claim result.journal.scenes[0].nest.holders == plan.start.holders
  claim result.journal.latest().nest.holders == result.ending.nest.holders
  claim result.journal.has_inspected_all(plan) and result.journal.has_tracked_reserves(plan)
  claim result.journal.artworks() == plan.artworks()

  // A plan never gets the all clear if a need was unmet, however briefly, unless an allowance
  // covers that. Nor if a need is left depending on a reserve.
  claim if result.went_well() {
    every need in plan.needs { result.journal.kept_safe(plan, need) }
  }

  // Nor if anyone, at any point, was at `wait until 6:00` after 6:00.
  claim if result.went_well() {
    every turn in result.history.turns { turn.before.has_nobody_late(plan) }
  }

  // Nor is there a false alarm.
  claim if result.waiting.is_empty() and not result.went_well() {
    (any need in plan.needs { result.journal.saw_unmet(plan, need) })
      or any turn in result.history.turns { not turn.before.has_nobody_late(plan) }
  }

  claim if result.went_well() {
    every place: Place { result.ending.ready_for(plan, place) is none }
  }

  // Nobody is left waiting who could have gone on, and all who are left are named.
  claim every move: Move { not result.ending.is_agreed(plan, move) }
  claim every place: Place { result.ending.waits_till(plan, place) is none }
  claim every place: Place {
    result.waiting.has(place) == (result.ending.ready_for(plan, place) is not none)
  }

  // Nobody is named twice.
  claim every at in 1..result.waiting.size { result.waiting[at - 1] < result.waiting[at] }

  var stage = Stage.new(plan), journal = Journal.new(plan), missed = List<MissedTime>()
  spec var history = History { turns: [], latest: stage }
  while stage.next_event(plan) is some(event) {
    invariant history.follows_rules(plan) and identical(history.latest, stage)
    invariant journal.tells(history)
    invariant stage.steps_done.size == plan.parties.size
    invariant every place in 0..plan.parties.size {
      has_kept_to_script(plan, journal.moves, stage, place)
    }

    invariant every turn in history.turns { turn.before.has_nobody_early(plan) }
    invariant stage.has_nobody_early(plan)
    invariant history.has_misses(plan, missed)
    invariant stage.is_on_time(plan) and journal.latest().time <= stage.now
    invariant journal.latest().nest.holders == stage.nest.holders
    decreases stage.steps_left(plan)

    spec earlier = missed
    match event {
      :wait_end(end) => {
        if stage.missed_time(plan, end.place) is some(miss) { missed.push(miss) }
        stage.end_wait(plan, end)
      }
      :move(move) => {
        stage.make(plan, move)
        journal.record(plan, move, stage.now, stage.nest)
      }
    }

    proof misses_keep_up(plan, history, event, stage, earlier, missed)
    spec history = history.then(event, stage)
  }

  prove if missed.first() is some(miss) { history.shows_missed_time(plan, miss) }
  prove missed.is_empty() or any turn in history.turns { not turn.before.has_nobody_late(plan) }
  prove every at, each in journal.inspections {
    if each.has_no_breach() {
      journal.kept_safe(plan, plan.needs[at])
    } else {
      journal.saw_unmet(plan, plan.needs[at])
    }
  } by {
    verdict_is_sound(plan, journal, at)
  }

  Rehearsal {
    journal,
    ending: stage,
    missed,
    waiting: stage.unfinished(plan),
    history: proof_only(history),
  }
}
