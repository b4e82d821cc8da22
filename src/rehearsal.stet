// Runs all the scripts of a plan together, and records what happens.
import ./handling
import ./history { History, misses_keep_up }
import ./inspection { Inspection, is_instant, is_soon_met }
import ./minutes { Minutes }
import ./nest { Nest, Place }
import ./plan { Action, Need, Partner, Plan }
import ./reserves { Reserve, are_forecast, fill_and_drain, reaches }
import ./stage { MissedTime, Move, Stage, holder_after }
import ./timeline { Timeline, value_after }

// The places around an artwork, from its holder outward.
pub data Custody { artwork: Place, enclosing: Timeline<List<Place>> }

// It's always complete as things stand: it has all that will follow if nothing moves again.
pub type Journal {
  pub readonly moves: List<Move> = [],
  times: List<Minutes> = [0],  // Of the start, and of each move.
  pub readonly custody: List<Custody>,
  pub readonly inspections: List<Inspection>,
  reserves: List<Reserve>,  // As forecast at the latest move.

  // For proofs: where everything was at the start and after each move, and the forecast then.
  nests: ProofOnly<List<Nest>>,
  forecasts: ProofOnly<List<List<Reserve>>>,
}
  claim @forecasts.size == @moves.size + 1 and @forecasts[@moves.size] == @reserves
  claim @nests.size == @moves.size + 1 and @times.size == @moves.size + 1
  claim @times[0] == 0 and @times.is_sorted()
  claim every at in 0..@moves.size { leads_to(@nests[at], @moves[at], @nests[at + 1]) }

  // The custody history is true after every move.
  claim every custody in @custody { custody.is_true_to(@nests) }

spec fn leads_to(before: Nest, move: Move, after: Nest) -> Bool {
  after.holders.size == before.holders.size
    and move.partner < before.holders.size
    and every place in 0..before.holders.size {
      after.holders[place] == holder_after(before.holders, move, place)
    }
}

spec fn Custody.is_true_to(self, nests: [Nest]) -> Bool {
  @enclosing.looks == nests.size and every move in 0..nests.size {
    value_after(@enclosing.changes, move) is some(places) and places == nests[move].around(@artwork)
  }
}

fn Custody.new(artwork: Place, start: Nest) -> Custody {
  claim result.artwork == artwork and result.is_true_to([start])

  var enclosing = Timeline<List<Place>>.new()
  enclosing.record(start.enclosing(artwork))
  Custody { artwork, enclosing }
}

// Every need has a log, which is true at every instant.
spec fn Journal.has_inspected_all(self, plan: Plan) -> Bool {
  @inspections.size == plan.needs.size and every at in 0..@inspections.size {
    @inspections[at].need == plan.needs[at]
      and @inspections[at].is_true_to(plan, @times, @nests, @forecasts)
  }
}

// Each reserve starts full or empty, and then fills and drains by the minute. No move changes it.
spec fn Journal.has_tracked_reserves(self, plan: Plan) -> Bool {
  are_forecast(plan, @nests[@moves.size], @reserves, @times[@moves.size])
    and (every move in 0..@nests.size {
      fill_and_drain(plan, @nests[move], @forecasts[move], @times[move])
    })
    and every at, hold in plan.holds {
      is_fed = reaches(plan, plan.start.around(hold.place), [], 0, hold.condition)
      @forecasts[0][at].level_at(0) == (if is_fed { hold.length } else { 0 })
        and every move in 1..@nests.size {
          @forecasts[move][at].level_at(@times[move])
            == @forecasts[move - 1][at].level_at(@times[move])
        }
    }
}

// At every instant, the need was met or soon would be. And what it needs is provided in the end.
spec fn Journal.kept_safe(self, plan: Plan, need: Need) -> Bool {
  (every move: Size, time: Minutes {
    if is_instant(@times, move, time) {
      handling.is_met(plan, @nests[move], @forecasts[move], time, need)
        or is_soon_met(plan, @times, @nests, @forecasts, need, move, time)
    }
  })
    and if need.demand is :present(condition) {
      reaches(plan, @nests[@moves.size].around(need.place), [], 0, condition)
    }
}

spec fn Journal.saw_unmet(self, plan: Plan, need: Need) -> Bool {
  any move: Size, time: Minutes {
    is_instant(@times, move, time)
      and not handling.is_met(plan, @nests[move], @forecasts[move], time, need)
  }
}

spec fn Journal.artworks(self) -> [Place] { @custody.map(custody => custody.artwork) }

// The journal has every move that was made and no other, in order, each with its time.
spec fn Journal.tells(self, history: History) -> Bool {
  made = history.moves()
  @moves.size == made.size and every at in 0..made.size {
    made[at].event == :move(@moves[at])
      and made[at].before.now == @time_of(at + 1)
      and made[at].before.nest.holders == @nests[at].holders
  }
}

fn Journal.new(plan: Plan) -> Journal {
  claim result.artworks() == plan.artworks()
  claim result.nests == [plan.start] and result.has_inspected_all(plan)
  claim result.has_tracked_reserves(plan)

  start = reserves.at_start(plan)
  Journal {
    custody: plan.artworks().map(artwork => Custody.new(artwork, plan.start)),
    inspections: plan.needs.map(need => Inspection.new(plan, start, need)),
    reserves: start,
    nests: proof_only([plan.start]),
    forecasts: proof_only([start]),
  }
}

fn Journal.record(edit self, plan: Plan, move: Move, time: Minutes, nest: Nest) {
  proved require leads_to(@nests[@moves.size], move, nest) and @has_inspected_all(plan)
  proved require time >= @times[@moves.size] and @has_tracked_reserves(plan)
  claim @has_tracked_reserves(plan)
  claim @has_inspected_all(plan) and @artworks() == (old self).artworks()
  claim @moves == old @moves + [move] and identical(@nests, old @nests + [nest])
  claim @times == old @times + [time]

  for at in 0..@custody.size {
    @custody[at].enclosing.record(nest.enclosing(@custody[at].artwork))
  }

  spec before = @inspections

  // A reserve that was due to run out later now may not. One that was due this minute already has.
  if not plan.holds.is_empty() {
    for at in 0..@inspections.size { @inspections[at].log.forget_after(time) }
  }

  spec cut = @inspections
  prove every at in 0..cut.size {
    cut[at].need == before[at].need and cut[at].log.is_cut_from(before[at].log, time)
  } by {
    // Without holds, no log looks ahead, so there was nothing to cut.
    inspection.nothing_is_ahead(before[at], plan, @times, @nests, @forecasts, time)
  }

  @reserves = reserves.after_move(plan, nest, @reserves, time)
  for at in 0..@inspections.size {
    proof inspection.is_ready_once_cut(before[at], cut[at], plan, @times, @nests, @forecasts, time)
    @inspections[at].look(plan, nest, @reserves, @times.size, time)
  }

  // A log that was true, and is cut and then continued from this move, is still true.
  prove every at, after in @inspections {
    after.need == before[at].need
      and after.is_true_to(plan, @times + [time], @nests + [nest], @forecasts + [@reserves])
  } by {
    inspection.stays_true(
      before[at],
      cut[at],
      after,
      plan,
      @times,
      @nests,
      @forecasts,
      time,
      nest,
      @reserves,
    )
  }

  @moves.push(move)
  @times.push(time)
  @nests = proof_only(@nests + [nest])
  @forecasts = proof_only(@forecasts + [@reserves])
}

// Moves count from 1, and 0 is the start.
pub fn Journal.time_of(self, move: Size) -> Minutes { @times[move] }

pub data Rehearsal {
  journal: Journal,
  ending: Stage,
  missed: List<MissedTime>,
  waiting: List<Place>,  // Those that didn't finish their scripts.
  history: ProofOnly<History>,
}

pub fn Rehearsal.went_well(self) -> Bool {
  // A plan gets the all clear exactly when everyone finishes, no time is missed and no lapse is a
  // breach.
  claim result
    == (@waiting.is_empty()
      and @missed.is_empty()
      and every each in @journal.inspections { each.has_no_breach() })

  @waiting.is_empty()
    and @missed.is_empty()
    and @journal.inspections.all(inspection => inspection.breach_count() == 0)
}

// The steps that a place has got past were really taken. Its waits are over, and each of its other
// steps is matched, in order, by one of its moves. It took part in no move but those.
spec fn has_kept_to_script(plan: Plan, moves: [Move], stage: Stage, place: Place) -> Bool {
  require place < plan.parties.size and place < stage.steps_done.size

  script = plan.parties[place].script
  if stage.steps_done[place] > script.size { return false }
  done = script[..stage.steps_done[place]]
  halves = done.filter(step => step.action is not :wait(_) | :wait_until(_) | :wait_until_time(_))
  own = moves.filter(move => move.actor == place or move.partner == place)
  stage.step_began[place] >= done.sum(step => if step.action is :wait(length) { length } else { 0 })
    and own.size == halves.size
    and every at in 0..own.size { is_half_of(halves[at].action, place, own[at]) }
}

spec fn is_half_of(action: Action, place: Place, move: Move) -> Bool {
  match action {
    :enter(partner) => move == Move { actor: place, verb: :enters, partner }
    :leave(partner) => move == Move { actor: place, verb: :leaves, partner }
    :open(partner) => move == Move { actor: place, verb: :opens, partner }
    :admit(to) => move.verb == :enters and is_given(to, place, move)
    :release(to) => move.verb == :leaves and is_given(to, place, move)
    :yield_to(to) => move.verb == :opens and is_given(to, place, move)
    :wait(_) | :wait_until(_) | :wait_until_time(_) => false
  }
}

spec fn is_given(to: Partner, place: Place, move: Move) -> Bool {
  move.partner == place and (to == :anyone or to == :only(move.actor))
}

pub fn rehearse(plan: Plan) -> Rehearsal {
  claim terminates

  // The journal's moves are just those that were made, and each was agreed and came in its turn.
  claim result.history.follows_rules(plan) and identical(result.history.latest, result.ending)
  claim result.journal.tells(result.history)
  claim result.journal.times[result.journal.moves.size] <= result.ending.now

  // Nobody's step is skipped, no wait is cut short, and nobody is made to do what they didn't say.
  claim every place in 0..plan.parties.size {
    has_kept_to_script(plan, result.journal.moves, result.ending, place)
  }

  // Nobody gets past `wait until 6:00` before 6:00, at any point in the rehearsal.
  claim every turn in result.history.turns { turn.before.has_nobody_early(plan) }
  claim result.ending.has_nobody_early(plan)

  // Every missed time is recorded, once and with its true time, and nothing else is.
  claim every miss: MissedTime { result.missed.has(miss) == result.history.shows(plan, miss) }
  claim every at, miss in result.missed { not result.missed[..at].has(miss) }

  // The journal covers the whole journey, every need and every artwork.
  claim result.journal.nests[0].holders == plan.start.holders
  claim result.journal.nests[result.journal.moves.size].holders == result.ending.nest.holders
  claim result.journal.has_inspected_all(plan) and result.journal.has_tracked_reserves(plan)
  claim result.journal.artworks() == plan.artworks()

  // A plan never gets the all clear if a need was unmet, however briefly, unless an allowance
  // covers that. Nor if a need is left depending on a reserve.
  claim if result.went_well() {
    every need in plan.needs { result.journal.kept_safe(plan, need) }
  }

  // Nor if anyone, at any point, was at `wait until 6:00` after 6:00.
  claim if result.went_well() {
    every turn in result.history.turns { turn.before.has_nobody_late(plan) }
  }

  // Nor is there a false alarm.
  claim if result.waiting.is_empty() and not result.went_well() {
    (any need in plan.needs { result.journal.saw_unmet(plan, need) })
      or any turn in result.history.turns { not turn.before.has_nobody_late(plan) }
  }

  claim if result.went_well() {
    every place: Place { result.ending.ready_for(plan, place) is none }
  }

  // Nobody is left waiting who could have gone on, and all who are left are named.
  claim every move: Move { not result.ending.is_agreed(plan, move) }
  claim every place: Place { result.ending.waits_till(plan, place) is none }
  claim every place: Place {
    result.waiting.has(place) == (result.ending.ready_for(plan, place) is not none)
  }

  // Nobody is named twice.
  claim every at in 1..result.waiting.size { result.waiting[at - 1] < result.waiting[at] }

  var stage = Stage.new(plan), journal = Journal.new(plan), missed = List<MissedTime>()
  spec var history = History { turns: [], latest: stage }
  while stage.next_event(plan) is some(event) {
    invariant history.follows_rules(plan) and identical(history.latest, stage)
    invariant journal.tells(history)
    invariant stage.steps_done.size == plan.parties.size
    invariant every place in 0..plan.parties.size {
      has_kept_to_script(plan, journal.moves, stage, place)
    }

    invariant every turn in history.turns { turn.before.has_nobody_early(plan) }
    invariant stage.has_nobody_early(plan)
    invariant history.has_misses(plan, missed)
    invariant stage.is_on_time(plan) and journal.times[journal.moves.size] <= stage.now
    invariant journal.nests[journal.moves.size].holders == stage.nest.holders
    decreases stage.steps_left(plan)

    spec earlier = missed
    match event {
      :wait_end(end) => {
        if stage.missed_time(plan, end.place) is some(miss) { missed.push(miss) }
        stage.end_wait(plan, end)
      }
      :move(move) => {
        stage.make(plan, move)
        journal.record(plan, move, stage.now, stage.nest)
      }
    }

    proof misses_keep_up(plan, history, event, stage, earlier, missed)
    spec history = history.then(event, stage)
  }

  prove if missed.first() is some(miss) { history.shows(plan, miss) }
  prove missed.is_empty() or any turn in history.turns { not turn.before.has_nobody_late(plan) }
  prove every at, each in journal.inspections {
    if each.has_no_breach() {
      journal.kept_safe(plan, plan.needs[at])
    } else {
      journal.saw_unmet(plan, plan.needs[at])
    }
  } by {
    verdict_is_sound(plan, journal, at)
  }

  Rehearsal {
    journal,
    ending: stage,
    missed,
    waiting: stage.unfinished(plan),
    history: proof_only(history),
  }
}

proof fn verdict_is_sound(plan: Plan, journal: Journal, at: Size) {
  require journal.has_inspected_all(plan) and journal.has_tracked_reserves(plan)
  require at < journal.inspections.size
  claim if journal.inspections[at].has_no_breach() {
    journal.kept_safe(plan, plan.needs[at])
  } else {
    journal.saw_unmet(plan, plan.needs[at])
  }

  each = journal.inspections[at]
  times = journal.times
  if each.has_no_breach() {
    inspection.no_reserve_is_relied_on(
      each, plan, times, journal.nests, journal.forecasts, journal.moves.size,
    )
    prove every move: Size, time: Minutes {
      if is_instant(times, move, time) {
        handling.is_met(plan, journal.nests[move], journal.forecasts[move], time, each.need)
          or is_soon_met(plan, times, journal.nests, journal.forecasts, each.need, move, time)
      }
    } by {
      inspection.no_breach_is_missed(
        each, plan, times, journal.nests, journal.forecasts, move, time,
      )
    }
  } else {
    inspection.no_breach_is_invented(each, plan, times, journal.nests, journal.forecasts)
  }
}
