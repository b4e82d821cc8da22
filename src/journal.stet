// The record of a rehearsal: its moves, each artwork's custody, and each need's lapses.
import ./handling
import ./history { History }
import ./inspection { Inspection, is_instant, is_soon_met }
import ./minutes { Minutes }
import ./nest { Nest, Place }
import ./plan { Need, Plan }
import ./reserves { Reserve, are_forecast, fill_and_drain, reaches }
import ./stage { Move, holder_after }
import ./timeline { Timeline, value_after }

// The places around an artwork, from its holder outward.
pub data Custody { artwork: Place, enclosing: Timeline<List<Place>> }

spec fn Custody.is_true_to(self, nests: [Nest]) -> Bool {
  @enclosing.looks == nests.size and every move in 0..nests.size {
    value_after(@enclosing.changes, move) is some(places) and places == nests[move].around(@artwork)
  }
}

fn Custody.new(artwork: Place, start: Nest) -> Custody {
  claim result.artwork == artwork and result.is_true_to([start])

  var enclosing = Timeline<List<Place>>.new()
  enclosing.record(start.enclosing(artwork))
  Custody { artwork, enclosing }
}

// It's always complete as things stand: it has all that will follow if nothing moves again.
pub type Journal {
  pub readonly moves: List<Move> = [],
  pub readonly times: List<Minutes> = [0],  // Of the start, and of each move.
  pub readonly custody: List<Custody>,
  pub readonly inspections: List<Inspection>,
  reserves: List<Reserve>,  // As forecast at the latest move.

  // For proofs: where everything was at the start and after each move, and the forecast then.
  pub readonly nests: ProofOnly<List<Nest>>,
  forecasts: ProofOnly<List<List<Reserve>>>,
}
  claim @forecasts.size == @moves.size + 1 and @forecasts[@moves.size] == @reserves
  claim @nests.size == @moves.size + 1 and @times.size == @moves.size + 1
  claim @times[0] == 0 and @times.is_sorted()
  claim every at in 0..@moves.size { leads_to(@nests[at], @moves[at], @nests[at + 1]) }

  // The custody history is true after every move.
  claim every custody in @custody { custody.is_true_to(@nests) }

spec fn leads_to(before: Nest, move: Move, after: Nest) -> Bool {
  after.holders.size == before.holders.size
    and move.partner < before.holders.size
    and every place in 0..before.holders.size {
      after.holders[place] == holder_after(before.holders, move, place)
    }
}

// Every need has a log, which is true at every instant.
pub spec fn Journal.has_inspected_all(self, plan: Plan) -> Bool {
  @inspections.size == plan.needs.size and every at in 0..@inspections.size {
    @inspections[at].need == plan.needs[at]
      and @inspections[at].is_true_to(plan, @times, @nests, @forecasts)
  }
}

// Each reserve starts full or empty, and then fills and drains by the minute. No move changes it.
pub spec fn Journal.has_tracked_reserves(self, plan: Plan) -> Bool {
  are_forecast(plan, @nests[@moves.size], @reserves, @times[@moves.size])
    and (every move in 0..@nests.size {
      fill_and_drain(plan, @nests[move], @forecasts[move], @times[move])
    })
    and every at, hold in plan.holds {
      is_fed = reaches(plan, plan.start.around(hold.place), [], 0, hold.condition)
      @forecasts[0][at].level_at(0) == (if is_fed { hold.length } else { 0 })
        and every move in 1..@nests.size {
          @forecasts[move][at].level_at(@times[move])
            == @forecasts[move - 1][at].level_at(@times[move])
        }
    }
}

pub spec fn Journal.artworks(self) -> [Place] { @custody.map(custody => custody.artwork) }

// The journal has every move that was made and no other, in order, each with its time.
pub spec fn Journal.tells(self, history: History) -> Bool {
  made = history.moves()
  @moves.size == made.size and every at in 0..made.size {
    made[at].event == :move(@moves[at])
      and made[at].before.now == @time_of(at + 1)
      and made[at].before.nest.holders == @nests[at].holders
  }
}

pub fn Journal.new(plan: Plan) -> Journal {
  claim result.artworks() == plan.artworks()
  claim result.nests == [plan.start] and result.has_inspected_all(plan)
  claim result.has_tracked_reserves(plan)

  start = reserves.at_start(plan)
  Journal {
    custody: plan.artworks().map(artwork => Custody.new(artwork, plan.start)),
    inspections: plan.needs.map(need => Inspection.new(plan, start, need)),
    reserves: start,
    nests: proof_only([plan.start]),
    forecasts: proof_only([start]),
  }
}

pub fn Journal.record(edit self, plan: Plan, move: Move, time: Minutes, nest: Nest) {
  proved require leads_to(@nests[@moves.size], move, nest) and @has_inspected_all(plan)
  proved require time >= @times[@moves.size] and @has_tracked_reserves(plan)
  claim @has_tracked_reserves(plan)
  claim @has_inspected_all(plan) and @artworks() == (old self).artworks()
  claim @moves == old @moves + [move] and identical(@nests, old @nests + [nest])
  claim @times == old @times + [time]

  for at in 0..@custody.size {
    @custody[at].enclosing.record(nest.enclosing(@custody[at].artwork))
  }

  spec before = @inspections

  // A reserve that was due to run out later now may not. One that was due this minute already has.
  if not plan.holds.is_empty() {
    for at in 0..@inspections.size { @inspections[at].log.forget_after(time) }
  }

  spec cut = @inspections
  prove every at in 0..cut.size {
    cut[at].need == before[at].need and cut[at].log.is_cut_from(before[at].log, time)
  } by {
    // Without holds, no log looks ahead, so there was nothing to cut.
    inspection.nothing_is_ahead(before[at], plan, @times, @nests, @forecasts, time)
  }

  @reserves = reserves.after_move(plan, nest, @reserves, time)
  for at in 0..@inspections.size {
    proof inspection.is_ready_once_cut(before[at], cut[at], plan, @times, @nests, @forecasts, time)
    @inspections[at].look(plan, nest, @reserves, @times.size, time)
  }

  // A log that was true, and is cut and then continued from this move, is still true.
  prove every at, after in @inspections {
    after.need == before[at].need
      and after.is_true_to(plan, @times + [time], @nests + [nest], @forecasts + [@reserves])
  } by {
    inspection.stays_true(
      before[at],
      cut[at],
      after,
      plan,
      @times,
      @nests,
      @forecasts,
      time,
      nest,
      @reserves,
    )
  }

  @moves.push(move)
  @times.push(time)
  @nests = proof_only(@nests + [nest])
  @forecasts = proof_only(@forecasts + [@reserves])
}

// Moves count from 1, and 0 is the start.
pub fn Journal.time_of(self, move: Size) -> Minutes { @times[move] }

// At every instant, the need was met or soon would be. And what it needs is provided in the end.
pub spec fn Journal.kept_safe(self, plan: Plan, need: Need) -> Bool {
  (every move: Size, time: Minutes {
    if is_instant(@times, move, time) {
      handling.is_met(plan, @nests[move], @forecasts[move], time, need)
        or is_soon_met(plan, @times, @nests, @forecasts, need, move, time)
    }
  })
    and if need.demand is :present(condition) {
      reaches(plan, @nests[@moves.size].around(need.place), [], 0, condition)
    }
}

pub spec fn Journal.saw_unmet(self, plan: Plan, need: Need) -> Bool {
  any move: Size, time: Minutes {
    is_instant(@times, move, time)
      and not handling.is_met(plan, @nests[move], @forecasts[move], time, need)
  }
}

pub proof fn verdict_is_sound(plan: Plan, journal: Journal, at: Size) {
  require journal.has_inspected_all(plan) and journal.has_tracked_reserves(plan)
  require at < journal.inspections.size
  claim if journal.inspections[at].has_no_breach() {
    journal.kept_safe(plan, plan.needs[at])
  } else {
    journal.saw_unmet(plan, plan.needs[at])
  }

  each = journal.inspections[at]
  times = journal.times
  if each.has_no_breach() {
    inspection.no_reserve_is_relied_on(
      each, plan, times, journal.nests, journal.forecasts, journal.moves.size,
    )
    prove every move: Size, time: Minutes {
      if is_instant(times, move, time) {
        handling.is_met(plan, journal.nests[move], journal.forecasts[move], time, each.need)
          or is_soon_met(plan, times, journal.nests, journal.forecasts, each.need, move, time)
      }
    } by {
      inspection.no_breach_is_missed(
        each, plan, times, journal.nests, journal.forecasts, move, time,
      )
    }
  } else {
    inspection.no_breach_is_invented(each, plan, times, journal.nests, journal.forecasts)
  }
}
