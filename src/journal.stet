// The record of a rehearsal: its moves, each artwork's custody, and each need's lapses.
import ./history { History }
import ./inspection { Inspection, is_soon_met }
import ./minutes { Minutes }
import ./nest { Nest, Place }
import ./plan { Need, Plan }
import ./reserves { Reserve, fill_and_drain, reaches }
import ./scene { Scene, are_in_order, is_instant }
import ./stage { Move, holder_after }
import ./timeline { Timeline, value_after }

// The places around an artwork, from its holder outward.
pub data Custody { artwork: Place, enclosing: Timeline<List<Place>> }

spec fn Custody.is_true_to(self, scenes: [Scene]) -> Bool {
  @enclosing.looks == scenes.size and every move in 0..scenes.size {
    value_after(@enclosing.changes, move) is some(places)
      and places == scenes[move].nest.around(@artwork)
  }
}

fn Custody.new(artwork: Place, start: Nest) -> Custody {
  claim result.artwork == artwork and result.enclosing.looks == 1
  claim value_after(result.enclosing.changes, 0) is some(places) and places == start.around(artwork)

  var enclosing = Timeline<List<Place>>.new()
  enclosing.record(start.enclosing(artwork))
  Custody { artwork, enclosing }
}

// It's always complete as things stand: it has all that will follow if nothing moves again.
pub type Journal {
  pub readonly moves: List<Move> = [],
  pub readonly scenes: List<Scene>,  // At the start, and after each move.
  pub readonly custody: List<Custody>,
  pub readonly inspections: List<Inspection>,
  reserves: List<Reserve>,  // As forecast at the latest move.
}
  claim @scenes.size == @moves.size + 1 and @scenes[@moves.size].reserves == @reserves
  claim @scenes[0].time == 0 and are_in_order(@scenes)
  claim every at in 0..@moves.size { leads_to(@scenes[at].nest, @moves[at], @scenes[at + 1].nest) }

  // The custody history is true after every move.
  claim every custody in @custody { custody.is_true_to(@scenes) }

pub spec fn Journal.latest(self) -> Scene { @scenes[@moves.size] }

spec fn leads_to(before: Nest, move: Move, after: Nest) -> Bool {
  after.holders.size == before.holders.size
    and move.partner < before.holders.size
    and every place in 0..before.holders.size {
      after.holders[place] == holder_after(before.holders, move, place)
    }
}

// Every need has a log, which is true at every instant.
pub spec fn Journal.has_inspected_all(self, plan: Plan) -> Bool {
  @inspections.size == plan.needs.size and every at in 0..@inspections.size {
    @inspections[at].need == plan.needs[at] and @inspections[at].is_true_to(plan, @scenes)
  }
}

// Each reserve starts full or empty, and then fills and drains by the minute. No move changes it.
pub spec fn Journal.has_tracked_reserves(self, plan: Plan) -> Bool {
  @latest().is_forecast(plan)
    and (every scene in @scenes { fill_and_drain(plan, scene.nest, scene.reserves, scene.time) })
    and every at, hold in plan.holds {
      is_fed = reaches(plan, plan.start.around(hold.place), [], 0, hold.condition)
      @scenes[0].reserves[at].level_at(0) == (if is_fed { hold.length } else { 0 })
        and every move in 1..@scenes.size {
          time = @scenes[move].time
          @scenes[move].reserves[at].level_at(time) == @scenes[move - 1].reserves[at].level_at(time)
        }
    }
}

pub spec fn Journal.artworks(self) -> [Place] { @custody.map(custody => custody.artwork) }

// The journal has every move that was made and no other, in order, each with its time.
pub spec fn Journal.tells(self, history: History) -> Bool {
  made = history.moves()
  @moves.size == made.size and every at in 0..made.size {
    made[at].event == :move(@moves[at])
      and made[at].before.now == @time_of(at + 1)
      and made[at].before.nest.holders == @scenes[at].nest.holders
  }
}

pub fn Journal.new(plan: Plan) -> Journal {
  claim result.artworks() == plan.artworks()
  claim result.moves == [] and result.scenes[0].nest == plan.start
  claim result.has_inspected_all(plan) and result.has_tracked_reserves(plan)

  start = reserves.at_start(plan)
  Journal {
    scenes: [Scene.new(0, plan.start, start)],
    custody: plan.artworks().map(artwork => Custody.new(artwork, plan.start)),
    inspections: plan.needs.map(need => Inspection.new(plan, start, need)),
    reserves: start,
  }
}

pub fn Journal.record(edit self, plan: Plan, move: Move, time: Minutes, nest: Nest) {
  proved require leads_to(@latest().nest, move, nest) and time >= @latest().time
  proved require @has_inspected_all(plan) and @has_tracked_reserves(plan)
  claim @has_inspected_all(plan) and @has_tracked_reserves(plan)
  claim @moves == old @moves + [move] and @artworks() == (old self).artworks()
  claim identical(@scenes, old @scenes + [Scene.new(time, nest, @reserves)])

  for at in 0..@custody.size {
    @custody[at].enclosing.record(nest.enclosing(@custody[at].artwork))
  }

  @reserves = reserves.after_move(plan, nest, @reserves, time)
  inspection.cut_logs(edit @inspections, plan, @scenes, time)
  for at in 0..@inspections.size { @inspections[at].look(plan, @scenes, nest, @reserves, time) }

  @moves.push(move)
  @scenes.push(Scene.new(time, nest, @reserves))
}

// Moves count from 1, and 0 is the start.
pub fn Journal.time_of(self, move: Size) -> Minutes { @scenes[move].time }

// At every instant, the need was met or soon would be. And what it needs is provided in the end.
pub spec fn Journal.kept_safe(self, plan: Plan, need: Need) -> Bool {
  (every move: Size, time: Minutes {
    if is_instant(@scenes, move, time) {
      @scenes[move].meets(plan, need, time) or is_soon_met(plan, @scenes, need, move, time)
    }
  })
    and if need.demand is :present(condition) {
      reaches(plan, @latest().nest.around(need.place), [], 0, condition)
    }
}

pub spec fn Journal.saw_unmet(self, plan: Plan, need: Need) -> Bool {
  any move: Size, time: Minutes {
    is_instant(@scenes, move, time) and not @scenes[move].meets(plan, need, time)
  }
}

pub proof fn verdict_is_sound(plan: Plan, journal: Journal, at: Size) {
  require journal.has_inspected_all(plan) and journal.has_tracked_reserves(plan)
  require at < journal.inspections.size
  claim if journal.inspections[at].has_no_breach() {
    journal.kept_safe(plan, plan.needs[at])
  } else {
    journal.saw_unmet(plan, plan.needs[at])
  }

  each = journal.inspections[at]
  scenes = journal.scenes
  if each.has_no_breach() {
    inspection.no_reserve_is_relied_on(each, plan, scenes)
    prove every move: Size, time: Minutes {
      if is_instant(scenes, move, time) {
        scenes[move].meets(plan, each.need, time)
          or is_soon_met(plan, scenes, each.need, move, time)
      }
    } by {
      inspection.no_breach_is_missed(each, plan, scenes, move, time)
    }
  } else {
    inspection.no_breach_is_invented(each, plan, scenes)
  }
}
