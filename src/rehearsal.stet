// Runs all the scripts of a plan together, and records what happens.
import ./minutes { Minutes }
import ./nest { Nest, Place }
import ./plan { Plan }
import ./stage { Move, Stage, holder_after }
import ./timeline { Timeline, value_after }

// The places around an artwork, from its holder outward.
pub data Custody { artwork: Place, enclosing: Timeline<List<Place>> }

pub type Journal {
  pub readonly moves: List<Move> = [],
  times: List<Minutes> = [0],  // Of the start, and of each move.
  pub readonly custody: List<Custody>,

  // For proofs: where everything was at the start, and after each move.
  nests: ProofOnly<List<Nest>>,
}
  claim @nests.size == @moves.size + 1
  claim every at in 0..@moves.size { leads_to(@nests[at], @moves[at], @nests[at + 1]) }

  // The custody history is true after every move.
  claim every custody in @custody { custody.is_true_to(@nests) }

spec fn leads_to(before: Nest, move: Move, after: Nest) -> Bool {
  after.holders.size == before.holders.size
    and move.partner < before.holders.size
    and every place in 0..before.holders.size {
      after.holders[place] == holder_after(before.holders, move, place)
    }
}

spec fn Custody.is_true_to(self, nests: [Nest]) -> Bool {
  @enclosing.looks == nests.size and every move in 0..nests.size {
    value_after(@enclosing.changes, move) is some(places) and places == nests[move].around(@artwork)
  }
}

fn Custody.new(artwork: Place, start: Nest) -> Custody {
  claim result.artwork == artwork and result.is_true_to([start])

  var enclosing = Timeline<List<Place>>.new()
  enclosing.record(start.enclosing(artwork))
  Custody { artwork, enclosing }
}

fn Journal.new(plan: Plan) -> Journal {
  claim result.nests == [plan.start]

  Journal {
    custody: plan.artworks().map(artwork => Custody.new(artwork, plan.start)),
    nests: proof_only([plan.start]),
  }
}

fn Journal.record(edit self, move: Move, time: Minutes, nest: Nest) {
  proved require leads_to(@nests[@moves.size], move, nest)
  claim @moves == old @moves + [move] and identical(@nests, old @nests + [nest])

  spec after = @nests + [nest]
  for at in 0..@custody.size {
    invariant every done in 0..at { @custody[done].is_true_to(after) }
    invariant every left in at..@custody.size { @custody[left].is_true_to(@nests) }

    @custody[at].enclosing.record(nest.enclosing(@custody[at].artwork))
  }

  @moves.push(move)
  @times.push(time)
  @nests = proof_only(after)
}

// Moves count from 1, and 0 is the start.
pub fn Journal.time_of(self, move: Size) -> Minutes { @times[move] }

pub data Rehearsal {
  journal: Journal,
  ending: Stage,
  waiting: List<Place>,  // Those that didn't finish their scripts.
}

pub fn Rehearsal.went_well(self) -> Bool { @waiting.is_empty() }

pub fn rehearse(plan: Plan) -> Rehearsal {
  claim terminates

  // The journal covers the whole journey.
  claim result.journal.nests[0].holders == plan.start.holders
  claim result.journal.nests[result.journal.moves.size].holders == result.ending.nest.holders

  // Nobody is left waiting who could have gone on, and all who are left are named.
  claim every move: Move { not result.ending.is_agreed(plan, move) }
  claim every place: Place { result.ending.waits_till(plan, place) is none }
  claim every place: Place {
    result.waiting.has(place) == (result.ending.ready_for(plan, place) is not none)
  }

  var stage = Stage.new(plan), journal = Journal.new(plan)
  while stage.next_event(plan) is some(event) {
    invariant journal.nests[0].holders == plan.start.holders
    invariant journal.nests[journal.moves.size].holders == stage.nest.holders
    decreases stage.steps_left(plan)

    match event {
      :wait_end(end) => stage.end_wait(plan, end)
      :move(move) => {
        stage.make(plan, move)
        journal.record(move, stage.now, stage.nest)
      }
    }
  }

  Rehearsal { journal, ending: stage, waiting: stage.unfinished(plan) }
}
