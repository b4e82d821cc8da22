// The state of a rehearsal, and the rules for what may happen next.
import ./minutes { Minutes }
import ./nest { Nest, Place }
import ./plan { Action, Partner, Plan }

pub type Verb = enters | leaves | opens

// It reads as a sentence: the actor enters its partner.
pub data Move { actor: Place, verb: Verb, partner: Place }

pub data WaitEnd { place: Place, time: Minutes }

// A place came to a step of its script after the time that the step waits for.
pub data MissedTime { place: Place, step: Size, due: Minutes, came: Minutes }

pub type Event = move(Move) | wait_end(WaitEnd)

// Whether an event uses up a step of this place's script.
pub spec fn Event.involves(self, place: Int) -> Bool {
  match self {
    :move(move) => place == move.actor or place == move.partner
    :wait_end(end) => place == end.place
  }
}

pub type Stage {
  pub readonly nest: Nest,
  pub readonly steps_done: List<Size>,     // For each place, how far it is through its script.
  pub readonly step_began: List<Minutes>,  // For each place, when it came to its current step.
  pub readonly now: Minutes = 0,
}
  claim @steps_done.size == @nest.holders.size and @step_began.size == @nest.holders.size
  claim every began in @step_began { began <= @now }

pub spec fn Stage.is_start_of(self, plan: Plan) -> Bool {
  @nest.holders == plan.start.holders and @now == 0 and every done in @steps_done { done == 0 }
}

pub fn Stage.new(plan: Plan) -> Stage {
  claim result.is_start_of(plan) and result.is_on_time(plan)

  count = plan.start.holders.size
  Stage { nest: plan.start, steps_done: List.filled(count, 0), step_began: List.filled(count, 0) }
}

// Returns what a place is ready to do, or none if it has finished its script.
pub fn Stage.next_action(self, plan: Plan, place: Place) -> Action? {
  claim result == @ready_for(plan, place)

  plan.parties[place].script.get(@steps_done[place])?.action
}

pub spec fn Stage.ready_for(self, plan: Plan, place: Int) -> Action? {
  party = try plan.parties.get(place)
  step = try party.script.get(try @steps_done.get(place))
  step.action
}

pub fn Stage.unfinished(self, plan: Plan) -> List<Place> {
  claim every place: Place { result.has(place) == (@ready_for(plan, place) is not none) }
  claim every at in 1..result.size { result[at - 1] < result[at] }

  var places = List<Place>()
  for place in 0..@steps_done.size {
    if @next_action(plan, place) is not none { places.push(place) }
  }

  places
}

pub spec fn Stage.steps_left(self, plan: Plan) -> Int {
  steps_left_of_first(@steps_done.size, @steps_done, plan)
}

spec fn steps_left_of_first(count: Int, steps_done: [Size], plan: Plan) -> Int {
  claim result >= 0

  if count <= 0 { return 0 }
  length = plan.parties.get(count - 1)?.script.size else 0
  done = steps_done.get(count - 1) else 0
  steps_left_of_first(count - 1, steps_done, plan) + max(length - done, 0)
}

// The rule of consent: both sides are at the matching steps of their scripts, and within reach.
pub spec fn Stage.is_agreed(self, plan: Plan, move: Move) -> Bool {
  holders = @nest.holders
  if move.actor >= holders.size or move.partner >= holders.size { return false }
  if move.actor == move.partner { return false }
  ask = @ready_for(plan, move.actor)
  answer = @ready_for(plan, move.partner)
  match move.verb {
    :enters => ask == :enter(move.partner)
      and (answer == :admit(:only(move.actor)) or answer == :admit(:anyone))
      and holders[move.actor] == holders[move.partner]
    :leaves => ask == :leave(move.partner)
      and (answer == :release(:only(move.actor)) or answer == :release(:anyone))
      and holders[move.actor] == move.partner
    :opens => ask == :open(move.partner)
      and (answer == :yield_to(:only(move.actor)) or answer == :yield_to(:anyone))
      and (holders[move.actor] == holders[move.partner] or holders[move.partner] == move.actor)
  }
}

// Returns the move that an action asks for. A consent or a wait asks for none.
pub fn requested_move(actor: Place, action: Action) -> Move? {
  match action {
    :enter(partner) => Move { actor, verb: :enters, partner }
    :leave(partner) => Move { actor, verb: :leaves, partner }
    :open(partner) => Move { actor, verb: :opens, partner }
    :admit(_) | :release(_) | :yield_to(_) | :wait(_) | :wait_until_cue(_) | :wait_until_time(_) =>
      none
  }
}

pub fn Stage.is_in_reach(self, move: Move) -> Bool {
  match move.verb {
    :enters => @nest.are_side_by_side(move.actor, move.partner)
    :leaves => @nest.holders[move.actor] == move.partner
    :opens =>
      @nest.are_side_by_side(move.actor, move.partner) or @nest.holders[move.partner] == move.actor
  }
}

pub fn Stage.has_consent(self, plan: Plan, move: Move) -> Bool {
  match (move.verb, @next_action(plan, move.partner)) {
    (:enters, some(:admit(to))) => to.includes(move.actor)
    (:leaves, some(:release(to))) => to.includes(move.actor)
    (:opens, some(:yield_to(to))) => to.includes(move.actor)
    else => false
  }
}

// Of the moves that both sides are ready for, returns the one whose actor is declared first.
fn Stage.next_move(self, plan: Plan) -> Move? {
  claim if result is some(move) { @is_agreed(plan, move) }
  claim every other: Move {
    if @is_agreed(plan, other) { result is some(move) and move.actor <= other.actor }
  }

  for actor in 0..@steps_done.size {
    invariant every other: Move {
      if @is_agreed(plan, other) { other.actor >= actor }
    }

    action = @next_action(plan, actor) else continue
    move = requested_move(actor, action) else continue
    if @is_in_reach(move) and @has_consent(plan, move) { return move }
  }

  none
}

// When a place's wait is over, as things stand. It's none if the place isn't waiting, or if its cue
// hasn't come. The clock can't run back, so a wait for a time that has gone by is over at once.
pub spec fn Stage.waits_till(self, plan: Plan, place: Int) -> Int? {
  match try @ready_for(plan, place) {
    :wait(length) => (try @step_began.get(place)) + length
    :wait_until_time(time) => max(time, try @step_began.get(place))
    :wait_until_cue(cue) if @nest.around(cue.inner).has(cue.outer) == cue.is_inside => @now
    else => none
  }
}

fn Stage.wait_end_time(self, plan: Plan, place: Place) -> Minutes? {
  claim result == @waits_till(plan, place)

  match try @next_action(plan, place) {
    :wait(length) => @step_began[place] + length
    :wait_until_time(time) => max(time, @step_began[place])
    :wait_until_cue(cue) if @nest.enclosing(cue.inner).has(cue.outer) == cue.is_inside => @now
    else => none
  }
}

fn Stage.first_wait_end(self, plan: Plan) -> WaitEnd? {
  claim if result is some(end) { @waits_till(plan, end.place) == end.time }
  claim every place: Place {
    if @waits_till(plan, place) is some(time) { result is some(end) and end.time <= time }
  }

  var first: WaitEnd? = none
  for place in 0..@steps_done.size {
    time = @wait_end_time(plan, place) else continue
    if first is some(end) and end.time <= time { continue }
    first = WaitEnd { place, time }
  }

  first
}

// The clock hasn't passed the end of anyone's wait.
pub spec fn Stage.is_on_time(self, plan: Plan) -> Bool {
  every place in 0..@steps_done.size {
    if @waits_till(plan, place) is some(time) { time >= @now }
  }
}

// No place has got past a wait for a time that's still to come.
pub spec fn Stage.has_nobody_early(self, plan: Plan) -> Bool {
  every place, party in plan.parties {
    every at, step in party.script {
      if step.action is :wait_until_time(time) and time > @now {
        @steps_done.get(place) is some(done) and done <= at
      }
    }
  }
}

// The place is at that step now, and came to it at that time, which was too late.
pub spec fn Stage.shows_missed_time(self, plan: Plan, miss: MissedTime) -> Bool {
  @ready_for(plan, miss.place) == :wait_until_time(miss.due)
    and @steps_done.get(miss.place) == miss.step
    and @step_began.get(miss.place) == miss.came
    and miss.came > miss.due
}

// Returns none unless the place is at a wait for a set time, and came to it late.
pub fn Stage.missed_time(self, plan: Plan, place: Place) -> MissedTime? {
  claim every miss: MissedTime {
    (result == miss) == (miss.place == place and @shows_missed_time(plan, miss))
  }

  :wait_until_time(due) = try @next_action(plan, place) else return none
  came = @step_began[place]
  if came > due { MissedTime { place, step: @steps_done[place], due, came } } else { none }
}

// No place is at a wait for a time that has gone by.
pub spec fn Stage.has_nobody_late(self, plan: Plan) -> Bool {
  every place: Place {
    if @ready_for(plan, place) is some(:wait_until_time(time)) { time >= @now }
  }
}

// The rule of order. Waits that are over end before anything moves, so no cue is too brief to be
// noticed. Of the moves that are agreed, the one whose actor is declared first goes first. The
// clock runs on only when nothing can move, and only as far as the end of the next wait.
pub spec fn Stage.is_due(self, plan: Plan, event: Event) -> Bool {
  match event {
    :move(move) => @is_agreed(plan, move)
      and (every other: Move {
        if @is_agreed(plan, other) { move.actor <= other.actor }
      })
      and every place: Place {
        if @waits_till(plan, place) is some(time) { time > @now }
      }
    :wait_end(end) => @waits_till(plan, end.place) == end.time
      and (end.time <= @now or every move: Move { not @is_agreed(plan, move) })
      and every place: Place {
        if @waits_till(plan, place) is some(time) { time >= end.time }
      }
  }
}

// All that an event does. Each place that it involves goes on to its next step, and no other does.
// A move takes no time, and the end of a wait moves nothing.
pub spec fn Stage.leads_to(self, event: Event, after: Stage) -> Bool {
  holders = @nest.holders
  after.steps_done.size == holders.size
    and match event {
      :move(move) => after.now == @now
        and move.partner < holders.size
        and every place in 0..holders.size {
          after.nest.holders[place] == holder_after(holders, move, place)
        }
      :wait_end(end) => after.now == end.time and after.nest.holders == holders
    }
    and every place in 0..holders.size {
      if event.involves(place) {
        after.steps_done[place] == @steps_done[place] + 1 and after.step_began[place] == after.now
      } else {
        after.steps_done[place] == @steps_done[place]
          and after.step_began[place] == @step_began[place]
      }
    }
}

pub fn Stage.next_event(self, plan: Plan) -> Event? {
  claim if result is some(event) { @is_due(plan, event) }

  // There's an event whenever anything can go on.
  claim if result is none {
    (every move: Move { not @is_agreed(plan, move) })
      and every place: Place { @waits_till(plan, place) is none }
  }

  first = @first_wait_end(plan)
  if first is some(end) and end.time <= @now { return :wait_end(end) }
  if @next_move(plan) is some(move) { return :move(move) }
  :wait_end(try first)
}

pub fn Stage.end_wait(edit self, plan: Plan, end: WaitEnd) {
  proved require @is_due(plan, :wait_end(end)) and @is_on_time(plan)
  claim (old self).leads_to(:wait_end(end), self)
  claim @now >= old @now and @is_on_time(plan)
  claim identical(@nest, old @nest)
  claim @steps_left(plan) < (old self).steps_left(plan)

  @now = end.time
  @finish_step(end.place)
}

fn Stage.finish_step(edit self, place: Place) {
  @steps_done[place] += 1
  @step_began[place] = @now
}

// Where a place is after a move.
pub spec fn holder_after(holders: [Place?], move: Move, place: Int) -> Place? {
  require 0 <= place < holders.size and move.partner < holders.size

  match move.verb {
    :enters if place == move.actor => move.partner
    :leaves if place == move.actor => holders[move.partner]
    :opens if holders[place] == move.partner => holders[move.partner]
    else => holders[place]
  }
}

// This is the only way to move anything, and each caller has to prove that both sides agreed.
pub fn Stage.make(edit self, plan: Plan, move: Move) {
  proved require @is_agreed(plan, move)

  // This says where everything ends up, and that the move uses up the consent that allowed it.
  claim (old self).leads_to(:move(move), self)
  claim if (old self).is_on_time(plan) { @is_on_time(plan) }
  claim @steps_left(plan) < (old self).steps_left(plan) by {
    a_step_is_progress(old @steps_done, @steps_done, plan, move.actor, @steps_done.size)
  }

  match move.verb {
    :enters => @nest.enter(move.actor, move.partner)
    :leaves => @nest.leave(move.actor, move.partner)
    :opens => @nest.unpack(move.partner)
  }

  @finish_step(move.actor)
  @finish_step(move.partner)
}

proof fn a_step_is_progress(before: [Size], after: [Size], plan: Plan, place: Place, count: Size) {
  require count <= before.size and after.size == before.size
  require every other in 0..after.size { after[other] >= before[other] }
  require place < before.size and place < plan.parties.size
  require before[place] < after[place] and before[place] < plan.parties[place].script.size
  claim steps_left_of_first(count, after, plan) + (if place < count { 1 } else { 0 })
    <= steps_left_of_first(count, before, plan)

  if count > 0 { a_step_is_progress(before, after, plan, place, count - 1) }
}
