// Draws plans for the model and the real command to rehearse.
import random
import ./world { Need, Thing, Trait, World, can_reach, clock, conditions, consent_to }

// Random scripts would seldom agree, so these follow a journey that's possible. Waits, open
// consents, impossible moves and forgotten steps then make some runs turn out differently.
pub fn random_world(seed: Int) -> World {
  var rng = random.new(seed), world = World { things: [] }
  count = rng.between(2, 7)
  for at in 0..count {
    var address = List<Text>(), traits = List<Trait>()
    if at > 0 and rng.chance(0.7) { address = world.things[rng.below(at)].address }
    for condition in conditions {
      if rng.chance(0.5) {
        traits.push(if rng.below(2) == 0 { :provides(condition) } else { :blocks(condition) })
      }

      if rng.chance(0.3) { traits.push(random_need(edit rng, condition)) }
    }

    companion = rng.below(count)
    if companion != at {
      traits.push(:need(Need { demand: :near("t{companion}", rng.below(4)) }))
    }

    address.push("t{at}")
    world.things.push(Thing { name: "t{at}", address, is_artwork: rng.chance(0.5), traits })
  }

  var journey = copy world
  for _ in 0..rng.below(120) {
    a = rng.below(count)
    b = rng.below(count)
    if a == b { continue }
    verb = ["enter", "enter", "leave", "open"][rng.below(4)]
    if can_reach(journey.things[a], verb, journey.things[b]) {
      journey.move("t{a}", verb, "t{b}")
    } else if rng.chance(0.99) {
      continue
    }

    world.things[a].script.push("{verb} t{b}")
    partner = if rng.chance(0.2) { "anyone" } else { "t{a}" }
    world.things[b].script.push("{consent_to(verb)} {partner}")
    if rng.chance(0.3) {
      length = random_length(edit rng)
      world.things[rng.below(count)].script.push("wait {length}m")
    }

    if rng.chance(0.1) {
      relation = if journey.things[a].address.has("t{b}") { "in" } else { "not in" }
      world.things[rng.below(count)].script.push("wait until t{a} {relation} t{b}")
    }
  }

  if rng.chance(0.3) { _ = world.things[rng.below(count)].script.pop() }
  if rng.chance(0.6) { add_holds(edit world, edit rng) }
  if rng.chance(0.6) { add_allowances(edit world, edit rng) }
  if rng.chance(0.5) { add_set_times(edit world, edit rng) }
  world
}

fn random_need(edit rng: random.Rng, condition: Str) -> Trait {
  :need(Need { demand: if rng.below(2) == 0 { :needs(condition) } else { :avoids(condition) } })
}

// Short lengths make ties, and long ones take the report's times into hours and days.
fn random_length(edit rng: random.Rng) -> Int {
  rng.below(if rng.chance(0.1) { 1600 } else { 4 })
}

// Each hold comes with a need for what it holds, as otherwise few reserves would be drawn on.
fn add_holds(edit world: World, edit rng: random.Rng) {
  for at in 0..world.things.size {
    for condition in conditions {
      traits = world.things[at].traits
      if traits.has(:provides(condition)) or traits.has(:blocks(condition)) { continue }
      if rng.chance(0.2) { continue }
      world.things[at].traits.push(:holds(condition, 1 + random_length(edit rng)))
      need = random_need(edit rng, condition)
      world.things[rng.below(world.things.size)].traits.push(need)
    }
  }
}

// A need gets either limit, both or neither.
fn add_allowances(edit world: World, edit rng: random.Rng) {
  for edit thing in world.things {
    for edit line in thing.traits {
      :need(need) = edit line else continue
      at_a_time = random_length(edit rng)
      in_all = random_length(edit rng)
      form = rng.below(4)
      if form is 0 | 2 { need.at_a_time = at_a_time }
      if form is 1 | 2 { need.in_all = in_all }
    }
  }
}

// The times are in no order, so places come to them early, on the minute and late.
fn add_set_times(edit world: World, edit rng: random.Rng) {
  for edit thing in world.things {
    for _ in 0..rng.below(3) {
      time = random_length(edit rng) + random_length(edit rng)
      thing.script.insert(rng.below(thing.script.size + 1), "wait until {clock(time)}")
    }
  }
}
