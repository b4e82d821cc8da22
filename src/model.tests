// A slow and plain rehearsal, which shares no code with the real one. It works on the plan's words,
// keeps each thing's whole address, and ticks the clock a minute at a time.
import random

data Thing {
  name: Text,
  address: List<Text>,  // From the outermost place down to the thing itself.
  is_artwork: Bool,
  traits: List<Text> = [],  // Its lines that aren't steps.
  script: List<Text> = [],
  waited: Int = 0,
}

pub type World { things: List<Thing> }

// How things stand at the start, or just after a move.
pub data Snapshot { time: Int, move: Text, artworks: List<List<Text>>, needs_met: List<Bool> }

pub data Outcome { snapshots: List<Snapshot>, end_time: Int, waiting: List<Text> }

fn Thing.floor(self) -> List<Text> { copy @address[..@address.size - 1] }

fn World.at(self, name: Str) -> Int {
  @things.find_where(thing => thing.name == name) else panic("plans use only their own names")
}

fn can_reach(actor: Thing, verb: Str, other: Thing) -> Bool {
  is_beside = actor.name != other.name and actor.floor() == other.floor()
  match verb {
    "enter" => is_beside
    "leave" => actor.floor() == other.address
    else => is_beside or other.floor() == actor.address
  }
}

fn World.move(edit self, actor: Str, verb: Str, other: Str) {
  for edit thing in @things {
    if verb == "enter" and thing.address.find(actor) is some(depth) {
      thing.address.insert(depth, other)
    }

    is_freed = if verb == "leave" { thing.address.has(actor) } else { thing.name != other }
    if verb != "enter" and is_freed { thing.address.retain(name => name != other) }
  }
}

fn consent_to(verb: Str) -> Text {
  match verb {
    "enter" => "admit"
    "leave" => "release"
    else => "yield to"
  }
}

fn World.has(self, thing: Thing, condition: Str) -> Bool {
  var is_present = false
  for name in thing.floor() {
    traits = @things[@at(name)].traits
    if traits.has("provides {condition}") { is_present = true }
    if traits.has("blocks {condition}") { is_present = false }
  }

  is_present
}

fn is_close(a: Thing, b: Thing, walls: Int) -> Bool {
  var common = 0
  while common < min(a.address.size, b.address.size) and a.address[common] == b.address[common] {
    common += 1
  }

  common > 0 and max(a.floor().size - common, 0) + max(b.floor().size - common, 0) <= walls
}

fn number(text: Str) -> Int {
  text.trim_suffix("m").to_int() else panic("plans use only minutes")
}

fn World.snapshot(self, time: Int, move: Str) -> Snapshot {
  var needs_met = List<Bool>()
  for thing in @things {
    for line in thing.traits {
      match line.words().list() {
        ["needs", condition] => needs_met.push(@has(thing, condition))
        ["avoids", condition] => needs_met.push(not @has(thing, condition))
        ["needs", name, _, walls, _] =>
          needs_met.push(is_close(thing, @things[@at(name)], number(walls)))
        else => {}
      }
    }
  }

  artworks = @things.filter(thing => thing.is_artwork).map(thing => thing.floor().reversed())
  Snapshot { time, move, artworks, needs_met }
}

fn Thing.step(self) -> Str { @script.first() else "" }

fn Thing.finish_step(edit self) {
  _ = @script.remove(0)
  @waited = 0
}

fn World.is_wait_over(self, thing: Thing) -> Bool {
  match thing.step().words().list() {
    ["wait", length] => thing.waited >= number(length)
    ["wait", _, inner, "in", outer] => @things[@at(inner)].address.has(outer)
    ["wait", _, inner, "not", "in", outer] => not @things[@at(inner)].address.has(outer)
    else => false
  }
}

fn World.make_a_move(edit self) -> Text? {
  for actor in copy @things {
    [verb, name] = actor.step().words().list() else continue
    if verb is not "enter" | "leave" | "open" { continue }
    other = copy @things[@at(name)]
    consent = consent_to(verb)
    agrees = other.step() == "{consent} {actor.name}" or other.step() == "{consent} anyone"
    if agrees and can_reach(actor, verb, other) {
      @move(actor.name, verb, name)
      @things[@at(actor.name)].finish_step()
      @things[@at(name)].finish_step()
      return "{actor.name} {verb}s {name}"
    }
  }

  none
}

pub fn World.run(take self) -> Outcome {
  var world = self, time = 0
  var snapshots: List<Snapshot> = [world.snapshot(0, "")]
  loop {
    if world.things.find_where(thing => world.is_wait_over(thing)) is some(at) {
      world.things[at].finish_step()
    } else if world.make_a_move() is some(move) {
      snapshots.push(world.snapshot(time, move))
    } else if world.things.any(thing => thing.step().words().list() is ["wait", _]) {
      time += 1
      for edit thing in world.things { thing.waited += 1 }
    } else {
      break
    }
  }

  waiting = world.things.filter(thing => not thing.script.is_empty()).map(thing => thing.name)
  Outcome { snapshots, end_time: time, waiting }
}

pub fn World.plan_text(self) -> Text {
  var lines: List<Text> = ["condition cool", "condition damp"]
  for thing in @things {
    kind = if thing.is_artwork { "artwork" } else { "crate" }
    holder = if thing.floor().last() is some(name) { " in {name}" } else { "" }
    lines += ["{kind} {thing.name}{holder}"] + thing.traits + thing.script
  }

  lines.join("\n")
}

// Random scripts would seldom agree, so these follow a journey that's possible. Waits, open
// consents, impossible moves and forgotten steps then make some runs turn out differently.
pub fn random_world(seed: Int) -> World {
  var rng = random.new(seed), world = World { things: [] }
  count = rng.between(2, 7)
  for at in 0..count {
    var address = List<Text>(), traits = List<Text>()
    if at > 0 and rng.chance(0.7) { address = world.things[rng.below(at)].address }
    for condition in ["cool", "damp"] {
      if rng.chance(0.5) {
        traits.push("{["provides", "blocks"][rng.below(2)]} {condition}")
      }

      if rng.chance(0.3) {
        traits.push("{["needs", "avoids"][rng.below(2)]} {condition}")
      }
    }

    companion = rng.below(count)
    if companion != at {
      traits.push("needs t{companion} within {rng.below(4)} walls")
    }

    address.push("t{at}")
    world.things.push(Thing { name: "t{at}", address, is_artwork: rng.chance(0.5), traits })
  }

  var journey = copy world
  for _ in 0..rng.below(120) {
    a = rng.below(count)
    b = rng.below(count)
    if a == b { continue }
    verb = ["enter", "enter", "leave", "open"][rng.below(4)]
    if can_reach(journey.things[a], verb, journey.things[b]) {
      journey.move("t{a}", verb, "t{b}")
    } else if rng.chance(0.99) {
      continue
    }

    world.things[a].script.push("{verb} t{b}")
    partner = if rng.chance(0.2) { "anyone" } else { "t{a}" }
    world.things[b].script.push("{consent_to(verb)} {partner}")
    if rng.chance(0.3) {
      world.things[rng.below(count)].script.push("wait {rng.below(4)}m")
    }

    if rng.chance(0.1) {
      relation = if journey.things[a].address.has("t{b}") { "in" } else { "not in" }
      world.things[rng.below(count)].script.push("wait until t{a} {relation} t{b}")
    }
  }

  if rng.chance(0.3) { _ = world.things[rng.below(count)].script.pop() }
  world
}
