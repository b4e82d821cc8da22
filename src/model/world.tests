// The model is a slow and plain version of the command, for tests to compare it with. It must share
// no code with the real one. This file has its picture of a plan: things that go by name, and each
// keep their whole address.

pub const conditions: List<Text> = ["cool", "damp"]

pub type Demand = needs(Text) | avoids(Text) | near(companion: Text, walls: Int)

pub data Need { demand: Demand, at_a_time: Int? = none, in_all: Int? = none }

pub fn Need.has_allowance(self) -> Bool { @at_a_time is not none or @in_all is not none }

// A line that isn't a step.
pub type Trait = provides(Text) | blocks(Text) | holds(condition: Text, full: Int) | need(Need)

pub data Thing {
  name: Text,
  address: List<Text>,  // From the outermost place down to the thing itself.
  is_artwork: Bool,
  traits: List<Trait> = [],
  script: List<Text> = [],  // The steps that it has left, in the plan's words.
  waited: Int = 0,
  reserves: Map<Text, Int> = Map(),  // What's left of each condition that it holds.
}

pub fn Thing.floor(self) -> List<Text> { copy @address[..@address.size - 1] }

pub fn Thing.step(self) -> Str { @script.first() else "" }

pub data World { things: List<Thing> }

pub fn World.at(self, name: Str) -> Int {
  @things.find_where(thing => thing.name == name) else panic("plans use only their own names")
}

// A need to check, with the thing that has it and its position among that thing's traits.
pub data Check { thing: Thing, need: Need, index: Int }

// Every need, in the order of the plan.
pub fn World.checks(self) -> List<Check> {
  var checks = List<Check>()
  for thing in @things {
    for index, line in thing.traits {
      if line is :need(need) { checks.push(Check { thing, need, index }) }
    }
  }

  checks
}

// Nearly every random plan has a breach. Without needs, its verdict turns on its scripts alone.
pub fn World.without_needs(self) -> World {
  var world = copy self
  for edit thing in world.things { thing.traits.retain(line => line is not :need(_)) }
  world
}

pub fn can_reach(actor: Thing, verb: Str, other: Thing) -> Bool {
  is_beside = actor.name != other.name and actor.floor() == other.floor()
  match verb {
    "enter" => is_beside
    "leave" => actor.floor() == other.address
    else => is_beside or other.floor() == actor.address
  }
}

pub fn World.move(edit self, actor: Str, verb: Str, other: Str) {
  for edit thing in @things {
    if verb == "enter" and thing.address.find(actor) is some(depth) {
      thing.address.insert(depth, other)
    }

    is_freed = if verb == "leave" { thing.address.has(actor) } else { thing.name != other }
    if verb != "enter" and is_freed { thing.address.retain(name => name != other) }
  }
}

pub fn consent_to(verb: Str) -> Text {
  match verb {
    "enter" => "admit"
    "leave" => "release"
    else => "yield to"
  }
}

pub fn World.plan_text(self) -> Text {
  var lines = conditions.map(condition => "condition {condition}")
  for at, thing in @things {
    kind = if thing.is_artwork { "artwork" } else { ["crate", "site", "vehicle", "person"][at % 4] }
    holder = if thing.floor().last() is some(name) { " in {name}" } else { "" }
    lines += ["{kind} {thing.name}{holder}"] + thing.traits.map(line => line.text()) + thing.script
  }

  lines.join("\n")
}

fn Trait.text(self) -> Text {
  match self {
    :provides(condition) => "provides {condition}"
    :blocks(condition) => "blocks {condition}"
    :holds(condition, full) => "holds {condition} for {full}m"
    :need(need) => need.text()
  }
}

pub fn Need.text(self) -> Text {
  demand = match @demand {
    :needs(condition) => "needs {condition}"
    :avoids(condition) => "avoids {condition}"
    :near(companion, walls) => "needs {companion} within {walls} walls"
  }

  var limits = List<Text>()
  if @at_a_time is some(limit) { limits.push("{limit}m at a time") }
  if @in_all is some(limit) { limits.push("{limit}m in all") }
  if limits.is_empty() { demand } else { "{demand} except {limits.join(" and ")}" }
}

pub fn clock(time: Int) -> Text { "{time / 60}:{time % 60 / 10}{time % 10}" }

// The numbers that lines have in `plan_text`. Ask the world as it began, whose scripts are whole.
pub fn World.trait_line(self, thing: Thing, index: Int) -> Int {
  @lines_before(@at(thing.name)) + 2 + index
}

// The line of the step that a thing has come to.
pub fn World.step_line(self, thing: Thing) -> Int {
  @lines_before(@at(thing.name) + 1) - thing.script.size + 1
}

fn World.lines_before(self, at: Int) -> Int {
  conditions.size + @things[..at].sum(thing => 1 + thing.traits.size + thing.script.size)
}
