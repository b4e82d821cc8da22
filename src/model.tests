// A slow and plain rehearsal, which shares no code with the real one. It works on names, keeps each
// thing's whole address, and ticks the clock a minute at a time.
import random

const conditions: List<Text> = ["cool", "damp"]

type Demand = needs(Text) | avoids(Text) | near(companion: Text, walls: Int)

data Need { demand: Demand, at_a_time: Int? = none, in_all: Int? = none }

// A line that isn't a step.
type Trait = provides(Text) | blocks(Text) | holds(condition: Text, full: Int) | need(Need)

pub data Thing {
  name: Text,
  address: List<Text>,  // From the outermost place down to the thing itself.
  is_artwork: Bool,
  traits: List<Trait> = [],
  script: List<Text> = [],  // The steps that it has left, in the plan's words.
  waited: Int = 0,
  reserves: Map<Text, Int> = Map(),  // What's left of each condition that it holds.
}

// A thing as it was on coming to a set time too late.
data Latecomer { thing: Thing, time: Int, late_by: Int }

pub type World { things: List<Thing> }

// How things stand at the start, just after a move, or when any reserve has just run out.
pub data Snapshot {
  time: Int,
  occasion: Text,
  move: Text,
  artworks: List<List<Text>>,
  needs_met: List<Bool>,
  run_outs: List<Text> = [],  // On a `hold`: for each need, the run-out that would affect it.
}

// `broken` and `restored` are the numbers of snapshots. `total` includes the need's earlier lapses.
data Lapse { broken: Int, restored: Int?, length: Int, total: Int, is_breach: Bool }

// A need to check, with the thing that has it and its position among that thing's traits.
data Check { thing: Thing, need: Need, index: Int }

pub data Outcome {
  snapshots: List<Snapshot>,
  lapses: List<List<Lapse>>,  // For each need.
  latecomers: List<Latecomer>,
  end_time: Int,
  ending: World,
}

pub fn Outcome.waiting(self) -> List<Thing> {
  @ending.things.filter(thing => not thing.script.is_empty())
}

fn Outcome.breach_count(self) -> Int {
  @lapses.sum(lapses => lapses.count(lapse => lapse.is_breach))
}

pub fn Outcome.went_well(self) -> Bool {
  @breach_count() == 0 and @waiting().is_empty() and @latecomers.is_empty()
}

fn Thing.floor(self) -> List<Text> { copy @address[..@address.size - 1] }

fn World.at(self, name: Str) -> Int {
  @things.find_where(thing => thing.name == name) else panic("plans use only their own names")
}

fn can_reach(actor: Thing, verb: Str, other: Thing) -> Bool {
  is_beside = actor.name != other.name and actor.floor() == other.floor()
  match verb {
    "enter" => is_beside
    "leave" => actor.floor() == other.address
    else => is_beside or other.floor() == actor.address
  }
}

fn World.move(edit self, actor: Str, verb: Str, other: Str) {
  for edit thing in @things {
    if verb == "enter" and thing.address.find(actor) is some(depth) {
      thing.address.insert(depth, other)
    }

    is_freed = if verb == "leave" { thing.address.has(actor) } else { thing.name != other }
    if verb != "enter" and is_freed { thing.address.retain(name => name != other) }
  }
}

fn consent_to(verb: Str) -> Text {
  match verb {
    "enter" => "admit"
    "leave" => "release"
    else => "yield to"
  }
}

// The place that a thing is getting a condition from. A reserve is drawn on only when none comes
// in.
fn World.source(self, thing: Thing, condition: Str) -> Text? {
  var source: Text? = none
  for name in thing.floor() {
    outer = @things[@at(name)]
    if outer.traits.has(:provides(condition)) { source = name }
    if outer.traits.has(:blocks(condition)) { source = none }
    if source is none and outer.reserves.get(condition) is some(left) and left > 0 { source = name }
  }

  source
}

fn World.has(self, thing: Thing, condition: Str) -> Bool { @source(thing, condition) is not none }

fn Thing.holds(self) -> List<(Text, Int)> {
  var holds = List<(Text, Int)>()
  for line in @traits {
    if line is :holds(condition, full) { holds.push((condition, full)) }
  }

  holds
}

// Things are declared after what they start in, so outer reserves are filled first.
fn World.fill_reserves(edit self) {
  for at in 0..@things.size {
    for (condition, full) in @things[at].holds() {
      left = if @has(@things[at], condition) { full } else { 0 }
      @things[at].reserves[condition] = left
    }
  }
}

// Lets a minute pass for the reserves. Returns whether any of them changed.
fn World.tick(edit self, time: Int, edit snapshots: List<Snapshot>) -> Bool {
  var changes = List<(Int, Text, Int)>()
  for at, thing in @things {
    for (condition, full) in thing.holds() {
      left = thing.reserves[condition]
      is_fed = @has(thing, condition)
      if is_fed and left < full { changes.push((at, condition, left + 1)) }
      if not is_fed and left > 0 { changes.push((at, condition, left - 1)) }
    }
  }

  has_run_out = changes.any(((_, _, left)) => left == 0)
  run_outs: List<Text> = if has_run_out { @run_outs() } else { [] }
  for (at, condition, left) in changes { @things[at].reserves[condition] = left }
  if has_run_out {
    snapshots.push(Snapshot { ..@snapshot(time, "hold", ""), run_outs })
  }

  not changes.is_empty()
}

// For each need, what to say if the place that serves it now is the one to run out.
fn World.run_outs(self) -> List<Text> {
  @checks().map(check => {
    :needs(condition) | :avoids(condition) = check.need.demand else return ""
    source = @source(check.thing, condition) else "nothing"
    "{source} runs out of {condition}"
  })
}

fn World.is_met(self, check: Check) -> Bool {
  match check.need.demand {
    :needs(condition) => @has(check.thing, condition)
    :avoids(condition) => not @has(check.thing, condition)
    :near(companion, walls) => is_close(check.thing, @things[@at(companion)], walls)
  }
}

fn is_close(a: Thing, b: Thing, walls: Int) -> Bool {
  var common = 0
  while common < min(a.address.size, b.address.size) and a.address[common] == b.address[common] {
    common += 1
  }

  common > 0 and max(a.floor().size - common, 0) + max(b.floor().size - common, 0) <= walls
}

fn number(text: Str) -> Int {
  text.trim_suffix("m").to_int() else panic("plans use only minutes")
}

fn read_clock(text: Str) -> Int {
  60 * number(text[..text.size - 3]) + number(text[text.size - 2..])
}

fn World.snapshot(self, time: Int, occasion: Str, move: Str) -> Snapshot {
  artworks = @things.filter(thing => thing.is_artwork).map(thing => thing.floor().reversed())
  Snapshot { time, occasion, move, artworks, needs_met: @checks().map(check => @is_met(check)) }
}

fn Thing.step(self) -> Str { @script.first() else "" }

fn Thing.finish_step(edit self) {
  _ = @script.remove(0)
  @waited = 0
}

fn Thing.is_watching_clock(self) -> Bool {
  @step().words().list() is ["wait", _] | ["wait", "until", _]
}

fn World.is_wait_over(self, thing: Thing, time: Int) -> Bool {
  match thing.step().words().list() {
    ["wait", length] => thing.waited >= number(length)
    ["wait", "until", due] => time >= read_clock(due)
    ["wait", _, inner, "in", outer] => @things[@at(inner)].address.has(outer)
    ["wait", _, inner, "not", "in", outer] => not @things[@at(inner)].address.has(outer)
    else => false
  }
}

fn World.make_a_move(edit self) -> Text? {
  for actor in copy @things {
    [verb, name] = actor.step().words().list() else continue
    if verb is not "enter" | "leave" | "open" { continue }
    other = copy @things[@at(name)]
    consent = consent_to(verb)
    agrees = other.step() == "{consent} {actor.name}" or other.step() == "{consent} anyone"
    if agrees and can_reach(actor, verb, other) {
      @move(actor.name, verb, name)
      @things[@at(actor.name)].finish_step()
      @things[@at(name)].finish_step()
      return "{actor.name} {verb}s {name}"
    }
  }

  none
}

pub fn rehearse_slowly(start: World) -> Outcome {
  var world = copy start
  world.fill_reserves()
  var time = 0, move_count = 0, latecomers = List<Latecomer>()
  var snapshots: List<Snapshot> = [world.snapshot(0, "start", "")]
  loop {
    if world.things.find_where(thing => world.is_wait_over(thing, time)) is some(at) {
      thing = world.things[at]
      if thing.step().words().list() is ["wait", "until", due] and time > read_clock(due) {
        latecomers.push(Latecomer { thing, time, late_by: time - read_clock(due) })
      }

      world.things[at].finish_step()
    } else if world.make_a_move() is some(move) {
      move_count += 1
      snapshots.push(world.snapshot(time, "move {move_count}", move))
    } else if world.things.any(thing => thing.is_watching_clock()) {
      time += 1
      for edit thing in world.things { thing.waited += 1 }
      _ = world.tick(time, edit snapshots)
    } else {
      break
    }
  }

  var later = time + 1
  while world.tick(later, edit snapshots) { later += 1 }

  var lapses = List<List<Lapse>>()
  for number, check in start.checks() { lapses.push(find_lapses(snapshots, number, check.need)) }
  Outcome { snapshots, lapses, latecomers, end_time: time, ending: world }
}

// `number` is the need's position in each snapshot.
fn find_lapses(snapshots: [Snapshot], number: Int, need: Need) -> List<Lapse> {
  is_met = snapshots.map(snapshot => snapshot.needs_met[number])
  var lapses = List<Lapse>(), total = 0
  for broken in 0..snapshots.size {
    if is_met[broken] or (broken > 0 and not is_met[broken - 1]) { continue }
    restored = is_met[broken..].find(true).map(gap => broken + gap)
    length = if restored is some(end) { snapshots[end].time - snapshots[broken].time } else { 0 }
    total += length
    is_breach = restored is none
      or not need.has_allowance()
      or (need.at_a_time is some(limit) and length > limit)
      or (need.in_all is some(limit) and total > limit)
    lapses.push(Lapse { broken, restored, length, total, is_breach })
  }

  lapses
}

fn Need.has_allowance(self) -> Bool { @at_a_time is not none or @in_all is not none }

fn Need.text(self) -> Text {
  demand = match @demand {
    :needs(condition) => "needs {condition}"
    :avoids(condition) => "avoids {condition}"
    :near(companion, walls) => "needs {companion} within {walls} walls"
  }

  var limits = List<Text>()
  if @at_a_time is some(limit) { limits.push("{limit}m at a time") }
  if @in_all is some(limit) { limits.push("{limit}m in all") }
  if limits.is_empty() { demand } else { "{demand} except {limits.join(" and ")}" }
}

fn Trait.text(self) -> Text {
  match self {
    :provides(condition) => "provides {condition}"
    :blocks(condition) => "blocks {condition}"
    :holds(condition, full) => "holds {condition} for {full}m"
    :need(need) => need.text()
  }
}

pub fn World.plan_text(self) -> Text {
  var lines = conditions.map(condition => "condition {condition}")
  for at, thing in @things {
    kind = if thing.is_artwork { "artwork" } else { ["crate", "site", "vehicle", "person"][at % 4] }
    holder = if thing.floor().last() is some(name) { " in {name}" } else { "" }
    lines += ["{kind} {thing.name}{holder}"] + thing.traits.map(line => line.text()) + thing.script
  }

  lines.join("\n")
}

// The numbers that lines have in `plan_text`. Ask the world as it began, whose scripts are whole.
fn World.trait_line(self, thing: Thing, index: Int) -> Int {
  @lines_before(@at(thing.name)) + 2 + index
}

// The line of the step that a thing has come to.
fn World.step_line(self, thing: Thing) -> Int {
  @lines_before(@at(thing.name) + 1) - thing.script.size + 1
}

fn World.lines_before(self, at: Int) -> Int {
  conditions.size + @things[..at].sum(thing => 1 + thing.traits.size + thing.script.size)
}

// All that the command should print.
pub fn model_report(world: World) -> Text {
  outcome = rehearse_slowly(world)
  snapshots = outcome.snapshots
  var lines = section("Moves", timetable(snapshots, moves(snapshots)))
  for artwork, thing in world.things.filter(thing => thing.is_artwork) {
    lines += section("Custody of {thing.name}", timetable(snapshots, custody(snapshots, artwork)))
  }

  var broken = List<Text>(), allowed = List<Text>()
  for number, check in world.checks() {
    lapses = outcome.lapses[number]
    if lapses.is_empty() { continue }
    line = world.trait_line(check.thing, check.index)
    news = lapses.flat_map(lapse => lapse_news(snapshots, number, check.need, lapse))
    title = "{check.thing.name} {check.need.text()} (line {line})"
    entry = [title] + indent(timetable(snapshots, news))
    if lapses.any(lapse => lapse.is_breach) { broken += entry } else { allowed += entry }
  }

  lines += section("Broken conditions", broken) + section("Allowed lapses", allowed)
  lines += section("Missed times", missed_times(world, outcome))
  lines += section("Left waiting", left_waiting(world, outcome))
  (lines + [summary(outcome)]).join("\n")
}

fn summary(outcome: Outcome) -> Text {
  made = match moves(outcome.snapshots).size {
    1 => "1 move"
    count => "{count} moves"
  }

  harm = match outcome.breach_count() {
    0 => "no breaches"
    1 => "1 breach"
    count => "{count} breaches"
  }

  lateness = match outcome.latecomers.size {
    0 => ""
    1 => ", 1 missed time"
    count => ", {count} missed times"
  }

  left = if outcome.waiting().is_empty() { "nobody" } else { "{outcome.waiting().size}" }
  "{made}, ending at {clock(outcome.end_time)}: {harm}{lateness}, {left} left waiting.\n"
}

fn moves(snapshots: [Snapshot]) -> List<(Int, Text)> {
  List
    .filled_by(snapshots.size, at => (at, copy snapshots[at].move))
    .filter(((_, move)) => not move.is_empty())
}

fn section(title: Text, body: [Text]) -> List<Text> {
  if body.is_empty() { [] } else { [title] + indent(body) + [""] }
}

fn indent(lines: [Text]) -> List<Text> { lines.map(line => "  {line}") }

fn clock(time: Int) -> Text { "{time / 60}:{time % 60 / 10}{time % 10}" }

// Each entry is a snapshot's number, and what there is to say about it.
fn timetable(snapshots: [Snapshot], entries: [(Int, Text)]) -> List<Text> {
  (last, _) = entries.last() else return []
  width = entries.map(((at, _)) => snapshots[at].occasion.size).max() else 0
  entries.map(((at, text)) => {
    time = clock(snapshots[at].time).pad_start(clock(snapshots[last].time).size)
    "{time}  {snapshots[at].occasion.pad_end(width)}  {text}"
  })
}

fn inside(places: [Text]) -> Text {
  if places.is_empty() { "outside" } else { "in " + places.join(" in ") }
}

fn custody(snapshots: [Snapshot], artwork: Int) -> List<(Int, Text)> {
  var entries = List<(Int, Text)>()
  for at, snapshot in snapshots {
    places = snapshot.artworks[artwork]
    if at == 0 or places != snapshots[at - 1].artworks[artwork] {
      entries.push((at, inside(places)))
    }
  }

  entries
}

// Every need, in the order of the plan.
fn World.checks(self) -> List<Check> {
  var checks = List<Check>()
  for thing in @things {
    for index, line in thing.traits {
      if line is :need(need) { checks.push(Check { thing, need, index }) }
    }
  }

  checks
}

fn cause(snapshot: Snapshot, number: Int) -> Text {
  if snapshot.occasion == "hold" { snapshot.run_outs[number] } else { snapshot.move }
}

// The one or two entries that a lapse gets in the timetable of the need with this number.
fn lapse_news(snapshots: [Snapshot], number: Int, need: Need, lapse: Lapse) -> List<(Int, Text)> {
  start = lapse.broken
  broken = if start == 0 { "broken" } else { "broken when {cause(snapshots[start], number)}" }
  end = lapse.restored else return [(start, "{broken}, and never restored")]
  var restored = "restored when {cause(snapshots[end], number)}, {delay(lapse.length)} later"
  if need.has_allowance() {
    verdict = if lapse.is_breach { "too long" } else { "allowed" }
    restored += " ({delay(lapse.total)} in all, {verdict})"
  }

  [(start, broken), (end, restored)]
}

fn delay(length: Int) -> Text {
  parts: List<Text> = ["{length / 1440}d", "{length / 60 % 24}h", "{length % 60}m"]
  if length == 0 { "a moment" } else { parts.filter(part => not part.starts_with("0")).join(" ") }
}

// From here on, `world` is the world as it began.
fn missed_times(world: World, outcome: Outcome) -> List<Text> {
  outcome.latecomers.sorted_by(late => world.step_line(late.thing)).map(late => {
    step = quote_step(world, late.thing)
    "{late.thing.name} comes to {step} at {clock(late.time)}, {delay(late.late_by)} late"
  })
}

fn left_waiting(world: World, outcome: Outcome) -> List<Text> {
  var lines = List<Text>()
  for thing in outcome.waiting() {
    lines.push("{thing.name} is stuck at {quote_step(world, thing)}")
    lines.push("  {reason(world, outcome.ending, thing)}")
  }

  lines
}

fn quote_step(world: World, thing: Thing) -> Text {
  "`{thing.step()}` (line {world.step_line(thing)})"
}

fn reason(world: World, ending: World, thing: Thing) -> Text {
  words = thing.step().words().list()
  name = if words[0] == "wait" { words[2] } else { words[words.size - 1] }
  if name == "anyone" { return "nobody within reach is asking" }
  other = ending.things[ending.at(name)]
  if words[0] == "wait" { return position(other) }
  if words[0] is "enter" | "leave" | "open" and not can_reach(thing, words[0], other) {
    return "out of reach: {position(thing)}, and {position(other)}"
  }

  if other.script.is_empty() { return "{name} has nothing more to do" }
  "{name} is at {quote_step(world, other)}"
}

fn position(thing: Thing) -> Text { "{thing.name} is {inside(thing.floor().reversed())}" }

// Random scripts would seldom agree, so these follow a journey that's possible. Waits, open
// consents, impossible moves and forgotten steps then make some runs turn out differently.
pub fn random_world(seed: Int) -> World {
  var rng = random.new(seed), world = World { things: [] }
  count = rng.between(2, 7)
  for at in 0..count {
    var address = List<Text>(), traits = List<Trait>()
    if at > 0 and rng.chance(0.7) { address = world.things[rng.below(at)].address }
    for condition in conditions {
      if rng.chance(0.5) {
        traits.push(if rng.below(2) == 0 { :provides(condition) } else { :blocks(condition) })
      }

      if rng.chance(0.3) { traits.push(random_need(edit rng, condition)) }
    }

    companion = rng.below(count)
    if companion != at {
      traits.push(:need(Need { demand: :near("t{companion}", rng.below(4)) }))
    }

    address.push("t{at}")
    world.things.push(Thing { name: "t{at}", address, is_artwork: rng.chance(0.5), traits })
  }

  var journey = copy world
  for _ in 0..rng.below(120) {
    a = rng.below(count)
    b = rng.below(count)
    if a == b { continue }
    verb = ["enter", "enter", "leave", "open"][rng.below(4)]
    if can_reach(journey.things[a], verb, journey.things[b]) {
      journey.move("t{a}", verb, "t{b}")
    } else if rng.chance(0.99) {
      continue
    }

    world.things[a].script.push("{verb} t{b}")
    partner = if rng.chance(0.2) { "anyone" } else { "t{a}" }
    world.things[b].script.push("{consent_to(verb)} {partner}")
    if rng.chance(0.3) {
      length = random_length(edit rng)
      world.things[rng.below(count)].script.push("wait {length}m")
    }

    if rng.chance(0.1) {
      relation = if journey.things[a].address.has("t{b}") { "in" } else { "not in" }
      world.things[rng.below(count)].script.push("wait until t{a} {relation} t{b}")
    }
  }

  if rng.chance(0.3) { _ = world.things[rng.below(count)].script.pop() }
  if rng.chance(0.6) { world.add_holds(edit rng) }
  if rng.chance(0.6) { world.add_allowances(edit rng) }
  if rng.chance(0.5) { world.add_set_times(edit rng) }
  world
}

// Nearly every random plan has a breach. Without needs, its verdict turns on its scripts alone.
pub fn World.without_needs(self) -> World {
  var world = copy self
  for edit thing in world.things { thing.traits.retain(line => line is not :need(_)) }
  world
}

fn random_need(edit rng: random.Rng, condition: Str) -> Trait {
  :need(Need { demand: if rng.below(2) == 0 { :needs(condition) } else { :avoids(condition) } })
}

// Short lengths make ties, and long ones take the report's times into hours and days.
fn random_length(edit rng: random.Rng) -> Int {
  rng.below(if rng.chance(0.1) { 1600 } else { 4 })
}

// The times are in no order, so places come to them early, on the minute and late.
fn World.add_set_times(edit self, edit rng: random.Rng) {
  for edit thing in @things {
    for _ in 0..rng.below(3) {
      time = random_length(edit rng) + random_length(edit rng)
      thing.script.insert(rng.below(thing.script.size + 1), "wait until {clock(time)}")
    }
  }
}

// A need gets either limit, both or neither.
fn World.add_allowances(edit self, edit rng: random.Rng) {
  for edit thing in @things {
    for edit line in thing.traits {
      :need(need) = edit line else continue
      at_a_time = random_length(edit rng)
      in_all = random_length(edit rng)
      form = rng.below(4)
      if form is 0 | 2 { need.at_a_time = at_a_time }
      if form is 1 | 2 { need.in_all = in_all }
    }
  }
}

// Each hold comes with a need for what it holds, as otherwise few reserves would be drawn on.
fn World.add_holds(edit self, edit rng: random.Rng) {
  for at in 0..@things.size {
    for condition in conditions {
      traits = @things[at].traits
      if traits.has(:provides(condition)) or traits.has(:blocks(condition)) { continue }
      if rng.chance(0.2) { continue }
      @things[at].traits.push(:holds(condition, 1 + random_length(edit rng)))
      need = random_need(edit rng, condition)
      @things[rng.below(@things.size)].traits.push(need)
    }
  }
}
