// A slow and plain rehearsal, which shares no code with the real one. It works on the plan's words,
// keeps each thing's whole address, and ticks the clock a minute at a time.
import random

data Thing {
  name: Text,
  address: List<Text>,  // From the outermost place down to the thing itself.
  is_artwork: Bool,
  traits: List<Text> = [],  // Its lines that aren't steps.
  script: List<Text> = [],
  waited: Int = 0,
  reserves: Map<Text, Int> = Map(),  // What's left of each condition that it holds.
}

// A thing as it was on coming to a set time too late.
data Latecomer { thing: Thing, time: Int, late_by: Int }

pub type World { things: List<Thing>, latecomers: List<Latecomer> = [] }

// How things stand at the start, just after a move, or when any reserve has just run out.
pub data Snapshot {
  time: Int,
  occasion: Text,
  move: Text,
  artworks: List<List<Text>>,
  needs_met: List<Bool>,
  sources: List<Text> = [],  // On a `hold`: for each need, what was serving it a minute before.
}

pub data Outcome { snapshots: List<Snapshot>, end_time: Int, waiting: List<Text> }

fn Thing.floor(self) -> List<Text> { copy @address[..@address.size - 1] }

fn World.at(self, name: Str) -> Int {
  @things.find_where(thing => thing.name == name) else panic("plans use only their own names")
}

fn can_reach(actor: Thing, verb: Str, other: Thing) -> Bool {
  is_beside = actor.name != other.name and actor.floor() == other.floor()
  match verb {
    "enter" => is_beside
    "leave" => actor.floor() == other.address
    else => is_beside or other.floor() == actor.address
  }
}

fn World.move(edit self, actor: Str, verb: Str, other: Str) {
  for edit thing in @things {
    if verb == "enter" and thing.address.find(actor) is some(depth) {
      thing.address.insert(depth, other)
    }

    is_freed = if verb == "leave" { thing.address.has(actor) } else { thing.name != other }
    if verb != "enter" and is_freed { thing.address.retain(name => name != other) }
  }
}

fn consent_to(verb: Str) -> Text {
  match verb {
    "enter" => "admit"
    "leave" => "release"
    else => "yield to"
  }
}

// The place that a thing is getting a condition from. A reserve is drawn on only when none comes
// in.
fn World.source(self, thing: Thing, condition: Str) -> Text? {
  var source: Text? = none
  for name in thing.floor() {
    outer = @things[@at(name)]
    if outer.traits.has("provides {condition}") { source = name }
    if outer.traits.has("blocks {condition}") { source = none }
    if source is none and outer.reserves.get(condition) is some(left) and left > 0 { source = name }
  }

  source
}

fn World.has(self, thing: Thing, condition: Str) -> Bool { @source(thing, condition) is not none }

fn Thing.holds(self) -> List<(Text, Int)> {
  @traits.filter(line => line.starts_with("holds")).map(line => {
    words = line.words().list()
    ("{words[1]}", number(words[3]))
  })
}

// Things are declared after what they start in, so outer reserves are filled first.
fn World.fill_reserves(edit self) {
  for at in 0..@things.size {
    for (condition, full) in @things[at].holds() {
      left = if @has(@things[at], condition) { full } else { 0 }
      @things[at].reserves[condition] = left
    }
  }
}

// Lets a minute pass for the reserves. Returns whether any of them changed.
fn World.tick(edit self, time: Int, edit snapshots: List<Snapshot>) -> Bool {
  var changes = List<(Int, Text, Int)>()
  for at, thing in @things {
    for (condition, full) in thing.holds() {
      left = thing.reserves[condition]
      is_fed = @has(thing, condition)
      if is_fed and left < full { changes.push((at, condition, left + 1)) }
      if not is_fed and left > 0 { changes.push((at, condition, left - 1)) }
    }
  }

  has_run_out = changes.any(((_, _, left)) => left == 0)
  sources: List<Text> = if has_run_out { @sources() } else { [] }
  for (at, condition, left) in changes { @things[at].reserves[condition] = left }
  if has_run_out {
    snapshots.push(Snapshot { ..@snapshot(time, "hold", ""), sources })
  }

  not changes.is_empty()
}

fn World.sources(self) -> List<Text> {
  @things.flat_map(thing => thing.traits
    .filter(line => is_need(line))
    .map(line => { @source(thing, line.words().list()[1]) else "nothing" }))
}

fn is_need(line: Str) -> Bool { line.starts_with("needs") or line.starts_with("avoids") }

fn is_close(a: Thing, b: Thing, walls: Int) -> Bool {
  var common = 0
  while common < min(a.address.size, b.address.size) and a.address[common] == b.address[common] {
    common += 1
  }

  common > 0 and max(a.floor().size - common, 0) + max(b.floor().size - common, 0) <= walls
}

fn number(text: Str) -> Int {
  text.trim_suffix("m").to_int() else panic("plans use only minutes")
}

fn read_clock(text: Str) -> Int {
  60 * number(text[..text.size - 3]) + number(text[text.size - 2..])
}

fn World.snapshot(self, time: Int, occasion: Str, move: Str) -> Snapshot {
  var needs_met = List<Bool>()
  for thing in @things {
    for line in thing.traits {
      match line.cut_text(" except ").0.words().list() {
        ["needs", condition] => needs_met.push(@has(thing, condition))
        ["avoids", condition] => needs_met.push(not @has(thing, condition))
        ["needs", name, _, walls, _] =>
          needs_met.push(is_close(thing, @things[@at(name)], number(walls)))
        else => {}
      }
    }
  }

  artworks = @things.filter(thing => thing.is_artwork).map(thing => thing.floor().reversed())
  Snapshot { time, occasion, move, artworks, needs_met }
}

fn Thing.step(self) -> Str { @script.first() else "" }

fn Thing.finish_step(edit self) {
  _ = @script.remove(0)
  @waited = 0
}

fn Thing.is_watching_clock(self) -> Bool {
  @step().words().list() is ["wait", _] | ["wait", "until", _]
}

fn World.is_wait_over(self, thing: Thing, time: Int) -> Bool {
  match thing.step().words().list() {
    ["wait", length] => thing.waited >= number(length)
    ["wait", "until", due] => time >= read_clock(due)
    ["wait", _, inner, "in", outer] => @things[@at(inner)].address.has(outer)
    ["wait", _, inner, "not", "in", outer] => not @things[@at(inner)].address.has(outer)
    else => false
  }
}

fn World.make_a_move(edit self) -> Text? {
  for actor in copy @things {
    [verb, name] = actor.step().words().list() else continue
    if verb is not "enter" | "leave" | "open" { continue }
    other = copy @things[@at(name)]
    consent = consent_to(verb)
    agrees = other.step() == "{consent} {actor.name}" or other.step() == "{consent} anyone"
    if agrees and can_reach(actor, verb, other) {
      @move(actor.name, verb, name)
      @things[@at(actor.name)].finish_step()
      @things[@at(name)].finish_step()
      return "{actor.name} {verb}s {name}"
    }
  }

  none
}

pub fn World.run(take self) -> Outcome {
  var world = self
  play(edit world)
}

fn play(edit world: World) -> Outcome {
  world.fill_reserves()
  var time = 0, move_count = 0
  var snapshots: List<Snapshot> = [world.snapshot(0, "start", "")]
  loop {
    if world.things.find_where(thing => world.is_wait_over(thing, time)) is some(at) {
      thing = world.things[at]
      if thing.step().words().list() is ["wait", "until", due] and time > read_clock(due) {
        world.latecomers.push(Latecomer { thing, time, late_by: time - read_clock(due) })
      }

      world.things[at].finish_step()
    } else if world.make_a_move() is some(move) {
      move_count += 1
      snapshots.push(world.snapshot(time, "move {move_count}", move))
    } else if world.things.any(thing => thing.is_watching_clock()) {
      time += 1
      for edit thing in world.things { thing.waited += 1 }
      _ = world.tick(time, edit snapshots)
    } else {
      break
    }
  }

  var later = time + 1
  while world.tick(later, edit snapshots) { later += 1 }

  waiting = world.things.filter(thing => not thing.script.is_empty()).map(thing => thing.name)
  Outcome { snapshots, end_time: time, waiting }
}

pub fn World.plan_text(self) -> Text {
  var lines: List<Text> = ["condition cool", "condition damp"]
  for at, thing in @things {
    kind = if thing.is_artwork { "artwork" } else { ["crate", "site", "vehicle", "person"][at % 4] }
    holder = if thing.floor().last() is some(name) { " in {name}" } else { "" }
    lines += ["{kind} {thing.name}{holder}"] + thing.traits + thing.script
  }

  lines.join("\n")
}

// The number that a thing's last line has in `plan_text`.
fn World.last_line(self, at: Int) -> Int {
  2 + @things[..at + 1].sum(thing => 1 + thing.traits.size + thing.script.size)
}

// All that the command should print.
pub fn World.report(self) -> Text {
  var ending = copy self
  outcome = play(edit ending)
  snapshots = outcome.snapshots
  moves = List
    .filled_by(snapshots.size, at => (at, copy snapshots[at].move))
    .filter(((_, move)) => not move.is_empty())
  var lines = section("Moves", timetable(snapshots, moves))
  for artwork, thing in @things.filter(thing => thing.is_artwork) {
    lines += section("Custody of {thing.name}", timetable(snapshots, custody(snapshots, artwork)))
  }

  var broken = List<Text>(), allowed = List<Text>(), breach_count = 0
  for need, title in @need_titles() {
    news = lapses(snapshots, need, title)
    if news.is_empty() { continue }
    breaches = news.count(((_, text)) => is_about_a_breach(text))
    breach_count += breaches
    entry = [title] + indent(timetable(snapshots, news))
    if breaches > 0 { broken += entry } else { allowed += entry }
  }

  var stuck = List<Text>()
  for thing in ending.things.filter(thing => not thing.script.is_empty()) {
    stuck.push("{thing.name} is stuck at {@quote_step(thing)}")
    stuck.push("  {@reason(ending, thing)}")
  }

  lines += section("Broken conditions", broken) + section("Allowed lapses", allowed)
  missed = ending.latecomers.sorted_by(late => @step_line(late.thing)).map(late => @tell_of(late))
  lines += section("Missed times", missed) + section("Left waiting", stuck)
  made = if moves.size == 1 { "1 move" } else { "{moves.size} moves" }
  harm = match breach_count {
    0 => "no breaches"
    1 => "1 breach"
    else => "{breach_count} breaches"
  }

  lateness = match missed.size {
    0 => ""
    1 => ", 1 missed time"
    else => ", {missed.size} missed times"
  }

  left = if stuck.is_empty() { "nobody" } else { "{outcome.waiting.size}" }
  lines.push(
    "{made}, ending at {clock(outcome.end_time)}: {harm}{lateness}, {left} left waiting.\n"
  )
  lines.join("\n")
}

fn section(title: Text, body: [Text]) -> List<Text> {
  if body.is_empty() { [] } else { [title] + indent(body) + [""] }
}

fn indent(lines: [Text]) -> List<Text> { lines.map(line => "  {line}") }

fn clock(time: Int) -> Text { "{time / 60}:{time % 60 / 10}{time % 10}" }

// Each entry is a snapshot's number, and what there is to say about it.
fn timetable(snapshots: [Snapshot], entries: [(Int, Text)]) -> List<Text> {
  (last, _) = entries.last() else return []
  width = entries.map(((at, _)) => snapshots[at].occasion.size).max() else 0
  entries.map(((at, text)) => {
    time = clock(snapshots[at].time).pad_start(clock(snapshots[last].time).size)
    "{time}  {snapshots[at].occasion.pad_end(width)}  {text}"
  })
}

fn inside(places: [Text]) -> Text {
  if places.is_empty() { "outside" } else { "in " + places.join(" in ") }
}

fn custody(snapshots: [Snapshot], artwork: Int) -> List<(Int, Text)> {
  var entries = List<(Int, Text)>()
  for at, snapshot in snapshots {
    places = snapshot.artworks[artwork]
    if at == 0 or places != snapshots[at - 1].artworks[artwork] {
      entries.push((at, inside(places)))
    }
  }

  entries
}

fn World.need_titles(self) -> List<Text> {
  var titles = List<Text>()
  for at, thing in @things {
    for index, line in thing.traits {
      line_number = @last_line(at) - thing.script.size - thing.traits.size + 1 + index
      if is_need(line) { titles.push("{thing.name} {line} (line {line_number})") }
    }
  }

  titles
}

fn is_about_a_breach(news: Str) -> Bool {
  news.ends_with("never restored") or news.ends_with("later") or news.ends_with("too long)")
}

// Whether a length is over the limit that comes just before these words, if the title has them.
fn is_over(length: Int, title: Str, words: Str) -> Bool {
  (before, some(_)) = title.cut_text(" {words}") else return false
  length > number(before.cut_last(' ').1 else panic("a title has spaces"))
}

fn cause(snapshot: Snapshot, need: Int, title: Str) -> Text {
  if snapshot.occasion != "hold" { return snapshot.move }
  "{snapshot.sources[need]} runs out of {title.words().list()[2]}"
}

fn lapses(snapshots: [Snapshot], need: Int, title: Str) -> List<(Int, Text)> {
  var entries = List<(Int, Text)>(), total = 0
  for at, snapshot in snapshots {
    if snapshot.needs_met[need] or (at > 0 and not snapshots[at - 1].needs_met[need]) { continue }
    broken = if at == 0 { "broken" } else { "broken when {cause(snapshot, need, title)}" }
    if snapshots[at..].find_where(later => later.needs_met[need]) is some(gap) {
      mended = snapshots[at + gap]
      entries.push((at, broken))
      length = mended.time - snapshot.time
      total += length
      var restored = "restored when {cause(mended, need, title)}, {delay(length)} later"
      if title.contains(" except ") {
        is_long = is_over(length, title, "at a time") or is_over(total, title, "in all")
        restored += " ({delay(total)} in all, {if is_long { "too long" } else { "allowed" }})"
      }

      entries.push((at + gap, restored))
    } else {
      entries.push((at, "{broken}, and never restored"))
    }
  }

  entries
}

fn delay(length: Int) -> Text {
  parts: List<Text> = ["{length / 1440}d", "{length / 60 % 24}h", "{length % 60}m"]
  if length == 0 { "a moment" } else { parts.filter(part => not part.starts_with("0")).join(" ") }
}

// These four are called on the world as it began, whose scripts still have all their lines.
fn World.step_line(self, thing: Thing) -> Int {
  @last_line(@at(thing.name)) - thing.script.size + 1
}

fn World.quote_step(self, thing: Thing) -> Text { "`{thing.step()}` (line {@step_line(thing)})" }

fn World.tell_of(self, late: Latecomer) -> Text {
  step = @quote_step(late.thing)
  "{late.thing.name} comes to {step} at {clock(late.time)}, {delay(late.late_by)} late"
}

fn World.reason(self, ending: World, thing: Thing) -> Text {
  words = thing.step().words().list()
  name = if words[0] == "wait" { words[2] } else { words[words.size - 1] }
  if name == "anyone" { return "nobody within reach is asking" }
  other = ending.things[ending.at(name)]
  if words[0] == "wait" { return other.position() }
  if words[0] is "enter" | "leave" | "open" and not can_reach(thing, words[0], other) {
    return "out of reach: {thing.position()}, and {other.position()}"
  }

  if other.script.is_empty() { return "{name} has nothing more to do" }
  "{name} is at {@quote_step(other)}"
}

fn Thing.position(self) -> Text { "{@name} is {inside(@floor().reversed())}" }

pub fn World.goes_well(self) -> Bool {
  var ending = copy self
  outcome = play(edit ending)
  for need, title in @need_titles() {
    news = lapses(outcome.snapshots, need, title)
    if news.any(((_, text)) => is_about_a_breach(text)) { return false }
  }

  outcome.waiting.is_empty() and ending.latecomers.is_empty()
}

// Random scripts would seldom agree, so these follow a journey that's possible. Waits, open
// consents, impossible moves and forgotten steps then make some runs turn out differently.
pub fn random_world(seed: Int) -> World {
  var rng = random.new(seed), world = World { things: [] }
  count = rng.between(2, 7)
  for at in 0..count {
    var address = List<Text>(), traits = List<Text>()
    if at > 0 and rng.chance(0.7) { address = world.things[rng.below(at)].address }
    for condition in ["cool", "damp"] {
      if rng.chance(0.5) {
        traits.push("{["provides", "blocks"][rng.below(2)]} {condition}")
      }

      if rng.chance(0.3) {
        traits.push("{["needs", "avoids"][rng.below(2)]} {condition}")
      }
    }

    companion = rng.below(count)
    if companion != at {
      traits.push("needs t{companion} within {rng.below(4)} walls")
    }

    address.push("t{at}")
    world.things.push(Thing { name: "t{at}", address, is_artwork: rng.chance(0.5), traits })
  }

  var journey = copy world
  for _ in 0..rng.below(120) {
    a = rng.below(count)
    b = rng.below(count)
    if a == b { continue }
    verb = ["enter", "enter", "leave", "open"][rng.below(4)]
    if can_reach(journey.things[a], verb, journey.things[b]) {
      journey.move("t{a}", verb, "t{b}")
    } else if rng.chance(0.99) {
      continue
    }

    world.things[a].script.push("{verb} t{b}")
    partner = if rng.chance(0.2) { "anyone" } else { "t{a}" }
    world.things[b].script.push("{consent_to(verb)} {partner}")
    if rng.chance(0.3) {
      length = random_length(edit rng)
      world.things[rng.below(count)].script.push("wait {length}m")
    }

    if rng.chance(0.1) {
      relation = if journey.things[a].address.has("t{b}") { "in" } else { "not in" }
      world.things[rng.below(count)].script.push("wait until t{a} {relation} t{b}")
    }
  }

  if rng.chance(0.3) { _ = world.things[rng.below(count)].script.pop() }
  if rng.chance(0.6) { world.add_holds(edit rng) }
  if rng.chance(0.6) { world.add_allowances(edit rng) }
  if rng.chance(0.5) { world.add_set_times(edit rng) }
  world
}

// Nearly every random plan has a breach. Without needs, its verdict turns on its scripts alone.
pub fn World.without_needs(self) -> World {
  var world = copy self
  for edit thing in world.things { thing.traits.retain(line => not is_need(line)) }
  world
}

// Short lengths make ties, and long ones take the report's times into hours and days.
fn random_length(edit rng: random.Rng) -> Int {
  rng.below(if rng.chance(0.1) { 1600 } else { 4 })
}

// The times are in no order, so places come to them early, on the minute and late.
fn World.add_set_times(edit self, edit rng: random.Rng) {
  for edit thing in @things {
    for _ in 0..rng.below(3) {
      time = random_length(edit rng) + random_length(edit rng)
      thing.script.insert(rng.below(thing.script.size + 1), "wait until {clock(time)}")
    }
  }
}

fn World.add_allowances(edit self, edit rng: random.Rng) {
  for edit thing in @things {
    for edit line in thing.traits {
      if not is_need(line) { continue }
      each_time = "{random_length(edit rng)}m at a time"
      in_all = "{random_length(edit rng)}m in all"
      match rng.below(4) {
        0 => line += " except {each_time}"
        1 => line += " except {in_all}"
        2 => line += " except {each_time} and {in_all}"
        else => {}
      }
    }
  }
}

// Each hold comes with a need for what it holds, as otherwise few reserves would be drawn on.
fn World.add_holds(edit self, edit rng: random.Rng) {
  for at in 0..@things.size {
    for condition in ["cool", "damp"] {
      traits = @things[at].traits
      if traits.has("provides {condition}") or traits.has("blocks {condition}") { continue }
      if rng.chance(0.2) { continue }
      @things[at].traits.push("holds {condition} for {1 + random_length(edit rng)}m")
      need = "{["needs", "avoids"][rng.below(2)]} {condition}"
      @things[rng.below(@things.size)].traits.push(need)
    }
  }
}
