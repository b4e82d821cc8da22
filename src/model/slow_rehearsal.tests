// The model's rehearsal, which ticks the clock a minute at a time.
import ./world { Check, Need, Thing, World, can_reach, consent_to }

// How things stand at the start, just after a move, or when any reserve has just run out.
pub data Snapshot {
  time: Int,
  occasion: Text,
  move: Text,
  artworks: List<List<Text>>,
  needs_met: List<Bool>,
  run_outs: List<Text> = [],  // On a `hold`: for each need, the run-out that would affect it.
}

// `broken` and `restored` are the numbers of snapshots. `total` includes the need's earlier lapses.
pub data Lapse { broken: Int, restored: Int?, length: Int, total: Int, is_breach: Bool }

// A thing as it was on coming to a set time too late.
pub data Latecomer { thing: Thing, time: Int, late_by: Int }

pub data Outcome {
  snapshots: List<Snapshot>,
  lapses: List<List<Lapse>>,  // For each need.
  latecomers: List<Latecomer>,
  end_time: Int,
  ending: World,
}

pub fn Outcome.waiting(self) -> List<Thing> {
  @ending.things.filter(thing => not thing.script.is_empty())
}

pub fn Outcome.breach_count(self) -> Int {
  @lapses.sum(lapses => lapses.count(lapse => lapse.is_breach))
}

pub fn Outcome.went_well(self) -> Bool {
  @breach_count() == 0 and @waiting().is_empty() and @latecomers.is_empty()
}

pub fn rehearse_slowly(start: World) -> Outcome {
  var world = copy start
  fill_reserves(edit world)
  var time = 0, move_count = 0, latecomers = List<Latecomer>()
  var snapshots: List<Snapshot> = [take_snapshot(world, 0, "start", "")]
  loop {
    if world.things.find_where(thing => is_wait_over(world, thing, time)) is some(at) {
      thing = world.things[at]
      if thing.step().words().list() is ["wait", "until", due] and time > read_clock(due) {
        latecomers.push(Latecomer { thing, time, late_by: time - read_clock(due) })
      }

      finish_step(edit world.things[at])
    } else if make_a_move(edit world) is some(move) {
      move_count += 1
      snapshots.push(take_snapshot(world, time, "move {move_count}", move))
    } else if world.things.any(thing => is_watching_clock(thing)) {
      time += 1
      for edit thing in world.things { thing.waited += 1 }
      _ = tick(edit world, time, edit snapshots)
    } else {
      break
    }
  }

  var later = time + 1
  while tick(edit world, later, edit snapshots) { later += 1 }

  var lapses = List<List<Lapse>>()
  for at, check in start.checks() { lapses.push(find_lapses(snapshots, at, check.need)) }
  Outcome { snapshots, lapses, latecomers, end_time: time, ending: world }
}

fn make_a_move(edit world: World) -> Text? {
  for actor in copy world.things {
    [verb, name] = actor.step().words().list() else continue
    if verb is not "enter" | "leave" | "open" { continue }
    other = copy world.things[world.at(name)]
    consent = consent_to(verb)
    agrees = other.step() == "{consent} {actor.name}" or other.step() == "{consent} anyone"
    if agrees and can_reach(actor, verb, other) {
      world.move(actor.name, verb, name)
      finish_step(edit world.things[world.at(actor.name)])
      finish_step(edit world.things[world.at(name)])
      return "{actor.name} {verb}s {name}"
    }
  }

  none
}

fn finish_step(edit thing: Thing) {
  _ = thing.script.remove(0)
  thing.waited = 0
}

fn is_wait_over(world: World, thing: Thing, time: Int) -> Bool {
  match thing.step().words().list() {
    ["wait", length] => thing.waited >= number(length)
    ["wait", "until", due] => time >= read_clock(due)
    ["wait", _, inner, "in", outer] => world.things[world.at(inner)].address.has(outer)
    ["wait", _, inner, "not", "in", outer] => not world.things[world.at(inner)].address.has(outer)
    else => false
  }
}

fn is_watching_clock(thing: Thing) -> Bool {
  thing.step().words().list() is ["wait", _] | ["wait", "until", _]
}

fn number(text: Str) -> Int {
  text.trim_suffix("m").to_int() else panic("plans use only minutes")
}

fn read_clock(text: Str) -> Int {
  60 * number(text[..text.size - 3]) + number(text[text.size - 2..])
}

fn take_snapshot(world: World, time: Int, occasion: Str, move: Str) -> Snapshot {
  artworks = world.things.filter(thing => thing.is_artwork).map(thing => thing.floor().reversed())
  Snapshot {
    time,
    occasion,
    move,
    artworks,
    needs_met: world.checks().map(check => is_met(world, check)),
  }
}

fn is_met(world: World, check: Check) -> Bool {
  match check.need.demand {
    :needs(condition) => has_condition(world, check.thing, condition)
    :avoids(condition) => not has_condition(world, check.thing, condition)
    :near(companion, walls) => is_close(check.thing, world.things[world.at(companion)], walls)
  }
}

fn is_close(a: Thing, b: Thing, walls: Int) -> Bool {
  var common = 0
  while common < min(a.address.size, b.address.size) and a.address[common] == b.address[common] {
    common += 1
  }

  common > 0 and max(a.floor().size - common, 0) + max(b.floor().size - common, 0) <= walls
}

fn has_condition(world: World, thing: Thing, condition: Str) -> Bool {
  find_source(world, thing, condition) is not none
}

// The place that a thing is getting a condition from. A reserve is drawn on only when none comes
// in.
fn find_source(world: World, thing: Thing, condition: Str) -> Text? {
  var source: Text? = none
  for name in thing.floor() {
    outer = world.things[world.at(name)]
    if outer.traits.has(:provides(condition)) { source = name }
    if outer.traits.has(:blocks(condition)) { source = none }
    if source is none and outer.reserves.get(condition) is some(left) and left > 0 { source = name }
  }

  source
}

fn holds_of(thing: Thing) -> List<(Text, Int)> {
  var holds = List<(Text, Int)>()
  for line in thing.traits {
    if line is :holds(condition, full) { holds.push((condition, full)) }
  }

  holds
}

// Things are declared after what they start in, so outer reserves are filled first.
fn fill_reserves(edit world: World) {
  for at in 0..world.things.size {
    for (condition, full) in holds_of(world.things[at]) {
      left = if has_condition(world, world.things[at], condition) { full } else { 0 }
      world.things[at].reserves[condition] = left
    }
  }
}

// Lets a minute pass for the reserves. Returns whether any of them changed.
fn tick(edit world: World, time: Int, edit snapshots: List<Snapshot>) -> Bool {
  var changes = List<(Int, Text, Int)>()
  for at, thing in world.things {
    for (condition, full) in holds_of(thing) {
      left = thing.reserves[condition]
      is_fed = has_condition(world, thing, condition)
      if is_fed and left < full { changes.push((at, condition, left + 1)) }
      if not is_fed and left > 0 { changes.push((at, condition, left - 1)) }
    }
  }

  has_run_out = changes.any(((_, _, left)) => left == 0)
  run_outs: List<Text> = if has_run_out { list_run_outs(world) } else { [] }
  for (at, condition, left) in changes { world.things[at].reserves[condition] = left }
  if has_run_out {
    snapshots.push(Snapshot { ..take_snapshot(world, time, "hold", ""), run_outs })
  }

  not changes.is_empty()
}

// For each need, what to say if the place that serves it now is the one to run out.
fn list_run_outs(world: World) -> List<Text> {
  world.checks().map(check => {
    :needs(condition) | :avoids(condition) = check.need.demand else return ""
    source = find_source(world, check.thing, condition) else "nothing"
    "{source} runs out of {condition}"
  })
}

// `position` is where each snapshot has this need.
fn find_lapses(snapshots: [Snapshot], position: Int, need: Need) -> List<Lapse> {
  met = snapshots.map(snapshot => snapshot.needs_met[position])
  var lapses = List<Lapse>(), total = 0
  for broken in 0..snapshots.size {
    if met[broken] or (broken > 0 and not met[broken - 1]) { continue }
    restored = met[broken..].find(true).map(gap => broken + gap)
    length = if restored is some(end) { snapshots[end].time - snapshots[broken].time } else { 0 }
    total += length
    is_breach = restored is none
      or not need.has_allowance()
      or (need.at_a_time is some(limit) and length > limit)
      or (need.in_all is some(limit) and total > limit)
    lapses.push(Lapse { broken, restored, length, total, is_breach })
  }

  lapses
}
