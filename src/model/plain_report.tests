// The model's report, which has to match the real one to the letter.
import ./slow_rehearsal { Lapse, Outcome, Snapshot, rehearse_slowly }
import ./world { Need, Thing, World, can_reach, clock }

// All that the command should print.
pub fn model_report(world: World) -> Text {
  outcome = rehearse_slowly(world)
  snapshots = outcome.snapshots
  var lines = section("Moves", timetable(snapshots, moves(snapshots)))
  for artwork, thing in world.things.filter(thing => thing.is_artwork) {
    lines += section("Custody of {thing.name}", timetable(snapshots, custody(snapshots, artwork)))
  }

  var broken = List<Text>(), allowed = List<Text>()
  for number, check in world.checks() {
    lapses = outcome.lapses[number]
    if lapses.is_empty() { continue }
    line = world.trait_line(check.thing, check.index)
    news = lapses.flat_map(lapse => lapse_news(snapshots, number, check.need, lapse))
    title = "{check.thing.name} {check.need.text()} (line {line})"
    entry = [title] + indent(timetable(snapshots, news))
    if lapses.any(lapse => lapse.is_breach) { broken += entry } else { allowed += entry }
  }

  lines += section("Broken conditions", broken) + section("Allowed lapses", allowed)
  lines += section("Missed times", missed_times(world, outcome))
  lines += section("Left waiting", left_waiting(world, outcome))
  (lines + [summary(outcome)]).join("\n")
}

fn moves(snapshots: [Snapshot]) -> List<(Int, Text)> {
  List
    .filled_by(snapshots.size, at => (at, copy snapshots[at].move))
    .filter(((_, move)) => not move.is_empty())
}

fn custody(snapshots: [Snapshot], artwork: Int) -> List<(Int, Text)> {
  var entries = List<(Int, Text)>()
  for at, snapshot in snapshots {
    places = snapshot.artworks[artwork]
    if at == 0 or places != snapshots[at - 1].artworks[artwork] {
      entries.push((at, inside(places)))
    }
  }

  entries
}

// The one or two entries that a lapse gets in the timetable of the need with this number.
fn lapse_news(snapshots: [Snapshot], number: Int, need: Need, lapse: Lapse) -> List<(Int, Text)> {
  start = lapse.broken
  broken = if start == 0 { "broken" } else { "broken when {cause(snapshots[start], number)}" }
  end = lapse.restored else return [(start, "{broken}, and never restored")]
  var restored = "restored when {cause(snapshots[end], number)}, {delay(lapse.length)} later"
  if need.has_allowance() {
    verdict = if lapse.is_breach { "too long" } else { "allowed" }
    restored += " ({delay(lapse.total)} in all, {verdict})"
  }

  [(start, broken), (end, restored)]
}

fn cause(snapshot: Snapshot, number: Int) -> Text {
  if snapshot.occasion == "hold" { snapshot.run_outs[number] } else { snapshot.move }
}

// From here on, `world` is the world as it began.
fn missed_times(world: World, outcome: Outcome) -> List<Text> {
  outcome.latecomers.sorted_by(late => world.step_line(late.thing)).map(late => {
    step = quote_step(world, late.thing)
    "{late.thing.name} comes to {step} at {clock(late.time)}, {delay(late.late_by)} late"
  })
}

fn left_waiting(world: World, outcome: Outcome) -> List<Text> {
  var lines = List<Text>()
  for thing in outcome.waiting() {
    lines.push("{thing.name} is stuck at {quote_step(world, thing)}")
    lines.push("  {reason(world, outcome.ending, thing)}")
  }

  lines
}

fn reason(world: World, ending: World, thing: Thing) -> Text {
  words = thing.step().words().list()
  name = if words[0] == "wait" { words[2] } else { words[words.size - 1] }
  if name == "anyone" { return "nobody within reach is asking" }
  other = ending.things[ending.at(name)]
  if words[0] == "wait" { return position(other) }
  if words[0] is "enter" | "leave" | "open" and not can_reach(thing, words[0], other) {
    return "out of reach: {position(thing)}, and {position(other)}"
  }

  if other.script.is_empty() { return "{name} has nothing more to do" }
  "{name} is at {quote_step(world, other)}"
}

fn summary(outcome: Outcome) -> Text {
  made = match moves(outcome.snapshots).size {
    1 => "1 move"
    count => "{count} moves"
  }

  harm = match outcome.breach_count() {
    0 => "no breaches"
    1 => "1 breach"
    count => "{count} breaches"
  }

  lateness = match outcome.latecomers.size {
    0 => ""
    1 => ", 1 missed time"
    count => ", {count} missed times"
  }

  left = if outcome.waiting().is_empty() { "nobody" } else { "{outcome.waiting().size}" }
  "{made}, ending at {clock(outcome.end_time)}: {harm}{lateness}, {left} left waiting.\n"
}

fn section(title: Text, body: [Text]) -> List<Text> {
  if body.is_empty() { [] } else { [title] + indent(body) + [""] }
}

fn indent(lines: [Text]) -> List<Text> { lines.map(line => "  {line}") }

// Each entry is a snapshot's number, and what there is to say about it.
fn timetable(snapshots: [Snapshot], entries: [(Int, Text)]) -> List<Text> {
  (last, _) = entries.last() else return []
  width = entries.map(((at, _)) => snapshots[at].occasion.size).max() else 0
  entries.map(((at, text)) => {
    time = clock(snapshots[at].time).pad_start(clock(snapshots[last].time).size)
    "{time}  {snapshots[at].occasion.pad_end(width)}  {text}"
  })
}

fn quote_step(world: World, thing: Thing) -> Text {
  "`{thing.step()}` (line {world.step_line(thing)})"
}

fn position(thing: Thing) -> Text { "{thing.name} is {inside(thing.floor().reversed())}" }

fn inside(places: [Text]) -> Text {
  if places.is_empty() { "outside" } else { "in " + places.join(" in ") }
}

fn delay(length: Int) -> Text {
  parts: List<Text> = ["{length / 1440}d", "{length / 60 % 24}h", "{length % 60}m"]
  if length == 0 { "a moment" } else { parts.filter(part => not part.starts_with("0")).join(" ") }
}
