// Puts a rehearsal into words.
import unicode
import ./inspection { Inspection }
import ./journal { Custody, Journal }
import ./lapses { Occasion, Ruling }
import ./minutes { Minutes, clock }
import ./nest { Place }
import ./plan { Need, Plan, Source, Step }
import ./rehearsal { Rehearsal }
import ./stage { MissedTime, Move, Stage, requested_move }

pub fn describe(plan: Plan, outcome: Rehearsal) -> Text {
  journal = outcome.journal
  var text = section("Moves", move_table(plan, journal))
  for custody in journal.custody {
    text += section(
      "Custody of {plan.name(custody.artwork)}",
      custody_table(plan, journal, custody),
    )
  }

  (broken, allowed) = lapse_lists(plan, journal)
  text += section("Broken conditions", broken)
  text += section("Allowed lapses", allowed)
  text += section("Missed times", missed_list(plan, outcome.missed))
  text += section("Left waiting", waiting_list(plan, outcome))
  text + summary(outcome)
}

// A section with nothing to say is left out.
fn section(title: Str, body: Str) -> Text {
  if body.is_empty() { "" } else { "{title}\n{indented(body)}\n" }
}

fn indented(body: Str) -> Text {
  var text = ""
  for line in body.lines() { text.add("  {line}\n") }
  text
}

fn summary(outcome: Rehearsal) -> Text {
  moves = outcome.journal.moves.size.with_noun("move", "moves")
  breaches = outcome.journal.inspections.sum(inspection => inspection.breach_count())
  broken = if breaches == 0 { "no breaches" } else { breaches.with_noun("breach", "breaches") }
  misses = outcome.missed.size
  missed = if misses == 0 { "" } else { ", {misses.with_noun("missed time", "missed times")}" }
  waiting = if outcome.waiting.is_empty() { "nobody" } else { outcome.waiting.size.with_commas() }
  "{moves}, ending at {clock(outcome.ending.now)}: {broken}{missed}, {waiting} left waiting.\n"
}

fn move_table(plan: Plan, journal: Journal) -> Text {
  var rows = List<List<Text>>()
  for index, move in journal.moves {
    rows.push([clock(journal.time_of(index + 1)), move_label(index + 1), sentence(plan, move)])
  }

  unicode.format_table(rows, [:right])
}

fn custody_table(plan: Plan, journal: Journal, custody: Custody) -> Text {
  var rows = List<List<Text>>()
  for change in custody.enclosing.changes {
    time = clock(journal.time_of(change.move))
    rows.push([time, move_label(change.move), whereabouts(plan, change.value)])
  }

  unicode.format_table(rows, [:right])
}

// Returns the needs that have any breach, and then those whose lapses are all allowed.
fn lapse_lists(plan: Plan, journal: Journal) -> (Text, Text) {
  var broken = "", allowed = ""
  for inspection in journal.inspections {
    if inspection.log.lapses.is_empty() { continue }
    need = inspection.need
    edit text = if inspection.breach_count() > 0 { broken } else { allowed }
    text.add("{plan.name(need.place)} {need.source.text} (line {need.source.line})\n")
    text.add(indented(lapse_table(plan, journal, inspection)))
  }

  (broken, allowed)
}

fn lapse_table(plan: Plan, journal: Journal, inspection: Inspection) -> Text {
  need = inspection.need
  var rows = List<List<Text>>()
  for ruling in inspection.rulings() {
    start = ruling.lapse.broken
    if ruling.lapse.restored is some(end) {
      remark = ", {delay(end.time - start.time)} later{tally(need, ruling)}"
      rows.push(lapse_row(plan, journal, need, start, "broken", ""))
      rows.push(lapse_row(plan, journal, need, end, "restored", remark))
    } else {
      rows.push(lapse_row(plan, journal, need, start, "broken", ", and never restored"))
    }
  }

  unicode.format_table(rows, [:right])
}

fn tally(need: Need, ruling: Ruling) -> Text {
  if need.allowance is none { return "" }
  verdict = if ruling.is_allowed { "allowed" } else { "too long" }
  " ({delay(ruling.total)} in all, {verdict})"
}

fn lapse_row(
  plan: Plan,
  journal: Journal,
  need: Need,
  at: Occasion,
  news: Str,
  remark: Str,
) -> List<Text> {
  if at.emptied is some(place) {
    :present(condition) | :absent(condition) = need.demand else panic("only conditions are held")
    return [
      clock(at.time),
      "hold",
      "{news} when {plan.name(place)} runs out of {condition}{remark}",
    ]
  }

  cause = if at.move == 0 { "" } else { " when {sentence(plan, journal.moves[at.move - 1])}" }
  [clock(at.time), move_label(at.move), "{news}{cause}{remark}"]
}

fn delay(length: Minutes) -> Text {
  if length == 0 { "a moment" } else { minutes.describe(length) }
}

fn move_label(move: Size) -> Text {
  if move == 0 { "start" } else { "move {move}" }
}

fn missed_list(plan: Plan, missed: [MissedTime]) -> Text {
  var text = ""
  for miss in missed.sorted_by(miss => missed_step(plan, miss).line) {
    text.add("{plan.name(miss.place)} comes to {quote(missed_step(plan, miss))}")
    text.add(" at {clock(miss.came)}, {delay(miss.came - miss.due)} late\n")
  }

  text
}

fn missed_step(plan: Plan, miss: MissedTime) -> read Source {
  plan.parties[miss.place].script[miss.step].source
}

fn waiting_list(plan: Plan, outcome: Rehearsal) -> Text {
  var text = ""
  for place in outcome.waiting {
    step = next_step(plan, outcome.ending, place) else panic("whoever waits has a step left")
    text.add("{plan.name(place)} is stuck at {quote(step.source)}\n")
    text.add("  {obstacle(plan, outcome.ending, place, step)}\n")
  }

  text
}

// Says why a step that's left at the end can't be taken.
fn obstacle(plan: Plan, stage: Stage, place: Place, step: Step) -> Text {
  match step.action {
    :enter(partner) | :leave(partner) | :open(partner) => {
      if requested_move(place, step.action) is some(move) and not stage.is_in_reach(move) {
        "out of reach: {position(plan, stage, place)}, and {position(plan, stage, partner)}"
      } else {
        progress(plan, stage, partner)
      }
    }
    :admit(to) | :release(to) | :yield_to(to) => match to {
      :only(partner) => progress(plan, stage, partner)
      :anyone => "nobody within reach is asking"
    }
    :wait_until_cue(cue) => position(plan, stage, cue.inner)
    :wait(_) | :wait_until_time(_) =>
      panic("a rehearsal doesn't end while the clock is being waited for")
  }
}

fn progress(plan: Plan, stage: Stage, place: Place) -> Text {
  step = next_step(plan, stage, place) else return "{plan.name(place)} has nothing more to do"
  "{plan.name(place)} is at {quote(step.source)}"
}

fn next_step(plan: Plan, stage: Stage, place: Place) -> Step? {
  plan.parties[place].script.get(stage.steps_done[place])
}

fn position(plan: Plan, stage: Stage, place: Place) -> Text {
  "{plan.name(place)} is {whereabouts(plan, stage.nest.enclosing(place))}"
}

// As in "in crate in truck in ferry".
fn whereabouts(plan: Plan, enclosing: [Place]) -> Text {
  if enclosing.is_empty() { return "outside" }
  enclosing.map(place => "in {plan.name(place)}").join(" ")
}

fn sentence(plan: Plan, move: Move) -> Text {
  "{plan.name(move.actor)} {move.verb.name} {plan.name(move.partner)}"
}

fn quote(source: Source) -> Text { "`{source.text}` (line {source.line})" }
