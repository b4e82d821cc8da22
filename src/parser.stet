// Reads a plan, or lists its mistakes. The modules in parser/ each do one part of that.
import ./parser/indentation { are_well_placed, find_misplaced }
import ./parser/lines { BadLine, Line, as_seen, is_declaration, is_recognized, lines_of }
import ./parser/names { find_declarations }
import ./parser/statements { Parser, has_reached, is_as_declared, is_named }
import ./plan { Plan, Source }

// A mistake in the plan as a whole has no line.
pub data Mistake { line: Int?, message: Text }

// Every mistake in the plan, in order.
pub data BadPlan { mistakes: List<Mistake> }

pub fn parse(text: Str) -> Plan {
  // There's something to rehearse.
  claim if succeeds { result.parties.size > 0 }

  seen = as_seen(text)
  plan = read_plan(lines_of(seen))
  if plan.parties.is_empty() {
    fail BadPlan { mistakes: [Mistake { line: none, message: "the plan has no places" }] }
  }

  plan
}

spec fn are_as_declared(plan: Plan, lines: [Line]) -> Bool {
  declared = lines.filter(line => is_declaration(line.words))
  plan.parties.size == declared.size
    and every place in 0..declared.size { is_as_declared(plan, place, declared[place].words) }
}

fn read_plan(lines: [Line]) -> Plan {
  // The places are those that the lines declare, in order, and each starts where its line says.
  claim if succeeds { are_as_declared(result, lines) }

  // Scripts and needs get their numbers from `find_declarations`, so a name has to have the same
  // number there as in the plan.
  claim if succeeds {
    every name, declared in find_declarations(lines) { is_named(result, declared.place, name) }
  }

  // No statement has a word that might have been meant as a comment.
  claim if succeeds {
    every line in lines { not line.words.any(word => word.starts_with("#")) }
  }

  // No statement belongs to one place while it looks like another's.
  claim if succeeds { are_well_placed(lines, lines.size) }

  var parser = Parser.new(lines)
  misplaced = find_misplaced(lines)
  var mistakes = List<Mistake>()
  spec declarations = parser.declarations
  for index, line in lines {
    invariant identical(parser.declarations, declarations)
    invariant has_reached(parser.plan, declarations, index)
    invariant if mistakes.is_empty() { are_as_declared(parser.plan, lines[..index]) }
    invariant if mistakes.is_empty() {
      every at in 0..index { is_recognized(lines[at].words) and not misplaced.has(at) }
    }

    invariant if mistakes.is_empty() {
      every at in 0..index { not lines[at].words.any(word => word.starts_with("#")) }
    }

    // A line that's a name's first declaration gets read, and adds the next place.
    prove every _, declared in declarations {
      if declared.line == index + 1 {
        not misplaced.has(index) and declared.place == parser.plan.parties.size
      }
    }

    if line.words.is_empty() { continue }

    // A misplaced line isn't read, so that it can't clash with the place's own lines. One with a
    // stray `#` is, since other lines need what it declares.
    misplacement = misplaced.get(index)
    misreading = if misplacement is none { try_reading(edit parser, line, index + 1) } else { none }

    // A line gets one message: the first of these that it has.
    fault = stray_hash(line) else misplacement else misreading
    if fault is some(bad) {
      mistakes.push(Mistake { line: index + 1, message: bad.message })
    }
  }

  if not mistakes.is_empty() { fail BadPlan { mistakes } }

  // No line was faulted, so none can be in the map.
  prove misplaced.is_empty()
  parser.plan
}

// Adds a line to the plan, or returns what's wrong with it.
fn try_reading(edit parser: Parser, line: Line, number: Int) -> BadLine? {
  parser.read_line(line, Source { line: number, text: line.words.join(" ") }) catch e { return e }
  none
}

// In `artwork lot #12 in dock`, there's no telling whether `#12` is a comment or part of the name.
fn stray_hash(line: Line) -> BadLine? {
  stray = try line.words.first_where(word => word.starts_with("#"))
  BadLine { message: "`{stray}` can't be a name, and a comment needs a space after its `#`" }
}
