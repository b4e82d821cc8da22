// Judges indentation. It can't change which place a line belongs to, but mustn't suggest otherwise.
import ./lines { BadLine, Line, is_declaration, is_recognized }

spec fn is_nested(lines: [Line], at: Int) -> Bool {
  require 0 <= at < lines.size

  is_declaration(lines[at].words) and any above in 0..at {
    is_declaration(lines[above].words) and lines[above].indent < lines[at].indent
  }
}

// No place is declared between these two lines.
spec fn reaches_to(lines: [Line], owner: Int, end: Int) -> Bool {
  require 0 <= owner < end <= lines.size

  every at in owner + 1..end { not is_declaration(lines[at].words) }
}

// Line `at` is a statement of the nested declaration `owner`, and is indented no further.
spec fn is_misplaced(lines: [Line], owner: Int, at: Int) -> Bool {
  require 0 <= owner < at < lines.size

  is_nested(lines, owner)
    and reaches_to(lines, owner, at + 1)
    and lines[at].words.first() is some(verb)
    and verb != "condition"
    and lines[at].indent <= lines[owner].indent
}

pub spec fn are_well_placed(lines: [Line], end: Int) -> Bool {
  require end <= lines.size

  every at in 0..end {
    every owner in 0..at { not is_misplaced(lines, owner, at) }
  }
}

// A statement that's indented no further than its nested declaration looks like an outer place's.
// Returns the fault of each, by its index.
pub fn find_misplaced(lines: [Line]) -> Map<Int, BadLine> {
  claim every at, _ in result {
    lines.get(at) is some(line) and line.words.size > 0 and not is_declaration(line.words)
  }

  claim if result.is_empty() and every line in lines { is_recognized(line.words) } {
    are_well_placed(lines, lines.size)
  }

  var faults = Map<Int, BadLine>()
  var outermost = Int.max_value()  // The least indentation of any declaration so far.
  var nested: Size? = none         // The index of the latest declaration, if it's nested.
  for index, line in lines {
    invariant every at in 0..index {
      if is_declaration(lines[at].words) { outermost <= lines[at].indent }
    }

    invariant if faults.is_empty() and every at in 0..index { is_recognized(lines[at].words) } {
      are_well_placed(lines, index) and every owner in 0..index {
        if is_nested(lines, owner) and reaches_to(lines, owner, index) { nested == owner }
      }
    }

    match line.role() {
      :declaration(_, _) => {
        nested = if line.indent > outermost { index } else { none }
        outermost = min(outermost, line.indent)
      }
      :nameless(_) => nested = none
      :statement(_) => if nested is some(owner) and line.indent <= lines[owner].indent {
        name = lines[owner].words[1]
        faults[index] = BadLine {
          message: "this line belongs to `{name}`, so indent it further or move it",
        }
      }
      :blank | :condition | :unknown => {}
    }
  }

  faults
}
