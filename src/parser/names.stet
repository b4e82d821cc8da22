// Finds the names that a plan declares, so that a line can use one that's declared further down.
import ../nest { Place }
import ./lines { Line, is_declaration }

pub data Declaration { place: Place, line: Int }

// Places are numbered from 0, in the order of their lines.
spec fn are_in_order(declarations: Map<Text, Declaration>) -> Bool {
  entries = declarations.entry_list()
  every a in 0..entries.size {
    entries[a].value.place == a
      and every b in a + 1..entries.size { entries[a].value.line < entries[b].value.line }
  }
}

// If a name is declared twice, the first line counts.
pub fn find_declarations(lines: [Line]) -> Map<Text, Declaration> {
  claim are_in_order(result)
  claim every name, declared in result {
    lines.get(declared.line - 1) is some(line)
      and is_declaration(line.words)
      and line.words[1] == name
  }

  var declarations = Map<Text, Declaration>()
  for index, line in lines {
    invariant every name, declared in declarations {
      1 <= declared.line <= index
        and is_declaration(lines[declared.line - 1].words)
        and lines[declared.line - 1].words[1] == name
    }

    if line.role() is :declaration(_, name) and not declarations.has(name) {
      declarations[name] = Declaration { place: declarations.size, line: index + 1 }
    }
  }

  declarations
}

// Conditions have to be declared, or a misspelled `provides` could hide a danger.
pub fn find_conditions(lines: [Line]) -> Map<Text, Int> {
  var conditions = Map<Text, Int>()
  for index, line in lines {
    ["condition", name, ..] = line.words else continue

    // `condition damp #12` is refused for its `#12`, but it still declares `damp`. Otherwise every
    // line about damp would be faulted too.
    if line.words.size == 2 or line.words[2].starts_with("#") {
      _ = conditions.get_or_insert(name, index + 1)
    }
  }

  conditions
}
