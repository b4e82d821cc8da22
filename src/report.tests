import ./parser
import ./rehearsal

// Returns the lines under one title. The plan is written with semicolons between its lines.
fn section_of(title: Str, lines: Str) -> List<Text> {
  plan = parser.parse(lines.replace(";", "\n"))
  text = describe(plan, rehearsal.rehearse(plan))
  body = text.cut_text("{title}\n").1 else return []
  body.cut_text("\n\n").0.lines().map(line => "{line.trim()}")
}

test "a deadlock shows where each side is stuck" {
  expect section_of("Left waiting", "crate a; enter b; crate b; enter a") == [
    "a is stuck at `enter b` (line 2)",
    "b is at `enter a` (line 4)",
    "b is stuck at `enter a` (line 4)",
    "a is at `enter b` (line 2)",
  ]
}

test "a partner may be out of reach, finished or missing" {
  expect section_of("Left waiting", "site s; crate a in s; enter b; vehicle b")
    == ["a is stuck at `enter b` (line 3)", "out of reach: a is in s, and b is outside"]
  expect section_of("Left waiting", "site s; crate a in s; leave s")
    == ["a is stuck at `leave s` (line 3)", "s has nothing more to do"]
  expect section_of("Left waiting", "site s; admit anyone")
    == ["s is stuck at `admit anyone` (line 2)", "nobody within reach is asking"]
}
