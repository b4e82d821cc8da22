// Lets a test write a short plan on one line.
import ./parser
import ./plan { Plan }

// Reads a plan that has semicolons between its lines, as in `crate a; enter b; vehicle b`.
pub fn plan_of(lines: Str) -> Plan { parser.parse(lines.replace("; ", "\n")) }
