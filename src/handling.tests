import ./parser

// Whether a plan's first need is met at the start. Semicolons separate its lines.
fn starts_met(lines: Str) -> Bool {
  plan = parser.parse("condition cool\ncondition dry\n" + lines.replace(";", "\n"))
  check(plan, plan.start, plan.needs[0])
}

test "a condition is inherited from any depth" {
  expect starts_met("site s; provides cool; crate c in s; artwork a in c; needs cool")
  expect not starts_met("site s; provides dry; crate c in s; artwork a in c; needs cool")
}

test "a place doesn't get a condition from itself, its neighbors or its contents" {
  expect not starts_met("crate c; provides cool; needs cool")
  expect not starts_met("site s; provides cool; artwork a; needs cool")
  expect not starts_met("crate c; needs cool; crate d in c; provides cool")
}

test "the nearest place that provides or blocks a condition decides" {
  tail = "artwork a in c; needs cool"
  expect not starts_met("site s; provides cool; crate c in s; blocks cool; {tail}")
  expect starts_met("site s; blocks cool; crate c in s; provides cool; {tail}")
  expect starts_met("site s; provides cool; crate c in s; blocks dry; {tail}")
}

test "a condition to avoid is inherited in the same way" {
  expect starts_met("artwork a; avoids dry")
  expect not starts_met("site s; provides dry; crate c in s; artwork a in c; avoids dry")
  expect starts_met("site s; provides dry; crate c in s; blocks dry; artwork a in c; avoids dry")
}
