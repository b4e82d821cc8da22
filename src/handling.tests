import ./shorthand { plan_of }

// Whether a plan's first need is met at the start.
fn starts_met(lines: Str) -> Bool {
  plan = plan_of("condition cool; condition dry; {lines}")
  check(plan, plan.start, reserves.at_start(plan), 0, plan.needs[0]).is_met
}

test "a condition is inherited from any depth" {
  expect starts_met("site s; provides cool; crate c in s; artwork a in c; needs cool")
  expect not starts_met("site s; provides dry; crate c in s; artwork a in c; needs cool")
}

test "a place doesn't get a condition from itself, its neighbors or its contents" {
  expect not starts_met("crate c; provides cool; needs cool")
  expect not starts_met("site s; provides cool; artwork a; needs cool")
  expect not starts_met("crate c; needs cool; crate d in c; provides cool")
}

test "the nearest place that provides or blocks a condition decides" {
  tail = "artwork a in c; needs cool"
  expect not starts_met("site s; provides cool; crate c in s; blocks cool; {tail}")
  expect starts_met("site s; blocks cool; crate c in s; provides cool; {tail}")
  expect starts_met("site s; provides cool; crate c in s; blocks dry; {tail}")
}

test "a condition to avoid is inherited in the same way" {
  expect starts_met("artwork a; avoids dry")
  expect not starts_met("site s; provides dry; crate c in s; artwork a in c; avoids dry")
  expect starts_met("site s; provides dry; crate c in s; blocks dry; artwork a in c; avoids dry")
}

// The fewest walls that the artwork `a` can allow the person `p`, or none if they're far apart.
fn walls_apart(lines: Str) -> Int? {
  [0, 1, 2, 3, 4, 1000].first_where(walls => starts_met("{lines}; needs p within {walls} walls"))
}

test "the walls around the artwork and around the courier both count" {
  ferry = "vehicle f; site lounge in f; vehicle t in f; crate c in t"
  expect walls_apart("{ferry}; person p in c; artwork a in c") == 0
  expect walls_apart("{ferry}; person p in t; artwork a in c") == 1
  expect walls_apart("{ferry}; person p in f; artwork a in c") == 2
  expect walls_apart("{ferry}; person p in lounge; artwork a in c") == 3
  expect walls_apart("{ferry}; person p in c; artwork a in f") == 2
}

test "a courier who carries the artwork is close, even outside" {
  expect walls_apart("person p; artwork a in p") == 0
  expect walls_apart("person p; crate c in p; artwork a in c") == 1
}

test "no number of walls makes Paris close to London, or the open road close to anything" {
  expect walls_apart("site paris; site london; person p in paris; artwork a in london") is none
  expect walls_apart("person p; artwork a") is none
}
