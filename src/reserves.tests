import ./shorthand { plan_of }

fn levels(reserves: [Reserve], time: Minutes) -> List<Int> {
  reserves.map(reserve => reserve.level_at(time))
}

const nested = """
  condition cool
  crate outer in s; holds cool for 4m
  crate inner in outer; holds cool for 3m
  """

test "a reserve starts full if its place has the condition, and otherwise empty" {
  time = each(0, 100)
  expect levels(at_start(plan_of("site s; provides cool; {nested}")), time) == [4, 3]
  expect levels(at_start(plan_of("site s; {nested}")), time) == [0, 0]
  expect levels(
    at_start(plan_of("site t; provides cool; site s in t; blocks cool; {nested}")),
    time,
  ) == [0, 0]
}

test "a reserve refills minute for minute, up to full" {
  plan = plan_of("site s; provides cool; {nested}")
  reserves = forecast(plan, plan.start, [0, 1], 10)
  expect List.filled_by(6, later => levels(reserves, 10 + later))
    == [[0, 1], [1, 2], [2, 3], [3, 3], [4, 3], [4, 3]]
}

test "an inner reserve refills while the outer one drains, and then drains itself" {
  plan = plan_of("site s; {nested}")
  reserves = forecast(plan, plan.start, [2, 0], 10)
  expect List.filled_by(6, later => levels(reserves, 10 + later))
    == [[2, 0], [1, 1], [0, 2], [0, 1], [0, 0], [0, 0]]
  expect forecast(plan, plan.start, [4, 2], 10).map(reserve => reserve.runs_out) == [14, 17]
}

test "a move keeps what's in each reserve, whichever of them is declared first" {
  crates = "crate a in s; holds cool for 3m; crate b in s; holds cool for 4m"
  plan = plan_of("condition cool; site s; provides cool; {crates}")
  var nest = copy plan.start
  nest.enter(1, 2)
  nest.leave(2, 0)
  reserves = after_move(plan, nest, at_start(plan), 10)
  expect levels(reserves, 10) == [3, 4]
  expect reserves.map(reserve => reserve.runs_out) == [17, 14]
}
