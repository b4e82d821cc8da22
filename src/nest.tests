const port = 0
const ferry = 1
const truck = 2
const crate = 3
const painting = 4

fn at_the_port() -> Nest {
  var nest = Nest.new()
  nest.add(none)
  nest.add(port)
  nest.add(port)
  nest.add(truck)
  nest.add(crate)
  nest
}

test "a truck takes its load aboard, out to sea and ashore" {
  var nest = at_the_port()
  expect nest.enclosing(painting) == [crate, truck, port]

  nest.enter(truck, ferry)
  expect nest.enclosing(painting) == [crate, truck, ferry, port]

  nest.leave(ferry, port)
  expect nest.enclosing(painting) == [crate, truck, ferry]

  nest.leave(truck, ferry)
  expect nest.enclosing(painting) == [crate, truck]
  expect nest.enclosing(ferry) == []
}

test "a place isn't beside itself, or beside what it holds" {
  nest = at_the_port()
  expect nest.are_side_by_side(truck, ferry)
  expect not nest.are_side_by_side(truck, truck)
  expect not nest.are_side_by_side(truck, crate)
}
