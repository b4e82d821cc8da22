test "a lapse runs from the first look that finds a need unmet to the next that doesn't" {
  var log = Log.new()
  for move, is_met in [true, false, false, true, true, false] {
    log.record(Occasion { move, time: 0 }, is_met)
  }

  expect log.lapses.map(lapse => (lapse.broken.move, lapse.restored?.move)) == [(1, 3), (5, none)]
}

// Whether each of some lapses of these lengths is allowed. There's only a moment between them.
fn verdicts(lengths: [Minutes], allowance: Allowance?) -> List<Bool> {
  var log = Log.new(), time = 0
  for at, length in lengths {
    log.record(Occasion { move: 2 * at, time }, false)
    time += length
    log.record(Occasion { move: 2 * at + 1, time }, true)
  }

  log.judge(allowance).map(ruling => ruling.is_allowed)
}

test "with no allowance, even a lapse of a moment is a breach" {
  expect verdicts([0, 1], none) == [false, false]
}

test "`at a time` measures each lapse alone" {
  expect verdicts([15, 16, 15], Allowance { at_a_time: 15 }) == [true, false, true]
  expect verdicts([0, 1, 0], Allowance { at_a_time: 0 }) == [true, false, true]
}

test "`in all` counts the breaches too, and once it's passed nothing is allowed" {
  expect verdicts([20, 10, 0, 1, 0], Allowance { at_a_time: 15, in_all: 30 })
    == [false, true, true, false, false]
}

test "no allowance covers a lapse that's never restored" {
  var log = Log.new()
  log.record(Occasion { move: 0, time: 0 }, false)
  forever = Allowance { at_a_time: Int.max_value(), in_all: Int.max_value() }
  expect log.judge(forever).map(ruling => ruling.is_allowed) == [false]
}
