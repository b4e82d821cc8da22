test "a lapse runs from the first look that finds a need unmet to the next that doesn't" {
  var log = Log.new()
  for move, is_met in [true, false, false, true, true, false] {
    log.record(Occasion { move, time: 0 }, is_met)
  }

  expect log.lapses.map(lapse => (lapse.broken.move, lapse.restored?.move)) == [(1, 3), (5, none)]
}
