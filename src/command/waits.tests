// Cues, set times, missed times and those left waiting, as the command reports them.
import server/scenarios
import ./tool { all_clear, refusal, run_plan, trouble }

with scenarios

test "a cue may be that something has gone, and the last wait counts toward the ending time" {
  plan = """
    site store
      release case
      admit case
      wait until 2:00
      open case
    crate case in store
      wait 1h
      leave store
      enter store
      yield to anyone
    artwork bust in case
    person guard in store
      wait until bust not in store
      wait 2h
    """
  stdout = """
    Moves
      1:00  move 1  case leaves store
      1:00  move 2  case enters store
      2:00  move 3  store opens case

    Custody of bust
      0:00  start   in case in store
      1:00  move 1  in case
      1:00  move 2  in case in store
      2:00  move 3  in store

    3 moves, ending at 3:00: no breaches, nobody left waiting.

    """
  expect run_plan(plan) == all_clear(stdout)
}

test "a ferry sails at its time, and its script carries on from then" {
  plan = """
    site calais
      release ferry
    site dover
      admit ferry
    vehicle ferry in calais
      admit truck
      wait until 6:00
      leave calais
      wait 1h 30m
      enter dover
    vehicle truck in calais
      wait 4h 20m
      enter ferry
    artwork painting in truck
    """
  stdout = """
    Moves
      4:20  move 1  truck enters ferry
      6:00  move 2  ferry leaves calais
      7:30  move 3  ferry enters dover

    Custody of painting
      0:00  start   in truck in calais
      4:20  move 1  in truck in ferry in calais
      6:00  move 2  in truck in ferry
      7:30  move 3  in truck in ferry in dover

    3 moves, ending at 7:30: no breaches, nobody left waiting.

    """
  expect run_plan(plan) == all_clear(stdout)
}

test "a time may be on a later day, and counts toward the ending time" {
  plan = """
    site museum
      wait until 09:00
      admit truck
      wait until 33:00
      release truck
    vehicle truck
      wait 7h
      enter museum
      leave museum
      wait until 37:10
    """
  stdout = """
    Moves
       9:00  move 1  truck enters museum
      33:00  move 2  truck leaves museum

    2 moves, ending at 37:10: no breaches, nobody left waiting.

    """
  expect run_plan(plan) == all_clear(stdout)
}

test "waits that end at one time leave a tie to the order of declaration" {
  plan = """
    vehicle lift
      wait until 0:00
      admit anyone
      admit anyone
      admit anyone
    person anna
      wait until 2:00
      enter lift
    person ben
      wait 2h
      wait until 2:00
      enter lift
    person cleo
      wait until 1:59
      enter lift
    """
  stdout = """
    Moves
      1:59  move 1  cleo enters lift
      2:00  move 2  anna enters lift
      2:00  move 3  ben enters lift

    3 moves, ending at 2:00: no breaches, nobody left waiting.

    """
  expect run_plan(plan) == all_clear(stdout)
}

test "a place can be named like a time" {
  plan = """
    vehicle truck
      admit 9:30
      wait until 9:30 in truck
      wait until 9:30
      admit anna
    crate 9:30
      wait 5m
      enter truck
    person anna
      wait until 9:30 in truck
      enter truck
      leave truck
    """
  stdout = """
    Moves
      0:05  move 1  9:30 enters truck
      9:30  move 2  anna enters truck

    Left waiting
      anna is stuck at `leave truck` (line 12)
        truck has nothing more to do

    2 moves, ending at 9:30: no breaches, 1 left waiting.

    """
  expect run_plan(plan) == trouble(stdout)
}

test "a time that's miswritten, or takes the waits over their limit, is refused" {
  forms = "`wait until NAME in PLACE`, `wait until NAME not in PLACE`, or a time that the clock can count, as in `wait until 6:00`"
  expect run_plan("site dock\n  wait until 6:59\n  wait until 6:60\n")
    == refusal("line 3: expected {forms}")
  expect run_plan("site dock\n  wait until 6:5\n") == refusal("line 2: expected {forms}")
  expect run_plan("site dock\n  wait until 153722867280912930:07\nvehicle truck\n  wait 1m\n")
    == refusal("line 4: the waits add up to more than the clock can count")
}

test "coming exactly on time misses nothing, and nor does a delay after the step" {
  plan = """
    site museum
      wait until 9:00
      admit truck
    vehicle truck
      wait 10h
      wait until 10:00
      enter museum
    """
  stdout = """
    Moves
      10:00  move 1  truck enters museum

    1 move, ending at 10:00: no breaches, nobody left waiting.

    """
  expect run_plan(plan) == all_clear(stdout)
}

test "a time that has gone by can't pass a night outside off as a moment" {
  plan = """
    condition cool
    site store
      provides cool
      release bust
      admit bust
    artwork bust in store
      needs cool except 15m at a time
      wait 20h
      leave store
      wait until 6:00
      enter store
    """
  stdout = """
    Moves
      20:00  move 1  bust leaves store
      20:00  move 2  bust enters store

    Custody of bust
       0:00  start   in store
      20:00  move 1  outside
      20:00  move 2  in store

    Allowed lapses
      bust needs cool except 15m at a time (line 7)
        20:00  move 1  broken when bust leaves store
        20:00  move 2  restored when bust enters store, a moment later (a moment in all, allowed)

    Missed times
      bust comes to `wait until 6:00` (line 10) at 20:00, 14h late

    2 moves, ending at 20:00: no breaches, 1 missed time, nobody left waiting.

    """
  expect run_plan(plan) == trouble(stdout)
}

test "missed times are listed by line, and not in the order that they were missed" {
  plan = """
    site calais
      release ferry
    vehicle ferry in calais
      admit truck
      wait until 06:00 # sailing
      leave calais
    vehicle truck in calais
      wait 2h 1m
      wait until 2:00
      wait until 31:30
      enter ferry
      leave ferry
      wait until 1:00
    """
  stdout = """
    Moves
      31:30  move 1  truck enters ferry
      31:30  move 2  ferry leaves calais

    Missed times
      ferry comes to `wait until 06:00` (line 5) at 31:30, 1d 1h 30m late
      truck comes to `wait until 2:00` (line 9) at 2:01, 1m late

    Left waiting
      truck is stuck at `leave ferry` (line 12)
        ferry has nothing more to do

    2 moves, ending at 31:30: no breaches, 2 missed times, 1 left waiting.

    """
  expect run_plan(plan) == trouble(stdout)
}

test "one place can miss several times in a row" {
  plan = """
    person anna
      wait until 8:00
      wait until 7:15
      wait until 0:00
    """
  stdout = """
    Missed times
      anna comes to `wait until 7:15` (line 3) at 8:00, 45m late
      anna comes to `wait until 0:00` (line 4) at 8:00, 8h late

    0 moves, ending at 8:00: no breaches, 2 missed times, nobody left waiting.

    """
  expect run_plan(plan) == trouble(stdout)
}

test "each place that's left waiting is given its own reason" {
  plan = """
    site store
      release anyone
      release anyone
    crate case in store
      enter truck
    vehicle truck
      admit anna
    person anna in store
      leave store
      wait until case in truck
      wait until 0:00
    """
  stdout = """
    Moves
      0:00  move 1  anna leaves store

    Left waiting
      store is stuck at `release anyone` (line 3)
        nobody within reach is asking
      case is stuck at `enter truck` (line 5)
        out of reach: case is in store, and truck is outside
      truck is stuck at `admit anna` (line 7)
        anna is at `wait until case in truck` (line 10)
      anna is stuck at `wait until case in truck` (line 10)
        case is in store

    1 move, ending at 0:00: no breaches, 4 left waiting.

    """
  expect run_plan(plan) == trouble(stdout)
}
