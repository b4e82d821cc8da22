// Holds and their reserves, as the command reports them.
import server/scenarios
import ./tool { all_clear, refusal, run_plan, run_plan_file, trouble }

with scenarios

test "a crate's reserve and an allowance together get the all clear" {
  plan = """
    condition climate
    site store
      provides climate
      release case
      release anna
    vehicle truck
      provides climate
      admit case
      admit anna
    crate case in store
      holds climate for 3h
      leave store
      wait 3h 10m
      enter truck
    artwork painting in case
      needs climate except 15m at a time
      needs anna within 1 walls except 4h in all
    person anna in store
      leave store
      enter truck
    """
  stdout = """
    Moves
      0:00  move 1  case leaves store
      0:00  move 2  anna leaves store
      3:10  move 3  case enters truck
      3:10  move 4  anna enters truck

    Custody of painting
      0:00  start   in case in store
      0:00  move 1  in case
      3:10  move 3  in case in truck

    Allowed lapses
      painting needs climate except 15m at a time (line 16)
        3:00  hold    broken when case runs out of climate
        3:10  move 3  restored when case enters truck, 10m later (10m in all, allowed)
      painting needs anna within 1 walls except 4h in all (line 17)
        0:00  move 1  broken when case leaves store
        3:10  move 4  restored when anna enters truck, 3h 10m later (3h 10m in all, allowed)

    4 moves, ending at 3:10: no breaches, nobody left waiting.

    """
  expect run_plan(plan) == all_clear(stdout)
}

test "a reserve refills, and runs out before that minute's moves" {
  plan = """
    condition climate
    site store
      provides climate
      release case
      admit case
      release case
      admit case
    crate case in store
      holds climate for 4h
      leave store
      wait 3h
      enter store
      wait 1h
      leave store
      wait 2h
      enter store
    artwork painting in case
      needs climate
      needs climate except 0m at a time
    """
  stdout = """
    Moves
      0:00  move 1  case leaves store
      3:00  move 2  case enters store
      4:00  move 3  case leaves store
      6:00  move 4  case enters store

    Custody of painting
      0:00  start   in case in store
      0:00  move 1  in case
      3:00  move 2  in case in store
      4:00  move 3  in case
      6:00  move 4  in case in store

    Broken conditions
      painting needs climate (line 18)
        6:00  hold    broken when case runs out of climate
        6:00  move 4  restored when case enters store, a moment later

    Allowed lapses
      painting needs climate except 0m at a time (line 19)
        6:00  hold    broken when case runs out of climate
        6:00  move 4  restored when case enters store, a moment later (a moment in all, allowed)

    4 moves, ending at 6:00: 1 breach, nobody left waiting.

    """
  expect run_plan(plan) == trouble(stdout)
}

test "a reserve drains during a wait until a time" {
  plan = """
    condition climate
    site terminal
      provides climate
      release case
    vehicle plane
      provides climate
      wait until 4:10
      admit case
    crate case in terminal
      holds climate for 3h
      wait until 1:00
      leave terminal
      enter plane
    artwork painting in case
      needs climate except 15m at a time
    """
  stdout = """
    Moves
      1:00  move 1  case leaves terminal
      4:10  move 2  case enters plane

    Custody of painting
      0:00  start   in case in terminal
      1:00  move 1  in case
      4:10  move 2  in case in plane

    Allowed lapses
      painting needs climate except 15m at a time (line 15)
        4:00  hold    broken when case runs out of climate
        4:10  move 2  restored when case enters plane, 10m later (10m in all, allowed)

    2 moves, ending at 4:10: no breaches, nobody left waiting.

    """
  expect run_plan(plan) == all_clear(stdout)
}

test "an empty reserve fills from the one around it" {
  plan = """
    condition climate
    site store
      provides climate
      release outer
    crate outer in store
      holds climate for 2h
      leave store
      admit inner
    crate inner
      holds climate for 8h
      wait 30m
      enter outer
    artwork icon in inner
      needs climate except 30m at a time
    person anna
      open outer
    """
  stdout = """
    Moves
      0:00  move 1  outer leaves store
      0:30  move 2  inner enters outer

    Custody of icon
      0:00  start   in inner
      0:30  move 2  in inner in outer

    Broken conditions
      icon needs climate except 30m at a time (line 14)
        0:00  start   broken
        0:30  move 2  restored when inner enters outer, 30m later (30m in all, allowed)
        3:30  hold    broken when inner runs out of climate, and never restored

    Left waiting
      anna is stuck at `open outer` (line 16)
        outer has nothing more to do

    2 moves, ending at 0:30: 1 breach, 1 left waiting.

    """
  expect run_plan(plan) == trouble(stdout)
}

test "reserves go on draining after the ending time, one after another" {
  plan = """
    condition climate
    site store
      provides climate
      release outer
    crate outer in store
      holds climate for 2h
      admit inner
      leave store
      wait 10m
    crate inner in store
      holds climate for 1000000d
      enter outer
    artwork icon in inner
      needs climate except 2000000d in all
    crate sleeve in outer
      blocks climate
    artwork print in sleeve
      avoids climate
    """
  stdout = """
    Moves
      0:00  move 1  inner enters outer
      0:00  move 2  outer leaves store

    Custody of icon
      0:00  start   in inner in store
      0:00  move 1  in inner in outer in store
      0:00  move 2  in inner in outer

    Custody of print
      0:00  start   in sleeve in outer in store
      0:00  move 2  in sleeve in outer

    Broken conditions
      icon needs climate except 2000000d in all (line 14)
        24000002:00  hold  broken when inner runs out of climate, and never restored

    2 moves, ending at 0:10: 1 breach, nobody left waiting.

    """
  expect run_plan(plan) == trouble(stdout)
}

test "a reserve of a harmful condition draws a lapse out" {
  plan = """
    condition cold
    site hangar
      provides cold
      admit case
      release case
    crate case
      holds cold for 8h
      avoids cold except 2h in all
      wait 1h
      enter hangar
      wait 2h
      leave hangar
      wait 30m
    artwork panel in case
      avoids cold except 3h at a time
    person holds
      admit except
    person except
      needs holds within 0 walls except 5m at a time
      wait 5m
      enter holds
    """
  stdout = """
    Moves
      0:05  move 1  except enters holds
      1:00  move 2  case enters hangar
      3:00  move 3  case leaves hangar

    Custody of panel
      0:00  start   in case
      1:00  move 2  in case in hangar
      3:00  move 3  in case

    Broken conditions
      panel avoids cold except 3h at a time (line 15)
        1:00  move 2  broken when case enters hangar
        5:00  hold    restored when case runs out of cold, 4h later (4h in all, too long)

    Allowed lapses
      case avoids cold except 2h in all (line 8)
        1:00  move 2  broken when case enters hangar
        3:00  move 3  restored when case leaves hangar, 2h later (2h in all, allowed)
      except needs holds within 0 walls except 5m at a time (line 19)
        0:00  start   broken
        0:05  move 1  restored when except enters holds, 5m later (5m in all, allowed)

    3 moves, ending at 3:30: 1 breach, nobody left waiting.

    """
  expect run_plan(plan) == trouble(stdout)
}

test "a crate that's opened at customs keeps its reserve" {
  plan = """
    condition climate
    site terminal
      provides climate
      release case
    crate case in terminal
      holds climate for 2h
      leave terminal
      yield to officer
      admit tray
      enter truck
    crate tray in case
      wait until tray not in case
      wait 10m
      enter case
    artwork icon in tray
      needs climate except 15m at a time
    person officer
      wait 30m
      open case
    vehicle truck
      provides climate
      wait until 1:59
      admit case
    """
  stdout = """
    Moves
      0:00  move 1  case leaves terminal
      0:30  move 2  officer opens case
      0:40  move 3  tray enters case
      1:59  move 4  case enters truck

    Custody of icon
      0:00  start   in tray in case in terminal
      0:00  move 1  in tray in case
      0:30  move 2  in tray
      0:40  move 3  in tray in case
      1:59  move 4  in tray in case in truck

    Allowed lapses
      icon needs climate except 15m at a time (line 16)
        0:30  move 2  broken when officer opens case
        0:40  move 3  restored when tray enters case, 10m later (10m in all, allowed)

    4 moves, ending at 1:59: no breaches, nobody left waiting.

    """
  expect run_plan_file(plan) == all_clear(stdout)
}

test "a place can't both hold and block a condition" {
  plan = "condition climate\ncrate case\n  holds climate for 8h\n  blocks climate\n"
  expect run_plan(plan) == refusal("line 4: `case` already holds `climate`")
}

test "a wait that takes the waits and holds over their limit is refused" {
  plan = "condition dry\ncrate case\n  holds dry for 1m\n  wait 9223372036854775807m\n"
  expect run_plan(plan)
    == refusal("line 4: the waits and holds add up to more than the clock can count")
}
