// Needs and their allowances, as the command reports them.
import server/scenarios
import ./tool { refusal, run_plan, trouble }

with scenarios

test "a need for a companion counts the walls around both, and takes a shared roof" {
  plan = """
    vehicle ferry
    site lounge in ferry
      admit anna
    vehicle truck in ferry
      release anna
    crate case in truck
    artwork nude in case
      needs anna within 2 walls
      needs anna within 3 walls
    person anna in truck
      leave truck
      wait 5m
      enter lounge
    person ben
      needs ferry within 9 walls
    """
  stdout = """
    Moves
      0:00  move 1  anna leaves truck
      0:05  move 2  anna enters lounge

    Custody of nude
      0:00  start  in case in truck in ferry

    Broken conditions
      nude needs anna within 2 walls (line 8)
        0:05  move 2  broken when anna enters lounge, and never restored
      ben needs ferry within 9 walls (line 15)
        0:00  start  broken, and never restored

    2 moves, ending at 0:05: 2 breaches, nobody left waiting.

    """
  expect run_plan(plan) == trouble(stdout)
}

test "each line's lapses are judged by its own allowance" {
  plan = """
    condition climate
    site store
      provides climate
      release bust
      admit bust
      release bust
      admit bust
      release bust
      admit bust
    artwork bust in store
      needs climate except 15m at a time
      needs climate except 1h at a time and 31m in all
      needs climate except 1h 30m in all
      leave store
      wait 15m
      enter store
      leave store
      wait 16m
      enter store
      leave store
      wait 5m
      enter store
    """
  stdout = """
    Moves
      0:00  move 1  bust leaves store
      0:15  move 2  bust enters store
      0:15  move 3  bust leaves store
      0:31  move 4  bust enters store
      0:31  move 5  bust leaves store
      0:36  move 6  bust enters store

    Custody of bust
      0:00  start   in store
      0:00  move 1  outside
      0:15  move 2  in store
      0:15  move 3  outside
      0:31  move 4  in store
      0:31  move 5  outside
      0:36  move 6  in store

    Broken conditions
      bust needs climate except 15m at a time (line 11)
        0:00  move 1  broken when bust leaves store
        0:15  move 2  restored when bust enters store, 15m later (15m in all, allowed)
        0:15  move 3  broken when bust leaves store
        0:31  move 4  restored when bust enters store, 16m later (31m in all, too long)
        0:31  move 5  broken when bust leaves store
        0:36  move 6  restored when bust enters store, 5m later (36m in all, allowed)
      bust needs climate except 1h at a time and 31m in all (line 12)
        0:00  move 1  broken when bust leaves store
        0:15  move 2  restored when bust enters store, 15m later (15m in all, allowed)
        0:15  move 3  broken when bust leaves store
        0:31  move 4  restored when bust enters store, 16m later (31m in all, allowed)
        0:31  move 5  broken when bust leaves store
        0:36  move 6  restored when bust enters store, 5m later (36m in all, too long)

    Allowed lapses
      bust needs climate except 1h 30m in all (line 13)
        0:00  move 1  broken when bust leaves store
        0:15  move 2  restored when bust enters store, 15m later (15m in all, allowed)
        0:15  move 3  broken when bust leaves store
        0:31  move 4  restored when bust enters store, 16m later (31m in all, allowed)
        0:31  move 5  broken when bust leaves store
        0:36  move 6  restored when bust enters store, 5m later (36m in all, allowed)

    6 moves, ending at 0:36: 2 breaches, nobody left waiting.

    """
  expect run_plan(plan) == trouble(stdout)
}

test "a need that's written twice is judged twice, each against its own total" {
  plan = """
    condition cool
    site store
      provides cool
      release van
      admit van
      release van
      admit van
    vehicle van in store
      needs cool except 10m in all
      needs cool except 10m in all
      leave store
      wait 11m
      enter store
      leave store
      enter store
    """
  stdout = """
    Moves
      0:00  move 1  van leaves store
      0:11  move 2  van enters store
      0:11  move 3  van leaves store
      0:11  move 4  van enters store

    Broken conditions
      van needs cool except 10m in all (line 9)
        0:00  move 1  broken when van leaves store
        0:11  move 2  restored when van enters store, 11m later (11m in all, too long)
        0:11  move 3  broken when van leaves store
        0:11  move 4  restored when van enters store, a moment later (11m in all, too long)
      van needs cool except 10m in all (line 10)
        0:00  move 1  broken when van leaves store
        0:11  move 2  restored when van enters store, 11m later (11m in all, too long)
        0:11  move 3  broken when van leaves store
        0:11  move 4  restored when van enters store, a moment later (11m in all, too long)

    4 moves, ending at 0:11: 4 breaches, nobody left waiting.

    """
  expect run_plan(plan) == trouble(stdout)
}

test "an allowance that doesn't say what it limits is refused" {
  plan = "condition climate\nsite store\n  provides climate\nartwork bust in store\n  needs climate except 15m\n"
  forms = "`except TIME at a time`, `except TIME in all` or `except TIME at a time and TIME in all`"
  expect run_plan(plan) == refusal("line 5: expected {forms}")
}
