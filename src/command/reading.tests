// How the command reads a plan's places, comments, conditions, page breaks and indentation.
import server/scenarios
import ./tool { all_clear, refusal, run_plan, run_plan_file, trouble }

with scenarios

test "one place is enough for a plan" {
  kind = each("site", "vehicle", "crate", "person")
  expect run_plan("{kind} a")
    == all_clear("0 moves, ending at 0:00: no breaches, nobody left waiting.\n")
}

test "a plan with no places is refused" {
  plan = each("", " \n\n", "# The spring loan\ncondition climate\n", "\u{feff}#site dock")
  expect run_plan(plan) == refusal("the plan has no places")
  expect run_plan_file(plan) == refusal("the plan has no places")
}

test "a plan with faulty lines and no places is refused for those lines alone" {
  expect run_plan("condition dry\nsight dock\n")
    == refusal("line 2: no statement begins with `sight`")
}

test "a comment may fill a line or follow a lone #, and may hold any words" {
  plan = """
    #1 of two loans
    ####
    condition damp #
    site dock # see #12 and ##
      provides damp
      #blocks damp
    artwork lot#12 in dock # 12 is its number
      avoids damp

    """
  stdout = """
    Custody of lot#12
      0:00  start  in dock

    Broken conditions
      lot#12 avoids damp (line 8)
        0:00  start  broken, and never restored

    0 moves, ending at 0:00: 1 breach, nobody left waiting.

    """
  expect run_plan(plan) == trouble(stdout)
}

test "a number after a name is refused, and isn't taken for a comment" {
  lot = "condition damp\nsite dock\n  provides damp\nartwork lot #12 in dock\n  avoids damp\n"
  advice = "can't be a name, and a comment needs a space after its `#`"
  expect run_plan(lot) == refusal("line 4: `#12` {advice}")
  expect run_plan("crate case\n  admit bust\nartwork bust\n  enter case #B2\n")
    == refusal("line 4: `#B2` {advice}")
}

test "a condition that's declared in two spellings is refused" {
  damp = "condition damp\ncondition Damp\nsite dock\n  provides Damp\nartwork bust in dock\n  avoids damp\n"
  mist = "condition buée\nsite quai\n  provides BUÉE\nartwork buste in quai\n  avoids buée\ncondition BUÉE\n"
  expect run_plan(damp) == refusal("line 2: `Damp` differs only in capitals from `damp`, on line 1")
  expect run_plan(mist) == refusal("line 6: `BUÉE` differs only in capitals from `buée`, on line 1")
}

test "accents tell conditions apart, and capitals tell places apart" {
  conditions = "condition buée\ncondition buee\ncondition buée\n"
  places = "site Dock\n  provides buee\ncrate dock in Dock\n  avoids buée\n"
  expect run_plan(conditions + places)
    == all_clear("0 moves, ending at 0:00: no breaches, nobody left waiting.\n")
}

test "a page break at the top of a plan doesn't put a mistake's line number out" {
  expect run_plan("\u{c}site s\nbad\n") == refusal("line 2: no statement begins with `bad`")
}

test "page breaks don't put a report's line numbers out" {
  plan = "\u{c}site dock\r\u{c}\u{c}vehicle truck\renter dock\r"
  stdout = """
    Left waiting
      truck is stuck at `enter dock` (line 3)
        dock has nothing more to do

    0 moves, ending at 0:00: no breaches, 1 left waiting.

    """
  expect run_plan(plan) == trouble(stdout)
}

test "indentation is free but for the statements of a nested declaration" {
  plan = "  site yard\n  provides rain\n    artwork bust in yard\n# Marble\ncondition rain\n\n     avoids rain\n  person anna\nwait 5m\n"
  stdout = """
    Custody of bust
      0:00  start  in yard

    Broken conditions
      bust avoids rain (line 7)
        0:00  start  broken, and never restored

    0 moves, ending at 0:05: 1 breach, nobody left waiting.

    """
  expect run_plan(plan) == trouble(stdout)
}

test "a line that looks like an outer place's isn't given to an inner one" {
  plan = "condition rain\nsite yard\n  artwork bust in yard\n    avoids rain\n  provides rain\n"
  expect run_plan(plan)
    == refusal("line 5: this line belongs to `bust`, so indent it further or move it")
}

test "a misplaced line is reported in place of an unknown name" {
  plan = "site yard\n  artwork bust in yard\n  release nobody\n"
  expect run_plan(plan)
    == refusal("line 3: this line belongs to `bust`, so indent it further or move it")
}

test "a stray # is reported in place of a misplaced line" {
  plan = "condition rain\nsite yard\n  artwork bust in yard\n  provides #rain\n"
  expect run_plan(plan)
    == refusal("line 4: `#rain` can't be a name, and a comment needs a space after its `#`")
}
