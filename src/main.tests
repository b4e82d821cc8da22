// These tests run the real main on a simulated machine.
import server/scenarios { CommandResult, run_command, start_command }
import ./command/tool { all_clear, refusal, run_plan, run_plan_file, trouble, with_tool }
import ./model

with scenarios

const loading = "crate case\n  enter truck\nvehicle truck\n  admit case\n"

test "a plan comes from a file or from standard input" {
  expected = all_clear(
    "Moves\n  0:00  move 1  case enters truck\n\n1 move, ending at 0:00: no breaches, nobody left waiting.\n"
  )
  expect run_plan_file(loading) == expected
  expect run_plan(loading) == expected
}

test "the help gives the usage, and says just what gets the exit code 1" {
  with_tool(() => {
    help = run_command("--help").stdout
    expect help.contains("usage")
    expect help.contains("a missed time or anyone left waiting, and with 2")

    // An allowed lapse is a broken condition, and gets 0.
    expect help.contains("with 1 if there was a breach") and not help.contains("broken")
  })
}

test "anyone left waiting makes the exit code 1" {
  stdout = """
    Moves
      0:00  move 1  case enters truck

    Left waiting
      truck is stuck at `release case` (line 5)
        case has nothing more to do

    1 move, ending at 0:00: no breaches, 1 left waiting.

    """
  expect run_plan(loading + "  release case\n") == trouble(stdout)
}

test "a breach makes the exit code 1, though everyone finishes" {
  plan = "condition shelter\n{loading}  provides shelter\nartwork bust in case\n  needs shelter\n"
  stdout = """
    Moves
      0:00  move 1  case enters truck

    Custody of bust
      0:00  start   in case
      0:00  move 1  in case in truck

    Broken conditions
      bust needs shelter (line 8)
        0:00  start   broken
        0:00  move 1  restored when case enters truck, a moment later

    1 move, ending at 0:00: 1 breach, nobody left waiting.

    """
  expect run_plan(plan) == trouble(stdout)
}

test "a file that's missing makes the exit code 2" {
  with_tool(() => {
    expect run_command("x") == refusal("\"x\": no such file or folder")
  })
}

test "a plan that can't be read makes the exit code 2, and nothing is rehearsed" {
  expect run_plan([0xff]) == refusal("the plan isn't UTF-8 text")
  expect run_plan(loading + "fly\nenter van\n") == CommandResult {
    exit_code: 2,
    stderr: """
      rehearse: line 5: no statement begins with `fly`
      rehearse: line 6: nothing named `van` is declared

      """,
  }
}

test "a mistake can't send control characters to the terminal" {
  code = each("\u{1b}[2J", "\u{1b}[8m", "\u{9b}8m", "\u{202e}")

  // In the last plan, the mistake on line 4 quotes a name from line 2.
  plan = each("@", "crate a\nenter @", "condition c\ncrate @\nprovides c\nblocks c")
  result = run_plan(plan.replace("@", code))
  expect result.exit_code == 2
  expect result.stderr.chars.all(char => char == '\n' or not char.is_unsafe_to_print())
}

test "a reader that goes away ends the tool with 141" {
  with_tool([("loading.plan", loading)], () => {
    process = start_command("loading.plan")
    process.close_output()
    expect process.wait_for_exit(1m) == 141
  })
}

const loan: [u8] = embed "../examples/loan.plan"
const loan_report: [u8] = embed "../examples/loan.out"
const flight: [u8] = embed "../examples/flight.plan"
const flight_report: [u8] = embed "../examples/flight.out"
const mishap: [u8] = embed "../examples/mishap.plan"
const mishap_report: [u8] = embed "../examples/mishap.out"

test "the examples print their reports" {
  expect run_plan(loan) == all_clear(loan_report.utf8_lossy())
  expect run_plan(flight) == all_clear(flight_report.utf8_lossy())
  expect run_plan(mishap) == trouble(mishap_report.utf8_lossy())
}

test "the command prints the model's report, and exits with its verdict" (seed: Int) {
  world = model.random_world(seed)
  exit_code = if world.goes_well() { 0 } else { 1 }
  expect run_plan(world.plan_text()) == CommandResult { exit_code, stdout: world.report() }
}

// Each pair puts one line of the example in another's place, or one word in another's place.
test "a garbled plan is refused or rehearsed, without a panic" (
  line_slips: List<(u8, u8)>,
  word_slip: (u16, u16)?,
) {
  var lines = each(loan, flight).utf8_lossy().lines().map(line => "{line}")
  for (to, from) in line_slips { lines[Int(to) % lines.size] = lines[Int(from) % lines.size] }
  var words = lines.join(" \n ").split(' ').map(word => "{word}")
  if word_slip is some((to, from)) { words[Int(to) % words.size] = words[Int(from) % words.size] }

  plan = parser.parse(words.join(" ")) catch e {
    expect not e.mistakes.is_empty()
    return
  }

  expect report.describe(plan, rehearsal.rehearse(plan)).ends_with("left waiting.\n")
}

test "a number after a name is refused, and isn't taken for a comment" {
  lot = "condition damp\nsite dock\n  provides damp\nartwork lot #12 in dock\n  avoids damp\n"
  advice = "can't be a name, and a comment needs a space after its `#`"
  expect run_plan(lot) == refusal("line 4: `#12` {advice}")
  expect run_plan("crate case\n  admit bust\nartwork bust\n  enter case #B2\n")
    == refusal("line 4: `#B2` {advice}")
}

test "a comment may fill a line or follow a lone #, and may hold any words" {
  plan = """
    #1 of two loans
    ####
    condition damp #
    site dock # see #12 and ##
      provides damp
      #blocks damp
    artwork lot#12 in dock # 12 is its number
      avoids damp

    """
  stdout = """
    Custody of lot#12
      0:00  start  in dock

    Broken conditions
      lot#12 avoids damp (line 8)
        0:00  start  broken, and never restored

    0 moves, ending at 0:00: 1 breach, nobody left waiting.

    """
  expect run_plan(plan) == trouble(stdout)
}

test "a condition that's declared in two spellings is refused" {
  damp = "condition damp\ncondition Damp\nsite dock\n  provides Damp\nartwork bust in dock\n  avoids damp\n"
  mist = "condition buée\nsite quai\n  provides BUÉE\nartwork buste in quai\n  avoids buée\ncondition BUÉE\n"
  expect run_plan(damp) == refusal("line 2: `Damp` differs only in capitals from `damp`, on line 1")
  expect run_plan(mist) == refusal("line 6: `BUÉE` differs only in capitals from `buée`, on line 1")
}

test "accents tell conditions apart, and capitals tell places apart" {
  conditions = "condition buée\ncondition buee\ncondition buée\n"
  places = "site Dock\n  provides buee\ncrate dock in Dock\n  avoids buée\n"
  expect run_plan(conditions + places)
    == all_clear("0 moves, ending at 0:00: no breaches, nobody left waiting.\n")
}

test "a plan with no places is refused" {
  plan = each("", " \n\n", "# The spring loan\ncondition climate\n", "\u{feff}#site dock")
  expect run_plan(plan) == refusal("the plan has no places")
  expect run_plan_file(plan) == refusal("the plan has no places")
}

test "a plan with faulty lines and no places is refused for those lines alone" {
  expect run_plan("condition dry\nsight dock\n")
    == refusal("line 2: no statement begins with `sight`")
}

test "one place is enough for a plan" {
  kind = each("site", "vehicle", "crate", "person")
  expect run_plan("{kind} a")
    == all_clear("0 moves, ending at 0:00: no breaches, nobody left waiting.\n")
}

test "each line's lapses are judged by its own allowance" {
  plan = """
    condition climate
    site store
      provides climate
      release bust
      admit bust
      release bust
      admit bust
      release bust
      admit bust
    artwork bust in store
      needs climate except 15m at a time
      needs climate except 1h at a time and 31m in all
      needs climate except 1h 30m in all
      leave store
      wait 15m
      enter store
      leave store
      wait 16m
      enter store
      leave store
      wait 5m
      enter store
    """
  stdout = """
    Moves
      0:00  move 1  bust leaves store
      0:15  move 2  bust enters store
      0:15  move 3  bust leaves store
      0:31  move 4  bust enters store
      0:31  move 5  bust leaves store
      0:36  move 6  bust enters store

    Custody of bust
      0:00  start   in store
      0:00  move 1  outside
      0:15  move 2  in store
      0:15  move 3  outside
      0:31  move 4  in store
      0:31  move 5  outside
      0:36  move 6  in store

    Broken conditions
      bust needs climate except 15m at a time (line 11)
        0:00  move 1  broken when bust leaves store
        0:15  move 2  restored when bust enters store, 15m later (15m in all, allowed)
        0:15  move 3  broken when bust leaves store
        0:31  move 4  restored when bust enters store, 16m later (31m in all, too long)
        0:31  move 5  broken when bust leaves store
        0:36  move 6  restored when bust enters store, 5m later (36m in all, allowed)
      bust needs climate except 1h at a time and 31m in all (line 12)
        0:00  move 1  broken when bust leaves store
        0:15  move 2  restored when bust enters store, 15m later (15m in all, allowed)
        0:15  move 3  broken when bust leaves store
        0:31  move 4  restored when bust enters store, 16m later (31m in all, allowed)
        0:31  move 5  broken when bust leaves store
        0:36  move 6  restored when bust enters store, 5m later (36m in all, too long)

    Allowed lapses
      bust needs climate except 1h 30m in all (line 13)
        0:00  move 1  broken when bust leaves store
        0:15  move 2  restored when bust enters store, 15m later (15m in all, allowed)
        0:15  move 3  broken when bust leaves store
        0:31  move 4  restored when bust enters store, 16m later (31m in all, allowed)
        0:31  move 5  broken when bust leaves store
        0:36  move 6  restored when bust enters store, 5m later (36m in all, allowed)

    6 moves, ending at 0:36: 2 breaches, nobody left waiting.

    """
  expect run_plan(plan) == trouble(stdout)
}

test "an allowance that doesn't say what it limits is refused" {
  plan = "condition climate\nsite store\n  provides climate\nartwork bust in store\n  needs climate except 15m\n"
  forms = "`except TIME at a time`, `except TIME in all` or `except TIME at a time and TIME in all`"
  expect run_plan(plan) == refusal("line 5: expected {forms}")
}

test "a place can't both hold and block a condition" {
  plan = "condition climate\ncrate case\n  holds climate for 8h\n  blocks climate\n"
  expect run_plan(plan) == refusal("line 4: `case` already holds `climate`")
}

test "a crate's reserve and an allowance together get the all clear" {
  plan = """
    condition climate
    site store
      provides climate
      release case
      release anna
    vehicle truck
      provides climate
      admit case
      admit anna
    crate case in store
      holds climate for 3h
      leave store
      wait 3h 10m
      enter truck
    artwork painting in case
      needs climate except 15m at a time
      needs anna within 1 walls except 4h in all
    person anna in store
      leave store
      enter truck
    """
  stdout = """
    Moves
      0:00  move 1  case leaves store
      0:00  move 2  anna leaves store
      3:10  move 3  case enters truck
      3:10  move 4  anna enters truck

    Custody of painting
      0:00  start   in case in store
      0:00  move 1  in case
      3:10  move 3  in case in truck

    Allowed lapses
      painting needs climate except 15m at a time (line 16)
        3:00  hold    broken when case runs out of climate
        3:10  move 3  restored when case enters truck, 10m later (10m in all, allowed)
      painting needs anna within 1 walls except 4h in all (line 17)
        0:00  move 1  broken when case leaves store
        3:10  move 4  restored when anna enters truck, 3h 10m later (3h 10m in all, allowed)

    4 moves, ending at 3:10: no breaches, nobody left waiting.

    """
  expect run_plan(plan) == all_clear(stdout)
}

test "a reserve refills, and runs out before that minute's moves" {
  plan = """
    condition climate
    site store
      provides climate
      release case
      admit case
      release case
      admit case
    crate case in store
      holds climate for 4h
      leave store
      wait 3h
      enter store
      wait 1h
      leave store
      wait 2h
      enter store
    artwork painting in case
      needs climate
      needs climate except 0m at a time
    """
  stdout = """
    Moves
      0:00  move 1  case leaves store
      3:00  move 2  case enters store
      4:00  move 3  case leaves store
      6:00  move 4  case enters store

    Custody of painting
      0:00  start   in case in store
      0:00  move 1  in case
      3:00  move 2  in case in store
      4:00  move 3  in case
      6:00  move 4  in case in store

    Broken conditions
      painting needs climate (line 18)
        6:00  hold    broken when case runs out of climate
        6:00  move 4  restored when case enters store, a moment later

    Allowed lapses
      painting needs climate except 0m at a time (line 19)
        6:00  hold    broken when case runs out of climate
        6:00  move 4  restored when case enters store, a moment later (a moment in all, allowed)

    4 moves, ending at 6:00: 1 breach, nobody left waiting.

    """
  expect run_plan(plan) == trouble(stdout)
}

test "reserves go on draining after the ending time, one after another" {
  plan = """
    condition climate
    site store
      provides climate
      release outer
    crate outer in store
      holds climate for 2h
      admit inner
      leave store
      wait 10m
    crate inner in store
      holds climate for 1000000d
      enter outer
    artwork icon in inner
      needs climate except 2000000d in all
    crate sleeve in outer
      blocks climate
    artwork print in sleeve
      avoids climate
    """
  stdout = """
    Moves
      0:00  move 1  inner enters outer
      0:00  move 2  outer leaves store

    Custody of icon
      0:00  start   in inner in store
      0:00  move 1  in inner in outer in store
      0:00  move 2  in inner in outer

    Custody of print
      0:00  start   in sleeve in outer in store
      0:00  move 2  in sleeve in outer

    Broken conditions
      icon needs climate except 2000000d in all (line 14)
        24000002:00  hold  broken when inner runs out of climate, and never restored

    2 moves, ending at 0:10: 1 breach, nobody left waiting.

    """
  expect run_plan(plan) == trouble(stdout)
}

test "a reserve of a harmful condition draws a lapse out" {
  plan = """
    condition cold
    site hangar
      provides cold
      admit case
      release case
    crate case
      holds cold for 8h
      avoids cold except 2h in all
      wait 1h
      enter hangar
      wait 2h
      leave hangar
      wait 30m
    artwork panel in case
      avoids cold except 3h at a time
    person holds
      admit except
    person except
      needs holds within 0 walls except 5m at a time
      wait 5m
      enter holds
    """
  stdout = """
    Moves
      0:05  move 1  except enters holds
      1:00  move 2  case enters hangar
      3:00  move 3  case leaves hangar

    Custody of panel
      0:00  start   in case
      1:00  move 2  in case in hangar
      3:00  move 3  in case

    Broken conditions
      panel avoids cold except 3h at a time (line 15)
        1:00  move 2  broken when case enters hangar
        5:00  hold    restored when case runs out of cold, 4h later (4h in all, too long)

    Allowed lapses
      case avoids cold except 2h in all (line 8)
        1:00  move 2  broken when case enters hangar
        3:00  move 3  restored when case leaves hangar, 2h later (2h in all, allowed)
      except needs holds within 0 walls except 5m at a time (line 19)
        0:00  start   broken
        0:05  move 1  restored when except enters holds, 5m later (5m in all, allowed)

    3 moves, ending at 3:30: 1 breach, nobody left waiting.

    """
  expect run_plan(plan) == trouble(stdout)
}

test "an empty reserve fills from the one around it" {
  plan = """
    condition climate
    site store
      provides climate
      release outer
    crate outer in store
      holds climate for 2h
      leave store
      admit inner
    crate inner
      holds climate for 8h
      wait 30m
      enter outer
    artwork icon in inner
      needs climate except 30m at a time
    person anna
      open outer
    """
  stdout = """
    Moves
      0:00  move 1  outer leaves store
      0:30  move 2  inner enters outer

    Custody of icon
      0:00  start   in inner
      0:30  move 2  in inner in outer

    Broken conditions
      icon needs climate except 30m at a time (line 14)
        0:00  start   broken
        0:30  move 2  restored when inner enters outer, 30m later (30m in all, allowed)
        3:30  hold    broken when inner runs out of climate, and never restored

    Left waiting
      anna is stuck at `open outer` (line 16)
        outer has nothing more to do

    2 moves, ending at 0:30: 1 breach, 1 left waiting.

    """
  expect run_plan(plan) == trouble(stdout)
}

test "a ferry sails at its time, and its script carries on from then" {
  plan = """
    site calais
      release ferry
    site dover
      admit ferry
    vehicle ferry in calais
      admit truck
      wait until 6:00
      leave calais
      wait 1h 30m
      enter dover
    vehicle truck in calais
      wait 4h 20m
      enter ferry
    artwork painting in truck
    """
  stdout = """
    Moves
      4:20  move 1  truck enters ferry
      6:00  move 2  ferry leaves calais
      7:30  move 3  ferry enters dover

    Custody of painting
      0:00  start   in truck in calais
      4:20  move 1  in truck in ferry in calais
      6:00  move 2  in truck in ferry
      7:30  move 3  in truck in ferry in dover

    3 moves, ending at 7:30: no breaches, nobody left waiting.

    """
  expect run_plan(plan) == all_clear(stdout)
}

test "a time may be on a later day, and counts toward the ending time" {
  plan = """
    site museum
      wait until 09:00
      admit truck
      wait until 33:00
      release truck
    vehicle truck
      wait 7h
      enter museum
      leave museum
      wait until 37:10
    """
  stdout = """
    Moves
       9:00  move 1  truck enters museum
      33:00  move 2  truck leaves museum

    2 moves, ending at 37:10: no breaches, nobody left waiting.

    """
  expect run_plan(plan) == all_clear(stdout)
}

test "waits that end at one time leave a tie to the order of declaration" {
  plan = """
    vehicle lift
      wait until 0:00
      admit anyone
      admit anyone
      admit anyone
    person anna
      wait until 2:00
      enter lift
    person ben
      wait 2h
      wait until 2:00
      enter lift
    person cleo
      wait until 1:59
      enter lift
    """
  stdout = """
    Moves
      1:59  move 1  cleo enters lift
      2:00  move 2  anna enters lift
      2:00  move 3  ben enters lift

    3 moves, ending at 2:00: no breaches, nobody left waiting.

    """
  expect run_plan(plan) == all_clear(stdout)
}

test "a reserve drains during a wait until a time" {
  plan = """
    condition climate
    site terminal
      provides climate
      release case
    vehicle plane
      provides climate
      wait until 4:10
      admit case
    crate case in terminal
      holds climate for 3h
      wait until 1:00
      leave terminal
      enter plane
    artwork painting in case
      needs climate except 15m at a time
    """
  stdout = """
    Moves
      1:00  move 1  case leaves terminal
      4:10  move 2  case enters plane

    Custody of painting
      0:00  start   in case in terminal
      1:00  move 1  in case
      4:10  move 2  in case in plane

    Allowed lapses
      painting needs climate except 15m at a time (line 15)
        4:00  hold    broken when case runs out of climate
        4:10  move 2  restored when case enters plane, 10m later (10m in all, allowed)

    2 moves, ending at 4:10: no breaches, nobody left waiting.

    """
  expect run_plan(plan) == all_clear(stdout)
}

test "a place can be named like a time" {
  plan = """
    vehicle truck
      admit 9:30
      wait until 9:30 in truck
      wait until 9:30
      admit anna
    crate 9:30
      wait 5m
      enter truck
    person anna
      wait until 9:30 in truck
      enter truck
      leave truck
    """
  stdout = """
    Moves
      0:05  move 1  9:30 enters truck
      9:30  move 2  anna enters truck

    Left waiting
      anna is stuck at `leave truck` (line 12)
        truck has nothing more to do

    2 moves, ending at 9:30: no breaches, 1 left waiting.

    """
  expect run_plan(plan) == trouble(stdout)
}

test "a time that's miswritten, or takes the waits over their limit, is refused" {
  forms = "`wait until NAME in PLACE`, `wait until NAME not in PLACE`, or a time that the clock can count, as in `wait until 6:00`"
  expect run_plan("site dock\n  wait until 6:59\n  wait until 6:60\n")
    == refusal("line 3: expected {forms}")
  expect run_plan("site dock\n  wait until 6:5\n") == refusal("line 2: expected {forms}")
  expect run_plan("site dock\n  wait until 153722867280912930:07\nvehicle truck\n  wait 1m\n")
    == refusal("line 4: the waits add up to more than the clock can count")
}

test "a time that has gone by can't pass a night outside off as a moment" {
  plan = """
    condition cool
    site store
      provides cool
      release bust
      admit bust
    artwork bust in store
      needs cool except 15m at a time
      wait 20h
      leave store
      wait until 6:00
      enter store
    """
  stdout = """
    Moves
      20:00  move 1  bust leaves store
      20:00  move 2  bust enters store

    Custody of bust
       0:00  start   in store
      20:00  move 1  outside
      20:00  move 2  in store

    Allowed lapses
      bust needs cool except 15m at a time (line 7)
        20:00  move 1  broken when bust leaves store
        20:00  move 2  restored when bust enters store, a moment later (a moment in all, allowed)

    Missed times
      bust comes to `wait until 6:00` (line 10) at 20:00, 14h late

    2 moves, ending at 20:00: no breaches, 1 missed time, nobody left waiting.

    """
  expect run_plan(plan) == trouble(stdout)
}

test "missed times are listed by line, and not in the order that they were missed" {
  plan = """
    site calais
      release ferry
    vehicle ferry in calais
      admit truck
      wait until 06:00 # sailing
      leave calais
    vehicle truck in calais
      wait 2h 1m
      wait until 2:00
      wait until 31:30
      enter ferry
      leave ferry
      wait until 1:00
    """
  stdout = """
    Moves
      31:30  move 1  truck enters ferry
      31:30  move 2  ferry leaves calais

    Missed times
      ferry comes to `wait until 06:00` (line 5) at 31:30, 1d 1h 30m late
      truck comes to `wait until 2:00` (line 9) at 2:01, 1m late

    Left waiting
      truck is stuck at `leave ferry` (line 12)
        ferry has nothing more to do

    2 moves, ending at 31:30: no breaches, 2 missed times, 1 left waiting.

    """
  expect run_plan(plan) == trouble(stdout)
}

test "one place can miss several times in a row" {
  plan = """
    person anna
      wait until 8:00
      wait until 7:15
      wait until 0:00
    """
  stdout = """
    Missed times
      anna comes to `wait until 7:15` (line 3) at 8:00, 45m late
      anna comes to `wait until 0:00` (line 4) at 8:00, 8h late

    0 moves, ending at 8:00: no breaches, 2 missed times, nobody left waiting.

    """
  expect run_plan(plan) == trouble(stdout)
}

test "coming exactly on time misses nothing, and nor does a delay after the step" {
  plan = """
    site museum
      wait until 9:00
      admit truck
    vehicle truck
      wait 10h
      wait until 10:00
      enter museum
    """
  stdout = """
    Moves
      10:00  move 1  truck enters museum

    1 move, ending at 10:00: no breaches, nobody left waiting.

    """
  expect run_plan(plan) == all_clear(stdout)
}

test "a page break at the top of a plan doesn't put a mistake's line number out" {
  expect run_plan("\u{c}site s\nbad\n") == refusal("line 2: no statement begins with `bad`")
}

test "page breaks don't put a report's line numbers out" {
  plan = "\u{c}site dock\r\u{c}\u{c}vehicle truck\renter dock\r"
  stdout = """
    Left waiting
      truck is stuck at `enter dock` (line 3)
        dock has nothing more to do

    0 moves, ending at 0:00: no breaches, 1 left waiting.

    """
  expect run_plan(plan) == trouble(stdout)
}

test "a line that looks like an outer place's isn't given to an inner one" {
  plan = "condition rain\nsite yard\n  artwork bust in yard\n    avoids rain\n  provides rain\n"
  expect run_plan(plan)
    == refusal("line 5: this line belongs to `bust`, so indent it further or move it")
}

test "indentation is free but for the statements of a nested declaration" {
  plan = "  site yard\n  provides rain\n    artwork bust in yard\n# Marble\ncondition rain\n\n     avoids rain\n  person anna\nwait 5m\n"
  stdout = """
    Custody of bust
      0:00  start  in yard

    Broken conditions
      bust avoids rain (line 7)
        0:00  start  broken, and never restored

    0 moves, ending at 0:05: 1 breach, nobody left waiting.

    """
  expect run_plan(plan) == trouble(stdout)
}

test "a crate that's opened at customs keeps its reserve" {
  plan = """
    condition climate
    site terminal
      provides climate
      release case
    crate case in terminal
      holds climate for 2h
      leave terminal
      yield to officer
      admit tray
      enter truck
    crate tray in case
      wait until tray not in case
      wait 10m
      enter case
    artwork icon in tray
      needs climate except 15m at a time
    person officer
      wait 30m
      open case
    vehicle truck
      provides climate
      wait until 1:59
      admit case
    """
  stdout = """
    Moves
      0:00  move 1  case leaves terminal
      0:30  move 2  officer opens case
      0:40  move 3  tray enters case
      1:59  move 4  case enters truck

    Custody of icon
      0:00  start   in tray in case in terminal
      0:00  move 1  in tray in case
      0:30  move 2  in tray
      0:40  move 3  in tray in case
      1:59  move 4  in tray in case in truck

    Allowed lapses
      icon needs climate except 15m at a time (line 16)
        0:30  move 2  broken when officer opens case
        0:40  move 3  restored when tray enters case, 10m later (10m in all, allowed)

    4 moves, ending at 1:59: no breaches, nobody left waiting.

    """
  expect run_plan_file(plan) == all_clear(stdout)
}

test "each place that's left waiting is given its own reason" {
  plan = """
    site store
      release anyone
      release anyone
    crate case in store
      enter truck
    vehicle truck
      admit anna
    person anna in store
      leave store
      wait until case in truck
      wait until 0:00
    """
  stdout = """
    Moves
      0:00  move 1  anna leaves store

    Left waiting
      store is stuck at `release anyone` (line 3)
        nobody within reach is asking
      case is stuck at `enter truck` (line 5)
        out of reach: case is in store, and truck is outside
      truck is stuck at `admit anna` (line 7)
        anna is at `wait until case in truck` (line 10)
      anna is stuck at `wait until case in truck` (line 10)
        case is in store

    1 move, ending at 0:00: no breaches, 4 left waiting.

    """
  expect run_plan(plan) == trouble(stdout)
}

test "a need for a companion counts the walls around both, and takes a shared roof" {
  plan = """
    vehicle ferry
    site lounge in ferry
      admit anna
    vehicle truck in ferry
      release anna
    crate case in truck
    artwork nude in case
      needs anna within 2 walls
      needs anna within 3 walls
    person anna in truck
      leave truck
      wait 5m
      enter lounge
    person ben
      needs ferry within 9 walls
    """
  stdout = """
    Moves
      0:00  move 1  anna leaves truck
      0:05  move 2  anna enters lounge

    Custody of nude
      0:00  start  in case in truck in ferry

    Broken conditions
      nude needs anna within 2 walls (line 8)
        0:05  move 2  broken when anna enters lounge, and never restored
      ben needs ferry within 9 walls (line 15)
        0:00  start  broken, and never restored

    2 moves, ending at 0:05: 2 breaches, nobody left waiting.

    """
  expect run_plan(plan) == trouble(stdout)
}

test "a cue may be that something has gone, and the last wait counts toward the ending time" {
  plan = """
    site store
      release case
      admit case
      wait until 2:00
      open case
    crate case in store
      wait 1h
      leave store
      enter store
      yield to anyone
    artwork bust in case
    person guard in store
      wait until bust not in store
      wait 2h
    """
  stdout = """
    Moves
      1:00  move 1  case leaves store
      1:00  move 2  case enters store
      2:00  move 3  store opens case

    Custody of bust
      0:00  start   in case in store
      1:00  move 1  in case
      1:00  move 2  in case in store
      2:00  move 3  in store

    3 moves, ending at 3:00: no breaches, nobody left waiting.

    """
  expect run_plan(plan) == all_clear(stdout)
}

test "a need that's written twice is judged twice, each against its own total" {
  plan = """
    condition cool
    site store
      provides cool
      release van
      admit van
      release van
      admit van
    vehicle van in store
      needs cool except 10m in all
      needs cool except 10m in all
      leave store
      wait 11m
      enter store
      leave store
      enter store
    """
  stdout = """
    Moves
      0:00  move 1  van leaves store
      0:11  move 2  van enters store
      0:11  move 3  van leaves store
      0:11  move 4  van enters store

    Broken conditions
      van needs cool except 10m in all (line 9)
        0:00  move 1  broken when van leaves store
        0:11  move 2  restored when van enters store, 11m later (11m in all, too long)
        0:11  move 3  broken when van leaves store
        0:11  move 4  restored when van enters store, a moment later (11m in all, too long)
      van needs cool except 10m in all (line 10)
        0:00  move 1  broken when van leaves store
        0:11  move 2  restored when van enters store, 11m later (11m in all, too long)
        0:11  move 3  broken when van leaves store
        0:11  move 4  restored when van enters store, a moment later (11m in all, too long)

    4 moves, ending at 0:11: 4 breaches, nobody left waiting.

    """
  expect run_plan(plan) == trouble(stdout)
}

test "a stray # is reported in place of a misplaced line" {
  plan = "condition rain\nsite yard\n  artwork bust in yard\n  provides #rain\n"
  expect run_plan(plan)
    == refusal("line 4: `#rain` can't be a name, and a comment needs a space after its `#`")
}

test "a misplaced line is reported in place of an unknown name" {
  plan = "site yard\n  artwork bust in yard\n  release nobody\n"
  expect run_plan(plan)
    == refusal("line 3: this line belongs to `bust`, so indent it further or move it")
}

test "a wait that takes the waits and holds over their limit is refused" {
  plan = "condition dry\ncrate case\n  holds dry for 1m\n  wait 9223372036854775807m\n"
  expect run_plan(plan)
    == refusal("line 4: the waits and holds add up to more than the clock can count")
}
