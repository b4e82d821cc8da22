// The command's input, exit codes and examples. The tests of each part of the language, as the
// command reports it, are in command/.
import server/scenarios { CommandResult, run_command, start_command }
import ./command/tool { all_clear, refusal, run_plan, run_plan_file, trouble, with_tool }
import ./model/random_plans { random_world }
import ./model/slow_rehearsal { rehearse_slowly }
import ./model/plain_report { model_report }

with scenarios

const loading = "crate case\n  enter truck\nvehicle truck\n  admit case\n"

test "a plan comes from a file or from standard input" {
  expected = all_clear(
    "Moves\n  0:00  move 1  case enters truck\n\n1 move, ending at 0:00: no breaches, nobody left waiting.\n"
  )
  expect run_plan_file(loading) == expected
  expect run_plan(loading) == expected
}

test "the help gives the usage, and says just what gets the exit code 1" {
  with_tool(() => {
    help = run_command("--help").stdout
    expect help.contains("usage")
    expect help.contains("a missed time or anyone left waiting, and with 2")

    // An allowed lapse is a broken condition, and gets 0.
    expect help.contains("with 1 if there was a breach") and not help.contains("broken")
  })
}

test "anyone left waiting makes the exit code 1" {
  stdout = """
    Moves
      0:00  move 1  case enters truck

    Left waiting
      truck is stuck at `release case` (line 5)
        case has nothing more to do

    1 move, ending at 0:00: no breaches, 1 left waiting.

    """
  expect run_plan(loading + "  release case\n") == trouble(stdout)
}

test "a breach makes the exit code 1, though everyone finishes" {
  plan = "condition shelter\n{loading}  provides shelter\nartwork bust in case\n  needs shelter\n"
  stdout = """
    Moves
      0:00  move 1  case enters truck

    Custody of bust
      0:00  start   in case
      0:00  move 1  in case in truck

    Broken conditions
      bust needs shelter (line 8)
        0:00  start   broken
        0:00  move 1  restored when case enters truck, a moment later

    1 move, ending at 0:00: 1 breach, nobody left waiting.

    """
  expect run_plan(plan) == trouble(stdout)
}

test "a file that's missing makes the exit code 2" {
  with_tool(() => {
    expect run_command("x") == refusal("\"x\": no such file or folder")
  })
}

test "a plan that can't be read makes the exit code 2, and nothing is rehearsed" {
  expect run_plan([0xff]) == refusal("the plan isn't UTF-8 text")
  expect run_plan(loading + "fly\nenter van\n") == CommandResult {
    exit_code: 2,
    stderr: """
      rehearse: line 5: no statement begins with `fly`
      rehearse: line 6: nothing named `van` is declared

      """,
  }
}

test "a mistake can't send control characters to the terminal" {
  code = each("\u{1b}[2J", "\u{1b}[8m", "\u{9b}8m", "\u{202e}")

  // In the last plan, the mistake on line 4 quotes a name from line 2.
  plan = each("@", "crate a\nenter @", "condition c\ncrate @\nprovides c\nblocks c")
  result = run_plan(plan.replace("@", code))
  expect result.exit_code == 2
  expect result.stderr.chars.all(char => char == '\n' or not char.is_unsafe_to_print())
}

test "a reader that goes away ends the tool with 141" {
  with_tool([("loading.plan", loading)], () => {
    process = start_command("loading.plan")
    process.close_output()
    expect process.wait_for_exit(1m) == 141
  })
}

const loan: [u8] = embed "../examples/loan.plan"
const loan_report: [u8] = embed "../examples/loan.out"
const flight: [u8] = embed "../examples/flight.plan"
const flight_report: [u8] = embed "../examples/flight.out"
const mishap: [u8] = embed "../examples/mishap.plan"
const mishap_report: [u8] = embed "../examples/mishap.out"

test "the examples print their reports" {
  expect run_plan(loan) == all_clear(loan_report.utf8_lossy())
  expect run_plan(flight) == all_clear(flight_report.utf8_lossy())
  expect run_plan(mishap) == trouble(mishap_report.utf8_lossy())
}

test "the command prints the model's report, and exits with its verdict" (seed: Int) {
  world = random_world(seed)
  exit_code = if rehearse_slowly(world).went_well() { 0 } else { 1 }
  expect run_plan(world.plan_text()) == CommandResult { exit_code, stdout: model_report(world) }
}

// Each pair puts one line of the example in another's place, or one word in another's place.
test "a garbled plan is refused or rehearsed, without a panic" (
  line_slips: List<(u8, u8)>,
  word_slip: (u16, u16)?,
) {
  var lines = each(loan, flight).utf8_lossy().lines().map(line => "{line}")
  for (to, from) in line_slips { lines[Int(to) % lines.size] = lines[Int(from) % lines.size] }
  var words = lines.join(" \n ").split(' ').map(word => "{word}")
  if word_slip is some((to, from)) { words[Int(to) % words.size] = words[Int(from) % words.size] }

  plan = parser.parse(words.join(" ")) catch e {
    expect not e.mistakes.is_empty()
    return
  }

  expect report.describe(plan, rehearsal.rehearse(plan)).ends_with("left waiting.\n")
}
