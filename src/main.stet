import cli
import io
import system
import ./parser
import ./rehearsal
import ./report

// Rehearses an artwork's journey. Exits with 0 if all went well, with 1 if there was a breach of a
// handling condition, a missed time or anyone left waiting, and with 2 if the plan can't be read.
data Options {
  plan: cli.File?,  // the plan, which is otherwise read from standard input
}

Options is cli.Cli { plan as "PLAN" }

const all_well: u8 = 0
const found_trouble: u8 = 1
const bad_plan: u8 = 2
const output_lost: u8 = 3

fn read_input(file: cli.File?) -> List<u8> { io.reader_or_stdin(file?.path()).read_all() }

fn complain(exit_code: u8, message: Str) -> u8 {
  io.report(exit_code, "rehearse: {system.unquoted_line(message)}")
}

fn main() -> u8 {
  // A verdict comes only with the whole report, and both are of the plan that was read.
  claim every parser.parse(_) returned plan {
    outcome = rehearsal.rehearse(plan)
    result == output_lost
      or (io.printed() == report.describe(plan, outcome).bytes
        and result == if outcome.went_well() { all_well } else { found_trouble })
  }

  // Apart from `--help`, there's no verdict unless the whole input was read as a plan.
  claim cli.read<Options> called
  claim after cli.read<Options>(_, _, _, _, _) returned _ {
    result == bad_plan or any read_input(_) returned bytes {
      any parser.parse(parsed) returned _ { parsed.bytes == bytes }
    }
  }

  claim if parser.parse failed _ { result == bad_plan and io.printed() == [] }

  options = cli.read<Options>("rehearse") catch e { return cli.report(e) }
  input = read_input(options.plan) catch e { return complain(bad_plan, "{e}") }
  text = input.utf8() else return complain(bad_plan, "the plan isn't UTF-8 text")
  plan = parser.parse(text) catch e {
    for mistake in e.mistakes {
      position = if mistake.line is some(line) { "line {line}: " } else { "" }

      // A message may quote the plan, and `print_error` alone would let color codes through.
      io.print_error("rehearse: {position}{system.unquoted_line(mistake.message)}")
    }

    return bad_plan
  }

  outcome = rehearsal.rehearse(plan)
  io.with_stdout(printer => printer(report.describe(plan, outcome))) catch e {
    return complain(output_lost, "the report is incomplete: {e}")
  }

  if outcome.went_well() { all_well } else { found_trouble }
}
