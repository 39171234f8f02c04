// repeaters --length KM --loss DB/KM ...
//
// Plans an undersea cable's repeaters. It exits with 1 if it finds no design that works, with 2 for
// a mistake in the command line, and with 3 if the output was lost.
import cli
import io
import system
import ./options { Options }
import ./planner { Study }
import ./report { Report }

fn report_error(exit_code: u8, message: Str) -> u8 {
  io.report(exit_code, "repeaters: {system.unquoted_line(message)}")
}

fn main() -> u8 {
  // What's printed is the report on the cable that the command line describes.
  claim before io.write_stdout(text) {
    any cli.read<Options>(_, _, _, _, _) returned entered {
      text == Report.of(Study.of(entered.cable()), entered.repeaters, entered.all).text.bytes
    }
  }

  chosen = cli.read<Options>("repeaters") catch e { return cli.report(e) }
  study = Study.of(chosen.cable())
  answer = Report.of(study, chosen.repeaters, chosen.all)
  io.write_stdout(answer.text) catch e {
    return report_error(3, "the output is incomplete: {e.text()}")
  }

  if answer.problem is some(problem) { report_error(1, problem) } else { 0 }
}
