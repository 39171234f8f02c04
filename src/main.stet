// repeaters --length KM --loss DB/KM ...
//
// Plans an undersea cable's repeaters. It exits with 1 if no design works, with 2 for a mistake in
// the command line, and with 3 if the output was lost.
import cli
import io
import system
import ./options { Options }
import ./planner { Study }
import ./report

fn report_error(exit_code: u8, message: Str) -> u8 {
  io.report(exit_code, "repeaters: {system.unquoted_line(message)}")
}

fn main() -> u8 {
  chosen = cli.read<Options>("repeaters") catch e { return cli.report(e) }
  study = Study.of(chosen.cable())
  recommended = study.recommended()
  var sections = List<Text>()
  if recommended is some(design) { sections.push(report.describe(study.cable, design)) }
  if recommended is not none or chosen.all { sections.push(report.tradeoff(study, chosen.all)) }
  io.write_stdout(sections.join("\n")) catch e {
    return report_error(3, "the output is incomplete: {e.text()}")
  }

  if recommended is none { report_error(1, report.shortfall(study)) } else { 0 }
}
