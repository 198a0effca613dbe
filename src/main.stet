// The command: reads a rule file, analyzes it and prints the report.
import cli
import io
import system
import ./analysis
import ./parser
import ./report

// Finds possible endless chains among a shop's when-then rules, pairs whose firing order matters,
// and priorities that would settle those. Reads standard input if there's no FILE.
data Options {
  file: cli.File?,
  links: Bool,  // also list which rules trigger which, and the links that were dropped
}

Options is cli.Cli { file as "FILE" }

const problems_found: u8 = 1
const bad_input: u8 = 2
const output_lost: u8 = 3

fn read_input(file: cli.File?) -> List<u8> { io.reader_or_stdin(file?.path()).read_all() }

fn complain(exit_code: u8, message: Str) -> u8 {
  io.report(exit_code, "automations: {system.unquoted_line(message)}")
}

fn main() -> u8 {
  options = cli.read<Options>("automations") catch e { return cli.report(e) }
  input = read_input(options.file) catch e { return complain(bad_input, "{e}") }
  text = input.utf8() else return complain(bad_input, "the rules aren't UTF-8 text")
  set = parser.parse(text) catch e {
    return complain(bad_input, "line {e.line}, column {e.column}: {e.message}")
  }

  if set.rules.is_empty() { return complain(bad_input, "there are no rules to check") }

  found = analysis.analyze(set)
  io.write_stdout(report.write(set, found, options.links)) catch e {
    return complain(output_lost, "the report is incomplete: {e}")
  }

  if found.is_clean() { 0 } else { problems_found }
}
