// shares [FILE] --on DATE [--json]
//
// Reads an agreement as JSON, settles it, and prints the result.
import cli
import io
import json
import shares { Agreement }
import system
import time { Date }
import ../report

// Resettles a collaboration's cost sharing. FILE is the agreement, or else standard input is.
data Options {
  file: cli.File?,
  on: Date,       // settle as of the end of this day, such as 2027-01-06
  as_json: Bool,  // print JSON in place of tables
}

Options is cli.Cli { file as "FILE", on as "--on DATE", as_json as "--json" }

fn read_input(file: cli.File?) -> List<u8> { io.reader_or_stdin(file?.path()).read_all() }

fn report_error(exit_code: u8, message: Str) -> u8 {
  io.report(exit_code, "shares: {system.unquoted_line(message)}")
}

fn main() -> u8 {
  options = cli.read<Options>("shares") catch e { return cli.report(e) }
  input = read_input(options.file) catch e { return report_error(2, "{e}") }
  agreement = json.decode_strict<Agreement>(input) catch e { return report_error(1, "{e}") }
  settled = shares.settle(agreement, options.on) catch e { return report_error(1, "{e}") }

  output = if options.as_json {
    json.pretty(json.encode(settled)) + "\n"
  } else {
    report.text(settled)
  }

  io.with_stdout(add => add(output)) catch e {
    return report_error(3, "the output is incomplete: {e}")
  }

  0
}
