// flowsheet [--exact] [FILE]
import cli
import io
import system
import ./page { make_page }

// Reads a process that's drawn in text, fills in the weights and water figures that its
// measurements determine, and says what to weigh next. A drawing looks like this:
//
// roots 800 kg, 65% water --> [Grate] --> mash
//
// Exits with 1 if measurements conflict, and with 2 if the drawing can't be read.
data Options {
  file: cli.FileOrDash?,  // the drawing, or standard input if it's left out
  exact: Bool,            // give the results as fractions, with no rounding
}

Options is cli.Cli { file as "FILE" }

fn report_error(exit_code: u8, message: Str) -> u8 {
  io.report(exit_code, "flowsheet: {system.unquoted_line(message)}")
}

fn main() -> u8 {
  options = cli.read<Options>("flowsheet") catch e { return cli.report(e) }
  bytes = io.reader_or_stdin(options.file?.path()).read_all() catch e {
    return report_error(2, "{e}")
  }

  input = bytes.utf8() else return report_error(2, "the drawing isn't UTF-8 text")

  page = make_page(input, if options.exact { :exact } else { :rounded }) catch problem {
    place = "line {problem.at.row + 1}, column {problem.at.column + 1}"
    return report_error(2, "{place}: {problem.message}")
  }

  io.with_stdout(add => add(page.text)) catch e {
    return report_error(3, "the output is incomplete: {e}")
  }

  if page.has_conflicts { 1 } else { 0 }
}
