// Helpers that run the command and pick out what it printed.
import server/scenarios { CommandResult, run_command }

pub fn results(run: CommandResult) -> Text {
  (_, some(text)) = run.stdout.cut_text("== Results ==\n\n") else panic("there are results")
  copy text.trim_end()
}

pub fn refusal(input: Str) -> Text {
  run = run_command("", input: input)
  expect run.exit_code == 2 and run.stdout == ""
  copy run.stderr.trim_prefix("flowsheet: ").trim_end()
}

const pages = embed "pages/"

// Returns what's printed for a drawing. That has to be the whole of this file in pages/, and has
// to come out the same when it's read again.
pub fn checked_page(drawing: Str, file: Str, args: Str = "", exit_code: Int = 0) -> Text {
  page = pages.first_where(((name, _)) => name == file)?.1.utf8() else panic("there's such a page")
  expected = CommandResult { exit_code, stdout: page }
  expect run_command(args, input: drawing) == expected
  expect run_command(args, input: page) == expected
  copy page
}
