// Helpers for the tests that run the real main.
import server/scenarios { CommandResult, run_command }

pub fn output_of(arguments: Str) -> Text {
  ran = run_command(arguments)
  expect ran.exit_code == 0 and ran.stderr == ""
  ran.stdout
}

pub fn is_row(line: Str) -> Bool { line.get(0) is some('0'..='9') }

pub fn without_rows(sheets: Str) -> Text {
  sheets.lines().filter(line => not is_row(line)).join("\n") + "\n"
}

pub fn expect_followed(sheets: Str) {
  expect run_command("follow", input: without_rows(sheets)) == CommandResult { stdout: sheets }
}
