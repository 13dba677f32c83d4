// The plain version of fair_copy.stet, which `follow` has to agree with in every message.
import server/scenarios { CommandResult }
import ./tool { is_row }

// The rule for rows, on the text alone. The copy has the same instructions as the sheets.
pub fn proofread_by_eye(copied: [Text], sheets: [Text]) -> CommandResult {
  var given = List<List<Int>>()
  for at, line in copied {
    if line.starts_with("Sunrise") { given.push([]) }
    if not is_row(line) { continue }
    edit rows = given.last() else return CommandResult {
      exit_code: 2,
      stderr: "brass: line {at + 1}: expected a heading that begins \"Sunrise at latitude\"\n",
    }

    rows.push(at)
  }

  for count, rows in given {
    fault =
      first_fault(copied, rows, sheets[count].lines().filter(line => is_row(line))) else continue
    stdout = sheets[..count].join("\n")
    return CommandResult { exit_code: 1, stdout, stderr: "brass: {fault}\n" }
  }

  CommandResult { stdout: sheets.join("\n") }
}

fn first_fault(copied: [Text], rows: [Int], due: [Str]) -> Text? {
  for day, at in rows {
    row = due.get(day) else return "line {at + 1}: expected no more rows in this sheet"
    if copied[at].words().list() != row.words().list() {
      return "line {at + 1}: expected the row \"{row}\""
    }
  }

  "after line {try rows.last() + 1}: the rows ended early, and \"{try due.get(rows.size)}\" was due"
}
