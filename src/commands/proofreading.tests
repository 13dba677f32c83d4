// What `follow` makes of a sheet's rows.
import server/scenarios { CommandResult, run_command, write_file }
import ../main { with_tool }
import ./plain_proofreader { proofread_by_eye }
import ./sample_sheets { march, minute_sheet, sydney, vardo }
import ./slips { Slip }
import ./tool { is_row, output_of, without_rows }

const january = "table 51.5 --minutes --from 2027-01-12 --to 2027-01-15"

test "a miscopied row is named by its line, with the row that was due" with scenarios {
  with_tool(() => {
    miscopied = output_of(january).replace("08:00", "09:00")
    expect run_command("follow", input: miscopied) == CommandResult {
      exit_code: 1,
      stderr: "brass: line 14: expected the row \"2027-01-14  08:00\"\n",
    }
  })
}

test "rows that end early or go on too long are refused, after the sheets before them"
    with scenarios {
  last_row = "2027-03-03  06:27:18\n"
  (ending, message) = each(
    ("", "after line 29: the rows ended early, and \"2027-03-03  06:27:18\" was due"),
    (last_row + "2027-03-04  06:26:00\n", "line 31: expected no more rows in this sheet"),
  )

  with_tool(() => {
    right = output_of(january)
    write_file("copy", right + "\n" + march.replace(last_row, ending) + right)
    expect run_command("follow copy")
      == CommandResult { exit_code: 1, stdout: right, stderr: "brass: {message}\n" }
  })
}

test "a row before the first heading can't be read" with scenarios {
  with_tool(() => {
    expect run_command("follow", input: "\n2027-03-01  06:29:54\n" + march) == CommandResult {
      exit_code: 2,
      stderr: "brass: line 2: expected a heading that begins \"Sunrise at latitude\"\n",
    }
  })
}

test "instructions that can't be read print nothing, even after a miscopied row" with scenarios {
  with_tool(() => {
    miscopied = march.replace("06:28", "07:28")
    ran = run_command("follow", input: march + miscopied + march.replace("column 7", "column 8"))
    expect ran.exit_code == 2 and ran.stdout == "" and ran.stderr.contains("line 39:")
  })
}

test "a wrong entry is named before any row, so no time that's out of tolerance is given as due"
    with scenarios {
  with_tool(() => {
    miscopied = march.replace("06:29", "07:29").replace("99922", "99822")
    expect run_command("follow", input: miscopied) == CommandResult {
      exit_code: 1,
      stderr: "brass: at latitude 35, the entry for 2027-03-02 would not be within 30 s of the model\n",
    }
  })
}

test "rows can have any spacing, and a sheet without rows can follow one with them" with scenarios {
  respaced = vardo.lines()
    .map(line => if is_row(line) {
      "\t{line.replace("  ", " ").replace(" day", "   day")} \r\n"
    } else {
      "{line}\r\n"
    })
    .join("")
  with_tool(() => {
    expect run_command("follow", input: respaced + "\n" + without_rows(march))
      == CommandResult { stdout: vardo + "\n" + march }
  })
}

test "a copy passes just if each sheet has no rows or its own, whatever slips were made" (
  slips: List<Slip>,
  count: u8,
) with scenarios {
  sheets: List<Text> = [minute_sheet, vardo, sydney, march]
  var lines = sheets.join("\n").lines().map(line => "{line}")
  for slip in slips.first_items(1 + count % 3) { slip.make(edit lines) }
  with_tool(() => {
    expect run_command("follow", input: lines.join("\n")) == proofread_by_eye(lines, sheets)
  })
}
