// What `follow` makes of a sheet's rows.
import server/scenarios { CommandResult, run_command, write_file }
import ../main { with_tool }
import ./plain_proofreader { proofread_by_eye }
import ./sample_sheets { leap_day, march, minute_sheet, sydney, vardo }
import ./slips { Slip }
import ./tool { is_row, output_of, without_rows }

const january = "table 51.5 --minutes --from 2027-01-12 --to 2027-01-15"

test "a miscopied row is named by its line, with the row that was due" with scenarios {
  with_tool(() => {
    miscopied = output_of(january).replace("08:00", "09:00")
    expect run_command("follow", input: miscopied) == CommandResult {
      exit_code: 1,
      stderr: "brass: line 14: expected the row \"2027-01-14  08:00\"\n",
    }
  })
}

test "rows that end early or go on too long are refused, after the sheets before them"
    with scenarios {
  last_row = "2027-03-03  06:27:18\n"
  (ending, message) = each(
    ("", "after line 29: the rows ended early, and \"2027-03-03  06:27:18\" was due"),
    (last_row + "2027-03-04  06:26:00\n", "line 31: expected no more rows in this sheet"),
  )

  with_tool(() => {
    right = output_of(january)
    write_file("copy", right + "\n" + march.replace(last_row, ending) + right)
    expect run_command("follow copy")
      == CommandResult { exit_code: 1, stdout: right, stderr: "brass: {message}\n" }
  })
}

test "a row before the first heading can't be read" with scenarios {
  with_tool(() => {
    expect run_command("follow", input: "\n2027-03-01  06:29:54\n" + march) == CommandResult {
      exit_code: 2,
      stderr: "brass: line 2: expected a heading that begins \"Sunrise at latitude\"\n",
    }
  })
}

test "instructions that can't be read print nothing, even after a miscopied row" with scenarios {
  with_tool(() => {
    miscopied = march.replace("06:28", "07:28")
    ran = run_command("follow", input: march + miscopied + march.replace("column 7", "column 8"))
    expect ran.exit_code == 2 and ran.stdout == "" and ran.stderr.contains("line 39:")
  })
}

test "a wrong entry is named before any row, so no time that's out of tolerance is given as due"
    with scenarios {
  with_tool(() => {
    miscopied = march.replace("06:29", "07:29").replace("99922", "99822")
    expect run_command("follow", input: miscopied) == CommandResult {
      exit_code: 1,
      stderr: "brass: at latitude 35, the entry for 2027-03-02 would not be within 30 s of the model\n",
    }
  })
}

test "rows can have any spacing, and a sheet without rows can follow one with them" with scenarios {
  respaced = vardo.lines()
    .map(line => if is_row(line) {
      "\t{line.replace("  ", " ").replace(" day", "   day")} \r\n"
    } else {
      "{line}\r\n"
    })
    .join("")
  with_tool(() => {
    expect run_command("follow", input: respaced + "\n" + without_rows(march))
      == CommandResult { stdout: vardo + "\n" + march }
  })
}

test "rows can stand anywhere among the instructions, in a file as an editor might save it"
    with scenarios {
  lines = leap_day.lines()
  copied = "\u{FEFF}{lines[0]}\r\n  {lines[11]}\r\n{lines[1..6].join("\r\n")}\r\n"
    + "\t{lines[12]}\r\n{lines[6..11].join("\r\n")}\r\n{lines[13]}"
  with_tool(() => {
    expect run_command("follow -", input: copied) == CommandResult { stdout: leap_day }
  })
}

test "a file that's cut between two sheets passes, and so does a sheet that has lost all its rows"
    with scenarios {
  with_tool(() => {
    dates = "--from 2027-01-12 --to 2027-01-15"
    (first, both) = (output_of("table 0 {dates}"), output_of("table 0 51.5 {dates}"))
    expect run_command("follow", input: both[..first.size]) == CommandResult { stdout: first }
    expect run_command("follow", input: first + without_rows(both[first.size..]))
      == CommandResult { stdout: both }
  })
}

test "a spoiled copy of a leap day's sheet is refused for its gravest mistake" with scenarios {
  (copied, exit_code, stdout, message) = each(
    (
      "{leap_day}\n{leap_day}2028-03-02  06:31:30\n",
      u8(1),
      leap_day,
      "line 30: expected no more rows",
    ),
    (
      leap_day
        .replace("column 2  00000", "column 2  00100")
        .replace("06:36:00", "06:37:00")
        .replace("06:33:00", "06:34:40"),
      1,
      "",
      "the entry for 2028-03-01",
    ),
    ("\n2028-02-28  06:36:00\n{leap_day}", 2, "", "line 2: expected a heading"),
    (
      "{leap_day.replace("06:34", "07:34")}\n{leap_day.replace("latitude 40", "latitude 40.0")}",
      2,
      "",
      "line 16: expected \"Sunrise at latitude 40 from",
    ),
  )

  with_tool(() => {
    write_file("copy", copied)
    for ran in [run_command("follow", input: copied), run_command("follow copy")] {
      expect ran.exit_code == exit_code and ran.stdout == stdout and ran.stderr.contains(message)
    }
  })
}

test "a copy passes just if each sheet has no rows or its own, whatever slips were made" (
  slips: List<Slip>,
  count: u8,
) with scenarios {
  sheets: List<Text> = [minute_sheet, vardo, sydney, march]
  var lines = sheets.join("\n").lines().map(line => "{line}")
  for slip in slips.first_items(1 + count % 3) { slip.make(edit lines) }
  with_tool(() => {
    expect run_command("follow", input: lines.join("\n")) == proofread_by_eye(lines, sheets)
  })
}
