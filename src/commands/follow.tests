// What `follow` makes of a sheet's instructions.
import server/scenarios { CommandResult, run_command, write_file }
import ../main { with_tool }
import ./sample_sheets {
  around_midnight, london, march, minute_sheet, sydney, three_longitudes, tromso, vardo,
}
import ./tool { expect_followed, output_of, without_rows }

// A sheet for the equator, whose tolerance is so wide that any time is close enough.
fn set_by_hand(days: Int, columns: [Str]) -> Text {
  var text = "Sunrise at latitude 0 from 2027-01-01 to 2027-01-0{days} within 80000 s: 1 reset\n\n"
    + "For {days.with_noun("day", "days")} from 2027-01-01: set the wheels as below,"
    + " then print and crank once a day\n"
  for at in 0..8 {
    text.add("  column {at}  {columns.get(at) else "00000.00000000000"}\n")
  }

  text
}

const london_heading = "Sunrise at latitude 51.5 longitude 0 zone +00:00"
  + " summer last-sun-mar,last-sun-oct from 2027-01-12 to 2027-01-15"
  + " within 120 s, to the minute: 1 reset"

// What follow says of the second of two sheets, which is right but for this heading.
fn refusal_of_heading(heading: Str) -> Text {
  steps = without_rows(minute_sheet).cut('\n').1 else panic("a sheet has several lines")
  ran = run_command(
    "follow",
    input: "{march}{heading}\n{steps}From 2027-01-12: set the dial to +0 s",
  )
  expect ran.exit_code == 2 and ran.stdout == "" and ran.stderr.starts_with("brass: line 15: ")
  ran.stderr.trim_prefix("brass: line 15: ").trim()
}

// Right instructions

test "following the instructions reproduces the table, with or without its rows" with scenarios {
  with_tool(() => {
    wanted = "0 51.5 -66 78.2 90 -t 5 --from 2027-03-01 --to 2028-08-01"
    printed = output_of("table {wanted}")
    write_file("plan", output_of("plan {wanted}"))
    expect output_of("follow plan") == printed
    expect run_command("follow", input: printed) == CommandResult { stdout: printed }

    // The rows come from the engine, and aren't copied from the input.
    expect run_command("follow -", input: printed.replace("  06:", " 06:")).stdout == printed
    expect run_command("follow -", input: printed.replace("  06:", "  07:")).exit_code == 1
  })
}

test "a plan to the minute is its table without the rows, and following it gives them back"
    with scenarios {
  clock = each("", " --longitude 31.11 --zone +01:00 --summer last-sun-mar,last-sun-oct")
  wanted = "0 51.5 -66 70.37 90 --minutes --from 2027-03-01 --to 2028-08-01{clock}"
  with_tool(() => {
    printed = output_of("table {wanted}")
    expect output_of("plan {wanted}") == without_rows(printed)
    expect_followed(printed)
  })
}

test "a clock sheet is followed across the end of a southern summer" with scenarios {
  with_tool(() => expect_followed(sydney))
}

test "sheets in clock time and mean time for the same days each get their own sun" with scenarios {
  with_tool(() => expect_followed(three_longitudes))
}

test "a reset leaves the dial alone, and a negative sum is the day before" with scenarios {
  with_tool(() => expect_followed(vardo))
}

test "a sheet to the minute is followed, and half a minute goes to the later time" with scenarios {
  with_tool(() => expect_followed(minute_sheet))
}

test "the dial is added before the time is rounded" with scenarios {
  with_tool(() => expect_followed(london))
}

test "the day before goes by the rounded time" with scenarios {
  with_tool(() => expect_followed(around_midnight))
}

test "one file can mix sheets to the minute with sheets to the second" with scenarios {
  with_tool(() => {
    write_file("sheets", tromso + "\n" + minute_sheet)
    expect output_of("follow sheets") == tromso + "\n" + minute_sheet
  })
}

test "column 0 may reach its limits, and the other columns and the last crank may overflow"
    with scenarios {
  sheet = set_by_hand(3, ["50000.00000000000", "40000.00000000000", "19999.99999999999"])
    + "2027-01-01  10:06:40 the day before\n"
    + "2027-01-02  21:13:20 the day before\n"
    + "2027-01-03  13:53:19\n"
  with_tool(() => expect_followed(sheet))
}

// Instructions that give a wrong entry

test "a miscopied wheel is caught before its table is printed" with scenarios {
  with_tool(() => {
    miscopied = output_of("plan 51.5 --from 2027-01-01").replace("column 0  29", "column 0  28")
    expect run_command("follow", input: miscopied) == CommandResult {
      exit_code: 1,
      stderr: "brass: at latitude 51.5, the entry for 2027-01-01 would not be within 30 s of the model\n",
    }
  })
}

test "sheets with their own dates are followed up to the first that's wrong" with scenarios {
  with_tool(() => {
    right = output_of("table 0 70 --from 2027-01-01") + "\n" + output_of("table 9 --to 1850-03-04")
    expect run_command("follow", input: right) == CommandResult { stdout: right }

    wrong = output_of("plan 5 --to 1850-03-04").replace("latitude 5", "latitude 50")
    expect run_command("follow", input: right + wrong + right) == CommandResult {
      exit_code: 1,
      stdout: right,
      stderr: "brass: at latitude 50, the entry for 1850-01-01 would not be within 30 s of the model\n",
    }
  })
}

test "a missing change of the dial is a wrong table, and a misdated one can't be read"
    with scenarios {
  with_tool(() => {
    missing = without_rows(sydney).replace("From 2027-04-04: set the dial to -290 s\n", "")
    wrong = run_command("follow", input: missing)
    expect wrong.exit_code == 1 and wrong.stdout == "" and wrong.stderr.contains("2027-04-04")

    unread = run_command("follow", input: missing + "From 2027-04-06: set the dial to -290 s\n")
    expect unread.exit_code == 2 and unread.stdout == "" and unread.stderr.contains("line 13")
  })
}

test "a sheet to the minute is refused for a wrong entry, or for other words in its heading"
    with scenarios {
  (right, wrong, code, message) = each(
    ("column 0  28889", "column 0  27889", 1, "2027-01-12"),
    ("to the minute", "to the hour", 2, "line 1:"),
  )

  with_tool(() => {
    ran = run_command("follow", input: without_rows(minute_sheet).replace(right, wrong))
    expect ran.exit_code == code and ran.stdout == "" and ran.stderr.contains(message)
  })
}

test "times that are right to the second are refused if rounding puts them out of tolerance"
    with scenarios {
  with_tool(() => {
    ran = run_command("follow", input: sydney.replace("1 s:", "1 s, to the minute:"))
    expect ran.exit_code == 1 and ran.stdout == "" and ran.stderr.contains("2027-04-02")
  })
}

test "an overflow of column 0 is a wrong entry, whatever time it goes round to" with scenarios {
  (days, sheet) = each(
    (2, set_by_hand(2, ["49999.00000000000", "00002.00000000000"])),
    (2, set_by_hand(4, ["49999.99999999999", "00000.00000000001"])),
    (2, set_by_hand(2, ["50000.00000000000", "99999.99999999999"])),
    // Here column 1 overflows first, so column 0's own wheels never go round.
    (3, set_by_hand(3, ["70000.00000000000", "49000.00000000000", "11000.00000000000"])),
  )

  with_tool(() => {
    expect run_command("follow", input: march + sheet + march) == CommandResult {
      exit_code: 1,
      stdout: march,
      stderr: "brass: at latitude 0, column 0 overflows on 2027-01-0{days}\n",
    }
  })
}

test "an entry that's out of tolerance is named before a later overflow, but not on its day"
    with scenarios {
  (first, message) = each(
    ("49999", "the entry for 2027-01-01 would not be within 30 s of the model"),
    ("21583", "column 0 overflows on 2027-01-02"),
  )

  sheet = set_by_hand(2, ["{first}.00000000000", "40000.00000000000"]).replace("80000 s", "30 s")
  with_tool(() => {
    expect run_command("follow", input: sheet)
      == CommandResult { exit_code: 1, stderr: "brass: at latitude 0, {message}\n" }
  })
}

// Instructions that can't be read

test "instructions that can't be read are refused" with scenarios {
  with_tool(() => {
    heading = "expected a heading that begins \"Sunrise at latitude\"\n"
    expect run_command("follow", input: "\nhello\n")
      == CommandResult { exit_code: 2, stderr: "brass: line 2: {heading}" }
    expect run_command("follow", input: "")
      == CommandResult { exit_code: 2, stderr: "brass: at the end: {heading}" }
    expect run_command("follow x")
      == CommandResult { exit_code: 2, stderr: "brass: \"x\": no such file or folder\n" }
  })
}

test "the advice on a heading says which part is wrong" with scenarios {
  (right, wrong, advice) = each(
    ("+00:00", "+07:00", "the zone doesn't suit the longitude"),
    ("51.5", "151.5", "expected the latitude, from -90 to 90"),
    ("2027-01-15", "2027-01-35", "expected the dates"),
  )

  with_tool(() => {
    expect refusal_of_heading(london_heading.replace(right, wrong)).contains(advice)
  })
}

test "a heading is quoted both ways if it's unclear whether it's to the minute" with scenarios {
  wrong = london_heading.replace("s, to", each("s,to", "s, To"))
  to_second = london_heading.replace(", to the minute", "")
  with_tool(() => {
    expect refusal_of_heading(wrong) == "expected \"{to_second}\" or \"{london_heading}\""
  })
}
