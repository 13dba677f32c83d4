// These tests run the real main on a simulated machine.
import server/scenarios { CommandResult, run_command, start_command, write_file }
import ./input
import ./commands/plain_proofreader { proofread_by_eye }
import ./commands/sample_sheets {
  around_midnight, london, march, minute_sheet, sydney, three_longitudes, tromso, vardo,
}
import ./commands/slips { Slip }
import ./commands/tool { expect_followed, is_row, output_of, without_rows }

fn with_tool(scene: fn()) { scenarios.run(main, autostart: false, scene) }

test "a sheet for each latitude, with the instructions above their rows" with scenarios {
  expected = """
    Sunrise at latitude 69.65 from 2027-05-17 to 2027-05-19 within 30 s: 1 reset

    For 2 days from 2027-05-17: set the wheels as below, then print and crank once a day
      column 0  01939.63464543916
      column 1  98221.37047515713
      column 2  00000.00000000000
      column 3  00000.00000000000
      column 4  00000.00000000000
      column 5  00000.00000000000
      column 6  00000.00000000000
      column 7  00000.00000000000
    2027-05-17  00:32:19
    2027-05-18  00:02:41

    For 1 day from 2027-05-19: leave the engine, and write "no sunrise (midnight sun)"
    2027-05-19  no sunrise (midnight sun)

    Sunrise at latitude -90 from 2027-05-17 to 2027-05-19 within 30 s: 0 resets

    For 3 days from 2027-05-17: leave the engine, and write "no sunrise (polar night)"
    2027-05-17  no sunrise (polar night)
    2027-05-18  no sunrise (polar night)
    2027-05-19  no sunrise (polar night)

    """
  with_tool(() => {
    expect output_of("table 69.65 -90 --from 2027-05-17 --to 2027-05-19") == expected
  })
}

test "a plan is the same sheet without its rows" with scenarios {
  with_tool(() => {
    expect output_of("plan 70 -5 --from 2027-01-01").lines()
      == output_of("table 70 -5 --from 2027-01-01").lines().filter(line => not is_row(line))
  })
}

test "a missing date is the start or the end of the year" with scenarios {
  with_tool(() => {
    year = time.date(Clock.now()).year
    expect output_of("plan 0").contains("from {year}-01-01 to {year}-12-31")
    expect output_of("plan 0 --from 1850-03-04").contains("from 1850-03-04 to 1850-12-31")
    expect output_of("plan 0 --to 1850-03-04").contains("from 1850-01-01 to 1850-03-04")
  })
}

test "the calendar's first and last days can be printed" with scenarios {
  with_tool(() => {
    expect output_of("table 45 --to 0000-01-01").lines().count(line => is_row(line)) == 1
    expect output_of("table 45 --from 9999-12-31").lines().count(line => is_row(line)) == 1
  })
}

test "a wrong command line is refused" with scenarios {
  (arguments, message) = each(
    ("table 90.1", "LATITUDES: has to be from -90 to 90"),
    ("table nan", "LATITUDES has to be a number"),
    ("table", "too few arguments"),
    ("table 0 -t 0", "--tolerance: has to be at least 1 second"),
    ("table 0 --from 2027-02-29", "--from must be a date"),
    ("plan 0 --from 2027-01-02 --to 2027-01-01", "--to is before --from"),
    ("table 0 --longitude 180.1 --zone +12:00", "--longitude: has to be from -180 to 180"),
    ("table 0 --longitude nan --zone +00:00", "--longitude has to be a number"),
    ("table 0 --longitude 0 --zone 00:00", "--zone must be +HH:MM or -HH:MM"),
    ("table 0 --longitude -150 --zone +14:01", "--zone must be +HH:MM or -HH:MM"),
    ("table 0 --longitude 0", "--longitude needs --zone"),
    ("table 0 --zone -01:00", "--zone needs --longitude"),
    ("plan 0 --summer last-sun-mar,last-sun-oct", "--summer needs --longitude and --zone"),
    ("plan 0 --longitude 0 --summer last-sun-mar,last-sun-oct", "--summer needs"),
    ("plan 0 --longitude 0 --zone +00:00 --summer first-sun-mar,last-sun-mar", "--summer must be"),
    (
      "table 40.71 --longitude 74.01 --zone -05:00 --from 2027-01-01",
      "the zone doesn't suit the longitude",
    ),
  )

  with_tool(() => {
    CommandResult { exit_code, stdout, stderr, .. } = run_command(arguments)
    expect exit_code == 2 and stdout == "" and stderr.contains(message)
  })
}

test "following the instructions reproduces the table, with or without its rows" with scenarios {
  with_tool(() => {
    wanted = "0 51.5 -66 78.2 90 -t 5 --from 2027-03-01 --to 2028-08-01"
    printed = output_of("table {wanted}")
    write_file("plan", output_of("plan {wanted}"))
    expect output_of("follow plan") == printed
    expect run_command("follow", input: printed) == CommandResult { stdout: printed }

    // The rows come from the engine, and aren't copied from the input.
    expect run_command("follow -", input: printed.replace("  06:", " 06:")).stdout == printed
    expect run_command("follow -", input: printed.replace("  06:", "  07:")).exit_code == 1
  })
}

test "a miscopied wheel is caught before its table is printed" with scenarios {
  with_tool(() => {
    miscopied = output_of("plan 51.5 --from 2027-01-01").replace("column 0  29", "column 0  28")
    expect run_command("follow", input: miscopied) == CommandResult {
      exit_code: 1,
      stderr: "brass: at latitude 51.5, the entry for 2027-01-01 would not be within 30 s of the model\n",
    }
  })
}

test "instructions that can't be read are refused" with scenarios {
  with_tool(() => {
    heading = "expected a heading that begins \"Sunrise at latitude\"\n"
    expect run_command("follow", input: "\nhello\n")
      == CommandResult { exit_code: 2, stderr: "brass: line 2: {heading}" }
    expect run_command("follow", input: "")
      == CommandResult { exit_code: 2, stderr: "brass: at the end: {heading}" }
    expect run_command("follow x")
      == CommandResult { exit_code: 2, stderr: "brass: \"x\": no such file or folder\n" }
  })
}

test "a wrong line is refused while the input is still open" with scenarios {
  with_tool(() => {
    follower = start_command("follow")
    follower.type_text("hello\n")
    expect follower.wait_for_exit(1m) == 2
    expect follower.stderr().starts_with("brass: line 1: expected a heading")
  })
}

test "so is a mistake on any line, with the same message as if the input had ended" (
  at: u8,
  is_doubled: Bool,
) with scenarios {
  with_tool(() => {
    clock = each("", "--longitude 18.96 --zone +01:00 --summer second-fri-may,last-sun-oct ")
    var lines = output_of("plan 69.65 0 {clock}--from 2027-05-10 --to 2027-05-20")
      .lines()
      .filter_map(line => if line.is_blank() { none } else { some("{line}\n") })
    edit line = lines[at % lines.size]
    line = if is_doubled { line.repeat(2) } else { line.replace("\n", " and so on\n") }

    follower = start_command("follow")
    follower.type_text(lines.join(""))
    expect follower.wait_for_exit(1m) == 2 and follower.stdout() == ""
    expect follower.stderr() == run_command("follow", input: lines.join("")).stderr
  })
}

test "more latitudes than the cores have lanes are printed in order" with scenarios {
  with_tool(() => {
    latitudes = List.filled_by(70, at => "{at * 2 - 60}")
    dates = "--from 2027-01-01 --to 2027-01-20"
    expect output_of("table {latitudes.join(" ")} {dates}")
      == latitudes.map(latitude => output_of("table {latitude} {dates}")).join("\n")
  })
}

test "sheets with their own dates are followed up to the first that's wrong" with scenarios {
  with_tool(() => {
    right = output_of("table 0 70 --from 2027-01-01") + "\n" + output_of("table 9 --to 1850-03-04")
    expect run_command("follow", input: right) == CommandResult { stdout: right }

    wrong = output_of("plan 5 --to 1850-03-04").replace("latitude 5", "latitude 50")
    expect run_command("follow", input: right + wrong + right) == CommandResult {
      exit_code: 1,
      stdout: right,
      stderr: "brass: at latitude 50, the entry for 1850-01-01 would not be within 30 s of the model\n",
    }
  })
}

test "a file that several cores read is followed, and its lines are counted" with scenarios {
  with_tool(() => {
    printed = output_of("table 90 69.65 -t 600 --from 2027-01-01 --to 2056-12-31")
    expect printed.size > 2 * input.part_size
    write_file("sheets", printed)
    expect output_of("follow sheets") == printed

    write_file("sheets", printed + "hello")
    expect run_command("follow sheets").stderr.contains("line {printed.lines().size + 1}: expected")
  })
}

test "whatever read or write fails, the exit code says how much was printed" with scenarios {
  with_tool(() => {
    printed = output_of("table 90 -90 --from 2027-01-01 --to 2036-12-31")
    expect printed.size > 2 * input.part_size
    write_file("sheets", printed)
    simulate(() => {
      CommandResult { exit_code, stdout, stderr, .. } = run_command("follow sheets")
      match exit_code {
        0 => expect stdout == printed and stderr == ""
        2 => expect stdout == "" and stderr.starts_with("brass: \"sheets\": ")
        137 => expect printed.starts_with(stdout) and stderr == ""  // The simulation killed it.
        else => {
          expect exit_code == 3 and printed.starts_with(stdout)
          expect stderr.starts_with("brass: the output is incomplete")
        }
      }
    })
  })
}

test "a clock sheet sets the dial above its first row, and where summer time starts"
    with scenarios {
  expected = """
    Sunrise at latitude 51.5 longitude 0 zone +00:00 summer last-sun-mar,last-sun-oct from 2027-03-26 to 2027-03-29 within 30 s: 1 reset

    For 4 days from 2027-03-26: set the wheels as below, then print and crank once a day
      column 0  20985.05280911430
      column 1  99862.95749408527
      column 2  00000.09717888422
      column 3  00000.03025545839
      column 4  00000.00000000000
      column 5  00000.00000000000
      column 6  00000.00000000000
      column 7  00000.00000000000
    From 2027-03-26: set the dial to +0 s
    2027-03-26  05:49:45
    2027-03-27  05:47:28
    From 2027-03-28: set the dial to +3600 s
    2027-03-28  06:45:11
    2027-03-29  06:42:54

    """
  clock = "--longitude 0 --zone +00:00 --summer last-sun-mar,last-sun-oct"
  with_tool(() => {
    expect output_of("table 51.5 {clock} --from 2027-03-26 --to 2027-03-29") == expected
  })
}

test "a plan has the dial's changes too, even on marked days" with scenarios {
  expected = """
    Sunrise at latitude 78.22 longitude 15.63 zone +01:00 summer last-sun-mar,last-sun-oct from 2027-10-30 to 2027-11-01 within 30 s: 0 resets

    For 3 days from 2027-10-30: leave the engine, and write "no sunrise (polar night)"
    From 2027-10-30: set the dial to +3449 s
    From 2027-10-31: set the dial to -151 s

    """
  clock = "--longitude 15.63 --zone +01:00 --summer last-sun-mar,last-sun-oct"
  with_tool(() => {
    expect output_of("plan 78.22 {clock} --from 2027-10-30 --to 2027-11-01") == expected
  })
}

test "the heading has the longitude that was given, and every latitude gets the town's clock"
    with scenarios {
  with_tool(() => {
    apia = "--longitude -171.750 --zone +13:00 --from 2027-12-31"
    expect output_of("plan -13.83 {apia}")
      .starts_with("Sunrise at latitude -13.83 longitude -171.75 zone +13:00 from 2027-12-31 to")
    expect output_of("table -13.83 70 {apia}")
      == output_of("table -13.83 {apia}") + "\n" + output_of("table 70 {apia}")
  })
}

test "a clock sheet is followed across the end of a southern summer" with scenarios {
  with_tool(() => expect_followed(sydney))
}

test "a missing change of the dial is a wrong table, and a misdated one can't be read"
    with scenarios {
  with_tool(() => {
    missing = without_rows(sydney).replace("From 2027-04-04: set the dial to -290 s\n", "")
    wrong = run_command("follow", input: missing)
    expect wrong.exit_code == 1 and wrong.stdout == "" and wrong.stderr.contains("2027-04-04")

    unread = run_command("follow", input: missing + "From 2027-04-06: set the dial to -290 s\n")
    expect unread.exit_code == 2 and unread.stdout == "" and unread.stderr.contains("line 13")
  })
}

test "clock sheets and old ones for the same days each get their own sun" with scenarios {
  with_tool(() => expect_followed(three_longitudes))
}

test "a reset leaves the dial alone, and a negative sum is the day before" with scenarios {
  with_tool(() => expect_followed(vardo))
}

test "a sheet to the minute is followed, and half a minute goes to the later time" with scenarios {
  with_tool(() => expect_followed(minute_sheet))
}

test "the dial is added before the time is rounded" with scenarios {
  with_tool(() => expect_followed(london))
}

test "the day before goes by the rounded time" with scenarios {
  with_tool(() => expect_followed(around_midnight))
}

test "one file can mix sheets to the minute with sheets to the second" with scenarios {
  with_tool(() => {
    write_file("sheets", tromso + "\n" + minute_sheet)
    expect output_of("follow sheets") == tromso + "\n" + minute_sheet
  })
}

test "a sheet to the minute is refused for a wrong entry, or for other words in its heading"
    with scenarios {
  (right, wrong, code, message) = each(
    ("column 0  28889", "column 0  27889", 1, "2027-01-12"),
    ("to the minute", "to the hour", 2, "line 1:"),
  )

  with_tool(() => {
    ran = run_command("follow", input: without_rows(minute_sheet).replace(right, wrong))
    expect ran.exit_code == code and ran.stdout == "" and ran.stderr.contains(message)
  })
}

test "times that are right to the second are refused if rounding puts them out of tolerance"
    with scenarios {
  with_tool(() => {
    ran = run_command("follow", input: sydney.replace("1 s:", "1 s, to the minute:"))
    expect ran.exit_code == 1 and ran.stdout == "" and ran.stderr.contains("2027-04-02")
  })
}

test "--minutes is in each heading, and leaves the marks as they are" with scenarios {
  expected = """
    Sunrise at latitude 78.2 from 2027-06-20 to 2027-06-21 within 60 s, to the minute: 0 resets

    For 2 days from 2027-06-20: leave the engine, and write "no sunrise (midnight sun)"
    2027-06-20  no sunrise (midnight sun)
    2027-06-21  no sunrise (midnight sun)

    Sunrise at latitude -78.2 from 2027-06-20 to 2027-06-21 within 60 s, to the minute: 0 resets

    For 2 days from 2027-06-20: leave the engine, and write "no sunrise (polar night)"
    2027-06-20  no sunrise (polar night)
    2027-06-21  no sunrise (polar night)

    """
  with_tool(() => {
    expect output_of("table 78.2 -78.2 --minutes -t 60 --from 2027-06-20 --to 2027-06-21")
      == expected
  })
}

test "a plan to the minute still has its dial in seconds" with scenarios {
  expected = """
    Sunrise at latitude 78.22 longitude 15.63 zone +01:00 summer last-sun-mar,last-sun-oct from 2027-10-30 to 2027-11-01 within 60 s, to the minute: 0 resets

    For 3 days from 2027-10-30: leave the engine, and write "no sunrise (polar night)"
    From 2027-10-30: set the dial to +3449 s
    From 2027-10-31: set the dial to -151 s

    """
  clock = "--longitude 15.63 --zone +01:00 --summer last-sun-mar,last-sun-oct"
  with_tool(() => {
    expect output_of("plan 78.22 {clock} -t 60 --from 2027-10-30 --to 2027-11-01 --minutes")
      == expected
  })
}

test "a plan to the minute is its table without the rows, and following it gives them back"
    with scenarios {
  clock = each("", " --longitude 31.11 --zone +01:00 --summer last-sun-mar,last-sun-oct")
  wanted = "0 51.5 -66 70.37 90 --minutes --from 2027-03-01 --to 2028-08-01{clock}"
  with_tool(() => {
    printed = output_of("table {wanted}")
    expect output_of("plan {wanted}") == without_rows(printed)
    expect_followed(printed)
  })
}

test "a tolerance that no minute can meet is refused, before any sheet is printed" with scenarios {
  with_tool(() => {
    ran = run_command("{each("table", "plan")} 90 51.5 --minutes -t 10 --from 2027-01-01")
    expect ran.exit_code == 2 and ran.stdout == ""
    expect ran.stderr.contains(
      "at latitude 51.5, no whole minute is within 10 s of the sunrise on 2027-01-01"
    )
  })
}

test "a tolerance under half a minute is taken if every day can meet it" with scenarios {
  with_tool(() => {
    // The first of these sunrises is between 17 and 18 s before six.
    wanted = "table 0 --minutes --from 2027-01-01 --to 2027-01-02"
    expect output_of("{wanted} -t 18").ends_with("2027-01-01  06:00\n2027-01-02  06:00\n")
    expect run_command("{wanted} -t 17").exit_code == 2
    expect output_of("table 90 --minutes -t 1 --from 2027-01-01")
      .contains("to the minute: 0 resets")
  })
}

test "follow doesn't take --minutes" with scenarios {
  with_tool(() => {
    ran = run_command("follow --minutes", input: minute_sheet)
    expect ran.exit_code == 2 and ran.stdout == ""
  })
}

const january = "table 51.5 --minutes --from 2027-01-12 --to 2027-01-15"

test "a miscopied row is named by its line, with the row that was due" with scenarios {
  with_tool(() => {
    miscopied = output_of(january).replace("08:00", "09:00")
    expect run_command("follow", input: miscopied) == CommandResult {
      exit_code: 1,
      stderr: "brass: line 14: expected the row \"2027-01-14  08:00\"\n",
    }
  })
}

test "rows that end early or go on too long are refused, after the sheets before them"
    with scenarios {
  last_row = "2027-03-03  06:27:18\n"
  (ending, message) = each(
    ("", "after line 29: the rows ended early, and \"2027-03-03  06:27:18\" was due"),
    (last_row + "2027-03-04  06:26:00\n", "line 31: expected no more rows in this sheet"),
  )

  with_tool(() => {
    right = output_of(january)
    write_file("copy", right + "\n" + march.replace(last_row, ending) + right)
    expect run_command("follow copy")
      == CommandResult { exit_code: 1, stdout: right, stderr: "brass: {message}\n" }
  })
}

test "a row before the first heading can't be read" with scenarios {
  with_tool(() => {
    expect run_command("follow", input: "\n2027-03-01  06:29:54\n" + march) == CommandResult {
      exit_code: 2,
      stderr: "brass: line 2: expected a heading that begins \"Sunrise at latitude\"\n",
    }
  })
}

test "instructions that can't be read print nothing, even after a miscopied row" with scenarios {
  with_tool(() => {
    miscopied = march.replace("06:28", "07:28")
    ran = run_command("follow", input: march + miscopied + march.replace("column 7", "column 8"))
    expect ran.exit_code == 2 and ran.stdout == "" and ran.stderr.contains("line 39:")
  })
}

test "a wrong entry is named before any row, so no time that's out of tolerance is given as due"
    with scenarios {
  with_tool(() => {
    miscopied = march.replace("06:29", "07:29").replace("99922", "99822")
    expect run_command("follow", input: miscopied) == CommandResult {
      exit_code: 1,
      stderr: "brass: at latitude 35, the entry for 2027-03-02 would not be within 30 s of the model\n",
    }
  })
}

test "rows can have any spacing, and a sheet without rows can follow one with them" with scenarios {
  respaced = vardo.lines()
    .map(line => if is_row(line) {
      "\t{line.replace("  ", " ").replace(" day", "   day")} \r\n"
    } else {
      "{line}\r\n"
    })
    .join("")
  with_tool(() => {
    expect run_command("follow", input: respaced + "\n" + without_rows(march))
      == CommandResult { stdout: vardo + "\n" + march }
  })
}

test "a copy passes just if each sheet has no rows or its own, whatever slips were made" (
  slips: List<Slip>,
  count: u8,
) with scenarios {
  sheets: List<Text> = [minute_sheet, vardo, sydney, march]
  var lines = sheets.join("\n").lines().map(line => "{line}")
  for slip in slips.first_items(1 + count % 3) { slip.make(edit lines) }
  with_tool(() => {
    expect run_command("follow", input: lines.join("\n")) == proofread_by_eye(lines, sheets)
  })
}

// A sheet for the equator, whose tolerance is so wide that any time is close enough.
fn set_by_hand(days: Int, columns: [Str]) -> Text {
  var text = "Sunrise at latitude 0 from 2027-01-01 to 2027-01-0{days} within 80000 s: 1 reset\n\n"
    + "For {days.with_noun("day", "days")} from 2027-01-01: set the wheels as below,"
    + " then print and crank once a day\n"
  for at in 0..8 {
    text.add("  column {at}  {columns.get(at) else "00000.00000000000"}\n")
  }

  text
}

test "an overflow of column 0 is a wrong entry, whatever time it goes round to" with scenarios {
  (days, sheet) = each(
    (2, set_by_hand(2, ["49999.00000000000", "00002.00000000000"])),
    (2, set_by_hand(4, ["49999.99999999999", "00000.00000000001"])),
    (2, set_by_hand(2, ["50000.00000000000", "99999.99999999999"])),
    // Here column 1 overflows first, so column 0's own wheels never go round.
    (3, set_by_hand(3, ["70000.00000000000", "49000.00000000000", "11000.00000000000"])),
  )

  with_tool(() => {
    expect run_command("follow", input: march + sheet + march) == CommandResult {
      exit_code: 1,
      stdout: march,
      stderr: "brass: at latitude 0, column 0 overflows on 2027-01-0{days}\n",
    }
  })
}

test "column 0 may reach its limits, and the other columns and the last crank may overflow"
    with scenarios {
  sheet = set_by_hand(3, ["50000.00000000000", "40000.00000000000", "19999.99999999999"])
    + "2027-01-01  10:06:40 the day before\n"
    + "2027-01-02  21:13:20 the day before\n"
    + "2027-01-03  13:53:19\n"
  with_tool(() => expect_followed(sheet))
}

test "an entry that's out of tolerance is named before a later overflow, but not on its day"
    with scenarios {
  (first, message) = each(
    ("49999", "the entry for 2027-01-01 would not be within 30 s of the model"),
    ("21583", "column 0 overflows on 2027-01-02"),
  )

  sheet = set_by_hand(2, ["{first}.00000000000", "40000.00000000000"]).replace("80000 s", "30 s")
  with_tool(() => {
    expect run_command("follow", input: sheet)
      == CommandResult { exit_code: 1, stderr: "brass: at latitude 0, {message}\n" }
  })
}

const london_heading = "Sunrise at latitude 51.5 longitude 0 zone +00:00"
  + " summer last-sun-mar,last-sun-oct from 2027-01-12 to 2027-01-15"
  + " within 120 s, to the minute: 1 reset"

// What follow says of the second of two sheets, which is right but for this heading.
fn advice_on(heading: Str) -> Text {
  steps = without_rows(minute_sheet).cut('\n').1 else panic("a sheet has several lines")
  ran = run_command(
    "follow",
    input: "{march}{heading}\n{steps}From 2027-01-12: set the dial to +0 s",
  )
  expect ran.exit_code == 2 and ran.stdout == "" and ran.stderr.starts_with("brass: line 15: ")
  ran.stderr.trim_prefix("brass: line 15: ").trim()
}

test "the advice on a heading says which part is wrong" with scenarios {
  (right, wrong, advice) = each(
    ("+00:00", "+07:00", "the zone doesn't suit the longitude"),
    ("51.5", "151.5", "expected the latitude, from -90 to 90"),
    ("2027-01-15", "2027-01-35", "expected the dates"),
  )

  with_tool(() => {
    expect advice_on(london_heading.replace(right, wrong)).contains(advice)
  })
}

test "a heading is quoted both ways if it's unclear whether it's to the minute" with scenarios {
  wrong = london_heading.replace("s, to", each("s,to", "s, To"))
  to_second = london_heading.replace(", to the minute", "")
  with_tool(() => {
    expect advice_on(wrong) == "expected \"{to_second}\" or \"{london_heading}\""
  })
}
