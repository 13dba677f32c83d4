// The command line. What each command prints is tested in commands/.
import server/scenarios { CommandResult, run_command }
import ./commands/sample_sheets { minute_sheet }
import ./commands/tool { output_of }

// Runs the real main on a simulated machine, for each command in the scene.
pub fn with_tool(scene: fn()) { scenarios.run(main, autostart: false, scene) }

test "a missing date is the start or the end of the year" with scenarios {
  with_tool(() => {
    year = time.date(Clock.now()).year
    expect output_of("plan 0").contains("from {year}-01-01 to {year}-12-31")
    expect output_of("plan 0 --from 1850-03-04").contains("from 1850-03-04 to 1850-12-31")
    expect output_of("plan 0 --to 1850-03-04").contains("from 1850-01-01 to 1850-03-04")
  })
}

test "a wrong command line is refused" with scenarios {
  (arguments, message) = each(
    ("table 90.1", "LATITUDES: has to be from -90 to 90"),
    ("table nan", "LATITUDES has to be a number"),
    ("table", "too few arguments"),
    ("table 0 -t 0", "--tolerance: has to be at least 1 second"),
    ("table 0 --from 2027-02-29", "--from must be a date"),
    ("plan 0 --from 2027-01-02 --to 2027-01-01", "--to is before --from"),
    ("table 0 --longitude 180.1 --zone +12:00", "--longitude: has to be from -180 to 180"),
    ("table 0 --longitude nan --zone +00:00", "--longitude has to be a number"),
    ("table 0 --longitude 0 --zone 00:00", "--zone must be +HH:MM or -HH:MM"),
    ("table 0 --longitude -150 --zone +14:01", "--zone must be +HH:MM or -HH:MM"),
    ("table 0 --longitude 0", "--longitude needs --zone"),
    ("table 0 --zone -01:00", "--zone needs --longitude"),
    ("plan 0 --summer last-sun-mar,last-sun-oct", "--summer needs --longitude and --zone"),
    ("plan 0 --longitude 0 --summer last-sun-mar,last-sun-oct", "--summer needs"),
    ("plan 0 --longitude 0 --zone +00:00 --summer first-sun-mar,last-sun-mar", "--summer must be"),
    (
      "table 40.71 --longitude 74.01 --zone -05:00 --from 2027-01-01",
      "the zone doesn't suit the longitude",
    ),
  )

  with_tool(() => {
    CommandResult { exit_code, stdout, stderr, .. } = run_command(arguments)
    expect exit_code == 2 and stdout == "" and stderr.contains(message)
  })
}

test "follow doesn't take --minutes" with scenarios {
  with_tool(() => {
    ran = run_command("follow --minutes", input: minute_sheet)
    expect ran.exit_code == 2 and ran.stdout == ""
  })
}
