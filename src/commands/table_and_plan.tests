// What `table` and `plan` print.
import server/scenarios { run_command }
import ../main { with_tool }
import ./tool { is_row, output_of }

test "each latitude gets a sheet, with the instructions above their rows" with scenarios {
  expected = """
    Sunrise at latitude 69.65 from 2027-05-17 to 2027-05-19 within 30 s: 1 reset

    For 2 days from 2027-05-17: set the wheels as below, then print and crank once a day
      column 0  01939.63464543916
      column 1  98221.37047515713
      column 2  00000.00000000000
      column 3  00000.00000000000
      column 4  00000.00000000000
      column 5  00000.00000000000
      column 6  00000.00000000000
      column 7  00000.00000000000
    2027-05-17  00:32:19
    2027-05-18  00:02:41

    For 1 day from 2027-05-19: leave the engine, and write "no sunrise (midnight sun)"
    2027-05-19  no sunrise (midnight sun)

    Sunrise at latitude -90 from 2027-05-17 to 2027-05-19 within 30 s: 0 resets

    For 3 days from 2027-05-17: leave the engine, and write "no sunrise (polar night)"
    2027-05-17  no sunrise (polar night)
    2027-05-18  no sunrise (polar night)
    2027-05-19  no sunrise (polar night)

    """
  with_tool(() => {
    expect output_of("table 69.65 -90 --from 2027-05-17 --to 2027-05-19") == expected
  })
}

test "a sunrise just before midnight stays in the row of the day that it begins" with scenarios {
  expected = """
    Sunrise at latitude 69.656 from 2027-05-16 to 2027-05-19 within 1 s: 1 reset

    For 3 days from 2027-05-16: set the wheels as below, then print and crank once a day
      column 0  02807.30015259244
      column 1  99104.35143039314
      column 2  98910.26611882612
      column 3  00000.00000000000
      column 4  00000.00000000000
      column 5  00000.00000000000
      column 6  00000.00000000000
      column 7  00000.00000000000
    2027-05-16  00:46:47
    2027-05-17  00:31:51
    2027-05-18  23:58:46 the day before

    For 1 day from 2027-05-19: leave the engine, and write "no sunrise (midnight sun)"
    2027-05-19  no sunrise (midnight sun)

    Sunrise at latitude -33.9 from 2027-05-16 to 2027-05-19 within 1 s: 1 reset

    For 4 days from 2027-05-16: set the wheels as below, then print and crank once a day
      column 0  24342.94222782492
      column 1  00043.44874059573
      column 2  99999.69695000922
      column 3  99999.97327399467
      column 4  00000.00000000000
      column 5  00000.00000000000
      column 6  00000.00000000000
      column 7  00000.00000000000
    2027-05-16  06:45:42
    2027-05-17  06:46:26
    2027-05-18  06:47:09
    2027-05-19  06:47:52

    """
  with_tool(() => {
    expect output_of("table 69.656 -33.9 -t 1 --from 2027-05-16 --to 2027-05-19") == expected
  })
}

test "a plan is the same sheet without its rows" with scenarios {
  with_tool(() => {
    expect output_of("plan 70 -5 --from 2027-01-01").lines()
      == output_of("table 70 -5 --from 2027-01-01").lines().filter(line => not is_row(line))
  })
}

test "a leap year's plan has a second setting for the days that the first can't reach"
    with scenarios {
  expected = """
    Sunrise at latitude 51.5 from 2028-01-01 to 2028-12-31 within 30 s: 2 resets

    For 236 days from 2028-01-01: set the wheels as below, then print and crank once a day
      column 0  29110.82438448053
      column 1  00007.78534173156
      column 2  99994.46311307762
      column 3  00000.21662292655
      column 4  99999.99158417606
      column 5  00000.00025373801
      column 6  99999.99999555472
      column 7  00000.00000003374

    For 130 days from 2028-08-24: set the wheels as below, then print and crank once a day
      column 0  18036.39082530844
      column 1  00095.80362327092
      column 2  99999.89614714631
      column 3  00000.01388420746
      column 4  99999.99872009077
      column 5  00000.00015964485
      column 6  99999.99998997932
      column 7  00000.00000021912

    """
  with_tool(() => { expect output_of("plan 51.5 --to 2028-12-31") == expected })
}

test "the calendar's first and last days can be printed" with scenarios {
  with_tool(() => {
    expect output_of("table 45 --to 0000-01-01").lines().count(line => is_row(line)) == 1
    expect output_of("table 45 --from 9999-12-31").lines().count(line => is_row(line)) == 1
  })
}

test "more latitudes than the cores have lanes are printed in order" with scenarios {
  with_tool(() => {
    latitudes = List.filled_by(70, at => "{at * 2 - 60}")
    dates = "--from 2027-01-01 --to 2027-01-20"
    expect output_of("table {latitudes.join(" ")} {dates}")
      == latitudes.map(latitude => output_of("table {latitude} {dates}")).join("\n")
  })
}

// Clock time

test "a clock sheet sets the dial above its first row, and where summer time starts"
    with scenarios {
  expected = """
    Sunrise at latitude 51.5 longitude 0 zone +00:00 summer last-sun-mar,last-sun-oct from 2027-03-26 to 2027-03-29 within 30 s: 1 reset

    For 4 days from 2027-03-26: set the wheels as below, then print and crank once a day
      column 0  20985.05280911430
      column 1  99862.95749408527
      column 2  00000.09717888422
      column 3  00000.03025545839
      column 4  00000.00000000000
      column 5  00000.00000000000
      column 6  00000.00000000000
      column 7  00000.00000000000
    From 2027-03-26: set the dial to +0 s
    2027-03-26  05:49:45
    2027-03-27  05:47:28
    From 2027-03-28: set the dial to +3600 s
    2027-03-28  06:45:11
    2027-03-29  06:42:54

    """
  clock = "--longitude 0 --zone +00:00 --summer last-sun-mar,last-sun-oct"
  with_tool(() => {
    expect output_of("table 51.5 {clock} --from 2027-03-26 --to 2027-03-29") == expected
  })
}

test "a plan has the dial's changes too, even on marked days" with scenarios {
  expected = """
    Sunrise at latitude 78.22 longitude 15.63 zone +01:00 summer last-sun-mar,last-sun-oct from 2027-10-30 to 2027-11-01 within 30 s: 0 resets

    For 3 days from 2027-10-30: leave the engine, and write "no sunrise (polar night)"
    From 2027-10-30: set the dial to +3449 s
    From 2027-10-31: set the dial to -151 s

    """
  clock = "--longitude 15.63 --zone +01:00 --summer last-sun-mar,last-sun-oct"
  with_tool(() => {
    expect output_of("plan 78.22 {clock} --from 2027-10-30 --to 2027-11-01") == expected
  })
}

test "the heading has the longitude that was given, and every latitude gets the town's clock"
    with scenarios {
  with_tool(() => {
    apia = "--longitude -171.750 --zone +13:00 --from 2027-12-31"
    expect output_of("plan -13.83 {apia}")
      .starts_with("Sunrise at latitude -13.83 longitude -171.75 zone +13:00 from 2027-12-31 to")
    expect output_of("table -13.83 70 {apia}")
      == output_of("table -13.83 {apia}") + "\n" + output_of("table 70 {apia}")
  })
}

// To the minute

test "--minutes is in each heading, and leaves the marks as they are" with scenarios {
  expected = """
    Sunrise at latitude 78.2 from 2027-06-20 to 2027-06-21 within 60 s, to the minute: 0 resets

    For 2 days from 2027-06-20: leave the engine, and write "no sunrise (midnight sun)"
    2027-06-20  no sunrise (midnight sun)
    2027-06-21  no sunrise (midnight sun)

    Sunrise at latitude -78.2 from 2027-06-20 to 2027-06-21 within 60 s, to the minute: 0 resets

    For 2 days from 2027-06-20: leave the engine, and write "no sunrise (polar night)"
    2027-06-20  no sunrise (polar night)
    2027-06-21  no sunrise (polar night)

    """
  with_tool(() => {
    expect output_of("table 78.2 -78.2 --minutes -t 60 --from 2027-06-20 --to 2027-06-21")
      == expected
  })
}

test "a plan to the minute still has its dial in seconds" with scenarios {
  expected = """
    Sunrise at latitude 78.22 longitude 15.63 zone +01:00 summer last-sun-mar,last-sun-oct from 2027-10-30 to 2027-11-01 within 60 s, to the minute: 0 resets

    For 3 days from 2027-10-30: leave the engine, and write "no sunrise (polar night)"
    From 2027-10-30: set the dial to +3449 s
    From 2027-10-31: set the dial to -151 s

    """
  clock = "--longitude 15.63 --zone +01:00 --summer last-sun-mar,last-sun-oct"
  with_tool(() => {
    expect output_of("plan 78.22 {clock} -t 60 --from 2027-10-30 --to 2027-11-01 --minutes")
      == expected
  })
}

test "a tolerance that no minute can meet is refused, before any sheet is printed" with scenarios {
  with_tool(() => {
    ran = run_command("{each("table", "plan")} 90 51.5 --minutes -t 10 --from 2027-01-01")
    expect ran.exit_code == 2 and ran.stdout == ""
    expect ran.stderr.contains(
      "at latitude 51.5, no whole minute is within 10 s of the sunrise on 2027-01-01"
    )
  })
}

test "the refusal of --minutes names the first day that no minute can meet" with scenarios {
  with_tool(() => {
    ran = run_command("table 90 51.5 --minutes -t 29 --from 2027-01-01")
    expect ran.exit_code == 2 and ran.stdout == "" and ran.stderr.contains("on 2027-01-18")
  })
}

test "a tolerance under half a minute is taken if every day can meet it" with scenarios {
  with_tool(() => {
    // The first of these sunrises is between 17 and 18 s before six.
    wanted = "table 0 --minutes --from 2027-01-01 --to 2027-01-02"
    expect output_of("{wanted} -t 18").ends_with("2027-01-01  06:00\n2027-01-02  06:00\n")
    expect run_command("{wanted} -t 17").exit_code == 2
    expect output_of("table 90 --minutes -t 1 --from 2027-01-01")
      .contains("to the minute: 0 resets")
  })
}
