# Notes

## Open questions
None.

## Rules that must always hold
1. Every time that's printed is within my tolerance of the model, computed directly. On a clock
   sheet, that's clock sunrise: mean time, plus the unrounded correction, plus any summer hour. On a
   sheet to the minute, it's the rounded time that has to be within the tolerance.
2. Every day that I ask for appears once, in order. A day without a sunrise is marked, and no other
   day is.
3. The wheels always agree with ordinary integer addition, negative differences included. Columns 1
   to 7 may keep just a sum's last sixteen digits, so long as the table is what adding on paper
   gives.
4. The instructions and the table always agree. `follow` takes whatever `table` or `plan` prints,
   and the instructions, followed on a fresh engine, give exactly the printed table, to the second or
   to the minute as its heading says. If `follow` exits with 0, every row that I gave it, and every
   row that it printed, is what the instructions give on paper.
5. I seldom have to reset the wheels.
6. Summer time never costs a reset. With and without `--summer` the wheels are the same, and the
   times differ by exactly an hour on just the summer days.
7. A century at a dozen latitudes takes seconds to print, and under a second to follow.

## Other rules

### Tables
- Dates are Gregorian. With only `--from` or only `--to`, the other is the end or the start of that
  date's year. "This year" goes by UTC.
- The model is the Astronomical Almanac's low-precision sun, rising at 0.833° below the horizon. Its
  place is taken longitude/360 of a day before 06:00 in Greenwich, or at 06:00 in mean time. It
  keeps the orbit of the year 2000, so it drifts from the real sky over the centuries.
- The engine rests on days without a sunrise, and is reset after them.
- A sunrise that comes before midnight stays in the row of the day that it begins, as in `23:58:10
  the day before`. That happens close to the midnight sun, or with a tolerance of hours.
- Column 0 overflows if adding on paper puts it below -50000, or at 50000 or more, on a day that's
  printed. The crank after a setting's last day doesn't count. However wide the tolerance, the
  wheels are reset before then.
- A day's time can differ, within the tolerance, between tables that start or end on different
  dates.
- Memory has no limit, and nor has the length of a line that `follow` reads.

### Clock time and minutes
- The correction to clock time is the zone less 240 s for each degree east. The dial has it to the
  nearest second, with a half rounded away from zero, plus any summer hour. The wheels carry the
  rest.
- A zone has two digits on each side of its colon, and summer time's words are in lower case.
  `--zone -00:00` is taken, and printed as `+00:00`. On a sheet, `follow` refuses `-00:00` and `-0
  s`.
- To the minute, the wheels and the dial are still set in seconds. The printer rounds the sum of the
  dial and column 0's whole seconds. Half a minute goes to the later time, before midnight too, and
  "the day before" goes by the rounded time.
- A sheet to the minute is planned and checked for its rounded times. So its wheels and resets can
  differ from those of the same sheet to the second, and adding ", to the minute" to that one's
  heading can make `follow` exit with 1.

### Following
- `follow` takes no options. It passes over blank lines and spacing, which is the white space around
  words. Every word has to be as it was printed. It stops reading at the first mistake in the
  instructions.
- A row can be indented, and can stand anywhere among its sheet's instructions.
- `follow` names a sheet's first wrong entry, even if a miscopied row comes before it, so a row that
  it gives as due is always within the tolerance. If column 0 overflows on that day, it says so, and
  not that the time is out of tolerance.
- Only a clock sheet can have dials, and it needs one for its first day. Each is from -21600 to
  +25200, later than the one before, and within the days of the "For" above it, after any columns.
  Otherwise `follow` exits with 2. For a missing first dial, it names the line where it expected
  one, or the end of the input, and also the line of that sheet's heading.
- `follow` uses each dial as it's written, and prints it above the row of its date, even if it
  changes nothing. So a sheet that has lost a later dial passes if every entry is still within the
  tolerance.
- `follow` names the first wrong or missing part of a heading, and stray words count against the
  part before them. A value that's readable but not as it's printed, such as `51.50`, is answered
  with the whole heading. That has the count of resets, so it's only quoted once the sheet's steps
  are read.
- A heading is quoted both ways if it's unclear whether it's to the minute, as when `s:` has more
  than two words after it, which could be a misplaced ", to the minute".
