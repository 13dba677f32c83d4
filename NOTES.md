# Notes

## Open questions
None.

## Rules that must always hold
1. Every time that's printed is within my tolerance of the model, computed directly. On a clock
   sheet, that's clock sunrise: mean time, plus the unrounded correction, plus any summer hour. On a
   sheet to the minute, it's the rounded time that has to be within the tolerance.
2. Every day that I ask for appears once, in order. A day without a sunrise is marked, and no other
   day is.
3. The wheels always agree with ordinary integer addition, negative differences included. Columns 1
   to 7 may keep just a sum's last sixteen digits, so long as the table is what adding on paper
   gives.
4. The instructions and the table always agree. `follow` takes whatever `table` or `plan` prints,
   and the instructions, followed on a fresh engine, give exactly the printed table, to the second or
   to the minute as its heading says. If `follow` exits with 0, every row that I gave it, and every
   row that it printed, is what the instructions give on paper.
5. I seldom have to reset the wheels.
6. Summer time never costs a reset. With and without `--summer` the wheels are the same, and the
   times differ by exactly an hour on just the summer days.
7. A century at a dozen latitudes takes seconds to print, and under a second to follow.

## Other rules
- Tolerances are whole seconds, from 1 up.
- A clock sheet that has lost its last changes of the dial is followed as it stands, if every entry
  is still within the tolerance.
- Memory has no limit, and nor has the length of a line that `follow` reads.
- Dates are Gregorian, from 0000-01-01 to 9999-12-31. The model keeps the orbit of the year 2000 for
  all of them, so it drifts from the real sky over the centuries.
- With only `--from` or only `--to`, the other is the end or the start of that date's year. "This
  year" goes by UTC.
- A day without a sunrise says whether it's polar night or midnight sun. The engine rests on those
  days, and is reset after them.
- Close to the midnight sun, a sunrise can come just before midnight. It stays in the row of the day
  that it begins, as in `23:58:10 the day before`. A tolerance of hours can put other early
  sunrises there too.
- However wide the tolerance, the wheels are reset before column 0 would overflow.
- `follow` names a sheet's first wrong entry. If column 0 overflows on that day, it says so, and
  not that the time is out of tolerance.
- A day's time can differ, within the tolerance, between tables that start or end on different
  dates.
- `follow` passes over blank lines and spacing, which is the white space around words. Every word
  has to be as it was printed. It stops reading at the first mistake in the instructions.
- `follow` names only the first wrong part of a heading, and stray words count against the part
  before them. A value that's readable but not as it's printed, such as `51.50`, is answered with the
  whole heading. That has the count of resets, so it's only quoted once the sheet's steps are read.
- A heading is also quoted both ways if `s:` has more than two words after it, since they could be a
  misplaced ", to the minute".
- A row can be indented, and can stand anywhere among its sheet's instructions.
- If a sheet has both a wrong entry and a miscopied row, `follow` names the entry, even if the row
  comes first. So a row that it gives as due is always within the tolerance.
- A zone has two digits on each side of its colon, and summer time's words are in lower case.
  `--zone -00:00` is taken, and printed as `+00:00`. On a sheet, `follow` refuses `-00:00` and `-0
  s`.
- A correction that's just halfway between two seconds is rounded away from zero.
- A dial's line comes after all eight columns of a reset. `follow` prints each dial as it was
  written, above the row of its date, even if it changes nothing.
- If a clock sheet has no dial for its first day, `follow` names the line where it expected one, or
  the end of the input, and also the line of that sheet's heading.
- To the minute, the printer rounds the sum of the dial and column 0's whole seconds. Half a minute
  goes to the later time, before midnight too, and "the day before" goes by the rounded time.
- A sheet to the minute is planned for its rounded times, so its wheels and resets can differ from
  those of the same sheet to the second. `follow` checks the rounded times too, so adding ", to the
  minute" to an old heading can make it exit with 1.
