# Notes

## Open questions
- The spec doesn't give the tolerance's unit. Times are printed to the second, so it's a whole number
  of seconds, and at least 1. Should an almanac be printed to the minute, or to fractions of a second?
- The spec doesn't say whether a fresh engine should print whatever it's set to. `follow` checks its
  table against the model too, so a miscopied wheel can't put a wrong time in print.
- Does "the wheels always agree with ordinary integer addition" cover wheels that no printed time
  depends on? Near the poles, at any tolerance, columns 1 to 7 can overflow in a setting's last days,
  and then keep only the sum's last sixteen digits. The table is still what adding on paper gives.
  Ruling that out would change those sheets, and could take more resets.
- Should a run of sheets say where it ends? Each sheet stands alone, so if a file is cut off just
  between two, `follow` prints those that are left and exits with 0. A count or a closing line would
  catch that, but sheets could no longer be split up or joined freely.
- Should memory be limited? Nothing limits it now. It grows with the cores when many latitudes are
  planned over thousands of years (README.md has figures), and planning fewer at once would be
  slower. `follow` holds each line whole, so 100 MB with no line feed can take 1 GB, and a line that
  never ends would take all there is. A limit on a line would also limit its spacing.

## Rules that must always hold
1. Every time that's printed is within my tolerance of the model, computed directly.
2. Every day that I ask for appears once, in order. A day without a sunrise is marked, and no other
   day is.
3. The wheels always agree with ordinary integer addition, negative differences included.
4. If I follow the printed instructions on a fresh engine, I get exactly the printed table.
5. I seldom have to reset the wheels.
6. A century at a dozen latitudes takes seconds.

## Other rules
- Dates are Gregorian, from 0000-01-01 to 9999-12-31. The model keeps the orbit of the year 2000 for
  all of them, so it drifts from the real sky over the centuries.
- With only `--from` or only `--to`, the other is the end or the start of that date's year. "This
  year" goes by UTC.
- A day without a sunrise says whether it's polar night or midnight sun. The engine rests on those
  days, and is reset after them.
- Close to the midnight sun, a sunrise can come just before midnight. It stays in the row of the day
  that it begins, as in `23:58:10 the day before`. A tolerance of hours can put other early
  sunrises there too.
- The model holds the sun's place fixed for each day. So at the poles themselves polar night turns
  straight into midnight sun, and no day has a time.
- However wide the tolerance, the wheels are reset before column 0 would overflow. `follow` still
  takes instructions that let it, if their times are within the tolerance.
- A day's time can differ, within the tolerance, between tables that start or end on different dates.
- `follow` passes over blank lines, spacing and lines that begin with a digit, which are the rows.
  Every other word has to be as it was printed. It stops reading at the first mistake that it finds,
  and then prints nothing. It also stops at the first sheet with a wrong entry, having printed those
  before it.
