# Reviews

## 2027-01-06, at c716dcc

No bug found.

### What I tried

- 33,000 random requests, against a separate copy of the model and an operator with ordinary
  integers. They mixed the poles and polar circles, the calendar's ends, the date line, summer time,
  `--minutes` and tolerances from 1 s to 2^63 - 1. Every row and every refusal was right. `plan` was
  `table` without the rows on other numbers of cores, `follow` gave the table back, and `--summer`
  changed no wheel.
- 64,000 requests to the minute, at latitudes that put a sunrise just on the half minute or the edge
  of the tolerance, and 13,000 sheets of 500 years each. None panicked.
- 80,000 damaged plans for `follow`: cut short, with lines lost, doubled or moved, or with odd
  numbers and bytes. None panicked, and each that was taken was printed back as it was written.
- `follow` through a link, a named pipe and partly read standard input, into itself, onto its own
  file, and on a file that was replaced or emptied during the run. Also a full disk, odd spellings
  of the options, and the 16 given cases.
- All 10,000 years at ten latitudes and sixteen tolerances (about a second at most for each plan),
  those years to the minute at a dozen latitudes (2.6 s), and 36,001 latitudes at once.

### For the owner to decide

None of these breaks a rule as it's written, but each could catch a user out.

1. **`follow` doesn't proofread rows.** Take `table 51.5 --minutes --from 2027-01-12 --to
   2027-01-15`, and change the row `08:00` to `09:00`. `follow` prints `08:00` and exits with 0,
   without a word. Someone who checks a copy by the exit code would pass it. Should it say so when a
   row differs?
2. **A cut file can pass.** You've settled that sheets have no closing line, so a file that's cut
   between two is followed with exit code 0. A sheet can also lose its last dial unnoticed, though
   only with a very wide tolerance. Drop the last line of `plan 51.5 --longitude 0 --zone +00:00
   --summer last-sun-mar,last-sun-oct --from 2027-01-01 -t 7200`, and `follow` gives 09:20:23 for 31
   December, where the table has 08:20:23. Within 30, 1800 or 3600 s, it's refused.
3. **The tolerance is from the model, which is rough in the polar regions.** The model takes the
   sun's place at 06:00. Taking it at the sunrise itself moves 2027's times by up to 7 s at 51.5°,
   but by up to 12 minutes at 69.65° and 78.2°. And it isn't only at the poles that polar night can
   turn straight into midnight sun: `table 89.95 --from 2027-01-01` has no time all year.
4. **`--minutes` and the tolerance,** which are the open questions in NOTES.md. `table 51.5 --minutes
   --from 2027-01-01 -t 29` exits with 2, though the ticket takes `--minutes` with any option. And
   `-t 60`, which README.md offers for fewer resets, has a price: 93 of that year's 365 rows aren't
   the nearest minute, and 130 change if the table starts a year earlier.
5. **A miscopied heading to the minute can get misleading advice.** With `,to the minute` or `, To
   the minute`, `follow` rightly exits with 2 and names the line. But the heading that it says it
   expected has no ", to the minute", so copying that makes a sheet to the second.

## 2027-01-07, at db361cf

No bug found. The code is the same as at the review above, so I looked where that one didn't.

### What I tried

- 29,000 plans of 10 to 10,000 years, within 600 to 200,000 s, where the fits are longest. None
  panicked, and the slowest request took 4.3 s for four latitudes on one core.
- The count of resets for a century, at 18 latitudes and 26 tolerances, to the second and, from 30 s
  up, to the minute. A wider tolerance never took more. README.md's counts hold at every twentieth
  of a degree, and so do its figures for `table`'s speed and its table of memory.
- The ticket's "my sheets and their speed stay as they are", against a build of 27917b5. 1,500 random
  requests gave the same bytes, and `table`, `plan` and `follow` were within 3% of their old times.
- The release build against the plain one, and under valgrind, which has no AVX-512. The sheets were
  the same.
- Ten years of clock times for 14 real places, against a different model of the sun and the time
  zone database. They included both sides of the date line, and zones of 30 and 45 minutes. Eleven
  were within 32 s on every day. The other three are below.
- 3,000 sheets with wheels and dials set by hand, with runs of nines and overflows of column 0.
  `follow` printed just what ordinary integers give.
- 1,500 mistakes in a large file, half of them at the joins between the parts that the cores read.
  Each was named by its right line, from a file and from a pipe. Also 200,000 sheets in one file.
- Sheets as an editor might save them. CRLF, tabs, indents, form feeds and a byte order mark are
  taken. UTF-16, bare CRs, curly quotes, no-break spaces and a second byte order mark exit with 2.
- Pipes that stall for over five minutes or don't block, a terminal, a connection that's reset
  between sheets, a limit on the file's size, and signals. No run that lost anything exited with 0.

### For the owner to decide

The five points above still stand. This one breaks no rule either.

6. **`--summer` can't describe every town's clocks, and the nearest rule is wrong without a
   warning.** Jerusalem goes forward on the Friday before March's last Sunday, which is
   `fourth-fri-mar` in nine of the ten years from 2027. But `table 31.78 --longitude 35.22 --zone
   +02:00 --summer fourth-fri-mar,last-sun-oct --from 2030-03-22 --to 2030-03-22` gives 06:40:37,
   when the clocks there will say 05:40, and it's an hour out for that whole week. Santiago, with
   `first-sun-sep,first-sun-apr`, is an hour out on 21 days of those years, first on 2029-04-01. Lord
   Howe Island's summer is only half an hour ahead, so all its summer rows are 30 minutes late. If
   you print for such places, do you want more kinds of rule, or a warning in README.md?
