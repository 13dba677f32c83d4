# Reviews

## 2027-01-06, at c716dcc

No bug found.

### What I tried

- 33,000 random requests, against a separate copy of the model and an operator with ordinary
  integers. They mixed the poles and polar circles, the calendar's ends, the date line, summer time,
  `--minutes` and tolerances from 1 s to 2^63 - 1. Every row and every refusal was right. `plan` was
  `table` without the rows on other numbers of cores, `follow` gave the table back, and `--summer`
  changed no wheel.
- 64,000 requests to the minute, at latitudes that put a sunrise just on the half minute or the edge
  of the tolerance, and 13,000 sheets of 500 years each. None panicked.
- 80,000 damaged plans for `follow`: cut short, with lines lost, doubled or moved, or with odd
  numbers and bytes. None panicked, and each that was taken was printed back as it was written.
- `follow` through a link, a named pipe and partly read standard input, into itself, onto its own
  file, and on a file that was replaced or emptied during the run. Also a full disk, odd spellings
  of the options, and the 16 given cases.
- All 10,000 years at ten latitudes and sixteen tolerances (about a second at most for each plan),
  those years to the minute at a dozen latitudes (2.6 s), and 36,001 latitudes at once.

### For the owner to decide

None of these breaks a rule as it's written, but each could catch a user out.

1. **`follow` doesn't proofread rows.** Take `table 51.5 --minutes --from 2027-01-12 --to
   2027-01-15`, and change the row `08:00` to `09:00`. `follow` prints `08:00` and exits with 0,
   without a word. Someone who checks a copy by the exit code would pass it. Should it say so when a
   row differs?
2. **A cut file can pass.** You've settled that sheets have no closing line, so a file that's cut
   between two is followed with exit code 0. A sheet can also lose its last dial unnoticed, though
   only with a very wide tolerance. Drop the last line of `plan 51.5 --longitude 0 --zone +00:00
   --summer last-sun-mar,last-sun-oct --from 2027-01-01 -t 7200`, and `follow` gives 09:20:23 for 31
   December, where the table has 08:20:23. Within 30, 1800 or 3600 s, it's refused.
3. **The tolerance is from the model, which is rough in the polar regions.** The model takes the
   sun's place at 06:00. Taking it at the sunrise itself moves 2027's times by up to 7 s at 51.5°,
   but by up to 12 minutes at 69.65° and 78.2°. And it isn't only at the poles that polar night can
   turn straight into midnight sun: `table 89.95 --from 2027-01-01` has no time all year.
4. **`--minutes` and the tolerance,** which are the open questions in NOTES.md. `table 51.5 --minutes
   --from 2027-01-01 -t 29` exits with 2, though the ticket takes `--minutes` with any option. And
   `-t 60`, which README.md offers for fewer resets, has a price: 93 of that year's 365 rows aren't
   the nearest minute, and 130 change if the table starts a year earlier.
5. **A miscopied heading to the minute can get misleading advice.** With `,to the minute` or `, To
   the minute`, `follow` rightly exits with 2 and names the line. But the heading that it says it
   expected has no ", to the minute", so copying that makes a sheet to the second.
