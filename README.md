# brass

`brass` prints tables of sunrise times with a simulated difference engine, which is a machine of
decimal wheels that can only add. Setting the wheels by hand is the tedious part of its operator's
job. So `brass` works out how to set them seldom while keeping every time within your tolerance, and
prints those instructions along with the table.

## Printing a table

Build it with `stet release -o out/brass`. Then ask for a table, here for London's latitude:

    $ out/brass table 51.5 --from 2027-01-01 --to 2027-12-31 | head -n 13
    Sunrise at latitude 51.5 from 2027-01-01 to 2027-12-31 within 30 s: 2 resets

    For 236 days from 2027-01-01: set the wheels as below, then print and crank once a day
      column 0  29109.90919307866
      column 1  00006.96715885953
      column 2  99994.46497790627
      column 3  00000.21782246338
      column 4  99999.99150266517
      column 5  00000.00025691779
      column 6  99999.99999548495
      column 7  00000.00000003441
    2027-01-01  08:05:09
    2027-01-02  08:05:16

Each latitude gets a *sheet* like this one, with a heading, instructions and a row for each day.

The engine has eight *columns* of sixteen *wheels*, and each wheel shows one digit. Column 0 holds
the time of sunrise in seconds after midnight, so 29109 is printed as 08:05:09. Column 1 holds that
time's daily change, column 2 the change in that change, and so on. A negative number begins with
nines. Each turn of the crank adds to every column what the next one held, which gives the next
day's time. The times slowly drift, so now and then the operator sets all the wheels afresh. That's
a *reset*, and there are usually one or two a year, or up to six or so in the polar regions.

A day without a sunrise is marked as polar night or midnight sun.

- Give one or more latitudes, in degrees north. Those in the south are negative.
- `--tolerance` is how far a printed time may be from the program's model of the sun, in whole
  seconds from 1 up. It's 30 by default.
- `--from` and `--to` are the first and last days, from 0000-01-01 to 9999-12-31. By default the
  table is for this year.
- `plan` takes the same options as `table`, and prints only the instructions.

**The tolerance is from the model, and not from the real sky.** The model takes the sun's place once
for each day, which is rough near the poles, however small the tolerance:

- In 2027, that moves the times by up to 7 s at 51.5°, and 35 s at 65°. But just before the midnight
  sun it's 12 minutes at 69.65°, and at 89° it can be an hour. A polar night or a midnight sun can
  also start or end on another day.
- Beyond about 89.8°, north or south, polar night can turn straight into midnight sun. So `table
  89.95 --from 2027-01-01` has no time all year, and the poles themselves never have one.

## Clock time

Times are local mean time, unless you give a town's longitude and zone. This is Anchorage, as its
clocks go forward:

    $ out/brass table 61.22 --longitude -149.9 --zone -09:00 \
        --summer second-sun-mar,first-sun-nov --from 2027-03-12 --to 2027-03-15 | tail -n 6
    From 2027-03-12: set the dial to +3576 s
    2027-03-12  07:26:00
    2027-03-13  07:22:51
    From 2027-03-14: set the dial to +7176 s
    2027-03-14  08:19:42
    2027-03-15  08:16:32

The *dial* is on the engine's printer, and adds its seconds to column 0's. It turns mean time into
clock time, so summer time never costs a reset.

- `--longitude` is in degrees east, from -180 to 180.
- `--zone` is standard time's lead on UTC, from `-12:00` to `+14:00`. These two need each other, and
  the zone has to be within six hours of the longitude's mean time. It can be across the date line,
  as Samoa's is.
- `--summer START,END` needs both. Each day is `first`, `second`, `third`, `fourth` or `last`, then
  `mon` to `sun`, then `jan` to `dec`, and the months have to differ. Rows from START until the day
  before END are an hour ahead, across New Year if START's month is later.

**`--summer` doesn't suit every town, and `brass` can't tell when it doesn't.** Summer is always a
whole hour, so Lord Howe Island's half hour can't be described. Nor can any other kind of
changeover, such as Jerusalem's, on the Friday before March's last Sunday. The nearest rule,
`fourth-fri-mar,last-sun-oct`, gives 06:40:37 for 2030-03-22, when its clocks will say 05:40.

For such a town, leave out `--summer`. Look up the dates of its changeovers, and print a sheet for
each stretch between them, with the `--zone` that its clocks keep then:

    out/brass table 31.78 --longitude 35.22 --zone +02:00 --from 2030-01-01 --to 2030-03-28
    out/brass table 31.78 --longitude 35.22 --zone +03:00 --from 2030-03-29 --to 2030-10-26
    out/brass table 31.78 --longitude 35.22 --zone +02:00 --from 2030-10-27 --to 2030-12-31

## Times to the minute

With `--minutes`, each time is rounded to the nearest minute, as in `2027-01-14  08:00`. The
tolerance is for the rounded time, and rounding can use up 30 s of it:

- Within the default 30 s, every row is the model's nearest minute. That takes 27 resets in ten
  years at 51.5°.
- Within 60 s, a row can be the minute on either side of the model, and those years take 16.
- Under 30 s, most tables have a day with no whole minute that's close enough. If so, `brass` prints
  no sheet, and names the latitude and the day.

## Following and proofreading a sheet

`follow` reads any mix of sheets from a file or standard input. It carries out their instructions
on a fresh engine, and prints them again with their tables:

    out/brass plan 69.65 -33.9 | out/brass follow

It refuses instructions that would print a wrong time. That's one that's out of tolerance, or one
for which column 0 has overflowed its wheels.

It also proofreads a copy of a table. A sheet's rows are all the lines that begin with a digit, from
its heading to the next. They have to be exactly those that its instructions give, in order, apart
from spacing:

    $ out/brass table 51.5 --minutes --from 2027-01-12 --to 2027-01-15 > right
    $ sed s/08:00/09:00/ right | out/brass follow
    brass: line 14: expected the row "2027-01-14  08:00"

A sheet has no closing line, so a file that's cut between two sheets passes. So does a sheet that
has lost all its rows, since it reads as a plan.

## Exit codes

| Code | Meaning |
|-|-|
| 1 | A sheet's instructions would print a wrong entry, or its rows aren't the ones that they give. `follow` has printed only the sheets before it. |
| 2 | The command line is wrong or can't be met, the instructions can't be read, or a row comes before the first heading. Nothing is printed, whatever the rows say. |
| 3 | Output was lost. |

## Speed and memory

On four cores, a thousand years at a dozen latitudes takes about 0.2 s to print or to follow, and up
to 40 MB or so. All 10,000 years take about 170 MB to print, or 400 MB with a tolerance of hours,
and 350 MB to follow. More latitudes can take more. `STET_CORES` limits the cores, and the sheets
are the same on any number of them.

## What's proved and what's only tested

**Every table is checked before it's printed.** It's cranked out from its instructions, and each
day's entry is compared with the model. If one is wrong, `follow` refuses the sheet, and `table` or
`plan` stops with an internal error. It's this check that keeps a wrong time out of print. The
planning itself is only tested.

The compiler proves the following for every input. No proof says that the program finishes, or that
it can't stop with an internal error.

- The wheels add as ordinary integers do, negative or not. A number that doesn't fit keeps its last
  sixteen digits.
- Only a table that has passed the check is printed. The check passes just those tables in which
  each day has a time within the tolerance or the right mark, and column 0 doesn't overflow.
- Each entry of such a table is what an operator gets by following the instructions and adding on
  paper, with the dial and any rounding to the minute.
- The text that's laid out has each instruction above its own rows, one row for each entry under the
  right date, and each change of the dial above its day.
- Each latitude gets its own sheet, in order. So does each sheet that `follow` has read, up to the
  first that it refuses, and it never plans one again.
- The planner counts exactly how many days a setting would stay close enough to the times that it's
  given. That it then resets in time is only tested.
- Summer time starts and ends on the right weekday of the right week. It moves the dial by exactly
  an hour, and doesn't change the times that the wheels are planned for. Counting the days in
  between as summer, and putting the dial's changes into the plan, are only tested.
- Proofreading passes a sheet just if it's given no rows, or the right entry for each day and no
  others. A row is never read as saying something that it doesn't. Finding the rows, and giving each
  to its own sheet, is only tested.
- A printed "For" line or column reads back as what it was printed from.

These are only tested:

- The model is compared with known sunrises and with the sun's altitude. The proofs take it as
  given, along with the correction to clock time.
- The planner finds a plan that passes the check, with few resets, and quickly. Its wheels are the
  same with and without `--summer`, and its shortcuts give the same plans as plain arithmetic.
- The sheets are for the options that you gave, and `--minutes` is refused just when some day has no
  minute within the tolerance.
- The headings, the marks' words, the messages and the exit codes are right, and all the text is
  written out.
- `follow` reads whole sheets rightly, and so reproduces and proofreads a table from end to end.

The figures above for memory and for the model's limits were measured by hand.

## Working on the code

Before a change lands, `stet prove --thorough` and `stet test --thorough --scripts` have to pass.
NOTES.md has the rules that must always hold, and the finer points of today's behavior.

| To change | Start in src/ with |
|-|-|
| The command line | main.stet |
| The way from a plan through the check to the output | press.stet, and then almanac.stet |
| The wheels and their carries | engine.stet and wheels.stet |
| The model of the sun and of clock time | sun.stet and town.stet |
| When the wheels are reset, and to what | planner.stet, which fits a polynomial to each stretch |
| A sheet's words and layout | sheet.stet, row_wording.stet and printer.stet |
| Reading and proofreading | sheet_reader.stet and fair_copy.stet |

The tests in src/commands/ run the whole program, and slow/time_full_run.py times it. The spec
functions, src/sheet_text.stet, the plain_*.tests files and test/century.py are copies on purpose,
so keep them apart from the code that they check. The last bit of a float can change the wheels, so
the planner has to do its arithmetic in the same order as its plain version.
