# brass

A simulated difference engine that prints sunrise tables. The engine can only add, so `brass` plans
when its operator has to reset the wheels to keep every entry within a tolerance, and prints those
instructions above the rows that they produce.

## Running it

Build it with `stet release -o out/brass`.

    $ out/brass table 51.5 --tolerance 30 --from 2027-01-01 --to 2027-12-31 | head -n 13
    Sunrise at latitude 51.5 from 2027-01-01 to 2027-12-31 within 30 s: 2 resets

    For 236 days from 2027-01-01: set the wheels as below, then print and crank once a day
      column 0  29109.90919307866
      column 1  00006.96715885953
      column 2  99994.46497790627
      column 3  00000.21782246338
      column 4  99999.99150266517
      column 5  00000.00025691779
      column 6  99999.99999548495
      column 7  00000.00000003441
    2027-01-01  08:05:09
    2027-01-02  08:05:16

`table` takes one or more latitudes, in degrees north. The tolerance is in seconds and is 30 by
default, and the default dates are this year's. `plan` prints the instructions without the rows, and
`follow` carries them out on a fresh engine, from a file or standard input:

    out/brass plan 69.65 -33.9 | out/brass follow

`follow` also proofreads a fair copy. A sheet's rows are all the lines that begin with a digit, from
its heading to the next. It has to have either none, or exactly those that its instructions give, in
order, apart from spacing:

    $ out/brass table 51.5 --minutes --from 2027-01-12 --to 2027-01-15 > right
    $ sed s/08:00/09:00/ right | out/brass follow
    brass: line 14: expected the row "2027-01-14  08:00"

A sheet has no closing line, so a file that's cut between two sheets passes. So does a sheet that has
lost all its rows, since it reads as a plan.

An entry is wrong if it's out of tolerance, or if column 0 overflows. That's when adding on paper
puts it below -50000, or at 50000 or more, on a day that's printed. The crank after a setting's last
day doesn't count, and columns 1 to 7 may overflow.

If a heading is miscopied, `follow` says which part is wrong or missing. If it can't tell whether
the sheet is to the minute, it quotes the heading both ways.

| Exit code | Why |
|-|-|
| 1 | A sheet's instructions would print a wrong entry, or its rows aren't the ones that they give. `follow` has printed only the sheets before it. |
| 2 | The command line is wrong, the instructions can't be read, or a row comes before the first heading. Nothing is printed, whatever the rows say. |
| 3 | Output was lost. |

## Clock time

Times are local mean time, unless you give a town's longitude and zone. This is Anchorage, as its
clocks go forward:

    $ out/brass table 61.22 --longitude -149.9 --zone -09:00 \
        --summer second-sun-mar,first-sun-nov --from 2027-03-12 --to 2027-03-15
    Sunrise at latitude 61.22 longitude -149.9 zone -09:00 summer second-sun-mar,first-sun-nov from 2027-03-12 to 2027-03-15 within 30 s: 1 reset

    For 4 days from 2027-03-12: set the wheels as below, then print and crank once a day
      column 0  23184.74650228484
      column 1  99810.98243871701
      column 2  99999.73662043770
      column 3  00000.02202754578
      column 4  00000.00000000000
      column 5  00000.00000000000
      column 6  00000.00000000000
      column 7  00000.00000000000
    From 2027-03-12: set the dial to +3576 s
    2027-03-12  07:26:00
    2027-03-13  07:22:51
    From 2027-03-14: set the dial to +7176 s
    2027-03-14  08:19:42
    2027-03-15  08:16:32

`table` and `plan` take these options, for all their latitudes:

- `--longitude` is in degrees east, from -180 to 180.
- `--zone` is standard time's lead on UTC, from `-12:00` to `+14:00`. These two need each other, and
  the zone has to be within six hours of the longitude's mean time. It can be across the date line,
  as Samoa's is.
- `--summer START,END` needs both. Each day is `first`, `second`, `third`, `fourth` or `last`, then
  `mon` to `sun`, then `jan` to `dec`, and the months have to differ. Rows from START until the day
  before END are an hour ahead, across New Year if START's month is later.

**`--summer` doesn't suit every town, and `brass` can't tell when it doesn't.** Summer is always a
whole hour, so Lord Howe Island's half hour can't be described. Nor can any other kind of
changeover, such as Jerusalem's, on the Friday before March's last Sunday. The nearest rule,
`fourth-fri-mar,last-sun-oct`, gives 06:40:37 for 2030-03-22, when its clocks will say 05:40.

For such a town, leave out `--summer`. Look up the dates of its changeovers, and print a sheet for
each stretch between them, with the `--zone` that its clocks keep then:

    out/brass table 31.78 --longitude 35.22 --zone +02:00 --from 2030-01-01 --to 2030-03-28
    out/brass table 31.78 --longitude 35.22 --zone +03:00 --from 2030-03-29 --to 2030-10-26
    out/brass table 31.78 --longitude 35.22 --zone +02:00 --from 2030-10-27 --to 2030-12-31

`follow` needs no options, and takes any mix of sheets in clock time and mean time. It uses each
dial as it's written, and exits with 1 if that puts an entry out of tolerance. It exits with 2
unless a clock sheet has a dial for its first day, and each dial is from -21600 to +25200, within
the days of the "For" above it, and later than the one before. A sheet in mean time can't have a
dial.

## To the minute

With `--minutes`, `table` and `plan` make sheets whose rows are in hours and minutes, in mean time
or clock time:

    $ out/brass table 51.5 --minutes --from 2027-01-12 --to 2027-01-15
    Sunrise at latitude 51.5 from 2027-01-12 to 2027-01-15 within 30 s, to the minute: 1 reset

    For 4 days from 2027-01-12: set the wheels as below, then print and crank once a day
      column 0  28886.14294941090
      column 1  99957.94561000524
      column 2  99996.97864936677
      column 3  00000.04498894230
      column 4  00000.00000000000
      column 5  00000.00000000000
      column 6  00000.00000000000
      column 7  00000.00000000000
    2027-01-12  08:01
    2027-01-13  08:01
    2027-01-14  08:00
    2027-01-15  07:59

The wheels and the dial are still set in seconds. The printer rounds their sum to the nearest
minute, and half a minute goes to the later time. So 30 s before midnight is `00:00`, and 31 s
before is `23:59 the day before`. `follow` goes by each sheet's heading.

The tolerance is for the rounded time, and rounding can use up 30 s of it:

- Within the default 30 s, every row is the model's nearest minute. That takes about as many resets
  as a sheet to the second does within 1 s: 27 in ten years at 51.5°.
- Within 60 s, a row can be the minute on either side of the model, and those years take 16.
- Under 30 s, most tables have a day with no whole minute that's close enough. If so, `table` and
  `plan` print nothing and exit with 2, naming the latitude and the day. Any other request is taken.

## The model's limits

**The tolerance is from the model, and not from the real sky.** The model takes the sun's place once
for each day, which is rough near the poles, however small the tolerance:

- Taking the sun's place at the sunrise itself moves 2027's times by up to 7 s at 51.5°, and 35 s at
  65°. But at 69.65° on 2027-05-18, just before the midnight sun, it moves the time by 12 minutes.
  At 89° it can be an hour. A polar night or a midnight sun can also start or end on another day.
- Beyond about 89.8°, north or south, polar night can turn straight into midnight sun, with no
  sunrise between them. So `table 89.95 --from 2027-01-01` has no time all year, and the poles
  themselves never have one.

## How it works

- **The engine** has eight columns of sixteen decimal wheels, eleven of them after the point. A
  negative number is its ten's complement, so it begins with nines. For each day, print column 0's
  whole seconds as the time after midnight, and turn the crank once. That adds to each column what
  the next one held before the turn.
- **An addition** turns all the wheels at once, notes those that passed nine, and settles every
  carry in one motion by looking ahead through runs of nines (src/wheels.stet).
- **The model** is the Astronomical Almanac's low-precision sun, rising at 0.833° below the horizon
  (src/sun.stet). The sun's place is taken longitude/360 of a day before 06:00 in Greenwich, or at
  06:00 if there's no longitude. That gives local mean time. Clock sunrise adds the correction,
  which is the zone less 240 s for each degree east, and any summer hour (src/town.stet).
- **The dial** on the engine's printer adds its whole seconds to column 0's, and a negative sum is
  "the day before". It's set to the correction to the nearest second, plus any summer hour. The
  wheels carry mean time and what that rounding leaves over, so summer time never costs a reset.
- **The planner** fits the seventh-degree polynomial with the least worst error, rounds its
  differences so that their errors mostly cancel, and rehearses the setting to see how long it
  lasts. It searches for the longest stretch, and then starts the next.

To the second and within 30 s, that takes one or two resets a year up to 65°, and up to six or so in
the polar regions.

## Speed

On four cores, a thousand years at a dozen latitudes (4.4 million rows, 120 MB) takes about 0.2 s
and 19 MB for `table`. `follow` takes about 0.2 s and 40 MB with the rows, and 0.06 s and 21 MB
without them. A century takes it about 0.03 s. slow/time_full_run.py times the full run.
`STET_CORES` limits the cores, and the sheets are the same on any number of them. With summer time,
`table` takes about a fifth longer, and `follow` up to twice as long. `--minutes` costs about as
much. `follow` reads a pipe on one core, which takes about three times as long as a large file.

- The sun's place is found once for each day, and shared by all the latitudes (src/sky.stet). That
  takes 24 bytes a day, or 88 MB for all 10,000 years.
- Each core fits up to four latitudes side by side (src/reference.stet). Later rounds of a fit look
  for the worst day in narrow floats, and search exactly if in doubt (src/screen.stet).
- The planner rehearses with integers. Every printed time still comes from the decimal wheels, with
  all eight columns turning in one vector.
- One sheet is laid out and written while the next is cranked and checked.

The last bit of a float can change the wheels on a sheet, so the planner's arithmetic is done in the
same order as in the plain versions, which are in src/plain_*.tests.

Memory grows with the days, and with the latitudes that are planned at once, which are up to four
for each core. A tolerance of hours takes the most, since a setting can then last for the whole
table, and the planner holds all its days. These are the peaks for all 10,000 years, on four cores:

| Latitudes | Within 1 s | Within 30 s | Within 9000 s |
|-|-:|-:|-:|
| 51.5 alone | 110 MB | 105 MB | 140 MB |
| the dozen of the full run | 170 MB | 155 MB | 400 MB |

More latitudes can take more: each degree from 1 to 48, within 20,000 s, took about 730 MB. A
century at the dozen takes about 10 MB or less.

`follow` holds four bytes or so for each row that it's given, since it prints nothing until it has
read all the instructions. The dozen's table for all 10,000 years (44 million rows) takes it 3 s and
350 MB.

## What's proved and what's tested

### Proved

The proofs are about calls that return. None says that the program can't panic or that it finishes.

- **The wheels.** No wheel is ever past nine, and a reset replaces every wheel. A column reads as the
  number that it was set to, and a turn of the crank adds the next column to it as ordinary integers
  add, negative or not. A number that doesn't fit keeps its last sixteen digits. The last column
  stays as it is.
- **The entries.** Each day's entry is what its instructions give, on any number of cores. That's
  the mark for no sunrise, or else column 0's whole seconds after that many turns, plus the dial as
  it was last set. To the minute, that sum is rounded to the nearest, and half a minute goes to the
  later time. In any table that passes the check, that's what adding on paper gives.
- **How long a setting lasts.** The planner's rehearsal counts just the days before a setting would
  miss the times that it's given by more than the tolerance, or overflow column 0. To the minute, it
  rounds as the printer will, in summer time too. That the planner then resets in time is only
  tested.
- **Summer time.** The date that's worked out for a changeover is the right weekday, in the right
  week of its month. The dial's changes that are worked out for a table put it where the model has
  it on every day, and none is needless. On the days that are counted as summer, and no others,
  that's exactly an hour more than without `--summer`. The times that the wheels are planned for
  don't depend on `--summer`. Counting the days between the changeovers as summer is only tested.
- **The check,** which is described below. Only a table that has passed it can be printed, and it
  refuses just the tables that disagree with the model, computed directly, or whose column 0
  overflows on paper.
- **Proofreading.** A row is only read as a date and an entry that would be printed with the same
  words. The comparison passes just if it was given no rows, or one with the right entry for each
  day and no others. Finding the rows, and giving each to its own sheet, is only tested.
- **The text.** A sheet is its heading, and then each instruction above its own rows. A table has
  one row for each checked entry, under the right date. A row to the minute leaves out only seconds
  that are zero. Each change of the dial stands directly above its day's row. A column's printed
  digits are its wheels. Nothing is lost or repeated in laying out a long sheet. src/sheet_text.stet
  says what the bytes have to be.
- **The order of the sheets.** Each latitude gets its own sheet, in turn. So does each plan that
  `follow` has read, unless the check or its rows stop it. `follow` never uses the planner.
- **The output.** Apart from the help, only the printer writes to standard output.
- **Reading a line back.** A "For" line, as it was printed, reads as the same days, date and work,
  and a column's line as the same wheels.

### Checked on every run

Before a latitude's sheet is printed, its table is cranked out from the instructions and each entry
is compared with the model, after any rounding to the minute. There has to be one for each day, with
a time within the tolerance or the right mark for no sunrise, and column 0 mustn't overflow. If not,
`follow` exits with 1, and `table` or `plan` panics. So it's this check that keeps a wrong time out
of print, and not a proof of the planner.

`follow` then compares any rows that it was given with that table.

### Only tested

- **The model itself,** against known sunrises and the sun's altitude. The proofs take it as given.
  That includes the correction to clock time, and its split between the dial and the wheels.
- **The planner:** that it always finds a plan that passes, that resets are few, and that it's fast.
  Also that it puts the dial's changes into each plan, and that the wheels are the same with and
  without `--summer`.
- **The refusal of `--minutes`:** that it comes just when some day has no minute within the
  tolerance.
- **Reading the command line:** that the sheets are made and checked for the latitudes, dates,
  tolerance and other options that you gave.
- **Writing the sheets out:** that all the text that's laid out is written, down to the last page.
- **The heading,** both its words and its figures, such as the tolerance and the count of resets.
  Also the words of the two marks, which day, line or row a refusal names, the advice on a miscopied
  heading, and the exit codes.
- **Reading whole sheets:** finding the lines, reading the heading and the dials, other spacing,
  that a right row can be read, and putting the lines together into a plan and its rows. So it's
  only tested that `follow` reproduces and proofreads a table from end to end.
- **The error bounds** in src/division.stet and src/screen.stet. Division is compared with `/` on
  the quotients that are nearest to halfway between two floats, for every divisor up to 1,461 and
  for samples up to 2^40. The screen's rough misses are compared with the exact ones for every
  number of rows, and its bounds with the roundings that its comment counts. A slip in either could
  change the plan, but its table would still be checked.
- **That the tuning changed nothing.** The planner and the reader are compared with their plain
  versions, and test/same_sheets.sh has the checksums of sheets from before the tuning, for
  tolerances up to 9000 s.

test/century.py checks a century at a dozen latitudes against its own copy of the model and an
operator who uses ordinary integers, in mean time and in clock time, to the second and to the minute,
and times both `table` and `follow`. test/any_cores.sh compares the sheets from different numbers of
cores. The figures for memory and for the model's limits were measured by hand, and no test holds
them.
