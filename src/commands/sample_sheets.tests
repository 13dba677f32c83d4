// Sheets for `follow` to read. All are right, and most have wheels that were set by hand.

// Three days in mean time, on 14 lines.
pub const march = """
  Sunrise at latitude 35 from 2027-03-01 to 2027-03-03 within 30 s: 1 reset

  For 3 days from 2027-03-01: set the wheels as below, then print and crank once a day
    column 0  23394.00000000000
    column 1  99922.00000000000
    column 2  00000.00000000000
    column 3  00000.00000000000
    column 4  00000.00000000000
    column 5  00000.00000000000
    column 6  00000.00000000000
    column 7  00000.00000000000
  2027-03-01  06:29:54
  2027-03-02  06:28:36
  2027-03-03  06:27:18

  """

// Three days around a leap day, on 14 lines.
pub const leap_day = """
  Sunrise at latitude 40 from 2028-02-28 to 2028-03-01 within 30 s: 1 reset

  For 3 days from 2028-02-28: set the wheels as below, then print and crank once a day
    column 0  23760.00000000000
    column 1  99910.00000000000
    column 2  00000.00000000000
    column 3  00000.00000000000
    column 4  00000.00000000000
    column 5  00000.00000000000
    column 6  00000.00000000000
    column 7  00000.00000000000
  2028-02-28  06:36:00
  2028-02-29  06:34:30
  2028-03-01  06:33:00

  """

// Summer time ends on the third day.
pub const sydney = """
  Sunrise at latitude -33.87 longitude 151.21 zone +10:00 summer first-sun-oct,first-sun-apr from 2027-04-02 to 2027-04-05 within 1 s: 1 reset

  For 4 days from 2027-04-02: set the wheels as below, then print and crank once a day
    column 0  22346.00000000000
    column 1  00045.00000000000
    column 2  99999.00000000000
    column 3  00002.00000000000
    column 4  00000.00000000000
    column 5  00000.00000000000
    column 6  00000.00000000000
    column 7  00000.00000000000
  From 2027-04-02: set the dial to +3310 s
  2027-04-02  07:07:36
  2027-04-03  07:08:21
  From 2027-04-04: set the dial to -290 s
  2027-04-04  06:09:05
  2027-04-05  06:09:50

  """

// The midnight sun ends, and two sunrises come before midnight.
pub const vardo = """
  Sunrise at latitude 70.37 longitude 31.11 zone +01:00 from 2027-07-29 to 2027-08-03 within 1 s: 1 reset

  For 1 day from 2027-07-29: leave the engine, and write "no sunrise (midnight sun)"
  From 2027-07-29: set the dial to -3866 s
  2027-07-29  no sunrise (midnight sun)

  For 5 days from 2027-07-30: set the wheels as below, then print and crank once a day
    column 0  02548.00000000000
    column 1  00955.00000000000
    column 2  99782.00000000000
    column 3  00110.00000000000
    column 4  99929.00000000000
    column 5  00000.00000000000
    column 6  00000.00000000000
    column 7  00000.00000000000
  2027-07-30  23:38:02 the day before
  2027-07-31  23:53:57 the day before
  2027-08-01  00:06:14
  2027-08-02  00:16:43
  2027-08-03  00:26:03

  """

// The same days in Anchorage, in mean time and on the Chatham Islands.
pub const three_longitudes = """
  Sunrise at latitude 61.22 longitude -149.9 zone -09:00 summer second-sun-mar,first-sun-nov from 2027-03-13 to 2027-03-15 within 1 s: 1 reset

  For 3 days from 2027-03-13: set the wheels as below, then print and crank once a day
    column 0  22995.00000000000
    column 1  99811.00000000000
    column 2  99999.00000000000
    column 3  00000.00000000000
    column 4  00000.00000000000
    column 5  00000.00000000000
    column 6  00000.00000000000
    column 7  00000.00000000000
  From 2027-03-13: set the dial to +3576 s
  2027-03-13  07:22:51
  From 2027-03-14: set the dial to +7176 s
  2027-03-14  08:19:42
  2027-03-15  08:16:32

  Sunrise at latitude 61.22 from 2027-03-13 to 2027-03-15 within 1 s: 1 reset

  For 3 days from 2027-03-13: set the wheels as below, then print and crank once a day
    column 0  23074.46703154131
    column 1  99810.82603008124
    column 2  99999.74951971799
    column 3  00000.00000000000
    column 4  00000.00000000000
    column 5  00000.00000000000
    column 6  00000.00000000000
    column 7  00000.00000000000
  2027-03-13  06:24:34
  2027-03-14  06:21:25
  2027-03-15  06:18:15

  Sunrise at latitude -43.95 longitude -176.56 zone +12:45 summer last-sun-sep,first-sun-apr from 2027-03-13 to 2027-03-15 within 1 s: 1 reset

  For 3 days from 2027-03-13: set the wheels as below, then print and crank once a day
    column 0  21163.00000000000
    column 1  00075.00000000000
    column 2  00001.00000000000
    column 3  00000.00000000000
    column 4  00000.00000000000
    column 5  00000.00000000000
    column 6  00000.00000000000
    column 7  00000.00000000000
  From 2027-03-13: set the dial to +5474 s
  2027-03-13  07:23:57
  2027-03-14  07:25:12
  2027-03-15  07:26:28

  """

// To the minute. Column 0 starts just under a half minute, and is exactly on one the next day.
pub const minute_sheet = """
  Sunrise at latitude 51.5 from 2027-01-12 to 2027-01-15 within 120 s, to the minute: 1 reset

  For 4 days from 2027-01-12: set the wheels as below, then print and crank once a day
    column 0  28889.99999999999
    column 1  99940.00000000001
    column 2  00028.99999999999
    column 3  99972.00000000001
    column 4  00000.00000000000
    column 5  00000.00000000000
    column 6  00000.00000000000
    column 7  00000.00000000000
  2027-01-12  08:01
  2027-01-13  08:01
  2027-01-14  08:00
  2027-01-15  07:59

  """

// To the minute, with a dial that isn't whole minutes.
pub const london = """
  Sunrise at latitude 51.5 longitude -0.13 zone +00:00 summer last-sun-mar,last-sun-oct from 2027-03-26 to 2027-03-29 within 90 s, to the minute: 1 reset

  For 4 days from 2027-03-26: set the wheels as below, then print and crank once a day
    column 0  20999.00000000000
    column 1  99859.00000000000
    column 2  99981.00000000000
    column 3  00060.00000000000
    column 4  00000.00000000000
    column 5  00000.00000000000
    column 6  00000.00000000000
    column 7  00000.00000000000
  From 2027-03-26: set the dial to +31 s
  2027-03-26  05:51
  2027-03-27  05:48
  From 2027-03-28: set the dial to +3631 s
  2027-03-28  06:45
  2027-03-29  06:44

  """

// To the minute, with sunrises on both sides of midnight.
pub const around_midnight = """
  Sunrise at latitude 65.03 longitude 30 zone +01:00 from 2027-06-18 to 2027-06-23 within 120 s, to the minute: 1 reset

  For 6 days from 2027-06-18: set the wheels as below, then print and crank once a day
    column 0  03629.00000000000
    column 1  99970.00000000000
    column 2  00001.00000000000
    column 3  00027.00000000000
    column 4  99917.00000000000
    column 5  00286.00000000000
    column 6  00000.00000000000
    column 7  00000.00000000000
  From 2027-06-18: set the dial to -3600 s
  2027-06-18  00:00
  2027-06-19  00:00
  2027-06-20  00:00
  2027-06-21  23:59 the day before
  2027-06-22  23:59 the day before
  2027-06-23  00:01

  """

// The same wheels to the minute, and then to the second.
pub const tromso = """
  Sunrise at latitude 69.65 longitude 18.96 zone +01:00 from 2027-11-26 to 2027-11-29 within 60 s, to the minute: 1 reset

  For 2 days from 2027-11-26: set the wheels as below, then print and crank once a day
    column 0  39975.00000000000
    column 1  00992.00000000000
    column 2  00000.00000000000
    column 3  00000.00000000000
    column 4  00000.00000000000
    column 5  00000.00000000000
    column 6  00000.00000000000
    column 7  00000.00000000000
  From 2027-11-26: set the dial to -950 s
  2027-11-26  10:50
  2027-11-27  11:07

  For 2 days from 2027-11-28: leave the engine, and write "no sunrise (polar night)"
  2027-11-28  no sunrise (polar night)
  2027-11-29  no sunrise (polar night)

  Sunrise at latitude 69.65 longitude 18.96 zone +01:00 from 2027-11-26 to 2027-11-29 within 60 s: 1 reset

  For 2 days from 2027-11-26: set the wheels as below, then print and crank once a day
    column 0  39975.00000000000
    column 1  00992.00000000000
    column 2  00000.00000000000
    column 3  00000.00000000000
    column 4  00000.00000000000
    column 5  00000.00000000000
    column 6  00000.00000000000
    column 7  00000.00000000000
  From 2027-11-26: set the dial to -950 s
  2027-11-26  10:50:25
  2027-11-27  11:06:57

  For 2 days from 2027-11-28: leave the engine, and write "no sunrise (polar night)"
  2027-11-28  no sunrise (polar night)
  2027-11-29  no sunrise (polar night)

  """
