#!/bin/sh
# Plans the longest table that dates allow, and has a fresh engine reproduce it.
set -eu

"$PROGRAM" table 66.6 --tolerance 1 --from 0000-01-01 --to 9999-12-31 > table
test "$(grep -c '^[0-9]' table)" = 3652425
grep -v '^[0-9]' table | "$PROGRAM" follow > followed
cmp table followed

# With a tolerance this wide, one setting has to survive all 3,652,425 turns of the crank.
"$PROGRAM" plan 51.5 --tolerance 9000 --from 0000-01-01 --to 9999-12-31 > plan
grep -q ': 1 reset$' plan

# In clock time, the dial is set on the first day and then twice a year.
"$PROGRAM" table 66.6 --longitude -171.76 --zone +13:00 --summer last-fri-dec,first-sun-jan \
  --tolerance 1 --from 0000-01-01 --to 9999-12-31 > table
test "$(grep -c '^[0-9]' table)" = 3652425
test "$(grep -c '^From' table)" = 20001
grep -v '^[0-9]' table | "$PROGRAM" follow > followed
cmp table followed
"$PROGRAM" follow table > followed
cmp table followed

# To the minute, the default tolerance leaves each day only its nearest minute.
"$PROGRAM" table 66.6 --longitude 25.73 --zone +02:00 --summer last-sun-mar,last-sun-oct \
  --minutes --from 0000-01-01 --to 9999-12-31 > table
test "$(grep -c '^[0-9]' table)" = 3652425
grep -v '^[0-9]' table | "$PROGRAM" follow > followed
cmp table followed
