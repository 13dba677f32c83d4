#!/bin/sh
# The sheets don't change, to the last wheel. Each line at the end has the checksum and size of the
# output, and then its arguments.
set -eu

while read -r sum size arguments; do
  "$PROGRAM" $arguments > printed
  if [ "$(cksum < printed)" != "$sum $size" ]; then
    echo "$arguments: the output has changed" >&2
    exit 1
  fi

  case $arguments in
    table*) "$PROGRAM" follow printed | cmp - printed ;;
  esac
done << END
4208055504 120046394 table 0 12.5 -23.4 35 -45 51.5 60 65.7 -66.5 69.65 78.2 89.9 -t 1 --from 2000-01-01 --to 2999-12-31
3696282040 114527881 table 0 12.5 -23.4 35 -45 51.5 60 65.7 -66.5 69.65 78.2 89.9 -t 30 --from 2000-01-01 --to 2999-12-31
3210463901 14473326 table 65.72 65.73 65.74 -67.39 67.4 -89.5 89.8 -89.95 90 -90 -t 2 --from 0000-01-01 --to 0120-02-29
3008007073 12859144 table 3 -20 44 -58 65.5 -72 85 -t 600 --from 9800-02-03 --to 9999-12-31
4011399412 19710119 table 0 10 -30 51.5 64 -70 -t 2500 --from 1500-06-01 --to 1900-03-01
689763553 14369714 table 0 51.5 65 -80 -t 9000 --from 2000-01-01 --to 2400-01-01
1592981239 14330413 table 0 51.5 65 -80 -t 40000 --from 2000-01-01 --to 2400-01-01
1491108581 11265213 table 0 65.7 -80 -t 9223372036854775807 --from 2000-01-01 --to 2400-01-01
2880328364 23627676 plan 66.6 -40 -t 7 --from 0000-01-01 --to 9999-12-31
END
