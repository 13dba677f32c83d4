#!/bin/sh
# The sheets are the same however many cores share the work, and however `follow` gets its input.
set -eu

# Thirteen latitudes leave some lanes idle, and sixty years are more than one core cranks at a time.
latitudes="0 12.5 -23.4 35 -45 51.5 60 65.7 -66.5 69.65 78.2 89.9 -90"
for tolerance in 1 2500; do
  wanted="$latitudes --tolerance $tolerance --from 2000-01-01 --to 2059-12-31"
  "$PROGRAM" table $wanted > printed
  for cores in 1 2 3; do
    STET_CORES=$cores "$PROGRAM" table $wanted > again
    cmp printed again
    STET_CORES=$cores "$PROGRAM" follow printed > from_file
    cmp printed from_file
    cat printed | STET_CORES=$cores "$PROGRAM" follow > from_pipe
    cmp printed from_pipe
  done
done

# A miscopied row is named by its line, whichever core reads it.
for line in 20 6000 $(($(wc -l < printed) / 2)) $(wc -l < printed); do
  due=$(sed -n "${line}p" printed)
  sed "${line}s/\$/ */" printed > miscopied
  for cores in 1 3; do
    code=0
    STET_CORES=$cores "$PROGRAM" follow miscopied > from_file 2> err || code=$?
    test "$code $(cat err)" = "1 brass: line $line: expected the row \"$due\""
  done
done
