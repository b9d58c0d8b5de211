#!/bin/sh
# Packs a year of snapshots for five hotels, which is four million prices, with the built program.
set -e

python3 "$(dirname "$0")/../demo/make_rates.py" 5 365 > rates.csv
"$PROGRAM" pack rates.csv -o rates.pack
"$PROGRAM" unpack rates.pack | cmp - rates.csv

# A hotel's year takes about 7 KB.
test "$(wc -c < rates.pack)" -lt 38000

# These are the last night of a page, the first of the next, two from the middle of one, and the two
# ends of the history.
for night in 2026-11-01 2026-11-02 2026-10-25 2026-10-26 2026-01-05 2028-01-03; do
  grep -E "^hotel,|,$night,[^,]*\$" rates.csv > expected.csv
  test "$(wc -l < expected.csv)" -gt 1
  "$PROGRAM" night rates.pack "$night" | cmp - expected.csv
done

# Four rooms of each hotel follow another, and the apartment doesn't.
"$PROGRAM" inspect rates.pack > found
test "$(grep -c ' + ' found)" -eq 20
test "$(grep -cE '^  (standard|apartment) .* ladder ' found)" -eq 10

# Output that can't be written is reported, however much there is of it.
if [ -c /dev/full ]; then
  "$PROGRAM" unpack rates.pack > /dev/full 2> complaint || status=$?
  test "$status" -eq 3
  grep -q 'the disk is full' complaint
fi
