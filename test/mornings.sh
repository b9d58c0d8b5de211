#!/bin/sh
# Packs more than a year of mornings, a file for each, and then adds the next forty one at a time.
# Most of those only code the open pages again, and one studies the history afresh.
set -e

PYTHONDONTWRITEBYTECODE=1 python3 "$(dirname "$0")/../demo/make_load.py" mornings 2 420
"$PROGRAM" pack $(ls mornings/* | head -n 380) -o added.pack
for morning in $(ls mornings/* | tail -n 40); do
  "$PROGRAM" add "$morning" --to added.pack
done

"$PROGRAM" pack mornings/* -o packed.pack
cmp added.pack packed.pack

# A file has both hotels, and the output has one after the other.
{
  echo hotel,snapshot,room,night,price
  grep -h '^Hotel 001,' mornings/*
  grep -h '^Hotel 002,' mornings/*
} > rates.csv
"$PROGRAM" unpack added.pack | cmp - rates.csv

# These are the last night of a page, the first of the next, and one that's still on sale.
for night in 2027-01-24 2027-01-25 2027-09-01; do
  grep -E "^hotel,|,$night,[^,]*\$" rates.csv > expected.csv
  "$PROGRAM" night added.pack "$night" | cmp - expected.csv
done
