#!/bin/sh
# Corrects, picks out and drops prices in more than a year of mornings, as README.md shows.
set -e

here=$(dirname "$0")
PYTHONDONTWRITEBYTECODE=1 python3 "$here/../demo/make_load.py" mornings 2 420
"$PROGRAM" pack mornings/* -o whole.pack

# A morning is sent with one room closed throughout, and then again as it should be.
morning=$(ls mornings/* | sed -n 200p)
sed -E '/^Hotel 002,[^,]*,standard,/s/[^,]*$/closed/' "$morning" > wrong.csv
wrong=$(diff "$morning" wrong.csv | grep -c '^>')
cp whole.pack rates.pack
"$PROGRAM" add wrong.csv --to rates.pack --replace > report
cmp - report <<END
Hotel 001: 0 added, 0 corrected, 3650 unchanged
Hotel 002: 0 added, $wrong corrected, $((3650 - wrong)) unchanged
END
"$PROGRAM" pack wrong.csv $(ls mornings/* | grep -v "$morning") -o packed.pack
cmp rates.pack packed.pack

# Options may come before the archive.
"$PROGRAM" drop --snapshots "$(basename "$morning" .csv)" rates.pack > report
printf 'Hotel 001: 3650 dropped\nHotel 002: 3650 dropped\n' | cmp - report
"$PROGRAM" add "$morning" --to rates.pack
cmp rates.pack whole.pack

# Old history moves to a second archive.
old=..$(basename "$morning" .csv)
"$PROGRAM" unpack rates.pack --snapshots "$old" | "$PROGRAM" pack - -o old.pack
"$PROGRAM" drop rates.pack --snapshots "$old" > report
"$PROGRAM" pack $(ls mornings/* | head -n 200) -o early.pack
"$PROGRAM" pack $(ls mornings/* | tail -n 220) -o late.pack
cmp old.pack early.pack
cmp rates.pack late.pack

# Some nights of the room that most others follow are dropped, from an archive of either version.
selectors="--room standard --nights 2026-03-20..2026-07-10"
is_selected='$3 == "standard" && $4 >= "2026-03-20" && $4 <= "2026-07-10"'
for archive in whole.pack "$here/version1.pack"; do
  rm -f rates.pack packed.pack
  cat "$archive" > rates.pack
  "$PROGRAM" unpack rates.pack > all.csv
  "$PROGRAM" unpack rates.pack $selectors > picked.csv
  awk -F, "NR == 1 || ($is_selected)" all.csv | cmp - picked.csv
  "$PROGRAM" drop rates.pack $selectors > report
  awk -F, "NR == 1 || !($is_selected)" all.csv | "$PROGRAM" pack - -o packed.pack
  cmp rates.pack packed.pack
  "$PROGRAM" add picked.csv --to rates.pack
  "$PROGRAM" unpack rates.pack | cmp - all.csv
done

# A report that's lost isn't taken for a change that wasn't saved.
if [ -c /dev/full ]; then
  "$PROGRAM" drop rates.pack $selectors > /dev/full 2> complaint || status=$?
  test "$status" -eq 3
  grep -q 'was saved' complaint
  cmp rates.pack packed.pack
fi
