#!/bin/sh
# Renames rooms in more than a year of mornings, in the first format, and to awkward names.
set -e

here=$(dirname "$0")
PYTHONDONTWRITEBYTECODE=1 python3 "$here/../demo/make_load.py" mornings 2 420
"$PROGRAM" pack mornings/* -o whole.pack

# The room that most others follow has had a new name for three mornings.
sed 's/,standard,/,classic,/' $(ls mornings/* | tail -n 3) | awk 'NR == 1 || !/^hotel,/' > late.csv
"$PROGRAM" pack $(ls mornings/* | head -n 417) late.csv -o split.pack
"$PROGRAM" rename split.pack standard classic > report
printf 'Hotel 001: 152205 renamed\nHotel 002: 152205 renamed\n' | cmp - report
"$PROGRAM" unpack whole.pack | sed 's/,standard,/,classic,/' | "$PROGRAM" pack - -o packed.pack
cmp split.pack packed.pack

# It's renamed in one hotel, of an archive of either version. Options may come before the archive.
for archive in whole.pack "$here/version1.pack"; do
  rm -f rates.pack packed.pack
  cat "$archive" > rates.pack
  "$PROGRAM" rename --hotel "Hotel 001" rates.pack standard classic > report
  "$PROGRAM" unpack "$archive" > all.csv
  echo "Hotel 001: $(grep -c '^Hotel 001,[^,]*,standard,' all.csv) renamed" | cmp - report
  sed '/^Hotel 001,/s/,standard,/,classic,/' all.csv | "$PROGRAM" pack - -o packed.pack
  cmp rates.pack packed.pack
done

# Packs a line for the room, to the file.
pack_room() {
  rm -f "$2"
  printf 'hotel,snapshot,room,night,price\nQuay,2027-01-08,"%s",2027-01-08,1\n' "$1" |
    "$PROGRAM" pack - -o "$2"
}

# Any name that a snapshot could give is taken. The last is the character that stands for the byte
# 0x80 in an argument that isn't UTF-8.
pack_room twin rates.pack
old=twin
for name in ' ' -x --nights "$(printf 'a\r')" Zoë "$(printf '\364\217\272\200')"; do
  "$PROGRAM" rename rates.pack -- "$old" "$name" > report
  pack_room "$name" packed.pack
  cmp rates.pack packed.pack
  old=$name
done

# That byte itself is no room's name, and can't become one.
"$PROGRAM" rename rates.pack "$(printf '\200')" twin 2> complaint || as_old=$?
"$PROGRAM" rename rates.pack "$old" "$(printf 'Zo\353')" 2> complaint || as_new=$?
test "$as_old $as_new" = "1 2"
cmp rates.pack packed.pack

# A report that's lost isn't taken for a change that wasn't saved.
if [ -c /dev/full ]; then
  "$PROGRAM" rename rates.pack "$old" twin > /dev/full 2> complaint || status=$?
  test "$status" -eq 3
  grep -q 'was saved' complaint
  pack_room twin packed.pack
  cmp rates.pack packed.pack
fi
