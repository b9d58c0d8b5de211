#!/bin/sh
# An archive from the format's first version has to give the same prices for good. Any change to the
# forecast or to the odds would still pass a round trip, and would misread every archive that exists.
set -e

"$PROGRAM" unpack "$(dirname "$0")/version1.pack" > rates.csv

# This is the checksum and the size of the CSV that was packed.
test "$(cksum < rates.csv)" = "2198798331 15644283"

# Adding to it, even to another hotel, gives what packing everything would.
cat > more.csv <<END
hotel,snapshot,room,night,price
Tarn,2027-01-09,loft,2027-01-09,140.00
END
cp "$(dirname "$0")/version1.pack" added.pack
"$PROGRAM" add more.csv --to added.pack
"$PROGRAM" pack rates.csv more.csv -o packed.pack
cmp added.pack packed.pack

grep -E "^hotel,|,2026-03-01,[^,]*\$" rates.csv > expected.csv
"$PROGRAM" night "$(dirname "$0")/version1.pack" 2026-03-01 | cmp - expected.csv

awk -F, 'NR == 1 || ($4 >= "2026-03-20" && $4 <= "2026-07-10" && $2 >= "2026-02-01")' rates.csv \
  > expected.csv
test "$(wc -l < expected.csv)" -gt 1
"$PROGRAM" unpack "$(dirname "$0")/version1.pack" --nights 2026-03-20..2026-07-10 \
  --snapshots 2026-02-01.. | cmp - expected.csv

# One from the second version has to last too. It has the same hotels, and one with a long history
# and odd prices.
test "$("$PROGRAM" unpack "$(dirname "$0")/version2.pack" | cksum)" = "2827838934 16975817"
