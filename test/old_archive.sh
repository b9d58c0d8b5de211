#!/bin/sh
# An archive from the format's first version has to give the same prices for good. Any change to the
# forecast or to the odds would still pass a round trip, and would misread every archive that exists.
set -e

"$PROGRAM" unpack "$(dirname "$0")/version1.pack" > rates.csv

# This is the checksum and the size of the CSV that was packed.
test "$(cksum < rates.csv)" = "2198798331 15644283"
