#!/bin/sh
# Packs and unpacks through pipes, with the built program, $PROGRAM. It runs in an empty folder.
set -e

cat > rates.csv <<END
hotel,snapshot,room,night,price
Quay,2027-01-08,twin,2027-01-08,closed
Quay,2027-01-08,twin,2027-01-09,0.00
Quay,2027-01-09,twin,2027-01-09,99.95
END

cat rates.csv | "$PROGRAM" pack - -o rates.pack
"$PROGRAM" unpack rates.pack | cmp - rates.csv

# Standard input may be a file, and the output may be a named pipe.
"$PROGRAM" pack - -o again.pack < rates.csv
cmp again.pack rates.pack
mkfifo pipe
cmp pipe rates.csv &
"$PROGRAM" unpack rates.pack -o pipe
wait $!

# -o may name standard output, even if that's a file, but not an archive, even by a link.
"$PROGRAM" unpack rates.pack -o /dev/stdout > out.csv
cmp out.csv rates.csv
ln -s again.pack link
"$PROGRAM" unpack rates.pack -o link 2> complaint || refused=$?
test "$refused" -eq 2
grep -q 'link is an archive' complaint
cmp again.pack rates.pack

# An archive can't be a pipe, and add mustn't wait for its writer.
"$PROGRAM" add rates.csv --to pipe 2> complaint || status=$?
test "$status" -eq 2

# This line is longer than the blocks that the input is read in.
name=$(head -c 9000000 /dev/zero | tr '\0' x)
echo "Quay,2027-01-10,$name,2027-01-10,1.00" > line
cat line >> rates.csv
head -n 1 rates.csv | cat - line | "$PROGRAM" add - --to rates.pack
"$PROGRAM" pack rates.csv -o long.pack
cmp long.pack rates.pack
"$PROGRAM" unpack rates.pack | cmp - rates.csv
