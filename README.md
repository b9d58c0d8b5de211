# ratepack

Packs a hotel group's daily snapshots of room prices into a small archive, and pulls out one night's
history without unpacking the rest.

It lines the snapshots up by night of stay, finds each hotel's ladder of price levels, and learns
which rooms are a fixed amount or percentage above another. What's left is range-coded as moves
across spans of nights, such as "these three nights went up a rung".

## Try it

Build it, and make up a year of snapshots for two hotels:

    stet build -o tmp/ratepack
    cd tmp
    python3 ../demo/make_rates.py 2 365 > rates.csv

    ./ratepack pack rates.csv -o rates.pack
    ./ratepack unpack rates.pack | cmp - rates.csv
    ./ratepack night rates.pack 2026-12-24 --hotel "Hotel 001"
    ./ratepack inspect rates.pack

`inspect` shows what it found:

    Hotel 001: 6,740 bytes
      apartment     1,504 bytes  ladder 140.00 155.00 170.00 175.00 190.00 200.00 220.00 …
      standard      3,252 bytes  ladder 59.00 64.00 74.00 79.00 94.00 109.00 139.00 169.00 …
      deluxe          467 bytes  standard + 50.00
      junior suite    469 bytes  standard + 40.00%, rounded to the nearest 1.00
      suite           493 bytes  standard + 80.00%, rounded up to the next 5.00
      superior        555 bytes  standard + 25.00

Each morning, add that day's snapshot:

    cat > today.csv <<END
    hotel,snapshot,room,night,price
    Hotel 001,2027-01-05,standard,2027-01-05,closed
    Hotel 001,2027-01-05,standard,2027-01-06,129.50
    END
    ./ratepack add today.csv --to rates.pack

## Snapshots

A snapshot is CSV in UTF-8 with those five columns, in any order, and one row on each line. `pack`
and `add` take any number of files, or `-` for standard input, and the lines may come in any order.

- `night` is 0 to 365 days after `snapshot`. Days, rooms and nights may be left out.
- `price` is `closed`, or an amount from 0 to below 10^15 with at most two decimal places. `0.00` is
  a free night. Nothing is rounded or guessed: any other price, even an empty one, is refused.
- A second line for the same hotel, snapshot, room and night is refused.

`unpack` and `night` write the same columns, in order of hotel, snapshot, room and night, with two
decimal places. Both take `--hotel NAME` and `-o FILE`. `pack` never replaces a file.

The exit code is 1 for bad data, a damaged archive or an unknown hotel, 2 for a wrong argument or a
file that can't be read, and 3 for one that can't be written.

## Size and speed

These are for the demo's made-up prices, on four cores. Real prices will give other sizes.

| 20 hotels, 6 rooms each, 365 snapshots: 16 million prices | |
|-|-:|
| CSV | 766 MB |
| `zstd -19 --long` | 8.3 MB |
| ratepack | 144 KB |
| `pack` | 0.7 s, in 215 MB of memory |
| `add`, one snapshot | 0.1 s |
| `unpack` | 0.1 s |
| `night`, all hotels | 20 ms |

`night` decodes only the 13 weeks of nights around the one that you ask for, however long the history
is. `pack` holds its input in memory, at about 13 bytes a price. It compares every pair of a hotel's
rooms, which takes about a second for 500 of them.

The format is described at the top of src/archive.stet, src/hotel_codec.stet and src/sheet_codec.stet.

## What's proved

- Every price, and `closed`, reads back as it was written. Only the word `closed` is read as a closed
  night, only a closed night is written so, and no move but "close" closes one, even at 0.00.
- Lining a price up by its night keeps its snapshot and night, and changes no other price.
- Rooms whose links form a circle are never unpacked.
- The link that's proposed for a room is kept exactly when the room takes fewer bytes with it than
  with a ladder of its own, counting its exceptions. Finding that link, and storing the choice,
  are only tested.
- No bytes can make the decoding of a hotel crash or loop forever, short of running out of memory.

## What's checked on every run

- Before anything is saved, each hotel that was packed is unpacked and compared with what was read.
  So a wrong price, or a circle of links, would stop the program. That this never happens is tested.
- The archive's directory, and each hotel that's read, have to match their checksums.

## What's only tested

- Reading and writing the CSV's lines, the archive's directory, and merging in `add`.
- That `night` gives all of that night's lines, and no others.
- That the ladders and links it finds are the hotel's real ones, on made-up hotels.
- That a crash, a power cut, a failing disk or two runs at once leave a whole archive, old or new.
- That an archive from the format's first version still gives the same prices.
