# ratepack

Packs a hotel group's daily snapshots of room prices into a small archive, and pulls out one night's
history without unpacking the rest.

It lines the snapshots up by night of stay, finds each hotel's ladder of price levels, and learns
which rooms are a fixed amount or percentage above another. What's left is range-coded as moves
across spans of nights, such as "these three nights went up a rung".

## Try it

Build it, and make up a year of snapshots for two hotels:

    stet build -o tmp/ratepack
    cd tmp
    python3 ../demo/make_rates.py 2 365 > rates.csv

    ./ratepack pack rates.csv -o rates.pack
    ./ratepack unpack rates.pack | cmp - rates.csv
    ./ratepack night rates.pack 2026-12-24 --hotel "Hotel 001"
    ./ratepack inspect rates.pack

`inspect` shows what it found:

    Hotel 001: 6,574 bytes
      apartment     1,430 bytes  ladder 140.00 155.00 170.00 175.00 190.00 200.00 220.00 …
      standard      3,122 bytes  ladder 59.00 64.00 74.00 79.00 94.00 109.00 139.00 169.00 …
      deluxe          484 bytes  standard + 50.00
      junior suite    487 bytes  standard + 40.00%, rounded to the nearest 1.00
      suite           528 bytes  standard + 80.00%, rounded up to the next 5.00
      superior        523 bytes  standard + 25.00

Each morning, add that day's snapshot:

    cat > today.csv <<END
    hotel,snapshot,room,night,price
    Hotel 001,2027-01-05,standard,2027-01-05,closed
    Hotel 001,2027-01-05,standard,2027-01-06,129.50
    END
    ./ratepack add today.csv --to rates.pack

## Snapshots

A snapshot is CSV in UTF-8 with those five columns, in any order, and one row on each line. `pack`
and `add` take any number of files, or `-` for standard input, and the lines may come in any order.

- `night` is 0 to 365 days after `snapshot`. Days, rooms and nights may be left out.
- `price` is `closed`, or an amount from 0 to below 10^15 with at most two decimal places. `0.00` is
  a free night. Nothing is rounded or guessed: any other price, even an empty one, is refused.
- A second line for the same hotel, snapshot, room and night is refused, unless the first is already
  saved and `add` is given `--replace`.
- Every input has to end in a line feed, standard input too. Any other may have been cut off, so it's
  refused, and nothing is saved from any file of that run. A cut exactly between two lines can't be
  noticed.

`unpack` and `night` write the same columns, in order of hotel, snapshot, room and night, with two
decimal places. Both take `-o FILE`, and the selectors below.

`-o` never replaces an archive. `pack` replaces no file at all. `unpack` and `night` exit with 2 if
`-o` leads to a plain file that begins with `RATEPAK`, or that can't be read to find out. The shell's
`>` and `>>` are your responsibility: they can wipe out or spoil an archive, and ratepack won't stop
them.

If a hotel's part of an archive is damaged, `unpack`, `night`, `add`, `drop` and `rename` stop, and
name the first such hotel of those that they read. `inspect` describes every intact hotel, names each
damaged one on standard error, and exits with 1. The intact ones can still be read with `--hotel`, and
the damaged ones can be dropped whole. Damage to the archive's directory stops everything, and names
no hotel.

The exit code is 1 for bad data, a damaged archive, an unknown hotel or nothing to drop or rename, 2
for a wrong argument or a file that can't be read, and 3 for one that can't be written.

## Picking out, correcting and dropping

`unpack` and `drop` take these selectors, and `night` takes the first three:

| Selector | Fits |
|-|-|
| `--hotel NAME` | that hotel, or any of several if it's repeated. An unknown one is refused. |
| `--room NAME` | that room, or any of several. An unknown one just fits nothing. |
| `--snapshots RANGE` | the snapshots of those days |
| `--nights RANGE` | those nights |

A range is `DATE`, `FIRST..LAST`, `FIRST..` or `..LAST`, with its ends included, and each can only be
given once. A price is selected if it fits every kind of selector that's given.

`add --replace` lets a line replace the saved price for its hotel, snapshot, room and night, and adds
any that are new. Every other price stays, in later snapshots and linked rooms too.

`drop` removes the prices that `unpack` prints with the same selectors, so look at those first. It
needs at least one selector. A room or a hotel that has no prices left is gone. If `--hotel` is the
only kind of selector, a named hotel goes even if it's damaged. Name every damaged one, since any
other stops the run.

Once the archive is saved, each prints a line for each hotel that it was sent or that lost prices:

    Alba: 1 added, 2 corrected, 1 unchanged
    Alba: 3 dropped
    Bruno: damaged, dropped whole

**To redo a morning,** add it again:

    ./ratepack add today.csv --to rates.pack --replace

That keeps any saved line that the new file leaves out. To be rid of those too, or of a file that had
the wrong date, drop that snapshot first:

    ./ratepack drop rates.pack --hotel "Hotel 001" --snapshots 2027-01-05
    ./ratepack add today.csv --to rates.pack

**To move old history to a second archive,** in bash:

    set -o pipefail
    ./ratepack unpack rates.pack --snapshots ..2026-06-30 | ./ratepack pack - -o old.pack &&
      ./ratepack drop rates.pack --snapshots ..2026-06-30

`pipefail` keeps `drop` from running if `unpack` stopped partway, which `pack` may not notice. These
are separate runs, so don't add or correct any of those snapshots meanwhile. Once old.pack exists, use
`add - --to old.pack` in place of `pack - -o old.pack`.

## Renaming a room

`rename ARCHIVE OLD NEW` gives a room another name, through its whole history, in every hotel that has
it. `--hotel NAME`, which may be repeated, limits it to those hotels. It takes no other selector.

    ./ratepack rename rates.pack superior "classic twin"

Once the archive is saved, it prints how many prices each hotel had under the old name:

    Hotel 001: 133225 renamed
    Hotel 002: 133225 renamed

- If a hotel already has a room called NEW, the two become one room with one history.
- If those two have different prices for the same snapshot and night, no hotel is changed. The run
  exits with 1 and names the first such pair. `drop` the prices that you don't want, and run it again.
  Two that are the same become one.
- NEW may be any name that a snapshot could give a room, apart from OLD. Put `--` before the names if
  either begins with a dash.
- The old name isn't remembered, so a later file that uses it starts a new room.

## Size and speed

These are for made-up prices, on four cores. Real prices will give other sizes. Each hotel has ten
rooms and three years of mornings, which is four million prices, or 190 MB of CSV. It packs to 60 KB
if it moves along a ladder, and to 180 KB if a pricing system moves fifty nights a day.

| | Time | Memory |
|-|-:|-:|
| `night`, 100 hotels | 5 ms | 7 MB |
| `add`, one morning for 100 hotels | 60 ms | 55 MB |
| `pack`, 10 hotels, a file for each morning | 170 ms | 38 MB |
| `unpack`, 10 hotels, with the output thrown away | 75 ms | 18 MB |
| `unpack -o`, which waits for the disk | 360 ms | 18 MB |
| `inspect`, 100 hotels | 230 ms | |
| `unpack --nights`, a week for 100 hotels | 70 ms | 7 MB |
| `drop` or `add --replace`, a past morning for 100 hotels | 1.3 s | 70 MB |
| `drop`, a night for one of those hotels | 70 ms | 50 MB |
| `rename`, a room in all 100 hotels | 1.4 s | 60 MB |

To time the first five yourself, with 20 GB of disk to spare:

    python3 demo/make_load.py tmp/large 100 1096
    python3 demo/make_load.py tmp/small 10 1095
    python3 demo/time_load.py tmp/ratepack tmp/large tmp/small

- `night` decodes only the four weeks of nights around the one that you ask for, and `unpack --nights`
  only the blocks of four weeks that its range touches.
- A correction, a drop or a rename packs its hotels afresh, and copies the others.
- `add` usually codes only the nights that are still on sale. It packs a hotel afresh once every eight
  weeks, and if it's given a new room or an earlier day, which takes 0.8 s for all 100. So it does
  every morning while one of the hotel's rooms has no more than a year of snapshots.
- `pack` keeps only the changes, as long as each room's snapshots come in order of their days.
  Otherwise it holds that room's every price, at about 13 bytes each. It's quickest if `night` and
  `price` are the last two columns, and each snapshot's nights are in order.
- `pack` compares every pair of a hotel's rooms, which takes up to a few seconds for 500 of them.

The format is described at the top of src/archive.stet, src/hotel_codec.stet and src/page_codec.stet.
An archive from its first version can still be read, though more slowly, and `add`, `drop` or
`rename` converts it.

## What's proved

An archive has a *directory*, and then a *part* for each hotel. In a part, each room's prices are coded
in *pages* of four weeks of nights.

The proofs cover steps, and not whole commands. These limits apply to all of them:
- They're about runs that finish. That a good run doesn't crash or get refused is only tested, unless a
  rule says otherwise.
- Rules about parts and pages are for the format's second version. Changing an archive of the first is
  only tested.
- Which hotels `--hotel` picks, and which of them `drop` takes whole, is only tested. So is putting the
  hotels' parts together as an archive.
- That newly coded bytes decode to the right prices is checked on every run, as the next section says.

**Prices**
- A price, or `closed`, reads back to the cent as it was written. So do `129` and `129.5`. Only the word
  `closed` is read as a closed night, and only a closed night is written so. Finding the price in its
  line is only tested.
- Once lines have been parsed, gathering them into rooms loses none, alters none and makes none up, in
  whatever order they come. One is refused as a repeat exactly when its room already has a line for that
  snapshot and night.
- When plain `add` merges new snapshots into a hotel's rooms, they end up with the lines of both and no
  others, and no room is listed twice. Past pages that it doesn't decode are checked to be unchanged.
- Of the moves that change a price, only "close" gives a closed night, even at 0.00. A linked room may
  also close along with the room that it follows, and that's only tested.

**Correcting, picking out and dropping**
- When `add --replace` merges a hotel's rooms, they end up with every line that was sent, and every
  saved line that wasn't replaced, and no others. The merge never refuses a line as a repeat. The proof
  needs the rooms that were sent to be sorted by name, which is only tested.
- When `drop` takes some of a hotel's prices, the new part has all the lines of the old one, less just
  the selected ones.
- For `unpack` and `night`, `--room` and `--snapshots` keep every line that they select, and none for
  another room or snapshot. They mean the same as for `drop`. Leaving out other nights is only tested.
- `unpack` decodes only the pages of the selected nights.

**Renaming**
- When a hotel's room is renamed, all of its lines get the new name, every other line stays, and none
  is made up. So no price is lost, whichever of the two rooms had it. No room is left with the old name.
- The hotel's new part has just those lines. A hotel that isn't chosen keeps its bytes.
- If a rename is refused because two prices differ, the two rooms do differ on that snapshot and night.

**Links**
- Rooms whose links form a circle are never unpacked.
- When a hotel is packed afresh, every link that's proposed is weighed. It's only chosen if the room
  takes fewer bytes with it, exceptions included, than with a ladder of its own. Finding a good link is
  only tested.
- When `add` codes only the nights that are still on sale, a link that it keeps still saves bytes on the
  room's whole history. The proof needs an archive that this program wrote, and past pages that keep
  their prices when they keep their bytes, which is only tested.

**One night**
- `night` decodes just that night's page of each room, and leaves out no room that has one.
- For each hotel, it makes a line for each snapshot and room that it decoded a price for, or `closed`,
  with that price, and no other line. The names and dates in a line are only tested, and so is printing
  every hotel's lines.

**Damage and files**
- `unpack` and `night` never decode a hotel that doesn't match its checksum. `add`, `drop` and `rename`
  fail if any hotel doesn't, even one that they would only copy. The exception is a hotel that `drop`
  takes whole.
- A directory that lists a hotel twice is refused.
- No bytes can make the decoding of a hotel crash or loop forever, short of running out of memory.
  That holds for both versions of the format.
- `pack` only writes by the library's call that saves a new file whole, and `add`, `drop` and
  `rename` by the one that replaces a file whole.
- Before `unpack` or `night` writes to a plain file that `-o` names, it has found that the file doesn't
  begin with `RATEPAK`. Sparing an archive that turns up there during the run is only tested, and one
  that another program moves there just as the save ends can still be replaced.
- The parser reports a bad line if its rows stop in the middle of one. That it's given the file's end,
  that nothing is then saved, and that a cut header is refused are only tested.

## What's checked on every run

If one of the first three failed, the program would stop before saving anything. That they never do is
only tested.

- All that was coded is decoded, and compared with the changes that were gathered. So the range coder
  and the forecasts can't save a wrong price, or a circle of links.
- Each new part is read back, and has to hold the links, ladders and pages that were chosen.
- The pages that `add` doesn't decode have to be the same bytes as before, for the same snapshots, with
  the same ladder or link and the same odds.
- The archive's directory, and each hotel that's read, have to match their checksums.

## What's only tested

- Cutting the CSV into lines and cells, reading its names and dates, and handing those on.
- Writing `unpack`'s lines, apart from spelling the price.
- That decoding just some nights, as `night`, `unpack --nights` and `add` do, gives the same prices for
  them as decoding them all. In the format's first version, also that this skips the distant ones.
- Reading the selectors, OLD and NEW, and the counts and names in a report, which decide whether `drop`
  or `rename` has nothing to do.
- That `drop` removes what `unpack` prints, and that adding those lines back restores the archive.
- That changing one hotel doesn't unpack the others.
- The rest of the archive's directory, and that each hotel's part is filed under its name.
- That the lines that were read are sorted into one list of rooms for each hotel, and that `add` hands
  each list to that hotel's merge, and keeps the other hotels.
- That the hotels that are named as damaged are the right ones, and that `inspect` describes the rest.
- That an archive whose checksums were forged can't crash a command after it's decoded.
- That `add`, `drop` and `rename` give the bytes that packing everything at once would.
- That the ladders and links it finds are the hotel's real ones, on made-up hotels.
- That a crash, a power cut, a failing disk or two runs at once leave a whole archive, old or new.
- That archives that were saved in each version of the format still give the same prices.

The commands are also compared, on generated files, with a plain list of lines that shares none of
their code.
