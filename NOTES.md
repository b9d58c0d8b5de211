# Notes

## Open questions about the spec
- What should `rename` do if a hotel has a price under both OLD and NEW for the same snapshot and
  night? The ticket doesn't say. If they differ, one room can't keep both, and losing one would break
  rule 1. So the whole run is refused with 1, and names the first such pair, for you to drop one. If
  they're the same, nothing is lost, so they become one price, which counts as renamed.

## Rules that must always hold
1. Every price that I pack comes back to the cent, for the same hotel, snapshot, room and night, until
   I correct it or drop it. If I rename its room, it comes back under the new name. Nothing comes back
   that I didn't pack.
2. A closed night never comes back as a free one, nor a free night as a closed one.
3. Room types never depend on each other in a circle.
4. A pricing link is kept only when it saves more than its exceptions cost.
5. One night's history is complete, and I don't wait for the other nights to be unpacked. Nor do I wait
   for distant ones with `unpack --nights`.
6. A damaged archive is refused, except to drop its damaged hotels whole. It never gives me wrong
   prices.
7. A run that's refused leaves my archive as it was, and one that's cut off never leaves half of one.
8. A file that stops in the middle of a line never puts anything into an archive.
9. `-o` never replaces an archive.
10. A hotel that's called damaged is damaged, and none of its prices is ever printed.
11. From an intact archive, `drop` removes exactly the prices that `unpack` prints with the same
    selectors, and adding those back restores what I had.
12. A correction changes only the prices that its lines name.
13. After a rename, none of the chosen hotels has a room called OLD.
14. Hotels that weren't chosen for a rename are as they were.

## Other rules
- Names are compared and sorted byte by byte, so `Twin` and `twin` are two rooms.
- The prices come back exactly, but not the order of the lines or the spelling of a number.
- Each room that follows no other has a ladder of its own. A linked room uses that of the room it
  follows, marked up.
- Blank lines are skipped. A column beyond the five is refused, since it couldn't come back.
- A line that's repeated in one run is refused even if its price is the same, with `--replace` too.
  So is one that's already saved, without `--replace`.
- `add`, `drop` and `rename` need an archive that exists, and give the bytes that packing its prices
  at once would.
- They rewrite an archive from the format's first version in the second, which the first version of
  the program can't read. Apart from that, changing one hotel doesn't wait for the others to be
  unpacked.
- A room's name is any UTF-8 that isn't empty and has no line feed. `rename` refuses any other NEW
  with 2. Any other OLD is just one that no hotel has.
- A closed night counts as a price in a report.
- If a report can't be written, the exit code is 3, and the message says that the archive was saved.
- A range counts as a selector even if it covers the whole calendar.
- An archive that's cut short or added to counts as damage to the directory, since nothing says where
  the bytes were lost or added. It stops everything, `inspect` and `drop` too, and no hotel is named.
- A night with no prices gives just the header, and exits with 0.
- Damage to one hotel stops `unpack` or `night` when it gets there, so standard output has the hotels
  before it, each in full. With `-o`, a file isn't saved, and a pipe may stop sooner.
- A part that was forged with the right checksum is only found to be damaged by a command that decodes
  the bad bytes. So `night` or `unpack --nights` may print some of its nights, and `add`, `drop` or
  `rename` may copy it, though a whole `unpack` calls it damaged.
- A link is to a room of the same hotel that's no dearer. A percentage is in hundredths of a percent,
  up to 10,000%, and is rounded to 0.01, 0.05, 0.10, 0.50, 1, 5, 10, 100 or 1,000.
- Of the parents that fit a room about equally well, the cheapest is tried. If that link doesn't save
  bytes, the room gets none.
- A price is a rung once four changes have led to it, unless it's far rarer than the room's others.
- Once a room has more than 365 snapshots, its link is looked for only among nights that have gone
  by, and again every eight weeks. Whether the link saves bytes is judged on the whole history.
