# Notes

## Open questions about the spec
- **Should a wrong price be correctable?** Now the only way is to unpack, edit and pack again.
- **Should an archive of the wrong length be read as far as it goes?** One that's cut short or added
  to disagrees with its directory, and nothing says where the bytes were lost or added. So it counts as
  damage to the directory: it stops everything, `inspect` too, and no hotel is named.

## Rules that must always hold
1. Every price that I pack comes back to the cent, for the same hotel, snapshot, room and night, and
   nothing comes back that I didn't pack.
2. A closed night never comes back as a free one, nor a free night as a closed one.
3. Room types never depend on each other in a circle.
4. A pricing link is kept only when it saves more than its exceptions cost.
5. One night's history is complete, and I don't wait for the other nights to be unpacked.
6. A damaged archive is refused. It never gives me wrong prices.
7. A run that's refused leaves my archive as it was, and one that's cut off never leaves half of one.
8. A file that stops in the middle of a line never puts anything into an archive.
9. `-o` never replaces an archive.
10. A hotel that's called damaged is damaged, and none of its prices is ever printed.

## Other rules
- Names are compared and sorted byte by byte, so `Twin` and `twin` are two rooms.
- The prices come back exactly, but not the order of the lines or the spelling of a number.
- Each room that follows no other has a ladder of its own. A linked room uses that of the room it
  follows, marked up.
- Blank lines are skipped. A column beyond the five is refused, since it couldn't come back.
- A price that's in an archive can't be corrected by `add`, and a repeated line is refused even if
  its price is the same.
- `add` needs an archive that exists, and gives the bytes that packing everything at once would.
- `add` rewrites an archive from the format's first version in the second, which the first version of
  the program can't read.
- A night with no prices gives just the header, and exits with 0.
- Damage to one hotel stops `unpack` or `night` when it gets there, so standard output has the hotels
  before it, each in full. With `-o`, a file isn't saved, and a pipe may stop sooner.
- A part that was forged with the right checksum is only found to be damaged by a command that decodes
  the bad bytes. So `night` may print one of its nights, though `unpack` calls it damaged.
- A link is to a room of the same hotel that's no dearer. A percentage is in hundredths of a percent,
  up to 10,000%, and is rounded to 0.01, 0.05, 0.10, 0.50, 1, 5, 10, 100 or 1,000.
- Of the parents that fit a room about equally well, the cheapest is tried. If that link doesn't save
  bytes, the room gets none.
- A price is a rung once four changes have led to it, unless it's far rarer than the room's others.
- Once a room has more than 365 snapshots, its link is looked for only among nights that have gone
  by, and again every eight weeks. Whether the link saves bytes is judged on the whole history.
