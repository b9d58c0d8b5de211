# Reviews

## 2027-01-09, after `rename` was added (0067224)

One small bug was found. No price was lost or changed, apart from the named gaps below, and nothing
panicked.

### What was tried
- About 830 generated histories of up to 800 mornings, each put through `pack`, `add`, `add --replace`,
  `drop`, `rename`, `unpack` and `night`, and compared with a plain list and with a fresh pack's bytes.
  They had both ends of the calendar, the largest prices, gaps, links that break, awkward names, CR LF,
  quotes, and columns and lines in other orders.
- 40 million prices, packed at once, out of order, through a pipe, and with 745 separate `add`s. All
  gave the same bytes.
- A flipped bit and a cut at every byte of a small archive, 600 forged parts, cut CSV, odd prices, and
  empty or repeated options.
- Sixteen runs at once, some through a link. 150 killed renames, a full disk, closed output, slow
  pipes, and a rename in the first format.
- Hotels that were built from known ladders, supplements and percentages.

### Bugs
1. **`--room` and `--hotel` miss a name that has a private-use character such as U+10FE80.** A real name
   is unlikely to have one. The last closing note mentions it for `--room`. In bash:

       name=$'\xf4\x8f\xba\x80'
       printf 'hotel,snapshot,room,night,price\nAlba,2027-01-05,%s,2027-01-06,129.50\n' "$name" > p.csv
       ratepack pack p.csv -o p.pack
       ratepack unpack p.pack --room "$name"

   It should print that line, since a name is any UTF-8 and `--room` fits that room. It printed only the
   header, and exited with 0, and so did `night`. `drop` found nothing to drop, but `drop p.pack --room
   $'\x80'`, which names no room, dropped the price. A hotel with that name is called unknown by
   `unpack --hotel` and `rename --hotel`.

### Gaps that could hurt, for the owner to decide
README.md or NOTES.md allows each of these. The worst come first.

1. **Should the intact hotels be readable in an archive of the wrong length?** With only the last byte
   cut off, `unpack --hotel` refused the first hotel, whose bytes were all there. `night a.pack DATE >>
   a.pack` exited with 0, and then every command refused the archive. None helps to recover it. An
   earlier ticket chose this.
2. **Should moving old history be one command?** A correction that was made between README.md's `unpack`
   and `drop` ended up in neither archive, and every run exited with 0. And when `unpack` stopped at a
   damaged hotel, it left a valid old.pack with only the hotels before it. `drop` didn't run, but the
   retry with `add` was refused as a repeat.
3. **Should `add` and `pack` warn of a snapshot that's much shorter than usual?** The first 1,000 lines
   of a morning's file were packed with exit code 0 and no word, as any cut between two lines is.
4. **Should `rename` say when it joins two rooms?** If NEW is by mistake another room that shares no
   snapshot with OLD, the report is just `1 renamed`, and renaming back can't part them.
5. **Should an unknown `--room` get a warning?** `night --room Standard`, for `standard`, printed just
   the header. `drop --room suite --room delux` dropped the suites and said nothing of `delux`. Both
   exited with 0.
6. **Is a checksum enough?** Of 600 parts with one bit changed and the checksums made right again, 183
   unpacked to other lines with exit code 0. That takes forgery, and no accidental damage got through.
7. **Will a hotel have hundreds of rooms,** such as one for each rate plan? With two mornings of
   unrelated prices, 500 rooms took 7 s to pack and 6 s to `add` one line to. 2,000 took 99 s to pack,
   and 107 s for a `rename`.
8. **Will a large `pack` get its files out of order?** Giving one morning last took ten hotels' three
   years from 41 MB of memory to 438 MB, which would be over 4 GB for 100.
9. **Should a room that's saved less often than its parent still be linked?** One that was always
   `standard` + 20.00, but in only one snapshot a week, got no link. It took 6,535 bytes, where a daily
   one takes about 50.
