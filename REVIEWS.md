# Reviews

## 2027-01-09, after `rename` was added (0067224)

One small bug was found. No price was lost or changed, apart from the named gaps below, and nothing
panicked.

### What was tried
- About 830 generated histories of up to 800 mornings, each put through `pack`, `add`, `add --replace`,
  `drop`, `rename`, `unpack` and `night`, and compared with a plain list and with a fresh pack's bytes.
  They had both ends of the calendar, the largest prices, gaps, links that break, awkward names, CR LF,
  quotes, and columns and lines in other orders.
- 40 million prices, packed at once, out of order, through a pipe, and with 745 separate `add`s. All
  gave the same bytes.
- A flipped bit and a cut at every byte of a small archive, 600 forged parts, cut CSV, odd prices, and
  empty or repeated options.
- Sixteen runs at once, some through a link. 150 killed renames, a full disk, closed output, slow
  pipes, and a rename in the first format.
- Hotels that were built from known ladders, supplements and percentages.

### Bugs
1. **`--room` and `--hotel` miss a name that has a private-use character such as U+10FE80.** A real name
   is unlikely to have one. The last closing note mentions it for `--room`. In bash:

       name=$'\xf4\x8f\xba\x80'
       printf 'hotel,snapshot,room,night,price\nAlba,2027-01-05,%s,2027-01-06,129.50\n' "$name" > p.csv
       ratepack pack p.csv -o p.pack
       ratepack unpack p.pack --room "$name"

   It should print that line, since a name is any UTF-8 and `--room` fits that room. It printed only the
   header, and exited with 0, and so did `night`. `drop` found nothing to drop, but `drop p.pack --room
   $'\x80'`, which names no room, dropped the price. A hotel with that name is called unknown by
   `unpack --hotel` and `rename --hotel`.

### Gaps that could hurt, for the owner to decide
README.md or NOTES.md allows each of these. The worst come first.

1. **Should the intact hotels be readable in an archive of the wrong length?** With only the last byte
   cut off, `unpack --hotel` refused the first hotel, whose bytes were all there. `night a.pack DATE >>
   a.pack` exited with 0, and then every command refused the archive. None helps to recover it. An
   earlier ticket chose this.
2. **Should moving old history be one command?** A correction that was made between README.md's `unpack`
   and `drop` ended up in neither archive, and every run exited with 0. And when `unpack` stopped at a
   damaged hotel, it left a valid old.pack with only the hotels before it. `drop` didn't run, but the
   retry with `add` was refused as a repeat.
3. **Should `add` and `pack` warn of a snapshot that's much shorter than usual?** The first 1,000 lines
   of a morning's file were packed with exit code 0 and no word, as any cut between two lines is.
4. **Should `rename` say when it joins two rooms?** If NEW is by mistake another room that shares no
   snapshot with OLD, the report is just `1 renamed`, and renaming back can't part them.
5. **Should an unknown `--room` get a warning?** `night --room Standard`, for `standard`, printed just
   the header. `drop --room suite --room delux` dropped the suites and said nothing of `delux`. Both
   exited with 0.
6. **Is a checksum enough?** Of 600 parts with one bit changed and the checksums made right again, 183
   unpacked to other lines with exit code 0. That takes forgery, and no accidental damage got through.
7. **Will a hotel have hundreds of rooms,** such as one for each rate plan? With two mornings of
   unrelated prices, 500 rooms took 7 s to pack and 6 s to `add` one line to. 2,000 took 99 s to pack,
   and 107 s for a `rename`.
8. **Will a large `pack` get its files out of order?** Giving one morning last took ten hotels' three
   years from 41 MB of memory to 438 MB, which would be over 4 GB for 100.
9. **Should a room that's saved less often than its parent still be linked?** One that was always
   `standard` + 20.00, but in only one snapshot a week, got no link. It took 6,535 bytes, where a daily
   one takes about 50.

## 2027-01-09, a second look at the same code (9ba0d38)

Three small bugs were found, and none of them loses or changes a price. The first review's findings
aren't repeated here.

### What was tried
- About 2,000 generated archives in the format's first version, written by the program as it was at
  8d4f1c3. Each went through `unpack`, `night`, `drop`, `add --replace` and `rename`, and was compared
  with a plain list and with a fresh pack's bytes.
- About 10,000 CSV files with a byte or two changed, some near the 2 MB mark where a file is split
  among cores. The prices, or the number of the bad line, were compared with a separate parser's.
- The full load of 100 hotels and 400 million prices: packing it, packing its own `unpack`, renaming a
  room and back, and dropping 18 months and adding them back. All gave the same bytes.
- Four million prices that all change daily, or that come by night or newest first, and 30,000 hotels.
  No command took over 2 s.
- About 20 hotels whose links change, are seasonal, form chains, or begin or end partway.
- Sockets, terminals and pipes that stall for over half a minute, Ctrl-C, one core, limits on open
  files and on a file's size, odd paths and arguments, and files that are rewritten while they're read.
- Not tried: files that the user may not read or write, since this review also ran as root.

### Bugs
1. **For a hotel with fixed prices, `inspect` can give the wrong link, or none.** Here the suite is
   always 50% above the standard room, which is 140.00 on Fridays and Saturdays, and otherwise 100.00:

       python3 - > s.csv <<END
       from datetime import date, timedelta
       days = [date(2027, 2, 1) + timedelta(n) for n in range(900 + 365)]
       print("hotel,snapshot,room,night,price")
       for i in range(900):
           for night in days[i:i + 365]:
               price = 140 if night.weekday() in (4, 5) else 100
               print(f"Alba,{days[i]},standard,{night},{price}")
               print(f"Alba,{days[i]},suite,{night},{price * 3 // 2}")
       END
       ratepack pack s.csv -o s.pack
       ratepack inspect s.pack

   It should say `standard + 50.00%`, which fits every price, since SPEC.md has it learn which rooms are
   a percentage above another. It does with 889 mornings, or 946. For the eight weeks between, it said
   `standard + 50.00`, which is wrong for every Friday and Saturday, and the suite took three times the
   bytes. With 1,800 it found no link. This wasn't seen for a hotel whose prices move every day.
2. **An intact hotel is called damaged if `cp` replaces the archive while it's being read,** as when a
   backup is restored. With README.md's rates.pack:

       cp rates.pack a.pack; cp rates.pack b.pack
       ratepack drop b.pack --hotel "Hotel 001" --room suite
       ratepack unpack a.pack | { sleep 1; cp b.pack a.pack; wc -l; }

   It's right to stop, but rule 10 in NOTES.md says that a hotel that's called damaged is damaged. It
   said `the archive is damaged, in the part for Hotel 002`, though that hotel is intact in both
   archives, and `inspect` then exits with 0. A user who believed it might drop the hotel.
3. **`pack` and `add` can crash on many files if the limit on open files is low.** The usual limits are
   high enough, and nothing is saved.

       python3 demo/make_load.py mornings 10 200
       (ulimit -n 128; ratepack pack mornings/*.csv -o m.pack)

   It should pack them, since README.md allows any number of files. Two runs of five stopped with
   `the event loop's file descriptor couldn't be created` and exit code 102, which README.md doesn't
   list. With 100 hotels' files, every run did, at limits up to 140. None did at 144 or 256, on four cores.

### Gaps that could hurt, for the owner to decide
The worst come first.

1. **Should `inspect` say how well a link fits, or when it held?** A suite was 50% above the standard
   room for 600 mornings, and 80% above for the last 400. `inspect` said just `+ 50.00%`, and the suite
   took 7,544 bytes, where one that's always 80% above takes 77. A supplement that had gone from 20.00
   to 35.00 was likewise shown as `+ 20.00`. And in the full load, 9 of the 800 links were percentages
   of the wrong room, such as `junior suite + 78.30%` for `standard + 150%`, which fitted about as well.
2. **Should a second `--to` be refused?** `add today.csv --to a.pack --to b.pack` exited with 0 and no
   word, and only b.pack got the morning.
3. **Should README.md's second way to redo a morning use `--replace`?** It drops one hotel's snapshot,
   and then uses plain `add`. With a file that had both hotels, that `add` was refused for the other
   hotel's repeats, which left the archive without the first one's morning. The message does suggest
   `--replace`.
4. **Should Ctrl-C clear up after `unpack -o`?** It left what had been written in a hidden file, such as
   `.x.csv.e4e331408f74b785.saving~`. For 100 hotels that could be 17 GB, until that name is saved again.
5. **Should more roundings be found?** A room that was 25% above another and rounded to end in .99 got
   no link. Nor did one that ended in 9.00, or one in rupiah that was rounded to 10,000. Each took about
   1,900 bytes, where a linked one takes 50.
