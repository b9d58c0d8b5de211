// These archives are forged: their checksums are right, but no packer would have written them.
import time
import ./csv_output
import ./history { Leads }
import ./rate { Rate }
import ./samples { monday, room_of }
import ./selection { DateRange }
import ./sink { Sink }
import ./track { Days }

// A room with snapshots from day `start` up to `end`, which have three nights each.
fn track_of(name: Text, start: Int, end: Int) -> Track {
  Track.of(room_of(name, end, 3, (day, night) => {
    if day < start { rate.missing } else { Rate.of(9900 + 500 * (night * (day / 2) % 3)) }
  }))
}

fn quay(take tracks: List<Track>) -> Hotel { Hotel { name: "Quay", tracks } }

// Returns the lines that unpack writes.
fn lines_in(archive: [u8]) -> List<Text> {
  var out = Sink.kept([]), writer = csv_output.Writer.new(), text = List<u8>()
  for entry in read_directory(:memory(archive)) {
    hotel = entry.decode(read_part(:memory(archive), entry), all_nights)
    writer.write(hotel, all_nights, edit out, bytes => text.extend(bytes))
  }

  (text.utf8() else panic("the output is UTF-8")).lines().map(line => "{line}")
}

fn part_of(name: Text, tracks: [Track]) -> Part { Part.of(name, packer.pack_tracks(tracks)) }

test "add refuses an archive that lists a hotel twice" {
  forged =
    assemble([part_of("Quay", [track_of("twin", 0, 5)]), part_of("Quay", [track_of("twin", 5, 9)])])
  expect add(forged, []) fails Damaged {}
}

test "add refuses a hotel whose rooms are out of order" {
  forged = assemble([part_of("Quay", [track_of("twin", 0, 5), track_of("king", 0, 5)])])
  expect add(forged, [quay([track_of("twin", 4, 5)])]) fails DamagedHotel { name: "Quay" }
}

test "add copes with a price for a night that no snapshot covers" {
  packed = packer.pack_tracks([track_of("twin", 0, 9)])
  record = hotel_codec.read_records(packed)[0]
  days = Days { first: monday + 2, last: monday + 8 }
  var part = List<u8>()
  hotel_codec.put_record(
    edit part,
    Track.without_pages("twin", Leads { nearest: 0, furthest: 2 }, [days]),
    record.coding(),
    record.limit,
  )

  added = add(assemble([Part.of("Quay", part)]), [quay([track_of("twin", 9, 10)])])
  expect lines_in(added.bytes) == lines_in(pack([quay([track_of("twin", 2, 10)])]))
}

// The archive is refused, or it comes out with the lines that it had and the new ones, none of
// which is a second price for a snapshot, room and night.
fn expect_refused_or_added(forged: [u8], more: Hotel) {
  added = add(forged, [more]) catch e {
    expect e is Damaged(_) | DamagedHotel(_) | history.Duplicate(_)
    return
  }

  (had, new_lines) = (lines_in(forged), lines_in(pack([more])))
  expect lines_in(added.bytes).sorted() == (had + new_lines).sorted()
  priced = Set.of(had.map(line => "{line.cut_last(',').0}"))
  expect new_lines.all(line => not priced.has(line.cut_last(',').0))
}

test "whichever byte is forged, add loses no line, takes none twice and never panics" {
  set_time_limit(120s)
  part = packer.pack_tracks([track_of("b", 1, 9), track_of("c", 1, 9)])
  more = quay([
    each(track_of("b", 9, 10), track_of("c", 0, 1), track_of("c", 8, 9), track_of("d", 5, 6)),
  ])
  for at in 0..part.size {
    for step in [-2, -1, 1, 2, 16, 128] {
      var forged = copy part
      forged[at] = u8.wrap(Int(part[at]) + step)
      expect_refused_or_added(assemble([Part.of("Quay", forged)]), more)
    }
  }
}

test "whichever byte is forged, drop loses no other line, and the hotel can be dropped whole" {
  set_time_limit(120s)
  part = packer.pack_tracks([track_of("b", 1, 9), track_of("c", 1, 9)])
  night = monday + 5
  date = ",{time.Date.from_day_number(night)}"
  for at in 0..part.size {
    for step in [-2, -1, 1, 2, 16, 128] {
      var changed = copy part
      changed[at] = u8.wrap(Int(part[at]) + step)
      forged = assemble([Part.of("Quay", changed)])
      expect drop(forged, Selection { hotels: Set.of(["Quay"]) }).bytes == pack([])

      left = drop(forged, Selection {
        nights: DateRange { first: night, last: night },
      }) catch DamagedHotel(_) {
        continue
      }

      if left.bytes == forged { continue }
      expect lines_in(left.bytes)
        == lines_in(forged).filter(line => not line.cut_last(',').0.ends_with(date))
    }
  }
}

test "so can one that has no rooms" {
  expect drop(assemble([Part.of("Quay", [])]), Selection { hotels: Set.of(["Quay"]) }).bytes
    == pack([])
}

test "whichever byte is forged, rename loses no line and never panics" {
  set_time_limit(120s)
  part = packer.pack_tracks([track_of("b", 1, 9), track_of("c", each(5, 9), 12)])
  (from, to) = each(("b", "c"), ("c", "b"), ("b", "d"))
  for at in 0..part.size {
    for step in [-2, -1, 1, 2, 16, 128] {
      var changed = copy part
      changed[at] = u8.wrap(Int(part[at]) + step)
      forged = assemble([Part.of("Quay", changed)])
      renamed = rename(forged, Selection {}, Renaming { from, to }) catch e {
        expect e is DamagedHotel(_) | history.Duplicate(_)
        continue
      }

      if renamed.bytes == forged { continue }
      var expected = lines_in(forged).map(line => line.replace(",{from},", ",{to},")).sorted()
      expected.dedup()
      expect lines_in(renamed.bytes).sorted() == expected
    }
  }
}

type Name = Int where 0 <= it < 3

test "nor whatever its hotels and rooms are called" (
  hotels: [Name; 2],
  rooms: [Name; 3],
  room: Name,
  is_later: Bool,
) {
  parts = List.filled_by(2, i => {
    tracks = rooms.map(name => track_of("{name}", 3 * i, 3 * i + 3))
    part_of(["Alp", "Quay", "Tarn"][hotels[i]], tracks)
  })

  day = if is_later { 6 } else { 2 }
  expect_refused_or_added(assemble(parts), quay([track_of("{room}", day, day + 1)]))
}
