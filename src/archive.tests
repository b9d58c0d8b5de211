// These archives are forged: their checksums are right, but no packer would have written them.
import ./csv_output
import ./history { Leads }
import ./rate { Rate }
import ./samples { monday, room_of }
import ./sink { Sink }
import ./track { Days }

// A room with snapshots from day `start` up to `end`, which have three nights each.
fn track_of(name: Text, start: Int, end: Int) -> Track {
  Track.of(room_of(name, end, 3, (day, night) => {
    if day < start { rate.missing } else { Rate.of(9900 + 500 * (night * (day / 2) % 3)) }
  }))
}

fn quay(take tracks: List<Track>) -> Hotel { Hotel { name: "Quay", tracks } }

// Returns the lines that unpack writes.
fn lines_in(archive: [u8]) -> List<Text> {
  var out = Sink.kept([]), writer = csv_output.Writer.new(), text = List<u8>()
  for entry in read_directory(:memory(archive)) {
    hotel = entry.decode(read_part(:memory(archive), entry), all_nights)
    writer.write(hotel, edit out, bytes => text.extend(bytes))
  }

  (text.utf8() else panic("the output is UTF-8")).lines().map(line => "{line}")
}

fn part_of(name: Text, tracks: [Track]) -> Part { Part.of(name, packer.pack_tracks(tracks)) }

test "add refuses an archive that lists a hotel twice" {
  forged =
    assemble([part_of("Quay", [track_of("twin", 0, 5)]), part_of("Quay", [track_of("twin", 5, 9)])])
  expect add(forged, []) fails Damaged {}
}

test "add refuses a hotel whose rooms are out of order" {
  forged = assemble([part_of("Quay", [track_of("twin", 0, 5), track_of("king", 0, 5)])])
  expect add(forged, [quay([track_of("twin", 4, 5)])]) fails Damaged {}
}

test "add copes with a price for a night that no snapshot covers" {
  packed = packer.pack_tracks([track_of("twin", 0, 9)])
  record = hotel_codec.read_records(packed)[0]
  days = Days { first: monday + 2, last: monday + 8 }
  var part = List<u8>()
  hotel_codec.put_record(
    edit part,
    Track.without_pages("twin", Leads { nearest: 0, furthest: 2 }, [days]),
    record.coding(),
    record.limit,
  )

  added = add(assemble([Part.of("Quay", part)]), [quay([track_of("twin", 9, 10)])])
  expect lines_in(added) == lines_in(pack([quay([track_of("twin", 2, 10)])]))
}
