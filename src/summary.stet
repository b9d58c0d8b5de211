// Describes what the packer found in a hotel: each room's size, and its ladder or its link.
import parallel
import printf
import unicode
import ./basis { Basis }
import ./history { all_nights }
import ./hotel_codec
import ./ladder { Ladder }
import ./rate { cents_text }
import ./version1/hotel_codec as first_codec

// Prices that are set by the day, and not from a list, can make a ladder of thousands.
const max_rungs_listed = 30

data Listing { name: Text, size: Size, basis: Basis }

pub fn describe_hotel(name: Str, part: [u8], is_first_version: Bool) -> Text {
  rooms = if is_first_version {
    first_codec.read_records(part)
      .map(record => Listing { name: record.name, size: record.size, basis: record.basis })
  } else {
    list_rooms(part)
  }

  describe_rooms(name, part.size, rooms)
}

// A record only has the ladder that its moves are counted on, which may be none. So this finds the
// room's ladder from all of its prices.
fn list_rooms(part: [u8]) -> List<Listing> {
  records = hotel_codec.read_records(part)
  tracks = hotel_codec.decode_tracks(part, all_nights)
  parallel.filled_by(records.size, i => {
    var basis = records[i].basis
    if basis is :own(_) {
      basis = :own(ladder.discover(tracks[i].room().price_changes().map(change => change.cents)))
    }

    Listing { name: tracks[i].name, size: records[i].size, basis }
  })
}

fn describe_rooms(name: Str, size: Size, records: [Listing]) -> Text {
  order = basis.forest_of(records.map(record => record.basis)).parents_first()
  names = records.map(record => printf.replace_control_chars(record.name))
  name_width = names.map(room => unicode.display_width(room)).max() else 0
  total = size.with_commas()

  var text = "{printf.replace_control_chars(name)}: {total} bytes\n"
  for room in order {
    padding = " ".repeat(name_width - unicode.display_width(names[room]))
    shown = records[room].size.with_commas().pad_start(total.size)
    text.add("  {names[room]}{padding}  {shown} bytes  {describe_basis(records[room], names)}\n")
  }

  text
}

fn describe_basis(record: Listing, names: [Text]) -> Text {
  match record.basis {
    :own(ladder) => describe_ladder(ladder)
    :linked(link) => "{names[link.parent]} + {link.markup}"
  }
}

fn describe_ladder(ladder: Ladder) -> Text {
  rungs = ladder.rungs.map(rung => cents_text(rung))
  if rungs.is_empty() { return "no ladder" }
  if rungs.size <= max_rungs_listed { return "ladder {rungs.join(" ")}" }
  "ladder of {rungs.size.with_commas()} levels from {rungs[0]} to {rungs[rungs.size - 1]}"
}
