// Describes what the packer found in a hotel: each room's size, and its ladder or its link.
import printf
import unicode
import ./basis
import ./version1/hotel_codec { Record }
import ./ladder { Ladder }
import ./rate { cents_text }

// Prices that are set by the day, and not from a list, can make a ladder of thousands.
const max_rungs_listed = 30

pub fn describe_hotel(name: Str, part: [u8]) -> Text {
  records = hotel_codec.read_records(part)
  order = basis.forest_of(records.map(record => record.basis)).parents_first()
  names = records.map(record => printf.replace_control_chars(record.name))
  name_width = names.map(room => unicode.display_width(room)).max() else 0
  total = part.size.with_commas()

  var text = "{printf.replace_control_chars(name)}: {total} bytes\n"
  for room in order {
    padding = " ".repeat(name_width - unicode.display_width(names[room]))
    size = records[room].size.with_commas().pad_start(total.size)
    text.add("  {names[room]}{padding}  {size} bytes  {describe_basis(records[room], names)}\n")
  }

  text
}

fn describe_basis(record: Record, names: [Text]) -> Text {
  match record.basis {
    :own(ladder) => describe_ladder(ladder)
    :linked(link) => "{names[link.parent]} + {link.markup}"
  }
}

fn describe_ladder(ladder: Ladder) -> Text {
  rungs = ladder.rungs.map(rung => cents_text(rung))
  if rungs.is_empty() { return "no ladder" }
  if rungs.size <= max_rungs_listed { return "ladder {rungs.join(" ")}" }
  "ladder of {rungs.size.with_commas()} levels from {rungs[0]} to {rungs[rungs.size - 1]}"
}
