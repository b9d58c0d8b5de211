import ./history { Nights, sheet_of }
import ./hotel_codec { Damaged, decode_rooms, read_records }
import ./rate { Rate }
import ./samples { Run, busy_room, levels, monday, room_from, room_of }

test "any rooms come back" (runs: List<List<Run>>) {
  rooms = List.filled_by(runs.size, i => room_from("room {i}", runs[i]))
  expect decode_rooms(pack_rooms(rooms), all_nights) == rooms
}

test "the packer's own check tells a free night from a closed one" {
  free = room_of("double", 1, 1, (_, _) => Rate.of(0))
  shut = room_of("double", 1, 1, (_, _) => rate.closed)
  expect unpacks_to(pack_rooms([free]), [free]) and not unpacks_to(pack_rooms([free]), [shut])
}

test "the ladder is found" {
  bytes = pack_rooms([busy_room("double", 1, 200, 60)])
  expect read_records(bytes)[0].basis == :own(ladder.Ladder.of(levels))
}

test "one night is complete after decoding one sheet" {
  room = busy_room("double", 1, 100, 365)
  night = monday + each(0, 90, 91, 200, 463)
  pulled = decode_rooms(pack_rooms([room]), Nights { first: night, last: night })[0]
  expect pulled.sheet_numbers() == [sheet_of(night)]
  for lead in 0..=365 { expect pulled.rate(night, lead) == room.rate(night, lead) }
}

// An archive's checksums would stop these, unless someone had forged them.
test "a changed or missing byte never causes a panic" (position: u16, new_byte: u8?) {
  var bytes = pack_rooms([busy_room("double", 1, 10, 10), busy_room("twin", 2, 10, 10)])
  at = Int(position) % bytes.size
  if new_byte is some(byte) { bytes[at] = byte } else { bytes.truncate(at) }
  _ = decode_rooms(bytes, all_nights) catch Damaged(_) { return }
}
