import /src/basis { Link }
import /src/markup { Markup }
import /src/history { all_nights }
import /src/samples { Run, busy_room, levels, monday, room_from }

fn linked(parent: Size) -> Basis { :linked(Link { parent, markup: :amount(2000) }) }

test "a chain of links comes back, though each parent's record is after its child's" (
  runs: [List<Run>; 3],
  markup: Markup,
) {
  rooms = List.filled_by(3, i => room_from("room {i}", runs[i] + runs[2]))
  bases = [linked(1), Basis.linked(Link { parent: 2, markup }), Basis.own(Ladder.of(levels))]
  var ladders = List.filled(3, Ladder.of([]))
  for i in reverse 0..3 { ladders[i] = bases[i].ladder(ladders) }

  bytes = List.filled_by(3, i => encode_room(rooms[i], bases[i], rooms, ladders)).join([])
  expect read_records(bytes).map(record => record.basis) == bases
  expect decode_rooms(bytes, all_nights) == rooms
}

test "links in a circle, or to a room that isn't there, are refused" {
  parents: [Size; 3] = each([0, 0, 0], [1, 0, 0], [1, 2, 0], [1, 2, 3])
  room = busy_room("double", 1, 3, 3)
  rooms = List.filled(4, room)
  ladders = List.filled(4, Ladder.of([]))
  bytes = parents.map(parent => encode_room(room, linked(parent), rooms, ladders)).join([])
  expect decode_rooms(bytes, all_nights) fails Damaged {}
}

test "one night is complete after decoding one sheet" {
  room = busy_room("double", 1, 100, 100)
  night = monday + each(0, 90, 91, 198)
  bytes = encode_room(room, :own(Ladder.of(levels)), [room], [Ladder.of(levels)])
  pulled = decode_rooms(bytes, Nights { first: night, last: night })[0]
  expect pulled.sheet_numbers() == [sheet_of(night)]
  for lead in 0..=365 { expect pulled.rate(night, lead) == room.rate(night, lead) }
}
