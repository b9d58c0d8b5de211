// Decides how to code each of a hotel's rooms.
import parallel
import ./history { Room, all_nights }
import ./basis { Basis, Link }
import ./version1/hotel_codec { encode_room }
import ./ladder { Ladder }
import ./link_search

pub fn pack_rooms(rooms: List<Room>) -> List<u8> {
  claim unpacks_to(result, rooms)

  surveys = parallel.map(rooms, room => {
    changes = room.price_changes()
    (ladder.discover(changes.map(change => change.cents)), link_search.sample(changes))
  })

  proposal = link_search.propose(rooms, surveys.map(survey => survey.1))

  // A linked room's ladder comes from its parent's, so the parent has to be settled first.
  var ladders = List.filled(rooms.size, Ladder.of([]))
  var records = List.filled(rooms.size, List<u8>())
  for index in proposal.forest.parents_first() {
    (basis, record) =
      cheapest(rooms[index], surveys[index].0, proposal.links[index], rooms, ladders)
    ladders[index] = basis.ladder(ladders)
    records[index] = record
  }

  // People delete what they've packed, so a bug has to stop the program before anything is saved.
  bytes = records.join([])
  if not unpacks_to(bytes, rooms) { panic("the packed prices don't unpack to the same ones") }
  bytes
}

// Codes the room both ways, so that a link is judged by real bytes, with its exceptions and its own
// description counted. Returns the basis that it chose, and the room's record.
fn cheapest(
  room: Room,
  own: Ladder,
  proposed: Link?,
  rooms: [Room],
  ladders: [Ladder],
) -> (Basis, List<u8>) {
  claim result.1 == encode_room(room, result.0, rooms, ladders)

  // The link is kept exactly when the room takes fewer bytes with it.
  claim if proposed is some(link) {
    (result.0 == :linked(link))
      == (encode_room(room, :linked(link), rooms, ladders).size
        < encode_room(room, :own(own), rooms, ladders).size)
  }

  // However bad a link is proposed, the room is never the bigger for it.
  claim result.1.size <= encode_room(room, :own(own), rooms, ladders).size
  claim result.0 == :own(own) or (proposed is some(link) and result.0 == :linked(link))

  alone = encode_room(room, :own(own), rooms, ladders)
  if proposed is some(link) {
    linked = encode_room(room, :linked(link), rooms, ladders)
    if linked.size < alone.size { return (:linked(link), linked) }
  }

  (:own(own), alone)
}

fn unpacks_to(bytes: [u8], rooms: List<Room>) -> Bool {
  (hotel_codec.decode_rooms(bytes, all_nights) catch _ { return false }) == rooms
}
