// Decides how to code each of a hotel's rooms.
import parallel
import ./history { Room, all_nights }
import ./hotel_codec
import ./ladder

pub fn pack_rooms(rooms: List<Room>) -> List<u8> {
  claim unpacks_to(result, rooms)

  records = parallel.map(rooms, room => {
    own_ladder = ladder.discover(room.price_changes().map(change => change.cents))
    hotel_codec.encode_room(room, :own(own_ladder), rooms, [])
  })

  // People delete what they've packed, so a bug has to stop the program before anything is saved.
  bytes = records.join([])
  if not unpacks_to(bytes, rooms) { panic("the packed prices don't unpack to the same ones") }
  bytes
}

fn unpacks_to(bytes: [u8], rooms: List<Room>) -> Bool {
  (hotel_codec.decode_rooms(bytes, all_nights) catch _ { return false }) == rooms
}
