// Gathers the rooms of a group's hotels, in whatever order their lines turn up.
import parallel
import ./history { Day, Duplicate, Lead, Quote, Room }
import ./rate { Rate, missing }
import ./track { Builder, Hotel, Snapshot, Track, blank }

// Snapshots mostly come in order of their days. Each is then boiled down to its changes as soon as
// the next begins. Once a line comes for an earlier day, the room keeps every rate until the end.
type Recorder = in_order(Box<InOrder>) | scattered(Room)

type InOrder { builder: Builder, day: Day, rates: Snapshot = blank }
  claim @builder.is_before(@day)

fn InOrder.finish(take self) -> Track {
  @builder.add(@day, @rates)
  (take @builder).finish()
}

// Returns the place of the first rate that the room already has one for, if there is any.
fn Recorder.add(edit self, day: Day, lead: Lead, rates: [Rate]) -> Size? {
  if edit self is :in_order(ordered) {
    if day >= ordered.value.day { return ordered.value.add(day, lead, rates) }
    self = :scattered((copy ordered.value).finish().room())
  }

  :scattered(room) = edit self else panic("it was just scattered")
  for i, rate in rates {
    if not room.add(Quote { night: day + lead + i, lead: lead + i, rate }) { return i }
  }

  none
}

simd fn InOrder.add(edit self, day: Day, lead: Lead, rates: [Rate]) -> Size? {
  if day > @day {
    @builder.add(@day, @rates)
    @day = day
    @rates[..lead].fill(missing)
    @rates[lead + rates.size..].fill(missing)
  } else if @rates[lead..lead + rates.size].find_where(rate => rate != missing) is some(taken) {
    return taken
  }

  @rates[lead..lead + rates.size].copy_from(rates)
  none
}

fn Recorder.finish(take self) -> Track {
  match take self {
    :in_order(ordered) => (take ordered.value).finish()
    :scattered(room) => Track.of(room)
  }
}

data RoomName { hotel: Text, room: Text }

// A room's key is its hotel's name and its own, with a line feed between, which no name can have.
pub fn put_key(edit out: List<u8>, hotel: Str, room: Str) {
  out.extend(hotel)
  out.push('\n')
  out.extend(room)
}

pub fn is_key_of(key: [u8], hotel: [u8], room: [u8]) -> Bool {
  key.size == hotel.size + 1 + room.size
    and key[hotel.size] == '\n'
    and key.ends_with(room)
    and key.starts_with(hotel)
}

pub type Group { places: Map<List<u8>, Size> = Map(), rooms: List<(RoomName, Recorder)> = [] }

pub fn Group.new() -> Group { Group {} }

// Returns the room's place in the group, which `add` takes.
pub fn Group.place_of(edit self, key: [u8]) -> Size {
  if @places.get(key) is some(place) { return place }
  (hotel, some(room)) =
    (key.utf8() else panic("names are text")).cut('\n') else panic("a key has two names")
  name = RoomName { hotel, room }
  ordered = InOrder { builder: Builder.new(name.room), day: history.first_day }
  @places[copy key] = @rooms.size
  @rooms.push((name, :in_order(Box.of(ordered))))
  @rooms.size - 1
}

// Adds one snapshot's rates for some nights in a row, from the one that's `lead` days ahead.
pub fn Group.add(edit self, place: Size, day: Day, lead: Lead, rates: [Rate]) fails Duplicate {
  at = @rooms[place].1.add(day, lead, rates) else return
  name = @rooms[place].0
  quote = Quote { night: day + lead + at, lead: lead + at, rate: rates[at] }
  fail Duplicate { hotel: name.hotel, room: name.room, quote }
}

// Returns the hotels in order of their names.
pub fn Group.into_hotels(take self) -> List<Hotel> {
  @rooms.sort_by(((name, _)) => (name.hotel[..], name.room[..]))
  var tracks: List<Track?> = List.filled(@rooms.size, none)
  edit rooms = @rooms[..]
  parallel.each_index(rooms.size, i => {
    tracks[i] = replace(edit rooms[i].1, :scattered(Room { name: "" })).finish()
  })

  var hotels = List<Hotel>()
  for i, track in take tracks {
    name = @rooms[i].0.hotel
    if hotels.last()?.name != name { hotels.push(Hotel { name, tracks: [] }) }
    hotels[hotels.size - 1].tracks.push(track else panic("each was just made"))
  }

  hotels
}
