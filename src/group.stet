// Gathers the rooms of a group's hotels, in whatever order their lines turn up.
import parallel
import ./history { Day, Duplicate, Lead, Quote, Room, last_day }
import ./rate { Rate, missing }
import ./track { Builder, Hotel, Line, Snapshot, Track, blank, has_line }

// Snapshots mostly come in order of their days. Each is then boiled down to its changes as soon as
// the next begins. Once a line comes for an earlier day, the room keeps every rate until the end.
type Recorder = in_order(Box<InOrder>) | scattered(Room)

type InOrder { builder: Builder, day: Day, rates: Snapshot = blank }
  claim @builder.is_before(@day)

spec fn InOrder.rate_on(self, day: Day, lead: Lead) -> Rate {
  if day == @day { @rates[lead] } else { @builder.rate_on(day, lead) }
}

spec fn Recorder.rate_on(self, day: Day, lead: Lead) -> Rate {
  match self {
    :in_order(ordered) => if day + lead <= last_day {
      ordered.value.rate_on(day, lead)
    } else {
      missing
    }
    :scattered(room) => room.rate_on(day, lead)
  }
}

spec fn Recorder.name(self) -> Str {
  match self {
    :in_order(ordered) => ordered.value.builder.name()
    :scattered(room) => room.name
  }
}

fn InOrder.finish(take self) -> Track {
  claim result.name == (old @builder).name()
  claim every day: Day, lead: Lead { result.rate_on(day, lead) == (old self).rate_on(day, lead) }

  @builder.add(@day, @rates)
  (take @builder).finish()
}

// Returns the place of the first rate that the room already has one for, if there is any.
fn Recorder.add(edit self, day: Day, lead: Lead, rates: [Rate]) -> Size? {
  require lead + rates.size <= history.max_lead + 1, day + lead + rates.size <= last_day + 1
  claim @name() == (old self).name()
  claim if result is some(at) {
    at < rates.size and (old self).rate_on(day, lead + at) != missing
  }

  claim if result is none { has_gained(self, old self, day, lead, rates) }

  if edit self is :in_order(ordered) {
    if day >= ordered.value.day { return ordered.value.add(day, lead, rates) }
    self = :scattered((copy ordered.value).finish().room())
  }

  :scattered(room) = edit self else panic("it was just scattered")
  for i, rate in rates {
    invariant every other: Day, ahead: Lead {
      is_added = other == day and 0 <= ahead - lead < i
      room.rate_on(other, ahead)
          == if is_added { rates[ahead - lead] } else { (old self).rate_on(other, ahead) }
        and (not is_added or (old self).rate_on(other, ahead) == missing)
    }

    if not room.add(Quote { night: day + lead + i, lead: lead + i, rate }) { return i }
  }

  none
}

// It has those rates where it had none, and every other as it was.
spec fn has_gained(now: Recorder, before: Recorder, day: Day, first: Lead, rates: [Rate]) -> Bool {
  every other: Day, lead: Lead {
    if other == day and rates.get(lead - first) is some(rate) {
      now.rate_on(other, lead) == rate and before.rate_on(other, lead) == missing
    } else {
      now.rate_on(other, lead) == before.rate_on(other, lead)
    }
  }
}

simd fn InOrder.add(edit self, day: Day, lead: Lead, rates: [Rate]) -> Size? {
  proved require day >= @day and lead + rates.size <= history.max_lead + 1
  claim @builder.name() == (old @builder).name()
  claim if result is some(at) {
    at < rates.size and (old self).rate_on(day, lead + at) != missing
  }

  claim every other: Day, ahead: Lead {
    if result is none and other == day and rates.get(ahead - lead) is some(rate) {
      @rate_on(other, ahead) == rate and (old self).rate_on(other, ahead) == missing
    } else {
      @rate_on(other, ahead) == (old self).rate_on(other, ahead)
    }
  }

  if day > @day {
    @builder.add(@day, @rates)
    @day = day
    @rates[..lead].fill(missing)
    @rates[lead + rates.size..].fill(missing)
  } else if @rates[lead..lead + rates.size].find_where(rate => rate != missing) is some(taken) {
    return taken
  }

  @rates[lead..lead + rates.size].copy_from(rates)
  none
}

fn Recorder.finish(take self) -> Track {
  claim is_made_from(result, old self)

  match take self {
    :in_order(ordered) => (take ordered.value).finish()
    :scattered(room) => Track.of(room)
  }
}

data RoomName { hotel: Text, room: Text }

// A room's key is its hotel's name and its own, with a line feed between, which no name can have.
pub fn put_key(edit out: List<u8>, hotel: Str, room: Str) {
  out.extend(hotel)
  out.push('\n')
  out.extend(room)
}

pub fn is_key_of(key: [u8], hotel: [u8], room: [u8]) -> Bool {
  key.size == hotel.size + 1 + room.size
    and key[hotel.size] == '\n'
    and key.ends_with(room)
    and key.starts_with(hotel)
}

pub type Group { places: Map<List<u8>, Size> = Map(), rooms: List<(RoomName, Recorder)> = [] }
  claim every room in @rooms { room.1.name() == room.0.room }
  claim every key, place in @places { place < @rooms.size and @rooms[place].0.key() == key }

spec fn RoomName.key(self) -> [u8] { @hotel.bytes + ['\n'] + @room.bytes }

// The lines that have been gathered.
pub spec fn Group.has_line(self, hotel: Str, line: Line) -> Bool {
  any room in @rooms { records(room, hotel, line) }
}

spec fn records(room: (RoomName, Recorder), hotel: Str, line: Line) -> Bool {
  room.0.hotel == hotel
    and room.0.room == line.room
    and line.rate != missing
    and line.rate == room.1.rate_on(line.day, line.lead)
}

pub fn Group.new() -> Group {
  claim every hotel: Text, line: Line { not result.has_line(hotel, line) }

  Group {}
}

// Returns the room's place in the group, which `add` takes.
pub fn Group.place_of(edit self, key: [u8]) -> Size {
  claim result < @rooms.size and @rooms[result].0.key() == key
  claim every hotel: Text, line: Line { @has_line(hotel, line) == (old self).has_line(hotel, line) }

  if @places.get(key) is some(place) { return place }
  (hotel, some(room)) =
    (key.utf8() else panic("names are text")).cut('\n') else panic("a key has two names")
  name = RoomName { hotel, room }
  ordered = InOrder { builder: Builder.new(name.room), day: history.first_day }
  @places[copy key] = @rooms.size
  @rooms.push((name, :in_order(Box.of(ordered))))
  @rooms.size - 1
}

// Adds one snapshot's rates for some nights in a row, from the one that's `lead` days ahead.
pub fn Group.add(edit self, place: Size, day: Day, lead: Lead, rates: [Rate]) fails Duplicate {
  require place < @rooms.size
  spec named = (old @rooms)[place].0

  // It gains just those lines, in whatever order they come, and loses none.
  claim every hotel: Text, line: Line {
    is_new = hotel == named.hotel
      and line.room == named.room
      and line.day == day
      and line.rate != missing
      and line.rate == rates.get(line.lead - lead)
    if succeeds {
      @has_line(hotel, line) == (is_new or (old self).has_line(hotel, line))
    }
  }

  // It fails exactly when the room already has a rate for one of those nights.
  claim fails == any at in 0..rates.size {
    Lead.of(lead + at) is some(ahead) and (old @rooms)[place].1.rate_on(day, ahead) != missing
  }

  at = @rooms[place].1.add(day, lead, rates) else return
  name = @rooms[place].0
  quote = Quote { night: day + lead + at, lead: lead + at, rate: rates[at] }
  fail Duplicate { hotel: name.hotel, room: name.room, quote }
}

// Returns the hotels in order of their names.
pub fn Group.into_hotels(take self) -> List<Hotel> {
  // They have every line that was gathered, and no other.
  claim every name: Text, line: Line {
    line.day + line.lead > last_day
      or is_listed(result, name, line) == (old self).has_line(name, line)
  }

  var rooms = take @rooms
  rooms.sort_by(((name, _)) => (name.hotel[..], name.room[..]))
  spec sorted = rooms
  var tracks: List<Track?> = List.filled(rooms.size, none)
  parallel.each_index(rooms.size, i => {
    invariant every k in 0..sorted.size {
      rooms[k].0 == sorted[k].0
        and if k < i {
          tracks[k] is some(track) and is_made_from(track, sorted[k].1)
        } else {
          identical(rooms[k].1, sorted[k].1)
        }
    }

    tracks[i] = replace(edit rooms[i].1, :scattered(Room { name: "" })).finish()
  })

  var hotels = List<Hotel>()
  for i, track in take tracks {
    invariant every name: Text, line: Line {
      line.day + line.lead > last_day
        or is_listed(hotels, name, line) == any room in sorted[..i] { records(room, name, line) }
    }

    put_track(edit hotels, rooms[i].0.hotel, track else panic("each was just made"))
  }

  hotels
}

// Adds the track to the last hotel, unless that has another name.
fn put_track(edit hotels: List<Hotel>, name: Text, take track: Track) {
  claim every hotel: Text, line: Line {
    is_listed(hotels, hotel, line)
      == (is_listed(old hotels, hotel, line) or (hotel == name and (old track).has_line(line)))
  }

  if hotels.last()?.name != name { hotels.push(Hotel { name, tracks: [] }) }
  hotels[hotels.size - 1].tracks.push(track)
}

spec fn is_listed(hotels: [Hotel], name: Str, line: Line) -> Bool {
  any hotel in hotels { hotel.name == name and has_line(hotel.tracks, line) }
}

spec fn is_made_from(track: Track, recorder: Recorder) -> Bool {
  track.name == recorder.name() and every day: Day, lead: Lead {
    day + lead > last_day or track.rate_on(day, lead) == recorder.rate_on(day, lead)
  }
}
