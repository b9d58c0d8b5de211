import ./rate { max_cents }
import ./selection { DateRange }
import ./samples { Run, busy_room, monday, room_from, room_of }

test "a track has just the rates of the room that it was made from" (runs: List<Run>) {
  room = room_from("double", runs)
  track = Track.of(room)
  expect track.room() == room
  for day in room.snapshots().flat_map(day => [day - 1, day]) {
    for lead in [0, 1, 2, 7, 14, 15, 100, 351, 358, 364, 365] {
      night = Day.of(day + lead) else continue
      expect track.rate(night, lead) == room.rate(night, lead)
    }
  }
}

test "it's the same if the leads only come to light as it's built" (runs: List<Run>) {
  room = room_from("double", runs)
  var builder = Builder.new("double")
  for day in room.snapshots() {
    builder = Builder.resume(builder.finish())
    builder.add(day, snapshot_of(room, day))
  }

  expect builder.finish() == Track.of(room)
}

test "only changes are kept" {
  track = Track.of(room_of("double", 50, 365, (day, night) => Rate.of(night + Int(day >= 49))))
  expect track.snapshots == [Days { first: monday, last: monday + 49 }]
  expect track.pages.sum(page => page.changes.size) == 364
}

test "rates on each side of the dearest that fits in a change" {
  lowest = each(245_750, max_cents - 20)
  room = room_of("double", 10, 10, (day, night) => Rate.of(lowest + day + night % 10))
  expect Track.of(room).room() == room
}

test "a replay may skip snapshots" {
  room = busy_room("double", 1, 100, 70)
  track = Track.of(room)
  var replay = Replay.new(track)
  for day in [monday + 3, monday + 4, monday + 99] {
    expect replay.advance(track, day, track.leads) == snapshot_of(room, day)[..70]
  }
}

test "merging gives the track of all the rates, unless one is given twice" (
  first: List<Run>,
  second: List<Run>,
) {
  (a, b, both) =
    (room_from("twin", first), room_from("twin", second), room_from("twin", first + second))
  var hotel = Hotel { name: "Quay", tracks: [Track.of(a)] }
  if rate_count(both) < rate_count(a) + rate_count(b) {
    expect hotel.merge([Track.of(b)]) fails Duplicate(twice)
      and [a, b].all(room => room.rate(twice.quote.night, twice.quote.lead) != missing)
  } else {
    hotel.merge([Track.of(b)])
    expect hotel.tracks == [Track.of(both)]
  }
}

test "a correction gives the track of its own rates, and of the others that were saved" (
  saved: List<Run>,
  sent: List<Run>,
) {
  // Of two runs' rates for a night, a sample room keeps the first.
  (before, more) = (room_from("twin", saved), room_from("twin", sent))
  (after, kept) = (room_from("twin", sent + saved), room_from("twin", saved + sent))
  var hotel = Hotel { name: "Quay", tracks: [Track.of(before)] }
  added = rate_count(after) - rate_count(before)
  corrected = after.snapshots().sum(day => {
    (now, then) = (snapshot_of(after, day), snapshot_of(kept, day))
    List.filled_by(now.size, lead => Int(now[lead] != then[lead])).sum()
  })

  expect compare(hotel.tracks, [Track.of(more)])
    == Comparison { added, corrected, unchanged: rate_count(more) - added - corrected }
  hotel.merge([Track.of(more)], :replace)
  expect hotel.tracks == [Track.of(after)]
}

test "a merge can let a rate be given twice, as long as it's the same both times" (
  shared: List<Run>,
  first: List<Run>,
  second: List<Run>,
) {
  (a, b) = (room_from("twin", shared + first), room_from("twin", shared + second))
  both = room_from("twin", shared + first + second)
  var hotel = Hotel { name: "Quay", tracks: [Track.of(a)] }

  // Of two runs' rates for a night, a sample room keeps the first.
  if both == room_from("twin", shared + second + first) {
    hotel.merge([Track.of(b)], :refuse_if_different)
    expect hotel.tracks == [Track.of(both)]
  } else {
    expect hotel.merge([Track.of(b)], :refuse_if_different) fails Duplicate(twice)
      and twice.quote.rate == b.rate(twice.quote.night, twice.quote.lead)
      and not [missing, twice.quote.rate].has(a.rate(twice.quote.night, twice.quote.lead))
  }
}

fn rate_count(room: Room) -> Int {
  room.snapshots().sum(day => snapshot_of(room, day).count(rate => rate != missing))
}

// An archive's checksums would stop these, unless someone had forged them.
test "no snapshot follows a track that lacks a page, or has a change that's yet to come" {
  whole = Track.of(busy_room("double", 1, 60, 40))
  (last, furthest, pages) = each(
    (monday + 58, 39, whole.pages),
    (monday + 59, 30, whole.pages),
    (monday + 59, 39, whole.pages.filter(one => one.number != page_of(monday + 60))),
  )

  var forged =
    Track.without_pages("double", Leads { nearest: 0, furthest }, [Days { first: monday, last }])
  forged.set_pages(pages)
  later =
    Track.of(room_of("double", 61, 1, (day, _) => if day == 60 { Rate.of(1) } else { missing }))
  expect whole.can_resume()
  expect merged(forged, later, :refuse) fails Damaged {}
}

// Returns a range whose ends are among the dates.
fn range_among(dates: [Day], ends: (u16, u16)?) -> DateRange? {
  (one, other) = try ends
  (a, b) = (dates[Int(one) % dates.size], dates[Int(other) % dates.size])
  DateRange { first: min(a, b), last: max(a, b) }
}

fn is_within(date: Day, given: DateRange?) -> Bool {
  range = given else return true
  range.first <= date <= range.last
}

test "dropping gives the track of the other rates, and merging the dropped ones undoes it" (
  runs: List<Run>,
  snapshots: (u16, u16)?,
  nights: (u16, u16)?,
) {
  room = room_from("twin", runs)
  var quotes = List<Quote>()
  for day in room.snapshots() {
    for lead, rate in snapshot_of(room, day) {
      if rate != missing { quotes.push(Quote { night: day + lead, lead, rate }) }
    }
  }

  if quotes.is_empty() { return }
  selection = Selection {
    snapshots: range_among(room.snapshots(), snapshots),
    nights: range_among(quotes.map(quote => quote.night), nights),
  }

  var kept = Room { name: "twin" }, gone = Room { name: "twin" }
  for quote in quotes {
    is_selected = is_within(quote.night - quote.lead, selection.snapshots)
      and is_within(quote.night, selection.nights)
    expect if is_selected { gone.add(quote) } else { kept.add(quote) }
  }

  var hotel = Hotel { name: "Quay", tracks: [Track.of(room)] }
  expect hotel.drop(selection) == rate_count(gone)
  expect hotel.tracks == [Track.of(kept)].filter(_ => rate_count(kept) > 0)
  hotel.merge([Track.of(gone)])
  expect hotel.tracks == [Track.of(room)]
}

test "a room that's renamed moves to its place in order, and keeps its rates" (runs: List<Run>) {
  to = each("apartment", "loft", "villa")
  room = room_from("suite", runs)
  others = ["king", "twin"].map(name => Track.of(busy_room(name, 1, 3, 3)))
  var hotel = Hotel { name: "Quay", tracks: [others[0], Track.of(room), others[1]] }
  expect hotel.rename(Renaming { from: "Suite", to }) is none
  expect hotel.rename(Renaming { from: "suite", to }) == rate_count(room)
  expect hotel.tracks
    == (others + [Track.of(room_from(to, runs))]).sorted_by(track => track.name[..])
}

test "it's joined to one that has its new name, unless they differ on a snapshot's night" (
  shared: List<Run>,
  first: List<Run>,
  second: List<Run>,
) {
  (king, twin) = (room_from("king", shared + first), room_from("twin", shared + second))
  (from, to) = each((king, twin), (twin, king))
  renaming = Renaming { from: from.name, to: to.name }
  both = room_from(to.name, shared + first + second)
  var hotel = Hotel { name: "Quay", tracks: [Track.of(king), Track.of(twin)] }
  if both == room_from(to.name, shared + second + first) {
    expect hotel.rename(renaming) == rate_count(from)
    expect hotel.tracks == [Track.of(both)]
  } else {
    expect hotel.rename(renaming) fails Duplicate { hotel: "Quay", .. }
  }
}
