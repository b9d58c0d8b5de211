import random
import ./history { Nights, Room }
import ./basis { Damaged }
import ./markup { Markup, Percent }
import ./page { page_of }
import ./rate { Cents, Rate }
import ./track { Builder }
import ./samples { Run, busy_room, each_snapshot, levels, monday, room_from, room_of }

const days = 60
const nights_ahead = 40

// A room whose rate is worked out from the other's price, the day and the night.
fn derived(name: Text, other: Room, rate: fn(Cents, Int, Int) -> Rate) -> Room {
  room_of(name, days, nights_ahead, (day, night) => {
    rate(other.rate(monday + night, night - day).cents() else panic("it's always open"), day, night)
  })
}

fn pack_rooms(rooms: [Room]) -> List<u8> { pack_tracks(rooms.map(room => Track.of(room))) }

// Packs the rooms, checks the rules on what was written, and returns each room's link.
fn checked_links(rooms: List<Room>) -> List<Link?> {
  bytes = pack_rooms(rooms)
  expect decode_tracks(bytes, all_nights).map(track => track.room()) == rooms

  records = read_records(bytes)
  links: List<Link?> =
    records.map(record => if record.basis is :linked(link) { link } else { none })
  for index, record in records {
    by_itself = pack_rooms([rooms[index]]).size
    expect if links[index] is none { record.size == by_itself } else { record.size < by_itself }

    var reached: Size? = index
    for _ in rooms {
      reached = if reached is some(room) { links[room]?.parent } else { none }
    }

    expect reached is none
  }

  links
}

test "any rooms keep the rules" (common: List<Run>, runs: [List<Run>; 3]) {
  _ = checked_links(List.filled_by(3, i => room_from("room {i}", runs[i] + common)))
}

test "amounts and percentages are learned, and an unrelated room is left alone" {
  base = busy_room("double", 1, days, nights_ahead)
  rooms = [
    derived("balcony", base, (cents, _, _) => Rate.of(cents + 2000)),
    base,
    derived("family", base, (cents, _, _) => Rate.of(cents + 4550)),
    busy_room("single", 2, days, nights_ahead),
    derived("suite", base, (cents, day, night) => {
      if night % 17 == 0 and day > 9 { return rate.closed }
      if night % 23 == 0 { Rate.of(99_900) } else { Rate.of((cents * 135 + 5000) / 10_000 * 100) }
    }),
  ]

  percent = Markup.percent(Percent { points: 3500, unit: :one, rounding: :half_up })
  expect checked_links(rooms) == [
    Link { parent: 1, markup: :amount(2000) },
    none,
    Link { parent: 1, markup: :amount(4550) },
    none,
    Link { parent: 1, markup: percent },
  ]
}

test "the cheapest room is the parent, unless it's closed much more than another" {
  (closed_every, expected) = each(
    (40, Link { parent: 0, markup: :amount(5000) }),
    (3, Link { parent: 1, markup: :amount(3000) }),
  )

  base = busy_room("double", 1, days, nights_ahead)
  rooms = [
    derived("double", base, (cents, _, night) => if night % closed_every == 0 {
      rate.closed
    } else {
      Rate.of(cents)
    }),
    derived("balcony", base, (cents, _, _) => Rate.of(cents + 2000)),
    derived("suite", base, (cents, _, _) => Rate.of(cents + 5000)),
  ]

  expect checked_links(rooms)[2] == expected
}

test "rooms at the same price don't follow each other in a circle" {
  rooms = List.filled_by(4, i => busy_room("room {i}", 1, days, nights_ahead))
  expect checked_links(rooms).count(link => link is none) == 1
}

test "nor do rooms that take turns to be dearer" {
  base = busy_room("double", 1, days, nights_ahead)
  rooms = List.filled_by(3, i => {
    derived("room {i}", base, (cents, _, night) => Rate.of(cents + 1000 * ((night / 30 + i) % 3)))
  })

  expect checked_links(rooms).count(link => link is none) == 1
}

test "a link whose exceptions cost more than it saves is dropped" {
  // The suite follows on the first day. Then it stays put, while half of the base's nights move
  // daily.
  var rng = random.new(1)
  base = room_of(
    "double",
    days,
    nights_ahead,
    (day, _) => Rate.of(levels[if day > 0 { rng.below(2) } else { 0 }]),
  )
  suite = room_of("suite", days, nights_ahead, (_, _) => Rate.of(levels[0] + 2000))

  tracks = [base, suite].map(room => Track.of(room))
  samples = tracks.map(track => link_search.sample(track, track.pages.size))
  expect link_search.propose(tracks, samples).links[1] == Link { parent: 0, markup: :amount(2000) }
  expect checked_links([base, suite]) == [none, none]
}

test "the packer's own check tells a free night from a closed one" {
  free = room_of("double", 1, 1, (_, _) => Rate.of(0))
  shut = room_of("double", 1, 1, (_, _) => rate.closed)
  expect unpacks_to(pack_rooms([free]), all_nights, [Track.of(free)])
  expect not unpacks_to(pack_rooms([free]), all_nights, [Track.of(shut)])
}

test "the packer's own check tells the records that were chosen from any others" {
  tracks = [Track.of(busy_room("double", 1, 30, 30)), Track.of(busy_room("twin", 1, 30, 30))]
  var choices = choose(tracks, proposal_for(tracks))
  expect has_records(pack_tracks(tracks), choices)
  for edit choice in choices { choice.limit = hotel_codec.no_limit }
  expect not has_records(pack_tracks(tracks), choices)
  expect not has_records(
    pack_tracks(tracks),
    tracks.map(track => Choice { coding: by_itself(track).coding, limit: hotel_codec.no_limit }),
  )
}

test "the ladder is found" {
  bytes = pack_rooms([busy_room("double", 1, 200, 60)])
  expect read_records(bytes)[0].basis == :own(Ladder.of(levels))
}

test "one night is complete after decoding one page" {
  rooms = [busy_room("double", 1, 100, 365), busy_room("twin", 1, 90, 300)]
  night = monday + each(0, 27, 28, 90, 91, 200, 463)
  for index, pulled in decode_tracks(pack_rooms(rooms), Nights { first: night, last: night }) {
    expect pulled.pages.all(page => page.number == page_of(night))
    for lead in 0..=365 {
      expect pulled.rate(night, lead) == rooms[index].rate(night, lead)
    }
  }
}

// An archive's checksums would stop these, unless someone had forged them.
test "a changed or missing byte never causes a panic" (position: u16, new_byte: u8?) {
  var bytes = pack_rooms([busy_room("double", 1, 10, 10), busy_room("twin", 1, 10, 10)])
  at = Int(position) % bytes.size
  if new_byte is some(byte) { bytes[at] = byte } else { bytes.truncate(at) }
  _ = decode_tracks(bytes, all_nights) catch Damaged(_) { return }
}

// Returns the snapshots from one day up to another, counting from `monday`.
fn Track.between(self, start: Int, end: Int) -> Track {
  var builder = Builder.new(@name)
  each_snapshot(self, (day, rates) => if start <= day - monday < end { builder.add(day, rates) })
  builder.finish()
}

// Adds each of those days' snapshots to the ones before, and returns how many didn't need packing
// afresh.
fn count_extended(rooms: [Room], start: Int, end: Int) -> Int {
  tracks = rooms.map(room => Track.of(room))
  var part = pack_tracks(tracks.map(track => track.between(0, start))), count = 0
  for day in start..end {
    more =
      tracks.map(track => track.between(day, day + 1)).filter(track => not track.pages.is_empty())
    extended = extend(part, more)
    part = pack_tracks(tracks.map(track => track.between(0, day + 1)))
    expect extended is none or extended == part
    count += Int(extended is not none)
  }

  count
}

test "a long history is extended to the bytes that packing it gives, and studied every eight weeks" {
  set_time_limit(120s)
  base = busy_room("double", 1, 400, 10)
  suite = room_of("suite", 397, 10, (day, night) => {
    cents = base.rate(monday + night, night - day).cents() else panic("it's always open")
    if night % 9 == 0 and day % 4 == 0 { rate.closed } else { Rate.of(cents + 2000) }
  })

  // The first study is on day 365, and the next on day 392.
  expect count_extended([base, suite], 364, 369) == 3
  expect count_extended([base, suite], 390, 400) == 9
}

test "a link that stops saving bytes between two studies is dropped that morning" {
  set_time_limit(120s)

  // The suite follows for a year. Then it stays put, while half of the base's nights move daily.
  var rng = random.new(1)
  base = room_of("double", 390, 10, (day, night) => {
    Rate.of(levels[if day > 368 { rng.below(2) } else { night / 100 % 2 }])
  })

  suite = room_of("suite", 390, 10, (_, night) => Rate.of(levels[night / 100 % 2] + 2000))
  tracks = [Track.of(base), Track.of(suite)]
  expect read_records(pack_tracks(tracks.map(track => track.between(0, 367))))[1].basis
    is :linked(_)
  expect read_records(pack_tracks(tracks))[1].basis is :own(_)
  expect count_extended([base, suite], 367, 390) > 0
}

test "a new room, a further night or an earlier day needs packing afresh" {
  track = Track.of(busy_room("double", 1, 380, 10))
  more = each(
    Track.of(busy_room("twin", 1, 380, 10)).between(375, 376),
    Track.of(busy_room("double", 1, 380, 11)).between(375, 376),
    track.between(0, 1),
  )

  expect extend(pack_tracks([track.between(1, 375)]), [more]) is none
}

test "add's own check tells when the pages that have gone by aren't as they were" {
  track = Track.of(busy_room("double", 1, 380, 10))
  part = pack_tracks([track.between(0, 370)])
  (before, open) = (read_records(part)[0], page_of(monday + 369))
  extended = extend(part, [track.between(370, 371)]) else panic("it's only a later snapshot")
  after = read_records(extended)[0]
  expect after.continues(before, open) and not before.continues(after, open)

  var changed = copy after.pages
  changed[1] ^= 1
  expect not Record { ..after, pages: changed }.continues(before, open)
  expect not Record { ..after, basis: :own(Ladder.of([1])) }.continues(before, open)
  expect not Record { ..after, track: track.between(1, 371) }.continues(before, open)
}

// Returns three rooms that have a year of daily snapshots. Then each misses some days, and the last
// may stop following the first, or stop altogether. Their nights begin at different leads.
fn unsteady_rooms(edit rng: random.Rng, count: Int) -> List<Track> {
  var rungs = List.filled_by(count + 50, _ => rng.below(8))
  var builders = ["a", "b", "c"].map(name => Builder.new(name))
  (nearest, strays_from, stops_from) =
    ([0, 30 * rng.below(2), 0], rng.between(366, count + 20), rng.between(366, count + 20))
  for day in 0..count {
    rungs[day + rng.below(40)] = rng.below(8)
    for room, edit builder in builders {
      if day > 366 and (rng.below(5) == 0 or (room == 2 and day > stops_from)) { continue }
      var rates = track.blank
      for lead in nearest[room]..nearest[room] + 12 {
        rung = if room == 2 and day > strays_from { 0 } else { rungs[day + lead] }
        rates[lead] = if (day + lead) % 31 == room {
          rate.closed
        } else {
          Rate.of(levels[rung] + 2000 * room)
        }
      }

      builder.add(monday + day, rates)
    }
  }

  builders.map(builder => (copy builder).finish())
}

// Adds a few days at a time, and returns how many of those didn't need packing afresh.
fn count_unsteadily_extended(seed: Int) -> Int {
  var rng = random.new(seed), day = 367
  tracks = unsteady_rooms(edit rng, 400)
  var part = pack_tracks(tracks.map(track => track.between(0, day))), count = 0
  while day < 400 {
    next = day + rng.between(1, 12)
    more = tracks.map(track => track.between(day, next)).filter(track => not track.pages.is_empty())
    extended = extend(part, more)
    part = pack_tracks(tracks.map(track => track.between(0, next)))
    expect extended is none or extended == part
    (day, count) = (next, count + Int(extended is not none))
  }

  count
}

test "rooms that miss days, stray or stop are extended to the bytes that packing gives" (
  seed: Int,
) {
  set_time_limit(120s)
  _ = count_unsteadily_extended(seed)
}

// One history may need packing afresh every time, if a room is near its limit.
test "and they often are extended" {
  set_time_limit(120s)
  expect List.filled_by(12, seed => count_unsteadily_extended(seed)).sum() >= 12
}
