import ./basis { Link }
import ./history { all_nights }
import ./markup { Markup }
import ./rate { Rate }
import ./samples { Run, busy_room, levels, room_from, room_of }

fn linked(parent: Size) -> Basis { :linked(Link { parent, markup: :amount(2000) }) }

fn encoded(tracks: [Track], bases: [Basis], ladders: [Ladder]) -> List<u8> {
  var out = List<u8>()
  for i, basis in bases {
    coding = Coding.of(tracks[i].pages, basis, basis.ladder(ladders), tracks)
    put_record(edit out, tracks[i], coding, no_limit)
  }

  out
}

test "a chain of links comes back, though each parent's record is after its child's" (
  runs: [List<Run>; 3],
  markup: Markup,
) {
  tracks = List.filled_by(3, i => Track.of(room_from("room {i}", runs[i] + runs[2])))
  bases = [linked(1), Basis.linked(Link { parent: 2, markup }), Basis.own(Ladder.of(levels))]
  var ladders = List.filled(3, Ladder.of([]))
  for i in reverse 0..3 { ladders[i] = bases[i].ladder(ladders) }

  bytes = encoded(tracks, bases, ladders)
  expect read_records(bytes).map(record => record.basis) == bases
  expect decode_tracks(bytes, all_nights) == tracks
}

test "a night that's decoded alone has the rates that it has with the others" (
  runs: [List<Run>; 3],
  markup: Markup,
) {
  rooms = List.filled_by(3, i => room_from("room {i}", runs[i] + runs[2]))
  bases = [linked(1), Basis.linked(Link { parent: 2, markup }), Basis.own(Ladder.of(levels))]
  var ladders = List.filled(3, Ladder.of([]))
  for i in reverse 0..3 { ladders[i] = bases[i].ladder(ladders) }

  bytes = encoded(rooms.map(room => Track.of(room)), bases, ladders)
  days = rooms[0].snapshots()
  for night in Set.of(days.flat_map(day => [0, 5, 362].filter_map(lead => Day.of(day + lead)))) {
    for i, track in decode_tracks(bytes, Nights { first: night, last: night }) {
      for lead in days.filter_map(day => Lead.of(night - day)) {
        expect track.rate(night, lead) == rooms[i].rate(night, lead)
      }
    }
  }
}

test "links in a circle, or to a room that isn't there, are refused" {
  parents: [Size; 3] = each([0, 0, 0], [1, 0, 0], [1, 2, 0], [1, 2, 3])
  tracks = List.filled(4, Track.of(busy_room("double", 1, 3, 3)))
  bytes = encoded(tracks, parents.map(parent => linked(parent)), List.filled(4, Ladder.of([])))
  expect decode_tracks(bytes, all_nights) fails Damaged {}
}

test "a busy room has odds of its own, and they come back" {
  tracks = [Track.of(busy_room("double", 1, 200, 60))]
  bytes = encoded(tracks, [:own(Ladder.of(levels))], [])
  expect read_records(bytes)[0].odds.any(own => own is not none)
  expect decode_tracks(bytes, all_nights) == tracks
}

test "prices that never change cost a few bytes a page" {
  track = Track.of(room_of("double", 100, 365, (_, night) => Rate.of(levels[Int(night % 7 >= 5)])))
  expect Coding.of(track.pages, :own(Ladder.of(levels)), Ladder.of(levels), []).pages.size
    < 8 * track.pages.size
}
