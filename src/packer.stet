// Decides how to code each of a hotel's rooms.
import parallel
import ./basis { Link }
import ./history { all_nights }
import ./hotel_codec { Coding, code_room }
import ./ladder { Ladder, Tally }
import ./link_search
import ./rate { missing }
import ./track { Track }

pub fn pack_tracks(tracks: [Track]) -> List<u8> {
  claim unpacks_to(result, tracks)

  own_ladders = parallel.map(tracks, track => ladder_for(track, track.pages.size))
  proposal =
    link_search.propose(tracks, tracks.map(track => link_search.sample(track, track.pages.size)))

  // A linked room's ladder comes from its parent's, so the parent has to be settled first.
  var ladders = List.filled(tracks.size, Ladder.of([]))
  var records = List.filled(tracks.size, List<u8>())
  for index in proposal.forest.parents_first() {
    track = tracks[index]
    coding =
      cheapest(track, track.pages.size, own_ladders[index], proposal.links[index], tracks, ladders)
    ladders[index] = coding.basis.ladder(ladders)
    hotel_codec.put_record(edit records[index], track, coding, hotel_codec.no_limit)
  }

  // People delete what they've packed, so a bug has to stop the program before anything is saved.
  bytes = records.join([])
  if not unpacks_to(bytes, tracks) { panic("the packed prices don't unpack to the same ones") }
  bytes
}

// Finds the ladder from the track's first `studied` pages.
fn ladder_for(track: Track, studied: Size) -> Ladder {
  var tally = Tally.new()
  for page in track.pages[..studied] {
    // Neighboring nights that change to one price together count once, since that was one decision.
    for column, rate in page.openings {
      if rate.cents() is some(cents) and page.openings.get(column - 1) != rate {
        tally.add(cents, 1)
      }
    }

    var next_cell = 0, to_the_left = missing
    for change in page.changes {
      rate = page.rate_of(change)
      is_new = (change.cell() != next_cell) | (rate != to_the_left)
      if rate.cents() is some(cents) { tally.add(cents, Int(is_new)) }
      (next_cell, to_the_left) = (change.cell() + 1, rate)
    }
  }

  found = tally.ladder()
  if found.is_every_amount() { Ladder.of([]) } else { found }
}

// Codes the room both ways, so that a link is judged by real bytes, with its exceptions and its own
// description counted.
fn cheapest(
  track: Track,
  studied: Size,
  own: Ladder,
  proposed: Link?,
  tracks: [Track],
  ladders: [Ladder],
) -> Coding {
  claim result == code_room(track, studied, result.basis, tracks, ladders)

  // The link is kept exactly when the room takes fewer bytes with it.
  claim if proposed is some(link) {
    (result.basis == :linked(link))
      == (code_room(track, studied, :linked(link), tracks, ladders).size()
        < code_room(track, studied, :own(own), tracks, ladders).size())
  }

  // However bad a link is proposed, the room is never the bigger for it.
  claim result.size() <= code_room(track, studied, :own(own), tracks, ladders).size()
  claim result.basis == :own(own) or (proposed is some(link) and result.basis == :linked(link))

  alone = code_room(track, studied, :own(own), tracks, ladders)
  if proposed is some(link) {
    linked = code_room(track, studied, :linked(link), tracks, ladders)
    if linked.size() < alone.size() { return linked }
  }

  alone
}

fn unpacks_to(bytes: [u8], tracks: [Track]) -> Bool {
  (hotel_codec.decode_tracks(bytes, all_nights) catch _ { return false }) == tracks
}
