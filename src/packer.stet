// Decides how to code each of a hotel's rooms.
//
// A room's ladder, odds and proposed link come from studying its prices. Once it has more than a
// year of snapshots, only nights that have gone by are studied, and eight weeks more of them at a
// time. So on most mornings those stay the same, and `extend` only has to code the pages that are
// still open.
import parallel
import ./basis { Damaged, Link }
import ./history { Nights, all_nights, first_day, last_day }
import ./hotel_codec { Coding, Limit, code_room }
import ./ladder { Ladder, Tally }
import ./link_search
import ./page { first_night, page_of }
import ./rate { missing }
import ./track { Hotel, Track }

const most_snapshots_studied_whole = 365
const pages_studied_at_once = 2

// Returns the number of the first page that isn't studied. It needs none of the pages.
fn study_end(track: Track) -> Int {
  last = track.last_snapshot() else return 0
  if track.snapshots.sum(days => days.last + 1 - days.first) <= most_snapshots_studied_whole {
    return page_of(last + track.leads.furthest) + 1
  }

  page_of(last + track.leads.nearest) / pages_studied_at_once * pages_studied_at_once
}

pub fn pack_tracks(tracks: [Track]) -> List<u8> {
  claim unpacks_to(result, all_nights, tracks)

  studied = tracks.map(track => {
    end = study_end(track)
    track.pages.partition_point(page => page.number < end)
  })

  own_ladders = parallel.filled_by(tracks.size, i => ladder_for(tracks[i], studied[i]))
  samples = List.filled_by(tracks.size, i => link_search.sample(tracks[i], studied[i]))
  proposal = link_search.propose(tracks, samples)

  // A linked room's ladder comes from its parent's, so the parent has to be settled first.
  var ladders = List.filled(tracks.size, Ladder.of([]))
  var records = List.filled(tracks.size, List<u8>())
  for i in proposal.forest.parents_first() {
    (coding, limit) =
      cheapest(tracks[i], studied[i], own_ladders[i], proposal.links[i], tracks, ladders)
    ladders[i] = coding.basis.ladder(ladders)
    hotel_codec.put_record(edit records[i], tracks[i], coding, limit)
  }

  checked(records.flatten(), all_nights, tracks)
}

// Returns what packing a hotel's part afresh with more rates would, without decoding the pages that
// have gone by. Returns none if the rates aren't just later snapshots of the same rooms, or if they
// could change a ladder or a link.
pub fn extend(part: [u8], more: [Track]) -> List<u8>? fails Damaged {
  records = hotel_codec.read_records(part)
  var first_open: Int = last_day
  for later in more {
    track = (try records.first_where(record => record.track.name == later.name)).track
    if not track.is_followed_by(later) { return none }
    first_open = min(first_open, (try track.last_snapshot()) + track.leads.nearest)
  }

  open = Nights { first: max(first_night(page_of(first_open)), first_day), last: last_day }
  if records.any(record => study_end(record.track) > page_of(open.first)) { return none }

  var hotel = Hotel { name: "", tracks: hotel_codec.decode_tracks(part, open) }
  hotel.merge(more) catch _ { return none }
  tracks = hotel.tracks
  var ladders = List.filled(tracks.size, Ladder.of([]))
  var extended = List.filled(tracks.size, List<u8>())
  for i in basis.forest_of(records.map(record => record.basis)).parents_first() {
    record = records[i]
    if study_end(tracks[i]) != study_end(record.track) { return none }
    ladders[i] = record.basis.ladder(ladders)
    coding = record.recoded_from(page_of(open.first), tracks[i], tracks, ladders[i])
    if coding.size() >= record.limit.size() { return none }
    hotel_codec.put_record(edit extended[i], tracks[i], coding, record.limit)
  }

  checked(extended.flatten(), open, tracks)
}

// People delete what they've packed, so a bug has to stop the program before anything is saved.
fn checked(take bytes: List<u8>, nights: Nights, tracks: [Track]) -> List<u8> {
  claim unpacks_to(result, nights, tracks)

  if not unpacks_to(bytes, nights, tracks) {
    panic("the packed prices don't unpack to the same ones")
  }

  bytes
}

// Finds the ladder from the track's first `studied` pages.
fn ladder_for(track: Track, studied: Size) -> Ladder {
  var tally = Tally.new()
  for page in track.pages[..studied] {
    // Neighboring nights that change to one price together count once, since that was one decision.
    for column, rate in page.openings {
      if rate.cents() is some(cents) and page.openings.get(column - 1) != rate {
        tally.add(cents, 1)
      }
    }

    var next_cell = 0, to_the_left = missing
    for change in page.changes {
      rate = page.rate_of(change)
      is_new = (change.cell() != next_cell) | (rate != to_the_left)
      if rate.cents() is some(cents) { tally.add(cents, Int(is_new)) }
      (next_cell, to_the_left) = (change.cell() + 1, rate)
    }
  }

  found = tally.ladder()
  if found.is_every_amount() { Ladder.of([]) } else { found }
}

// Codes the room both ways, so that a link is judged by real bytes, with its exceptions and its own
// description counted. Returns the coding that it chose, and a limit from the other.
fn cheapest(
  track: Track,
  studied: Size,
  own: Ladder,
  proposed: Link?,
  tracks: [Track],
  ladders: [Ladder],
) -> (Coding, Limit) {
  claim result.0 == code_room(track, studied, result.0.basis, tracks, ladders)

  // The link is kept exactly when the room takes fewer bytes with it.
  claim if proposed is some(link) {
    (result.0.basis == :linked(link))
      == (code_room(track, studied, :linked(link), tracks, ladders).size()
        < code_room(track, studied, :own(own), tracks, ladders).size())
  }

  // However bad a link is proposed, the room is never the bigger for it.
  claim result.0.size() <= code_room(track, studied, :own(own), tracks, ladders).size()
  claim result.0.basis == :own(own) or (proposed is some(link) and result.0.basis == :linked(link))

  alone = code_room(track, studied, :own(own), tracks, ladders)
  link = proposed else return (alone, hotel_codec.no_limit)
  linked = code_room(track, studied, :linked(link), tracks, ladders)
  if linked.size() < alone.size() {
    (linked, alone.limit(studied))
  } else {
    (alone, linked.limit(studied))
  }
}

fn unpacks_to(bytes: [u8], nights: Nights, tracks: [Track]) -> Bool {
  (hotel_codec.decode_tracks(bytes, nights) catch _ { return false }) == tracks
}
