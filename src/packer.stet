// Decides how to code each of a hotel's rooms.
//
// A room's ladder, odds and proposed link come from studying its prices. Once it has more than a
// year of snapshots, only nights that have gone by are studied, and eight weeks more of them at a
// time. So on most mornings those stay the same, and `extend` only has to code the pages that are
// still open.
import parallel
import ./basis { Basis, Damaged, Link }
import ./history { Nights, all_nights, first_day, last_day }
import ./hotel_codec { Coding, Limit, Record, decode_tracks, read_records }
import ./ladder { Ladder, Tally }
import ./link_search { Proposal }
import ./page { Page, PageNumber, first_night, page_of }
import ./rate { missing }
import ./track { Hotel, Line, Track, has_line }

const most_snapshots_studied_whole = 365
const pages_studied_at_once = 2

// Returns the number of the first page that isn't studied. It needs none of the pages.
fn study_end(track: Track) -> Int {
  last = track.last_snapshot() else return 0
  if track.snapshots.sum(days => days.last + 1 - days.first) <= most_snapshots_studied_whole {
    return page_of(last + track.leads.furthest) + 1
  }

  page_of(last + track.leads.nearest) / pages_studied_at_once * pages_studied_at_once
}

fn studied_pages(track: Track) -> [Page] {
  claim result == track.pages.filter(page => page.number < study_end(track))

  end = study_end(track)
  track.pages[..track.pages.partition_point(page => page.number < end)]
}

pub fn pack_tracks(tracks: [Track]) -> List<u8> {
  claim unpacks_to(result, all_nights, tracks)
  claim has_records(result, choose(tracks, proposal_for(tracks)))

  // In the bytes that are saved, a room only has a link if that makes it smaller.
  claim read_records(result) returns records
    and records.size == tracks.size
    and every i in 0..tracks.size {
      keeps_link_rule(records[i].coding(), records[i].limit, by_itself(tracks[i]))
    }

  written(choose(tracks, proposal_for(tracks)), all_nights, tracks)
}

// One way to code a room. Any room that follows it marks up this ladder.
data Trial { coding: Coding, floor: Limit, ladder: Ladder }

// The way that won, and the floor of the one that lost.
data Choice { coding: Coding, limit: Limit }

spec fn keeps_link_rule(coding: Coding, limit: Limit, alone: Trial) -> Bool {
  if coding.basis is :linked(_) {
    coding.size() < alone.coding.size() and limit == alone.floor
  } else {
    coding == alone.coding
  }
}

// If a link was proposed, the choice is what `cheapest` made of the room with it and without.
spec fn is_weighed(choice: Choice, track: Track, proposed: Link?, tracks: [Track]) -> Bool {
  link = proposed else return true
  any ladder: Ladder {
    choice == cheapest(by_itself(track), try_basis(track, :linked(link), ladder, tracks))
  }
}

fn proposal_for(tracks: [Track]) -> Proposal {
  link_search.propose(
    tracks,
    tracks.map(track => link_search.sample(track, studied_pages(track).size)),
  )
}

fn choose(tracks: [Track], proposal: Proposal) -> List<Choice> {
  require proposal.links.size == tracks.size, proposal.forest.nodes.size == tracks.size
  claim result.size == tracks.size
  claim every i in 0..tracks.size { is_weighed(result[i], tracks[i], proposal.links[i], tracks) }
  claim every i in 0..tracks.size {
    keeps_link_rule(result[i].coding, result[i].limit, by_itself(tracks[i]))
  }

  trials = parallel.filled_by(tracks.size, i => by_itself(tracks[i]))
  var ladders = trials.map(alone => alone.ladder)
  var choices = trials.map(alone => Choice { coding: alone.coding, limit: hotel_codec.no_limit })

  // A linked room's ladder comes from its parent's, so the parent has to be settled first.
  order = proposal.forest.parents_first()
  for at, i in order {
    invariant choices.size == tracks.size
    invariant every k in order[..at] {
      is_weighed(choices[k], tracks[k], proposal.links[k], tracks)
    }

    invariant every k in 0..tracks.size {
      keeps_link_rule(choices[k].coding, choices[k].limit, trials[k])
    }

    link = proposal.links[i] else continue
    linked = try_basis(tracks[i], :linked(link), link.ladder(ladders[link.parent]), tracks)
    choices[i] = cheapest(trials[i], linked)
    if choices[i].coding.basis is :linked(_) { ladders[i] = linked.ladder }
  }

  choices
}

// Returns what packing a hotel's part afresh with more rates would, without decoding the pages that
// have gone by. Returns none if the rates aren't just later snapshots of the same rooms, or if they
// could change a ladder or a link.
pub fn extend(part: [u8], more: [Track]) -> List<u8>? fails Damaged {
  claim if succeeds and result is some(bytes) {
    read_records(part) returns before
      and read_records(bytes) returns after
      and first_open_page(before, more) is some(open)
      and after.size == before.size
      and every i in 0..before.size {
        keeps_choice(after[i], before[i], open) and after[i].continues(before[i], open)
      }
  }

  // The open pages have the lines that they had, those of `more`, and no others.
  claim if succeeds and result is some(bytes) {
    read_records(part) returns records
      and first_open_page(records, more) is some(first_open)
      and decode_tracks(part, nights_from(first_open)) returns before
      and decode_tracks(bytes, nights_from(first_open)) returns after
      and every line: Line {
        has_line(after, line) == (has_line(before, line) or has_line(more, line))
      }
  }

  records = read_records(part)
  first_open = try first_open_page(records, more)
  if records.any(record => study_end(record.track) > first_open) { return none }

  open = nights_from(first_open)
  var hotel = Hotel { name: "", tracks: decode_tracks(part, open) }
  hotel.merge(more) catch _ { return none }
  tracks = hotel.tracks
  var ladders = List.filled(records.size, Ladder.of([]))
  for i in basis.forest_of(records.map(record => record.basis)).parents_first() {
    ladders[i] = records[i].basis.ladder(ladders)
  }

  var choices = List<Choice>()
  for i, record in records {
    invariant choices.size == i and every k in 0..i {
      choices[k].coding.basis == records[k].basis
        and choices[k].limit == records[k].limit
        and choices[k].coding.size() < records[k].limit.size()
        and k < tracks.size
        and study_end(tracks[k]) == study_end(records[k].track)
    }

    if study_end(tracks[i]) != study_end(record.track) { return none }
    var coding = record.coding_before(first_open)
    coding.add_pages(tracks[i].pages, ladders[i], tracks)
    if coding.size() >= record.limit.size() { return none }
    choices.push(Choice { coding, limit: record.limit })
  }

  bytes = written(choices, open, tracks)
  after = read_records(bytes)
  if not (every i, record in records { after[i].continues(record, first_open) }) {
    panic("the pages that have gone by aren't as they were")
  }

  bytes
}

// Returns the first page that's covered by the last snapshot of a room that has more. Returns none
// unless `more` is just later snapshots of the same rooms.
fn first_open_page(records: [Record], more: [Track]) -> PageNumber? {
  var first_open: Int = last_day
  for later in more {
    track = (try records.first_where(record => record.track.name == later.name)).track
    if not track.is_followed_by(later) { return none }
    first_open = min(first_open, (try track.last_snapshot()) + track.leads.nearest)
  }

  page_of(first_open)
}

fn nights_from(first: PageNumber) -> Nights {
  Nights { first: max(first_night(first), first_day), last: last_day }
}

// The room has the same basis and limit, and is still smaller than that. The same pages are
// studied, and none of them is open.
spec fn keeps_choice(after: Record, before: Record, first_open: Int) -> Bool {
  after.basis == before.basis
    and after.limit == before.limit
    and after.coding().size() < before.limit.size()
    and study_end(after.track) == study_end(before.track) <= first_open
}

// A link that `extend` keeps still saves bytes on the room's whole history, which it never decodes.
// `earlier` and `later` are that history, before and after.
pub proof fn kept_link_still_saves(
  before: Record,
  after: Record,
  first_open: Int,
  earlier: Track,
  later: Track,
) {
  require before.limit == own_floor(studied_pages(earlier))
  require keeps_choice(after, before, first_open)
  require earlier.has_heading_of(before.track) and later.has_heading_of(after.track)
  require earlier.pages.filter(page => page.number < first_open)
    == later.pages.filter(page => page.number < first_open)
  claim if by_itself(later) returns alone { after.coding().size() < alone.coding.pages.size }

  // So the same holds the next morning.
  claim after.limit == own_floor(studied_pages(later))

  prove study_end(earlier) == study_end(later) <= first_open

  has_same_start(earlier.pages, later.pages, first_open, study_end(earlier))
  prove studied_pages(earlier) == studied_pages(later)
}

proof fn has_same_start(a: [Page], b: [Page], end: Int, sooner: Int) {
  require sooner <= end
    and a.filter(page => page.number < end) == b.filter(page => page.number < end)
  claim a.filter(page => page.number < sooner) == b.filter(page => page.number < sooner)
}

// People delete what they've packed, so a bug has to stop the program before anything is saved.
fn written(choices: [Choice], nights: Nights, tracks: [Track]) -> List<u8> {
  claim unpacks_to(result, nights, tracks)
  claim has_records(result, choices)

  var bytes = List<u8>()
  for i, choice in choices {
    hotel_codec.put_record(edit bytes, tracks[i], choice.coding, choice.limit)
  }

  if not has_records(bytes, choices) { panic("the records don't read back as they were chosen") }
  if not unpacks_to(bytes, nights, tracks) {
    panic("the packed prices don't unpack to the same ones")
  }

  bytes
}

fn has_records(bytes: [u8], choices: [Choice]) -> Bool {
  records = read_records(bytes) catch _ { return false }
  records.size == choices.size
    and every i, choice in choices { records[i].holds(choice.coding, choice.limit) }
}

fn ladder_for(studied: [Page]) -> Ladder {
  var tally = Tally.new()
  for page in studied {
    // Neighboring nights that change to one price together count once, since that was one decision.
    for column, rate in page.openings {
      if rate.cents() is some(cents) and page.openings.get(column - 1) != rate {
        tally.add(cents, 1)
      }
    }

    var next_cell = 0, to_the_left = missing
    for change in page.changes {
      rate = page.rate_of(change)
      is_new = (change.cell() != next_cell) | (rate != to_the_left)
      if rate.cents() is some(cents) { tally.add(cents, Int(is_new)) }
      (next_cell, to_the_left) = (change.cell() + 1, rate)
    }
  }

  found = tally.ladder()
  if found.is_every_amount() { Ladder.of([]) } else { found }
}

// Codes the room with a ladder of its own.
fn by_itself(track: Track) -> Trial {
  claim result.coding.basis is :own(_)
  claim result.floor == own_floor(studied_pages(track))
    and result.floor.size() <= result.coding.pages.size

  ladder = ladder_for(studied_pages(track))
  try_basis(track, :own(ladder), ladder, [])
}

// With a ladder of its own, no room that has these studied pages takes less, whatever follows them.
fn own_floor(studied: [Page]) -> Limit {
  ladder = ladder_for(studied)
  Limit.at_most(Coding.of(studied, :own(ladder), ladder, []).pages.size)
}

fn try_basis(track: Track, basis: Basis, take ladder: Ladder, tracks: [Track]) -> Trial {
  claim result.coding.basis == basis and result.floor.size() <= result.coding.pages.size
  claim result.floor
    == Limit.at_most(Coding.of(studied_pages(track), basis, old ladder, tracks).pages.size)

  studied = studied_pages(track)
  var coding = Coding.of(studied, basis, ladder, tracks)

  // No later snapshot changes the studied pages, so the coding can't get smaller than they are.
  floor = Limit.at_most(coding.pages.size)
  coding.add_pages(track.pages[studied.size..], ladder, tracks)
  Trial { coding, floor, ladder }
}

// The room has been coded both ways, so that a link is judged by real bytes, with its exceptions
// and its own description counted.
fn cheapest(alone: Trial, linked: Trial) -> Choice {
  // The link is kept exactly when the room takes fewer bytes with it.
  claim result.coding
    == if linked.coding.size() < alone.coding.size() { linked.coding } else { alone.coding }

  // However bad a link is proposed, the room is never the bigger for it.
  claim result.coding.size() <= alone.coding.size()

  if linked.coding.size() < alone.coding.size() {
    Choice { coding: linked.coding, limit: alone.floor }
  } else {
    Choice { coding: alone.coding, limit: linked.floor }
  }
}

fn unpacks_to(bytes: [u8], nights: Nights, tracks: [Track]) -> Bool {
  (decode_tracks(bytes, nights) catch _ { return false }) == tracks
}
