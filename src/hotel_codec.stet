// A hotel's part of an archive, which is a record for each of its rooms. Numbers are LEB128.
//
//   limit      one byte: see Limit
//   name       its size, and then UTF-8
//   leads      the nearest and the furthest
//   snapshots  a count of runs of days, and then for each: its distance from the last, and its length
//   basis      as basis.stet describes
//   odds       a bit for each context that has its own, and then for each of those: the first and the
//              last symbol whose level isn't 0, and the levels from one to the other, at 4 bits each
//   pages      their size, and then for each page that a snapshot covers: its size, and its bytes
//
// The last three are the room's coding.
import cursor { Cursor }
import parallel
import ./basis { Basis, Damaged, forest_of, put, put_all, put_basis, read_basis }
import ./history { Day, Lead, Leads, Nights, first_day, last_day, max_lead }
import ./ladder { Ladder }
import ./moves { Columns, Guide, all_columns }
import ./page { Page, PageNumber, column_of, page_of }
import ./page_codec { Context, Counts, Levels, Model, context_count, usual_model }
import ./symbol_coder { Level, Odds, symbol_count }
import ./track { Days, Track, are_in_order, are_numbered_in_order }

// For each context, its levels if they aren't the usual ones.
pub type OwnOdds = [Levels?; context_count]

pub data Coding {
  basis: Basis,
  odds: OwnOdds,
  pages: List<u8>,  // each with its size before it
}

fn model_of(odds: OwnOdds) -> Model {
  var model = usual_model
  for context, own in odds {
    if own is some(levels) { model[context] = Odds.of(levels) }
  }

  model
}

inline fn guide_for(basis: Basis, tracks: [Track], number: PageNumber) -> Guide? {
  :linked(link) = basis else return none
  Guide { page: try tracks[link.parent].page(number), markup: link.markup }
}

// Codes some pages of one of `tracks`, with odds that suit them. The ladder is the basis's.
pub fn Coding.of(pages: [Page], basis: Basis, ladder: Ladder, tracks: [Track]) -> Coding {
  claim result.basis == basis

  tokens = parallel.map(pages, page => {
    page_codec.tokens_of(page, ladder, guide_for(basis, tracks, page.number))
  })

  var counts: Counts = [[0; symbol_count]; context_count + 1]
  for some_tokens in tokens { page_codec.count(some_tokens, edit counts) }
  var coding = Coding { basis, odds: odds_for(counts), pages: [] }
  model = model_of(coding.odds)
  for bytes in parallel.map(tokens, some_tokens => page_codec.encode(some_tokens, model)) {
    cursor.put_length_prefixed(edit coding.pages, bytes)
  }

  coding
}

// Codes the pages that come next, with the odds that it has.
pub fn Coding.add_pages(edit self, pages: [Page], ladder: Ladder, tracks: [Track]) {
  claim @basis == old @basis and @odds == old @odds and (old @pages).is_prefix_of(@pages)

  model = model_of(@odds)
  coded = parallel.map(pages, page => {
    page_codec.encode(
      page_codec.tokens_of(page, ladder, guide_for(@basis, tracks, page.number)),
      model,
    )
  })

  for bytes in coded { cursor.put_length_prefixed(edit @pages, bytes) }
}

fn odds_for(counts: Counts) -> OwnOdds {
  var odds: OwnOdds = [none; context_count]
  for context, edit own in odds {
    levels = symbol_coder.levels_for(counts[context])
    var listed = List<u8>()
    put_levels(edit listed, levels)
    saved = usual_model[context].cost(counts[context]) - Odds.of(levels).cost(counts[context])
    if saved > F64(8 * listed.size) { own = levels }
  }

  odds
}

// Returns all that the coding costs, with its basis.
pub fn Coding.size(self) -> Size { @head().size + @pages.size }

fn Coding.head(self) -> List<u8> {
  var out = List<u8>(), listed = 0
  put_basis(edit out, @basis)
  for context, own in @odds { listed += Int(own is not none) << context }
  put(edit out, listed)
  for own in @odds {
    if own is some(levels) { put_levels(edit out, levels) }
  }

  put(edit out, @pages.size)
  out
}

fn put_levels(edit out: List<u8>, levels: Levels) {
  first = levels.find_where(level => level > 0) else 0
  last = levels.find_last_where(level => level > 0) else 0
  out.push(u8(first * 16 + last))
  for pair in levels[first..last + 1].chunks(2) { out.push(pair[0] * 16 + (pair.get(1) else 0)) }
}

// If another basis was tried for the room, it lost, and would still lose to any coding that's
// smaller than this. It's a size to four bits, so that it takes one byte whichever basis wins.
pub type Limit { code: u8 }

Limit is Equal

pub const no_limit = Limit { code: 255 }

pub fn Limit.size(self) -> Size { ((8 + Int(@code) % 8) << (Int(@code) / 8)) / 16 }

pub fn Limit.at_most(size: Size) -> Limit {
  claim result.size() <= size

  var limit = no_limit
  while limit.size() > size { limit.code -= 1 }
  limit
}

// Returns how many bytes the first few pages take.
fn size_of_pages(pages: [u8], count: Size) -> Size? {
  var input = cursor.new(pages)
  for _ in 0..count {
    _ = input.length_prefixed() catch _ { return none }
  }

  input.position()
}

pub fn put_record(edit out: List<u8>, track: Track, coding: Coding, limit: Limit) {
  // So a coding that's smaller makes the archive smaller by just as much.
  claim out.size == old out.size + 1 + heading(track).size + coding.size()

  out.push(limit.code)
  out.extend(heading(track))
  out.extend(coding.head())
  out.extend(coding.pages)
}

fn heading(track: Track) -> List<u8> {
  var out = List<u8>()
  cursor.put_length_prefixed(edit out, track.name)
  put_all(edit out, [track.leads.nearest, track.leads.furthest, track.snapshots.size])
  var free: Int = first_day
  for days in track.snapshots {
    put_all(edit out, [days.first - free, days.last - days.first])
    free = days.last + 2
  }

  out
}

// A room whose pages haven't been decoded yet.
pub data Record {
  limit: Limit,
  track: Track,  // with no pages
  basis: Basis,
  odds: OwnOdds,
  pages: [u8],
  size: Size,
}

pub fn Record.coding(self) -> Coding { Coding { basis: @basis, odds: @odds, pages: @pages } }

pub fn Record.holds(self, coding: Coding, limit: Limit) -> Bool {
  claim result == (@coding() == coding and @limit == limit)

  @limit == limit and @basis == coding.basis and @odds == coding.odds and @pages == coding.pages
}

// Returns its coding of just the pages before `end`.
pub fn Record.coding_before(self, end: PageNumber) -> Coding fails Damaged {
  claim if succeeds {
    result.basis == @basis and result.odds == @odds and result.pages.is_prefix_of(@pages)
  }

  kept = size_of_pages(@pages, @track.page_numbers().count(number => number < end))
    else fail Damaged {}
  Coding { basis: @basis, odds: @odds, pages: @pages[..kept] }
}

// Returns whether it only adds later snapshots to the other, and has the very same pages before
// `end`, with all that decoding them depends on.
pub fn Record.continues(self, earlier: Record, end: PageNumber) -> Bool {
  @track.continues(earlier.track)
    and @basis == earlier.basis
    and @odds == earlier.odds
    and ((@coded_pages(0, end - 1) == earlier.coded_pages(0, end - 1)) catch _ { false })
}

pub fn read_records(bytes: [u8]) -> List<Record> fails Damaged {
  var input = cursor.new(bytes), records = List<Record>()
  while not input.is_at_end() {
    decreases input.remaining()

    records.push(read_record(edit input) catch _ { fail Damaged {} })
  }

  records
}

fn read_record(edit input: Cursor) -> Record {
  claim if succeeds { input.remaining() < old input.remaining() }

  start = input.position()
  limit = Limit { code: input.bytes(1)[0] }
  name = input.length_prefixed().utf8() else fail Damaged {}
  nearest = Lead.of(input.varint()) else fail Damaged {}
  furthest = Lead.of(input.varint()) else fail Damaged {}
  snapshots = read_snapshots(edit input)
  if nearest > furthest and not snapshots.is_empty() { fail Damaged {} }
  Record {
    limit,
    track: Track.without_pages(name, Leads { nearest, furthest }, snapshots),
    basis: read_basis(edit input),
    odds: read_odds(edit input),
    pages: input.length_prefixed(),
    size: input.position() - start,
  }
}

fn read_snapshots(edit input: Cursor) -> List<Days> {
  claim if succeeds {
    are_in_order(result) and input.remaining() <= old input.remaining()
  }

  var snapshots = List<Days>(), free: Int = first_day
  for _ in 0..input.varint_size() {
    first = Day.of(free + input.varint_size()) else fail Damaged {}
    last = Day.of(first + input.varint_size()) else fail Damaged {}
    snapshots.push(Days { first, last })
    free = last + 2
  }

  snapshots
}

fn read_odds(edit input: Cursor) -> OwnOdds {
  claim input.remaining() <= old input.remaining()

  listed = input.varint()
  if listed >> context_count != 0 { fail Damaged {} }
  var odds: OwnOdds = [none; context_count]
  for context in 0..context_count {
    if (listed >> context) & 1 == 0 { continue }
    ends = input.bytes(1)[0]
    var levels = [Level(0); symbol_count]
    for symbol in Int(ends / 16)..=Int(ends % 16) by 2 {
      pair = input.bytes(1)[0]
      levels[symbol] = pair / 16
      if symbol + 1 < symbol_count { levels[symbol + 1] = pair % 16 }
    }

    odds[context] = levels
  }

  odds
}

// Decodes just the pages that have any of those nights. For one night, it leaves out the changes to
// the others.
pub fn decode_tracks(bytes: [u8], nights: Nights) -> List<Track> fails Damaged {
  // Even bytes that were forged to pass the checksum can't crash it or make it loop forever.
  claim never panics
  claim terminates

  // Nothing is unpacked unless its links have been found to have no circle.
  claim if succeeds {
    any read_records(input) returned found {
      input == bytes and forest_of(bases: found.map(record => record.basis)) returned _
    }
  }

  claim if succeeds {
    read_records(bytes) returns found
      and found.size == result.size
      and every i in 0..found.size { result[i].has_heading_of(found[i].track) }
  }

  // Each room has every page that those nights are on, and no other page is decoded.
  claim if succeeds {
    every track in result { are_pages_for(track.pages, track, nights) }
  }

  claim never uses page_codec.decode except [decode_page]

  records = read_records(bytes)
  var tracks = records.map(record => record.track)
  var ladders = List.filled(records.size, Ladder.of([]))
  order = forest_of(records.map(record => record.basis)).parents_first()
  for at, index in order {
    invariant every i in order[..at] { are_pages_for(tracks[i].pages, records[i].track, nights) }

    record = records[index]
    ladders[index] = record.basis.ladder(ladders)
    pages = decode_pages(record, nights, ladders[index], tracks)
    tracks[index].set_pages(pages)
  }

  tracks
}

// They're the pages of those nights that any of the track's snapshots covers.
pub spec fn are_pages_for(pages: [Page], track: Track, nights: Nights) -> Bool {
  every number: PageNumber {
    pages.any(page => page.number == number)
      == (page_of(nights.first) <= number <= last_page(nights) and track.covers_page(number))
  }
}

fn decode_pages(record: Record, nights: Nights, ladder: Ladder, tracks: [Track]) -> List<Page> {
  require if record.basis is :linked(link) { link.parent < tracks.size }
  claim if succeeds {
    are_numbered_in_order(result) and are_pages_for(result, record.track, nights)
  }

  model = model_of(record.odds)
  coded = record.coded_pages(page_of(nights.first), last_page(nights))
  pages = parallel.map(coded, ((number, bytes)) => {
    decode_page(bytes, number, nights, model, ladder, guide_for(record.basis, tracks, number))
      else fail Damaged {}
  })

  prove every i in 0..pages.size { pages[i].number == coded[i].0 }
  pages
}

fn decode_page(
  bytes: [u8],
  number: PageNumber,
  nights: Nights,
  model: Model,
  ladder: Ladder,
  guide: Guide?,
) -> Page? {
  proved require page_of(nights.first) <= number <= last_page(nights)
  claim if result is some(page) { page.number == number }

  column = column_of(nights.first)
  columns = if nights.first == nights.last {
    Columns { start: column, end: column + 1 }
  } else {
    all_columns
  }

  page_codec.decode(bytes, number, columns, model, ladder, guide)
}

// In a range, the calendar's last night stands for any after it.
pub fn last_page(nights: Nights) -> PageNumber {
  page_of(if nights.first < nights.last == last_day { last_day + max_lead } else { nights.last })
}

// Returns the pages whose numbers are from `first` to `last`.
fn Record.coded_pages(self, first: PageNumber, last: Int) -> List<(PageNumber, [u8])>
    fails Damaged {
  claim if succeeds {
    every j in 0..result.size, i in 0..j { result[i].0 < result[j].0 }
  }

  claim every number: PageNumber {
    if succeeds {
      result.any(coded => coded.0 == number)
        == (first <= number <= last and @track.covers_page(number))
    }
  }

  var input = cursor.new(@pages), found = List<(PageNumber, [u8])>()
  numbers = @track.page_numbers()
  for at, number in numbers {
    invariant every done: PageNumber {
      found.any(coded => coded.0 == done) == (first <= done <= last and numbers[..at].has(done))
    }

    if number > last { return found }
    bytes = input.length_prefixed() catch _ { fail Damaged {} }
    if number >= first { found.push((number, bytes)) }
  }

  if not input.is_at_end() { fail Damaged {} }
  found
}
