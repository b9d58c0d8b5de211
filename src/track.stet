// A room's history, as just its changes. It says what a history.Room does, in far less memory.
part proofs/track

import masks
import ./history {
  Day, Duplicate, Lead, Leads, Quote, Room, Sheet, last_day, max_lead, sheet_nights,
}
import ./page {
  Page, PageNumber, cell_count, ignores_later, last_change, cell_at, column_of, first_night,
  page_nights, page_of, row_stride,
}
import ./rate { Rate, missing }

// Days in a row, including both ends.
pub data Days { first: Day, last: Day } where first <= last

pub type Track {
  pub readonly name: Text,

  // Every snapshot is taken to cover these, so a night that it has no line for changes to
  // `missing`. A night's opening is its rate in the first snapshot that covers it.
  pub readonly leads: Leads,
  pub readonly snapshots: List<Days> = [],
  pub readonly pages: List<Page> = [],  // one for each that a snapshot covers any of
}
  claim are_in_order(@snapshots)
  claim are_numbered_in_order(@pages)

Track is Equal

// What a track says: the rate in that day's snapshot, for the night that's `lead` days ahead. The
// claims on all that makes or reads a track are in these terms.
pub spec fn Track.rate_on(self, day: Int, lead: Int) -> Rate {
  if @leads.covers(lead) and has_day(@snapshots, day) {
    rate_among(@pages, day, day + lead)
  } else {
    missing
  }
}

pub spec fn has_day(runs: [Days], day: Int) -> Bool {
  any days in runs { days.first <= day <= days.last }
}

pub spec fn are_in_order(runs: [Days]) -> Bool {
  every j in 0..runs.size, i in 0..j { runs[i].last < runs[j].first }
}

pub spec fn are_numbered_in_order(pages: [Page]) -> Bool {
  every j in 0..pages.size, i in 0..j { pages[i].number < pages[j].number }
}

pub fn Track.without_pages(name: Text, leads: Leads, take snapshots: List<Days>) -> Track {
  proved require are_in_order(snapshots)

  Track { name, leads, snapshots }
}

pub fn Track.set_pages(edit self, take pages: List<Page>) {
  proved require are_numbered_in_order(pages)

  @pages = pages
}

fn Track.new(name: Text) -> Track {
  Track { name, leads: Leads { nearest: max_lead, furthest: 0 } }
}

// Its rooms are in order of their names.
pub data Hotel { name: Text, tracks: List<Track> }

// Adds the rates in `more`, and any rooms that are new.
pub fn Hotel.merge(edit self, more: [Track]) fails Duplicate {
  for other in more {
    at = @tracks.partition_point(track => track.name < other.name)
    if @tracks.get(at)?.name != other.name {
      @tracks.insert(at, other)
      continue
    }

    edit track = @tracks[at]
    track = merged(replace(edit track, Track.new("")), other) catch Quote(quote) {
      fail Duplicate { hotel: @name, room: other.name, quote }
    }
  }
}

// Fails with the first of `more`'s rates that's for a snapshot and night that the track has.
fn merged(take track: Track, more: Track) -> Track fails Quote {
  if track.is_followed_by(more) {
    var builder = Builder.resume(track)
    more.each_snapshot((day, rates) => builder.add(day, rates))
    return builder.finish()
  }

  var builder = Builder.new(track.name), replay = Replay.new(track), other = Replay.new(more)
  builder.rebuild(track.leads.joined(more.leads))
  days = days_in(track.snapshots + more.snapshots)
  for at, day in days {
    invariant every later in days[at..] {
      replay.can_reach(track, later) and other.can_reach(more, later)
    }

    var rates = replay.snapshot(track, day)
    if more.has_snapshot(day) { fill_in(edit rates, day, other.snapshot(more, day)) }
    builder.add(day, rates)
  }

  builder.finish()
}

// Fails with the first of `more`'s rates that's for a night that already has one.
fn fill_in(edit rates: Snapshot, day: Day, more: Snapshot) fails Quote {
  for lead, rate in more {
    if rate == missing { continue }
    if rates[lead] != missing { fail Quote { night: day + lead, lead, rate } }
    rates[lead] = rate
  }
}

// Returns whether `more` only has later snapshots, and they cover no other leads.
pub fn Track.is_followed_by(self, more: Track) -> Bool {
  @leads.joined(more.leads) == @leads
    and @last_snapshot() is some(last)
    and more.snapshots.all(days => days.first > last)
}

// Returns the days on which any of the rooms has a snapshot, in order.
pub fn Hotel.snapshots(self) -> List<Day> { days_in(@tracks.flat_map(track => track.snapshots)) }

fn days_in(runs: [Days]) -> List<Day> {
  claim is_rising(result)
  claim every day: Day { result.has(day) == has_day(runs, day) }

  var days = List<Day>(), unlisted: Int = history.first_day
  sorted = runs.sorted_by(run => run.first)
  for at, run in sorted {
    invariant is_rising(days) and every day in days { day < unlisted }
    invariant every day: Day { days.has(day) == has_day(sorted[..at], day) }
    invariant every day: Day {
      if at < sorted.size and sorted[at].first <= day < unlisted { days.has(day) }
    }

    spec before = days
    start = max(run.first, unlisted)
    for day in start..max(run.last + 1, start) {
      invariant is_rising(days) and every listed in days { listed < day }
      invariant every listed: Day {
        days.has(listed) == (before.has(listed) or start <= listed < day)
      }

      days.push(day)
    }

    unlisted = max(unlisted, run.last + 1)
  }

  days
}

pub fn Track.last_snapshot(self) -> Day? { @snapshots.last()?.last }

pub fn Track.has_snapshot(self, day: Int) -> Bool {
  claim result == has_day(@snapshots, day)

  @snapshots.get(@snapshots.partition_point(days => days.last < day)) is some(days)
    and days.first <= day
}

// Returns the numbers of the pages that its snapshots cover, whether or not it has them to hand.
pub fn Track.page_numbers(self) -> List<PageNumber> {
  claim every j in 0..result.size, i in 0..j { result[i] < result[j] }

  var numbers = List<PageNumber>(), unlisted = 0
  for at, days in @snapshots {
    invariant every j in 0..numbers.size, i in 0..j { numbers[i] < numbers[j] }
    invariant every number in numbers { number < unlisted }
    invariant unlisted
      == if at == 0 { 0 } else { page_of(@snapshots[at - 1].last + @leads.furthest) + 1 }

    last = page_of(days.last + @leads.furthest)
    for number in max(page_of(days.first + @leads.nearest), unlisted)..=last {
      numbers.push(number)
    }

    unlisted = last + 1
  }

  numbers
}

pub fn Track.page(self, number: PageNumber) -> read Page? {
  claim if result is some(found) {
    found.number == number and @pages.has(found)
  } else {
    every other in @pages { other.number != number }
  }

  // There are seldom any gaps.
  if @pages.get(number - (try @pages.first()).number) is some(page) and page.number == number {
    return page
  }

  found = try @pages.get(@pages.partition_point(page => page.number < number))
  if found.number == number { found } else { none }
}

pub fn Track.rate(self, night: Day, lead: Lead) -> Rate {
  claim result == @rate_on(night - lead, lead)

  if not (@leads.nearest <= lead <= @leads.furthest and @has_snapshot(night - lead)) {
    return missing
  }

  found = @page(page_of(night)) else return missing
  proof page.same_changes(
    found.listed(),
    cell_at(column_of(night), lead) + 1,
    found.end_of(night - lead),
    column_of(night),
  )
  found.rate_in(cell_at(column_of(night), lead))
}

// Goes through a track's snapshots, and may skip any. It only needs the pages that those cover.
pub type Replay {
  rates: List<Rate>,     // for each night of each page
  made: List<u16>,       // for each page, how many of its changes are in `rates`
  first_page: Size = 0,  // Those before it have gone by.
}

pub fn Replay.new(track: Track) -> Replay {
  claim every day: Day { result.can_reach(track, day) }

  var rates = List<Rate>()
  rates.reserve_exact(track.pages.size * page_nights)
  for index, page in track.pages {
    invariant rates.size == index * page_nights
    invariant every i in 0..rates.size {
      rates[i] == track.pages[i / page_nights].openings[i % page_nights]
    }

    rates.extend(page.openings)
  }

  Replay { rates, made: List.filled(track.pages.size, u16(0)) }
}

// Goes on to one of the track's snapshots, and returns its rates from the nearest night on.
pub fn Replay.advance(edit self, track: Track, day: Day) -> edit [Rate] {
  start = @move_to(track, day)
  @rates[start..start + track.leads.furthest + 1 - track.leads.nearest]
}

// Goes on to a day, and returns its snapshot, which is blank if the track has none.
fn Replay.snapshot(edit self, track: Track, day: Day) -> Snapshot {
  proved require @can_reach(track, day)
  claim every later: Day { later < day or @can_reach(track, later) }
  claim every lead: Lead { result[lead] == track.rate_on(day, lead) }

  var rates = blank
  if track.has_snapshot(day) {
    rates[track.leads.nearest..track.leads.furthest + 1].copy_from(@advance(track, day))
  }

  rates
}

// Returns the place of the day's nearest night.
fn Replay.move_to(edit self, track: Track, day: Day) -> Size {
  claim if (old self).can_reach(track, day) {
    every later: Day { later < day or @can_reach(track, later) }
  }

  claim if (old self).can_reach(track, day) and has_day(track.snapshots, day) {
    every lead in track.leads.nearest..track.leads.furthest + 1 {
      @rates.get(result + lead - track.leads.nearest) == track.rate_on(day, lead)
    }
  }

  nearest = day + track.leads.nearest
  while track.pages[@first_page].number < page_of(nearest) { @first_page += 1 }
  page_count = page_of(day + track.leads.furthest) + 1 - page_of(nearest)
  for index in @first_page..@first_page + page_count {
    invariant if (old self).can_reach(track, day) { @can_reach(track, day) }
    invariant every done in @first_page..index {
      done < track.pages.size and track.pages[done].number == page_of(nearest) + done - @first_page
    }

    invariant if (old self).can_reach(track, day) {
      every i in @first_page * page_nights..index * page_nights {
        @rates[i] == track.pages[i / page_nights].rate_on(day, i % page_nights)
      }
    }

    page = track.pages[index]
    if page.number != page_of(nearest) + index - @first_page { panic("a page is missing") }
    @made[index] = u16(catch_up(edit @rates.chunk(index, page_nights), page, @made[index], day))
  }

  @first_page * page_nights + column_of(nearest)
}

// `rates` has the page's first `from` changes. This makes the rest up to that day's, and returns
// how many it then has.
inline fn catch_up(edit rates: [Rate], page: Page, from: Size, day: Day) -> Size {
  require rates.size == page_nights
  spec is_ready = is_made_by(page, from, day)
    and every column in 0..page_nights { (old rates)[column] == rate_after(page, from, column) }
  claim if is_ready { is_made_by(page, result, day) }
  claim if is_ready {
    every column in 0..page_nights {
      rates[column] == rate_after(page, result, column)
        and rates[column] == page.rate_on(day, column)
    }
  }

  end = (day + max_lead + 1 - first_night(page.number)) * row_stride
  var made = from
  while page.changes.get(made) is some(change) and change.cell() < end {
    invariant if is_ready { is_made_by(page, made, day) }
    invariant if is_ready {
      every column in 0..page_nights { rates[column] == rate_after(page, made, column) }
    }

    rates[change.cell() % row_stride] = page.rate_of(change)
    made += 1
  }

  prove every column in 0..page_nights {
    if is_ready { rate_after(page, made, column) == page.rate_on(day, column) }
  } by {
    ignores_later(page.listed(), made, end, column)
  }

  made
}

// One snapshot's rates for a room, by lead.
pub type Snapshot = [Rate; max_lead + 1]

pub const blank: Snapshot = [missing; max_lead + 1]

// Makes a track from snapshots that come in order of their days.
pub type Builder {
  track: Track,
  leads: Leads,  // the real ones, which the track's may be wider than until the end
  latest: Snapshot = blank,
}

pub fn Builder.new(name: Text) -> Builder { Builder.resume(Track.new(name)) }

// The track only needs the pages that its last snapshot covers, as long as its leads stay the same.
pub fn Builder.resume(take track: Track) -> Builder {
  var latest = blank
  if track.last_snapshot() is some(day) {
    var replay = Replay.new(track)
    latest = replay.snapshot(track, day)
  }

  Builder { leads: track.leads, track, latest }
}

// The day has to be after the last one.
pub fn Builder.add(edit self, day: Day, rates: Snapshot) {
  nearest = rates.find_where(rate => rate != missing) else return
  furthest = rates.find_last_where(rate => rate != missing) else return
  @leads = @leads.joined(Leads { nearest, furthest })
  if @track.leads.joined(@leads) != @track.leads {
    // Leads that have grown once may well grow every day, so it makes room for them all.
    @rebuild(
      if @track.snapshots.is_empty() { @leads } else { Leads { nearest: 0, furthest: max_lead } }
    )
  }

  @append(day, rates)
}

// A night's opening depends on the leads, so this starts again.
fn Builder.rebuild(edit self, leads: Leads) {
  before = replace(edit @track, Track { name: @track.name, leads })
  before.each_snapshot((day, rates) => @append(day, rates))
}

fn Builder.append(edit self, day: Day, rates: Snapshot) {
  Leads { nearest, furthest } = @track.leads
  gap = if @track.last_snapshot() is some(last) { day - last } else { max_lead + 1 }
  add_day(edit @track.snapshots, day)
  (first_page, last_page) = (page_of(day + nearest), page_of(day + furthest))
  make_pages(edit @track.pages, first_page, last_page)

  edit covered = @track.pages.last_items(last_page + 1 - first_page)
  first_new = max(furthest + 1 - gap, nearest)
  if first_new > nearest {
    before = @latest[nearest + gap..first_new + gap]
    push_changes(edit covered, day, nearest, rates[nearest..first_new], before)
  }

  for lead in first_new..=furthest {
    covered[page_of(day + lead) - first_page].openings[column_of(day + lead)] = rates[lead]
  }

  @latest = rates
}

fn add_day(edit runs: List<Days>, day: Day) {
  require runs.is_empty() or runs[runs.size - 1].last < day
  proved require are_in_order(runs)
  claim are_in_order(runs) and runs.last()?.last == day
  claim every other: Int {
    has_day(runs, other) == (other == day or has_day(old runs, other))
  }

  if edit runs.last() is some(days) and days.last + 1 == day {
    days.last = day
  } else {
    runs.push(Days { first: day, last: day })
  }
}

// Adds any of the pages from `first` to `last` that come after those so far.
fn make_pages(edit pages: List<Page>, first: PageNumber, last: PageNumber) {
  proved require are_numbered_in_order(pages)
  claim are_numbered_in_order(pages)

  unmade = if pages.last() is some(made) { max(made.number + 1, first) } else { first }
  for number in unmade..last + 1 {
    pages.push(Page.new(number))

    // No snapshot that covers the new page can reach this far back.
    if edit pages.get(pages.size - 2 - page.page_rows / page_nights) is some(done) { done.shrink() }
  }
}

// `now` and `before` are for the same nights, from the one that's `nearest` days ahead.
simd fn push_changes(edit pages: [Page], day: Day, nearest: Lead, now: [Rate], before: [Rate]) {
  require now.size == before.size
  claim every i in 0..pages.size { pages[i].number == (old pages)[i].number }

  first_column = column_of(day + nearest)
  for start in 0..now.size by 64 {
    var differing = differences(now[start..], before[start..])
    while differing != 0 {
      at = start + masks.first_set_bit(differing)
      differing = masks.clear_first_set_bit(differing)
      place = u32(first_column + at)
      pages[place / page_nights].push(cell_at(place % page_nights, nearest + at), now[at]) catch _ {
        panic("a cell changes at most once")
      }
    }
  }
}

// Returns a bit for each of the first 64 places, which is set if they differ there.
inline fn differences(a: [Rate], b: [Rate]) -> u64 {
  require a.size == b.size

  if a.size >= 64 { return masks.bitmask_x64(k => a[k] != b[k]) }
  var bits: u64 = 0
  for k in 0..a.size { bits |= u64(a[k] != b[k]) << k }
  bits
}

pub fn Builder.finish(take self) -> Track {
  if @leads != @track.leads { @rebuild(@leads) }
  take @track
}

pub fn Track.each_snapshot<E>(self, visit: fn(Day, Snapshot) fails E) {
  var replay = Replay.new(self), rates = blank
  for days in @snapshots {
    for day in days.first..=days.last {
      rates[@leads.nearest..@leads.furthest + 1].copy_from(replay.advance(self, day))
      visit(day, rates)
    }
  }
}

pub fn Track.of(room: Room) -> Track {
  var builder = Builder.new(room.name)
  builder.rebuild(room.leads())
  for day in room.snapshots() { builder.add(day, snapshot_of(room, day)) }
  builder.finish()
}

fn snapshot_of(room: Room, day: Day) -> Snapshot {
  var rates = blank
  each_stretch(day, stretch => {
    if room.sheets.get(stretch.sheet) is some(sheet) and sheet.rows[stretch.row] is some(row) {
      rates[stretch.lead..][..stretch.size].copy_from(row.value[stretch.column..][..stretch.size])
    }
  })

  rates
}

pub fn Track.room(self) -> Room {
  var room = Room { name: @name }
  @each_snapshot((day, rates) => each_stretch(day, stretch => {
    some_rates = rates[stretch.lead..][..stretch.size]
    if some_rates.any(rate => rate != missing) {
      var row = [missing; sheet_nights]
      row[stretch.column..][..stretch.size].copy_from(some_rates)
      room.sheets.get_or_insert_by(stretch.sheet, () => Sheet.new()).rows[stretch.row] = Box.of(row)
    }
  }))

  room
}

// The nights of a snapshot that are in one of a Room's sheets.
data Stretch { sheet: history.SheetNumber, row: Size, column: Size, lead: Lead, size: Size }

inline fn each_stretch(day: Day, visit: fn(Stretch)) {
  last = min(day + max_lead, last_day)
  for sheet in history.sheet_of(day)..=history.sheet_of(last) {
    nights = history.Nights.of_sheet(sheet).overlap(day, last)
    lead = nights.first - day
    (row, column) = (history.row_of(nights.first, lead), history.column_of(nights.first))
    visit(Stretch { sheet, row, column, lead, size: nights.last + 1 - nights.first })
  }
}
