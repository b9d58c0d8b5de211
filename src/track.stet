// A room's history, as just its changes. It says what a history.Room does, in far less memory.
part proofs/track

import masks
import ./basis { Damaged }
import ./history {
  Day, Duplicate, Lead, Leads, Quote, Room, SheetNumber, is_rising, last_day, max_lead,
  sheet_nights,
}
import ./page {
  Column, Page, PageNumber, cell_count, ignores_later, last_change, cell_at, column_of, first_night,
  page_nights, page_of, row_stride,
}
import ./rate { Rate, missing }

// Days in a row, including both ends.
pub data Days { first: Day, last: Day } where first <= last

pub type Track {
  pub readonly name: Text,

  // Every snapshot is taken to cover these, so a night that it has no line for changes to
  // `missing`. A night's opening is its rate in the first snapshot that covers it.
  pub readonly leads: Leads,
  pub readonly snapshots: List<Days> = [],
  pub readonly pages: List<Page> = [],  // one for each that a snapshot covers any of
}
  claim are_in_order(@snapshots)
  claim are_numbered_in_order(@pages)

Track is Equal

// What a track says: the rate in that day's snapshot, for the night that's `lead` days ahead. The
// claims on all that makes or reads a track are in these terms.
pub spec fn Track.rate_on(self, day: Int, lead: Int) -> Rate {
  if @leads.covers(lead) and has_day(@snapshots, day) {
    rate_among(@pages, day, day + lead)
  } else {
    missing
  }
}

pub spec fn has_day(runs: [Days], day: Int) -> Bool {
  any days in runs { days.first <= day <= days.last }
}

pub spec fn are_in_order(runs: [Days]) -> Bool {
  every j in 0..runs.size, i in 0..j { runs[i].last < runs[j].first }
}

pub spec fn are_numbered_in_order(pages: [Page]) -> Bool {
  every j in 0..pages.size, i in 0..j { pages[i].number < pages[j].number }
}

pub fn Track.without_pages(name: Text, leads: Leads, take snapshots: List<Days>) -> Track {
  proved require are_in_order(snapshots)

  Track { name, leads, snapshots }
}

pub spec fn Track.has_heading_of(self, other: Track) -> Bool {
  @name == other.name and @leads == other.leads and @snapshots == other.snapshots
}

pub fn Track.set_pages(edit self, take pages: List<Page>) {
  proved require are_numbered_in_order(pages)

  @pages = pages
}

fn Track.new(name: Text) -> Track {
  Track { name, leads: Leads { nearest: max_lead, furthest: 0 } }
}

// Its rooms are in order of their names.
pub data Hotel { name: Text, tracks: List<Track> }

// A line of a hotel's snapshots.
pub data Line { room: Text, day: Day, lead: Lead, rate: Rate }

pub spec fn Track.has_line(self, line: Line) -> Bool {
  line.room == @name and line.rate != missing and line.rate == @rate_on(line.day, line.lead)
}

pub spec fn has_line(tracks: [Track], line: Line) -> Bool {
  any track in tracks { track.has_line(line) }
}

pub spec fn are_named_in_order(tracks: [Track]) -> Bool {
  every j in 0..tracks.size, i in 0..j { tracks[i].name < tracks[j].name }
}

// Adds the rates in `more`, and any rooms that are new.
pub fn Hotel.merge(edit self, more: [Track]) fails Duplicate | Damaged {
  // No line is lost or changed, none is made up, and no room is listed twice.
  claim if succeeds {
    every line: Line {
      has_line(@tracks, line) == (has_line(old @tracks, line) or has_line(more, line))
    }
  }

  claim if succeeds and are_named_in_order(old @tracks) { are_named_in_order(@tracks) }
  claim @name == old @name

  for other in more {
    merge_room(edit @tracks, other) catch Quote(quote) {
      fail Duplicate { hotel: @name, room: other.name, quote }
    }
  }
}

fn merge_room(edit tracks: List<Track>, more: Track) fails Quote | Damaged {
  claim if succeeds {
    every line: Line {
      has_line(tracks, line) == (has_line(old tracks, line) or more.has_line(line))
    }
  }

  claim if succeeds and are_named_in_order(old tracks) { are_named_in_order(tracks) }

  at = tracks.partition_point(track => track.name < more.name)
  if tracks.get(at)?.name != more.name { return tracks.insert(at, more) }
  edit track = tracks[at]
  track = merged(replace(edit track, Track.new("")), more)
}

// Fails with the first of `more`'s rates that's for a snapshot and night that the track has.
fn merged(take track: Track, more: Track) -> Track fails Quote | Damaged {
  claim if succeeds {
    result.name == old track.name and every day: Day, lead: Lead {
      are_merged(result.rate_on(day, lead), (old track).rate_on(day, lead), more.rate_on(day, lead))
    }
  }

  claim if fails Quote(quote) {
    day = quote.night - quote.lead
    (old track).rate_on(day, quote.lead) != missing and more.rate_on(day, quote.lead) != missing
  }

  if track.is_followed_by(more) {
    if not track.can_resume() { fail Damaged {} }
    var builder = Builder.resume(track)
    builder.add_all(more)
    return builder.finish()
  }

  var builder = Builder.new(track.name), replay = Replay.new(track), other = Replay.new(more)
  builder.rebuild(track.leads.joined(more.leads))
  days = days_in(track.snapshots + more.snapshots)
  for at, day in days {
    invariant every later in days[at..] {
      replay.can_reach(track, later) and other.can_reach(more, later) and builder.is_before(later)
    }

    invariant every done: Day, lead: Lead {
      if days[..at].has(done) {
        are_merged(builder.rate_on(done, lead), track.rate_on(done, lead), more.rate_on(done, lead))
      } else {
        builder.rate_on(done, lead) == missing
      }
    }

    var rates = replay.snapshot(track, day)
    if more.has_snapshot(day) { fill_in(edit rates, day, other.snapshot(more, day)) }
    builder.add(day, rates)
  }

  builder.finish()
}

// No more than one of the two is a rate, and it's the one that's kept.
spec fn are_merged(kept: Rate, one: Rate, other: Rate) -> Bool {
  (kept == one and other == missing) or (kept == other and one == missing)
}

// Fails with the first of `more`'s rates that's for a night that already has one.
fn fill_in(edit rates: Snapshot, day: Day, more: Snapshot) fails Quote {
  claim if succeeds {
    every lead: Lead { are_merged(rates[lead], (old rates)[lead], more[lead]) }
  }

  claim if fails quote {
    quote.night - quote.lead == day
      and (old rates)[quote.lead] != missing
      and more[quote.lead] != missing
  }

  for lead, rate in more {
    if rate == missing { continue }
    if rates[lead] != missing { fail Quote { night: day + lead, lead, rate } }
    rates[lead] = rate
  }
}

// Returns whether `more` only has later snapshots, and they cover no other leads.
pub fn Track.is_followed_by(self, more: Track) -> Bool {
  @leads.joined(more.leads) == @leads
    and @last_snapshot() is some(last)
    and more.snapshots.all(days => days.first > last)
}

// Returns whether it's the same room, with the same leads and no more than later snapshots.
pub fn Track.continues(self, earlier: Track) -> Bool {
  claim every day: Day {
    if result and earlier.last_snapshot() is some(last) and day <= last {
      has_day(@snapshots, day) == has_day(earlier.snapshots, day)
    }
  }

  if @name != earlier.name or @leads != earlier.leads { return false }
  last = earlier.snapshots.last() else return true
  at = earlier.snapshots.size - 1
  @snapshots.get(at) is some(run)
    and run.first == last.first
    and run.last >= last.last
    and @snapshots[..at] == earlier.snapshots[..at]
}

// Only a forged archive could have a track for which this is false.
fn Track.can_resume(self) -> Bool {
  claim if result { @is_settled() }

  last = @last_snapshot() else return @pages.is_empty()
  if @leads.nearest > @leads.furthest { return false }
  (first_page, last_page) = (page_of(last + @leads.nearest), page_of(last + @leads.furthest))
  if last_page - first_page >= @pages.size { return false }
  offset = @pages.size - 1 - last_page
  for number in first_page..last_page + 1 {
    if @pages[number + offset].number != number { return false }
  }

  if not @pages.all(page => page.is_quiet_after(last, last + @leads.furthest)) { return false }
  true
}

// Returns the days on which any of the rooms has a snapshot, in order.
pub fn Hotel.snapshots(self) -> List<Day> { days_in(@tracks.flat_map(track => track.snapshots)) }

fn days_in(runs: [Days]) -> List<Day> {
  claim is_rising(result)
  claim every day: Day { result.has(day) == has_day(runs, day) }

  var days = List<Day>(), unlisted: Int = history.first_day
  sorted = runs.sorted_by(run => run.first)
  for at, run in sorted {
    invariant every day: Day { days.has(day) == has_day(sorted[..at], day) }
    invariant every day: Day {
      if at < sorted.size and sorted[at].first <= day < unlisted { days.has(day) }
    }

    spec before = days
    start = max(run.first, unlisted)
    for day in start..max(run.last + 1, start) {
      invariant is_rising(days) and every listed in days { listed < day }
      invariant every listed: Day {
        days.has(listed) == (before.has(listed) or start <= listed < day)
      }

      days.push(day)
    }

    unlisted = max(unlisted, run.last + 1)
  }

  days
}

pub fn Track.last_snapshot(self) -> Day? { @snapshots.last()?.last }

pub fn Track.has_snapshot(self, day: Int) -> Bool {
  claim result == has_day(@snapshots, day)

  @snapshots.get(@snapshots.partition_point(days => days.last < day)) is some(days)
    and days.first <= day
}

pub spec fn Track.covers_page(self, number: Int) -> Bool {
  any run in @snapshots { reaches_page(run, @leads, number) }
}

spec fn reaches_page(run: Days, leads: Leads, number: Int) -> Bool {
  page_of(run.first + leads.nearest) <= number <= page_of(run.last + leads.furthest)
}

// Returns the numbers of the pages that its snapshots cover, whether or not it has them to hand.
pub fn Track.page_numbers(self) -> List<PageNumber> {
  claim every j in 0..result.size, i in 0..j { result[i] < result[j] }
  claim every number: PageNumber { result.has(number) == @covers_page(number) }

  var numbers = List<PageNumber>(), unlisted = 0
  for at, days in @snapshots {
    invariant every j in 0..numbers.size, i in 0..j { numbers[i] < numbers[j] }
    invariant every number in numbers { number < unlisted }
    invariant every number: PageNumber {
      numbers.has(number) == any run in @snapshots[..at] { reaches_page(run, @leads, number) }
    }

    invariant unlisted
      == if at == 0 { 0 } else { page_of(@snapshots[at - 1].last + @leads.furthest) + 1 }

    last = page_of(days.last + @leads.furthest)
    for number in max(page_of(days.first + @leads.nearest), unlisted)..=last {
      numbers.push(number)
    }

    unlisted = last + 1
  }

  numbers
}

pub fn Track.page(self, number: PageNumber) -> read Page? {
  claim if result is some(found) {
    found.number == number and @pages.has(found)
  } else {
    every other in @pages { other.number != number }
  }

  // There are seldom any gaps.
  if @pages.get(number - (try @pages.first()).number) is some(page) and page.number == number {
    return page
  }

  found = try @pages.get(@pages.partition_point(page => page.number < number))
  if found.number == number { found } else { none }
}

pub fn Track.rate(self, night: Day, lead: Lead) -> Rate {
  claim result == @rate_on(night - lead, lead)

  if not (@leads.nearest <= lead <= @leads.furthest and @has_snapshot(night - lead)) {
    return missing
  }

  found = @page(page_of(night)) else return missing
  proof page.same_changes(
    found.listed(),
    cell_at(column_of(night), lead) + 1,
    found.end_of(night - lead),
    column_of(night),
  )
  found.rate_in(cell_at(column_of(night), lead))
}

// Goes through a track's snapshots, and may skip any. It only needs the pages that those cover.
pub type Replay {
  rates: List<Rate>,     // for each night of each page
  made: List<u16>,       // for each page, how many of its changes are in `rates`
  first_page: Size = 0,  // Those before it have gone by.
}

pub fn Replay.new(track: Track) -> Replay {
  claim every day: Day { result.can_reach(track, day) }

  var rates = List<Rate>()
  rates.reserve_exact(track.pages.size * page_nights)
  for page in track.pages { rates.extend(page.openings) }

  Replay { rates, made: List.filled(track.pages.size, u16(0)) }
}

// Goes on to one of the track's snapshots, and returns its rates from the nearest night on.
pub fn Replay.advance(edit self, track: Track, day: Day) -> edit [Rate] {
  start = @move_to(track, day)
  @rates[start..start + track.leads.furthest + 1 - track.leads.nearest]
}

// Goes on to a day, and returns its snapshot, which is blank if the track has none.
fn Replay.snapshot(edit self, track: Track, day: Day) -> Snapshot {
  proved require @can_reach(track, day)
  claim every later: Day { later < day or @can_reach(track, later) }
  claim every lead: Lead { result[lead] == track.rate_on(day, lead) }

  var rates = blank
  if track.has_snapshot(day) {
    rates[track.leads.nearest..track.leads.furthest + 1].copy_from(@advance(track, day))
  }

  rates
}

// Returns the place of the day's nearest night.
fn Replay.move_to(edit self, track: Track, day: Day) -> Size {
  claim if (old self).can_reach(track, day) {
    every later: Day { later < day or @can_reach(track, later) }
  }

  claim if (old self).can_reach(track, day) and has_day(track.snapshots, day) {
    every lead in track.leads.nearest..track.leads.furthest + 1 {
      @rates.get(result + lead - track.leads.nearest) == track.rate_on(day, lead)
    }
  }

  nearest = day + track.leads.nearest
  while track.pages[@first_page].number < page_of(nearest) { @first_page += 1 }
  page_count = page_of(day + track.leads.furthest) + 1 - page_of(nearest)
  for index in @first_page..@first_page + page_count {
    invariant if (old self).can_reach(track, day) { @can_reach(track, day) }
    invariant every done in @first_page..index {
      done < track.pages.size and track.pages[done].number == page_of(nearest) + done - @first_page
    }

    invariant if (old self).can_reach(track, day) {
      every i in @first_page * page_nights..index * page_nights {
        @rates[i] == track.pages[i / page_nights].rate_on(day, i % page_nights)
      }
    }

    page = track.pages[index]
    if page.number != page_of(nearest) + index - @first_page { panic("a page is missing") }
    @made[index] = u16(catch_up(edit @rates.chunk(index, page_nights), page, @made[index], day))
  }

  @first_page * page_nights + column_of(nearest)
}

// `rates` has the page's first `from` changes. This makes the rest up to that day's, and returns
// how many it then has.
inline fn catch_up(edit rates: [Rate], page: Page, from: Size, day: Day) -> Size {
  require rates.size == page_nights
  spec is_ready = is_made_by(page, from, day)
    and every column in 0..page_nights { (old rates)[column] == rate_after(page, from, column) }
  claim if is_ready { is_made_by(page, result, day) }
  claim if is_ready {
    every column in 0..page_nights {
      rates[column] == rate_after(page, result, column)
        and rates[column] == page.rate_on(day, column)
    }
  }

  end = (day + max_lead + 1 - first_night(page.number)) * row_stride
  var made = from
  while page.changes.get(made) is some(change) and change.cell() < end {
    invariant if is_ready {
      every column in 0..page_nights { rates[column] == rate_after(page, made, column) }
    }

    rates[change.cell() % row_stride] = page.rate_of(change)
    made += 1
  }

  prove every column in 0..page_nights {
    if is_ready { rate_after(page, made, column) == page.rate_on(day, column) }
  } by {
    ignores_later(page.listed(), made, end, column)
  }

  made
}

// One snapshot's rates for a room, by lead.
pub type Snapshot = [Rate; max_lead + 1]

pub const blank: Snapshot = [missing; max_lead + 1]

// Makes a track from snapshots that come in order of their days.
pub type Builder {
  track: Track,
  leads: Leads,  // the real ones, which the track's may be wider than until the end
  latest: Snapshot = blank,
}
  claim @track.is_settled()
  claim if @track.last_snapshot() is some(last) {
    every lead: Lead { @latest[lead] == @track.rate_on(last, lead) }
  }
  claim every day: Day, lead: Lead { @track.rate_on(day, lead) == missing or @leads.covers(lead) }

pub spec fn Builder.rate_on(self, day: Int, lead: Int) -> Rate { @track.rate_on(day, lead) }

pub spec fn Builder.name(self) -> Str { @track.name }

// All of its snapshots are from before that day.
pub spec fn Builder.is_before(self, day: Int) -> Bool {
  every days in @track.snapshots { days.last < day }
}

pub fn Builder.new(name: Text) -> Builder {
  claim result.name() == name and result.track.snapshots.is_empty()

  Builder.resume(Track.new(name))
}

// The track only needs the pages that its last snapshot covers, as long as its leads stay the same.
pub fn Builder.resume(take track: Track) -> Builder {
  proved require track.is_settled()
  claim result.track == old track

  var latest = blank
  if track.last_snapshot() is some(day) {
    var replay = Replay.new(track)
    latest = replay.snapshot(track, day)
  }

  Builder { leads: track.leads, track, latest }
}

pub fn Builder.add(edit self, day: Day, rates: Snapshot) {
  proved require @is_before(day)
  claim @is_before(day + 1) and @track.name == old @track.name

  // It keeps all of that day's rates, and never changes another day's.
  claim every other: Day, lead: Lead {
    @rate_on(other, lead)
      == if other == day { rates[lead] } else { (old self).rate_on(other, lead) }
  }

  nearest = rates.find_where(rate => rate != missing) else return
  furthest = rates.find_last_where(rate => rate != missing) else return
  @leads = @leads.joined(Leads { nearest, furthest })
  if @track.leads.joined(@leads) != @track.leads {
    // Leads that have grown once may well grow every day, so it makes room for them all.
    @rebuild(
      if @track.snapshots.is_empty() { @leads } else { Leads { nearest: 0, furthest: max_lead } }
    )
  }

  @append(day, rates)
}

fn Builder.add_all(edit self, more: Track) {
  proved require every days in more.snapshots { @is_before(days.first) }
  claim @track.name == old @track.name
  claim every day: Day, lead: Lead {
    are_merged(@rate_on(day, lead), (old self).rate_on(day, lead), more.rate_on(day, lead))
  }

  var replay = Replay.new(more)
  days = days_in(more.snapshots)
  for at, day in days {
    invariant every done: Day, lead: Lead {
      @rate_on(done, lead)
        == if days[..at].has(done) {
          more.rate_on(done, lead)
        } else {
          (old self).rate_on(done, lead)
        }
    }

    @add(day, replay.snapshot(more, day))
  }
}

// A night's opening depends on the leads, so this starts again.
fn Builder.rebuild(edit self, leads: Leads) {
  proved require every day: Day, lead: Lead { @rate_on(day, lead) == missing or leads.covers(lead) }
  claim @track.leads == leads and @leads == old @leads and @track.name == old @track.name
  claim every day: Day {
    has_day(@track.snapshots, day) == has_day(old @track.snapshots, day)
  }

  claim every day: Day, lead: Lead { @rate_on(day, lead) == (old self).rate_on(day, lead) }

  before = replace(edit @track, Track { name: @track.name, leads })
  var replay = Replay.new(before)
  days = days_in(before.snapshots)
  for at, day in days {
    invariant every later in days[at..] { replay.can_reach(before, later) and @is_before(later) }
    invariant every other: Day { has_day(@track.snapshots, other) == days[..at].has(other) }
    invariant every other: Day, lead: Lead {
      @rate_on(other, lead)
        == if days[..at].has(other) { before.rate_on(other, lead) } else { missing }
    }

    @append(day, replay.snapshot(before, day))
  }
}

fn Builder.append(edit self, day: Day, rates: Snapshot) {
  proved require @is_before(day)
  proved require every lead: Lead {
    rates[lead] == missing or (@track.leads.covers(lead) and @leads.covers(lead))
  }

  claim @track.leads == old @track.leads and @leads == old @leads and @track.name == old @track.name
  claim @is_before(day + 1)
  claim every other: Day {
    has_day(@track.snapshots, other) == (other == day or has_day(old @track.snapshots, other))
  }

  claim every other: Day, lead: Lead {
    @rate_on(other, lead)
      == if other == day { rates[lead] } else { (old self).rate_on(other, lead) }
  }

  @track.append(day, rates, @latest)
  @latest = rates
}

// `latest` is the snapshot before.
fn Track.append(edit self, day: Day, rates: Snapshot, latest: Snapshot) {
  require @leads.nearest <= @leads.furthest
  proved require @is_settled()
  proved require if @last_snapshot() is some(last) {
    last < day and every lead: Lead { latest[lead] == @rate_on(last, lead) }
  }

  claim @is_settled() and @last_snapshot() == day and @leads == old @leads and @name == old @name
  claim every other: Day {
    has_day(@snapshots, other) == (other == day or has_day(old @snapshots, other))
  }

  claim every lead: Lead {
    not @leads.covers(lead) or @rate_on(day, lead) == rates[lead]
  }

  claim every other: Day, lead: Lead {
    other == day or @rate_on(other, lead) == (old self).rate_on(other, lead)
  }

  Leads { nearest, furthest } = @leads
  gap = if @last_snapshot() is some(last) { day - last } else { max_lead + 1 }
  add_day(edit @snapshots, day)
  (first_page, last_page) = (page_of(day + nearest), page_of(day + furthest))
  make_pages(edit @pages, first_page, last_page)

  offset = @pages.size - 1 - last_page
  first_new = max(furthest + 1 - gap, nearest)
  if first_new > nearest {
    before = latest[nearest + gap..first_new + gap]
    prove every lead in nearest..first_new {
      before[lead - nearest] == rate_among(@pages, day, day + lead)
    }

    push_changes(edit @pages, offset, day, nearest, rates[nearest..first_new], before)
  }

  open_nights(edit @pages, offset, day + first_new, rates[first_new..furthest + 1])
}

fn add_day(edit runs: List<Days>, day: Day) {
  require runs.is_empty() or runs[runs.size - 1].last < day
  proved require are_in_order(runs)
  claim are_in_order(runs) and runs.last()?.last == day
  claim every other: Int {
    has_day(runs, other) == (other == day or has_day(old runs, other))
  }

  if edit runs.last() is some(days) and days.last + 1 == day {
    days.last = day
  } else {
    runs.push(Days { first: day, last: day })
  }
}

// Adds any of the pages from `first` to `last` that come after those so far.
fn make_pages(edit pages: List<Page>, first: PageNumber, last: PageNumber) {
  proved require are_numbered_in_order(pages) and first <= last
  proved require if pages.last() is some(made) {
    made.number <= last and ends_with_pages(pages, first, made.number)
  }

  claim are_numbered_in_order(pages) and ends_with_pages(pages, first, last)
  claim have_same_changes(pages, old pages) and have_same_openings(pages, old pages)

  unmade = if pages.last() is some(made) { max(made.number + 1, first) } else { first }
  for number in unmade..last + 1 {
    pages.push(Page.new(number))

    // No snapshot that covers the new page can reach this far back.
    if edit pages.get(pages.size - 2 - page.page_rows / page_nights) is some(done) { done.shrink() }
  }
}

// Here and below, a night's page is the one whose place is its number and `offset`.
fn open_nights(edit pages: [Page], offset: Int, first: Int, rates: [Rate]) {
  proved require are_numbered_in_order(pages) and has_nights(pages, offset, first, rates.size)
  claim have_same_numbers(pages, old pages) and have_same_changes(pages, old pages)
  claim every night: Int {
    opening_among(pages, night) == (rates.get(night - first) else opening_among(old pages, night))
  }

  for at, rate in rates {
    invariant have_same_numbers(pages, old pages) and have_same_changes(pages, old pages)
    invariant every night: Int {
      opening_among(pages, night)
        == if 0 <= night - first < at {
          rates[night - first]
        } else {
          opening_among(old pages, night)
        }
    }

    spec before = pages
    pages[page_of(first + at) + offset].openings[column_of(first + at)] = rate
    proof finds_the_same(pages, before)
  }
}

// `now` and `before` are for the same nights, from the one that's `nearest` days ahead.
simd fn push_changes(
  edit pages: [Page],
  offset: Int,
  day: Day,
  nearest: Lead,
  now: [Rate],
  before: [Rate],
) {
  require now.size == before.size
  proved require are_numbered_in_order(pages) and has_nights(pages, offset, day + nearest, now.size)
  claim have_same_numbers(pages, old pages) and have_same_openings(pages, old pages)
  claim has_changed(pages, old pages, day, day + nearest, now, before, now.size)

  (first_place, first_column) = (page_of(day + nearest) + offset, column_of(day + nearest))
  var start = 0
  while start < now.size {
    var differing = differences(now[start..], before[start..])
    spec var done = start
    while differing != 0 {
      invariant start <= done <= start + 64
        and has_changed(pages, old pages, day, day + nearest, now, before, done)
      invariant every k in 0..64 {
        has_bit(differing, k)
          == (done <= start + k < now.size and now[start + k] != before[start + k])
      }

      at = start + masks.first_set_bit(differing)
      differing = masks.clear_first_set_bit(differing)
      place = u32(first_column + at)
      proof finds_the_night(pages, offset, day + nearest, now.size, at)
      push_change(
        edit pages,
        first_place + place / page_nights,
        place % page_nights,
        nearest + at,
        now[at],
      )
      spec done = at + 1
    }

    start += 64
  }
}

inline fn push_change(edit pages: [Page], place: Size, column: Column, lead: Lead, rate: Rate) {
  proved require are_numbered_in_order(pages) and place < pages.size
  spec night = first_night((old pages)[place].number) + column
  claim have_same_numbers(pages, old pages) and have_same_openings(pages, old pages)
  claim every day: Day, other: Int {
    changed_among(pages, day, other)
      == if other == night and day >= night - lead {
        rate
      } else {
        changed_among(old pages, day, other)
      }
  }

  pages[place].push(cell_at(column, lead), rate) catch _ { panic("a cell changes at most once") }
}

// Returns a bit for each of the first 64 places, which is set if they differ there.
inline fn differences(a: [Rate], b: [Rate]) -> u64 {
  require a.size == b.size
  claim every k in 0..64 { has_bit(result, k) == (k < a.size and a[k] != b[k]) }

  if a.size >= 64 { return masks.bitmask_x64(k => a[k] != b[k]) }
  var bits: u64 = 0
  for at in 0..a.size { bits |= u64(a[at] != b[at]) << at }

  bits
}

pub fn Builder.finish(take self) -> Track {
  claim result.name == old @track.name
  claim every day: Day, lead: Lead { result.rate_on(day, lead) == (old self).rate_on(day, lead) }

  if @leads != @track.leads { @rebuild(@leads) }
  take @track
}

pub fn Track.of(room: Room) -> Track {
  claim result.name == room.name
  claim every day: Day, lead: Lead { result.rate_on(day, lead) == room.rate_on(day, lead) }

  var builder = Builder.new(room.name)
  builder.rebuild(room.leads())
  days = room.snapshots()
  for at, day in days {
    invariant builder.name() == room.name and every later in days[at..] { builder.is_before(later) }
    invariant every done: Day, lead: Lead {
      builder.rate_on(done, lead)
        == if days[..at].has(done) { room.rate_on(done, lead) } else { missing }
    }

    builder.add(day, snapshot_of(room, day))
  }

  builder.finish()
}

fn snapshot_of(room: Room, day: Day) -> Snapshot {
  claim every lead: Lead { result[lead] == room.rate_on(day, lead) }

  var rates = blank
  for number in history.sheet_of(day)..last_sheet(day) + 1 {
    invariant every lead: Lead {
      rates[lead]
        == if is_on_earlier_sheet(day + lead, number) { room.rate_on(day, lead) } else { missing }
    }

    stretch = Stretch.of(day, number)
    if room.sheets.get(number) is some(sheet) and sheet.rows[stretch.row] is some(row) {
      rates[stretch.lead..][..stretch.size].copy_from(row.value[stretch.column..][..stretch.size])
    }
  }

  rates
}

pub fn Track.room(self) -> Room {
  claim result.name == @name
  claim every day: Day, lead: Lead {
    day + lead > last_day or result.rate_on(day, lead) == @rate_on(day, lead)
  }

  var room = Room { name: @name }, replay = Replay.new(self)
  days = days_in(@snapshots)
  for at, day in days {
    invariant room.name == @name and every later in days[at..] { replay.can_reach(self, later) }
    invariant every done: Day, lead: Lead {
      room.rate_on(done, lead)
        == if days[..at].has(done) and done + lead <= last_day {
          @rate_on(done, lead)
        } else {
          missing
        }
    }

    put_snapshot(edit room, day, replay.snapshot(self, day))
  }

  room
}

fn put_snapshot(edit room: Room, day: Day, rates: Snapshot) {
  proved require every lead: Lead { room.rate_on(day, lead) == missing }
  claim room.name == old room.name
  claim every other: Day, lead: Lead {
    room.rate_on(other, lead)
      == if other == day and day + lead <= last_day {
        rates[lead]
      } else {
        (old room).rate_on(other, lead)
      }
  }

  for number in history.sheet_of(day)..last_sheet(day) + 1 {
    invariant every other: Day, lead: Lead {
      room.rate_on(other, lead)
        == if other == day and is_on_earlier_sheet(day + lead, number) {
          rates[lead]
        } else {
          (old room).rate_on(other, lead)
        }
    }

    stretch = Stretch.of(day, number)
    some_rates = rates[stretch.lead..][..stretch.size]
    if some_rates.any(rate => rate != missing) {
      var row = [missing; sheet_nights]
      row[stretch.column..][..stretch.size].copy_from(some_rates)
      room.set_row(number, stretch.row, row)
    }
  }
}

// The last of a Room's sheets that the day's snapshot covers.
fn last_sheet(day: Day) -> SheetNumber { history.sheet_of(min(day + max_lead, last_day)) }

spec fn is_on_earlier_sheet(night: Int, number: Int) -> Bool {
  night <= last_day and night < history.first_monday + number * sheet_nights
}

// The nights of a snapshot that are in one of a Room's sheets.
data Stretch { row: history.RowNumber, column: Size, lead: Lead, size: Size }

inline fn Stretch.of(day: Day, sheet: SheetNumber) -> Stretch {
  nights = history.Nights.of_sheet(sheet).overlap(day, min(day + max_lead, last_day))
  lead = nights.first - day
  (row, column) = (history.row_of(nights.first, lead), history.column_of(nights.first))
  Stretch { row, column, lead, size: nights.last + 1 - nights.first }
}
