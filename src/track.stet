// A room's history, as just its changes. It says what a history.Room does, in far less memory.
part track/builder, track/merge, track/rename, track/replay, track/rooms, track/select, proofs/track

import masks
import ./basis { Damaged }
import ./history {
  Day, Duplicate, Lead, Leads, Quote, Room, SheetNumber, is_rising, last_day, max_lead,
  sheet_nights,
}
import ./page {
  Column, Page, PageNumber, cell_at, cell_count, column_of, first_night, ignores_later, last_change,
  page_nights, page_of, row_stride,
}
import ./rate { Rate, missing }
import ./selection { Selection }

// Days in a row, including both ends.
pub data Days { first: Day, last: Day } where first <= last

pub type Track {
  pub readonly name: Text,

  // Every snapshot is taken to cover these, so a night that it has no line for changes to
  // `missing`. A night's opening is its rate in the first snapshot that covers it.
  pub readonly leads: Leads,
  pub readonly snapshots: List<Days> = [],
  pub readonly pages: List<Page> = [],  // one for each that a snapshot covers any of
}
  claim are_in_order(@snapshots)
  claim are_numbered_in_order(@pages)

Track is Equal

// What a track says: the rate in that day's snapshot, for the night that's `lead` days ahead. The
// claims on all that makes or reads a track are in these terms.
pub spec fn Track.rate_on(self, day: Int, lead: Int) -> Rate {
  if @leads.covers(lead) and has_day(@snapshots, day) {
    rate_among(@pages, day, day + lead)
  } else {
    missing
  }
}

pub spec fn has_day(runs: [Days], day: Int) -> Bool {
  any days in runs { days.first <= day <= days.last }
}

pub spec fn are_in_order(runs: [Days]) -> Bool {
  every j in 0..runs.size, i in 0..j { runs[i].last < runs[j].first }
}

pub spec fn are_numbered_in_order(pages: [Page]) -> Bool {
  every j in 0..pages.size, i in 0..j { pages[i].number < pages[j].number }
}

pub fn Track.without_pages(name: Text, leads: Leads, take snapshots: List<Days>) -> Track {
  proved require are_in_order(snapshots)

  Track { name, leads, snapshots }
}

pub spec fn Track.has_heading_of(self, other: Track) -> Bool {
  @name == other.name and @leads == other.leads and @snapshots == other.snapshots
}

pub fn Track.set_pages(edit self, take pages: List<Page>) {
  proved require are_numbered_in_order(pages)

  @pages = pages
}

fn Track.new(name: Text) -> Track {
  Track { name, leads: Leads { nearest: max_lead, furthest: 0 } }
}

// Its rooms are in order of their names.
pub data Hotel { name: Text, tracks: List<Track> }

// A line of a hotel's snapshots.
pub data Line { room: Text, day: Day, lead: Lead, rate: Rate }

pub spec fn Track.has_line(self, line: Line) -> Bool {
  line.room == @name and line.rate != missing and line.rate == @rate_on(line.day, line.lead)
}

pub spec fn has_line(tracks: [Track], line: Line) -> Bool {
  any track in tracks { track.has_line(line) }
}

// Returns the days on which any of the rooms has a snapshot, in order.
pub fn Hotel.snapshots(self) -> List<Day> { days_in(@tracks.flat_map(track => track.snapshots)) }

fn days_in(runs: [Days]) -> List<Day> {
  claim is_rising(result)
  claim every day: Day { result.has(day) == has_day(runs, day) }

  var days = List<Day>(), unlisted: Int = history.first_day
  sorted = runs.sorted_by(run => run.first)
  for at, run in sorted {
    invariant every day: Day { days.has(day) == has_day(sorted[..at], day) }
    invariant every day: Day {
      if at < sorted.size and sorted[at].first <= day < unlisted { days.has(day) }
    }

    spec before = days
    start = max(run.first, unlisted)
    for day in start..max(run.last + 1, start) {
      invariant is_rising(days) and every listed in days { listed < day }
      invariant every listed: Day {
        days.has(listed) == (before.has(listed) or start <= listed < day)
      }

      days.push(day)
    }

    unlisted = max(unlisted, run.last + 1)
  }

  days
}

pub fn Track.last_snapshot(self) -> Day? { @snapshots.last()?.last }

pub fn Track.has_snapshot(self, day: Int) -> Bool {
  claim result == has_day(@snapshots, day)

  @snapshots.get(@snapshots.partition_point(days => days.last < day)) is some(days)
    and days.first <= day
}

pub spec fn Track.covers_page(self, number: Int) -> Bool {
  any run in @snapshots { reaches_page(run, @leads, number) }
}

spec fn reaches_page(run: Days, leads: Leads, number: Int) -> Bool {
  page_of(run.first + leads.nearest) <= number <= page_of(run.last + leads.furthest)
}

// Returns the numbers of the pages that its snapshots cover, whether or not it has them to hand.
pub fn Track.page_numbers(self) -> List<PageNumber> {
  claim every j in 0..result.size, i in 0..j { result[i] < result[j] }
  claim every number: PageNumber { result.has(number) == @covers_page(number) }

  var numbers = List<PageNumber>(), unlisted = 0
  for at, days in @snapshots {
    invariant every j in 0..numbers.size, i in 0..j { numbers[i] < numbers[j] }
    invariant every number in numbers { number < unlisted }
    invariant every number: PageNumber {
      numbers.has(number) == any run in @snapshots[..at] { reaches_page(run, @leads, number) }
    }

    invariant unlisted
      == if at == 0 { 0 } else { page_of(@snapshots[at - 1].last + @leads.furthest) + 1 }

    last = page_of(days.last + @leads.furthest)
    for number in max(page_of(days.first + @leads.nearest), unlisted)..=last {
      numbers.push(number)
    }

    unlisted = last + 1
  }

  numbers
}

pub fn Track.page(self, number: PageNumber) -> read Page? {
  claim if result is some(found) {
    found.number == number and @pages.has(found)
  } else {
    every other in @pages { other.number != number }
  }

  // There are seldom any gaps.
  if @pages.get(number - (try @pages.first()).number) is some(page) and page.number == number {
    return page
  }

  found = try @pages.get(@pages.partition_point(page => page.number < number))
  if found.number == number { found } else { none }
}

pub fn Track.rate(self, night: Day, lead: Lead) -> Rate {
  claim result == @rate_on(night - lead, lead)

  if not (@leads.nearest <= lead <= @leads.furthest and @has_snapshot(night - lead)) {
    return missing
  }

  found = @page(page_of(night)) else return missing
  proof page.same_changes(
    found.listed(),
    cell_at(column_of(night), lead) + 1,
    found.end_of(night - lead),
    column_of(night),
  )
  found.rate_in(cell_at(column_of(night), lead))
}

// One snapshot's rates for a room, by lead.
pub type Snapshot = [Rate; max_lead + 1]

pub const blank: Snapshot = [missing; max_lead + 1]
