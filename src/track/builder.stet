// Boils snapshots down to their changes.
part of track

// Makes a track from snapshots that come in order of their days.
pub type Builder {
  track: Track,
  leads: Leads,  // the real ones, which the track's may be wider than until the end
  latest: Snapshot = blank,
}
  claim @track.is_settled()
  claim if @track.last_snapshot() is some(last) {
    every lead: Lead { @latest[lead] == @track.rate_on(last, lead) }
  }
  claim every day: Day, lead: Lead { @track.rate_on(day, lead) == missing or @leads.covers(lead) }

pub spec fn Builder.rate_on(self, day: Int, lead: Int) -> Rate { @track.rate_on(day, lead) }

pub spec fn Builder.name(self) -> Str { @track.name }

// All of its snapshots are from before that day.
pub spec fn Builder.is_before(self, day: Int) -> Bool {
  every days in @track.snapshots { days.last < day }
}

pub fn Builder.new(name: Text) -> Builder {
  claim result.name() == name and result.track.snapshots.is_empty()

  Builder.resume(Track.new(name))
}

// The track only needs the pages that its last snapshot covers, as long as its leads stay the same.
pub fn Builder.resume(take track: Track) -> Builder {
  proved require track.is_settled()
  claim result.track == old track

  var latest = blank
  if track.last_snapshot() is some(day) {
    var replay = Replay.new(track)
    latest = replay.snapshot(track, day)
  }

  Builder { leads: track.leads, track, latest }
}

pub fn Builder.add(edit self, day: Day, rates: Snapshot) {
  proved require @is_before(day)
  claim @is_before(day + 1) and @track.name == old @track.name

  // It keeps all of that day's rates, and never changes another day's.
  claim every other: Day, lead: Lead {
    @rate_on(other, lead)
      == if other == day { rates[lead] } else { (old self).rate_on(other, lead) }
  }

  nearest = rates.find_where(rate => rate != missing) else return
  furthest = rates.find_last_where(rate => rate != missing) else return
  @leads = @leads.joined(Leads { nearest, furthest })
  if @track.leads.joined(@leads) != @track.leads {
    // Leads that have grown once may well grow every day, so it makes room for them all.
    @rebuild(
      if @track.snapshots.is_empty() { @leads } else { Leads { nearest: 0, furthest: max_lead } }
    )
  }

  @append(day, rates)
}

fn Builder.add_all(edit self, more: Track) {
  proved require every days in more.snapshots { @is_before(days.first) }
  claim @track.name == old @track.name
  claim every day: Day, lead: Lead {
    are_merged(@rate_on(day, lead), (old self).rate_on(day, lead), more.rate_on(day, lead), :refuse)
  }

  var replay = Replay.new(more)
  days = days_in(more.snapshots)
  for at, day in days {
    invariant every done: Day, lead: Lead {
      @rate_on(done, lead)
        == if days[..at].has(done) {
          more.rate_on(done, lead)
        } else {
          (old self).rate_on(done, lead)
        }
    }

    @add(day, replay.snapshot(more, day))
  }
}

// A night's opening depends on the leads, so this starts again.
fn Builder.rebuild(edit self, leads: Leads) {
  proved require every day: Day, lead: Lead { @rate_on(day, lead) == missing or leads.covers(lead) }
  claim @track.leads == leads and @leads == old @leads and @track.name == old @track.name
  claim every day: Day {
    has_day(@track.snapshots, day) == has_day(old @track.snapshots, day)
  }

  claim every day: Day, lead: Lead { @rate_on(day, lead) == (old self).rate_on(day, lead) }

  before = replace(edit @track, Track { name: @track.name, leads })
  var replay = Replay.new(before)
  days = days_in(before.snapshots)
  for at, day in days {
    invariant every later in days[at..] { replay.can_reach(before, later) and @is_before(later) }
    invariant every other: Day { has_day(@track.snapshots, other) == days[..at].has(other) }
    invariant every other: Day, lead: Lead {
      @rate_on(other, lead)
        == if days[..at].has(other) { before.rate_on(other, lead) } else { missing }
    }

    @append(day, replay.snapshot(before, day))
  }
}

fn Builder.append(edit self, day: Day, rates: Snapshot) {
  proved require @is_before(day)
  proved require every lead: Lead {
    rates[lead] == missing or (@track.leads.covers(lead) and @leads.covers(lead))
  }

  claim @track.leads == old @track.leads and @leads == old @leads and @track.name == old @track.name
  claim @is_before(day + 1)
  claim every other: Day {
    has_day(@track.snapshots, other) == (other == day or has_day(old @track.snapshots, other))
  }

  claim every other: Day, lead: Lead {
    @rate_on(other, lead)
      == if other == day { rates[lead] } else { (old self).rate_on(other, lead) }
  }

  @track.append(day, rates, @latest)
  @latest = rates
}

// `latest` is the snapshot before.
fn Track.append(edit self, day: Day, rates: Snapshot, latest: Snapshot) {
  require @leads.nearest <= @leads.furthest
  proved require @is_settled()
  proved require if @last_snapshot() is some(last) {
    last < day and every lead: Lead { latest[lead] == @rate_on(last, lead) }
  }

  claim @is_settled() and @last_snapshot() == day and @leads == old @leads and @name == old @name
  claim every other: Day {
    has_day(@snapshots, other) == (other == day or has_day(old @snapshots, other))
  }

  claim every lead: Lead {
    not @leads.covers(lead) or @rate_on(day, lead) == rates[lead]
  }

  claim every other: Day, lead: Lead {
    other == day or @rate_on(other, lead) == (old self).rate_on(other, lead)
  }

  Leads { nearest, furthest } = @leads
  gap = if @last_snapshot() is some(last) { day - last } else { max_lead + 1 }
  add_day(edit @snapshots, day)
  (first_page, last_page) = (page_of(day + nearest), page_of(day + furthest))
  make_pages(edit @pages, first_page, last_page)

  offset = @pages.size - 1 - last_page
  first_new = max(furthest + 1 - gap, nearest)
  if first_new > nearest {
    before = latest[nearest + gap..first_new + gap]
    prove every lead in nearest..first_new {
      before[lead - nearest] == rate_among(@pages, day, day + lead)
    }

    push_changes(edit @pages, offset, day, nearest, rates[nearest..first_new], before)
  }

  open_nights(edit @pages, offset, day + first_new, rates[first_new..furthest + 1])
}

fn add_day(edit runs: List<Days>, day: Day) {
  require runs.is_empty() or runs[runs.size - 1].last < day
  proved require are_in_order(runs)
  claim are_in_order(runs) and runs.last()?.last == day
  claim every other: Int {
    has_day(runs, other) == (other == day or has_day(old runs, other))
  }

  if edit runs.last() is some(days) and days.last + 1 == day {
    days.last = day
  } else {
    runs.push(Days { first: day, last: day })
  }
}

// Adds any of the pages from `first` to `last` that come after those so far.
fn make_pages(edit pages: List<Page>, first: PageNumber, last: PageNumber) {
  proved require are_numbered_in_order(pages) and first <= last
  proved require if pages.last() is some(made) {
    made.number <= last and ends_with_pages(pages, first, made.number)
  }

  claim are_numbered_in_order(pages) and ends_with_pages(pages, first, last)
  claim have_same_changes(pages, old pages) and have_same_openings(pages, old pages)

  unmade = if pages.last() is some(made) { max(made.number + 1, first) } else { first }
  for number in unmade..last + 1 {
    pages.push(Page.new(number))

    // No snapshot that covers the new page can reach this far back.
    if edit pages.get(pages.size - 2 - page.page_rows / page_nights) is some(done) { done.shrink() }
  }
}

// Here and below, a night's page is the one whose place is its number and `offset`.
fn open_nights(edit pages: [Page], offset: Int, first: Int, rates: [Rate]) {
  proved require are_numbered_in_order(pages) and has_nights(pages, offset, first, rates.size)
  claim have_same_numbers(pages, old pages) and have_same_changes(pages, old pages)
  claim every night: Int {
    opening_among(pages, night) == (rates.get(night - first) else opening_among(old pages, night))
  }

  for at, rate in rates {
    invariant have_same_numbers(pages, old pages) and have_same_changes(pages, old pages)
    invariant every night: Int {
      opening_among(pages, night)
        == if 0 <= night - first < at {
          rates[night - first]
        } else {
          opening_among(old pages, night)
        }
    }

    spec before = pages
    pages[page_of(first + at) + offset].openings[column_of(first + at)] = rate
    proof finds_the_same(pages, before)
  }
}

// `now` and `before` are for the same nights, from the one that's `nearest` days ahead.
simd fn push_changes(
  edit pages: [Page],
  offset: Int,
  day: Day,
  nearest: Lead,
  now: [Rate],
  before: [Rate],
) {
  require now.size == before.size
  proved require are_numbered_in_order(pages) and has_nights(pages, offset, day + nearest, now.size)
  claim have_same_numbers(pages, old pages) and have_same_openings(pages, old pages)
  claim has_changed(pages, old pages, day, day + nearest, now, before, now.size)

  (first_place, first_column) = (page_of(day + nearest) + offset, column_of(day + nearest))
  var start = 0
  while start < now.size {
    var differing = differences(now[start..], before[start..])
    spec var done = start
    while differing != 0 {
      invariant start <= done <= start + 64
        and has_changed(pages, old pages, day, day + nearest, now, before, done)
      invariant every k in 0..64 {
        has_bit(differing, k)
          == (done <= start + k < now.size and now[start + k] != before[start + k])
      }

      at = start + masks.first_set_bit(differing)
      differing = masks.clear_first_set_bit(differing)
      place = u32(first_column + at)
      proof finds_the_night(pages, offset, day + nearest, now.size, at)
      push_change(
        edit pages,
        first_place + place / page_nights,
        place % page_nights,
        nearest + at,
        now[at],
      )
      spec done = at + 1
    }

    start += 64
  }
}

inline fn push_change(edit pages: [Page], place: Size, column: Column, lead: Lead, rate: Rate) {
  proved require are_numbered_in_order(pages) and place < pages.size
  spec night = first_night((old pages)[place].number) + column
  claim have_same_numbers(pages, old pages) and have_same_openings(pages, old pages)
  claim every day: Day, other: Int {
    changed_among(pages, day, other)
      == if other == night and day >= night - lead {
        rate
      } else {
        changed_among(old pages, day, other)
      }
  }

  pages[place].push(cell_at(column, lead), rate) catch _ { panic("a cell changes at most once") }
}

// Returns a bit for each of the first 64 places, which is set if they differ there.
inline fn differences(a: [Rate], b: [Rate]) -> u64 {
  require a.size == b.size
  claim every k in 0..64 { has_bit(result, k) == (k < a.size and a[k] != b[k]) }

  if a.size >= 64 { return masks.bitmask_x64(k => a[k] != b[k]) }
  var bits: u64 = 0
  for at in 0..a.size { bits |= u64(a[at] != b[at]) << at }

  bits
}

pub fn Builder.finish(take self) -> Track {
  claim result.name == old @track.name
  claim every day: Day, lead: Lead { result.rate_on(day, lead) == (old self).rate_on(day, lead) }

  if @leads != @track.leads { @rebuild(@leads) }
  take @track
}
