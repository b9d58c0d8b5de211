// Adds more snapshots to a hotel's tracks.
part of track

pub spec fn are_named_in_order(tracks: [Track]) -> Bool {
  every j in 0..tracks.size, i in 0..j { tracks[i].name < tracks[j].name }
}

// Adds the rates in `more`, and any rooms that are new.
pub fn Hotel.merge(edit self, more: [Track]) fails Duplicate | Damaged {
  // No line is lost or changed, none is made up, and no room is listed twice.
  claim if succeeds {
    every line: Line {
      has_line(@tracks, line) == (has_line(old @tracks, line) or has_line(more, line))
    }
  }

  claim if succeeds { are_named_in_order(@tracks) }
  claim @name == old @name

  for i in 1..@tracks.size {
    if @tracks[i].name <= @tracks[i - 1].name { fail Damaged {} }
  }

  for other in more {
    merge_room(edit @tracks, other) catch Quote(quote) {
      fail Duplicate { hotel: @name, room: other.name, quote }
    }
  }
}

fn merge_room(edit tracks: List<Track>, more: Track) fails Quote | Damaged {
  claim if succeeds {
    every line: Line {
      has_line(tracks, line) == (has_line(old tracks, line) or more.has_line(line))
    }
  }

  claim if succeeds and are_named_in_order(old tracks) { are_named_in_order(tracks) }

  at = tracks.partition_point(track => track.name < more.name)
  if tracks.get(at)?.name != more.name { return tracks.insert(at, more) }
  edit track = tracks[at]
  track = merged(replace(edit track, Track.new("")), more)
}

// Fails with the first of `more`'s rates that's for a snapshot and night that the track has.
fn merged(take track: Track, more: Track) -> Track fails Quote | Damaged {
  claim if succeeds {
    result.name == old track.name and every day: Day, lead: Lead {
      are_merged(result.rate_on(day, lead), (old track).rate_on(day, lead), more.rate_on(day, lead))
    }
  }

  claim if fails Quote(quote) {
    day = quote.night - quote.lead
    (old track).rate_on(day, quote.lead) != missing and more.rate_on(day, quote.lead) != missing
  }

  if track.is_followed_by(more) {
    if not track.can_resume() { fail Damaged {} }
    var builder = Builder.resume(track)
    builder.add_all(more)
    return builder.finish()
  }

  var builder = Builder.new(track.name), replay = Replay.new(track), other = Replay.new(more)
  builder.rebuild(track.leads.joined(more.leads))
  days = days_in(track.snapshots + more.snapshots)
  for at, day in days {
    invariant every later in days[at..] {
      replay.can_reach(track, later) and other.can_reach(more, later) and builder.is_before(later)
    }

    invariant every done: Day, lead: Lead {
      if days[..at].has(done) {
        are_merged(builder.rate_on(done, lead), track.rate_on(done, lead), more.rate_on(done, lead))
      } else {
        builder.rate_on(done, lead) == missing
      }
    }

    var rates = replay.snapshot(track, day)
    if more.has_snapshot(day) { fill_in(edit rates, day, other.snapshot(more, day)) }
    builder.add(day, rates)
  }

  builder.finish()
}

// No more than one of the two is a rate, and it's the one that's kept.
spec fn are_merged(kept: Rate, one: Rate, other: Rate) -> Bool {
  (kept == one and other == missing) or (kept == other and one == missing)
}

// Fails with the first of `more`'s rates that's for a night that already has one.
fn fill_in(edit rates: Snapshot, day: Day, more: Snapshot) fails Quote {
  claim if succeeds {
    every lead: Lead { are_merged(rates[lead], (old rates)[lead], more[lead]) }
  }

  claim if fails quote {
    quote.night - quote.lead == day
      and (old rates)[quote.lead] != missing
      and more[quote.lead] != missing
  }

  for lead, rate in more {
    if rate == missing { continue }
    if rates[lead] != missing { fail Quote { night: day + lead, lead, rate } }
    rates[lead] = rate
  }
}

// Returns whether `more` only has later snapshots, and they cover no other leads.
pub fn Track.is_followed_by(self, more: Track) -> Bool {
  @leads.joined(more.leads) == @leads
    and @last_snapshot() is some(last)
    and more.snapshots.all(days => days.first > last)
}

// Returns whether it's the same room, with the same leads and no more than later snapshots.
pub fn Track.continues(self, earlier: Track) -> Bool {
  claim every day: Day {
    if result and earlier.last_snapshot() is some(last) and day <= last {
      has_day(@snapshots, day) == has_day(earlier.snapshots, day)
    }
  }

  if @name != earlier.name or @leads != earlier.leads { return false }
  last = earlier.snapshots.last() else return true
  at = earlier.snapshots.size - 1
  @snapshots.get(at) is some(run)
    and run.first == last.first
    and run.last >= last.last
    and @snapshots[..at] == earlier.snapshots[..at]
}

// Only a forged archive could have a track for which this is false.
fn Track.can_resume(self) -> Bool {
  claim if result { @is_settled() }

  last = @last_snapshot() else return @pages.is_empty()
  if @leads.nearest > @leads.furthest { return false }
  (first_page, last_page) = (page_of(last + @leads.nearest), page_of(last + @leads.furthest))
  if last_page - first_page >= @pages.size { return false }
  offset = @pages.size - 1 - last_page
  for number in first_page..last_page + 1 {
    if @pages[number + offset].number != number { return false }
  }

  @pages.all(page => page.is_quiet_after(last, last + @leads.furthest))
}
