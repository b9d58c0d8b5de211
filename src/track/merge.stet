// Adds more snapshots to a hotel's tracks.
part of track

pub spec fn are_named_in_order(tracks: [Track]) -> Bool {
  every j in 0..tracks.size, i in 0..j { tracks[i].name < tracks[j].name }
}

// Only a forged archive could fail this.
fn check_order(tracks: [Track]) fails Damaged {
  claim if succeeds { are_named_in_order(tracks) }

  for i in 1..tracks.size {
    if tracks[i].name <= tracks[i - 1].name { fail Damaged {} }
  }
}

// What to do with a rate for a snapshot, room and night that already has one.
pub type OnRepeat = refuse | refuse_if_different | replace

// Adds the rates in `more`, and any rooms that are new.
pub fn Hotel.merge(edit self, more: [Track], on_repeat: OnRepeat = :refuse)
    fails Duplicate | Damaged {
  // No line is lost or changed, none is made up, and no room is listed twice.
  claim if succeeds and on_repeat is not :replace {
    every line: Line {
      has_line(@tracks, line) == (has_line(old @tracks, line) or has_line(more, line))
    }
  }

  // A correction puts in each of its lines, and changes only the prices that they name.
  claim if succeeds and on_repeat is :replace and are_named_in_order(more) {
    every line: Line {
      has_line(@tracks, line)
        == (has_line(more, line) or (has_line(old @tracks, line) and not is_named_in(more, line)))
    }
  }

  claim if fails Duplicate(_) { on_repeat is not :replace }
  claim if succeeds { are_named_in_order(@tracks) }
  claim @name == old @name

  check_order(@tracks)
  for other in more {
    merge_room(edit @tracks, other, on_repeat) catch Quote(quote) {
      fail Duplicate { hotel: @name, room: other.name, quote }
    }
  }
}

// It has a rate for the line's snapshot, room and night, which may not be the line's.
spec fn Track.names(self, line: Line) -> Bool {
  line.room == @name and @rate_on(line.day, line.lead) != missing
}

spec fn is_named_in(tracks: [Track], line: Line) -> Bool {
  any track in tracks { track.names(line) }
}

fn merge_room(edit tracks: List<Track>, more: Track, on_repeat: OnRepeat) fails Quote | Damaged {
  claim if succeeds and on_repeat is not :replace {
    every line: Line {
      has_line(tracks, line) == (has_line(old tracks, line) or more.has_line(line))
    }
  }

  claim if succeeds and on_repeat is :replace and are_named_in_order(old tracks) {
    every line: Line {
      has_line(tracks, line)
        == (more.has_line(line) or (has_line(old tracks, line) and not more.names(line)))
    }
  }

  claim if fails Quote(_) { on_repeat is not :replace }
  claim if succeeds and are_named_in_order(old tracks) { are_named_in_order(tracks) }

  at = tracks.partition_point(track => track.name < more.name)
  if tracks.get(at)?.name != more.name { return tracks.insert(at, more) }
  edit track = tracks[at]
  track = merged(replace(edit track, Track.new("")), more, on_repeat)
}

// It fails with the first of `more`'s rates that's refused.
fn merged(take track: Track, more: Track, on_repeat: OnRepeat) -> Track fails Quote | Damaged {
  claim if succeeds {
    result.name == old track.name and every day: Day, lead: Lead {
      are_merged(
        result.rate_on(day, lead),
        (old track).rate_on(day, lead),
        more.rate_on(day, lead),
        on_repeat,
      )
    }
  }

  claim if fails Quote(quote) {
    day = quote.night - quote.lead
    is_refused((old track).rate_on(day, quote.lead), more.rate_on(day, quote.lead), on_repeat)
  }

  if track.is_followed_by(more) {
    if not track.can_resume() { fail Damaged {} }
    var builder = Builder.resume(track)
    builder.add_all(more)
    return builder.finish()
  }

  var builder = Builder.new(track.name), replay = Replay.new(track), other = Replay.new(more)
  builder.rebuild(track.leads.joined(more.leads))
  days = days_in(track.snapshots + more.snapshots)
  for at, day in days {
    invariant every later in days[at..] {
      replay.can_reach(track, later) and other.can_reach(more, later) and builder.is_before(later)
    }

    invariant every done: Day, lead: Lead {
      if days[..at].has(done) {
        are_merged(
          builder.rate_on(done, lead),
          track.rate_on(done, lead),
          more.rate_on(done, lead),
          on_repeat,
        )
      } else {
        builder.rate_on(done, lead) == missing
      }
    }

    var rates = replay.snapshot(track, day)
    if more.has_snapshot(day) {
      fill_in(edit rates, day, other.snapshot(more, day), on_repeat)
    }

    builder.add(day, rates)
  }

  builder.finish()
}

// The new rate is kept if there's one, and otherwise the saved one. It wasn't one to refuse.
spec fn are_merged(kept: Rate, saved: Rate, new: Rate, on_repeat: OnRepeat) -> Bool {
  if new == missing { kept == saved } else { kept == new and not is_refused(saved, new, on_repeat) }
}

spec fn is_refused(saved: Rate, new: Rate, on_repeat: OnRepeat) -> Bool {
  saved != missing
    and new != missing
    and (on_repeat is :refuse or (on_repeat is :refuse_if_different and saved != new))
}

// It fails with the first of `more`'s rates that's refused.
fn fill_in(edit rates: Snapshot, day: Day, more: Snapshot, on_repeat: OnRepeat) fails Quote {
  claim if succeeds {
    every lead: Lead {
      are_merged(rates[lead], (old rates)[lead], more[lead], on_repeat)
    }
  }

  claim if fails quote {
    quote.night - quote.lead == day
      and is_refused((old rates)[quote.lead], more[quote.lead], on_repeat)
  }

  for lead, rate in more {
    if rate == missing or (rate == rates[lead] and on_repeat is :refuse_if_different) { continue }
    if rates[lead] != missing and on_repeat is not :replace {
      fail Quote { night: day + lead, lead, rate }
    }

    rates[lead] = rate
  }
}

// How many of some lines are new, differ from the saved rate, and agree with it.
pub data Comparison { added: Int = 0, corrected: Int = 0, unchanged: Int = 0 }

pub fn compare(saved: [Track], more: [Track]) -> Comparison {
  var counts = Comparison {}
  no_room = Track.new("")
  for other in more {
    track = saved.first_where(track => track.name == other.name) else no_room
    var replay = Replay.new(track), other_replay = Replay.new(other)
    for day in days_in(other.snapshots) {
      before = replay.snapshot(track, day)
      for lead, rate in other_replay.snapshot(other, day) {
        if rate != missing { counts.add(before[lead], rate) }
      }
    }
  }

  counts
}

fn Comparison.add(edit self, saved: Rate, new: Rate) {
  if saved == missing {
    @added += 1
  } else if saved == new {
    @unchanged += 1
  } else {
    @corrected += 1
  }
}

// Returns whether `more` only has later snapshots, and they cover no other leads.
pub fn Track.is_followed_by(self, more: Track) -> Bool {
  @leads.joined(more.leads) == @leads
    and @last_snapshot() is some(last)
    and more.snapshots.all(days => days.first > last)
}

// Returns whether it's the same room, with the same leads and no more than later snapshots.
pub fn Track.continues(self, earlier: Track) -> Bool {
  claim every day: Day {
    if result and earlier.last_snapshot() is some(last) and day <= last {
      has_day(@snapshots, day) == has_day(earlier.snapshots, day)
    }
  }

  if @name != earlier.name or @leads != earlier.leads { return false }
  last = earlier.snapshots.last() else return true
  at = earlier.snapshots.size - 1
  @snapshots.get(at) is some(run)
    and run.first == last.first
    and run.last >= last.last
    and @snapshots[..at] == earlier.snapshots[..at]
}

// Only a forged archive could have a track for which this is false.
fn Track.can_resume(self) -> Bool {
  claim if result { @is_settled() }

  last = @last_snapshot() else return @pages.is_empty()
  if @leads.nearest > @leads.furthest { return false }
  (first_page, last_page) = (page_of(last + @leads.nearest), page_of(last + @leads.furthest))
  if last_page - first_page >= @pages.size { return false }
  offset = @pages.size - 1 - last_page
  for number in first_page..last_page + 1 {
    if @pages[number + offset].number != number { return false }
  }

  @pages.all(page => page.is_quiet_after(last, last + @leads.furthest))
}
