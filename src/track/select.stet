// Picks out the rates that a selection is for, or drops them.
part of track

// Leaves out the rooms and snapshots that can't have a selected rate. Those that are left still
// have their other nights.
pub fn Hotel.narrow(edit self, selection: Selection) {
  // Every selected line stays.
  claim every line: Line {
    if has_line(old @tracks, line) and selection.selects(line.room, line.day, line.lead) {
      has_line(@tracks, line)
    }
  }

  // None is made up, and none stays for another room or snapshot.
  claim every line: Line {
    if has_line(@tracks, line) {
      has_line(old @tracks, line) and selection.selects_snapshot(line.room, line.day)
    }
  }

  for edit track in @tracks { track.narrow(selection) }
  @tracks.retain(track => not track.snapshots.is_empty())
}

fn Track.narrow(edit self, selection: Selection) {
  claim @name == old @name
  claim every day: Day, lead: Lead {
    @rate_on(day, lead)
      == if (old self).has_selected_snapshot(selection, day) {
        (old self).rate_on(day, lead)
      } else {
        missing
      }
  }

  @snapshots = @selected_snapshots(selection)
}

// It needs none of the pages.
pub fn Track.may_have(self, selection: Selection) -> Bool {
  claim result or every day: Day, lead: Lead {
    not selection.selects(@name, day, lead) or @rate_on(day, lead) == missing
  }

  not @selected_snapshots(selection).is_empty()
}

// It has that snapshot, which is selected and covers a selected night.
spec fn Track.has_selected_snapshot(self, selection: Selection, day: Int) -> Bool {
  nights = selection.night_range()
  has_day(@snapshots, day)
    and selection.selects_snapshot(@name, day)
    and day + @leads.nearest <= nights.last
    and nights.first <= day + @leads.furthest
}

fn Track.selected_snapshots(self, selection: Selection) -> List<Days> {
  claim are_in_order(result)
  claim every day: Day {
    has_day(result, day) == @has_selected_snapshot(selection, day)
  }

  var kept = List<Days>()
  if not selection.has_room(@name) { return kept }
  (days, nights) = (selection.snapshot_range(), selection.night_range())
  for run in @snapshots {
    first = max(max(run.first, days.first), nights.first - @leads.furthest)
    last = min(min(run.last, days.last), nights.last - @leads.nearest)
    if first <= last { kept.push(Days { first, last }) }
  }

  kept
}

// Removes the selected rates, and any room that has no others. Returns how many rates that was.
pub fn Hotel.drop(edit self, selection: Selection) -> Int fails Damaged {
  // Just the selected lines go. Every other stays as it was, whichever room it follows.
  claim if succeeds {
    every line: Line {
      has_line(@tracks, line)
        == (has_line(old @tracks, line) and not selection.selects(line.room, line.day, line.lead))
    }
  }

  check_order(@tracks)
  var count = 0
  for edit track in @tracks { count += track.drop(selection) }
  @tracks.retain(track => not track.snapshots.is_empty())
  count
}

fn Track.drop(edit self, selection: Selection) -> Int {
  claim @name == old @name
  claim every day: Day, lead: Lead {
    @rate_on(day, lead)
      == if selection.selects(@name, day, lead) { missing } else { (old self).rate_on(day, lead) }
  }

  if not @may_have(selection) { return 0 }
  var builder = Builder.new(@name), replay = Replay.new(self), count = 0
  builder.rebuild(@leads)
  days = days_in(@snapshots)
  for at, day in days {
    invariant builder.name() == @name
      and every later in days[at..] { replay.can_reach(self, later) and builder.is_before(later) }

    invariant every done: Day, lead: Lead {
      is_kept = days[..at].has(done) and not selection.selects(@name, done, lead)
      builder.rate_on(done, lead) == if is_kept { @rate_on(done, lead) } else { missing }
    }

    var rates = replay.snapshot(self, day)
    count += blank_out(edit rates, @name, day, selection)
    builder.add(day, rates)
  }

  self = builder.finish()
  count
}

// Removes the selected rates from one of a room's snapshots, and returns how many there were.
fn blank_out(edit rates: Snapshot, room: Text, day: Day, selection: Selection) -> Size {
  claim every lead: Lead {
    rates[lead] == if selection.selects(room, day, lead) { missing } else { (old rates)[lead] }
  }

  range = selection.snapshot_range()
  if not selection.has_room(room) or not range.first <= day <= range.last { return 0 }
  leads =
    Leads { nearest: 0, furthest: max_lead }.reaching(day, selection.night_range()) else return 0
  edit selected = rates[leads.nearest..leads.furthest + 1]
  count = selected.count(rate => rate != missing)
  selected.fill(missing)
  count
}
