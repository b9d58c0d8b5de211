// Picks out the rates that a selection is for, or drops them.
part of track

// Leaves out the rooms and snapshots that can't have a selected rate. Those that are left still
// have their other nights.
pub fn Hotel.narrow(edit self, selection: Selection) {
  for edit track in @tracks { track.narrow(selection) }
  @tracks.retain(track => not track.snapshots.is_empty())
}

fn Track.narrow(edit self, selection: Selection) {
  // Every selected rate stays as it was.
  claim every day: Day, lead: Lead {
    if selection.selects(@name, day, lead) { @rate_on(day, lead) == (old self).rate_on(day, lead) }
  }

  // No other room or snapshot has any.
  claim every day: Day, lead: Lead {
    @rate_on(day, lead) == missing or any other: Lead { selection.selects(@name, day, other) }
  }

  @snapshots = @selected_snapshots(selection)
}

// It needs none of the pages.
pub fn Track.may_have(self, selection: Selection) -> Bool {
  claim result or every day: Day, lead: Lead {
    not selection.selects(@name, day, lead) or @rate_on(day, lead) == missing
  }

  not @selected_snapshots(selection).is_empty()
}

// Returns its snapshots that cover a selected night. It needs none of the pages.
fn Track.selected_snapshots(self, selection: Selection) -> List<Days> {
  claim are_in_order(result)

  var kept = List<Days>()
  if not selection.has_room(@name) { return kept }
  (days, nights) = (selection.snapshot_range(), selection.night_range())
  for run in @snapshots {
    first = max(max(run.first, days.first), nights.first - @leads.furthest)
    last = min(min(run.last, days.last), nights.last - @leads.nearest)
    if first <= last { kept.push(Days { first, last }) }
  }

  kept
}

// Removes the selected rates, and any room that has no others. Returns how many rates that was.
pub fn Hotel.drop(edit self, selection: Selection) -> Int fails Damaged {
  // Just the selected lines go. Every other stays as it was, whichever room it follows.
  claim if succeeds {
    every line: Line {
      has_line(@tracks, line)
        == (has_line(old @tracks, line) and not selection.selects(line.room, line.day, line.lead))
    }
  }

  check_order(@tracks)
  var count = 0
  for edit track in @tracks { count += track.drop(selection) }
  @tracks.retain(track => not track.snapshots.is_empty())
  count
}

fn Track.drop(edit self, selection: Selection) -> Int {
  claim @name == old @name
  claim every day: Day, lead: Lead {
    @rate_on(day, lead)
      == if selection.selects(@name, day, lead) { missing } else { (old self).rate_on(day, lead) }
  }

  if not @may_have(selection) { return 0 }
  var builder = Builder.new(@name), replay = Replay.new(self), count = 0
  builder.rebuild(@leads)
  (range, nights) = (selection.snapshot_range(), selection.night_range())
  for day in days_in(@snapshots) {
    var rates = replay.snapshot(self, day)
    if range.first <= day <= range.last and @leads.reaching(day, nights) is some(leads) {
      edit selected = rates[leads.nearest..leads.furthest + 1]
      count += selected.count(rate => rate != missing)
      selected.fill(missing)
    }

    builder.add(day, rates)
  }

  self = builder.finish()
  count
}
