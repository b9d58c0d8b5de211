// Picks out the rates that a selection is for.
part of track

// Leaves out the rooms and snapshots that can't have a selected rate. Those that are left still
// have their other nights.
pub fn Hotel.narrow(edit self, selection: Selection) {
  for edit track in @tracks { track.narrow(selection) }
  @tracks.retain(track => not track.snapshots.is_empty())
}

fn Track.narrow(edit self, selection: Selection) {
  // Every selected rate stays as it was.
  claim every day: Day, lead: Lead {
    if selection.selects(@name, day, lead) { @rate_on(day, lead) == (old self).rate_on(day, lead) }
  }

  // No other room or snapshot has any.
  claim every day: Day, lead: Lead {
    @rate_on(day, lead) == missing or any other: Lead { selection.selects(@name, day, other) }
  }

  @snapshots = @selected_snapshots(selection)
}

// Returns its snapshots that cover a selected night. It needs none of the pages.
fn Track.selected_snapshots(self, selection: Selection) -> List<Days> {
  claim are_in_order(result)

  var kept = List<Days>()
  if not selection.has_room(@name) { return kept }
  (days, nights) = (selection.snapshot_range(), selection.night_range())
  for run in @snapshots {
    first = max(max(run.first, days.first), nights.first - @leads.furthest)
    last = min(min(run.last, days.last), nights.last - @leads.nearest)
    if first <= last { kept.push(Days { first, last }) }
  }

  kept
}
