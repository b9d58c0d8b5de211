// Gives one of a hotel's rooms another name.
part of track

pub data Renaming { from: Text, to: Text } where from != to

// Whether the tracks have the line once the room is renamed.
pub spec fn has_renamed_line(tracks: [Track], renaming: Renaming, line: Line) -> Bool {
  (line.room != renaming.from and has_line(tracks, line))
    or (line.room == renaming.to and has_line(tracks, Line { ..line, room: renaming.from }))
}

// Renames the room, and joins it to any that already has the new name. Returns how many rates it
// had, or none if there's no such room. It fails if the two differ on a snapshot's night.
pub fn Hotel.rename(edit self, renaming: Renaming) -> Int? fails Duplicate | Damaged {
  // The room's lines have the new name, every other is as it was, and none is made up.
  claim if succeeds {
    every line: Line {
      has_line(@tracks, line) == has_renamed_line(old @tracks, renaming, line)
    }
  }

  // No price is lost, whichever of the two rooms had it.
  claim if succeeds {
    every line: Line {
      room = if line.room == renaming.from { renaming.to } else { line.room }
      if has_line(old @tracks, line) { has_line(@tracks, Line { ..line, room }) }
    }
  }

  // No room has the old name, not even one without lines, and none is listed twice.
  claim if succeeds {
    are_named_in_order(@tracks) and every track in @tracks { track.name != renaming.from }
  }

  // It's only called a clash if the two rooms do have different rates there.
  claim if fails Duplicate(twice) {
    (day, lead) = (twice.quote.night - twice.quote.lead, twice.quote.lead)
    any one in old @tracks, other in old @tracks {
      one.name == renaming.from
        and other.name == renaming.to
        and is_refused(other.rate_on(day, lead), one.rate_on(day, lead), :refuse_if_different)
    }
  }

  check_order(@tracks)
  var track = @tracks.remove(try @tracks.find_where(track => track.name == renaming.from))
  track.name = renaming.to
  renamed = [track]
  @merge(renamed, :refuse_if_different)
  compare([], renamed).added
}
