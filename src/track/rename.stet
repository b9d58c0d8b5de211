// Gives one of a hotel's rooms another name.
part of track

pub data Renaming { from: Text, to: Text } where from != to

// Renames the room, and joins it to any that already has the new name. Returns how many rates it
// had, or none if there's no such room. It fails if the two differ on a snapshot's night.
pub fn Hotel.rename(edit self, renaming: Renaming) -> Int? fails Duplicate | Damaged {
  check_order(@tracks)
  var track = @tracks.remove(try @tracks.find_where(track => track.name == renaming.from))
  track.name = renaming.to
  renamed = [track]
  @merge(renamed, :refuse_if_different)
  compare([], renamed).added
}
