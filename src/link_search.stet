// Proposes a parent for each room that seems to have one. The packer decides which are worth it.
import parallel
import ./forest { Forest }
import ./history { Change, Room }
import ./basis { Link }
import ./markup { Pair }

const sample_size = 256

// A link has to explain this share of a room's changes to be worth trying.
const least_share = 0.125

// Shares that are this close to a room's best could be in either order in another sample.
const sampling_error = 0.06

// Returns changes from all through a room's history. It's the changes that a link can save, so they
// tell more than the many nights that stay as they were.
pub fn sample(changes: [Change]) -> List<Change> {
  size = min(changes.size, sample_size)
  List.filled_by(size, i => changes[i * changes.size / size])
}

data Candidate { room: Size, link: Link, share: F64, total_gap: i128 }

// `links` has one for each room, and `forest` has the same links.
pub data Proposal { links: List<Link?>, forest: Forest }

// `samples` has one for each room. The best links are taken first, and one that would close a
// circle gives way to that room's next best.
pub fn propose(rooms: [Room], samples: [List<Change>]) -> Proposal {
  by_room = parallel.filled_by(rooms.size, room => candidates_for(room, rooms, samples[room]))

  // In a tie, the cheapest parent wins, which gives a hotel's usual list of supplements.
  ranked = by_room.join([]).sorted_by(candidate => (-candidate.share, -candidate.total_gap))
  var links: List<Link?> = List.filled(rooms.size, none)
  var forest = Forest.new(rooms.size)
  for candidate in ranked {
    if forest.link(candidate.room, candidate.link.parent) { links[candidate.room] = candidate.link }
  }

  Proposal { links, forest }
}

fn candidates_for(room: Size, rooms: [Room], changes: [Change]) -> List<Candidate> {
  var candidates = List<Candidate>()
  for parent, other in rooms {
    if parent == room { continue }
    pairs = changes.filter_map(change => {
      Pair { base: try other.rate(change.night, change.lead).cents(), price: change.cents }
    })

    fit = markup.best_fit(pairs) else continue
    share = F64(fit.hits) / F64(changes.size)
    if share < least_share { continue }
    total_gap = pairs.sum(pair => i128(pair.price - pair.base))
    candidates.push(Candidate { room, link: Link { parent, markup: fit.markup }, share, total_gap })
  }

  best = candidates.max_by(candidate => candidate.share)?.share else return []
  for edit candidate in candidates {
    if candidate.share >= best - sampling_error { candidate.share = best }
  }

  candidates
}
