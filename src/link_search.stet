// Proposes a parent for each room that seems to have one. The packer decides which are worth it.
import parallel
import ./forest { Forest }
import ./history { Change, Day, Lead }
import ./basis { Link }
import ./markup { Pair }
import ./page { Page, first_night, lead_at, page_nights, row_stride }
import ./track { Track }

const sample_size = 256

// A link has to explain this share of a room's changes to be worth trying.
const least_share = 0.125

// Shares that are this close to a room's best could be in either order in another sample.
const sampling_error = 0.06

// Returns changes from all through a track's first `studied` pages. It's the changes that a link
// can save, so they tell more than the many nights that stay as they were.
pub fn sample(track: Track, studied: Size) -> List<Change> {
  pages = track.pages[..studied]
  total = pages.sum(page => page_nights + page.changes.size)
  size = min(total, sample_size)
  var changes = List<Change>(), taken = 0, passed = 0
  for page in pages {
    while taken < size and taken * total / size < passed + page_nights + page.changes.size {
      if change_at(track, page, taken * total / size - passed) is some(change) {
        changes.push(change)
      }

      taken += 1
    }

    passed += page_nights + page.changes.size
  }

  changes
}

// A page's openings are counted first, and then its changes. Returns none unless it's to a price.
// So it does if no snapshot could have it, which only a forged archive gives.
fn change_at(track: Track, page: Page, index: Size) -> Change? {
  if index < page_nights {
    night = try Day.of(first_night(page.number) + index)
    cents = try page.openings[index].cents()
    earliest = night - track.leads.furthest
    days = try track.snapshots.get(track.snapshots.partition_point(run => run.last < earliest))
    return Change { night, lead: try Lead.of(night - max(days.first, earliest)), cents }
  }

  change = page.changes[index - page_nights]
  Change {
    night: try Day.of(first_night(page.number) + change.cell() % row_stride),
    lead: try Lead.of(lead_at(change.cell())),
    cents: try page.rate_of(change).cents(),
  }
}

data Candidate { room: Size, link: Link, share: F64, total_gap: i128 }

// `links` has one for each room, and `forest` has the same links.
pub data Proposal { links: List<Link?>, forest: Forest }

// `samples` has one for each room. The best links are taken first, and one that would close a
// circle gives way to that room's next best.
pub fn propose(rooms: [Track], samples: [List<Change>]) -> Proposal {
  claim result.links.size == rooms.size and result.forest.nodes.size == rooms.size

  // The links that it proposes are those of a Forest, so they have no circle.
  claim every room, link in result.links { result.forest.nodes[room].parent == link?.parent }

  by_room = parallel.filled_by(rooms.size, room => candidates_for(room, rooms, samples[room]))

  // In a tie, the cheapest parent wins, which gives a hotel's usual list of supplements.
  ranked = by_room.join([]).sorted_by(candidate => (-candidate.share, -candidate.total_gap))
  var links: List<Link?> = List.filled(rooms.size, none)
  var forest = Forest.new(rooms.size)
  for candidate in ranked {
    if forest.link(candidate.room, candidate.link.parent) { links[candidate.room] = candidate.link }
  }

  Proposal { links, forest }
}

fn candidates_for(room: Size, rooms: [Track], changes: [Change]) -> List<Candidate> {
  var candidates = List<Candidate>()
  for parent, other in rooms {
    if parent == room { continue }
    pairs = changes.filter_map(change => {
      Pair { base: try other.rate(change.night, change.lead).cents(), price: change.cents }
    })

    fit = markup.best_fit(pairs) else continue
    share = F64(fit.hits) / F64(changes.size)
    if share < least_share { continue }
    total_gap = pairs.sum(pair => i128(pair.price - pair.base))
    candidates.push(Candidate { room, link: Link { parent, markup: fit.markup }, share, total_gap })
  }

  best = candidates.max_by(candidate => candidate.share)?.share else return []
  for edit candidate in candidates {
    if candidate.share >= best - sampling_error { candidate.share = best }
  }

  candidates
}
