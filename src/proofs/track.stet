// Why a track's pages say what its snapshots did.
part of track

// ## A night's page

spec fn place_of(pages: [Page], night: Int) -> Int? {
  opaque

  claim if result is some(place) {
    0 <= place < pages.size and has_night(pages[place], night)
  } else {
    every one in pages { not has_night(one, night) }
  }

  pages.find_where(one => has_night(one, night))
}

spec fn has_night(page: Page, night: Int) -> Bool {
  0 <= night - first_night(page.number) < page_nights
}

// The rate that the night's page gives it on that day.
spec fn rate_among(pages: [Page], day: Int, night: Int) -> Rate {
  changed_among(pages, day, night) else opening_among(pages, night)
}

spec fn changed_among(pages: [Page], day: Int, night: Int) -> Rate? {
  place = try place_of(pages, night)
  pages[place].changed_by(day, night - first_night(pages[place].number))
}

spec fn opening_among(pages: [Page], night: Int) -> Rate {
  place = place_of(pages, night) else return missing
  pages[place].openings[night - first_night(pages[place].number)]
}

proof fn is_on_page(pages: [Page], place: Int, night: Int) {
  about place_of(pages, night), pages[place]

  require are_numbered_in_order(pages), 0 <= place < pages.size, has_night(pages[place], night)

  claim place_of(pages, night) == place
}

// ## Building

// The last pages have those numbers, if that's any.
spec fn ends_with_pages(pages: [Page], first: Int, last: Int) -> Bool {
  last - first < pages.size and every i in pages.size - 1 - (last - first)..pages.size {
    pages[i].number == last - (pages.size - 1 - i)
  }
}

// Each of `count` nights from `first` has its page at the place that's its number and `offset`.
spec fn has_nights(pages: [Page], offset: Int, first: Int, count: Int) -> Bool {
  every night in first..first + count {
    place = (night - history.first_monday).floor_div(page_nights) + offset
    0 <= place < pages.size and pages[place].number == place - offset
  }
}

// It has the pages that its last snapshot covers, and no change for a later day or a further night.
// So another snapshot can follow.
pub spec fn Track.is_settled(self) -> Bool {
  last = @last_snapshot() else return @pages.is_empty()
  @leads.nearest <= @leads.furthest
    and ends_with_pages(@pages, page_of(last + @leads.nearest), page_of(last + @leads.furthest))
    and (every day: Day, night: Int {
      day < last or changed_among(@pages, day, night) == changed_among(@pages, last, night)
    })
    and every day: Day, night: Int {
      night <= last + @leads.furthest or changed_among(@pages, day, night) is none
    }
}

spec fn have_same_numbers(pages: [Page], others: [Page]) -> Bool {
  pages.size == others.size and every i in 0..pages.size { pages[i].number == others[i].number }
}

spec fn have_same_changes(pages: [Page], others: [Page]) -> Bool {
  every day: Day, night: Int {
    changed_among(pages, day, night) == changed_among(others, day, night)
  }
}

spec fn have_same_openings(pages: [Page], others: [Page]) -> Bool {
  every night: Int { opening_among(pages, night) == opening_among(others, night) }
}

// From that day on, each of the first `count` nights whose rate differs has its new one.
spec fn has_changed(
  pages: [Page],
  earlier: [Page],
  day: Int,
  first: Int,
  now: [Rate],
  before: [Rate],
  count: Int,
) -> Bool {
  now.size == before.size and every other: Day, night: Int {
    at = night - first
    is_new = other >= day and 0 <= at < min(count, now.size) and now[at] != before[at]
    changed_among(pages, other, night)
      == if is_new { now[at] } else { changed_among(earlier, other, night) }
  }
}

proof fn finds_the_night(pages: [Page], offset: Int, first: page.Night, count: Int, at: Int) {
  require has_nights(pages, offset, first, count), 0 <= at < count

  spec place = page_of(first) + offset + (column_of(first) + at) / page_nights
  claim 0 <= place < pages.size
  claim first_night(pages[place].number) + (column_of(first) + at) % page_nights == first + at

  prove place == (first + at - history.first_monday).floor_div(page_nights) + offset
}

proof fn finds_the_same(pages: [Page], others: [Page]) {
  require have_same_numbers(pages, others), are_numbered_in_order(others)
  claim every night: Int { place_of(pages, night) == place_of(others, night) }
}

// ## Replaying

// A column's rate once the page's first `count` changes have been made.
spec fn rate_after(page: Page, count: Int, column: Int) -> Rate {
  require 0 <= count <= page.changes.size, 0 <= column < page_nights

  last_change(page.listed()[..count], cell_count, column) else page.openings[column]
}

// The page's first `count` changes had all been made by that day.
spec fn is_made_by(page: Page, count: Int, day: Int) -> Bool {
  0 <= count <= page.changes.size
    and (count == 0 or page.changes[count - 1].cell() < page.end_of(day))
}

// It's a replay of that track, and hasn't gone past that day.
pub spec fn Replay.can_reach(self, track: Track, day: Int) -> Bool {
  @made.size == track.pages.size
    and @rates.size == track.pages.size * page_nights
    and (every index, page in track.pages { is_made_by(page, Int(@made[index]), day) })
    and every i in 0..@rates.size {
      @rates[i]
        == rate_after(track.pages[i / page_nights], Int(@made[i / page_nights]), i % page_nights)
    }
}
