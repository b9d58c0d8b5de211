// Why a track's pages say what its snapshots did.
part of track

// The rate that the night's page gives it on that day.
spec fn rate_among(pages: [Page], day: Int, night: Int) -> Rate {
  opaque

  place =
    pages.find_where(one => 0 <= night - first_night(one.number) < page_nights) else return missing
  pages[place].rate_on(day, night - first_night(pages[place].number))
}

proof fn is_on_page(pages: [Page], place: Int, day: Int, night: Int) {
  about rate_among(pages, day, night), pages[place]

  require are_numbered_in_order(pages), 0 <= place < pages.size
  require 0 <= night - first_night(pages[place].number) < page_nights

  claim rate_among(pages, day, night)
    == pages[place].rate_on(day, night - first_night(pages[place].number))
}

// ## Replaying

// A column's rate once the page's first `count` changes have been made.
spec fn rate_after(page: Page, count: Int, column: Int) -> Rate {
  require 0 <= count <= page.changes.size, 0 <= column < page_nights

  last_change(page.listed()[..count], cell_count, column) else page.openings[column]
}

// The page's first `count` changes had all been made by that day.
spec fn is_made_by(page: Page, count: Int, day: Int) -> Bool {
  0 <= count <= page.changes.size
    and (count == 0 or page.changes[count - 1].cell() < page.end_of(day))
}

// It's a replay of that track, and hasn't gone past that day.
pub spec fn Replay.can_reach(self, track: Track, day: Int) -> Bool {
  @made.size == track.pages.size
    and @rates.size == track.pages.size * page_nights
    and (every index, page in track.pages { is_made_by(page, Int(@made[index]), day) })
    and every i in 0..@rates.size {
      @rates[i]
        == rate_after(track.pages[i / page_nights], Int(@made[i / page_nights]), i % page_nights)
    }
}

spec fn is_rising(days: [Day]) -> Bool {
  every j in 0..days.size, i in 0..j { days[i] < days[j] }
}
