// Why a track's pages say what its snapshots did.
part of track

// The rate that the night's page gives it on that day.
spec fn rate_among(pages: [Page], day: Int, night: Int) -> Rate {
  opaque

  place =
    pages.find_where(one => 0 <= night - first_night(one.number) < page_nights) else return missing
  pages[place].rate_on(day, night - first_night(pages[place].number))
}

proof fn is_on_page(pages: [Page], place: Int, day: Int, night: Int) {
  about rate_among(pages, day, night), pages[place]

  require are_numbered_in_order(pages), 0 <= place < pages.size
  require 0 <= night - first_night(pages[place].number) < page_nights

  claim rate_among(pages, day, night)
    == pages[place].rate_on(day, night - first_night(pages[place].number))
}
