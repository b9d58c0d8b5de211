// Turns a track's changes back into snapshots.
part of track

// Goes through a track's snapshots, and may skip any. It only needs the pages of the nights
// that it's asked for.
pub type Replay {
  rates: List<Rate>,     // for each night of each page
  made: List<u16>,       // for each page, how many of its changes are in `rates`
  first_page: Size = 0,  // Those before it have gone by.
}

pub fn Replay.new(track: Track) -> Replay {
  claim every day: Day { result.can_reach(track, day) }

  var rates = List<Rate>()
  rates.reserve_exact(track.pages.size * page_nights)
  for page in track.pages { rates.extend(page.openings) }

  Replay { rates, made: List.filled(track.pages.size, u16(0)) }
}

// Goes on to one of the track's snapshots, and returns its rates for some or all of the track's
// leads. The nearest of those nights can't be before the last call's.
pub fn Replay.advance(edit self, track: Track, day: Day, leads: Leads) -> edit [Rate] {
  start = @move_to(track, day, leads)
  @rates[start..start + leads.furthest + 1 - leads.nearest]
}

// Goes on to a day, and returns its snapshot, which is blank if the track has none.
fn Replay.snapshot(edit self, track: Track, day: Day) -> Snapshot {
  proved require @can_reach(track, day)
  claim every later: Day { later < day or @can_reach(track, later) }
  claim every lead: Lead { result[lead] == track.rate_on(day, lead) }

  var rates = blank
  if track.has_snapshot(day) {
    rates[track.leads.nearest..track.leads.furthest + 1].copy_from(
      @advance(track, day, track.leads)
    )
  }

  rates
}

// Returns the place of the nearest night.
fn Replay.move_to(edit self, track: Track, day: Day, leads: Leads) -> Size {
  claim if (old self).can_reach(track, day) {
    every later: Day { later < day or @can_reach(track, later) }
  }

  claim if (old self).can_reach(track, day) and has_day(track.snapshots, day) {
    every lead in leads.nearest..leads.furthest + 1 {
      not track.leads.covers(lead)
        or @rates.get(result + lead - leads.nearest) == track.rate_on(day, lead)
    }
  }

  nearest = day + leads.nearest
  while track.pages[@first_page].number < page_of(nearest) { @first_page += 1 }
  page_count = page_of(day + leads.furthest) + 1 - page_of(nearest)
  for index in @first_page..@first_page + page_count {
    invariant if (old self).can_reach(track, day) { @can_reach(track, day) }
    invariant every done in @first_page..index {
      done < track.pages.size and track.pages[done].number == page_of(nearest) + done - @first_page
    }

    invariant if (old self).can_reach(track, day) {
      every i in @first_page * page_nights..index * page_nights {
        @rates[i] == track.pages[i / page_nights].rate_on(day, i % page_nights)
      }
    }

    page = track.pages[index]
    if page.number != page_of(nearest) + index - @first_page { panic("a page is missing") }
    @made[index] = u16(catch_up(edit @rates.chunk(index, page_nights), page, @made[index], day))
  }

  @first_page * page_nights + column_of(nearest)
}

// `rates` has the page's first `from` changes. This makes the rest up to that day's, and returns
// how many it then has.
inline fn catch_up(edit rates: [Rate], page: Page, from: Size, day: Day) -> Size {
  require rates.size == page_nights
  spec is_ready = is_made_by(page, from, day)
    and every column in 0..page_nights { (old rates)[column] == rate_after(page, from, column) }
  claim if is_ready { is_made_by(page, result, day) }
  claim if is_ready {
    every column in 0..page_nights {
      rates[column] == rate_after(page, result, column)
        and rates[column] == page.rate_on(day, column)
    }
  }

  end = (day + max_lead + 1 - first_night(page.number)) * row_stride
  var made = from
  while page.changes.get(made) is some(change) and change.cell() < end {
    invariant if is_ready {
      every column in 0..page_nights { rates[column] == rate_after(page, made, column) }
    }

    rates[change.cell() % row_stride] = page.rate_of(change)
    made += 1
  }

  prove every column in 0..page_nights {
    if is_ready { rate_after(page, made, column) == page.rate_on(day, column) }
  } by {
    ignores_later(page.listed(), made, end, column)
  }

  made
}
