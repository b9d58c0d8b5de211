// What a night's lines have to be.
part of csv_output

// For each snapshot in turn, a line for each room that it has a rate for.
spec fn plain_night_lines(hotel: Hotel, night: Day) -> [u8] {
  range_list(0, snapshot_dates(night).size)
    .flat_map(i => snapshot_lines(hotel, night, i, hotel.tracks.size))
}

// The lines of one of those snapshots, for the first few rooms.
spec fn snapshot_lines(hotel: Hotel, night: Day, passed: Int, room_count: Int) -> [u8] {
  decreases room_count

  room = room_count - 1
  track = hotel.tracks.get(room) else return []
  date = rest_of_year(night)
  start = night_starts(hotel, date.year).get(room) else return []
  snapshot = snapshot_dates(night).get(passed) else return []
  lead = snapshot_dates(night).size - 1 - passed
  price = track.rate_on(night - lead, lead)
  snapshot_lines(hotel, night, passed, room)
    + if price == missing {
      []
    } else {
      line_for(start, snapshot, date.month_days.first() else 0, price)
    }
}

spec fn line_for(start: Start, snapshot: DateWords, month_day: u64, price: Rate) -> [u8] {
  start.bytes[..start.snapshot_at]
    + snapshot.text()
    + start.bytes[start.snapshot_at + 10..start.size]
    + bytes_of(month_day)[..month_day_size]
    + price.spelled()
    + ['\n']
}

spec fn DateWords.text(self) -> [u8] { bytes_of(@first)[..2] + bytes_of(@last) }
