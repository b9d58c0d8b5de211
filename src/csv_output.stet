// Writes a hotel's history as CSV, in order of snapshot, room and night.
import csv
import parallel
import time
import ./history { Day, Hotel, Nights, column_of, max_lead, row_of, sheet_of }
import ./rate

pub const header = "hotel,snapshot,room,night,price\n"

const snapshots_at_once = 32

// Passes `add` the hotel's lines for those nights, a snapshot at a time.
pub fn write_hotel<E>(hotel: Hotel, nights: Nights, add: fn([u8]) fails E) {
  hotel_cell = quoted(hotel.name)
  room_cells = hotel.rooms.map(room => quoted(room.name))
  for days in hotel.snapshots().chunks(snapshots_at_once) {
    texts = parallel.map(days, day => {
      starts = room_cells.map(cell => "{hotel_cell},{time.Date.from_day_number(day)},{cell},")
      snapshot_lines(hotel, day, nights, starts)
    })

    for text in texts { add(text) }
  }
}

// `starts` has the first three cells of each room's lines.
fn snapshot_lines(hotel: Hotel, day: Day, nights: Nights, starts: [Text]) -> List<u8> {
  first = max(day, nights.first)
  last = min(day + max_lead, nights.last)
  var out = List<u8>()
  if first > last { return out }

  dates = List.filled_by(last + 1 - first, i => "{time.Date.from_day_number(first + i)},")
  for index, room in hotel.rooms {
    for number in sheet_of(first)..=sheet_of(last) {
      sheet = room.sheets.get(number) else continue
      shown = Nights.of_sheet(number).overlap(first, last)
      row = sheet.rows[row_of(shown.first, shown.first - day)] else continue
      for night in shown.first..=shown.last {
        price = row.value[column_of(night)]
        if price == rate.missing { continue }
        out.extend(starts[index])
        out.extend(dates[night - first])
        price.write(edit out)
        out.push('\n')
      }
    }
  }

  out
}

fn quoted(name: Text) -> Text {
  var line = ""
  csv.add_exact_row(edit line, [name], ',', line_ending: :lf)
  line.trim_suffix("\n")
}
