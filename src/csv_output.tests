import time
import ./csv_input
import ./group { Group }
import ./history { Nights, Room, all_nights }
import ./samples { Run, busy_room, monday, room_from }

fn written(hotels: [Hotel], nights: Nights) -> Text {
  var out = Sink.kept([]), writer = Writer.new(), text = List<u8>()
  for hotel in hotels {
    if nights.first < nights.last {
      writer.write(hotel, nights, edit out, bytes => text.extend(bytes))
    } else {
      out.add(night_lines(hotel, nights.first).text())
    }
  }

  out.flush(bytes => text.extend(bytes))
  text.into_text() else panic("the output is UTF-8")
}

fn rewritten(lines: [u8], nights: Nights) -> Text {
  var group = Group.new(), batch = csv_input.Batch.new()
  batch.add_lines(lines, csv_input.Layout.of(header) else panic("the header is good"))
  batch.add_to(edit group)
  written(group.into_hotels(), nights)
}

// The plain version, which looks up each price and has the library spell each line.
fn plainly_written(rooms: [Room], nights: Nights) -> Text {
  var out = ""
  for day in Set.of(rooms.flat_map(room => room.snapshots())).keys().sorted() {
    for room in rooms {
      for night in max(day, nights.first)..=min(day + max_lead, nights.last) {
        price = room.rate(night, night - day)
        if price == missing { continue }
        (snapshot, date) = (time.Date.from_day_number(day), time.Date.from_day_number(night))
        cell = if price.cents() is some(cents) { rate.cents_text(cents) } else { "closed" }
        csv.add_exact_row(
          edit out,
          ["Quay", "{snapshot}", room.name, "{date}", cell],
          ',',
          line_ending: :lf,
        )
      }
    }
  }

  out
}

fn expect_plain_lines(rooms: [Room], nights: Nights) {
  hotel = Hotel { name: "Quay", tracks: rooms.map(room => Track.of(room)) }
  expect written([hotel, hotel], nights) == plainly_written(rooms, nights).repeat(2)
}

test "any rooms are written as the plain version writes them" (runs: [List<Run>; 2], padding: u8) {
  rooms = [room_from("a", runs[0]), room_from("b, {"b".repeat(padding % 64)}", runs[1])]
  expect_plain_lines(rooms, all_nights)
  for day in rooms[0].snapshots().first_items(4) {
    for lead in [0, 3, 360] {
      if Day.of(day + lead) is some(night) {
        expect_plain_lines(rooms, Nights { first: night, last: night })
        expect_plain_lines(rooms, all_nights.overlap(night - 2, night + 2))
      }
    }
  }
}

test "so is a history that takes several batches" {
  rooms = [busy_room("double", 1, 100, 365), busy_room("twin", 2, 95, 365)]
  expect_plain_lines(
    rooms,
    each(
      all_nights,
      Nights { first: monday + 200, last: monday + 200 },
      Nights { first: monday + 30, last: monday + 400 },
    ),
  )
}

const in_order = """
  Alp,2027-01-02,twin,2027-01-02,80.00
  Quay,2027-01-01,king,2027-01-02,0.00
  Quay,2027-01-01,king,2028-01-01,120.05
  Quay,2027-01-01,twin,2027-01-01,closed
  Quay,2027-01-02,king,2027-01-02,closed

  """

test "lines come out in order of hotel, snapshot, room and night" {
  expect rewritten(in_order.lines().reversed().join("\n") + "\n", all_nights) == in_order
}

test "only the nights that were asked for come out" {
  night = 20_820  // 2027-01-02
  expect rewritten(in_order, Nights { first: night, last: night }).lines()
    == [0, 1, 4].map(i => in_order.lines()[i])
}

test "odd names, and the ends of the calendar" {
  line = each(
    "\"Zoë, Quay\",2027-01-01,\"6\"\" bed\",2027-01-01,1.00\n",
    " Quay ,0000-01-01,=twin,0000-01-01,1.00\n",
    "Quay,9999-12-31,twin,9999-12-31,1.00\n",
  )

  expect rewritten(line, all_nights) == line
}
