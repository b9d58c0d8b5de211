import /src/history { Room }
import /src/rate { Rate }
import /src/samples { Run, busy_room, levels, room_from, room_of }

// Returns the room's size in bytes, having checked that each of its sheets comes back.
fn checked_size(room: Room, rungs: [Cents]) -> Int {
  plan = Plan { leads: room.leads(), ladder: Ladder.of(rungs) }
  var size = 0
  for number, sheet in room.sheets {
    bytes = encode(sheet, number, plan, none)
    expect decode(bytes, number, plan, none) == sheet
    size += bytes.size
  }

  size
}

test "decoding undoes encoding" (runs: List<Run>, has_ladder: Bool) {
  _ = checked_size(room_from("double", runs), if has_ladder { levels } else { [] })
}

test "decoding undoes encoding, however little a room follows its parent" (
  runs: List<Run>,
  parent_runs: List<Run>,
  markup: Markup,
) {
  room = room_from("suite", runs)
  parent = room_from("double", parent_runs + runs)
  plan = Plan { leads: room.leads(), ladder: Ladder.of(levels) }
  for number, sheet in room.sheets {
    guide = Guide { sheet: parent.sheets[number], markup }
    expect decode(encode(sheet, number, plan, guide), number, plan, guide) == sheet
  }
}

test "prices that never change cost a few bytes a sheet" {
  room = room_of("double", 100, 365, (_, night) => Rate.of(levels[Int(night % 7 >= 5)]))
  expect checked_size(room, levels) < 25 * room.sheets.size
}

test "a ladder makes moves cheaper" {
  room = busy_room("double", 1, 200, 60)
  expect 2 * checked_size(room, levels) < checked_size(room, [])
}

test "any bytes are decoded or refused" (bytes: List<u8>, number: SheetNumber, leads: Leads) {
  sheet = decode(bytes, number, Plan { leads, ladder: Ladder.of(levels) }, none) else return
  for row, rates in sheet.rows {
    if rates is not none {
      expect history.Day.of(history.snapshot_at(number, row)) is not none
    }
  }
}
