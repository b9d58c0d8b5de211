import ./history { Room }
import ./markup { Markup }
import ./moves { all_columns }
import ./rate { Rate }
import ./samples { Run, busy_room, levels, room_from, room_of }
import ./track { Track }

// Returns the room's size in bytes, having checked that each of its pages comes back.
fn checked_size(room: Room, rungs: [Cents]) -> Int {
  Track.of(room).pages.sum(page => {
    bytes = encode(tokens_of(page, Ladder.of(rungs), none), usual_model)
    expect decode(bytes, page.number, all_columns, usual_model, Ladder.of(rungs), none) == page
    bytes.size
  })
}

test "decoding undoes encoding" (runs: List<Run>, has_ladder: Bool) {
  _ = checked_size(room_from("double", runs), if has_ladder { levels } else { [] })
}

test "decoding undoes encoding, however little a room follows its parent" (
  runs: List<Run>,
  parent_runs: List<Run>,
  markup: Markup,
) {
  parent = Track.of(room_from("double", parent_runs + runs))
  ladder = Ladder.of(levels)
  for page in Track.of(room_from("suite", runs)).pages {
    guide = Guide { page: try parent.page(page.number), markup }
    bytes = encode(tokens_of(page, ladder, guide), usual_model)
    expect decode(bytes, page.number, all_columns, usual_model, ladder, guide) == page
  }
}

test "every price changes every day, by amounts of every size" {
  room = room_of("double", 40, 60, (day, night) => Rate.of((day % 2) << (night % 57)))
  _ = checked_size(room, [])
}

test "a ladder makes moves cheaper" {
  room = busy_room("double", 1, 200, 60)
  expect 3 * checked_size(room, levels) < 2 * checked_size(room, [])
}

test "each cell that can have a rate has a place of its own" {
  cells = List
    .filled_by(page_rows * row_stride, cell => cell)
    .filter(cell => cell % row_stride < page_nights and page.lead_at(cell) >= 0)
  for place, cell in cells { expect place_of(cell) == place and cell_of(place) == cell }
  expect cell_of(cells.size) is none
}

test "any bytes are decoded or refused" (bytes: List<u8>, number: PageNumber) {
  found = decode(bytes, number, all_columns, usual_model, Ladder.of(levels), none) else return
  expect found.changes.is_sorted_by(change => change.cell())
}
