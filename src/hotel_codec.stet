// A hotel's part of an archive, which is a record for each of its rooms. Numbers are LEB128.
//
//   name     its size, and then UTF-8
//   leads    the nearest and the furthest
//   ladder   a count, and then each rung's height above the last, in cents
//   sheets   a count, and then for each: its number's distance from the last, its size, its bytes

import cursor { Cursor }
import leb128
import parallel
import ./history { Lead, Leads, Nights, Room, SheetNumber, sheet_of }
import ./ladder { Ladder }
import ./rate { Cents }
import ./sheet_codec { Plan }

// The bytes aren't something that the packer writes.
pub data Damaged {}

pub fn encode_room(room: Room, plan: Plan) -> List<u8> {
  var out = List<u8>()
  cursor.put_length_prefixed(edit out, room.name)
  put(edit out, plan.leads.nearest)
  put(edit out, plan.leads.furthest)
  put_ladder(edit out, plan.ladder)

  numbers = room.sheet_numbers()
  coded =
    parallel.map(numbers, number => sheet_codec.encode(room.sheets[number], number, plan, none))
  put(edit out, numbers.size)
  for i, number in numbers {
    put(edit out, if i == 0 { number } else { number - numbers[i - 1] })
    cursor.put_length_prefixed(edit out, coded[i])
  }

  out
}

fn put(edit out: List<u8>, number: Int) { leb128.put(edit out, u64(number)) }

fn put_ladder(edit out: List<u8>, ladder: Ladder) {
  put(edit out, ladder.rungs.size)
  for i, rung in ladder.rungs {
    put(edit out, if i == 0 { rung } else { rung - ladder.rungs[i - 1] })
  }
}

// A room whose sheets haven't been decoded yet.
pub data Record { name: Text, plan: Plan, sheets: List<CodedSheet>, size: Size }
pub data CodedSheet { number: SheetNumber, bytes: [u8] }

pub fn read_records(bytes: [u8]) -> List<Record> fails Damaged {
  var input = cursor.new(bytes), records = List<Record>()
  while not input.is_at_end() {
    records.push(read_record(edit input) catch _ { fail Damaged {} })
  }

  records
}

fn read_record(edit input: Cursor) -> Record {
  start = input.position()
  name = input.length_prefixed().utf8() else fail Damaged {}
  nearest = Lead.of(input.varint()) else fail Damaged {}
  furthest = Lead.of(input.varint()) else fail Damaged {}
  plan = Plan { leads: Leads { nearest, furthest }, ladder: read_ladder(edit input) }

  var sheets = List<CodedSheet>(), number: SheetNumber = 0
  for i in 0..input.varint_size() {
    distance = input.varint_size()
    if i > 0 and distance == 0 { fail Damaged {} }
    number = SheetNumber.of(number + distance) else fail Damaged {}
    sheets.push(CodedSheet { number, bytes: input.length_prefixed() })
  }

  Record { name, plan, sheets, size: input.position() - start }
}

fn read_ladder(edit input: Cursor) -> Ladder {
  var rungs = List<Cents>(), rung: Cents = 0
  for _ in 0..input.varint_size() {
    rung = Cents.of(i128(rung) + input.varint()) else fail Damaged {}
    rungs.push(rung)
  }

  Ladder.of(rungs)
}

// Decodes just the sheets that have any of those nights.
pub fn decode_rooms(bytes: [u8], nights: Nights) -> List<Room> fails Damaged {
  var rooms = List<Room>()
  for record in read_records(bytes) {
    wanted = record.sheets.filter(coded => {
      sheet_of(nights.first) <= coded.number <= sheet_of(nights.last)
    })

    sheets = parallel.map(wanted, coded => {
      (
        coded.number,
        sheet_codec.decode(coded.bytes, coded.number, record.plan, none) else fail Damaged {},
      )
    })

    var room = Room { name: record.name }
    for (number, sheet) in take sheets { room.sheets[number] = sheet }
    rooms.push(room)
  }

  rooms
}
