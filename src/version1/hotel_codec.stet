// A hotel's part of an archive in the format's first version. The program only reads those now, and
// the code that writes them is kept to test that with.
//
// It's a record for each of the hotel's rooms. Numbers are LEB128.
//
//   name     its size, and then UTF-8
//   leads    the nearest and the furthest
//   basis    as src/basis.stet describes
//   sheets   a count, and then for each: its number's distance from the last, its size, its bytes

import cursor { Cursor }
import parallel
import /src/basis { Basis, Damaged, forest_of, put, put_all, put_basis, read_basis }
import /src/history { Lead, Leads, Nights, Room, SheetNumber, sheet_of }
import /src/ladder { Ladder }
import ./sheet_codec { Guide, Plan }

fn guide_for(basis: Basis, rooms: [Room], number: SheetNumber) -> Guide? {
  :linked(link) = basis else return none
  Guide { sheet: try rooms[link.parent].sheets.get(number), markup: link.markup }
}

// Returns the record for one of `rooms`, with all that its basis costs.
pub fn encode_room(room: Room, basis: Basis, rooms: [Room], ladders: [Ladder]) -> List<u8> {
  plan = Plan { leads: room.leads(), ladder: basis.ladder(ladders) }
  numbers = room.sheet_numbers()
  coded = parallel.map(numbers, number => {
    sheet_codec.encode(room.sheets[number], number, plan, guide_for(basis, rooms, number))
  })

  var out = List<u8>()
  cursor.put_length_prefixed(edit out, room.name)
  put_all(edit out, [plan.leads.nearest, plan.leads.furthest])
  put_basis(edit out, basis)
  put(edit out, numbers.size)
  for i, number in numbers {
    put(edit out, if i == 0 { number } else { number - numbers[i - 1] })
    cursor.put_length_prefixed(edit out, coded[i])
  }

  out
}

// A room whose sheets haven't been decoded yet.
pub data Record { name: Text, leads: Leads, basis: Basis, sheets: List<CodedSheet>, size: Size }
pub data CodedSheet { number: SheetNumber, bytes: [u8] }

pub fn read_records(bytes: [u8]) -> List<Record> fails Damaged {
  var input = cursor.new(bytes), records = List<Record>()
  while not input.is_at_end() {
    decreases input.remaining()

    records.push(read_record(edit input) catch _ { fail Damaged {} })
  }

  records
}

fn read_record(edit input: Cursor) -> Record {
  claim if succeeds { input.remaining() < old input.remaining() }

  start = input.position()
  name = input.length_prefixed().utf8() else fail Damaged {}
  nearest = Lead.of(input.varint()) else fail Damaged {}
  furthest = Lead.of(input.varint()) else fail Damaged {}
  basis = read_basis(edit input)

  var sheets = List<CodedSheet>(), number: SheetNumber = 0
  for i in 0..input.varint_size() {
    distance = input.varint_size()
    if i > 0 and distance == 0 { fail Damaged {} }
    number = SheetNumber.of(number + distance) else fail Damaged {}
    sheets.push(CodedSheet { number, bytes: input.length_prefixed() })
  }

  Record { name, leads: Leads { nearest, furthest }, basis, sheets, size: input.position() - start }
}

// Decodes just the sheets that have any of those nights.
pub fn decode_rooms(bytes: [u8], nights: Nights) -> List<Room> fails Damaged {
  // Even bytes that were forged to pass the checksum can't crash it or make it loop forever.
  claim never panics
  claim terminates

  // Nothing is unpacked unless its links have been found to have no circle.
  claim if succeeds {
    any read_records(input) returned found {
      input == bytes and forest_of(bases: found.map(record => record.basis)) returned _
    }
  }

  records = read_records(bytes)
  var rooms = records.map(record => Room { name: record.name })
  var ladders = List.filled(records.size, Ladder.of([]))
  for index in forest_of(records.map(record => record.basis)).parents_first() {
    record = records[index]
    plan = Plan { leads: record.leads, ladder: record.basis.ladder(ladders) }
    wanted = record.sheets.filter(coded => {
      sheet_of(nights.first) <= coded.number <= sheet_of(nights.last)
    })

    sheets = parallel.map(wanted, coded => {
      guide = guide_for(record.basis, rooms, coded.number)
      (
        coded.number,
        sheet_codec.decode(coded.bytes, coded.number, plan, guide) else fail Damaged {},
      )
    })

    for (number, sheet) in take sheets { rooms[index].sheets[number] = sheet }
    ladders[index] = plan.ladder
  }

  rooms
}
