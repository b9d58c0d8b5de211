// A hotel's part of an archive, which is a record for each of its rooms. Numbers are LEB128.
//
//   name     its size, and then UTF-8
//   leads    the nearest and the furthest
//   basis    0 and a ladder:  a count, and then each rung's height above the last, in cents
//            1 and a link by an amount:  the parent's place among the records, and cents
//            2 and a link by a percentage:  the parent's place, basis points, a Unit and a Rounding
//   sheets   a count, and then for each: its number's distance from the last, its size, its bytes

import cursor { Cursor }
import leb128
import parallel
import ./forest { Forest }
import ./history { Lead, Leads, Nights, Room, SheetNumber, sheet_of }
import ./ladder { Ladder }
import ./markup { BasisPoints, Markup, Percent, Rounding, Unit }
import ./rate { Cents }
import ./sheet_codec { Guide, Plan }

// The bytes aren't something that the packer writes.
pub data Damaged {}

// A room either has a ladder of its own, or follows another room.
pub type Basis = own(Ladder) | linked(Link)
pub data Link { parent: Size, markup: Markup }

// `ladders` has one for each room of the hotel, but only the parent's is read.
pub fn Basis.ladder(self, ladders: [Ladder]) -> Ladder {
  match self {
    :own(own) => own
    :linked(link) =>
      Ladder.of(ladders[link.parent].rungs.filter_map(rung => link.markup.apply(rung)))
  }
}

fn Basis.guide(self, rooms: [Room], number: SheetNumber) -> Guide? {
  :linked(link) = self else return none
  Guide { sheet: try rooms[link.parent].sheets.get(number), markup: link.markup }
}

// Returns the record for one of `rooms`, with all that its basis costs.
pub fn encode_room(room: Room, basis: Basis, rooms: [Room], ladders: [Ladder]) -> List<u8> {
  plan = Plan { leads: room.leads(), ladder: basis.ladder(ladders) }
  numbers = room.sheet_numbers()
  coded = parallel.map(numbers, number => {
    sheet_codec.encode(room.sheets[number], number, plan, basis.guide(rooms, number))
  })

  var out = List<u8>()
  cursor.put_length_prefixed(edit out, room.name)
  put_all(edit out, [plan.leads.nearest, plan.leads.furthest])
  put_basis(edit out, basis)
  put(edit out, numbers.size)
  for i, number in numbers {
    put(edit out, if i == 0 { number } else { number - numbers[i - 1] })
    cursor.put_length_prefixed(edit out, coded[i])
  }

  out
}

fn put(edit out: List<u8>, number: Int) { leb128.put(edit out, u64(number)) }

fn put_all(edit out: List<u8>, numbers: [Int]) {
  for number in numbers { put(edit out, number) }
}

fn put_basis(edit out: List<u8>, basis: Basis) {
  match basis {
    :own(own) => {
      put_all(edit out, [0, own.rungs.size])
      for i, rung in own.rungs {
        put(edit out, if i == 0 { rung } else { rung - own.rungs[i - 1] })
      }
    }
    :linked(Link { parent, markup: :amount(cents) }) => put_all(edit out, [1, parent, cents])
    :linked(Link { parent, markup: :percent(percent) }) => {
      put_all(edit out, [2, parent, percent.points, Int(percent.unit), Int(percent.rounding)])
    }
  }
}

// A room whose sheets haven't been decoded yet.
pub data Record { name: Text, leads: Leads, basis: Basis, sheets: List<CodedSheet>, size: Size }
pub data CodedSheet { number: SheetNumber, bytes: [u8] }

pub fn read_records(bytes: [u8]) -> List<Record> fails Damaged {
  var input = cursor.new(bytes), records = List<Record>()
  while not input.is_at_end() {
    decreases input.remaining()

    records.push(read_record(edit input) catch _ { fail Damaged {} })
  }

  records
}

fn read_record(edit input: Cursor) -> Record {
  claim if succeeds { input.remaining() < old input.remaining() }

  start = input.position()
  name = input.length_prefixed().utf8() else fail Damaged {}
  prove input.remaining() < old input.remaining()
  nearest = Lead.of(input.varint()) else fail Damaged {}
  furthest = Lead.of(input.varint()) else fail Damaged {}
  basis = read_basis(edit input)

  var sheets = List<CodedSheet>(), number: SheetNumber = 0
  for i in 0..input.varint_size() {
    distance = input.varint_size()
    if i > 0 and distance == 0 { fail Damaged {} }
    number = SheetNumber.of(number + distance) else fail Damaged {}
    sheets.push(CodedSheet { number, bytes: input.length_prefixed() })
  }

  Record { name, leads: Leads { nearest, furthest }, basis, sheets, size: input.position() - start }
}

fn read_basis(edit input: Cursor) -> Basis {
  kind = input.varint()
  if kind == 0 { return :own(read_ladder(edit input)) }
  parent = input.varint_size()
  markup = match kind {
    1 => Markup.amount(Cents.of(input.varint()) else fail Damaged {})
    2 => Markup.percent(read_percent(edit input))
    else => fail Damaged {}
  }

  :linked(Link { parent, markup })
}

fn read_percent(edit input: Cursor) -> Percent {
  points = BasisPoints.of(input.varint()) else fail Damaged {}
  unit = Unit.all.get(input.varint_size()) else fail Damaged {}
  rounding = Rounding.all.get(input.varint_size()) else fail Damaged {}
  Percent { points, unit, rounding }
}

fn read_ladder(edit input: Cursor) -> Ladder {
  var rungs = List<Cents>(), rung: Cents = 0
  for _ in 0..input.varint_size() {
    rung = Cents.of(i128(rung) + input.varint()) else fail Damaged {}
    rungs.push(rung)
  }

  Ladder.of(rungs)
}

// Fails if a link is to a room that isn't there, or closes a circle.
pub fn forest_of(records: [Record]) -> Forest fails Damaged {
  // Every link that's accepted is in a Forest, which can't hold a circle.
  claim if succeeds {
    result.nodes.size == records.size and every room in 0..records.size {
      if records[room].basis is :linked(link) {
        link.parent < records.size and result.nodes[room].parent == link.parent
      }
    }
  }

  var forest = Forest.new(records.size)
  for room, record in records {
    :linked(link) = record.basis else continue
    if link.parent >= records.size or not forest.link(room, link.parent) { fail Damaged {} }
  }

  forest
}

// Decodes just the sheets that have any of those nights.
pub fn decode_rooms(bytes: [u8], nights: Nights) -> List<Room> fails Damaged {
  // Even bytes that were forged to pass the checksum can't crash it or make it loop forever.
  claim never panics
  claim terminates

  // Nothing is unpacked unless its links have been found to have no circle.
  claim if succeeds {
    any read_records(input) returned found {
      input == bytes and forest_of(records: found) returned _
    }
  }

  records = read_records(bytes)
  var rooms = records.map(record => Room { name: record.name })
  var ladders = List.filled(records.size, Ladder.of([]))
  for index in forest_of(records).parents_first() {
    record = records[index]
    plan = Plan { leads: record.leads, ladder: record.basis.ladder(ladders) }
    wanted = record.sheets.filter(coded => {
      sheet_of(nights.first) <= coded.number <= sheet_of(nights.last)
    })

    sheets = parallel.map(wanted, coded => {
      guide = record.basis.guide(rooms, coded.number)
      (
        coded.number,
        sheet_codec.decode(coded.bytes, coded.number, plan, guide) else fail Damaged {},
      )
    })

    for (number, sheet) in take sheets { rooms[index].sheets[number] = sheet }
    ladders[index] = plan.ladder
  }

  rooms
}
