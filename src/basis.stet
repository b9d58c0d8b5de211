// What a room's prices are told against, and how an archive stores that. Numbers are LEB128.
//
//   0 and a ladder:                a count, and then each rung's height above the last, in cents
//   1 and a link by an amount:     the parent's place among the hotel's rooms, and cents
//   2 and a link by a percentage:  the parent's place, basis points, a Unit and a Rounding
import cursor { Cursor }
import leb128
import ./forest { Forest }
import ./ladder { Ladder }
import ./markup { BasisPoints, Markup, Percent, Rounding, Unit }
import ./rate { Cents }

// The bytes aren't something that the packer writes.
pub data Damaged {}

// A room either has a ladder of its own, or follows another room.
pub type Basis = own(Ladder) | linked(Link)
pub data Link { parent: Size, markup: Markup }

// `ladders` has one for each room of the hotel, but only the parent's is read.
pub fn Basis.ladder(self, ladders: [Ladder]) -> Ladder {
  match self {
    :own(own) => own
    :linked(link) => link.ladder(ladders[link.parent])
  }
}

pub fn Link.ladder(self, parents: Ladder) -> Ladder {
  Ladder.of(parents.rungs.filter_map(rung => @markup.apply(rung)))
}

pub fn put(edit out: List<u8>, number: Int) { leb128.put(edit out, u64(number)) }

pub fn put_all(edit out: List<u8>, numbers: [Int]) {
  for number in numbers { put(edit out, number) }
}

pub fn put_basis(edit out: List<u8>, basis: Basis) {
  match basis {
    :own(own) => {
      put_all(edit out, [0, own.rungs.size])
      for i, rung in own.rungs {
        put(edit out, if i == 0 { rung } else { rung - own.rungs[i - 1] })
      }
    }
    :linked(Link { parent, markup: :amount(cents) }) => put_all(edit out, [1, parent, cents])
    :linked(Link { parent, markup: :percent(percent) }) => {
      put_all(edit out, [2, parent, percent.points, Int(percent.unit), Int(percent.rounding)])
    }
  }
}

pub fn read_basis(edit input: Cursor) -> Basis {
  claim input.remaining() <= old input.remaining()

  kind = input.varint()
  if kind == 0 { return :own(read_ladder(edit input)) }
  parent = input.varint_size()
  markup = match kind {
    1 => Markup.amount(Cents.of(input.varint()) else fail Damaged {})
    2 => Markup.percent(read_percent(edit input))
    else => fail Damaged {}
  }

  :linked(Link { parent, markup })
}

fn read_percent(edit input: Cursor) -> Percent {
  points = BasisPoints.of(input.varint()) else fail Damaged {}
  unit = Unit.all.get(input.varint_size()) else fail Damaged {}
  rounding = Rounding.all.get(input.varint_size()) else fail Damaged {}
  Percent { points, unit, rounding }
}

fn read_ladder(edit input: Cursor) -> Ladder {
  var rungs = List<Cents>(), rung: Cents = 0
  for _ in 0..input.varint_size() {
    rung = Cents.of(i128(rung) + input.varint()) else fail Damaged {}
    rungs.push(rung)
  }

  Ladder.of(rungs)
}

// Fails if a link is to a room that isn't there, or closes a circle.
pub fn forest_of(bases: [Basis]) -> Forest fails Damaged {
  // Every link that's accepted is in a Forest, which can't hold a circle.
  claim if succeeds {
    result.nodes.size == bases.size and every room in 0..bases.size {
      if bases[room] is :linked(link) {
        link.parent < bases.size and result.nodes[room].parent == link.parent
      }
    }
  }

  var forest = Forest.new(bases.size)
  for room, basis in bases {
    :linked(link) = basis else continue
    if link.parent >= bases.size or not forest.link(room, link.parent) { fail Damaged {} }
  }

  forest
}
