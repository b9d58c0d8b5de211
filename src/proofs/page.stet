// A page's changes as a plain list, and which of them gives a night's rate.
part of page

pub spec data Listed { cell: Cell, rate: Rate }

pub spec fn Page.listed(self) -> [Listed] {
  claim result.size == @changes.size
  claim every i in 0..result.size {
    result[i].cell == @changes[i].cell() and result[i].rate == @rate_of(@changes[i])
  }

  unpacked(@changes, @dear)
}

spec fn unpacked(changes: [Change], dear: [Rate]) -> [Listed] {
  changes.map(change => {
    number = Int(change.bits) / cell_count
    rate = if number < first_dear {
      Rate.numbered(number)
    } else {
      dear.get(number - first_dear) else missing
    }

    Listed { cell: change.cell(), rate }
  })
}

// The rate of the last change that's in the column, and in a cell before `end`.
pub spec fn last_change(changes: [Listed], end: Int, column: Int) -> Rate? {
  decreases changes.size

  last = changes.last() else return none
  if last.is_for(end, column) { return last.rate }
  last_change(changes[..changes.size - 1], end, column)
}

pub spec fn Listed.is_for(self, end: Int, column: Int) -> Bool {
  @cell < end and @cell % row_stride == column
}

// `found` is the place of that change, or -1.
pub proof fn is_last_change(changes: [Listed], end: Int, column: Int, found: Int) {
  require -1 <= found < changes.size
  require found < 0 or changes[found].is_for(end, column)
  require every i in found + 1..changes.size { not changes[i].is_for(end, column) }
  claim last_change(changes, end, column)
    == if found < 0 { none } else { some(changes[found].rate) }
}

// Only the first `count` changes are in cells before `end`.
pub proof fn ignores_later(changes: [Listed], count: Int, end: Int, column: Int) {
  require 0 <= count <= changes.size
  require every i in 0..changes.size { (changes[i].cell < end) == (i < count) }
  claim last_change(changes, end, column) == last_change(changes[..count], cell_count, column)
}

// No change in the column is in a cell between the two ends.
pub proof fn same_changes(changes: [Listed], end: Int, other_end: Int, column: Int) {
  require every change in changes {
    change.is_for(end, column) == change.is_for(other_end, column)
  }

  claim last_change(changes, end, column) == last_change(changes, other_end, column)
}
