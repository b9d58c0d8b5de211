// Four weeks of one room's nights, as the rate that each opened at and the changes since.
//
// Like a sheet, a page has a column for each night, and a row for each day on which a snapshot
// could have priced one of them. But few rates change from one row to the next, and it only keeps
// those.
part proofs/page

import ./history { first_day, first_monday, last_day, max_lead }
import ./rate { Rate, missing }

// Wider pages pack better, and narrower ones make it quicker to pull out a night.
pub const page_nights = 4 * 7
pub const page_rows = max_lead + page_nights

// A snapshot that's taken near the end of the calendar looks past it, though it finds no rates
// there.
pub type Night = Int where first_day <= it <= last_day + max_lead

pub type PageNumber = Int where 0 <= it <= (last_day + max_lead - first_monday) / page_nights
pub type Column = Int where 0 <= it < page_nights

pub fn page_of(night: Night) -> PageNumber { (night - first_monday) / page_nights }

pub fn first_night(number: PageNumber) -> Int { first_monday + number * page_nights }

pub fn column_of(night: Night) -> Column {
  claim first_night(page_of(night)) + result == night

  (night - first_monday) % page_nights
}

// A row and a column. Cells are in order of their snapshots, and then of their nights.
pub type Cell = Int where 0 <= it < cell_count
pub const cell_count = 1 << 14

// This leaves room for a few columns that aren't used, so that finding one takes no division.
pub const row_stride = 32

pub fn cell_at(column: Column, lead: history.Lead) -> Cell {
  claim result % row_stride == column and lead_at(result) == lead

  (column + max_lead - lead) * row_stride + column
}

pub fn lead_at(cell: Cell) -> Int { cell % row_stride + max_lead - cell / row_stride }

// A cell in the low 14 bits, and its new rate's number in the rest. A rate that's too dear for that
// is in its page's list, and the numbers from `first_dear` on are places in that list.
pub type Change { bits: u32 }

Change is Equal

const first_dear = (1 << 32) / cell_count - cell_count

pub fn Change.cell(self) -> Cell { Int(@bits) % cell_count }

pub type Page {
  pub readonly number: PageNumber,
  pub openings: [Rate; page_nights] = [missing; page_nights],
  pub readonly changes: List<Change> = [],  // in order of their cells
  dear: List<Rate> = [],
}
  claim every change in @changes { Int(change.bits) / cell_count < first_dear + @dear.size }
  claim every j in 0..@changes.size, i in 0..j { @changes[i].cell() < @changes[j].cell() }

Page is Equal

pub fn Page.new(number: PageNumber) -> Page { Page { number } }

// What a page says of a night on a day: the last change by then, or else the night's opening.
pub spec fn Page.rate_on(self, day: Int, column: Int) -> Rate {
  @changed_by(day, column) else @openings.get(column) else missing
}

pub spec fn Page.changed_by(self, day: Int, column: Int) -> Rate? {
  last_change(@listed(), @end_of(day), column)
}

// The first cell that's for a later day.
pub spec fn Page.end_of(self, day: Int) -> Int {
  (day + max_lead + 1 - first_night(@number)) * row_stride
}

// The cell doesn't come after those of the changes so far.
pub data OutOfOrder {}

pub inline fn Page.push(edit self, cell: Cell, rate: Rate) fails OutOfOrder {
  claim @number == old @number and @openings == old @openings
  claim if succeeds { @listed() == (old self).listed() + [Listed { cell, rate }] }

  if @changes.last() is some(last) and last.cell() >= cell { fail OutOfOrder {} }
  var number = rate.number()
  if number >= first_dear {
    if @dear.size >= cell_count { fail OutOfOrder {} }
    number = first_dear + @dear.size
    @dear.push(rate)
  }

  @changes.push(Change { bits: u32(number * cell_count + cell) })
}

// The change has to be one of this page's.
pub inline fn Page.rate_of(self, change: Change) -> Rate {
  number = Int(change.bits) / cell_count
  if number < first_dear { Rate.numbered(number) } else { @dear[number - first_dear] }
}

// Returns none if the rate doesn't change in that cell.
pub fn Page.change_in(self, cell: Cell) -> Rate? {
  found = try @changes.get(@changes.partition_point(change => change.cell() < cell))
  if found.cell() == cell { @rate_of(found) } else { none }
}

pub fn Page.rate_in(self, cell: Cell) -> Rate {
  claim result
    == (last_change(@listed(), cell + 1, cell % row_stride) else @openings[cell % row_stride])

  column = cell % row_stride
  so_far = @changes[..@changes.partition_point(change => change.cell() <= cell)]
  proof is_last_change(
    @listed(),
    cell + 1,
    column,
    so_far.find_last_where(change => change.cell() % row_stride == column) else -1,
  )
  last =
    so_far.last_where(change => change.cell() % row_stride == column) else return @openings[column]
  @rate_of(last)
}

// Returns whether it has no change on a later day, or to a later night.
pub fn Page.is_quiet_after(self, last_snapshot: history.Day, last_night: Night) -> Bool {
  claim every day: Int, column: Int {
    if result and day >= last_snapshot {
      @changed_by(day, column) == @changed_by(last_snapshot, column)
    }
  } by {
    same_changes(@listed(), @end_of(day), @end_of(last_snapshot), column)
  }

  claim every day: Int, column: Int {
    if result and first_night(@number) + column > last_night { @changed_by(day, column) is none }
  }

  end = (last_snapshot + max_lead + 1 - first_night(@number)) * row_stride
  last_column = last_night - first_night(@number)
  if @changes.last() is some(last) and last.cell() >= end { return false }
  last_column >= row_stride or @changes.all(change => change.cell() % row_stride <= last_column)
}

// Gives back the room that was kept for more changes.
pub fn Page.shrink(edit self) {
  claim self == old self

  @changes.shrink_to_fit()
  @dear.shrink_to_fit()
}
