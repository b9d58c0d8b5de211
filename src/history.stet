// Snapshots, lined up by night of stay.
//
// A room's history is a set of sheets. A sheet has a column for each of 91 nights, and a row for
// each day on which a snapshot could have priced one of them. So a night stays in one column while
// the days go by, and a row is usually much like the one above it.
//
// This plain form is for lines that come out of order, the format's first version, and tests. Most
// of the work is done on track.stet's, which has only the changes.
import time
import ./rate { Cents, Rate, missing }

pub type Day = time.DayNumber

pub const first_day = -719_528  // 0000-01-01
pub const last_day = 2_932_896  // 9999-12-31

// How many days a night is after its snapshot.
pub const max_lead = 365
pub type Lead = Int where 0 <= it <= max_lead

// The format's first version fixed this. A sheet is a whole number of weeks from a Monday, so a
// column gives the weekday.
pub const sheet_nights = 13 * 7
pub const sheet_rows = max_lead + sheet_nights
pub const first_monday = first_day - 5

pub type SheetNumber = Int where 0 <= it <= (last_day - first_monday) / sheet_nights
pub type Column = Int where 0 <= it < sheet_nights
pub type RowNumber = Int where 0 <= it < sheet_rows

pub fn sheet_of(night: Day) -> SheetNumber { (night - first_monday) / sheet_nights }

pub fn column_of(night: Day) -> Column {
  claim night_at(sheet_of(night), result) == night

  (night - first_monday) % sheet_nights
}

// The first and last sheets overhang the calendar, so these may not be Days.
pub fn night_at(sheet: SheetNumber, column: Column) -> Int {
  first_monday + sheet * sheet_nights + column
}

pub fn snapshot_at(sheet: SheetNumber, row: RowNumber) -> Int {
  night_at(sheet, 0) - max_lead + row
}

pub fn lead_at(row: RowNumber, column: Column) -> Int { column + max_lead - row }

pub fn row_of(night: Day, lead: Lead) -> RowNumber {
  claim snapshot_at(sheet_of(night), result) == night - lead

  column_of(night) + max_lead - lead
}

// A range of nights, which includes both ends.
pub data Nights { first: Day, last: Day }

pub const all_nights = Nights { first: first_day, last: last_day }

pub fn Nights.of_sheet(sheet: SheetNumber) -> Nights {
  all_nights.overlap(night_at(sheet, 0), night_at(sheet, sheet_nights - 1))
}

pub fn Nights.overlap(self, first: Int, last: Int) -> Nights {
  require first <= @last, @first <= last

  Nights { first: max(@first, first), last: min(@last, last) }
}

pub type Row = [Rate; sheet_nights]

// A row is none if its snapshot has none of the sheet's nights.
pub data Sheet { rows: List<Box<Row>?> } where rows.size == sheet_rows

pub fn Sheet.new() -> Sheet { Sheet { rows: List.filled_by(sheet_rows, _ => none) } }

pub data Room { name: Text, sheets: Map<SheetNumber, Sheet> = Map() }

pub spec fn is_rising(days: [Day]) -> Bool {
  every j in 0..days.size, i in 0..j { days[i] < days[j] }
}

// Returns the days on which it has a rate, in order.
pub fn Room.snapshots(self) -> List<Day> {
  claim is_rising(result)
  claim every day: Day, lead: Lead { @rate_on(day, lead) == missing or result.has(day) }

  var days = Set<Day>()
  for number, sheet in @sheets {
    invariant every done, other in @sheets {
      _rest.has(done) or has_rows(days, done, other, sheet_rows)
    }

    spec before = days
    for row, rates in sheet.rows {
      invariant days.has_all(before) and has_rows(days, number, sheet, row)

      if rates is not none { days.add(snapshot_at(number, row)) }
    }
  }

  days.keys().sorted()
}

// It has the day of each of the sheet's first `count` rows that has any rates.
spec fn has_rows(days: Set<Day>, number: SheetNumber, sheet: Sheet, count: Int) -> Bool {
  every row in 0..min(count, sheet_rows) {
    day = snapshot_at(number, row)
    sheet.rows[row] is none or (first_day <= day <= last_day and days.has(day))
  }
}

// One line of a snapshot.
pub data Quote { night: Day, lead: Lead, rate: Rate }

pub fn Room.rate(self, night: Day, lead: Lead) -> Rate {
  sheet = @sheets.get(sheet_of(night)) else return missing
  row = sheet.rows[row_of(night, lead)] else return missing
  row.value[column_of(night)]
}

// The same by its snapshot's day, as a track has it.
pub spec fn Room.rate_on(self, day: Day, lead: Lead) -> Rate {
  if day + lead <= last_day { @rate(day + lead, lead) } else { missing }
}

pub fn Room.set_row(edit self, number: SheetNumber, row: RowNumber, rates: Row) {
  claim @name == old @name
  claim every day: Day, lead: Lead {
    is_set =
      day + lead <= last_day and sheet_of(day + lead) == number and day == snapshot_at(number, row)
    @rate_on(day, lead)
      == if is_set { rates[column_of(day + lead)] } else { (old self).rate_on(day, lead) }
  }

  @sheets.get_or_insert_by(number, () => Sheet.new()).rows[row] = Box.of(rates)
}

// Returns false if the room already has a rate for that snapshot and night.
pub fn Room.add(edit self, quote: Quote) -> Bool {
  claim result == ((old self).rate(quote.night, quote.lead) == missing)

  // It sets that one rate, and never changes another.
  claim every night: Day, lead: Lead {
    is_added = result and night == quote.night and lead == quote.lead
    @rate(night, lead) == if is_added { quote.rate } else { (old self).rate(night, lead) }
  }

  edit sheet = @sheets.get_or_insert_by(sheet_of(quote.night), () => Sheet.new())
  edit slot = sheet.rows[row_of(quote.night, quote.lead)]
  if slot is none { slot = Box.of([missing; sheet_nights]) }
  edit row = slot else panic("the row was just made")
  edit cell = row.value[column_of(quote.night)]
  if cell != missing { return false }
  cell = quote.rate
  true
}

pub fn Room.sheet_numbers(self) -> List<SheetNumber> { @sheets.keys().sorted() }

// How far ahead a room's snapshots look.
pub data Leads { nearest: Lead, furthest: Lead }

pub spec fn Leads.covers(self, lead: Int) -> Bool { @nearest <= lead <= @furthest }

pub fn Leads.joined(self, other: Leads) -> Leads {
  Leads { nearest: min(@nearest, other.nearest), furthest: max(@furthest, other.furthest) }
}

// Returns those of the leads that go from the day to one of the nights, unless none does.
pub fn Leads.reaching(self, day: Day, nights: Nights) -> Leads? {
  claim every lead: Lead {
    (result is some(leads) and leads.covers(lead))
      == (@covers(lead) and nights.first <= day + lead <= nights.last)
  }

  (nearest, furthest) = (max(@nearest, nights.first - day), min(@furthest, nights.last - day))
  if nearest <= furthest { Leads { nearest, furthest } } else { none }
}

pub fn Room.leads(self) -> Leads {
  var nearest = max_lead, furthest = 0
  for _, sheet in @sheets {
    for row, slot in sheet.rows {
      rates = slot else continue
      first = rates.value.find_where(rate => rate != missing) else continue
      last = rates.value.find_last_where(rate => rate != missing) else continue
      nearest = min(nearest, lead_at(row, first))
      furthest = max(furthest, lead_at(row, last))
    }
  }

  Leads { nearest, furthest }
}

// A night that was given a price that it didn't have in the snapshot before.
pub data Change { night: Day, lead: Lead, cents: Cents }

// Neighboring nights that change to one price together count once, since that was one decision.
pub fn Room.price_changes(self) -> List<Change> {
  var changes = List<Change>()
  for number in @sheet_numbers() {
    var above = [missing; sheet_nights]
    for row, slot in @sheets[number].rows {
      rates = slot else continue
      var to_the_left = missing
      for column, now in rates.value {
        changed_to = if now != above[column] { now } else { missing }
        if changed_to != to_the_left and changed_to.cents() is some(cents) {
          changes.push(Change {
            night: night_at(number, column),
            lead: lead_at(row, column),
            cents,
          })
        }

        to_the_left = changed_to
      }

      above = rates.value
    }
  }

  changes
}

// There's already a rate for the quote's snapshot and night.
pub data Duplicate { hotel: Text, room: Text, quote: Quote }
