// Makes a track from a history.Room, and a Room from a track.
part of track

pub fn Track.of(room: Room) -> Track {
  claim result.name == room.name
  claim every day: Day, lead: Lead { result.rate_on(day, lead) == room.rate_on(day, lead) }

  var builder = Builder.new(room.name)
  builder.rebuild(room.leads())
  days = room.snapshots()
  for at, day in days {
    invariant builder.name() == room.name and every later in days[at..] { builder.is_before(later) }
    invariant every done: Day, lead: Lead {
      builder.rate_on(done, lead)
        == if days[..at].has(done) { room.rate_on(done, lead) } else { missing }
    }

    builder.add(day, snapshot_of(room, day))
  }

  builder.finish()
}

fn snapshot_of(room: Room, day: Day) -> Snapshot {
  claim every lead: Lead { result[lead] == room.rate_on(day, lead) }

  var rates = blank
  for number in history.sheet_of(day)..last_sheet(day) + 1 {
    invariant every lead: Lead {
      rates[lead]
        == if is_on_earlier_sheet(day + lead, number) { room.rate_on(day, lead) } else { missing }
    }

    stretch = Stretch.of(day, number)
    if room.sheets.get(number) is some(sheet) and sheet.rows[stretch.row] is some(row) {
      rates[stretch.lead..][..stretch.size].copy_from(row.value[stretch.column..][..stretch.size])
    }
  }

  rates
}

pub fn Track.room(self) -> Room {
  claim result.name == @name
  claim every day: Day, lead: Lead {
    day + lead > last_day or result.rate_on(day, lead) == @rate_on(day, lead)
  }

  var room = Room { name: @name }, replay = Replay.new(self)
  days = days_in(@snapshots)
  for at, day in days {
    invariant room.name == @name and every later in days[at..] { replay.can_reach(self, later) }
    invariant every done: Day, lead: Lead {
      room.rate_on(done, lead)
        == if days[..at].has(done) and done + lead <= last_day {
          @rate_on(done, lead)
        } else {
          missing
        }
    }

    put_snapshot(edit room, day, replay.snapshot(self, day))
  }

  room
}

fn put_snapshot(edit room: Room, day: Day, rates: Snapshot) {
  proved require every lead: Lead { room.rate_on(day, lead) == missing }
  claim room.name == old room.name
  claim every other: Day, lead: Lead {
    room.rate_on(other, lead)
      == if other == day and day + lead <= last_day {
        rates[lead]
      } else {
        (old room).rate_on(other, lead)
      }
  }

  for number in history.sheet_of(day)..last_sheet(day) + 1 {
    invariant every other: Day, lead: Lead {
      room.rate_on(other, lead)
        == if other == day and is_on_earlier_sheet(day + lead, number) {
          rates[lead]
        } else {
          (old room).rate_on(other, lead)
        }
    }

    stretch = Stretch.of(day, number)
    some_rates = rates[stretch.lead..][..stretch.size]
    if some_rates.any(rate => rate != missing) {
      var row = [missing; sheet_nights]
      row[stretch.column..][..stretch.size].copy_from(some_rates)
      room.set_row(number, stretch.row, row)
    }
  }
}

// The last of a Room's sheets that the day's snapshot covers.
fn last_sheet(day: Day) -> SheetNumber { history.sheet_of(min(day + max_lead, last_day)) }

spec fn is_on_earlier_sheet(night: Int, number: Int) -> Bool {
  night <= last_day and night < history.first_monday + number * sheet_nights
}

// The nights of a snapshot that are in one of a Room's sheets.
data Stretch { row: history.RowNumber, column: Size, lead: Lead, size: Size }

inline fn Stretch.of(day: Day, sheet: SheetNumber) -> Stretch {
  nights = history.Nights.of_sheet(sheet).overlap(day, min(day + max_lead, last_day))
  lead = nights.first - day
  (row, column) = (history.row_of(nights.first, lead), history.column_of(nights.first))
  Stretch { row, column, lead, size: nights.last + 1 - nights.first }
}
