// The prices that a command's selectors pick out.
import time
import ./history { Day, Nights, first_day, last_day }

// It includes both ends.
pub data DateRange { first: Day, last: Day } where first <= last

const all_dates = DateRange { first: first_day, last: last_day }

pub DateRange is Shown {
  fn text(self) -> Text {
    "{time.Date.from_day_number(@first)}..{time.Date.from_day_number(@last)}"
  }
}

pub DateRange is FromText {
  misfit = "must be DATE, FIRST..LAST, FIRST.. or ..LAST, and can't run backward"

  fn read(text: Str) -> DateRange? {
    if text == ".." { return none }
    (start, rest) = text.cut_text("..")
    first = if start.is_empty() and rest is not none { first_day } else { try read_day(start) }
    end = rest else start
    last = if end.is_empty() { last_day } else { try read_day(end) }
    if first <= last { DateRange { first, last } } else { none }
  }
}

fn read_day(text: Str) -> Day? { (try time.Date.parse(text)).day_number() }

// A kind of selector that wasn't given is empty or none, and fits every price.
pub data Selection {
  hotels: Set<Text> = Set(),
  rooms: Set<Text> = Set(),
  snapshots: DateRange? = none,
  nights: DateRange? = none,
}

// What the selectors mean within a hotel. The claims on picking out and dropping are in these
// terms.
pub spec fn Selection.selects(self, room: Text, day: Int, lead: Int) -> Bool {
  @selects_snapshot(room, day) and fits(@nights, day + lead)
}

pub spec fn Selection.selects_snapshot(self, room: Text, day: Int) -> Bool {
  (@rooms.is_empty() or @rooms.has(room)) and fits(@snapshots, day)
}

spec fn fits(given: DateRange?, date: Int) -> Bool {
  range = given else return first_day <= date <= last_day
  range.first <= date <= range.last
}

pub fn Selection.has_hotel(self, name: Text) -> Bool { @hotels.is_empty() or @hotels.has(name) }

pub fn Selection.has_room(self, name: Text) -> Bool { @rooms.is_empty() or @rooms.has(name) }

pub fn Selection.snapshot_range(self) -> DateRange { @snapshots else all_dates }

pub fn Selection.night_range(self) -> Nights {
  range = @nights else all_dates
  Nights { first: range.first, last: range.last }
}

pub fn Selection.has_no_selector(self) -> Bool { @hotels.is_empty() and @is_by_hotel_alone() }

// Returns whether the hotel is named, and there's no other kind of selector.
pub fn Selection.names_whole(self, hotel: Text) -> Bool {
  @hotels.has(hotel) and @is_by_hotel_alone()
}

fn Selection.is_by_hotel_alone(self) -> Bool {
  @rooms.is_empty() and @snapshots is none and @nights is none
}
