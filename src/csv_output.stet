// Writes a hotel's history as CSV, in order of snapshot, room and night.
import csv
import io
import parallel
import ./dates { month_day_size, rest_of_year }
import ./history { Day, max_lead }
import ./page { column_of, page_of, row_stride }
import ./rate { Rate, missing }
import ./rate_words
import ./sink { Sink }
import ./track { Hotel, Replay, Snapshot, Track, blank }

pub const header = "hotel,snapshot,room,night,price\n"

// Text that's written in whole words, which may run past its end. It's kept from one use to the
// next.
pub type Lines { bytes: List<u8> = [], size: Size = 0 }

pub fn Lines.text(self) -> [u8] { @bytes[..@size] }

// The start of a line is copied as a block of this size, unless it's longer.
const block_size = 64

// This is more than a month, a day and any price take, with what's written past them.
const end_size = 32

fn Lines.make_room(edit self, line_count: Int, start_size: Int) {
  @bytes.grow_to(@size + line_count * (start_size + end_size) + block_size, 0)
}

// All that comes before the night's month, and then `block_size` bytes of padding.
type Start { bytes: List<u8>, size: Size, snapshot_at: Size }

fn Start.new(hotel_cell: Str, room: Text) -> Start {
  text = "{hotel_cell},0000-00-00,{quoted(room)},0000-"
  bytes = concat([text, [u8(0); block_size]])
  Start { bytes, size: text.size, snapshot_at: hotel_cell.size + 1 }
}

fn quoted(name: Text) -> Text {
  var line = ""
  csv.add_exact_row(edit line, [name], ',', line_ending: :lf)
  line.trim_suffix("\n")
}

fn Start.set_year(edit self, year: [u8; 5]) { @bytes[@size - 5..@size].copy_from(year) }

inline fn put_start(edit out: [u8], at: Size, start: Start) {
  if start.size <= block_size {
    out[at..at + block_size].copy_from(start.bytes[..block_size])
  } else {
    out[at..at + start.size].copy_from(start.bytes[..start.size])
  }
}

// A date as two words, which are its first eight bytes and its last eight.
data DateWords { first: u64, last: u64 }

fn DateWords.of(year: [u8; 5], month_day: u64) -> DateWords {
  first = year.load_le64_padded() | month_day <<% 40
  DateWords { first, last: first >> 16 | (month_day >> 24) <<% 48 }
}

inline fn put_date(edit out: [u8], at: Size, date: DateWords) {
  out.store_le64(at, date.first)
  out.store_le64(at + 2, date.last)
}

// Writes the rest of a line, and returns where it ends.
inline fn put_end(edit out: [u8], at: Size, month_day: u64, price: Rate) -> Size {
  proved require price != missing

  edit end = out[at..at + end_size]
  end.store_le64(0, month_day)
  at + month_day_size + rate_words.put_line_end(price, edit end[month_day_size..])
}

// Returns the hotel's lines for one night. Its tracks only need that night's changes.
pub simd fn night_lines(hotel: Hotel, night: Day) -> Lines {
  hotel_cell = quoted(hotel.name)
  date = rest_of_year(night)
  rooms = hotel.tracks.map(track => {
    var start = Start.new(hotel_cell, track.name)
    start.set_year(date.year)
    (start, history_of(track, night))
  })

  most =
    rooms.sum(((start, rates)) => rates.count(rate => rate != missing) * (start.size + end_size))
  var out = List.filled(most + block_size, u8(0))
  var at = 0, day = max(night - max_lead, history.first_day)
  while day <= night {
    days = rest_of_year(day)
    for month_day in days.month_days.first_items(night + 1 - day) {
      snapshot = DateWords.of(days.year, month_day)
      for (start, rates) in rooms {
        price = rates[night - day]
        if price == missing { continue }
        put_start(edit out, at, start)
        put_date(edit out, at + start.snapshot_at, snapshot)
        at = put_end(edit out, at + start.size, date.month_days[0], price)
      }

      day += 1
    }
  }

  Lines { bytes: out, size: at }
}

// Returns a night's rates, by lead.
fn history_of(track: Track, night: Day) -> Snapshot {
  var rates = blank
  found = track.page(page_of(night)) else return rates
  var rate = found.openings[column_of(night)], unfilled = track.leads.furthest + 1
  for change in found.changes {
    if change.cell() % row_stride != column_of(night) { continue }
    since = min(page.lead_at(change.cell()) + 1, unfilled)
    rates[since..unfilled].fill(rate)
    (rate, unfilled) = (found.rate_of(change), since)
  }

  rates[..unfilled].fill(rate)
  rates[..track.leads.nearest].fill(missing)

  // Between two runs of snapshots, and before and after them all, there are no rates.
  var end = max_lead + 1
  for days in track.snapshots {
    rates[(night - days.first + 1).clamp(0, end)..end].fill(missing)
    end = (night - days.last).clamp(0, end)
  }

  rates[..end].fill(missing)
  rates
}

// Each lane writes this many lines or so at a time, which stay in its core's cache.
const lines_at_once = 16_384
const lane_count = 4

// Goes through a hotel's snapshots, and writes some of them.
type Lane { replays: List<Replay> = [], starts: List<Start> = [], lines: Lines = Lines {} }

// Writes whole hotels. While one batch of lines is written, the lanes make the next.
pub type Writer { lanes: List<Lane>, made: List<Lines> }

pub fn Writer.new() -> Writer {
  Writer { lanes: List.filled(lane_count, Lane {}), made: List.filled(lane_count, Lines {}) }
}

// The last batch is left for the next call, or for `finish`.
pub fn Writer.write(edit self, hotel: Hotel, edit out: Sink, flush: fn([u8]) fails io.Error) {
  hotel_cell = quoted(hotel.name)
  edit lanes = @lanes
  edit made = @made
  for edit lane in lanes {
    lane.replays = hotel.tracks.map(track => Replay.new(track))
    lane.starts = hotel.tracks.map(track => Start.new(hotel_cell, track.name))
  }

  widest = hotel.tracks.sum(track => max(track.leads.furthest + 1 - track.leads.nearest, 0))
  days_at_once = lines_at_once.ceil_div(max(widest, 1))
  for batch in hotel.snapshots().chunks(lane_count * days_at_once) {
    shares = batch.chunks(days_at_once).list()
    _ = parallel.both_complete(
      () => for lines in made { out.add(lines.text()) },
      () => lanes.parallel_each(
        (number, edit lane) => lane.fill(hotel, shares.get(number) else [])
      ),
    )

    out.flush(flush)
    for number, edit lane in lanes { swap(edit lane.lines, edit made[number]) }
  }
}

pub fn Writer.finish(take self, edit out: Sink) {
  for lines in @made { out.add(lines.text()) }
}

fn Lane.fill(edit self, hotel: Hotel, days: [Day]) {
  @lines.size = 0
  for day in days {
    today = rest_of_year(day)
    for index, track in hotel.tracks {
      if not track.has_snapshot(day) { continue }
      edit start = @starts[index]
      put_date(edit start.bytes, start.snapshot_at, DateWords.of(today.year, today.month_days[0]))
      rates = @replays[index].advance(track, day)
      @lines.make_room(rates.size, start.size)
      var done = 0
      while done < rates.size and Day.of(day + track.leads.nearest + done) is some(night) {
        nights = rest_of_year(night)
        count = min(nights.month_days.size, rates.size - done)
        start.set_year(nights.year)
        @lines.size = put_lines(
          edit @lines.bytes,
          @lines.size,
          start,
          nights.month_days[..count],
          rates[done..done + count],
        )
        done += count
      }
    }
  }
}

simd fn put_lines(
  edit out: [u8],
  from: Size,
  start: Start,
  month_days: [u64],
  rates: [Rate],
) -> Size {
  require month_days.size == rates.size

  var at = from
  if start.size > block_size {
    for i, price in rates {
      if price == missing { continue }
      put_start(edit out, at, start)
      at = put_end(edit out, at + start.size, month_days[i], price)
    }

    return at
  }

  // This is the same, but the block stays in registers, and one test shows that a line fits.
  var block = [u8(0); block_size]
  block.copy_from(start.bytes[..block_size])
  start_size = start.size
  for i, price in rates {
    if price == missing { continue }
    edit line = out[at..][..block_size + end_size]
    line[..block_size].copy_from(block)
    at += put_end(edit line, start_size, month_days[i], price)
  }

  at
}
