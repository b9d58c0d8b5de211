// Writes a hotel's history as CSV, in order of snapshot, room and night.
part proofs/csv_output

import csv
import io
import parallel
import ./dates { month_day_size, rest_of_year }
import ./history { Day, Lead, Nights, max_lead }
import ./page { Column, Page, column_of, first_night, last_change, page_of, row_stride }
import ./rate { Rate, missing }
import ./rate_words { bytes_of }
import ./sink { Sink }
import ./track { Days, Hotel, Replay, Snapshot, Track, are_in_order, blank, has_day }

pub const header = "hotel,snapshot,room,night,price\n"

// Text that's written in whole words, which may run past its end. It's kept from one use to the
// next.
pub type Lines { bytes: List<u8> = [], size: Size = 0 }

pub fn Lines.text(self) -> [u8] { @bytes[..@size] }

// The start of a line is copied as a block of this size, unless it's longer.
const block_size = 64

// This is more than a month, a day and any price take, with what's written past them.
const end_size = 32

fn Lines.make_room(edit self, line_count: Int, start_size: Int) {
  @bytes.grow_to(@size + line_count * (start_size + end_size) + block_size, 0)
}

// All that comes before the night's month, and then `block_size` bytes of padding.
type Start { bytes: List<u8>, size: Size, snapshot_at: Size }
  claim @snapshot_at + 10 <= @size and @bytes.size == @size + block_size

fn Start.new(hotel_cell: Str, room: Text) -> Start {
  text = "{hotel_cell},0000-00-00,{quoted(room)},0000-"
  bytes = concat([text, [u8(0); block_size]])
  Start { bytes, size: text.size, snapshot_at: hotel_cell.size + 1 }
}

fn quoted(name: Text) -> Text {
  var line = ""
  csv.add_exact_row(edit line, [name], ',', line_ending: :lf)
  line.trim_suffix("\n")
}

fn Start.set_year(edit self, year: [u8; 5]) { @bytes[@size - 5..@size].copy_from(year) }

inline fn put_start(edit out: [u8], at: Size, start: Start) {
  claim at + start.size <= out.size
    and out[..at + start.size] == (old out)[..at] + start.bytes[..start.size]

  if start.size <= block_size {
    out[at..at + block_size].copy_from(start.bytes[..block_size])
  } else {
    out[at..at + start.size].copy_from(start.bytes[..start.size])
  }
}

// A date as two words, which are its first eight bytes and its last eight.
data DateWords { first: u64, last: u64 }

fn DateWords.of(year: [u8; 5], month_day: u64) -> DateWords {
  first = year.load_le64_padded() | month_day <<% 40
  DateWords { first, last: first >> 16 | (month_day >> 24) <<% 48 }
}

inline fn put_date(edit out: [u8], at: Size, date: DateWords) {
  claim at + 10 <= out.size and out == (old out)[..at] + date.text() + (old out)[at + 10..]

  out.store_le64(at, date.first)
  out.store_le64(at + 2, date.last)
}

// Writes the rest of a line, and returns where it ends.
inline fn put_end(edit out: [u8], at: Size, month_day: u64, price: Rate) -> Size {
  proved require price != missing
  claim result <= out.size
    and out[..result]
      == (old out)[..at] + bytes_of(month_day)[..month_day_size] + price.spelled() + ['\n']

  edit end = out[at..at + end_size]
  end.store_le64(0, month_day)
  at + month_day_size + rate_words.put_line_end(price, edit end[month_day_size..])
}

// Returns the hotel's lines for one night. Its tracks only need that night's changes.
pub simd fn night_lines(hotel: Hotel, night: Day) -> Lines {
  claim result.size <= result.bytes.size and result.text() == plain_night_lines(hotel, night)

  date = rest_of_year(night)
  starts = night_starts(hotel, date.year)
  histories = hotel.tracks.map(track => history_of(track, night))
  most = List
    .filled_by(
      starts.size,
      i => histories[i].count(rate => rate != missing) * (starts[i].size + end_size),
    )
    .sum()
  var out = List.filled(most + block_size, u8(0)), at: Size = 0
  snapshots = snapshot_dates(night)
  for passed, snapshot in snapshots {
    invariant at <= out.size
      and out[..at]
        == range_list(0, passed).flat_map(i => snapshot_lines(hotel, night, i, hotel.tracks.size))

    spec earlier = out[..at]
    lead = snapshots.size - 1 - passed
    for room, start in starts {
      invariant at <= out.size and out[..at] == earlier + snapshot_lines(hotel, night, passed, room)

      price = histories[room][lead]
      if price != missing {
        at = put_line(edit out, at, start, snapshot, date.month_days[0], price)
      }
    }
  }

  Lines { bytes: out, size: at }
}

fn night_starts(hotel: Hotel, year: [u8; 5]) -> List<Start> {
  claim result.size == hotel.tracks.size

  hotel_cell = quoted(hotel.name)
  hotel.tracks.map(track => {
    var start = Start.new(hotel_cell, track.name)
    start.set_year(year)
    start
  })
}

// Returns the date of each day whose snapshot could have the night, up to the night's own.
fn snapshot_dates(night: Day) -> List<DateWords> {
  claim result.size == min(max_lead, night - history.first_day) + 1

  var dates = List<DateWords>(), day = max(night - max_lead, history.first_day)
  dates.reserve_exact(max_lead + 1)
  while day <= night {
    invariant day <= night + 1 and dates.size == day - max(night - max_lead, history.first_day)

    days = rest_of_year(day)
    month_days = days.month_days.first_items(night + 1 - day)
    for month_day in month_days { dates.push(DateWords.of(days.year, month_day)) }
    day += month_days.size
  }

  dates
}

// Returns where the line ends.
inline fn put_line(
  edit out: [u8],
  at: Size,
  start: Start,
  snapshot: DateWords,
  month_day: u64,
  price: Rate,
) -> Size {
  proved require price != missing
  claim result <= out.size
    and out[..result] == (old out)[..at] + line_for(start, snapshot, month_day, price)

  put_start(edit out, at, start)
  put_date(edit out, at + start.snapshot_at, snapshot)
  put_end(edit out, at + start.size, month_day, price)
}

// Returns a night's rates, by lead.
fn history_of(track: Track, night: Day) -> Snapshot {
  claim every lead: Lead { result[lead] == track.rate_on(night - lead, lead) }

  found = track.page(page_of(night)) else return blank
  var rates = column_rates(found, column_of(night), track.leads.furthest)
  rates[..track.leads.nearest].fill(missing)
  blank_out_gaps(edit rates, track.snapshots, night)
  rates
}

fn column_rates(found: Page, column: Column, furthest: Lead) -> Snapshot {
  spec night = first_night(found.number) + column
  claim every lead: Lead {
    result[lead] == if lead <= furthest { found.rate_on(night - lead, column) } else { missing }
  }

  var rates = blank, rate = found.openings[column], unfilled = furthest + 1
  for at, change in found.changes {
    invariant 0 <= unfilled <= furthest + 1
    invariant every lead: Lead {
      so_far = last_change(found.listed()[..at], found.end_of(night - lead), column)
        else found.openings[column]
      if lead > furthest {
        rates[lead] == missing
      } else {
        so_far == if lead < unfilled { rate } else { rates[lead] }
      }
    }

    invariant every later in found.changes[at..] {
      later.cell() % row_stride != column or min(page.lead_at(later.cell()), furthest) < unfilled
    }

    if change.cell() % row_stride != column { continue }
    since = min(page.lead_at(change.cell()) + 1, unfilled)
    rates[since..unfilled].fill(rate)
    (rate, unfilled) = (found.rate_of(change), since)
  }

  rates[..unfilled].fill(rate)
  rates
}

// Between two runs of snapshots, and before and after them all, a night has no rates.
fn blank_out_gaps(edit rates: Snapshot, snapshots: [Days], night: Day) {
  proved require are_in_order(snapshots)
  claim every lead: Lead {
    rates[lead] == if has_day(snapshots, night - lead) { (old rates)[lead] } else { missing }
  }

  var end = max_lead + 1
  for at, days in snapshots {
    invariant end
      == if at == 0 {
        max_lead + 1
      } else {
        (night - snapshots[at - 1].last).clamp(0, max_lead + 1)
      }

    invariant every lead: Lead {
      rates[lead]
        == if lead < end or has_day(snapshots[..at], night - lead) {
          (old rates)[lead]
        } else {
          missing
        }
    }

    rates[(night - days.first + 1).clamp(0, end)..end].fill(missing)
    end = (night - days.last).clamp(0, end)
  }

  rates[..end].fill(missing)
}

// Each lane writes this many lines or so at a time, which stay in its core's cache.
const lines_at_once = 16_384
const lane_count = 4

// Goes through a hotel's snapshots, and writes some of them.
type Lane { replays: List<Replay> = [], starts: List<Start> = [], lines: Lines = Lines {} }

// Writes one hotel after another. While one batch of lines is written, the lanes make the next.
pub type Writer { lanes: List<Lane>, made: List<Lines> }

pub fn Writer.new() -> Writer {
  Writer { lanes: List.filled(lane_count, Lane {}), made: List.filled(lane_count, Lines {}) }
}

// Writes the hotel's lines for those nights, and needs no other night's pages. It holds no line
// back for the next call, which won't come if the next hotel is damaged.
pub fn Writer.write(
  edit self,
  hotel: Hotel,
  nights: Nights,
  edit out: Sink,
  flush: fn([u8]) fails io.Error,
) {
  hotel_cell = quoted(hotel.name)
  edit lanes = @lanes
  edit made = @made
  for edit lane in lanes {
    lane.replays = hotel.tracks.map(track => Replay.new(track))
    lane.starts = hotel.tracks.map(track => Start.new(hotel_cell, track.name))
  }

  widest = hotel.tracks.sum(track => {
    max(min(track.leads.furthest - track.leads.nearest, nights.last - nights.first) + 1, 0)
  })

  days_at_once = lines_at_once.ceil_div(max(widest, 1))
  for batch in hotel.snapshots().chunks(lane_count * days_at_once) {
    shares = batch.chunks(days_at_once).list()
    _ = parallel.both_complete(
      () => for lines in made { out.add(lines.text()) },
      () => lanes.parallel_each(
        (number, edit lane) => lane.fill(hotel, shares.get(number) else [], nights)
      ),
    )

    out.flush(flush)
    for number, edit lane in lanes { swap(edit lane.lines, edit made[number]) }
  }

  for edit lines in made {
    out.add(lines.text())
    lines.size = 0
  }

  out.flush(flush)
}

fn Lane.fill(edit self, hotel: Hotel, days: [Day], wanted: Nights) {
  @lines.size = 0
  for day in days {
    today = rest_of_year(day)
    for index, track in hotel.tracks {
      if not track.has_snapshot(day) { continue }
      leads = track.leads.reaching(day, wanted) else continue
      edit start = @starts[index]
      put_date(edit start.bytes, start.snapshot_at, DateWords.of(today.year, today.month_days[0]))
      rates = @replays[index].advance(track, day, leads)
      @lines.make_room(rates.size, start.size)
      var done = 0
      while done < rates.size {
        nights = rest_of_year(day + leads.nearest + done)
        count = min(nights.month_days.size, rates.size - done)
        start.set_year(nights.year)
        @lines.size = put_lines(
          edit @lines.bytes,
          @lines.size,
          start,
          nights.month_days[..count],
          rates[done..done + count],
        )
        done += count
      }
    }
  }
}

simd fn put_lines(
  edit out: [u8],
  from: Size,
  start: Start,
  month_days: [u64],
  rates: [Rate],
) -> Size {
  require month_days.size == rates.size

  var at = from
  if start.size > block_size {
    for i, price in rates {
      if price == missing { continue }
      put_start(edit out, at, start)
      at = put_end(edit out, at + start.size, month_days[i], price)
    }

    return at
  }

  // This is the same, but the block stays in registers, and one test shows that a line fits.
  var block = [u8(0); block_size]
  block.copy_from(start.bytes[..block_size])
  start_size = start.size
  for i, price in rates {
    if price == missing { continue }
    edit line = out[at..][..block_size + end_size]
    line[..block_size].copy_from(block)
    at += put_end(edit line, start_size, month_days[i], price)
  }

  at
}
