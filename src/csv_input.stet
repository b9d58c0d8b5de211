// Reads snapshots from CSV. A row is always one line, so the input can be cut at any line's end,
// and the pieces parsed on all cores.
import csv
import masks
import time
import ./dates { month_day_size, rest_of_year }
import ./group { Group }
import ./history { Day, Duplicate, Lead, max_lead }
import ./rate { Rate }
import ./rate_words

pub table Problem | message: Str {
  bad_header      | "the header must name hotel, snapshot, room, night and price, and nothing else"
  cut_off         | "the line doesn't end in a line feed, so the file may be cut off"
  not_utf8        | "the line isn't UTF-8"
  bad_quotes      | "a quote or a line break is out of place"
  cell_count      | "expected five cells"
  empty_name      | "the hotel or the room has no name"
  bad_snapshot    | "the snapshot isn't a date such as 2027-01-31"
  bad_night       | "the night isn't a date such as 2027-01-31"
  bad_lead        | "the night isn't 0 to 365 days after the snapshot"
  bad_price       | "the price isn't `closed` or an amount such as 129.50, below 10^15"
}

pub data BadLine { number: Size, problem: Problem }

// Where each column is in a line.
pub type Layout { hotel: Place, snapshot: Place, room: Place, night: Place, price: Place }
type Place = Int where 0 <= it < 5

// Returns none if the header is bad.
pub fn Layout.of(header: [u8]) -> Layout? {
  var reader = csv.line_reader(',')
  if reader.add_line(header) is not :row or reader.row.size != 5 { return none }
  find_columns(reader.row)
}

fn find_columns(names: [Text]) -> Layout? {
  Layout {
    hotel: try names.find("hotel"),
    snapshot: try names.find("snapshot"),
    room: try names.find("room"),
    night: try names.find("night"),
    price: try names.find("price"),
  }
}

// Lines in a row that are for one room and snapshot, and for nights in a row.
data Run { key_start: Size, key_end: Size, day: Day, lead: Lead, first_rate: Size }

// What's in a piece of a file. If there's a problem, it's in the last line that was counted.
pub type Batch {
  keys: List<u8> = [],  // as Group.place_of takes them
  runs: List<Run> = [],
  rates: List<Rate> = [],
  pub readonly line_count: Size = 0,
  pub readonly problem: Problem? = none,
}

// It counts that many lines as read already.
pub fn Batch.new(line_count: Size = 0) -> Batch { Batch { line_count } }

pub fn Batch.of_bad_line(bad: BadLine) -> Batch {
  Batch { line_count: bad.number, problem: bad.problem }
}

// Makes room for the lines that there usually are in that many bytes.
pub fn Batch.reserve(edit self, byte_count: Size) { @rates.reserve(byte_count / 32) }

pub fn Batch.add_to(self, edit group: Group) fails Duplicate {
  for i, run in @runs {
    place = group.place_of(@keys[run.key_start..run.key_end])
    end = @runs.get(i + 1)?.first_rate else @rates.size
    group.add(place, run.day, run.lead, @rates[run.first_rate..end])
  }
}

// Reads more lines, unless there has been a problem.
pub fn Batch.add_lines(edit self, lines: [u8], layout: Layout, finds_runs: Bool = true) {
  // Bytes that stop in the middle of a line are never taken as good.
  claim if @problem is none { lines.is_empty() or lines[lines.size - 1] == '\n' }

  var reader = csv.line_reader(',')

  // A reader drops a byte-order mark from its first line, but here that would be part of a name.
  _ = reader.add_line("")

  var at = 0
  while at < lines.size and @problem is none {
    ended = lines[at..at + lines[at..].find_or_end('\n')]
    at += ended.size + 1
    @line_count += 1
    if at > lines.size {
      @problem = :cut_off
      return
    }

    line = ended.strip_suffix("\r") else ended
    if line.is_empty() { continue }
    @add_line(line, layout, edit reader) catch problem {
      @problem = problem
      return
    }

    if finds_runs and layout.night == 3 and layout.price == 4 and at < lines.size {
      at += @add_followers(line, lines[at..])
    }
  }
}

// Most lines are like the one before, but for the next night. This reads as many of those as begin
// `rest`, and returns their size. It leaves any that it isn't sure of to `add_line`.
fn Batch.add_followers(edit self, line: [u8], rest: [u8]) -> Size {
  // The line is good, so its last comma comes after the night.
  comma = line.find_last(',') else panic("a line has five cells")
  if line[comma - 1] == '"' { return 0 }
  start = line[..comma + 1 - month_day_size]
  if not rest.starts_with(start) { return 0 }

  run = @runs[@runs.size - 1]
  lead = run.lead + @rates.size - run.first_rate - 1
  nights = rest_of_year(run.day + lead).month_days[1..].first_items(max_lead - lead)
  before = @rates.size
  size = read_followers(rest, start, nights, edit @rates)
  @line_count += @rates.size - before
  size
}

// A line's start is compared as a block of this size, and any more of it by itself.
const block_size = 64

// Reads lines that have `start`, then each of the nights in turn, and then a price.
simd fn read_followers(text: [u8], start: [u8], month_days: [u64], edit rates: List<Rate>) -> Size {
  var block = [u8(0); block_size]
  shared = min(start.size, block_size)
  block[..shared].copy_from(start[..shared])
  compared = ~u64(0) >> (block_size - shared)

  // Each line has to wait for the size of the price before it, so as little as can be is done
  // between finding one price and the next.
  before_price = start.size + month_day_size
  var price_at = before_price
  for month_day in month_days {
    // The last few lines are left, so that these reads stay inside the text.
    if price_at + block_size > text.size { break }
    line = text[price_at - before_price..][..block_size]
    differing = masks.bitmask_x64(k => line[k] != block[k]) & compared
    if differing | ((text.load_le64(price_at - month_day_size) ^ month_day) <<% 16) != 0 { break }
    if start.size > block_size and not text[price_at - before_price..].starts_with(start) { break }
    (price, size) = rate_words.read_line_end(text[price_at..][..block_size]) else break
    rates.push(price)
    price_at += before_price + size
  }

  price_at - before_price
}

const needs_csv_reader = ascii_set("\"\r")

fn Batch.add_line(edit self, line: [u8], layout: Layout, edit reader: csv.LineReader)
    fails Problem {
  if line.find_in(needs_csv_reader) is none {
    return @add_cells(split_plain(line) else fail :cell_count, layout)
  }

  match reader.add_line(line) {
    :row => {}
    :invalid(:invalid_utf8) => fail :not_utf8
    :invalid(_) | :need_input => fail :bad_quotes
  }

  [a, b, c, d, e] = reader.row else fail :cell_count
  @add_cells([a.bytes, b.bytes, c.bytes, d.bytes, e.bytes], layout)
}

fn split_plain(line: [u8]) -> [[u8]; 5]? {
  (a, some(after_a)) = line.cut(',') else return none
  (b, some(after_b)) = after_a.cut(',') else return none
  (c, some(after_c)) = after_b.cut(',') else return none
  (d, some(e)) = after_c.cut(',') else return none
  if e.has(',') { none } else { [a, b, c, d, e] }
}

fn Batch.add_cells(edit self, cells: [[u8]; 5], layout: Layout) fails Problem {
  hotel = cells[layout.hotel]
  room = cells[layout.room]
  if hotel.is_empty() or room.is_empty() { fail :empty_name }
  last = @runs.last()
  is_same_room =
    last is some(run) and group.is_key_of(@keys[run.key_start..run.key_end], hotel, room)
  key_start = if is_same_room and last is some(run) { run.key_start } else { @keys.size }
  if not is_same_room {
    group.put_key(edit @keys, hotel.utf8() else fail :not_utf8, room.utf8() else fail :not_utf8)
  }

  day = parse_day(cells[layout.snapshot]) else fail :bad_snapshot
  night = parse_day(cells[layout.night]) else fail :bad_night
  lead = Lead.of(night - day) else fail :bad_lead
  price = rate.parse(cells[layout.price]) else fail :bad_price
  is_next = is_same_room
    and last is some(run)
    and run.day == day
    and run.lead + @rates.size - run.first_rate == lead
  if not is_next {
    @runs.push(Run { key_start, key_end: @keys.size, day, lead, first_rate: @rates.size })
  }

  @rates.push(price)
}

// Returns none unless some line could give a room that name. In quotes, it can have any character
// but a line feed.
pub fn room_name(bytes: [u8]) -> Text? {
  if bytes.is_empty() or bytes.has('\n') { none } else { try bytes.utf8() }
}

fn parse_day(text: [u8]) -> Day? { (try time.Date.parse(text)).day_number() }
