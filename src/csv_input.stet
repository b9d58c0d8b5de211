// Reads snapshots from CSV. A row is always one line, so the input can be cut at any line's end,
// and the pieces parsed on all cores.
import csv
import parallel
import time
import ./group { Group, RoomName }
import ./history { Day, Duplicate, Lead, Quote }
import ./rate

const piece_bytes = 128 * 1024

pub table Problem | message: Str {
  bad_header      | "the header must name hotel, snapshot, room, night and price, and nothing else"
  not_utf8        | "the line isn't UTF-8"
  bad_quotes      | "a quote or a line break is out of place"
  cell_count      | "expected five cells"
  empty_name      | "the hotel or the room has no name"
  bad_snapshot    | "the snapshot isn't a date such as 2027-01-31"
  bad_night       | "the night isn't a date such as 2027-01-31"
  bad_lead        | "the night isn't 0 to 365 days after the snapshot"
  bad_price       | "the price isn't `closed` or an amount such as 129.50, below 10^15"
}

pub data BadLine { number: Int, problem: Problem }

// Where each column is in a line.
type Layout { hotel: Place, snapshot: Place, room: Place, night: Place, price: Place }
type Place = Int where 0 <= it < 5

// Reads one file.
pub type Parser { layout: Layout, line_count: Size }

pub fn Parser.new(header: [u8]) -> Parser fails BadLine {
  bad_header = BadLine { number: 1, problem: :bad_header }
  var reader = csv.line_reader(',')
  if reader.add_line(header) is not :row or reader.row.size != 5 { fail bad_header }
  layout = find_columns(reader.row) else fail bad_header
  Parser { layout, line_count: 1 }
}

fn find_columns(names: [Text]) -> Layout? {
  Layout {
    hotel: try names.find("hotel"),
    snapshot: try names.find("snapshot"),
    room: try names.find("room"),
    night: try names.find("night"),
    price: try names.find("price"),
  }
}

// Adds the file's next lines, which have to be whole, to the group.
pub fn Parser.add_lines(edit self, lines: [u8], edit group: Group) fails BadLine | Duplicate {
  layout = @layout
  for batch in parallel.map(cut_into_pieces(lines), piece => parse_piece(piece, layout)) {
    @line_count += batch.line_count
    if batch.problem is some(problem) { fail BadLine { number: @line_count, problem } }
    for hotel, rooms in batch.quotes {
      for name, quotes in rooms {
        place = group.place_of(RoomName { hotel, room: name })
        for quote in quotes {
          group.add(place, quote.night - quote.lead, quote.lead, [quote.rate])
        }
      }
    }
  }
}

// The pieces don't include the line breaks between them.
fn cut_into_pieces(lines: [u8]) -> List<[u8]> {
  var pieces = List<[u8]>(), rest = lines
  while not rest.is_empty() {
    from = min(piece_bytes, rest.size - 1)
    end = from + rest[from..].find_or_end('\n')
    pieces.push(rest[..end])
    rest = rest[min(end + 1, rest.size)..]
  }

  pieces
}

// What's in one piece. If there's a problem, it's in the last line that was counted.
type Batch {
  quotes: Map<Text, Map<Text, List<Quote>>> = Map(),  // by hotel, and then by room
  line_count: Size = 0,
  problem: Problem? = none,

  // Most lines are for the same room as the line before, so its quotes wait here.
  hotel: Text = "",
  room: Text = "",
  waiting: List<Quote> = [],
}

fn parse_piece(piece: [u8], layout: Layout) -> Batch {
  var batch = Batch {}, reader = csv.line_reader(',')

  // A reader drops a byte-order mark from its first line, but here that would be part of a name.
  _ = reader.add_line("")

  for ended in piece.split('\n') {
    batch.line_count += 1
    line = ended.strip_suffix("\r") else ended
    if line.is_empty() { continue }
    batch.add_line(line, layout, edit reader) catch problem {
      batch.problem = problem
      break
    }
  }

  batch.file_waiting()
  batch
}

const needs_csv_reader = ascii_set("\"\r")

fn Batch.add_line(edit self, line: [u8], layout: Layout, edit reader: csv.LineReader)
    fails Problem {
  if line.find_in(needs_csv_reader) is none {
    return @add_cells(split_plain(line) else fail :cell_count, layout)
  }

  match reader.add_line(line) {
    :row => {}
    :invalid(:invalid_utf8) => fail :not_utf8
    :invalid(_) | :need_input => fail :bad_quotes
  }

  [a, b, c, d, e] = reader.row else fail :cell_count
  @add_cells([a.bytes, b.bytes, c.bytes, d.bytes, e.bytes], layout)
}

fn split_plain(line: [u8]) -> [[u8]; 5]? {
  (a, some(after_a)) = line.cut(',') else return none
  (b, some(after_b)) = after_a.cut(',') else return none
  (c, some(after_c)) = after_b.cut(',') else return none
  (d, some(e)) = after_c.cut(',') else return none
  if e.has(',') { none } else { [a, b, c, d, e] }
}

fn Batch.add_cells(edit self, cells: [[u8]; 5], layout: Layout) fails Problem {
  hotel = cells[layout.hotel]
  room = cells[layout.room]
  if hotel.is_empty() or room.is_empty() { fail :empty_name }
  if hotel != @hotel.bytes or room != @room.bytes {
    @file_waiting()
    @hotel = hotel.utf8() else fail :not_utf8
    @room = room.utf8() else fail :not_utf8
  }

  snapshot = parse_day(cells[layout.snapshot]) else fail :bad_snapshot
  night = parse_day(cells[layout.night]) else fail :bad_night
  lead = Lead.of(night - snapshot) else fail :bad_lead
  @waiting.push(Quote { night, lead, rate: rate.parse(cells[layout.price]) else fail :bad_price })
}

fn Batch.file_waiting(edit self) {
  if @waiting.is_empty() { return }
  edit rooms = @quotes.get_or_insert_by(@hotel, () => Map())
  rooms.get_or_insert(@room, []).extend(@waiting)
  @waiting.clear()
}

fn parse_day(text: [u8]) -> Day? { (try time.Date.parse(text)).day_number() }
