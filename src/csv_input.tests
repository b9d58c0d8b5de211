import random
import ./track { Hotel }

const header = "hotel,snapshot,room,night,price"
const new_year = 20_819  // 2027-01-01

fn read(first_line: Str, lines: [u8], finds_runs: Bool) -> Batch {
  layout = Layout.of(first_line) else panic("the header is good")
  var batch = Batch.new()
  batch.add_lines(lines, layout, finds_runs)
  batch
}

fn parse(first_line: Str, lines: [u8]) -> List<Hotel> {
  var group = Group.new()
  batch = read(first_line, lines, true)
  if batch.problem is some(problem) { fail BadLine { number: 1 + batch.line_count, problem } }
  batch.add_to(edit group)
  group.into_hotels()
}

test "each line lands on its room, snapshot and night" {
  hotels = parse(header, """
    Quay,2027-01-01,twin,2027-01-01,closed
    Quay,2027-01-01,king,2028-01-01,0
    Quay,2026-12-30,twin,2027-01-01,99.5

    """)

  [king, twin] = hotels[0].tracks else panic("expected two rooms")
  expect king.rate(new_year + 365, 365) == Rate.of(0)
  expect twin.rate(new_year, 0) == rate.closed and twin.rate(new_year, 2) == Rate.of(9950)
  expect twin.rate(new_year, 1) == rate.missing
}

test "columns in any order, quotes, CR LF and blank lines" {
  hotels = parse(
    "\u{feff}price,night,\"room\",snapshot,hotel\r\n",
    "\r\n\"12\",2027-01-02,\"6\"\" bed\",2027-01-01,\"Zoë, Quay\"\r\n\n",
  )

  expect hotels[0].name == "Zoë, Quay" and hotels[0].tracks[0].name == "6\" bed"
  expect hotels[0].tracks[0].rate(new_year + 1, 1) == Rate.of(1200)
}

test "a name is read the same with or without quotes in its line" {
  hotels = parse(header, "\u{feff}Quay,2027-01-01,twin,2027-01-01,{each("1", "\"1\"")}\n")
  expect hotels[0].name == "\u{feff}Quay"
}

test "a header with a column too few or too many is refused" {
  line = each("", "hotel,snapshot,room,night", "{header},currency", "hotel,hotel,room,night,price")
  expect Layout.of(line) is none
}

test "a bad line is refused, with its number" {
  (line, problem) = each(
    ("Quay,2027-01-01,twin,2027-01-01", Problem.cell_count),
    ("Quay,2027-01-01,twin,2027-01-01,1,50", Problem.cell_count),
    ("\"Quay\",2027-01-01,twin,2027-01-01,1,50", Problem.cell_count),
    ("\"Quay,2027-01-01,twin,2027-01-01,1", Problem.bad_quotes),
    ("Qu\ray,2027-01-01,twin,2027-01-01,1", Problem.bad_quotes),
    (",2027-01-01,twin,2027-01-01,1", Problem.empty_name),
    ("Quay,2027-02-29,twin,2027-03-01,1", Problem.bad_snapshot),
    ("Quay,2027-01-01,twin,1/1/27,1", Problem.bad_night),
    ("Quay,2027-01-02,twin,2027-01-01,1", Problem.bad_lead),
    ("Quay,2027-01-01,twin,2028-01-02,1", Problem.bad_lead),
    ("Quay,2027-01-01,twin,2027-01-01,", Problem.bad_price),
    ("Quay,2027-01-01,twin,2027-01-01,1.005", Problem.bad_price),
  )

  expect parse(header, "\n{line}\n") fails BadLine(bad) and bad == BadLine { number: 3, problem }
}

test "a name that isn't UTF-8 is refused" {
  line = concat(["Qu", [u8(0xff)], ",2027-01-01,twin,2027-01-01,", each("1", "\"1\""), "\n"])
  expect parse(header, line) fails BadLine { number: 2, problem: :not_utf8 }
}

test "a room may be given just the names that a line could give it" (name: List<u8>) {
  bytes = concat([each("", "\r", "\n", "\"", " ,", "\u{feff}"), name])
  line = concat(["Quay,2027-01-01,\"", bytes.replace("\"", "\"\""), "\",2027-01-01,1\n"])
  hotels = parse(header, line) catch _ { List<Hotel>() }
  expect room_name(bytes) == hotels.first().map(hotel => hotel.tracks[0].name)
}

// Returns a snapshot's lines for a room, which go on for a night too long.
fn long_run(room: Str, day: Day, line_break: Str, edit rng: random.Rng) -> List<u8> {
  prices = ["79.00", "129.50", "0.00", "1999.99", "25000.00", "closed", "85", "7.5", "\"1.00\""]
  var text = ""
  for lead in 340..=366 {
    (snapshot, night) = (time.Date.from_day_number(day), time.Date.from_day_number(day + lead))
    text.add("Quay,{snapshot},{room},{night},{prices[rng.below(prices.size)]}{line_break}")
  }

  text.into_bytes()
}

test "runs are read as single lines are, even with a byte changed" (seed: Int, new_byte: u8?) {
  var rng = random.new(seed)
  room = ["twin", "\"twin, \"\"large\"\"\"", "x".repeat(38 + rng.below(12))][rng.below(3)]
  day = new_year + [-360, 10, 70, 200][rng.below(4)]
  var lines = long_run(room, day, ["\n", "\r\n"][rng.below(2)], edit rng) + List.filled(200, u8(10))
  if new_byte is some(byte) {
    at = rng.below(lines.size)
    lines[at] = if byte < 128 {
      lines[at] ^ (u8(1) << (byte % 8))
    } else {
      "0123456789,.-\n\r\"".bytes[byte % 16]
    }
  }

  expect read(header, lines, true) == read(header, lines, false)
}

test "two lines for the same snapshot, room and night are refused" {
  line = "Quay,2027-01-01,twin,2027-01-01"
  expect parse(header, "{line},closed\n{line},0\n") fails Duplicate { room: "twin", .. }
}
