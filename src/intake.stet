// Reads files of snapshots. Their pieces are parsed on all cores, and gathered in order.
import cores
import io
import ./csv_input { BadLine, Batch, Layout }
import ./group { Group }
import ./history { Duplicate }
import ./track { Hotel }

pub const piece_bytes = 2 << 20

// A piece of a file is read this much at a time, so that it's parsed while it's in the core's
// cache.
const read_bytes = 256 << 10

const most_files_open = 128

// `file` is a place in the list of files.
pub data Refused { file: Size, cause: Cause }
pub type Cause = bad_line(BadLine) | duplicate(Duplicate)

// A path is none for standard input.
pub fn read_files(paths: [Path?]) -> List<Hotel> {
  var intake = Intake { group: Group.new() }, opened = List<Opened>()
  for number, path in paths {
    found = open_plain_file(path)
    if found is none or opened.size == most_files_open {
      intake = read_pieces(intake, opened.take())
    }

    if take found is some((file, size)) {
      opened.push(Opened { number, file, size })
    } else {
      intake = read_stream(intake, number, io.reader_or_stdin(path))
    }
  }

  (take read_pieces(intake, opened).group).into_hotels()
}

// `line_count` is for the file that's being read.
type Intake { group: Group, file: Size = 0, line_count: Size = 0 }

fn Intake.add(edit self, file: Size, batch: Batch) fails Refused {
  if file != @file { (@file, @line_count) = (file, 0) }
  @line_count += batch.line_count
  if batch.problem is some(problem) {
    fail Refused { file, cause: :bad_line(BadLine { number: @line_count, problem }) }
  }

  batch.add_to(edit @group) catch twice { fail Refused { file, cause: :duplicate(twice) } }
}

// A file that grows meanwhile is read up to the size that it had.
type Opened { number: Size, file: io.File, size: Size }

// Returns none for anything else, such as a pipe. So it does for a file that can't be opened, whose
// failure comes when it's read as a stream, after any in the files before it.
fn open_plain_file(path: Path?) -> (io.File, Size)? {
  {
    file = if path is some(named) {
      if io.stat(named)?.kind != :file { return none }
      io.open(named)
    } else {
      try io.open_stdin()
    }

    size = file.size()
    if size > 0 { (file, size) } else { none }
  } catch _ {
    none
  }
}

fn read_pieces(take intake: Intake, files: [Opened]) -> Intake {
  var pieces = List<(Size, Size)>()
  for index, opened in files {
    for start in 0..opened.size by piece_bytes { pieces.push((index, start)) }
  }

  cores.fold(
    pieces,
    :in_order,
    intake,
    ((index, start)) => (files[index].number, read_piece(files[index], start)),
    (edit so_far, take found) => so_far.add(found.0, found.1),
  )
}

const byte_order_mark = "\u{feff}"

// The header is the first line that isn't blank. Returns its layout and its number.
fn read_header(edit input: io.Reader) -> (Layout, Size) {
  var number: Size = 1
  loop {
    start = input.position()
    ended = input.read_until('\n') else fail BadLine { number, problem: :bad_header }
    has_line_feed = input.position() > start + ended.size
    if not has_line_feed { fail BadLine { number, problem: :cut_off } }

    var line = ended.strip_suffix("\r") else ended
    if number == 1 { line = line.strip_prefix(byte_order_mark) else line }
    if not line.is_empty() {
      return (Layout.of(line) else fail BadLine { number, problem: :bad_header }, number)
    }

    number += 1
  }
}

// Reads the lines that begin in the piece. The first piece counts those up to the header too.
fn read_piece(opened: Opened, start: Size) -> Batch {
  var top = opened.file.reader(max_bytes: opened.size)
  (layout, header_number) = read_header(edit top) catch BadLine(bad) {
    return Batch.of_bad_line(bad)
  }

  end = min(start + piece_bytes, opened.size)
  var batch = Batch.new(if start == 0 { header_number } else { 0 })
  var buffer = List.filled(min(read_bytes, opened.size), u8(0))
  batch.reserve(end - start)

  // A line begins after each line feed, so the search for the first starts a byte early.
  var at = max(start, top.position()) - 1, is_at_line = false
  while at < end and batch.problem is none {
    edit bytes = buffer.first_items(opened.size - at)
    if opened.file.read_at(at, edit bytes) < bytes.size { fail opened.file.error(:busy) }
    from = if is_at_line { 0 } else { min(bytes.find_or_end('\n') + 1, bytes.size) }
    is_at_line = is_at_line or bytes[from - 1] == '\n'
    if at + from >= end { break }

    to = from + whole_lines(bytes[from..], end - at - from, at + bytes.size == opened.size)
    batch.add_lines(bytes[from..to], layout)
    if to == 0 { buffer.grow_to(2 * buffer.size, 0) }
    at += to
  }

  batch
}

// Returns the size of the whole lines that begin in the first `wanted` bytes. A file's last line
// counts even if it's cut off, so that its batch can refuse it.
fn whole_lines(bytes: [u8], wanted: Size, ends_file: Bool) -> Size {
  if wanted <= bytes.size and bytes[wanted - 1..].find('\n') is some(more) { return wanted + more }
  if ends_file { bytes.size } else { (bytes.find_last('\n') else -1) + 1 }
}

fn read_stream(take intake: Intake, file: Size, take input: io.Reader) -> Intake {
  (layout, number) = read_header(edit input) catch BadLine(bad) {
    fail Refused { file, cause: :bad_line(bad) }
  }

  intake.add(file, Batch.new(number))
  cores.fold_stream(
    input,
    (edit reader) => next_lines(edit reader),
    :in_order,
    intake,
    (take lines) => {
      var batch = Batch.new()
      batch.reserve(lines.size)
      batch.add_lines(lines, layout)
      batch
    },
    (edit so_far, take batch) => so_far.add(file, batch),
  ).0
}

fn next_lines(edit input: io.Reader) -> List<u8>? {
  var wanted = read_bytes
  loop {
    has_ended = input.fill(wanted) < wanted
    size = whole_lines(input.buffered(), Size.largest(), has_ended)
    if size > 0 {
      lines = copy input.buffered()[..size]
      input.skip(size)
      return lines
    }

    if has_ended { return none }
    wanted *= 2
  }
}
