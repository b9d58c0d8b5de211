// ratepack: packs daily snapshots of room prices into an archive, and takes them out again.
import cli
import cores
import io
import printf
import system
import time
import ./archive { Changed, DamagedHotel, Entry, NotAnArchive, Outcome }
import ./csv_input
import ./csv_output
import ./history { Day, Duplicate, Nights }
import ./basis { Damaged }
import ./hotel_codec
import ./intake { Refused }
import ./selection { DateRange, Selection }
import ./sink { Sink }
import ./summary
import ./track { Hotel, OnRepeat, Renaming }
import ./version1/hotel_codec as first_codec

// Files are only written by these. The first two save an archive whole, and the others are for CSV.
claim never uses files except [files.read, io.save_new, io.update, sink.save_or_print, Sink.add]

// CSV is only sent to a plain file once that has been found not to begin as an archive does.
claim before sink.save_or_print(out, _) {
  if out is some(to) {
    any io.stat(path) returned stat {
      path == to
        and (stat?.kind != :file or any io.File.read_exact(file, at, size) returned start {
          file.name == to.display() and at == 0 and size == 7 and start != "RATEPAK".bytes
        })
    }
  }
}

// Packs daily snapshots of room prices.
data Options { command: Command }

type Command =
  | pack(files: Inputs, Pack)  // pack CSV files into a new archive, where - is standard input
  | add(files: Inputs, Add)  // add CSV files to an archive
  | drop(archive: cli.File, Selectors, NightSelector)  // remove the selected prices from an archive
  | rename(archive: cli.File, old: Text, new: Text, HotelSelector)  // give a room another name
  | unpack(archive: cli.File, Selectors, NightSelector, Output)  // write prices as CSV
  // write one night's history as CSV
  | night(archive: cli.File, date: time.Date, Selectors, Output)
  | inspect(archive: cli.File)  // list the ladders and links that were found

type Inputs = List<cli.FileOrDash> where it.size > 0

data Pack {
  out: cli.File,  // the archive to write
}

data Add {
  to: cli.File,   // the archive to add to
  replace: Bool,  // let a line correct a price that's already saved
}

data Selectors {
  hotel: List<Text>,      // only this hotel, or any of several
  room: List<Text>,       // only this room, or any of several
  snapshots: DateRange?,  // only these snapshots: DATE, FIRST..LAST, FIRST.. or ..LAST
}

data HotelSelector {
  hotel: List<Text>,  // only this hotel, or any of several
}

data NightSelector {
  range: DateRange?,  // only these nights, in the same forms
}

data Output {
  out: cli.File?,  // write to this file, and not to standard output
}

Options is cli.Cli { command as "COMMAND" }
Pack is cli.Cli { out as "-o --out ARCHIVE" }
Add is cli.Cli { to as "--to ARCHIVE" }

Selectors is cli.Cli {
  hotel as "--hotel NAME", room as "--room NAME", snapshots as "--snapshots RANGE"
}

HotelSelector is cli.Cli { hotel as "--hotel NAME" }
NightSelector is cli.Cli { range as "--nights RANGE" }
Output is cli.Cli { out as "-o --out FILE" }

fn Selectors.selection(self, nights: DateRange?) -> Selection {
  Selection { hotels: Set.of(@hotel), rooms: Set.of(@room), snapshots: @snapshots, nights }
}

data Failure { kind: FailureKind, message: Text }

table FailureKind | exit_code: u8 {
  bad_data        | 1
  bad_arguments   | 2
  read_failed     | 2
  write_failed    | 3
}

fn failure(kind: FailureKind, message: Text) -> Failure { Failure { kind, message } }

// Writes it on standard error, and returns its exit code.
fn Failure.report(self) -> u8 {
  io.report(@kind.exit_code, "ratepack: {system.unquoted_line(@message)}")
}

fn refuse_to_replace_archive(output: Path) {
  is_archive = archive.exists_at(output) catch e { fail failure(:read_failed, "{e}") }
  if is_archive {
    fail failure(:bad_arguments, "{output} is an archive, and -o never replaces one")
  }
}

fn refuse_to_overwrite(input: Path, output: Path?) {
  to = output else return
  refuse_to_replace_archive(to)
  is_same = io.is_same_file(input, to) catch e { fail failure(:read_failed, "{e}") }
  if is_same {
    fail failure(:bad_arguments, "the output would overwrite an input")
  }
}

fn describe_duplicate(twice: Duplicate) -> Text {
  night = time.Date.from_day_number(twice.quote.night)
  snapshot = time.Date.from_day_number(twice.quote.night - twice.quote.lead)
  "the snapshot of {snapshot} already has a line for {twice.hotel}, {twice.room}, on the night of {night}"
}

fn read_hotels(files: Inputs) -> List<Hotel> {
  intake.read_files(files.map(file => file.path())) catch e {
    fail match e {
      Refused { file, cause: :bad_line(bad) } =>
        failure(:bad_data, "{files[file].text()}:{bad.number}: {bad.problem.message}")
      Refused { file, cause: :duplicate(twice) } =>
        failure(:bad_data, "{files[file].text()}: {describe_duplicate(twice)}")
      io.Error(reason) => failure(:read_failed, "{reason}")
    }
  }
}

// It never replaces a file, or packing one morning's snapshot could wipe out the whole history.
fn pack(files: Inputs, out: Path) {
  claim never uses files except [files.read, io.save_new]

  bytes = archive.pack(read_hotels(files))
  io.save_new(out, bytes) catch e {
    if e.reason is :exists {
      fail failure(:bad_arguments, "{out} already exists; `add` adds to an archive")
    }

    fail failure(:write_failed, "{e}")
  }
}

fn add_to_archive(files: Inputs, path: Path, on_repeat: OnRepeat) {
  claim never uses files except [files.read, io.update]

  hotels = read_hotels(files)
  change_archive(path, bytes => {
    reading(path, () => archive.add(bytes, hotels, on_repeat) catch Duplicate(twice) {
      fail failure(:bad_data, "{path}: {describe_duplicate(twice)}; `--replace` corrects it")
    })
  })
}

fn drop_from_archive(path: Path, selection: Selection) {
  claim never uses files except [files.read, io.update]

  if selection.has_no_selector() {
    fail failure(:bad_arguments, "drop needs --hotel, --room, --snapshots or --nights")
  }

  change_archive(path, bytes => {
    entries = reading(path, () => archive.read_directory(:memory(bytes)))
    refuse_unknown_hotels(path, entries, selection)
    changed = reading(path, () => archive.drop(bytes, selection))
    if changed.outcomes.is_empty() {
      fail failure(:bad_data, "{path}: no price fits the selectors, so nothing was dropped")
    }

    changed
  })
}

fn rename_in_archive(path: Path, old_name: Str, new_name: Str, selection: Selection) {
  claim never uses files except [files.read, io.update]

  // An argument's bytes are escaped if they aren't UTF-8, and no escape may be saved as a name.
  to = csv_input.room_name(system.raw_name_bytes(new_name))
    else fail failure(:bad_arguments, "NEW must be UTF-8, and can't be empty or have a line feed")
  no_such_room =
    failure(:bad_data, "{path}: found no room called {old_name}, so nothing was renamed")
  from = csv_input.room_name(system.raw_name_bytes(old_name)) else fail no_such_room
  if to == from { fail failure(:bad_arguments, "NEW is the same as OLD") }

  renaming = Renaming { from, to }
  change_archive(path, bytes => {
    entries = reading(path, () => archive.read_directory(:memory(bytes)))
    refuse_unknown_hotels(path, entries, selection)
    changed = reading(
      path,
      () => archive.rename(bytes, selection, renaming) catch Duplicate(twice) {
        fail failure(
          :bad_data,
          "{path}: {describe_duplicate(twice)}, at another price than {from}'s; `drop` one of them first",
        )
      },
    )

    if changed.outcomes.is_empty() { fail no_such_room }
    changed
  })
}

// Replaces the archive whole, in turn with any other run that does, and then prints the report.
fn change_archive(path: Path, change: readonly fn([u8]) -> Changed fails Failure) {
  var report = ""
  io.update(path, contents => {
    bytes =
      contents else fail failure(:read_failed, "{path} doesn't exist; `pack` starts an archive")
    changed = change(bytes)
    report = changed.outcomes.map(((hotel, outcome)) => report_line(hotel, outcome)).join("")
    take changed.bytes
  }) catch io.Error(reason) {
    // The failure doesn't say whether it came in reading or in writing.
    fail failure(if is_readable_file(path) { :write_failed } else { :read_failed }, "{reason}")
  }

  if report.is_empty() { return }
  io.with_stdout(add => add(report)) catch e {
    fail failure(:write_failed, "{path} was saved, but the report was lost: {e}")
  }
}

fn report_line(hotel: Str, outcome: Outcome) -> Text {
  what = match outcome {
    :corrected(lines) =>
      "{lines.added} added, {lines.corrected} corrected, {lines.unchanged} unchanged"
    :dropped(count) => "{count} dropped"
    :dropped_damaged => "damaged, dropped whole"
    :renamed(count) => "{count} renamed"
  }

  "{printf.replace_control_chars(hotel)}: {what}\n"
}

// A pipe or a device doesn't count, and isn't tried, since reading it might never end.
fn is_readable_file(path: Path) -> Bool {
  {
    if io.stat(path)?.kind != :file { return false }
    _ = io.read(path)
    true
  } catch _ {
    false
  }
}

fn damage_to(path: Path, hotel: Str) -> Failure {
  failure(:bad_data, "{path}: the archive is damaged, in the part for {hotel}")
}

// Runs a step that reads an archive, and words its failure.
fn reading<T: Owned>(
  path: Path,
  step: fn() -> T fails NotAnArchive | Damaged | DamagedHotel | io.Error | Failure,
) -> T {
  step() catch e {
    fail match e {
      Failure(worded) => worded
      NotAnArchive(_) => failure(:bad_data, "{path}: not an archive that this version can read")
      Damaged(_) => failure(:bad_data, "{path}: the archive is damaged")
      DamagedHotel(hotel) => damage_to(path, hotel.name)
      io.Error(reason) => failure(:read_failed, "{reason}")
    }
  }
}

// Writes the selected prices, for one night or for all.
fn write_prices(path: Path, night: Day?, selection: Selection, output: Output) {
  // For one night, it only ever asks for that night to be decoded, in either version of the format.
  claim before hotel_codec.decode_tracks(_, nights) {
    night is none or (night == nights.first and night == nights.last)
  }

  claim before first_codec.decode_rooms(_, nights) {
    night is none or (night == nights.first and night == nights.last)
  }

  // Nor does it ask for any but the selected nights.
  claim before archive.Entry.decode(_, _, nights) {
    night is not none or nights == selection.night_range()
  }

  // It never writes over the archive.
  claim before sink.save_or_print(out, _) {
    if out is some(to) { io.is_same_file(path, to) returned false }
  }

  // That's the way in that needs a hotel's checksum to have matched.
  claim never uses hotel_codec.decode_tracks except [archive.Entry.decode]
  claim never uses first_codec.decode_rooms except [archive.Entry.decode]

  refuse_to_overwrite(path, output.out?.path())
  file = reading(path, () => io.open(path))
  var entries = reading(path, () => archive.read_directory(:file(file)))
  refuse_unknown_hotels(path, entries, selection)
  entries.retain(entry => selection.has_hotel(entry.name))
  sink.save_or_print(output.out?.path(), (take out, flush) => {
    out.add(csv_output.header)
    filled = if night is some(day) {
      write_night(path, file, entries, day, selection, out, flush)
    } else {
      write_hotels(path, file, entries, selection, out, flush)
    }

    // One may have been put there since the first look. By now, `pack` would wait for this save.
    if output.out is some(to) { refuse_to_replace_archive(to.path()) }
    filled
  }) catch io.Error(reason) {
    fail failure(:write_failed, "{reason}")
  }
}

fn refuse_unknown_hotels(path: Path, entries: [Entry], selection: Selection) {
  for name in selection.hotels {
    if not entries.any(entry => entry.name == name) {
      fail failure(:bad_data, "{path}: there's no hotel called {name}")
    }
  }
}

fn read_hotel(
  path: Path,
  file: io.File,
  entry: Entry,
  nights: Nights,
  selection: Selection,
) -> Hotel {
  var hotel = reading(path, () => entry.decode(archive.read_part(:file(file), entry), nights))
  hotel.narrow(selection)
  hotel
}

fn write_hotels(
  path: Path,
  file: io.File,
  entries: [Entry],
  selection: Selection,
  take out: Sink,
  flush: fn([u8]) fails io.Error,
) -> Sink {
  var writer = csv_output.Writer.new()
  nights = selection.night_range()
  for entry in entries {
    writer.write(read_hotel(path, file, entry, nights, selection), nights, edit out, flush)
  }

  out
}

const hotels_between_flushes = 128

fn write_night(
  path: Path,
  file: io.File,
  entries: [Entry],
  night: Day,
  selection: Selection,
  take out: Sink,
  flush: fn([u8]) fails io.Error,
) -> Sink {
  nights = Nights { first: night, last: night }
  for batch in entries.chunks(hotels_between_flushes) {
    out = cores.fold(
      batch,
      :in_order,
      out,
      entry => csv_output.night_lines(read_hotel(path, file, entry, nights, selection), night),
      (edit so_far, take lines) => so_far.add(lines.text()),
    )

    out.flush(flush)
  }

  out
}

type Finding = intact(description: Text) | damaged(hotel: Text)

fn examine(file: io.File, entry: Entry) -> Finding {
  {
    part = archive.read_part(:file(file), entry)
    :intact(summary.describe_hotel(entry.name, part, entry.is_first_version))
  } catch Damaged(_) | DamagedHotel(_) {
    :damaged(entry.name)
  }
}

// It goes on past a damaged hotel, and returns the exit code.
fn inspect(path: Path) -> u8 {
  file = reading(path, () => io.open(path))
  cores.fold(
    reading(path, () => archive.read_directory(:file(file))),
    :in_order,
    u8(0),
    entry => reading(path, () => examine(file, entry)),
    (edit exit_code, take finding) => match finding {
      :intact(text) => io.with_stdout(add => add(text)) catch e {
        fail failure(:write_failed, "{e}")
      }
      :damaged(hotel) => exit_code = damage_to(path, hotel).report()
    },
  )
}

// Returns the exit code.
fn run(command: Command) -> u8 {
  claim before write_prices(_, night, _, _) {
    if command is :night(_, date, _, _) { night == date.day_number() }
  }

  match command {
    :pack(files, options) => pack(files, options.out.path())
    :add(files, options) =>
      add_to_archive(files, options.to.path(), if options.replace { :replace } else { :refuse })
    :drop(file, selectors, nights) =>
      drop_from_archive(file.path(), selectors.selection(nights.range))
    :rename(file, old_name, new_name, only) =>
      rename_in_archive(file.path(), old_name, new_name, Selection { hotels: Set.of(only.hotel) })
    :inspect(file) => return inspect(file.path())
    :unpack(file, selectors, nights, output) =>
      write_prices(file.path(), none, selectors.selection(nights.range), output)
    :night(file, date, selectors, output) =>
      write_prices(file.path(), date.day_number(), selectors.selection(none), output)
  }

  0
}

// std/cli would take the last, or else refuse a repeat of any option, such as -o.
fn refuse_repeated_ranges() {
  args = Env.args()
  before_operands = args[..args.find_where(arg => arg == "--") else args.size]
  for option in ["--snapshots", "--nights"] {
    if before_operands.count(arg => arg.cut('=').0 == option) > 1 {
      fail failure(:bad_arguments, "{option} was given twice")
    }
  }
}

fn main() -> u8 {
  options = cli.read<Options>("ratepack") catch e { return cli.report(e) }
  refuse_repeated_ranges() catch e { return e.report() }
  run(options.command) catch e { e.report() }
}
