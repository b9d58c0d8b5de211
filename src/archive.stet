// The archive file. Its directory lets a reader go straight to one hotel.
//
//   8 bytes    "RATEPAK", and the format's version
//   8 bytes    the directory's size
//   directory  for each hotel, in order of their names: its name's size in LEB128, its name, its
//              part's size in 8 bytes, and its part's CRC-32C
//   4 bytes    the CRC-32C of everything above
//   the parts  in the directory's order, as hotel_codec describes
//
// Numbers of a fixed size are little-endian. Only the parts differ in the format's first version,
// which is still read, by the code in version1/.
import crc
import cursor { Cursor }
import io
import parallel
import ./history { all_nights }
import ./basis { Damaged }
import ./hotel_codec
import ./version1/hotel_codec as first_codec
import ./packer
import ./selection { Selection }
import ./track { Comparison, Hotel, Line, OnRepeat, Renaming, Track, has_line, has_renamed_line }

const signature = "RATEPAK"
const version = 2
const header_size = 16
const checksum_size = 4

pub data NotAnArchive {}

// The directory is good, but this hotel's part isn't. Any other damage is just Damaged.
pub data DamagedHotel { name: Text }

// Returns whether the path leads to a plain file that begins as an archive of any version does,
// damaged or not. Anything else, such as a pipe, isn't read.
pub fn exists_at(path: Path) -> Bool {
  io.stat(path)?.kind == :file and io.open(path).read_exact(0, signature.size) == signature.bytes
}

pub fn pack(hotels: [Hotel]) -> List<u8> {
  assemble(parallel.map(hotels, hotel => Part.of(hotel.name, packer.pack_tracks(hotel.tracks))))
}

// An archive's new bytes, and what there is to report, in order of the hotels' names.
pub data Changed { bytes: List<u8>, outcomes: List<(Text, Outcome)> }

pub type Outcome =
  | corrected(Comparison)
  | dropped(count: Int)
  | dropped_damaged
  | renamed(count: Int)

// Returns the archive with more rates in it. It's what packing them all at once would give, so an
// archive of the first version comes out in the second.
pub fn add(archive: [u8], take hotels: List<Hotel>, on_repeat: OnRepeat = :refuse) -> Changed {
  // Damage to any hotel is refused, even one that's only copied, so it never gets a new checksum.
  claim if succeeds {
    any read_directory(_) returned entries {
      every entry in entries { entry.is_whole_in(archive) }
    }
  }

  var jobs = Map<Text, Job>()
  directory = read_directory(:memory(archive))
  check_parts(archive, directory)
  for entry in directory {
    jobs[entry.name] = Job { name: entry.name, packed: (entry, entry.part_in(archive)) }
  }

  for hotel in take hotels {
    Hotel { name, tracks } = take hotel
    jobs.get_or_insert(name, Job { name }).more = tracks
  }

  var in_order = List<Job>()
  for _, job in take jobs { in_order.push(job) }
  in_order.sort_by(job => job.name[..])
  Changed.of(parallel.map(in_order, job => {
    job.repacked(on_repeat) catch Damaged(_) { fail DamagedHotel { name: job.name } }
  }))
}

// Returns the archive without the selected rates. It's what packing the others would give.
pub fn drop(archive: [u8], selection: Selection) -> Changed {
  // Damage is refused as it is by `add`, except to a hotel that's dropped whole.
  claim if succeeds {
    any read_directory(_) returned entries {
      every entry in entries {
        selection.names_whole(entry.name) or entry.is_whole_in(archive)
      }
    }
  }

  directory = read_directory(:memory(archive))
  check_parts(archive, directory.filter(entry => not selection.names_whole(entry.name)))
  Changed.of(parallel.map(directory, entry => {
    part = entry.part_in(archive)
    if selection.names_whole(entry.name) { return entry.dropped_whole(part) }
    entry.without(selection, part) catch Damaged(_) { fail DamagedHotel { name: entry.name } }
  }))
}

// The hotel goes whatever its part holds, which is only decoded to count its prices.
fn Entry.dropped_whole(self, part: [u8]) -> Repacked {
  outcome = {
    @check(part)
    var hotel = @decode(part, all_nights)
    Outcome.dropped(hotel.drop(Selection {}))
  } catch Damaged(_) | DamagedHotel(_) {
    :dropped_damaged
  }

  Repacked { name: @name, part: none, outcome }
}

fn Entry.without(self, selection: Selection, part: [u8]) -> Repacked {
  // What's saved decodes to the lines that the part had, less just the selected ones.
  claim if succeeds
      and not @is_first_version
      and hotel_codec.decode_tracks(part, all_nights) returns before {
    every line: Line {
      is_selected = selection.has_hotel(@name) and selection.selects(line.room, line.day, line.lead)
      (has_line(before, line) and not is_selected)
        == (result.part is some(saved)
          and hotel_codec.decode_tracks(saved.bytes, all_nights) returns after
          and has_line(after, line))
    }
  }

  @check(part)
  is_named = selection.has_hotel(@name)
  if not @is_first_version {
    // Its rooms' headings usually tell if it has nothing to lose, so it needn't be unpacked.
    may_lose =
      is_named and hotel_codec.read_records(part).any(record => record.track.may_have(selection))
    if not may_lose { return Repacked.of(@name, part) }
  }

  var hotel = @decode(part, all_nights)
  count = if is_named { hotel.drop(selection) } else { 0 }
  outcome: Outcome? = if count > 0 { :dropped(count) } else { none }
  if hotel.tracks.is_empty() { return Repacked { name: @name, part: none, outcome } }
  Repacked.of(@name, packer.pack_tracks(hotel.tracks), outcome)
}

// Returns the archive with the room renamed in the selection's hotels. It's what packing the rates
// under their new names would give.
pub fn rename(archive: [u8], selection: Selection, renaming: Renaming) -> Changed {
  // Damage is refused as it is by `add`, even to a hotel that isn't chosen.
  claim if succeeds {
    any read_directory(_) returned entries {
      every entry in entries { entry.is_whole_in(archive) }
    }
  }

  directory = read_directory(:memory(archive))
  check_parts(archive, directory)
  Changed.of(parallel.map(directory, entry => {
    entry.renamed(selection, renaming, entry.part_in(archive)) catch Damaged(_) {
      fail DamagedHotel { name: entry.name }
    }
  }))
}

fn Entry.renamed(self, selection: Selection, renaming: Renaming, part: [u8]) -> Repacked {
  // A hotel that isn't chosen keeps its very bytes.
  claim if succeeds and not @is_first_version and not selection.has_hotel(@name) {
    result.part is some(saved) and saved.name == @name and saved.bytes == part
  }

  // What's saved for a chosen one has no room with the old name, and just the renamed lines.
  claim if succeeds
      and not @is_first_version
      and selection.has_hotel(@name)
      and hotel_codec.decode_tracks(part, all_nights) returns before {
    result.part is some(saved)
      and saved.name == @name
      and hotel_codec.decode_tracks(saved.bytes, all_nights) returns after
      and (every track in after { track.name != renaming.from })
      and every line: Line {
        has_line(after, line) == has_renamed_line(before, renaming, line)
      }
  }

  @check(part)
  is_chosen = selection.has_hotel(@name)
  if not @is_first_version {
    has_room =
      is_chosen and hotel_codec.read_records(part).any(record => record.track.name == renaming.from)
    if not has_room { return Repacked.of(@name, part) }
  }

  var hotel = @decode(part, all_nights)
  renamed = if is_chosen { hotel.rename(renaming) } else { none }
  Repacked.of(@name, packer.pack_tracks(hotel.tracks), renamed.map(count => Outcome.renamed(count)))
}

fn check_parts(archive: [u8], entries: [Entry]) {
  claim if succeeds {
    every entry in entries { entry.is_whole_in(archive) }
  }

  for at, entry in entries {
    invariant every done in entries[..at] { done.is_whole_in(archive) }

    entry.check(entry.part_in(archive)) catch damaged {
      // The first damaged hotel is the one to name, and an earlier one may only fail to decode.
      for earlier in entries[..at] { _ = earlier.decode(earlier.part_in(archive), all_nights) }
      fail damaged
    }
  }
}

// What has become of one hotel. It has no part if it's gone.
type Repacked { name: Text, part: Part?, outcome: Outcome? }

fn Repacked.of(name: Text, take bytes: List<u8>, outcome: Outcome? = none) -> Repacked {
  Repacked { name, part: Part.of(name, bytes), outcome }
}

fn Changed.of(take hotels: List<Repacked>) -> Changed {
  var parts = List<Part>(), outcomes = List<(Text, Outcome)>()
  for hotel in take hotels {
    if hotel.outcome is some(outcome) { outcomes.push((hotel.name, outcome)) }
    if take hotel.part is some(part) { parts.push(part) }
  }

  Changed { bytes: assemble(parts), outcomes }
}

// What an archive has for a hotel, and what's to be added to that.
type Job { name: Text, packed: (Entry, [u8])? = none, more: List<Track> = [] }
  claim if @packed is some((entry, part)) { entry.matches(part) }

fn Job.repacked(self, on_repeat: OnRepeat) -> Repacked {
  (entry, part) = @packed else return @with_all_new(packer.pack_tracks(@more), on_repeat)
  if not entry.is_first_version {
    if @more.is_empty() { return Repacked.of(@name, part) }
    if packer.extend(part, @more) is some(extended) { return @with_all_new(extended, on_repeat) }
  }

  var hotel = entry.decode(part, all_nights)
  outcome = @outcome(hotel.tracks, on_repeat)
  hotel.merge(@more, on_repeat)
  Repacked.of(@name, packer.pack_tracks(hotel.tracks), outcome)
}

// None of the job's lines was saved already.
fn Job.with_all_new(self, take bytes: List<u8>, on_repeat: OnRepeat) -> Repacked {
  Repacked.of(@name, bytes, @outcome([], on_repeat))
}

fn Job.outcome(self, saved: [Track], on_repeat: OnRepeat) -> Outcome? {
  if on_repeat is :refuse or @more.is_empty() { return none }
  Outcome.corrected(track.compare(saved, @more))
}

type Part { name: Text, bytes: List<u8>, checksum: u32 }

fn Part.of(name: Text, take bytes: List<u8>) -> Part {
  Part { name, checksum: crc.crc32c(0, bytes), bytes }
}

fn assemble(take parts: List<Part>) -> List<u8> {
  var directory = List<u8>()
  for part in parts {
    cursor.put_length_prefixed(edit directory, part.name)
    directory.put_le64(u64(part.bytes.size))
    directory.put_le32(part.checksum)
  }

  var out = concat([signature, [u8(version)], u64(directory.size).le_bytes(), directory])
  out.put_le32(crc.crc32c(0, out))
  out.reserve_exact(parts.sum(part => part.bytes.size))
  for part in take parts { out.extend(part.bytes) }
  out
}

// Where an archive is read from.
pub type Source = file(read io.File) | memory([u8])

fn Source.size(self) -> Size {
  match self {
    :file(file) => file.size()
    :memory(bytes) => bytes.size
  }
}

fn Source.read_exact(self, at: Int, size: Int) -> List<u8>? {
  match self {
    :file(file) => file.read_exact(at, size)
    :memory(bytes) => copy try bytes.slice(at, at + size)
  }
}

// Where a hotel's part is.
pub type Entry {
  pub readonly name: Text,
  offset: Size,
  size: Size,
  checksum: u32,
  pub readonly is_first_version: Bool,
}

fn Entry.part_in(self, archive: [u8]) -> [u8] { archive[@offset..@offset + @size] }

pub spec fn Entry.matches(self, part: [u8]) -> Bool { crc.crc32c(0, part) == @checksum }

spec fn Entry.is_whole_in(self, archive: [u8]) -> Bool {
  @offset + @size <= archive.size and @matches(archive[@offset..@offset + @size])
}

// Decodes at least those nights of the hotel's part.
pub fn Entry.decode(self, part: [u8], nights: history.Nights) -> Hotel fails DamagedHotel {
  proved require @matches(part)

  tracks = {
    if @is_first_version {
      parallel.map(first_codec.decode_rooms(part, nights), room => Track.of(room))
    } else {
      hotel_codec.decode_tracks(part, nights)
    }
  } catch Damaged(_) {
    fail DamagedHotel { name: @name }
  }

  Hotel { name: @name, tracks }
}

pub fn read_directory(source: Source) -> List<Entry> {
  // So no hotel is listed twice.
  claim if succeeds {
    every j in 0..result.size, i in 0..j { result[i].name < result[j].name }
  }

  header = source.read_exact(0, header_size) else fail NotAnArchive {}
  if not header.starts_with(signature) or not 1 <= header[7] <= version { fail NotAnArchive {} }
  file_size = source.size()
  directory_size = header.load_le64(8)
  if directory_size > file_size { fail Damaged {} }

  end = header_size + Int(directory_size)
  front = source.read_exact(0, end + checksum_size) else fail Damaged {}
  if front.le32(end) != crc.crc32c(0, front[..end]) { fail Damaged {} }

  var input = cursor.new(front[header_size..end]), entries = List<Entry>(), offset = front.size
  while not input.is_at_end() {
    entry = read_entry(edit input, offset, header[7] == 1) catch _ { fail Damaged {} }
    if entry.size > file_size - offset { fail Damaged {} }
    if entries.last() is some(last) and entry.name <= last.name { fail Damaged {} }
    offset += entry.size
    entries.push(entry)
  }

  if offset != file_size { fail Damaged {} }
  entries
}

fn read_entry(edit input: Cursor, offset: Size, is_first_version: Bool) -> Entry {
  name = input.length_prefixed().utf8() else fail Damaged {}
  size = Size.of(input.le64()) else fail Damaged {}
  Entry { name, offset, size, checksum: input.le32(), is_first_version }
}

pub fn read_part(source: Source, entry: Entry) -> List<u8> {
  claim if succeeds { entry.matches(result) }

  part = source.read_exact(entry.offset, entry.size) else fail DamagedHotel { name: entry.name }
  entry.check(part)
  part
}

fn Entry.check(self, part: [u8]) {
  if crc.crc32c(0, part) != @checksum { fail DamagedHotel { name: @name } }
}
