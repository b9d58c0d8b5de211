// These tests run the real main on a simulated machine.
import server/scenarios {
  CommandResult, check_all_or_nothing, check_concurrent, read_file, read_file_bytes, run_command,
  write_file,
}
import crc
import cursor
import file_details
import ./hotel_codec { Coding }
import ./ladder { Ladder }
import ./packer
import ./page
import ./samples
import ./track { Track }
import ./csv_input

const header = "hotel,snapshot,room,night,price\n"

const friday = """
  Quay,2027-01-08,twin,2027-01-08,closed
  Quay,2027-01-08,twin,2027-01-09,99.95
  Quay,2027-01-08,twin,2027-01-10,0.00

  """

const saturday = """
  Quay,2027-01-09,twin,2027-01-09,0.00
  Quay,2027-01-09,twin,2027-01-10,closed
  Tarn,2027-01-09,loft,2027-01-09,140.00

  """

const sunday = """
  Alp,2027-01-10,hut,2027-01-10,30.00
  Quay,2027-01-10,king,2027-01-10,150.00
  Quay,2027-01-10,twin,2027-01-10,89.00

  """

const monday = "Quay,2027-01-11,twin,2027-01-12,79.00\n"

const fix = "Quay,2027-01-08,twin,2027-01-09,89.95\nQuay,2027-01-11,twin,2027-01-12,69.00\n"

// Runs a test's commands on a machine that has the snapshots, and an archive of the first two.
fn with_archive(scene: fn()) {
  scenarios.run(main, autostart: false, () => {
    write_file("friday.csv", header + friday)
    write_file("saturday.csv", header + saturday)
    write_file("sunday.csv", header + sunday)
    write_file("monday.csv", header + monday)
    write_file("fix.csv", header + fix)
    expect run_command("pack saturday.csv friday.csv -o both") == CommandResult {}
    scene()
  })
}

fn refusal(exit_code: Int, message: Str) -> CommandResult {
  CommandResult { exit_code, stderr: "ratepack: {message}\n" }
}

test "what's packed is unpacked" with scenarios {
  with_archive(() => {
    expect run_command("unpack both") == CommandResult { stdout: header + friday + saturday }
    expect run_command("unpack both -o all.csv") == CommandResult {}
    expect read_file("all.csv") == header + friday + saturday
  })
}

test "one night's history, and one hotel's" with scenarios {
  quay = "Quay,2027-01-08,twin,2027-01-09,99.95\nQuay,2027-01-09,twin,2027-01-09,0.00\n"
  tarn = "Tarn,2027-01-09,loft,2027-01-09,140.00\n"
  with_archive(() => {
    expect run_command("night both 2027-01-09") == CommandResult { stdout: header + quay + tarn }
    expect run_command("night both 2027-01-09 --hotel Quay")
      == CommandResult { stdout: header + quay }
    expect run_command("unpack both --hotel Tarn") == CommandResult { stdout: header + tarn }
    for date in ["2027-01-07", "2027-01-11", "0000-01-01", "9999-12-31"] {
      expect run_command("night both {date}") == CommandResult { stdout: header }
    }

    expect run_command("night both 2027-02-30").exit_code == 2
    expect run_command("night both 2027-01-09 --hotel Alp")
      == refusal(1, "both: there's no hotel called Alp")
  })
}

test "an unknown hotel is refused before anything is printed, and an unknown room isn't"
    with scenarios {
  command = each("unpack both", "night both 2027-01-09")
  with_archive(() => {
    for output in ["", "-o new"] {
      expect run_command("{command} --hotel Quay --hotel Zed --hotel Tarn {output}")
        == refusal(1, "both: there's no hotel called Zed")
    }

    expect read_file("new") is none
    expect run_command("{command} --room cellar") == success(header)
    expect run_command("{command} --room twin,loft") == success(header)
    expect run_command("{command} --room cellar --hotel Tarn --hotel Quay --hotel Tarn --room loft")
      == success("{header}Tarn,2027-01-09,loft,2027-01-09,140.00\n")
  })
}

test "a range that's malformed, backward or repeated exits with 2" with scenarios {
  option = each(
    "drop both --snapshots",
    "drop both --nights",
    "unpack both --snapshots",
    "unpack both --nights",
    "night both 2027-01-09 --snapshots",
  )
  with_archive(() => {
    again = "2027-01-09 {option.cut_last(' ').1 else ""}"
    for range in [
      "''",
      "..",
      "today",
      "2027-01-09..2027-01-08",
      "{again} 2027-01-09",
      "{again}=..2027-01-09",
    ] {
      result = run_command("{option} {range}")
      expect (range, result.exit_code, result.stdout) == (range, 2, "")
    }
  })
}

test "night doesn't take --nights" with scenarios {
  with_archive(() => {
    expect run_command("night both 2027-01-09 --nights 2027-01-09").exit_code == 2
  })
}

test "inspect lists each hotel's rooms" with scenarios {
  with_archive(() => {
    listing = run_command("inspect both")
    expect listing.exit_code == 0
    expect listing.stdout.lines().map(line => line.words().first())
      == ["Quay:", "twin", "Tarn:", "loft"]
  })
}

test "an archive doesn't depend on how its lines arrived" with scenarios {
  with_archive(() => {
    lines = (friday + saturday).lines().reversed().join("\r\n") + "\r\n"
    expect run_command("pack - -o again", input: header + lines) == CommandResult {}
    expect read_file_bytes("again") == read_file_bytes("both")
  })
}

test "adding snapshots, in any order, gives what packing them all would" with scenarios {
  with_archive(() => {
    expect run_command("pack friday.csv saturday.csv sunday.csv monday.csv -o all")
      == CommandResult {}
    expect run_command("add monday.csv --to both") == CommandResult {}
    expect run_command("add - --to both", input: header + sunday) == CommandResult {}
    expect read_file_bytes("both") == read_file_bytes("all")
  })
}

const three_hotels = """
  Alba,2027-01-05,standard,2027-01-07,100.00
  Alba,2027-01-05,standard,2027-01-08,closed
  Alba,2027-01-05,suite,2027-01-07,150.00
  Alba,2027-01-05,suite,2027-01-08,closed
  Alba,2027-01-06,standard,2027-01-07,100.00
  Alba,2027-01-06,standard,2027-01-08,closed
  Alba,2027-01-06,suite,2027-01-07,150.00
  Alba,2027-01-06,suite,2027-01-08,closed
  Bruno,2027-01-05,twin,2027-01-08,129.50
  Bruno,2027-01-06,twin,2027-01-08,129.50
  Cora,2027-01-05,standard,2027-01-08,80.00

  """

const resent = """
  Bruno,2027-01-05,twin,2027-01-08,129.5
  Alba,2027-01-05,standard,2027-01-07,110
  Alba,2027-01-05,standard,2027-01-08,0
  Alba,2027-01-05,standard,2027-01-09,120.00
  Alba,2027-01-05,suite,2027-01-08,closed

  """

fn success(stdout: Text) -> CommandResult { CommandResult { stdout } }

// Runs a test's commands on a machine that has a.pack, which has been corrected.
fn with_corrected_archive(scene: fn()) {
  scenarios.run(main, autostart: false, () => {
    expect run_command("pack - -o a.pack", input: header + three_hotels) == CommandResult {}
    expect run_command("add - --to a.pack --replace", input: header + resent) == success(
      "Alba: 1 added, 2 corrected, 1 unchanged\nBruno: 0 added, 0 corrected, 1 unchanged\n"
    )
    scene()
  })
}

test "a correction leaves later snapshots and other rooms alone" with scenarios {
  corrected = """
    Alba,2027-01-05,standard,2027-01-07,110.00
    Alba,2027-01-05,standard,2027-01-08,0.00
    Alba,2027-01-05,standard,2027-01-09,120.00

    """

  others = three_hotels.lines()[2..].join("\n")
  with_corrected_archive(() => {
    expect run_command("unpack a.pack") == success("{header}{corrected}{others}\n")
  })
}

test "a price is picked out if it fits every kind of selector" with scenarios {
  picked = """
    Alba,2027-01-05,standard,2027-01-07,110.00
    Alba,2027-01-05,standard,2027-01-08,0.00
    Alba,2027-01-06,standard,2027-01-07,100.00
    Alba,2027-01-06,standard,2027-01-08,closed
    Bruno,2027-01-05,twin,2027-01-08,129.50
    Bruno,2027-01-06,twin,2027-01-08,129.50

    """

  names = "--hotel Bruno --hotel Alba --room twin --room standard"
  with_corrected_archive(() => {
    expect run_command("unpack a.pack {names} --nights 2027-01-07..2027-01-08")
      == success(header + picked)
  })
}

fn nothing_in(path: Str) -> CommandResult {
  refusal(1, "{path}: no price fits the selectors, so nothing was dropped")
}

test "drop removes a room's early snapshots, and a hotel that has no others" with scenarios {
  left = three_hotels.lines()[2..10].join("\n")
  with_corrected_archive(() => {
    expect run_command("drop a.pack --room standard --snapshots ..2027-01-05")
      == success("Alba: 3 dropped\nCora: 1 dropped\n")
    expect run_command("drop a.pack --hotel Bruno --nights 2027-01-09..") == nothing_in("a.pack")
    expect run_command("unpack a.pack") == success("{header}{left}\n")
    expect run_command("unpack a.pack --hotel Cora")
      == refusal(1, "a.pack: there's no hotel called Cora")
  })
}

test "a drop that's refused says why, and leaves the archive alone" with scenarios {
  with_archive(() => {
    before = read_file_bytes("both")
    expect run_command("drop both")
      == refusal(2, "drop needs --hotel, --room, --snapshots or --nights")
    expect run_command("drop both --hotel Quay --hotel Zed")
      == refusal(1, "both: there's no hotel called Zed")
    expect run_command("drop both --room cellar") == nothing_in("both")
    expect run_command("drop new --hotel Quay")
      == refusal(2, "new doesn't exist; `pack` starts an archive")
    expect run_command("drop friday.csv --hotel Quay")
      == refusal(1, "friday.csv: not an archive that this version can read")
    expect read_file_bytes("both") == before and read_file_bytes("new") is none
  })
}

test "dropping everything leaves an empty archive that add accepts" with scenarios {
  selectors = each("--hotel Tarn --hotel Quay", "--snapshots 0000-01-01..", "--nights ..9999-12-31")
  with_archive(() => {
    before = read_file_bytes("both")
    expect run_command("drop both {selectors}") == success("Quay: 5 dropped\nTarn: 1 dropped\n")
    expect read_file_bytes("both") == packed([])
    expect run_command("add friday.csv saturday.csv --to both") == CommandResult {}
    expect read_file_bytes("both") == before
  })
}

test "a room keeps every price when the room that it follows is dropped or corrected"
    with scenarios {
  base = samples.busy_room("double", 1, 60, 40)
  tracks = [Track.of(base), Track.of(history.Room { ..base, name: "twin" })]
  scenarios.run(main, autostart: false, () => {
    write_file("all", archive.pack([Hotel { name: "Quay", tracks }]))
    link = run_command("inspect all").stdout.lines()[2].words().map(word => "{word}")
    expect link[4..] == ["+", "0.00"]
    (follower, parent) = (link[0], link[3])
    before = run_command("unpack all --room {follower}")
    day = time.Date.from_day_number(samples.monday + 30)
    command = each(
      "drop all --room {parent}",
      "drop all --room {parent} --snapshots ..{day}",
      "drop all --room {parent} --nights {day}",
      "add - --to all --replace",
    )

    expect run_command(command, input: "{header}Quay,{day},{parent},{day},closed\n").exit_code == 0
    expect run_command("unpack all --room {follower}") == before
  })
}

const before_renaming = """
  Alba,2027-01-05,twin,2027-01-06,100
  Alba,2027-01-05,twin,2027-01-07,closed
  Alba,2027-01-05,suite,2027-01-07,180
  Alba,2027-01-06,twin,2027-01-07,110.5
  Alba,2027-01-06,suite,2027-01-07,190.5
  Alba,2027-01-07,classic twin,2027-01-07,0
  Alba,2027-01-07,suite,2027-01-07,175
  Bruno,2027-01-05,twin,2027-01-07,89
  Bruno,2027-01-05,suite,2027-01-07,149
  Cala,2027-01-05,Twin,2027-01-07,70
  Cala,2027-01-05,suite,2027-01-07,120

  """

fn no_room_in(path: Str, room: Str) -> CommandResult {
  refusal(1, "{path}: found no room called {room}, so nothing was renamed")
}

test "rename gives a room one history, in every hotel or in the named ones" with scenarios {
  joined = """
    Alba,2027-01-05,classic twin,2027-01-07,closed
    Alba,2027-01-06,classic twin,2027-01-07,110.50
    Alba,2027-01-07,classic twin,2027-01-07,0.00
    Bruno,2027-01-05,classic twin,2027-01-07,89.00

    """

  all = """
    Alba,2027-01-05,"Suite, sea view",2027-01-07,180.00
    Alba,2027-01-05,classic twin,2027-01-06,100.00
    Alba,2027-01-05,classic twin,2027-01-07,closed
    Alba,2027-01-06,"Suite, sea view",2027-01-07,190.50
    Alba,2027-01-06,classic twin,2027-01-07,110.50
    Alba,2027-01-07,"Suite, sea view",2027-01-07,175.00
    Alba,2027-01-07,classic twin,2027-01-07,0.00
    Bruno,2027-01-05,classic twin,2027-01-07,89.00
    Bruno,2027-01-05,suite,2027-01-07,149.00
    Cala,2027-01-05,"Suite, sea view",2027-01-07,120.00
    Cala,2027-01-05,Twin,2027-01-07,70.00

    """

  scenarios.run(main, autostart: false, () => {
    expect run_command("pack - -o a.pack", input: header + before_renaming) == CommandResult {}
    expect run_command("rename a.pack twin 'classic twin'")
      == success("Alba: 3 renamed\nBruno: 1 renamed\n")
    expect run_command("night a.pack 2027-01-07 --room 'classic twin'") == success(header + joined)
    expect run_command("rename a.pack suite 'Suite, sea view' --hotel Cala --hotel Alba")
      == success("Alba: 3 renamed\nCala: 1 renamed\n")
    expect run_command("rename a.pack twin double") == no_room_in("a.pack", "twin")
    expect run_command("rename a.pack suite loft --hotel Bruno --hotel Dora")
      == refusal(1, "a.pack: there's no hotel called Dora")
    expect run_command("rename a.pack suite ''") == bad_new_name()
    expect run_command("unpack a.pack") == success(header + all)

    // The old name isn't remembered.
    later = "Bruno,2027-01-06,twin,2027-01-07,95.00\n"
    expect run_command("add - --to a.pack", input: header + later) == CommandResult {}
    expect run_command("unpack a.pack --room twin") == success(header + later)
  })
}

fn bad_new_name() -> CommandResult {
  refusal(2, "NEW must be UTF-8, and can't be empty or have a line feed")
}

test "a rename that's refused says why, and leaves the archive alone" with scenarios {
  with_archive(() => {
    before = read_file_bytes("both")
    expect run_command("rename both twin twin") == refusal(2, "NEW is the same as OLD")
    expect run_command("rename both twin 'two\nlines'") == bad_new_name()
    expect run_command("rename both twin king --hotel Tarn") == no_room_in("both", "twin")
    expect run_command("rename both '' king") == no_room_in("both", "")
    expect run_command("rename new twin king")
      == refusal(2, "new doesn't exist; `pack` starts an archive")
    for rest in [
      "",
      "king --room twin",
      "king --snapshots 2027-01-08",
      "king --nights 2027-01-08",
    ] {
      expect (rest, run_command("rename both twin {rest}").exit_code) == (rest, 2)
    }

    expect read_file_bytes("both") == before and read_file_bytes("new") is none
  })
}

test "rename loses neither of two prices for a snapshot and night, and joins equal ones"
    with scenarios {
  (twin, king) = each(("99.00", "99.01"), ("closed", "0.00"), ("0.00", "closed"))
  lines = """
    Alba,2027-01-05,twin,2027-01-06,80.00
    Bruno,2027-01-05,king,2027-01-05,70.00
    Bruno,2027-01-05,king,2027-01-06,{king}
    Bruno,2027-01-05,twin,2027-01-05,70.00
    Bruno,2027-01-05,twin,2027-01-06,{twin}

    """

  left = lines.lines().filter(line => not line.contains(",king,")).join("\n") + "\n"
  scenarios.run(main, autostart: false, () => {
    expect run_command("pack - -o all", input: header + lines) == CommandResult {}
    before = read_file_bytes("all")
    clash =
      "the snapshot of 2027-01-05 already has a line for Bruno, king, on the night of 2027-01-06"
    expect run_command("rename all twin king")
      == refusal(1, "all: {clash}, at another price than twin's; `drop` one of them first")
    expect read_file_bytes("all") == before

    expect run_command("drop all --room king --nights 2027-01-06") == success("Bruno: 1 dropped\n")
    expect run_command("rename all twin king") == success("Alba: 1 renamed\nBruno: 2 renamed\n")
    expect run_command("unpack all") == success(header + left.replace("twin", "king"))
  })
}

test "a report has plain digits, and names as inspect shows them" with scenarios {
  lines = List.filled_by(1200, i => "Qu\u{1b}ay,2027-01-08,{i % 4},{date_text(i / 4 - 340)},1\n")
  with_archive(() => {
    expect run_command("add - --to both --replace", input: header + lines.join(""))
      == success("Qu\u{fffd}ay: 1200 added, 0 corrected, 0 unchanged\n")
    expect run_command("inspect both").stdout.starts_with("Qu\u{fffd}ay: ")
    expect run_command("add - --to both --replace", input: header) == CommandResult {}
    expect run_command("drop both --hotel Qu\u{1b}ay") == success("Qu\u{fffd}ay: 1200 dropped\n")
  })
}

test "a history with no prices" with scenarios {
  with_archive(() => {
    expect run_command("pack - -o empty", input: header) == CommandResult {}
    expect run_command("unpack empty") == CommandResult { stdout: header }
  })
}

test "a run that's refused says why, and leaves the archive alone" with scenarios {
  with_archive(() => {
    before = read_file_bytes("both")
    twice =
      "the snapshot of 2027-01-08 already has a line for Quay, twin, on the night of 2027-01-08"
    expect run_command("add - --to both", input: header + sunday + "Quay,x\n")
      == refusal(1, "-:5: expected five cells")
    expect run_command("pack friday.csv friday.csv -o new") == refusal(1, "friday.csv: {twice}")
    expect run_command("add sunday.csv friday.csv --to both")
      == refusal(1, "both: {twice}; `--replace` corrects it")
    expect run_command("add sunday.csv friday.csv friday.csv --to both --replace")
      == refusal(1, "friday.csv: {twice}")
    expect run_command("add lost.csv --to both")
      == refusal(2, "\"lost.csv\": no such file or folder")
    expect run_command("add sunday.csv --to new")
      == refusal(2, "new doesn't exist; `pack` starts an archive")
    expect run_command("pack sunday.csv -o both")
      == refusal(2, "both already exists; `add` adds to an archive")
    expect run_command("unpack both -o both") == kept_archive("both")
    expect run_command("unpack friday.csv -o both") == kept_archive("both")
    expect run_command("unpack friday.csv -o friday.csv")
      == refusal(2, "the output would overwrite an input")
    expect run_command("unpack friday.csv -o new")
      == refusal(1, "friday.csv: not an archive that this version can read")
    expect run_command("pack friday.csv -o nowhere/both").exit_code == 3
    expect read_file_bytes("both") == before and read_file_bytes("new") is none
  })
}

fn kept_archive(path: Str) -> CommandResult {
  refusal(2, "{path} is an archive, and -o never replaces one")
}

test "night doesn't write over another archive" with scenarios {
  with_archive(() => {
    expect run_command("pack sunday.csv -o other") == CommandResult {}
    expect run_command("night other 2027-01-10 -o both") == kept_archive("both")
    expect run_command("unpack both") == CommandResult { stdout: header + friday + saturday }
  })
}

type Route = direct | symbolic_link | two_links | hard_link

// Returns a name that leads to the file.
fn lead_to(file: Path, route: Route) -> Text {
  scenarios.main_host().run_function(() => match route {
    :direct => {}
    :symbolic_link => file_details.make_symlink(file, "link")
    :two_links => {
      file_details.make_symlink(file, "between")
      file_details.make_symlink("between", "link")
    }
    :hard_link => file_details.make_hard_link(file, "link")
  })

  if route is :direct { "{file}" } else { "link" }
}

test "-o replaces a file unless it begins with RATEPAK, however it's reached" (
  start: Small,
  rest: List<u8>,
  route: Route,
) with scenarios {
  contents = concat(["RATEPAK"[..each(start, 7)], rest])
  command = each("unpack both", "night both 2027-01-09")
  with_archive(() => {
    write_file("old.csv", contents)
    name = lead_to("old.csv", route)
    result = run_command("{command} -o {name}")
    if contents.starts_with("RATEPAK") {
      expect result == kept_archive(name)
      expect read_file_bytes("old.csv") == contents
    } else {
      expect result == CommandResult {}
      expect read_file(if route is :hard_link { name } else { "old.csv" })
        == run_command(command).stdout
    }
  })
}

test "-o doesn't replace a file that it can't read" with scenarios {
  (command, route) = (each("unpack both", "night both 2027-01-09"), each(Route.all))
  with_archive(() => {
    name = lead_to("friday.csv", route)
    scenarios.main_host().run_function(() => file_details.chmod("friday.csv", 0x80))  // write-only
    expect run_command("{command} -o {name}") == refusal(2, "\"{name}\": access is denied")
    scenarios.main_host().run_function(() => file_details.chmod("friday.csv", 0x180))
    expect read_file("friday.csv") == header + friday
  })
}

test "-o doesn't replace an archive that's packed meanwhile" with scenarios {
  command = each("unpack both -o new", "night both 2027-01-09 -o new")
  with_archive(() => check_concurrent(command, "pack sunday.csv -o new"))
}

test "add exits with 2 if the archive's folder is missing" with scenarios {
  with_archive(() => {
    expect run_command("add sunday.csv --to nowhere/both")
      == refusal(2, "\"nowhere/both\": no such file or folder")
  })
}

test "every command exits with 2 for any file that it can't read" with scenarios {
  path = each("lost", "nowhere/lost", "friday.csv/lost", "folder", "secret")
  with_archive(() => {
    write_file("folder/inside", "")
    write_file("secret", read_file_bytes("both") else panic("it was just packed"))
    scenarios.main_host().edit_disk(disk => { disk.denied = ["secret"] })
    for command in [
      "pack {path} -o new",
      "add {path} --to both",
      "add sunday.csv --to {path}",
      "drop {path} --hotel Quay",
      "rename {path} twin king",
      "unpack {path}",
      "night {path} 2027-01-09",
      "inspect {path}",
    ] {
      expect (command, run_command(command).exit_code) == (command, 2)
    }
  })
}

test "and with 3 for any that it can't write" with scenarios {
  with_archive(() => {
    scenarios.main_host().edit_disk(disk => { disk.free_bytes = 0 })
    for command in [
      "pack sunday.csv -o new",
      "add sunday.csv --to both",
      "add fix.csv --to both --replace",
      "drop both --hotel Tarn",
      "rename both twin king",
      "unpack both -o new",
      "night both 2027-01-09 -o new",
    ] {
      result = run_command(command)
      expect (command, result.exit_code, result.stdout) == (command, 3, "")
    }
  })
}

test "an archive that's changed, cut short or added to anywhere is refused" with scenarios {
  with_archive(() => {
    good = read_file_bytes("both") else panic("it was just packed")
    first_part = 20 + Int(good.load_le64(8))
    second_part = first_part + Int(good.load_le64(21))

    // Each has the hotel to name. If the size is wrong, nothing says where bytes were lost or
    // added.
    var damaged: List<(List<u8>, Text?)> = [(good + [0], none)]
    for at in 0..good.size {
      var flipped = copy good
      flipped[at] ^= u8(1) << (at % 8)
      hotel: Text? = if at < first_part { none } else if at < second_part { "Quay" } else { "Tarn" }
      damaged.push((flipped, hotel))
      damaged.push((good[..at], none))
    }

    for (bytes, hotel) in damaged {
      write_file("bad", bytes)
      is_recognized = bytes.size >= 16 and bytes[..8] == good[..8]
      reason = if hotel is some(name) {
        "the archive is damaged, in the part for {name}"
      } else if is_recognized {
        "the archive is damaged"
      } else {
        "not an archive that this version can read"
      }

      expect run_command("unpack bad -o all.csv") == refusal(1, "bad: {reason}")
      expect run_command("add monday.csv --to bad") == refusal(1, "bad: {reason}")
      expect run_command("drop bad --room loft") == refusal(1, "bad: {reason}")
      for rest in ["loft attic --hotel Tarn", "cellar attic"] {
        expect run_command("rename bad {rest}") == refusal(1, "bad: {reason}")
      }

      if hotel != "Tarn" {
        expect run_command("drop bad --hotel Tarn") == refusal(1, "bad: {reason}")
      }

      if hotel is none {
        expect run_command("inspect bad") == refusal(1, "bad: {reason}")
      }

      expect read_file("all.csv") is none and read_file_bytes("bad") == bytes
    }
  })
}

test "the hotel before a damaged one is unpacked in full" with scenarios {
  with_archive(() => {
    var bytes = read_file_bytes("both") else panic("it was just packed")
    bytes[bytes.size - 1] ^= 1
    write_file("bad", bytes)
    quay = (friday + saturday).lines().filter(line => line.starts_with("Quay")).join("\n")
    expect run_command("unpack bad")
      == CommandResult { ..damage_in("bad", "Tarn"), stdout: "{header}{quay}\n" }
  })
}

fn damage_in(path: Str, hotel: Str) -> CommandResult {
  refusal(1, "{path}: the archive is damaged, in the part for {hotel}")
}

test "a damaged hotel is named, and inspect describes the others" with scenarios {
  lines = ["Alba", "Bruno", "Cora"].map(name => "{name},2027-01-05,twin,2027-01-06,99.00\n")
  scenarios.run(main, autostart: false, () => {
    expect run_command("pack - -o all", input: header + lines.join("")) == CommandResult {}
    expect run_command("pack - -o others", input: header + lines[0] + lines[2]) == CommandResult {}
    var bytes = read_file_bytes("all") else panic("it was just packed")
    first_room = bytes.find_bytes("twin") else panic("Alba has a room")
    bytes[(first_room + bytes.size) / 2] ^= 1  // The parts are of one size, so this is in Bruno's.
    write_file("all", bytes)
    expect run_command("inspect all")
      == CommandResult { ..damage_in("all", "Bruno"), stdout: run_command("inspect others").stdout }
    expect run_command("unpack all --hotel Cora") == CommandResult { stdout: header + lines[2] }
  })
}

fn two_damaged_hotels() -> Text {
  entry = "\u{4}\0\0\0\0\0\0\00067"
  "RATEPAK\u{2}#\0\0\0\0\0\0\0\u{4}Alba{entry}\u{5}Bruno{entry}BRv`junkjunk"
}

test "damaged hotels are only dropped all together, and by name alone" with scenarios {
  both = "drop bad --hotel Bruno --hotel Alba"
  scenarios.run(main, autostart: false, () => {
    write_file("bad", two_damaged_hotels())
    expect run_command("drop bad --hotel Alba") == damage_in("bad", "Bruno")
    for other in ["--room twin", "--snapshots 0000-01-01..", "--nights ..9999-12-31"] {
      expect run_command("{both} {other}") == damage_in("bad", "Alba")
    }

    expect run_command(both)
      == success("Alba: damaged, dropped whole\nBruno: damaged, dropped whole\n")
    expect read_file_bytes("bad") == packed([])
  })
}

test "of two damaged hotels, unpack names the first, and inspect both" with scenarios {
  scenarios.run(main, autostart: false, () => {
    write_file("bad", two_damaged_hotels())
    (alba, bruno) = (damage_in("bad", "Alba"), damage_in("bad", "Bruno"))
    expect run_command("unpack bad") == CommandResult { ..alba, stdout: header }
    expect run_command("inspect bad")
      == CommandResult { ..alba, stderr: alba.stderr + bruno.stderr }
  })
}

// A long history is written in several batches.
table Span | days: Int {
  morning  | 1
  week     | 7
  long     | 190
}

type Spans = List<Span> where 1 <= it.size <= 4

test "up to a damaged hotel, each command prints just what it would have" (spans: Spans, which: u8)
    with scenarios {
  set_time_limit(120s)
  hotels = List.filled_by(spans.size, i => Hotel {
    name: "Hotel{i}",
    tracks: [Track.of(samples.busy_room("twin", i, spans[i].days, 365))],
  })

  damaged = Int(which) % hotels.size
  good = archive.pack(hotels)
  var bad = copy good
  bad[bad.size - hotels[damaged..].sum(hotel => packer.pack_tracks(hotel.tracks).size)] ^= 1
  night = time.Date.from_day_number(samples.monday + 200)
  scenarios.run(main, autostart: false, () => {
    for command in ["unpack all", "night all {night}", "inspect all"] {
      write_file("all", good)
      whole = run_command(command).stdout
      (before, some(_)) = whole.cut_text(hotels[damaged].name) else panic("each hotel is printed")
      var printed = "{before}"
      if command == "inspect all" and whole.find_bytes("Hotel{damaged + 1}") is some(next) {
        printed.add(whole[next..])
      }

      write_file("all", bad)
      expect run_command(command)
        == CommandResult { ..damage_in("all", hotels[damaged].name), stdout: printed }
    }
  })
}

// A part that's forged has the right checksum, but can't be decoded.
type Harm = intact | changed(at: u8, bit: Small) | forged
type Harms = List<Harm> where 1 <= it.size <= 5

// Returns an archive with a hotel for each of those numbers.
fn harmed_archive(version: u8, hotels: [(Int, Harm)]) -> List<u8> {
  var parts = List<(Text, List<u8>)>(), body = List<u8>()
  for (number, harm) in hotels {
    room = samples.busy_room("twin", number, 9, 20)
    var part = if harm is :forged {
      nonsense
    } else if version == 1 {
      first_codec.encode_room(room, :own(Ladder.of([])), [], [])
    } else {
      packer.pack_tracks([Track.of(room)])
    }

    parts.push(("Hotel{number}", part))
    if harm is :changed(at, bit) { part[Int(at) % part.size] ^= u8(1) << bit }
    body.extend(part)
  }

  front_of(version, parts) + body
}

test "whichever hotels are damaged, just those are named, and just the others are printed" (
  harms: Harms,
  is_first_version: Bool,
) with scenarios {
  set_time_limit(120s)
  version: u8 = if is_first_version { 1 } else { 2 }
  hotels = List.filled_by(harms.size, i => (i, harms[i]))
  first = harms.find_where(harm => harm is not :intact) else return
  bad = harmed_archive(version, hotels)
  night = time.Date.from_day_number(samples.monday + 10)
  scenarios.run(main, autostart: false, () => {
    write_file("bad", bad)
    write_file("intact", harmed_archive(version, hotels.filter(hotel => hotel.1 is :intact)))
    write_file("before", harmed_archive(version, hotels[..first]))
    complaints = hotels
      .filter(hotel => hotel.1 is not :intact)
      .map(hotel => damage_in("bad", "Hotel{hotel.0}").stderr)
    expect run_command("inspect bad") == CommandResult {
      ..run_command("inspect intact"),
      exit_code: 1,
      stderr: complaints.join(""),
    }

    stopped = damage_in("bad", "Hotel{first}")
    for (command, date) in [("unpack", ""), ("night", "{night}")] {
      expect run_command("{command} bad {date}")
        == CommandResult { ..stopped, stdout: run_command("{command} before {date}").stdout }
      for (number, harm) in hotels {
        name = "Hotel{number}"
        expect run_command("{command} bad {date} --hotel {name}")
          == if harm is :intact {
            run_command("{command} intact {date} --hotel {name}")
          } else {
            CommandResult { ..damage_in("bad", name), stdout: header }
          }
      }
    }

    more = hotels.map(hotel => "Hotel{hotel.0},{night},twin,{night},79.00\n").join("")
    expect run_command("add - --to bad", input: header + more) == stopped
    expect run_command("add - --to bad --replace", input: header + more) == stopped
    expect run_command("rename bad twin king") == stopped
    expect read_file_bytes("bad") == bad
  })
}

test "whichever hotels are damaged, drop takes the named ones, and no other's damage is lost" (
  harms: Harms,
  named: [Bool; 5],
  is_first_version: Bool,
) with scenarios {
  set_time_limit(120s)
  hotels = List.filled_by(harms.size, i => (i, harms[i]))
  (going, staying) =
    (hotels.filter(hotel => named[hotel.0]), hotels.filter(hotel => not named[hotel.0]))
  if going.is_empty() { return }
  bad = harmed_archive(if is_first_version { 1 } else { 2 }, hotels)

  // A forged part that's only copied isn't found, and keeps its bytes.
  is_stopped =
    staying.any(hotel => hotel.1 is :changed(_, _) or (is_first_version and hotel.1 is :forged))
  report = going.map(((number, harm)) => {
    "Hotel{number}: {if harm is :intact { "180 dropped" } else { "damaged, dropped whole" }}\n"
  })

  scenarios.run(main, autostart: false, () => {
    write_file("bad", bad)
    result = run_command("drop bad {going.map(hotel => "--hotel Hotel{hotel.0}").join(" ")}")
    if is_stopped and staying.first_where(hotel => hotel.1 is not :intact) is some(first) {
      expect result == damage_in("bad", "Hotel{first.0}")
      expect read_file_bytes("bad") == bad
    } else {
      expect result == success(report.join(""))
      expect read_file_bytes("bad") == harmed_archive(2, staying)
    }
  })
}

test "whatever fails, the archive is the old one or the new one" with scenarios {
  set_time_limit(120s)
  command = each(
    "add sunday.csv --to both",
    "add fix.csv --to both --replace",
    "drop both --nights 2027-01-09",
    "rename both twin king",
    "pack sunday.csv -o new",
  )
  with_archive(() => check_all_or_nothing(command, reads: ["unpack both", "unpack new"]))
}

table Concurrent | arguments: Str {
  pack_friday    | "pack friday.csv -o new"
  pack_saturday  | "pack saturday.csv -o new"
  add_sunday     | "add sunday.csv --to both"
  add_monday     | "add monday.csv --to both"
  correct        | "add fix.csv --to both --replace"
  drop_night     | "drop both --nights 2027-01-09"
  drop_hotel     | "drop both --hotel Quay"
  rename         | "rename both twin king"
  unpack         | "unpack both"
}

test "two commands at once act as if one ran after the other" (
  first: Concurrent,
  second: Concurrent,
) with scenarios {
  with_archive(() => check_concurrent(first.arguments, second.arguments))
}

test "a rename takes its turn with any other command" with scenarios {
  (rename, other) = (Concurrent.rename.arguments, each(Concurrent.all).arguments)
  (first, second) = each((rename, other), (other, rename))
  with_archive(() => check_concurrent(first, second))
}

test "lines are counted across pieces, from a file or a pipe" with scenarios {
  set_time_limit(120s)
  name = "x".repeat(intake.piece_bytes + each(-1, 0, 1, 2) - header.size - 34)
  text = "{header}Quay,2027-01-08,{name},2027-01-08,1.00\n\n{friday}x\n"
  scenarios.run(main, autostart: false, () => {
    write_file("long.csv", text)
    expect run_command("pack long.csv -o new") == refusal(1, "long.csv:7: expected five cells")
    expect run_command("pack - -o new", input: text) == refusal(1, "-:7: expected five cells")
  })
}

fn cut_off(file: Str, line: Int) -> CommandResult {
  refusal(1, "{file}:{line}: the line doesn't end in a line feed, so the file may be cut off")
}

test "a file that's cut off in its last price, or in its last hotel, saves nothing" with scenarios {
  start = "{header}Alba,2027-01-05,standard,2027-01-05,closed\nAlba,2027-01-05,standard,2027-01-06,"
  hotel_last = "snapshot,room,night,price,hotel\r\n"
    + "2027-01-06,standard,2027-01-06,139.50,Alba\r\n2027-01-06,standard,2027-01-07,99.00,Al"
  scenarios.run(main, autostart: false, () => {
    write_file("cut.csv", "{start}12")
    write_file("whole.csv", "{start}129.50\n")
    write_file("other.csv", "{header}Bruno,2027-01-05,twin,2027-01-06,0.00\n")
    expect run_command("pack cut.csv -o a.pack") == cut_off("cut.csv", 3)
    expect run_command("pack whole.csv -o a.pack") == CommandResult {}
    expect run_command("add other.csv - --to a.pack", input: hotel_last) == cut_off("-", 3)
    expect run_command("unpack a.pack") == CommandResult { stdout: "{start}129.50\n" }
  })
}

// Returns the lines with their first few columns moved to the end.
fn rotated(text: Str, count: Int, line_break: Str) -> Text {
  var out = ""
  for line in text.lines() {
    var cells = line.split(',').list()
    if not line.is_empty() { cells = cells[count..] + cells[..count] }
    out.add(cells.join(",") + line_break)
  }

  out
}

test "wherever a file is cut, it's refused, unless that's between two lines" with scenarios {
  set_time_limit(120s)
  lines = """
    Zoë,2027-01-08,twin,2027-01-08,129.50
    Zoë,2027-01-08,twin,2027-01-09,closed

    "Zoë",2027-01-08,twin,2027-01-10,"0.00"
    Zoë,2027-01-08,twin,2027-01-11,99.95

    """

  (start, line_break) = each(("", "\n"), ("\u{feff}\r\n", "\r\n"))
  whole = (start + rotated(header + lines, each(0..5), line_break)).into_bytes()
  name = each("-", "cut.csv")
  with_archive(() => {
    before = read_file_bytes("both")
    for size in 1..=whole.size {
      cut = whole[..size]
      write_file("cut.csv", cut)
      line_feeds = cut.count(byte => byte == '\n')
      if not cut.ends_with("\n") {
        refused = cut_off(name, line_feeds + 1)
        expect run_command("pack sunday.csv {name} monday.csv -o new", input: cut) == refused
        expect run_command("add sunday.csv {name} --to both", input: cut) == refused
        expect read_file_bytes("new") is none and read_file_bytes("both") == before
      } else if size > start.size {
        kept = lines.lines()[..line_feeds - start.count("\n") - 1].filter(line => line != "")
        expect run_command("pack {name} -o whole{size}", input: cut) == CommandResult {}
        expect run_command("unpack whole{size}").stdout
          == header + kept.map(line => "{line.replace("\"", "")}\n").join("")
      }
    }
  })
}

test "a cut is noticed on either side of a piece's end, and in a line of several pieces"
    with scenarios {
  set_time_limit(120s)
  last = "Quay,2027-01-08,twin,2027-01-08,12"
  ahead = each(-1, 0, 1, last.size - 1, last.size, last.size + 1)
  name = "x".repeat(intake.piece_bytes - ahead - header.size - 33)
  text = "{header}Quay,2027-01-08,{name},2027-01-08,1.00\n{last}"
  scenarios.run(main, autostart: false, () => {
    for cut in [text, text + "9".repeat(intake.piece_bytes)] {
      write_file("long.csv", cut)
      expect run_command("pack long.csv -o new") == cut_off("long.csv", 3)
      expect run_command("pack - -o new", input: cut) == cut_off("-", 3)
    }
  })
}

test "a last line that's cut off is reported so, whatever else is wrong with it" with scenarios {
  text = each("hotel,room", "\r", "{header}x", header + friday + friday.lines()[0])
  with_archive(() => {
    write_file("cut.csv", text)
    for name in ["-", "cut.csv"] {
      expect run_command("add {name} --to both", input: text) == cut_off(name, text.count("\n") + 1)
    }
  })
}

test "a blank line before the header is skipped" with scenarios {
  with_archive(() => {
    write_file("spooled.csv", "\n{header}{friday}{saturday}")
    expect run_command("pack spooled.csv -o again") == CommandResult {}
    expect read_file_bytes("again") == read_file_bytes("both")
  })
}

// Blank lines, to go before a file's line of that number, or after its last.
data Blanks { before: Small, count: Small, has_cr: Bool }
type Fault = no_fault | in_header | in_last_line

test "blank lines anywhere change nothing but a line's number" (
  blanks: List<Blanks>,
  fault: Fault,
  has_byte_order_mark: Bool,
) with scenarios {
  var lines = (header + friday + saturday).lines(), text = "", numbers = List<Int>()
  if fault is :in_header { lines[0] = "hotel" }
  if fault is :in_last_line { lines[lines.size - 1] = "Tarn" }
  if has_byte_order_mark { text.add("\u{feff}") }
  for at in 0..=lines.size {
    for gap in blanks.filter(gap => gap.before == at) {
      text.add((if gap.has_cr { "\r\n" } else { "\n" }).repeat(gap.count))
    }

    line = lines.get(at) else break
    text.add("{line}\n")
    numbers.push(text.count("\n"))
  }

  name = each("-", "spaced.csv")
  with_archive(() => {
    write_file("spaced.csv", text)
    write_file("header.csv", header)
    expect run_command("pack header.csv {name} -o again", input: text) == match fault {
      :no_fault => CommandResult {}
      :in_header => refusal(1, "{name}:{numbers[0]}: {csv_input.Problem.bad_header.message}")
      :in_last_line => refusal(1, "{name}:{numbers[numbers.size - 1]}: expected five cells")
    }

    expect read_file_bytes("again")
      == if fault is :no_fault { read_file_bytes("both") } else { none }
  })
}

test "of several files' faults, the first is reported" with scenarios {
  with_archive(() => {
    write_file("bad.csv", "hotel,room\n")
    write_file("empty.csv", "")
    bad_header = "1: the header must name hotel, snapshot, room, night and price, and nothing else"
    expect run_command("pack friday.csv bad.csv lost.csv -o new")
      == refusal(1, "bad.csv:{bad_header}")
    expect run_command("pack empty.csv bad.csv -o new") == refusal(1, "empty.csv:{bad_header}")
    expect run_command("pack friday.csv lost.csv bad.csv -o new")
      == refusal(2, "\"lost.csv\": no such file or folder")
  })
}

// Returns an archive of two linked rooms, whose checksums are right but whose pages are nonsense,
// apart from those that have the night.
fn readable_only_on(night: Day, tracks: [Track]) -> List<u8> {
  var part = List<u8>()
  for record in hotel_codec.read_records(packer.pack_tracks(tracks)) {
    var input = cursor.new(record.pages), pages = List<u8>()
    for number in record.track.page_numbers() {
      bytes = input.length_prefixed()
      cursor.put_length_prefixed(
        edit pages,
        if number == page.page_of(night) { bytes } else { nonsense },
      )
    }

    hotel_codec.put_record(
      edit part,
      record.track,
      Coding { ..record.coding(), pages },
      record.limit,
    )
  }

  front_of(2, [("Quay", part)]) + part
}

// Returns all that comes before those hotels' parts in an archive.
fn front_of(version: u8, parts: [(Text, List<u8>)]) -> List<u8> {
  var directory = List<u8>()
  for (name, part) in parts {
    cursor.put_length_prefixed(edit directory, name)
    directory.put_le64(u64(part.size))
    directory.put_le32(crc.crc32c(0, part))
  }

  var out = concat(["RATEPAK", [version], u64(directory.size).le_bytes(), directory])
  out.put_le32(crc.crc32c(0, out))
  out
}

const nonsense: List<u8> = List.filled(40, u8(0xff))

test "night decodes no page but its own" with scenarios {
  tracks = ["king", "twin"].map(name => Track.of(samples.busy_room(name, 1, 60, 40)))
  night = samples.monday + each(0, 27, 28, 55, 98)
  date = time.Date.from_day_number(night)
  scenarios.run(main, autostart: false, () => {
    write_file("good", archive.pack([Hotel { name: "Quay", tracks }]))
    write_file("forged", readable_only_on(night, tracks))
    expected = run_command("night good {date}")
    expect expected.stdout.lines().size > 2
    expect run_command("night forged {date}") == expected
    expect run_command("night forged {date} --hotel Quay") == expected

    // Nor does unpack, for that night or for any others on its page.
    first = page.first_night(page.page_of(night))
    (start, end) = (time.Date.from_day_number(first), time.Date.from_day_number(first + 27))
    expect run_command("unpack forged --nights {date}") == expected
    for nights in ["{start}..{date}", "{date}..{end}"] {
      expect run_command("unpack forged --nights {nights}")
        == success(run_command("unpack good --nights {nights}").stdout)
    }

    // Every other page would have been refused.
    for number in tracks[0].page_numbers().filter(number => number != page.page_of(night)) {
      other = time.Date.from_day_number(page.first_night(number))
      expect run_command("night forged {other} -o out.csv") == damage_in("forged", "Quay")
    }
  })
}

test "changing one hotel doesn't unpack another, even if only its rooms or dates tell them apart"
    with scenarios {
  tracks = ["king", "twin"].map(name => Track.of(samples.busy_room(name, 1, 60, 40)))
  forged = readable_only_on(samples.monday, tracks)
  lines = "Tarn,2020-01-09,loft,2020-01-09,140.00\n"
  selectors = each("--hotel Tarn", "--room loft", "--snapshots 2020-01-09", "--nights ..2020-12-31")
  scenarios.run(main, autostart: false, () => {
    write_file("forged", forged)
    expect run_command("add - --to forged", input: header + lines) == CommandResult {}
    expect run_command("add - --to forged --replace", input: header + lines.replace("140", "150"))
      == success("Tarn: 0 added, 1 corrected, 0 unchanged\n")
    expect run_command("drop forged --room loft --room king") == damage_in("forged", "Quay")
    expect run_command("drop forged {selectors}") == success("Tarn: 1 dropped\n")
    expect read_file_bytes("forged") == forged
    expect run_command("drop forged --hotel Quay") == success("Quay: damaged, dropped whole\n")
  })
}

test "rename doesn't unpack a hotel that isn't chosen, or that hasn't the room" with scenarios {
  tracks = ["king", "twin"].map(name => Track.of(samples.busy_room(name, 1, 60, 40)))
  forged = readable_only_on(samples.monday, tracks)
  scenarios.run(main, autostart: false, () => {
    write_file("forged", forged)
    expect run_command("add - --to forged", input: "{header}Tarn,2020-01-09,loft,2020-01-09,1\n")
      == CommandResult {}
    expect run_command("rename forged loft twin") == success("Tarn: 1 renamed\n")
    expect run_command("rename forged twin loft") == damage_in("forged", "Quay")
    expect run_command("rename forged twin loft --hotel Tarn") == success("Tarn: 1 renamed\n")
    expect run_command("drop forged --hotel Tarn") == success("Tarn: 1 dropped\n")
    expect read_file_bytes("forged") == forged
  })
}

// ## Against a plain list of lines
// The model shares no code with the program, not even for dates or prices.

// Lines for some nights in a row, in a few snapshots in a row, for one room or for both.
data Block {
  hotel: Hostelry,
  rooms: Rooms,
  day: Small,
  gap: Gap,
  days: Small,
  lead: Small,
  is_far: Bool,
  nights: Small,
  price: Price,
}

type Hostelry = quay | tarn
type Rooms = king | twin | both
type Price = closed | free | steady(Small) | moving(Small) | dear(Small)
type Small = Int where 0 <= it < 8

table Gap     | days: Int {
  none_at_all | 0
  week        | 8
  month       | 30
  year        | 366
}

// The blocks in each file. The first is packed, and the others are added.
type Files = List<Blocks> where 1 <= it.size <= 4
type Blocks = List<Block> where it.size <= 5

// Its key is a line's hotel, snapshot, room and night.
data Priced { key: (Text, Text, Text, Text), price: Text }

fn date_text(day: Int) -> Text { "{time.Date.from_day_number(21_170 + day)}" }  // from 2027-12-18

fn lines_of(block: Block) -> List<Priced> {
  var lines = List<Priced>()
  for day in block.gap.days + block.day..=block.gap.days + block.day + block.days {
    for extra, room in ["king", "twin"] {
      if block.rooms is not :both and block.rooms.name != room { continue }
      nearest = if block.is_far { 365 - block.lead - block.nights } else { block.lead }
      for night in day + nearest..=day + nearest + block.nights {
        price = match block.price {
          :closed => "closed"
          :free => "0.00"
          :steady(step) => "{80 + 10 * step + 20 * extra}.50"
          :moving(step) => "{80 + (day * night + step) % 13 * 7 + 20 * extra}.0{step}"
          :dear(step) => "{"9".repeat(2 * step + 1)}.99"
        }

        lines.push(Priced {
          key: (block.hotel.name, date_text(day), room, date_text(night)),
          price,
        })
      }
    }
  }

  lines
}

fn csv_of(lines: [Priced]) -> Text {
  header
    + lines
      .map(line => "{line.key.0},{line.key.1},{line.key.2},{line.key.3},{line.price}\n")
      .join("")
}

test "pack, add, unpack and night agree with a plain list of lines" (
  files: Files,
  keeps_repeats: Bool,
) with scenarios {
  set_time_limit(120s)
  scenarios.run(main, autostart: false, () => {
    var saved = List<Priced>(), command = "pack in.csv -o all"
    for blocks in files {
      var keys = Set.of(saved.map(line => line.key)), lines = List<Priced>(), has_repeat = false
      for line in blocks.flat_map(block => lines_of(block)) {
        is_new = keys.add(line.key)
        if is_new or keeps_repeats { lines.push(line) }
        has_repeat = has_repeat or (keeps_repeats and not is_new)
      }

      write_file("in.csv", csv_of(lines))
      before = read_file_bytes("all")
      expect run_command(command).exit_code == Int(has_repeat)
      if has_repeat {
        expect read_file_bytes("all") == before
        continue
      }

      (saved, command) = ((saved + lines).sorted_by(line => line.key), "add in.csv --to all")
      expect run_command("unpack all") == CommandResult { stdout: csv_of(saved) }
    }

    for at in 0..saved.size by saved.size / 4 + 1 {
      night = saved[at].key.3
      expect run_command("night all {night}")
        == CommandResult { stdout: csv_of(saved.filter(line => line.key.3 == night)) }
    }
  })
}

// Returns the archive that packing the lines at once gives.
fn packed(lines: [Priced]) -> List<u8>? {
  scenarios.main_host().run_function(() => io.remove("afresh"))
  expect run_command("pack - -o afresh", input: csv_of(lines)) == CommandResult {}
  read_file_bytes("afresh")
}

// Of two lines for the same hotel, snapshot, room and night, it keeps the first.
fn without_repeats(lines: [Priced]) -> List<Priced> {
  lines.sorted_by(line => line.key).chunks_by(line => line.key).map(same => same[0])
}

fn correction_report(saved: [Priced], sent: [Priced]) -> Text {
  prices = Map.of(saved, line => (line.key, line.price))
  var report = ""
  for lines in sent.chunks_by(line => line.key.0) {
    added = lines.count(line => not prices.has(line.key))
    same = lines.count(line => prices.get(line.key) == line.price)
    corrected = lines.size - added - same
    report.add("{lines[0].key.0}: {added} added, {corrected} corrected, {same} unchanged\n")
  }

  report
}

test "so does add --replace" (files: Files) with scenarios {
  set_time_limit(120s)
  scenarios.run(main, autostart: false, () => {
    var saved = List<Priced>()
    expect run_command("pack - -o all", input: header) == CommandResult {}
    for blocks in files {
      // Some saved lines are always sent again, of which a few are corrected.
      var lines = blocks.flat_map(block => lines_of(block))
      for at in blocks.size..saved.size by 7 {
        lines.push(Priced { ..saved[at], price: saved[at / 2].price })
      }

      sent = without_repeats(lines)
      expect run_command("add - --to all --replace", input: csv_of(sent))
        == success(correction_report(saved, sent))
      saved = without_repeats(sent + saved)
      expect run_command("unpack all") == success(csv_of(saved))
      expect read_file_bytes("all") == packed(saved)
    }
  })
}

// The ends of a range are dates that some lines have, or the days beside those.
data Picks { hotels: Few<Hostelry>, rooms: Few<Rooms>, snapshots: Dates, nights: Dates }
type Few<T> = List<T> where it.size <= 2
type Dates = any | on(End) | from(End) | until(End) | between(End, End)
data End { line: u16, offset: Small }

fn End.among(self, dates: [Text]) -> Text {
  date = time.Date.parse(dates[Int(@line) % dates.size]) else panic("it's a date")
  "{time.Date.from_day_number(date.day_number() + [0, 0, 0, 0, 0, 0, -1, 1][@offset])}"
}

// Returns the option, and the first and last dates that fit it.
fn Dates.among(self, option: Str, dates: [Text]) -> (Text, Text, Text) {
  match self {
    :any => ("", "0", "9")
    :on(end) => (" {option} {end.among(dates)}", end.among(dates), end.among(dates))
    :from(end) => (" {option} {end.among(dates)}..", end.among(dates), "9")
    :until(end) => (" {option} ..{end.among(dates)}", "0", end.among(dates))
    :between(one, other) => {
      ends = [one.among(dates), other.among(dates)].sorted()
      (" {option} {ends[0]}..{ends[1]}", ends[0], ends[1])
    }
  }
}

// Returns the selectors, and the lines that fit them. No room is called `both`.
fn Picks.among(self, saved: [Priced]) -> (Text, List<Priced>) {
  hotels = @hotels.filter(hotel => saved.any(line => line.key.0 == hotel.name))
  (snapshots, first_day, last_day) = @snapshots.among("--snapshots", saved.map(line => line.key.1))
  (nights, first_night, last_night) = @nights.among("--nights", saved.map(line => line.key.3))
  selectors = hotels.map(hotel => " --hotel {hotel.name}").join("")
    + @rooms.map(room => " --room {room.name}").join("")
    + snapshots
    + nights
  picked = saved.filter(line => {
    (hotels.is_empty() or hotels.any(hotel => hotel.name == line.key.0))
      and (@rooms.is_empty() or @rooms.any(room => room.name == line.key.2))
      and first_day <= line.key.1 <= last_day
      and first_night <= line.key.3 <= last_night
  })

  (selectors, picked)
}

test "so do unpack and night with any selectors" (blocks: Blocks, picks: Picks) with scenarios {
  set_time_limit(120s)
  saved = without_repeats(blocks.flat_map(block => lines_of(block)))
  if saved.is_empty() { return }
  scenarios.run(main, autostart: false, () => {
    expect run_command("pack - -o all", input: csv_of(saved)) == CommandResult {}
    (selectors, picked) = picks.among(saved)
    expect run_command("unpack all{selectors}") == success(csv_of(picked))
    (others, any_night) = Picks { ..picks, nights: :any }.among(saved)
    for at in 0..saved.size by saved.size / 4 + 1 {
      night = saved[at].key.3
      expect run_command("night all {night}{others}")
        == success(csv_of(any_night.filter(line => line.key.3 == night)))
    }
  })
}

test "drop removes what unpack prints, and adding that back restores the archive" (
  blocks: Blocks,
  picks: Picks,
) with scenarios {
  set_time_limit(120s)
  saved = without_repeats(blocks.flat_map(block => lines_of(block)))
  if saved.is_empty() { return }
  (selectors, picked) = picks.among(saved)
  if selectors.is_empty() { return }
  scenarios.run(main, autostart: false, () => {
    expect run_command("pack - -o all", input: csv_of(saved)) == CommandResult {}
    before = read_file_bytes("all")
    printed = run_command("unpack all{selectors}").stdout
    report =
      picked.chunks_by(line => line.key.0).map(lines => "{lines[0].key.0}: {lines.size} dropped\n")
    expect run_command("drop all{selectors}")
      == if picked.is_empty() { nothing_in("all") } else { success(report.join("")) }

    gone = Set.of(picked.map(line => line.key))
    expect read_file_bytes("all") == packed(saved.filter(line => not gone.has(line.key)))
    expect run_command("add - --to all", input: printed) == CommandResult {}
    expect read_file_bytes("all") == before
  })
}

test "rename agrees with the plain list, and gives what packing it would" (
  blocks: Blocks,
  hotels: Few<Hostelry>,
) with scenarios {
  set_time_limit(120s)
  (from, to) = each(("twin", "king"), ("king", "twin"), ("twin", "double"), ("king", "villa"))
  saved = without_repeats(blocks.flat_map(block => lines_of(block)))
  chosen = hotels.map(hotel => "{hotel.name}").filter(name => saved.any(line => line.key.0 == name))
  var renamed = List<Priced>(), others = List<Priced>()
  for line in saved {
    (hotel, snapshot, room, night) = line.key
    if room == from and (chosen.is_empty() or chosen.has(hotel)) {
      renamed.push(Priced { key: (hotel, snapshot, "{to}", night), price: line.price })
    } else {
      others.push(line)
    }
  }

  after = without_repeats(renamed + others)
  loses_a_price = after != without_repeats(others + renamed)
  report =
    renamed.chunks_by(line => line.key.0).map(lines => "{lines[0].key.0}: {lines.size} renamed\n")
  scenarios.run(main, autostart: false, () => {
    expect run_command("pack - -o all", input: csv_of(saved)) == CommandResult {}
    result = run_command("rename all {from} {to}{chosen.map(name => " --hotel {name}").join("")}")
    if loses_a_price {
      expect (result.exit_code, result.stdout) == (1, "")
        and result.stderr.contains("another price")
    } else {
      expect result
        == if renamed.is_empty() { no_room_in("all", from) } else { success(report.join("")) }
    }

    expect read_file_bytes("all") == packed(if loses_a_price { saved } else { after })
  })
}
