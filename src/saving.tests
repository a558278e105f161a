// These test saving, most of them by running the real main on a simulated machine.
import file_changes
import file_details
import sim
import system { FakeDisk, FileTime }
import tasks
import unix { Metadata }
import server/scenarios {
  check_concurrent, main_host, read_file, read_file_bytes, remove_file, run_command, write_file,
}
import ./helpers { after, game_file, last_prompt, output_of, two_people, with_game }
import ./loading { BadFile, load }

const two_moves = game_file(7, ["seed c4", "seed e4"])
const four_moves = game_file(7, ["seed c4", "seed e4", "seed h4", "seed k6"])
const backed_up = "Saved to g. The earlier game is in g.bak."

// Returns each file's name and contents, in order of name.
fn all_files() -> List<(Text, Text)> {
  var files = List<(Text, Text)>()
  main_host().edit_disk((edit disk) => {
    for name, bytes in disk.files {
      // The fake lists a file that lost its name while it was open under one that begins with NUL.
      if not name.starts_with("\0") { files.push((name, bytes.utf8_lossy())) }
    }
  })

  files.sorted()
}

// Returns the answer to a save in a new game, which has to go on with the same turn.
fn answer_to_save(name: Str, pouch: Int = 7) -> Text {
  said = after(output_of("--pouch {pouch}", ["save {name}"]), "X, your move?\n")
  expect said.lines()[1..] == ["X, your move?", "The game was left unfinished."]
  said.lines()[0]
}

// Leaves four moves in g, and two in g.bak.
fn save_twice() -> Text {
  output_of("--pouch 7", ["seed c4", "save g", "seed h4", "save g"])
}

test "save writes the pouch, the seats and the standing moves, and uses no turn" with scenarios {
  with_game(() => {
    output = output_of("--pouch 7", ["seed f4", "undo", "seed c4", "seed h4", "SAVE My Game.txt"])
    expect output.contains("X, your move?\nSaved to My Game.txt.\nX, your move?\n")
    expect read_file("My Game.txt")
      == "warmer pouch 7\nx human\no novice\nseed c4\nseed e4\nseed h4\nseed k6\n"
  })
}

test "save replaces an earlier game, even after the score or in another folder" with scenarios {
  with_game(() => {
    name = each("g", "/tmp/g")
    output = two_people(["click c4", "save {name}", "w e6 e4", "save {name}"])
    expect after(output, last_prompt)
      == "Saved to {name}. The earlier game is in {name}.bak.\n{last_prompt}"
    expect read_file("{name}.bak") == game_file(7, ["click c4"], o: "human")
    expect read_file(name) == game_file(7, ["click c4", "wall e4 e6"], o: "human")
  })
}

test "save leaves any other file alone" with scenarios {
  with_game(() => {
    contents =
      each("milk", "", "warmer pouch", "warmer pouches", "Warmer pouch 7", "\n{game_file(7)}")
    write_file("list.txt", contents)
    expect two_people(["save list.txt"])
      .contains("list.txt isn't a saved game, so it can't be replaced.\nX, your move?\n")
    expect read_file("list.txt") == contents
  })
}

test "a save that can't be made says why, and the same player is asked again" with scenarios {
  with_game(() => {
    write_file("list.txt", "milk")
    output = two_people(["seed c4", "save", "save list.txt/g", "save none/g", "save ."])
    expect after(output, "O, your move?\n").split_text("\nO, your move?\n").list() == [
      "Name a file, as in: save game.txt",
      "Couldn't save to list.txt/g: it isn't a folder.",
      "Couldn't save to none/g: no such file or folder.",
      ". isn't a saved game, so it can't be replaced.",
      "The game was left unfinished.\n",
    ]

    expect read_file("list.txt") == "milk"
  })
}

test "a save to a free name writes nothing else" with scenarios {
  with_game(() => {
    expect output_of("--pouch 7", ["seed c4", "save g"]).contains("\nSaved to g.\n")
    expect all_files() == [("g", two_moves)]
  })
}

test "a save keeps the game that it replaces, and uses no turn" with scenarios {
  with_game(() => {
    expect save_twice().contains("X, your move?\n{backed_up}\nX, your move?\n")
    expect all_files() == [("g", four_moves), ("g.bak", two_moves)]
  })
}

test "a backup loads, and saving what's there already doesn't push it out" with scenarios {
  with_game(() => {
    _ = save_twice()
    output = output_of("--load g.bak", ["seed h4", "save g"])
    expect after(output, "\nLoaded 2 moves from g.bak.\n").contains("O plants a seed at k6.\n")
    expect output.contains("X, your move?\nSaved to g.\nX, your move?\n")
    expect all_files() == [("g", four_moves), ("g.bak", two_moves)]
  })
}

test "each backup takes the place of the one before" with scenarios {
  with_game(() => {
    _ = save_twice()
    output = output_of("--load g", ["click c4", "save g"])
    expect after(output, "X 35, O 31, tied 0. X wins by 4 cells.\n")
      == "{last_prompt}{backed_up}\n{last_prompt}"
    expect all_files() == [("g", "{four_moves}click c4\nwall h3 j3\n"), ("g.bak", four_moves)]
  })
}

test "a save to a backup's name keeps that backup too" with scenarios {
  with_game(() => {
    _ = save_twice()
    expect output_of("--load g", ["save g.bak"])
      .contains("\nSaved to g.bak. The earlier game is in g.bak.bak.\n")
    expect all_files() == [("g", four_moves), ("g.bak", four_moves), ("g.bak.bak", two_moves)]
  })
}

test "a save to a name that's free again leaves its backup" with scenarios {
  with_game(() => {
    _ = save_twice()
    remove_file("g")
    expect output_of("--pouch 7", ["seed f4", "save g"]).contains("\nSaved to g.\n")
    expect all_files() == [("g", game_file(7, ["seed f4", "seed d3"])), ("g.bak", two_moves)]
  })
}

test "a backup has the whole name, and keeps the earlier game's spelling" with scenarios {
  with_game(() => {
    earlier = "warmer pouch 12\nX Human\no human\n\nS  C4"
    write_file("games/My Game.txt", earlier)
    expect answer_to_save("games/My Game.txt")
      == "Saved to games/My Game.txt. The earlier game is in games/My Game.txt.bak."
    expect all_files() == [("games/My Game.txt", game_file(7)), ("games/My Game.txt.bak", earlier)]

    output = output_of("--load 'games/My Game.txt.bak'", [])
    expect output.starts_with("Who Clicks the Warmer, pouch 12: human (X) against human (O)\n")
    expect after(output, "\nLoaded 1 move from games/My Game.txt.bak.\n").contains("O, your move?")
  })
}

test "the same moves in another spelling, or with other seats, are backed up" with scenarios {
  with_game(() => {
    as_typed = game_file(7, ["w e6 e4"], o: "human")
    as_saved = game_file(7, ["wall e4 e6"], o: "human")
    write_file("g", as_typed)
    expect output_of("--load g", ["save g", "save g"])
      .contains("O, your move?\n{backed_up}\nO, your move?\nSaved to g.\nO, your move?\n")
    expect all_files() == [("g", as_saved), ("g.bak", as_typed)]

    expect output_of("--load g -x expert", ["save g"]).contains("\n{backed_up}\n")
    expect all_files() == [("g", as_saved.replace("x human", "x expert")), ("g.bak", as_saved)]
  })
}

test "a save leaves the spares that earlier ones left behind" with scenarios {
  with_game(() => {
    write_file("g", game_file(2))
    write_file("g.bak", game_file(1))
    write_file("warmer-spare-5", game_file(9))
    write_file("warmer-spare-6", "")
    expect answer_to_save("g", 3) == backed_up
    expect all_files() == [
      ("g", game_file(3)),
      ("g.bak", game_file(2)),
      ("warmer-spare-5", game_file(9)),
      ("warmer-spare-6", ""),
    ]
  })
}

test "a name is taken as typed, and a link to nothing isn't a free name" with scenarios {
  with_game(() => {
    main_host().run_function(() => file_details.make_symlink("nothing", "g"))
    expect answer_to_save(`"a b"`) == `Saved to "a b".`
    expect read_file(`"a b"`) == game_file(7)
    expect answer_to_save("~/g") == "Couldn't save to ~/g: no such file or folder."
    expect answer_to_save("g") == "Couldn't save to g: it already exists."
    main_host().run_function(() => {
      expect io.stat_no_follow("g")?.kind == :link and io.stat("g") is none
      expect io.list_names(".") == [`"a b"`, "data", "g"]
    })
  })
}

test "a game with a byte-order mark loads, but can't be saved over" with scenarios {
  with_game(() => {
    marked = "\u{feff}{game_file(7)}"
    write_file("g", marked)
    said = after(output_of("--load g", ["save g", "save h"]), "\nLoaded 0 moves from g.\n")
    expect said.contains("\ng isn't a saved game, so it can't be replaced.\n")
    expect said.contains("\nSaved to h.\n")
    expect all_files() == [("g", marked), ("h", game_file(7))]
  })
}

test "a backup has the very bytes of a damaged game" (rest: List<u8>) with scenarios {
  with_game(() => {
    earlier = concat(["warmer pouch 7\n", rest, "?"])
    write_file("g", earlier)
    expect answer_to_save("g") == backed_up
    expect read_file_bytes("g.bak") == earlier and read_file("g") == game_file(7)
  })
}

test "another file at the backup's name stops only a save that needs a backup" with scenarios {
  with_game(() => {
    contents = each("milk", "", "Warmer pouch 7")
    write_file("g.bak", contents)
    expect answer_to_save("g") == "Saved to g." and answer_to_save("g") == "Saved to g."

    write_file("g", two_moves)
    expect answer_to_save("g")
      == "Couldn't save to g: its earlier game can't be kept. "
        + "g.bak isn't a saved game, so it can't be replaced."
    expect all_files() == [("g", two_moves), ("g.bak", contents)]
  })
}

test "a note that begins like a saved game isn't replaced" with scenarios {
  with_game(() => {
    note = "warmer pouch {each("ideas: felt", "7 ideas", "2026-01-01", "")}{each("\n", "")}"
    write_file("g", game_file(2))
    write_file("g.bak", note)
    refusal = "g.bak isn't a saved game, so it can't be replaced."
    expect answer_to_save("g", 3) == "Couldn't save to g: its earlier game can't be kept. {refusal}"
    expect answer_to_save("g.bak", 3) == refusal
    expect all_files() == [("g", game_file(2)), ("g.bak", note)]
  })
}

test "a game that doesn't load is backed up if its first line is sound" with scenarios {
  with_game(() => {
    damaged = "warmer pouch 12\r\nx human\r\no novice\r\nseed z9\r\n"
    write_file("g", damaged)
    expect run_command("--load g").stderr.starts_with("warmer: g: line 4: ")
    expect answer_to_save("g", 3) == backed_up
    expect all_files() == [("g", game_file(3)), ("g.bak", damaged)]
  })
}

// Writes game 7 to g, on the test's own disk.
fn save_new_game() -> Saved { save("g", History.new(7), Seats { x: :human, o: :novice }) }

table Piece | spelling: Str {
  digit     | "7"
  too_long  | "99999999999999999999"
  minus     | "-"
  plus      | "+"
  word      | "ideas"
  space     | " "
  tab       | "\t"
  cr        | "\r"
  accent    | "é"
}

type Pieces = List<Piece> where it.size <= 4

test "a file is replaced just if it begins exactly right, and its first line would load" (
  pieces: Pieces,
  later_lines: List<u8>?,
) with Fs, Disk, FileInfo, FileControl = FakeDisk.new() {
  beginning = each("warmer pouch ", "Warmer pouch ", "warmer  pouch ", "warmer pouch\t")
  first_line = "{beginning}{pieces.map(piece => piece.spelling).join("")}"
  io.save("trial", "{first_line}\nx human\no human\n")
  loads = (load("trial").seats.x == :human) catch BadFile(_) { false }

  contents = if later_lines is some(rest) {
    concat([first_line, "\n", rest])
  } else {
    concat([first_line])
  }

  name = each("g", "g.bak")
  io.save("g", two_moves)
  io.save("./{name}", contents)
  is_saved = (save_new_game() == :with_backup) catch _ { false }
  expect is_saved == (loads and beginning == "warmer pouch ")
  if not is_saved { expect io.read("./{name}") == contents }
}

test "a backup isn't written through a link" with Fs, Disk, FileInfo, FileControl = FakeDisk.new() {
  io.save("g", four_moves)
  io.save("other", two_moves)
  file_details.make_symlink(system.any_path(each("g", "other", "nothing")), "g.bak")
  expect save_new_game() fails NoBackup.link
  expect io.read_text("g") == four_moves and io.read_text("other") == two_moves
  expect io.list_names(".") == ["g", "g.bak", "other"]
}

test "a name that leads to its own backup is refused"
    with Fs, Disk, FileInfo, FileControl = FakeDisk.new() {
  io.save("g.bak", two_moves)
  file_details.make_symlink("g.bak", "g")
  expect save_new_game() fails NoBackup.link
  expect io.read_text("g.bak") == two_moves
}

test "a link's backup goes beside the link" with Fs, Disk, FileInfo, FileControl = FakeDisk.new() {
  io.save("/tmp/real", two_moves)
  file_details.make_symlink("/tmp/real", "g")
  expect save_new_game() == :with_backup
  expect io.read_text("/tmp/real") == game_file(7) and io.read_text("g.bak") == two_moves
}

test "a hard link to the game becomes its backup"
    with Fs, Disk, FileInfo, FileControl = FakeDisk.new() {
  io.save("g", two_moves)
  file_details.make_hard_link("g", "g.bak")
  expect save_new_game() == :with_backup
  expect io.read_text("g") == game_file(7) and io.read_text("g.bak") == two_moves
}

test "a new backup is as private as its game"
    with Fs, Disk, FileInfo, FileControl = FakeDisk.new() {
  io.save_private("g", two_moves)
  expect save_new_game() == :with_backup
  expect mode_of("g.bak") == 0o600
}

fn mode_of(path: Path) -> Int? { file_details.metadata(path, follow: true)?.mode }

test "a backup that replaces another gets its game's mode"
    with Fs, Disk, FileInfo, FileControl = FakeDisk.new() {
  (mode, older_mode) = each((0o600, 0o644), (0o644, 0o600))
  io.save("g", game_file(2))
  io.save("g.bak", game_file(1))
  file_details.chmod("g", mode)
  file_details.chmod("g.bak", older_mode)
  expect save_new_game() == :with_backup
  expect io.read_text("g") == game_file(7) and io.read_text("g.bak") == game_file(2)
  expect mode_of("g") == mode and mode_of("g.bak") == mode
}

const new_year = FileTime.from_seconds(1_767_225_600)

// Puts four moves in g, and may put an older backup in g.bak, with the same bytes or others.
fn write_earlier_games() {
  io.save("g", four_moves)
  older = each("", two_moves, four_moves)
  if older == "" { return }

  io.save("g.bak", older)
  file_details.set_times("g.bak", new_year, new_year)
  file_details.make_hard_link("g.bak", "keep")
}

// Returns all that can be seen of a file, but for when it was last read.
fn look_at(path: Path) -> (List<u8>, Metadata)? {
  metadata = try file_details.metadata(path, follow: true)
  (io.read(path), Metadata { ..metadata, accessed: new_year })
}

// Like `look_at`, but the same for a file that has been moved away and back.
fn look_past_moves(path: Path) -> (List<u8>, Metadata)? {
  (bytes, metadata) = try look_at(path)
  (bytes, Metadata { ..metadata, changed: new_year })
}

test "a game or a backup that may not be written leaves every file untouched"
    with Fs, Disk, FileInfo, FileControl = FakeDisk.new() {
  write_earlier_games()
  if each(false, true) {
    file_details.chmod("./{each(io.list_names("."))}", 0o444)
  } else {
    io.make_folders("shelf")
    io.rename("g", "shelf/g")
    file_details.make_symlink("shelf/g", "g")
    file_details.chmod("shelf", 0o555)
  }

  files = copy Fs.files
  seen = (look_at("g"), look_at("g.bak"))
  expect save_new_game() fails _
  expect Fs.files == files and (look_at("g"), look_at("g.bak")) == seen
}

test "a save that's denied leaves the backup its date and its link" with scenarios {
  with_game(() => {
    (read_only, older, answer) = each(
      ("g", 1, "access is denied."),
      ("g.bak", 2, "its earlier game can't be kept. g.bak: access is denied."),
    )

    write_file("g", game_file(2))
    write_file("g.bak", game_file(older))
    main_host().run_function(() => {
      file_details.set_times("g.bak", new_year, new_year)
      file_details.make_hard_link("g.bak", "keep")
      file_details.chmod("./{read_only}", 0o444)
    })

    expect answer_to_save("g", 3) == "Couldn't save to g: {answer}"
    main_host().run_function(() => {
      expect io.stat("g.bak")?.modified == new_year and io.is_same_file("g.bak", "keep")
      expect io.list_names(".") == ["data", "g", "g.bak", "keep"]  // Every scene has a data folder.
    })
  })
}

test "a full disk leaves the earlier game whole" with scenarios {
  with_game(() => {
    write_file("g", game_file(7, o: "human"))
    main_host().edit_disk((edit disk) => disk.free_bytes = 0)
    output = two_people(["seed c4", "save g", "seed h4"])
    expect output.contains("Couldn't save to g: ") and output.contains("O plants a seed at h4.")
    expect read_file("g") == game_file(7, o: "human")
  })
}

test "wherever the disk fills up, a failed save leaves every file as it was" with scenarios {
  with_game(() => {
    write_file("g", two_moves)
    if each(false, true) { write_file("g.bak", game_file(7)) }
    files = all_files()
    room = 10 * each(0..=15)
    main_host().edit_disk((edit disk) => disk.free_bytes = room)
    output = output_of("--pouch 7 -o human", ["seed c4", "seed e4", "seed h4", "save g"])
    if output.contains(backed_up) {
      saved = game_file(7, ["seed c4", "seed e4", "seed h4"], o: "human")
      expect room > 0 and all_files() == [("g", saved), ("g.bak", two_moves)]
    } else {
      expect room < 150 and output.contains("\nCouldn't save to g: ") and all_files() == files
    }
  })
}

test "saving what's there already needs no room" with scenarios {
  with_game(() => {
    write_file("g", game_file(7))
    main_host().edit_disk((edit disk) => disk.free_bytes = 0)
    expect answer_to_save("g") == "Saved to g." and all_files() == [("g", game_file(7))]
  })
}

test "saving what's there already needs no right to write" with scenarios {
  with_game(() => {
    name = each("g", "g.bak")
    write_file(name, game_file(7))
    is_folder = each(true, false)
    main_host().run_function(() => {
      if is_folder { file_details.chmod(".", 0o555) } else { file_details.chmod("./{name}", 0o444) }
    })

    expect answer_to_save(name) == "Saved to {name}." and all_files() == [(name, game_file(7))]
  })
}

test "whichever one call fails, both files change or neither does"
    with Fs, Disk, FileInfo, FileControl = FakeDisk.new() {
  write_earlier_games()
  Fs.supports_swaps = each(true, false)
  older = look_past_moves("g.bak")
  call = each(0..=200)
  Fs.failing_calls = [call]
  is_saved = (save_new_game() == :with_backup) catch _ { false }
  if call == 200 { expect not Fs.failing_calls.is_empty() }  // So no call was left out.
  Fs.failing_calls = []

  if is_saved or Fs.files.get("g") != four_moves.bytes {
    expect Fs.files.get("g") == game_file(7).bytes and Fs.files.get("g.bak") == four_moves.bytes
  } else if Fs.supports_swaps {
    expect look_past_moves("g.bak") == older
  } else {
    expect look_at("g.bak")?.0 == older?.0  // Such a disk gets a copy back.
  }
}

test "a kill, a power cut or a failing disk leaves one game or the other" with scenarios {
  with_game(() => {
    _ = two_people(["save g"])
    var output = ""
    simulate(() => {
      output = run_command("--pouch 7 -o human", input: "seed c4\nsave g\n").stdout
    })

    expect read_file("g") == game_file(7, ["seed c4"], o: "human")
      or (read_file("g") == game_file(7, o: "human") and not output.contains("Saved to g."))
  })
}

test "a kill, a power cut or a failing disk loses no game until the new one is saved"
    with scenarios {
  with_game(() => {
    _ = output_of("--pouch 1", ["save g"])
    older = read_file("g")
    _ = output_of("--pouch 2", ["save g"])
    earlier = read_file("g")
    supports_swaps = each(true, false)
    main_host().edit_disk((edit disk) => disk.supports_swaps = supports_swaps)
    var output = ""
    simulate(() => { output = run_command("--pouch 7", input: "save g\n").stdout })

    if output.contains(backed_up) or read_file("g") != earlier {
      expect read_file("g") == game_file(7) and read_file("g.bak") == earlier
    } else {
      expect not output.contains("Saved to")
      expect read_file("g.bak") == older or read_file("g.bak") == earlier
      expect all_files().any(((_, contents)) => contents == older)
    }
  })
}

test "two games that save to one name act as if one saved after the other" with scenarios {
  with_game(() => {
    if each(false, true) { write_file("g", game_file(7, o: "human")) }
    check_concurrent("--pouch 1", "--pouch 2", first_input: "save g", second_input: "save g")
  })
}

test "two games that save to a name and to it or its backup take turns" with scenarios {
  with_game(() => {
    write_file("g", four_moves)
    write_file("g.bak", two_moves)
    (first, second) = each(("g", "g"), ("g", "g.bak"), ("g.bak", "g"))
    check_concurrent(
      "--pouch 1",
      "--pouch 2",
      first_input: "save {first}",
      second_input: "save {second}",
    )
  })
}

test "a file that another program writes during a save isn't replaced" with scenarios {
  with_game(() => {
    operation = each(1..=30)
    (_, written) = sim.pause_at_file_operation(
      operation,
      1m,
      () => two_people(["save g"]),
      _ => write_file("g", "milk"),
    )

    if operation == 30 { expect written is none }  // So no operation was left out.
    expect read_file("g") == if written is none { game_file(7, o: "human") } else { "milk" }
  })
}

test "a file that another program puts at the backup's free name isn't harmed" with scenarios {
  with_game(() => {
    write_file("g", two_moves)
    operation = each(1..=100)
    (_, written) = sim.pause_at_file_operation(
      operation,
      1m,
      () => answer_to_save("g"),
      _ => write_file("g.bak", "milk"),
    )

    if operation == 100 { expect written is none }  // So no operation was left out.
    expect read_file("g.bak") == if written is none { two_moves } else { "milk" }
  })
}

const last_operation = 200

// Pauses `first` before one of its file operations, in each run another, and runs `second`. The
// pause ends after a second, in case that's waiting for it. If `first` ends before the operation,
// `second` isn't run.
fn interrupt<T>(first: concurrent fn() -> Text, second: concurrent fn() -> T) -> (Text, T?) {
  operation = each(1..=last_operation)
  results = sim.pause_at_file_operation(operation, 1s, first, _ => second())
  if operation == last_operation { expect results.1 is none }  // So none was left out.
  results
}

// Makes the second save in the middle of the first. Each is a pouch and a name.
fn save_at_once(first: (Int, Str), second: (Int, Str)) -> (Text, Text) {
  answers =
    interrupt(() => answer_to_save(first.1, first.0), () => answer_to_save(second.1, second.0))
  (answers.0, answers.1 else answer_to_save(second.1, second.0))
}

test "a game can be saved to the backup's free name while that backup is made" with scenarios {
  with_game(() => {
    write_file("g", game_file(1))
    if each(false, true) {
      expect save_at_once((7, "g"), (1, "g.bak")) == (backed_up, "Saved to g.bak.")
    } else {
      expect save_at_once((1, "g.bak"), (7, "g")) == ("Saved to g.bak.", backed_up)
    }

    expect all_files() == [("g", game_file(7)), ("g.bak", game_file(1))]
  })
}

// Writes a file in place, as cp does.
fn overwrite(path: Path, contents: Str) {
  main_host().run_function(() => file_changes.create(path).add(contents))
}

// Writes a new file and renames it to the path, as an editor does.
fn move_into_place(path: Path, contents: Str) {
  write_file("new", contents)
  main_host().run_function(() => io.rename("new", path))
}

// Has game 3 save to g, and calls `act` in the middle. Returns none if the save ended first.
fn save_during(act: concurrent fn()) -> Text? {
  (answer, acted) = interrupt(() => answer_to_save("g", 3), act)
  if acted is none { none } else { answer }
}

test "a copy of the game that's made at the backup's name during a save stays" with scenarios {
  with_game(() => {
    write_file("g", game_file(2))
    has_older = each(true, false)
    if has_older { write_file("g.bak", game_file(1)) }
    answer = save_during(() => overwrite("g.bak", game_file(2))) else return
    expect has_older or answer == backed_up
    expect all_files()
      == [("g", game_file(if answer == backed_up { 3 } else { 2 })), ("g.bak", game_file(2))]
  })
}

test "a failed save leaves whatever another program has put at either name" with scenarios {
  set_time_limit(120s)
  with_game(() => {
    write_file("g", game_file(2))
    if each(true, false) { write_file("g.bak", game_file(1)) }
    contents = each(game_file(1), game_file(2), "milk")
    is_in_place = each(true, false)
    answer = save_during(() => {
      if is_in_place { overwrite("g.bak", contents) } else { move_into_place("g.bak", contents) }
      overwrite("g", game_file(9))  // This makes the save fail, if it has read g.
    }) else return

    if answer != backed_up {
      expect all_files() == [("g", game_file(9)), ("g.bak", contents)]
    }

    if contents == "milk" { expect read_file("g.bak") == contents }
  })
}

test "a file that's moved onto the older backup stays, until the very moment of the swap"
    with scenarios {
  with_game(() => {
    write_file("g", game_file(2))
    write_file("g.bak", game_file(1))
    (answer, files_then) = interrupt(
      () => answer_to_save("g", 3),
      () => {
        files = all_files()
        move_into_place("g.bak", "milk")
        files
      },
    )

    if files_then is some(files) and files.has(("g.bak", game_file(1))) {
      expect all_files() == [("g", game_file(2)), ("g.bak", "milk")]

      // Once it has a file of its own, the save has read the older backup.
      if files.size > 2 {
        expect answer
          == "Couldn't save to g: its earlier game can't be kept. "
            + "g.bak: it has changed since it was read."
      }
    }
  })
}

test "a game that changes before the backup is begun leaves the older one unmoved" with scenarios {
  with_game(() => {
    write_file("g", game_file(2))
    write_file("g.bak", game_file(1))
    older = main_host().run_function(() => {
      file_details.set_times("g.bak", new_year, new_year)
      file_details.make_hard_link("g.bak", "keep")
      look_at("g.bak")
    })

    game = main_host().run_function(() => {
      // This holds the save up after it has read both files, and before it has created any.
      reservation = reserve("g.bak")
      started = scenarios.start_command("--pouch 3", piped_input: "save g\n")
      scenarios.wait(1s)
      write_file("g", game_file(9))
      reservation.release()
      started
    })

    expect game.wait_for_exit(10s) == 0
    expect game.stdout().contains("\nCouldn't save to g: it has changed since it was read.\n")
    expect read_file("g") == game_file(9)
    main_host().run_function(() => {
      expect look_at("g.bak") == older and io.is_same_file("g.bak", "keep")
      expect io.list_names(".") == ["data", "g", "g.bak", "keep"]
    })
  })
}

test "a backup that another program has open for writing is still replaced" with scenarios {
  with_game(() => {
    write_file("g", game_file(2))
    write_file("g.bak", game_file(1))
    _file = main_host().run_function(() => io.open_to_write("g.bak"))
    expect answer_to_save("g", 3) == backed_up
    expect all_files() == [("g", game_file(3)), ("g.bak", game_file(2))]
  })
}

test "a save that fails takes its backup back, even if another has written the same game"
    with scenarios {
  with_game(() => {
    write_file("g", game_file(2))
    write_file("g.bak", game_file(1))
    answer = save_during(() => overwrite("g", game_file(3))) else return
    expect all_files()
      == [("g", game_file(3)), ("g.bak", game_file(if answer == backed_up { 2 } else { 1 }))]
  })
}

// Makes the working folder one that may be written but not listed, or takes away the disk's locks.
fn prevent_folder_lock() {
  if each(true, false) {
    main_host().run_function(() => file_details.chmod(".", 0o300))
  } else {
    main_host().edit_disk((edit disk) => disk.has_flock = false)
  }

  // A network disk may not be able to swap files either.
  supports_swaps = each(true, false)
  main_host().edit_disk((edit disk) => disk.supports_swaps = supports_swaps)
}

test "one game can save in a folder that can't be locked" with scenarios {
  with_game(() => {
    write_file("g", game_file(2))
    write_file("g.bak", game_file(1))
    prevent_folder_lock()
    expect answer_to_save("g", 3) == backed_up
    expect all_files() == [("g", game_file(3)), ("g.bak", game_file(2))]
  })
}

test "two games that save to one name lose nothing in a folder that can't be locked"
    with scenarios {
  with_game(() => {
    write_file("g", game_file(2))
    if each(true, false) { write_file("g.bak", game_file(1)) }
    prevent_folder_lock()
    (third, fourth) = save_at_once((3, "g"), (4, "g"))
    outcomes: List<(Int, Int)> = match (third == backed_up, fourth == backed_up) {
      (true, true) => [(3, 4), (4, 3)]
      (true, false) => [(3, 2)]
      (false, true) => [(4, 2)]
      (false, false) => []
    }

    expect outcomes.any(
      ((newest, kept)) => all_files() == [("g", game_file(newest)), ("g.bak", game_file(kept))]
    )
  })
}

// Returns the files after these saves, if they're made one at a time in this order, and each
// then gets the answer that's beside it.
fn files_after(take files: Map<Text, Text>, saves: [(Int, Str, Text)]) -> List<(Text, Text)>? {
  for (pouch, name, answer) in saves {
    var expected = "Saved to {name}."
    if files.get(name) is some(earlier) and earlier != game_file(pouch) {
      files["{name}.bak"] = copy earlier
      expected.add(" The earlier game is in {name}.bak.")
    }

    files[name] = game_file(pouch)
    if answer != expected { return none }
  }

  files.map((name, contents) => (name, contents)).sorted()
}

test "without a lock, three saves end as if those that succeed had been made one at a time"
    with scenarios {
  set_time_limit(120s)
  with_game(() => {
    write_file("g", game_file(2))
    if each(true, false) { write_file("g.bak", game_file(1)) }
    at_first = Map.of_pairs(all_files())
    prevent_folder_lock()
    saves: List<(Int, Str)> = [(3, "g"), (4, "g"), each((5, "g"), (5, "g.bak"), (2, "g.bak"))]
    sim.set_max_delay(100ms)
    answers =
      simulate(only: [], () => tasks.map(saves, ((pouch, name)) => answer_to_save(name, pouch)))

    expect answers.any(answer => answer.starts_with("Saved"))
    expect [[0, 1, 2], [0, 2, 1], [1, 0, 2], [1, 2, 0], [2, 0, 1], [2, 1, 0]].any(order => {
      made = order
        .filter(at => answers[at].starts_with("Saved"))
        .map(at => (saves[at].0, saves[at].1, answers[at]))
      files_after(at_first, made) == all_files()
    })
  })
}

test "without a lock, a game isn't told that it's saved in a backup that's then taken back"
    with scenarios {
  with_game(() => {
    write_file("g", game_file(2))
    if each(true, false) { write_file("g.bak", game_file(1)) }
    prevent_folder_lock()
    (first, second) = interrupt(
      () => answer_to_save("g", 3),
      () => {
        overwrite("g", game_file(9))  // This makes the first save fail, if it has read g.
        answer_to_save("g.bak", 2)
      },
    )

    if first != backed_up and second is some(said) and said.starts_with("Saved") {
      expect read_file("g.bak") == game_file(2)
    }
  })
}
