// These test what a save writes, keeps and refuses, when it has a sound disk to itself.
// saving_faults.tests and saving_races.tests have the rest.
import file_details
import system { FakeDisk }
import server/scenarios {
  main_host, read_file, read_file_bytes, remove_file, run_command, write_file,
}
import ./helpers {
  after, all_files, answer_to_save, backed_up, four_moves, game_file, last_prompt, output_of,
  save_new_game, two_moves, two_people, with_game,
}
import ./loading { BadFile, load }

// Leaves four moves in g, and two in g.bak.
fn save_twice() -> Text {
  output_of("--pouch 7", ["seed c4", "save g", "seed h4", "save g"])
}

test "save writes the pouch, the seats and the standing moves, and uses no turn" with scenarios {
  with_game(() => {
    output = output_of("--pouch 7", ["seed f4", "undo", "seed c4", "seed h4", "SAVE My Game.txt"])
    expect output.contains("X, your move?\nSaved to My Game.txt.\nX, your move?\n")
    expect read_file("My Game.txt")
      == "warmer pouch 7\nx human\no novice\nseed c4\nseed e4\nseed h4\nseed k6\n"
  })
}

test "save replaces an earlier game, even after the score or in another folder" with scenarios {
  with_game(() => {
    name = each("g", "/tmp/g")
    output = two_people(["click c4", "save {name}", "w e6 e4", "save {name}"])
    expect after(output, last_prompt)
      == "Saved to {name}. The earlier game is in {name}.bak.\n{last_prompt}"
    expect read_file("{name}.bak") == game_file(7, ["click c4"], o: "human")
    expect read_file(name) == game_file(7, ["click c4", "wall e4 e6"], o: "human")
  })
}

test "save leaves any other file alone" with scenarios {
  with_game(() => {
    contents =
      each("milk", "", "warmer pouch", "warmer pouches", "Warmer pouch 7", "\n{game_file(7)}")
    write_file("list.txt", contents)
    expect two_people(["save list.txt"])
      .contains("list.txt isn't a saved game, so it can't be replaced.\nX, your move?\n")
    expect read_file("list.txt") == contents
  })
}

test "a save that can't be made says why, and the same player is asked again" with scenarios {
  with_game(() => {
    write_file("list.txt", "milk")
    output = two_people(["seed c4", "save", "save list.txt/g", "save none/g", "save ."])
    expect after(output, "O, your move?\n").split_text("\nO, your move?\n").list() == [
      "Name a file, as in: save game.txt",
      "Couldn't save to list.txt/g: it isn't a folder.",
      "Couldn't save to none/g: no such file or folder.",
      ". isn't a saved game, so it can't be replaced.",
      "The game was left unfinished.\n",
    ]

    expect read_file("list.txt") == "milk"
  })
}

test "a save to a free name writes nothing else" with scenarios {
  with_game(() => {
    expect output_of("--pouch 7", ["seed c4", "save g"]).contains("\nSaved to g.\n")
    expect all_files() == [("g", two_moves)]
  })
}

test "a save keeps the game that it replaces, and uses no turn" with scenarios {
  with_game(() => {
    expect save_twice().contains("X, your move?\n{backed_up}\nX, your move?\n")
    expect all_files() == [("g", four_moves), ("g.bak", two_moves)]
  })
}

test "a backup loads, and saving what's there already doesn't push it out" with scenarios {
  with_game(() => {
    _ = save_twice()
    output = output_of("--load g.bak", ["seed h4", "save g"])
    expect after(output, "\nLoaded 2 moves from g.bak.\n").contains("O plants a seed at k6.\n")
    expect output.contains("X, your move?\nSaved to g.\nX, your move?\n")
    expect all_files() == [("g", four_moves), ("g.bak", two_moves)]
  })
}

test "each backup takes the place of the one before" with scenarios {
  with_game(() => {
    _ = save_twice()
    output = output_of("--load g", ["click c4", "save g"])
    expect after(output, "X 35, O 31, tied 0. X wins by 4 cells.\n")
      == "{last_prompt}{backed_up}\n{last_prompt}"
    expect all_files() == [("g", "{four_moves}click c4\nwall h3 j3\n"), ("g.bak", four_moves)]
  })
}

test "a save to a backup's name keeps that backup too" with scenarios {
  with_game(() => {
    _ = save_twice()
    expect output_of("--load g", ["save g.bak"])
      .contains("\nSaved to g.bak. The earlier game is in g.bak.bak.\n")
    expect all_files() == [("g", four_moves), ("g.bak", four_moves), ("g.bak.bak", two_moves)]
  })
}

test "a save to a name that's free again leaves its backup" with scenarios {
  with_game(() => {
    _ = save_twice()
    remove_file("g")
    expect output_of("--pouch 7", ["seed f4", "save g"]).contains("\nSaved to g.\n")
    expect all_files() == [("g", game_file(7, ["seed f4", "seed d3"])), ("g.bak", two_moves)]
  })
}

test "a backup has the whole name, and keeps the earlier game's spelling" with scenarios {
  with_game(() => {
    earlier = "warmer pouch 12\nX Human\no human\n\nS  C4"
    write_file("games/My Game.txt", earlier)
    expect answer_to_save("games/My Game.txt")
      == "Saved to games/My Game.txt. The earlier game is in games/My Game.txt.bak."
    expect all_files() == [("games/My Game.txt", game_file(7)), ("games/My Game.txt.bak", earlier)]

    output = output_of("--load 'games/My Game.txt.bak'", [])
    expect output.starts_with("Who Clicks the Warmer, pouch 12: human (X) against human (O)\n")
    expect after(output, "\nLoaded 1 move from games/My Game.txt.bak.\n").contains("O, your move?")
  })
}

test "the same moves in another spelling, or with other seats, are backed up" with scenarios {
  with_game(() => {
    as_typed = game_file(7, ["w e6 e4"], o: "human")
    as_saved = game_file(7, ["wall e4 e6"], o: "human")
    write_file("g", as_typed)
    expect output_of("--load g", ["save g", "save g"])
      .contains("O, your move?\n{backed_up}\nO, your move?\nSaved to g.\nO, your move?\n")
    expect all_files() == [("g", as_saved), ("g.bak", as_typed)]

    expect output_of("--load g -x expert", ["save g"]).contains("\n{backed_up}\n")
    expect all_files() == [("g", as_saved.replace("x human", "x expert")), ("g.bak", as_saved)]
  })
}

test "a save leaves the spares that earlier ones left behind" with scenarios {
  with_game(() => {
    write_file("g", game_file(2))
    write_file("g.bak", game_file(1))
    write_file("warmer-spare-5", game_file(9))
    write_file("warmer-spare-6", "")
    expect answer_to_save("g", 3) == backed_up
    expect all_files() == [
      ("g", game_file(3)),
      ("g.bak", game_file(2)),
      ("warmer-spare-5", game_file(9)),
      ("warmer-spare-6", ""),
    ]
  })
}

test "a name is taken as typed, and a link to nothing isn't a free name" with scenarios {
  with_game(() => {
    main_host().run_function(() => file_details.make_symlink("nothing", "g"))
    expect answer_to_save(`"a b"`) == `Saved to "a b".`
    expect read_file(`"a b"`) == game_file(7)
    expect answer_to_save("~/g") == "Couldn't save to ~/g: no such file or folder."
    expect answer_to_save("g") == "Couldn't save to g: it already exists."
    main_host().run_function(() => {
      expect io.stat_no_follow("g")?.kind == :link and io.stat("g") is none
      expect io.list_names(".") == [`"a b"`, "data", "g"]
    })
  })
}

test "a game with a byte-order mark loads, but can't be saved over" with scenarios {
  with_game(() => {
    marked = "\u{feff}{game_file(7)}"
    write_file("g", marked)
    said = after(output_of("--load g", ["save g", "save h"]), "\nLoaded 0 moves from g.\n")
    expect said.contains("\ng isn't a saved game, so it can't be replaced.\n")
    expect said.contains("\nSaved to h.\n")
    expect all_files() == [("g", marked), ("h", game_file(7))]
  })
}

test "a backup has the very bytes of a damaged game" (rest: List<u8>) with scenarios {
  with_game(() => {
    earlier = concat(["warmer pouch 7\n", rest, "?"])
    write_file("g", earlier)
    expect answer_to_save("g") == backed_up
    expect read_file_bytes("g.bak") == earlier and read_file("g") == game_file(7)
  })
}

test "another file at the backup's name stops only a save that needs a backup" with scenarios {
  with_game(() => {
    contents = each("milk", "", "Warmer pouch 7")
    write_file("g.bak", contents)
    expect answer_to_save("g") == "Saved to g." and answer_to_save("g") == "Saved to g."

    write_file("g", two_moves)
    expect answer_to_save("g")
      == "Couldn't save to g: its earlier game can't be kept. "
        + "g.bak isn't a saved game, so it can't be replaced."
    expect all_files() == [("g", two_moves), ("g.bak", contents)]
  })
}

test "a note that begins like a saved game isn't replaced" with scenarios {
  with_game(() => {
    note = "warmer pouch {each("ideas: felt", "7 ideas", "2026-01-01", "")}{each("\n", "")}"
    write_file("g", game_file(2))
    write_file("g.bak", note)
    refusal = "g.bak isn't a saved game, so it can't be replaced."
    expect answer_to_save("g", 3) == "Couldn't save to g: its earlier game can't be kept. {refusal}"
    expect answer_to_save("g.bak", 3) == refusal
    expect all_files() == [("g", game_file(2)), ("g.bak", note)]
  })
}

test "a game that doesn't load is backed up if its first line is sound" with scenarios {
  with_game(() => {
    damaged = "warmer pouch 12\r\nx human\r\no novice\r\nseed z9\r\n"
    write_file("g", damaged)
    expect run_command("--load g").stderr.starts_with("warmer: g: line 4: ")
    expect answer_to_save("g", 3) == backed_up
    expect all_files() == [("g", game_file(3)), ("g.bak", damaged)]
  })
}

table Piece | spelling: Str {
  digit     | "7"
  too_long  | "99999999999999999999"
  minus     | "-"
  plus      | "+"
  word      | "ideas"
  space     | " "
  tab       | "\t"
  cr        | "\r"
  accent    | "é"
}

type Pieces = List<Piece> where it.size <= 4

test "a file is replaced just if it begins exactly right, and its first line would load" (
  pieces: Pieces,
  later_lines: List<u8>?,
) with Fs, Disk, FileInfo, FileControl = FakeDisk.new() {
  beginning = each("warmer pouch ", "Warmer pouch ", "warmer  pouch ", "warmer pouch\t")
  first_line = "{beginning}{pieces.map(piece => piece.spelling).join("")}"
  io.save("trial", "{first_line}\nx human\no human\n")
  loads = (load("trial").seats.x == :human) catch BadFile(_) { false }

  contents = if later_lines is some(rest) {
    concat([first_line, "\n", rest])
  } else {
    concat([first_line])
  }

  name = each("g", "g.bak")
  io.save("g", two_moves)
  io.save("./{name}", contents)
  is_saved = (save_new_game() == :with_backup) catch _ { false }
  expect is_saved == (loads and beginning == "warmer pouch ")
  if not is_saved { expect io.read("./{name}") == contents }
}

test "a backup isn't written through a link" with Fs, Disk, FileInfo, FileControl = FakeDisk.new() {
  io.save("g", four_moves)
  io.save("other", two_moves)
  file_details.make_symlink(system.any_path(each("g", "other", "nothing")), "g.bak")
  expect save_new_game() fails NoBackup.link
  expect io.read_text("g") == four_moves and io.read_text("other") == two_moves
  expect io.list_names(".") == ["g", "g.bak", "other"]
}

test "a name that leads to its own backup is refused"
    with Fs, Disk, FileInfo, FileControl = FakeDisk.new() {
  io.save("g.bak", two_moves)
  file_details.make_symlink("g.bak", "g")
  expect save_new_game() fails NoBackup.link
  expect io.read_text("g.bak") == two_moves
}

test "a link's backup goes beside the link" with Fs, Disk, FileInfo, FileControl = FakeDisk.new() {
  io.save("/tmp/real", two_moves)
  file_details.make_symlink("/tmp/real", "g")
  expect save_new_game() == :with_backup
  expect io.read_text("/tmp/real") == game_file(7) and io.read_text("g.bak") == two_moves
}

test "a hard link to the game becomes its backup"
    with Fs, Disk, FileInfo, FileControl = FakeDisk.new() {
  io.save("g", two_moves)
  file_details.make_hard_link("g", "g.bak")
  expect save_new_game() == :with_backup
  expect io.read_text("g") == game_file(7) and io.read_text("g.bak") == two_moves
}

fn mode_of(path: Path) -> Int? { file_details.metadata(path, follow: true)?.mode }

test "a backup gets its game's mode, whether it's the first or replaces another"
    with Fs, Disk, FileInfo, FileControl = FakeDisk.new() {
  (mode, other_mode) = each((0o600, 0o644), (0o644, 0o600))
  io.save("g", game_file(2))
  file_details.chmod("g", mode)
  if each(false, true) {
    io.save("g.bak", game_file(1))
    file_details.chmod("g.bak", other_mode)
  }

  expect save_new_game() == :with_backup
  expect io.read_text("g") == game_file(7) and io.read_text("g.bak") == game_file(2)
  expect mode_of("g") == mode and mode_of("g.bak") == mode
}
