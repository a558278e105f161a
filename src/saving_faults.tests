// These test a save that's denied, runs out of room, meets a failing disk or is cut short.
import file_details
import io
import system { FakeDisk }
import unix { Metadata }
import server/scenarios { main_host, read_file, run_command, write_file }
import ./helpers {
  all_files, answer_to_save, backed_up, four_moves, game_file, look_at, new_year, output_of,
  save_new_game, two_moves, two_people, with_game,
}

// Puts four moves in g, and may put an older backup in g.bak, with the same bytes or others.
fn write_earlier_games() {
  io.save("g", four_moves)
  older = each("", two_moves, four_moves)
  if older == "" { return }

  io.save("g.bak", older)
  file_details.set_times("g.bak", new_year, new_year)
  file_details.make_hard_link("g.bak", "keep")
}

// Like `look_at`, but the same for a file that has been moved away and back.
fn look_past_moves(path: Path) -> (List<u8>, Metadata)? {
  (bytes, metadata) = try look_at(path)
  (bytes, Metadata { ..metadata, changed: new_year })
}

// This compares all that can be seen of each file, and the next test has what the player is told.
test "a game or a backup that may not be written leaves every file untouched"
    with Fs, Disk, FileInfo, FileControl = FakeDisk.new() {
  write_earlier_games()
  if each(false, true) {
    file_details.chmod("./{each(io.list_names("."))}", 0o444)
  } else {
    io.make_folders("shelf")
    io.rename("g", "shelf/g")
    file_details.make_symlink("shelf/g", "g")
    file_details.chmod("shelf", 0o555)
  }

  files = copy Fs.files
  seen = (look_at("g"), look_at("g.bak"))
  expect save_new_game() fails _
  expect Fs.files == files and (look_at("g"), look_at("g.bak")) == seen
}

test "a save that's denied leaves the backup its date and its link" with scenarios {
  with_game(() => {
    (read_only, older, answer) = each(
      ("g", 1, "access is denied."),
      ("g.bak", 2, "its earlier game can't be kept. g.bak: access is denied."),
    )

    write_file("g", game_file(2))
    write_file("g.bak", game_file(older))
    main_host().run_function(() => {
      file_details.set_times("g.bak", new_year, new_year)
      file_details.make_hard_link("g.bak", "keep")
      file_details.chmod("./{read_only}", 0o444)
    })

    expect answer_to_save("g", 3) == "Couldn't save to g: {answer}"
    main_host().run_function(() => {
      expect io.stat("g.bak")?.modified == new_year and io.is_same_file("g.bak", "keep")
      expect io.list_names(".") == ["data", "g", "g.bak", "keep"]  // Every scene has a data folder.
    })
  })
}

// The disk is full from the start, and play goes on afterwards.
test "a full disk leaves the earlier game whole" with scenarios {
  with_game(() => {
    write_file("g", game_file(7, o: "human"))
    main_host().edit_disk((edit disk) => disk.free_bytes = 0)
    output = two_people(["seed c4", "save g", "seed h4"])
    expect output.contains("Couldn't save to g: ") and output.contains("O plants a seed at h4.")
    expect read_file("g") == game_file(7, o: "human")
  })
}

// Here the disk fills up part of the way through, with or without an older backup.
test "wherever the disk fills up, a failed save leaves every file as it was" with scenarios {
  with_game(() => {
    write_file("g", two_moves)
    if each(false, true) { write_file("g.bak", game_file(7)) }
    files = all_files()
    room = 10 * each(0..=15)
    main_host().edit_disk((edit disk) => disk.free_bytes = room)
    output = output_of("--pouch 7 -o human", ["seed c4", "seed e4", "seed h4", "save g"])
    if output.contains(backed_up) {
      saved = game_file(7, ["seed c4", "seed e4", "seed h4"], o: "human")
      expect room > 0 and all_files() == [("g", saved), ("g.bak", two_moves)]
    } else {
      expect room < 150 and output.contains("\nCouldn't save to g: ") and all_files() == files
    }
  })
}

test "saving what's there already needs no room" with scenarios {
  with_game(() => {
    write_file("g", game_file(7))
    main_host().edit_disk((edit disk) => disk.free_bytes = 0)
    expect answer_to_save("g") == "Saved to g." and all_files() == [("g", game_file(7))]
  })
}

test "saving what's there already needs no right to write" with scenarios {
  with_game(() => {
    name = each("g", "g.bak")
    write_file(name, game_file(7))
    is_folder = each(true, false)
    main_host().run_function(() => {
      if is_folder { file_details.chmod(".", 0o555) } else { file_details.chmod("./{name}", 0o444) }
    })

    expect answer_to_save(name) == "Saved to {name}." and all_files() == [(name, game_file(7))]
  })
}

test "whichever one call fails, both files change or neither does"
    with Fs, Disk, FileInfo, FileControl = FakeDisk.new() {
  write_earlier_games()
  Fs.supports_swaps = each(true, false)
  older = look_past_moves("g.bak")
  call = each(0..=200)
  Fs.failing_calls = [call]
  is_saved = (save_new_game() == :with_backup) catch _ { false }
  if call == 200 { expect not Fs.failing_calls.is_empty() }  // So no call was left out.
  Fs.failing_calls = []

  if is_saved or Fs.files.get("g") != four_moves.bytes {
    expect Fs.files.get("g") == game_file(7).bytes and Fs.files.get("g.bak") == four_moves.bytes
  } else if Fs.supports_swaps {
    expect look_past_moves("g.bak") == older
  } else {
    expect look_at("g.bak")?.0 == older?.0  // Such a disk gets a copy back.
  }
}

// This save makes the first backup, so only the game itself is at stake.
test "a kill, a power cut or a failing disk leaves one game or the other" with scenarios {
  with_game(() => {
    _ = two_people(["save g"])
    var output = ""
    simulate(() => {
      output = run_command("--pouch 7 -o human", input: "seed c4\nsave g\n").stdout
    })

    expect read_file("g") == game_file(7, ["seed c4"], o: "human")
      or (read_file("g") == game_file(7, o: "human") and not output.contains("Saved to g."))
  })
}

// This one has an older backup to lose as well, on a disk that can swap files or one that can't.
test "a kill, a power cut or a failing disk loses no game until the new one is saved"
    with scenarios {
  with_game(() => {
    _ = output_of("--pouch 1", ["save g"])
    older = read_file("g")
    _ = output_of("--pouch 2", ["save g"])
    earlier = read_file("g")
    supports_swaps = each(true, false)
    main_host().edit_disk((edit disk) => disk.supports_swaps = supports_swaps)
    var output = ""
    simulate(() => { output = run_command("--pouch 7", input: "save g\n").stdout })

    if output.contains(backed_up) or read_file("g") != earlier {
      expect read_file("g") == game_file(7) and read_file("g.bak") == earlier
    } else {
      expect not output.contains("Saved to")
      expect read_file("g.bak") == older or read_file("g.bak") == earlier
      expect all_files().any(((_, contents)) => contents == older)
    }
  })
}
