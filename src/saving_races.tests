// These test a save while another game or program writes the same files.
import file_changes
import file_details
import io
import sim
import tasks
import server/scenarios { check_concurrent, main_host, read_file, write_file }
import ./helpers {
  all_files, answer_to_save, backed_up, four_moves, game_file, look_at, new_year, two_moves,
  two_people, with_game,
}
import ./reservation { reserve }

const last_operation = 200

// Pauses `first` before one of its file operations, in each run another, and runs `second`. The
// pause ends after a second, in case that's waiting for it. If `first` ends before the operation,
// `second` isn't run.
fn interrupt<T>(first: concurrent fn() -> Text, second: concurrent fn() -> T) -> (Text, T?) {
  operation = each(1..=last_operation)
  results = sim.pause_at_file_operation(operation, 1s, first, _ => second())
  if operation == last_operation { expect results.1 is none }  // So none was left out.
  results
}

// There's no backup yet, and the name itself may be free.
test "two games that save to one name act as if one saved after the other" with scenarios {
  with_game(() => {
    if each(false, true) { write_file("g", game_file(7, o: "human")) }
    check_concurrent("--pouch 1", "--pouch 2", first_input: "save g", second_input: "save g")
  })
}

// Here both files exist already, so each save replaces one.
test "two games that save to a name and to it or its backup take turns" with scenarios {
  with_game(() => {
    write_file("g", four_moves)
    write_file("g.bak", two_moves)
    (first, second) = each(("g", "g"), ("g", "g.bak"), ("g.bak", "g"))
    check_concurrent(
      "--pouch 1",
      "--pouch 2",
      first_input: "save {first}",
      second_input: "save {second}",
    )
  })
}

// The name is free, so the save makes no backup.
test "a file that another program writes during a save isn't replaced" with scenarios {
  with_game(() => {
    (_, written) = interrupt(() => two_people(["save g"]), () => write_file("g", "milk"))
    expect read_file("g") == if written is none { game_file(7, o: "human") } else { "milk" }
  })
}

// Here the name holds a game, and it's the backup's name that's free.
test "a file that another program puts at the backup's free name isn't harmed" with scenarios {
  with_game(() => {
    write_file("g", two_moves)
    (_, written) = interrupt(() => answer_to_save("g"), () => write_file("g.bak", "milk"))
    expect read_file("g.bak") == if written is none { two_moves } else { "milk" }
  })
}

// Makes the second save in the middle of the first. Each is a pouch and a name.
fn save_at_once(first: (Int, Str), second: (Int, Str)) -> (Text, Text) {
  answers =
    interrupt(() => answer_to_save(first.1, first.0), () => answer_to_save(second.1, second.0))
  (answers.0, answers.1 else answer_to_save(second.1, second.0))
}

test "a game can be saved to the backup's free name while that backup is made" with scenarios {
  with_game(() => {
    write_file("g", game_file(1))
    if each(false, true) {
      expect save_at_once((7, "g"), (1, "g.bak")) == (backed_up, "Saved to g.bak.")
    } else {
      expect save_at_once((1, "g.bak"), (7, "g")) == ("Saved to g.bak.", backed_up)
    }

    expect all_files() == [("g", game_file(7)), ("g.bak", game_file(1))]
  })
}

// Writes a file in place, as cp does.
fn overwrite(path: Path, contents: Str) {
  main_host().run_function(() => file_changes.create(path).add(contents))
}

// Writes a new file and renames it to the path, as an editor does.
fn move_into_place(path: Path, contents: Str) {
  write_file("new", contents)
  main_host().run_function(() => io.rename("new", path))
}

// Has game 3 save to g, and calls `act` in the middle. Returns none if the save ended first.
fn save_during(act: concurrent fn()) -> Text? {
  (answer, acted) = interrupt(() => answer_to_save("g", 3), act)
  if acted is none { none } else { answer }
}

test "a copy of the game that's made at the backup's name during a save stays" with scenarios {
  with_game(() => {
    write_file("g", game_file(2))
    has_older = each(true, false)
    if has_older { write_file("g.bak", game_file(1)) }
    answer = save_during(() => overwrite("g.bak", game_file(2))) else return
    expect has_older or answer == backed_up
    expect all_files()
      == [("g", game_file(if answer == backed_up { 3 } else { 2 })), ("g.bak", game_file(2))]
  })
}

test "a failed save leaves whatever another program has put at either name" with scenarios {
  set_time_limit(120s)
  with_game(() => {
    write_file("g", game_file(2))
    if each(true, false) { write_file("g.bak", game_file(1)) }
    contents = each(game_file(1), game_file(2), "milk")
    is_in_place = each(true, false)
    answer = save_during(() => {
      if is_in_place { overwrite("g.bak", contents) } else { move_into_place("g.bak", contents) }
      overwrite("g", game_file(9))  // This makes the save fail, if it has read g.
    }) else return

    if answer != backed_up {
      expect all_files() == [("g", game_file(9)), ("g.bak", contents)]
    }

    if contents == "milk" { expect read_file("g.bak") == contents }
  })
}

test "a file that's moved onto the older backup stays, until the very moment of the swap"
    with scenarios {
  with_game(() => {
    write_file("g", game_file(2))
    write_file("g.bak", game_file(1))
    (answer, files_then) = interrupt(
      () => answer_to_save("g", 3),
      () => {
        files = all_files()
        move_into_place("g.bak", "milk")
        files
      },
    )

    if files_then is some(files) and files.has(("g.bak", game_file(1))) {
      expect all_files() == [("g", game_file(2)), ("g.bak", "milk")]

      // Once it has a file of its own, the save has read the older backup.
      if files.size > 2 {
        expect answer
          == "Couldn't save to g: its earlier game can't be kept. "
            + "g.bak: it has changed since it was read."
      }
    }
  })
}

test "a game that changes before the backup is begun leaves the older one unmoved" with scenarios {
  with_game(() => {
    write_file("g", game_file(2))
    write_file("g.bak", game_file(1))
    older = main_host().run_function(() => {
      file_details.set_times("g.bak", new_year, new_year)
      file_details.make_hard_link("g.bak", "keep")
      look_at("g.bak")
    })

    game = main_host().run_function(() => {
      // This holds the save up after it has read both files, and before it has created any.
      reservation = reserve("g.bak")
      started = scenarios.start_command("--pouch 3", piped_input: "save g\n")
      scenarios.wait(1s)
      write_file("g", game_file(9))
      reservation.release()
      started
    })

    expect game.wait_for_exit(10s) == 0
    expect game.stdout().contains("\nCouldn't save to g: it has changed since it was read.\n")
    expect read_file("g") == game_file(9)
    main_host().run_function(() => {
      expect look_at("g.bak") == older and io.is_same_file("g.bak", "keep")
      expect io.list_names(".") == ["data", "g", "g.bak", "keep"]
    })
  })
}

test "a backup that another program has open for writing is still replaced" with scenarios {
  with_game(() => {
    write_file("g", game_file(2))
    write_file("g.bak", game_file(1))
    _file = main_host().run_function(() => io.open_to_write("g.bak"))
    expect answer_to_save("g", 3) == backed_up
    expect all_files() == [("g", game_file(3)), ("g.bak", game_file(2))]
  })
}

test "a save that fails takes its backup back, even if another has written the same game"
    with scenarios {
  with_game(() => {
    write_file("g", game_file(2))
    write_file("g.bak", game_file(1))
    answer = save_during(() => overwrite("g", game_file(3))) else return
    expect all_files()
      == [("g", game_file(3)), ("g.bak", game_file(if answer == backed_up { 2 } else { 1 }))]
  })
}

// Makes the working folder one that may be written but not listed, or takes away the disk's locks.
fn prevent_folder_lock() {
  if each(true, false) {
    main_host().run_function(() => file_details.chmod(".", 0o300))
  } else {
    main_host().edit_disk((edit disk) => disk.has_flock = false)
  }

  // A network disk may not be able to swap files either.
  supports_swaps = each(true, false)
  main_host().edit_disk((edit disk) => disk.supports_swaps = supports_swaps)
}

test "one game can save in a folder that can't be locked" with scenarios {
  with_game(() => {
    write_file("g", game_file(2))
    write_file("g.bak", game_file(1))
    prevent_folder_lock()
    expect answer_to_save("g", 3) == backed_up
    expect all_files() == [("g", game_file(3)), ("g.bak", game_file(2))]
  })
}

test "two games that save to one name lose nothing in a folder that can't be locked"
    with scenarios {
  with_game(() => {
    write_file("g", game_file(2))
    if each(true, false) { write_file("g.bak", game_file(1)) }
    prevent_folder_lock()
    (third, fourth) = save_at_once((3, "g"), (4, "g"))
    outcomes: List<(Int, Int)> = match (third == backed_up, fourth == backed_up) {
      (true, true) => [(3, 4), (4, 3)]
      (true, false) => [(3, 2)]
      (false, true) => [(4, 2)]
      (false, false) => []
    }

    expect outcomes.any(
      ((newest, kept)) => all_files() == [("g", game_file(newest)), ("g.bak", game_file(kept))]
    )
  })
}

// Returns the files after these saves, if they're made one at a time in this order, and each
// then gets the answer that's beside it.
fn files_after(take files: Map<Text, Text>, saves: [(Int, Str, Text)]) -> List<(Text, Text)>? {
  for (pouch, name, answer) in saves {
    var expected = "Saved to {name}."
    if files.get(name) is some(earlier) and earlier != game_file(pouch) {
      files["{name}.bak"] = copy earlier
      expected.add(" The earlier game is in {name}.bak.")
    }

    files[name] = game_file(pouch)
    if answer != expected { return none }
  }

  files.map((name, contents) => (name, contents)).sorted()
}

test "without a lock, three saves end as if those that succeed had been made one at a time"
    with scenarios {
  set_time_limit(120s)
  with_game(() => {
    write_file("g", game_file(2))
    if each(true, false) { write_file("g.bak", game_file(1)) }
    at_first = Map.of_pairs(all_files())
    prevent_folder_lock()
    saves: List<(Int, Str)> = [(3, "g"), (4, "g"), each((5, "g"), (5, "g.bak"), (2, "g.bak"))]
    sim.set_max_delay(100ms)
    answers =
      simulate(only: [], () => tasks.map(saves, ((pouch, name)) => answer_to_save(name, pouch)))

    expect answers.any(answer => answer.starts_with("Saved"))
    expect [[0, 1, 2], [0, 2, 1], [1, 0, 2], [1, 2, 0], [2, 0, 1], [2, 1, 0]].any(order => {
      made = order
        .filter(at => answers[at].starts_with("Saved"))
        .map(at => (saves[at].0, saves[at].1, answers[at]))
      files_after(at_first, made) == all_files()
    })
  })
}

test "without a lock, a game isn't told that it's saved in a backup that's then taken back"
    with scenarios {
  with_game(() => {
    write_file("g", game_file(2))
    if each(true, false) { write_file("g.bak", game_file(1)) }
    prevent_folder_lock()
    (first, second) = interrupt(
      () => answer_to_save("g", 3),
      () => {
        overwrite("g", game_file(9))  // This makes the first save fail, if it has read g.
        answer_to_save("g.bak", 2)
      },
    )

    if first != backed_up and second is some(said) and said.starts_with("Saved") {
      expect read_file("g.bak") == game_file(2)
    }
  })
}
