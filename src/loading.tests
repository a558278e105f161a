import random
import system { FakeDisk }
import server/scenarios { CommandResult, read_file, run_command, write_file }
import ./command { move_text }
import ./computer { choose_move }
import ./game { Game }
import ./helpers {
  after, after_welcome, click, game_file, last_prompt, output_of, two_people, with_game,
}
import ./messages { announcement }
import ./pouch { Pouch }
import ./saving { save }

type Step = place(u16) | click_or_pass | undo | reload(Seats)
type Steps = List<Step> where it.size <= 40

fn replayed(pouch_number: Int, moves: [Move]) -> Game {
  var game = Game.new(Pouch.creased(pouch_number))
  for move in moves { game = game.after(move) }
  game
}

test "after any undoing, saving and loading, the game is that of its standing moves" (
  pouch_number: Int,
  first_seats: Seats,
  steps: Steps,
) with Fs, Disk, FileInfo, FileControl = FakeDisk.new() {
  var history = History.new(pouch_number), seats = first_seats, standing = List<Move>()
  for step in steps {
    match step {
      :place(choice) => {
        moves = history.game.placements()
        if moves.is_empty() { continue }
        move = moves[Int(choice) % moves.size]
        history.play(move)
        standing.push(move)
      }
      :click_or_pass => {
        move = if history.game.phase is :placing { click("f4") } else { Move.pass }
        if not history.game.allows(move) { continue }
        history.play(move)
        standing.push(move)
      }
      :undo => {
        _ = history.undo(seats)
        for at in reverse 0..standing.size {
          if [seats.x, seats.o][at % 2] == :human {
            standing.truncate(at)
            break
          }
        }
      }
      :reload(next_seats) => {
        _ = save("g", history, seats)
        loaded = load("g")
        expect loaded == Setup { history, seats }
        (history, seats) = (loaded.history, next_seats)
      }
    }

    expect history.turns.map(turn => turn.move) == standing
    expect history.game == replayed(pouch_number, standing)
  }
}

test "a damaged file loads or is refused, and no line before the damage is blamed" (
  position: u16,
  new_byte: u8?,
) with Fs, Disk, FileInfo, FileControl = FakeDisk.new() {
  var bytes = copy game_file(7, ["seed c4", "wall e4 e6", "click c4", "pass"]).bytes
  at = Int(position) % bytes.size
  damaged_line = 1 + bytes[..at].count(byte => byte == '\n')
  if new_byte is some(byte) { bytes[at] = byte } else { bytes.truncate(at) }
  Fs.files["g"] = bytes
  _ = load("g") catch BadFile(bad) {
    if bad.line_number is some(number) { expect number >= damaged_line }
  }
}

test "a loaded game goes on where it was saved, and its moves can be undone" with scenarios {
  with_game(() => {
    _ = output_of("--pouch 7", ["seed c4", "seed h4", "SAVE My Game.txt"])
    unsaved = output_of("--pouch 7", ["seed c4", "seed h4", "undo", "seed h4"])
    output = output_of("--load 'My Game.txt'", ["undo", "seed h4"])
    expect output.starts_with("Who Clicks the Warmer, pouch 7: human (X) against novice (O)\n")
    expect after_welcome(output)
      == "Loaded 4 moves from My Game.txt.\n{after(unsaved, "O plants a seed at k6.\n")}"
    expect after(output, "O takes back seed k6.\nX takes back seed h4.\n")
      .contains("O plants a seed at k6.\n")
  })
}

test "an option replaces a saved seat, and undo and save go by the new one" with scenarios {
  with_game(() => {
    _ = two_people(["seed c4", "seed h4", "click c4", "save g"])
    expect output_of("--load g", []).contains("O, your last move before the click at c4")

    output = output_of("--load g -o novice", ["undo", "save h"])
    expect output.contains("O plants a seed at e4.\n")
    expect after(output, "X 25, O 44, tied 0. O wins by 19 cells.\n")
      .starts_with("{last_prompt}O takes back seed e4.\nX takes back click c4.\n\n")
    expect read_file("h") == game_file(7, ["seed c4", "seed h4"])
    expect output_of("--load g -x expert", ["undo"])
      .contains("pass?\nX takes back click c4.\nO takes back seed h4.\n\n")
  })
}

test "a finished game loads to its growth and score" with scenarios {
  with_game(() => {
    moves = ["seed c4", "click c4", "pass"]
    write_file("g", game_file(7, moves, o: "human").trim_end())
    ending = "Loaded 3 moves from g.\n{after(two_people(moves), "X passes.\n")}"
    expect after_welcome(output_of("--load g", [])) == ending

    // No computer would choose O's click, but it's legal.
    expect after_welcome(output_of("--load g -x novice -o expert", [])) + last_prompt == ending
  })
}

test "a file's moves are read as typed ones are, and blank lines are skipped" with scenarios {
  with_game(() => {
    write_file("g", "\nWarmer  pouch -7\r\n\nX human\no HUMAN \n \t\n  C  E4\r\n\n")
    expect output_of("--load g", ["save h"]).contains("\nLoaded 1 move from g.\n")
    expect read_file("h") == game_file(-7, ["click e4"], o: "human")
  })
}

test "a bad file exits with 1, and names the reason and the first bad line" with scenarios {
  too_short = "The file ends before it has named the pouch and both seats."
  no_pouch = "line 1: A saved game begins with its pouch's number, as in: warmer pouch 7"
  header = game_file(7, o: "human")
  cases: List<(Text, Text)> = [
    (
      "{header}seed c4\n\nseed d5\nundo",
      "line 6: A seed can't touch another seed, even at a corner.",
    ),
    ("{header}seed c4\nclick c4\npass\nseed h4\n", "line 7: The game is over."),
    ("{header}seed c4\nundo\n", "line 5: That isn't a move."),
    ("{header}save g\n", "line 4: That isn't a move."),
    ("{header}save\n", "line 4: That isn't a move."),
    ("{header}seed\n", "line 4: Name one cell, as in: seed c4"),
    ("", too_short),
    ("warmer pouch 7\nx human\n", too_short),
    ("milk", no_pouch),
    ("warmer pouch 99999999999999999999\n", no_pouch),
    ("warmer pouch 7\no human\n", "line 2: Say if X is human, novice or expert, as in: x human"),
    (
      "warmer pouch 7\nx human\no cat",
      "line 3: Say if O is human, novice or expert, as in: o human",
    ),
  ]

  with_game(() => {
    for (contents, reason) in cases {
      write_file("bad", contents)
      expect run_command("--load bad")
        == CommandResult { exit_code: 1, stderr: "warmer: bad: {reason}\n" }
    }
  })
}

test "a file that can't be read exits with 1" with scenarios {
  with_game(() => {
    expect run_command("--load g")
      == CommandResult { exit_code: 1, stderr: "warmer: g: no such file or folder\n" }
    expect run_command("--load /tmp")
      == CommandResult { exit_code: 1, stderr: "warmer: /tmp: it's a folder\n" }
  })
}

test "wherever their game is loaded, two computers go on just as they did" with scenarios {
  set_time_limit(120s)
  with_game(() => {
    whole = output_of("--pouch 7 -x novice -o novice", [])
    var game = Game.new(Pouch.creased(7)), rng = random.new(7)
    var saved = game_file(7, x: "novice")
    while game.phase is not :over(_) {
      move = choose_move(game, :novice, edit rng)
      saved.add("{move_text(move)}\n")
      write_file("g", saved)
      expect after(output_of("--load g", []), " from g.\n")
        == after(whole, "{announcement(game.player, move)}\n")
      game = game.after(move)
    }
  })
}
