// What the tests of several modules share.
import file_details
import io
import system { FileTime }
import unix { Metadata }
import server/scenarios { main_host, run_command }
import ./game { Game, Move, Wall }
import ./grid { Cell, cell_count, parse_cell, width }
import ./history { History }
import ./main
import ./pouch { Player, Pouch }
import ./saving { Saved, save }
import ./seats { Seats }

pub fn at(name: Str) -> Cell { parse_cell(name) else panic("there's no cell {name}") }

// Reads rows of . # X and O, from the top left. Cells that are left out are outside the pouch.
pub fn pouch_of(rows: [Str]) -> Pouch {
  var pouch = Pouch { spots: [:outside; cell_count] }
  for row, line in rows {
    for column, symbol in line.bytes {
      pouch.spots[row * width + column] = match symbol {
        '.' => :liquid
        '#' => :wall
        'X' => :seed(:x)
        'O' => :seed(:o)
        else => :outside
      }
    }
  }

  pouch
}

pub fn seed(name: Str) -> Move { :seed(at(name)) }

pub fn wall(from: Str, to: Str) -> Move { :wall(Wall.between(at(from), at(to))) }

pub fn click(name: Str) -> Move { :click(at(name)) }

// Plays the moves in a pouch with no creases.
pub fn game_after(moves: [Move]) -> Game {
  var game = Game.new(Pouch.smooth())
  for move in moves { game = game.after(move) }
  game
}

// Plays a placement for each choice, for as long as there's one to play.
pub fn random_game(pouch_number: Int, choices: [u16]) -> Game {
  var game = Game.new(Pouch.creased(pouch_number))
  for choice in choices {
    moves = game.placements()
    if moves.is_empty() { break }
    game = game.after(moves[Int(choice) % moves.size])
  }

  game
}

// Plays this many placements. The planter plants all of their seeds before any wall, and
// the other pinches all of their walls first.
pub fn lopsided_game(planter: Player, move_count: Int) -> Game {
  var game = Game.new(Pouch.smooth())
  for _ in 0..move_count {
    moves = game.placements()
    preferred = moves.first_where(move => (move is :seed(_)) == (game.player == planter))
    game = game.after(preferred else moves[0])
  }

  game
}

pub const last_prompt = "The game is over: undo, moves, save or quit?\n"

// Runs a scene in which commands start the real main, on a simulated machine.
pub fn with_game(scene: fn()) { scenarios.run(main.main, autostart: false, scene) }

// Types the lines into a game that has to end well, and returns what it prints.
pub fn output_of(options: Str, lines: [Str]) -> Text {
  run = run_command(options, input: lines.join("\n"))
  expect run.exit_code == 0 and run.stderr == ""
  run.stdout
}

// Plays in pouch 7, which has creases at b3, j5, i6 and i7.
pub fn two_people(lines: [Str]) -> Text { output_of("--pouch 7 -o human", lines) }

// Returns what's printed after the marker first appears.
pub fn after(output: Str, marker: Str) -> Text {
  output.cut_text(marker).1 else panic("{marker} wasn't printed in:\n{output}")
}

pub fn after_welcome(output: Str) -> Text { after(output, "Type help for the rules.\n") }

// Spells out a saved game's file. "Game 3" in a test is `game_file(3)`, as `--pouch 3` begins it.
pub fn game_file(pouch: Int, moves: [Str] = [], x: Str = "human", o: Str = "novice") -> Text {
  var text = "warmer pouch {pouch}\nx {x}\no {o}\n"
  for move in moves { text.add("{move}\n") }
  text
}

pub const two_moves = game_file(7, ["seed c4", "seed e4"])
pub const four_moves = game_file(7, ["seed c4", "seed e4", "seed h4", "seed k6"])
pub const backed_up = "Saved to g. The earlier game is in g.bak."

// Returns each file's name and contents, in order of name.
pub fn all_files() -> List<(Text, Text)> {
  var files = List<(Text, Text)>()
  main_host().edit_disk((edit disk) => {
    for name, bytes in disk.files {
      // The fake lists a file that lost its name while it was open under one that begins with NUL.
      if not name.starts_with("\0") { files.push((name, bytes.utf8_lossy())) }
    }
  })

  files.sorted()
}

// Returns the answer to a save in a new game, which has to go on with the same turn.
pub fn answer_to_save(name: Str, pouch: Int = 7) -> Text {
  said = after(output_of("--pouch {pouch}", ["save {name}"]), "X, your move?\n")
  expect said.lines()[1..] == ["X, your move?", "The game was left unfinished."]
  said.lines()[0]
}

// Writes game 7 to g, on the test's own disk.
pub fn save_new_game() -> Saved { save("g", History.new(7), Seats { x: :human, o: :novice }) }

pub const new_year = FileTime.from_seconds(1_767_225_600)

// Returns all that can be seen of a file, but for when it was last read.
pub fn look_at(path: Path) -> (List<u8>, Metadata)? {
  metadata = try file_details.metadata(path, follow: true)
  (io.read(path), Metadata { ..metadata, accessed: new_year })
}
