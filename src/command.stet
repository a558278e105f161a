// The lines that a player can type.
import ./game { Move, Wall }
import ./grid { Cell, cell_name, parse_cell }

pub type Command =
  | play(Move)
  | preview(Cell)
  | compare
  | undo
  | moves
  | save(Text)
  | show
  | help
  | quit

pub table Mistake | message: Str {
  unknown         | "That isn't a command. Type help to see them."
  bad_cell        | "A cell is a letter from a to k and a number from 1 to 7, as in c4."
  seed_usage      | "Name one cell, as in: seed c4"
  wall_usage      | "Name a wall's two ends, or just one cell, as in: wall c3 c5"
  click_usage     | "Name one cell, as in: click f4"
  try_usage       | "Name one cell, as in: try f4"
  save_usage      | "Name a file, as in: save game.txt"
}

pub fn parse_command(line: Str) -> Command {
  lower = line.lower_ascii()
  match lower.words().list() {
    ["seed" | "s", cell] => :play(:seed(read_cell(cell)))
    ["seed" | "s", ..] => fail Mistake.seed_usage
    ["wall" | "w", cell] => :play(:wall(Wall.between(read_cell(cell), read_cell(cell))))
    ["wall" | "w", from, to] => :play(:wall(Wall.between(read_cell(from), read_cell(to))))
    ["wall" | "w", ..] => fail Mistake.wall_usage
    ["click" | "c", cell] => :play(:click(read_cell(cell)))
    ["click" | "c", ..] => fail Mistake.click_usage
    ["pass"] => :play(:pass)
    ["try" | "t", cell] => :preview(read_cell(cell))
    ["try" | "t", ..] => fail Mistake.try_usage
    ["compare"] => :compare
    ["undo"] => :undo
    ["moves"] => :moves
    ["save"] => fail Mistake.save_usage
    ["save", ..] => :save(line.trim()["save".size..].trim())
    [] | ["show"] => :show
    ["help" | "?"] => :help
    ["quit" | "q"] => :quit
    else => fail Mistake.unknown
  }
}

fn read_cell(name: Str) -> Cell { parse_cell(name) else fail Mistake.bad_cell }

// Writes a move as a player would type it.
pub fn move_text(move: Move) -> Text {
  match move {
    :seed(cell) => "seed {cell_name(cell)}"
    :wall(wall) if wall.first == wall.last => "wall {cell_name(wall.first)}"
    :wall(wall) => "wall {cell_name(wall.first)} {cell_name(wall.last)}"
    :click(cell) => "click {cell_name(cell)}"
    :pass => "pass"
  }
}
