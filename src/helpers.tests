import ./game { Game, Move, Wall }
import ./grid { Cell, cell_count, parse_cell, width }
import ./pouch { Player, Pouch }

pub fn at(name: Str) -> Cell { parse_cell(name) else panic("there's no cell {name}") }

// Reads rows of . # X and O, from the top left. Cells that are left out are outside the pouch.
pub fn pouch_of(rows: [Str]) -> Pouch {
  var pouch = Pouch { spots: [:outside; cell_count] }
  for row, line in rows {
    for column, symbol in line.bytes {
      pouch.spots[row * width + column] = match symbol {
        '.' => :liquid
        '#' => :wall
        'X' => :seed(:x)
        'O' => :seed(:o)
        else => :outside
      }
    }
  }

  pouch
}

pub fn seed(name: Str) -> Move { :seed(at(name)) }

pub fn wall(from: Str, to: Str) -> Move { :wall(Wall.between(at(from), at(to))) }

pub fn click(name: Str) -> Move { :click(at(name)) }

// Plays the moves in a pouch with no creases.
pub fn game_after(moves: [Move]) -> Game {
  var game = Game.new(Pouch.smooth())
  for move in moves { game = game.after(move) }
  game
}

// Plays a placement for each choice, for as long as there's one to play.
pub fn random_game(pouch_number: Int, choices: [u16]) -> Game {
  var game = Game.new(Pouch.creased(pouch_number))
  for choice in choices {
    moves = game.placements()
    if moves.is_empty() { break }
    game = game.after(moves[Int(choice) % moves.size])
  }

  game
}

// Plays this many placements. The planter plants all of their seeds before any wall, and
// the other pinches all of their walls first.
pub fn lopsided_game(planter: Player, move_count: Int) -> Game {
  var game = Game.new(Pouch.smooth())
  for _ in 0..move_count {
    moves = game.placements()
    preferred = moves.first_where(move => (move is :seed(_)) == (game.turn == planter))
    game = game.after(preferred else moves[0])
  }

  game
}
