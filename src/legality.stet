// The rules for a move, as the players are told them. Nothing here runs. The limits are written
// out, and no helper of `refusal` is used, so that a slip there can't change these too.
part of game

pub spec fn is_legal(game: Game, move: Move) -> Bool {
  hand = if game.player == :x { game.x_hand } else { game.o_hand }
  match (game.phase, move) {
    (:over(_), _) => false
    (_, :seed(cell)) => hand.seeds > 0 and has_room_for_seed(game.pouch, cell)
    (:placing, :wall(wall)) => hand.walls > 0 and has_room_for_wall(game.pouch, wall)
    (:placing, :click(cell)) => game.pouch.spots[cell] is not :outside
    (:placing, :pass) => false
    (:last_move(_), :wall(wall)) => has_room_for_wall(game.pouch, wall)
    (:last_move(_), :click(_)) => false
    (:last_move(_), :pass) => true
  }
}

// A seed needs a free cell, and can't touch another seed, even at a corner.
spec fn has_room_for_seed(pouch: Pouch, cell: Cell) -> Bool {
  pouch.spots[cell] is :liquid and every planted: Cell {
    if pouch.spots[planted] is :seed(_) {
      (column_of(planted) - column_of(cell)).abs() >= 2
        or (row_of(planted) - row_of(cell)).abs() >= 2
    }
  }
}

// A wall is a straight line of 1 to 3 free cells.
spec fn has_room_for_wall(pouch: Pouch, wall: Wall) -> Bool {
  across = column_of(wall.last) - column_of(wall.first)
  down = row_of(wall.last) - row_of(wall.first)
  ((down == 0 and across <= 2) or (across == 0 and down <= 2)) and every cell: Cell {
    if is_along(wall, cell) { pouch.spots[cell] is :liquid }
  }
}

// Says whether the cell is one of a straight wall's ends, or between them.
pub spec fn is_along(wall: Wall, cell: Cell) -> Bool {
  distance(wall.first, cell) + distance(cell, wall.last) == distance(wall.first, wall.last)
}
