// Whose turn it is, and what they may do with it.
import ./grid { Cell, cell_count, column_of, distance, row_of }
import ./growth { grow }
import ./pouch { Player, Pouch, other }

part legality

pub const seeds_each = 4
pub const walls_each = 3
pub const max_wall_cells = 3

// The two ends of a wall, in reading order.
pub data Wall { first: Cell, last: Cell } where first <= last

pub type Move = seed(Cell) | wall(Wall) | click(Cell) | pass

// The last two hold the cell that was clicked.
pub type Phase = placing | last_move(Cell) | over(Cell)

pub data Hand { seeds: Size, walls: Size }

pub table Refusal | message: Str {
  game_over       | "The game is over."
  clicked_already | "The warmer has been clicked already."
  early_pass      | "Only the last move can be passed."
  no_seeds        | "You have no seeds left."
  no_walls        | "You have no walls left."
  outside         | "That's outside the pouch."
  occupied        | "Something is there already."
  crowded         | "A seed can't touch another seed, even at a corner."
  crooked         | "A wall runs along one row or one column."
  too_long        | "A wall covers at most 3 cells."
}

pub type Game {
  pub readonly pouch: Pouch,
  pub readonly player: Player,  // Whose turn it is.
  pub readonly phase: Phase,
  x_hand: Hand,
  o_hand: Hand,
}

pub fn Wall.between(one: Cell, another: Cell) -> Wall {
  Wall { first: min(one, another), last: max(one, another) }
}

fn Wall.covers(self, cell: Cell) -> Bool {
  @first <= cell <= @last and column_of(@first) <= column_of(cell) <= column_of(@last)
}

pub fn Game.new(pouch: Pouch) -> Game {
  claim result.pouch == pouch and result.player == :x and result.phase == :placing
  claim every player: Player { result.hand(player) == Hand { seeds: 4, walls: 3 } }

  hand = Hand { seeds: seeds_each, walls: walls_each }
  Game { pouch, player: :x, phase: :placing, x_hand: hand, o_hand: hand }
}

pub fn Game.hand(self, player: Player) -> Hand {
  if player == :x { @x_hand } else { @o_hand }
}

// Says why the player whose turn it is can't make the move, or returns none if they can.
pub fn Game.refusal(self, move: Move) -> Refusal? {
  claim (result is none) == is_legal(self, move)

  if @phase is :over(_) { return :game_over }

  is_last = @phase is :last_move(_)
  hand = @hand(@player)
  match move {
    :seed(_) if hand.seeds == 0 => :no_seeds
    :seed(cell) => seed_refusal(@pouch, cell)
    // The last move can always be a wall, so that a click is never free.
    :wall(_) if hand.walls == 0 and not is_last => :no_walls
    :wall(wall) => wall_refusal(@pouch, wall)
    :click(_) if is_last => :clicked_already
    :click(cell) => if @pouch.spots[cell] is :outside { :outside } else { none }
    :pass => if is_last { none } else { :early_pass }
  }
}

pub fn Game.allows(self, move: Move) -> Bool {
  claim result == is_legal(self, move)

  @refusal(move) is none
}

fn cell_refusal(pouch: Pouch, cell: Cell) -> Refusal? {
  match pouch.spots[cell] {
    :liquid => none
    :outside => :outside
    :wall | :seed(_) => :occupied
  }
}

fn seed_refusal(pouch: Pouch, cell: Cell) -> Refusal? {
  if cell_refusal(pouch, cell) is some(refusal) { return refusal }
  for near in 0..cell_count {
    if pouch.spots[near] is :seed(_) and touches(cell, near) { return :crowded }
  }

  none
}

fn touches(a: Cell, b: Cell) -> Bool {
  (column_of(a) - column_of(b)).abs() <= 1 and (row_of(a) - row_of(b)).abs() <= 1
}

fn wall_refusal(pouch: Pouch, wall: Wall) -> Refusal? {
  Wall { first, last } = wall
  if row_of(first) != row_of(last) and column_of(first) != column_of(last) { return :crooked }
  if distance(first, last) >= max_wall_cells { return :too_long }
  for cell in first..=last {
    if wall.covers(cell) and cell_refusal(pouch, cell) is some(refusal) { return refusal }
  }

  none
}

// Lists the seeds and walls that the player whose turn it is could place.
pub fn Game.placements(self) -> List<Move> {
  claim every move in result { is_placement(move) and @allows(move) }
  claim every move: Move {
    if is_placement(move) and @allows(move) { result.has(move) }
  }

  var moves = List<Move>()
  for first in 0..cell_count {
    if @allows(:seed(first)) { moves.push(:seed(first)) }
    for last in first..cell_count {
      invariant every move: Move {
        if is_before(move, first, last) and @allows(move) { moves.has(move) }
      }

      wall = Move.wall(Wall { first, last })
      if @allows(wall) { moves.push(wall) }
    }
  }

  moves
}

pub spec fn is_placement(move: Move) -> Bool { move is :seed(_) | :wall(_) }

// Says whether the player whose turn it is has any seed or wall that they could place.
pub spec fn can_place(game: Game) -> Bool {
  any move: Move { is_placement(move) and game.allows(move) }
}

// Says whether `placements` comes to the move before it comes to these two cells.
spec fn is_before(move: Move, first: Int, last: Int) -> Bool {
  match move {
    :seed(cell) => cell < first
    :wall(wall) => wall.first < first or (wall.first == first and wall.last < last)
    :click(_) | :pass => false
  }
}

// The most moves that the game can still last.
spec fn moves_left(game: Game) -> Int {
  match game.phase {
    :placing => game.x_hand.seeds + game.x_hand.walls + game.o_hand.seeds + game.o_hand.walls + 2
    :last_move(_) => 1
    :over(_) => 0
  }
}

// Returns the game as it stands after the move.
pub fn Game.after(self, move: Move) -> Game {
  require @allows(move)
  claim result.player == other(@player)

  // A click is followed by exactly one move, and nothing else ends the game.
  claim match @phase {
    :placing => if move is :click(cell) {
      result.phase == :last_move(cell)
    } else {
      result.phase == :placing
    }
    :last_move(cell) => result.phase == :over(cell)
    :over(_) => false
  }

  // Nothing that has been placed is moved or covered.
  claim every cell: Cell {
    @pouch.spots[cell] is :liquid or result.pouch.spots[cell] == @pouch.spots[cell]
  }

  // The move places its own piece, and nothing else.
  claim every cell: Cell {
    result.pouch.spots[cell] == match move {
      :seed(planted) if planted == cell => :seed(@player)
      :wall(wall) if is_along(wall, cell) => :wall
      else => @pouch.spots[cell]
    }
  }

  // It costs its player that one piece, though a last wall may come from an empty hand.
  claim result.hand(other(@player)) == @hand(other(@player))
  claim result.hand(@player).seeds == @hand(@player).seeds - Int(move is :seed(_))
  claim result.hand(@player).walls == max(@hand(@player).walls - Int(move is :wall(_)), 0)

  // Every game ends.
  claim 0 <= moves_left(result) < moves_left(self)

  var pouch = @pouch, hand = @hand(@player)
  match move {
    :seed(cell) => {
      pouch.spots[cell] = :seed(@player)
      hand.seeds -= 1
    }
    :wall(wall) => {
      for cell in wall.first..=wall.last {
        if wall.covers(cell) { pouch.spots[cell] = :wall }
      }

      if hand.walls > 0 { hand.walls -= 1 }
    }
    :click(_) | :pass => {}
  }

  phase: Phase = match (@phase, move) {
    (:last_move(click), _) => :over(click)
    (_, :click(click)) => :last_move(click)
    else => :placing
  }

  (x_hand, o_hand) = if @player == :x { (hand, @o_hand) } else { (@x_hand, hand) }
  Game { pouch, player: other(@player), phase, x_hand, o_hand }
}

// Returns how many cells the player has won by, which is negative if they lost.
pub fn Game.final_lead(self, player: Player) -> Int {
  require @phase is :over(_)
  claim never panics
  claim terminates

  :over(click) = @phase else panic("only a finished game has a score")
  grow(@pouch, click).lead(player)
}

// Whatever is left in the other player's hand, they can answer a click with a wall in any free
// cell.
pub proof fn no_click_is_free(game: Game, click: Cell, cell: Cell) {
  require game.allows(:click(click)), game.pouch.spots[cell] is :liquid
  claim game.after(:click(click)).allows(:wall(Wall { first: cell, last: cell }))
}

// A player always has a move, until the game is over.
pub proof fn nobody_is_stuck(game: Game, cell: Cell) {
  require game.phase is not :over(_), game.pouch.spots[cell] is not :outside
  claim game.allows(:click(cell)) or game.allows(:pass)
}
