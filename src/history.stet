// A game's standing moves, which are those that have been made and not taken back.
import random { Rng }
import ./clicks { Outlook, compare_clicks, is_sure_of }
import ./computer { shuffled_placements }
import ./game { Game, Move }
import ./grid { Cell }
import ./pouch { Player, Pouch }
import ./seats { Seats }

// A move, and the game as it stood just before it.
pub data Turn { game: Game, move: Move }

pub type History {
  pub readonly pouch_number: Int,
  pub readonly turns: List<Turn>,
  pub readonly game: Game,
}
  // The game is the one that the standing moves give from the start, and each was legal in its
  // turn.
  claim game_before(@turns, @game, 0) == Game.new(Pouch.creased(@pouch_number))
  claim every at, turn in @turns {
    turn.game.allows(turn.move) and game_before(@turns, @game, at + 1) == turn.game.after(turn.move)
  }

spec fn game_before(turns: [Turn], latest: Game, at: Int) -> Game {
  if 0 <= at < turns.size { turns[at].game } else { latest }
}

// Returns the best click, if it was sure to win and the player placed a piece instead.
pub fn Turn.missed_click(self) -> Outlook? {
  claim (result is not none)
    == (@move is not :click(_) and any click: Cell { is_sure_of(@game, click, 1) })
  claim if result is some(best) { best == compare_clicks(@game)[0] and best.lead > 0 }

  if @move is :click(_) { return none }

  outlooks = compare_clicks(@game)
  best = try outlooks.first()
  if best.lead > 0 { best } else { none }
}

pub fn History.new(pouch_number: Int) -> History {
  // The game starts in the pouch that has this number.
  claim before Game.new(pouch) { Pouch.creased(pouch_number) returned pouch }
  claim result.pouch_number == pouch_number and result.turns.is_empty()

  History { pouch_number, turns: [], game: Game.new(Pouch.creased(pouch_number)) }
}

pub fn History.play(edit self, move: Move) {
  require @game.allows(move)
  claim @turns == old @turns + [Turn { game: old @game, move }]
  claim @pouch_number == old @pouch_number

  @turns.push(Turn { game: @game, move })
  @game = @game.after(move)
}

pub fn History.can_undo(self, seats: Seats) -> Bool {
  claim result == any turn in @turns { is_by_person(turn, seats) }

  @latest_human_turn(seats) is not none
}

spec fn is_by_person(turn: Turn, seats: Seats) -> Bool {
  match turn.game.player {
    :x => seats.x == :human
    :o => seats.o == :human
  }
}

fn History.latest_human_turn(self, seats: Seats) -> Int? {
  @turns.find_last_where(turn => seats.is_human(turn.game.player))
}

// Takes back the latest move of a human seat, and any computer move after it. Returns those turns,
// in the order that they were played.
pub fn History.undo(edit self, seats: Seats) -> List<Turn> {
  claim @turns + result == old @turns and @pouch_number == old @pouch_number
  claim every at, turn in result { is_by_person(turn, seats) == (at == 0) }
  claim result.is_empty() == not (old self).can_undo(seats)

  at = @latest_human_turn(seats) else return []
  @game = @turns[at].game
  @turns.split_off(at)
}

// Returns the random numbers for the computer's next move. The computer seats share one stream,
// and draw on it for each piece that they place before the click. It's worked out afresh from the
// standing moves, so that how the game got here can't change the computer's luck.
pub fn History.computer_rng(self, seats: Seats) -> Rng {
  var rng = random.new(@pouch_number)
  for turn in @turns {
    is_waiting = turn.game.phase is :placing and turn.move is not :click(_)
    if is_waiting and not seats.is_human(turn.game.player) {
      _ = shuffled_placements(turn.game, edit rng)
    }
  }

  rng
}

// At any point in a game, a hand lacks just the pieces of its player's standing moves until then.
// A last wall may come from an empty hand.
pub proof fn nobody_gains_or_loses_a_piece(history: History, player: Player, count: Int) {
  require 0 <= count <= history.turns.size

  hand = game_before(history.turns, history.game, count).hand(player)
  made = history.turns[..count]
  claim hand.seeds == 4 - made.count(turn => turn.game.player == player and turn.move is :seed(_))
  claim hand.walls
    == max(3 - made.count(turn => turn.game.player == player and turn.move is :wall(_)), 0)

  if count > 0 { nobody_gains_or_loses_a_piece(history, player, count - 1) }
}

// With the same pouch, seats and standing moves, the computer has the same game to look at and the
// same random numbers, however the game got there.
pub proof fn only_standing_moves_matter(one: History, another: History, seats: Seats) {
  require have_same_moves(one, another)
  claim one.game == another.game
  claim identical(one.computer_rng(seats), another.computer_rng(seats))

  games_agree(one, another, one.turns.size)
}

spec fn have_same_moves(one: History, another: History) -> Bool {
  one.pouch_number == another.pouch_number
    and one.turns.size == another.turns.size
    and every at in 0..one.turns.size { one.turns[at].move == another.turns[at].move }
}

proof fn games_agree(one: History, another: History, count: Int) {
  require have_same_moves(one, another), 0 <= count <= one.turns.size
  claim every at in 0..=count {
    game_before(one.turns, one.game, at) == game_before(another.turns, another.game, at)
  }

  if count > 0 { games_agree(one, another, count - 1) }
}
