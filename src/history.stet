// A game's standing moves, which are those that have been made and not taken back.
import random { Rng }
import ./clicks { Outlook, compare_clicks }
import ./computer { shuffled_placements }
import ./game { Game, Move }
import ./pouch { Pouch }
import ./seats { Seats }

// A move, and the game as it stood just before it.
pub data Turn { game: Game, move: Move }

pub type History {
  pub readonly pouch_number: Int,
  pub readonly turns: List<Turn>,
  pub readonly game: Game,
}

// Returns the best click, if it was sure to win and the player placed a piece instead.
pub fn Turn.missed_click(self) -> Outlook? {
  if @move is :click(_) { return none }

  outlooks = compare_clicks(@game)
  best = try outlooks.first()
  if best.lead > 0 { best } else { none }
}

pub fn History.new(pouch_number: Int) -> History {
  // The game starts in the pouch that has this number.
  claim before Game.new(pouch) { Pouch.creased(pouch_number) returned pouch }

  History { pouch_number, turns: [], game: Game.new(Pouch.creased(pouch_number)) }
}

pub fn History.play(edit self, move: Move) {
  require @game.allows(move)

  @turns.push(Turn { game: @game, move })
  @game = @game.after(move)
}

pub fn History.can_undo(self, seats: Seats) -> Bool { @latest_human_turn(seats) is not none }

fn History.latest_human_turn(self, seats: Seats) -> Int? {
  @turns.find_last_where(turn => seats.is_human(turn.game.turn))
}

// Takes back the latest move of a human seat, and any computer move after it. Returns those turns,
// in the order that they were played.
pub fn History.undo(edit self, seats: Seats) -> List<Turn> {
  at = @latest_human_turn(seats) else return []
  @game = @turns[at].game
  @turns.split_off(at)
}

// Returns the random numbers for the computer's next move. The computer seats share one stream,
// and draw on it for each piece that they place before the click. It's worked out afresh from the
// standing moves, so that how the game got here can't change the computer's luck.
pub fn History.computer_rng(self, seats: Seats) -> Rng {
  var rng = random.new(@pouch_number)
  for turn in @turns {
    is_waiting = turn.game.phase is :placing and turn.move is not :click(_)
    if is_waiting and not seats.is_human(turn.game.turn) {
      _ = shuffled_placements(turn.game, edit rng)
    }
  }

  rng
}
