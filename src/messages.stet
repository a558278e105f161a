// What the program says to the players. Only the reason for refusing a move, a typed line or a line
// of a file is worded elsewhere, beside the code that refuses it.
import io
import ./clicks { Outlook }
import ./command { move_text }
import ./game { Game, Move, max_wall_cells, seeds_each, walls_each }
import ./grid { Cell, cell_name }
import ./growth { Growth, ripple_tick }
import ./history { History }
import ./loading { BadFile }
import ./pouch { Player, Pouch, other }
import ./saving { NoBackup, Saved, backup_name }

const clicks_shown = 3

pub const legend = "X O seeds   x o crystals   = tie   # wall   ~ ripple   ( ) click"
pub const nothing_to_undo = "There's no move to take back."
pub const unfinished = "The game was left unfinished."

pub fn welcome(pouch_number: Int, x: Str, o: Str) -> Text {
  """
    Who Clicks the Warmer, pouch {pouch_number}: {x} (X) against {o} (O)

    Plant seeds (seed c4) and pinch walls (wall e3 e5), until one of you clicks
    (click f4). The other gets one last move, and then the crystals race for the
    pouch. Type help for the rules.
    """
}

pub fn loaded(move_count: Int, name: Str) -> Text {
  "Loaded {move_count.with_noun("move", "moves")} from {name}."
}

pub fn bad_file(name: Str, bad: BadFile) -> Text {
  number = bad.line_number else return "{name}: {bad.reason}"
  "{name}: line {number}: {bad.reason}"
}

pub fn saved(name: Str, outcome: Saved) -> Text {
  match outcome {
    :without_backup => "Saved to {name}."
    :with_backup => "Saved to {name}. The earlier game is in {backup_name(name)}."
  }
}

pub fn not_a_saved_game(name: Str) -> Text { "{cant_replace(name)}." }

pub fn failed_save(error: io.Error) -> Text { couldnt_save(error.unquoted()) }

pub fn no_backup(name: Str, reason: NoBackup) -> Text {
  backup = backup_name(name)
  why = match reason {
    :not_a_saved_game => cant_replace(backup)
    :link => "{backup} is a link, or {name} is a link to it"
    :failed(error) => io.Error { ..error, path: backup }.unquoted()
  }

  couldnt_save("{name}: its earlier game can't be kept. {why}")
}

fn cant_replace(name: Str) -> Text { "{name} isn't a saved game, so it can't be replaced" }

fn couldnt_save(name_and_reason: Str) -> Text { "Couldn't save to {name_and_reason}." }

pub fn help() -> Text {
  """
    You each have {seeds_each} seeds and {walls_each} walls. On your turn, do one of these:
      seed c4       plant a seed, which can't touch another, even at a corner
      wall e3 e5    pinch a straight wall of 1 to {max_wall_cells} cells
      click f4      click anywhere in the pouch, as you must if you can't place
    After a click, the other player gets one last move: a seed if they have one,
    a wall even if they have none, or pass.

    Then a ripple spreads from the click, one cell a tick, even through walls. It
    wakes each seed that it reaches, and that seed's crystal grows one cell every
    two ticks, around walls. Both go up, down, left and right. A cell goes to the
    crystal that reaches it first, an exact tie to nobody, and most cells wins.

    These don't use your turn:
      try f4        see what a click there would grow, if nothing more were placed
      compare       list your best clicks, and the last move that hurts each most
      undo          take back a person's latest move, and any computer's after it
      moves         list the moves, and after the score any win that was missed
      save NAME     write the game to a file, to go on later with --load NAME
                    (a game that it replaces is kept as NAME.bak)
      show          draw the pouch again
      quit          leave the game
    """
}

pub fn hands(game: Game) -> Text {
  Player.all
    .map(player => {
      hand = game.hand(player)
      seeds = hand.seeds.with_noun("seed", "seeds")
      "{player.letter} has {seeds} and {hand.walls.with_noun("wall", "walls")}."
    })
    .join(" ")
}

pub fn prompt(game: Game) -> Text {
  if game.phase is :over(_) { return "The game is over: undo, moves, save or quit?" }

  player = game.player.letter
  placements = game.placements()
  if game.phase is :last_move(click) {
    choices = if placements.any(move => move is :seed(_)) { "seed, wall" } else { "wall" }
    return "{player}, your last move before the click at {cell_name(click)}: {choices} or pass?"
  }

  if placements.is_empty() { return "{player}, you can't place anything, so click where?" }
  "{player}, your move?"
}

pub fn announcement(player: Player, move: Move) -> Text {
  action = match move {
    :seed(cell) => "plants a seed at {cell_name(cell)}."
    :wall(wall) if wall.first == wall.last => "pinches a wall at {cell_name(wall.first)}."
    :wall(wall) => "pinches a wall from {cell_name(wall.first)} to {cell_name(wall.last)}."
    :click(cell) => "clicks at {cell_name(cell)}!"
    :pass => "passes."
  }

  "{player.letter} {action}"
}

pub fn taking_back(player: Player, move: Move) -> Text {
  "{player.letter} takes back {move_text(move)}."
}

fn lead_in_words(lead: Int) -> Text {
  if lead == 0 { "level" } else if lead > 0 { "{lead} ahead" } else { "{-lead} behind" }
}

// Lists the first few of a player's clicks, which come best first.
pub fn comparison(player: Player, outlooks: [Outlook]) -> Text {
  var text = "{player.letter} compares {outlooks.size} clicks. The best are:"
  for outlook in outlooks.first_items(clicks_shown) {
    text.add("\n  click {cell_name(outlook.click)} ends {lead_in_words(outlook.lead)}")
    text.add(" after {other(player).letter}'s best last move, {move_text(outlook.reply)}")
  }

  text
}

// The outlooks come best first, and there's at least one.
pub fn waiting(player: Player, outlooks: [Outlook]) -> Text {
  best = lead_in_words(outlooks[0].lead)
  "{player.letter} compares {outlooks.size} clicks. Even the best could end {best}, so it waits."
}

pub fn move_list(history: History) -> Text {
  if history.turns.is_empty() { return "No moves yet." }

  var lines = List<Text>()
  for at, turn in history.turns {
    var line = "{at + 1}. {turn.game.player.letter} {move_text(turn.move)}"
    if history.game.phase is :over(_) and turn.missed_click() is some(best) {
      line.add(" (missed click {cell_name(best.click)}, {lead_in_words(best.lead)})")
    }

    lines.push(line)
  }

  lines.join("\n")
}

pub fn forced_click(player: Player) -> Text {
  "{player.letter} can't place anything, so it has to click."
}

// Says when the ripple wakes each of a player's seeds.
pub fn wakings(pouch: Pouch, click: Cell, player: Player) -> Text {
  seeds = pouch.cells().filter(cell => pouch.spots[cell] == :seed(player))
  if seeds.is_empty() { return "{player.letter} has no seeds to wake." }

  in_order = seeds.sorted_by(cell => ripple_tick(click, cell))
  times = in_order.map(cell => "{cell_name(cell)} at tick {ripple_tick(click, cell)}")
  "{player.letter}'s seeds wake: {times.join(", ")}."
}

pub fn tried_score(growth: Growth) -> Text { "If nothing more were placed: {score(growth)}." }

pub fn final_score(growth: Growth) -> Text { "{score(growth)}. {verdict(growth)}" }

pub fn score(growth: Growth) -> Text {
  "X {growth.count(:won(:x))}, O {growth.count(:won(:o))}, tied {growth.count(:tied)}"
}

pub fn verdict(growth: Growth) -> Text {
  lead = growth.lead(:x)
  if lead == 0 { return "It's a draw." }

  winner: Player = if lead > 0 { :x } else { :o }
  "{winner.letter} wins by {lead.abs().with_noun("cell", "cells")}."
}
