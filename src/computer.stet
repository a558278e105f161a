// Chooses the computer's moves.
import random { Rng }
import ./clicks { below_every_lead, best_click, is_sure_of }
import ./game { Game, Move, can_place, is_placement }
import ./grid { Cell }
import ./growth { grow }

// Skill only changes where pieces go before the click.
pub type Skill = novice | expert

// How many seeds, and how many walls, each skill takes a closer look at.
const novice_looks = 4
const expert_looks = 6

pub fn choose_move(game: Game, skill: Skill, edit rng: Rng) -> Move {
  require game.phase is not :over(_)
  claim game.allows(result)
  claim terminates

  // While it could place a piece instead, it only clicks if it wins after every last move.
  claim if result is :click(cell) {
    every instead: Move {
      if is_placement(instead) and game.allows(instead) { is_sure_of(game, cell, 1) }
    }
  }

  // So an early click never costs it the game, or even ends in a draw.
  claim if result is :click(cell) and can_place(game) {
    every reply: Move {
      if game.after(result).allows(reply) {
        growth = grow(game.after(result).after(reply).pouch, cell)
        growth.count(:won(game.player)) > growth.count(:won(game.after(result).player))
      }
    }
  }

  // It never misses such a click.
  claim every cell: Cell {
    if is_sure_of(game, cell, 1) { result is :click(chosen) and is_sure_of(game, chosen, 1) }
  }

  // Whether early or forced, its click is sure of as much as any other.
  claim if result is :click(chosen) {
    every cell: Cell, lead: Int {
      if is_sure_of(game, cell, lead) { is_sure_of(game, chosen, lead) }
    }
  }

  // At either skill, no last move would have ended better.
  claim if game.phase is :last_move(_) {
    every move: Move {
      if game.allows(move) {
        game.after(move).final_lead(game.player) <= game.after(result).final_lead(game.player)
      }
    }
  }

  if game.phase is :last_move(_) { return best_last_move(game) }
  if best_click(game, click_floor(game)) is some(best) { return :click(best.click) }

  moves = shuffled_placements(game, edit rng)  // The order decides between equally good moves.
  choice = match skill {
    :novice => first_of_each_kind(moves, novice_looks).max_by(move => prospects(game, move))
    :expert => {
      promising = moves.sorted_by(move => -prospects(game, move))
      first_of_each_kind(promising, expert_looks).min_by(move => threat(game.after(move)))
    }
  }

  choice else panic("a player who can't place anything has clicked")
}

// This has to be the computer's only use of random numbers, since `History.computer_rng` repeats
// it.
pub fn shuffled_placements(game: Game, edit rng: Rng) -> List<Move> {
  var moves = game.placements()
  rng.shuffle(edit moves)
  moves
}

// Returns the lead that a click has to beat. A player who can still place a piece wants to stay
// ahead, and one who can't has to take the best that there is.
fn click_floor(game: Game) -> Int {
  if game.placements().is_empty() { below_every_lead } else { 0 }
}

fn best_last_move(game: Game) -> Move {
  require game.phase is :last_move(_)
  claim game.allows(result) and result is not :click(_)
  claim every move: Move {
    if game.allows(move) {
      game.after(move).final_lead(game.player) <= game.after(result).final_lead(game.player)
    }
  }

  var best = Move.pass, best_lead = game.after(:pass).final_lead(game.player)
  moves = game.placements()
  for at, move in moves {
    invariant best_lead == game.after(best).final_lead(game.player)
    invariant best_lead >= game.after(:pass).final_lead(game.player)
    invariant every tried in moves[..at] { game.after(tried).final_lead(game.player) <= best_lead }

    lead = game.after(move).final_lead(game.player)
    if lead > best_lead {
      best = move
      best_lead = lead
    }
  }

  best
}

// Adds up the mover's lead over every place where the click might come.
fn prospects(game: Game, move: Move) -> Int {
  pouch = game.after(move).pouch
  pouch.cells().sum(click => grow(pouch, click).lead(game.player))
}

// Returns the lead that the next player could be sure of by clicking, or 0 if they'd rather wait.
fn threat(game: Game) -> Int { best_click(game, click_floor(game))?.lead else 0 }

// Keeps the first few seeds and the first few walls, in their order. A seed nearly always looks
// better at first sight, so walls would otherwise never get a closer look.
fn first_of_each_kind(moves: [Move], count: Int) -> List<Move> {
  claim every move in result { moves.has(move) }

  var kept = List<Move>()
  for move in moves {
    if kept.count(each => is_seed(each) == is_seed(move)) < count { kept.push(move) }
  }

  kept
}

fn is_seed(move: Move) -> Bool { move is :seed(_) }
