// Compares clicks by how they end after the other player's best last move. A lead here is always
// that of the player whose turn it is.
import ./game { Game, Move }
import ./grid { Cell, cell_count }
import ./growth { grow }
import ./pouch { Player, other }

// No lead can be this low.
pub const below_every_lead = -cell_count - 1

pub data Outlook { click: Cell, reply: Move, lead: Int }

pub fn lead_after(game: Game, click: Cell, reply: Move) -> Int {
  require game.allows(:click(click)), game.after(:click(click)).allows(reply)
  claim never panics
  claim terminates

  game.after(:click(click)).after(reply).final_lead(game.player)
}

// The claims about clicks and last moves are all stated in leads, so those are tied down here to
// the cells that each player wins.
pub proof fn leads_count_cells(game: Game, click: Cell, reply: Move, player: Player) {
  require game.allows(:click(click)), game.after(:click(click)).allows(reply)

  ended = game.after(:click(click)).after(reply)
  growth = grow(ended.pouch, click)
  claim ended.final_lead(player) == growth.count(:won(player)) - growth.count(:won(other(player)))
  claim lead_after(game, click, reply) == ended.final_lead(game.player)
}

// Says whether the click is legal, and leads by at least this much after every legal last move.
pub spec fn is_sure_of(game: Game, click: Cell, lead: Int) -> Bool {
  game.allows(:click(click)) and every reply: Move {
    if game.after(:click(click)).allows(reply) { lead_after(game, click, reply) >= lead }
  }
}

// Finds the last move that hurts the click most. It stops at the first that holds the lead to
// `floor` or less, for a caller that has no use for such a click.
fn outlook(game: Game, click: Cell, floor: Int) -> Outlook {
  require game.allows(:click(click))
  claim result.click == click and game.after(:click(click)).allows(result.reply)
  claim result.lead == lead_after(game, click, result.reply)
  claim if result.lead > floor { is_sure_of(game, click, result.lead) }

  var worst = Outlook { click, reply: :pass, lead: lead_after(game, click, :pass) }
  if worst.lead <= floor { return worst }

  replies = game.after(:click(click)).placements()
  for at, reply in replies {
    invariant worst.lead <= lead_after(game, click, :pass)
    invariant every tried in replies[..at] { worst.lead <= lead_after(game, click, tried) }

    lead = lead_after(game, click, reply)
    if lead < worst.lead { worst = Outlook { click, reply, lead } }
    if lead <= floor { break }
  }

  worst
}

// Returns the click that's sure of the largest lead, if that's above `floor`.
pub fn best_click(game: Game, floor: Int) -> Outlook? {
  claim if result is some(best) {
    best.lead > floor and is_sure_of(game, best.click, best.lead)
  }

  claim every click: Cell { not is_sure_of(game, click, (result?.lead else floor) + 1) }

  var best: Outlook? = none
  for click in 0..cell_count {
    if not game.allows(:click(click)) { continue }
    to_beat = best?.lead else floor
    candidate = outlook(game, click, to_beat)
    if candidate.lead > to_beat { best = candidate }
  }

  best
}

// Says whether the reply is legal and gives just this lead, and no other reply gives less.
pub spec fn is_accurate(game: Game, rated: Outlook) -> Bool {
  is_sure_of(game, rated.click, rated.lead)
    and game.after(:click(rated.click)).allows(rated.reply)
    and lead_after(game, rated.click, rated.reply) == rated.lead
}

// Rates every click, best first.
pub fn compare_clicks(game: Game) -> List<Outlook> {
  claim every rated in result { is_accurate(game, rated) }
  claim every i in 1..result.size { result[i - 1].lead >= result[i].lead }

  // Each legal click is listed once.
  claim every click: Cell {
    result.count(rated => rated.click == click) == if game.allows(:click(click)) { 1 } else { 0 }
  }

  // No click is sure of more than the first.
  claim if result.first() is some(best) {
    every click: Cell { not is_sure_of(game, click, best.lead + 1) }
  }

  var outlooks = List<Outlook>()
  for click in 0..cell_count {
    // No lead is as low as the floor, so `outlook` never stops early here.
    invariant every rated in outlooks { is_accurate(game, rated) }
    invariant every cell: Cell {
      outlooks.count(rated => rated.click == cell)
        == if cell < click and game.allows(:click(cell)) { 1 } else { 0 }
    }

    if game.allows(:click(click)) { outlooks.push(outlook(game, click, below_every_lead)) }
  }

  ranked = outlooks.sorted_by(each => -each.lead)

  // The sort loses no click.
  prove every click: Cell {
    if game.allows(:click(click)) {
      any rated in ranked { rated.click == click }
    }
  }

  // The sort puts the largest lead first.
  prove every rated in ranked { rated.lead <= ranked[0].lead }
  ranked
}
