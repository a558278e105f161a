// Compares clicks by how they end after the other player's best last move. A lead here is always
// that of the player whose turn it is.
import ./game { Game, Move }
import ./grid { Cell, cell_count }

// No lead can be this low.
pub const below_every_lead = -cell_count - 1

pub data Outlook { click: Cell, reply: Move, lead: Int }

pub fn lead_after(game: Game, click: Cell, reply: Move) -> Int {
  game.after(:click(click)).after(reply).final_lead(game.turn)
}

// Finds the last move that hurts the click most. It stops at the first that holds the lead to
// `floor` or less, for a caller that has no use for such a click.
fn outlook(game: Game, click: Cell, floor: Int) -> Outlook {
  var worst = Outlook { click, reply: :pass, lead: lead_after(game, click, :pass) }
  if worst.lead <= floor { return worst }

  for reply in game.after(:click(click)).placements() {
    lead = lead_after(game, click, reply)
    if lead < worst.lead { worst = Outlook { click, reply, lead } }
    if lead <= floor { break }
  }

  worst
}

// Returns the click that's sure of the largest lead, if that's above `floor`.
pub fn best_click(game: Game, floor: Int) -> Outlook? {
  var best: Outlook? = none
  for click in 0..cell_count {
    if not game.allows(:click(click)) { continue }
    to_beat = best?.lead else floor
    candidate = outlook(game, click, to_beat)
    if candidate.lead > to_beat { best = candidate }
  }

  best
}

// Rates every click, best first.
pub fn compare_clicks(game: Game) -> List<Outlook> {
  clicks = game.pouch.cells().filter(cell => game.allows(:click(cell)))
  clicks.map(click => outlook(game, click, below_every_lead)).sorted_by(each => -each.lead)
}
