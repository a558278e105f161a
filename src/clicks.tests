import ./game { Wall }
import ./helpers { at, game_after, pouch_of, random_game, seed, wall }

// Tries every value that a move can have, without the game's own list of them.
fn worst_lead(game: Game, click: Cell) -> Int {
  var replies: List<Move> = [:pass]
  for one in 0..cell_count {
    replies.push(:seed(one))
    for another in 0..=one { replies.push(:wall(Wall.between(one, another))) }
  }

  clicked = game.after(:click(click))
  legal = replies.filter(reply => clicked.allows(reply))
  legal.map(reply => clicked.after(reply).final_lead(game.player)).min() else panic("pass is legal")
}

test "a click is rated by its worst last move" (pouch_number: Int, choices: [u16; 7], click: Cell) {
  game = random_game(pouch_number, choices)
  if not game.allows(:click(click)) { return }

  rated = outlook(game, click, below_every_lead)
  expect rated.lead == worst_lead(game, click)
  expect lead_after(game, click, rated.reply) == rated.lead
}

test "a lead that one wall would undo isn't safe" {
  game = Game.new(pouch_of(["X.......#O."]))
  expect lead_after(game, at("a1"), :pass) == 6
  expect outlook(game, at("a1"), below_every_lead).lead < 0
  expect best_click(game, 0) is none
}

test "a draw isn't a lead" {
  game = Game.new(pouch_of(["X#O"]))
  expect best_click(game, 0) is none
  expect best_click(game, -1)?.lead == 0
}

test "stopping early finds the same best click as rating them all" {
  game = game_after([seed("f4"), wall("b1", "d1"), seed("c4"), seed("k2"), seed("i4"), seed("k6")])
  all = compare_clicks(game)
  expect all.size == 73 and all.map(each => -each.lead).is_sorted()
  expect all[0].lead > 0
  expect best_click(game, each(below_every_lead, 0, all[0].lead - 1)) == all[0]
  expect best_click(game, all[0].lead) is none
}
