import ./helpers { at, click, game_after, pouch_of, random_game, seed, wall }

test "players take turns, and spend what they place" {
  game = game_after([seed("c3"), wall("e4", "e2")])
  expect game.player == :x and game.phase == :placing
  expect game.hand(:x) == Hand { seeds: 3, walls: 3 }
  expect game.hand(:o) == Hand { seeds: 4, walls: 2 }
  expect game.pouch.spots[at("c3")] == :seed(:x)
  expect game.pouch.cells().filter(cell => game.pouch.spots[cell] is :wall)
    == [at("e2"), at("e3"), at("e4")]
}

test "a piece needs room" {
  game = game_after([seed("c3"), wall("e2", "e4")])
  expect game.refusal(seed("a1")) == :outside
  expect game.refusal(seed(each("c3", "e3"))) == :occupied
  expect game.refusal(seed(each("b2", "c4", "d3", "d4"))) == :crowded
  expect game.refusal(wall("a1", "c1")) == :outside
  expect game.refusal(wall("d3", "f3")) == :occupied
  expect game.refusal(wall("c2", "c4")) == :occupied
  expect game.allows(seed("c5")) and game.allows(wall("d2", "d4"))
}

test "a wall is short and straight" {
  game = game_after([])
  expect game.refusal(wall("b2", "c3")) == :crooked
  expect game.refusal(wall("k2", "a3")) == :crooked
  expect game.refusal(wall("b2", "e2")) == :too_long
  expect game.refusal(wall("b2", "b5")) == :too_long
}

test "seeds at opposite edges don't touch" { expect game_after([seed("k2")]).allows(seed("a3")) }

test "a click may be anywhere in the pouch" {
  game = game_after([seed("c3"), wall("e2", "e4")])
  expect game.allows(click(each("c3", "e3", "h5")))
  expect game.refusal(click("k7")) == :outside
}

test "a click gives the other player one last move" {
  expect game_after([]).refusal(:pass) == :early_pass

  clicked = game_after([click("f4")])
  expect clicked.player == :o and clicked.phase == :last_move(at("f4"))
  expect clicked.refusal(click("b2")) == :clicked_already

  over = clicked.after(each(seed("f4"), wall("b2", "b3"), Move.pass))
  expect over.phase == :over(at("f4"))
  expect over.refusal(seed("h2")) == :game_over and over.placements().is_empty()
}

test "the last move counts toward the score" {
  game = game_after([click("f4"), seed("b2")])
  expect game.final_lead(:o) == 73 and game.final_lead(:x) == -73
}

test "with no pieces left, a player has to click, and the other may still pinch a wall" {
  var game = game_after([])
  for name in ["b1", "d1", "f1", "h1", "b3", "d3", "f3", "h3"] { game = game.after(seed(name)) }
  expect game.refusal(seed("b5")) == :no_seeds
  for name in ["b7", "c7", "d7", "e7", "f7", "g7"] { game = game.after(wall(name, name)) }
  expect game.refusal(wall("b5", "b5")) == :no_walls
  expect game.placements().is_empty()

  clicked = game.after(click("f4"))
  expect clicked.allows(wall("b5", "d5"))
  expect clicked.refusal(seed("b5")) == :no_seeds
}

test "a row of four cells has 4 places for a seed, and 9 for a wall" {
  expect Game.new(pouch_of(["...."])).placements().size == 4 + 9
}

test "no placement moves or covers another" (pouch_number: Int, choices: List<u16>) {
  game = random_game(pouch_number, choices)
  for move in game.placements() {
    next = game.after(move)
    expect next.pouch != game.pouch
    for cell, spot in game.pouch.spots { expect spot is :liquid or next.pouch.spots[cell] == spot }
  }
}
