import ./growth { grow }
import ./helpers { at, click, game_after, lopsided_game, pouch_of, seed, wall }

test lead_in_words {
  23  => "23 ahead"
  1   => "1 ahead"
  0   => "level"
  -1  => "1 behind"
  -69 => "69 behind"
}

// Reads the lead in a line, as a player would.
fn lead_in(line: Str) -> Int? {
  words = line.replace(",", "").words().map(word => "{word}")
  if words.has("level") { return 0 }
  if words.find("ahead") is some(at) { return Int(try words[at - 1].to_u64()) }
  -Int(try words[(try words.find("behind")) - 1].to_u64())
}

test "every lead reads back from the list of clicks, and from the reason to wait" {
  for lead in -77..=77 {
    outlooks = [
      Outlook { click: 5, reply: :pass, lead },
      Outlook { click: 6, reply: :pass, lead: -77 },
    ]
    expect lead_in(comparison(:x, outlooks).lines()[1]) == lead
    expect lead_in(comparison(:o, outlooks).lines()[1]) == lead
    expect lead_in(waiting(:x, outlooks)) == lead and lead_in(waiting(:o, outlooks)) == lead
  }
}

test "the first three clicks are listed, each with its own lead and last move" {
  outlooks = [
    Outlook { click: at("f4"), reply: seed("c2"), lead: 5 },
    Outlook { click: at("b2"), reply: wall("e3", "e5"), lead: 0 },
    Outlook { click: at("k6"), reply: :pass, lead: -2 },
    Outlook { click: at("a4"), reply: :pass, lead: -9 },
  ]

  expect comparison(:o, outlooks).lines() == [
    "O compares 4 clicks. The best are:",
    "  click f4 ends 5 ahead after X's best last move, seed c2",
    "  click b2 ends level after X's best last move, wall e3 e5",
    "  click k6 ends 2 behind after X's best last move, pass",
  ]

  expect waiting(:o, outlooks[2..])
    == "O compares 2 clicks. Even the best could end 2 behind, so it waits."
}

test "a forced click names its player" {
  expect forced_click(:o) == "O can't place anything, so it has to click."
}

test announcement {
  :x, seed("c4")       => "X plants a seed at c4."
  :o, wall("e3", "e3") => "O pinches a wall at e3."
  :x, wall("e5", "e3") => "X pinches a wall from e3 to e5."
  :o, click("k6")      => "O clicks at k6!"
  :x, Move.pass        => "X passes."
}

fn ending(row: Str, clicked: Str) -> Text {
  growth = grow(pouch_of([row]), at(clicked))
  "{score(growth)}. {verdict(growth)}"
}

test ending {
  "X.......O", "a1" => "X 6, O 2, tied 1. X wins by 4 cells."
  "X.......O", "e1" => "X 4, O 4, tied 1. It's a draw."
  "X.#O", "a1"      => "X 2, O 1, tied 0. X wins by 1 cell."
  "X#.O#.", "a1"    => "X 1, O 2, tied 0. O wins by 1 cell."
}

test "a player's seeds are listed in the order that they wake" {
  pouch = pouch_of(["X.#..X...X."])
  expect wakings(pouch, at("g1"), :x) == "X's seeds wake: f1 at tick 1, j1 at tick 3, a1 at tick 6."
  expect wakings(pouch, at("g1"), :o) == "O has no seeds to wake."
}

test "with room to spare, the last move is offered a seed just when its own player has one" {
  game = lopsided_game(each(Player.all), each(0..=14)).after(click("f4"))
  planted = game.pouch.spots.count(spot => spot == :seed(game.player))
  choices = if planted < 4 { "seed, wall or pass" } else { "wall or pass" }
  expect prompt(game) == "{game.player.letter}, your last move before the click at f4: {choices}?"
}

// The pouch is small, so that a player runs out of room as well as out of pieces.
test "a prompt offers just the kinds of move that can be made" (size: u8, choices: [u16; 14]) {
  var game = Game.new(pouch_of(List.filled(1 + Int(size) % 7, "....."[..])))
  for choice in choices {
    moves = game.placements()
    expect prompt(game).contains("can't place") == moves.is_empty()

    // A real pouch always has room for a last wall, since it has more cells than the pieces cover.
    if not game.pouch.spots.has(:liquid) { return }

    clicked = game.after(click("a1"))
    offer = prompt(clicked)
    expect offer.contains("seed") == clicked.placements().any(move => move is :seed(_))
    expect offer.contains("wall") == clicked.placements().any(move => move is :wall(_))
    expect offer.contains("pass") == clicked.allows(:pass)

    if moves.is_empty() { return }
    game = game.after(moves[Int(choice) % moves.size])
  }
}

test "a player is told to click only when they can't place anything" {
  move_count = each(0..14)
  expect prompt(lopsided_game(each(Player.all), move_count))
    == if move_count % 2 == 0 { "X, your move?" } else { "O, your move?" }
  expect prompt(lopsided_game(:x, 14)) == "X, you can't place anything, so click where?"
}

test "a player with pieces but no room for them is told to click" {
  game = Game.new(pouch_of(["X#."])).after(seed("c1"))
  expect prompt(game) == "O, you can't place anything, so click where?"
}

test "each hand is shown as its own player's" {
  expect hands(lopsided_game(:x, 5)) == "X has 1 seed and 3 walls. O has 4 seeds and 1 wall."
  expect hands(lopsided_game(:o, 8)) == "X has 3 seeds and 0 walls. O has 0 seeds and 3 walls."
}

test "the help gives the real limits, and the legend the real symbols" {
  expect help().starts_with("You each have 4 seeds and 3 walls.")
  expect help().contains("a straight wall of 1 to 3 cells")
  expect legend == "X O seeds   x o crystals   = tie   # wall   ~ ripple   ( ) click"
}

test "a refusal names what the player has run out of" {
  game = lopsided_game(:x, 14)
  expect game.refusal(seed("b6"))?.message == "You have no seeds left."
  expect game.refusal(wall("b6", "b6"))?.message == "You have no walls left."
}
