import ./computer { choose_move }
import ./helpers { at, click, pouch_of, wall }

test "the standing moves give the random numbers that the computer would have kept" {
  seats = each(
    Seats { x: :human, o: :novice },
    Seats { x: :expert, o: :human },
    Seats { x: :novice, o: :novice },
  )

  number = each(7, -3)
  var history = History.new(number), kept = random.new(number), whims = random.new(1)
  while history.game.phase is not :over(_) {
    move = if seats.seat_of(history.game.turn).skill is some(skill) {
      choose_move(history.game, skill, edit kept)
    } else {
      choose_move(history.game, :novice, edit whims)
    }

    history.play(move)
    expect history.computer_rng(seats).stand_in() == kept.stand_in()
  }
}

test "a placement misses the first of the best clicks, and a click misses nothing" {
  game = Game.new(pouch_of([".X."]))
  expect Turn { game, move: wall("c1", "c1") }.missed_click()
    == Outlook { click: at("a1"), reply: wall("a1", "a1"), lead: 2 }
  expect Turn { game, move: click("c1") }.missed_click() is none
}

test "a sure win by one cell is missed, and a sure draw isn't" {
  move = wall("b1", "b1")
  expect Turn { game: Game.new(pouch_of(["X."])), move }.missed_click()?.lead == 1
  expect Turn { game: Game.new(pouch_of(["X.#O"])), move }.missed_click() is none
}

test "a last move has no click to miss, even for a player who is far ahead" {
  game = Game.new(pouch_of(["..O.."])).after(click("a1"))
  expect Turn { game, move: each(wall("a1", "a1"), Move.pass) }.missed_click() is none
}
