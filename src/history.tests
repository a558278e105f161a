import server/scenarios
import ./computer { choose_move }
import ./helpers {
  after, after_welcome, at, click, last_prompt, output_of, pouch_of, two_people, wall, with_game,
}

test "the standing moves give the random numbers that the computer would have kept" {
  seats = each(
    Seats { x: :human, o: :novice },
    Seats { x: :expert, o: :human },
    Seats { x: :novice, o: :novice },
  )

  number = each(7, -3)
  var history = History.new(number), kept = random.new(number), whims = random.new(1)
  while history.game.phase is not :over(_) {
    move = if seats.seat_of(history.game.player).skill is some(skill) {
      choose_move(history.game, skill, edit kept)
    } else {
      choose_move(history.game, :novice, edit whims)
    }

    history.play(move)
    expect history.computer_rng(seats).stand_in() == kept.stand_in()
  }
}

test "a placement misses the first of the best clicks, and a click misses nothing" {
  game = Game.new(pouch_of([".X."]))
  expect Turn { game, move: wall("c1", "c1") }.missed_click()
    == Outlook { click: at("a1"), reply: wall("a1", "a1"), lead: 2 }
  expect Turn { game, move: click("c1") }.missed_click() is none
}

test "a sure win by one cell is missed, and a sure draw isn't" {
  move = wall("b1", "b1")
  expect Turn { game: Game.new(pouch_of(["X."])), move }.missed_click()?.lead == 1
  expect Turn { game: Game.new(pouch_of(["X.#O"])), move }.missed_click() is none
}

test "a last move has no click to miss, even for a player who is far ahead" {
  game = Game.new(pouch_of(["..O.."])).after(click("a1"))
  expect Turn { game, move: each(wall("a1", "a1"), Move.pass) }.missed_click() is none
}

test "undo takes back the computer's answer too, and the game goes on as a fresh one"
    with scenarios {
  with_game(() => {
    moves = ["seed c4", "seed h4", "click c4"]
    output = output_of("--pouch 7", ["seed f4", "undo"] + moves)
    expect output.contains("O plants a seed at d3.\n")

    rest = after(output, "X, your move?\nO takes back seed d3.\nX takes back seed f4.\n")
    expect rest == after_welcome(output_of("--pouch 7", moves))
    expect rest.lines().filter(line => line.starts_with("O p"))
      == ["O plants a seed at e4.", "O plants a seed at k6.", "O pinches a wall from h3 to j3."]
    expect rest.ends_with("X 35, O 31, tied 0. X wins by 4 cells.\n{last_prompt}")
  })
}

test "undo leaves the computer's opening move" with scenarios {
  with_game(() => {
    output = output_of("--pouch 7 -x novice -o human", ["undo"])
    expect output.contains("X plants a seed at c2.\n")
    expect after(output, "O, your move?\n")
      == "There's no move to take back.\nO, your move?\nThe game was left unfinished.\n"
  })
}

test "two people take back one move at a time, as far as the start" with scenarios {
  with_game(() => {
    output = two_people(["seed c4", "w e6 e4", "click c4", "undo", " UNDO ", "undo", "undo"])
    expect output.lines().filter(line => line.contains("takes back"))
      == ["X takes back click c4.", "O takes back wall e4 e6.", "X takes back seed c4."]
    expect after(output, "X takes back seed c4.\n") == after_welcome(two_people(["undo"]))
  })
}

// X could have clicked in place of its third seed, and O has used all of its walls.
const slow_win = ["seed c4", "wall b1", "seed h4", "wall c1", "seed f2", "wall d1", "click c4"]

test "taking back a last wall from an empty hand gains no wall" with scenarios {
  with_game(() => {
    output = two_people(slow_win[..] + ["w e6 e4", "undo", "undo", "undo"])
    said = after(output, last_prompt)
    expect said.lines().filter(line => line.starts_with("X") or line.starts_with("O")) == [
      "O takes back wall e4 e6.",
      "X has 1 seed and 3 walls. O has 4 seeds and 0 walls.",
      "O, your last move before the click at c4: seed, wall or pass?",
      "X takes back click c4.",
      "X has 1 seed and 3 walls. O has 4 seeds and 0 walls.",
      "X, your move?",
      "O takes back wall d1.",
      "X has 1 seed and 3 walls. O has 4 seeds and 1 wall.",
      "O, your move?",
    ]
  })
}

test "a pass can be taken back, and then the game is unfinished again" with scenarios {
  with_game(() => {
    expect after(two_people(["click c4", "pass", "undo"]), "{last_prompt}O takes back pass.\n")
      == after(two_people(["click c4"]), "X clicks at c4!\n")
  })
}

test "moves lists just the standing moves, the computer's too" with scenarios {
  with_game(() => {
    expect output_of("--pouch 7", ["seed f4", "undo", "moves"])
      .contains("X, your move?\nNo moves yet.\nX, your move?\n")
    expect output_of("--pouch 7 -x novice -o human", ["undo", "moves"])
      .contains("O, your move?\n1. X seed c2\nO, your move?\n")
  })
}

test "moves notes a missed click only once the game is over" with scenarios {
  with_game(() => {
    listed = """
      1. X seed c4
      2. O wall b1
      3. X seed h4
      4. O wall c1
      5. X seed f2 (missed click a4, 25 ahead)
      6. O wall d1
      7. X click c4
      """

    output = two_people(slow_win[..] + ["moves", "w e6 e4", "moves"])
    expect output.contains("pass?\n{listed.replace(" (missed click a4, 25 ahead)", "")}\nO, your")
    expect after(output, "X 63, O 0, tied 0. X wins by 63 cells.\n")
      == "{last_prompt}{listed}\n8. O wall e4 e6\n{last_prompt}"
  })
}

test "O's missed click is the one that compare listed first" with scenarios {
  with_game(() => {
    opening = ["seed k2", "seed f4", "seed k6", "seed c4", "wall b1"]
    output = two_people(opening[..] + ["compare", "wall c1", "click k4", "pass", "moves"])
    best = after(output, "The best are:\n  ")
    words = best.words().list()
    expect output.contains("\n6. O wall c1 (missed click {words[1]}, {words[3]} ahead)\n")
  })
}
