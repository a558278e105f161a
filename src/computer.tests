import ./helpers { click, game_after, pouch_of, seed }
import ./pouch { Pouch }

fn choice(game: Game, skill: Skill) -> Move {
  var rng = random.new(1)
  choose_move(game, skill, edit rng)
}

// Plays a game out, and checks each early click against every last move. None plays at random.
fn play_out(pouch_number: Int, x: Skill?, o: Skill?) -> Game {
  var game = Game.new(Pouch.creased(pouch_number)), rng = random.new(pouch_number)
  while game.phase is not :over(_) {
    placements = game.placements()
    skill = (if game.player == :x { x } else { o }) else {
      game = game.after(rng.choice(placements) else :click(38))
      continue
    }

    move = choose_move(game, skill, edit rng)
    next = game.after(move)
    if move is :click(_) and not placements.is_empty() {
      for reply in next.placements() + [:pass] {
        expect next.after(reply).final_lead(game.player) > 0
      }
    }

    game = next
  }

  game
}

test "it clicks early when no last move can catch it" {
  game = game_after([seed("f4"), seed("k2"), seed("c4"), seed("k6")])
  expect choice(game, each(Skill.all)) is :click(_)
}

test "it waits when it's ahead now, but one last move would undo that" {
  expect choice(Game.new(pouch_of(["X.......#O."])), each(Skill.all)) is :seed(_) | :wall(_)
}

test "it waits when the best that it's sure of is a draw" {
  expect choice(Game.new(pouch_of(["X.#O"])), each(Skill.all)) is :wall(_)
}

test "it clicks even to lose, when it can't place anything" {
  expect choice(Game.new(pouch_of(["X#O#O"])), each(Skill.all)) is :click(_)
}

test "its last move is the best one" {
  game = Game.new(pouch_of(["O#X.#......"])).after(click("c1"))
  expect game.after(choice(game, each(Skill.all))).final_lead(:o) == 5
}

test "it passes when a last move could only hurt it" {
  game = Game.new(pouch_of(["X#.O."])).after(click("a1"))
  expect choice(game, each(Skill.all)) == :pass
}

test "the novice beats random play, from either side" {
  number = each(1..=3)
  expect play_out(number, :novice, none).final_lead(:x) > 0
  expect play_out(number, none, :novice).final_lead(:o) > 0
}

test "the expert beats the novice, from either side" {
  expect play_out(1, :expert, :novice).final_lead(:x) > 0
  expect play_out(1, :novice, :expert).final_lead(:o) > 0
}
