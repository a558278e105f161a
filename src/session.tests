import system { FakeStdout }
import ./helpers { click, pouch_of }

with Stdout, Console = FakeStdout.new()

fn printed_lines() -> List<Text> { Console.out.utf8_lossy().lines().map(line => "{line}") }

// Has the computer take a turn, and returns its move.
fn computer_turn(game: Game) -> Move {
  var rng = random.new(1)
  think(game, each(Skill.all), edit rng)
}

test "a forced click is announced, and so is its loss" {
  expect computer_turn(Game.new(pouch_of(["X#O#O"]))) == click("a1")
  expect printed_lines() == [
    "X can't place anything, so it has to click.",
    "X compares 5 clicks. The best are:",
    "  click a1 ends 1 behind after O's best last move, pass",
    "  click b1 ends 1 behind after O's best last move, pass",
    "  click c1 ends 1 behind after O's best last move, pass",
  ]
}

test "a forced click is announced even when it wins" {
  expect computer_turn(Game.new(pouch_of(["X#X#O"]))) == click("a1")
  expect printed_lines()[0] == "X can't place anything, so it has to click."
}

test "an early click isn't called forced, and is the first that's listed" {
  expect computer_turn(Game.new(pouch_of([".X."]))) == click("a1")
  expect printed_lines() == [
    "X compares 3 clicks. The best are:",
    "  click a1 ends 2 ahead after O's best last move, wall a1",
    "  click b1 ends 2 ahead after O's best last move, wall a1",
    "  click c1 ends 2 ahead after O's best last move, wall a1",
  ]
}

// A seed at c1 would leave X only a1 and b1, against 8 cells.
test "the computer says how far behind its best click could end" {
  expect computer_turn(Game.new(pouch_of(["X.......#O."]))) is :seed(_) | :wall(_)
  expect printed_lines() == ["X compares 11 clicks. Even the best could end 6 behind, so it waits."]
}

test "the computer says when its best click could end level" {
  expect computer_turn(Game.new(pouch_of(["X.#O"]))) is :wall(_)
  expect printed_lines() == ["X compares 4 clicks. Even the best could end level, so it waits."]
}

test "the computer has no clicks to talk about on the last move" {
  expect computer_turn(Game.new(pouch_of(["X#.O."])).after(click("a1"))) == :pass
  expect printed_lines().is_empty()
}
