import ./growth { grow }
import ./helpers { at, pouch_of }

fn stages(rows: [Str], click: Str) -> Text {
  pouch = pouch_of(rows)
  draw_stages(pouch, at(click), grow(pouch, at(click)))
}

test "the clicked cell is in parentheses, even at an edge" {
  pouch = pouch_of(["X.#.......O"])
  expect draw_pouch(pouch, none).lines()[1] == "1 X . # . . . . . . . O"
  expect draw_pouch(pouch, at("a1")).lines()[1] == "1(X). # . . . . . . . O"
  expect draw_pouch(pouch, at("k1")).lines()[1] == "1 X . # . . . . . . .(O)"
}

test "the ripple runs ahead of a crystal, and wakes the far seed" {
  lines = stages(["X.......O#."], "a1").lines()
  expect lines[0] == "  Tick 2: X 2, O 0           Tick 4: X 3, O 0           Tick 8: X 5, O 1"
  expect lines[2] == "1(X)x ~ . . . . . O # .    1(X)x x . ~ . . . O # .    1(X)x x x x . . . O # ."
  expect lines[10] == "  Tick 10: X 6, O 2          Tick 12: X 6, O 2"
  expect lines[12] == "1(X)x x x x x . o O # ~    1(X)x x x x x = o O # ."
}

test "a short growth has no stage twice" {
  expect stages(["X."], "a1").count("Tick") == 2
  expect stages([".."], "a1").count("Tick") == 1
}
