import ./growth { grow }
import ./helpers { at, pouch_of, random_game }

fn stages(rows: [Str], click: Str) -> Text {
  pouch = pouch_of(rows)
  draw_stages(pouch, at(click), grow(pouch, at(click)))
}

test "the clicked cell is in parentheses, even at an edge" {
  pouch = pouch_of(["X.#.......O"])
  expect draw_pouch(pouch, none).lines()[1] == "1 X . # . . . . . . . O"
  expect draw_pouch(pouch, at("a1")).lines()[1] == "1(X). # . . . . . . . O"
  expect draw_pouch(pouch, at("k1")).lines()[1] == "1 X . # . . . . . . .(O)"
}

test "the ripple runs ahead of a crystal, and wakes the far seed" {
  lines = stages(["X.......O#."], "a1").lines()
  expect lines[0] == "  Tick 2: X 2, O 0           Tick 4: X 3, O 0           Tick 8: X 5, O 1"
  expect lines[2] == "1(X)x ~ . . . . . O # .    1(X)x x . ~ . . . O # .    1(X)x x x x . . . O # ."
  expect lines[10] == "  Tick 10: X 6, O 2          Tick 12: X 6, O 2"
  expect lines[12] == "1(X)x x x x x . o O # ~    1(X)x x x x x = o O # ."
}

test "a short growth has no stage twice" {
  expect stages(["X."], "a1").count("Tick") == 2
  expect stages([".."], "a1").count("Tick") == 1
}

// A stage as a player reads it. `symbols` has one for each cell.
data Stage { tick: Int, x: Int, o: Int, symbols: Text, click: Int? }

// Reads the symbols from a picture's seven rows, and finds the cell that's in parentheses.
fn read_rows(rows: [Text]) -> (Text, Int?) {
  var symbols = "", click: Int? = none
  for row, line in rows {
    padded = line.pad_end(24)
    expect padded.starts_with("{row + 1}")
    for column in 0..11 {
      if padded[2 * column + 1] == '(' and padded[2 * column + 3] == ')' { click = symbols.size }
      symbols.push(padded[2 * column + 2])
    }
  }

  (symbols, click)
}

fn read_stage(lines: [Text]) -> Stage {
  numbers = lines[0].words().filter_map(word => word.trim_chars(ascii_set(":,")).to_int())
  [tick, x, o] = numbers else panic("a heading has three numbers")
  expect lines[0].trim() == "Tick {tick}: X {x}, O {o}"
  expect lines[1].trim_end() == "  a b c d e f g h i j k" and lines.size == 9
  (symbols, click) = read_rows(lines[2..])
  Stage { tick, x, o, symbols, click }
}

fn read_stages(text: Str) -> List<Stage> {
  var found = List<Stage>()
  for band in text.split_text("\n\n") {
    expect band.lines().all(line => line.size <= 80)
    for at in 0..band.count("Tick") {
      found.push(read_stage(band.lines().map(line => "{line.pad_end(81)[27 * at..27 * (at + 1)]}")))
    }
  }

  found
}

// Says what the legend calls for in each cell at a tick. The ripple is left out once it's all over.
fn symbols_at(pouch: Pouch, click: Cell, now: Int, is_over: Bool) -> Text {
  growth = grow(pouch, click)
  var symbols = ""
  for cell in 0..77 {
    is_reached = growth.tick(cell) is some(tick) and tick <= now
    is_ripple = (cell % 11 - click % 11).abs() + (cell / 11 - click / 11).abs() == now
    symbols.add(match (pouch.spots[cell], growth.fate(cell)) {
      (:outside, _) => " "
      (:wall, _) => "#"
      (:seed(:x), _) => "X"
      (:seed(:o), _) => "O"
      (:liquid, :won(:x)) if is_reached => "x"
      (:liquid, :won(:o)) if is_reached => "o"
      (:liquid, :tied) if is_reached => "="
      else => if is_ripple and not is_over { "~" } else { "." }
    })
  }

  symbols
}

// Counts a player's crystals in the picture, and their seeds that have woken.
fn pictured(stage: Stage, click: Cell, crystal: u8, seed: u8) -> Int {
  var count = 0
  for cell, symbol in stage.symbols.bytes {
    if symbol == crystal or (symbol == seed and ripple_tick(click, cell) <= stage.tick) {
      count += 1
    }
  }

  count
}

fn check_stages(pouch: Pouch, click: Cell) {
  // Before the growth, there are only the pieces.
  unclicked = draw_pouch(pouch, none).lines().map(line => "{line}")
  expect read_rows(unclicked[1..]) == (symbols_at(pouch, click, -1, is_over: true), none)

  growth = grow(pouch, click)
  shown = read_stages(draw_stages(pouch, click, growth))
  expect 1 <= shown.size <= 6
  for at, stage in shown {
    expect stage.click == click and (at == 0 or shown[at - 1].tick < stage.tick)
    expect stage.symbols == symbols_at(pouch, click, stage.tick, is_over: at == shown.size - 1)
    expect stage.x == pictured(stage, click, 'x', 'X')
    expect stage.o == pictured(stage, click, 'o', 'O')
  }

  // No stage holds back more than a sixth of the cells, apart from those of its own tick.
  ticks = List.filled_by(77, cell => growth.tick(cell)).filter_map(tick => tick)
  for at, stage in shown {
    previous = if at == 0 { -1 } else { shown[at - 1].tick }
    expect 6 * ticks.count(tick => previous < tick < stage.tick) <= ticks.size
  }

  // The last stage has the final score, and is the picture that `try` shows.
  last = shown[shown.size - 1]
  expect last.x == growth.count(:won(:x)) and last.o == growth.count(:won(:o))
  expect last.symbols.count("=") == growth.count(:tied)
  outcome = draw_outcome(pouch, click, growth).lines().map(line => "{line}")
  expect read_rows(outcome[1..]) == (last.symbols, click)
}

test "the stages of a game agree with its growth and its score" (
  pouch_number: Int,
  choices: [u16; 14],
  click: Cell,
) {
  check_stages(random_game(pouch_number, choices).pouch, click)
}

test "the stages of any pouch agree with its growth and its score" (
  x: Cell,
  o: Cell,
  changes: List<(Cell, Spot)>,
  click: Cell,
) {
  var pouch = Pouch.smooth()
  for (cell, spot) in changes { pouch.spots[cell] = spot }
  pouch.spots[x] = :seed(:x)
  pouch.spots[o] = :seed(:o)
  check_stages(pouch, click)
}

test "a long growth that's full of ties is drawn truly, from every click" {
  maze = pouch_of([
    "X...O#.....",
    "##.###.###.",
    "...#...#...",
    ".###.###.##",
    ".#...#.#...",
    ".#.###.###.",
    "...#.......",
  ])

  expect grow(maze, at("c1")).count(:tied) > 40 and grow(maze, at("c1")).tick(at("g5")) == 86
  for click in 0..77 { check_stages(maze, click) }
}
