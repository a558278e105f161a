import ./helpers { at, pouch_of }
import ./pouch { Spot }

// Shows the fates of the first cells in the top row.
fn top_row(rows: [Str], click: Str) -> Text {
  growth = grow(pouch_of(rows), at(click))
  var shown = ""
  for cell in 0..rows[0].size {
    shown.add(match growth.fate(cell) {
      :won(player) => player.letter
      :tied => "="
      :untouched => "-"
    })
  }

  shown
}

test "an exact tie stays neutral" { expect top_row(["X.......O"], "e1") == "XXXX=OOOO" }

test "the seed that's nearer the click has a head start" {
  expect top_row(["X.......O"], "a1") == "XXXXXX=OO"
  expect top_row(["X.......O"], "h1") == "XXXOOOOOO"
}

test "one player's crystals don't tie with each other" {
  expect top_row(["X...X"], "c1") == "XXXXX"
}

test "the cells behind a tie are tied too" { expect top_row(["...", "#.#", "X.O"], "b3") == "===" }

test "a wall stops a crystal, but not the ripple" {
  expect top_row(["X..#..#.O"], "a1") == "XXX----OO"
}

test "walls that meet at a corner leave no gap" { expect top_row(["X#.", "#.."], "a1") == "X--" }

test "a crystal follows a winding way to its end" {
  maze = [".#...#...#.", ".#.#.#.#.#.", ".#.#.#.#.#.", "X..#...#..."]
  expect grow(pouch_of(maze), at("a4")).tick(at("k1")) == 2 * 25
}

test "with no seeds, nothing grows" {
  expect grow(Pouch.smooth(), 38).count(:untouched) == cell_count
}

// A model that plays the growth out a tick at a time, with both players in one pouch. A cell is
// taken once and for all, and only passes on what took it.
fn simulate_growth(pouch: Pouch, click: Cell) -> List<(Fate, Int?)> {
  var cells: List<(Fate, Int?)> = List.filled(77, (:untouched, none))
  var now = 0, last_change = 16  // The ripple has crossed the pouch by then.
  while now <= last_change + 2 {
    for cell in 0..77 {
      if cells[cell].1 is not none or pouch.spots[cell] is :wall | :outside { continue }
      var arriving = List<Fate>()
      if pouch.spots[cell] is :seed(player) and steps_apart(click, cell) == now {
        arriving.push_unique(:won(player))
      }

      for neighbor in [cell - 11, cell - 1, cell + 1, cell + 11] {
        if cells.get(neighbor) is some((fate, some(tick))) and tick == now - 2 {
          if steps_apart(neighbor, cell) == 1 { arriving.push_unique(fate) }
        }
      }

      if arriving.is_empty() { continue }
      cells[cell] = (if arriving.size == 1 { arriving[0] } else { :tied }, now)
      last_change = max(last_change, now)
    }

    now += 1
  }

  cells
}

fn steps_apart(a: Int, b: Int) -> Int { (a % 11 - b % 11).abs() + (a / 11 - b / 11).abs() }

test "growth matches a tick-by-tick model" (
  walls: List<Cell>,
  changes: List<(Cell, Spot)>,
  click: Cell,
) {
  var pouch = Pouch.smooth()
  for cell in walls { pouch.spots[cell] = :wall }
  for (cell, spot) in changes { pouch.spots[cell] = spot }

  growth = grow(pouch, click)
  model = simulate_growth(pouch, click)
  for cell in 0..cell_count { expect (growth.fate(cell), growth.tick(cell)) == model[cell] }
  expect growth.lead(:x)
    == model.count(each => each.0 == :won(:x)) - model.count(each => each.0 == :won(:o))
}
