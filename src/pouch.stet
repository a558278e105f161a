// The hand warmer, and what has been put in it.
import random
import ./grid { Cell, cell_count, width }

pub table Player | letter: Str {
  x              | "X"
  o              | "O"
}

pub table other(player: Player) -> Player {
  :x => :o
  :o => :x
}

pub type Spot = outside | liquid | wall | seed(Player)

pub data Pouch { spots: [Spot; cell_count] }

const corners = [0, width - 1, cell_count - width, cell_count - 1]
const crease_count = 4

// Returns a pouch with rounded corners and nothing in it.
pub fn Pouch.smooth() -> Pouch {
  var spots = [Spot.liquid; cell_count]
  for corner in corners { spots[corner] = :outside }
  Pouch { spots }
}

// Returns a pouch with a few creases, which are walls that its number decides.
pub fn Pouch.creased(number: Int) -> Pouch {
  var pouch = Pouch.smooth(), rng = random.new(number)
  for cell in rng.sample(pouch.cells(), crease_count) { pouch.spots[cell] = :wall }
  pouch
}

// Lists the cells that are inside the pouch, whatever is in them.
pub fn Pouch.cells(self) -> List<Cell> {
  var cells = List<Cell>()
  for cell in 0..cell_count {
    if @spots[cell] is not :outside { cells.push(cell) }
  }

  cells
}

// Says whether a crystal can grow in the cell.
pub fn Pouch.is_open(self, cell: Cell) -> Bool { @spots[cell] is :liquid | :seed(_) }
