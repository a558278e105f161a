import ./grid { Cell, cell_count, parse_cell, width }
import ./pouch { Pouch }

pub fn at(name: Str) -> Cell { parse_cell(name) else panic("there's no cell {name}") }

// Reads rows of . # X and O, from the top left. Cells that are left out are outside the pouch.
pub fn pouch_of(rows: [Str]) -> Pouch {
  var pouch = Pouch { spots: [:outside; cell_count] }
  for row, line in rows {
    for column, symbol in line.bytes {
      pouch.spots[row * width + column] = match symbol {
        '.' => :liquid
        '#' => :wall
        'X' => :seed(:x)
        'O' => :seed(:o)
        else => :outside
      }
    }
  }

  pouch
}
