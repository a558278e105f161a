// Draws the pouch as lines of text.
import ./grid { Cell, column_letter, height, width }
import ./growth { Fate, Growth }
import ./pouch { Pouch, Spot }

fn spot_symbol(spot: Spot) -> Str {
  match spot {
    :outside => " "
    :liquid => "."
    :wall => "#"
    :seed(player) => player.letter
  }
}

// Returns the column letters and then a line for each row, with two characters for each cell.
fn grid_lines(symbol: fn(Cell) -> Str) -> List<Text> {
  var heading = " "
  for column in 0..width { heading.add(" {column_letter(column)}") }

  var lines: List<Text> = [heading]
  for row in 0..height {
    var line = "{row + 1}"
    for column in 0..width { line.add(" {symbol(row * width + column)}") }
    lines.push(line.trim_end())
  }

  lines
}

pub fn draw_pouch(pouch: Pouch) -> Text {
  grid_lines(cell => spot_symbol(pouch.spots[cell])).join("\n")
}

fn grown_symbol(spot: Spot, fate: Fate) -> Str {
  if spot is not :liquid { return spot_symbol(spot) }
  match fate {
    :won(player) => player.name
    :tied => "="
    :untouched => "."
  }
}

pub fn draw_growth(pouch: Pouch, growth: Growth) -> Text {
  grid_lines(cell => grown_symbol(pouch.spots[cell], growth.fate(cell))).join("\n")
}
