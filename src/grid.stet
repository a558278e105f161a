// The cells of the board, and their names. a1 is at the top left, and k7 at the bottom right.

pub const width = 11
pub const height = 7
pub const cell_count = width * height

// Cells are numbered in reading order.
pub type Cell = Int where 0 <= it < cell_count

pub fn column_of(cell: Cell) -> Int { cell % width }

pub fn row_of(cell: Cell) -> Int { cell / width }

// Counts the steps from one cell to another. A step goes up, down, left or right.
pub fn distance(from: Cell, to: Cell) -> Int {
  (column_of(from) - column_of(to)).abs() + (row_of(from) - row_of(to)).abs()
}

// The other proofs measure the board by these three functions, so they're tied down here.
pub proof fn board_is_a_grid(column: Int, row: Int, to_column: Int, to_row: Int) {
  require 0 <= column < 11, 0 <= row < 7, 0 <= to_column < 11, 0 <= to_row < 7
  claim cell_count == 77
  claim column_of(11 * row + column) == column and row_of(11 * row + column) == row
  claim distance(11 * row + column, 11 * to_row + to_column)
    == (to_column - column).abs() + (to_row - row).abs()
}

const column_letters = "abcdefghijk"

pub fn column_letter(column: Int) -> Char { Char(column_letters[column]) }

pub fn cell_name(cell: Cell) -> Text { "{column_letter(column_of(cell))}{row_of(cell) + 1}" }

// Reads a name in lower case, such as "c4".
pub fn parse_cell(name: Str) -> Cell? {
  [letter, digit] = name.bytes else return none
  column = try column_letters.find(letter)
  row = Int(digit) - Int('1')
  if 0 <= row < height { row * width + column } else { none }
}
