expect cell_name(0) == "a1" and cell_name(12) == "b2" and cell_name(76) == "k7"

test "every cell's name reads back" {
  for cell in 0..cell_count { expect parse_cell(cell_name(cell)) == cell }
}

test "a name that's off the board is refused" {
  expect parse_cell(each("", "a", "a0", "a8", "l1", "a11", "1a", "é")) is none
}

test "distance doesn't wrap from the end of one row to the start of the next" {
  expect distance(10, 11) == 11
  expect distance(0, 1) == 1 and distance(11, 0) == 1 and distance(0, 76) == 16
}
