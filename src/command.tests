import ./helpers { seed, wall }

test "every move reads back as it's written" (move: Move) {
  expect parse_command(move_text(move)) == :play(move)
}

test "case, spacing and the order of a wall's ends don't matter" {
  expect parse_command("  SEED \t C4 ") == :play(seed("c4"))
  expect parse_command("w c5 c3") == :play(wall("c3", "c5"))
}

test "a mistake is named" {
  expect parse_command(each("dance", "pass c4", "c4")) fails :unknown
  expect parse_command(each("seed z9", "wall c3 c8", "click 4f")) fails :bad_cell
  expect parse_command(each("seed", "s c3 c5")) fails :seed_usage
  expect parse_command(each("wall", "wall c3 c4 c5")) fails :wall_usage
  expect parse_command("click") fails :click_usage
  expect parse_command("try") fails :try_usage
}

test "a short command means the same as its long one" {
  (short, long) = each(
    ("s c4", "seed c4"),
    ("w c4", "wall c4"),
    ("c c4", "click c4"),
    ("t c4", "try c4"),
    ("q", "quit"),
    ("?", "help"),
    ("", "show"),
  )

  expect parse_command(short) == parse_command(long)
}

test "a name to save to is the rest of the line, trimmed, with its case kept" {
  expect parse_command(" \tSAVE \t My  Game É.txt ") == :save("My  Game É.txt")
  expect parse_command("save save") == :save("save")
  expect parse_command(each("save", " Save \t")) fails :save_usage
  expect parse_command(each("saved", "undo 2", "moves x")) fails :unknown
}

test "whatever separates words is trimmed from a name" {
  gap = "{Char(u8(each(0..128)))}"
  if "a{gap}b".words().count() == 2 { expect parse_command("{gap}save{gap}G{gap}") == :save("G") }
}
