// Colors a finished picture by its symbols, so that the layout never has to allow for escape codes.
import colors { ColorSupport }
import extra/tui { Run, Style }

table style_of(symbol: Char) -> Style {
  'X'  => Style { color: :red, bold: true, reverse: true }
  'x'  => Style { color: :red }
  'O'  => Style { color: :cyan, bold: true, reverse: true }
  'o'  => Style { color: :cyan }
  '~'  => Style { color: :yellow }
  '#'  => Style { bold: true }
  '.'  => Style { dim: true }
  else => Style {}
}

pub fn paint(picture: Str, palette: ColorSupport) -> Text {
  picture.lines()
    .map(line => {
      runs = line.char_list().map(symbol => Run { text: "{symbol}", style: style_of(symbol) })
      tui.format_runs(runs, palette)
    })
    .join("\n")
}

expect paint("1 X x\n\n2 # o", :plain) == "1 X x\n\n2 # o"

test "each player's crystals have their own color" {
  expect paint("x", :ansi16).contains("31m") and paint("o", :ansi16).contains("36m")
  expect not paint("x", :no_color).contains("31m")
}
