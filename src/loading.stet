// Reads a saved game, by playing its moves from the start.
import io
import ./command { parse_command }
import ./game { Move }
import ./history { History }
import ./pouch { Player }
import ./save_format { parse_pouch_line, parse_seat_line, signature }
import ./seats { Seat, Seats }

pub data Setup { history: History, seats: Seats }

// There's no line number if the file ends too soon.
pub data BadFile { line_number: Int?, reason: Text }

// A line that isn't blank.
data Line { number: Int, text: Text }

type LineReader { input: io.Reader, lines_read: Int = 0 }

pub fn load(path: Path) -> Setup {
  // A file that can only be read in part isn't taken for a shorter game.
  claim if succeeds { io.Reader.read_line never failed }

  var reader = LineReader { input: io.reader(path) }
  var history = History.new(reader.header_line().pouch_number())
  x = reader.header_line().seat(:x)
  o = reader.header_line().seat(:o)
  while reader.next_line() is some(line) {
    move = line.move()
    if history.game.refusal(move) is some(refusal) { fail line.fault(refusal.message) }
    history.play(move)
  }

  Setup { history, seats: Seats { x, o } }
}

fn LineReader.next_line(edit self) -> Line? {
  loop {
    bytes = try @input.read_line()
    @lines_read += 1
    text = bytes.utf8_lossy()
    if not text.is_blank() { return Line { number: @lines_read, text } }
  }
}

fn LineReader.header_line(edit self) -> Line {
  reason = "The file ends before it has named the pouch and both seats."
  @next_line() else fail BadFile { line_number: none, reason }
}

fn Line.fault(self, reason: Str) -> BadFile { BadFile { line_number: @number, reason } }

fn Line.pouch_number(self) -> Int {
  reason = "A saved game begins with its pouch's number, as in: {signature}7"
  parse_pouch_line(@text) else fail @fault(reason)
}

fn Line.seat(self, player: Player) -> Seat {
  reason = "Say if {player.letter} is human, novice or expert, as in: {player.name} human"
  parse_seat_line(@text, player) else fail @fault(reason)
}

fn Line.move(self) -> Move {
  not_a_move = @fault("That isn't a move.")
  command = parse_command(@text) catch mistake {
    fail if mistake is :try_usage | :save_usage { not_a_move } else { @fault(mistake.message) }
  }

  :play(move) = command else fail not_a_move
  move
}
