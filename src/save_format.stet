// The text of a saved game: a line for its pouch, one for each seat, and then each move as it's
// typed. Reading a line ignores case and extra spaces.
import ./command { move_text }
import ./history { History }
import ./pouch { Player }
import ./seats { Seat, Seats }

pub const signature = "warmer pouch "

pub fn saved_text(history: History, seats: Seats) -> Text {
  var text = "{signature}{history.pouch_number}\n"
  for player in Player.all { text.add("{player.name} {seats.seat_of(player).name}\n") }
  for turn in history.turns { text.add("{move_text(turn.move)}\n") }
  text
}

// Says whether a save may replace a file. Unlike a load, this needs the signature to be exact.
// Later lines don't count, so that a damaged game can still be saved over, and is kept.
pub fn is_saved_game(bytes: [u8]) -> Bool {
  bytes.starts_with(signature) and parse_pouch_line(bytes.cut('\n').0.utf8_lossy()) is not none
}

pub fn parse_pouch_line(line: Str) -> Int? {
  [first, second, digits] = line.words().list() else return none
  if "{first} {second} ".equals_no_case_ascii(signature) { digits.to_int() } else { none }
}

pub fn parse_seat_line(line: Str, player: Player) -> Seat? {
  lower = line.lower_ascii()
  [side, name] = lower.words().list() else return none
  if side == player.name { Seat.from_name(name) } else { none }
}
