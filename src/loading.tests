import system { FakeDisk }
import ./game { Game }
import ./helpers { click, game_file }
import ./pouch { Pouch }
import ./saving { save }

with Fs, Disk, FileInfo, FileControl = FakeDisk.new()

type Step = place(u16) | click_or_pass | undo | reload(Seats)
type Steps = List<Step> where it.size <= 40

fn replayed(pouch_number: Int, moves: [Move]) -> Game {
  var game = Game.new(Pouch.creased(pouch_number))
  for move in moves { game = game.after(move) }
  game
}

test "after any undoing, saving and loading, the game is that of its standing moves" (
  pouch_number: Int,
  first_seats: Seats,
  steps: Steps,
) {
  var history = History.new(pouch_number), seats = first_seats, standing = List<Move>()
  for step in steps {
    match step {
      :place(choice) => {
        moves = history.game.placements()
        if moves.is_empty() { continue }
        move = moves[Int(choice) % moves.size]
        history.play(move)
        standing.push(move)
      }
      :click_or_pass => {
        move = if history.game.phase is :placing { click("f4") } else { Move.pass }
        if not history.game.allows(move) { continue }
        history.play(move)
        standing.push(move)
      }
      :undo => {
        _ = history.undo(seats)
        for at in reverse 0..standing.size {
          if [seats.x, seats.o][at % 2] == :human {
            standing.truncate(at)
            break
          }
        }
      }
      :reload(next_seats) => {
        _ = save("g", history, seats)
        loaded = load("g")
        expect loaded == Setup { history, seats }
        (history, seats) = (loaded.history, next_seats)
      }
    }

    expect history.turns.map(turn => turn.move) == standing
    expect history.game == replayed(pouch_number, standing)
  }
}

test "a damaged file loads or is refused, and no line before the damage is blamed" (
  position: u16,
  new_byte: u8?,
) {
  var bytes = copy game_file(7, ["seed c4", "wall e4 e6", "click c4", "pass"]).bytes
  at = Int(position) % bytes.size
  damaged_line = 1 + bytes[..at].count(byte => byte == '\n')
  if new_byte is some(byte) { bytes[at] = byte } else { bytes.truncate(at) }
  Fs.files["g"] = bytes
  _ = load("g") catch BadFile(bad) {
    if bad.line_number is some(number) { expect number >= damaged_line }
  }
}
