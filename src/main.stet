import cli
import io
import ./history { History }
import ./seats { Seat, Seats }
import ./session

// Who Clicks the Warmer: a territory game inside a hand warmer.
data Options {
  x: Seat = :human,   // who plays X, and goes first
  o: Seat = :novice,  // who plays O
  pouch: Int?,        // play in the pouch with this number, and not a random one
}

Options is cli.Cli { x as "-x", o as "-o", pouch as "--pouch NUMBER" }

fn main() -> u8 {
  // The game gets the seats and the pouch that were asked for.
  claim before session.play(history, seats) {
    any cli.read<Options>(_, _, _, _, _) returned given {
      seats.x == given.x
        and seats.o == given.o
        and (given.pouch is none or given.pouch == history.pouch_number)
    }
  }

  // A game exits with 1 if it's broken off by input that can't be read, and otherwise with 0.
  claim after cli.read<Options>(_, _, _, _, _) returned _ {
    session.play called and result == if io.Reader.read_line failed _ { 1 } else { 0 }
  }

  options = cli.read<Options>("warmer") catch e { return cli.report(e) }
  number = options.pouch else (1 + Random.below(9999))
  seats = Seats { x: options.x, o: options.o }
  session.play(History.new(number), seats) catch e { return io.report(1, "warmer: {e}") }

  0
}
