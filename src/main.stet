import cli
import io
import ./session { Seat }

// Who Clicks the Warmer: a territory game inside a hand warmer.
data Options {
  x: Seat = :human,   // who plays X, and goes first
  o: Seat = :novice,  // who plays O
  pouch: Int?,        // play in the pouch with this number, and not a random one
}

Options is cli.Cli { x as "-x", o as "-o", pouch as "--pouch NUMBER" }

fn main() -> u8 {
  options = cli.read<Options>("warmer") catch e { return cli.report(e) }
  number = options.pouch else (1 + Random.below(9999))
  session.play(number, options.x, options.o) catch e { return io.report(1, "warmer: {e}") }

  0
}
