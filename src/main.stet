import cli
import io
import ./session

// Who Clicks the Warmer: a territory game inside a hand warmer.
data Options {
  pouch: Int?,  // play in the pouch with this number, and not a random one
}

Options is cli.Cli { pouch as "--pouch NUMBER" }

fn main() -> u8 {
  options = cli.read<Options>("warmer") catch e { return cli.report(e) }
  number = options.pouch else (1 + Random.below(9999))
  session.play(number) catch e { return io.report(1, "warmer: {e}") }

  0
}
