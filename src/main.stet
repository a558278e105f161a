import cli
import io
import ./history { History }
import ./loading { BadFile, Setup }
import ./messages
import ./saving
import ./seats { Seat, Seats }
import ./session

// Who Clicks the Warmer: a territory game inside a hand warmer.
data Options {
  x: Seat?,         // who plays X, and goes first: by default human, or as saved
  o: Seat?,         // who plays O: by default novice, or as saved
  pouch: Int?,      // play in the pouch with this number, and not a random one
  load: cli.File?,  // go on with a saved game
} where pouch is none or load is none, "--pouch can't be used with --load"

Options is cli.Cli {
  x as "-x", o as "-o", pouch as "--pouch NUMBER", load as "--load NAME"
}

// Only `save` changes any file.
claim never uses files except [files.read, saving.save]

fn main() -> u8 {
  // The game gets the seats and the pouch that were asked for, or else those that were loaded.
  claim before session.play(history, seats) {
    any cli.read<Options>(_, _, _, _, _) returned given {
      if given.load is none {
        seats == Seats { x: given.x else :human, o: given.o else :novice }
          and (given.pouch is none or given.pouch == history.pouch_number)
          and history.turns.is_empty()
      } else {
        any loading.load(_) returned saved {
          history == saved.history
            and seats == Seats { x: given.x else saved.seats.x, o: given.o else saved.seats.o }
        }
      }
    }
  }

  // A game exits with 1 if it can't be loaded, or is broken off by input that can't be read, and
  // otherwise with 0.
  claim after cli.read<Options>(_, _, _, _, _) returned _ {
    if loading.load failed _ {
      result == 1 and Console.print never called
    } else {
      session.play called and result == if io.Reader.read_line failed _ { 1 } else { 0 }
    }
  }

  options = cli.read<Options>("warmer") catch e { return cli.report(e) }
  setup = if options.load is some(file) {
    loading.load(file.path()) catch e {
      io.print_error(match e {
        BadFile(bad) => "warmer: {messages.bad_file(file.text(), bad)}"
        io.Error(error) => "warmer: {error.unquoted()}"
      })

      return 1
    }
  } else {
    number = options.pouch else (1 + Random.below(9999))
    Setup { history: History.new(number), seats: Seats { x: :human, o: :novice } }
  }

  history = setup.history
  seats = Seats { x: options.x else setup.seats.x, o: options.o else setup.seats.o }
  Console.print(messages.welcome(history.pouch_number, seats.x.name, seats.o.name))
  if options.load is some(file) {
    Console.print(messages.loaded(history.turns.size, file.text()))
  }

  session.play(history, seats) catch e { return io.report(1, "warmer: {e}") }

  0
}
