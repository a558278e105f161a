// Plays one game over standard input and output.
import io
import ./clicks { compare_clicks }
import ./command { parse_command }
import ./game { Game, Move }
import ./grid { Cell }
import ./growth { grow }
import ./messages
import ./picture
import ./pouch { Player, Pouch }

pub fn play(pouch_number: Int) {
  Console.print(messages.welcome(pouch_number))
  var game = Game.new(Pouch.creased(pouch_number)), input = io.stdin()
  loop {
    if game.phase is :over(click) {
      show_growth(game.pouch, click)
      return
    }

    show(game)
    move = ask(game, edit input) else {
      Console.print("The game was left unfinished.")
      return
    }

    Console.print(messages.announcement(game.turn, move))
    game = game.after(move)
  }
}

fn show(game: Game) {
  click: Cell? = if game.phase is :last_move(cell) { cell } else { none }
  Console.print("\n{picture.draw_pouch(game.pouch, click)}\n")
  Console.print(messages.hands(game))
}

fn show_growth(pouch: Pouch, click: Cell) {
  growth = grow(pouch, click)
  Console.print("")
  for player in Player.all { Console.print(messages.wakings(pouch, click, player)) }
  Console.print("\n{picture.draw_stages(pouch, click, growth)}\n")
  Console.print(messages.legend)
  Console.print("{messages.score(growth)}. {messages.verdict(growth)}")
}

// Asks until the player gives a legal move. Returns none if they quit, or the input ends.
fn ask(game: Game, edit input: io.Reader) -> Move? {
  loop {
    Console.print(messages.prompt(game))
    line = try input.read_line()
    command = parse_command(line.utf8_lossy()) catch mistake {
      Console.print(mistake.message)
      continue
    }

    match command {
      :play(move) => {
        refusal = game.refusal(move) else return move
        Console.print(refusal.message)
      }
      :compare => Console.print(messages.comparison(game.turn, compare_clicks(game)))
      :show => show(game)
      :help => Console.print(messages.help())
      :quit => return none
    }
  }
}
