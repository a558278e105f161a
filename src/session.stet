// Plays one game over standard input and output.
import io
import random { Rng }
import system
import terminal
import ./clicks { compare_clicks, is_sure_of }
import ./command { parse_command }
import ./computer { Skill, choose_move }
import ./game { Game, Move, Refusal, can_place }
import ./grid { Cell }
import ./growth { grow }
import ./history { History }
import ./messages
import ./paint { paint }
import ./picture
import ./pouch { Player, Pouch }
import ./saving { NoBackup, NotASavedGame }
import ./seats { Seat, Seats }

type Choice = play(Move) | undo | quit

// Says whether the player whose turn it is has this seat.
spec fn is_turn_of(game: Game, seat: Seat, seats: Seats) -> Bool {
  match game.player {
    :x => seat == seats.x
    :o => seat == seats.o
  }
}

pub fn play(take history: History, seats: Seats) {
  // Each seat plays as it's named, and makes only its own player's moves, the last move included.
  claim before ask(asked, _, _) {
    if asked.game.phase is :over(_) {
      seats.x == :human or seats.o == :human
    } else {
      is_turn_of(asked.game, :human, seats)
    }
  }

  claim before choose_move(game, skill, _) {
    match skill {
      :novice => is_turn_of(game, :novice, seats)
      :expert => is_turn_of(game, :expert, seats)
    }
  }

  // The computer's random numbers are those of the game that it's looking at.
  claim before choose_move(game, _, rng) {
    last History.computer_rng(standing, seats) returned given
      and standing.game == game
      and identical(given, rng)
  }

  claim fails == (io.Reader.read_line failed _)

  var input = io.stdin()
  loop {
    game = history.game
    is_over = game.phase is :over(_)
    show(game)
    if is_over and not seats.has_human() { return }

    choice: Choice = if not is_over and seats.seat_of(game.player).skill is some(skill) {
      var rng = history.computer_rng(seats)
      :play(think(game, skill, edit rng))
    } else {
      ask(history, seats, edit input)
    }

    match choice {
      :play(move) => {
        Console.print(messages.announcement(game.player, move))
        history.play(move)  // allow(slow-guard): it checks one move a turn.
      }
      :undo => for turn in reverse history.undo(seats) {
        Console.print(messages.taking_back(turn.game.player, turn.move))
      }
      :quit => {
        if not is_over { Console.print(messages.unfinished) }
        return
      }
    }
  }
}

fn print_picture(text: Str) {
  Console.print("\n{paint(text, terminal.palette(:output))}\n")
}

fn show(game: Game) {
  if game.phase is :over(clicked) {
    show_growth(game.pouch, clicked)
    return
  }

  click: Cell? = if game.phase is :last_move(cell) { cell } else { none }
  print_picture(picture.draw_pouch(game.pouch, click))
  Console.print(messages.hands(game))
}

fn show_growth(pouch: Pouch, click: Cell) {
  growth = grow(pouch, click)
  Console.print("")
  for player in Player.all { Console.print(messages.wakings(pouch, click, player)) }
  print_picture(picture.draw_stages(pouch, click, growth))
  Console.print(messages.legend)
  Console.print(messages.final_score(growth))
}

fn preview(pouch: Pouch, click: Cell) {
  if pouch.spots[click] is :outside {
    Console.print(Refusal.outside.message)
    return
  }

  growth = grow(pouch, click)
  print_picture(picture.draw_outcome(pouch, click, growth))
  Console.print(messages.tried_score(growth))
}

fn save_and_report(name: Str, history: History, seats: Seats) {
  saved = saving.save(name, history, seats) catch e {
    Console.print(match e {
      NotASavedGame(_) => messages.not_a_saved_game(name)
      NoBackup(reason) => messages.no_backup(name, reason)
      io.Error(error) => messages.failed_save(error)
    })

    return
  }

  Console.print(messages.saved(name, saved))
}

// Chooses the computer's move, and says why it clicks or waits.
fn think(game: Game, skill: Skill, edit rng: Rng) -> Move {
  require game.phase is not :over(_)
  claim choose_move(game, skill, _) returned result

  // It says that it has to click just when it can't place anything.
  claim Console.print.calls.map(call => call.args.t)
    == if game.phase is :last_move(_) {
      []
    } else if not can_place(game) {
      [messages.forced_click(game.player), messages.comparison(game.player, compare_clicks(game))]
    } else if result is :click(_) {
      [messages.comparison(game.player, compare_clicks(game))]
    } else {
      [messages.waiting(game.player, compare_clicks(game))]
    }

  // It never gives a lead as its reason to wait, and it gets the lead that it lists first.
  claim before messages.waiting(_, outlooks) { outlooks.size > 0 and outlooks[0].lead <= 0 }
  claim before messages.comparison(_, outlooks) {
    any choose_move returned :click(click) {
      outlooks.size > 0 and is_sure_of(game, click, outlooks[0].lead)
    }
  }

  move = choose_move(game, skill, edit rng)
  if game.phase is :placing {
    outlooks = compare_clicks(game)
    if move is :click(_) {
      if game.placements().is_empty() { Console.print(messages.forced_click(game.player)) }
      Console.print(messages.comparison(game.player, outlooks))
    } else {
      Console.print(messages.waiting(game.player, outlooks))
    }
  }

  move
}

// Asks until the player gives a legal move, can take one back or quits, as they do if the input
// ends.
fn ask(history: History, seats: Seats, edit input: io.Reader) -> Choice {
  claim if succeeds and result is :play(move) { history.game.allows(move) }
  claim fails == (io.Reader.read_line failed _)

  game = history.game
  loop {
    Console.print(messages.prompt(game))
    line = input.read_line() else return :quit

    // This keeps the bytes of a file's name, even if they aren't UTF-8.
    command = parse_command(system.decode_file_name(line)) catch mistake {
      Console.print(mistake.message)
      continue
    }

    match command {
      :play(move) => {
        refusal = game.refusal(move) else return :play(move)
        Console.print(refusal.message)
      }
      :preview(_) | :compare if game.phase is :over(_) => Console.print(Refusal.game_over.message)
      :preview(click) => preview(game.pouch, click)
      :compare if game.phase is :last_move(_) => Console.print(Refusal.clicked_already.message)
      :compare => Console.print(messages.comparison(game.player, compare_clicks(game)))
      :undo if history.can_undo(seats) => return :undo
      :undo => Console.print(messages.nothing_to_undo)
      :moves => Console.print(messages.move_list(history))
      :save(name) => save_and_report(name, history, seats)
      :show => show(game)
      :help => Console.print(messages.help())
      :quit => return :quit
    }
  }
}
