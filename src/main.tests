// These test starting a game, playing it and its end, by running the real main on a simulated
// machine. Whole games that undo, load or save are tested beside the modules that do those.
import random
import server/scenarios { run_command }
import ./computer { Skill, choose_move }
import ./command { move_text }
import ./game { Game, Move }
import ./grid { Cell, cell_name }
import ./growth { grow }
import ./helpers { after, after_welcome, at, last_prompt, output_of, seed, two_people, with_game }
import ./messages { announcement, hands, help, legend, prompt, score, verdict, wakings }
import ./picture { draw_outcome, draw_pouch, draw_stages }
import ./pouch { Player, Pouch }

test "a pouch's number decides its creases" with scenarios {
  with_game(() => {
    output = run_command("--pouch 7").stdout
    expect output.starts_with("Who Clicks the Warmer, pouch 7: human (X) against novice (O)\n")
    expect output == run_command("--pouch 7").stdout
  })
}

test "a game starts in the pouch whose number it was given" (number: Int) with scenarios {
  with_game(() => {
    output = run_command("--pouch {number}").stdout
    expect output.starts_with("Who Clicks the Warmer, pouch {number}: ")
    expect output.contains("\n{draw_pouch(Pouch.creased(number), none)}\n")
  })
}

test "the number of a random pouch brings it back" with scenarios {
  with_game(() => {
    output = run_command("").stdout
    number = output.words().list()[5].trim_suffix(":")
    expect output == run_command("--pouch {number}").stdout
  })
}

test "a wrong option exits with 2" with scenarios {
  with_game(() => {
    expect run_command(each("--pouch many", "-o cat", "--load g --pouch 7", "--load")).exit_code
      == 2
  })
}

test "two people play a whole game" with scenarios {
  with_game(() => {
    output = two_people(["seed c4", "seed h4", "click c4", "wall e3 e5"])
    expect output.contains("X clicks at c4!\n")
    expect output.contains("O, your last move before the click at c4: seed, wall or pass?\n")
    expect output.contains("O pinches a wall from e3 to e5.\n")
    expect output.contains("X's seeds wake: c4 at tick 0.\nO's seeds wake: h4 at tick 5.\n")
    expect output.count("Tick") == 6
    expect output.ends_with("X 33, O 33, tied 0. It's a draw.\n{last_prompt}")
  })
}

test "a refused line costs no turn and no piece" with scenarios {
  with_game(() => {
    output = two_people(["seed b3", "dance", "pass", "help", "show", "seed c4"])
    expect output.contains("Something is there already.\nX, your move?\n")
    expect output.contains("That isn't a command. Type help to see them.\nX, your move?\n")
    expect output.contains("Only the last move can be passed.\nX, your move?\n")
    expect output.contains("X has 3 seeds and 3 walls. O has 4 seeds and 3 walls.\nO, your move?\n")
  })
}

test "the last move isn't offered a seed that there's no room for" with scenarios {
  with_game(() => {
    seeds = ["seed a3", "seed d3", "seed d6", "seed g3", "seed g6", "seed j3", "seed j6"]
    walls = ["wall a5 a6", "wall b1 d1", "wall b5 b7", "wall e1 g1", "wall h1 j1"]
    output = two_people(seeds[..] + walls + ["click f4"])
    expect output.lines().last_items(3) == [
      "X has 0 seeds and 1 wall. O has 1 seed and 0 walls.",
      "O, your last move before the click at f4: wall or pass?",
      "The game was left unfinished.",
    ]
  })
}

// What two people type in pouch 7, and all that they should be shown after the welcome.
type Script { game: Game = Game.new(Pouch.creased(7)), typed: List<Text> = [], shown: Text = "" }

// Takes a turn. If the slip is a move that's refused, it's typed first.
fn Script.take_turn(edit self, slip: Move, move: Move) {
  click: Cell? = if @game.phase is :last_move(cell) { cell } else { none }
  @shown.add("\n{draw_pouch(@game.pouch, click)}\n\n{hands(@game)}\n{prompt(@game)}\n")
  if @game.refusal(slip) is some(refusal) {
    @typed.push(move_text(slip))
    @shown.add("{refusal.message}\n{prompt(@game)}\n")
  }

  @typed.push(move_text(move))
  @shown.add("{announcement(@game.player, move)}\n")
  @game = @game.after(move)
}

type Turns = List<(Move, u16)> where it.size <= 14

test "any game is shown turn by turn, and no refused move changes it" (
  turns: Turns,
  click: Cell,
  last_slip: Move,
  last_choice: u16,
) with scenarios {
  var script = Script {}
  for (slip, choice) in turns {
    moves = script.game.placements()
    if not moves.is_empty() { script.take_turn(slip, moves[Int(choice) % moves.size]) }
  }

  // A corner is outside the pouch, so a click there is refused and made again at f4.
  clicked: Cell = if script.game.allows(:click(click)) { click } else { 38 }
  script.take_turn(:click(click), :click(clicked))
  replies: List<Move> = [Move.pass] + script.game.placements()
  script.take_turn(last_slip, replies[Int(last_choice) % replies.size])

  pouch = script.game.pouch
  growth = grow(pouch, clicked)
  ending = [
    "{wakings(pouch, clicked, :x)}\n{wakings(pouch, clicked, :o)}",
    draw_stages(pouch, clicked, growth),
    "{legend}\n{score(growth)}. {verdict(growth)}\n{last_prompt}",
  ]

  with_game(() => {
    output = two_people(script.typed.map(line => line[..]))
    expect output.cut_text("Type help for the rules.\n").1
      == "{script.shown}\n{ending.join("\n\n")}"
  })
}

test "a player can compare clicks, and the reply that it names does what it says" with scenarios {
  with_game(() => {
    opening = ["seed f4", "seed k2", "seed c4", "seed k6"]
    output = two_people(opening + ["compare", "click a4", "seed h4"])
    expect output.contains("X compares 73 clicks. The best are:\n")
    expect output.contains("  click a4 ends 23 ahead after O's best last move, seed h4\n")
    expect output.ends_with("X wins by 23 cells.\n{last_prompt}")
  })
}

test "O's clicks are compared from O's side" with scenarios {
  with_game(() => {
    opening = ["seed k2", "seed f4", "seed k6", "seed c4", "wall b1"]
    output = two_people(opening + ["compare"])
    expect output.contains("O compares 73 clicks. The best are:\n")
    words = (output.cut_text("The best are:\n").1 else "").lines()[0].words().list()
    [
      "click",
      cell,
      "ends",
      lead,
      "ahead",
      "after",
      "X's",
      "best",
      "last",
      "move,",
      ..,
    ] = words else { panic("O's best click is ahead") }

    played = two_people(opening + ["click {cell}", words[10..].join(" ")])
    expect played.ends_with("O wins by {lead} cells.\n{last_prompt}")
  })
}

test "help and show use no turn" with scenarios {
  with_game(() => {
    expect two_people([each("help", "?")])
      .ends_with("{help()}\nX, your move?\nThe game was left unfinished.\n")
    expect two_people([each("show", " ")]).count(draw_pouch(Pouch.creased(7), none)) == 2
  })
}

test "pictures are in color on a terminal, unless NO_COLOR is set" with scenarios {
  with_game(() => {
    for (settings, has_color) in [("", true), ("NO_COLOR=1", false)] {
      game = scenarios.start_command(
        "{settings} --pouch 7",
        piped_input: "click f4\n",
        has_terminal: true,
      )
      expect game.wait_for_exit(10s) == 0
      expect game.stdout().contains("36m") == has_color
    }
  })
}

test "a player can try a click without making it" with scenarios {
  with_game(() => {
    output = two_people(["seed c4", "seed i4", "try f4", "try a1"])
    expect output.contains("\n4 x x X x x(=)o o O o o\n")
    expect output.contains("If nothing more were placed: X 32, O 30, tied 7.\nX, your move?\n")
    expect output.contains("That's outside the pouch.\nX, your move?\n")
  })
}

test "a click that's tried ends as it does when it's made and passed" (click: Cell) with scenarios {
  if Pouch.creased(7).spots[click] is :outside { return }
  with_game(() => {
    name = cell_name(click)
    output = two_people(["seed c4", "seed i3", "try {name}", "click {name}", "pass"])
    tried = (output.cut_text("If nothing more were placed: ").1 else "").lines()[0]
    expect (output.trim_suffix(last_prompt).lines().last() else "").starts_with("{tried} ")
  })
}

test "a click can still be tried before the last move" with scenarios {
  with_game(() => {
    output = two_people(["seed c4", "seed h4", "click c4", "try h4", "pass", "seed z9"])
    pouch = Game.new(Pouch.creased(7)).after(seed("c4")).after(seed("h4")).pouch
    question = "O, your last move before the click at c4: seed, wall or pass?\n"
    expect after(output, question).starts_with(
      "\n{draw_outcome(pouch, at("h4"), grow(pouch, at("h4")))}\n\n"
        + "If nothing more were placed: X 25, O 44, tied 0.\n{question}O passes.\n"
    )

    mistake = "A cell is a letter from a to k and a number from 1 to 7, as in c4.\n"
    expect after(output, "X 39, O 30, tied 0. X wins by 9 cells.\n")
      == "{last_prompt}{mistake}{last_prompt}"
  })
}

test "there are no clicks to compare after the click" with scenarios {
  with_game(() => {
    expect two_people(["click f4", "compare"]).contains("The warmer has been clicked already.\n")
  })
}

test "quitting, or the end of the input, leaves the game unfinished" with scenarios {
  with_game(() => {
    expect two_people(["quit", "seed c4"]).ends_with("move?\nThe game was left unfinished.\n")
    expect two_people(["click c4"]).ends_with("pass?\nThe game was left unfinished.\n")
  })
}

test "no input can crash the game" (input: List<u8>) with scenarios {
  with_game(() => { expect run_command("--pouch 7", input: input).exit_code == 0 })
}

test "the computer waits, and then punishes careless play with a click" with scenarios {
  with_game(() => {
    output =
      run_command("--pouch 7", input: "wall b1\nwall c1\nwall d1\nseed k6\npass\n".repeat(2)).stdout
    expect output.contains("O compares 73 clicks. Even the best could end ")
    expect output.contains("O compares 73 clicks. The best are:\n")
    expect output.contains("O wins by ")
  })
}

test "the computer answers a click with its last move" with scenarios {
  with_game(() => {
    output = run_command("--pouch 7 -o {each(Skill.all).name}", input: "click f4\n").stdout
    expect output.contains("O plants a seed at ")
    expect output.ends_with("X 0, O 69, tied 0. O wins by 69 cells.\n{last_prompt}")
  })
}

// Announces the computer's answer in pouch 7, when the other player's first move is a seed at h4.
fn answer_to_h4(computer: Player, skill: Skill) -> Text {
  var game = Game.new(Pouch.creased(7)), rng = random.new(7)
  if computer == :x { game = game.after(choose_move(game, skill, edit rng)) }
  announcement(computer, choose_move(game.after(seed("h4")), skill, edit rng))
}

test "the computer plays with the skill that its seat is named for" with scenarios {
  with_game(() => {
    computer = each(Player.all)
    expect answer_to_h4(computer, :novice) != answer_to_h4(computer, :expert)
    for skill in Skill.all {
      seats = if computer == :x { "-x {skill.name} -o human" } else { "-o {skill.name}" }
      output = run_command("--pouch 7 {seats}", input: "seed h4").stdout
      expect output.contains(answer_to_h4(computer, skill))
    }
  })
}

test "a person makes their own last move after the computer's click" with scenarios {
  with_game(() => {
    skill = each(Skill.all).name
    input = "wall b1\nwall c1\nwall d1\nseed k6\npass\n"
    output = run_command("--pouch 7 -x {skill} -o human", input: input).stdout
    expect output.starts_with("Who Clicks the Warmer, pouch 7: {skill} (X) against human (O)\n")
    expect output.contains("X clicks at ") and output.contains("O, your last move before the click")
    expect not output.contains("X, your") and not output.contains("O compares")
  })
}

test "a game between computers is announced and scored as they chose it" with scenarios {
  set_time_limit(120s)
  var game = Game.new(Pouch.creased(7)), rng = random.new(7), announced = List<Text>()
  while game.phase is not :over(_) {
    move = choose_move(game, if game.player == :x { :novice } else { :expert }, edit rng)
    announced.push(announcement(game.player, move))
    game = game.after(move)
  }

  :over(click) = game.phase else panic("the game is over")
  with_game(() => {
    output = run_command("--pouch 7 -x novice -o expert").stdout
    expect output.lines().filter(line => announced.has(line)).join("\n") == announced.join("\n")
    expect output.contains(draw_stages(game.pouch, click, grow(game.pouch, click)))
  })
}

// Beats the novice, types the lines, and returns what's printed after the first question about
// them.
fn after_score(lines: [Str]) -> Text {
  after(output_of("--pouch 7", ["seed c4", "seed h4", "click c4"][..] + lines), last_prompt)
}

test "after the score, quit or the end of the input prints nothing more" with scenarios {
  with_game(() => {
    expect after_score(["quit", "help"]) == "" and after_score([]) == ""
  })
}

test "after the score, a move, try and compare are told that the game is over" with scenarios {
  with_game(() => {
    lines = ["seed f2", "wall f2", "click f2", "pass", "try f2", "try a1", "compare"]
    expect after_score(lines) == "The game is over.\n{last_prompt}".repeat(lines.size)
  })
}

test "after the score, show repeats the growth, and help and mistakes are as ever" with scenarios {
  with_game(() => {
    output = output_of("--pouch 7", ["seed c4", "seed h4", "click c4"])
    expect after_score(["show"]) == after(output, "O pinches a wall from h3 to j3.\n")
    expect after_score(["help", "dance"])
      == "{help()}\n{last_prompt}That isn't a command. Type help to see them.\n{last_prompt}"
  })
}

test "a person in either seat is asked after the score, and two computers aren't" with scenarios {
  with_game(() => {
    expect output_of("--pouch 7 -x novice -o human", ["click f4"]).ends_with(last_prompt)
    expect output_of("--pouch 7 -x expert -o expert", ["undo"])
      .ends_with("X 28, O 19, tied 1. X wins by 9 cells.\n")
  })
}

test "the help names each way to go back over a game" {
  expect help().contains(each("  undo ", "  moves ", "  save NAME ", "--load NAME", "NAME.bak"))
}
