import ./computer { choose_move }

test "the standing moves give the random numbers that the computer would have kept" {
  seats = each(
    Seats { x: :human, o: :novice },
    Seats { x: :expert, o: :human },
    Seats { x: :novice, o: :novice },
  )

  number = each(7, -3)
  var history = History.new(number), kept = random.new(number), whims = random.new(1)
  while history.game.phase is not :over(_) {
    move = if seats.seat_of(history.game.turn).skill is some(skill) {
      choose_move(history.game, skill, edit kept)
    } else {
      choose_move(history.game, :novice, edit whims)
    }

    history.play(move)
    expect history.computer_rng(seats).stand_in() == kept.stand_in()
  }
}
