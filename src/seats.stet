// Who plays each side.
import ./computer { Skill }
import ./pouch { Player }

pub table Seat | skill: Skill? {
  human        | none
  novice       | :novice
  expert       | :expert
}

pub data Seats { x: Seat, o: Seat }

pub fn Seats.seat_of(self, player: Player) -> Seat {
  if player == :x { @x } else { @o }
}

pub fn Seats.is_human(self, player: Player) -> Bool { @seat_of(player) == :human }

pub fn Seats.has_human(self) -> Bool { @x == :human or @o == :human }
