// Writes a game to a file.
import file_changes
import io
import system
import ./command { move_text }
import ./history { History }
import ./seats { Seats }

const signature = "warmer pouch "

pub data NotASavedGame {}

fn saved_text(history: History, seats: Seats) -> Text {
  var text = "{signature}{history.pouch_number}\nx {seats.x.name}\no {seats.o.name}\n"
  for turn in history.turns { text.add("{move_text(turn.move)}\n") }
  text
}

pub fn save(name: Str, history: History, seats: Seats) {
  // It either takes a free name, or replaces the very bytes that it has seen to be a saved game.
  claim never uses files except [
    files.read,
    io.save_new,
    file_changes.Snapshot.replace_if_unchanged,
  ]
  claim before file_changes.Snapshot.replace_if_unchanged(seen, _, _, _) {
    if seen.bytes is some(bytes) { bytes.starts_with("warmer pouch ") }
  }

  // The player typed the name, so it may lead anywhere that one after --load can.
  path = system.any_path(name)
  text = saved_text(history, seats)
  stat = io.stat(path) else {
    io.save_new(path, text)  // This fails if another program takes the name first.
    return
  }

  // Look first, since a snapshot would wait on a pipe, and read all of a huge file.
  if stat.kind != :file or io.open(path).read_exact(0, signature.size) != signature.bytes {
    fail NotASavedGame {}
  }

  // The file may have changed meanwhile, so what counts is the bytes that are being replaced.
  earlier = file_changes.snapshot(path)
  if earlier.bytes is some(bytes) and not bytes.starts_with(signature) { fail NotASavedGame {} }
  earlier.replace_if_unchanged(path, text)
}
