// Writes a game to a file, and keeps the game that it replaces.
import file_changes { Snapshot }
import io
import system
import ./command { move_text }
import ./history { History }
import ./seats { Seats }

const signature = "warmer pouch "

pub data NotASavedGame {}

// Why the earlier game couldn't be kept.
pub type NoBackup = not_a_saved_game | link | failed(io.Error)

pub type Saved = without_backup | with_backup

pub fn backup_name(name: Str) -> Text { "{name}.bak" }

fn saved_text(history: History, seats: Seats) -> Text {
  var text = "{signature}{history.pouch_number}\nx {seats.x.name}\no {seats.o.name}\n"
  for turn in history.turns { text.add("{move_text(turn.move)}\n") }
  text
}

pub fn save(name: Str, history: History, seats: Seats) -> Saved {
  // It either takes a free name, or replaces the very bytes that it has seen to be a saved game.
  claim never uses files except [
    files.read,
    io.lock,
    io.save_new,
    io.sync,
    io.sync_parent,
    file_changes.Snapshot.replace_if_unchanged,
  ]
  claim before file_changes.Snapshot.replace_if_unchanged(seen, _, _, _) {
    if seen.bytes is some(bytes) { bytes.starts_with("warmer pouch ") }
  }

  // The player typed the name, so it may lead anywhere that one after --load can.
  path = system.any_path(name)
  text = saved_text(history, seats)
  if io.stat(path) is none and take_name(path, text) { return :without_backup }

  _lock = lock_folder(name)
  earlier = read_saved_game(path) else fail io.error(path, :missing)
  if earlier == text.bytes {
    // A save that failed at its very end may have left these bytes in memory only.
    io.sync(path)
    io.sync_parent(system.any_path(io.real_path(path)))
    return :without_backup
  }

  back_up(path, earlier, system.any_path(backup_name(name))) catch e {
    fail match e {
      NoBackup(reason) => reason
      NotASavedGame(_) => NoBackup.not_a_saved_game
      io.Error(error) => NoBackup.failed(error)
    }
  }

  Snapshot { bytes: earlier }.replace_if_unchanged(path, text)
  :with_backup
}

// Returns false if another program takes the name first.
fn take_name(path: Path, text: Str) -> Bool {
  io.save_new(path, text) catch e {
    if e.reason == :exists and io.stat(path) is not none { return false }
    fail e
  }

  true
}

// The result ends with a slash.
fn folder_of(name: Str) -> Text {
  if name.cut_last('/') is (folder, some(_)) { "{folder}/" } else { "./" }
}

// Makes games take turns, so that none comes between another's backup and its save. Returns none
// for a folder that can't be locked, such as one that may be written but not read.
fn lock_folder(name: Str) -> io.Lock? {
  io.lock(system.any_path(folder_of(name))) catch e {
    if e.reason is :denied | :unsupported { return none }
    fail io.error(system.any_path(name), e.reason)
  }
}

// Returns none if there's nothing at the path.
fn read_saved_game(path: Path) -> List<u8>? {
  claim if succeeds and result is some(bytes) { bytes.starts_with("warmer pouch ") }

  // Look first, since a read would wait on a pipe, and take in all of a huge file.
  stat = try io.stat(path)
  if stat.kind != :file or io.open(path).read_exact(0, signature.size) != signature.bytes {
    fail NotASavedGame {}
  }

  // The file may have changed meanwhile, so what counts is the bytes that are being replaced.
  bytes = io.read(path)
  if not bytes.starts_with(signature) { fail NotASavedGame {} }
  bytes
}

fn back_up(path: Path, earlier: [u8], backup: Path) {
  // Through a link, the backup would replace a game that wasn't named, or be replaced itself.
  if io.stat_no_follow(backup) is some(stat) {
    if stat.kind == :link or io.real_path(path) == io.real_path(backup) { fail NoBackup.link }
  }

  if read_saved_game(backup) is some(older) {
    Snapshot { bytes: older }.replace_if_unchanged(backup, earlier)
  } else {
    io.save_new(backup, earlier)
  }
}
