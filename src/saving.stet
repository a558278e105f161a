// Writes a game to a file, and keeps the game that it replaces. `save` has the steps in order.
//
// Two things keep games that save at once from harming each other's files:
// - The folder's lock has them take turns, from reading the earlier game until the save ends. So
//   each works from what the one before it left, and all can succeed. But not every folder can be
//   locked, and through a link, games that lock different folders can reach the same file.
// - The reservation of NAME.bak works everywhere, and keeps other games off a backup until it's
//   there to stay or has been taken back. It's only made once both files have been read, so where
//   the lock didn't help, a save may find that one has changed, and fail.
//
// Other programs heed neither, so each file is also checked just before it's replaced.
import file_changes { Snapshot }
import io
import system
import ./history { History }
import ./reservation { Reservation, reserve }
import ./save_format { is_saved_game, saved_text, signature }
import ./seats { Seats }

part backup, saving_rules

pub data NotASavedGame {}

pub type Saved = without_backup | with_backup

pub fn save(name: Str, history: History, seats: Seats) -> Saved {
  claim never uses files except [
    files.read,
    io.lock,
    io.remove,
    io.rename,
    io.rename_new,
    io.save_new,
    io.stage,
    io.swap,
    io.sync,
    io.sync_parent,
    reserve,
    Reservation.release,
    Snapshot.replace_if_unchanged,
  ]

  // The calls above that could harm a file each have one rule, which is in saving_rules.stet.
  claim before Snapshot.replace_if_unchanged(seen, to, new, _) { may_replace(seen, to, new, name) }
  claim before io.stage(like, written, _, _) { may_stage(like, written) }
  claim before io.rename_new(from, to, _) { may_rename_new(from, to, name) }
  claim before io.swap(from, to, _) { may_swap(from, to, name) }
  claim before io.rename(from, to, _) { may_rename(from, to, name) }
  claim before io.remove(removed, _) { may_remove(removed, name) }
  claim if succeeds { may_report(result, name, history, seats) }

  // The player typed the name, so it may lead anywhere that one after --load can.
  path = system.any_path(name)
  text = saved_text(history, seats)
  if io.stat(path) is none and take_name(path, text) { return :without_backup }

  _lock = lock_folder(name)
  earlier = read_saved_game(path) else fail io.error(path, :missing)
  if earlier == text.bytes {
    confirm_already_saved(path, text)
    return :without_backup
  }

  backup = back_up(name, earlier)
  Snapshot { bytes: earlier }.replace_if_unchanged(path, text) catch e {
    // This can fail with the new game already in place, and then the earlier one needs its backup.
    if may_have_saved(path, text, e) { backup.abandon() } else { backup.take_back() }
    fail e
  }

  backup.finish()
  :with_backup
}

// Returns false if another program takes the name first.
fn take_name(path: Path, text: Str) -> Bool {
  io.save_new(path, text) catch e {
    if e.reason == :exists and io.stat(path) is not none { return false }
    fail e
  }

  true
}

// Makes sure that a file which already holds the text will go on holding it.
fn confirm_already_saved(path: Path, text: Str) {
  real_path = io.real_path(path)
  if may_be_backup(real_path) { check_not_taken_back(path, text) }

  // A save that failed at its very end may have left these bytes in memory only.
  io.sync(path)
  io.sync_parent(system.any_path(real_path))
}

// Says whether the new game may be in place, though writing it failed. After `:changed` it isn't,
// even if another program has written the very same game.
fn may_have_saved(path: Path, text: Str, failure: io.Error) -> Bool {
  failure.reason != :changed and (holds(path, text) catch _ { true })
}

// The result ends with a slash.
fn folder_of(name: Str) -> Text {
  if name.cut_last('/') is (folder, some(_)) { "{folder}/" } else { "./" }
}

// Returns none for a folder that can't be locked, such as one that may be written but not read.
fn lock_folder(name: Str) -> io.Lock? {
  io.lock(system.any_path(folder_of(name))) catch e {
    if e.reason is :denied | :unsupported { return none }
    fail io.error(system.any_path(name), e.reason)
  }
}

// Returns none if there's nothing at the path.
fn read_saved_game(path: Path) -> List<u8>? {
  claim if succeeds and result is some(bytes) { is_saved_game(bytes) }

  // Look first, since a read would wait on a pipe, and take in all of a huge file.
  stat = try io.stat(path)
  if stat.kind != :file or io.open(path).read_exact(0, signature.size) != signature.bytes {
    fail NotASavedGame {}
  }

  var reader = io.reader(path)
  if not is_saved_game(reader.read_until('\n') else []) { fail NotASavedGame {} }

  // The file may have changed meanwhile, so what counts is the bytes that are being replaced.
  bytes = io.read(path)
  if not is_saved_game(bytes) { fail NotASavedGame {} }
  bytes
}

fn holds(path: Path, bytes: [u8]) -> Bool { file_changes.snapshot(path).bytes == bytes }

fn check_unchanged(path: Path, bytes: [u8]) {
  if not holds(path, bytes) { fail io.error(path, :changed) }
}
