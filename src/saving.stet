// Writes a game to a file, and keeps the game that it replaces. `save` has the steps in order.
//
// Two things keep games that save at once from harming each other's files:
// - The folder's lock has them take turns, from reading the earlier game until the save ends. So
//   each works from what the one before it left, and all can succeed. But not every folder can be
//   locked, and through a link, games that lock different folders can reach the same file.
// - The reservation of NAME.bak works everywhere, and keeps other games off a backup until it's
//   there to stay or has been taken back. It's only made once both files have been read, so where
//   the lock didn't help, a save may find that one has changed, and fail.
//
// Other programs heed neither, so each file is also checked just before it's replaced.
import file_changes { Snapshot }
import io
import system
import ./command { move_text }
import ./history { History }
import ./loading { parse_pouch_line }
import ./reservation { Reservation, reserve }
import ./seats { Seats }

part backup

const signature = "warmer pouch "

pub data NotASavedGame {}

pub type Saved = without_backup | with_backup

fn saved_text(history: History, seats: Seats) -> Text {
  var text = "{signature}{history.pouch_number}\nx {seats.x.name}\no {seats.o.name}\n"
  for turn in history.turns { text.add("{move_text(turn.move)}\n") }
  text
}

// Later lines don't count, so that a damaged game can still be saved over, and is kept.
fn is_saved_game(bytes: [u8]) -> Bool {
  bytes.starts_with(signature) and parse_pouch_line(bytes.cut('\n').0.utf8_lossy()) is not none
}

spec fn is_named(path: Path, name: Str) -> Bool { path.bytes == system.any_path(name).bytes }

spec fn is_backup(path: Path, name: Str) -> Bool { is_named(path, "{name}.bak") }

spec fn is_spare(path: Path) -> Bool {
  any io.stage(_, _, staged, _) returned _ { staged.bytes == path.bytes }
}

// Says whether the path is a spare with just these bytes, and with the name's permissions.
spec fn is_copy_of_game(path: Path, earlier: [u8], name: Str) -> Bool {
  any io.stage(like, written, at, _) returned _ {
    at.bytes == path.bytes and written == earlier and is_named(like, name)
  }
}

// Says whether such a spare has become the name's backup.
spec fn was_kept(earlier: [u8], name: Str) -> Bool {
  (any io.rename_new(from, to, _) returned _ {
    is_backup(to, name) and is_copy_of_game(from, earlier, name)
  })
    or (any io.swap(from, to, _) returned true {
      is_backup(to, name) and is_copy_of_game(from, earlier, name)
    })
    or (any io.rename(from, to, _) returned _ {
      is_backup(to, name) and is_copy_of_game(from, earlier, name)
    })
}

// Says whether the path is the name's backup, was the last file to be read, and was a saved game.
spec fn may_replace(path: Path, name: Str) -> Bool {
  is_backup(path, name)
    and last file_changes.snapshot(from, _) returned seen
    and from.bytes == path.bytes
    and seen.bytes is some(bytes)
    and is_saved_game(bytes)
}

// Says whether the path was seen to be one of this save's own files, unchanged.
spec fn is_own_file(path: Path) -> Bool {
  last io.stat_no_follow(looked_at) returned some(found)
    and looked_at.bytes == path.bytes
    and any io.stat(spare) returned some(made) { is_spare(spare) and made == found }
}

spec fn has_moved_spare() -> Bool {
  io.rename_new returned _ or io.swap returned true or io.rename returned _
}

spec fn has_failed() -> Bool {
  check_replaceable failed _
    or Backup.put_in_place failed _
    or Snapshot.replace_if_unchanged failed _
}

pub fn save(name: Str, history: History, seats: Seats) -> Saved {
  // It either takes a free name, or replaces the very bytes that it has seen to be a saved game.
  claim never uses files except [
    files.read,
    io.lock,
    io.remove,
    io.rename,
    io.rename_new,
    io.save_new,
    io.stage,
    io.swap,
    io.sync,
    io.sync_parent,
    reserve,
    Reservation.release,
    Snapshot.replace_if_unchanged,
  ]
  claim before Snapshot.replace_if_unchanged(seen, _, _, _) {
    if seen.bytes is some(bytes) { bytes.starts_with("warmer pouch ") and is_saved_game(bytes) }
  }

  // It reports a backup only once it has written the game over the very bytes that it kept.
  claim if succeeds and result == :with_backup {
    any Snapshot.replace_if_unchanged(seen, to, written, _) returned _ {
      is_named(to, name)
        and (any saved_text(saved, seated) returned text {
          saved == history and seated == seats and written == text.bytes
        })
        and seen.bytes is some(earlier)
        and was_kept(earlier, name)
    }
  }

  // It replaces a game only once it has kept it.
  claim before Snapshot.replace_if_unchanged(seen, to, written, _) {
    is_named(to, name)
      and seen.bytes is some(earlier)
      and earlier != written
      and was_kept(earlier, name)
  }

  // Every file that it makes has the permissions of the one whose bytes it holds, from the start.
  claim before io.stage(like, written, _, _) {
    any read_saved_game(from) returned some(bytes) { from.bytes == like.bytes and bytes == written }
  }

  // A save that reports no backup has made none.
  claim if succeeds and result == :without_backup {
    io.stage never called
      and io.rename never called
      and io.rename_new never called
      and io.swap never called
      and io.remove never called
      and Snapshot.replace_if_unchanged never called
  }

  // It moves only its own spares, and only to the backup's name, if that's free or a saved game.
  claim before io.rename_new(from, to, _) { is_spare(from) and is_backup(to, name) }
  claim before io.swap(from, to, _) { is_spare(from) and may_replace(to, name) }
  claim before io.rename(from, to, _) { is_spare(from) and may_replace(to, name) }

  // It takes back only a backup that it made itself, and only once it has failed.
  claim before io.rename(_, to, _) {
    if has_failed() { is_own_file(to) } else { not has_moved_spare() }
  }

  claim before io.swap(_, _, _) { not has_failed() and not has_moved_spare() }
  claim before io.remove(removed, _) {
    is_spare(removed) or (has_failed() and may_replace(removed, name) and is_own_file(removed))
  }

  claim if succeeds {
    not has_failed() and Snapshot.replace_if_unchanged never failed
  }

  // The player typed the name, so it may lead anywhere that one after --load can.
  path = system.any_path(name)
  text = saved_text(history, seats)
  if io.stat(path) is none and take_name(path, text) { return :without_backup }

  _lock = lock_folder(name)
  earlier = read_saved_game(path) else fail io.error(path, :missing)
  if earlier == text.bytes {
    confirm_already_saved(path, text)
    return :without_backup
  }

  backup = back_up(name, earlier)
  Snapshot { bytes: earlier }.replace_if_unchanged(path, text) catch e {
    // This can fail with the new game already in place, and then the earlier one needs its backup.
    if may_have_saved(path, text, e) { backup.abandon() } else { backup.take_back() }
    fail e
  }

  backup.finish()
  :with_backup
}

// Returns false if another program takes the name first.
fn take_name(path: Path, text: Str) -> Bool {
  io.save_new(path, text) catch e {
    if e.reason == :exists and io.stat(path) is not none { return false }
    fail e
  }

  true
}

// Makes sure that a file which already holds the text will go on holding it.
fn confirm_already_saved(path: Path, text: Str) {
  real_path = io.real_path(path)
  if may_be_backup(real_path) { check_not_taken_back(path, text) }

  // A save that failed at its very end may have left these bytes in memory only.
  io.sync(path)
  io.sync_parent(system.any_path(real_path))
}

// Says whether the new game may be in place, though writing it failed. After `:changed` it isn't,
// even if another program has written the very same game.
fn may_have_saved(path: Path, text: Str, failure: io.Error) -> Bool {
  failure.reason != :changed and (holds(path, text) catch _ { true })
}

// The result ends with a slash.
fn folder_of(name: Str) -> Text {
  if name.cut_last('/') is (folder, some(_)) { "{folder}/" } else { "./" }
}

// Returns none for a folder that can't be locked, such as one that may be written but not read.
fn lock_folder(name: Str) -> io.Lock? {
  io.lock(system.any_path(folder_of(name))) catch e {
    if e.reason is :denied | :unsupported { return none }
    fail io.error(system.any_path(name), e.reason)
  }
}

// Returns none if there's nothing at the path.
fn read_saved_game(path: Path) -> List<u8>? {
  claim if succeeds and result is some(bytes) { is_saved_game(bytes) }

  // Look first, since a read would wait on a pipe, and take in all of a huge file.
  stat = try io.stat(path)
  if stat.kind != :file or io.open(path).read_exact(0, signature.size) != signature.bytes {
    fail NotASavedGame {}
  }

  var reader = io.reader(path)
  if not is_saved_game(reader.read_until('\n') else []) { fail NotASavedGame {} }

  // The file may have changed meanwhile, so what counts is the bytes that are being replaced.
  bytes = io.read(path)
  if not is_saved_game(bytes) { fail NotASavedGame {} }
  bytes
}

fn holds(path: Path, bytes: [u8]) -> Bool { file_changes.snapshot(path).bytes == bytes }

fn check_unchanged(path: Path, bytes: [u8]) {
  if not holds(path, bytes) { fail io.error(path, :changed) }
}
