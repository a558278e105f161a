// Writes a game to a file, and keeps the game that it replaces.
import file_changes { Snapshot }
import io
import system
import ./command { move_text }
import ./history { History }
import ./loading { parse_pouch_line }
import ./reservation { Reservation, reserve }
import ./seats { Seats }

const signature = "warmer pouch "

pub data NotASavedGame {}

// Why the earlier game couldn't be kept.
pub type NoBackup = not_a_saved_game | link | failed(io.Error)

pub type Saved = without_backup | with_backup

// The backup of `earlier`, which is what `original` holds, at `path`.
type Backup {
  original: Path,
  earlier: List<u8>,
  path: Path,
  older: List<u8>?,  // The backup that this one takes the place of.
  spare: Path,       // A temporary file, with `older` if there is one, and otherwise `earlier`.
}

pub fn backup_name(name: Str) -> Text { "{name}.bak" }

fn saved_text(history: History, seats: Seats) -> Text {
  var text = "{signature}{history.pouch_number}\nx {seats.x.name}\no {seats.o.name}\n"
  for turn in history.turns { text.add("{move_text(turn.move)}\n") }
  text
}

// Later lines don't count, so that a damaged game can still be saved over, and is kept.
fn is_saved_game(bytes: [u8]) -> Bool {
  bytes.starts_with(signature) and parse_pouch_line(bytes.cut('\n').0.utf8_lossy()) is not none
}

spec fn is_named(path: Path, name: Str) -> Bool { path.bytes == system.any_path(name).bytes }

spec fn is_backup(path: Path, name: Str) -> Bool { is_named(path, "{name}.bak") }

// Says whether just these bytes have been put in the name's backup.
spec fn was_kept(earlier: [u8], name: Str) -> Bool {
  (any Snapshot.replace_if_unchanged(_, to, written, _) returned _ {
    is_backup(to, name) and written == earlier
  })
    or (any io.rename_new(from, to, _) returned _ {
      is_backup(to, name) and any io.stage(_, written, at, _) returned _ {
        at.bytes == from.bytes and written == earlier
      }
    })
}

spec fn is_spare(path: Path) -> Bool {
  any io.stage(_, _, staged, _) returned _ { staged.bytes == path.bytes }
}

spec fn has_write_failed() -> Bool {
  Backup.write failed _ or Snapshot.replace_if_unchanged failed _
}

spec fn may_take_back(path: Path, name: Str) -> Bool {
  is_backup(path, name)
    and has_write_failed()
    and any file_changes.snapshot(from, _) returned seen {
      from.bytes == path.bytes and seen.bytes is some(bytes) and is_saved_game(bytes)
    }
}

pub fn save(name: Str, history: History, seats: Seats) -> Saved {
  // It either takes a free name, or replaces the very bytes that it has seen to be a saved game.
  claim never uses files except [
    files.read,
    io.lock,
    io.remove,
    io.rename,
    io.rename_new,
    io.save_new,
    io.stage,
    io.sync,
    io.sync_parent,
    reserve,
    Reservation.release,
    Snapshot.replace_if_unchanged,
  ]
  claim before Snapshot.replace_if_unchanged(seen, _, _, _) {
    if seen.bytes is some(bytes) { bytes.starts_with("warmer pouch ") and is_saved_game(bytes) }
  }

  // It reports a backup only once it has written the game over the very bytes that it kept.
  claim if succeeds and result == :with_backup {
    any Snapshot.replace_if_unchanged(seen, to, written, _) returned _ {
      is_named(to, name)
        and (any saved_text(saved, seated) returned text {
          saved == history and seated == seats and written == text.bytes
        })
        and seen.bytes is some(earlier)
        and was_kept(earlier, name)
    }
  }

  // It replaces nothing but the backup, and a game that it has already kept there.
  claim before Snapshot.replace_if_unchanged(seen, to, written, _) {
    is_backup(to, name)
      or (is_named(to, name)
        and seen.bytes is some(earlier)
        and earlier != written
        and was_kept(earlier, name))
  }

  // A save that reports no backup has made none.
  claim if succeeds and result == :without_backup {
    io.stage never called
      and io.rename never called
      and io.rename_new never called
      and io.remove never called
      and Snapshot.replace_if_unchanged never called
  }

  // It removes, or renames over, only its own spare or the backup of a save that has failed.
  claim before io.rename(_, to, _) { may_take_back(to, name) }
  claim before io.remove(removed, _) { is_spare(removed) or may_take_back(removed, name) }
  claim if succeeds { not has_write_failed() }

  // The player typed the name, so it may lead anywhere that one after --load can.
  path = system.any_path(name)
  text = saved_text(history, seats)
  if io.stat(path) is none and take_name(path, text) { return :without_backup }

  _lock = lock_folder(name)
  earlier = read_saved_game(path) else fail io.error(path, :missing)
  if earlier == text.bytes {
    // A save that failed at its very end may have left these bytes in memory only.
    io.sync(path)
    io.sync_parent(system.any_path(io.real_path(path)))
    return :without_backup
  }

  backup = Backup.prepare(name, earlier) catch e {
    fail match e {
      NoBackup(reason) => reason
      NotASavedGame(_) => NoBackup.not_a_saved_game
      io.Error(error) => NoBackup.failed(error)
    }
  }

  // A game that may not be written is refused before its backup is touched.
  reserve(path).release() catch e {
    io.remove(backup.spare) catch _ {}
    fail e
  }

  {
    backup.write() catch e { fail NoBackup.failed(e) }
    Snapshot { bytes: earlier }.replace_if_unchanged(path, text)
  } catch e {
    backup.undo(text) catch _ {}  // If this fails too, the older backup is still in the spare.
    fail e
  }

  io.remove(backup.spare) catch _ {}  // The game is saved, even if the spare is left behind.
  :with_backup
}

// Returns false if another program takes the name first.
fn take_name(path: Path, text: Str) -> Bool {
  io.save_new(path, text) catch e {
    if e.reason == :exists and io.stat(path) is not none { return false }
    fail e
  }

  true
}

// The result ends with a slash.
fn folder_of(name: Str) -> Text {
  if name.cut_last('/') is (folder, some(_)) { "{folder}/" } else { "./" }
}

// Makes games take turns, so that none comes between another's backup and its save. Returns none
// for a folder that can't be locked, such as one that may be written but not read.
fn lock_folder(name: Str) -> io.Lock? {
  io.lock(system.any_path(folder_of(name))) catch e {
    if e.reason is :denied | :unsupported { return none }
    fail io.error(system.any_path(name), e.reason)
  }
}

// Returns none if there's nothing at the path.
fn read_saved_game(path: Path) -> List<u8>? {
  claim if succeeds and result is some(bytes) { is_saved_game(bytes) }

  // Look first, since a read would wait on a pipe, and take in all of a huge file.
  stat = try io.stat(path)
  if stat.kind != :file or io.open(path).read_exact(0, signature.size) != signature.bytes {
    fail NotASavedGame {}
  }

  var reader = io.reader(path)
  if not is_saved_game(reader.read_until('\n') else []) { fail NotASavedGame {} }

  // The file may have changed meanwhile, so what counts is the bytes that are being replaced.
  bytes = io.read(path)
  if not is_saved_game(bytes) { fail NotASavedGame {} }
  bytes
}

// Writes only the spare.
fn Backup.prepare(name: Str, earlier: [u8]) -> Backup {
  original = system.any_path(name)
  path = system.any_path(backup_name(name))

  // Through a link, the backup would replace a game that wasn't named, or be replaced itself.
  if io.stat_no_follow(path) is some(stat) {
    if stat.kind == :link or io.real_path(original) == io.real_path(path) { fail NoBackup.link }
  }

  older = read_saved_game(path)
  reserve(path).release()  // This refuses a backup that may not be written.

  // A staged file gets the permissions of the one that it's a copy of. The spare's name isn't made
  // from the game's, which may already be as long as a name can be.
  spare = system.any_path("{folder_of(name)}warmer-spare-{Random.below(1_000_000_000)}")
  if older is some(bytes) {
    io.stage(path, bytes, at: spare)
  } else {
    io.stage(original, earlier, at: spare)
  }

  Backup { original, earlier, path, older, spare }
}

fn Backup.write(self) {
  if @older is none {
    io.rename_new(@spare, @path)
  } else {
    Snapshot { bytes: @older }.replace_if_unchanged(@path, @earlier)
  }
}

// Puts back what was at the backup's name, after a failure to save `text`. That takes no space and
// waits for no sync, since the disk may be full or failing.
fn Backup.undo(self, text: Str) {
  // A save can fail with the new game already in place, and then the earlier one needs its backup.
  if holds(@original, text) { return }

  if holds(@path, @earlier) {
    if @older is none { io.remove(@path) } else { io.rename(@spare, @path, durable: false) }
  }

  io.remove(@spare)
}

fn holds(path: Path, bytes: [u8]) -> Bool { file_changes.snapshot(path).bytes == bytes }
