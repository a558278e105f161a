// Writes a game to a file, and keeps the game that it replaces.
import file_changes { Snapshot }
import io
import system
import ./command { move_text }
import ./history { History }
import ./loading { parse_pouch_line }
import ./reservation { Reservation, reserve }
import ./seats { Seats }

const signature = "warmer pouch "

pub data NotASavedGame {}

// Why the earlier game couldn't be kept.
pub type NoBackup = not_a_saved_game | link | failed(io.Error)

pub type Saved = without_backup | with_backup

// The backup of `earlier`, which is what the name holds.
type Backup {
  name: Text,
  earlier: List<u8>,
  older: List<u8>?,  // The backup that this one takes the place of.
  // The temporary files so far. Once the backup is in place, the last one holds `older`.
  spares: List<Path> = [],
  // Tells the file that this save wrote from another program's, even one with the same bytes.
  written: io.Stat? = none,
}

pub fn backup_name(name: Str) -> Text { "{name}.bak" }

fn saved_text(history: History, seats: Seats) -> Text {
  var text = "{signature}{history.pouch_number}\nx {seats.x.name}\no {seats.o.name}\n"
  for turn in history.turns { text.add("{move_text(turn.move)}\n") }
  text
}

// Later lines don't count, so that a damaged game can still be saved over, and is kept.
fn is_saved_game(bytes: [u8]) -> Bool {
  bytes.starts_with(signature) and parse_pouch_line(bytes.cut('\n').0.utf8_lossy()) is not none
}

spec fn is_named(path: Path, name: Str) -> Bool { path.bytes == system.any_path(name).bytes }

spec fn is_backup(path: Path, name: Str) -> Bool { is_named(path, "{name}.bak") }

spec fn is_spare(path: Path) -> Bool {
  any io.stage(_, _, staged, _) returned _ { staged.bytes == path.bytes }
}

// Says whether the path is a spare with just these bytes, and with the name's permissions.
spec fn is_draft(path: Path, earlier: [u8], name: Str) -> Bool {
  any io.stage(like, written, at, _) returned _ {
    at.bytes == path.bytes and written == earlier and is_named(like, name)
  }
}

// Says whether such a spare has become the name's backup.
spec fn was_kept(earlier: [u8], name: Str) -> Bool {
  (any io.rename_new(from, to, _) returned _ {
    is_backup(to, name) and is_draft(from, earlier, name)
  })
    or (any io.swap(from, to, _) returned true {
      is_backup(to, name) and is_draft(from, earlier, name)
    })
    or (any io.rename(from, to, _) returned _ {
      is_backup(to, name) and is_draft(from, earlier, name)
    })
}

// Says whether the path is the name's backup, was the last file to be read, and was a saved game.
spec fn may_replace(path: Path, name: Str) -> Bool {
  is_backup(path, name)
    and last file_changes.snapshot(from, _) returned seen
    and from.bytes == path.bytes
    and seen.bytes is some(bytes)
    and is_saved_game(bytes)
}

// Says whether the path was seen to be one of this save's own files, unchanged.
spec fn is_own_file(path: Path) -> Bool {
  last io.stat_no_follow(looked_at) returned some(found)
    and looked_at.bytes == path.bytes
    and any io.stat(spare) returned some(made) { is_spare(spare) and made == found }
}

spec fn has_moved_spare() -> Bool {
  io.rename_new returned _ or io.swap returned true or io.rename returned _
}

spec fn has_failed() -> Bool { Backup.write_and_save failed _ }

pub fn save(name: Str, history: History, seats: Seats) -> Saved {
  // It either takes a free name, or replaces the very bytes that it has seen to be a saved game.
  claim never uses files except [
    files.read,
    io.lock,
    io.remove,
    io.rename,
    io.rename_new,
    io.save_new,
    io.stage,
    io.swap,
    io.sync,
    io.sync_parent,
    reserve,
    Reservation.release,
    Snapshot.replace_if_unchanged,
  ]
  claim before Snapshot.replace_if_unchanged(seen, _, _, _) {
    if seen.bytes is some(bytes) { bytes.starts_with("warmer pouch ") and is_saved_game(bytes) }
  }

  // It reports a backup only once it has written the game over the very bytes that it kept.
  claim if succeeds and result == :with_backup {
    any Snapshot.replace_if_unchanged(seen, to, written, _) returned _ {
      is_named(to, name)
        and (any saved_text(saved, seated) returned text {
          saved == history and seated == seats and written == text.bytes
        })
        and seen.bytes is some(earlier)
        and was_kept(earlier, name)
    }
  }

  // It replaces a game only once it has kept it.
  claim before Snapshot.replace_if_unchanged(seen, to, written, _) {
    is_named(to, name)
      and seen.bytes is some(earlier)
      and earlier != written
      and was_kept(earlier, name)
  }

  // Every file that it makes has the permissions of the one whose bytes it holds, from the start.
  claim before io.stage(like, written, _, _) {
    any read_saved_game(from) returned some(bytes) { from.bytes == like.bytes and bytes == written }
  }

  // A save that reports no backup has made none.
  claim if succeeds and result == :without_backup {
    io.stage never called
      and io.rename never called
      and io.rename_new never called
      and io.swap never called
      and io.remove never called
      and Snapshot.replace_if_unchanged never called
  }

  // It moves only its own spares, and only to the backup's name, if that's free or a saved game.
  claim before io.rename_new(from, to, _) { is_spare(from) and is_backup(to, name) }
  claim before io.swap(from, to, _) { is_spare(from) and may_replace(to, name) }
  claim before io.rename(from, to, _) { is_spare(from) and may_replace(to, name) }

  // It takes back only a backup that it made itself, and only once it has failed.
  claim before io.rename(_, to, _) {
    if has_failed() { is_own_file(to) } else { not has_moved_spare() }
  }

  claim before io.swap(_, _, _) { not has_failed() and not has_moved_spare() }
  claim before io.remove(removed, _) {
    is_spare(removed) or (has_failed() and may_replace(removed, name) and is_own_file(removed))
  }

  claim if succeeds {
    not has_failed() and Snapshot.replace_if_unchanged never failed
  }

  // The player typed the name, so it may lead anywhere that one after --load can.
  path = system.any_path(name)
  text = saved_text(history, seats)
  if io.stat(path) is none and take_name(path, text) { return :without_backup }

  _lock = lock_folder(name)
  earlier = read_saved_game(path) else fail io.error(path, :missing)
  if earlier == text.bytes {
    real_path = io.real_path(path)
    if real_path.lower_ascii().ends_with(".bak") { check_stays(path, text) }

    // A save that failed at its very end may have left these bytes in memory only.
    io.sync(path)
    io.sync_parent(system.any_path(real_path))
    return :without_backup
  }

  // If another program takes the backup's free name, that counts as if it had been taken already.
  while not replace_game(name, earlier, text) {}
  :with_backup
}

// Returns false, and has changed nothing, if another program takes the backup's free name first.
fn replace_game(name: Str, earlier: [u8], text: Str) -> Bool {
  older = read_older_backup(name) catch e {
    fail match e {
      NoBackup(reason) => reason
      NotASavedGame(_) => NoBackup.not_a_saved_game
      io.Error(error) => NoBackup.failed(error)
    }
  }

  var backup = Backup { name, earlier, older }

  // This refuses a backup that may not be written. It also keeps other games away from the backup
  // until it's there to stay or has been taken back, even if the folder couldn't be locked.
  reservation = reserve(backup.path()) catch e { fail NoBackup.failed(e) }
  is_saved = backup.write_and_save(text) catch e {
    // If this fails too, the older backup is still in a spare.
    backup.undo(text, may_be_saved: e is io.Error(error) and error.reason != :changed) catch _ {}
    reservation.release()
    fail e
  }

  backup.remove_spares() catch _ {}  // A spare that's left behind doesn't spoil the save.
  reservation.release()
  is_saved
}

// The file may be a backup that another game is about to take back, so this waits for that game.
fn check_stays(path: Path, text: Str) {
  // Saving what's there already works even if the file is read-only, or the disk is full.
  reservation = reserve(path) catch _ { return }
  check_unchanged(path, text) catch e {
    reservation.release()
    fail e
  }

  reservation.release()
}

// Returns false if another program takes the name first.
fn take_name(path: Path, text: Str) -> Bool {
  io.save_new(path, text) catch e {
    if e.reason == :exists and io.stat(path) is not none { return false }
    fail e
  }

  true
}

// The result ends with a slash.
fn folder_of(name: Str) -> Text {
  if name.cut_last('/') is (folder, some(_)) { "{folder}/" } else { "./" }
}

// Makes games take turns, so that none replaces a file that another has just read. Returns none
// for a folder that can't be locked, such as one that may be written but not read.
fn lock_folder(name: Str) -> io.Lock? {
  io.lock(system.any_path(folder_of(name))) catch e {
    if e.reason is :denied | :unsupported { return none }
    fail io.error(system.any_path(name), e.reason)
  }
}

// Returns none if there's nothing at the path.
fn read_saved_game(path: Path) -> List<u8>? {
  claim if succeeds and result is some(bytes) { is_saved_game(bytes) }

  // Look first, since a read would wait on a pipe, and take in all of a huge file.
  stat = try io.stat(path)
  if stat.kind != :file or io.open(path).read_exact(0, signature.size) != signature.bytes {
    fail NotASavedGame {}
  }

  var reader = io.reader(path)
  if not is_saved_game(reader.read_until('\n') else []) { fail NotASavedGame {} }

  // The file may have changed meanwhile, so what counts is the bytes that are being replaced.
  bytes = io.read(path)
  if not is_saved_game(bytes) { fail NotASavedGame {} }
  bytes
}

fn read_older_backup(name: Str) -> List<u8>? {
  path = system.any_path(backup_name(name))

  // Through a link, the backup would replace a game that wasn't named, or be replaced itself.
  stat = try io.stat_no_follow(path)
  if stat.kind == :link or io.real_path(system.any_path(name)) == io.real_path(path) {
    fail NoBackup.link
  }

  read_saved_game(path)
}

fn Backup.original(self) -> Path { system.any_path(@name) }

fn Backup.path(self) -> Path { system.any_path(backup_name(@name)) }

// Returns false if another program takes the backup's free name first.
fn Backup.write_and_save(edit self, text: Str) -> Bool {
  // The backup isn't touched if the game may not be written, or has been replaced meanwhile.
  reserve(@original()).release()
  check_unchanged(@original(), @earlier)

  is_kept = @write() catch e { fail NoBackup.failed(e) }
  if is_kept {
    Snapshot { bytes: @earlier }.replace_if_unchanged(@original(), text)
  }

  is_kept
}

// Writes a temporary file, with the permissions of `like`. Its name isn't made from the game's,
// which may already be as long as a name can be.
fn Backup.add_spare(edit self, like: Path, bytes: [u8]) -> Path {
  spare = system.any_path("{folder_of(@name)}warmer-spare-{Random.below(1_000_000_000)}")
  io.stage(like, bytes, at: spare)
  @spares.push(spare)
  spare
}

// Returns false if another program takes the backup's free name first.
fn Backup.write(edit self) -> Bool {
  path = @path()
  draft = @add_spare(@original(), copy @earlier)
  @written = io.stat(draft)
  older = copy @older else {
    io.rename_new(draft, path) catch e {
      if e.reason == :exists and io.stat_no_follow(path) is not none { return false }
      fail e
    }

    return true
  }

  // A swap keeps the older backup's own file, with its date and its links, in case it has to go
  // back. The syncs come last, so that nothing slow lies between a check and the move.
  check_unchanged(path, older)
  if io.swap(draft, path, durable: false) catch io.Error { reason: :busy, .. } { false } {
    check_unchanged(draft, older)
  } else {
    _ = @add_spare(path, older)
    check_unchanged(path, older)
    io.rename(draft, path, durable: false)
  }

  io.sync(path)
  io.sync_parent(path)
  true
}

// Puts back what was at the backup's name, after a failure to save `text`. That takes no space and
// waits for no sync, since the disk may be full or failing.
fn Backup.undo(self, text: Str, may_be_saved: Bool) {
  // A save can fail with the new game already in place, and then the earlier one needs its backup.
  if may_be_saved and holds(@original(), text) { return }

  // The bytes show a write that came too soon to change the file's date.
  path = @path()
  if @written is not none and io.stat_no_follow(path) == @written and holds(path, @earlier) {
    if @older is none {
      io.remove(path)
    } else {
      io.rename(@spares[@spares.size - 1], path, durable: false)
    }
  }

  @remove_spares()
}

fn Backup.remove_spares(self) {
  for spare in @spares { io.remove(spare) }
}

fn holds(path: Path, bytes: [u8]) -> Bool { file_changes.snapshot(path).bytes == bytes }

fn check_unchanged(path: Path, bytes: [u8]) {
  if not holds(path, bytes) { fail io.error(path, :changed) }
}
