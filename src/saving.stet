// Writes a game to a file, and keeps the game that it replaces.
import file_changes { Snapshot }
import io
import system
import ./command { move_text }
import ./history { History }
import ./seats { Seats }

const signature = "warmer pouch "

pub data NotASavedGame {}

// Why the earlier game couldn't be kept.
pub type NoBackup = not_a_saved_game | link | failed(io.Error)

pub type Saved = without_backup | with_backup

// The backup of `earlier`, which is what `original` holds, at `path`.
type Backup {
  original: Path,
  earlier: List<u8>,
  path: Path,
  older: List<u8>?,  // The backup that this one takes the place of.
  spare: Path,       // A temporary file, with `older` if there is one, and otherwise `earlier`.
}

pub fn backup_name(name: Str) -> Text { "{name}.bak" }

fn saved_text(history: History, seats: Seats) -> Text {
  var text = "{signature}{history.pouch_number}\nx {seats.x.name}\no {seats.o.name}\n"
  for turn in history.turns { text.add("{move_text(turn.move)}\n") }
  text
}

pub fn save(name: Str, history: History, seats: Seats) -> Saved {
  // It either takes a free name, or replaces the very bytes that it has seen to be a saved game.
  claim never uses files except [
    files.read,
    io.lock,
    io.remove,
    io.rename,
    io.rename_new,
    io.save_new,
    io.stage,
    io.sync,
    io.sync_parent,
    file_changes.Snapshot.replace_if_unchanged,
  ]
  claim before file_changes.Snapshot.replace_if_unchanged(seen, _, _, _) {
    if seen.bytes is some(bytes) { bytes.starts_with("warmer pouch ") }
  }

  // The player typed the name, so it may lead anywhere that one after --load can.
  path = system.any_path(name)
  text = saved_text(history, seats)
  if io.stat(path) is none and take_name(path, text) { return :without_backup }

  _lock = lock_folder(name)
  earlier = read_saved_game(path) else fail io.error(path, :missing)
  if earlier == text.bytes {
    // A save that failed at its very end may have left these bytes in memory only.
    io.sync(path)
    io.sync_parent(system.any_path(io.real_path(path)))
    return :without_backup
  }

  backup = Backup.prepare(name, earlier) catch e {
    fail match e {
      NoBackup(reason) => reason
      NotASavedGame(_) => NoBackup.not_a_saved_game
      io.Error(error) => NoBackup.failed(error)
    }
  }

  {
    backup.write() catch e { fail NoBackup.failed(e) }
    Snapshot { bytes: earlier }.replace_if_unchanged(path, text)
  } catch e {
    backup.undo(text) catch _ {}  // If this fails too, the older backup is still in the spare.
    fail e
  }

  io.remove(backup.spare) catch _ {}  // The game is saved, even if the spare is left behind.
  :with_backup
}

// Returns false if another program takes the name first.
fn take_name(path: Path, text: Str) -> Bool {
  io.save_new(path, text) catch e {
    if e.reason == :exists and io.stat(path) is not none { return false }
    fail e
  }

  true
}

// The result ends with a slash.
fn folder_of(name: Str) -> Text {
  if name.cut_last('/') is (folder, some(_)) { "{folder}/" } else { "./" }
}

// Makes games take turns, so that none comes between another's backup and its save. Returns none
// for a folder that can't be locked, such as one that may be written but not read.
fn lock_folder(name: Str) -> io.Lock? {
  io.lock(system.any_path(folder_of(name))) catch e {
    if e.reason is :denied | :unsupported { return none }
    fail io.error(system.any_path(name), e.reason)
  }
}

// Returns none if there's nothing at the path.
fn read_saved_game(path: Path) -> List<u8>? {
  claim if succeeds and result is some(bytes) { bytes.starts_with("warmer pouch ") }

  // Look first, since a read would wait on a pipe, and take in all of a huge file.
  stat = try io.stat(path)
  if stat.kind != :file or io.open(path).read_exact(0, signature.size) != signature.bytes {
    fail NotASavedGame {}
  }

  // The file may have changed meanwhile, so what counts is the bytes that are being replaced.
  bytes = io.read(path)
  if not bytes.starts_with(signature) { fail NotASavedGame {} }
  bytes
}

// Writes only the spare.
fn Backup.prepare(name: Str, earlier: [u8]) -> Backup {
  original = system.any_path(name)
  path = system.any_path(backup_name(name))

  // Through a link, the backup would replace a game that wasn't named, or be replaced itself.
  if io.stat_no_follow(path) is some(stat) {
    if stat.kind == :link or io.real_path(original) == io.real_path(path) { fail NoBackup.link }
  }

  // A staged file gets the permissions of the one that it's a copy of. The spare's name isn't made
  // from the game's, which may already be as long as a name can be.
  older = read_saved_game(path)
  spare = system.any_path("{folder_of(name)}warmer-spare-{Random.below(1_000_000_000)}")
  if older is some(bytes) {
    io.stage(path, bytes, at: spare)
  } else {
    io.stage(original, earlier, at: spare)
  }

  Backup { original, earlier, path, older, spare }
}

fn Backup.write(self) {
  if @older is none {
    io.rename_new(@spare, @path)
  } else {
    Snapshot { bytes: @older }.replace_if_unchanged(@path, @earlier)
  }
}

// Puts back what was at the backup's name, after a failure to save `text`. That takes no space and
// waits for no sync, since the disk may be full or failing.
fn Backup.undo(self, text: Str) {
  // A save can fail with the new game already in place, and then the earlier one needs its backup.
  if holds(@original, text) { return }

  if holds(@path, @earlier) {
    if @older is none { io.remove(@path) } else { io.rename(@spare, @path, durable: false) }
  }

  io.remove(@spare)
}

fn holds(path: Path, bytes: [u8]) -> Bool { file_changes.snapshot(path).bytes == bytes }
