// Puts a copy of the earlier game at NAME.bak, and takes it back if the save fails. A spare is one
// of the temporary files that this takes.
part of saving

const backup_suffix = ".bak"

// Why the earlier game couldn't be kept.
pub type NoBackup = not_a_saved_game | link | failed(io.Error)

// The backup of `earlier`, which is what the name holds. Its own name stays reserved until it's
// finished, taken back or abandoned.
unique type Backup {
  name: Text,
  earlier: List<u8>,
  reservation: Reservation,
  spares: List<Path> = [],
  // The spare that holds the older backup once this one is in its place, if there was an older one.
  older_spare: Path? = none,
  // Tells the file that this save wrote from another program's, even one with the same bytes.
  written: io.Stat? = none,
} must finish

pub fn backup_name(name: Str) -> Text { "{name}{backup_suffix}" }

fn backup_path(name: Str) -> Path { system.any_path(backup_name(name)) }

// This ignores case because some disks do, and there g.BAK is the backup of g.
fn may_be_backup(name: Str) -> Bool { name.lower_ascii().ends_with(backup_suffix) }

// Returns a backup that's in place, but can still be taken back.
fn back_up(name: Str, earlier: [u8]) -> Backup {
  loop {
    invariant not has_failed() and not has_moved_spare()

    older = read_older_backup(name) catch e {
      fail match e {
        NoBackup(reason) => reason
        NotASavedGame(_) => NoBackup.not_a_saved_game
        io.Error(error) => NoBackup.failed(error)
      }
    }

    // Neither file is touched unless both may be written, and the game is still the one to keep.
    reservation = reserve(backup_path(name)) catch e { fail NoBackup.failed(e) }
    check_replaceable(system.any_path(name), earlier) catch e {
      reservation.release()
      fail e
    }

    var backup = Backup { name, earlier, reservation }
    placing = backup.put_in_place(older) catch e {
      backup.take_back()
      fail NoBackup.failed(e)
    }

    match placing {
      :placed => return backup
      :name_taken => backup.finish()  // Start again, with that file as the older backup.
    }
  }
}

// Returns none if the backup's name is free.
fn read_older_backup(name: Str) -> List<u8>? {
  path = backup_path(name)

  // Through a link, the backup would replace a game that wasn't named, or be replaced itself.
  stat = try io.stat_no_follow(path)
  if stat.kind == :link or io.real_path(system.any_path(name)) == io.real_path(path) {
    fail NoBackup.link
  }

  read_saved_game(path)
}

fn check_replaceable(path: Path, earlier: [u8]) {
  reserve(path).release()  // This fails if the file may not be written.
  check_unchanged(path, earlier)
}

// The second means that another program took the backup's free name first, and nothing was moved.
type Placing = placed | name_taken

fn Backup.put_in_place(edit self, older: List<u8>?) -> Placing {
  spare = @add_spare(system.any_path(@name), copy @earlier)
  @written = io.stat(spare)
  if older is some(bytes) {
    @replace_older(spare, bytes)
    return :placed
  }

  path = backup_path(@name)
  io.rename_new(spare, path) catch e {
    if e.reason == :exists and io.stat_no_follow(path) is not none { return :name_taken }
    fail e
  }

  :placed
}

// A swap keeps the older backup's own file, with its date and its links, in case it has to go back.
// Where a swap can't be made, a copy has to do. The syncs come last, so that nothing slow lies
// between a check and the move.
fn Backup.replace_older(edit self, spare: Path, older: [u8]) {
  path = backup_path(@name)
  @older_spare = spare
  check_unchanged(path, older)

  // A swap is refused as busy while another program has the file open for writing.
  if io.swap(spare, path, durable: false) catch io.Error { reason: :busy, .. } { false } {
    check_unchanged(spare, older)  // Another file may have come between the check and the swap.
  } else {
    @older_spare = @add_spare(path, older)
    check_unchanged(path, older)
    io.rename(spare, path, durable: false)
  }

  io.sync(path)
  io.sync_parent(path)
}

// Writes a spare, with the permissions of `like`. Its name isn't made from the game's, which may
// already be as long as a name can be.
fn Backup.add_spare(edit self, like: Path, bytes: [u8]) -> Path {
  spare = system.any_path("{folder_of(@name)}warmer-spare-{Random.below(1_000_000_000)}")
  io.stage(like, bytes, at: spare)
  @spares.push(spare)
  spare
}

// Leaves the backup's name as it now is, and removes the spares.
fn Backup.finish(take self) {
  @remove_spares() catch _ {}  // A spare that's left behind doesn't spoil the save.
  @abandon()
}

fn Backup.remove_spares(self) {
  for spare in @spares { io.remove(spare) }
}

// Puts back what was at the backup's name. If that fails, the older backup stays in its spare.
fn Backup.take_back(take self) {
  @restore_older() catch _ { return @abandon() }
  @finish()
}

// This takes no space and waits for no sync, since the disk may be full or failing.
fn Backup.restore_older(self) {
  // The bytes show a write that came too soon to change the file's date.
  path = backup_path(@name)
  if @written is not none and io.stat_no_follow(path) == @written and holds(path, @earlier) {
    if @older_spare is some(spare) {
      io.rename(spare, path, durable: false)
    } else {
      io.remove(path)
    }
  }
}

// Leaves the backup and the spares as they now are.
fn Backup.abandon(take self) {
  Backup { reservation, .. } = take self
  reservation.release()
}

// Waits for any game that has just made this file as a backup, and may yet take it back. Fails if
// it no longer holds the text then.
fn check_not_taken_back(path: Path, text: Str) {
  // Saving what's there already works even if the file is read-only, or the disk is full.
  reservation = reserve(path) catch _ { return }
  check_unchanged(path, text) catch e {
    reservation.release()
    fail e
  }

  reservation.release()
}
