// What a save may do to files, with one rule for each call. These are the terms of `save`'s claims,
// so they spell out for themselves what the code works out, such as the backup's name.
part of saving

// It replaces only the very bytes that it has seen to be a saved game, and only once it has kept
// them.
spec fn may_replace(seen: Snapshot, to: Path, written: [u8], name: Str) -> Bool {
  is_named(to, name)
    and seen.bytes is some(earlier)
    and earlier.starts_with("warmer pouch ")
    and is_saved_game(earlier)
    and earlier != written
    and was_kept(earlier, name)
}

// Every spare has the permissions of the file whose bytes it holds, from the start.
spec fn may_stage(like: Path, written: [u8]) -> Bool {
  any read_saved_game(from) returned some(bytes) { from.bytes == like.bytes and bytes == written }
}

// It moves a spare to a free name only if that's the backup's.
spec fn may_rename_new(from: Path, to: Path, name: Str) -> Bool {
  is_spare(from) and is_backup(to, name)
}

// It swaps only a spare, with a saved game at the backup's name, as its first move.
spec fn may_swap(from: Path, to: Path, name: Str) -> Bool {
  is_spare(from) and is_seen_backup(to, name) and not has_failed() and not has_moved_spare()
}

// It renames only a spare, over a saved game at the backup's name. That's its first move, or else
// it has failed and is taking back a backup that it made itself.
spec fn may_rename(from: Path, to: Path, name: Str) -> Bool {
  is_spare(from)
    and is_seen_backup(to, name)
    and if has_failed() { is_own_file(to) } else { not has_moved_spare() }
}

// It removes only a spare, or once it has failed, a backup that it made itself.
spec fn may_remove(path: Path, name: Str) -> Bool {
  is_spare(path) or (has_failed() and is_seen_backup(path, name) and is_own_file(path))
}

// It reports success only if no step has failed, and a backup just when it has made one.
spec fn may_report(outcome: Saved, name: Str, history: History, seats: Seats) -> Bool {
  not has_failed() and match outcome {
    :with_backup => was_replaced_and_kept(name, history, seats)
    :without_backup => has_replaced_nothing()
  }
}

// Says whether the game was written over the very bytes that were kept.
spec fn was_replaced_and_kept(name: Str, history: History, seats: Seats) -> Bool {
  any Snapshot.replace_if_unchanged(seen, to, written, _) returned _ {
    is_named(to, name)
      and (any saved_text(saved, seated) returned text {
        saved == history and seated == seats and written == text.bytes
      })
      and seen.bytes is some(earlier)
      and was_kept(earlier, name)
  }
}

spec fn has_replaced_nothing() -> Bool {
  io.stage never called
    and io.rename never called
    and io.rename_new never called
    and io.swap never called
    and io.remove never called
    and Snapshot.replace_if_unchanged never called
}

spec fn is_named(path: Path, name: Str) -> Bool { path.bytes == system.any_path(name).bytes }

spec fn is_backup(path: Path, name: Str) -> Bool { is_named(path, "{name}.bak") }

spec fn is_spare(path: Path) -> Bool {
  any io.stage(_, _, staged, _) returned _ { staged.bytes == path.bytes }
}

// Says whether the path is a spare with just these bytes, and with the name's permissions.
spec fn is_copy_of_game(path: Path, earlier: [u8], name: Str) -> Bool {
  any io.stage(like, written, at, _) returned _ {
    at.bytes == path.bytes and written == earlier and is_named(like, name)
  }
}

// Says whether such a spare has become the name's backup.
spec fn was_kept(earlier: [u8], name: Str) -> Bool {
  (any io.rename_new(from, to, _) returned _ {
    is_backup(to, name) and is_copy_of_game(from, earlier, name)
  })
    or (any io.swap(from, to, _) returned true {
      is_backup(to, name) and is_copy_of_game(from, earlier, name)
    })
    or (any io.rename(from, to, _) returned _ {
      is_backup(to, name) and is_copy_of_game(from, earlier, name)
    })
}

// Says whether the path is the name's backup, was the last file to be read, and was a saved game.
spec fn is_seen_backup(path: Path, name: Str) -> Bool {
  is_backup(path, name)
    and last file_changes.snapshot(from, _) returned seen
    and from.bytes == path.bytes
    and seen.bytes is some(bytes)
    and is_saved_game(bytes)
}

// Says whether the path was seen to be one of this save's own files, unchanged.
spec fn is_own_file(path: Path) -> Bool {
  last io.stat_no_follow(looked_at) returned some(found)
    and looked_at.bytes == path.bytes
    and any io.stat(spare) returned some(made) { is_spare(spare) and made == found }
}

spec fn has_moved_spare() -> Bool {
  io.rename_new returned _ or io.swap returned true or io.rename returned _
}

spec fn has_failed() -> Bool {
  check_replaceable failed _
    or Backup.put_in_place failed _
    or Snapshot.replace_if_unchanged failed _
}
