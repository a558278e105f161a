// Reserves a file, as Stet's library does while it replaces one.
import file_details
import io
import system { OpenFile }
import tasks

const pause = 10ms
const pauses_before_notice = 1000

// While this lasts, no other program can reserve the file, or replace it with
// `replace_if_unchanged`, and nor can this one. It's a hidden draft of the file that's never
// published. Only one program can create that, so it works where nothing can be locked.
pub unique type Reservation { draft: OpenFile, folder: OpenFile } must finish

// Waits until nobody else has the file reserved. It fails wherever a save of the file would be
// refused at its start, as for a read-only file or folder. Like a save, it follows a link.
pub fn reserve(path: Path) -> Reservation {
  claim never uses files except [
    files.read,
    Disk.draft_in_turn,
    FileControl.check_write_access_in,
    FileInfo.open_parent,
  ]

  target = file_details.resolve_link(path) catch e { fail io.error(path, e.reason) }
  name = target.name() else fail io.error(path, :is_folder)
  folder = match FileInfo.open_parent(target, :manage) {
    :ok(opened) => opened
    :failed(reason) => fail io.error(path, reason)
  }

  // Asking first is quiet, whereas a draft that's denied is also reported on standard error.
  if FileControl.check_write_access_in(folder, name.bytes, true) is :failed(reason) {
    fail io.error(path, reason)
  }

  var pauses = 0
  loop {
    match Disk.draft_in_turn(folder, name.bytes, :writable, none) {
      :ok(draft) => return Reservation { draft, folder }
      :failed(:busy) => if tasks.sleep(pause) != :woke { fail io.error(path, :canceled) }
      :failed(reason) => fail io.error(path, reason)
    }

    pauses += 1
    if pauses == pauses_before_notice { Log.line("waiting for another save of {path} to end") }
  }
}

// If the draft can't be removed, it's left like one after a crash, which the next save removes.
pub fn Reservation.release(take self) {
  claim never uses files except [Disk.close, Disk.unlink]

  Reservation { draft, folder } = take self
  _ = Disk.unlink(draft)
  _ = Disk.close(draft)
  _ = take folder  // The folder has to stay open for as long as the draft does.
}
