# Reviews

## 2027-01-07, of 1f130ec
One bug, which needs two programs to write within the same few milliseconds. I found no wrong score,
unsafe click, or loss of a game by one player alone that NOTES.md doesn't already allow.

### Bug: a failed save deletes a game that another program has just saved
**Input.** g holds a saved game, and there's no g.bak. One game types `save g`. At the same time
another, with the game that's in g, types `save g.bak`. In an empty folder, with the program as `$W`:

    echo 'save g'     | $W --pouch 1
    echo 'save g'     | $W --pouch 7 &
    echo 'save g.bak' | $W --pouch 1; wait; ls

That showed it in 76 of 100 runs. To be sure of the order, run the second line's program under
`strace -e inject=fsync:delay_enter=2s:when=1`, and start the third line a second later.

**Right answer.** g.bak exists afterwards, with the game of pouch 1. Its player was told that it was
saved, and by rule 10 in NOTES.md a failed save never harms an earlier game, in NAME.bak either.
NOTES.md also says that a free name that's taken meanwhile counts as one that was taken already, and
by that the `save g` should succeed.

**What it did.** One game said "Saved to g.bak.", and the file was there. The other then said
"Couldn't save to g: its earlier game can't be kept. g.bak: it already exists.", and g.bak was gone.
`--load g.bak` says "no such file or folder". The game's bytes are still in g, so only the copy is
lost. If the third line saves some other game, `save g` is still refused, but g.bak stays.

It can also undo a write. With an older game in g.bak, run `cp g g.bak` during that same delay. The
save fails with "g.bak: it has changed since it was read", and g.bak has the older game again.

### For the owner to decide
Each of these follows a ticket or NOTES.md, but could hurt a user. I saw each one.
- **Any file that begins "warmer pouch " counts as a saved game.** If g.bak is a note that reads
  "warmer pouch ideas: felt", `save g` destroys it without a word, though `--load` refuses such a
  file. The same note at NAME is backed up, and then lost at the next save that changes NAME.
- **Some games that load don't count as saved games.** With a byte-order mark, as some editors add,
  or a capital W in "Warmer", `--load g` works, but `save g` says that g isn't a saved game.
- **A game saved on purpose as g.bak is replaced by the next backup of g.** The message doesn't say
  that anything was there.
- **A private game can get a public backup.** With g at mode 600 and an older g.bak at 644, `save g`
  puts g's contents in a g.bak that anyone can read.
- **Ctrl-C during a save counts as a crash.** It can leave g and g.bak the same, with the older
  backup only in warmer-spare-NUMBER. Nothing is printed, then or later, that points to that file.
- **A save waits without limit while another program has the folder locked,** as under `flock .`.
  The game in play can't be saved elsewhere meanwhile. After 10 s a message names the lock.
- **A file that's cut short may load as another game, with no warning.** Cut after "wall e3", a file
  that ended "wall e3 e5" loads with a wall of one cell. `save` itself never left such a file.

### What I tried
- 300 random sessions of moves, undos, saves and loads, some with changed seats, against a referee
  written from the rules. It checked boards, hands, 4,565 scores, 718 early clicks against every
  last move, the computer's replies after an undo or a load, and every file after each save.
- `compare`, `try` and the notes in `moves`, against that referee, in 8 games.
- An error, a run of errors and a kill at each system call of a save: to a free name, with and
  without an older backup, and with nothing to change. No game was lost before the new one was in.
- Eight games saving at once, 90 times: to one name, to a name and its backup, and through a link.
- Odd names (slashes, dots, NUL, control characters, not UTF-8, too long), symbolic and hard links,
  chains and loops of links, a deleted folder, a limit on file size, extreme pouch numbers, files
  cut short or doubled, and piping the game into itself and into its own saved file.
- Not tried: a real power cut, and files that the user may not write, since I ran as root.
