# Reviews
Each review is of the commit that it names. The three bugs below have since been fixed, and README.md
and NOTES.md give today's rules.

## 2027-01-07, of 1f130ec
One bug, which needs two programs to write within the same few milliseconds. I found no wrong score,
unsafe click, or loss of a game by one player alone that NOTES.md doesn't already allow.

### Bug: a failed save deletes a game that another program has just saved
**Input.** g holds a saved game, and there's no g.bak. One game types `save g`. At the same time
another, with the game that's in g, types `save g.bak`. In an empty folder, with the program as `$W`:

    echo 'save g'     | $W --pouch 1
    echo 'save g'     | $W --pouch 7 &
    echo 'save g.bak' | $W --pouch 1; wait; ls

That showed it in 76 of 100 runs. To be sure of the order, run the second line's program under
`strace -e inject=fsync:delay_enter=2s:when=1`, and start the third line a second later.

**Right answer.** g.bak exists afterwards, with the game of pouch 1. Its player was told that it was
saved, and by rule 10 in NOTES.md a failed save never harms an earlier game, in NAME.bak either.
NOTES.md also says that a free name that's taken meanwhile counts as one that was taken already, and
by that the `save g` should succeed.

**What it did.** One game said "Saved to g.bak.", and the file was there. The other then said
"Couldn't save to g: its earlier game can't be kept. g.bak: it already exists.", and g.bak was gone.
`--load g.bak` says "no such file or folder". The game's bytes are still in g, so only the copy is
lost. If the third line saves some other game, `save g` is still refused, but g.bak stays.

It can also undo a write. With an older game in g.bak, run `cp g g.bak` during that same delay. The
save fails with "g.bak: it has changed since it was read", and g.bak has the older game again.

### For the owner to decide
Each of these follows a ticket or NOTES.md, but could hurt a user. I saw each one.
- **Any file that begins "warmer pouch " counts as a saved game.** If g.bak is a note that reads
  "warmer pouch ideas: felt", `save g` destroys it without a word, though `--load` refuses such a
  file. The same note at NAME is backed up, and then lost at the next save that changes NAME.
- **Some games that load don't count as saved games.** With a byte-order mark, as some editors add,
  or a capital W in "Warmer", `--load g` works, but `save g` says that g isn't a saved game.
- **A game saved on purpose as g.bak is replaced by the next backup of g.** The message doesn't say
  that anything was there.
- **A private game can get a public backup.** With g at mode 600 and an older g.bak at 644, `save g`
  puts g's contents in a g.bak that anyone can read.
- **Ctrl-C during a save counts as a crash.** It can leave g and g.bak the same, with the older
  backup only in warmer-spare-NUMBER. Nothing is printed, then or later, that points to that file.
- **A save waits without limit while another program has the folder locked,** as under `flock .`.
  The game in play can't be saved elsewhere meanwhile. After 10 s a message names the lock.
- **A file that's cut short may load as another game, with no warning.** Cut after "wall e3", a file
  that ended "wall e3 e5" loads with a wall of one cell. `save` itself never left such a file.

### What I tried
- 300 random sessions of moves, undos, saves and loads, some with changed seats, against a referee
  written from the rules. It checked boards, hands, 4,565 scores, 718 early clicks against every
  last move, the computer's replies after an undo or a load, and every file after each save.
- `compare`, `try` and the notes in `moves`, against that referee, in 8 games.
- An error, a run of errors and a kill at each system call of a save: to a free name, with and
  without an older backup, and with nothing to change. No game was lost before the new one was in.
- Eight games saving at once, 90 times: to one name, to a name and its backup, and through a link.
- Odd names (slashes, dots, NUL, control characters, not UTF-8, too long), symbolic and hard links,
  chains and loops of links, a deleted folder, a limit on file size, extreme pouch numbers, files
  cut short or doubled, and piping the game into itself and into its own saved file.
- Not tried: a real power cut, and files that the user may not write, since I ran as root.

## 2027-01-07, a second review, of 766d514
The code is the same as above, so I looked where that review didn't, mainly at file permissions. Two
more bugs. The first loses a game for good, but needs two saves at once in a folder that can't be
locked. The second loses no bytes.

Below, `$W` is the program, run so that permissions apply. Any ordinary user gets that. As root, I used
`setpriv --bounding-set=-all --inh-caps=-all PROGRAM`.

### Bug: a save says that the earlier game is in g.bak, and that game is lost
**Input.** Two games type `save g` at once, in a folder that may be written but not listed. In an
empty folder:

    echo 'save g' | $W --pouch 1
    echo 'save g' | $W --pouch 2
    chmod 300 .
    echo 'save g' | $W --pouch 3 &
    echo 'save g' | $W --pouch 4; wait
    chmod 700 .; grep pouch *

That showed it in 92 of 100 runs. To be sure of the order, run pouch 3's program under
`strace -f -e inject=fsync:delay_enter=2s:when=1`, and start pouch 4's a second later.

**Right answer.** If just one save succeeds, g holds its game and g.bak holds that of pouch 2. Rule 11
in NOTES.md and the ticket's first "must hold" say so, and by rule 10 the failed save can't harm
either file. NOTES.md lets games go without taking turns in such a folder, but makes no exception to
those rules. Nor is this the "instant" that it allows: with the delay, one save is over a second
before the other goes on.

**What it did.** One game said "Saved to g. The earlier game is in g.bak." The other then said
"Couldn't save to g: its earlier game can't be kept. g.bak: it has changed since it was read." Now g
had pouch 4 and g.bak had pouch 1. **The game of pouch 2 was in no file,** not even a spare.

- Without the first line, there's no g.bak at all afterwards, though one was announced (92 of 100).
- It also happens with ordinary permissions where locks aren't supported. I had no such disk, so I
  made `flock` fail by strace, with ENOLCK, EOPNOTSUPP or ENOSYS (65 of 90).
- It never happened in a folder that can be locked (0 of 100).

It resembles the bug above, but there only a copy is lost, and the two games save to different names.

### Minor bug: a refused save changes g.bak's date, owner and hard links
**Input.** One player, with a read-only g:

    echo 'save g' | $W --pouch 1
    echo 'save g' | $W --pouch 2
    touch -d 2026-01-01 g.bak; ln g.bak keep; chmod 444 g
    echo 'save g' | $W --pouch 3; ls -li

**Right answer.** The save is refused, and g.bak is untouched. NOTES.md says that such a save "leaves
NAME.bak as it was".

**What it did.** It said "Couldn't save to g: access is denied." g.bak had the same bytes, but was a
new file with today's date, and no longer linked to keep. So the oldest game looks like the newest.

It can also take over a file that the player may not write. In the player's own folder, let g and g.bak
have the same bytes, mode 644 and another owner. `save g` says "g.bak: access is denied", and
README.md says that it then "changes neither file". But g.bak now belongs to the player.

### For the owner to decide
- **A spare file isn't always a saved game,** as README.md and NOTES.md say it is. A kill just after
  it's created leaves it empty. Both g and g.bak are still whole then.
- **`--load` of a large wrong file can use up memory.** It took 6 GB and 6 s to refuse a 2 GB file
  with no line break.

### What I tried
- Read-only and unreadable games, backups and folders, links into and out of a read-only folder,
  files with another owner or group, a sticky folder and strict umasks. One player alone lost no game.
- Systems without locks, exclusive renames, hard links, chmod or extended attributes, all imitated
  by strace, and limits of 4 to 9 open files.
- 600 loads of g and g.bak during 1,200 saves. Each loaded one of the two games.
- All 10,921 growth stages of 2,400 games, against a tick-by-tick model of my own: their ticks, cells,
  ripple, click and headings, and when each seed wakes. No line was over 78 columns.
- 400 of those games were between computers. Every early click won, the expert beat the novice in 183
  of 200, and the slowest game took 1.2 s.
- A pseudo-terminal: seven color settings against the plain output, Ctrl-D within a line, arrow keys,
  pasted lines, a stop and a hang-up. Also closed, full and non-blocking streams.
- About 30 odd or repeated options, and 27 odd names, each saved, backed up and given to `--load`.
  Loading from a pipe, and with CR LF, bare CR or UTF-16.
- Not tried: a real network or FAT disk, a real second user, and a real power cut.
