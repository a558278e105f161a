# Notes

## Rules that must always hold
1. Each cell goes to the crystal that reaches it first, and an exact tie stays neutral.
2. Crystals never cross a wall.
3. No seed grows before the disturbance reaches it, and nobody loses the cell that their seed is in.
4. After a click, the other player gets exactly one last move.
5. The computer chooses an early click only if it stays ahead after every possible last move. A
   loaded move only has to be legal, even in a computer's seat.
6. Nothing that has been placed is ever moved or covered, and only `undo` lifts it. A refused move
   costs nothing.
7. Every game ends, unless its moves keep being taken back.
8. After any undoing, saving and loading, the game is exactly the one that its standing moves give
   from the start: pouch, hands, turn and click. Nobody gains or loses a piece.
9. With the same pouch, seats and standing moves, the computer makes the same move, however the game
   got there.
10. Saving never harms a file that isn't a saved game, and a failed save never harms an earlier one.
    That goes for NAME.bak as much as for NAME. A save that's refused because either may not be
    written leaves both untouched: bytes, date, owner, permissions and links.
11. When a save says where the earlier game is, that file holds exactly what NAME held, byte for
    byte, and NAME holds the game in play.
12. Saving never uses a turn or changes the game in play.
13. A failed save never removes or undoes what another game or program has saved.
14. A backup is as private as the game that it keeps: every one gets NAME's permissions.

## Other rules
- The ripple passes walls, which stop only crystals.
- A click is early if its player could still place a piece. A forced click isn't, so a computer that
  can't place anything takes its best click, even a losing one.
- The last move may always be a wall, even from an empty hand.
- Two crystals of one player don't tie: the cell is that player's.
- Growth goes on through a tied cell, so the cells behind it are tied too, unless another crystal
  gets there sooner.
- A sleeping seed is drawn like a woken one, but a stage's heading doesn't count it.
- Commands ignore case and extra spaces, and a wall's ends may come in either order. `s`, `w`, `c`,
  `t`, `q` and `?` are short for seed, wall, click, try, quit and help. A blank line is `show`.
- A line that's refused says why, and the same player is asked again.
- A click may be on a seed or a wall, and the last move may use the clicked cell if it's free.
- Walls belong to nobody and score nothing. A seed's own cell scores. Equal scores are a draw.
- For the computer, a sure draw isn't "ahead", so it waits.
- The novice and the expert click by the same rule, and both make the best last move. They differ
  only in where they place pieces before the click.
- On each turn before the click, the computer says how its best click would end. It says that it
  has to click only when it can't place anything.
- The prompt for the last move offers a seed only if that player has one, and room to plant it.
- The growth is printed in at most six stages, at the ticks when each sixth of its cells has been
  reached. A tick is never split, so one stage may add far fewer cells than another. A stage's
  heading never counts a tied cell.
- `quit`, or the end of the input, exits with 0, and before the score calls the game unfinished.
  Input that can't be read, or a file that can't be loaded, exits with 1, a wrong option with 2, and
  output that's lost to a full disk with 101.
- After the score, a mistyped line such as `seed z9` gets its usual message, not "The game is over."
- `moves` notes a missed click for either kind of seat. A sure draw isn't a missed win.
- A saved game's name is any path, taken as typed: `~` and quotes mean nothing special, and no
  folder is made. `save` refuses an empty file, a folder, a pipe, a device and a link to nothing.
- `save` may write outside the working folder.
- A save whose backup can't be made is refused, and both files stay as they were. That covers a
  NAME.bak that isn't a saved game, is read-only or is too long a name. Another name still works.
- A save that needs a backup is refused if NAME.bak is a symbolic link, or NAME is one that leads to
  NAME.bak. Any other link at NAME is followed, and the backup goes beside the link.
- A save that needs no backup doesn't look at NAME.bak. "Just what would be written" goes by bytes,
  so the same moves in another spelling, or with other seats, are backed up.
- `save` writes the seats now in play, and the computer's choices go by them too.
- If the disk fails just as a save ends, `save` may report a failure though the new game has already
  replaced the earlier one. The file is always one of the two, whole, and if it's the new one, the
  earlier one is in NAME.bak.
- Any other failed save leaves NAME.bak as it was. For that, a save moves the older backup aside, to
  warmer-spare- and a number. If the disk can't swap two files, or a program has NAME.bak open for
  writing, it keeps a copy there instead, so a backup that's put back has a new date and no links.
- A kill, a power cut or a failing disk may leave spare files behind, and no later save removes them.
  One may be the only copy of the older backup, a copy of the earlier game, cut short or empty.
- Games that replace files in one folder take turns, if the folder can be locked. So such a save waits
  for as long as any other program has that folder locked. In any folder, a save also waits for
  another that's under way of the same NAME or NAME.bak, and says so on standard error after 10 s.
- `save` fails if another program writes a game or a backup that it has read and is about to replace,
  apart from the gaps that README.md gives. A free name that's taken meanwhile counts as one that
  was taken already.
- `--load` ignores case, extra spaces and blank lines in the first three lines too. Blank lines count
  in a line's number. A file that ends before naming both seats has no bad line to name.
