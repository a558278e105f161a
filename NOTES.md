# Notes

## Rules that must always hold
1. Each cell goes to the crystal that reaches it first, and an exact tie stays neutral.
2. Crystals never cross a wall.
3. No seed grows before the disturbance reaches it, and nobody loses the cell that their seed is in.
4. After a click, the other player gets exactly one last move.
5. The computer chooses an early click only if it stays ahead after every possible last move. A click
   is early if its player could still place a piece. A loaded move only has to be legal, even in a
   computer's seat.
6. Nothing that has been placed is ever moved or covered, and only `undo` lifts it.
7. A refused move or a save never uses a turn or changes the game in play.
8. Every game ends, unless its moves keep being taken back.
9. After any undoing, saving and loading, the game is exactly the one that its standing moves give
   from the start: pouch, hands, turn and click. Nobody gains or loses a piece.
10. With the same pouch, seats and standing moves, the computer makes the same move, however the game
    got there.
11. Saving never harms a file that isn't a saved game, at NAME or at NAME.bak.
12. A failed save never harms an earlier game, or undoes what another game or program has saved,
    apart from the gaps that README.md gives. It leaves NAME and NAME.bak as they were. If it's
    refused because either may not be written, that includes their dates, owners, permissions and
    links. Only a crash or a failing disk can leave more changed. Even then, NAME holds the earlier
    game or the new one, whole. If it's the new one, the earlier game is in NAME.bak, though `save`
    may have reported a failure. If not, the older backup is in NAME.bak or in a spare file.
13. When a save says where the earlier game is, that file holds exactly what NAME held, byte for
    byte, and NAME holds the game in play.
14. A backup is as private as the game that it keeps: every one gets NAME's permissions.

## Other rules
### Playing
- A click may be on a seed or a wall, and the last move may use the clicked cell if it's free.
- Growth goes on through a tied cell, so the cells behind it are tied too, unless another crystal
  gets there sooner.
- Walls belong to nobody and score nothing. A seed's own cell scores. Equal scores are a draw.
- A sure draw isn't a win. So the computer waits, and `moves` notes no missed click.
- The novice and the expert differ only in where they place pieces before the click.

### What's typed and printed
- Commands ignore case and extra spaces, and a wall's ends may come in either order. `s`, `w`, `c`,
  `t`, `q` and `?` are short for seed, wall, click, try, quit and help. A blank line is `show`.
- A line that's refused says why, and the same player is asked again. A mistyped line is refused as
  such, whatever the state of the game.
- On each turn before the click, the computer says how its best click would end.
- The prompt for the last move offers a seed only if that player has one, and room to plant it.
- The stages of the growth are at the ticks when each sixth of its cells has been reached. A tick is
  never split, so one stage may add far fewer cells than another. A sleeping seed is drawn like a
  woken one, but a stage's heading counts neither it nor a tied cell.
- `moves` notes a missed click for either kind of seat.
- The end of the input counts as `quit`, which before the score calls the game unfinished.
- A wrong option exits with 2, and output that's lost to a full disk with 101.

### Saving and loading
- A saved game's name is any path, taken as typed, even outside the working folder. `~` and quotes
  mean nothing special, and no folder is made.
- `save` refuses an empty file, a folder, a pipe, a device and a link to nothing.
- `save` writes the seats now in play, and the computer's choices go by them too.
- A save needs a backup if it changes NAME's bytes, so the same moves in another spelling, or with
  other seats, are backed up. Any other save doesn't look at NAME.bak.
- A save that needs a backup is refused if NAME.bak is too long a name or a symbolic link, or if NAME
  is a link that leads to NAME.bak. Any other link at NAME is followed, and the backup goes beside
  the link.
- A failed save puts back only a copy of the older backup, with a new date and no links, if the disk
  can't swap two files or a program has NAME.bak open for writing.
- `save` fails if another program writes a game or a backup that it has read and is about to replace.
  A free name that's taken meanwhile counts as one that was taken already.
- `--load` ignores case, extra spaces and blank lines, even in the first three lines. Blank lines
  count in a line's number. A file that ends before naming both seats has no bad line to name.
