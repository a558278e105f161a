# Notes

## Open questions
The spec is a short brief. These are the readings that I chose, and the owner may want others.

- **Do walls stop the disturbance too?** No, only crystals. When they stopped it, the last move
  often just walled the click in, and about a third of trial games were drawn.
- **What is an "early" click?** One made while the player could still place a piece. A player who
  can't has to click, so the computer then takes its best click, even a losing one.
- **What if the other player has no piece left for the last move?** That move may always be a wall,
  so a click always has its price.
- **Is it a tie when two crystals of one player arrive together?** No, the cell is that player's.
- **Does a tied cell stop growth?** No. Both crystals go on through it, so the cells behind it are
  tied too, unless another crystal gets there sooner. Stopping them there would change the winner of
  about one game in twelve between novices, scored from the same moves.
- **Should a stage show which seeds are still asleep?** It doesn't. A sleeping seed is drawn like a
  woken one, but the heading leaves it out, so "O 2" can stand above four O's. The heading could
  count every seed from the start, or a sleeping seed could have its own symbol.

## Rules that must always hold
1. Each cell goes to the crystal that reaches it first, and an exact tie stays neutral.
2. Crystals never cross a wall.
3. No seed grows before the disturbance reaches it, and nobody loses the cell that their seed is in.
4. After a click, the other player gets exactly one last move.
5. The computer clicks early only if it stays ahead after every possible last move.
6. Nothing that has been placed is ever moved or covered, and a refused move costs nothing.
7. Every game ends.

## Other rules
- Commands ignore case and extra spaces, and a wall's ends may come in either order. `s`, `w`, `c`,
  `t`, `q` and `?` are short for seed, wall, click, try, quit and help. A blank line is `show`.
- A line that's refused says why, and the same player is asked again.
- A click may be on a seed or a wall, and the last move may use the clicked cell if it's free.
- Walls belong to nobody and score nothing. A seed's own cell scores. Equal scores are a draw.
- For the computer, a sure draw isn't "ahead", so it waits.
- The novice and the expert click by the same rule, and both make the best last move. They differ
  only in where they place pieces before the click.
- On each turn before the click, the computer says how its best click would end. It says that it
  has to click only when it can't place anything.
- The prompt for the last move offers a seed only if that player has one, and room to plant it.
- The growth is printed in at most six stages, at the ticks when each sixth of its cells has been
  reached. A tick is never split, so one stage may add far fewer cells than another. A stage's
  heading counts a seed's cell only once the seed has woken, and never counts a tied cell.
- `quit`, or the end of the input, leaves the game unfinished and exits with 0. Input that can't be
  read exits with 1, a wrong option with 2, and output that's lost to a full disk with 101.
