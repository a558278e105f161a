# Who Clicks the Warmer

This is a territory game for the terminal, which you play against the computer or another person.
The board is the pouch of a hand warmer, which stays liquid until a click starts crystals spreading
through it. Two players take turns planting dormant seeds and pinching walls, until one gives up a
turn to click. The other gets one last move, and then the crystals race for the pouch. The player
whose crystals take more cells wins.

## A first game
Build the program, and start a game in pouch 7:

```
stet build
tmp/main --pouch 7
```

You are X, and the computer is O. After a short welcome, it draws the pouch and asks for your move.
A dot is a free cell, and `#` is a wall. A cell is named by its column and its row, as in c4.

```
  a b c d e f g h i j k
1   . . . . . . . . .
2 . . . . . . . . . . .
3 . # . . . . . . . . .
4 . . . . . . . . . . .
5 . . . . . . . . . # .
6 . . . . . . . . # . .
7   . . . . . . . # .

X has 4 seeds and 3 walls. O has 4 seeds and 3 walls.
X, your move?
```

Type these three lines, one at each question:

1. `seed c4` plants a seed. The computer answers with a seed at e4.
2. `seed h4` plants another, and the computer plants one at k6.
3. `click c4` clicks on your first seed, so that it wakes before any other. The computer uses its
   last move for a wall from h3 to j3.

The program then draws the growth in stages, and ends with the score:

```
X 35, O 31, tied 0. X wins by 4 cells.
The game is over: undo, moves, save or quit?
```

Type `undo` to take your click back and try something else, or `quit` to leave.

### Reading the growth
Moves can also be piped in. This command plays a whole game between two people, and keeps the end of
what's printed:

```
printf '%s\n' 'seed c4' 'seed h4' 'seed h2' 'seed e7' 'click d4' 'wall e3 e5' |
  tmp/main --pouch 7 -o human | tail -n 13
```

It prints the last three stages and the score. Each heading gives the time, in ticks since the
click, and how many cells each player has won by then.

```
  Tick 9: X 29, O 18         Tick 10: X 33, O 24        Tick 18: X 37, O 29
  a b c d e f g h i j k      a b c d e f g h i j k      a b c d e f g h i j k
1   x x x . . . x . ~      1   x x x . . x x x .      1   x x x x x x x x x
2 x x x x x . x X x . ~    2 x x x x x x x X x x .    2 x x x x x x x X x x x
3 x # x x # . o o o . .    3 x # x x # o o o o o .    3 x # x x # o o o o o o
4 x x X(x)# o o O o o .    4 x x X(x)# o o O o o o    4 x x X(x)# o o O o o o
5 x x x x # . o o o # .    5 x x x x # o o o o # .    5 x x x x # o o o o # o
6 x x x x o o . o # . ~    6 x x x x o o o o # . .    6 x x x x o o o o # o o
7   x x o O o o . # ~      7   x x o O o o o # .      7   x x o O o o o # o

X O seeds   x o crystals   = tie   # wall   ~ ripple   ( ) click
X 37, O 29, tied 0. X wins by 8 cells.
The game is over: undo, moves, save or quit?
```

## The rules
X goes first. Each player has 4 seeds and 3 walls, and types one line at a time. Only a seed, a
wall, a click or a pass uses their turn.

| Type | To |
|-|-|
| `seed c4` | plant a seed, which can't touch another, even at a corner |
| `wall e3 e5`, `wall e3` | pinch a straight wall of 1 to 3 free cells |
| `click f4` | click anywhere in the pouch, as you must if you can't place anything |
| `pass` | decline your last move |
| `try f4` | see what a click there would grow, without using your turn |
| `compare` | list your best clicks, and the last move that hurts each most |
| `undo` | take back a person's latest move, and any computer move after it, as often as you like |
| `moves` | list the moves that haven't been taken back, and after the score where a click sure to win was missed |
| `save my game.txt` | write the game to a file, which may replace only a saved game, kept as `my game.txt.bak` |
| `show`, `help`, `quit` | draw the pouch again, read the rules, or leave |

After a click, the other player's last move is a seed if they have one, a wall even if they have
none, or a pass. Then a ripple spreads from the click at one cell a tick, even through walls, and
wakes each seed that it reaches. A woken seed's crystal grows one cell every two ticks, around
walls. Both move up, down, left and right. A cell goes to the crystal that reaches it first, and an
exact tie (`=`) to nobody. Whoever has more cells wins.

So a click beside your own seeds gives them a head start, and a seed kept in hand makes the other
player's click costly.

The computer always answers the same moves in the same way, so `undo` never gets a luckier reply.
After the score, a game with a person in it stays open until you quit. You can still go back over
it, and `show` prints the growth and the score again.

## Other ways to start
```
tmp/main                                  # you are X, against the novice, in a random pouch
tmp/main -o expert                        # a harder game
tmp/main -o human                         # two people
tmp/main -x expert -o expert --pouch 7    # watch the computer play itself
```

Each pouch has a number, which places its four creases. They act as walls. The same number and the
same moves give the same game. Pictures are in color on a terminal, unless NO_COLOR is set.

## Saving a game
Type `save g` at any question to write the game to the file g. To go on with it later, run
`tmp/main --load g`.

A saved game is text: the lines `warmer pouch 7`, `x human` and `o novice`, say, and then a line for
each move, as it's typed. With `--load`, `-x` or `-o` replaces that saved seat, and `--pouch` is a
wrong option. Loaded moves can be undone, going by the seats now in play. If a line is bad, or a
move isn't legal in its turn, the program says which and why, and exits with 1.

### Getting an earlier game back
When `save g` replaces a saved game, it keeps what g held as g.bak, and says so. To get that game
back, load it:

```
tmp/main --load g.bak
```

Type `save g` there to put it back in g, and the game that was in g becomes the backup. Each name has
one backup, so the next one takes its place. A save that changes nothing, or takes a free name,
leaves the backup alone. A backup gets g's permissions. If it can't be made, as when g.bak is
read-only or some other file of yours, the save says why and changes neither file. Save under another
name, or move g.bak away. A game that you save as g.bak on purpose is replaced by the next backup of
g, and the message doesn't say that anything was there.

## What's proved
The program is written in Stet, whose compiler proves the claims in the source for every input.
`stet prove` checks those, and `stet test --scripts` runs the tests.

For every pouch and every click:
- Each cell goes to the player whose crystal has the quickest route to it. It's tied exactly when
  both players' quickest routes take equally long, and stays liquid exactly when neither has one.
- Crystals never cross a wall: a player gets nothing in a walled-off region that has no seed of
  theirs.
- A seed wakes just when the ripple reaches it, and always keeps its own cell.
- The score counts the cells that each player won.

For every game:
- A move is allowed exactly when the rules above allow it. Each player starts with 4 seeds
  and 3 walls, and a placement costs its own player that one piece, if they have it.
- A click is followed by exactly one move of the other player's, which can be a wall in any free
  cell. Nothing else finishes a game. Every game ends, unless moves keep being taken back.
- A move places its own piece and nothing else, and never moves or covers another.
- The board is a grid of 11 by 7, and steps are counted along its rows and columns.

For the computer, and the list of clicks:
- A lead is the cells that a player wins after the click and the last move, less the other player's.
- The computer's moves are legal. While it could place a piece instead, it clicks only if it wins
  after every legal last move, and it never misses such a click.
- No click is sure of more than the one that it makes, even when it's forced. No last move ends
  better than the one that it makes.
- `compare` ranks every legal click once, best first. Each has the lead that it's sure of, and a
  legal last move that holds it to just that.
- Before the click, the computer says that it has to click exactly when it can't place anything. It
  says that it waits exactly when it places a piece, and then no click was sure to win.

For going back over a game, where the standing moves are those that haven't been taken back:
- After any undoing and loading, the game is the one that its standing moves give from the start of
  its pouch, and each was legal in its turn. A hand lacks just the pieces of those moves.
- An undo takes back the latest move of a human seat and those after it, and no others. It takes
  back nothing exactly when there's no such move.
- With the same pouch, seats and standing moves, the computer chooses from the same game with the
  same random numbers.
- A move counts as a missed click exactly when it placed a piece while a click was sure to win. The
  click that it missed is the one that `compare` ranks first.

For saving:
- Only the code for `save` changes a file. It writes only to a free name, or over a file that it has
  seen to be a saved game. Telling a saved game from another file is only tested.
- It replaces NAME only with different bytes, and only after moving a copy of NAME's very bytes to
  NAME.bak. That copy is created with NAME's permissions.
- A save that reports a backup has made that copy, and then replaced NAME. One that succeeds without
  a backup has replaced and removed nothing but its own temporary files.
- Otherwise it moves or removes only its own temporary files, apart from taking a backup back. It
  does that only after it has failed, and has seen that NAME.bak is still a file that it made.

Those proofs limit what a save may do, and don't say how it ends. So it's only tested that NAME ends
up with the game in play, that NAME.bak still holds the earlier game, that a failed save puts the
older backup back, that a refused one touches neither file, and that games keep out of each other's
way. The proofs also rely on Stet's library to write all or nothing, to copy permissions, and to
refuse a game that has changed since it was read.

For the program around the game:
- A person is only asked on a human seat's turn, or after the score if either seat is human. The
  computer only chooses on its own seat's turn, with that seat's skill. That includes the last move.
  The seats and the pouch are those of the options, or else of the loaded game. Reading those is
  only tested.
- The growth has one to six stages, in order, and no cell is reached after the last. A stage's
  heading counts the cells that each player has won by its tick, so the last has the final score.
- A game exits with 1 if it can't be loaded or its input can't be read, and otherwise with 0.

These proofs are about what the program works out. Putting that into words and pictures is only
tested, and that includes printing the score and naming the winner. It isn't proved that the program
never crashes. It does crash if its output can't be written.

## What's checked as it runs
- Each move is checked again as it's made, so an illegal one would stop the program.

## What's only tested
- Tests cover the cells' names, reading commands and options, and placing the creases.
- They check that the turn loop makes and announces the move that was chosen, that a refused move
  costs nothing, and that the growth shown is that of the game's own pouch and click. Generated games
  with refused moves in them are compared with their whole transcripts.
- They check which files count as saved games, by giving generated first lines both to `save` and to
  `--load`.
- They check what a saved file holds, that it loads as the same game, and which files are refused and
  why. Generated runs of moves, undos, saves and loads are compared with a plain list of moves.
- They check that a save leaves the earlier game or the new one, whole, and doesn't lose the older
  backup before the new game is in place. It's tried with a full or failing disk, read-only files,
  links, a kill and a power cut.
- They check that a save doesn't undo what others save meanwhile. A second game or another program
  writes before each of its steps. Where there's no lock, three saves at once are compared with one
  at a time.
- They check that typing `undo`, `moves` or `save` does what it says, and what's answered after the
  score.
- They cover the wording of what's printed, including the prompts, which reason a refusal gives, and
  `try`. Every possible lead is read back from the words for it, and the moves that a prompt offers
  are compared with the legal ones.
- They cover the pictures and their colors. Stages are read back from the text, and compared with the
  growth, their headings and the score, on generated games and on a long maze of ties.
- A few fixed games show how well the computer places its pieces: the novice beats random play, and
  the expert beats the novice.

Growth is also compared with a tick-by-tick model.

## Limits of saving and loading
### Edited and damaged files
`save` replaces nothing but a saved game. A file counts as one only if it begins with exactly
"warmer pouch ", and `--load` would accept that whole first line. Later lines don't matter, so a
damaged game is still backed up. A game that you've edited to begin otherwise, as with a capital W
or the byte-order mark that some editors add, may load, but can't be saved over.

A file that's cut short may load as another game, with no warning. If it ended with `wall e3 e5` and
is cut after `wall e3`, it loads with a wall of one cell. `--load` holds each line in memory, so a
large wrong file with no line breaks can use up memory before it's refused.

### A save that's cut short
If a crash, Ctrl-C or a failing disk cuts a save short, g and g.bak may be the same, and the game
that was in g.bak may be left beside them, in a file named warmer-spare- and a number. The program
never mentions such a file, and no later save removes it. Try loading it before you delete it. It
may instead hold a copy of g, part of a game, or nothing at all.

If a crash cuts a save short on a disk with no locks at all, later saves of that name wait until you
delete the hidden files there that end in `.saving~`.

### Saving while something else writes
Games that save at the same moment don't harm each other's saves, even in a folder or on a disk that
can't be locked. There, one of them may be told that the file has changed, and can save again.

A save to a name that's taken waits for as long as another program has the folder locked, as under
`flock .`. In any folder, it also waits for another save of the same name or its backup. It says so
on standard error after 10 seconds, but never gives up, and you can't save elsewhere meanwhile.

Two games can wait on each other until they're stopped, if each saves at once to a symbolic link to
the other's backup, in different folders. That's so if a/g leads to b/g.bak and b/g to a/g.bak, and
one types `save a/g` as the other types `save b/g`.

Other programs, such as `cp`, don't wait for a save, so it checks each file just before replacing it.
That leaves a gap of an instant between the check and the move, in which their write can be lost:
- to g, as the new game replaces it
- to g.bak, as a failed save takes its backup back. It also misses a write of the backup's very bytes
  that comes too soon to change the file's date
- to g.bak, as the backup replaces it, but only on a disk that can't swap two files (such as NFS), or
  while a program has g.bak open for writing
- to a name that was free, but only on a disk with no hard links, such as some shared folders
