# Who Clicks the Warmer

A territory game inside a hand warmer, for the terminal. Two players take turns planting dormant
seeds and pinching walls, until one gives up a turn to click. The other gets one last move, and then
the crystals race for the pouch.

```
  Tick 9: X 29, O 18         Tick 10: X 33, O 24        Tick 18: X 37, O 29
  a b c d e f g h i j k      a b c d e f g h i j k      a b c d e f g h i j k
1   x x x . . . x . ~      1   x x x . . x x x .      1   x x x x x x x x x
2 x x x x x . x X x . ~    2 x x x x x x x X x x .    2 x x x x x x x X x x x
3 x # x x # . o o o . .    3 x # x x # o o o o o .    3 x # x x # o o o o o o
4 x x X(x)# o o O o o .    4 x x X(x)# o o O o o o    4 x x X(x)# o o O o o o
5 x x x x # . o o o # .    5 x x x x # o o o o # .    5 x x x x # o o o o # o
6 x x x x o o . o # . ~    6 x x x x o o o o # . .    6 x x x x o o o o # o o
7   x x o O o o . # ~      7   x x o O o o o # .      7   x x o O o o o # o
```

## Running it
`stet build` writes the program to tmp/main.

    tmp/main                                  # you are X, against the novice
    tmp/main -o expert                        # a harder game
    tmp/main -o human                         # two people
    tmp/main -x expert -o expert --pouch 7    # watch the computer play itself

Each pouch has a number, which places its four creases. They act as walls. The same number and the
same moves give the same game. Pictures are in color on a terminal, unless NO_COLOR is set.

## Playing
X goes first. Each player has 4 seeds and 3 walls, and types one line a turn.

| Type | To |
|-|-|
| `seed c4` | plant a seed, which can't touch another, even at a corner |
| `wall e3 e5`, `wall e3` | pinch a straight wall of 1 to 3 free cells |
| `click f4` | click anywhere in the pouch, as you must if you can't place anything |
| `pass` | decline your last move |
| `try f4` | see what a click there would grow, without using your turn |
| `compare` | list your best clicks, and the last move that hurts each most |
| `show`, `help`, `quit` | draw the pouch again, read the rules, or leave |

After a click, the other player's last move is a seed if they have one, a wall even if they have
none, or a pass. Then a ripple spreads from the click at one cell a tick, even through walls, and
wakes each seed that it reaches. A woken seed's crystal grows one cell every two ticks, around
walls. Both move up, down, left and right. A cell goes to the crystal that reaches it first, and an
exact tie (`=`) to nobody. Whoever has more cells wins.

So a click beside your own seeds gives them a head start, and a seed kept in hand makes the other
player's click costly.

## What's proved
For every pouch and every click:
- Each cell goes to the player whose crystal has the quickest route to it. It's tied exactly when
  both players' quickest routes take equally long, and stays liquid exactly when neither has one.
- Crystals never cross a wall: a player gets nothing in a walled-off region that has no seed of
  theirs.
- A seed wakes just when the ripple reaches it, and always keeps its own cell.
- The score counts the cells that each player won.

For every game:
- A click is followed by exactly one move of the other player's, which can be a wall in any free
  cell. Nothing else finishes a game, and no game can go on forever.
- A move places its own piece and nothing else, and never moves or covers another.
- The computer's moves are legal. While it could place a piece instead, it clicks only if it wins
  after every legal last move, and it never misses such a click.

## What's only tested
- The board's geometry, which the proofs take as given: the cells' names, the count of steps between
  two cells, and which cells a wall covers. Growth is also compared with a tick-by-tick model.
- The limits on where a piece may go and on how many there are, and that a refused move costs
  nothing.
- Reading commands, the loop that asks each player in turn, and all that's printed, including the
  stages and the list of clicks.
- How well the computer places its pieces: the novice beats random play, and the expert beats the
  novice, in a few fixed games.
