// What a click sets off. A ripple spreads from it at a cell each tick, even through walls, and
// wakes each seed that it reaches. A woken seed's crystal grows more slowly, and has to go around
// walls.
import ./grid { Cell, cell_count, column_of, distance, height, width }
import ./pouch { Player, Pouch, other }

part routes

// How long a crystal takes to grow by one cell.
const ticks_per_step = 2

// This stands for "never". A crystal that wound through every cell would arrive long before it.
const unreached = 1000

type Tick = Int where 0 <= it <= unreached

// When one player's crystals would reach each cell, if the other player had none.
type Arrivals = [Tick; cell_count]

pub type Growth { x: Arrivals, o: Arrivals }

pub type Fate = won(Player) | tied | untouched

pub fn ripple_tick(click: Cell, cell: Cell) -> Int { distance(click, cell) }

// The players can be worked out apart. If a crystal's way to a cell leads through one that a rival
// reached first, then the rival gets to the end of that way first too.
pub fn grow(pouch: Pouch, click: Cell) -> Growth {
  claim is_settled(pouch, click, :x, result.x) and is_settled(pouch, click, :o, result.o)

  Growth { x: arrivals(pouch, click, :x), o: arrivals(pouch, click, :o) }
}

// No tick is too soon: each comes from a seed's waking, or from a neighbor that was there in time.
spec fn is_earned(pouch: Pouch, click: Cell, player: Player, ticks: Arrivals) -> Bool {
  every cell in 0..cell_count {
    if ticks[cell] != unreached {
      pouch.is_open(cell)
        and ((pouch.spots[cell] == :seed(player) and ticks[cell] == distance(click, cell))
          or soonest_neighbor(ticks, cell) + ticks_per_step <= ticks[cell])
    }
  }
}

spec fn is_awake(pouch: Pouch, click: Cell, player: Player, ticks: Arrivals) -> Bool {
  every cell in 0..cell_count {
    if pouch.spots[cell] == :seed(player) { ticks[cell] <= distance(click, cell) }
  }
}

spec fn is_prompt(pouch: Pouch, ticks: Arrivals, cell: Cell) -> Bool {
  not pouch.is_open(cell) or ticks[cell] <= soonest_neighbor(ticks, cell) + ticks_per_step
}

spec fn is_settled(pouch: Pouch, click: Cell, player: Player, ticks: Arrivals) -> Bool {
  is_earned(pouch, click, player, ticks)
    and is_awake(pouch, click, player, ticks)
    and every cell in 0..cell_count { is_prompt(pouch, ticks, cell) }
}

fn arrivals(pouch: Pouch, click: Cell, player: Player) -> Arrivals {
  claim is_settled(pouch, click, player, result)
  claim terminates
  claim never panics

  var ticks: Arrivals = [unreached; cell_count]
  for cell in 0..cell_count {
    invariant every each in 0..cell_count {
      ticks[each]
        == if each < cell and pouch.spots[each] == :seed(player) {
          distance(click, each)
        } else {
          unreached
        }
    }

    if pouch.spots[cell] == :seed(player) { ticks[cell] = ripple_tick(click, cell) }
  }

  // A sweep carries growth far in its own direction, but only a step against it, so we sweep both
  // ways.
  loop {
    // No tick is ever too soon, so the ticks are exact once no sweep can hasten one.
    invariant is_earned(pouch, click, player, ticks) and is_awake(pouch, click, player, ticks)
    decreases ticks.sum()

    spec total = ticks.sum()
    for cell in reverse 0..cell_count {
      // A sweep only hastens a crystal by a step that it could really take.
      invariant is_earned(pouch, click, player, ticks) and is_awake(pouch, click, player, ticks)
      invariant ticks.sum() <= total

      _ = hasten(pouch, edit ticks, cell)
    }

    var has_changed = false
    for cell in 0..cell_count {
      invariant if has_changed { ticks.sum() < total } else { ticks.sum() <= total }
      invariant has_changed or every done in 0..cell { is_prompt(pouch, ticks, done) }

      if hasten(pouch, edit ticks, cell) { has_changed = true }
    }

    if not has_changed { return ticks }
  }
}

// Lets a crystal grow into the cell from a neighbor, and returns whether that gets there sooner.
inline fn hasten(pouch: Pouch, edit ticks: Arrivals, cell: Cell) -> Bool {
  if not pouch.is_open(cell) { return false }

  soonest = soonest_neighbor(ticks, cell)
  if soonest + ticks_per_step >= ticks[cell] { return false }

  ticks[cell] = soonest + ticks_per_step
  true
}

inline fn soonest_neighbor(ticks: Arrivals, cell: Cell) -> Int {
  var soonest: Int = unreached
  if column_of(cell) > 0 { soonest = min(soonest, ticks[cell - 1]) }
  if column_of(cell) < width - 1 { soonest = min(soonest, ticks[cell + 1]) }
  if cell >= width { soonest = min(soonest, ticks[cell - width]) }
  if cell + width < cell_count { soonest = min(soonest, ticks[cell + width]) }
  soonest
}

pub fn Growth.fate(self, cell: Cell) -> Fate {
  if @x[cell] < @o[cell] { return :won(:x) }
  if @o[cell] < @x[cell] { return :won(:o) }
  if @x[cell] == unreached { :untouched } else { :tied }
}

// Returns when the first crystal reaches the cell, if any does.
pub fn Growth.tick(self, cell: Cell) -> Int? {
  first = min(@x[cell], @o[cell])
  if first == unreached { none } else { first }
}

// Counts the cells that end this way.
pub fn Growth.count(self, fate: Fate) -> Int {
  claim result == range_list(0, cell_count).count(cell => @fate(cell) == fate)

  var count = 0
  for cell in 0..cell_count {
    if @fate(cell) == fate { count += 1 }
  }

  count
}

// Returns how many more cells the player wins than the other does.
pub fn Growth.lead(self, player: Player) -> Int {
  claim result == (@count(:won(:x)) - @count(:won(:o))) * if player == :x { 1 } else { -1 }

  @count(:won(player)) - @count(:won(other(player)))
}
