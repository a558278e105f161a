// The spec's rules for the race, stated by the routes that a crystal could take. Nothing here runs.
part of growth

// A route starts at one of the player's seeds, and steps to the cell without touching a wall.
pub spec fn is_route(pouch: Pouch, player: Player, route: [Cell], cell: Cell) -> Bool {
  route.size > 0
    and pouch.spots[route[0]] == :seed(player)
    and route[route.size - 1] == cell
    and (every step in route { pouch.spots[step] is not :wall | :outside })
    and every i in 1..route.size { distance(route[i - 1], route[i]) == 1 }
}

// The seed waits a tick for each step from the click, and then takes two for each step of its own.
pub spec fn route_ticks(click: Cell, route: [Cell]) -> Int {
  if route.size == 0 { 0 } else { distance(click, route[0]) + 2 * (route.size - 1) }
}

// Says whether some route gets the player's crystal to the cell by this tick.
pub spec fn reaches_by(pouch: Pouch, click: Cell, player: Player, cell: Cell, tick: Int) -> Bool {
  any route: [Cell] {
    is_route(pouch, player, route, cell) and route_ticks(click, route) <= tick
  }
}

// Each cell goes to the crystal that reaches it first, and an exact tie stays neutral.
pub proof fn first_crystal_wins(pouch: Pouch, click: Cell, cell: Cell, player: Player, tick: Int) {
  claim match grow(pouch, click).tick(cell) {
    none => grow(pouch, click).fate(cell) == :untouched
      and not reaches_by(pouch, click, player, cell, tick)
    some(first) => grow(pouch, click).fate(cell) != :untouched
      and not reaches_by(pouch, click, player, cell, first - 1)
      and reaches_by(pouch, click, player, cell, first)
        == (grow(pouch, click).fate(cell) == :won(player) or grow(pouch, click).fate(cell) == :tied)
  }

  growth = grow(pouch, click)
  ticks = if player == :x { growth.x } else { growth.o }
  first = min(growth.x[cell], growth.o[cell])
  arrival_is_exact(pouch, click, player, ticks, cell, tick)
  arrival_is_exact(pouch, click, player, ticks, cell, first)
  arrival_is_exact(pouch, click, player, ticks, cell, first - 1)
}

// Crystals never cross a wall. If walls close off a region with none of a player's seeds in it,
// that player gets none of it, and ties none of it.
pub proof fn walls_hold(
  pouch: Pouch,
  click: Cell,
  player: Player,
  region: [Bool; cell_count],
  cell: Cell,
) {
  require region[cell]
  require every inside: Cell { not region[inside] or pouch.spots[inside] != :seed(player) }
  require every inside: Cell, beyond: Cell {
    if region[inside] and not region[beyond] and distance(inside, beyond) == 1 {
      pouch.spots[beyond] is :wall | :outside
    }
  }

  claim grow(pouch, click).fate(cell) != :won(player) and grow(pouch, click).fate(cell) != :tied

  growth = grow(pouch, click)
  ticks = if player == :x { growth.x } else { growth.o }
  if ticks[cell] != unreached {
    route = route_to(pouch, click, player, ticks, cell)
    stays_outside(pouch, player, region, route, cell)
  }
}

proof fn stays_outside(
  pouch: Pouch,
  player: Player,
  region: [Bool; cell_count],
  route: [Cell],
  cell: Cell,
) {
  require is_route(pouch, player, route, cell), not region[route[0]]
  require every inside: Cell, beyond: Cell {
    if region[inside] and not region[beyond] and distance(inside, beyond) == 1 {
      pouch.spots[beyond] is :wall | :outside
    }
  }

  claim not region[cell]

  if route.size > 1 {
    stays_outside(pouch, player, region, route[..route.size - 1], route[route.size - 2])
  }
}

// Nobody loses the cell that their seed is in, since the ripple outruns every crystal.
pub proof fn seeds_are_safe(pouch: Pouch, click: Cell, player: Player, cell: Cell) {
  require pouch.spots[cell] == :seed(player)
  claim grow(pouch, click).fate(cell) == :won(player)
  claim grow(pouch, click).tick(cell) == distance(click, cell)

  growth = grow(pouch, click)

  // The owner's crystal is there no sooner than the ripple, and the rival's is later.
  trails_the_ripple(pouch, click, :x, growth.x, cell)
  trails_the_ripple(pouch, click, :o, growth.o, cell)
}

proof fn trails_the_ripple(pouch: Pouch, click: Cell, player: Player, ticks: Arrivals, cell: Cell) {
  require is_settled(pouch, click, player, ticks)
  claim ticks[cell] > distance(click, cell)
    or (ticks[cell] == distance(click, cell) and pouch.spots[cell] == :seed(player))
  decreases ticks[cell]

  if came_from(pouch, click, player, ticks, cell) is some(from) {
    trails_the_ripple(pouch, click, player, ticks, from)
  }
}

proof fn arrival_is_exact(
  pouch: Pouch,
  click: Cell,
  player: Player,
  ticks: Arrivals,
  cell: Cell,
  tick: Int,
) {
  require is_settled(pouch, click, player, ticks)
  claim reaches_by(pouch, click, player, cell, tick)
    == (ticks[cell] != unreached and ticks[cell] <= tick)

  prove every route: [Cell] {
    if is_route(pouch, player, route, cell) {
      ticks[cell] != unreached and ticks[cell] <= route_ticks(click, route)
    }
  } by {
    no_route_is_faster(pouch, click, player, ticks, route, cell)
  }

  if ticks[cell] != unreached {
    route = route_to(pouch, click, player, ticks, cell)
    prove is_route(pouch, player, route, cell) and route_ticks(click, route) <= ticks[cell]
  }
}

proof fn no_route_is_faster(
  pouch: Pouch,
  click: Cell,
  player: Player,
  ticks: Arrivals,
  route: [Cell],
  cell: Cell,
) {
  require is_settled(pouch, click, player, ticks), is_route(pouch, player, route, cell)
  claim ticks[cell] != unreached and ticks[cell] <= route_ticks(click, route)

  if route.size > 1 {
    previous = route[route.size - 2]
    no_route_is_faster(pouch, click, player, ticks, route[..route.size - 1], previous)
    is_far_from_unreached(pouch, click, player, ticks, previous)
  }
}

// A real arrival is never mistaken for `unreached`, since each step to it used up an earlier cell.
proof fn is_far_from_unreached(
  pouch: Pouch,
  click: Cell,
  player: Player,
  ticks: Arrivals,
  cell: Cell,
) {
  require is_settled(pouch, click, player, ticks), ticks[cell] != unreached
  claim ticks[cell] <= width + height + 2 * ticks.count(tick => tick < ticks[cell])
  decreases ticks[cell]

  if came_from(pouch, click, player, ticks, cell) is some(from) {
    is_far_from_unreached(pouch, click, player, ticks, from)
    prove ticks.count(tick => tick < ticks[from]) < ticks.count(tick => tick < ticks[cell])
  }
}

// Traces a crystal back to its seed.
spec fn route_to(pouch: Pouch, click: Cell, player: Player, ticks: Arrivals, cell: Cell) -> [Cell] {
  require is_settled(pouch, click, player, ticks), ticks[cell] != unreached
  claim is_route(pouch, player, result, cell) and route_ticks(click, result) <= ticks[cell]
  decreases ticks[cell]

  from = came_from(pouch, click, player, ticks, cell) else return [cell]
  route_to(pouch, click, player, ticks, from) + [cell]
}

// Returns the neighbor that the crystal grew from, or none if it started here or never came.
spec fn came_from(pouch: Pouch, click: Cell, player: Player, ticks: Arrivals, cell: Cell) -> Cell? {
  require is_settled(pouch, click, player, ticks)
  claim match result {
    some(from) => distance(from, cell) == 1 and ticks[from] + 2 <= ticks[cell]
    none => ticks[cell] == unreached
      or (pouch.spots[cell] == :seed(player) and ticks[cell] == distance(click, cell))
  }

  if ticks[cell] == unreached { return none }
  if column_of(cell) > 0 and ticks[cell - 1] + 2 <= ticks[cell] { return cell - 1 }
  if column_of(cell) < width - 1 and ticks[cell + 1] + 2 <= ticks[cell] { return cell + 1 }
  if cell >= width and ticks[cell - width] + 2 <= ticks[cell] { return cell - width }
  if cell + width < cell_count and ticks[cell + width] + 2 <= ticks[cell] { return cell + width }
  none
}
