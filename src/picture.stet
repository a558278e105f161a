// Draws the pouch as lines of text.
import ./grid { Cell, cell_count, column_letter, height, width }
import ./growth { Fate, Growth, ripple_tick }
import ./pouch { Player, Pouch, Spot }

const max_stages = 6

// Three stages fit side by side in 80 columns.
const stages_across = 3
const stage_width = 27

fn spot_symbol(spot: Spot) -> Str {
  match spot {
    :outside => " "
    :liquid => "."
    :wall => "#"
    :seed(player) => player.letter
  }
}

fn fate_symbol(fate: Fate) -> Str {
  match fate {
    :won(player) => player.name
    :tied => "="
    :untouched => "."
  }
}

// Returns the column letters and then a line for each row, with the clicked cell in parentheses.
fn grid_lines(click: Cell?, symbol: fn(Cell) -> Str) -> List<Text> {
  var heading = " "
  for column in 0..width { heading.add(" {column_letter(column)}") }

  var lines: List<Text> = [heading]
  for row in 0..height {
    var line = "{row + 1}", gap = " "
    for cell in row * width..(row + 1) * width {
      line.add(if click == cell { "(" } else { gap })
      line.add(symbol(cell))
      gap = if click == cell { ")" } else { " " }
    }

    line.add(gap)
    lines.push(line.trim_end())
  }

  lines
}

pub fn draw_pouch(pouch: Pouch, click: Cell?) -> Text {
  grid_lines(click, cell => spot_symbol(pouch.spots[cell])).join("\n")
}

// Draws only how the growth ends.
pub fn draw_outcome(pouch: Pouch, click: Cell, growth: Growth) -> Text {
  grid_lines(click, cell => {
    spot = pouch.spots[cell]
    if spot is :liquid { fate_symbol(growth.fate(cell)) } else { spot_symbol(spot) }
  }).join("\n")
}

// Draws the growth in stages, the last of which shows how it ends.
pub fn draw_stages(pouch: Pouch, click: Cell, growth: Growth) -> Text {
  ticks = stage_ticks(growth)
  stages = ticks.map(tick => stage_lines(pouch, click, growth, tick, is_last: tick == ticks.last()))
  stages.chunks(stages_across).map(row => side_by_side(row)).join("\n\n")
}

// Each stage adds about as many cells. Evenly spaced ticks would spend half of the stages on the
// last few corners.
fn stage_ticks(growth: Growth) -> List<Int> {
  claim 1 <= result.size <= 6
  claim every i in 1..result.size { result[i - 1] < result[i] }

  // By the last stage, the growth is over.
  claim every cell: Cell {
    if growth.tick(cell) is some(tick) { tick <= result[result.size - 1] }
  }

  var arrivals = List<Int>()
  for cell in 0..cell_count {
    invariant every done in 0..cell {
      if growth.tick(done) is some(tick) { arrivals.has(tick) }
    }

    if growth.tick(cell) is some(tick) { arrivals.push(tick) }
  }

  if arrivals.is_empty() { return [0] }

  arrivals.sort()
  var ticks = List<Int>()
  for stage in 1..max_stages + 1 {
    invariant every i in 1..ticks.size { ticks[i - 1] < ticks[i] }
    invariant if stage > 1 {
      ticks[ticks.size - 1] == arrivals[(arrivals.size * (stage - 1)).ceil_div(max_stages) - 1]
    }

    ticks.push_unique(arrivals[(arrivals.size * stage).ceil_div(max_stages) - 1])
  }

  ticks
}

fn stage_lines(pouch: Pouch, click: Cell, growth: Growth, now: Int, is_last: Bool) -> List<Text> {
  // The heading counts the cells that each player has won by then, and no tied ones.
  claim result[0] == "  Tick {now}: X {won_by(growth, :x, now)}, O {won_by(growth, :o, now)}"

  fates = List.filled_by(cell_count, cell => fate_so_far(growth, cell, now))
  picture = grid_lines(click, cell => {
    if pouch.spots[cell] is not :liquid { return spot_symbol(pouch.spots[cell]) }
    is_rippling = fates[cell] is :untouched and ripple_tick(click, cell) == now and not is_last
    if is_rippling { "~" } else { fate_symbol(fates[cell]) }
  })

  x = fates.count(fate => fate == :won(:x))
  o = fates.count(fate => fate == :won(:o))
  var lines: List<Text> = ["  Tick {now}: X {x}, O {o}"]
  lines.append(picture)
  lines
}

spec fn won_by(growth: Growth, player: Player, now: Int) -> Int {
  range_list(0, cell_count).count(cell => {
    growth.fate(cell) == :won(player) and growth.tick(cell) is some(tick) and tick <= now
  })
}

// A stage that's late enough has the final score.
pub proof fn last_stage_has_the_score(growth: Growth, player: Player, now: Int) {
  require every cell: Cell { (growth.tick(cell) else now) <= now }
  claim won_by(growth, player, now) == growth.count(:won(player))
}

fn fate_so_far(growth: Growth, cell: Cell, now: Int) -> Fate {
  if growth.tick(cell) is some(tick) and tick <= now { growth.fate(cell) } else { :untouched }
}

// The pictures all have the same number of lines.
fn side_by_side(pictures: [List<Text>]) -> Text {
  List
    .filled_by(pictures[0].size, line => {
      joined = pictures.map(picture => picture[line].pad_end(stage_width)).join("")
      "{joined.trim_end()}"
    })
    .join("\n")
}
