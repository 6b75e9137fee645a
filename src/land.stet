// Land is any set of cells, whether it's ground, which has been surveyed, or territory. It's
// indexed here so that a cell can be looked up quickly.
import ./grid { Cell, Coordinate, covers, Plot }

// One row of a plot.
pub data Strip { first: Cell, last_x: Coordinate } where first.x <= last_x

pub fn Strip.start(self) -> Int { @first.position() }
pub fn Strip.end(self) -> Int { Cell { x: @last_x, y: @first.y }.position() }

pub spec fn Strip.holds(self, cell: Cell) -> Bool {
  cell.y == @first.y and @first.x <= cell.x <= @last_x
}

pub type Land { strips: List<Strip> }
  claim every j in 0..@strips.size {
    every i in 0..j { @strips[i].end() < @strips[j].start() }
  }

pub spec fn Land.holds(self, cell: Cell) -> Bool {
  any strip in @strips { strip.holds(cell) }
}

// Two plots both hold this cell.
pub data Overlap { cell: Cell }

pub spec fn plots_holding(plots: [Plot], cell: Cell) -> Int {
  plots.count(plot => plot.holds(cell))
}

pub fn Land.of(plots: [Plot]) -> Land fails Overlap {
  claim if fails Overlap { cell } { plots_holding(plots, cell) > 1 }
  claim if succeeds {
    every cell: Cell { plots_holding(plots, cell) <= 1 }
  }

  claim if succeeds {
    every cell: Cell { result.holds(cell) == covers(plots, cell) }
  }

  var strips = strips_of(plots)
  strips.sort_by_int(strip => strip.start())
  for at in 1..strips.size {
    if strips[at].start() <= strips[at - 1].end() { fail Overlap { cell: strips[at].first } }
  }

  Land { strips }
}

spec fn strips_holding(strips: [Strip], cell: Cell) -> Int {
  strips.count(strip => strip.holds(cell))
}

pub fn strips_of(plots: [Plot]) -> List<Strip> {
  claim every cell: Cell {
    (any strip in result { strip.holds(cell) }) == covers(plots, cell)
  }

  claim every cell: Cell { strips_holding(result, cell) == plots_holding(plots, cell) }

  var strips = List<Strip>()
  for at, plot in plots {
    for y in plot.low.y..plot.high.y + 1 {
      invariant every cell: Cell {
        strips_holding(strips, cell)
          == plots_holding(plots[..at], cell) + if plot.holds(cell) and cell.y < y { 1 } else { 0 }
      }

      strips.push(Strip { first: Cell { x: plot.low.x, y }, last_x: plot.high.x })
    }
  }

  strips
}

pub fn Land.has(self, cell: Cell) -> Bool {
  claim result == @holds(cell)

  position = cell.position()
  at = @strips.partition_point(strip => strip.end() < position)
  at < @strips.size and @strips[at].start() <= position
}

// Returns a cell that's both here and in one of the plots.
pub fn Land.shared_with(self, plots: [Plot]) -> Cell? {
  claim if result is some(cell) { @holds(cell) and covers(plots, cell) }
  claim if result is none {
    every cell: Cell { not @holds(cell) or not covers(plots, cell) }
  }

  if @strips.is_empty() { return none }
  for strip in strips_of(plots) {
    if @first_in(strip) is some(cell) { return cell }
  }

  none
}

fn Land.first_in(self, other: Strip) -> Cell? {
  claim if result is some(cell) { @holds(cell) and other.holds(cell) }
  claim if result is none {
    every cell: Cell { not @holds(cell) or not other.holds(cell) }
  }

  start = other.start()
  own = try @strips.get(@strips.partition_point(strip => strip.end() < start))
  if own.start() > other.end() { return none }
  if own.start() > start { own.first } else { other.first }
}
