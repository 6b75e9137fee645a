// The grid of cells that all the districts share.

const max_coordinate = 1_000_000_000

// Longer than a row, so that a row's end isn't next to the start of the following one.
pub const row_stride = 4 * max_coordinate

// The position just before the grid's first cell.
pub const before_first = -max_coordinate * row_stride - max_coordinate - 1

pub type Coordinate = Int where -max_coordinate <= it <= max_coordinate

pub data Cell { x: Coordinate, y: Coordinate }

// How a cell is written in the protocol.
pub fn Cell.word(self) -> Text { "{@x},{@y}" }

// Numbers the cells row by row.
pub fn Cell.position(self) -> Int { @y * row_stride + @x }

// Returns none for a position that's off the grid.
pub fn Cell.at(position: Int) -> Cell? {
  claim every cell: Cell { (result == cell) == (cell.position() == position) }

  y = try Coordinate.of((position + max_coordinate).floor_div(row_stride))
  Cell { x: try Coordinate.of(position - y * row_stride), y }
}

// The order of rising y and then rising x. Every cell comes after none.
pub spec fn Cell.comes_after(self, other: Cell?) -> Bool {
  if other is some(cell) { @y > cell.y or (@y == cell.y and @x > cell.x) }
}

// Two cells touch if they share a side or a corner.
pub spec fn Cell.is_beside(self, other: Cell) -> Bool {
  -1 <= @x - other.x <= 1 and -1 <= @y - other.y <= 1
}

// Returns this cell and those around it. Where one would be off the grid, the nearest cell on the
// grid is repeated in its place.
pub fn Cell.surroundings(self) -> [Cell; 9] {
  claim every other: Cell { result.has(other) == @is_beside(other) }

  (left, right) = (max(@x - 1, -max_coordinate), min(@x + 1, max_coordinate))
  (below, above) = (max(@y - 1, -max_coordinate), min(@y + 1, max_coordinate))
  [
    Cell { x: left, y: below },
    Cell { x: @x, y: below },
    Cell { x: right, y: below },
    Cell { x: left, y: @y },
    self,
    Cell { x: right, y: @y },
    Cell { x: left, y: above },
    Cell { x: @x, y: above },
    Cell { x: right, y: above },
  ]
}

// A rectangle of cells, which includes all four of its edges.
pub data Plot { low: Cell, high: Cell } where low.x <= high.x and low.y <= high.y

pub fn Plot.rows(self) -> Int { @high.y - @low.y + 1 }

pub spec fn Plot.holds(self, cell: Cell) -> Bool {
  @low.x <= cell.x <= @high.x and @low.y <= cell.y <= @high.y
}

pub spec fn covers(plots: [Plot], cell: Cell) -> Bool {
  any plot in plots { plot.holds(cell) }
}

pub const whole: Plot = Plot {
  low: Cell { x: -max_coordinate, y: -max_coordinate },
  high: Cell { x: max_coordinate, y: max_coordinate },
}

// Returns the smallest plot that holds these cells and those around them, if there are any.
pub fn window_around(cells: [Cell]) -> Plot? {
  claim every here in cells {
    every near: Cell {
      if here.is_beside(near) { result is some(window) and window.holds(near) }
    }
  }

  var low = try cells.first(), high = low
  for cell in cells {
    low = Cell { x: min(low.x, cell.x), y: min(low.y, cell.y) }
    high = Cell { x: max(high.x, cell.x), y: max(high.y, cell.y) }
  }

  Plot { low: low.surroundings()[0], high: high.surroundings()[8] }
}

// Returns the plots that have a cell in the window.
pub fn plots_meeting(plots: [Plot], window: Plot) -> List<Plot> {
  claim every cell: Cell {
    if window.holds(cell) { covers(result, cell) == covers(plots, cell) }
  }

  plots.filter(plot => {
    max(plot.low.x, window.low.x) <= min(plot.high.x, window.high.x)
      and max(plot.low.y, window.low.y) <= min(plot.high.y, window.high.y)
  })
}
