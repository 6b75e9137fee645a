// The grid of cells that all the districts share.

const max_coordinate = 1_000_000_000

// Longer than a row, so that a row's end isn't next to the start of the following one.
const row_stride = 4 * max_coordinate

pub type Coordinate = Int where -max_coordinate <= it <= max_coordinate

pub data Cell { x: Coordinate, y: Coordinate }

// How a cell is written in the protocol.
pub fn Cell.word(self) -> Text { "{@x},{@y}" }

// Numbers the cells row by row.
pub fn Cell.position(self) -> Int { @y * row_stride + @x }

// A rectangle of cells, which includes all four of its edges.
pub data Plot { low: Cell, high: Cell } where low.x <= high.x and low.y <= high.y

pub fn Plot.rows(self) -> Int { @high.y - @low.y + 1 }

pub spec fn Plot.holds(self, cell: Cell) -> Bool {
  @low.x <= cell.x <= @high.x and @low.y <= cell.y <= @high.y
}
