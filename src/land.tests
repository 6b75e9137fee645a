type Near = Int where -3 <= it <= 3
type Extent = Int where 0 <= it <= 2
data SmallPlot { x: Near, y: Near, width: Extent, height: Extent }

fn plot(x0: Coordinate, y0: Coordinate, x1: Coordinate, y1: Coordinate) -> Plot {
  Plot { low: Cell { x: x0, y: y0 }, high: Cell { x: x1, y: y1 } }
}

fn times_covered(plots: [Plot], cell: Cell) -> Int {
  plots.count(plot => plot.low.x <= cell.x <= plot.high.x and plot.low.y <= cell.y <= plot.high.y)
}

test "plots are refused exactly when they overlap, and otherwise hold just their cells" (
  small: List<SmallPlot>,
) {
  plots = small.map(it => plot(it.x, it.y, it.x + it.width, it.y + it.height))
  land = Land.of(plots) catch e {
    expect times_covered(plots, e.cell) > 1
    return
  }

  for x in -4..=6 {
    for y in -4..=6 {
      cell = Cell { x, y }
      expect times_covered(plots, cell) == if land.has(cell) { 1 } else { 0 }
    }
  }
}

test "a row doesn't run on into the next at the edge of the grid" {
  edge = 1_000_000_000
  land = Land.of([plot(-edge, edge - 1, edge, edge - 1), plot(-edge, -edge, -edge, -edge)])
  expect land.has(Cell { x: edge, y: edge - 1 }) and land.has(Cell { x: -edge, y: -edge })
  expect not land.has(Cell { x: -edge, y: edge })
  expect not land.has(Cell { x: edge, y: edge - 2 })
}
