import ./grid { Plot }

const edge = 1_000_000_000

type Offset = Int where 0 <= it <= 6

fn all_gaps(listed: [Cell], surveyed: Set<Cell>) -> List<Cell> {
  outline = Outline.of(listed)
  ground = Land.of(surveyed.map(cell => Plot { low: cell, high: cell }))
  var gaps = List<Cell>()
  while outline.next_gap(ground, gaps.last()) is some(gap) { gaps.push(gap) }
  gaps
}

test "each gap is found once and in order, in the middle of the grid and at its edges" (
  listed: List<(Offset, Offset)>,
  surveyed: List<(Offset, Offset)>,
) {
  (left, bottom) = (each(-edge, -3, edge - 6), each(-edge, -3, edge - 6))
  cells = listed.map(((x, y)) => Cell { x: left + x, y: bottom + y })
  ground = Set.of(cells + surveyed.map(((x, y)) => Cell { x: left + x, y: bottom + y }))

  var expected = List<Cell>()
  for y in max(bottom - 1, -edge)..=min(bottom + 7, edge) {
    for x in max(left - 1, -edge)..=min(left + 7, edge) {
      touches = cells.any(cell => (cell.x - x).abs() < 2 and (cell.y - y).abs() < 2)
      if touches and not ground.has(Cell { x, y }) { expected.push(Cell { x, y }) }
    }
  }

  expect all_gaps(cells, ground) == expected
}

test "a corner of the grid has three gaps, and none of them is at the far side" {
  corners = [-edge, edge].flat_map(y => [-edge, edge].map(x => Cell { x, y }))
  gaps = all_gaps(corners, Set.of(corners))
  expect gaps.size == 12 and gaps.all(gap => gap.x.abs() >= edge - 1 and gap.y.abs() >= edge - 1)
}
