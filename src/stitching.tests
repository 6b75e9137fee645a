import ./grid { Coordinate, Plot }
import ./surveys { Area }

fn patch(district: Name, area: Area, xs: [Coordinate]) -> Patch {
  Patch { district, name: "p", area, cells: xs.map(x => Cell { x, y: 0 }) }
}

// The cells from 0,-1 to 9,1, apart from `gap`.
fn ground_without(gap: Cell?) -> Land {
  cells = List.filled_by(30, at => Cell { x: at % 10, y: at / 10 - 1 })
  Land.of(cells.filter(cell => cell != gap).map(cell => Plot { low: cell, high: cell }))
}

test "the lead has the most area in all, and not the largest patch" {
  patches = [patch("west", 4, [3]), patch("east", 7, [4]), patch("west", 4, [5])]
  expect stitch(patches, ground_without(none)).summaries
    == [Summary { status: :contained, area: 15, lead: "west" }]
}

test "a tie goes to the name that sorts first, in either order" {
  (first, second) = (patch("west", 7, [3]), patch("east", 7, [4]))
  expect lead_of([first, second]) == "east" and lead_of([second, first]) == "east"
}

test "one unsurveyed cell, at a side or a corner of any part, leaves an infestation open" {
  gap = Cell { x: each(0..10), y: each(-1, 1) }
  patches = [patch("west", 1, [3]), patch("east", 1, [4]), patch("east", 1, [])]
  statuses = stitch(patches, ground_without(gap)).summaries.map(summary => summary.status)
  expect statuses == [if 2 <= gap.x <= 5 { :open } else { :contained }, :contained]
}
