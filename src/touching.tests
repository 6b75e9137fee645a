fn patch_at(cells: List<Cell>) -> Patch { Patch { district: "west", name: "p", area: 1, cells } }

test "patches touch at a side or a corner, and not across a gap" {
  (x, y) = (each(-2..=2), each(-2..=2))
  patches = [patch_at([Cell { x: 0, y: 0 }]), patch_at([Cell { x: 9, y: 9 }, Cell { x, y }])]
  if x == 0 and y == 0 {
    expect neighbors_of(patches) fails SharedCell { cell: Cell { x: 0, y: 0 } }
    return
  }

  neighbors = neighbors_of(patches)
  is_near = x.abs() < 2 and y.abs() < 2
  expect neighbors[0].has(1) == is_near and neighbors[1].has(0) == is_near
}

test "a patch may list one of its own cells twice" {
  cell = Cell { x: 0, y: 0 }
  expect neighbors_of([patch_at([cell, cell])]) == [[0]]
}
