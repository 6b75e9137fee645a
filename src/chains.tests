import ./grid { Cell, Coordinate }

fn patch_along(xs: [Coordinate]) -> Patch {
  Patch { district: "west", name: "p", area: 1, cells: xs.map(x => Cell { x, y: 0 }) }
}

expect group([]) == Grouping { count: 0, labels: [] }

test "a chain connects patches that don't touch, until its middle is cleared" {
  patches = [patch_along([0]), patch_along([20]), patch_along([9]), patch_along([1, 8])]
  expect group(patches) == Grouping { count: 2, labels: [0, 1, 0, 0] }
  expect group(patches[..3]) == Grouping { count: 3, labels: [0, 1, 2] }
}

test "patches that list no cells each stand alone" {
  expect group([patch_along([]), patch_along([])]).labels == [0, 1]
}

test "a long chain is one group, in whatever order its patches come" {
  expect group(List.filled_by(5_000, at => patch_along([at * 7 % 5_000]))).count == 1
}
