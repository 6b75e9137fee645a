test "an identity lasts until a merge or a split" {
  expect identify([[2], [1]], 5) == [2, 1]
  expect identify([[], [2]], 5) == [6, 2]
  expect identify([[1, 2], [3]], 5) == [6, 3]
  expect identify([[1], [3], [1]], 5) == [6, 3, 7]
  expect identify([[1], [1, 2]], 5) == [6, 7]
}

test "a patch continues those that had its name or its cells" {
  (here, there) = (Cell { x: 0, y: 0 }, Cell { x: 0, y: 1 })
  var origins = Origins()
  origins.add("ditch", [here], 1)
  origins.add("bank", [], 2)

  patch = Patch { district: "west", name: "verge", area: 1, cells: [there] }
  expect origins.of_patch(patch) == []
  expect origins.of_patch(Patch { ..patch, name: "ditch" }) == [1]
  expect origins.of_patch(Patch { ..patch, name: "bank", cells: [there, here] }) == [1, 2]
}
