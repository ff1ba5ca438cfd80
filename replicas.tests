test "a domain is alive as long as one of its devices takes new copies" {
  var tree = Tree.new(
    ["rack"],
    [
      Device { name: "a", path: ["r1"] },
      Device { name: "b", path: ["r1"] },
      Device { name: "c", path: ["r2"] },
    ],
  )

  tree.mark_down("a")
  expect not tree.is_up("a") and tree.is_up("b")
  expect tree.alive[..3] == [true, true, true]

  tree.mark_down("b")
  expect tree.alive[..3] == [true, false, true]

  tree.mark_up("a")
  expect tree.is_up("a") and not tree.is_up("b")
  expect tree.alive[..3] == [true, true, true]

  tree.mark_draining("a")
  expect tree.is_up("a") and tree.alive[..3] == [true, false, true]
}

test "a device that isn't in the tree can't be marked, and isn't up" {
  var tree = Tree.new([], [Device { name: "a", path: [] }])
  expect tree.mark_down("z") fails UnknownDevice { name: "z" }
  expect tree.mark_up("z") fails UnknownDevice { name: "z" }
  expect not tree.is_up("z")
}
