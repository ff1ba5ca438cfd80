import replicas { NoWorkingCopy, Repair, Rule, Step }
import ./generators { Keys, for_keys }
import ./steps { follow_safely }
import ./trees { apart, four, six }

test "a rebalance moves good copies onto new devices, and carries on if it was cut short" {
  tree = six()
  expect tree.rebalance("k7", ["u1", "e1", "e2"], apart) == Repair {
    sources: ["u1", "e1", "e2"],
    steps: [:add("s1"), :add("s2"), :remove("e1"), :remove("e2")],
    after: :complete(["s1", "u1", "s2"]),
  }

  expect tree.rebalance("k7", ["u1", "e1", "e2", "s1"], apart) == Repair {
    sources: ["u1", "e1", "e2", "s1"],
    steps: [:add("s2"), :remove("e1"), :remove("e2")],
    after: :complete(["s1", "u1", "s2"]),
  }

  expect tree.rebalance("k7", ["s2", "u1", "s1"], apart)
    == Repair { sources: ["s2", "u1", "s1"], steps: [], after: :complete(["s1", "u1", "s2"]) }
}

test "a rebalance empties a draining device" {
  var tree = four()
  tree.mark_draining("e1")
  rebalance = tree.rebalance("k1", ["e1", "u2", "e2"], apart)
  expect rebalance.steps == [:add("u1"), :remove("e1")]
  expect rebalance.after == :complete(["u2", "e2", "u1"])
}

test "a key's only copy can leave a draining device while that's up" {
  var tree = four()
  rule = Rule { copies: 1 }
  tree.mark_draining("e1")
  moved = Repair { sources: ["e1"], steps: [:add("u2"), :remove("e1")], after: :complete(["u2"]) }
  expect tree.rebalance("k1", ["e1"], rule) == moved

  tree.mark_down("e1")
  expect tree.rebalance("k1", ["e1"], rule) fails NoWorkingCopy {}

  tree.mark_up("e1")
  expect tree.is_draining("e1") and tree.rebalance("k1", ["e1"], rule) == moved
}

test "a draining device that the rule still needs keeps its copy" {
  var tree = four()
  for name in ["u1", "u2"] { tree.mark_draining(name) }
  expect tree.rebalance("k1", ["e1", "u2", "e2"], apart)
    == Repair { sources: ["e1", "u2", "e2"], steps: [], after: :complete(["e1", "u2", "e2"]) }
  expect tree.rebalance("k1", ["u2", "e2"], apart) == tree.repair("k1", ["u2", "e2"], apart)
  expect tree.rebalance("k1", ["e1", "e2"], apart) == tree.repair("k1", ["e1", "e2"], apart)
}

test "a bad rule is reported before the lack of a working copy, as in a repair" {
  misspelled = Rule { copies: 3, spread: [:at_least(2, "zone")] }
  expect four().repair("k", [], misspelled) fails :unknown_level("zone")
  expect four().rebalance("k", [], misspelled) fails :unknown_level("zone")
  expect four().rebalance("k", ["gone"], Rule { copies: each(1, 9) }) fails NoWorkingCopy {}
}

test "a rebalance ends on a complete placement, and is otherwise a repair" (seed: u64) {
  for_keys(seed, Keys { includes_lost: true }, (world, holders) => {
    (tree, working) = (world.tree(), world.working(holders))
    if working.is_empty() {
      expect tree.rebalance(world.key, holders, world.rule) fails NoWorkingCopy {}
      return
    }

    rebalance = tree.rebalance(world.key, holders, world.rule)
    if tree.place(world.key, world.rule) is :complete(devices) {
      var steps = List<Step>()
      for name in devices {
        if not working.has(name) { steps.push(:add(name)) }
      }

      for name in working {
        if not devices.has(name) { steps.push(:remove(name)) }
      }

      expect rebalance == Repair { sources: working, steps, after: :complete(devices) }
    } else {
      expect rebalance == tree.repair(world.key, holders, world.rule)
    }
  })
}

test "no step of a rebalance loses copies or spread, and it can be cut short at any" (seed: u64) {
  for_keys(seed, Keys {}, (world, holders) => {
    tree = world.tree()
    placement = tree.place(world.key, world.rule)
    for held in follow_safely(world, holders, tree.rebalance(world.key, holders, world.rule)) {
      if placement is :complete(_) {
        expect tree.rebalance(world.key, held, world.rule).after == placement
      }
    }
  })
}
