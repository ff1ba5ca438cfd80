import replicas { NoWorkingCopy, Repair, Rule, Tree }
import ./generators { Keys, for_keys, small_worlds }
import ./steps { follow_safely }
import ./trees { grid, grid_devices, levels, two_regions }
import ./worlds { World }

test "copies that meet the rule stay, even where the key wouldn't have put them" (key: List<u8>) {
  holders: List<Text> = ["b22", "a11", "a12"]
  repair = grid(3, 2, 2).repair(key, holders, two_regions)
  expect repair == Repair { sources: holders, steps: [], after: :complete(holders) }
}

test "with all three copies in one region, one moves" (key: List<u8>) {
  holders: List<Text> = ["a11", "a12", "a21"]
  repair = grid(2, 2, 2).repair(key, holders, two_regions)
  expect repair.steps is [:add(to), :remove(from)] and to.starts_with("b") and holders.has(from)
}

test "a down, unknown or repeated device is replaced, and never touched" {
  var tree = grid(2, 1, 2)
  tree.mark_down("b11")
  expect tree.repair("k", [each("b11", "gone", "a12"), "a12", "a11"], two_regions) == Repair {
    sources: ["a12", "a11"],
    steps: [:add("b12")],
    after: :complete(["a12", "a11", "b12"]),
  }
}

test "a crowded copy stays if it has nowhere to go" {
  rule = Rule { copies: 3, spread: [:at_most_per(2, "region")] }
  holders: List<Text> = ["a11", "a12", "a21"]
  repair = grid(1, 2, 2).repair("k", holders, rule)
  expect repair.steps == []
  expect repair.after == :partial(holders, [:crowded("region", ["a"], allowed: 2, found: 3)])
}

test "a copy that a new one crowds out stays too, while the key is short of copies" {
  rule = Rule { copies: 3, spread: [:at_most_per(2, "region"), :at_least(2, "rack")] }
  repair = grid(1, 2, 2).repair("k", ["a11", "a12"], rule)
  expect repair.steps is [:add(name)] and name.starts_with("a2")
  expect repair.after is :partial(_, unmet) and unmet == [:crowded("region", ["a"], 2, 3)]
}

test "of the crowded copies, those that stay are in different racks" (key: List<u8>) {
  rule = Rule { copies: 2, spread: [:at_most_per(1, "region")] }
  expect grid(1, 2, 2).repair(key, ["a11", "a12", "a21"], rule).after.devices().has("a21")
}

test "a crowded copy stays if the key's spread needs it" (key: List<u8>) {
  // Two copies in each region would be in three racks, and the key has the four that it wants.
  tree = Tree.new(levels, grid_devices(1, 4, 1) + grid_devices(2, 1, 2)[2..])
  rule = Rule { copies: 4, spread: [:at_most_per(2, "region"), :at_least(4, "rack")] }
  repair = tree.repair(key, ["a11", "a21", "a31", "a41"], rule)
  expect repair.after is :partial(_, unmet) and unmet == [:crowded("region", ["a"], 2, 3)]
}

// Region "a" has four racks of two devices, and "b" has only one.
fn lopsided() -> Tree {
  Tree.new(levels, grid_devices(1, 4, 2) + grid_devices(2, 1, 2)[2..])
}

test "the extra copy that's removed is the one that crowds the most" (key: List<u8>) {
  rule = Rule { copies: 4, spread: [:at_most_per(2, "region"), :at_most_per(1, "rack")] }
  repair = lopsided().repair(key, ["a11", "a12", "a21", "b11", "b12"], rule)
  expect repair.steps is [:remove(name)] and name.starts_with("a1")
  expect repair.after is :partial(_, unmet) and unmet == [:crowded("rack", ["b", "1"], 1, 2)]
}

test "moving a copy out of a crowded rack doesn't crowd its region for nothing" (key: List<u8>) {
  rule = Rule { copies: 5, spread: [:at_most_per(3, "region"), :at_most_per(1, "rack")] }
  repair = lopsided().repair(key, ["a11", "a12", "a21", "b11", "b12"], rule)
  expect repair.steps is [:add(_), :remove(name)] and name.starts_with("a1")
  expect repair.after is :partial(_, unmet) and unmet == [:crowded("rack", ["b", "1"], 1, 2)]
}

test "with nothing to copy from, a repair is refused" {
  var tree = grid(2, 2, 2)
  tree.mark_down("a11")
  expect tree.repair("k", ["a11", "gone"], two_regions) fails NoWorkingCopy {}
  expect tree.repair("k", [], two_regions) fails NoWorkingCopy {}
}

const undrained = Keys { has_draining: false }
const small_undrained = Keys { ..undrained, are_small: true }

test "following the steps never loses data, and leaves nothing more to do" (seed: u64) {
  for_keys(seed, undrained, (world, holders) => {
    repair = world.tree().repair(world.key, holders, world.rule)
    _ = follow_safely(world, holders, repair)
    expect world.tree().repair(world.key, repair.after.devices(), world.rule).steps == []
  })
}

test "a repair meets the rule if any devices could, and makes the fewest new copies" (seed: u64) {
  for_keys(seed, small_undrained, (world, holders) => {
    working = world.working(holders)
    repair = world.tree().repair(world.key, holders, world.rule)
    solutions = world.candidates().filter(set => world.is_met_by(set))
    expect (repair.after is :complete(_)) == world.is_met_by(repair.after.devices())
    expect (repair.after is :complete(_)) == not solutions.is_empty()

    fewest = solutions.map(set => set.count(name => not working.has(name))).min() else return
    if fewest == 0 or not world.limits_a_wider_level_than_it_spreads() {
      expect repair.steps.count(step => step is :add(_)) == fewest
    }
  })
}

test "a repair makes all the copies it can, and as many domains as the limits allow" (seed: u64) {
  for_keys(seed, small_undrained, (world, holders) => {
    working = world.working(holders)
    repair = world.tree().repair(world.key, holders, world.rule)
    after = repair.after.devices()
    expect min(working.size, world.rule.copies) <= after.size <= world.rule.copies
    for rival in world.candidates().filter(set => world.keeps_limits(set)) {
      expect rival.size <= after.size and world.is_as_spread(after, rival)
    }

    // A key that's left short has no device that it could add without crowding a domain.
    if after.size < world.rule.copies {
      expect world.up().all(name => after.has(name) or world.is_crowded_by(name, after + [name]))
    }
  })
}

test "a repair keeps the spread that the key had, as far as the rule asks for it" (seed: u64) {
  for_keys(seed, undrained, (world, holders) => {
    working = world.working(holders)
    repair = world.tree().repair(world.key, holders, world.rule)
    expect world.is_as_spread(repair.after.devices(), working)
  })
}

test "removing other copies instead would never leave a key less crowded" (seed: u64) {
  for_keys(seed, Keys { ..small_undrained, holders: [:most_devices] }, (world, holders) => {
    after = world.tree().repair(world.key, holders, world.rule).after.devices()

    // The rivals are made of the copies that there are once the additions are done.
    no_copy = world.up().filter(name => not holders.has(name) and not after.has(name))
    for rival in World { ..world, down: world.down + no_copy }.candidates() {
      if rival.size == after.size and world.is_as_spread(rival, after) {
        expect not world.is_less_crowded(rival, after)
      }
    }
  })
}

test "a repair doesn't depend on a device that it doesn't use, or on the holders' order" (
  seed: u64,
) {
  for_keys(seed, undrained, (world, holders) => {
    var tree = world.tree()
    repair = tree.repair(world.key, holders, world.rule)

    // These are in the tree's order, and not the holders'.
    working = world.up().filter(name => holders.has(name))
    before = tree.repair(world.key, working, world.rule)
    expect before.after.devices().sorted() == repair.after.devices().sorted()

    for name in world.up() {
      if working.has(name) or before.steps.has(:add(name)) { continue }
      tree.mark_down(name)
      expect tree.repair(world.key, working, world.rule) == before
    }
  })
}

test "repairs follow the key's placement as a device goes down and comes back" (seed: u64) {
  for world in small_worlds(seed) {
    var tree = world.tree()
    original = tree.place(world.key, world.rule).devices()
    if original.size < 2 or world.limits_a_wider_level_than_it_spreads() { continue }
    for name in original {
      tree.mark_down(name)
      mended = tree.repair(world.key, original, world.rule).after.devices()
      expect mended.sorted() == tree.place(world.key, world.rule).devices().sorted()

      tree.mark_up(name)
      restored = tree.repair(world.key, mended + [name], world.rule).after.devices()

      // If the rule's limits left the key short of copies, the stand-in is too useful to remove.
      expected = if original.size == world.rule.copies { original } else { mended + [name] }
      expect restored.sorted() == expected.sorted()
    }
  }
}
