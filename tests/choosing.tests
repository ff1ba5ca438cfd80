// Which copies a repair keeps and makes, when the rule doesn't settle that by itself.
import random
import replicas { NoWorkingCopy, Repair, Rule, RuleError, Tree, TreeError, UnknownDevice }
import ./generators { Keys, for_keys, uneven_key }
import ./trees { tree_of }
import ./worlds { World }

// A new placement is partial in each of these cases, so a rebalance has to give the same answer.
fn repaired(tree: Tree, key: Str, holders: [Text], rule: Rule) -> Repair {
  repair = tree.repair(key, holders, rule)
  expect tree.rebalance(key, holders, rule) == repair
  repair
}

test "a draining copy that the rule doesn't need goes before a healthy one" {
  var tree = tree_of(["e1 eu a", "e2 eu a", "e3 eu b", "u1 us a"])
  for name in ["e3", "u1"] { tree.mark_draining(name) }
  rule = Rule { copies: 3, spread: [:at_least(2, "rack"), :at_most_per(2, "region")] }
  for n in 0..1000 {
    repair = repaired(tree, "k{n}", ["e1", "e2", "e3", "u1"], rule)
    expect repair.steps == [:remove("e3")] and repair.after == :complete(["e1", "e2", "u1"])
  }
}

test "if either of two regions has to be crowded, the draining copy goes" {
  var tree = tree_of(["e1 eu a", "e2 eu a", "e3 eu b", "u1 us a", "u2 us a", "u3 us b"])
  for name in ["u2", "u3"] { tree.mark_draining(name) }
  rule = Rule { copies: 5, spread: [:at_most_per(2, "region")] }
  for n in 0..1000 {
    repair = repaired(tree, "k{n}", ["e1", "e2", "e3", "u1", "u2", "u3"], rule)
    expect repair.steps == [:remove("u2")]
    expect repair.after
      == :partial(["e1", "e2", "e3", "u1", "u3"], [:crowded("region", ["eu"], 2, 3)])
  }
}

test "the only copy in a rack stays, if that meets an \"at least\" with no more crowding" {
  devices = ["e1 eu x a", "e2 eu x b", "e3 eu y a", "u1 us x a", "u2 us x a"]
  tree = tree_of(devices, ["region", "zone", "rack"])
  rule = Rule { copies: 4, spread: [:at_least(4, "rack"), :at_most_per(1, "zone")] }
  repair = repaired(tree, "k1", ["e1", "e2", "u1", "u2"], rule)
  expect repair.steps == [:add("e3"), :remove("u2")] and tree.source_for(repair, "e3") == "e1"
  expect repair.after == :partial(["e1", "e2", "u1", "e3"], [:crowded("zone", ["eu", "x"], 1, 2)])
}

test "a key that has to be crowded keeps as many racks as it can" {
  tree = tree_of(["e1 eu a", "e2 eu a", "e3 eu b", "e4 eu c"])
  rule = Rule { copies: 3, spread: [:at_most_per(2, "region")] }
  holders: List<Text> = ["e1", "e2", "e3", "e4"]
  repair = repaired(tree, "k11", holders, rule)
  expect repair.steps == [:remove("e1")]
  expect repair.after == :partial(["e2", "e3", "e4"], [:crowded("region", ["eu"], 2, 3)])
  for n in 0..1000 {
    expect repaired(tree, "k{n}", holders, rule).steps is [:remove("e1" | "e2")]
  }
}

test "spread that the rule doesn't ask for isn't worth a copy" {
  tree = tree_of(["e1 eu a", "e2 eu b", "e3 eu c", "u1 us a", "u2 us a", "u3 us b"])
  rule = Rule { copies: 5, spread: [:at_least(4, "rack"), :at_most_per(2, "region")] }
  holders: List<Text> = ["e1", "e2", "e3", "u1", "u2"]
  for n in 0..1000 {
    repair = repaired(tree, "k{n}", holders, rule)
    expect repair.steps == []
    expect repair.after == :partial(holders, [:crowded("region", ["eu"], 2, 3)])

    // Nor is it when the key has another copy to drop.
    larger = tree_of(["e1 eu a", "e2 eu b", "e3 eu c", "u1 us a", "u2 us a", "u3 us b", "u4 us a"])
    expect repaired(larger, "k{n}", holders + ["u4"], rule).steps is [:remove("u1" | "u2" | "u4")]
  }
}

test "a repair that can't meet the rule still makes a copy to be less crowded" {
  tree = tree_of(["e1 eu", "e2 eu", "e3 eu", "u1 us"], ["region"])
  rule = Rule { copies: 3, spread: [:at_most_per(1, "region")] }
  expect repaired(tree, "k0", ["e1", "e2", "e3"], rule).steps == [:add("u1"), :remove("e3")]
}

test "a crowded key keeps a draining copy that's alone in its rack, but no other key does" {
  var tree = tree_of(["e1 eu a", "e2 eu a", "e3 eu b"])
  tree.mark_draining("e3")
  holders: List<Text> = ["e1", "e2", "e3"]
  repair = tree.repair("k0", holders, Rule { copies: 2, spread: [:at_most_per(1, "region")] })
  expect repair.steps == [:remove("e1")]
  expect repair.after == :partial(["e2", "e3"], [:crowded("region", ["eu"], 1, 2)])

  roomy = Rule { copies: 2, spread: [:at_most_per(2, "region")] }
  for n in 0..1000 {
    expect tree.repair("k{n}", holders, roomy).steps == [:remove("e3")]
  }
}

test "two copies stay in one rack, if the only free rack is in their crowded region" (
  key: List<u8>,
) {
  tree = tree_of(["e1 eu a", "e2 eu a", "e3 eu b"])
  rule = Rule { copies: 2, spread: [:at_most_per(1, "region"), :at_most_per(1, "rack")] }
  repair = tree.repair(key, ["e1", "e2"], rule)
  expect repair.steps == []
  expect repair.after == :partial(
    ["e1", "e2"],
    [:crowded("region", ["eu"], 1, 2), :crowded("rack", ["eu", "a"], 1, 2)],
  )
}

// Runs a check on random keys that have about as many copies as they should, and their repairs.
fn for_repairs<E>(seed: u64, check: fn(World, [Text], Repair) fails E)
    fails E | NoWorkingCopy | RuleError | TreeError | UnknownDevice {
  for_keys(seed, Keys { holders: [:about_enough] }, (world, holders) => {
    check(world, holders, world.tree().repair(world.key, holders, world.rule))
  })

  var rng = random.new(seed)
  for _ in 0..20 {
    (world, holders) = uneven_key(edit rng)
    check(world, holders, world.tree().repair(world.key, holders, world.rule))
  }
}

test "keeping a removed copy in place of another would never be plainly better" (seed: u64) {
  for_repairs(seed, (world, holders, repair) => {
    after = repair.after.devices()
    for removed in holders.filter(name => not after.has(name)) {
      for kept in holders.filter(name => after.has(name)) {
        expect not world.is_plainly_better(after.filter(name => name != kept) + [removed], after)
      }
    }
  })
}

test "a repair that has steps ends closer to some part of the rule" (seed: u64) {
  for_repairs(seed, (world, holders, repair) => {
    expect repair.steps.is_empty() or world.is_closer_somewhere(repair.after.devices(), holders)
  })
}

// Making a repair and then dropping it, if it gained nothing, would break these.
test "a repair of a crowded key comes to rest, and ignores devices that it doesn't use" (
  seed: u64,
) {
  for_repairs(seed, (world, holders, repair) => {
    var tree = world.tree()
    expect tree.repair(world.key, repair.after.devices(), world.rule).steps == []
    for name in world.up() {
      if holders.has(name) or repair.steps.has(:add(name)) { continue }
      tree.mark_down(name)
      expect tree.repair(world.key, holders, world.rule) == repair
    }
  })
}
