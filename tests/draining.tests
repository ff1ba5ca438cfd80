import replicas { Repair, Rule, UnknownDevice }
import ./generators { Keys, for_keys }
import ./trees { apart, four, grid }
import ./worlds { World }

test "draining and being down never change each other" {
  var tree = four(), is_up = true, is_draining = false
  for _ in 0..3 {
    match each(0..4) {
      0 => {
        tree.mark_down("e1")
        is_up = false
      }
      1 => {
        tree.mark_up("e1")
        is_up = true
      }
      2 => {
        tree.mark_draining("e1")
        is_draining = true
      }
      else => {
        tree.clear_draining("e1")
        is_draining = false
      }
    }

    expect tree.is_up("e1") == is_up and tree.is_draining("e1") == is_draining
    expect tree.place("k1", apart).devices().has("e1") == (is_up and not is_draining)
    expect tree.audit(["e1"], Rule { copies: 1 }).is_empty() == is_up
  }
}

test "a device that isn't in the tree can't be drained, and isn't draining" {
  var tree = four()
  expect tree.mark_draining("z") fails UnknownDevice { name: "z" }
  expect tree.clear_draining("z") fails UnknownDevice { name: "z" }
  expect not tree.is_draining("z")
}

test "a new placement avoids a draining device, but a copy there still counts" {
  var tree = four()
  holders: List<Text> = ["e1", "u2", "e2"]
  expect tree.place("k1", apart) == :complete(holders)

  tree.mark_draining("e1")
  expect tree.place("k1", apart) == :complete(["u2", "e2", "u1"])
  expect tree.audit(holders, apart) == []
  expect tree.repair("k1", holders, apart).steps == []
}

test "a draining copy is the extra one" {
  var tree = four()
  tree.mark_draining("e1")
  expect tree.repair("k1", ["e1", "u2", "e2", "u1"], apart).steps == [:remove("e1")]

  tree.clear_draining("e1")
  expect tree.repair("k1", ["e1", "u2", "e2", "u1"], apart).steps == [:remove("u1")]
}

test "a repair uses a draining copy to meet the rule, but never makes one" {
  var tree = four()
  for name in ["u1", "u2"] { tree.mark_draining(name) }
  short = tree.place("k1", apart)
  expect short == :partial(["e1", "e2"], [:copies(3, 2), :too_few_domains("region", 2, 1)])
  expect tree.repair("k1", ["e1", "e2"], apart)
    == Repair { sources: ["e1", "e2"], steps: [], after: short }
  expect tree.repair("k1", ["u2", "e2"], apart)
    == Repair { sources: ["u2", "e2"], steps: [:add("e1")], after: :complete(["u2", "e2", "e1"]) }
}

test "of two copies that are as crowded, the draining one goes" (key: List<u8>) {
  var tree = grid(1, 3, 1)
  name = each("a11", "a21", "a31")
  tree.mark_draining(name)
  rule = Rule { copies: 2, spread: [:at_most_per(1, "region")] }
  expect tree.repair(key, ["a11", "a21", "a31"], rule).steps == [:remove(name)]
}

test "a new placement is as if the draining devices were down" (seed: u64) {
  for_keys(seed, Keys { includes_lost: true }, (world, holders) => {
    undrained = World { ..world, draining: [] }
    as_if = World { ..undrained, down: world.down + world.draining }
    expect world.tree().place(world.key, world.rule) == as_if.tree().place(world.key, world.rule)
    expect world.tree().audit(holders, world.rule) == undrained.tree().audit(holders, world.rule)
  })
}

test "a repair meets the rule if it can without a new draining copy" (seed: u64) {
  for_keys(seed, Keys { are_small: true }, (world, holders) => {
    repair = world.tree().repair(world.key, holders, world.rule)
    after = repair.after.devices()

    barred = world.draining.filter(name => not holders.has(name))
    rivals = World { ..world, down: world.down + barred }.candidates()
    solutions = rivals.filter(set => world.is_met_by(set))
    expect not after.any(name => barred.has(name))
    expect (repair.after is :complete(_)) == not solutions.is_empty()
    for rival in rivals.filter(set => world.keeps_limits(set)) {
      expect rival.size <= after.size and world.is_as_spread(after, rival)
    }

    if solutions.any(set => set.all(name => holders.has(name) and not world.draining.has(name))) {
      expect not after.any(name => world.draining.has(name))
    }

    fewest = solutions.map(set => set.count(name => not holders.has(name))).min() else return
    if fewest == 0 or not world.limits_a_wider_level_than_it_spreads() {
      expect repair.steps.count(step => step is :add(_)) == fewest
    }
  })
}

test "a repair with draining devices leaves nothing more to do, in any order of holders" (
  seed: u64,
) {
  for_keys(seed, Keys {}, (world, holders) => {
    tree = world.tree()
    after = tree.repair(world.key, holders, world.rule).after.devices()
    expect tree.repair(world.key, after, world.rule).steps == []
    expect tree.repair(world.key, holders.reversed(), world.rule).after.devices().sorted()
      == after.sorted()
  })
}
