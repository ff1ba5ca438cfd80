import replicas { NoSource, Repair, Rule, UnknownDevice }
import ./generators { Keys, for_keys }
import ./steps { steps_in_words }
import ./trees { apart, four, grid, six }

test "a copy crosses to a new region once, and the next is made from that one" {
  tree = six()
  expect steps_in_words(tree, tree.rebalance("k7", ["u1", "e1", "e2"], apart))
    == "add s1 from u1, add s2 from s1, remove e1, remove e2"
  expect steps_in_words(tree, tree.rebalance("k7", ["u1", "e1", "e2", "s1"], apart))
    == "add s2 from s1, remove e1, remove e2"
}

test "a copy is made in its own region if it can be, and a draining device is a source" {
  var tree = four()
  tree.mark_draining("e1")
  expect steps_in_words(tree, tree.rebalance("k1", ["e1", "u2", "e2"], apart))
    == "add u1 from u2, remove e1"
  expect steps_in_words(tree, tree.rebalance("k1", ["e1"], Rule { copies: 1 }))
    == "add u2 from e1, remove e1"
}

test "a repair names its sources too" {
  var tree = four()
  for name in ["u1", "u2"] { tree.mark_draining(name) }
  expect steps_in_words(tree, tree.repair("k1", ["u2", "e2"], apart)) == "add e1 from e2"
  expect steps_in_words(tree, tree.rebalance("k1", ["u2", "e2"], apart)) == "add e1 from e2"
}

test "a source that has gone down is still named, until the steps are worked out again" {
  var tree = six()
  holders: List<Text> = ["u1", "e1", "e2"]
  stale = tree.rebalance("k7", holders, apart)
  tree.mark_down("u1")
  expect tree.source_for(stale, "s1") == "u1"

  fresh = tree.rebalance("k7", holders, apart)
  expect steps_in_words(tree, fresh) == "add s1 from e1, add s2 from s1, remove e2"
  expect fresh.after == :complete(["s1", "e1", "s2"])
}

fn source_of_a11(take sources: List<Text>) -> Text {
  grid(2, 2, 3).source_for(Repair { sources, steps: [:add("a11")], after: :complete([]) }, "a11")
}

test "the longest start of a path wins, and then the first" {
  expect source_of_a11(["b11", "a21", "a13", "a12"]) == "a13"
  expect source_of_a11(["b11", "a22", "a21"]) == "a22"

  // A rack of the same name in another region is no nearer.
  expect source_of_a11(["b21", "b11"]) == "b21"
}

test "there's no source for what isn't an addition, or for another tree's devices" {
  larger = six()
  rebalance = larger.rebalance("k7", ["u1", "e1", "e2"], apart)
  name = each("u1", "e1", "u2", "gone")
  expect larger.source_for(rebalance, name) fails NoSource { name }
  expect four().source_for(rebalance, "s1") fails UnknownDevice { name: "s1" }
  expect source_of_a11([]) fails NoSource { name: "a11" }
}

test "each addition is made from the nearest copy that there is by then" (seed: u64) {
  for_keys(seed, Keys {}, (world, holders) => {
    tree = world.tree()
    repair = tree.repair(world.key, holders, world.rule)
    for answer in [repair, tree.rebalance(world.key, holders, world.rule)] {
      var held = world.working(holders)
      for step in answer.steps {
        :add(name) = step else continue
        expect tree.source_for(answer, name) == world.nearest(name, held)
        held.push(name)
      }
    }
  })
}
