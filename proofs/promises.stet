// The promises that compare two calls.
part of replicas

// Marking a device as down never disturbs a key that had no copy there.
fn place_before_and_after(tree: Tree, name: Text, key: [u8], rule: Rule) -> (Placement, Placement) {
  claim succeeds == (tree.has(name) and rule.makes_sense(tree.layout.levels))
  claim if succeeds and not result.0.devices().has(name) { result.1 == result.0 }

  before = tree.place(key, rule)
  var later = copy tree
  later.mark_down(name)
  after = later.place(key, rule)
  if tree.layout.positions.get(name) is some(lost) and not before.devices().has(name) {
    passes = Plan.new(rule, tree.layout.levels)
    proof favorites.unchosen_device_is_ignored(
      tree.layout,
      tree.alive,
      later.alive,
      race.hash_key(key),
      passes,
      tree.layout.levels.size + 1,
      lost,
    )

    prove after.devices() == before.devices()
    prove later.working(after.devices()) == tree.working(before.devices())
  }

  (before, after)
}

// The same devices make the same tree, or the same error, in whatever order they're declared.
pub proof fn order_is_ignored(levels: [Text], devices: [Device], shuffled: [Device]) {
  require is_permutation(devices, shuffled)
  claim if Tree.new(levels, devices) returns tree { identical(Tree.new(levels, shuffled), tree) }
  claim if Tree.new(levels, devices) fails error {
    Tree.new(levels, shuffled) fails other and other == error
  }

  (first, second) = (devices.sorted(), shuffled.sorted())
  prove is_permutation(first, second)
  prove every i in 1..second.size { not second[i] < second[i - 1] }
  prove every a in second {
    every b in second { a < b or b < a or identical(a, b) }
  }

  prove every i in 1..first.size { not first[i] < first[i - 1] }
  prove every i in 0..first.size {
    every j in 0..i { not first[i] < first[j] }
  }

  permutation_sorted(first, second, (a, b) => a < b)
}

proof fn regrouping_keeps_all(working: [Size], chosen: [Size], regrouped: [Size]) {
  require layouts.is_distinct(working), layouts.is_distinct(chosen)
  require regrouped
    == working.filter(device => chosen.has(device))
      + chosen.filter(device => not working.has(device))
  claim layouts.is_distinct(regrouped)
  claim every device: Size { regrouped.has(device) == chosen.has(device) }
  claim regrouped.size >= chosen.size

  pigeonhole(chosen, device => device, regrouped)
}
