// Why losing a device changes nothing for a key that doesn't use it. A device is lost when it stops
// taking new copies. Each `loss_keeps_` lemma, here or elsewhere, is named for what stays the same.
part of replicas

fn place_with_and_without(
  tree: Tree,
  later: Tree,
  name: Text,
  key: [u8],
  rule: Rule,
) -> (Placement, Placement) {
  proved require later.differs_only_at(name, tree), tree.has(name), not later.takes_copies(name)
  claim succeeds == rule.makes_sense(tree.layout.levels)
  claim if succeeds and not result.0.devices().has(name) { result.1 == result.0 }

  before = tree.place(key, rule)
  after = later.place(key, rule)
  if not before.devices().has(name) {
    (hash, plan) = (race.hash_key(key), Plan.new(rule, tree.layout.levels))
    chosen = descent.choose(tree.layout, tree.alive, hash, plan)
    proof loss_keeps_placed_devices(tree, later, name, hash, plan)
    prove descent.choose(later.layout, later.alive, hash, plan) == chosen
    proof loss_keeps_report(tree, later, name, chosen, rule)
  }

  (before, after)
}

// This looks inside a repair once, which the prover can't afford to do in a longer proof.
proof fn repair_is_of_the_chosen(
  tree: Tree,
  key: [u8],
  holders: [Text],
  rule: Rule,
  job: Job,
  chosen: [Size],
) {
  spec working = tree.working(holders)

  require max(key.size, holders.size) <= 1 << 48
  require tree.job(key, working, rule) returns made and identical(made, job)
  require chosen == job.outcome(tree.alive), tree.are_up(chosen)

  claim if tree.repair(key, holders, rule) returns repair {
    tree.repair_between(working, chosen, rule) returns same and identical(same, repair)
  }
}

proof fn loss_keeps_placed_devices(tree: Tree, later: Tree, name: Text, key: u64, plan: Plan) {
  spec chosen = tree.search(key, plan, []).answer()

  require later.differs_only_at(name, tree), tree.has(name), not later.takes_copies(name)
  require not tree.is_among(name, chosen)

  claim later.search(key, plan, []).answer() == chosen

  lost = tree.layout.positions.get(name) else return

  // The two searches see the same devices, but for this one.
  only_one_leaf_differs(tree, later, name, lost)
  (before, after) = (tree.search(key, plan, []), later.search(key, plan, []))
  favorites.loss_keeps_passes(before, after, :limits_first, tree.layout.levels.size + 1, lost)
}

proof fn loss_keeps_repaired_devices(tree: Tree, later: Tree, name: Text, job: Job) {
  spec after = job.search(later.alive)

  require later.differs_only_at(name, tree), tree.has(name), not later.takes_copies(name)
  require identical(job.layout, tree.layout), passes.may_choose(after, after.answer())
  require not tree.is_among(name, job.holders), not tree.is_among(name, job.outcome(tree.alive))

  claim job.outcome(later.alive) == job.outcome(tree.alive)

  lost = tree.layout.positions.get(name) else return
  only_one_leaf_differs(tree, later, name, lost)
  repairs.loss_keeps_outcome(job, tree.alive, later.alive, lost)
}

proof fn only_one_leaf_differs(tree: Tree, later: Tree, name: Text, lost: Size) {
  spec layout = tree.layout

  require later.differs_only_at(name, tree), not later.takes_copies(name)
  require layout.positions.get(name) == lost

  claim favorites.loses_only(layout, tree.alive, later.alive, lost)

  first_leaf = layout.leaf(0)
  prove every leaf in first_leaf..tree.alive.size {
    later.alive[leaf] == (tree.alive[leaf] and leaf != first_leaf + lost)
  } by {
    // This step names each leaf's device, which the prover is slow to do by itself.
    prove layout.leaf(leaf - first_leaf) == leaf
  }
}

proof fn loss_keeps_report(tree: Tree, later: Tree, name: Text, devices: [Size], rule: Rule) {
  require later.differs_only_at(name, tree), not tree.is_among(name, devices)
  require tree.are_up(devices), later.are_up(devices)
  claim if tree.placement(devices, rule) returns before
      and later.placement(devices, rule) returns after {
    after == before
  }
}

proof fn loss_keeps_steps(
  tree: Tree,
  later: Tree,
  name: Text,
  working: [Size],
  chosen: [Size],
  rule: Rule,
) {
  require later.differs_only_at(name, tree), not tree.is_among(name, chosen)
  require tree.are_up(working), later.are_up(working)
  require tree.are_up(chosen), later.are_up(chosen)
  claim if tree.repair_between(working, chosen, rule) returns before
      and later.repair_between(working, chosen, rule) returns after {
    after == before
  }

  regrouped =
    working.filter(device => chosen.has(device)) + chosen.filter(device => not working.has(device))
  regrouping_keeps_all(working, chosen, regrouped)
  loss_keeps_report(tree, later, name, regrouped, rule)
}

proof fn loss_keeps_working_copies(tree: Tree, later: Tree, name: Text, names: [Text]) {
  require later.differs_only_at(name, tree), not names.has(name)
  claim later.up_among(names) == tree.up_among(names)

  if not names.is_empty() {
    loss_keeps_working_copies(tree, later, name, names[..names.size - 1])
  }
}
