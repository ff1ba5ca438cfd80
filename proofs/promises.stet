// The promises that compare two calls.
part of replicas

// Marking a device as down or draining never disturbs a key that had no copy there.
fn place_before_and_after(
  tree: Tree,
  name: Text,
  drains: Bool,
  key: [u8],
  rule: Rule,
) -> (Placement, Placement) {
  claim succeeds == (tree.has(name) and rule.makes_sense(tree.layout.levels))
  claim if succeeds and not result.0.devices().has(name) { result.1 == result.0 }

  var later = copy tree
  if drains { later.mark_draining(name) } else { later.mark_down(name) }
  place_with_and_without(tree, later, name, key, rule)
}

fn place_with_and_without(
  tree: Tree,
  later: Tree,
  name: Text,
  key: [u8],
  rule: Rule,
) -> (Placement, Placement) {
  proved require later.differs_only_at(name, tree), tree.has(name), not later.takes_copies(name)
  claim succeeds == rule.makes_sense(tree.layout.levels)
  claim if succeeds and not result.0.devices().has(name) { result.1 == result.0 }

  before = tree.place(key, rule)
  after = later.place(key, rule)
  if not before.devices().has(name) {
    (hash, plan) = (race.hash_key(key), Plan.new(rule, tree.layout.levels))
    chosen = descent.choose(tree.layout, tree.alive, hash, plan)
    proof unchosen_device_is_ignored(tree, later, name, hash, plan)
    prove descent.choose(later.layout, later.alive, hash, plan) == chosen
    proof unplaced_device_is_ignored(tree, later, name, chosen, rule)
  }

  (before, after)
}

// Nor does marking it as down change the key's repair, unless that would have put a new copy there.
fn repair_before_and_after(
  tree: Tree,
  name: Text,
  key: [u8],
  holders: [Text],
  rule: Rule,
) -> (Repair, Repair) {
  proved require not holders.has(name)
  claim succeeds == (tree.has(name) and tree.repair(key, holders, rule) returns _)
  claim if succeeds and not result.0.steps.has(:add(name)) { result.1 == result.0 }

  before = tree.repair(key, holders, rule)
  var later = copy tree
  later.mark_down(name)
  after = later.repair(key, holders, rule)
  if not before.steps.has(:add(name)) {
    (hash, plan) = (race.hash_key(key), Plan.new(rule, tree.layout.levels))
    proof unnamed_device_is_ignored(tree, later, name, holders)
    ranked = mending.rank(tree.working(holders), tree.draining, tree.layout, hash)
    passed = mending.choose(ranked, tree.layout, tree.alive, hash, plan)
    proof passes.answer_has_no_extra(passes.decided(tree.search(hash, plan, ranked)))
    chosen = settling.settled(passed, ranked, tree.draining, tree.layout, tree.alive, hash, plan)
    proof repair_is_of_the_chosen(tree, key, holders, rule, plan, passed, chosen)
    prove not before.after.devices().has(name)
    prove not tree.is_among(name, chosen)
    passed_later = mending.choose(ranked, later.layout, later.alive, hash, plan)
    proof unsettled_device_is_ignored(tree, later, name, hash, plan, ranked)
    prove passed_later == passed
    prove settling.settled(passed, ranked, later.draining, later.layout, later.alive, hash, plan)
      == chosen
    proof repair_is_of_the_chosen(later, key, holders, rule, plan, passed, chosen)
    proof unused_device_is_ignored(tree, later, name, tree.working(holders), chosen, rule)
  }

  (before, after)
}

// If a new placement is complete, a rebalance ends on it from any holders. Otherwise it's a repair.
pub proof fn rebalance_follows_placement(tree: Tree, key: [u8], holders: [Text], rule: Rule) {
  claim if tree.place(key, rule) returns placement
      and tree.rebalance(key, holders, rule) returns moves {
    if placement is :complete(_) {
      moves.after == placement
    } else {
      tree.repair(key, holders, rule) returns repair and moves == repair
    }
  }
}

// Every addition of a repair or a rebalance has a device to copy from.
pub proof fn additions_have_sources(
  tree: Tree,
  key: [u8],
  holders: [Text],
  rule: Rule,
  name: Text,
) {
  claim if tree.repair(key, holders, rule) returns moves and moves.steps.has(:add(name)) {
    tree.source_for(moves, name) returns source and tree.is_up(source)
  }

  claim if tree.rebalance(key, holders, rule) returns moves and moves.steps.has(:add(name)) {
    tree.source_for(moves, name) returns source and tree.is_up(source)
  }
}

// So does every addition of a rebalance with a limit.
pub proof fn limited_additions_have_sources(
  tree: Tree,
  key: [u8],
  holders: [Text],
  rule: Rule,
  limit: Limit,
  name: Text,
) {
  claim if tree.rebalance_up_to(key, holders, rule, limit) returns moves
      and moves.steps.has(:add(name)) {
    tree.source_for(moves, name) returns source and tree.is_up(source)
  }
}

// A placement, new or repaired, reports the very list that an audit of its devices would.
pub proof fn reports_match_audits(tree: Tree, key: [u8], holders: [Text], rule: Rule) {
  claim if tree.place(key, rule) returns placement { tree.matches_audit(placement, rule) }
  claim if tree.repair(key, holders, rule) returns repair { tree.matches_audit(repair.after, rule) }
}

// No claim on a public call may use this. It calls ordinary code, which stalls an importer's
// proofs.
spec fn Tree.matches_audit(self, placement: Placement, rule: Rule) -> Bool {
  match placement {
    :complete(devices) => @audit(devices, rule) returns []
    :partial(devices, unmet) =>
      not unmet.is_empty() and @audit(devices, rule) returns found and found == unmet
  }
}

proof fn answer_is_best(
  tree: Tree,
  key: u64,
  plan: Plan,
  ranked: [Size],
  holders: [Text],
  rule: Rule,
  devices: [Size],
) {
  spec search = passes.decided(tree.search(key, plan, ranked))
  spec copies = counting.declared(tree.layout, devices)
  spec levels = tree.layout.levels

  require passes.is_answer(search, rule, devices)
  require every name in holders {
    if tree.is_up(name) { tree.is_among(name, ranked) }
  }

  claim tree.has_no_better_rival(holders, copies, rule)
  claim if tree.can_meet_with(holders, rule) { rule.is_met(copies, levels) }

  prove every rival: List<Text> {
    if tree.spares_draining(rival, holders) { passes.may_choose(search, tree.up_among(rival)) }
  }

  prove every rival: List<Text> {
    if tree.spares_draining(rival, holders) and rule.keeps_limits(tree.copies_on(rival), levels) {
      rule.is_as_close(copies, tree.copies_on(rival), levels)
    }
  } by {
    passes.answer_matches_rival(search, rule, devices, tree.up_among(rival))
  }

  prove every rival: List<Text> {
    if tree.spares_draining(rival, holders) and rule.is_met(tree.copies_on(rival), levels) {
      rule.is_met(copies, levels)
    }
  } by {
    passes.answer_meets_rule(search, rule, devices, tree.up_among(rival))
  }
}

// This looks inside a repair once, which the prover can't afford to do in a longer proof.
proof fn repair_is_of_the_chosen(
  tree: Tree,
  key: [u8],
  holders: [Text],
  rule: Rule,
  plan: Plan,
  passed: [Size],
  chosen: [Size],
) {
  spec hash = race.hash_key(key)
  spec working = tree.working(holders)
  spec ranked = mending.rank(working, tree.draining, tree.layout, hash)

  require max(key.size, holders.size) <= 1 << 48
  require Plan.new(rule, tree.layout.levels) returns made and identical(made, plan)
  require passed == mending.choose(ranked, tree.layout, tree.alive, hash, plan)
  require passed.size <= plan.limits[0], tree.are_up(chosen)
  require chosen
    == settling.settled(passed, ranked, tree.draining, tree.layout, tree.alive, hash, plan)

  claim if tree.repair(key, holders, rule) returns repair {
    tree.repair_between(working, chosen, rule) returns same and identical(same, repair)
  }
}

proof fn unchosen_device_is_ignored(tree: Tree, later: Tree, name: Text, key: u64, plan: Plan) {
  spec last = tree.layout.levels.size + 1
  spec chosen = tree.search(key, plan, []).chosen(last)

  require later.differs_only_at(name, tree), tree.has(name), not later.takes_copies(name)
  require not tree.is_among(name, chosen)

  claim later.search(key, plan, []).chosen(last) == chosen

  lost = tree.layout.positions.get(name) else return

  // The two searches see the same devices, but for this one.
  only_one_leaf_differs(tree, later, name, lost)
  favorites.unchosen_device_is_ignored(
    tree.search(key, plan, []),
    later.search(key, plan, []),
    last,
    lost,
  )
}

proof fn unsettled_device_is_ignored(
  tree: Tree,
  later: Tree,
  name: Text,
  key: u64,
  plan: Plan,
  holders: [Size],
) {
  spec last = tree.layout.levels.size + 1
  spec before = tree.search(key, plan, holders)
  spec after = later.search(key, plan, holders)

  require later.differs_only_at(name, tree), tree.has(name), not later.takes_copies(name)
  require later.draining == tree.draining, passes.is_valid(before)
  require not tree.is_among(name, holders),
    not tree.is_among(name, tree.repaired(key, plan, holders))
  require passes.may_choose(after, passes.decided(after).chosen(last))

  claim passes.decided(after).chosen(last) == passes.decided(before).chosen(last)
  claim later.repaired(key, plan, holders) == tree.repaired(key, plan, holders)

  lost = tree.layout.positions.get(name) else return
  only_one_leaf_differs(tree, later, name, lost)
  passes.unchosen_device_is_ignored(before, after, lost)
  settling.unused_device_is_ignored(
    settling.Settling { search: before, draining: tree.draining },
    settling.Settling { search: after, draining: later.draining },
    passes.decided(before).chosen(last),
    lost,
  )
}

proof fn only_one_leaf_differs(tree: Tree, later: Tree, name: Text, lost: Size) {
  spec layout = tree.layout

  require later.differs_only_at(name, tree), not later.takes_copies(name)
  require layout.positions.get(name) == lost

  claim favorites.loses_only(layout, tree.alive, later.alive, lost)

  first_leaf = layout.leaf(0)
  prove every leaf in first_leaf..tree.alive.size {
    later.alive[leaf] == (tree.alive[leaf] and leaf != first_leaf + lost)
  } by {
    // This step names each leaf's device, which the prover is slow to do by itself.
    prove layout.leaf(leaf - first_leaf) == leaf
  }
}

proof fn unplaced_device_is_ignored(
  tree: Tree,
  later: Tree,
  name: Text,
  devices: [Size],
  rule: Rule,
) {
  require later.differs_only_at(name, tree), not tree.is_among(name, devices)
  require tree.are_up(devices), later.are_up(devices)
  claim if tree.placement(devices, rule) returns before
      and later.placement(devices, rule) returns after {
    after == before
  }
}

proof fn unused_device_is_ignored(
  tree: Tree,
  later: Tree,
  name: Text,
  working: [Size],
  chosen: [Size],
  rule: Rule,
) {
  require later.differs_only_at(name, tree), not tree.is_among(name, chosen)
  require tree.are_up(working), later.are_up(working)
  require tree.are_up(chosen), later.are_up(chosen)
  claim if tree.repair_between(working, chosen, rule) returns before
      and later.repair_between(working, chosen, rule) returns after {
    after == before
  }

  regrouped =
    working.filter(device => chosen.has(device)) + chosen.filter(device => not working.has(device))
  regrouping_keeps_all(working, chosen, regrouped)
  unplaced_device_is_ignored(tree, later, name, regrouped, rule)
}

proof fn unnamed_device_is_ignored(tree: Tree, later: Tree, name: Text, names: [Text]) {
  require later.differs_only_at(name, tree), not names.has(name)
  claim later.up_among(names) == tree.up_among(names)

  if not names.is_empty() {
    unnamed_device_is_ignored(tree, later, name, names[..names.size - 1])
  }
}

proof fn names_lead_back(tree: Tree, devices: [Size], names: [Text]) {
  require tree.are_up(devices), tree.are_named(devices, names)
  claim tree.up_among(names) == devices

  last = names.size - 1
  if last >= 0 { names_lead_back(tree, devices[..last], names[..last]) }
}

spec fn Tree.search(self, key: u64, plan: Plan, holders: [Size]) -> Search {
  Search { layout: @layout, alive: @alive, key, plan, holders, spares_crowded: false }
}

// Returns the devices that a repair ends on.
spec fn Tree.repaired(self, key: u64, plan: Plan, holders: [Size]) -> [Size] {
  search = @search(key, plan, holders)
  passed = passes.decided(search).chosen(@layout.levels.size + 1)
  settling.Settling { search, draining: @draining }.settled(passed)
}

// The same devices make the same tree, or the same error, in whatever order they're declared.
pub proof fn order_is_ignored(levels: [Text], devices: [Device], shuffled: [Device]) {
  require is_permutation(devices, shuffled)
  claim if Tree.new(levels, devices) returns tree { identical(Tree.new(levels, shuffled), tree) }
  claim if Tree.new(levels, devices) fails error {
    Tree.new(levels, shuffled) fails other and other == error
  }

  (first, second) = (devices.sorted(), shuffled.sorted())
  prove every i in 1..second.size { not second[i] < second[i - 1] }

  // No two devices tie, so they have only one sorted order.
  prove every a in second {
    every b in second { a < b or b < a or identical(a, b) }
  }

  layouts.sorting_orders_every_pair(devices)
  permutation_sorted(first, second, (a, b) => a < b)
}

proof fn regrouping_keeps_all(working: [Size], chosen: [Size], regrouped: [Size]) {
  require layouts.is_distinct(working), layouts.is_distinct(chosen)
  require regrouped
    == working.filter(device => chosen.has(device))
      + chosen.filter(device => not working.has(device))
  claim layouts.is_distinct(regrouped)
  claim every device: Size { regrouped.has(device) == chosen.has(device) }
  claim is_permutation(regrouped, chosen)

  prove every device: Size { regrouped.count_of(device) == chosen.count_of(device) }
}
