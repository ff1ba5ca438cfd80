// The promises that don't fit in one call's claims, most of them because they compare two calls.
// They're here to be proved, and nothing runs them. The other files in this folder have the lemmas.
part of replicas

// The same devices make the same tree, or the same error, in whatever order they're declared.
pub proof fn order_is_ignored(levels: [Text], devices: [Device], shuffled: [Device]) {
  require is_permutation(devices, shuffled)
  claim if Tree.new(levels, devices) returns tree { identical(Tree.new(levels, shuffled), tree) }
  claim if Tree.new(levels, devices) fails error {
    Tree.new(levels, shuffled) fails other and other == error
  }

  (first, second) = (devices.sorted(), shuffled.sorted())
  prove every i in 1..second.size { not second[i] < second[i - 1] }

  // No two devices tie, so they have only one sorted order.
  prove every a in second {
    every b in second { a < b or b < a or identical(a, b) }
  }

  layouts.sorting_orders_every_pair(devices)
  permutation_sorted(first, second, (a, b) => a < b)
}

// Marking a device as down or draining never disturbs a key that had no copy there.
fn place_before_and_after(
  tree: Tree,
  name: Text,
  drains: Bool,
  key: [u8],
  rule: Rule,
) -> (Placement, Placement) {
  claim succeeds == (tree.has(name) and rule.makes_sense(tree.layout.levels))
  claim if succeeds and not result.0.devices().has(name) { result.1 == result.0 }

  var later = copy tree
  if drains { later.mark_draining(name) } else { later.mark_down(name) }
  place_with_and_without(tree, later, name, key, rule)
}

// Nor does marking it as down change the key's repair, unless that would have put a new copy there.
fn repair_before_and_after(
  tree: Tree,
  name: Text,
  key: [u8],
  holders: [Text],
  rule: Rule,
) -> (Repair, Repair) {
  proved require not holders.has(name)
  claim succeeds == (tree.has(name) and tree.repair(key, holders, rule) returns _)
  claim if succeeds and not result.0.steps.has(:add(name)) { result.1 == result.0 }

  before = tree.repair(key, holders, rule)
  var later = copy tree
  later.mark_down(name)
  after = later.repair(key, holders, rule)
  if not before.steps.has(:add(name)) {
    proof loss_keeps_working_copies(tree, later, name, holders)
    working = tree.working(holders)
    job = tree.job(key, working, rule)
    chosen = job.choose(tree.alive)
    proof repair_is_of_the_chosen(tree, key, holders, rule, job, chosen)
    prove not before.after.devices().has(name)
    chosen_later = job.choose(later.alive)
    proof loss_keeps_repaired_devices(tree, later, name, job)
    prove chosen_later == chosen
    proof repair_is_of_the_chosen(later, key, holders, rule, job, chosen)

    // The same devices make the same steps, and the same report.
    proof loss_keeps_steps(tree, later, name, working, chosen, rule)
  }

  (before, after)
}

// A repair prefers a key's copies in the order that the race reaches them, with draining ones last.
// If this claim were on `rank` itself, an importer's proofs couldn't use the one that's there.
fn rank_follows_the_race(
  devices: [Size],
  draining: [Bool],
  layout: Layout,
  key: u64,
) -> List<Size> {
  proved require draining.size == layout.devices.size
  proved require every device in devices { device < layout.devices.size }
  claim every at in 1..result.size {
    (earlier, later) = (result[at - 1], result[at])
    if draining[earlier] == draining[later] {
      favorites.time(layout, key, layout.leaf(earlier))
        <= favorites.time(layout, key, layout.leaf(later))
    } else {
      draining[later]
    }
  }

  repairs.rank(devices, draining, layout, key)
}

// A placement, new or repaired, reports the very list that an audit of its devices would.
pub proof fn reports_match_audits(tree: Tree, key: [u8], holders: [Text], rule: Rule) {
  claim if tree.place(key, rule) returns placement { tree.matches_audit(placement, rule) }
  claim if tree.repair(key, holders, rule) returns repair { tree.matches_audit(repair.after, rule) }
}

// No claim on a public call may use this. It calls ordinary code, which stalls an importer's
// proofs.
spec fn Tree.matches_audit(self, placement: Placement, rule: Rule) -> Bool {
  match placement {
    :complete(devices) => @audit(devices, rule) returns []
    :partial(devices, unmet) =>
      not unmet.is_empty() and @audit(devices, rule) returns found and found == unmet
  }
}

// If a new placement is complete, a rebalance ends on it from any holders. Otherwise it's a repair.
pub proof fn rebalance_follows_placement(tree: Tree, key: [u8], holders: [Text], rule: Rule) {
  claim if tree.place(key, rule) returns placement
      and tree.rebalance(key, holders, rule) returns moves {
    if placement is :complete(_) {
      moves.after == placement
    } else {
      tree.repair(key, holders, rule) returns repair and moves == repair
    }
  }
}

// A limit changes nothing unless it's exceeded. If it is, the answer makes the first additions, and
// only removes copies that it would have without a limit.
pub proof fn limit_only_holds_back(
  tree: Tree,
  key: [u8],
  holders: [Text],
  rule: Rule,
  limit: Limit,
) {
  claim if tree.rebalance(key, holders, rule) fails error {
    tree.rebalance_up_to(key, holders, rule, limit) fails same and same == error
  }

  claim if tree.rebalance(key, holders, rule) returns whole
      and tree.rebalance_up_to(key, holders, rule, limit) returns moves {
    additions = additions_in(whole.steps)
    if additions.size <= limit {
      moves == whole
    } else {
      additions_in(moves.steps) == additions[..limit] and every name: Text {
        if moves.steps.has(:remove(name)) { whole.steps.has(:remove(name)) }
      }
    }
  }
}

// Rebalancing again and again reaches a complete placement, within a round for each of the rule's
// copies, and makes the same new copies in the same order as one rebalance without a limit.
// This returns where the last round ended, and the devices that got a copy on the way.
fn rebalance_in_rounds(
  tree: Tree,
  key: [u8],
  holders: [Text],
  rule: Rule,
  limit: Limit,
) -> (Placement, List<Text>) {
  proved require limit >= 1
  claim succeeds == (tree.rebalance(key, holders, rule) returns _)
  claim if succeeds and tree.place(key, rule) returns placement and placement is :complete(_) {
    result.0 == placement
  }

  claim if succeeds
      and tree.place(key, rule) returns :complete(_)
      and tree.rebalance(key, holders, rule) returns whole {
    result.1 == additions_in(whole.steps)
  }

  placement = tree.place(key, rule)
  spec goal = placement.devices()
  var moves = tree.rebalance_up_to(key, holders, rule, limit)
  var made = moves.steps.filter_map(step => step.added())
  proof additions_are_the_added(moves.steps)
  proof round_makes_the_next_copies(tree, key, holders, rule, limit)
  proof rebalance_makes_the_missing_copies(tree, key, holders, rule)
  for round in 1..rule.copies {
    invariant any name in moves.after.devices() { tree.is_up(name) }
    invariant if placement is :complete(_) {
      made + missing(goal, moves.after.devices()) == missing(goal, holders)
    }

    invariant if placement is :complete(_) {
      left = missing(goal, moves.after.devices()).size
      left <= rule.copies - round and (left > 0 or moves.after == placement)
    }

    held = copy moves.after.devices()
    moves = tree.rebalance_up_to(key, held, rule, limit)
    made.append(moves.steps.filter_map(step => step.added()))
    proof additions_are_the_added(moves.steps)
    proof round_makes_the_next_copies(tree, key, held, rule, limit)
  }

  prove if placement is :complete(_) { made == missing(goal, holders) }
  (moves.after, made)
}

// However few of its steps are taken, the key has as many working copies as it had or as the rule
// asks for, and is no further from any "at least".
pub proof fn no_step_loses_data(tree: Tree, key: [u8], holders: [Text], rule: Rule, taken: Size) {
  claim if tree.rebalance(key, holders, rule) returns moves and taken <= moves.steps.size {
    held = held_after(holders, moves.steps[..taken])
    rule.is_as_close(tree.copies_on(held), tree.copies_on(holders), tree.layout.levels)
  }

  if tree.rebalance(key, holders, rule) returns moves and taken <= moves.steps.size {
    safe_steps_lose_nothing(tree, holders, rule, moves, taken)
  }
}

// The same goes for a rebalance with a limit.
pub proof fn no_limited_step_loses_data(
  tree: Tree,
  key: [u8],
  holders: [Text],
  rule: Rule,
  limit: Limit,
  taken: Size,
) {
  claim if tree.rebalance_up_to(key, holders, rule, limit) returns moves
      and taken <= moves.steps.size {
    held = held_after(holders, moves.steps[..taken])
    rule.is_as_close(tree.copies_on(held), tree.copies_on(holders), tree.layout.levels)
  }

  if tree.rebalance_up_to(key, holders, rule, limit) returns moves and taken <= moves.steps.size {
    safe_steps_lose_nothing(tree, holders, rule, moves, taken)
  }
}

// Returns the devices that hold a key once some steps have been taken.
spec fn held_after(holders: [Text], steps: [Step]) -> [Text] {
  claim every name: Text {
    if (holders.has(name) or steps.has(:add(name))) and not steps.has(:remove(name)) {
      result.has(name)
    }
  }

  last = steps.last() else return holders
  held = held_after(holders, steps[..steps.size - 1])
  match last {
    :add(name) => held + [name]
    :remove(name) => held.filter(other => other != name)
  }
}

// Every addition of a repair or a rebalance has a device to copy from.
pub proof fn additions_have_sources(
  tree: Tree,
  key: [u8],
  holders: [Text],
  rule: Rule,
  name: Text,
) {
  claim if tree.repair(key, holders, rule) returns moves and moves.steps.has(:add(name)) {
    tree.source_for(moves, name) returns source and tree.is_up(source)
  }

  claim if tree.rebalance(key, holders, rule) returns moves and moves.steps.has(:add(name)) {
    tree.source_for(moves, name) returns source and tree.is_up(source)
  }
}

// So does every addition of a rebalance with a limit.
pub proof fn limited_additions_have_sources(
  tree: Tree,
  key: [u8],
  holders: [Text],
  rule: Rule,
  limit: Limit,
  name: Text,
) {
  claim if tree.rebalance_up_to(key, holders, rule, limit) returns moves
      and moves.steps.has(:add(name)) {
    tree.source_for(moves, name) returns source and tree.is_up(source)
  }
}
