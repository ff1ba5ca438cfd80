// How a rebalance with a limit compares with one without.
part of replicas

// A limit changes nothing unless it's exceeded. If it is, the answer makes the first additions, and
// only removes copies that it would have without a limit.
pub proof fn limit_only_holds_back(
  tree: Tree,
  key: [u8],
  holders: [Text],
  rule: Rule,
  limit: Limit,
) {
  claim if tree.rebalance(key, holders, rule) fails error {
    tree.rebalance_up_to(key, holders, rule, limit) fails same and same == error
  }

  claim if tree.rebalance(key, holders, rule) returns whole
      and tree.rebalance_up_to(key, holders, rule, limit) returns moves {
    additions = additions_in(whole.steps)
    if additions.size <= limit {
      moves == whole
    } else {
      additions_in(moves.steps) == additions[..limit] and every name: Text {
        if moves.steps.has(:remove(name)) { whole.steps.has(:remove(name)) }
      }
    }
  }
}

// Rebalancing again and again reaches a complete placement, within a round for each of the rule's
// copies, and makes the same new copies in the same order as one rebalance without a limit.
// This returns where the last round ended, and the devices that got a copy on the way.
fn rebalance_in_rounds(
  tree: Tree,
  key: [u8],
  holders: [Text],
  rule: Rule,
  limit: Limit,
) -> (Placement, List<Text>) {
  proved require limit >= 1
  claim succeeds == (tree.rebalance(key, holders, rule) returns _)
  claim if succeeds and tree.place(key, rule) returns placement and placement is :complete(_) {
    result.0 == placement
  }

  claim if succeeds
      and tree.place(key, rule) returns :complete(_)
      and tree.rebalance(key, holders, rule) returns whole {
    result.1 == additions_in(whole.steps)
  }

  placement = tree.place(key, rule)
  spec goal = placement.devices()
  var moves = tree.rebalance_up_to(key, holders, rule, limit)
  var made = moves.steps.filter_map(step => step.added())
  proof additions_are_the_added(moves.steps)
  proof round_makes_the_next_copies(tree, key, holders, rule, limit)
  proof rebalance_makes_the_missing_copies(tree, key, holders, rule)
  for round in 1..rule.copies {
    invariant any name in moves.after.devices() { tree.is_up(name) }
    invariant if placement is :complete(_) {
      made + missing(goal, moves.after.devices()) == missing(goal, holders)
    }

    invariant if placement is :complete(_) {
      left = missing(goal, moves.after.devices()).size
      left <= rule.copies - round and (left > 0 or moves.after == placement)
    }

    held = copy moves.after.devices()
    moves = tree.rebalance_up_to(key, held, rule, limit)
    made.append(moves.steps.filter_map(step => step.added()))
    proof additions_are_the_added(moves.steps)
    proof round_makes_the_next_copies(tree, key, held, rule, limit)
  }

  prove if placement is :complete(_) { made == missing(goal, holders) }
  (moves.after, made)
}

spec fn missing(goal: [Text], held: [Text]) -> [Text] { goal.filter(name => not held.has(name)) }

proof fn rebalance_makes_the_missing_copies(tree: Tree, key: [u8], holders: [Text], rule: Rule) {
  claim if tree.place(key, rule) returns :complete(goal)
      and tree.rebalance(key, holders, rule) returns whole {
    additions_in(whole.steps) == missing(goal, holders)
  }
}

proof fn round_makes_the_next_copies(
  tree: Tree,
  key: [u8],
  holders: [Text],
  rule: Rule,
  limit: Limit,
) {
  claim if tree.place(key, rule) returns :complete(goal)
      and tree.rebalance_up_to(key, holders, rule, limit) returns moves {
    wanted = missing(goal, holders)
    count = min(limit, wanted.size)
    additions_in(moves.steps) == wanted[..count]
      and missing(goal, moves.after.devices()) == wanted[count..]
      and (wanted.size > limit or moves.after == :complete(goal))
  }

  rebalance_makes_the_missing_copies(tree, key, holders, rule)
  rebalance_follows_placement(tree, key, holders, rule)
  limit_only_holds_back(tree, key, holders, rule, limit)
  if tree.place(key, rule) returns :complete(goal)
      and tree.rebalance_up_to(key, holders, rule, limit) returns moves {
    first_copies_leave_the_rest(
      goal,
      holders,
      moves.after.devices(),
      min(limit, missing(goal, holders).size),
    )
  }
}

proof fn first_copies_leave_the_rest(goal: [Text], before: [Text], after: [Text], count: Size) {
  spec wanted = missing(goal, before)

  require layouts.is_distinct(goal), count <= wanted.size
  require every name in goal {
    after.has(name) == (before.has(name) or wanted[..count].has(name))
  }

  claim missing(goal, after) == wanted[count..]

  if not goal.is_empty() {
    earlier = goal[..goal.size - 1]
    first_copies_leave_the_rest(earlier, before, after, min(count, missing(earlier, before).size))
  }
}

proof fn additions_are_the_added(steps: [Step]) {
  claim steps.filter_map(step => step.added()) == additions_in(steps)
}

// Without this lemma, an importer's proof doesn't find the induction.
proof fn additions_are_the_start(steps: [Step], added: [Text]) {
  require added.size <= steps.size
  require every at, step in steps {
    if step is :add(name) { at < added.size and name == added[at] } else { at >= added.size }
  }

  claim additions_in(steps) == added

  last = steps.size - 1
  if last >= 0 {
    additions_are_the_start(steps[..last], added[..min(last, added.size)])
  }
}

proof fn working_names_are_all_copies(tree: Tree, names: [Text]) {
  require tree.are_working(names)
  claim tree.are_named(tree.up_among(names), names)

  if not names.is_empty() { working_names_are_all_copies(tree, names[..names.size - 1]) }
}
