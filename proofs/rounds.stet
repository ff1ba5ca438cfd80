// Why each round of a rebalance with a limit carries on where the last one stopped.
part of replicas

spec fn missing(goal: [Text], held: [Text]) -> [Text] { goal.filter(name => not held.has(name)) }

proof fn rebalance_makes_the_missing_copies(tree: Tree, key: [u8], holders: [Text], rule: Rule) {
  claim if tree.place(key, rule) returns :complete(goal)
      and tree.rebalance(key, holders, rule) returns whole {
    additions_in(whole.steps) == missing(goal, holders)
  }
}

proof fn round_makes_the_next_copies(
  tree: Tree,
  key: [u8],
  holders: [Text],
  rule: Rule,
  limit: Limit,
) {
  claim if tree.place(key, rule) returns :complete(goal)
      and tree.rebalance_up_to(key, holders, rule, limit) returns moves {
    wanted = missing(goal, holders)
    count = min(limit, wanted.size)
    additions_in(moves.steps) == wanted[..count]
      and missing(goal, moves.after.devices()) == wanted[count..]
      and (wanted.size > limit or moves.after == :complete(goal))
  }

  rebalance_makes_the_missing_copies(tree, key, holders, rule)
  rebalance_follows_placement(tree, key, holders, rule)
  limit_only_holds_back(tree, key, holders, rule, limit)
  if tree.place(key, rule) returns :complete(goal)
      and tree.rebalance_up_to(key, holders, rule, limit) returns moves {
    first_copies_leave_the_rest(
      goal,
      holders,
      moves.after.devices(),
      min(limit, missing(goal, holders).size),
    )
  }
}

proof fn first_copies_leave_the_rest(goal: [Text], before: [Text], after: [Text], count: Size) {
  spec wanted = missing(goal, before)

  require layouts.is_distinct(goal), count <= wanted.size
  require every name in goal {
    after.has(name) == (before.has(name) or wanted[..count].has(name))
  }

  claim missing(goal, after) == wanted[count..]

  if not goal.is_empty() {
    earlier = goal[..goal.size - 1]
    first_copies_leave_the_rest(earlier, before, after, min(count, missing(earlier, before).size))
  }
}
