// What a key has partway through a rebalance.
part of replicas

// However few of its steps are taken, the key has as many working copies as it had or as the rule
// asks for, and is no further from any "at least".
pub proof fn no_step_loses_data(tree: Tree, key: [u8], holders: [Text], rule: Rule, taken: Size) {
  claim if tree.rebalance(key, holders, rule) returns moves and taken <= moves.steps.size {
    held = held_after(holders, moves.steps[..taken])
    rule.is_as_close(tree.copies_on(held), tree.copies_on(holders), tree.layout.levels)
  }

  if tree.rebalance(key, holders, rule) returns moves and taken <= moves.steps.size {
    safe_steps_lose_nothing(tree, holders, rule, moves, taken)
  }
}

// The same goes for a rebalance with a limit.
pub proof fn no_limited_step_loses_data(
  tree: Tree,
  key: [u8],
  holders: [Text],
  rule: Rule,
  limit: Limit,
  taken: Size,
) {
  claim if tree.rebalance_up_to(key, holders, rule, limit) returns moves
      and taken <= moves.steps.size {
    held = held_after(holders, moves.steps[..taken])
    rule.is_as_close(tree.copies_on(held), tree.copies_on(holders), tree.layout.levels)
  }

  if tree.rebalance_up_to(key, holders, rule, limit) returns moves and taken <= moves.steps.size {
    safe_steps_lose_nothing(tree, holders, rule, moves, taken)
  }
}

// Returns the devices that hold a key once some steps have been taken.
spec fn held_after(holders: [Text], steps: [Step]) -> [Text] {
  claim every name: Text {
    if (holders.has(name) or steps.has(:add(name))) and not steps.has(:remove(name)) {
      result.has(name)
    }
  }

  last = steps.last() else return holders
  held = held_after(holders, steps[..steps.size - 1])
  match last {
    :add(name) => held + [name]
    :remove(name) => held.filter(other => other != name)
  }
}

// Until the first removal the key has all of its old copies, and from then on all of its new ones.
proof fn safe_steps_lose_nothing(
  tree: Tree,
  holders: [Text],
  rule: Rule,
  moves: Repair,
  taken: Size,
) {
  spec after = moves.after.devices()

  require taken <= moves.steps.size, leads_safely(moves.steps, moves.sources, after)
  require rule.makes_sense(tree.layout.levels), every name in moves.sources { holders.has(name) }
  require rule.is_as_close(tree.copies_on(after), tree.copies_on(holders), tree.layout.levels)

  spec held = held_after(holders, moves.steps[..taken])
  claim rule.is_as_close(tree.copies_on(held), tree.copies_on(holders), tree.layout.levels)

  // If a removal has been taken, then so has every addition.
  additions_come_first(moves.steps, taken)
  if every step in moves.steps[..taken] { step is :add(_) } {
    // Nothing has been removed yet.
    more_names_are_as_close(tree, holders, held, rule)
  } else {
    more_names_are_as_close(tree, after, held, rule)
  }
}

proof fn additions_come_first(steps: [Step], taken: Size) {
  require taken <= steps.size
  require every at in 1..steps.size { steps[at - 1] is :add(_) or steps[at] is :remove(_) }
  claim (every step in steps[..taken] { step is :add(_) })
    or every step in steps[taken..] { step is :remove(_) }
}

proof fn more_names_are_as_close(tree: Tree, some_of: [Text], names: [Text], rule: Rule) {
  spec layout = tree.layout

  require rule.makes_sense(layout.levels)
  require every device in tree.up_among(some_of) { names.has(layout.devices[device].name) }

  claim rule.is_as_close(tree.copies_on(names), tree.copies_on(some_of), layout.levels)

  (fewer, more) = (tree.up_among(some_of), tree.up_among(names))
  prove every device in fewer { more.has(device) } by { up_names_count(tree, names, device) }
  pigeonhole(fewer, device => device, more)
  prove every depth in 1..layout.levels.size + 1 {
    rules.domain_count(counting.declared(layout, more), depth)
      >= rules.domain_count(counting.declared(layout, fewer), depth)
  } by {
    counting.spread_only_grows(layout, fewer, more, depth)

    // The rules count each side's domains as the layout does.
    counting.spread_means_the_same(layout, more, depth)
    counting.spread_means_the_same(layout, fewer, depth)
  }
}

// This takes one device, since an importer's proof can't call `up_among` inside an `every`.
proof fn up_names_count(tree: Tree, names: [Text], device: Size) {
  require tree.are_up([device]), names.has(tree.layout.devices[device].name)
  claim tree.up_among(names).has(device)

  earlier = names[..names.size - 1]
  if earlier.has(tree.layout.devices[device].name) { up_names_count(tree, earlier, device) }
}
