// What a list of steps adds, and what a key has partway through it.
part of replicas

proof fn regrouping_keeps_all(working: [Size], chosen: [Size], regrouped: [Size]) {
  require layouts.is_distinct(working), layouts.is_distinct(chosen)
  require regrouped
    == working.filter(device => chosen.has(device))
      + chosen.filter(device => not working.has(device))
  claim layouts.is_distinct(regrouped)
  claim every device: Size { regrouped.has(device) == chosen.has(device) }
  claim is_permutation(regrouped, chosen)

  prove every device: Size { regrouped.count_of(device) == chosen.count_of(device) }
}

// What follows from the claims of `repair_between`, given how the two lists of devices compare.
proof fn steps_follow_devices(
  tree: Tree,
  repair: Repair,
  working: [Size],
  chosen: [Size],
  rule: Rule,
) {
  spec after = repair.after.devices()

  require leads_safely(repair.steps, repair.sources, after), after.size == chosen.size
  require every name: Text { repair.sources.has(name) == tree.is_among(name, working) }
  require every name: Text { after.has(name) == tree.is_among(name, chosen) }

  claim if chosen.size >= rule.copies or every device in working { chosen.has(device) } {
    repair.is_safe(rule)
  }

  claim if every device: Size { working.has(device) == chosen.has(device) } {
    repair.steps.is_empty()
  }

  if repair.steps.first() is some(step) {
    match step {
      :add(name) => prove repair.steps.has(:add(name))
      :remove(name) => prove repair.steps.has(:remove(name))
    }
  }
}

proof fn additions_are_the_added(steps: [Step]) {
  claim steps.filter_map(step => step.added()) == additions_in(steps)
}

// Without this lemma, an importer's proof doesn't find the induction.
proof fn additions_are_the_start(steps: [Step], added: [Text]) {
  require added.size <= steps.size
  require every at, step in steps {
    if step is :add(name) { at < added.size and name == added[at] } else { at >= added.size }
  }

  claim additions_in(steps) == added

  last = steps.size - 1
  if last >= 0 {
    additions_are_the_start(steps[..last], added[..min(last, added.size)])
  }
}

// Until the first removal the key has all of its old copies, and from then on all of its new ones.
proof fn safe_steps_lose_nothing(
  tree: Tree,
  holders: [Text],
  rule: Rule,
  moves: Repair,
  taken: Size,
) {
  spec after = moves.after.devices()

  require taken <= moves.steps.size, leads_safely(moves.steps, moves.sources, after)
  require rule.makes_sense(tree.layout.levels), every name in moves.sources { holders.has(name) }
  require rule.is_as_close(tree.copies_on(after), tree.copies_on(holders), tree.layout.levels)

  spec held = held_after(holders, moves.steps[..taken])
  claim rule.is_as_close(tree.copies_on(held), tree.copies_on(holders), tree.layout.levels)

  // If a removal has been taken, then so has every addition.
  additions_come_first(moves.steps, taken)
  if every step in moves.steps[..taken] { step is :add(_) } {
    // Nothing has been removed yet.
    more_names_are_as_close(tree, holders, held, rule)
  } else {
    more_names_are_as_close(tree, after, held, rule)
  }
}

proof fn additions_come_first(steps: [Step], taken: Size) {
  require taken <= steps.size
  require every at in 1..steps.size { steps[at - 1] is :add(_) or steps[at] is :remove(_) }
  claim (every step in steps[..taken] { step is :add(_) })
    or every step in steps[taken..] { step is :remove(_) }
}
