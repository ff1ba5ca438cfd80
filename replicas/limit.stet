// Holds a rebalance to a limit on its new copies.
part of replicas

// Makes just the first additions of a rebalance. Each in turn replaces the nearest old copy that's
// leaving, unless the key would be further from an "at least" without that.
fn Tree.cut_short(self, take whole: Repair, rule: Rule, limit: Limit) -> Repair fails RuleError {
  spec all = additions_in((old whole).steps)
  proved require rule.makes_sense(@layout.levels), @are_working(whole.sources)
  proved require whole.is_safe(rule), @allows(whole.steps), layouts.is_distinct(whole.steps)
  claim succeeds
  claim if succeeds and all.size <= limit { result == old whole }
  claim if succeeds and all.size > limit {
    result.sources == (old whole).sources and additions_in(result.steps) == all[..limit]
  }

  claim if succeeds and all.size > limit {
    @are_working(result.after.devices()) and @is_honest(result.after, rule)
  }

  claim if succeeds { result.is_safe(rule) and layouts.is_distinct(result.steps) }
  claim if succeeds {
    every name: Text {
      if result.steps.has(:remove(name)) { (old whole).steps.has(:remove(name)) }
    }
  }

  claim if succeeds and all.size > limit {
    rule.is_as_close(@copies_on(result.after.devices()), @copies_on(result.sources), @layout.levels)
  }

  additions = whole.steps.filter_map(step => step.added())
  proof additions_are_the_added(whole.steps)
  if additions.size <= limit { return whole }

  (sources, added) = (whole.sources, additions[..limit])

  // These steps keep the proof quick.
  prove every name in added { whole.steps.has(:add(name)) }
  prove @are_working(added) and every name in added { not sources.has(name) }
  before = @devices(sources)
  var held = sources + added, removed = List<Text>()
  var leaving = @working(sources.filter(name => whole.steps.has(:remove(name))))
  proof more_names_are_as_close(self, sources, held, rule)
  while removed.size < added.size and held.size > rule.copies {
    invariant @are_working(held) and layouts.is_distinct(leaving) and layouts.is_distinct(removed)
    invariant every device in leaving {
      device < @layout.devices.size
        and whole.steps.has(:remove(@layout.devices[device].name))
        and not removed.has(@layout.devices[device].name)
    }

    invariant every name in removed { whole.steps.has(:remove(name)) }
    invariant every name: Text {
      held.has(name) == (added.has(name) or (sources.has(name) and not removed.has(name)))
    }

    invariant removed.is_empty() or held.size >= rule.copies
    invariant rule.is_as_close(@copies_on(held), before, @layout.levels)
    decreases leaving.size

    nearest = @layout.nearest(@layout.positions[added[removed.size]], leaving) else break

    // A copy that's needed now will still be needed once others have gone, so each is tried once.
    name = @layout.devices[leaving.remove(nearest)].name
    rest = without(held, name)
    if rule.loses_no_domains(@devices(rest), before, @layout.levels) {
      held = rest
      removed.push(name)
    }
  }

  Repair { sources, steps: steps_of(added, removed), after: @audited(held, rule) }
}

fn without(names: [Text], name: Text) -> List<Text> {
  proved require layouts.is_distinct(names)
  claim layouts.is_distinct(result) and result.size >= names.size - 1
  claim every other: Text { result.has(other) == (names.has(other) and other != name) }

  names.filter(other => other != name)
}
