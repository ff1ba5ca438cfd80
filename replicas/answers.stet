// Turns the devices that were chosen into a placement, or into the steps that lead there.
part of replicas

fn Tree.placement(self, devices: [Size], rule: Rule) -> Placement fails RuleError {
  proved require @are_up(devices)
  claim succeeds == rule.makes_sense(@layout.levels)
  claim if succeeds { @are_working(result.devices()) and @is_honest(result, rule) }
  claim if succeeds {
    @are_named(devices, result.devices()) and @up_among(result.devices()) == devices
  }

  claim if succeeds {
    (result is :complete(_)) == rule.is_met(counting.declared(@layout, devices), @layout.levels)
  }

  @audited(@names(devices), rule)
}

fn Tree.audited(self, take names: List<Text>, rule: Rule) -> Placement fails RuleError {
  claim succeeds == rule.makes_sense(@layout.levels)
  claim if succeeds { result.devices() == old names and @is_honest(result, rule) }

  unmet = @audit(names, rule)
  if unmet.is_empty() { :complete(names) } else { :partial(names, unmet) }
}

// Returns the repair that takes a key from its working copies to the chosen devices.
fn Tree.repair_between(self, working: [Size], chosen: [Size], rule: Rule) -> Repair
    fails RuleError {
  proved require @are_up(working), @are_up(chosen)
  claim succeeds == rule.makes_sense(@layout.levels)
  claim if succeeds {
    result.sources == @names(working)
      and result.steps == steps_between(result.sources, result.after.devices())
  }

  // The next two say what that means, since a repair's proof can't afford to work it out.
  claim if succeeds {
    @are_working(result.sources)
      and every name: Text { result.sources.has(name) == @is_among(name, working) }
  }

  claim if succeeds {
    leads_safely(result.steps, result.sources, result.after.devices())
      and layouts.is_distinct(result.steps)
  }

  claim if succeeds {
    @are_working(result.after.devices()) and @is_honest(result.after, rule)
  }

  // It ends on just the chosen devices. A repair's proof needs that both by position and by name.
  claim if succeeds { is_permutation(@up_among(result.after.devices()), chosen) }
  claim if succeeds {
    result.after.devices().size == chosen.size
      and every name: Text { result.after.devices().has(name) == @is_among(name, chosen) }
  }

  kept = working.filter(device => chosen.has(device))
  added = chosen.filter(device => not working.has(device))
  proof regrouping_keeps_all(working, chosen, kept + added)
  sources = @names(working)
  after = @placement(kept + added, rule)
  Repair { sources, steps: steps_between(sources, after.devices()), after }
}

fn steps_between(before: [Text], after: [Text]) -> List<Step> {
  claim leads_safely(result, before, after)
  claim if layouts.is_distinct(before) and layouts.is_distinct(after) {
    layouts.is_distinct(result)
  }

  claim if every name: Text { before.has(name) == after.has(name) } { result.is_empty() }
  claim additions_in(result) == after.filter(name => not before.has(name))

  steps_of(after.filter(name => not before.has(name)), before.filter(name => not after.has(name)))
}

fn steps_of(added: [Text], removed: [Text]) -> List<Step> {
  claim result.size == added.size + removed.size
  claim additions_in(result) == added by { additions_are_the_start(result, added) }
  claim every name: Text { result.has(:add(name)) == added.has(name) }
  claim every name: Text { result.has(:remove(name)) == removed.has(name) }
  claim every at in 1..result.size { result[at - 1] is :add(_) or result[at] is :remove(_) }
  claim if layouts.is_distinct(added) and layouts.is_distinct(removed) {
    layouts.is_distinct(result)
  }

  added.map(name => Step.add(name)) + removed.map(name => Step.remove(name))
}

fn Step.added(self) -> Text? {
  if self is :add(name) { name } else { none }
}
