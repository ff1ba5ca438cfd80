// The definitions that the claims are written in terms of. None of this runs.
part of replicas

pub spec fn Tree.has(self, name: Str) -> Bool {
  any device in @layout.devices { device.name == name }
}

pub spec fn Tree.differs_only_at(self, name: Str, other: Tree) -> Bool {
  identical(@layout, other.layout) and every at, device in @layout.devices {
    device.name == name or (@up[at] == other.up[at] and @draining[at] == other.draining[at])
  }
}

pub spec fn Tree.takes_copies(self, name: Str) -> Bool { @is_up(name) and not @is_draining(name) }

// Says whether the steps touch only devices that are up, and add to none that's draining.
pub spec fn Tree.allows(self, steps: [Step]) -> Bool {
  every name: Text {
    (if steps.has(:add(name)) { @takes_copies(name) })
      and (if steps.has(:remove(name)) { @is_up(name) })
  }
}

pub spec fn Tree.are_working(self, names: [Text]) -> Bool {
  layouts.is_distinct(names) and every name in names { @is_up(name) }
}

// Says whether a placement meets the rule, or else reports exactly the parts that it doesn't.
pub spec fn Tree.is_honest(self, placement: Placement, rule: Rule) -> Bool {
  opaque

  copies = @copies_on(placement.devices())
  match placement {
    :complete(_) => rule.is_met(copies, @layout.levels)
    :partial(_, unmet) => not rule.is_met(copies, @layout.levels)
      and not unmet.is_empty()
      and every fault: Unmet {
        unmet.has(fault) == rule.has_fault(fault, copies, @layout.levels)
      }
  }
}

// Returns the named devices that count as copies.
pub spec fn Tree.copies_on(self, names: [Text]) -> [Device] {
  counting.declared(@layout, @up_among(names))
}

// Says whether copies on the named devices would need no new one on a draining device.
pub spec fn Tree.spares_draining(self, names: [Text], holders: [Text]) -> Bool {
  every name in names { holders.has(name) or not @is_draining(name) }
}

// Says whether copies on any of the working devices that aren't draining would meet a rule.
pub spec fn Tree.can_meet(self, rule: Rule) -> Bool { @can_meet_with([], rule) }

// The same, but any of a key's working copies may be used too.
pub spec fn Tree.can_meet_with(self, holders: [Text], rule: Rule) -> Bool {
  opaque

  any names: List<Text> {
    @spares_draining(names, holders) and rule.is_met(@copies_on(names), @layout.levels)
  }
}

// Says whether no devices that keep the rule's limits, and aren't draining, come any closer to the
// rest of it.
pub spec fn Tree.is_unbeaten(self, names: [Text], rule: Rule) -> Bool {
  @is_unbeaten_with([], names, rule)
}

// The same, but a rival may use any of a key's working copies too.
pub spec fn Tree.is_unbeaten_with(self, holders: [Text], names: [Text], rule: Rule) -> Bool {
  @has_no_better_rival(holders, @copies_on(names), rule)
}

spec fn Tree.has_no_better_rival(self, holders: [Text], copies: [Device], rule: Rule) -> Bool {
  opaque

  every rival: List<Text> {
    if @spares_draining(rival, holders) and rule.keeps_limits(@copies_on(rival), @layout.levels) {
      rule.is_as_close(copies, @copies_on(rival), @layout.levels)
    }
  }
}

// Returns the positions of the named devices that are up, once each.
spec fn Tree.up_among(self, names: [Text]) -> [Size] {
  claim @are_up(result)
  claim every device in result { names.has(@layout.devices[device].name) }

  name = names.last() else return []
  earlier = @up_among(names[..names.size - 1])
  device = @layout.positions.get(name) else return earlier
  if @is_up(name) and not earlier.has(device) { earlier + [device] } else { earlier }
}

// Says whether these devices are all different, and all up.
spec fn Tree.are_up(self, devices: [Size]) -> Bool {
  @layout.are_different(devices) and every device in devices { @up[device] }
}

spec fn Tree.is_among(self, name: Str, devices: [Size]) -> Bool {
  @layout.positions.get(name) is some(device) and devices.has(device)
}

spec fn Tree.are_named(self, devices: [Size], names: [Text]) -> Bool {
  devices.size == names.size
    and every at, name in names { @layout.positions.get(name) == devices[at] }
}

// Returns the devices that some steps add, in order.
pub spec fn additions_in(steps: [Step]) -> [Text] {
  claim every name: Text { result.has(name) == steps.has(:add(name)) }
  claim if layouts.is_distinct(steps) { layouts.is_distinct(result) }

  last = steps.last() else return []
  earlier = additions_in(steps[..steps.size - 1])
  if last is :add(name) { earlier + [name] } else { earlier }
}

// A repair only removes a copy if it leaves as many as the rule asks for.
pub spec fn Repair.is_safe(self, rule: Rule) -> Bool {
  leads_safely(@steps, @sources, @after.devices())
    and (@after.devices().size >= rule.copies
      or every name in @sources { @after.devices().has(name) })
}

// Says whether the steps add just what's new, and only then remove just what's no longer wanted.
spec fn leads_safely(steps: [Step], before: [Text], after: [Text]) -> Bool {
  (every name: Text {
    steps.has(:add(name)) == (after.has(name) and not before.has(name))
  })
    and (every name: Text {
      steps.has(:remove(name)) == (before.has(name) and not after.has(name))
    })
    and every at in 1..steps.size { steps[at - 1] is :add(_) or steps[at] is :remove(_) }
}
