// Places each key's copies across a tree of failure domains, such as regions and racks, by
// rendezvous hashing. It also audits, repairs and rebalances placements that already exist.
//
// Those calls are in this file. The others are in replicas/tree.stet and replicas/sources.stet.

pub module

must not panic
must terminate

part replicas/answers
part replicas/limit
part replicas/names
part replicas/sources
part replicas/terms
part replicas/tree
part proofs/best, proofs/names, proofs/outages, proofs/promises, proofs/rounds, proofs/steps

import ./descent
import ./favorites { Search }
import ./layout as layouts { Layout }
import ./plan as plans { Plan }
import ./proofs/counting
import ./proofs/passes
import ./race
import ./repairs { Job }
import ./rules

pub type Device = layouts.Device
pub type Weight = layouts.Weight
pub type TreeError = layouts.TreeError
pub type Count = rules.Count
pub type Rule = rules.Rule
pub type Spread = rules.Spread
pub type RuleError = rules.RuleError
pub type Unmet = rules.Unmet

// The names of the devices that hold a key's copies. They're all different, and all up.
pub type Placement =
  | complete(devices: List<Text>)
  | partial(devices: List<Text>, unmet: List<Unmet>)

// Returns the devices whether or not they meet the rule, which is all that a reader needs.
pub fn Placement.devices(self) -> [Text] {
  match self {
    :complete(devices) | :partial(devices, _) => devices
  }
}

pub type Step = add(Text) | remove(Text)

// The most new copies that a rebalance may make.
pub type Limit = Int where it >= 0

pub data Repair {
  sources: List<Text>,  // The working copies. `source_for` says which to make a new one from.
  steps: List<Step>,    // Every addition comes before any removal. Stop if an addition fails.

  // The copies that stay, in the order that they were given, and then new ones. If a rebalance ends
  // on a new placement, it's in that placement's order.
  after: Placement,
}

// None of a key's devices is up, so there's nothing to copy from.
pub data NoWorkingCopy {}

NoWorkingCopy is Shown {
  fn text(self) -> Text { "none of the key's copies is on a working device" }
}

// Chooses the devices for a key's copies. The first is the key's favorite, and those that give the
// rule its spread come before the rest. It treats a draining device as down, and is only partial if
// the devices that are left couldn't meet the rule.
pub fn Tree.place(self, key: [u8], rule: Rule) -> Placement fails RuleError {
  claim succeeds == rule.makes_sense(@layout.levels)
  claim if succeeds { @are_working(result.devices()) and @is_honest(result, rule) }
  claim if succeeds { @spares_draining(result.devices(), []) }
  claim if succeeds {
    rule.keeps_limits(@copies_on(result.devices()), @layout.levels)
  }

  claim if succeeds and @can_meet(rule) { result is :complete(_) }
  claim if succeeds and result is :complete(devices) { devices.size == rule.copies }
  claim if succeeds { @is_unbeaten(result.devices(), rule) }

  (hash, plan) = (race.hash_key(key), Plan.new(rule, @layout.levels))
  chosen = descent.choose(@layout, @alive, hash, plan)
  proof passes.answer_keeps_limits(@search(hash, plan, []), rule, chosen, [])
  proof answer_is_best(self, hash, plan, [], [], rule, chosen)
  @placement(chosen, rule)
}

// Returns each part of the rule that copies on the named devices don't meet. A device that's down
// or isn't in the tree doesn't count, and one that's named twice counts once.
pub fn Tree.audit(self, holders: [Text], rule: Rule) -> List<Unmet> fails RuleError {
  spec copies = @copies_on(holders)
  claim succeeds == rule.makes_sense(@layout.levels)
  claim if succeeds { result.is_empty() == rule.is_met(copies, @layout.levels) }
  claim if succeeds {
    every fault: Unmet {
      result.has(fault) == rule.has_fault(fault, copies, @layout.levels)
    }
  }

  devices = @working(holders).map(device => @layout.devices[device])
  rule.unmet_by(devices, @layout.levels)
}

// Returns the steps that make a key's copies meet the rule, or as much of it as they safely can.
// There are none if they already do. No step touches a device that's down or isn't in the tree.
// A draining device gets no new copy, but may keep the one that it has.
pub fn Tree.repair(self, key: [u8], holders: [Text], rule: Rule) -> Repair
    fails RuleError | NoWorkingCopy {
  claim succeeds == (rule.makes_sense(@layout.levels) and any name in holders { @is_up(name) })
  claim if succeeds {
    @are_working(result.after.devices()) and @is_honest(result.after, rule)
  }

  claim if succeeds {
    every name: Text {
      result.sources.has(name) == (holders.has(name) and @is_up(name))
    }
  }

  claim if succeeds { result.is_safe(rule) }
  claim if succeeds { result.after.devices().size <= rule.copies }
  claim if succeeds {
    layouts.is_distinct(result.steps) and layouts.is_distinct(result.sources)
  }

  claim if succeeds { @spares_draining(result.after.devices(), holders) }
  claim if succeeds { @allows(result.steps) }
  claim if succeeds and @can_meet(rule) { result.after is :complete(_) }
  claim if succeeds and @can_meet_with(holders, rule) { result.after is :complete(_) }
  claim if succeeds { @is_unbeaten(result.after.devices(), rule) }
  claim if succeeds { @is_unbeaten_with(holders, result.after.devices(), rule) }
  claim if succeeds {
    rule.is_as_close(@copies_on(result.after.devices()), @copies_on(holders), @layout.levels)
  }

  claim if succeeds and rule.is_met(@copies_on(holders), @layout.levels) { result.steps.is_empty() }

  working = @working(holders)
  job = @job(key, working, rule)
  if working.is_empty() { fail NoWorkingCopy {} }

  chosen = job.choose(@alive)
  spec search = job.search(@alive)
  prove every name: Text {
    if @is_among(name, chosen) { holders.has(name) or @takes_copies(name) }
  }

  // This is why the repair is safe.
  prove chosen.size >= rule.copies or every device in working { chosen.has(device) }
  repair = @repair_between(working, chosen, rule)
  proof steps_follow_devices(self, repair, working, chosen, rule)
  spec after = @up_among(repair.after.devices())
  proof passes.order_keeps_answer(search, rule, chosen, after)
  proof answer_is_best(self, job.key, job.plan, job.holders, [], rule, after)
  proof answer_is_best(self, job.key, job.plan, job.holders, holders, rule, after)
  proof passes.answer_matches_holders(search, rule, after, working)
  prove if rule.is_met(@copies_on(holders), @layout.levels) { repair.steps.is_empty() } by {
    passes.good_holders_are_the_answer(search, rule, search.answer(), working)
  }

  repair
}

// Returns the steps that move a key's copies to where `place` would now put them, even if they
// already meet the rule. If that placement would be partial, it returns the key's repair instead.
pub fn Tree.rebalance(self, key: [u8], holders: [Text], rule: Rule) -> Repair
    fails RuleError | NoWorkingCopy {
  claim succeeds == (rule.makes_sense(@layout.levels) and any name in holders { @is_up(name) })
  claim if succeeds {
    @are_working(result.after.devices()) and @is_honest(result.after, rule)
  }

  claim if succeeds {
    every name: Text {
      result.sources.has(name) == (holders.has(name) and @is_up(name))
    }
  }

  claim if succeeds { result.is_safe(rule) and @allows(result.steps) }
  claim if succeeds { layouts.is_distinct(result.steps) }
  claim if succeeds and @can_meet(rule) {
    result.after is :complete(_) and @spares_draining(result.after.devices(), [])
  }

  claim if succeeds {
    rule.is_as_close(@copies_on(result.after.devices()), @copies_on(holders), @layout.levels)
  }

  after = @place(key, rule)
  if after is :partial(_, _) { return @repair(key, holders, rule) }

  sources = @names(@working(holders))
  if sources.is_empty() { fail NoWorkingCopy {} }
  Repair { sources, steps: steps_between(sources, after.devices()), after }
}

// Returns the same as `rebalance`, if that makes no more new copies than the limit. Otherwise it
// makes just the first of them, and each replaces an old copy while the key has any to spare. That
// answer may be complete, though the key has further to go.
pub fn Tree.rebalance_up_to(self, key: [u8], holders: [Text], rule: Rule, limit: Limit) -> Repair
    fails RuleError | NoWorkingCopy {
  claim succeeds == (rule.makes_sense(@layout.levels) and any name in holders { @is_up(name) })
  claim if succeeds { additions_in(result.steps).size <= limit }
  claim if succeeds {
    @are_working(result.after.devices()) and @is_honest(result.after, rule)
  }

  claim if succeeds {
    every name: Text {
      result.sources.has(name) == (holders.has(name) and @is_up(name))
    }
  }

  claim if succeeds { result.is_safe(rule) and @allows(result.steps) }
  claim if succeeds {
    layouts.is_distinct(result.steps) and @are_working(result.sources)
  }

  claim if succeeds {
    rule.is_as_close(@copies_on(result.after.devices()), @copies_on(holders), @layout.levels)
  }

  whole = @rebalance(key, holders, rule)
  proof more_names_are_as_close(self, holders, whole.sources, rule)
  @cut_short(whole, rule, limit)
}
