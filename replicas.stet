// Places each key's copies across a tree of failure domains, such as regions and racks, by
// rendezvous hashing. It also audits, repairs and rebalances placements that already exist.

pub module

must not panic
must terminate

part proofs/limited, proofs/promises, proofs/steps

import ./descent
import ./favorites { Search }
import ./layout as layouts { Layout }
import ./mending
import ./plan as plans { Plan }
import ./proofs/counting
import ./proofs/passes
import ./race
import ./rules
import ./settling

pub type Device = layouts.Device
pub type Weight = layouts.Weight
pub type TreeError = layouts.TreeError
pub type Count = rules.Count
pub type Rule = rules.Rule
pub type Spread = rules.Spread
pub type RuleError = rules.RuleError
pub type Unmet = rules.Unmet

pub data UnknownDevice { name: Text }

UnknownDevice is Shown {
  fn text(self) -> Text { "the tree has no device named {@name}" }
}

// The names of the devices that hold a key's copies. They're all different, and all up.
pub type Placement =
  | complete(devices: List<Text>)
  | partial(devices: List<Text>, unmet: List<Unmet>)

// Returns the devices whether or not they meet the rule, which is all that a reader needs.
pub fn Placement.devices(self) -> [Text] {
  match self {
    :complete(devices) | :partial(devices, _) => devices
  }
}

pub type Step = add(Text) | remove(Text)

// The most new copies that a rebalance may make.
pub type Limit = Int where it >= 0

pub data Repair {
  sources: List<Text>,  // The working copies. `source_for` says which to make a new one from.
  steps: List<Step>,    // Every addition comes before any removal. Stop if an addition fails.

  // The copies that stay, in the order that they were given, and then new ones. If a rebalance ends
  // on a new placement, it's in that placement's order.
  after: Placement,
}

// None of a key's devices is up, so there's nothing to copy from.
pub data NoWorkingCopy {}

NoWorkingCopy is Shown {
  fn text(self) -> Text { "none of the key's copies is on a working device" }
}

// The repair doesn't add a copy on this device, or has nothing to make it from.
pub data NoSource { name: Text }

NoSource is Shown {
  fn text(self) -> Text { "the repair makes no copy on {@name}" }
}

// The failure domains, their devices, and which of those are down or draining.
pub type Tree {
  layout: Layout,
  up: List<Bool>,  // This and `draining` have a mark for each device.
  draining: List<Bool>,
  alive: List<Bool>,  // Says for each branch whether it has a device that takes new copies.
}
  claim @layout.is_consistent(@alive)
  claim @up.size == @layout.devices.size and @draining.size == @up.size
  claim every device in 0..@up.size {
    @alive[@alive.size - @up.size + device] == (@up[device] and not @draining[device])
  }

// The levels go from widest to narrowest, as in ["region", "rack"]. Every device starts out up,
// and not draining.
pub fn Tree.new(levels: [Text], devices: [Device]) -> Tree fails TreeError {
  claim succeeds == layouts.makes_sense(levels, devices)
  claim if succeeds {
    result.layout.levels == levels and is_permutation(result.layout.devices, devices)
  }

  claim if succeeds {
    every device in devices {
      result.is_up(device.name) and not result.is_draining(device.name)
    }
  }

  layout = Layout.new(levels, devices)
  Tree {
    up: List.filled(devices.size, true),
    draining: List.filled(devices.size, false),
    alive: List.filled(layout.branches.size, true),
    layout,
  }
}

// Returns a tree with the same levels and these devices. Those that are in both keep their marks.
pub fn Tree.with_devices(self, devices: [Device]) -> Tree fails TreeError {
  claim succeeds == layouts.makes_sense(@layout.levels, devices)
  claim if succeeds {
    result.layout.levels == @layout.levels and is_permutation(result.layout.devices, devices)
  }

  claim if succeeds {
    every device in devices {
      result.is_up(device.name) == (@is_up(device.name) or not @has(device.name))
        and result.is_draining(device.name) == @is_draining(device.name)
    }
  }

  var tree = Tree.new(@layout.levels, devices)
  spec layout = tree.layout

  // Going backwards keeps this linear, since each mark finds a living sibling at its first look.
  for device in reverse 0..tree.layout.devices.size {
    invariant identical(tree.layout, layout)
    invariant every at, each in layout.devices {
      if at >= device and @layout.positions.get(each.name) is some(before) {
        tree.up[at] == @up[before] and tree.draining[at] == @draining[before]
      } else {
        tree.up[at] and not tree.draining[at]
      }
    }

    before = @layout.positions.get(tree.layout.devices[device].name) else continue
    tree.mark(device, @up[before], @draining[before])
  }

  tree
}

// Returns false for a device that's down, and for one that isn't in the tree.
pub fn Tree.is_up(self, name: Str) -> Bool {
  @layout.positions.get(name) is some(device) and @up[device]
}

// Returns false for a device that isn't in the tree. One that's down can be draining too.
pub fn Tree.is_draining(self, name: Str) -> Bool {
  @layout.positions.get(name) is some(device) and @draining[device]
}

pub fn Tree.mark_down(edit self, name: Str) fails UnknownDevice {
  claim fails == not (old self).has(name)
  claim not @is_up(name) and @differs_only_at(name, old self)
  claim @draining == old @draining

  device = @position(name)
  @mark(device, is_up: false, is_draining: @draining[device])
}

pub fn Tree.mark_up(edit self, name: Str) fails UnknownDevice {
  claim fails == not (old self).has(name)
  claim @is_up(name) == succeeds and @differs_only_at(name, old self)
  claim @draining == old @draining

  device = @position(name)
  @mark(device, is_up: true, is_draining: @draining[device])
}

// A draining device gets no new copies, but those that it has still work until they're moved.
pub fn Tree.mark_draining(edit self, name: Str) fails UnknownDevice {
  claim fails == not (old self).has(name)
  claim @is_draining(name) == succeeds and @differs_only_at(name, old self)
  claim @up == old @up

  device = @position(name)
  @mark(device, is_up: @up[device], is_draining: true)
}

pub fn Tree.clear_draining(edit self, name: Str) fails UnknownDevice {
  claim fails == not (old self).has(name)
  claim not @is_draining(name) and @differs_only_at(name, old self)
  claim @up == old @up

  device = @position(name)
  @mark(device, is_up: @up[device], is_draining: false)
}

fn Tree.position(self, name: Str) -> Size fails UnknownDevice {
  @layout.positions.get(name) else fail UnknownDevice { name }
}

fn Tree.device(self, name: Str) -> read Device {
  proved require @is_up(name)

  @layout.devices[@layout.positions[name]]
}

fn Tree.devices(self, names: [Text]) -> List<Device> {
  proved require @are_working(names)
  claim result == @copies_on(names) and result.size == names.size
  claim every device in result { device.path.size == @layout.levels.size }

  proof working_names_are_all_copies(self, names)
  names.map(name => @device(name))
}

fn Tree.mark(edit self, device: Size, is_up: Bool, is_draining: Bool) {
  proved require device < @layout.devices.size
  claim identical(@layout, old @layout)
  claim @up == (old @up).with_item_at(device, is_up)
  claim @draining == (old @draining).with_item_at(device, is_draining)

  @up[device] = is_up
  @draining[device] = is_draining
  takes_copies = is_up and not is_draining
  var at = @layout.leaf(device)
  @alive[at] = takes_copies
  for done in 0..@layout.levels.size + 1 {
    invariant 0 <= at < @alive.size and @layout.branches[at].depth + done == @layout.levels.size + 1
    invariant every child in 1..@alive.size {
      parent = @layout.branches[child].parent
      if @alive[child] and child != at { @alive[parent] }
    }

    invariant every leaf in @layout.leaf(0)..@alive.size {
      @alive[leaf] == if leaf == @layout.leaf(device) { takes_copies } else { (old @alive)[leaf] }
    }

    at = @layout.branches[at].parent
    branch = @layout.branches[at]
    @alive[at] = @alive[branch.first_child..branch.end_child].has(true)
  }
}

// Chooses the devices for a key's copies. The first is the key's favorite, and those that give the
// rule its spread come before the rest. It treats a draining device as down, and is only partial if
// the devices that are left couldn't meet the rule.
pub fn Tree.place(self, key: [u8], rule: Rule) -> Placement fails RuleError {
  claim succeeds == rule.makes_sense(@layout.levels)
  claim if succeeds { @are_working(result.devices()) and @is_honest(result, rule) }
  claim if succeeds { @spares_draining(result.devices(), []) }
  claim if succeeds {
    rule.keeps_limits(@copies_on(result.devices()), @layout.levels)
  }

  claim if succeeds and @can_meet(rule) { result is :complete(_) }
  claim if succeeds and result is :complete(devices) { devices.size == rule.copies }
  claim if succeeds { @is_unbeaten(result.devices(), rule) }

  (hash, plan) = (race.hash_key(key), Plan.new(rule, @layout.levels))
  chosen = descent.choose(@layout, @alive, hash, plan)
  proof passes.answer_keeps_limits(@search(hash, plan, []), rule, chosen, [])
  proof answer_is_best(self, hash, plan, [], [], rule, chosen)
  @placement(chosen, rule)
}

// Returns each part of the rule that copies on the named devices don't meet. A device that's down
// or isn't in the tree doesn't count, and one that's named twice counts once.
pub fn Tree.audit(self, holders: [Text], rule: Rule) -> List<Unmet> fails RuleError {
  spec copies = @copies_on(holders)
  claim succeeds == rule.makes_sense(@layout.levels)
  claim if succeeds { result.is_empty() == rule.is_met(copies, @layout.levels) }
  claim if succeeds {
    every fault: Unmet {
      result.has(fault) == rule.has_fault(fault, copies, @layout.levels)
    }
  }

  devices = @working(holders).map(device => @layout.devices[device])
  rule.unmet_by(devices, @layout.levels)
}

// Returns the steps that make a key's copies meet the rule, or as much of it as they safely can.
// There are none if they already do. No step touches a device that's down or isn't in the tree.
// A draining device gets no new copy, but may keep the one that it has.
pub fn Tree.repair(self, key: [u8], holders: [Text], rule: Rule) -> Repair
    fails RuleError | NoWorkingCopy {
  claim succeeds == (rule.makes_sense(@layout.levels) and any name in holders { @is_up(name) })
  claim if succeeds {
    @are_working(result.after.devices()) and @is_honest(result.after, rule)
  }

  claim if succeeds {
    every name: Text {
      result.sources.has(name) == (holders.has(name) and @is_up(name))
    }
  }

  claim if succeeds { result.is_safe(rule) }
  claim if succeeds { result.after.devices().size <= rule.copies }
  claim if succeeds {
    layouts.is_distinct(result.steps) and layouts.is_distinct(result.sources)
  }

  claim if succeeds { @spares_draining(result.after.devices(), holders) }
  claim if succeeds { @allows(result.steps) }
  claim if succeeds and @can_meet(rule) { result.after is :complete(_) }
  claim if succeeds and @can_meet_with(holders, rule) { result.after is :complete(_) }
  claim if succeeds { @is_unbeaten(result.after.devices(), rule) }
  claim if succeeds { @is_unbeaten_with(holders, result.after.devices(), rule) }
  claim if succeeds {
    rule.is_as_close(@copies_on(result.after.devices()), @copies_on(holders), @layout.levels)
  }

  claim if succeeds and rule.is_met(@copies_on(holders), @layout.levels) { result.steps.is_empty() }

  plan = Plan.new(rule, @layout.levels)
  working = @working(holders)
  if working.is_empty() { fail NoWorkingCopy {} }

  hash = race.hash_key(key)
  ranked = mending.rank(working, @draining, @layout, hash)

  // Without this step, an importer's proof takes a long search.
  proof mending.order_keeps_different(@layout, working, ranked)
  passed = mending.choose(ranked, @layout, @alive, hash, plan)
  spec search = passes.decided(@search(hash, plan, ranked))
  proof passes.answer_has_no_extra(search)
  chosen = settling.settled(passed, ranked, @draining, @layout, @alive, hash, plan)

  prove every name: Text {
    if @is_among(name, chosen) { holders.has(name) or @takes_copies(name) }
  }

  // This is why the repair is safe.
  prove chosen.size >= rule.copies or every device in working { chosen.has(device) }
  repair = @repair_between(working, chosen, rule)
  spec after = @up_among(repair.after.devices())
  proof passes.order_keeps_answer(search, rule, chosen, after)
  proof answer_is_best(self, hash, plan, ranked, [], rule, after)
  proof answer_is_best(self, hash, plan, ranked, holders, rule, after)
  proof passes.answer_matches_holders(search, rule, after, working)
  prove if rule.is_met(@copies_on(holders), @layout.levels) { repair.steps.is_empty() } by {
    passes.good_holders_are_the_answer(search, rule, passed, working)
  }

  repair
}

// Returns the steps that move a key's copies to where `place` would now put them, even if they
// already meet the rule. If that placement would be partial, it returns the key's repair instead.
pub fn Tree.rebalance(self, key: [u8], holders: [Text], rule: Rule) -> Repair
    fails RuleError | NoWorkingCopy {
  claim succeeds == (rule.makes_sense(@layout.levels) and any name in holders { @is_up(name) })
  claim if succeeds {
    @are_working(result.after.devices()) and @is_honest(result.after, rule)
  }

  claim if succeeds {
    every name: Text {
      result.sources.has(name) == (holders.has(name) and @is_up(name))
    }
  }

  claim if succeeds { result.is_safe(rule) and @allows(result.steps) }
  claim if succeeds { layouts.is_distinct(result.steps) }
  claim if succeeds and @can_meet(rule) {
    result.after is :complete(_) and @spares_draining(result.after.devices(), [])
  }

  claim if succeeds {
    rule.is_as_close(@copies_on(result.after.devices()), @copies_on(holders), @layout.levels)
  }

  after = @place(key, rule)
  if after is :partial(_, _) { return @repair(key, holders, rule) }

  sources = @names(@working(holders))
  if sources.is_empty() { fail NoWorkingCopy {} }
  Repair { sources, steps: steps_between(sources, after.devices()), after }
}

// Returns the same as `rebalance`, if that makes no more new copies than the limit. Otherwise it
// makes just the first of them, and each replaces an old copy while the key has any to spare. That
// answer may be complete, though the key has further to go.
pub fn Tree.rebalance_up_to(self, key: [u8], holders: [Text], rule: Rule, limit: Limit) -> Repair
    fails RuleError | NoWorkingCopy {
  claim succeeds == (rule.makes_sense(@layout.levels) and any name in holders { @is_up(name) })
  claim if succeeds { additions_in(result.steps).size <= limit }
  claim if succeeds {
    @are_working(result.after.devices()) and @is_honest(result.after, rule)
  }

  claim if succeeds {
    every name: Text {
      result.sources.has(name) == (holders.has(name) and @is_up(name))
    }
  }

  claim if succeeds { result.is_safe(rule) and @allows(result.steps) }
  claim if succeeds {
    layouts.is_distinct(result.steps) and @are_working(result.sources)
  }

  claim if succeeds {
    rule.is_as_close(@copies_on(result.after.devices()), @copies_on(holders), @layout.levels)
  }

  whole = @rebalance(key, holders, rule)
  proof more_names_are_as_close(self, holders, whole.sources, rule)
  @cut_short(whole, rule, limit)
}

// Makes just the first additions of a rebalance. Each in turn replaces the nearest old copy that's
// leaving, unless the key would be further from an "at least" without that.
fn Tree.cut_short(self, take whole: Repair, rule: Rule, limit: Limit) -> Repair fails RuleError {
  spec all = additions_in((old whole).steps)
  proved require rule.makes_sense(@layout.levels), @are_working(whole.sources)
  proved require whole.is_safe(rule), @allows(whole.steps), layouts.is_distinct(whole.steps)
  claim succeeds
  claim if succeeds and all.size <= limit { result == old whole }
  claim if succeeds and all.size > limit {
    result.sources == (old whole).sources and additions_in(result.steps) == all[..limit]
  }

  claim if succeeds and all.size > limit {
    @are_working(result.after.devices()) and @is_honest(result.after, rule)
  }

  claim if succeeds { result.is_safe(rule) and layouts.is_distinct(result.steps) }
  claim if succeeds {
    every name: Text {
      if result.steps.has(:remove(name)) { (old whole).steps.has(:remove(name)) }
    }
  }

  claim if succeeds and all.size > limit {
    rule.is_as_close(@copies_on(result.after.devices()), @copies_on(result.sources), @layout.levels)
  }

  additions = whole.steps.filter_map(step => step.added())
  proof additions_are_the_added(whole.steps)
  if additions.size <= limit { return whole }

  (sources, added) = (whole.sources, additions[..limit])
  before = @devices(sources)
  var held = sources + added, removed = List<Text>()
  var leaving = sources.filter(name => whole.steps.has(:remove(name)))
  proof more_names_are_as_close(self, sources, held, rule)
  while removed.size < added.size and held.size > rule.copies {
    invariant @are_working(held) and layouts.is_distinct(leaving) and layouts.is_distinct(removed)
    invariant every name in leaving { whole.steps.has(:remove(name)) and not removed.has(name) }
    invariant every name in removed { whole.steps.has(:remove(name)) }
    invariant every name: Text {
      held.has(name) == (added.has(name) or (sources.has(name) and not removed.has(name)))
    }

    invariant removed.is_empty() or held.size >= rule.copies
    invariant rule.is_as_close(@copies_on(held), before, @layout.levels)
    decreases leaving.size

    device = @device(added[removed.size])
    nearest = leaving.find_max_by(name => device.shared_depth(@device(name))) else break

    // A copy that's needed now will still be needed once others have gone, so each is tried once.
    name = leaving.remove(nearest)
    rest = without(held, name)
    if rule.is_as_spread(@devices(rest), before, @layout.levels) {
      held = rest
      removed.push(name)
    }
  }

  Repair { sources, steps: steps_of(added, removed), after: @audited(held, rule) }
}

fn without(names: [Text], name: Text) -> List<Text> {
  proved require layouts.is_distinct(names)
  claim layouts.is_distinct(result) and result.size >= names.size - 1
  claim every other: Text { result.has(other) == (names.has(other) and other != name) }

  names.filter(other => other != name)
}

// Names the device to copy from, for an addition in one of this tree's repairs or rebalances. It's
// the nearest that has a copy by then, so the steps have to be taken in order.
pub fn Tree.source_for(self, repair: Repair, name: Str) -> Text fails NoSource | UnknownDevice {
  claim if succeeds {
    repair.steps.find(:add(name)) is some(turn)
      and (repair.sources.has(result) or repair.steps[..turn].has(:add(result)))
  }

  claim if @are_working(repair.sources)
      and not repair.sources.is_empty()
      and @allows(repair.steps) {
    succeeds == repair.steps.has(:add(name))
  }

  at = repair.steps.find(:add(name)) else fail NoSource { name }
  candidates = repair.sources + repair.steps[..at].filter_map(step => step.added())
  nearest = @nearest(name, candidates) else fail NoSource { name }
  candidates[nearest]
}

fn Step.added(self) -> Text? {
  if self is :add(name) { name } else { none }
}

// Returns the position of the first candidate that shares the most of a device's path.
fn Tree.nearest(self, name: Str, candidates: [Text]) -> Size? fails UnknownDevice {
  claim if @is_up(name) and every candidate in candidates { @is_up(candidate) } { succeeds }
  claim if succeeds {
    if result is some(at) { at < candidates.size } else { candidates.is_empty() }
  }

  device = @layout.devices[@position(name)]
  var nearest: Size? = none, most = -1
  for at, candidate in candidates {
    invariant if nearest is some(best) { best < at } else { at == 0 and most == -1 }

    shared = device.shared_depth(@layout.devices[@position(candidate)])
    if shared > most { (nearest, most) = (at, shared) }
  }

  nearest
}

fn Tree.repair_between(self, working: [Size], chosen: [Size], rule: Rule) -> Repair
    fails RuleError {
  proved require @are_up(working), @are_up(chosen)
  claim succeeds == rule.makes_sense(@layout.levels)
  claim if succeeds {
    @are_working(result.sources) and @up_among(result.sources) == working
  }

  claim if succeeds {
    @are_working(result.after.devices()) and @is_honest(result.after, rule)
  }

  claim if succeeds { is_permutation(@up_among(result.after.devices()), chosen) }
  claim if succeeds {
    leads_safely(result.steps, result.sources, result.after.devices())
  }

  claim if succeeds { result.after.devices().size == chosen.size }
  claim if succeeds { layouts.is_distinct(result.steps) }
  claim if succeeds {
    result.sources == @names(working)
      and result.steps == steps_between(result.sources, result.after.devices())
  }

  claim if succeeds {
    every name: Text { result.sources.has(name) == @is_among(name, working) }
  }

  claim if succeeds {
    every name: Text { result.after.devices().has(name) == @is_among(name, chosen) }
  }

  claim if succeeds
      and (chosen.size >= rule.copies or every device in working { chosen.has(device) }) {
    result.is_safe(rule)
  }

  claim if succeeds {
    (result.after is :complete(_))
      == rule.is_met(@copies_on(result.after.devices()), @layout.levels)
  }

  claim if succeeds and every device: Size { working.has(device) == chosen.has(device) } {
    result.steps.is_empty()
  }

  kept = working.filter(device => chosen.has(device))
  added = chosen.filter(device => not working.has(device))
  proof regrouping_keeps_all(working, chosen, kept + added)
  sources = @names(working)
  after = @placement(kept + added, rule)
  Repair { sources, steps: steps_between(sources, after.devices()), after }
}

fn steps_between(before: [Text], after: [Text]) -> List<Step> {
  claim leads_safely(result, before, after)
  claim if layouts.is_distinct(before) and layouts.is_distinct(after) {
    layouts.is_distinct(result)
  }

  claim if every name: Text { before.has(name) == after.has(name) } { result.is_empty() }
  claim additions_in(result) == after.filter(name => not before.has(name))

  steps_of(after.filter(name => not before.has(name)), before.filter(name => not after.has(name)))
}

fn steps_of(added: [Text], removed: [Text]) -> List<Step> {
  claim result.size == added.size + removed.size
  claim additions_in(result) == added by { additions_are_the_start(result, added) }
  claim every name: Text { result.has(:add(name)) == added.has(name) }
  claim every name: Text { result.has(:remove(name)) == removed.has(name) }
  claim every at in 1..result.size { result[at - 1] is :add(_) or result[at] is :remove(_) }
  claim if layouts.is_distinct(added) and layouts.is_distinct(removed) {
    layouts.is_distinct(result)
  }

  added.map(name => Step.add(name)) + removed.map(name => Step.remove(name))
}

fn Tree.placement(self, devices: [Size], rule: Rule) -> Placement fails RuleError {
  proved require @are_up(devices)
  claim succeeds == rule.makes_sense(@layout.levels)
  claim if succeeds { @are_working(result.devices()) and @is_honest(result, rule) }
  claim if succeeds {
    @are_named(devices, result.devices()) and @up_among(result.devices()) == devices
  }

  claim if succeeds {
    (result is :complete(_)) == rule.is_met(counting.declared(@layout, devices), @layout.levels)
  }

  @audited(@names(devices), rule)
}

fn Tree.audited(self, take names: List<Text>, rule: Rule) -> Placement fails RuleError {
  claim succeeds == rule.makes_sense(@layout.levels)
  claim if succeeds { result.devices() == old names and @is_honest(result, rule) }

  unmet = @audit(names, rule)
  if unmet.is_empty() { :complete(names) } else { :partial(names, unmet) }
}

fn Tree.names(self, devices: [Size]) -> List<Text> {
  proved require @are_up(devices)
  claim @are_working(result) and @are_named(devices, result) and @up_among(result) == devices by {
    names_lead_back(self, devices, result)
  }

  devices.map(device => @layout.devices[device].name)
}

// Returns the named devices that are up, once each.
fn Tree.working(self, names: [Text]) -> List<Size> {
  claim result == @up_among(names)
  claim @are_up(result)
  claim every name: Text {
    @is_among(name, result) == (names.has(name) and @is_up(name))
  }

  var devices = List<Size>()
  for done, name in names {
    invariant devices == @up_among(names[..done])
    invariant @are_up(devices)
    invariant every at, each in @layout.devices {
      devices.has(at) == (names[..done].has(each.name) and @is_up(each.name))
    }

    device = @layout.positions.get(name) else continue
    if @up[device] { devices.push_unique(device) }
  }

  devices
}

// The claims are written in terms of these definitions.

pub spec fn Tree.has(self, name: Str) -> Bool {
  any device in @layout.devices { device.name == name }
}

pub spec fn Tree.differs_only_at(self, name: Str, other: Tree) -> Bool {
  identical(@layout, other.layout) and every at, device in @layout.devices {
    device.name == name or (@up[at] == other.up[at] and @draining[at] == other.draining[at])
  }
}

pub spec fn Tree.takes_copies(self, name: Str) -> Bool { @is_up(name) and not @is_draining(name) }

// Says whether the steps touch only devices that are up, and add to none that's draining.
pub spec fn Tree.allows(self, steps: [Step]) -> Bool {
  every name: Text {
    (if steps.has(:add(name)) { @takes_copies(name) })
      and (if steps.has(:remove(name)) { @is_up(name) })
  }
}

pub spec fn Tree.are_working(self, names: [Text]) -> Bool {
  layouts.is_distinct(names) and every name in names { @is_up(name) }
}

// Says whether a placement meets the rule, or else reports exactly the parts that it doesn't.
pub spec fn Tree.is_honest(self, placement: Placement, rule: Rule) -> Bool {
  opaque

  copies = @copies_on(placement.devices())
  match placement {
    :complete(_) => rule.is_met(copies, @layout.levels)
    :partial(_, unmet) => not rule.is_met(copies, @layout.levels)
      and not unmet.is_empty()
      and every fault: Unmet {
        unmet.has(fault) == rule.has_fault(fault, copies, @layout.levels)
      }
  }
}

// Returns the named devices that count as copies.
pub spec fn Tree.copies_on(self, names: [Text]) -> [Device] {
  counting.declared(@layout, @up_among(names))
}

// Says whether copies on the named devices would need no new one on a draining device.
pub spec fn Tree.spares_draining(self, names: [Text], holders: [Text]) -> Bool {
  every name in names { holders.has(name) or not @is_draining(name) }
}

// Says whether copies on any of the working devices that aren't draining would meet a rule.
pub spec fn Tree.can_meet(self, rule: Rule) -> Bool { @can_meet_with([], rule) }

// The same, but any of a key's working copies may be used too.
pub spec fn Tree.can_meet_with(self, holders: [Text], rule: Rule) -> Bool {
  opaque

  any names: List<Text> {
    @spares_draining(names, holders) and rule.is_met(@copies_on(names), @layout.levels)
  }
}

// Says whether no devices that keep the rule's limits, and aren't draining, come any closer to the
// rest of it.
pub spec fn Tree.is_unbeaten(self, names: [Text], rule: Rule) -> Bool {
  @is_unbeaten_with([], names, rule)
}

// The same, but a rival may use any of a key's working copies too.
pub spec fn Tree.is_unbeaten_with(self, holders: [Text], names: [Text], rule: Rule) -> Bool {
  @has_no_better_rival(holders, @copies_on(names), rule)
}

spec fn Tree.has_no_better_rival(self, holders: [Text], copies: [Device], rule: Rule) -> Bool {
  opaque

  every rival: List<Text> {
    if @spares_draining(rival, holders) and rule.keeps_limits(@copies_on(rival), @layout.levels) {
      rule.is_as_close(copies, @copies_on(rival), @layout.levels)
    }
  }
}

// Returns the positions of the named devices that are up, once each.
spec fn Tree.up_among(self, names: [Text]) -> [Size] {
  claim @are_up(result)
  claim every device in result { names.has(@layout.devices[device].name) }

  name = names.last() else return []
  earlier = @up_among(names[..names.size - 1])
  device = @layout.positions.get(name) else return earlier
  if @is_up(name) and not earlier.has(device) { earlier + [device] } else { earlier }
}

// Says whether these devices are all different, and all up.
spec fn Tree.are_up(self, devices: [Size]) -> Bool {
  @layout.are_different(devices) and every device in devices { @up[device] }
}

spec fn Tree.is_among(self, name: Str, devices: [Size]) -> Bool {
  @layout.positions.get(name) is some(device) and devices.has(device)
}

spec fn Tree.are_named(self, devices: [Size], names: [Text]) -> Bool {
  devices.size == names.size
    and every at, name in names { @layout.positions.get(name) == devices[at] }
}

// Returns the devices that some steps add, in order.
pub spec fn additions_in(steps: [Step]) -> [Text] {
  claim every name: Text { result.has(name) == steps.has(:add(name)) }
  claim if layouts.is_distinct(steps) { layouts.is_distinct(result) }

  last = steps.last() else return []
  earlier = additions_in(steps[..steps.size - 1])
  if last is :add(name) { earlier + [name] } else { earlier }
}

// A repair only removes a copy if it leaves as many as the rule asks for.
pub spec fn Repair.is_safe(self, rule: Rule) -> Bool {
  leads_safely(@steps, @sources, @after.devices())
    and (@after.devices().size >= rule.copies
      or every name in @sources { @after.devices().has(name) })
}

// Says whether the steps add just what's new, and only then remove just what's no longer wanted.
spec fn leads_safely(steps: [Step], before: [Text], after: [Text]) -> Bool {
  (every name: Text {
    steps.has(:add(name)) == (after.has(name) and not before.has(name))
  })
    and (every name: Text {
      steps.has(:remove(name)) == (before.has(name) and not after.has(name))
    })
    and every at in 1..steps.size { steps[at - 1] is :add(_) or steps[at] is :remove(_) }
}
