// The plain definition of a placement, which looks at every device and never descends. It's only
// for proofs: descent.stet and repairs/passes.stet are proved to agree with it.

import ./crowding
import ./layout { Layout, root }
import ./plan as plans { Plan, Run }
import ./proofs/counting
import ./race

// A repair starts from the devices that hold a key, in the key's order. A new placement has none.
pub spec data Search {
  layout: Layout,
  alive: List<Bool>,
  key: u64,
  plan: Plan,
  holders: List<Size>,
}

// Returns the devices that the passes end with.
pub spec fn Search.answer(self) -> [Size] { @chosen(@deciding_run(), @layout.levels.size + 1) }

// The limits come first, unless a key that has enough copies would end crowded anyway.
pub spec fn Search.deciding_run(self) -> Run {
  if @holders.size >= @plan.limits[0] and @ends_crowded() { :holders_first } else { :limits_first }
}

pub spec fn Search.ends_crowded(self) -> Bool {
  not counting.is_within(@layout, @plan.limits, @chosen(:limits_first, @layout.levels.size + 1))
}

// Returns the devices that a run's passes down to a depth choose, in order.
pub spec fn Search.chosen(self, run: Run, depth: Int) -> [Size] {
  decreases max(depth, 0)

  if depth <= 0 { return [] }
  before = @chosen(run, depth - 1)
  wanted = limit(@plan.wanted, depth)
  if before.size >= wanted { return before }
  pass = @pass(depth)
  within_limits = pass.filled(kept(@layout, pass.limits, @spared(run, before, depth), @holders))
  if within_limits.size >= wanted { return within_limits }
  total = needed(@layout, @holders, depth, wanted)
  kept_crowded(@layout, @plan, within_limits, @holders, depth, total)
}

// Returns what a pass has before it looks at the limits.
pub spec fn Search.spared(self, run: Run, before: [Size], depth: Int) -> [Size] {
  if run is :limits_first { return before }
  kept_crowded(@layout, @plan, before, @holders, depth, limit(@plan.wanted, depth))
}

pub spec fn Search.pass(self, depth: Int) -> Pass {
  Pass { layout: @layout, alive: @alive, key: @key, limits: @plan.pass_limits(depth) }
}

// Adds each of the holders in turn, if it fits.
pub spec fn kept(layout: Layout, limits: [Int], chosen: [Size], holders: [Size]) -> [Size] {
  claim result.size >= chosen.size and every device in chosen { result.has(device) }
  claim every device in result { chosen.has(device) or holders.has(device) }
  claim if chosen.size >= limit(limits, 0) { result == chosen }

  last = holders.last() else return chosen
  before = kept(layout, limits, chosen, holders[..holders.size - 1])
  leaf = layout.branches.size - layout.devices.size + last
  if fits(layout, limits, before, leaf) { before + [last] } else { before }
}

// Adds holders that are in new domains at a depth, whatever the limits, until there are enough.
pub spec fn kept_crowded(
  layout: Layout,
  plan: Plan,
  chosen: [Size],
  holders: [Size],
  depth: Int,
  total: Int,
) -> [Size] {
  claim result.size >= chosen.size and every device in chosen { result.has(device) }
  claim every device in result { chosen.has(device) or holders.has(device) }
  claim if holders.is_empty() { result == chosen }

  order = in_turn(layout, plan, chosen, holders, depth)
  kept(layout, plans.loose_limits(layout.levels.size, depth, total), chosen, order)
}

// Returns the holders in the order that they may stay. No proof depends on which order that is.
pub spec fn in_turn(
  layout: Layout,
  plan: Plan,
  chosen: [Size],
  holders: [Size],
  depth: Int,
) -> [Size] {
  claim is_permutation(result, holders)

  // A proof's lists and numbers can be ones that code is never given.
  if max(chosen.size, holders.size) > 1 << 48 or not 0 < depth < plan.limits.size { return holders }
  if plan.limits.size != layout.levels.size + 2 { return holders }
  if not layout.are_different(holders) or not layout.are_different(chosen) { return holders }
  crowding.least_first(holders, chosen, layout, plan, depth)
}

// Returns how many copies a pass has to end with, even if that takes crowded ones.
pub spec fn needed(layout: Layout, holders: [Size], depth: Int, wanted: Int) -> Int {
  if depth > layout.levels.size { return wanted }
  kept(layout, plans.loose_limits(layout.levels.size, depth, wanted), [], holders).size
}

pub spec data Pass { layout: Layout, alive: List<Bool>, key: u64, limits: List<Int> }

// Adds the key's favorite eligible device, for as long as there is one.
pub spec fn Pass.filled(self, chosen: [Size]) -> [Size] {
  decreases max(limit(@limits, 0) - chosen.size, 0)
  claim every device in chosen { result.has(device) }

  if chosen.size >= limit(@limits, 0) { return chosen }
  next = @favorite(chosen, @layout.devices.size) else return chosen
  @filled(chosen + [next])
}

// Returns the eligible device that the race reaches first, among the first `count`.
pub spec fn Pass.favorite(self, chosen: [Size], count: Int) -> Size? {
  claim if result is some(best) {
    best < count <= @layout.devices.size and @is_eligible(chosen, @leaf(best))
  }

  claim every device in 0..@layout.devices.size {
    if device < count <= @layout.devices.size and @is_eligible(chosen, @leaf(device)) {
      result is some(best) and not @precedes(@leaf(device), @leaf(best))
    }
  }

  if not 0 < count <= @layout.devices.size { return none }
  last = count - 1
  best = @favorite(chosen, last)
  if not @is_eligible(chosen, @leaf(last)) { return best }
  if best is some(rival) and @precedes(@leaf(rival), @leaf(last)) { best } else { last }
}

pub spec fn Pass.leaf(self, device: Int) -> Int {
  @layout.branches.size - @layout.devices.size + device
}

pub spec fn Pass.is_eligible(self, chosen: [Size], branch: Int) -> Bool {
  0 <= branch < @alive.size and @alive[branch] and fits(@layout, @limits, chosen, branch)
}

// A tie goes to the branch that's first in the layout.
pub spec fn Pass.precedes(self, a: Int, b: Int) -> Bool {
  lead = time(@layout, @key, b) - time(@layout, @key, a)
  lead > 0 or (lead == 0 and a < b)
}

// Says whether a branch, and each one above it, holds fewer copies than its limit.
pub spec fn fits(layout: Layout, limits: [Int], chosen: [Size], at: Int) -> Bool {
  decreases max(at, 0)
  claim if result { chosen.size < limit(limits, 0) }

  if not root < at < layout.branches.size { return chosen.size < limit(limits, 0) }
  branch = layout.branches[at]
  held = chosen.count(device => branch.first_device <= device < branch.end_device)
  held < limit(limits, branch.depth) and fits(layout, limits, chosen, branch.parent)
}

pub proof fn room_only_shrinks(
  layout: Layout,
  limits: [Int],
  chosen: [Size],
  added: Size,
  at: Int,
) {
  decreases max(at, 0)
  claim if fits(layout, limits, chosen + [added], at) { fits(layout, limits, chosen, at) }

  if root < at < layout.branches.size {
    room_only_shrinks(layout, limits, chosen, added, layout.branches[at].parent)
  }
}

pub spec fn limit(limits: [Int], depth: Int) -> Int { limits.get(depth) else 0 }

// Returns when the race reaches a branch.
pub spec fn time(layout: Layout, key: u64, at: Int) -> Int {
  decreases max(at, 0)
  claim result >= 0

  if not root < at < layout.branches.size { return 0 }
  time(layout, key, layout.branches[at].parent) + delay(layout, key, at)
}

pub spec fn delay(layout: Layout, key: u64, at: Int) -> Int {
  claim result >= 0

  if not root < at < layout.branches.size { return 0 }
  parent = layout.branches[at].parent
  race.delays(layout.children(parent), key)[at - layout.branches[parent].first_child]
}

// A time fits in an i128 however deep the tree is. A branch is only delayed if it has fewer devices
// than its parent, and only the last few steps down to a single device can have long delays.
pub proof fn time_has_a_limit(layout: Layout, key: u64, at: Size) {
  require at < layout.branches.size

  spec count = layout.branches[at].count()

  decreases at

  claim time(layout, key, at)
    <= ((layout.devices.size - count) << 87) + (max((1 << 16) - count, 0) << 103)
  claim time(layout, key, at) < 1 << 120

  if at != root { time_has_a_limit(layout, key, layout.branches[at].parent) }
}

pub spec fn allows_one_per_device(levels: [Text], limits: [Int]) -> Bool {
  limits.size == levels.size + 2 and limit(limits, levels.size + 1) == 1
}

pub spec fn limits_only_the_total(levels: [Text], limits: [Int], total: Int) -> Bool {
  allows_one_per_device(levels, limits)
    and every depth in 0..=levels.size { limit(limits, depth) == total }
}

// Says whether the later flags have one device down, and all the others as they were.
pub spec fn loses_only(layout: Layout, alive: [Bool], later: [Bool], lost: Int) -> Bool {
  first_leaf = layout.branches.size - layout.devices.size
  alive.size == layout.branches.size
    and later.size == alive.size
    and every leaf in first_leaf..alive.size {
      later[leaf] == (alive[leaf] and leaf != first_leaf + lost)
    }
}

pub proof fn loss_keeps_passes(before: Search, after: Search, run: Run, depth: Int, lost: Size) {
  require identical(after, Search { ..before, alive: after.alive })
  require loses_only(before.layout, before.alive, after.alive, lost),
    not before.chosen(run, depth).has(lost)
  decreases max(depth, 0)
  claim after.chosen(run, depth) == before.chosen(run, depth)

  if depth <= 0 { return }
  loss_keeps_passes(before, after, run, depth - 1, lost)
  earlier = before.chosen(run, depth - 1)
  if earlier.size >= limit(before.plan.wanted, depth) { return }
  start = kept(
    before.layout,
    before.pass(depth).limits,
    before.spared(run, earlier, depth),
    before.holders,
  )
  loss_keeps_filling(before.pass(depth), after.pass(depth), start, lost)
}

pub proof fn loss_keeps_filling(before: Pass, after: Pass, chosen: [Size], lost: Size) {
  require identical(after, Pass { ..before, alive: after.alive })
  require loses_only(before.layout, before.alive, after.alive, lost),
    not before.filled(chosen).has(lost)
  decreases max(limit(before.limits, 0) - chosen.size, 0)
  claim after.filled(chosen) == before.filled(chosen)

  if chosen.size >= limit(before.limits, 0) { return }
  count = before.layout.devices.size
  prove every device in 0..count {
    after.is_eligible(chosen, after.leaf(device))
      == (device != lost and before.is_eligible(chosen, before.leaf(device)))
  }

  prove before.favorite(chosen, count) != lost
  if before.favorite(chosen, count) is some(next) {
    loss_keeps_filling(before, after, chosen + [next], lost)
  }
}
