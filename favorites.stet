// The plain definition of a placement, which looks at every device and never descends. It's only
// for proofs: descent.stet is proved to agree with it.

import ./layout { Layout, root }
import ./plan { Plan }
import ./race

// Returns the devices that the passes down to a depth choose, in order.
pub spec fn chosen_by(layout: Layout, alive: [Bool], key: u64, plan: Plan, depth: Int) -> [Size] {
  decreases max(depth, 0)

  if depth <= 0 { return [] }
  Pass { layout, alive, key, limits: plan.pass_limits(depth) }.filled(
    chosen_by(layout, alive, key, plan, depth - 1)
  )
}

pub spec data Pass { layout: Layout, alive: List<Bool>, key: u64, limits: List<Int> }

// Adds the key's favorite eligible device, for as long as there is one.
pub spec fn Pass.filled(self, chosen: [Size]) -> [Size] {
  decreases max(limit(@limits, 0) - chosen.size, 0)
  claim every device in chosen { result.has(device) }

  if chosen.size >= limit(@limits, 0) { return chosen }
  next = @favorite(chosen, @layout.devices.size) else return chosen
  @filled(chosen + [next])
}

// Returns the eligible device that the race reaches first, among the first `count`.
pub spec fn Pass.favorite(self, chosen: [Size], count: Int) -> Size? {
  claim if result is some(best) {
    best < count <= @layout.devices.size and @is_eligible(chosen, @leaf(best))
  }

  claim every device in 0..@layout.devices.size {
    if device < count <= @layout.devices.size and @is_eligible(chosen, @leaf(device)) {
      result is some(best) and not @precedes(@leaf(device), @leaf(best))
    }
  }

  if not 0 < count <= @layout.devices.size { return none }
  last = count - 1
  best = @favorite(chosen, last)
  if not @is_eligible(chosen, @leaf(last)) { return best }
  if best is some(rival) and @precedes(@leaf(rival), @leaf(last)) { best } else { last }
}

pub spec fn Pass.leaf(self, device: Int) -> Int {
  @layout.branches.size - @layout.devices.size + device
}

pub spec fn Pass.is_eligible(self, chosen: [Size], branch: Int) -> Bool {
  0 <= branch < @alive.size and @alive[branch] and fits(@layout, @limits, chosen, branch)
}

// A tie goes to the branch that's first in the layout.
pub spec fn Pass.precedes(self, a: Int, b: Int) -> Bool {
  lead = time(@layout, @key, b) - time(@layout, @key, a)
  lead > 0 or (lead == 0 and a < b)
}

// Says whether a branch, and each one above it, holds fewer copies than its limit.
pub spec fn fits(layout: Layout, limits: [Int], chosen: [Size], at: Int) -> Bool {
  decreases max(at, 0)
  claim if result { chosen.size < limit(limits, 0) }

  if not root < at < layout.branches.size { return chosen.size < limit(limits, 0) }
  branch = layout.branches[at]
  held = chosen.count(device => branch.first_device <= device < branch.end_device)
  held < limit(limits, branch.depth) and fits(layout, limits, chosen, branch.parent)
}

pub spec fn limit(limits: [Int], depth: Int) -> Int { limits.get(depth) else 0 }

// Returns when the race reaches a branch.
pub spec fn time(layout: Layout, key: u64, at: Int) -> Int {
  decreases max(at, 0)

  if not root < at < layout.branches.size { return 0 }
  time(layout, key, layout.branches[at].parent) + delay(layout, key, at)
}

pub spec fn delay(layout: Layout, key: u64, at: Int) -> Int {
  claim result >= 0

  if not root < at < layout.branches.size { return 0 }
  parent = layout.branches[at].parent
  race.delays(layout.children(parent), key)[at - layout.branches[parent].first_child]
}

pub spec fn allows_one_per_device(levels: [Text], limits: [Int]) -> Bool {
  limit(limits, levels.size + 1) == 1
}

pub spec fn limits_only_the_total(levels: [Text], limits: [Int], total: Int) -> Bool {
  allows_one_per_device(levels, limits)
    and every depth in 0..=levels.size { limit(limits, depth) == total }
}

// Says whether the later flags have one device down, and all the others as they were.
pub spec fn loses_only(layout: Layout, alive: [Bool], later: [Bool], lost: Int) -> Bool {
  first_leaf = layout.branches.size - layout.devices.size
  alive.size == layout.branches.size
    and later.size == alive.size
    and every leaf in first_leaf..alive.size {
      later[leaf] == (alive[leaf] and leaf != first_leaf + lost)
    }
}

pub proof fn unchosen_device_is_ignored(
  layout: Layout,
  alive: [Bool],
  later: [Bool],
  key: u64,
  plan: Plan,
  depth: Int,
  lost: Size,
) {
  require loses_only(layout, alive, later, lost)
  require not chosen_by(layout, alive, key, plan, depth).has(lost)
  decreases max(depth, 0)
  claim chosen_by(layout, later, key, plan, depth) == chosen_by(layout, alive, key, plan, depth)

  if depth <= 0 { return }
  limits = plan.pass_limits(depth)
  unchosen_device_is_ignored(layout, alive, later, key, plan, depth - 1, lost)
  pass_ignores(
    Pass { layout, alive, key, limits },
    Pass { layout, alive: later, key, limits },
    chosen_by(layout, alive, key, plan, depth - 1),
    lost,
  )
}

proof fn pass_ignores(before: Pass, after: Pass, chosen: [Size], lost: Size) {
  require identical(after, Pass { ..before, alive: after.alive })
  require loses_only(before.layout, before.alive, after.alive, lost),
    not before.filled(chosen).has(lost)
  decreases max(limit(before.limits, 0) - chosen.size, 0)
  claim after.filled(chosen) == before.filled(chosen)

  if chosen.size >= limit(before.limits, 0) { return }
  count = before.layout.devices.size
  prove every device in 0..count {
    after.is_eligible(chosen, after.leaf(device))
      == (device != lost and before.is_eligible(chosen, before.leaf(device)))
  }

  prove before.favorite(chosen, count) != lost
  if before.favorite(chosen, count) is some(next) {
    pass_ignores(before, after, chosen + [next], lost)
  }
}
