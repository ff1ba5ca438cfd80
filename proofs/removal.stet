// What removing one of a key's copies does to its spread and its crowding.

import ../favorites { limit }
import ../layout { Layout }
import ../plan { Plan }
import ./counting { beside, domain, exist, is_within, spread }

pub spec fn without(held: [Size], at: Int) -> [Size] {
  if 0 <= at < held.size { held[..at] + held[at + 1..] } else { held }
}

pub spec fn gain(
  layout: Layout,
  held: [Size],
  depth: Int,
  wanted: Int,
  most: Int,
  device: Int,
) -> Int {
  count = beside(layout, held, depth, device)
  if count == 1 and spread(layout, held, depth) <= wanted { -1 } else { max(count - most, 0) }
}

pub spec fn are_gains(
  gains: [List<Int>],
  layout: Layout,
  held: [Size],
  wanted: [Int],
  limits: [Int],
) -> Bool {
  gains.size == layout.levels.size and every level, row in gains {
    row.size == held.size and every at, device in held {
      row[at]
        == gain(layout, held, level + 1, limit(wanted, level + 1), limit(limits, level + 1), device)
    }
  }
}

// Says whether some devices are as many as a rival's, and as close to each spread that's wanted.
pub spec fn is_as_spread(layout: Layout, plan: Plan, devices: [Size], rival: [Size]) -> Bool {
  devices.size == rival.size and every depth in 1..layout.levels.size + 1 {
    spread(layout, devices, depth) >= min(limit(plan.wanted, depth), spread(layout, rival, depth))
  }
}

// The same, and that they keep the limits if the rival does.
pub spec fn is_no_worse(layout: Layout, plan: Plan, devices: [Size], rival: [Size]) -> Bool {
  is_as_spread(layout, plan, devices, rival)
    and if is_within(layout, plan.limits, rival) { is_within(layout, plan.limits, devices) }
}

// Adds up how far over a limit each copy takes its domain.
spec fn excess(layout: Layout, devices: [Size], depth: Int, most: Int) -> Int {
  claim result >= 0

  last = devices.last() else return 0
  earlier = devices[..devices.size - 1]
  excess(layout, earlier, depth, most) + max(beside(layout, earlier, depth, last) + 1 - most, 0)
}

// Returns how far some devices are from a plan's numbers, down to a depth. Each trade lowers this.
pub spec fn distance(
  layout: Layout,
  devices: [Size],
  wanted: [Int],
  limits: [Int],
  depth: Int,
) -> Int {
  decreases max(depth, 0)
  claim result >= 0

  if depth <= 0 { return 0 }
  distance(layout, devices, wanted, limits, depth - 1)
    + max(limit(wanted, depth) - spread(layout, devices, depth), 0)
    + excess(layout, devices, depth, limit(limits, depth))
}

pub proof fn removal_lowers_counts(layout: Layout, held: [Size], at: Size, depth: Int) {
  require at < held.size
  claim every device: Int {
    beside(layout, without(held, at), depth, device)
      == beside(layout, held, depth, device)
        - Int(domain(layout, held[at], depth) == domain(layout, device, depth))
  }
}

pub proof fn removal_is_felt(layout: Layout, held: [Size], at: Size, depth: Int, most: Int) {
  require at < held.size

  spec count = beside(layout, held, depth, held[at])
  claim spread(layout, without(held, at), depth) == spread(layout, held, depth) - Int(count == 1)
  claim excess(layout, without(held, at), depth, most)
    == excess(layout, held, depth, most) - max(count - most, 0)

  earlier = held[..held.size - 1]
  if at == earlier.size { return }

  removal_is_felt(layout, earlier, at, depth, most)
  removal_lowers_counts(layout, earlier, at, depth)
}

// Removing a copy that gains no less than a rival at any level leaves the key no further away.
pub proof fn more_gain_is_closer(
  layout: Layout,
  held: [Size],
  wanted: [Int],
  limits: [Int],
  gains: [List<Int>],
  at: Size,
  rival: Size,
  depth: Size,
) {
  spec lead = distance(layout, without(held, rival), wanted, limits, depth)
    - distance(layout, without(held, at), wanted, limits, depth)

  require at < held.size, rival < held.size, depth <= layout.levels.size
  require every most in limits { most >= 1 }, limits.size == layout.levels.size + 2
  require are_gains(gains, layout, held, wanted, limits)
  require every row in gains { row[at] >= row[rival] }
  decreases depth

  claim lead >= 0
  claim (lead > 0) == any level in 0..depth { gains[level][at] > gains[level][rival] }

  if depth == 0 { return }
  more_gain_is_closer(layout, held, wanted, limits, gains, at, rival, depth - 1)
  removal_is_felt(layout, held, at, depth, limit(limits, depth))
  removal_is_felt(layout, held, rival, depth, limit(limits, depth))
}

pub proof fn more_gain_is_no_worse(
  layout: Layout,
  plan: Plan,
  held: [Size],
  gains: [List<Int>],
  at: Size,
  rival: Size,
) {
  require at < held.size, rival < held.size, layout.are_different(held)
  require plan.limits.size == layout.levels.size + 2
  require are_gains(gains, layout, held, plan.wanted, plan.limits)
  require every row in gains { row[at] >= row[rival] }
  claim is_no_worse(layout, plan, without(held, at), without(held, rival))

  prove every depth in 1..layout.levels.size + 1 {
    spread(layout, without(held, at), depth)
      >= min(limit(plan.wanted, depth), spread(layout, without(held, rival), depth))
  } by {
    removal_is_felt(layout, held, at, depth, 1)
    removal_is_felt(layout, held, rival, depth, 1)
  }

  if not is_within(layout, plan.limits, without(held, rival)) { return }
  counting.different_devices_are_apart(layout, held)
  prove every depth in 1..layout.levels.size + 2 {
    counting.at_most(layout, without(held, at), depth, limit(plan.limits, depth))
  } by {
    removal_lowers_counts(layout, held, rival, depth)
    prove counting.at_most(layout, without(held, rival), depth, limit(plan.limits, depth))
    prove if depth <= layout.levels.size { gains[depth - 1][at] >= gains[depth - 1][rival] }
  }
}
