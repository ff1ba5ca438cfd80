// What removing one of a key's copies does to its spread and its crowding.

import ../crowding { Tally }
import ../favorites { limit }
import ../layout { Layout }
import ../plan { Plan }
import ./counting { beside, domain, exist, is_within, spread }

pub spec fn without(held: [Size], at: Int) -> [Size] {
  if 0 <= at < held.size { held[..at] + held[at + 1..] } else { held }
}

// Says whether a key would lose a domain that's wanted at a depth, if it lost this copy.
pub spec fn is_missed(layout: Layout, plan: Plan, held: [Size], depth: Int, device: Int) -> Bool {
  beside(layout, held, depth, device) == 1
    and spread(layout, held, depth) <= limit(plan.wanted, depth)
}

// Returns how far over its limit a copy's domain is at a depth.
pub spec fn overflow(layout: Layout, plan: Plan, held: [Size], depth: Int, device: Int) -> Int {
  max(beside(layout, held, depth, device) - limit(plan.limits, depth), 0)
}

// Says whether removing one copy is as good as removing a rival, at every level.
pub spec fn gains_no_less(
  layout: Layout,
  plan: Plan,
  held: [Size],
  device: Int,
  rival: Int,
) -> Bool {
  every depth in 1..layout.levels.size + 1 {
    overflow(layout, plan, held, depth, device) >= overflow(layout, plan, held, depth, rival)
      and if is_missed(layout, plan, held, depth, device) {
        is_missed(layout, plan, held, depth, rival)
      }
  }
}

pub spec fn is_tally(tally: Tally, layout: Layout, held: [Size], depth: Int) -> Bool {
  tally.depth == depth
    and tally.domains == spread(layout, held, depth)
    and tally.counts.size == held.size
    and every at, count in tally.counts {
      count.turn <= held.size and count.total == beside(layout, held, depth, held[at])
    }
}

pub spec fn are_tallies(tallies: [Tally], layout: Layout, held: [Size]) -> Bool {
  tallies.size == layout.levels.size
    and every level, tally in tallies { is_tally(tally, layout, held, level + 1) }
}

// Says whether some devices could replace a rival's: they're just as many, and as close to each
// spread that's wanted.
pub spec fn is_safe_swap(layout: Layout, plan: Plan, devices: [Size], rival: [Size]) -> Bool {
  devices.size == rival.size and every depth in 1..layout.levels.size + 1 {
    spread(layout, devices, depth) >= min(limit(plan.wanted, depth), spread(layout, rival, depth))
  }
}

// The same, and that they keep the limits if the rival does.
pub spec fn is_no_worse(layout: Layout, plan: Plan, devices: [Size], rival: [Size]) -> Bool {
  is_safe_swap(layout, plan, devices, rival)
    and if is_within(layout, plan.limits, rival) { is_within(layout, plan.limits, devices) }
}

pub proof fn removal_lowers_counts(layout: Layout, held: [Size], at: Size, depth: Int) {
  require at < held.size
  claim every device: Int {
    beside(layout, without(held, at), depth, device)
      == beside(layout, held, depth, device)
        - Int(domain(layout, held[at], depth) == domain(layout, device, depth))
  }
}

pub proof fn only_a_lone_copy_costs_spread(layout: Layout, held: [Size], at: Size, depth: Int) {
  require at < held.size

  spec count = beside(layout, held, depth, held[at])
  claim spread(layout, without(held, at), depth) == spread(layout, held, depth) - Int(count == 1)

  earlier = held[..held.size - 1]
  if at == earlier.size { return }

  only_a_lone_copy_costs_spread(layout, earlier, at, depth)
  removal_lowers_counts(layout, earlier, at, depth)
}

// Removing a copy that gains no less than a rival, at every level, leaves the key no worse off.
pub proof fn more_gain_is_no_worse(
  layout: Layout,
  plan: Plan,
  held: [Size],
  at: Size,
  rival: Size,
) {
  require at < held.size, rival < held.size, layout.are_different(held)
  require plan.limits.size == layout.levels.size + 2
  require gains_no_less(layout, plan, held, held[at], held[rival])
  claim is_no_worse(layout, plan, without(held, at), without(held, rival))

  prove every depth in 1..layout.levels.size + 1 {
    spread(layout, without(held, at), depth)
      >= min(limit(plan.wanted, depth), spread(layout, without(held, rival), depth))
  } by {
    // Either removal costs a domain just if that copy is alone there.
    only_a_lone_copy_costs_spread(layout, held, at, depth)
    only_a_lone_copy_costs_spread(layout, held, rival, depth)
  }

  if not is_within(layout, plan.limits, without(held, rival)) { return }
  counting.different_devices_are_apart(layout, held)
  prove every depth in 1..layout.levels.size + 2 {
    counting.at_most(layout, without(held, at), depth, limit(plan.limits, depth))
  } by {
    removal_lowers_counts(layout, held, rival, depth)
    prove counting.at_most(layout, without(held, rival), depth, limit(plan.limits, depth))
  }
}
