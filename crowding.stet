// Measures how crowded a key's copies are, and decides which stay when a repair needs only some.

import ./layout { Branch, Layout }
import ./plan { Plan }
import ./proofs/counting
import ./proofs/removal

// Orders the holders so that, however many of the first join the chosen devices, they go over the
// plan's limits by as little as they can. Those that wouldn't add a domain at `depth` come last.
internal fn least_first(
  holders: [Size],
  chosen: [Size],
  layout: Layout,
  plan: Plan,
  depth: Size,
) -> List<Size> {
  proved require depth < plan.limits.size
  proved require every device in holders { device < layout.devices.size }
  claim never panics
  claim is_permutation(result, holders)

  var order = holders.filter(device => ahead_of(device, holders, chosen, layout, depth) == 0)

  // The sorts are stable, so the last counts the most. That puts wide levels before narrow ones,
  // and the limits before spread that the rule doesn't ask for.
  for level in reverse 1..depth { order = by_excess(order, chosen, layout, level, 1) }
  for level in reverse 1..depth {
    order = by_excess(order, chosen, layout, level, plan.limits[level])
  }

  holders.sorted_by(device => order.find(device) else order.size)
}

// Sorts devices by how far over a limit each would take its domain, if they were added in turn.
fn by_excess(
  devices: [Size],
  chosen: [Size],
  layout: Layout,
  depth: Size,
  limit: Int,
) -> List<Size> {
  proved require every device in devices { device < layout.devices.size }
  claim every device in result { device < layout.devices.size }

  devices.sorted_by(device => max(ahead_of(device, devices, chosen, layout, depth) + 1, limit))
}

// Counts the copies in a device's domain that are chosen, or come before it in a queue.
fn ahead_of(device: Size, queue: [Size], chosen: [Size], layout: Layout, depth: Size) -> Size {
  proved require device < layout.devices.size

  domain = domain_of(device, layout, depth)
  earlier = queue[..queue.find(device) else queue.size]
  chosen.count(other => domain.first_device <= other < domain.end_device)
    + earlier.count(other => domain.first_device <= other < domain.end_device)
}

fn domain_of(device: Size, layout: Layout, depth: Size) -> Branch {
  proved require device < layout.devices.size
  claim if 0 < depth <= layout.levels.size {
    result.first_device <= device < result.end_device <= layout.devices.size
      and every other in 0..layout.devices.size {
        (result.first_device <= other < result.end_device)
          == (counting.domain(layout, other, depth) == counting.domain(layout, device, depth))
      }
  }

  var at = layout.leaf(device)
  for done in 0..layout.levels.size + 1 - depth {
    invariant at < layout.branches.size
      and layout.branches[at].depth + done == layout.levels.size + 1
    invariant layout.branches[at].first_device <= device < layout.branches[at].end_device

    at = layout.branches[at].parent
  }

  layout.branches[at]
}

fn first_in_domain(device: Size, layout: Layout, depth: Size) -> Size {
  proved require device < layout.devices.size, 0 < depth <= layout.levels.size
  spec place = counting.domain(layout, device, depth)
  claim counting.domain(layout, result, depth) == place
  claim every other in 0..result { counting.domain(layout, other, depth) != place }

  domain_of(device, layout, depth).first_device
}

// Says whether any domain has more of these devices than the plan allows.
internal fn is_crowded(devices: [Size], layout: Layout, plan: Plan) -> Bool {
  proved require layout.are_different(devices), plan.limits.size == layout.levels.size + 2
  claim result == not counting.is_within(layout, plan.limits, devices)

  proof counting.different_devices_are_apart(layout, devices)
  proof pigeonhole_in_range(devices, device => device, 0, layout.devices.size)
  for depth in 1..layout.levels.size + 1 {
    invariant every done in 1..depth { counting.at_most(layout, devices, done, plan.limits[done]) }

    limit = plan.limits[depth]
    if devices.size > limit and gains_at(devices, layout, depth, 0, limit).any(gain => gain > 0) {
      return true
    }
  }

  false
}

pub type Distance = i128 where it >= 0

// Adds up the domains that some copies are short of, and how far over a limit each takes its own.
internal fn distance(held: [Size], layout: Layout, wanted: [Int], limits: [Int]) -> Distance {
  proved require layout.are_different(held)
  proved require wanted.size == layout.levels.size + 2, limits.size == wanted.size
  proved require (every count in wanted { count >= 0 }) and every most in limits { most >= 1 }

  proof pigeonhole_in_range(held, device => device, 0, layout.devices.size)
  var total: i128 = 0
  for depth in 1..layout.levels.size + 1 {
    invariant 0 <= total <= i128(depth) << 66

    ahead = held.map(device => ahead_of(device, held, [], layout, depth))
    prove every count in ahead { count <= held.size }
    total += max(wanted[depth] - ahead.count(count => count == 0), 0)
    total += ahead.sum(count => i128(max(count + 1 - limits[depth], 0)))
  }

  total
}

// What a key would gain by removing one of its copies, for each level and then for each copy.
// That's how far over its limit the copy's domain is, or -1 if the key would lose a domain that
// it wants.
pub type Gains = List<List<Int>>

internal fn gains(held: [Size], layout: Layout, wanted: [Int], limits: [Int]) -> Gains {
  proved require layout.are_different(held)
  proved require held.size <= layout.devices.size
  proved require wanted.size == layout.levels.size + 2, limits.size == wanted.size
  proved require every most in limits { most >= 1 }
  claim removal.are_gains(result, layout, held, wanted, limits)

  List.filled_by(layout.levels.size, level => {
    gains_at(held, layout, level + 1, wanted[level + 1], limits[level + 1])
  })
}

fn gains_at(held: [Size], layout: Layout, depth: Size, wanted: Int, limit: Int) -> List<Int> {
  proved require layout.are_different(held), 0 < depth <= layout.levels.size, limit >= 1
  proved require held.size <= layout.devices.size
  claim result.size == held.size
  claim every at, device in held {
    result[at] == removal.gain(layout, held, depth, wanted, limit, device)
  }

  domains = held.map(device => first_in_domain(device, layout, depth))
  prove every i in 0..held.size {
    every j in 0..held.size {
      (domains[i] == domains[j])
        == (counting.domain(layout, held[i], depth) == counting.domain(layout, held[j], depth))
    }
  }

  var counts = Map<Size, Int>()
  for done, domain in domains {
    invariant counts.size == counting.spread(layout, held[..done], depth) and counts.size <= done
    invariant every at, device in held {
      (counts.get(domains[at]) else 0) == counting.beside(layout, held[..done], depth, device)
    }

    invariant every _, count in counts { 0 < count <= done }

    // With `increment`, the prover can't tell that the Map has room.
    counts[domain] = (counts.get(domain) else 0) + 1
  }

  domains.map(domain => {
    count = counts[domain]
    if count == 1 and counts.size <= wanted { -1 } else { max(count - limit, 0) }
  })
}
