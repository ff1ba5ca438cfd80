// Measures how crowded a key's copies are, and decides which stay when a repair needs only some.

import ./layout { Branch, Layout }
import ./plan { Plan }

// Orders the holders so that, however many of the first join the chosen devices, they go over the
// plan's limits by as little as they can. Those that wouldn't add a domain at `depth` come last.
internal fn least_first(
  holders: [Size],
  chosen: [Size],
  layout: Layout,
  plan: Plan,
  depth: Size,
) -> List<Size> {
  proved require depth < plan.limits.size
  proved require every device in holders { device < layout.devices.size }
  claim never panics
  claim is_permutation(result, holders)

  var order = holders.filter(device => ahead_of(device, holders, chosen, layout, depth) == 0)

  // The sorts are stable, so the last counts the most. That puts wide levels before narrow ones,
  // and the limits before spread that the rule doesn't ask for.
  for level in reverse 1..depth { order = by_excess(order, chosen, layout, level, 1) }
  for level in reverse 1..depth {
    order = by_excess(order, chosen, layout, level, plan.limits[level])
  }

  holders.sorted_by(device => order.find(device) else order.size)
}

// Sorts devices by how far over a limit each would take its domain, if they were added in turn.
fn by_excess(
  devices: [Size],
  chosen: [Size],
  layout: Layout,
  depth: Size,
  limit: Int,
) -> List<Size> {
  proved require every device in devices { device < layout.devices.size }
  claim every device in result { device < layout.devices.size }

  devices.sorted_by(device => max(ahead_of(device, devices, chosen, layout, depth) + 1, limit))
}

// Counts the copies in a device's domain that are chosen, or come before it in a queue.
fn ahead_of(device: Size, queue: [Size], chosen: [Size], layout: Layout, depth: Size) -> Size {
  proved require device < layout.devices.size

  domain = domain_of(device, layout, depth)
  earlier = queue[..queue.find(device) else queue.size]
  chosen.count(other => domain.first_device <= other < domain.end_device)
    + earlier.count(other => domain.first_device <= other < domain.end_device)
}

fn domain_of(device: Size, layout: Layout, depth: Size) -> Branch {
  proved require device < layout.devices.size

  var at = layout.leaf(device)
  for done in 0..layout.levels.size + 1 - depth {
    invariant at < layout.branches.size
      and layout.branches[at].depth + done == layout.levels.size + 1

    at = layout.branches[at].parent
  }

  layout.branches[at]
}

// Says whether any domain has more of these devices than the plan allows.
internal fn is_crowded(devices: [Size], layout: Layout, plan: Plan) -> Bool {
  for depth in 1..layout.levels.size + 1 {
    limit = plan.limits[depth]
    if devices.size > limit and gains_at(devices, layout, depth, 0, limit).any(gain => gain > 0) {
      return true
    }
  }

  false
}

// What a key would gain by removing one of its copies, for each level and then for each copy.
// That's how far over its limit the copy's domain is, or -1 if the key would lose a domain that
// it wants.
pub type Gains = List<List<Int>>

internal fn gains(held: [Size], layout: Layout, wanted: [Int], limits: [Int]) -> Gains {
  List.filled_by(layout.levels.size, level => {
    gains_at(held, layout, level + 1, wanted[level + 1], limits[level + 1])
  })
}

fn gains_at(held: [Size], layout: Layout, depth: Size, wanted: Int, limit: Int) -> List<Int> {
  domains = held.map(device => domain_of(device, layout, depth).first_device)
  var counts = Map<Size, Int>()
  for domain in domains { counts.increment(domain) }
  domains.map(domain => {
    count = counts[domain]
    if count == 1 and counts.size <= wanted { -1 } else { max(count - limit, 0) }
  })
}
