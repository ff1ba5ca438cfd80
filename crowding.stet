// Decides which of a key's crowded copies stay, when a repair needs only some of them.

import ./layout { Layout }
import ./plan { Plan }

// Orders the holders so that, however many of the first join the chosen devices, they go over the
// plan's limits by as little as they can. Those that wouldn't add a domain at `depth` come last.
internal fn least_first(
  holders: [Size],
  chosen: [Size],
  layout: Layout,
  plan: Plan,
  depth: Size,
) -> List<Size> {
  proved require depth < plan.limits.size
  proved require every device in holders { device < layout.devices.size }
  claim never panics
  claim is_permutation(result, holders)

  var order = holders.filter(device => ahead_of(device, holders, chosen, layout, depth) == 0)

  // The sorts are stable, so the last counts the most. That puts wide levels before narrow ones,
  // and the limits before spread that the rule doesn't ask for.
  for level in reverse 1..depth { order = by_excess(order, chosen, layout, level, 1) }
  for level in reverse 1..depth {
    order = by_excess(order, chosen, layout, level, plan.limits[level])
  }

  holders.sorted_by(device => order.find(device) else order.size)
}

// Sorts devices by how far over a limit each would take its domain, if they were added in turn.
fn by_excess(
  devices: [Size],
  chosen: [Size],
  layout: Layout,
  depth: Size,
  limit: Int,
) -> List<Size> {
  proved require every device in devices { device < layout.devices.size }
  claim every device in result { device < layout.devices.size }

  devices.sorted_by(device => max(ahead_of(device, devices, chosen, layout, depth) + 1, limit))
}

// Counts the copies in a device's domain that are chosen, or come before it in a queue.
fn ahead_of(device: Size, queue: [Size], chosen: [Size], layout: Layout, depth: Size) -> Size {
  proved require device < layout.devices.size

  var at = layout.leaf(device)
  for done in 0..layout.levels.size + 1 - depth {
    invariant at < layout.branches.size
      and layout.branches[at].depth + done == layout.levels.size + 1

    at = layout.branches[at].parent
  }

  domain = layout.branches[at]
  earlier = queue[..queue.find(device) else queue.size]
  chosen.count(other => domain.first_device <= other < domain.end_device)
    + earlier.count(other => domain.first_device <= other < domain.end_device)
}
