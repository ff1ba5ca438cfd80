// Chooses devices for a key that already has copies, keeping those wherever the rule allows.

import ./crowding
import ./descent
import ./favorites { Search }
import ./layout { Layout, is_distinct }
import ./plan as plans { Plan, Run }
import ./race

// Puts devices in the key's own order, so that a stand-in is the copy to go once the original is
// back. Those that are draining come last.
internal fn rank(devices: [Size], draining: [Bool], layout: Layout, key: u64) -> List<Size> {
  proved require draining.size == layout.devices.size
  proved require every device in devices { device < layout.devices.size }
  claim is_permutation(result, devices)

  devices.sorted_by(device => {
    (draining[device], race.arrival(layout, layout.leaf(device), key), device)
  })
}

// Chooses devices within the rule's limits, if that costs the key no copies and no spread.
//
// If not, a pass may have replaced a crowded copy that a later one had to keep after all, so the
// new copy gained nothing. A key that has enough copies starts again, and puts its holders first.
internal fn choose(
  ranked: [Size],
  layout: Layout,
  alive: [Bool],
  key: u64,
  plan: Plan,
) -> List<Size> {
  spec search = Search { layout, alive, key, plan, holders: ranked }
  proved require layout.is_consistent(alive), layout.are_different(ranked)
  proved require plan.limits.size == layout.levels.size + 2
  claim result == search.answer()
  claim layout.allows(alive, ranked, result)
  claim result.size >= plan.limits[0] or every device in ranked { result.has(device) }

  chosen = make_passes(ranked, layout, alive, key, plan, :limits_first)
  if ranked.size < plan.limits[0] or not crowding.is_crowded(chosen, layout, plan) { return chosen }
  make_passes(ranked, layout, alive, key, plan, :holders_first)
}

// Makes the same passes as a new placement does, but tries the working copies first in each.
fn make_passes(
  ranked: [Size],
  layout: Layout,
  alive: [Bool],
  key: u64,
  plan: Plan,
  run: Run,
) -> List<Size> {
  spec search = Search { layout, alive, key, plan, holders: ranked }
  proved require layout.is_consistent(alive), layout.are_different(ranked)
  proved require plan.limits.size == layout.levels.size + 2
  claim result == search.chosen(run, layout.levels.size + 1)
  claim layout.allows(alive, ranked, result)
  claim result.size >= plan.limits[0] or every device in ranked { result.has(device) }

  var chosen = List<Size>()
  for depth in 1..plan.wanted.size {
    invariant chosen == search.chosen(run, depth - 1)
    invariant layout.allows(alive, ranked, chosen)
    invariant if depth == plan.wanted.size {
      chosen.size >= plan.limits[0] or every device in ranked { chosen.has(device) }
    }

    wanted = plan.wanted[depth]
    if chosen.size >= wanted { continue }
    if run is :holders_first {
      keep_crowded(edit chosen, ranked, layout, plan, depth, wanted)
    }

    limits = plan.pass(depth)
    keep(edit chosen, ranked, layout, limits)
    descent.fill(edit chosen, layout, alive, key, limits)
    if chosen.size < wanted {
      keep_crowded(edit chosen, ranked, layout, plan, depth, needed(ranked, layout, depth, wanted))
    }
  }

  chosen
}

// Returns how many copies a pass has to end with. A crowded copy that has nowhere to go stays, if
// the key would otherwise have too few copies, or lose some of the spread that the rule wants.
fn needed(devices: [Size], layout: Layout, depth: Size, wanted: Int) -> Int {
  proved require 0 < depth <= layout.levels.size + 1
  proved require every device in devices { device < layout.devices.size }
  claim result == favorites.needed(layout, devices, depth, wanted)

  if depth > layout.levels.size { return wanted }
  var spread = List<Size>()
  keep(edit spread, devices, layout, plans.loose_pass(layout.levels.size, depth, wanted))
  spread.size
}

// Keeps copies in new domains at a depth, whatever the limits and least crowded first, up to a
// total.
fn keep_crowded(
  edit chosen: List<Size>,
  devices: [Size],
  layout: Layout,
  plan: Plan,
  depth: Size,
  total: Int,
) {
  proved require 0 < depth <= layout.levels.size + 1, plan.limits.size == layout.levels.size + 2
  proved require every device in devices { device < layout.devices.size }
  claim if is_distinct(old chosen) { is_distinct(chosen) }
  claim chosen == favorites.kept_crowded(layout, plan, old chosen, devices, depth, total)
  claim if depth > layout.levels.size {
    chosen.size >= total or every device in devices { chosen.has(device) }
  }

  order = crowding.least_first(devices, chosen, layout, plan, depth)
  keep(edit chosen, order, layout, plans.loose_pass(layout.levels.size, depth, total))
}

fn keep(edit chosen: List<Size>, devices: [Size], layout: Layout, limits: [Int]) {
  proved require favorites.allows_one_per_device(layout.levels, limits)
  proved require every device in devices { device < layout.devices.size }
  claim if is_distinct(old chosen) { is_distinct(chosen) }
  claim chosen == favorites.kept(layout, limits, old chosen, devices)
  spec total = favorites.limit(limits, 0)
  spec is_loose = favorites.limits_only_the_total(layout.levels, limits, total)
  claim if is_loose {
    chosen.size >= total or every device in devices { chosen.has(device) }
  }

  for device in devices {
    proof loose_limits_leave_room(layout, limits, chosen, device, layout.leaf(device))
    if descent.has_room(layout, layout.leaf(device), chosen, limits) { chosen.push(device) }
  }
}

// `at` is the device's own branch, or one that isn't a device.
proof fn loose_limits_leave_room(
  layout: Layout,
  limits: [Int],
  chosen: [Size],
  device: Size,
  at: Int,
) {
  spec first_leaf = layout.branches.size - layout.devices.size
  spec total = favorites.limit(limits, 0)

  require device < layout.devices.size, 0 <= at < first_leaf or at == first_leaf + device
  decreases at

  claim if favorites.limits_only_the_total(layout.levels, limits, total)
      and chosen.size < total
      and not chosen.has(device) {
    favorites.fits(layout, limits, chosen, at)
  }

  if at > 0 {
    loose_limits_leave_room(layout, limits, chosen, device, layout.branches[at].parent)
  }
}

internal proof fn order_keeps_different(layout: Layout, devices: [Size], shuffled: [Size]) {
  require is_permutation(shuffled, devices), layout.are_different(devices)
  claim layout.are_different(shuffled)
  claim every device: Size { shuffled.has(device) == devices.has(device) }

  // This keeps the proof quick.
  permutation_distinct(shuffled, devices, device => device)
}
