// The second stage of a repair, which keeps the key's holders wherever the rule allows.
part of repairs

// Chooses devices within the rule's limits, if that costs the key no copies and no spread.
//
// If not, a pass may have replaced a crowded copy that a later one had to keep after all, so the
// new copy gained nothing. A key that has enough copies starts again, and puts its holders first.
fn Job.passes(self, alive: [Bool]) -> List<Size> {
  proved require @layout.is_consistent(alive)
  claim result == @search(alive).answer()
  claim @layout.allows(alive, @holders, result)
  claim result.size >= @plan.limits[0] or @keeps_all(result)

  chosen = @run_passes(alive, :limits_first)
  if @holders.size < @plan.limits[0] or not @is_crowded(chosen) { return chosen }
  @run_passes(alive, :holders_first)
}

// Makes the same passes as a new placement does, but tries the holders first in each.
fn Job.run_passes(self, alive: [Bool], run: Run) -> List<Size> {
  spec search = @search(alive)
  proved require @layout.is_consistent(alive)
  claim result == search.chosen(run, @layout.levels.size + 1)
  claim @layout.allows(alive, @holders, result)
  claim result.size >= @plan.limits[0] or @keeps_all(result)

  var chosen = List<Size>()
  for depth in 1..@plan.wanted.size {
    invariant chosen == search.chosen(run, depth - 1)
    invariant @layout.allows(alive, @holders, chosen)
    invariant if depth == @plan.wanted.size { chosen.size >= @plan.limits[0] or @keeps_all(chosen) }

    wanted = @plan.wanted[depth]
    if chosen.size >= wanted { continue }
    if run is :holders_first { @keep_crowded(edit chosen, depth, wanted) }

    limits = @plan.pass(depth)
    keep(edit chosen, @holders, @layout, limits)
    descent.fill(edit chosen, @layout, alive, @key, limits)
    if chosen.size < wanted { @keep_crowded(edit chosen, depth, @needed(depth, wanted)) }
  }

  chosen
}

// Returns how many copies a pass has to end with. A crowded copy that has nowhere to go stays, if
// the key would otherwise have too few copies, or lose some of the spread that the rule wants.
fn Job.needed(self, depth: Size, wanted: Int) -> Int {
  proved require 0 < depth <= @layout.levels.size + 1
  claim result == favorites.needed(@layout, @holders, depth, wanted)

  if depth > @layout.levels.size { return wanted }
  var spread = List<Size>()
  keep(edit spread, @holders, @layout, plans.loose_pass(@layout.levels.size, depth, wanted))
  spread.size
}

// Keeps holders in new domains at a depth, whatever the limits and least crowded first, up to a
// total.
fn Job.keep_crowded(self, edit chosen: List<Size>, depth: Size, total: Int) {
  proved require 0 < depth <= @layout.levels.size + 1, @layout.are_different(chosen)
  claim is_distinct(chosen)
  claim chosen == favorites.kept_crowded(@layout, @plan, old chosen, @holders, depth, total)
  claim if depth > @layout.levels.size { chosen.size >= total or @keeps_all(chosen) }

  order = crowding.least_first(@holders, chosen, @layout, @plan, depth)
  keep(edit chosen, order, @layout, plans.loose_pass(@layout.levels.size, depth, total))
}

// Adds each of these devices in turn, if it fits the limits.
fn keep(edit chosen: List<Size>, devices: [Size], layout: Layout, limits: [Int]) {
  proved require favorites.allows_one_per_device(layout.levels, limits)
  proved require every device in devices { device < layout.devices.size }
  claim if is_distinct(old chosen) { is_distinct(chosen) }
  claim chosen == favorites.kept(layout, limits, old chosen, devices)
  spec total = favorites.limit(limits, 0)
  spec is_loose = favorites.limits_only_the_total(layout.levels, limits, total)
  claim if is_loose {
    chosen.size >= total or every device in devices { chosen.has(device) }
  }

  for device in devices {
    proof loose_limits_leave_room(layout, limits, chosen, device, layout.leaf(device))
    if descent.has_room(layout, layout.leaf(device), chosen, limits) { chosen.push(device) }
  }
}
