// A repair's stages as definitions that let a proof compare two repairs, and lemmas about them.
part of repairs

internal spec fn Job.search(self, alive: [Bool]) -> Search {
  Search { layout: @layout, alive, key: @key, plan: @plan, holders: @holders }
}

// Returns the devices that a repair ends on.
internal spec fn Job.outcome(self, alive: [Bool]) -> [Size] {
  claim keeps_new_devices(@holders, @search(alive).answer(), result)

  chosen = @after_trades(@search(alive).answer())
  if chosen.size < @plan.limits[0] or counting.is_within(@layout, @plan.limits, chosen) {
    return chosen
  }

  @after_rounds(alive, chosen, @holders.size)
}

spec fn Job.after_rounds(self, alive: [Bool], chosen: [Size], left: Int) -> [Size] {
  decreases max(left, 0)
  claim keeps_new_devices(@holders, chosen, result)

  if left <= 0 { return chosen }
  next = moved_from(@search(alive), chosen, 0)
  if next == chosen { chosen } else { @after_rounds(alive, @after_trades(next), left - 1) }
}

spec fn Job.after_trades(self, chosen: [Size]) -> [Size] {
  claim keeps_new_devices(@holders, chosen, result)

  // A proof's lists can be ones that code is never given.
  if chosen.size > 1 << 48 or not @layout.are_different(chosen) { return chosen }
  @trades(chosen)
}

// Returns the devices once those from a position on have had their turn to move.
spec fn moved_from(search: Search, start: [Size], at: Int) -> [Size] {
  decreases max(start.size - at, 0)
  claim keeps_new_devices(search.holders, start, result)

  if not 0 <= at < start.size { return start }
  moved_once(search, moved_from(search, start, at + 1), at)
}

spec fn moved_once(search: Search, chosen: [Size], at: Int) -> [Size] {
  claim keeps_new_devices(search.holders, chosen, result)

  if not may_move(search, chosen, at) { return chosen }
  next = pass_to_move(search, chosen, at).filled(without(chosen, at))
  if next.size == chosen.size { next } else { chosen }
}

spec fn may_move(search: Search, chosen: [Size], at: Int) -> Bool {
  0 <= at < chosen.size
    and chosen.size == search.plan.limits[0]
    and search.holders.has(chosen[at])
    and overflows(search.layout, search.plan, chosen, chosen[at])
}

spec fn overflows(layout: Layout, plan: Plan, chosen: [Size], device: Size) -> Bool {
  any depth in 1..layout.levels.size + 1 {
    removal.overflow(layout, plan, chosen, depth, device) > 0
  }
}

spec fn pass_to_move(search: Search, chosen: [Size], at: Int) -> Pass {
  limits = own_domain_limits(search.layout, search.plan, chosen, chosen.get(at) else 0)
  Pass { layout: search.layout, alive: search.alive, key: search.key, limits }
}

spec fn own_domain_limits(layout: Layout, plan: Plan, chosen: [Size], device: Size) -> [Int] {
  claim result.size == plan.limits.size
  claim every depth, most in result {
    most
      == if 0 < depth <= layout.levels.size
          and removal.is_missed(layout, plan, chosen, depth, device) {
            1
          } else {
            plan.limits[depth]
          }
  }

  range_list(0, plan.limits.size).map(depth => {
    if 0 < depth <= layout.levels.size and removal.is_missed(layout, plan, chosen, depth, device) {
      1
    } else {
      favorites.limit(plan.limits, depth)
    }
  })
}

internal spec fn Job.keeps_all(self, devices: [Size]) -> Bool {
  every device in @holders { devices.has(device) }
}

// Says whether the later devices are all different, and only holders have come or gone.
spec fn swaps_only_holders(layout: Layout, holders: [Size], before: [Size], after: [Size]) -> Bool {
  layout.are_different(after) and every device: Size {
    holders.has(device) or after.has(device) == before.has(device)
  }
}

spec fn keeps_new_devices(holders: [Size], before: [Size], after: [Size]) -> Bool {
  every device in before { holders.has(device) or after.has(device) }
}

// `at` is the device's own branch, or one that isn't a device.
proof fn loose_limits_leave_room(
  layout: Layout,
  limits: [Int],
  chosen: [Size],
  device: Size,
  at: Int,
) {
  spec first_leaf = layout.branches.size - layout.devices.size
  spec total = favorites.limit(limits, 0)

  require device < layout.devices.size, 0 <= at < first_leaf or at == first_leaf + device
  decreases at

  claim if favorites.limits_only_the_total(layout.levels, limits, total)
      and chosen.size < total
      and not chosen.has(device) {
    favorites.fits(layout, limits, chosen, at)
  }

  if at > 0 {
    loose_limits_leave_room(layout, limits, chosen, device, layout.branches[at].parent)
  }
}

proof fn order_keeps_different(layout: Layout, devices: [Size], shuffled: [Size]) {
  require is_permutation(shuffled, devices), layout.are_different(devices)
  claim layout.are_different(shuffled)
  claim every device: Size { shuffled.has(device) == devices.has(device) }

  // This keeps the proof quick.
  permutation_distinct(shuffled, devices, device => device)
}

// A replacement that fits these limits is in a new domain wherever the old copy's was needed.
proof fn move_keeps_spread(
  layout: Layout,
  plan: Plan,
  limits: [Int],
  chosen: [Size],
  at: Size,
  next: [Size],
) {
  spec rest = without(chosen, at)

  require at < chosen.size, counting.exist(layout, chosen), next.size == chosen.size
  require next[..rest.size] == rest, next[rest.size] < layout.devices.size
  require favorites.fits(layout, limits, rest, counting.leaf(layout, next[rest.size]))
  require plan.limits.size == layout.levels.size + 2
  require limits == own_domain_limits(layout, plan, chosen, chosen[at])

  claim removal.is_safe_swap(layout, plan, next, chosen)

  counting.what_fits(layout, limits, rest, next[rest.size])
  prove every depth in 1..layout.levels.size + 1 {
    counting.spread(layout, next, depth)
      >= min(plan.wanted[depth], counting.spread(layout, chosen, depth))
  } by {
    removal.only_a_lone_copy_costs_spread(layout, chosen, at, depth)
  }
}

// A pass with room for one more copy adds at most one, which fits.
proof fn last_copy_fits(pass: Pass, rest: [Size]) {
  spec next = pass.filled(rest)

  require favorites.limit(pass.limits, 0) == rest.size + 1

  claim next == rest
    or (next.size == rest.size + 1
      and next[..rest.size] == rest
      and next[rest.size] < pass.layout.devices.size
      and favorites.fits(
        pass.layout,
        pass.limits,
        rest,
        counting.leaf(pass.layout, next[rest.size]),
      ))
}

spec fn loses_only(before: Search, after: Search, lost: Size) -> Bool {
  identical(after, Search { ..before, alive: after.alive })
    and favorites.loses_only(before.layout, before.alive, after.alive, lost)
    and not before.holders.has(lost)
}

internal proof fn loss_keeps_outcome(job: Job, alive: [Bool], later: [Bool], lost: Size) {
  spec before = job.search(alive)
  spec after = job.search(later)

  require loses_only(before, after, lost), not job.outcome(alive).has(lost)
  require passes.may_choose(after, after.answer())

  claim job.outcome(later) == job.outcome(alive)

  passes.loss_keeps_answer(before, after, lost)
  chosen = job.after_trades(before.answer())
  limits = job.plan.limits
  if chosen.size < limits[0] or counting.is_within(job.layout, limits, chosen) { return }
  loss_keeps_rounds(job, alive, later, chosen, job.holders.size, lost)
}

proof fn loss_keeps_rounds(
  job: Job,
  alive: [Bool],
  later: [Bool],
  chosen: [Size],
  left: Int,
  lost: Size,
) {
  require loses_only(job.search(alive), job.search(later), lost)
  require not job.after_rounds(alive, chosen, left).has(lost)
  decreases max(left, 0)
  claim job.after_rounds(later, chosen, left) == job.after_rounds(alive, chosen, left)

  if left <= 0 { return }
  next = moved_from(job.search(alive), chosen, 0)
  loss_keeps_moves(job.search(alive), job.search(later), chosen, 0, lost)
  if next != chosen {
    loss_keeps_rounds(job, alive, later, job.after_trades(next), left - 1, lost)
  }
}

proof fn loss_keeps_moves(before: Search, after: Search, start: [Size], at: Int, lost: Size) {
  require loses_only(before, after, lost), not moved_from(before, start, at).has(lost)
  decreases max(start.size - at, 0)
  claim moved_from(after, start, at) == moved_from(before, start, at)

  if not 0 <= at < start.size { return }
  loss_keeps_moves(before, after, start, at + 1, lost)
  chosen = moved_from(before, start, at + 1)
  if not may_move(before, chosen, at) { return }
  (pass, rest) = (pass_to_move(before, chosen, at), without(chosen, at))
  favorites.loss_keeps_filling(pass, pass_to_move(after, chosen, at), rest, lost)
}
