// Why trades come to an end, and leave a key no worse off.
part of trading

// Says whether a key is closer to its rule, or else more widely spread, or else less often
// draining.
spec fn is_progress(
  layout: Layout,
  plan: Plan,
  widest: [Int],
  draining: [Bool],
  after: [Size],
  before: [Size],
) -> Bool {
  depth = layout.levels.size
  for_rule = distance(layout, before, plan.wanted, plan.limits, depth)
    - distance(layout, after, plan.wanted, plan.limits, depth)
  for_spread = distance(layout, before, widest, plan.limits, depth)
    - distance(layout, after, widest, plan.limits, depth)
  for_draining = before.count(device => draining.get(device) else false)
    - after.count(device => draining.get(device) else false)
  for_rule > 0 or (for_rule == 0 and (for_spread > 0 or (for_spread == 0 and for_draining > 0)))
}

proof fn better_is_progress(
  layout: Layout,
  plan: Plan,
  widest: [Int],
  draining: [Bool],
  held: [Size],
  for_rule: [List<Int>],
  for_spread: [List<Int>],
  at: Size,
) {
  spec last = held.size - 1

  require at < held.size, layout.are_different(held), draining.size == layout.devices.size
  require plan.limits.size == layout.levels.size + 2
  require removal.are_gains(for_rule, layout, held, plan.wanted, plan.limits)
  require removal.are_gains(for_spread, layout, held, widest, plan.limits)
  require every row in for_rule { row[at] >= row[last] }
  require (any row in for_rule { row[at] > row[last] })
    or ((every row in for_spread { row[at] >= row[last] })
      and ((any row in for_spread { row[at] > row[last] })
        or (draining[held[at]] and not draining[held[last]])))

  claim removal.is_no_worse(layout, plan, without(held, at), without(held, last))
  claim is_progress(layout, plan, widest, draining, without(held, at), without(held, last))

  removal.more_gain_is_no_worse(layout, plan, held, for_rule, at, last)
  removal.more_gain_is_closer(
    layout, held, plan.wanted, plan.limits, for_rule, at, last, layout.levels.size,
  )
  if every row in for_spread { row[at] >= row[last] } {
    removal.more_gain_is_closer(
      layout, held, widest, plan.limits, for_spread, at, last, layout.levels.size,
    )
  }
}
