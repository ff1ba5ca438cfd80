// What the passes of a search achieve, for a new placement and for a repair.

import ../favorites { Pass, Search, fits, kept, limit }
import ../layout { Layout }
import ../plan { Plan }
import ../rules { Rule }
import ./counting { at_most, beside, declared, exist, is_within, leaf }

pub spec fn is_valid(search: Search) -> Bool {
  search.plan.limits.size == search.layout.levels.size + 2
    and search.layout.are_working(search.alive, search.holders)
}

// Says whether a list adds to an earlier one without taking any count over its limit.
spec fn grows_within(layout: Layout, limits: [Int], before: [Size], after: [Size]) -> Bool {
  exist(layout, after)
    and before.size <= after.size <= max(before.size, limit(limits, 0))
    and every depth in 1..layout.levels.size + 2 {
      every device in 0..layout.devices.size {
        beside(layout, after, depth, device)
          <= max(beside(layout, before, depth, device), limit(limits, depth))
      }
    }
}

proof fn adding_respects_limits(layout: Layout, limits: [Int], chosen: [Size], device: Size) {
  require exist(layout, chosen), device < layout.devices.size
  require fits(layout, limits, chosen, leaf(layout, device))
  claim grows_within(layout, limits, chosen, chosen + [device])

  counting.what_fits(layout, limits, chosen, device)
}

proof fn filling_respects_limits(pass: Pass, chosen: [Size]) {
  require exist(pass.layout, chosen)
  decreases max(limit(pass.limits, 0) - chosen.size, 0)
  claim grows_within(pass.layout, pass.limits, chosen, pass.filled(chosen))

  if chosen.size >= limit(pass.limits, 0) { return }
  next = pass.favorite(chosen, pass.layout.devices.size) else return
  adding_respects_limits(pass.layout, pass.limits, chosen, next)
  filling_respects_limits(pass, chosen + [next])
}

proof fn placement_is_within(search: Search, depth: Int) {
  require is_valid(search), search.holders.is_empty(), 0 <= depth <= search.layout.levels.size + 1
  decreases depth
  claim exist(search.layout, search.chosen(depth))
  claim search.chosen(depth).size <= search.plan.limits[0]
  claim is_within(search.layout, search.plan.limits, search.chosen(depth))

  if depth == 0 { return }
  placement_is_within(search, depth - 1)
  filling_respects_limits(search.pass(depth), search.chosen(depth - 1))
}

proof fn within_keeps_limits(layout: Layout, plan: Plan, rule: Rule, devices: [Size]) {
  require plan.is_for(rule, layout.levels), exist(layout, devices)
  require devices.size <= rule.copies, is_within(layout, plan.limits, devices)
  claim rule.keeps_limits(declared(layout, devices), layout.levels)

  prove every part in rule.spread {
    part is :at_least(_, _) or part.is_met(declared(layout, devices), part.depth(layout.levels))
  } by {
    if part is :at_most_per(most, _) {
      counting.limits_mean_the_same(layout, devices, part.depth(layout.levels), most)
    }
  }
}

pub proof fn placement_keeps_limits(search: Search, rule: Rule) {
  spec layout = search.layout
  spec chosen = search.chosen(layout.levels.size + 1)

  require is_valid(search), search.holders.is_empty(), search.plan.is_for(rule, layout.levels)

  claim rule.keeps_limits(declared(layout, chosen), layout.levels)

  placement_is_within(search, layout.levels.size + 1)
  within_keeps_limits(layout, search.plan, rule, chosen)
}
