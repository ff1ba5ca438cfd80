// What the passes of a search achieve, for a new placement and for a repair.

import ../favorites { Pass, Search, fits, in_turn, kept, limit }
import ../layout { Layout }
import ../plan { Plan, Run, loose_limits }
import ../rules { Rule }
import ./counting { at_most, beside, declared, exist, firsts, is_within, leaf, spread }
import ./removal

pub spec fn is_valid(search: Search) -> Bool {
  search.plan.limits.size == search.layout.levels.size + 2
    and search.layout.are_different(search.holders)
}

pub spec fn may_choose(search: Search, devices: [Size]) -> Bool {
  search.layout.allows(search.alive, search.holders, devices)
}

// Says whether a list adds to an earlier one without taking any count over its limit.
spec fn grows_within(layout: Layout, limits: [Int], before: [Size], after: [Size]) -> Bool {
  exist(layout, after)
    and before.size <= after.size <= max(before.size, limit(limits, 0))
    and every depth in 1..layout.levels.size + 2 {
      every device in 0..layout.devices.size {
        beside(layout, after, depth, device)
          <= max(beside(layout, before, depth, device), limit(limits, depth))
      }
    }
}

proof fn adding_respects_limits(layout: Layout, limits: [Int], chosen: [Size], device: Size) {
  require exist(layout, chosen), device < layout.devices.size
  require fits(layout, limits, chosen, leaf(layout, device))
  claim grows_within(layout, limits, chosen, chosen + [device])

  counting.what_fits(layout, limits, chosen, device)
}

proof fn filling_respects_limits(pass: Pass, chosen: [Size]) {
  require exist(pass.layout, chosen)
  decreases max(limit(pass.limits, 0) - chosen.size, 0)
  claim grows_within(pass.layout, pass.limits, chosen, pass.filled(chosen))

  if chosen.size >= limit(pass.limits, 0) { return }
  next = pass.favorite(chosen, pass.layout.devices.size) else return
  adding_respects_limits(pass.layout, pass.limits, chosen, next)
  filling_respects_limits(pass, chosen + [next])
}

proof fn keeping_respects_limits(layout: Layout, limits: [Int], chosen: [Size], holders: [Size]) {
  require exist(layout, chosen), exist(layout, holders)
  claim grows_within(layout, limits, chosen, kept(layout, limits, chosen, holders))

  last = holders.last() else return
  earlier = holders[..holders.size - 1]
  keeping_respects_limits(layout, limits, chosen, earlier)
  before = kept(layout, limits, chosen, earlier)
  if fits(layout, limits, before, leaf(layout, last)) {
    adding_respects_limits(layout, limits, before, last)
  }
}

spec fn before_pass(search: Search, run: Run, depth: Int) -> [Size] {
  search.spared(run, search.chosen(run, depth - 1), depth)
}

// Returns what a pass has chosen before it makes up for falling short.
spec fn after_pass(search: Search, run: Run, depth: Int) -> [Size] {
  pass = search.pass(depth)
  pass.filled(kept(search.layout, pass.limits, before_pass(search, run, depth), search.holders))
}

proof fn pass_respects_limits(search: Search, run: Run, depth: Int) {
  spec before = before_pass(search, run, depth)
  spec limits = search.pass(depth).limits

  require is_valid(search), exist(search.layout, before)

  claim grows_within(search.layout, limits, before, after_pass(search, run, depth))

  keeping_respects_limits(search.layout, limits, before, search.holders)
  filling_respects_limits(search.pass(depth), kept(search.layout, limits, before, search.holders))
}

// After the pass for a depth, each copy is in a domain of its own there. So its size is a spread.
proof fn chosen_are_one_each(search: Search, run: Run, depth: Int) {
  spec layout = search.layout

  require is_valid(search), 0 <= depth <= layout.levels.size + 1
  decreases depth

  claim exist(layout, search.chosen(run, depth))
    and search.chosen(run, depth).size <= search.plan.limits[0]
  claim at_most(layout, search.chosen(run, depth), depth, 1)

  if depth == 0 { return }
  chosen_are_one_each(search, run, depth - 1)
  counting.narrower_holds_no_more(layout, search.chosen(run, depth - 1), depth - 1, depth, 1)
  wanted = search.plan.wanted[depth]
  earlier = search.chosen(run, depth - 1)
  spared = in_turn(layout, search.plan, earlier, search.holders, depth)
  keeping_respects_limits(layout, loose_limits(layout.levels.size, depth, wanted), earlier, spared)
  pass_respects_limits(search, run, depth)
  keeping_respects_limits(
    layout,
    loose_limits(layout.levels.size, depth, wanted),
    [],
    search.holders,
  )
  total = favorites.needed(layout, search.holders, depth, wanted)
  before = after_pass(search, run, depth)
  order = in_turn(layout, search.plan, before, search.holders, depth)
  keeping_respects_limits(layout, loose_limits(layout.levels.size, depth, total), before, order)
}

proof fn chosen_stay_chosen(search: Search, run: Run, depth: Int, later: Int) {
  require 0 <= depth <= later
  decreases later
  claim every device in search.chosen(run, depth) { search.chosen(run, later).has(device) }

  if later > depth { chosen_stay_chosen(search, run, depth, later - 1) }
}

spec fn none_fit(layout: Layout, limits: [Int], chosen: [Size], devices: [Size]) -> Bool {
  every device in devices { not fits(layout, limits, chosen, leaf(layout, device)) }
}

proof fn filling_leaves_no_room(pass: Pass, chosen: [Size], rival: [Size]) {
  require exist(pass.layout, rival),
    every device in rival {
      (pass.alive.get(pass.leaf(device)) else false)
        or not fits(pass.layout, pass.limits, chosen, pass.leaf(device))
    }

  decreases max(limit(pass.limits, 0) - chosen.size, 0)
  claim none_fit(pass.layout, pass.limits, pass.filled(chosen), rival)

  if chosen.size >= limit(pass.limits, 0) { return }
  if pass.favorite(chosen, pass.layout.devices.size) is some(next) {
    prove every device in rival {
      if fits(pass.layout, pass.limits, chosen + [next], pass.leaf(device)) {
        fits(pass.layout, pass.limits, chosen, pass.leaf(device))
      }
    } by {
      favorites.room_only_shrinks(pass.layout, pass.limits, chosen, next, pass.leaf(device))
    }

    filling_leaves_no_room(pass, chosen + [next], rival)
  } else {
    // With no favorite left, none of the rival's devices is eligible either.
    prove every device in rival { not pass.is_eligible(chosen, pass.leaf(device)) }
  }
}

proof fn keeping_leaves_no_room(layout: Layout, limits: [Int], chosen: [Size], holders: [Size]) {
  require exist(layout, chosen),
    exist(layout, holders),
    favorites.allows_one_per_device(layout.levels, limits)
  claim none_fit(layout, limits, kept(layout, limits, chosen, holders), holders)

  last = holders.last() else return
  earlier = holders[..holders.size - 1]
  keeping_leaves_no_room(layout, limits, chosen, earlier)
  before = kept(layout, limits, chosen, earlier)
  prove every device in holders {
    not fits(layout, limits, before + [last], leaf(layout, device))
  } by {
    counting.what_fits(layout, limits, before, device)
    counting.what_fits(layout, limits, before + [last], device)
  }
}

// If none of a rival's devices fits, a pass is done, or has as many domains as the rival does.
proof fn no_room_means_no_better(
  layout: Layout,
  limits: [Int],
  chosen: [Size],
  rival: [Size],
  depth: Size,
) {
  require exist(layout, chosen), exist(layout, rival), none_fit(layout, limits, chosen, rival)
  require 0 < depth <= layout.levels.size + 1
  require every level in 1..layout.levels.size + 2 {
    most = limit(limits, level)
    most >= limit(limits, 0)
      or (level >= depth and most >= 1)
      or at_most(layout, rival, level, most)
  }

  claim chosen.size >= min(limit(limits, 0), spread(layout, rival, depth))

  if chosen.size >= limit(limits, 0) { return }
  one_each = firsts(layout, rival, depth)
  counting.firsts_are_apart(layout, rival, depth)
  prove every device in one_each { counting.is_matched(layout, one_each, chosen, 1, device) } by {
    counting.what_fits(layout, limits, chosen, device)
    prove every level in 1..layout.levels.size + 2 {
      if beside(layout, chosen, level, device) >= limit(limits, level) {
        beside(layout, one_each, level, device) <= beside(layout, chosen, level, device)
      }
    } by {
      counting.firsts_are_one_each(
        layout,
        rival,
        depth,
        level,
        counting.domain(layout, device, level),
      )
      if level >= depth {
        counting.narrower_holds_no_more(layout, one_each, depth, level, 1)
      }
    }
  }

  counting.matched_rival_is_no_larger(layout, one_each, chosen, 1)
}

// Says whether these devices are a choice that the plan's limits allow.
spec fn is_rival(search: Search, devices: [Size]) -> Bool {
  may_choose(search, devices) and is_within(search.layout, search.plan.limits, devices)
}

// Returns how close some devices come to the spread that the plan wants at a depth.
spec fn reach(search: Search, devices: [Size], depth: Int) -> Int {
  min(limit(search.plan.wanted, depth), spread(search.layout, devices, depth))
}

proof fn pass_matches_rival(search: Search, run: Run, rival: [Size], depth: Int) {
  require is_valid(search), is_rival(search, rival), 0 < depth <= search.layout.levels.size + 1
  claim after_pass(search, run, depth).size >= reach(search, rival, depth)
  claim search.chosen(run, depth).size >= reach(search, rival, depth)

  pass = search.pass(depth)
  chosen_are_one_each(search, run, depth - 1)
  pass_respects_limits(search, run, depth)

  // A rival's draining devices are among the holders, which have had their turn by now.
  keeping_leaves_no_room(
    search.layout,
    pass.limits,
    before_pass(search, run, depth),
    search.holders,
  )
  filling_leaves_no_room(
    pass,
    kept(search.layout, pass.limits, before_pass(search, run, depth), search.holders),
    rival,
  )
  no_room_means_no_better(search.layout, pass.limits, after_pass(search, run, depth), rival, depth)
}

proof fn loose_pass_matches_holders(
  layout: Layout,
  chosen: [Size],
  holders: [Size],
  depth: Size,
  total: Int,
) {
  spec limits = loose_limits(layout.levels.size, depth, total)

  require exist(layout, chosen), exist(layout, holders), 0 < depth <= layout.levels.size + 1

  claim kept(layout, limits, chosen, holders).size >= min(total, spread(layout, holders, depth))

  keeping_leaves_no_room(layout, limits, chosen, holders)
  no_room_means_no_better(layout, limits, kept(layout, limits, chosen, holders), holders, depth)
}

// A repair matches the key's own copies too, even if they're crowded.
proof fn pass_matches_holders(search: Search, run: Run, depth: Size) {
  require is_valid(search), 0 < depth <= search.layout.levels.size + 1
  claim search.chosen(run, depth).size >= reach(search, search.holders, depth)

  (layout, holders, wanted) = (search.layout, search.holders, search.plan.wanted[depth])
  chosen_are_one_each(search, run, depth - 1)
  pass_respects_limits(search, run, depth)
  loose_pass_matches_holders(layout, [], holders, depth, wanted)
  total = favorites.needed(layout, holders, depth, wanted)
  before = after_pass(search, run, depth)
  order = in_turn(layout, search.plan, before, holders, depth)
  counting.spread_only_grows(layout, holders, order, depth)

  // In any order, the crowded copies make up the spread that the holders had.
  loose_pass_matches_holders(layout, before, order, depth, total)
}

spec fn meets_plan(search: Search, devices: [Size]) -> Bool {
  is_rival(search, devices) and every depth in 1..search.layout.levels.size + 2 {
    spread(search.layout, devices, depth) >= limit(search.plan.wanted, depth)
  }
}

// Says whether these devices keep the limits, and have the copies and spread that a repair needs.
spec fn is_enough(search: Search, devices: [Size]) -> Bool {
  is_rival(search, devices) and every depth in 1..search.layout.levels.size + 2 {
    wanted = limit(search.plan.wanted, depth)
    reach(search, devices, depth) >= favorites.needed(search.layout, search.holders, depth, wanted)
  }
}

proof fn holders_have_what_is_needed(search: Search, depth: Size) {
  spec layout = search.layout
  spec wanted = limit(search.plan.wanted, depth)

  require is_valid(search), 0 < depth <= layout.levels.size

  claim favorites.needed(layout, search.holders, depth, wanted)
    <= reach(search, search.holders, depth)

  limits = loose_limits(layout.levels.size, depth, wanted)
  keeping_respects_limits(layout, limits, [], search.holders)
  counting.one_each_shows_spread(
    layout,
    kept(layout, limits, [], search.holders),
    search.holders,
    depth,
  )
}

// Only a repair keeps crowded copies, and only if no devices within the limits are enough.
proof fn chosen_are_within(search: Search, rival: [Size], depth: Int) {
  require is_valid(search), 0 <= depth <= search.layout.levels.size + 1
  require search.holders.is_empty() or is_enough(search, rival)
  decreases depth
  claim is_within(search.layout, search.plan.limits, search.chosen(:limits_first, depth))

  if depth == 0 { return }
  chosen_are_within(search, rival, depth - 1)
  chosen_are_one_each(search, :limits_first, depth - 1)
  pass_respects_limits(search, :limits_first, depth)
  if is_enough(search, rival) { pass_matches_rival(search, :limits_first, rival, depth) }
}

proof fn meeting_plan_is_enough(search: Search, devices: [Size]) {
  require is_valid(search), meets_plan(search, devices)
  claim is_enough(search, devices)
  claim not search.ends_crowded()

  chosen_are_within(search, devices, search.layout.levels.size + 1)
}

proof fn passes_add_up(search: Search, run: Run, depth: Size) {
  spec last = search.layout.levels.size + 1

  require is_valid(search), 0 < depth <= last

  claim spread(search.layout, search.chosen(run, last), depth) >= search.chosen(run, depth).size

  chosen_are_one_each(search, run, last)
  chosen_are_one_each(search, run, depth)
  chosen_stay_chosen(search, run, depth, last)
  counting.one_each_shows_spread(
    search.layout,
    search.chosen(run, depth),
    search.chosen(run, last),
    depth,
  )
}

// Losing a device that a repair doesn't choose can't change which of its runs decides. If the
// key could keep the limits without that device, then it could with it too.
pub proof fn loss_keeps_answer(before: Search, after: Search, lost: Size) {
  spec layout = before.layout
  spec last = layout.levels.size + 1

  require is_valid(before), identical(after, Search { ..before, alive: after.alive })
  require favorites.loses_only(layout, before.alive, after.alive, lost)
  require not before.answer().has(lost), may_choose(after, after.answer())

  claim after.answer() == before.answer()

  if before.deciding_run() is :limits_first {
    favorites.loss_keeps_passes(before, after, :limits_first, last, lost)
    return
  }

  if not after.ends_crowded() {
    rival = after.chosen(:limits_first, last)

    // What's chosen without the device could have been chosen with it.
    prove is_rival(before, rival)
    counting.different_devices_are_all_first(layout, before.holders)
    prove every depth in 1..last + 1 {
      reach(before, rival, depth)
        >= favorites.needed(layout, before.holders, depth, limit(before.plan.wanted, depth))
    } by {
      passes_add_up(after, :limits_first, depth)
      pass_matches_holders(after, :limits_first, depth)
      if depth < last { holders_have_what_is_needed(before, depth) }
    }

    chosen_are_within(before, rival, last)
  }

  // So the second run decides both, and it never chose the device.
  favorites.loss_keeps_passes(before, after, :holders_first, last, lost)
}

// If the key's copies meet the plan, they're enough for every pass.
proof fn good_holders_are_enough(search: Search, depth: Int) {
  require is_valid(search),
    meets_plan(search, search.holders),
    0 <= depth <= search.layout.levels.size + 1
  decreases depth
  claim every device in search.chosen(:limits_first, depth) { search.holders.has(device) }

  if depth == 0 { return }
  good_holders_are_enough(search, depth - 1)
  (layout, limits, before) =
    (search.layout, search.pass(depth).limits, search.chosen(:limits_first, depth - 1))
  keeping_leaves_no_room(layout, limits, before, search.holders)
  no_room_means_no_better(
    layout,
    limits,
    kept(layout, limits, before, search.holders),
    search.holders,
    depth,
  )
}

// The rest puts all this in the rule's terms, for any devices that are no worse than a search's.

pub spec fn is_answer(search: Search, rule: Rule, devices: [Size]) -> Bool {
  is_valid(search)
    and search.plan.is_for(rule, search.layout.levels)
    and exist(search.layout, devices)
    and removal.is_no_worse(search.layout, search.plan, devices, search.answer())
}

pub proof fn order_keeps_answer(search: Search, rule: Rule, devices: [Size], shuffled: [Size]) {
  spec layout = search.layout

  require is_answer(search, rule, devices), is_permutation(shuffled, devices)

  claim is_answer(search, rule, shuffled)

  prove every depth in 1..layout.levels.size + 1 {
    spread(layout, shuffled, depth) >= spread(layout, devices, depth)
  } by {
    counting.spread_only_grows(layout, devices, shuffled, depth)
  }
}

proof fn order_keeps_within(layout: Layout, limits: [Int], devices: [Size], shuffled: [Size]) {
  require is_permutation(shuffled, devices), is_within(layout, limits, devices)
  claim is_within(layout, limits, shuffled)
}

proof fn within_keeps_limits(layout: Layout, plan: Plan, rule: Rule, devices: [Size]) {
  require plan.is_for(rule, layout.levels), exist(layout, devices)
  require devices.size <= rule.copies, is_within(layout, plan.limits, devices)
  claim rule.keeps_limits(declared(layout, devices), layout.levels)

  prove every part in rule.spread {
    part is :at_least(_, _) or part.is_met(declared(layout, devices), part.depth(layout.levels))
  } by {
    if part is :at_most_per(most, _) {
      counting.limits_mean_the_same(layout, devices, part.depth(layout.levels), most)
    }
  }
}

proof fn keeping_limits_makes_a_rival(search: Search, rule: Rule, devices: [Size]) {
  spec layout = search.layout

  require search.plan.is_for(rule, layout.levels), may_choose(search, devices)
  require rule.keeps_limits(declared(layout, devices), layout.levels)

  claim is_rival(search, devices)

  prove every depth in 1..layout.levels.size + 1 {
    at_most(layout, devices, depth, search.plan.limits[depth])
  } by {
    counting.limits_mean_the_same(layout, devices, depth, search.plan.limits[depth])
  }

  last = layout.levels.size + 1
  counting.different_devices_are_all_first(layout, devices)
  counting.firsts_are_apart(layout, devices, last)
}

proof fn meeting_rule_meets_plan(search: Search, rule: Rule, devices: [Size]) {
  spec layout = search.layout

  require search.plan.is_for(rule, layout.levels), may_choose(search, devices)
  require rule.is_met(declared(layout, devices), layout.levels)

  claim meets_plan(search, devices)

  keeping_limits_makes_a_rival(search, rule, devices)
  counting.different_devices_are_all_first(layout, devices)
  prove every depth in 1..layout.levels.size + 1 {
    spread(layout, devices, depth) >= search.plan.wanted[depth]
  } by {
    counting.spread_means_the_same(layout, devices, depth)
  }
}

proof fn reach_makes_as_close(search: Search, rule: Rule, devices: [Size], rival: [Size]) {
  spec layout = search.layout

  require is_answer(search, rule, devices), layout.are_different(rival)
  require every depth in 1..layout.levels.size + 2 {
    search.chosen(search.deciding_run(), depth).size >= reach(search, rival, depth)
  }

  claim rule.is_as_close(declared(layout, devices), declared(layout, rival), layout.levels)

  last = layout.levels.size + 1
  counting.different_devices_are_all_first(layout, rival)
  prove every depth in 1..last {
    rules.domain_count(declared(layout, devices), depth)
      >= min(search.plan.wanted[depth], rules.domain_count(declared(layout, rival), depth))
  } by {
    passes_add_up(search, search.deciding_run(), depth)
    counting.spread_means_the_same(layout, devices, depth)
  }
}

pub proof fn answer_keeps_limits(search: Search, rule: Rule, devices: [Size], rival: [Size]) {
  spec layout = search.layout

  require is_answer(search, rule, devices), may_choose(search, rival)
  require search.holders.is_empty() or rule.is_met(declared(layout, rival), layout.levels)

  claim rule.keeps_limits(declared(layout, devices), layout.levels)

  last = layout.levels.size + 1
  if rule.is_met(declared(layout, rival), layout.levels) {
    meeting_rule_meets_plan(search, rule, rival)
    meeting_plan_is_enough(search, rival)
  }

  chosen_are_one_each(search, search.deciding_run(), last)
  chosen_are_within(search, rival, last)
  within_keeps_limits(layout, search.plan, rule, devices)
}

pub proof fn answer_has_no_extra(search: Search) {
  require is_valid(search)
  claim search.answer().size <= search.plan.limits[0]

  chosen_are_one_each(search, search.deciding_run(), search.layout.levels.size + 1)
}

pub proof fn answer_matches_rival(search: Search, rule: Rule, devices: [Size], rival: [Size]) {
  spec layout = search.layout

  require is_answer(search, rule, devices), may_choose(search, rival)
  require rule.keeps_limits(declared(layout, rival), layout.levels)

  claim rule.is_as_close(declared(layout, devices), declared(layout, rival), layout.levels)

  keeping_limits_makes_a_rival(search, rule, rival)
  prove every depth in 1..layout.levels.size + 2 {
    search.chosen(search.deciding_run(), depth).size >= reach(search, rival, depth)
  } by {
    pass_matches_rival(search, search.deciding_run(), rival, depth)
  }

  reach_makes_as_close(search, rule, devices, rival)
}

pub proof fn answer_meets_rule(search: Search, rule: Rule, devices: [Size], rival: [Size]) {
  spec layout = search.layout

  require is_answer(search, rule, devices), may_choose(search, rival)
  require rule.is_met(declared(layout, rival), layout.levels)

  claim rule.is_met(declared(layout, devices), layout.levels)

  answer_keeps_limits(search, rule, devices, rival)
  answer_matches_rival(search, rule, devices, rival)
}

pub proof fn answer_matches_holders(search: Search, rule: Rule, devices: [Size], holders: [Size]) {
  spec layout = search.layout

  require is_answer(search, rule, devices), is_permutation(search.holders, holders)
  require layout.are_different(holders)

  claim rule.is_as_close(declared(layout, devices), declared(layout, holders), layout.levels)

  prove every depth in 1..layout.levels.size + 2 {
    search.chosen(search.deciding_run(), depth).size >= reach(search, holders, depth)
  } by {
    pass_matches_holders(search, search.deciding_run(), depth)
    counting.spread_only_grows(layout, holders, search.holders, depth)
  }

  reach_makes_as_close(search, rule, devices, holders)
}

pub proof fn good_holders_are_the_answer(
  search: Search,
  rule: Rule,
  devices: [Size],
  holders: [Size],
) {
  spec layout = search.layout

  require is_answer(search, rule, devices), is_permutation(search.holders, holders)
  require layout.are_different(holders), layout.are_different(devices)
  require rule.is_met(declared(layout, holders), layout.levels)
  require devices == search.answer()

  claim every device: Size { devices.has(device) == holders.has(device) }
  claim is_within(layout, search.plan.limits, devices)

  meeting_rule_meets_plan(search, rule, holders)
  meeting_plan_is_enough(search, holders)
  order_keeps_within(layout, search.plan.limits, holders, search.holders)
  prove every depth in 1..layout.levels.size + 2 {
    spread(layout, search.holders, depth) >= spread(layout, holders, depth)
  } by {
    counting.spread_only_grows(layout, holders, search.holders, depth)
  }

  good_holders_are_enough(search, layout.levels.size + 1)
  answer_matches_holders(search, rule, devices, holders)
  pigeonhole(devices, device => device, holders)
}
