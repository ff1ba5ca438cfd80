// Improves on the devices that a repair's passes chose, one copy at a time.
//
// A new device is only chosen once it's sure to help, and is never dropped again. If it could be,
// marking it as down might change a repair that doesn't use it.

part proofs/settling

import ./crowding { Gains }
import ./descent
import ./favorites { Pass, Search }
import ./layout { Layout }
import ./plan { Limits, Plan }
import ./proofs/counting
import ./proofs/removal { without }
import ./trading

// Trades holders and moves crowded copies by turns, since either can make room for the other.
internal fn settled(
  start: [Size],
  ranked: [Size],
  draining: [Bool],
  layout: Layout,
  alive: [Bool],
  key: u64,
  plan: Plan,
) -> List<Size> {
  spec search = Search { layout, alive, key, plan, holders: ranked }
  spec settling = Settling { search, draining }
  proved require layout.is_consistent(alive), layout.allows(alive, ranked, start)
  proved require layout.are_different(ranked), start.size <= plan.limits[0]
  proved require draining.size == layout.devices.size, plan.limits.size == layout.levels.size + 2
  claim result == settling.settled(start)
  claim layout.allows(alive, ranked, result) and removal.is_no_worse(layout, plan, result, start)
  claim if (every device in ranked { start.has(device) })
      and (start.size < plan.limits[0] or counting.is_within(layout, plan.limits, start)) {
    result == start
  }

  var chosen = trading.traded(start, ranked, draining, layout, plan)

  // A key that's short of copies keeps all that it has.
  if chosen.size < plan.limits[0] or not crowding.is_crowded(chosen, layout, plan) { return chosen }

  // Each round but the last replaces a holder with a new device, so these don't run out.
  for round in 0..ranked.size {
    invariant settling.rounds(chosen, ranked.size - round) == settling.settled(start)
    invariant layout.allows(alive, ranked, chosen)
      and removal.is_safe_swap(layout, plan, chosen, start)

    next = moved(chosen, ranked, layout, alive, key, plan)
    if next == chosen { break }
    chosen = trading.traded(next, ranked, draining, layout, plan)
  }

  chosen
}

// Replaces each crowded holder, last first, with the key's favorite device that has room for it.
fn moved(
  start: [Size],
  ranked: [Size],
  layout: Layout,
  alive: [Bool],
  key: u64,
  plan: Plan,
) -> List<Size> {
  spec search = Search { layout, alive, key, plan, holders: ranked }
  proved require layout.is_consistent(alive), layout.allows(alive, ranked, start)
  proved require layout.are_different(ranked), start.size == plan.limits[0]
  proved require plan.limits.size == layout.levels.size + 2
  claim result == moved_from(search, start, 0)
  claim layout.allows(alive, ranked, result) and removal.is_safe_swap(layout, plan, result, start)

  proof pigeonhole_in_range(start, device => device, 0, layout.devices.size)
  var chosen = copy start, gains = crowding.gains(start, layout, plan.wanted, plan.limits)
  for at in reverse 0..start.size {
    invariant chosen == moved_from(search, start, at)
    invariant layout.allows(alive, ranked, chosen)
      and removal.is_safe_swap(layout, plan, chosen, start)
    invariant removal.are_gains(gains, layout, chosen, plan.wanted, plan.limits)

    if not ranked.has(chosen[at]) { continue }

    prove may_move(search, chosen, at) == gains.any(level => level[at] > 0)
    if not gains.any(level => level[at] > 0) { continue }
    limits = limits_to_move(gains, at, plan)
    prove limits == own_domain_limits(layout, plan, chosen, chosen[at])
    var next = chosen[..at] + chosen[at + 1..]
    descent.fill(edit next, layout, alive, key, limits)
    if next.size != chosen.size { continue }
    proof last_copy_fits(Pass { layout, alive, key, limits }, without(chosen, at))
    proof move_keeps_spread(layout, plan, limits, chosen, at, next)
    chosen = next
    gains = crowding.gains(chosen, layout, plan.wanted, plan.limits)
  }

  chosen
}

// Returns the limits that a copy's replacement has to fit. Wherever the key would miss the old
// copy's domain, the new one needs a domain of its own.
fn limits_to_move(gains: Gains, at: Size, plan: Plan) -> Limits {
  proved require gains.size + 2 == plan.limits.size, every level in gains { at < level.size }

  List.filled_by(plan.limits.size, depth => {
    if 0 < depth <= gains.size and gains[depth - 1][at] < 0 { 1 } else { plan.limits[depth] }
  })
}
