// Looks again at which copies a repair removes. Each pass chooses without knowing what the later
// ones will have to keep, so a copy that was passed over can turn out to be the better one.

part proofs/trading

import ./crowding { Gains }
import ./layout { Layout }
import ./plan { Plan }
import ./proofs/counting
import ./proofs/removal { distance, without }

type Verdict = better | same | worse

// Swaps chosen holders for others, until no swap would be better. New devices always stay.
internal fn traded(
  start: [Size],
  ranked: [Size],
  draining: [Bool],
  layout: Layout,
  plan: Plan,
) -> List<Size> {
  proved require layout.are_different(start), counting.exist(layout, ranked)
  proved require draining.size == layout.devices.size, plan.limits.size == layout.levels.size + 2
  claim never panics
  claim swaps_only_holders(layout, ranked, start, result)
  claim removal.is_no_worse(layout, plan, result, start)
  claim if every device in ranked { start.has(device) } { result == start }

  proof pigeonhole_in_range(start, device => device, 0, layout.devices.size)
  is_crowded = crowding.is_crowded(start, layout, plan)
  var chosen = copy start
  if not is_crowded and not chosen.any(device => draining[device]) { return chosen }

  // Spread that the rule doesn't ask for only counts if the key has to be crowded.
  widest = if is_crowded { List.filled(plan.wanted.size, plan.limits[0]) } else { plan.wanted }
  loop {
    invariant swaps_only_holders(layout, ranked, start, chosen)
    invariant removal.is_no_worse(layout, plan, chosen, start)
    invariant if every device in ranked { start.has(device) } { chosen == start }
    decreases (
      distance(layout, chosen, plan.wanted, plan.limits, layout.levels.size),
      distance(layout, chosen, widest, plan.limits, layout.levels.size),
      chosen.count(device => draining.get(device) else false),
    )

    spec before = chosen
    var has_traded = false
    for device in ranked {
      invariant swaps_only_holders(layout, ranked, start, chosen)
      invariant if every holder in ranked { start.has(holder) } {
        chosen == start and not has_traded
      }

      invariant if has_traded {
        is_progress(layout, plan, widest, draining, chosen, before)
      } else {
        chosen == before
      }

      if chosen.has(device) { continue }
      var held = chosen + [device]
      at = better_to_remove(held, ranked, draining, layout, plan, widest) else continue
      prove without(held, chosen.size) == chosen
      spec next = without(held, at)
      _ = held.remove(at)
      prove held == next
      (chosen, has_traded) = (held, true)
    }

    if not has_traded { return chosen }
  }
}

// Finds the least preferred holder that it would be better to remove than the last of these copies.
// The rule counts the most, then the key's spread, and then which of the two is draining.
fn better_to_remove(
  held: [Size],
  ranked: [Size],
  draining: [Bool],
  layout: Layout,
  plan: Plan,
  widest: [Int],
) -> Size? {
  proved require layout.are_different(held), held.size > 0, draining.size == layout.devices.size
  proved require plan.limits.size == layout.levels.size + 2, widest.size == plan.limits.size
  claim if result is some(at) {
    (after, before) = (without(held, at), without(held, held.size - 1))
    at < held.size
      and ranked.has(held[at])
      and removal.is_no_worse(layout, plan, after, before)
      and is_progress(layout, plan, widest, draining, after, before)
  }

  proof pigeonhole_in_range(held, device => device, 0, layout.devices.size)
  last = held.size - 1
  for_rule = crowding.gains(held, layout, plan.wanted, plan.limits)
  for_spread = crowding.gains(held, layout, widest, plan.limits)
  var found: Size? = none, found_rank = -1
  for at, device in held {
    is_better = match (compare(for_rule, at, last), compare(for_spread, at, last)) {
      (:better, _) | (:same, :better) => true
      (:same, :same) => draining[device] and not draining[held[last]]
      else => false
    }

    if is_better and ranked.find(device) is some(rank) and rank > found_rank {
      proof better_is_progress(layout, plan, widest, draining, held, for_rule, for_spread, at)
      (found, found_rank) = (at, rank)
    }
  }

  found
}

// Compares removing one copy with removing a rival. It's worse if it gains less at any level.
fn compare(gains: Gains, at: Size, rival: Size) -> Verdict {
  proved require every level in gains { at < level.size and rival < level.size }

  if gains.any(level => level[at] < level[rival]) { return :worse }
  if gains.any(level => level[at] > level[rival]) { :better } else { :same }
}

// The claims are written in terms of this definition.

// Says whether the later devices are all different, and only holders have come or gone.
pub spec fn swaps_only_holders(
  layout: Layout,
  holders: [Size],
  before: [Size],
  after: [Size],
) -> Bool {
  layout.are_different(after) and every device: Size {
    holders.has(device) or after.has(device) == before.has(device)
  }
}
