// Looks again at which copies a repair removes. Each pass chooses without knowing what the later
// ones will have to keep, so a copy that was passed over can turn out to be the better one.

import ./crowding { Gains }
import ./layout { Layout }
import ./plan { Plan }

type Verdict = better | same | worse

// Swaps chosen holders for others, until no swap would be better. New devices always stay.
internal fn traded(
  start: [Size],
  ranked: [Size],
  draining: [Bool],
  layout: Layout,
  plan: Plan,
) -> List<Size> {
  is_crowded = crowding.is_crowded(start, layout, plan)
  var chosen = copy start
  if not is_crowded and not chosen.any(device => draining[device]) { return chosen }

  // Spread that the rule doesn't ask for only counts if the key has to be crowded.
  widest = if is_crowded { List.filled(plan.wanted.size, plan.limits[0]) } else { plan.wanted }
  loop {
    var has_traded = false
    for device in ranked {
      if chosen.has(device) { continue }
      var held = chosen + [device]
      at = better_to_remove(held, ranked, draining, layout, plan, widest) else continue
      _ = held.remove(at)
      (chosen, has_traded) = (held, true)
    }

    if not has_traded { return chosen }
  }
}

// Finds the least preferred holder that it would be better to remove than the last of these copies.
// The rule counts the most, then the key's spread, and then which of the two is draining.
fn better_to_remove(
  held: [Size],
  ranked: [Size],
  draining: [Bool],
  layout: Layout,
  plan: Plan,
  widest: [Int],
) -> Size? {
  last = held.size - 1
  for_rule = crowding.gains(held, layout, plan.wanted, plan.limits)
  for_spread = crowding.gains(held, layout, widest, plan.limits)
  var found: Size? = none, found_rank = -1
  for at, device in held {
    is_better = match (compare(for_rule, at, last), compare(for_spread, at, last)) {
      (:better, _) | (:same, :better) => true
      (:same, :same) => draining[device] and not draining[held[last]]
      else => false
    }

    if is_better and ranked.find(device) is some(rank) and rank > found_rank {
      (found, found_rank) = (at, rank)
    }
  }

  found
}

// Compares removing one copy with removing a rival. It's worse if it gains less at any level.
fn compare(gains: Gains, at: Size, rival: Size) -> Verdict {
  if gains.any(level => level[at] < level[rival]) { return :worse }
  if gains.any(level => level[at] > level[rival]) { :better } else { :same }
}
