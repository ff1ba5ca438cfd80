// Improves on the devices that a repair's passes chose, one copy at a time.
//
// A new device is only chosen once it's sure to help, and is never dropped again. If it could be,
// marking it as down might change a repair that doesn't use it.

import ./crowding { Gains }
import ./descent
import ./layout { Layout }
import ./plan { Limits, Plan }
import ./trading

// Trades holders and moves crowded copies by turns, since either can make room for the other.
internal fn settled(
  start: [Size],
  ranked: [Size],
  draining: [Bool],
  layout: Layout,
  alive: [Bool],
  key: u64,
  plan: Plan,
) -> List<Size> {
  var chosen = trading.traded(start, ranked, draining, layout, plan)

  // A key that's short of copies keeps all that it has.
  if chosen.size < plan.limits[0] or not crowding.is_crowded(chosen, layout, plan) { return chosen }

  // Each round but the last replaces a holder with a new device, so these don't run out.
  for _ in 0..ranked.size {
    next = moved(chosen, ranked, layout, alive, key, plan)
    if next == chosen { break }
    chosen = trading.traded(next, ranked, draining, layout, plan)
  }

  chosen
}

// Replaces each crowded holder, last first, with the key's favorite device that has room for it.
fn moved(
  start: [Size],
  ranked: [Size],
  layout: Layout,
  alive: [Bool],
  key: u64,
  plan: Plan,
) -> List<Size> {
  var chosen = copy start, gains = crowding.gains(start, layout, plan.wanted, plan.limits)
  for at in reverse 0..start.size {
    if not ranked.has(chosen[at]) { continue }
    limits = limits_to_move(gains, at, plan) else continue
    var next = chosen[..at] + chosen[at + 1..]
    descent.fill(edit next, layout, alive, key, limits)
    if next.size != chosen.size { continue }
    chosen = next
    gains = crowding.gains(chosen, layout, plan.wanted, plan.limits)
  }

  chosen
}

// Returns the limits that a copy's replacement has to fit, or none if that copy isn't crowded.
// Wherever the key would miss the old copy's domain, the new one needs a domain of its own.
fn limits_to_move(gains: Gains, at: Size, plan: Plan) -> Limits? {
  if not gains.any(level => level[at] > 0) { return none }
  var limits = copy plan.limits
  for level, gain in gains {
    if gain[at] < 0 { limits[level + 1] = 1 }
  }

  limits
}
