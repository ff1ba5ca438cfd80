// Chooses devices for a key that already has copies, keeping those wherever the rule allows.

import ./descent
import ./layout { Layout }
import ./plan
import ./race
import ./rules { Rule, RuleError }

// Makes the same passes as a new placement does, but tries the working copies first in each.
pub fn choose(working: [Size], layout: Layout, alive: [Bool], key: u64, rule: Rule) -> List<Size>
    fails RuleError {
  proved require layout.is_consistent(alive)

  // In the key's own order, a stand-in is the copy to go once the original is back.
  ranked = working.sorted_by(device => (race.arrival(layout, layout.leaf(device), key), device))

  var chosen = List<Size>()
  for limits in plan.passes(rule, layout.levels) {
    keep(edit chosen, ranked, layout, limits)
    descent.fill(edit chosen, layout, alive, key, limits)
  }

  // A crowded copy that has nowhere to go is better than no copy, so it stays.
  for limits in plan.fallback_passes(rule, layout.levels) {
    keep(edit chosen, ranked, layout, limits)
  }

  chosen
}

fn keep(edit chosen: List<Size>, devices: [Size], layout: Layout, limits: [Int]) {
  for device in devices {
    if descent.has_room(layout, layout.leaf(device), chosen, limits) { chosen.push(device) }
  }
}
