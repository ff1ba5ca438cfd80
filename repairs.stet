// Chooses the devices that a repair ends on, in four stages:
//
// 1. `rank` puts the key's working copies, its holders, in the order that it prefers them.
// 2. repairs/passes.stet makes a new placement's passes, but tries the holders first in each.
// 3. repairs/trades.stet swaps a holder that stays for one that goes, wherever that's better.
// 4. repairs/moves.stet moves a holder that's still crowded to a new device that has room.
//
// A new device is only chosen once it's sure to help, and is never dropped again. If it could be,
// marking it as down might change a repair that doesn't use it.

part repairs/moves, repairs/passes, repairs/trades, proofs/repairs

import ./crowding { Distance, Tally }
import ./descent
import ./favorites { Pass, Search }
import ./layout { Layout, is_distinct }
import ./plan as plans { Limits, Plan, Run }
import ./proofs/counting
import ./proofs/passes
import ./proofs/removal { without }
import ./race

// What every stage of one key's repair works from. It leaves out which devices take new copies, so
// a stage that isn't given `alive` as well can't depend on that.
internal type Job {
  pub readonly layout: read Layout,
  pub readonly draining: [Bool],
  pub readonly plan: Plan,
  pub readonly key: u64,
  pub readonly holders: List<Size>,  // The most preferred is first.
}
  claim @draining.size == @layout.devices.size and @plan.limits.size == @layout.levels.size + 2
  claim @layout.are_different(@holders)

internal fn Job.new(
  layout: Layout,
  draining: [Bool],
  take plan: Plan,
  key: u64,
  working: [Size],
) -> Job {
  from layout, draining
  proved require draining.size == layout.devices.size, plan.limits.size == layout.levels.size + 2
  proved require layout.are_different(working)
  claim is_permutation(result.holders, working)
  claim every device: Size { result.holders.has(device) == working.has(device) }

  holders = rank(working, draining, layout, key)

  // Without this step, an importer's proof takes a long search.
  proof order_keeps_different(layout, working, holders)
  Job { layout, draining, plan, key, holders }
}

// Runs the stages that follow the ranking.
internal fn Job.choose(self, alive: [Bool]) -> List<Size> {
  spec answer = @search(alive).answer()
  spec copies = @plan.limits[0]
  proved require @layout.is_consistent(alive)
  claim result == @outcome(alive)
  claim @layout.allows(alive, @holders, answer) and @layout.allows(alive, @holders, result)
  claim removal.is_no_worse(@layout, @plan, result, answer)
  claim result.size == copies or (result.size < copies and @keeps_all(result))
  claim if @keeps_all(answer) and counting.is_within(@layout, @plan.limits, answer) {
    result == answer
  }

  passed = @passes(alive)
  proof passes.answer_has_no_extra(@search(alive))
  var chosen = @trades(passed)

  // A key that's short of copies keeps all that it has.
  if chosen.size < @plan.limits[0] or not @is_crowded(chosen) { return chosen }

  // A move can make room for a trade, and the other way round. Each round but the last replaces a
  // holder with a new device, so these don't run out.
  for round in 0..@holders.size {
    invariant @after_rounds(alive, chosen, @holders.size - round) == @outcome(alive)
    invariant @layout.allows(alive, @holders, chosen)
      and removal.is_safe_swap(@layout, @plan, chosen, passed)

    next = @moves(chosen, alive)
    if next == chosen { break }
    chosen = @trades(next)
  }

  chosen
}

// Puts devices in the key's own order, so that a stand-in is the copy to go once the original is
// back. Those that are draining come last.
internal fn rank(devices: [Size], draining: [Bool], layout: Layout, key: u64) -> List<Size> {
  proved require draining.size == layout.devices.size
  proved require every device in devices { device < layout.devices.size }
  claim is_permutation(result, devices)

  if devices.size <= 1 { return devices }

  // A sort by a key would run the race again for each comparison.
  var entries = devices.map(device => {
    (draining[device], race.arrival(layout, layout.leaf(device), key), device)
  })

  entries.sort()
  entries.map(entry => entry.2)
}

fn Job.is_crowded(self, devices: [Size]) -> Bool {
  proved require @layout.are_different(devices)
  claim result == not counting.is_within(@layout, @plan.limits, devices)

  crowding.is_crowded(devices, @layout, @plan)
}
