// The last stage of a repair, which makes a new copy if that leaves the key less crowded.
part of repairs

// Replaces each crowded holder, last first, with the key's favorite device that has room for it.
fn Job.moves(self, start: [Size], alive: [Bool]) -> List<Size> {
  spec search = @search(alive)
  proved require @layout.is_consistent(alive), @layout.allows(alive, @holders, start)
  proved require start.size == @plan.limits[0]
  claim result == moved_from(search, start, 0)
  claim @layout.allows(alive, @holders, result)
    and removal.is_safe_swap(@layout, @plan, result, start)

  proof pigeonhole_in_range(start, device => device, 0, @layout.devices.size)
  var chosen = copy start, tallies = crowding.tallies_of(start, @layout)
  for at in reverse 0..start.size {
    invariant chosen == moved_from(search, start, at)
    invariant @layout.allows(alive, @holders, chosen)
      and removal.is_safe_swap(@layout, @plan, chosen, start)
    invariant removal.are_tallies(tallies, @layout, chosen)

    if not @holders.has(chosen[at]) { continue }

    is_crowded = tallies.any(tally => tally.gain(at, @plan) is :sheds(excess) and excess > 0)
    prove may_move(search, chosen, at) == is_crowded
    if not is_crowded { continue }
    limits = limits_to_move(tallies, at, @plan)
    prove limits == own_domain_limits(@layout, @plan, chosen, chosen[at])
    var next = chosen[..at] + chosen[at + 1..]
    descent.fill(edit next, @layout, alive, @key, limits)
    if next.size != chosen.size { continue }
    proof last_copy_fits(Pass { layout: @layout, alive, key: @key, limits }, without(chosen, at))
    proof move_keeps_spread(@layout, @plan, limits, chosen, at, next)
    chosen = next
    tallies = crowding.tallies_of(chosen, @layout)
  }

  chosen
}

// Returns the limits that a copy's replacement has to fit. Wherever the key would miss the old
// copy's domain, the new one needs a domain of its own.
fn limits_to_move(tallies: [Tally], at: Size, plan: Plan) -> Limits {
  proved require tallies.size + 2 == plan.limits.size
  proved require every tally in tallies {
    at < tally.counts.size and tally.depth < plan.limits.size
  }

  List.filled_by(plan.limits.size, depth => {
    is_missed = 0 < depth <= tallies.size and tallies[depth - 1].gain(at, plan) is :loses_domain
    if is_missed { 1 } else { plan.limits[depth] }
  })
}
