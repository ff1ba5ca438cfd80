// The last stage of a repair, which makes a new copy if that leaves the key less crowded.
part of repairs

// Replaces each crowded holder, last first, with the key's favorite device that has room for it.
fn Job.moves(self, start: [Size], alive: [Bool]) -> List<Size> {
  spec search = @search(alive)
  proved require @layout.is_consistent(alive), @layout.allows(alive, @holders, start)
  proved require start.size == @plan.limits[0]
  claim result == moved_from(search, start, 0)
  claim @layout.allows(alive, @holders, result)
    and removal.is_safe_swap(@layout, @plan, result, start)

  var chosen = copy start, tallies = crowding.tallies_of(start, @layout)
  for at in reverse 0..start.size {
    invariant chosen == moved_from(search, start, at)
    invariant @layout.allows(alive, @holders, chosen)
      and removal.is_safe_swap(@layout, @plan, chosen, start)

    // The tallies are only taken again when a copy has moved.
    invariant removal.are_tallies(tallies, @layout, chosen)

    limits = @limits_to_move(chosen, tallies, at) else continue
    var next = chosen[..at] + chosen[at + 1..]
    descent.fill(edit next, @layout, alive, @key, limits)
    if next.size != chosen.size { continue }
    proof last_copy_fits(Pass { layout: @layout, alive, key: @key, limits }, without(chosen, at))
    proof move_keeps_spread(@layout, @plan, limits, chosen, at, next)
    chosen = next
    tallies = crowding.tallies_of(chosen, @layout)
  }

  chosen
}

// Returns the limits that a crowded holder's replacement has to fit, or none for any other copy.
// Wherever the key would miss the old copy's domain, the new one needs a domain of its own.
fn Job.limits_to_move(self, chosen: [Size], tallies: [Tally], at: Size) -> Limits? {
  proved require at < chosen.size, removal.are_tallies(tallies, @layout, chosen)
  claim (result is not none)
    == (@holders.has(chosen[at]) and overflows(@layout, @plan, chosen, chosen[at]))
  claim if result is some(limits) {
    limits == own_domain_limits(@layout, @plan, chosen, chosen[at])
  }

  if not @holders.has(chosen[at]) { return none }
  if not tallies.any(tally => tally.gain(at, @plan) is :sheds(excess) and excess > 0) {
    return none
  }

  var limits = copy @plan.limits
  for done, tally in tallies {
    invariant limits.size == @plan.limits.size and every depth, most in limits {
      most
        == if 0 < depth <= done and removal.is_missed(@layout, @plan, chosen, depth, chosen[at]) {
          1
        } else {
          @plan.limits[depth]
        }
    }

    if tally.gain(at, @plan) is :loses_domain { limits[tally.depth] = 1 }
  }

  limits
}
