// The third stage of a repair, which looks again at which holders go. Each pass chooses without
// knowing what the later ones will have to keep, so one that was passed over can turn out better.
part of repairs

type Verdict = better | same | worse

// What's wrong with a choice of devices. The first field counts the most.
data Faults { from_rule: Distance, from_widest: Distance, draining: Size }

Faults is Ordered

// Swaps chosen holders for others, until no swap would be better. New devices always stay.
fn Job.trades(self, start: [Size]) -> List<Size> {
  proved require @layout.are_different(start)
  claim never panics
  claim swaps_only_holders(@layout, @holders, start, result)
  claim removal.is_no_worse(@layout, @plan, result, start)
  claim if @keeps_all(start) { result == start }

  var chosen = copy start
  if @holders.all(device => chosen.has(device)) { return chosen }
  is_crowded = @is_crowded(start)
  if not is_crowded and not chosen.any(device => @draining[device]) { return chosen }

  // Spread that the rule doesn't ask for only counts if the key has to be crowded.
  widest = if is_crowded { @plan.widest() } else { @plan }

  // The lists here are short enough for a proof to know that this returns.
  proof pigeonhole_in_range(start, device => device, 0, @layout.devices.size)
  var faults = @faults_of(chosen, widest)
  loop {
    invariant swaps_only_holders(@layout, @holders, start, chosen)
    invariant removal.is_no_worse(@layout, @plan, chosen, start)
    decreases (faults.from_rule, faults.from_widest, faults.draining)

    for device in @holders {
      invariant swaps_only_holders(@layout, @holders, start, chosen)
      invariant removal.is_no_worse(@layout, @plan, chosen, start)

      if chosen.has(device) { continue }
      var held = chosen + [device]
      at = @better_to_remove(held, widest) else continue
      prove without(held, chosen.size) == chosen
      spec next = without(held, at)
      _ = held.remove(at)
      prove held == next
      chosen = held
    }

    // Every trade lowers this, so it only stays the same once there are none left to make.
    left = @faults_of(chosen, widest)
    if left >= faults { return chosen }
    faults = left
  }
}

fn Job.faults_of(self, chosen: [Size], widest: Plan) -> Faults {
  proved require @layout.are_different(chosen), widest.limits == @plan.limits

  proof pigeonhole_in_range(chosen, device => device, 0, @layout.devices.size)
  tallies = crowding.tallies_of(chosen, @layout)
  Faults {
    from_rule: crowding.distance(tallies, @plan),
    from_widest: crowding.distance(tallies, widest),
    draining: chosen.count(device => @draining[device]),
  }
}

// Finds the least preferred holder that it would be better to remove than the last of these copies.
// The rule counts the most, then the key's spread, and then which of the two is draining.
fn Job.better_to_remove(self, held: [Size], widest: Plan) -> Size? {
  proved require @layout.are_different(held), held.size > 0, widest.limits == @plan.limits
  claim if result is some(at) {
    at < held.size
      and @holders.has(held[at])
      and removal.is_no_worse(@layout, @plan, without(held, at), without(held, held.size - 1))
  }

  last = held.size - 1
  tallies = crowding.tallies_of(held, @layout)
  var found: Size? = none, found_place = -1
  for at, device in held {
    is_better = match (compare(tallies, @plan, at, last), compare(tallies, widest, at, last)) {
      (:better, _) | (:same, :better) => true
      (:same, :same) => @draining[device] and not @draining[held[last]]
      else => false
    }

    if is_better and @holders.find(device) is some(place) and place > found_place {
      proof removal.more_gain_is_no_worse(@layout, @plan, held, at, last)
      (found, found_place) = (at, place)
    }
  }

  found
}

// Compares removing one copy with removing a rival. It's worse if it gains less at any level.
fn compare(tallies: [Tally], plan: Plan, at: Size, rival: Size) -> Verdict {
  proved require every tally in tallies {
    max(at, rival) < tally.counts.size and tally.depth < plan.limits.size
  }

  if tallies.any(tally => tally.gain(at, plan).is_less(tally.gain(rival, plan))) { return :worse }
  if tallies.any(tally => tally.gain(rival, plan).is_less(tally.gain(at, plan))) { return :better }
  :same
}
