// Finds the device that each new copy should be made from.
part of replicas

// The repair doesn't add a copy on this device, or has nothing to make it from.
pub data NoSource { name: Text }

NoSource is Shown {
  fn text(self) -> Text { "the repair makes no copy on {@name}" }
}

// Names the device to copy from, for an addition in one of this tree's repairs or rebalances. It's
// the nearest that has a copy by then, so the steps have to be taken in order.
pub fn Tree.source_for(self, repair: Repair, name: Str) -> Text fails NoSource | UnknownDevice {
  claim if succeeds {
    repair.steps.find(:add(name)) is some(turn)
      and (repair.sources.has(result) or repair.steps[..turn].has(:add(result)))
  }

  claim if @are_working(repair.sources)
      and not repair.sources.is_empty()
      and @allows(repair.steps) {
    succeeds == repair.steps.has(:add(name))
  }

  at = repair.steps.find(:add(name)) else fail NoSource { name }
  candidates = repair.sources + repair.steps[..at].filter_map(step => step.added())
  nearest = @nearest(name, candidates) else fail NoSource { name }
  candidates[nearest]
}

// Returns the position of the first candidate that shares the most of a device's path.
fn Tree.nearest(self, name: Str, candidates: [Text]) -> Size? fails UnknownDevice {
  claim if @is_up(name) and every candidate in candidates { @is_up(candidate) } { succeeds }
  claim if succeeds {
    if result is some(at) { at < candidates.size } else { candidates.is_empty() }
  }

  device = @layout.devices[@position(name)]
  var nearest: Size? = none, most = -1
  for at, candidate in candidates {
    invariant if nearest is some(best) { best < at } else { at == 0 and most == -1 }

    shared = device.shared_depth(@layout.devices[@position(candidate)])
    if shared > most { (nearest, most) = (at, shared) }
  }

  nearest
}
