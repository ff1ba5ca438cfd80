// Finds the device that each new copy should be made from.
part of replicas

// The repair doesn't add a copy on this device, or has nothing to make it from.
pub data NoSource { name: Text }

NoSource is Shown {
  fn text(self) -> Text { "the repair makes no copy on {@name}" }
}

// Names the device to copy from, for an addition in one of this tree's repairs or rebalances. It's
// the nearest that has a copy by then, so the steps have to be taken in order.
pub fn Tree.source_for(self, repair: Repair, name: Str) -> Text fails NoSource | UnknownDevice {
  claim if succeeds {
    repair.steps.find(:add(name)) is some(turn)
      and (repair.sources.has(result) or repair.steps[..turn].has(:add(result)))
  }

  claim if @are_working(repair.sources)
      and not repair.sources.is_empty()
      and @allows(repair.steps) {
    succeeds == repair.steps.has(:add(name))
  }

  at = repair.steps.find(:add(name)) else fail NoSource { name }
  device = @position(name)
  var candidates = repair.sources.map(source => @position(source))
  for done, step in repair.steps[..at] {
    invariant candidates.size >= repair.sources.size
    invariant every candidate in candidates {
      candidate < @layout.devices.size
        and (repair.sources.has(@layout.devices[candidate].name)
          or repair.steps[..done].has(:add(@layout.devices[candidate].name)))
    }

    if step is :add(added) { candidates.push(@position(added)) }
  }

  nearest = @layout.nearest(device, candidates) else fail NoSource { name }
  @layout.devices[candidates[nearest]].name
}
