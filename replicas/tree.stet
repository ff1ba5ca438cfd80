// Builds a tree, and keeps its marks of which devices are down or draining.
part of replicas

pub data UnknownDevice { name: Text }

UnknownDevice is Shown {
  fn text(self) -> Text { "the tree has no device named {@name}" }
}

// The failure domains, their devices, and which of those are down or draining.
pub type Tree {
  layout: Layout,
  up: List<Bool>,  // This and `draining` have a mark for each device.
  draining: List<Bool>,
  alive: List<Bool>,  // Says for each branch whether it has a device that takes new copies.
}
  claim @layout.is_consistent(@alive)
  claim @up.size == @layout.devices.size and @draining.size == @up.size
  claim every device in 0..@up.size {
    @alive[@alive.size - @up.size + device] == (@up[device] and not @draining[device])
  }

// The levels go from widest to narrowest, as in ["region", "rack"]. Every device starts out up,
// and not draining.
pub fn Tree.new(levels: [Text], devices: [Device]) -> Tree fails TreeError {
  claim succeeds == layouts.makes_sense(levels, devices)
  claim if succeeds {
    result.layout.levels == levels and is_permutation(result.layout.devices, devices)
  }

  claim if succeeds {
    every device in devices {
      result.is_up(device.name) and not result.is_draining(device.name)
    }
  }

  layout = Layout.new(levels, devices)
  Tree {
    up: List.filled(devices.size, true),
    draining: List.filled(devices.size, false),
    alive: List.filled(layout.branches.size, true),
    layout,
  }
}

// Returns a tree with the same levels and these devices. Those that are in both keep their marks.
pub fn Tree.with_devices(self, devices: [Device]) -> Tree fails TreeError {
  claim succeeds == layouts.makes_sense(@layout.levels, devices)
  claim if succeeds {
    result.layout.levels == @layout.levels and is_permutation(result.layout.devices, devices)
  }

  claim if succeeds {
    every device in devices {
      result.is_up(device.name) == (@is_up(device.name) or not @has(device.name))
        and result.is_draining(device.name) == @is_draining(device.name)
    }
  }

  var tree = Tree.new(@layout.levels, devices)
  spec layout = tree.layout

  // Going backwards keeps this linear, since each mark finds a living sibling at its first look.
  for device in reverse 0..tree.layout.devices.size {
    invariant identical(tree.layout, layout)
    invariant every at, each in layout.devices {
      if at >= device and @layout.positions.get(each.name) is some(before) {
        tree.up[at] == @up[before] and tree.draining[at] == @draining[before]
      } else {
        tree.up[at] and not tree.draining[at]
      }
    }

    before = @layout.positions.get(tree.layout.devices[device].name) else continue
    tree.mark(device, @up[before], @draining[before])
  }

  tree
}

// Returns false for a device that's down, and for one that isn't in the tree.
pub fn Tree.is_up(self, name: Str) -> Bool {
  @layout.positions.get(name) is some(device) and @up[device]
}

// Returns false for a device that isn't in the tree. One that's down can be draining too.
pub fn Tree.is_draining(self, name: Str) -> Bool {
  @layout.positions.get(name) is some(device) and @draining[device]
}

pub fn Tree.mark_down(edit self, name: Str) fails UnknownDevice {
  claim fails == not (old self).has(name)
  claim not @is_up(name) and @differs_only_at(name, old self)
  claim @draining == old @draining

  device = @position(name)
  @mark(device, is_up: false, is_draining: @draining[device])
}

pub fn Tree.mark_up(edit self, name: Str) fails UnknownDevice {
  claim fails == not (old self).has(name)
  claim @is_up(name) == succeeds and @differs_only_at(name, old self)
  claim @draining == old @draining

  device = @position(name)
  @mark(device, is_up: true, is_draining: @draining[device])
}

// A draining device gets no new copies, but those that it has still work until they're moved.
pub fn Tree.mark_draining(edit self, name: Str) fails UnknownDevice {
  claim fails == not (old self).has(name)
  claim @is_draining(name) == succeeds and @differs_only_at(name, old self)
  claim @up == old @up

  device = @position(name)
  @mark(device, is_up: @up[device], is_draining: true)
}

pub fn Tree.clear_draining(edit self, name: Str) fails UnknownDevice {
  claim fails == not (old self).has(name)
  claim not @is_draining(name) and @differs_only_at(name, old self)
  claim @up == old @up

  device = @position(name)
  @mark(device, is_up: @up[device], is_draining: false)
}

fn Tree.mark(edit self, device: Size, is_up: Bool, is_draining: Bool) {
  proved require device < @layout.devices.size
  claim identical(@layout, old @layout)
  claim @up == (old @up).with_item_at(device, is_up)
  claim @draining == (old @draining).with_item_at(device, is_draining)

  @up[device] = is_up
  @draining[device] = is_draining
  takes_copies = is_up and not is_draining
  var at = @layout.leaf(device)
  @alive[at] = takes_copies
  for done in 0..@layout.levels.size + 1 {
    invariant 0 <= at < @alive.size and @layout.branches[at].depth + done == @layout.levels.size + 1
    invariant every child in 1..@alive.size {
      parent = @layout.branches[child].parent
      if @alive[child] and child != at { @alive[parent] }
    }

    invariant every leaf in @layout.leaf(0)..@alive.size {
      @alive[leaf] == if leaf == @layout.leaf(device) { takes_copies } else { (old @alive)[leaf] }
    }

    at = @layout.branches[at].parent
    branch = @layout.branches[at]
    @alive[at] = @alive[branch.first_child..branch.end_child].has(true)
  }
}
