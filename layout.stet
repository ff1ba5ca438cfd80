// The shape of a tree of failure domains. It doesn't depend on the order in which the devices were
// declared, or on which of them are down.

import xxh

// A device's share of the keys, in any unit, such as gigabytes.
pub type Weight = u32 where it >= 1

// The path has a name for each level of the tree, widest first, as in ["europe", "rack-1"].
pub data Device { path: List<Text>, name: Text, weight: Weight = 1 }

pub Device is Ordered

pub type TreeError = repeated_level(Text) | repeated_device(Text) | wrong_path_size(Text)

pub TreeError is Shown {
  fn text(self) -> Text {
    match self {
      :repeated_level(level) => "two levels are named {level}"
      :repeated_device(name) => "two devices are named {name}"
      :wrong_path_size(name) => "the path of device {name} needs exactly one name for each level"
    }
  }
}

pub const root = 0

// The whole tree, a failure domain or a single device. Each range leaves out its end.
pub data Branch {
  id: u64,  // A hash of the names on the way here, so it doesn't change when other branches do.
  pace: u64,  // The reciprocal of its devices' total weight, with 64 bits after the point.
  depth: Size,  // The root's is 0.
  parent: Size,  // The root is its own parent.
  first_child: Size = 0,
  end_child: Size = 0,
  first_device: Size,
  end_device: Size,
}

// The devices are sorted by path, and the branches are in breadth-first order. So a branch's
// devices are adjacent, as are its children, and the last branches are the devices themselves.
pub type Layout {
  pub readonly levels: List<Text>,
  pub readonly devices: List<Device>,
  pub readonly branches: List<Branch>,
  pub readonly positions: Map<Text, Size>,  // Finds a device by its name.
} where is_tree(branches, devices.size, levels.size)
  claim every name, at in @positions { at < @devices.size and @devices[at].name == name }
  claim every at, device in @devices { @positions.get(device.name) == at }

pub fn Layout.new(levels: [Text], devices: [Device]) -> Layout fails TreeError {
  claim if succeeds {
    result.levels == levels and is_permutation(result.devices, devices)
  }

  from_sorted(levels, devices.sorted())
}

// Returns the branch that stands for a device.
pub fn Layout.leaf(self, device: Size) -> Size { @branches.size - @devices.size + device }

pub fn Layout.children(self, parent: Size) -> [Branch] {
  @branches[@branches[parent].first_child..@branches[parent].end_child]
}

// Says whether parents and children agree, and the last branches are the devices.
fn is_tree(branches: [Branch], device_count: Size, level_count: Size) -> Bool {
  first_leaf = branches.size - device_count
  first_leaf > root
    and (every at in 1..branches.size {
      parent = branches[at].parent
      parent < min(at, first_leaf)
        and branches[parent].first_child <= at < branches[parent].end_child
    })
    and (every at in 0..first_leaf {
      branches[at].depth <= level_count
        and root < branches[at].first_child <= branches[at].end_child <= branches.size
        and every child in branches[at].first_child..branches[at].end_child {
          branches[child].parent == at
        }
    })
    and every at in first_leaf..branches.size {
      leaf = branches[at]
      leaf.depth == level_count + 1
        and leaf.first_device == at - first_leaf
        and leaf.end_device == leaf.first_device + 1
    }
}

fn from_sorted(levels: [Text], take devices: List<Device>) -> Layout fails TreeError {
  for at, level in levels {
    if levels[..at].has(level) { fail :repeated_level(level) }
  }

  var positions = Map<Text, Size>()
  for at, device in devices {
    invariant every name, done in positions { done < at and devices[done].name == name }
    invariant every done in 0..at { positions.get(devices[done].name) == done }

    if device.path.size != levels.size { fail :wrong_path_size(device.name) }
    if positions.has(device.name) { fail :repeated_device(device.name) }
    positions[device.name] = at
  }

  Layout { levels, branches: branches_of(devices, levels.size), devices, positions }
}

fn branches_of(devices: [Device], level_count: Size) -> List<Branch> {
  var branches: List<Branch> = [
    Branch {
      id: 0,
      pace: 0,  // The root has no siblings to be weighed against.
      depth: 0,
      parent: root,
      first_device: 0,
      end_device: devices.size,
    },
  ]

  var level_start = 0
  for _ in 0..=level_count {
    level_end = branches.size
    for parent in level_start..level_end { add_children(edit branches, parent, devices) }
    level_start = level_end
  }

  branches
}

fn add_children(edit branches: List<Branch>, parent: Size, devices: [Device]) {
  above = branches[parent]
  branches[parent].first_child = branches.size

  var first_device = above.first_device
  for group in devices[first_device..above.end_device].chunks_by(d => d.name_below(above.depth)) {
    end_device = first_device + group.size
    branches.push(Branch {
      id: xxh.xxh64(group[0].name_below(above.depth), above.id),
      pace: u64.max_value() / u64(group.sum(device => Int(device.weight))),
      depth: above.depth + 1,
      parent,
      first_device,
      end_device,
    })

    first_device = end_device
  }

  branches[parent].end_child = branches.size
}

// Returns the name of the child that leads to this device, from a branch at the given depth.
fn Device.name_below(self, depth: Size) -> Str {
  if depth < @path.size { @path[depth] } else { @name }
}

// Says whether there's a flag for each branch, and no living branch is hidden below a dead one.
pub spec fn Layout.is_consistent(self, alive: [Bool]) -> Bool {
  alive.size == @branches.size and every at in 1..alive.size {
    if alive[at] { alive[@branches[at].parent] }
  }
}

// Says whether these devices are all different, and all up.
pub spec fn Layout.are_working(self, alive: [Bool], devices: [Size]) -> Bool {
  (every device in devices {
    device < @devices.size and (alive.get(@branches.size - @devices.size + device) else false)
  }) and is_distinct(devices)
}

pub spec fn is_distinct<T: Exact>(items: [T]) -> Bool {
  every i in 0..items.size {
    every j in 0..i { not identical(items[i], items[j]) }
  }
}
