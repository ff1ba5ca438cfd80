// The shape of a tree of failure domains. It doesn't depend on the order in which the devices were
// declared, or on which of them are down.

part proofs/layout

import xxh

// A device's share of the keys, in any unit, such as gigabytes.
pub type Weight = u32 where it >= 1

// The path has a name for each level of the tree, widest first, as in ["europe", "rack-1"].
pub data Device { path: List<Text>, name: Text, weight: Weight = 1 }

pub Device is Ordered

pub type TreeError = repeated_level(Text) | repeated_device(Text) | wrong_path_size(Text)

pub TreeError is Shown {
  fn text(self) -> Text {
    match self {
      :repeated_level(level) => "two levels are named {level}"
      :repeated_device(name) => "two devices are named {name}"
      :wrong_path_size(name) => "the path of device {name} needs exactly one name for each level"
    }
  }
}

pub const root = 0

// The whole tree, a failure domain or a single device. Each range leaves out its end.
pub data Branch {
  id: u64,  // A hash of the names on the way here, so it doesn't change when other branches do.
  pace: u64,  // The reciprocal of its devices' total weight, with 64 bits after the point.
  depth: Size,  // The root's is 0.
  parent: Size,  // The root is its own parent.
  first_child: Size = 0,
  end_child: Size = 0,
  first_device: Size,
  end_device: Size,
}

// The devices are sorted by path, and the branches are in breadth-first order. So a branch's
// devices are adjacent, as are its children, and the last branches are the devices themselves.
pub type Layout {
  pub readonly levels: List<Text>,
  pub readonly devices: List<Device>,
  pub readonly branches: List<Branch>,
  pub readonly positions: Map<Text, Size>,  // Finds a device by its name.
}
  claim is_tree(@branches, @devices, @levels.size)
  claim @devices.size < 1 << 32  // A Map has no room for more.
  claim every device in @devices { device.path.size == @levels.size }
  claim every name, at in @positions { at < @devices.size and @devices[at].name == name }
  claim every at, device in @devices { @positions.get(device.name) == at }

pub fn Layout.new(levels: [Text], devices: [Device]) -> Layout fails TreeError {
  claim succeeds == makes_sense(levels, devices)
  claim if succeeds {
    result.levels == levels and is_permutation(result.devices, devices)
  }

  sorted = devices.sorted()
  proof sorting_orders_every_pair(devices)
  from_sorted(levels, sorted)
}

// Returns the branch that stands for a device.
internal fn Layout.leaf(self, device: Size) -> Size {
  proved require device <= @devices.size
  claim if device < @devices.size {
    @branches[result].first_device == device and @branches[result].count() == 1
  }

  @branches.size - @devices.size + device
}

internal fn Layout.children(self, parent: Size) -> [Branch] {
  proved require parent < @branches.size - @devices.size

  @branches[@branches[parent].first_child..@branches[parent].end_child]
}

// Finds the first of the candidates whose path begins with the most names in common with a
// device's.
internal fn Layout.nearest(self, device: Size, candidates: [Size]) -> Size? {
  proved require device < @devices.size, every other in candidates { other < @devices.size }
  claim if result is some(at) { at < candidates.size } else { candidates.is_empty() }

  candidates.find_max_by(other => @devices[device].shared_depth(@devices[other]))
}

fn from_sorted(levels: [Text], take devices: List<Device>) -> Layout fails TreeError {
  proved require is_in_order(devices)

  claim succeeds == makes_sense(levels, old devices)
  claim if succeeds {
    result.levels == levels and identical(result.devices, old devices)
  }

  for at, level in levels {
    if levels[..at].has(level) { fail :repeated_level(level) }
  }

  var positions = Map<Text, Size>()
  for at, device in devices {
    invariant positions.size == at
    invariant every name, done in positions { done < at and devices[done].name == name }
    invariant every done in 0..at { positions.get(devices[done].name) == done }

    if device.path.size != levels.size { fail :wrong_path_size(device.name) }
    if positions.has(device.name) { fail :repeated_device(device.name) }
    positions[device.name] = at
  }

  Layout { levels, branches: branches_of(devices, levels.size), devices, positions }
}

fn branches_of(devices: [Device], level_count: Size) -> List<Branch> {
  proved require is_orderly(devices, level_count)
  claim is_tree(result, devices, level_count)

  var branches: List<Branch> = [
    Branch {
      id: 0,
      pace: 0,  // The root has no siblings to be weighed against.
      depth: 0,
      parent: root,
      first_device: 0,
      end_device: devices.size,
    },
  ]

  var level_start = 0
  for depth in 0..level_count + 1 {
    // The branches above this depth have their children, and those at it share out all the devices.
    invariant is_linked(branches, devices, level_count, level_start)
      and is_row(branches, level_start, branches.size, depth, 0, devices.size)

    level_end = branches.size
    spec var reached = 0
    for parent in level_start..level_end {
      invariant is_row(branches, parent, level_end, depth, reached, devices.size)
      invariant is_row(branches, level_end, branches.size, depth + 1, 0, reached)

      spec reached = branches[parent].end_device
      add_children(edit branches, parent, devices, level_count)
    }

    level_start = level_end
  }

  proof last_row_is_the_devices(branches, devices, level_count, level_start)
  branches
}

fn add_children(edit branches: List<Branch>, parent: Size, devices: [Device], level_count: Size) {
  proved require is_orderly(devices, level_count), parent < branches.size
  proved require is_linked(branches, devices, level_count, parent)
  proved require branches[parent].depth <= level_count
  spec before = old branches
  claim is_linked(branches, devices, level_count, parent + 1)
  claim is_row(
    branches,
    before.size,
    branches.size,
    before[parent].depth + 1,
    before[parent].first_device,
    before[parent].end_device,
  )
  claim every at in parent + 1..before.size { branches[at] == before[at] }

  children = children_of(branches[parent], parent, devices, level_count)

  branches[parent].first_child = branches.size
  branches.append(children)
  branches[parent].end_child = branches.size
}

fn children_of(above: Branch, parent: Size, devices: [Device], level_count: Size) -> List<Branch> {
  proved require is_orderly(devices, level_count), above.depth <= level_count
  proved require is_domain(devices, above.first_device, above.end_device, above.depth)
  proved require above.first_device <= above.end_device <= devices.size
  claim is_row(result, 0, result.size, above.depth + 1, above.first_device, above.end_device)
  claim every child in result {
    child.parent == parent and is_inside(child, above) and is_filled(child, devices)
  }

  var children = List<Branch>(), first_device = above.first_device
  while first_device < above.end_device {
    invariant above.first_device <= first_device <= above.end_device

    // The children so far share out the devices that are done.
    invariant is_row(children, 0, children.size, above.depth + 1, above.first_device, first_device)

    decreases above.end_device - first_device

    name = devices[first_device].name_below(above.depth)
    end_device = end_of_run(devices[..above.end_device], first_device, above.depth)
    proof run_is_domain(devices, level_count, above, first_device, end_device)
    children.push(Branch {
      id: xxh.xxh64(name, above.id),
      pace: pace_of(devices[first_device..end_device]),
      depth: above.depth + 1,
      parent,
      first_device,
      end_device,
    })

    first_device = end_device
  }

  children
}

// Returns where the devices stop sharing the first one's name below a depth.
fn end_of_run(devices: [Device], first: Size, depth: Size) -> Size {
  proved require first < devices.size
  claim first < result <= devices.size
  claim every at in first..result {
    name_at(devices, at, depth) == name_at(devices, first, depth)
  }

  claim result == devices.size or name_at(devices, result, depth) != name_at(devices, first, depth)

  name = devices[first].name_below(depth)
  for at in first + 1..devices.size {
    if devices[at].name_below(depth) != name { return at }
  }

  devices.size
}

fn pace_of(devices: [Device]) -> u64 {
  proved require 0 < devices.size < 1 << 32
  claim devices.size < 1 << 16 or result <= 1 << 48

  u64.max_value() / devices.sum(device => u64(device.weight))
}

// Counts the names that two devices' paths begin with in common.
fn Device.shared_depth(self, other: Device) -> Size {
  proved require other.path.size == @path.size

  for depth, name in @path {
    if name != other.path[depth] { return depth }
  }

  @path.size
}

// Returns the name of the child that leads to this device, from a branch at the given depth.
fn Device.name_below(self, depth: Size) -> Str {
  if depth < @path.size { @path[depth] } else { @name }
}

// The claims are written in terms of these definitions.

pub spec fn makes_sense(levels: [Text], devices: [Device]) -> Bool {
  is_distinct(levels)
    and devices.all_distinct(device => device.name)
    and every device in devices { device.path.size == levels.size }
}

// Says whether every branch has its children, and the last branches are the devices.
pub spec fn is_tree(branches: [Branch], devices: [Device], level_count: Size) -> Bool {
  first_leaf = branches.size - devices.size
  first_leaf > root
    and is_linked(branches, devices, level_count, first_leaf)
    and every at in first_leaf..branches.size {
      leaf = branches[at]
      leaf.depth == level_count + 1
        and leaf.first_device == at - first_leaf
        and leaf.end_device == leaf.first_device + 1
    }
}

// Says whether parents and children agree, where only the first few branches are parents.
spec fn is_linked(branches: [Branch], devices: [Device], level_count: Size, parents: Int) -> Bool {
  0 <= parents <= branches.size
    and root < branches.size
    and branches[root].depth == 0
    and branches[root].first_device == 0
    and branches[root].end_device == devices.size
    and (every at in 1..branches.size {
      parent = branches[at].parent
      parent < min(at, parents)
        and branches[parent].first_child <= at < branches[parent].end_child
        and is_inside(branches[at], branches[parent])
        and (branches[at].count() < branches[parent].count()
          or branches[parent].end_child == branches[parent].first_child + 1)
        and is_filled(branches[at], devices)
    })
    and every at in 0..parents {
      branches[at].depth <= level_count
        and at < branches[at].first_child <= branches[at].end_child <= branches.size
        and every child in branches[at].first_child..branches[at].end_child {
          branches[child].parent == at
        }
    }
}

pub spec fn Branch.count(self) -> Int { @end_device - @first_device }

spec fn is_inside(child: Branch, parent: Branch) -> Bool {
  child.depth == parent.depth + 1
    and parent.first_device <= child.first_device
    and child.end_device <= parent.end_device
}

spec fn is_filled(branch: Branch, devices: [Device]) -> Bool {
  branch.first_device < branch.end_device <= devices.size
    and (branch.count() < 1 << 16 or branch.pace <= 1 << 48)
    and is_domain(devices, branch.first_device, branch.end_device, branch.depth)
}

// Says whether a range has just the devices that are in the same domain as its first.
spec fn is_domain(devices: [Device], first: Int, end: Int, depth: Int) -> Bool {
  opaque

  every at in 0..devices.size {
    (first <= at < end) == (domain(devices, at, depth) == domain(devices, first, depth))
  }
}

// Returns the names that lead to a device's domain at a depth. The narrowest is the device itself.
pub spec fn domain(devices: [Device], at: Int, depth: Int) -> [Text] {
  opaque

  device = devices.get(at) else return []
  (device.path + [device.name])[..depth.clamp(0, device.path.size + 1)]
}

// Says whether there's a flag for each branch, and no living branch is hidden below a dead one.
pub spec fn Layout.is_consistent(self, alive: [Bool]) -> Bool {
  alive.size == @branches.size and every at in 1..alive.size {
    if alive[at] { alive[@branches[at].parent] }
  }
}

// Says whether these devices are all in the tree, and none is repeated.
pub spec fn Layout.are_different(self, devices: [Size]) -> Bool {
  (every device in devices { device < @devices.size }) and is_distinct(devices)
}

// Says whether these devices are all different, and each has a copy already or takes new ones.
pub spec fn Layout.allows(self, alive: [Bool], holders: [Size], devices: [Size]) -> Bool {
  @are_different(devices) and every device in devices {
    holders.has(device) or (alive.get(@branches.size - @devices.size + device) else false)
  }
}

pub spec fn is_distinct<T: Exact>(items: [T]) -> Bool {
  every i in 0..items.size {
    every j in 0..i { not identical(items[i], items[j]) }
  }
}
