// Why a layout's branches are linked properly, and each one holds just the devices of its domain.
part of layout

spec fn is_orderly(devices: [Device], level_count: Size) -> Bool {
  devices.size < 1 << 32 and every at, device in devices {
    device.path.size == level_count and every earlier in 0..at {
      devices[earlier].name != device.name and not device < devices[earlier]
    }
  }
}

// Says whether some adjacent branches have one depth, and share out a range of devices in order.
spec fn is_row(branches: [Branch], from: Int, to: Int, depth: Int, first: Int, end: Int) -> Bool {
  0 <= from <= to <= branches.size
    and (if from == to {
      first == end
    } else {
      branches[from].first_device == first and branches[to - 1].end_device == end
    })
    and (every at in from..to { branches[at].depth == depth })
    and every at in from + 1..to { branches[at].first_device == branches[at - 1].end_device }
}

spec fn name_at(devices: [Device], at: Int, depth: Int) -> [u8] {
  device = devices.get(at) else return []
  if 0 <= depth < device.path.size { device.path[depth] } else { device.name }
}

proof fn narrowing(devices: [Device], level_count: Size, a: Size, b: Size, depth: Size) {
  require is_orderly(devices, level_count), a < devices.size, b < devices.size, depth <= level_count
  claim (domain(devices, a, depth + 1) == domain(devices, b, depth + 1))
    == (domain(devices, a, depth) == domain(devices, b, depth)
      and name_at(devices, a, depth) == name_at(devices, b, depth))
}

proof fn names_rise(devices: [Device], level_count: Size, a: Size, b: Size, depth: Size) {
  require is_orderly(devices, level_count), a <= b < devices.size, depth <= level_count
  require domain(devices, a, depth) == domain(devices, b, depth)
  claim not name_at(devices, b, depth).less(name_at(devices, a, depth))
}

// The devices are sorted, so a run of one name is all of its parent's devices with that name.
proof fn run_is_domain(
  devices: [Device],
  level_count: Size,
  above: Branch,
  first: Size,
  end: Size,
) {
  spec depth = above.depth
  spec name = name_at(devices, first, depth)

  require is_orderly(devices, level_count), depth <= level_count
  require is_domain(devices, above.first_device, above.end_device, depth)
  require above.first_device <= first < end <= above.end_device <= devices.size
  require every at in first..end { name_at(devices, at, depth) == name }
  require first == above.first_device or name_at(devices, first - 1, depth) != name
  require end == above.end_device or name_at(devices, end, depth) != name

  claim is_domain(devices, first, end, depth + 1)

  prove every at in 0..devices.size {
    (first <= at < end) == (domain(devices, at, depth + 1) == domain(devices, first, depth + 1))
  } by {
    narrowing(devices, level_count, at, first, depth)
    if above.first_device <= at < first {
      // The names before the run are all earlier than its own.
      names_rise(devices, level_count, at, first - 1, depth)
    } else if end <= at < above.end_device {
      // The names after the run are all later than its own.
      names_rise(devices, level_count, end, at, depth)
    }
  }
}

pub proof fn narrowest_domain_is_a_device(devices: [Device], level_count: Size, a: Size, b: Size) {
  require a < devices.size, b < devices.size
  require devices[a].path.size == level_count, devices[b].path.size == level_count
  require domain(devices, a, level_count + 1) == domain(devices, b, level_count + 1)
  claim devices[a].name == devices[b].name
}

proof fn last_row_is_the_devices(
  branches: [Branch],
  devices: [Device],
  level_count: Size,
  from: Size,
) {
  require is_orderly(devices, level_count), from > root
  require is_row(branches, from, branches.size, level_count + 1, 0, devices.size)
  require every at in 1..branches.size { is_filled(branches[at], devices) }
  claim branches.size == from + devices.size
  claim every at in from..branches.size {
    branches[at].first_device == at - from and branches[at].end_device == at - from + 1
  }

  prove every at in from..branches.size {
    branches[at].end_device == branches[at].first_device + 1
  } by {
    first = branches[at].first_device
    if first + 1 < branches[at].end_device {
      narrowest_domain_is_a_device(devices, level_count, first, first + 1)
    }
  }

  prove every at in from..branches.size { branches[at].first_device == at - from }
}

pub spec fn is_in_order(devices: [Device]) -> Bool {
  every at in 0..devices.size {
    every earlier in 0..at { not devices[at] < devices[earlier] }
  }
}

pub proof fn sorting_orders_every_pair(devices: [Device]) {
  require devices.size <= Size.max_items()

  spec sorted = devices.sorted()
  claim is_in_order(sorted)

  // Neighbors are in order, and the rest follows from that.
  prove every at in 1..sorted.size { not sorted[at] < sorted[at - 1] }

  // The prover can take this step by itself, but too slowly for an importer to rely on.
  prove every at in 0..sorted.size {
    every earlier in 0..at { not sorted[at] < sorted[earlier] }
  } by {
    neighbors_order_the_rest(sorted, earlier, at)
  }
}

proof fn neighbors_order_the_rest(devices: [Device], earlier: Size, at: Size) {
  require earlier < at < devices.size
  require every next in 1..devices.size { not devices[next] < devices[next - 1] }
  decreases at
  claim not devices[at] < devices[earlier]

  // Each neighbor passes the order on.
  if earlier < at - 1 {
    neighbors_order_the_rest(devices, earlier, at - 1)
    order_is_transitive(devices[earlier], devices[at - 1], devices[at])
  }
}

proof fn order_is_transitive(a: Device, b: Device, c: Device) {
  require not b < a, not c < b
  claim not c < a
}
