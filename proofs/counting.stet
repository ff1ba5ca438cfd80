// Counts the copies in each domain, and relates those counts to the branches that a search looks at
// and to the rules that an audit applies. A device is given by its position in the layout.

import ../favorites { fits, limit }
import ../layout as layouts { Layout, root }
import ../rules

pub spec fn domain(layout: Layout, device: Int, depth: Int) -> [Text] {
  layouts.domain(layout.devices, device, depth)
}

// Returns how many of some devices are in a domain.
pub spec fn held(layout: Layout, devices: [Size], depth: Int, place: [Text]) -> Int {
  devices.count(device => domain(layout, device, depth) == place)
}

// Returns how many of some devices are in the same domain as another one.
pub spec fn beside(layout: Layout, devices: [Size], depth: Int, device: Int) -> Int {
  held(layout, devices, depth, domain(layout, device, depth))
}

pub spec fn exist(layout: Layout, devices: [Size]) -> Bool {
  every device in devices { device < layout.devices.size }
}

pub spec fn leaf(layout: Layout, device: Int) -> Int {
  layout.branches.size - layout.devices.size + device
}

// Says whether no domain at a depth has more than a number of these devices.
pub spec fn at_most(layout: Layout, devices: [Size], depth: Int, most: Int) -> Bool {
  every device in 0..layout.devices.size { beside(layout, devices, depth, device) <= most }
}

// Says whether no domain is over its limit. The limit on the total is left out.
pub spec fn is_within(layout: Layout, limits: [Int], devices: [Size]) -> Bool {
  every depth in 1..layout.levels.size + 2 { at_most(layout, devices, depth, limit(limits, depth)) }
}

// A device fits if the total, and each of its domains, is under its limit.
pub proof fn what_fits(layout: Layout, limits: [Int], chosen: [Size], device: Size) {
  require exist(layout, chosen), device < layout.devices.size
  claim fits(layout, limits, chosen, leaf(layout, device))
    == (chosen.size < limit(limits, 0) and every depth in 1..layout.levels.size + 2 {
      beside(layout, chosen, depth, device) < limit(limits, depth)
    })

  what_fits_above(layout, limits, chosen, device, leaf(layout, device))
}

proof fn what_fits_above(layout: Layout, limits: [Int], chosen: [Size], device: Size, at: Int) {
  require exist(layout, chosen), 0 <= at < layout.branches.size

  spec branch = layout.branches[at]

  require branch.first_device <= device < branch.end_device
  decreases at

  claim fits(layout, limits, chosen, at)
    == (chosen.size < limit(limits, 0) and every depth in 1..branch.depth + 1 {
      beside(layout, chosen, depth, device) < limit(limits, depth)
    })

  if at == root { return }
  what_fits_above(layout, limits, chosen, device, branch.parent)
  count_same(
    chosen,
    each => branch.first_device <= each < branch.end_device,
    each => domain(layout, each, branch.depth) == domain(layout, device, branch.depth),
  )
}

// Returns devices as the rules see them.
pub spec fn declared(layout: Layout, devices: [Size]) -> [layouts.Device] {
  devices.map(at => layout.devices.get(at) else layouts.Device { path: [], name: "" })
}

pub proof fn rules_count_alike(layout: Layout, devices: [Size], depth: Int, place: [Text]) {
  require exist(layout, devices), 0 < depth <= layout.levels.size
  claim rules.copies_in(declared(layout, devices), depth, place)
    == held(layout, devices, depth, place)

  last = devices.last() else return
  earlier = devices[..devices.size - 1]
  rules_count_alike(layout, earlier, depth, place)
  prove declared(layout, devices) == declared(layout, earlier) + [layout.devices[last]]
  prove rules.domain_of(layout.devices[last], depth) == domain(layout, last, depth)
}

pub proof fn limits_mean_the_same(layout: Layout, devices: [Size], depth: Int, most: Int) {
  require exist(layout, devices), 0 < depth <= layout.levels.size, most >= 0
  claim at_most(layout, devices, depth, most) == every place: List<Text> {
    rules.copies_in(declared(layout, devices), depth, place) <= most
  }

  prove every place: List<Text> {
    rules.copies_in(declared(layout, devices), depth, place) == held(layout, devices, depth, place)
  } by {
    rules_count_alike(layout, devices, depth, place)
  }

  if at_most(layout, devices, depth, most) {
    prove every place: List<Text> { held(layout, devices, depth, place) <= most } by {
      if devices.first_where(device => domain(layout, device, depth) == place) is some(device) {
        prove beside(layout, devices, depth, device) <= most
      }
    }
  } else {
    prove every device in 0..layout.devices.size {
      beside(layout, devices, depth, device)
        == rules.copies_in(declared(layout, devices), depth, layout.devices[device].path[..depth])
    } by {
      rules_count_alike(layout, devices, depth, domain(layout, device, depth))
    }
  }
}
