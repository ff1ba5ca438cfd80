// Counts the copies in each domain, and relates those counts to the branches that a search looks at
// and to the rules that an audit applies. A device is given by its position in the layout.

import ../favorites { fits, limit }
import ../layout as layouts { Layout, root }
import ../rules

pub spec fn domain(layout: Layout, device: Int, depth: Int) -> [Text] {
  layouts.domain(layout.devices, device, depth)
}

// Returns how many of some devices are in a domain.
pub spec fn held(layout: Layout, devices: [Size], depth: Int, place: [Text]) -> Int {
  devices.count(device => domain(layout, device, depth) == place)
}

// Returns how many of some devices are in the same domain as another one.
pub spec fn beside(layout: Layout, devices: [Size], depth: Int, device: Int) -> Int {
  held(layout, devices, depth, domain(layout, device, depth))
}

pub spec fn exist(layout: Layout, devices: [Size]) -> Bool {
  every device in devices { device < layout.devices.size }
}

pub spec fn leaf(layout: Layout, device: Int) -> Int {
  layout.branches.size - layout.devices.size + device
}

// Says whether no domain at a depth has more than a number of these devices.
pub spec fn at_most(layout: Layout, devices: [Size], depth: Int, most: Int) -> Bool {
  every device in 0..layout.devices.size { beside(layout, devices, depth, device) <= most }
}

// Says whether no domain is over its limit. The limit on the total is left out.
pub spec fn is_within(layout: Layout, limits: [Int], devices: [Size]) -> Bool {
  every depth in 1..layout.levels.size + 2 { at_most(layout, devices, depth, limit(limits, depth)) }
}

// A device fits if the total, and each of its domains, is under its limit.
pub proof fn what_fits(layout: Layout, limits: [Int], chosen: [Size], device: Size) {
  require exist(layout, chosen), device < layout.devices.size
  claim fits(layout, limits, chosen, leaf(layout, device))
    == (chosen.size < limit(limits, 0) and every depth in 1..layout.levels.size + 2 {
      beside(layout, chosen, depth, device) < limit(limits, depth)
    })

  what_fits_above(layout, limits, chosen, device, leaf(layout, device))
}

proof fn what_fits_above(layout: Layout, limits: [Int], chosen: [Size], device: Size, at: Int) {
  require exist(layout, chosen), 0 <= at < layout.branches.size

  spec branch = layout.branches[at]

  require branch.first_device <= device < branch.end_device
  decreases at

  claim fits(layout, limits, chosen, at)
    == (chosen.size < limit(limits, 0) and every depth in 1..branch.depth + 1 {
      beside(layout, chosen, depth, device) < limit(limits, depth)
    })

  if at == root { return }
  what_fits_above(layout, limits, chosen, device, branch.parent)
}

pub proof fn narrower_holds_no_more(
  layout: Layout,
  devices: [Size],
  wide: Size,
  narrow: Int,
  most: Int,
) {
  require exist(layout, devices), wide <= narrow <= layout.levels.size + 1
  require at_most(layout, devices, wide, most)
  claim at_most(layout, devices, narrow, most)

  prove every device in 0..layout.devices.size {
    beside(layout, devices, narrow, device) <= beside(layout, devices, wide, device)
  }
}

// Says whether a rival's device is in a domain, at a depth or below it, where the rival has no more
// copies than the chosen devices do.
pub spec fn is_matched(
  layout: Layout,
  rival: [Size],
  chosen: [Size],
  from: Int,
  device: Int,
) -> Bool {
  any depth in from..layout.levels.size + 2 {
    beside(layout, rival, depth, device) <= beside(layout, chosen, depth, device)
  }
}

// This is why a search never has to backtrack. Two domains are either nested or apart, so the
// widest domains where a rival is matched can be set aside one at a time, until nothing of it is
// left.
pub proof fn matched_rival_is_no_larger(
  layout: Layout,
  rival: [Size],
  chosen: [Size],
  depth: Size,
) {
  require exist(layout, rival), exist(layout, chosen)
  require every device in rival { is_matched(layout, rival, chosen, depth, device) }
  decreases (max(layout.levels.size + 2 - depth, 0), rival.size)
  claim rival.size <= chosen.size

  if rival.is_empty() { return }
  found = rival.first_where(
    device => beside(layout, rival, depth, device) <= beside(layout, chosen, depth, device)
  )
  if found is some(matched) {
    place = domain(layout, matched, depth)
    (rival_left, chosen_left) =
      (outside(layout, rival, depth, place), outside(layout, chosen, depth, place))
    prove every device in rival_left {
      is_matched(layout, rival_left, chosen_left, depth, device)
    } by {
      setting_aside_spares_others(layout, rival, depth, place, device)
      setting_aside_spares_others(layout, chosen, depth, place, device)
      prove is_matched(layout, rival, chosen, depth, device)
    }

    matched_rival_is_no_larger(layout, rival_left, chosen_left, depth)
  } else {
    matched_rival_is_no_larger(layout, rival, chosen, depth + 1)
  }
}

spec fn outside(layout: Layout, devices: [Size], depth: Int, place: [Text]) -> [Size] {
  claim result.size == devices.size - held(layout, devices, depth, place)

  devices.filter(device => domain(layout, device, depth) != place)
}

proof fn setting_aside_spares_others(
  layout: Layout,
  devices: [Size],
  wide: Size,
  place: [Text],
  device: Size,
) {
  require exist(layout, devices),
    device < layout.devices.size,
    domain(layout, device, wide) != place
  claim every depth in wide..layout.levels.size + 2 {
    beside(layout, outside(layout, devices, wide, place), depth, device)
      == beside(layout, devices, depth, device)
  } by {
    prove every other in devices {
      if domain(layout, other, depth) == domain(layout, device, depth) {
        domain(layout, other, wide) != place
      }
    }
  }
}

// Returns the devices that are the first in their domain.
pub spec fn firsts(layout: Layout, devices: [Size], depth: Int) -> [Size] {
  claim every device in result { devices.has(device) }

  last = devices.last() else return []
  earlier = devices[..devices.size - 1]
  before = firsts(layout, earlier, depth)
  if beside(layout, earlier, depth, last) == 0 { before + [last] } else { before }
}

// Returns how many domains have one of these devices.
pub spec fn spread(layout: Layout, devices: [Size], depth: Int) -> Int {
  firsts(layout, devices, depth).size
}

pub proof fn firsts_are_one_each(
  layout: Layout,
  devices: [Size],
  depth: Int,
  level: Int,
  place: [Text],
) {
  spec count = held(layout, firsts(layout, devices, depth), level, place)
  claim count <= held(layout, devices, level, place)
  claim if level == depth { count == min(held(layout, devices, depth, place), 1) }

  if not devices.is_empty() {
    firsts_are_one_each(layout, devices[..devices.size - 1], depth, level, place)
  }
}

pub proof fn one_each_shows_spread(layout: Layout, some_of: [Size], devices: [Size], depth: Size) {
  require exist(layout, devices), every device in some_of { devices.has(device) }
  require depth <= layout.levels.size + 1, at_most(layout, some_of, depth, 1)
  claim some_of.size <= spread(layout, devices, depth)

  one_each = firsts(layout, devices, depth)
  prove every device in some_of { is_matched(layout, some_of, one_each, depth, device) } by {
    firsts_are_one_each(layout, devices, depth, depth, domain(layout, device, depth))
  }

  matched_rival_is_no_larger(layout, some_of, one_each, depth)
}

pub proof fn spread_only_grows(layout: Layout, some_of: [Size], devices: [Size], depth: Size) {
  require exist(layout, devices), every device in some_of { devices.has(device) }
  require depth <= layout.levels.size + 1
  claim spread(layout, some_of, depth) <= spread(layout, devices, depth)

  firsts_are_apart(layout, some_of, depth)
  one_each_shows_spread(layout, firsts(layout, some_of, depth), devices, depth)
}

pub proof fn firsts_are_apart(layout: Layout, devices: [Size], depth: Int) {
  spec one_each = firsts(layout, devices, depth)
  claim at_most(layout, one_each, depth, 1)

  prove every device in 0..layout.devices.size { beside(layout, one_each, depth, device) <= 1 } by {
    firsts_are_one_each(layout, devices, depth, depth, domain(layout, device, depth))
  }
}

pub proof fn different_devices_are_all_first(layout: Layout, devices: [Size]) {
  spec depth = layout.levels.size + 1

  require exist(layout, devices), layouts.is_distinct(devices)

  claim firsts(layout, devices, depth) == devices

  last = devices.last() else return
  earlier = devices[..devices.size - 1]
  different_devices_are_all_first(layout, earlier)
  prove every device in earlier { domain(layout, device, depth) != domain(layout, last, depth) }
}

pub proof fn different_devices_are_apart(layout: Layout, devices: [Size]) {
  require exist(layout, devices), layouts.is_distinct(devices)
  claim at_most(layout, devices, layout.levels.size + 1, 1)

  different_devices_are_all_first(layout, devices)
  firsts_are_apart(layout, devices, layout.levels.size + 1)
}

// Returns devices as the rules see them.
pub spec fn declared(layout: Layout, devices: [Size]) -> [layouts.Device] {
  devices.map(at => layout.devices.get(at) else layouts.Device { path: [], name: "" })
}

pub proof fn rules_count_alike(layout: Layout, devices: [Size], depth: Int, place: [Text]) {
  require exist(layout, devices), 0 < depth <= layout.levels.size
  claim rules.copies_in(declared(layout, devices), depth, place)
    == held(layout, devices, depth, place)

  last = devices.last() else return
  earlier = devices[..devices.size - 1]
  rules_count_alike(layout, earlier, depth, place)
  prove declared(layout, devices) == declared(layout, earlier) + [layout.devices[last]]
  prove rules.domain_of(layout.devices[last], depth) == domain(layout, last, depth)
}

pub proof fn limits_mean_the_same(layout: Layout, devices: [Size], depth: Int, most: Int) {
  require exist(layout, devices), 0 < depth <= layout.levels.size, most >= 0
  claim at_most(layout, devices, depth, most) == every place: List<Text> {
    rules.copies_in(declared(layout, devices), depth, place) <= most
  }

  prove every place: List<Text> {
    rules.copies_in(declared(layout, devices), depth, place) == held(layout, devices, depth, place)
  }
}

pub proof fn spread_means_the_same(layout: Layout, devices: [Size], depth: Int) {
  require exist(layout, devices), 0 < depth <= layout.levels.size
  claim rules.domain_count(declared(layout, devices), depth) == spread(layout, devices, depth)

  last = devices.last() else return
  earlier = devices[..devices.size - 1]
  spread_means_the_same(layout, earlier, depth)
  rules_count_alike(layout, earlier, depth, domain(layout, last, depth))
  prove declared(layout, devices)[..devices.size - 1] == declared(layout, earlier)
}
