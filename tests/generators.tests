// Draws random worlds, and random holders for their keys.
import random
import replicas { Device, Rule, Spread }
import ./worlds { World }

// The trees are lopsided, and about half of the rules can be met.
fn random_world(edit rng: random.Rng) -> World {
  all_levels: List<Text> = ["region", "zone", "rack"]
  levels = all_levels[..max(rng.below(4), rng.below(4))]
  var devices = List<Device>(), down = List<Text>()
  for n in 0..max(rng.below(10), rng.below(10)) {
    path = levels.map(_ => "{min(rng.below(3), rng.below(4))}")
    devices.push(Device { name: "d{n}", path, weight: u32(1 + rng.below(4)) })
    if rng.below(6) == 0 { down.push("d{n}") }
  }

  copies = 1 + rng.below(5)
  var spread = List<Spread>()
  for level in levels {
    // A level may get several parts of one kind.
    while rng.below(2) == 0 { spread.push(:at_least(1 + rng.below(copies), level)) }
    while rng.below(3) == 0 { spread.push(:at_most_per(1 + rng.below(3), level)) }
  }

  rng.shuffle(edit spread)
  World { levels, devices, down, rule: Rule { copies, spread }, key: "key {rng.next()}" }
}

// Region 0 has many racks and the others have few, so a limit on copies works against the spread.
fn tight_world(edit rng: random.Rng) -> World {
  levels: List<Text> = ["region", "zone", "rack"]
  devices = List.filled_by(7 + rng.below(3), n => {
    path = if n < 5 {
      [0, rng.below(4), rng.below(4)]
    } else {
      [1 + rng.below(5) / 4, 0, rng.below(5) / 4]
    }

    Device { name: "d{n}", path: path.map(name => "{name}") }
  })

  copies = 4 + rng.below(3)
  var spread: List<Spread> = [:at_most_per(1 + rng.below(3), "region")]
  if rng.below(3) == 0 {
    spread.push(:at_most_per(1 + rng.below(2), levels[1 + rng.below(2)]))
  }

  for level in levels {
    if rng.below(3) > 0 { spread.push(:at_least(copies - rng.below(3), level)) }
  }

  World { levels, devices, down: [], rule: Rule { copies, spread }, key: "key {rng.next()}" }
}

// There are few racks and most levels have a limit, so that a repair has to keep crowded copies.
fn cramped_world(edit rng: random.Rng) -> World {
  levels: List<Text> = ["region", "zone", "rack"]
  devices = List.filled_by(7 + rng.below(3), n => {
    Device { name: "d{n}", path: levels.map(_ => "{min(rng.below(3), rng.below(3))}") }
  })

  copies = 3 + rng.below(4)
  var spread = List<Spread>()
  for at, level in levels {
    if rng.below(4) > 0 { spread.push(:at_most_per(1 + rng.below(3 - at), level)) }
    if rng.below(3) == 0 { spread.push(:at_least(1 + rng.below(copies), level)) }
  }

  World { levels, devices, down: [], rule: Rule { copies, spread }, key: "key {rng.next()}" }
}

// Returns a world, and holders for its key. The key has its count of copies, with too many in one
// region and several to a rack in another, and each region has a few free devices.
pub fn uneven_key(edit rng: random.Rng) -> (World, List<Text>) {
  levels: List<Text> = ["region", "zone", "rack"]
  limit = 2 + rng.below(2)
  (in_first, copies) = (limit + 1, 2 * limit + rng.below(3))
  devices = List.filled_by(copies + 2 + rng.below(4), n => {
    path = if n < in_first {
      [0, rng.below(3), rng.below(4)]
    } else if n < copies {
      [1, rng.below(5) / 4, rng.below(5) / 4]
    } else {
      [(2 + rng.below(7)) / 4, rng.below(2), rng.below(3)]
    }

    Device { name: "d{n}", path: path.map(name => "{name}") }
  })

  var spread: List<Spread> = [:at_most_per(limit, "region")]
  for level in levels[1..] {
    if rng.below(3) == 0 { spread.push(:at_most_per(1 + rng.below(2), level)) }
    if rng.below(3) > 0 { spread.push(:at_least(copies - rng.below(4), level)) }
  }

  world = World {
    levels,
    devices,
    down: [],
    rule: Rule { copies, spread },
    key: "key {rng.next()}",
  }

  (world, devices[..copies].map(device => device.name))
}

// These have too many devices for a search of every alternative.
fn large_world(edit rng: random.Rng) -> World {
  levels: List<Text> = ["region", "zone", "rack"]
  fan_outs = List.filled_by(32, _ => 1 + rng.below(3) * rng.below(3))
  regions = 1 + rng.below(4)
  var devices = List<Device>(), down = List<Text>()
  for n in 0..10 + rng.below(30) {
    region = rng.below(regions)
    zone = rng.below(fan_outs[region])
    rack = rng.below(fan_outs[4 + region * 5 + zone])
    devices.push(Device { name: "d{n}", path: ["{region}", "{zone}", "{rack}"] })
    if rng.below(6) == 0 { down.push("d{n}") }
  }

  copies = 3 + rng.below(7)
  var spread = List<Spread>()
  for level in levels {
    if rng.below(2) == 0 { spread.push(:at_most_per(1 + rng.below(3), level)) }
    if rng.below(3) > 0 { spread.push(:at_least(max(1, copies - rng.below(5)), level)) }
  }

  World { levels, devices, down, rule: Rule { copies, spread }, key: "key {rng.next()}" }
}

// Runs a check on a batch of worlds, since few of them have any one awkward shape.
pub fn for_worlds<E>(seed: u64, check: fn(World) fails E) fails E {
  var rng = random.new(seed)
  for _ in 0..20 { check(random_world(edit rng)) }
  for _ in 0..5 { check(tight_world(edit rng)) }
  for _ in 0..5 { check(cramped_world(edit rng)) }
}

pub fn for_worlds_of_any_size<E>(seed: u64, check: fn(World) fails E) fails E {
  for_worlds(seed, check)
  var rng = random.new(seed)
  for _ in 0..10 { check(large_world(edit rng)) }
}

// Returns the same world with some of its devices draining, whether they're up or down.
pub fn with_draining(world: World, edit rng: random.Rng) -> World {
  odds = 2 + rng.below(4)
  World {
    ..world,
    draining: world.devices.map(device => device.name).filter(_ => rng.below(odds) == 0),
  }
}

// Returns some names, which may be repeated, or of devices that are down or aren't in the tree.
pub fn random_holders(world: World, edit rng: random.Rng) -> List<Text> {
  List.filled_by(rng.below(8), _ => "d{rng.below(world.devices.size + 1)}")
}
