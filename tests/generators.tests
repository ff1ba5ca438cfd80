// Draws random worlds, and random holders for their keys.
import random
import replicas { Device, Rule, RuleError, Spread, TreeError, UnknownDevice }
import ./worlds { World }

// The trees are lopsided, and about half of the rules can be met.
fn random_world(edit rng: random.Rng) -> World {
  all_levels: List<Text> = ["region", "zone", "rack"]
  levels = all_levels[..max(rng.below(4), rng.below(4))]
  var devices = List<Device>(), down = List<Text>()
  for n in 0..max(rng.below(10), rng.below(10)) {
    path = levels.map(_ => "{min(rng.below(3), rng.below(4))}")
    devices.push(Device { name: "d{n}", path, weight: u32(1 + rng.below(4)) })
    if rng.below(6) == 0 { down.push("d{n}") }
  }

  copies = 1 + rng.below(5)
  var spread = List<Spread>()
  for level in levels {
    // A level may get several parts of one kind.
    while rng.below(2) == 0 { spread.push(:at_least(1 + rng.below(copies), level)) }
    while rng.below(3) == 0 { spread.push(:at_most_per(1 + rng.below(3), level)) }
  }

  rng.shuffle(edit spread)
  World { levels, devices, down, rule: Rule { copies, spread }, key: "key {rng.next()}" }
}

// Region 0 has many racks and the others have few, so a limit on copies works against the spread.
fn tight_world(edit rng: random.Rng) -> World {
  levels: List<Text> = ["region", "zone", "rack"]
  devices = List.filled_by(7 + rng.below(3), n => {
    path = if n < 5 {
      [0, rng.below(4), rng.below(4)]
    } else {
      [1 + rng.below(5) / 4, 0, rng.below(5) / 4]
    }

    Device { name: "d{n}", path: path.map(name => "{name}") }
  })

  copies = 4 + rng.below(3)
  var spread: List<Spread> = [:at_most_per(1 + rng.below(3), "region")]
  if rng.below(3) == 0 {
    spread.push(:at_most_per(1 + rng.below(2), levels[1 + rng.below(2)]))
  }

  for level in levels {
    if rng.below(3) > 0 { spread.push(:at_least(copies - rng.below(3), level)) }
  }

  World { levels, devices, down: [], rule: Rule { copies, spread }, key: "key {rng.next()}" }
}

// There are few racks and most levels have a limit, so that a repair has to keep crowded copies.
fn cramped_world(edit rng: random.Rng) -> World {
  levels: List<Text> = ["region", "zone", "rack"]
  devices = List.filled_by(7 + rng.below(3), n => {
    Device { name: "d{n}", path: levels.map(_ => "{min(rng.below(3), rng.below(3))}") }
  })

  copies = 3 + rng.below(4)
  var spread = List<Spread>()
  for at, level in levels {
    if rng.below(4) > 0 { spread.push(:at_most_per(1 + rng.below(3 - at), level)) }
    if rng.below(3) == 0 { spread.push(:at_least(1 + rng.below(copies), level)) }
  }

  World { levels, devices, down: [], rule: Rule { copies, spread }, key: "key {rng.next()}" }
}

// Returns a world, and holders for its key. The key has its count of copies, with too many in one
// region and several to a rack in another, and each region has a few free devices.
pub fn uneven_key(edit rng: random.Rng) -> (World, List<Text>) {
  levels: List<Text> = ["region", "zone", "rack"]
  limit = 2 + rng.below(2)
  (in_first, copies) = (limit + 1, 2 * limit + rng.below(3))
  devices = List.filled_by(copies + 2 + rng.below(4), n => {
    path = if n < in_first {
      [0, rng.below(3), rng.below(4)]
    } else if n < copies {
      [1, rng.below(5) / 4, rng.below(5) / 4]
    } else {
      [(2 + rng.below(7)) / 4, rng.below(2), rng.below(3)]
    }

    Device { name: "d{n}", path: path.map(name => "{name}") }
  })

  var spread: List<Spread> = [:at_most_per(limit, "region")]
  for level in levels[1..] {
    if rng.below(3) == 0 { spread.push(:at_most_per(1 + rng.below(2), level)) }
    if rng.below(3) > 0 { spread.push(:at_least(copies - rng.below(4), level)) }
  }

  world = World {
    levels,
    devices,
    down: [],
    rule: Rule { copies, spread },
    key: "key {rng.next()}",
  }

  (world, devices[..copies].map(device => device.name))
}

// These have too many devices for a search of every alternative.
fn large_world(edit rng: random.Rng) -> World {
  levels: List<Text> = ["region", "zone", "rack"]
  fan_outs = List.filled_by(32, _ => 1 + rng.below(3) * rng.below(3))
  regions = 1 + rng.below(4)
  var devices = List<Device>(), down = List<Text>()
  for n in 0..10 + rng.below(30) {
    region = rng.below(regions)
    zone = rng.below(fan_outs[region])
    rack = rng.below(fan_outs[4 + region * 5 + zone])
    devices.push(Device { name: "d{n}", path: ["{region}", "{zone}", "{rack}"] })
    if rng.below(6) == 0 { down.push("d{n}") }
  }

  copies = 3 + rng.below(7)
  var spread = List<Spread>()
  for level in levels {
    if rng.below(2) == 0 { spread.push(:at_most_per(1 + rng.below(3), level)) }
    if rng.below(3) > 0 { spread.push(:at_least(max(1, copies - rng.below(5)), level)) }
  }

  World { levels, devices, down, rule: Rule { copies, spread }, key: "key {rng.next()}" }
}

// Returns a batch of worlds, since few of them have any one awkward shape.
pub fn small_worlds(seed: u64) -> List<World> {
  var rng = random.new(seed)
  List.filled_by(20, _ => random_world(edit rng))
    + List.filled_by(5, _ => tight_world(edit rng))
    + List.filled_by(5, _ => cramped_world(edit rng))
}

pub fn worlds_of_any_size(seed: u64) -> List<World> {
  var rng = random.new(seed)
  small_worlds(seed) + List.filled_by(10, _ => large_world(edit rng))
}

// Returns the same world with some of its devices draining, whether they're up or down.
pub fn with_draining(world: World, edit rng: random.Rng) -> World {
  odds = 2 + rng.below(4)
  World {
    ..world,
    draining: world.devices.map(device => device.name).filter(_ => rng.below(odds) == 0),
  }
}

// Which keys to draw.
pub data Keys {
  holders: List<Holders> = [:any_names],  // Each world gets a key of each of these kinds.
  has_draining: Bool = true,  // Whether their worlds have draining devices.
  are_small: Bool = false,  // Whether their worlds all allow a search of every alternative.
  includes_lost: Bool = false,  // Whether to include those that have no working copy.
}

pub type Holders =
  | any_names      // They may be repeated, down or unknown.
  | most_devices   // Most of the devices that are up.
  | about_enough   // The rule's count of working devices, or a few more.
  | partly_placed  // Any names, and then the end of the key's new placement.

// Runs a check on a batch of worlds, each with holders for its key.
pub fn for_keys<E>(seed: u64, keys: Keys, check: fn(World, [Text]) fails E)
    fails E | RuleError | TreeError | UnknownDevice {
  var rng = random.new(seed)
  for drawn in if keys.are_small { small_worlds(seed) } else { worlds_of_any_size(seed) } {
    world = if keys.has_draining { with_draining(drawn, edit rng) } else { drawn }
    for kind in keys.holders {
      holders = kind.draw(world, edit rng)
      if keys.includes_lost or not world.working(holders).is_empty() { check(world, holders) }
    }
  }
}

fn Holders.draw(self, world: World, edit rng: random.Rng) -> List<Text> {
  match self {
    :any_names => random_names(world, edit rng)
    :most_devices => world.up().filter(_ => rng.below(4) > 0)
    :about_enough => {
      var up = world.up()
      rng.shuffle(edit up)
      up.first_items(world.rule.copies + rng.below(4))
    }
    :partly_placed => {
      placement = world.tree().place(world.key, world.rule)
      staying = placement.devices().last_items(1 + rng.below(3))
      random_names(world, edit rng).first_items(world.rule.copies - 1) + staying
    }
  }
}

fn random_names(world: World, edit rng: random.Rng) -> List<Text> {
  List.filled_by(rng.below(8), _ => "d{rng.below(world.devices.size + 1)}")
}
