// Random trees and rules, and a plain judge of them that calls nothing in the package.
import random
import replicas { Device, Rule, Spread, Tree }

pub data World {
  levels: List<Text>,
  devices: List<Device>,
  down: List<Text>,
  draining: List<Text> = [],
  rule: Rule,
  key: Text,
}

// The trees are lopsided, and about half of the rules can be met.
pub fn random_world(edit rng: random.Rng) -> World {
  all_levels: List<Text> = ["region", "zone", "rack"]
  levels = all_levels[..max(rng.below(4), rng.below(4))]
  var devices = List<Device>(), down = List<Text>()
  for n in 0..max(rng.below(10), rng.below(10)) {
    path = levels.map(_ => "{min(rng.below(3), rng.below(4))}")
    devices.push(Device { name: "d{n}", path, weight: u32(1 + rng.below(4)) })
    if rng.below(6) == 0 { down.push("d{n}") }
  }

  copies = 1 + rng.below(5)
  var spread = List<Spread>()
  for level in levels {
    // A level may get several parts of one kind.
    while rng.below(2) == 0 { spread.push(:at_least(1 + rng.below(copies), level)) }
    while rng.below(3) == 0 { spread.push(:at_most_per(1 + rng.below(3), level)) }
  }

  rng.shuffle(edit spread)
  World { levels, devices, down, rule: Rule { copies, spread }, key: "key {rng.next()}" }
}

// Region 0 has many racks and the others have few, so a limit on copies works against the spread.
fn tight_world(edit rng: random.Rng) -> World {
  levels: List<Text> = ["region", "zone", "rack"]
  devices = List.filled_by(7 + rng.below(3), n => {
    path = if n < 5 {
      [0, rng.below(4), rng.below(4)]
    } else {
      [1 + rng.below(5) / 4, 0, rng.below(5) / 4]
    }

    Device { name: "d{n}", path: path.map(name => "{name}") }
  })

  copies = 4 + rng.below(3)
  var spread: List<Spread> = [:at_most_per(1 + rng.below(3), "region")]
  if rng.below(3) == 0 {
    spread.push(:at_most_per(1 + rng.below(2), levels[1 + rng.below(2)]))
  }

  for level in levels {
    if rng.below(3) > 0 { spread.push(:at_least(copies - rng.below(3), level)) }
  }

  World { levels, devices, down: [], rule: Rule { copies, spread }, key: "key {rng.next()}" }
}

// There are few racks and most levels have a limit, so that a repair has to keep crowded copies.
fn cramped_world(edit rng: random.Rng) -> World {
  levels: List<Text> = ["region", "zone", "rack"]
  devices = List.filled_by(7 + rng.below(3), n => {
    Device { name: "d{n}", path: levels.map(_ => "{min(rng.below(3), rng.below(3))}") }
  })

  copies = 3 + rng.below(4)
  var spread = List<Spread>()
  for at, level in levels {
    if rng.below(4) > 0 { spread.push(:at_most_per(1 + rng.below(3 - at), level)) }
    if rng.below(3) == 0 { spread.push(:at_least(1 + rng.below(copies), level)) }
  }

  World { levels, devices, down: [], rule: Rule { copies, spread }, key: "key {rng.next()}" }
}

// Returns a world, and holders for its key. The key has its count of copies, with too many in one
// region and several to a rack in another, and each region has a few free devices.
pub fn uneven_key(edit rng: random.Rng) -> (World, List<Text>) {
  levels: List<Text> = ["region", "zone", "rack"]
  limit = 2 + rng.below(2)
  (in_first, copies) = (limit + 1, 2 * limit + rng.below(3))
  devices = List.filled_by(copies + 2 + rng.below(4), n => {
    path = if n < in_first {
      [0, rng.below(3), rng.below(4)]
    } else if n < copies {
      [1, rng.below(5) / 4, rng.below(5) / 4]
    } else {
      [(2 + rng.below(7)) / 4, rng.below(2), rng.below(3)]
    }

    Device { name: "d{n}", path: path.map(name => "{name}") }
  })

  var spread: List<Spread> = [:at_most_per(limit, "region")]
  for level in levels[1..] {
    if rng.below(3) == 0 { spread.push(:at_most_per(1 + rng.below(2), level)) }
    if rng.below(3) > 0 { spread.push(:at_least(copies - rng.below(4), level)) }
  }

  world = World {
    levels,
    devices,
    down: [],
    rule: Rule { copies, spread },
    key: "key {rng.next()}",
  }

  (world, devices[..copies].map(device => device.name))
}

// These have too many devices for a search of every alternative.
fn large_world(edit rng: random.Rng) -> World {
  levels: List<Text> = ["region", "zone", "rack"]
  fan_outs = List.filled_by(32, _ => 1 + rng.below(3) * rng.below(3))
  regions = 1 + rng.below(4)
  var devices = List<Device>(), down = List<Text>()
  for n in 0..10 + rng.below(30) {
    region = rng.below(regions)
    zone = rng.below(fan_outs[region])
    rack = rng.below(fan_outs[4 + region * 5 + zone])
    devices.push(Device { name: "d{n}", path: ["{region}", "{zone}", "{rack}"] })
    if rng.below(6) == 0 { down.push("d{n}") }
  }

  copies = 3 + rng.below(7)
  var spread = List<Spread>()
  for level in levels {
    if rng.below(2) == 0 { spread.push(:at_most_per(1 + rng.below(3), level)) }
    if rng.below(3) > 0 { spread.push(:at_least(max(1, copies - rng.below(5)), level)) }
  }

  World { levels, devices, down, rule: Rule { copies, spread }, key: "key {rng.next()}" }
}

// Runs a check on a batch of worlds, since few of them have any one awkward shape.
pub fn for_worlds<E>(seed: u64, check: fn(World) fails E) fails E {
  var rng = random.new(seed)
  for _ in 0..20 { check(random_world(edit rng)) }
  for _ in 0..5 { check(tight_world(edit rng)) }
  for _ in 0..5 { check(cramped_world(edit rng)) }
}

pub fn for_worlds_of_any_size<E>(seed: u64, check: fn(World) fails E) fails E {
  for_worlds(seed, check)
  var rng = random.new(seed)
  for _ in 0..10 { check(large_world(edit rng)) }
}

// Returns the same world with some of its devices draining, whether they're up or down.
pub fn World.with_draining(self, edit rng: random.Rng) -> World {
  odds = 2 + rng.below(4)
  World { ..self, draining: @devices.map(device => device.name).filter(_ => rng.below(odds) == 0) }
}

// Returns some names, which may be repeated, or of devices that are down or aren't in the tree.
pub fn World.random_holders(self, edit rng: random.Rng) -> List<Text> {
  List.filled_by(rng.below(8), _ => "d{rng.below(@devices.size + 1)}")
}

// Returns the holders that are up, once each and in order.
pub fn World.working(self, holders: [Text]) -> List<Text> {
  Set.of(holders).keys().filter(name => @up().has(name))
}

pub fn World.tree(self) -> Tree {
  var tree = Tree.new(@levels, @devices)
  for name in @down { tree.mark_down(name) }
  for name in @draining { tree.mark_draining(name) }
  tree
}

pub fn World.up(self) -> List<Text> {
  @devices.map(device => device.name).filter(name => not @down.has(name))
}

// Returns every set of working devices that has no more than the rule's count of copies.
pub fn World.candidates(self) -> List<List<Text>> {
  var sets: List<List<Text>> = [[]]
  for name in @up() {
    sets.append(sets.filter(set => set.size < @rule.copies).map(set => set + [name]))
  }

  sets
}

pub fn World.is_met_by(self, names: [Text]) -> Bool {
  names.size == @rule.copies and @rule.spread.all(part => @meets(names, part))
}

pub fn World.keeps_limits(self, names: [Text]) -> Bool {
  @rule.spread.all(part => part is :at_least(_, _) or @meets(names, part))
}

// Says whether some devices come as close as a rival's to each of the rule's "at least"s.
pub fn World.is_as_spread(self, names: [Text], rival: [Text]) -> Bool {
  @rule.spread.all(part => {
    :at_least(wanted, level) = part else return true
    Set.of(@domains(names, level)).size >= min(Set.of(@domains(rival, level)).size, wanted)
  })
}

// Says whether some devices go less far over one "at most" than a rival's, and no further over any.
pub fn World.is_less_crowded(self, names: [Text], rival: [Text]) -> Bool {
  gains = @rule.spread.map(part => @crowding(rival, part) - @crowding(names, part))
  gains.all(gain => gain >= 0) and gains.any(gain => gain > 0)
}

// Says whether some devices are better than a rival's in one of these ways, and worse in none:
// closer to an "at least", less crowded, less often draining or, if the rival is crowded, in more
// domains.
pub fn World.is_plainly_better(self, names: [Text], rival: [Text]) -> Bool {
  var gains = @rule.spread.map(part => @distance(rival, part) - @distance(names, part))
  gains.push(rival.count(name => @draining.has(name)) - names.count(name => @draining.has(name)))
  if not @keeps_limits(rival) {
    for level in @levels {
      gains.push(Set.of(@domains(names, level)).size - Set.of(@domains(rival, level)).size)
    }
  }

  gains.all(gain => gain >= 0) and gains.any(gain => gain > 0)
}

// Says whether some devices are closer than a rival's to the rule's count, or to any other part.
// For an "at most", there have to be fewer copies over it, and not just more evenly spread ones.
pub fn World.is_closer_somewhere(self, names: [Text], rival: [Text]) -> Bool {
  (names.size - @rule.copies).abs() < (rival.size - @rule.copies).abs()
    or @rule.spread.any(part => {
      @distance(names, part) < @distance(rival, part)
        and (part is :at_least(_, _) or @over(names, part) < @over(rival, part))
    })
}

fn World.over(self, names: [Text], part: Spread) -> Int {
  :at_most_per(allowed, level) = part else return 0
  domains = @domains(names, level)
  Set.of(domains).keys().sum(domain => max(0, domains.count(other => other == domain) - allowed))
}

// Says how far some devices are from meeting a part of the rule.
fn World.distance(self, names: [Text], part: Spread) -> Int {
  :at_least(wanted, level) = part else return @crowding(names, part)
  max(0, wanted - Set.of(@domains(names, level)).size)
}

// Adds up how far over the limit each copy takes its domain. So two extra copies are worse in one
// domain than in two.
fn World.crowding(self, names: [Text], part: Spread) -> Int {
  :at_most_per(allowed, level) = part else return 0
  domains = @domains(names, level)
  var total = 0
  for at, domain in domains {
    total += max(0, domains[..at + 1].count(other => other == domain) - allowed)
  }

  total
}

// Says whether one of some devices is in a domain that has too many of them.
pub fn World.is_crowded_by(self, name: Text, names: [Text]) -> Bool {
  @rule.spread.any(part => {
    :at_most_per(allowed, level) = part else return false
    @domains(names, level).count(domain => domain == @domains([name], level)[0]) > allowed
  })
}

pub fn World.meets(self, names: [Text], part: Spread) -> Bool {
  match part {
    :at_least(wanted, level) => Set.of(@domains(names, level)).size >= wanted
    :at_most_per(allowed, level) => {
      domains = @domains(names, level)
      domains.all(domain => domains.count(other => other == domain) <= allowed)
    }
  }
}

// Returns the domain of each named device.
pub fn World.domains(self, names: [Text], level: Text) -> List<Text> {
  last = @levels.find(level) else panic("no such level")
  @devices.filter(device => names.has(device.name)).map(device => device.path[..last + 1].join("/"))
}

// Narrows the candidates down a level at a time, for as long as any are left.
pub fn World.nearest(self, name: Text, candidates: [Text]) -> Text {
  var near = copy candidates
  for level in @levels {
    nearer = near.filter(other => @domains([other], level) == @domains([name], level))
    if not nearer.is_empty() { near = nearer }
  }

  near[0]
}

// With such a rule, making up for one lost copy can force another one to move.
pub fn World.limits_a_wider_level_than_it_spreads(self) -> Bool {
  @rule.spread.any(limit => @rule.spread.any(spread => {
    limit is :at_most_per(_, wide)
      and spread is :at_least(_, narrow)
      and (@levels.find(wide) else 0) < (@levels.find(narrow) else 0)
  }))
}
