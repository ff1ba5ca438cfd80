// A tree, a rule and a key as plain data, and ways to judge a choice of devices for them. Only
// `tree` calls the package, so a judge can't share its mistakes.
import replicas { Device, Rule, Spread, Tree }

pub data World {
  levels: List<Text>,
  devices: List<Device>,
  down: List<Text>,
  draining: List<Text> = [],
  rule: Rule,
  key: Text,
}

// Returns the holders that are up, once each and in order.
pub fn World.working(self, holders: [Text]) -> List<Text> {
  Set.of(holders).keys().filter(name => @up().has(name))
}

pub fn World.tree(self) -> Tree {
  var tree = Tree.new(@levels, @devices)
  for name in @down { tree.mark_down(name) }
  for name in @draining { tree.mark_draining(name) }
  tree
}

pub fn World.up(self) -> List<Text> {
  @devices.map(device => device.name).filter(name => not @down.has(name))
}

// Returns every set of working devices that has no more than the rule's count of copies.
pub fn World.candidates(self) -> List<List<Text>> {
  var sets: List<List<Text>> = [[]]
  for name in @up() {
    sets.append(sets.filter(set => set.size < @rule.copies).map(set => set + [name]))
  }

  sets
}

pub fn World.is_met_by(self, names: [Text]) -> Bool {
  names.size == @rule.copies and @rule.spread.all(part => @meets(names, part))
}

pub fn World.keeps_limits(self, names: [Text]) -> Bool {
  @rule.spread.all(part => part is :at_least(_, _) or @meets(names, part))
}

// Says whether some devices come as close as a rival's to each of the rule's "at least"s.
pub fn World.is_as_spread(self, names: [Text], rival: [Text]) -> Bool {
  @rule.spread.all(part => {
    :at_least(wanted, level) = part else return true
    Set.of(@domains(names, level)).size >= min(Set.of(@domains(rival, level)).size, wanted)
  })
}

// Says whether some devices go less far over one "at most" than a rival's, and no further over any.
pub fn World.is_less_crowded(self, names: [Text], rival: [Text]) -> Bool {
  gains = @rule.spread.map(part => @weighted_excess(rival, part) - @weighted_excess(names, part))
  gains.all(gain => gain >= 0) and gains.any(gain => gain > 0)
}

// Says whether some devices are better than a rival's in one of these ways, and worse in none:
// closer to an "at least", less crowded, less often draining or, if the rival is crowded, in more
// domains.
pub fn World.is_plainly_better(self, names: [Text], rival: [Text]) -> Bool {
  var gains =
    @rule.spread.map(part => @distance_from_part(rival, part) - @distance_from_part(names, part))
  gains.push(rival.count(name => @draining.has(name)) - names.count(name => @draining.has(name)))
  if not @keeps_limits(rival) {
    for level in @levels {
      gains.push(Set.of(@domains(names, level)).size - Set.of(@domains(rival, level)).size)
    }
  }

  gains.all(gain => gain >= 0) and gains.any(gain => gain > 0)
}

// Says whether some devices are closer than a rival's to the rule's count, or to any other part.
// For an "at most", there have to be fewer copies over it, and not just more evenly spread ones.
pub fn World.is_closer_somewhere(self, names: [Text], rival: [Text]) -> Bool {
  (names.size - @rule.copies).abs() < (rival.size - @rule.copies).abs()
    or @rule.spread.any(part => {
      @distance_from_part(names, part) < @distance_from_part(rival, part)
        and (part is :at_least(_, _)
          or @copies_over_limit(names, part) < @copies_over_limit(rival, part))
    })
}

// Counts the copies that would have to go to meet an "at most". Four in a domain that may have two
// are 2 too many.
fn World.copies_over_limit(self, names: [Text], part: Spread) -> Int {
  :at_most_per(allowed, level) = part else return 0
  domains = @domains(names, level)
  Set.of(domains).keys().sum(domain => max(0, domains.count(other => other == domain) - allowed))
}

// Adds up how far over an "at most" each copy takes its domain. Four in a domain that may have two
// come to 1 + 2, so two extra copies are worse in one domain than in two.
fn World.weighted_excess(self, names: [Text], part: Spread) -> Int {
  :at_most_per(allowed, level) = part else return 0
  domains = @domains(names, level)
  var total = 0
  for at, domain in domains {
    total += max(0, domains[..at + 1].count(other => other == domain) - allowed)
  }

  total
}

// Returns the domains that some devices lack for an "at least", or their weighted excess over an
// "at most".
fn World.distance_from_part(self, names: [Text], part: Spread) -> Int {
  :at_least(wanted, level) = part else return @weighted_excess(names, part)
  max(0, wanted - Set.of(@domains(names, level)).size)
}

// Says whether one of some devices is in a domain that has too many of them.
pub fn World.is_crowded_by(self, name: Text, names: [Text]) -> Bool {
  @rule.spread.any(part => {
    :at_most_per(allowed, level) = part else return false
    @domains(names, level).count(domain => domain == @domains([name], level)[0]) > allowed
  })
}

pub fn World.meets(self, names: [Text], part: Spread) -> Bool {
  match part {
    :at_least(wanted, level) => Set.of(@domains(names, level)).size >= wanted
    :at_most_per(allowed, level) => {
      domains = @domains(names, level)
      domains.all(domain => domains.count(other => other == domain) <= allowed)
    }
  }
}

// Returns the domain of each named device.
pub fn World.domains(self, names: [Text], level: Text) -> List<Text> {
  last = @levels.find(level) else panic("no such level")
  @devices.filter(device => names.has(device.name)).map(device => device.path[..last + 1].join("/"))
}

// Narrows the candidates down a level at a time, for as long as any are left.
pub fn World.nearest(self, name: Text, candidates: [Text]) -> Text {
  var near = copy candidates
  for level in @levels {
    nearer = near.filter(other => @domains([other], level) == @domains([name], level))
    if not nearer.is_empty() { near = nearer }
  }

  near[0]
}

// With such a rule, making up for one lost copy can force another one to move.
pub fn World.limits_a_wider_level_than_it_spreads(self) -> Bool {
  @rule.spread.any(limit => @rule.spread.any(spread => {
    limit is :at_most_per(_, wide)
      and spread is :at_least(_, narrow)
      and (@levels.find(wide) else 0) < (@levels.find(narrow) else 0)
  }))
}
