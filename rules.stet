// Spreading rules, and what it means to meet one. This works on the devices' paths as they were
// declared, and shares nothing with the search that chooses devices.

import ./layout { Device }

pub type Count = Int where it >= 1

pub type Spread = at_least(domains: Count, level: Text) | at_most_per(copies: Count, level: Text)

// Three copies in at least two regions is Rule { copies: 3, spread: [:at_least(2, "region")] }.
pub data Rule { copies: Count, spread: List<Spread> = [] }

// A rule that no set of devices could meet, however many were added to the tree.
pub type RuleError = unknown_level(Text) | more_domains_than_copies(Text)

pub RuleError is Shown {
  fn text(self) -> Text {
    match self {
      :unknown_level(level) => "the tree has no level named {level}"
      :more_domains_than_copies(level) => "the rule has too few copies for its spread by {level}"
    }
  }
}

// A part of a rule that some copies don't meet. A crowded domain is given by its path.
pub type Unmet =
  | copies(wanted: Int, found: Int)
  | too_few_domains(level: Text, wanted: Int, found: Int)
  | crowded(level: Text, domain: List<Text>, allowed: Int, found: Int)

pub Unmet is Shown {
  fn text(self) -> Text {
    match self {
      :copies(wanted, found) => "working copies: wanted {wanted}, found {found}"
      :too_few_domains(level, wanted, found) => {
        "spread by {level}: wanted at least {wanted}, found {found}"
      }
      :crowded(level, domain, allowed, found) => {
        "copies in {level} {domain.join("/")}: wanted at most {allowed}, found {found}"
      }
    }
  }
}

// Checks a part of the rule, and returns how many names it takes to identify one of its domains.
internal fn Rule.depth_of(self, part: Spread, levels: [Text]) -> Size fails RuleError {
  level = match part {
    :at_least(_, name) | :at_most_per(_, name) => name
  }

  position = levels.find(level) else fail :unknown_level(level)
  if part is :at_least(domains, _) and domains > @copies { fail :more_domains_than_copies(level) }
  position + 1
}

// Returns each part of the rule that copies on these devices don't meet, in the rule's order.
internal fn Rule.unmet_by(self, holders: [Device], levels: [Text]) -> List<Unmet> fails RuleError {
  proved require every holder in holders { holder.path.size == levels.size }
  claim succeeds == @makes_sense(levels)
  claim if succeeds { result.is_empty() == @is_met(holders, levels) }
  claim if succeeds {
    every fault: Unmet { result.has(fault) == @has_fault(fault, holders, levels) }
  }

  var unmet = List<Unmet>()
  if holders.size != @copies { unmet.push(:copies(@copies, holders.size)) }
  for at, part in @spread {
    invariant unmet.is_empty()
      == (holders.size == @copies
        and every done in @spread[..at] { done.is_met(holders, done.depth(levels)) })
    invariant every fault: Unmet {
      unmet.has(fault)
        == (@has_wrong_count(fault, holders)
          or any done in @spread[..at] { done.has_fault(fault, holders, done.depth(levels)) })
    }

    unmet.append(part.unmet_by(holders, @depth_of(part, levels)))
  }

  unmet
}

// Says whether some copies are in as many domains as a rival's, as far as each "at least" asks.
// Unlike `is_as_close`, this runs, and it doesn't look at the count of copies.
internal fn Rule.loses_no_domains(self, holders: [Device], rival: [Device], levels: [Text]) -> Bool
    fails RuleError {
  proved require every holder in holders { holder.path.size == levels.size }
  proved require every holder in rival { holder.path.size == levels.size }
  claim if @makes_sense(levels) { succeeds }
  claim if succeeds and holders.size >= @copies { result == @is_as_close(holders, rival, levels) }

  for part in @spread {
    :at_least(wanted, _) = part else continue
    depth = @depth_of(part, levels)
    found = copies_by_domain(holders, depth).size
    if found < wanted and found < copies_by_domain(rival, depth).size { return false }
  }

  true
}

fn Spread.unmet_by(self, holders: [Device], depth: Size) -> List<Unmet> {
  proved require every holder in holders { depth <= holder.path.size }
  claim result.is_empty() == @is_met(holders, depth)
  claim every fault: Unmet { result.has(fault) == @has_fault(fault, holders, depth) }

  held = copies_by_domain(holders, depth)
  var unmet = List<Unmet>()
  match self {
    :at_least(wanted, level) => {
      if held.size < wanted { unmet.push(:too_few_domains(level, wanted, held.size)) }
    }
    :at_most_per(allowed, level) => {
      for domain, found in held {
        invariant every fault in unmet { @has_fault(fault, holders, depth) }
        invariant every done, count in held {
          if count > allowed and not _rest.has(done) {
            unmet.has(:crowded(level, done, allowed, count))
          }
        }

        if found > allowed { unmet.push(:crowded(level, domain, allowed, found)) }
      }
    }
  }

  unmet
}

fn copies_by_domain(holders: [Device], depth: Size) -> Map<List<Text>, Int> {
  proved require every holder in holders { depth <= holder.path.size }
  claim result.size == domain_count(holders, depth)
  claim every domain: List<Text> {
    (result.get(domain) else 0) == copies_in(holders, depth, domain)
  }

  claim every _, found in result { found > 0 }

  var copies = Map<List<Text>, Int>()
  for at, holder in holders {
    invariant copies.size == domain_count(holders[..at], depth)
    invariant every domain: List<Text> {
      (copies.get(domain) else 0) == copies_in(holders[..at], depth, domain)
    }

    invariant every _, found in copies { found > 0 }

    copies.increment(holder.path[..depth])
  }

  copies
}

// The claims are written in terms of these definitions.

pub spec fn Rule.makes_sense(self, levels: [Text]) -> Bool {
  every part in @spread { part.makes_sense(@copies, levels) }
}

spec fn Spread.makes_sense(self, copies: Int, levels: [Text]) -> Bool {
  match self {
    :at_least(domains, level) => levels.has(level) and domains <= copies
    :at_most_per(_, level) => levels.has(level)
  }
}

pub spec fn Rule.is_met(self, holders: [Device], levels: [Text]) -> Bool {
  holders.size == @copies and every part in @spread { part.is_met(holders, part.depth(levels)) }
}

pub spec fn Spread.is_met(self, holders: [Device], depth: Int) -> Bool {
  match self {
    :at_least(wanted, _) => domain_count(holders, depth) >= wanted
    :at_most_per(allowed, _) => every domain: List<Text> {
      copies_in(holders, depth, domain) <= allowed
    }
  }
}

// Says whether there are no more copies than the rule allows, in all and in each domain.
pub spec fn Rule.keeps_limits(self, holders: [Device], levels: [Text]) -> Bool {
  holders.size <= @copies and every part in @spread {
    part is :at_least(_, _) or part.is_met(holders, part.depth(levels))
  }
}

// Says whether some copies come as close as a rival's to the rule's count, and to each "at least".
pub spec fn Rule.is_as_close(self, holders: [Device], rival: [Device], levels: [Text]) -> Bool {
  holders.size >= min(@copies, rival.size) and every part in @spread {
    depth = part.depth(levels)
    if part is :at_least(wanted, _) {
      domain_count(holders, depth) >= min(wanted, domain_count(rival, depth))
    }
  }
}

// Says whether a report is true of these copies, in all of its names and numbers.
pub spec fn Rule.has_fault(self, fault: Unmet, holders: [Device], levels: [Text]) -> Bool {
  @has_wrong_count(fault, holders)
    or any part in @spread { part.has_fault(fault, holders, part.depth(levels)) }
}

spec fn Rule.has_wrong_count(self, fault: Unmet, holders: [Device]) -> Bool {
  fault is :copies(wanted, found)
    and wanted == @copies
    and found == holders.size
    and found != wanted
}

spec fn Spread.has_fault(self, fault: Unmet, holders: [Device], depth: Int) -> Bool {
  match self {
    :at_least(domains, name) => fault is :too_few_domains(level, wanted, found)
      and level == name
      and wanted == domains
      and found == domain_count(holders, depth)
      and found < wanted
    :at_most_per(copies, name) => fault is :crowded(level, domain, allowed, found)
      and level == name
      and allowed == copies
      and found == copies_in(holders, depth, domain)
      and found > allowed
  }
}

pub spec fn Spread.depth(self, levels: [Text]) -> Int {
  match self {
    :at_least(_, level) | :at_most_per(_, level) => (levels.find(level) else 0) + 1
  }
}

pub spec fn domain_of(device: Device, depth: Int) -> [Text] {
  device.path[..depth.clamp(0, device.path.size)]
}

pub spec fn copies_in(holders: [Device], depth: Int, domain: [Text]) -> Int {
  holders.count(holder => domain_of(holder, depth) == domain)
}

// Counts the copies that are the first in their domain.
pub spec fn domain_count(holders: [Device], depth: Int) -> Int {
  last = holders.last() else return 0
  earlier = holders[..holders.size - 1]
  domain_count(earlier, depth) + Int(copies_in(earlier, depth, domain_of(last, depth)) == 0)
}
