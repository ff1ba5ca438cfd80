// Spreading rules, and what it means to meet one. This works on the devices' paths as they were
// declared, and shares nothing with the search that chooses devices.

import ./layout { Device }

pub type Count = Int where it >= 1

pub type Spread = at_least(domains: Count, level: Text) | at_most_per(copies: Count, level: Text)

// Three copies in at least two regions is Rule { copies: 3, spread: [:at_least(2, "region")] }.
pub data Rule { copies: Count, spread: List<Spread> = [] }

// A rule that no set of devices could meet, however many were added to the tree.
pub type RuleError = unknown_level(Text) | more_domains_than_copies(Text)

pub RuleError is Shown {
  fn text(self) -> Text {
    match self {
      :unknown_level(level) => "the tree has no level named {level}"
      :more_domains_than_copies(level) => "the rule has too few copies for its spread by {level}"
    }
  }
}

// A part of a rule that some copies don't meet. A crowded domain is given by its path.
pub type Unmet =
  | copies(wanted: Int, found: Int)
  | too_few_domains(level: Text, wanted: Int, found: Int)
  | crowded(level: Text, domain: List<Text>, allowed: Int, found: Int)

pub Unmet is Shown {
  fn text(self) -> Text {
    match self {
      :copies(wanted, found) => "working copies: wanted {wanted}, found {found}"
      :too_few_domains(level, wanted, found) => {
        "spread by {level}: wanted at least {wanted}, found {found}"
      }
      :crowded(level, domain, allowed, found) => {
        "copies in {level} {domain.join("/")}: wanted at most {allowed}, found {found}"
      }
    }
  }
}

// Checks a part of the rule, and returns how many names it takes to identify one of its domains.
pub fn Rule.depth_of(self, part: Spread, levels: [Text]) -> Size fails RuleError {
  level = match part {
    :at_least(_, name) | :at_most_per(_, name) => name
  }

  position = levels.find(level) else fail :unknown_level(level)
  if part is :at_least(domains, _) and domains > @copies { fail :more_domains_than_copies(level) }
  position + 1
}

// Returns each part of the rule that copies on these devices don't meet, in the rule's order.
pub fn Rule.unmet_by(self, holders: [Device], levels: [Text]) -> List<Unmet> fails RuleError {
  var unmet = List<Unmet>()
  if holders.size != @copies { unmet.push(:copies(@copies, holders.size)) }
  for part in @spread {
    held = copies_by_domain(holders, @depth_of(part, levels))
    match part {
      :at_least(wanted, level) => {
        if held.size < wanted { unmet.push(:too_few_domains(level, wanted, held.size)) }
      }
      :at_most_per(allowed, level) => {
        for domain, found in held {
          if found > allowed { unmet.push(:crowded(level, domain, allowed, found)) }
        }
      }
    }
  }

  unmet
}

fn copies_by_domain(holders: [Device], depth: Size) -> Map<List<Text>, Int> {
  var copies = Map<List<Text>, Int>()
  for holder in holders { copies.increment(holder.path[..depth]) }
  copies
}
