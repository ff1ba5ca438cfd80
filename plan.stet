// Turns a rule into passes, each of which takes a key's favorite devices that fit some limits.
//
// Each "at least" gets a pass that allows one copy in each domain of its level, and a last pass
// adds the remaining copies. The widest level goes first, since copies in different regions are in
// different racks too. So no pass spoils a later one, and there's never a need to backtrack.

import ./rules { Rule, RuleError }

// The most copies that a branch may hold, by its depth. The first is for the whole tree, and the
// last is for a device.
pub type Limits = List<Int>

pub fn passes(rule: Rule, levels: [Text]) -> List<Limits> fails RuleError {
  var limits: Limits = List.filled(levels.size + 1, Int(rule.copies))
  limits.push(1)

  var domains_wanted = List.filled(levels.size + 1, 0)
  for part in rule.spread {
    depth = rule.depth_of(part, levels)
    match part {
      :at_least(domains, _) => domains_wanted[depth] = max(domains_wanted[depth], domains)
      :at_most_per(copies, _) => limits[depth] = min(limits[depth], copies)
    }
  }

  var all = List<Limits>()
  for depth, domains in domains_wanted {
    if domains == 0 { continue }
    var one_each = copy limits
    one_each[0] = domains
    one_each[depth] = 1
    all.push(one_each)
  }

  all.push(limits)
  all
}
