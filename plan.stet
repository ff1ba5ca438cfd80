// Turns a rule into passes, each of which takes a key's favorite devices that fit some limits.
//
// Each "at least" gets a pass that allows one copy in each domain of its level, and a last pass
// adds the remaining copies. The widest level goes first, since copies in different regions are in
// different racks too. So no pass spoils a later one, and there's never a need to backtrack.

import ./favorites { allows_one_per_device }
import ./rules { Rule, RuleError }

// The most copies that a branch may hold, by its depth. The first is for the whole tree, and the
// last is for a device.
pub type Limits = List<Int>

pub fn passes(rule: Rule, levels: [Text]) -> List<Limits> fails RuleError {
  claim succeeds == rule.makes_sense(levels)
  claim if succeeds {
    every limits in result { allows_one_per_device(levels, limits) }
  }

  var limits = loosest(rule, levels)
  var domains_wanted = List.filled(levels.size + 1, 0)
  for part in rule.spread {
    depth = rule.depth_of(part, levels)
    match part {
      :at_least(domains, _) => domains_wanted[depth] = max(domains_wanted[depth], domains)
      :at_most_per(copies, _) => limits[depth] = min(limits[depth], copies)
    }
  }

  var all = List<Limits>()
  for depth, domains in domains_wanted {
    if domains > 0 { all.push(one_each(limits, depth, domains)) }
  }

  all.push(limits)
  all
}

// Returns passes that ignore the rule's limits, and spread its copies as widely as they can.
pub fn fallback_passes(rule: Rule, levels: [Text]) -> List<Limits> {
  claim every limits in result { allows_one_per_device(levels, limits) }
  claim result.last() is some(limits)
    and favorites.limits_only_the_total(levels, limits, rule.copies)

  last = loosest(rule, levels)
  List.filled_by(levels.size, level => one_each(last, level + 1, rule.copies)) + [last]
}

fn loosest(rule: Rule, levels: [Text]) -> Limits {
  List.filled(levels.size + 1, Int(rule.copies)) + [1]
}

fn one_each(take limits: Limits, depth: Size, total: Int) -> Limits {
  limits[0] = total
  limits[depth] = 1
  limits
}
