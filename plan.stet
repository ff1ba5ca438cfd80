// Turns a rule into passes, each of which takes a key's favorite devices that fit some limits.
//
// Each "at least" gets a pass that allows one copy in each domain of its level, and a last pass
// does the same for devices, which adds the remaining copies. The widest level goes first, since
// copies in different regions are in different racks too. So no pass spoils a later one, and
// there's never a need to backtrack.

import ./rules { Rule, RuleError, Spread }

// The most copies that a branch may hold, by its depth. The first is for the whole tree, and the
// last is for a device.
pub type Limits = List<Int>

// How a run of the passes treats the copies that a key already has.
pub type Run =
  | limits_first   // A crowded copy only stays if no device within the limits can take its place.
  | holders_first  // A new copy is only made for a domain that's wanted, and that no holder is in.

pub type Plan {
  pub readonly limits: Limits,
  pub readonly wanted: List<Int>,  // How many branches at each depth should hold a copy.
}
  claim @wanted.size == @limits.size >= 2
  claim @limits[@limits.size - 1] == 1 and @wanted[@wanted.size - 1] == @limits[0]
  claim every most in @limits { most >= 1 }
  claim every count in @wanted { 0 <= count <= @limits[0] }

pub fn Plan.new(rule: Rule, levels: [Text]) -> Plan fails RuleError {
  claim succeeds == rule.makes_sense(levels)
  claim if succeeds { result.is_for(rule, levels) }

  var limits = List.filled(levels.size + 1, Int(rule.copies)) + [1]
  var wanted = List.filled(levels.size + 1, 0) + [Int(rule.copies)]
  for part in rule.spread {
    depth = rule.depth_of(part, levels)
    match part {
      :at_least(domains, _) => wanted[depth] = max(wanted[depth], domains)
      :at_most_per(copies, _) => limits[depth] = min(limits[depth], copies)
    }
  }

  Plan { limits, wanted }
}

// Returns the limits for the pass that spreads copies over the branches at a depth.
internal fn Plan.pass(self, depth: Size) -> Limits {
  proved require 0 < depth < @limits.size
  claim result == @pass_limits(depth)

  var limits = copy @limits
  limits[0] = @wanted[depth]
  limits[depth] = 1
  limits
}

// Returns a plan with the same limits, that wants every copy in a domain of its own at every level.
pub fn Plan.widest(self) -> Plan {
  claim result.limits == @limits

  Plan { limits: @limits, wanted: List.filled(@limits.size, @limits[0]) }
}

// Returns limits that ignore the rule's, and allow one copy in each branch at a depth.
pub fn loose_pass(level_count: Size, depth: Size, total: Int) -> Limits {
  claim result == loose_limits(level_count, depth, total)

  List.filled_by(level_count + 2, at => if at < depth { total } else { 1 })
}

// The claims are written in terms of these definitions.

pub spec fn Plan.is_for(self, rule: Rule, levels: [Text]) -> Bool {
  @limits.size == levels.size + 2
    and @limits[0] == rule.copies
    and rule.makes_sense(levels)
    and are_strictest(@limits, @wanted, rule.spread, levels)
}

// Says whether each level's numbers satisfy all of these parts, and ask for no more than one does.
spec fn are_strictest(limits: [Int], wanted: [Int], parts: [Spread], levels: [Text]) -> Bool {
  limits.size == levels.size + 2
    and wanted.size == limits.size
    and (every part in parts {
      match part {
        :at_least(domains, _) => wanted[part.depth(levels)] >= domains
        :at_most_per(copies, _) => limits[part.depth(levels)] <= copies
      }
    })
    and (every depth in 1..levels.size + 1 {
      wanted[depth] == 0 or any part in parts {
        part is :at_least(domains, _) and domains == wanted[depth] and part.depth(levels) == depth
      }
    })
    and every depth in 1..levels.size + 1 {
      limits[depth] == limits[0] or any part in parts {
        part is :at_most_per(copies, _) and copies == limits[depth] and part.depth(levels) == depth
      }
    }
}

pub spec fn Plan.pass_limits(self, depth: Int) -> [Int] {
  claim result.size == @limits.size

  if not 0 < depth < @limits.size { return @limits }
  @limits.with_item_at(0, @wanted[depth]).with_item_at(depth, 1)
}

pub spec fn loose_limits(level_count: Size, depth: Int, total: Int) -> [Int] {
  claim result.size == level_count + 2
  claim every at, most in result {
    most == if at < depth { total } else { 1 }
  }

  range_list(0, level_count + 2).map(at => if at < depth { total } else { 1 })
}
