// Why no other devices would come closer to the rule than those that `place` or `repair` chose.
part of replicas

spec fn Tree.search(self, key: u64, plan: Plan, holders: [Size]) -> Search {
  Search { layout: @layout, alive: @alive, key, plan, holders }
}

proof fn answer_is_best(
  tree: Tree,
  key: u64,
  plan: Plan,
  ranked: [Size],
  holders: [Text],
  rule: Rule,
  devices: [Size],
) {
  spec search = tree.search(key, plan, ranked)
  spec copies = counting.declared(tree.layout, devices)
  spec levels = tree.layout.levels

  require passes.is_answer(search, rule, devices)
  require every name in holders {
    if tree.is_up(name) { tree.is_among(name, ranked) }
  }

  claim tree.has_no_better_rival(holders, copies, rule)
  claim if tree.can_meet_with(holders, rule) { rule.is_met(copies, levels) }

  prove every rival: List<Text> {
    if tree.spares_draining(rival, holders) { passes.may_choose(search, tree.up_among(rival)) }
  }

  prove every rival: List<Text> {
    if tree.spares_draining(rival, holders) and rule.keeps_limits(tree.copies_on(rival), levels) {
      rule.is_as_close(copies, tree.copies_on(rival), levels)
    }
  } by {
    passes.answer_matches_rival(search, rule, devices, tree.up_among(rival))
  }

  prove every rival: List<Text> {
    if tree.spares_draining(rival, holders) and rule.is_met(tree.copies_on(rival), levels) {
      rule.is_met(copies, levels)
    }
  } by {
    passes.answer_meets_rule(search, rule, devices, tree.up_among(rival))
  }
}
