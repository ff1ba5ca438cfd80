// How a rebalance with a limit compares with one without.
part of replicas

proof fn additions_are_the_added(steps: [Step]) {
  claim steps.filter_map(step => step.added()) == additions_in(steps)
}

proof fn working_names_are_all_copies(tree: Tree, names: [Text]) {
  require tree.are_working(names)
  claim tree.are_named(tree.up_among(names), names)

  if not names.is_empty() { working_names_are_all_copies(tree, names[..names.size - 1]) }
}
