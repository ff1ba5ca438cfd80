// How a list of devices' names relates to their positions, and to the copies that they count as.
part of replicas

proof fn names_lead_back(tree: Tree, devices: [Size], names: [Text]) {
  require tree.are_up(devices), tree.are_named(devices, names)
  claim tree.up_among(names) == devices

  last = names.size - 1
  if last >= 0 { names_lead_back(tree, devices[..last], names[..last]) }
}

proof fn working_names_are_all_copies(tree: Tree, names: [Text]) {
  // A proof's names can be longer than code is ever given, and `is_up` is code.
  require every name in names { name.size <= 1 << 48 }
  require tree.are_working(names)
  claim tree.are_named(tree.up_among(names), names)

  if not names.is_empty() { working_names_are_all_copies(tree, names[..names.size - 1]) }
}

proof fn more_names_are_as_close(tree: Tree, some_of: [Text], names: [Text], rule: Rule) {
  spec layout = tree.layout

  require rule.makes_sense(layout.levels)
  require every device in tree.up_among(some_of) { names.has(layout.devices[device].name) }

  claim rule.is_as_close(tree.copies_on(names), tree.copies_on(some_of), layout.levels)

  (fewer, more) = (tree.up_among(some_of), tree.up_among(names))
  prove every device in fewer { more.has(device) } by { up_names_count(tree, names, device) }
  pigeonhole(fewer, device => device, more)
  prove every depth in 1..layout.levels.size + 1 {
    rules.domain_count(counting.declared(layout, more), depth)
      >= rules.domain_count(counting.declared(layout, fewer), depth)
  } by {
    counting.spread_only_grows(layout, fewer, more, depth)

    // The rules count each side's domains as the layout does.
    counting.spread_means_the_same(layout, more, depth)
    counting.spread_means_the_same(layout, fewer, depth)
  }
}

// This takes one device, since an importer's proof can't call `up_among` inside an `every`.
proof fn up_names_count(tree: Tree, names: [Text], device: Size) {
  require tree.are_up([device]), names.has(tree.layout.devices[device].name)
  claim tree.up_among(names).has(device)

  earlier = names[..names.size - 1]
  if earlier.has(tree.layout.devices[device].name) { up_names_count(tree, earlier, device) }
}
