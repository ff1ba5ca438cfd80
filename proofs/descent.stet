// Why the descent finds the key's favorite device: every eligible device is below some branch on
// the frontier, and no device is reached before a branch that's above it.
part of descent

spec fn is_timed(layout: Layout, key: u64, frontier: [Arrival]) -> Bool {
  every entry in frontier {
    entry.branch < layout.branches.size and entry.time == favorites.time(layout, key, entry.branch)
  }
}

spec fn covers(pass: Pass, chosen: [Size], frontier: [Arrival]) -> Bool {
  every leaf in pass.leaf(0)..pass.layout.branches.size {
    if pass.is_eligible(chosen, leaf) { is_covered(pass.layout, leaf, frontier) }
  }
}

spec fn is_covered(layout: Layout, leaf: Int, frontier: [Arrival]) -> Bool {
  any entry in frontier { is_below(layout, leaf, entry.branch) }
}

// A branch counts as being below itself.
spec fn is_below(layout: Layout, low: Int, high: Int) -> Bool {
  decreases max(low, 0)

  low == high
    or (root < low < layout.branches.size and is_below(layout, layout.branches[low].parent, high))
}

proof fn above_is_earlier_and_eligible(pass: Pass, chosen: [Size], low: Int, high: Int) {
  require pass.layout.is_consistent(pass.alive),
    is_below(pass.layout, low, high),
    pass.is_eligible(chosen, low)
  decreases max(low, 0)
  claim pass.is_eligible(chosen, high) and high <= low
  claim favorites.time(pass.layout, pass.key, high) <= favorites.time(pass.layout, pass.key, low)

  if low != high {
    above_is_earlier_and_eligible(pass, chosen, pass.layout.branches[low].parent, high)
  }
}

proof fn below_a_child(layout: Layout, low: Int, high: Int) {
  require is_below(layout, low, high), low != high
  decreases max(low, 0)
  claim 0 <= high < layout.leaf(0)
  claim any child in layout.branches[high].first_child..layout.branches[high].end_child {
    is_below(layout, low, child)
  }

  parent = layout.branches[low].parent
  if parent != high { below_a_child(layout, parent, high) }
}

proof fn root_covers_all(pass: Pass, chosen: [Size], frontier: [Arrival]) {
  require any entry in frontier { entry.branch == root }
  claim covers(pass, chosen, frontier)

  prove every at in 0..pass.layout.branches.size { is_below(pass.layout, at, root) }
}

// Says that `next` was the earliest on a frontier, and that `rest` has all the others.
spec fn is_popped(next: Arrival, rest: [Arrival], frontier: [Arrival]) -> Bool {
  every entry in frontier {
    not is_earlier(entry, next) and (entry == next or rest.has(entry))
  }
}

proof fn skipping_keeps_cover(
  pass: Pass,
  chosen: [Size],
  frontier: [Arrival],
  next: Arrival,
  rest: [Arrival],
) {
  require pass.layout.is_consistent(pass.alive),
    covers(pass, chosen, frontier),
    is_popped(next, rest, frontier)
  require not pass.is_eligible(chosen, next.branch)
  claim covers(pass, chosen, rest)

  prove every leaf in pass.leaf(0)..pass.layout.branches.size {
    if pass.is_eligible(chosen, leaf) { not is_below(pass.layout, leaf, next.branch) }
  } by {
    if is_below(pass.layout, leaf, next.branch) {
      above_is_earlier_and_eligible(pass, chosen, leaf, next.branch)
    }
  }
}

proof fn expanding_keeps_cover(
  pass: Pass,
  chosen: [Size],
  frontier: [Arrival],
  next: Arrival,
  rest: [Arrival],
  grown: [Arrival],
) {
  require covers(pass, chosen, frontier), is_popped(next, rest, frontier)
  require next.branch < pass.leaf(0), has_children(pass.layout, next.branch, grown)
  require every entry in rest { grown.has(entry) }
  claim covers(pass, chosen, grown)

  prove every leaf in pass.leaf(0)..pass.layout.branches.size {
    if is_below(pass.layout, leaf, next.branch) { is_covered(pass.layout, leaf, grown) }
  } by {
    below_a_child(pass.layout, leaf, next.branch)
  }
}

spec fn has_children(layout: Layout, parent: Size, frontier: [Arrival]) -> Bool {
  parent < layout.branches.size
    and every child in layout.branches[parent].first_child..layout.branches[parent].end_child {
      any entry in frontier { entry.branch == child }
    }
}

proof fn choosing_keeps_cover(
  pass: Pass,
  chosen: [Size],
  frontier: [Arrival],
  next: Arrival,
  rest: [Arrival],
  device: Size,
) {
  require covers(pass, chosen, frontier), is_popped(next, rest, frontier)
  require device < pass.layout.devices.size, next.branch == pass.leaf(device)
  require favorites.allows_one_per_device(pass.layout.levels, pass.limits)
  claim covers(pass, chosen + [device], rest)

  prove every leaf in pass.leaf(0)..pass.layout.branches.size {
    if pass.is_eligible(chosen + [device], leaf) { is_covered(pass.layout, leaf, rest) }
  } by {
    favorites.room_only_shrinks(pass.layout, pass.limits, chosen, device, leaf)
    if is_below(pass.layout, leaf, next.branch) { below_a_child(pass.layout, leaf, next.branch) }
  }
}

proof fn earliest_leaf_is_favorite(
  pass: Pass,
  chosen: [Size],
  frontier: [Arrival],
  next: Arrival,
  device: Size,
) {
  require pass.layout.is_consistent(pass.alive),
    covers(pass, chosen, frontier),
    is_timed(pass.layout, pass.key, frontier)
  require frontier.has(next), every entry in frontier { not is_earlier(entry, next) }
  require device < pass.layout.devices.size, next.branch == pass.leaf(device)
  require pass.is_eligible(chosen, next.branch)
  claim pass.favorite(chosen, pass.layout.devices.size) == device

  if pass.favorite(chosen, pass.layout.devices.size) is some(best) {
    leaf = pass.leaf(best)
    if frontier.first_where(entry => is_below(pass.layout, leaf, entry.branch)) is some(above) {
      above_is_earlier_and_eligible(pass, chosen, leaf, above.branch)
    }
  }
}

// Why the descent needs only a step for each branch: each step leaves fewer branches at or below
// the frontier.
spec fn work_left(layout: Layout, frontier: [Arrival]) -> Int {
  claim result >= 0

  frontier.sum(entry => work(layout, entry.branch))
}

spec fn work(layout: Layout, branch: Int) -> Int {
  count_under(layout, branch, branch + 1, layout.branches.size)
}

// Returns how many of the first `count` branches are in a range, or below one that is.
spec fn count_under(layout: Layout, from: Int, to: Int, count: Int) -> Int {
  decreases max(count, 0)
  claim 0 <= result <= max(count, 0)
  claim if from >= to { result == 0 }
  claim if 0 <= from < min(to, count) { result > 0 }

  if count <= 0 { return 0 }
  count_under(layout, from, to, count - 1) + Int(is_under(layout, from, to, count - 1))
}

spec fn is_under(layout: Layout, from: Int, to: Int, at: Int) -> Bool {
  decreases max(at, 0)
  claim if result { from <= at and from < to }

  from <= at < to
    or (root < at < layout.branches.size and is_under(layout, from, to, layout.branches[at].parent))
}

proof fn siblings_add_up(layout: Layout, parent: Size, child: Size, count: Size) {
  require parent < layout.leaf(0), count <= layout.branches.size

  spec first = layout.branches[parent].first_child

  require first <= child < layout.branches[parent].end_child
  decreases count

  claim count_under(layout, first, child + 1, count)
    == count_under(layout, first, child, count) + count_under(layout, child, child + 1, count)

  if count == 0 { return }
  siblings_add_up(layout, parent, child, count - 1)
  under_one_sibling(layout, parent, child, count - 1)
}

proof fn under_one_sibling(layout: Layout, parent: Size, child: Size, at: Size) {
  require parent < layout.leaf(0), at < layout.branches.size

  spec first = layout.branches[parent].first_child

  require first <= child < layout.branches[parent].end_child
  decreases at

  claim Int(is_under(layout, first, child + 1, at))
    == Int(is_under(layout, first, child, at)) + Int(is_under(layout, child, child + 1, at))

  if at != root {
    under_one_sibling(layout, parent, child, layout.branches[at].parent)
  }
}

proof fn children_are_less_work(layout: Layout, parent: Size, count: Size) {
  require parent < layout.leaf(0), count <= layout.branches.size

  spec branch = layout.branches[parent]

  decreases count

  claim count_under(layout, branch.first_child, branch.end_child, count) + Int(parent < count)
    <= count_under(layout, parent, parent + 1, count)

  if count == 0 { return }
  children_are_less_work(layout, parent, count - 1)
  under_the_parent(layout, parent, count - 1)
}

proof fn under_the_parent(layout: Layout, parent: Size, at: Size) {
  require parent < layout.leaf(0), at < layout.branches.size

  spec branch = layout.branches[parent]

  decreases at

  claim if is_under(layout, branch.first_child, branch.end_child, at) {
    is_under(layout, parent, parent + 1, at)
  }

  if at != root { under_the_parent(layout, parent, layout.branches[at].parent) }
}

proof fn work_counts_the_frontier(layout: Layout, key: u64, frontier: [Arrival]) {
  require is_timed(layout, key, frontier)
  claim frontier.size <= work_left(layout, frontier)
}
