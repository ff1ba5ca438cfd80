// Descends from the root to the devices that a key prefers.

part proofs/descent

import ./favorites { Pass, Search, fits }
import ./layout { Layout, root }
import ./plan { Plan }
import ./race

// When the race reaches a branch.
data Arrival { time: i128, branch: Size }

// Returns the devices that a plan's passes choose for a key, in order.
internal fn choose(layout: Layout, alive: [Bool], key: u64, plan: Plan) -> List<Size> {
  spec search = Search { layout, alive, key, plan, holders: [] }
  proved require layout.is_consistent(alive), plan.limits.size == layout.levels.size + 2
  claim result == search.answer()
  claim layout.allows(alive, [], result)

  var chosen = List<Size>()
  for depth in 1..plan.wanted.size {
    invariant chosen == search.chosen(:limits_first, depth - 1) and layout.allows(alive, [], chosen)

    if chosen.size < plan.wanted[depth] { fill(edit chosen, layout, alive, key, plan.pass(depth)) }
  }

  chosen
}

// Adds the key's favorite devices that are alive and fit the limits, until there are no more.
//
// The order of arrival doesn't depend on what's down, and a device that isn't chosen has no effect
// on the others. That's why marking it as down changes nothing.
internal fn fill(edit chosen: List<Size>, layout: Layout, alive: [Bool], key: u64, limits: [Int]) {
  spec pass = Pass { layout, alive, key, limits }
  proved require layout.is_consistent(alive), favorites.allows_one_per_device(layout.levels, limits)
  proved require layout.are_different(chosen)
  claim chosen == pass.filled(old chosen)
  claim layout.allows(alive, old chosen, chosen)

  var frontier = Heap<Arrival>()
  frontier.push(Arrival { time: 0, branch: root }, is_earlier)
  proof root_covers_all(pass, chosen, frontier.items())

  // No branch is reached twice, so one of the breaks comes before these steps run out.
  for step in 0..layout.branches.size {
    invariant is_heap(frontier.items(), is_earlier) and is_timed(layout, key, frontier.items())
    invariant covers(pass, chosen, frontier.items())
    invariant pass.filled(chosen) == pass.filled(old chosen)
    invariant step + work_left(layout, frontier.items()) <= layout.branches.size

    if chosen.size >= limits[0] { break }
    spec before = frontier.items()
    next = frontier.pop(is_earlier) else break
    spec rest = frontier.items()

    // Skipping a whole branch keeps a search fast when a region is full or down.
    if not alive[next.branch] or not has_room(layout, next.branch, chosen, limits) {
      proof skipping_keeps_cover(pass, chosen, before, next, rest)
    } else if next.branch >= layout.leaf(0) {
      device = next.branch - layout.leaf(0)
      proof earliest_leaf_is_favorite(pass, chosen, before, next, device)
      proof choosing_keeps_cover(pass, chosen, before, next, rest, device)
      chosen.push(device)
    } else {
      push_children(edit frontier, layout, key, next)
      proof expanding_keeps_cover(pass, chosen, before, next, rest, frontier.items())
    }
  }

  proof work_counts_the_frontier(layout, key, frontier.items())
}

// Says whether a branch, and each one above it, could take another copy.
internal fn has_room(layout: Layout, start: Size, chosen: [Size], limits: [Int]) -> Bool {
  proved require start < layout.branches.size, limits.size == layout.levels.size + 2
  claim result == fits(layout, limits, chosen, start)

  var at = start
  for done in 0..layout.branches[start].depth {
    invariant at < layout.branches.size
      and layout.branches[at].depth + done == layout.branches[start].depth
    invariant fits(layout, limits, chosen, at) == fits(layout, limits, chosen, start)

    branch = layout.branches[at]
    held = chosen.count(device => branch.first_device <= device < branch.end_device)
    if held >= limits[branch.depth] { return false }
    at = branch.parent
  }

  chosen.size < limits[0]
}

fn push_children(edit frontier: Heap<Arrival>, layout: Layout, key: u64, parent: Arrival) {
  proved require parent.branch < layout.leaf(0), is_timed(layout, key, [parent])
  proved require is_heap(frontier.items(), is_earlier), is_timed(layout, key, frontier.items())
  claim is_heap(frontier.items(), is_earlier) and is_timed(layout, key, frontier.items())
  claim every entry in (old frontier).items() { frontier.items().has(entry) }
  claim has_children(layout, parent.branch, frontier.items())
  claim work_left(layout, frontier.items())
    < work_left(layout, (old frontier).items()) + work(layout, parent.branch)

  first_child = layout.branches[parent.branch].first_child
  proof children_are_less_work(layout, parent.branch, layout.branches.size)
  for at, delay in race.delays(layout.children(parent.branch), key) {
    invariant every done in first_child..first_child + at {
      any entry in frontier.items() { entry.branch == done }
    }

    invariant work_left(layout, frontier.items())
      == work_left(layout, (old frontier).items())
        + count_under(layout, first_child, first_child + at, layout.branches.size)

    proof siblings_add_up(layout, parent.branch, first_child + at, layout.branches.size)
    proof favorites.time_has_a_limit(layout, key, first_child + at)
    child = Arrival { time: parent.time + delay, branch: first_child + at }
    frontier.push(child, is_earlier)
  }
}

fn is_earlier(a: Arrival, b: Arrival) -> Bool {
  a.time < b.time or (a.time == b.time and a.branch < b.branch)
}
