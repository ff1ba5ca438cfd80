// Descends from the root to the devices that a key prefers.

import ./layout { Layout, root }
import ./race

// When the race reaches a branch.
data Arrival { time: i128, branch: Size }

// Adds the key's favorite devices that are up and fit the limits, until there are no more.
//
// The order of arrival doesn't depend on what's down, and a device that isn't chosen has no effect
// on the others. That's why marking it as down changes nothing.
pub fn fill(edit chosen: List<Size>, layout: Layout, alive: [Bool], key: u64, limits: [Int]) {
  var frontier = Heap<Arrival>()
  frontier.push(Arrival { time: 0, branch: root }, is_earlier)
  while chosen.size < limits[0] {
    next = frontier.pop(is_earlier) else break

    // Skipping a whole branch keeps a search fast when a region is full or down.
    if not alive[next.branch] or not has_room(layout, next.branch, chosen, limits) { continue }

    if next.branch >= layout.leaf(0) {
      chosen.push(next.branch - layout.leaf(0))
    } else {
      push_children(edit frontier, layout, key, next)
    }
  }
}

// Says whether a branch, and each one above it, could take another copy.
pub fn has_room(layout: Layout, start: Size, chosen: [Size], limits: [Int]) -> Bool {
  var at = start
  while at != root {
    branch = layout.branches[at]
    held = chosen.count(device => branch.first_device <= device < branch.end_device)
    if held >= limits[branch.depth] { return false }
    at = branch.parent
  }

  chosen.size < limits[0]
}

fn push_children(edit frontier: Heap<Arrival>, layout: Layout, key: u64, parent: Arrival) {
  first_child = layout.branches[parent.branch].first_child
  for at, delay in race.delays(layout.children(parent.branch), key) {
    child = Arrival { time: parent.time + delay, branch: first_child + at }
    frontier.push(child, is_earlier)
  }
}

fn is_earlier(a: Arrival, b: Arrival) -> Bool {
  a.time < b.time or (a.time == b.time and a.branch < b.branch)
}
