// Follows README.md's advice on a cluster of 96 devices that holds data.
import replicas { Device, Repair, Tree }
import ./trees { apart, grid, grid_devices }

const key_count = 2000

fn placements(tree: Tree) -> List<List<Text>> {
  List.filled_by(key_count, n => copy tree.place("key {n}", apart).devices())
}

fn follow(tree: Tree, moves: Repair, edit holders: List<Text>) {
  for step in moves.steps {
    match step {
      :add(name) => {
        expect holders.has(tree.source_for(moves, name))
        holders.push(name)
      }
      :remove(name) => holders.retain(other => other != name)
    }
  }
}

// Takes the steps of each key's rebalance, and returns where the copies are then.
fn rebalanced(tree: Tree, take held: List<List<Text>>) -> List<List<Text>> {
  for n, edit holders in held {
    follow(tree, tree.rebalance("key {n}", holders, apart), edit holders)
    holders.sort()
  }

  held
}

test "a new rack stays empty after repairs, and gets its share from rebalances" {
  tree = grid(3, 4, 8)
  rack = List.filled_by(8, n => Device { name: "new{n}", path: ["a", "5"] })
  larger = tree.with_devices(grid_devices(3, 4, 8) + rack)
  before = placements(tree)
  for n, holders in before { expect larger.repair("key {n}", holders, apart).steps == [] }

  after = rebalanced(larger, before)
  expect after == placements(larger).map(holders => holders.sorted())

  // It's one rack of 13, so it should have about 460 of the 6,000 copies.
  expect 400 < after.count(holders => holders.any(name => name.starts_with("new"))) < 520
}

test "an emptied device moves no other key if it's marked down, but does if it's dropped" {
  var tree = grid(3, 4, 8)
  before = placements(tree)
  tree.mark_draining("a11")
  after = rebalanced(tree, before)
  for n, holders in after {
    expect not holders.has("a11")
    expect (holders == before[n].sorted()) == not before[n].has("a11")
  }

  tree.mark_down("a11")
  expect rebalanced(tree, after) == after

  dropped = tree.with_devices(grid_devices(3, 4, 8).filter(device => device.name != "a11"))
  moved = rebalanced(dropped, after)
  expect any n in 0..key_count { not before[n].has("a11") and moved[n] != after[n] }
}

fn new_copies(moves: Repair) -> Int { moves.steps.count(step => step is :add(_)) }

test "a budget fills a new region a little at a time, with no more new copies in all" {
  budget = 500
  tree = grid(4, 4, 8)
  var held = placements(grid(3, 4, 8))
  needed = List.filled_by(key_count, n => new_copies(tree.rebalance("key {n}", held[n], apart)))
  expect needed.has(2)

  var made = 0, unfinished = key_count
  while unfinished > 0 {
    var left = budget
    unfinished = 0
    for n, edit holders in held {
      moves = tree.rebalance_up_to("key {n}", holders, apart, min(left, 1))
      follow(tree, moves, edit holders)
      left -= new_copies(moves)
      expect tree.audit(holders, apart) == []
      if not tree.rebalance("key {n}", holders, apart).steps.is_empty() { unfinished += 1 }
    }

    expect 0 <= left < budget
    made += budget - left
  }

  expect made == needed.sum()
  expect held.map(holders => holders.sorted()) == placements(tree).map(holders => holders.sorted())
}
