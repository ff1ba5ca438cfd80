// The functions that README.md shows, which keep a record of where each key's copies are.
import replicas { Device, Limit, NoWorkingCopy, Repair, Rule, Tree }

type Held = Map<Text, List<Text>>

fn rebalance_all(tree: Tree, edit held: Held, rule: Rule) {
  for key, edit holders in held {
    moves = tree.rebalance(key, holders, rule) catch NoWorkingCopy(_) {
      Console.print("{key} has no working copy")
      continue
    }

    follow(tree, key, moves, edit holders, rule)
  }
}

fn follow(tree: Tree, key: Text, moves: Repair, edit holders: List<Text>, rule: Rule) {
  forget_replaced(tree, edit holders, rule)
  for step in moves.steps {
    match step {
      :add(device) => {
        // If the copy fails, take no more of this key's steps.
        Console.print("copy {key} from {tree.source_for(moves, device)} to {device}")
        holders.push(device)
        forget_replaced(tree, edit holders, rule)
      }
      :remove(device) => {
        holders.retain(holder => holder != device)
        Console.print("remove {key} from {device}")
      }
    }
  }
}

// Once a key has enough working copies, those on devices that are down or gone no longer count.
fn forget_replaced(tree: Tree, edit holders: List<Text>, rule: Rule) {
  working = holders.filter(holder => tree.is_up(holder))
  if working.size >= rule.copies { holders = working }
}

// `devices` are those that the tree has now, and `rack` has every one that's being added.
fn add_rack(edit tree: Tree, devices: [Device], rack: [Device], edit held: Held, rule: Rule) {
  larger = tree.with_devices(devices + rack)

  // A new device is empty, even if it has the name of one that held copies.
  names = Set.of(rack.map(device => device.name))
  for _, edit holders in held { holders.retain(holder => not names.has(holder)) }
  tree = larger
  rebalance_all(tree, edit held, rule)
}

// Returns true if the device is empty, and so can be unplugged.
fn retire(edit tree: Tree, device: Text, edit held: Held, rule: Rule) -> Bool {
  tree.mark_draining(device)
  rebalance_all(tree, edit held, rule)
  if held.any((_, holders) => holders.has(device)) { return false }
  tree.mark_down(device)
  true
}

// `current` has the keys whose copies are still on the device, and have missed no write.
fn bring_back(edit tree: Tree, device: Text, current: Set<Text>, edit held: Held) {
  for key, edit holders in held {
    if not current.has(key) { holders.retain(holder => holder != device) }
  }

  tree.mark_up(device)
}

// Makes at most `budget` new copies in all, and returns how many keys have further to go.
fn rebalance_some(tree: Tree, edit held: Held, rule: Rule, budget: Limit) -> Int {
  var left = budget, unfinished = 0
  for key, edit holders in held {
    // Each key gets one new copy at most. Pass `left` to let it take all that it needs. Carry on
    // once the budget is spent, since a key that has all of its new copies can still drop old ones.
    moves = tree.rebalance_up_to(key, holders, rule, min(left, 1)) catch NoWorkingCopy(_) {
      Console.print("{key} has no working copy")
      continue
    }

    follow(tree, key, moves, edit holders, rule)
    left -= moves.steps.count(step => step is :add(_))
    if not tree.rebalance(key, holders, rule).steps.is_empty() { unfinished += 1 }
  }

  unfinished
}
