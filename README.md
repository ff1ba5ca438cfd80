# replicas

This Stet package decides which devices should hold the copies of your data, so that they don't all fail together. You describe your devices as a tree of *failure domains*, which are groups that can go down at once, such as regions and racks. You give a *rule*, such as three copies in at least two regions. The package then picks the devices for each *key*, or name of a piece of data, and works out what to copy when a device fails or the tree changes.

It uses rendezvous hashing and does no input or output, so every process that has the same tree gets the same answers. Your program makes the copies, and keeps the record of where they are.

## Placing and repairing a key
Add the package with `stet add PATH/TO/replicas local/replicas`, which takes two or three minutes. This program places a key, loses one of its devices, and repairs the damage.

```stet
import local/replicas { Device, Rule, Tree }

fn main() {
  var tree = Tree.new(["region", "rack"], [
    Device { name: "eu-1", path: ["europe", "rack-a"] },
    Device { name: "eu-2", path: ["europe", "rack-b"], weight: 2 },
    Device { name: "us-1", path: ["america", "rack-a"] },
    Device { name: "us-2", path: ["america", "rack-b"] },
  ])

  rule = Rule { copies: 3, spread: [:at_least(2, "region"), :at_most_per(1, "rack")] }
  placement = tree.place("photos/42.jpg", rule)
  match placement {
    :complete(devices) => Console.print("write to {devices.join(", ")}")
    :partial(_, unmet) => for part in unmet { Console.print("unmet: {part}") }
  }

  holders = placement.devices()
  tree.mark_down(holders[0])
  Console.print("{holders[0]} is down")

  repair = tree.repair("photos/42.jpg", holders, rule)
  for step in repair.steps {
    match step {
      :add(device) => Console.print("copy from {tree.source_for(repair, device)} to {device}")
      :remove(device) => Console.print("remove from {device}")
    }
  }

  // The key has enough working copies again, so its record drops the one that's down.
  if repair.after.devices().size >= rule.copies {
    Console.print("record {repair.after.devices().join(", ")}")
  }
}
```

It prints:

```text
write to eu-2, us-2, eu-1
eu-2 is down
copy from us-2 to us-1
record us-2, eu-1, us-1
```

The rule asks for three copies, in at least two regions, with at most one in any rack. This page calls such parts of a rule an "at least" and an "at most". Copies are spread only as far as a rule says, so without the "at most" two could share a rack. A placement is `:complete` if it meets the rule. Otherwise it's `:partial`, and lists the parts that are unmet.

A key's *holders* are the devices that your record says have a copy of it, and its *working* copies are on those that are up. A repair starts from the holders, and keeps their copies wherever the rule allows, so it can end on other devices than `place` would choose. Take its steps in order, and **stop if an addition fails.** Here the new copy on us-1 is a *stand-in* for the one on eu-2, which is down.

**A wrong record of a key's copies can lose it,** so read "Keeping your record" before you store real data. demo/main.stet is a longer example, which goes on to lose a whole region.

## The calls
| Call | What it does |
|-|-|
| `Tree.new(levels, devices)` | Builds a tree, with its levels from widest to narrowest. Each device has a unique name, a path with a name for each level, and a weight for its share of the keys, which is 1 by default. Two regions can each have a "rack-a". |
| `mark_down(name)`, `mark_up(name)`, `is_up(name)` | Change or read whether a device is up. Before `mark_up`, read "When a device comes back". |
| `mark_draining(name)`, `clear_draining(name)`, `is_draining(name)` | Change or read a second, separate mark. A *draining* device gets no new copies, but while it's up, those that it has still count and can be copied from. |
| `with_devices(devices)` | Returns a tree with the same levels and a new list of devices. Those whose names are in both keep their marks. |
| `place(key, rule)` | Chooses the devices for a new key. The key's favorite is first, and asking for more copies only adds to the end. |
| `audit(holders, rule)` | Lists the parts of the rule that the holders don't meet. Down, unknown and repeated devices don't count. |
| `repair(key, holders, rule)` | Returns the working copies (`sources`), the `steps` that bring them as close to the rule as it safely can, and the placement `after` those. It never moves a copy just to even out the load. |
| `rebalance(key, holders, rule)` | Returns the same three things, but ends on what `place` would choose now, even if the copies already met the rule. If that would be partial, it returns the repair. |
| `rebalance_up_to(key, holders, rule, limit)` | Returns a rebalance that makes at most `limit` new copies. |
| `source_for(repair, name)` | Names the nearest device to copy from, for an addition in a repair or a rebalance. |

A call fails with a `RuleError` if its rule names an unknown level, or asks for more domains than copies. A repair or a rebalance fails with `NoWorkingCopy` if there's nothing to copy from. Marking an unknown device fails too. A weight or a count below 1, or a negative limit, panics in your own code before the call, so check numbers that come from outside.

**`source_for` doesn't notice that a source has gone down since the steps were worked out.** If a device goes down partway through, mark it and ask for new steps, with the copies that the key has by then.

## Keeping your record
**The package can't know what a device holds.** It counts every holder that's up as a good copy. If that device is empty or out of date, a repair or a rebalance may copy from it and remove the real copies, and an audit will find nothing wrong. So keep your record by two rules:
- A device that you add starts empty, so no key's record lists it, whatever its name. Change the record before any process uses the new tree.
- Once a key's steps leave it with as many working copies as the rule asks for, its record lists only those. Until then it keeps the others, since they may come back.

The functions on this page follow both. `Held` is the record, and they print each step where your program would take it. `follow` takes the steps of a repair just as well as a rebalance's.

```stet
import local/replicas { Device, Limit, NoWorkingCopy, Repair, Rule, Tree }

type Held = Map<Text, List<Text>>

fn rebalance_all(tree: Tree, edit held: Held, rule: Rule) {
  for key, edit holders in held {
    moves = tree.rebalance(key, holders, rule) catch NoWorkingCopy(_) {
      Console.print("{key} has no working copy")
      continue
    }

    follow(tree, key, moves, edit holders, rule)
  }
}

fn follow(tree: Tree, key: Text, moves: Repair, edit holders: List<Text>, rule: Rule) {
  forget_replaced(tree, edit holders, rule)
  for step in moves.steps {
    match step {
      :add(device) => {
        // If the copy fails, take no more of this key's steps.
        Console.print("copy {key} from {tree.source_for(moves, device)} to {device}")
        holders.push(device)
        forget_replaced(tree, edit holders, rule)
      }
      :remove(device) => {
        holders.retain(holder => holder != device)
        Console.print("remove {key} from {device}")
      }
    }
  }
}

// Once a key has enough working copies, those on devices that are down or gone no longer count.
fn forget_replaced(tree: Tree, edit holders: List<Text>, rule: Rule) {
  working = holders.filter(holder => tree.is_up(holder))
  if working.size >= rule.copies { holders = working }
}
```

A rebalance can be cut short after any step. Run it again with the copies that the key has by then.

## Adding a rack and retiring a device
Change the tree, and then rebalance every key.

```stet
// `devices` are those that the tree has now, and `rack` has every one that's being added.
fn add_rack(edit tree: Tree, devices: [Device], rack: [Device], edit held: Held, rule: Rule) {
  larger = tree.with_devices(devices + rack)

  // A new device is empty, even if it has the name of one that held copies.
  names = Set.of(rack.map(device => device.name))
  for _, edit holders in held { holders.retain(holder => not names.has(holder)) }
  tree = larger
  rebalance_all(tree, edit held, rule)
}

// Returns true if the device is empty, and so can be unplugged.
fn retire(edit tree: Tree, device: Text, edit held: Held, rule: Rule) -> Bool {
  tree.mark_draining(device)
  rebalance_all(tree, edit held, rule)
  if held.any((_, holders) => holders.has(device)) { return false }
  tree.mark_down(device)
  true
}
```

**It's safe to unplug a device** once every process that places keys has it marked as draining, the writes that they began before that are in your record, and no key in that record has a copy there. Keep it up until then, since a device that's down is neither copied from nor emptied.

**A rebalance that ends `:complete` may not have emptied it,** so check your record. While a new placement would be partial, a rebalance is a repair, and that would rather keep a draining copy than make a new one. Add devices or bring them back up, and then rebalance again.

**Leave an emptied device in the tree, marked down,** which moves no other key. Adding, dropping or reweighting a device changes the weights of the domains above it, so the next rebalance also moves keys between other devices. With 96 devices and 60,000 keys, emptying one made 1,843 new copies, and dropping it then made 3,530 more.

**Renaming a domain moves data,** since its name is hashed with each key. In that cluster, renaming one of the three regions moved about 75,000 of its 180,000 copies.

## When a device comes back
**Before you mark a device as up, check each key whose record still lists it.** Those keys were short of copies, or haven't been visited since it went down. If its copy is gone or has missed a write, take the device out of that key's record. If that's a key's last copy, it's for you to say whether old data is better than none.

```stet
// `current` has the keys whose copies are still on the device, and have missed no write.
fn bring_back(edit tree: Tree, device: Text, current: Set<Text>, edit held: Held) {
  for key, edit holders in held {
    if not current.has(key) { holders.retain(holder => holder != device) }
  }

  tree.mark_up(device)
}
```

**Copies that it holds and your record doesn't list are leftovers.** No step will ever remove them. Don't read them or put them back in the record, and delete them before you mark the device as up, since from then on it may get new copies of the same keys. An addition has to overwrite whatever it finds there.

Then rebalance every key. Where the record has dropped the device, a repair would leave the stand-in where it is, but a rebalance copies the key to the device again and then removes the stand-in.

## Moving a little at a time
To share a budget of new copies among many keys, give each a limit out of what's left. Run this again, with a new budget, until it returns 0.

```stet
// Makes at most `budget` new copies in all, and returns how many keys have further to go.
fn rebalance_some(tree: Tree, edit held: Held, rule: Rule, budget: Limit) -> Int {
  var left = budget, unfinished = 0
  for key, edit holders in held {
    // Each key gets one new copy at most. Pass `left` to let it take all that it needs. Carry on
    // once the budget is spent, since a key that has all of its new copies can still drop old ones.
    moves = tree.rebalance_up_to(key, holders, rule, min(left, 1)) catch NoWorkingCopy(_) {
      Console.print("{key} has no working copy")
      continue
    }

    follow(tree, key, moves, edit holders, rule)
    left -= moves.steps.count(step => step is :add(_))
    if not tree.rebalance(key, holders, rule).steps.is_empty() { unfinished += 1 }
  }

  unfinished
}
```

**A key has further to go if a rebalance without a limit still has steps for it.** `:complete` only says that its copies meet the rule, and a limit of 0 may give no steps to a key that has yet to move. The budget goes to keys in the order that you visit them, so repair those that are short of copies first.

On its way, a key may have too few copies or too many. Even one that met the rule may be *crowded* for a while, which means that some domain has more of its copies than an "at most" allows.

## What to expect
- **When a rule can't be met,** `place` keeps the "at most" limits, even if that means fewer copies. A repair won't leave a key short of copies or less spread to keep them, so it may end crowded, and `after` then says so.
- **When a device goes down,** its copy is replaced and the key's others stay, though their order may change. If the rule can be met, a repair makes as few new copies as it can. More may move if the rule has an "at most" on a wider level than one of its "at least"s.
- **Keys' first copies are shared out by weight.** Later copies are shared evenly in an even tree, but in any other, light devices and small domains get more than their share, even where the rule would allow better. With three copies in two regions, of 4 and 8 devices, the small region gets 24% too many.
- **A call takes microseconds.** In bench/main.stet, placing three copies takes about 4 µs among 1,024 devices and 130 µs among a million, and a rebalance takes about as long. Building or changing a tree of a million devices takes a second. A key's time grows at least with the square of its copies, so a limited rebalance or a crowded repair of thousands can take seconds.

NOTES.md has the finer rules, such as which copy goes when there's a choice.

## What's proved
These hold for every tree, rule and key.

- No call panics or loops forever, unless memory runs out.
- An audit lists exactly the unmet parts of the rule. Every placement, whether new, repaired or rebalanced, is on different devices that are up. It's complete just when it meets the rule, and otherwise lists exactly the unmet parts.
- If the devices that are up and not draining can meet the rule, a new or repaired placement does. If they can't, no choice of them within the "at most" limits has more copies, or comes closer to an "at least". A new placement never exceeds an "at most".
- `Tree.new` makes the same tree, or gives the same error, in whatever order the devices are declared.
- Marking a device as down or draining doesn't change a new placement that didn't include it. Marking it as down doesn't change a repair either, unless it's a holder or would have got a new copy.
- No draining device gets a new copy, and no step touches a device that's down. Every addition has a source that's up and has a copy by then.
- A repair or a rebalance adds before it removes, and only removes a copy if as many remain as the rule asks for. It ends no further from any "at least" than the key was, and for a rebalance that's so after every step.
- A repair ends with no extra copy, and has no steps if the working copies already meet the rule.
- If a new placement would be complete, a rebalance without a limit ends on it. With a limit of at least 1, rebalancing again and again reaches it by the same new copies, so long as the tree stays the same. No rebalance makes more new copies than its limit.

The proofs take the claims of Stet's standard library and of `xxh` as given. The claims are on the calls themselves and in proofs/promises.stet, and your own can rest on them, as slow/import.sh shows. A program that imports the package can say `must only panic explicitly`, but not `must not panic`, since Stet can't prove the package's guards again from there.

## What's only tested
- New placements are the same in every release. tests/pinned.txt pins over 5,000 of them, and test/reference.py works those out again without the package. No repair is pinned.
- First copies follow weight, and an even tree shares all copies evenly.
- Which old copies a repair or a limited rebalance removes, and how few new ones a repair makes, are tested in random trees of up to 39 devices. So is the rule that a repair with steps gains something, and that a second repair has nothing to do.
- The same trees test that a source is the nearest, that asking for more copies only adds to the end, and that a changed tree places keys like a new one.
- The functions on this page keep a true record, through random histories of six devices.
- The order of devices, steps and unmet parts in an answer, and which error a bad call gets, are tested too.
- A program that imports the package can be proved. slow/import.sh tries two.
