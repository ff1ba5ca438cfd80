# replicas

A Stet package that places each key's copies across a tree of failure domains, such as regions and racks, by rendezvous hashing. It follows a spreading rule, and audits, repairs and rebalances placements that already exist. It does no input or output, so every process that has the same tree gets the same answers.

Add it with `stet add PATH/TO/replicas local/replicas`, and then:

```stet
import local/replicas { Device, Limit, NoWorkingCopy, Repair, Rule, Tree }

fn main() {
  var tree = Tree.new(["region", "rack"], [
    Device { name: "eu-1", path: ["europe", "rack-a"] },
    Device { name: "eu-2", path: ["europe", "rack-b"], weight: 2 },
    Device { name: "us-1", path: ["america", "rack-a"] },
    Device { name: "us-2", path: ["america", "rack-b"] },
  ])

  rule = Rule { copies: 3, spread: [:at_least(2, "region"), :at_most_per(1, "rack")] }
  placement = tree.place("photos/42.jpg", rule)
  match placement {
    :complete(devices) => Console.print("write to {devices.join(", ")}")
    :partial(_, unmet) => for part in unmet { Console.print("unmet: {part}") }
  }

  holders = placement.devices()
  tree.mark_down(holders[0])
  repair = tree.repair("photos/42.jpg", holders, rule)
  for step in repair.steps {
    match step {
      :add(device) => Console.print("copy from {tree.source_for(repair, device)} to {device}")
      :remove(device) => Console.print("remove from {device}")
    }
  }

  // The key has enough working copies again, so its record drops the one that's down.
  if repair.after.devices().size >= rule.copies {
    Console.print("record {repair.after.devices().join(", ")}")
  }
}
```

demo/main.stet goes on to lose a whole region. **A wrong record of a key's copies can lose it,** so keep yours as the sections below show.

| Call | What it does |
|-|-|
| `Tree.new(levels, devices)` | Builds a tree, with its levels from widest to narrowest. A device has a unique name, a path with a name for each level, and a weight of at least 1, which is the default. Two regions can each have a "rack-a". |
| `with_devices(devices)` | Returns a tree with the same levels and a new list of devices, which is accepted or refused as by `Tree.new`. A device whose name is in both keeps its marks, even if its path or weight changed. Others start up and not draining. |
| `mark_down(name)`, `mark_up(name)`, `is_up(name)` | Change or read a device's state. Marking an unknown device fails. Before `mark_up`, see "When a device comes back", below. |
| `mark_draining(name)`, `clear_draining(name)`, `is_draining(name)` | The same for a second mark, which is separate from up or down. A draining device gets no new copies, but while it's up, those that it has still count and can be copied from. |
| `place(key, rule)` | Returns `:complete(devices)` or `:partial(devices, unmet)`. The key's favorite device is first, and asking for more copies only adds to the end. |
| `audit(holders, rule)` | Lists the parts of the rule that copies on those devices don't meet. Down, unknown and repeated devices don't count as copies. |
| `repair(key, holders, rule)` | Returns the working copies (`sources`), the `steps` to take in order, and the placement `after` them. Stop if an addition fails. It fails with `NoWorkingCopy` if there's nothing to copy from. |
| `rebalance(key, holders, rule)` | Takes and returns what `repair` does, but ends on exactly what `place` returns, even if the copies already met the rule. It adds the missing devices in that order, and then removes the other working copies in the order given. If `place` would be partial, it returns the repair. |
| `rebalance_up_to(key, holders, rule, limit)` | A rebalance that makes at most `limit` new copies, which is 0 or more. If `rebalance` makes no more than that, it returns exactly the same. Otherwise see "Moving a little at a time", below. |
| `source_for(repair, name)` | Names the device to copy from, for an addition in a repair or a rebalance. Of the working copies in the order given, and then those that earlier steps added, it's the first whose path begins with the most names in common with the new device's. It fails with `NoSource` if no step adds that device. |

A call fails with a `RuleError` if its rule names an unknown level, or asks for more domains than copies.

## Adding a rack and retiring a device
Change the tree, and then rebalance every key. Here `held` is your record of where each key's copies are.

**The package can't know what a device holds.** It counts every device that you list for a key, and that's up, as a good copy. If that device is empty or out of date, a repair or a rebalance may copy from it and remove the real copies, and an audit will find nothing wrong. So keep your record by two rules, as these functions do:
- A device that you add starts empty, so no key's record lists it, whatever its name. Change the record before any process uses the new tree.
- Once a key's steps leave it with as many working copies as the rule asks for, its record lists only those. Until then it keeps the others, since they may come back.

```stet
type Held = Map<Text, List<Text>>

// `devices` are those that the tree has now, and `rack` has every one that's being added.
fn add_rack(edit tree: Tree, devices: [Device], rack: [Device], edit held: Held, rule: Rule) {
  larger = tree.with_devices(devices + rack)

  // A new device is empty, even if it has the name of one that held copies.
  names = Set.of(rack.map(device => device.name))
  for _, edit holders in held { holders.retain(holder => not names.has(holder)) }
  tree = larger
  rebalance_all(tree, edit held, rule)
}

// Returns true if the device is empty, and so can be unplugged.
fn retire(edit tree: Tree, device: Text, edit held: Held, rule: Rule) -> Bool {
  tree.mark_draining(device)
  rebalance_all(tree, edit held, rule)
  if held.any((_, holders) => holders.has(device)) { return false }
  tree.mark_down(device)
  true
}

fn rebalance_all(tree: Tree, edit held: Held, rule: Rule) {
  for key, edit holders in held {
    moves = tree.rebalance(key, holders, rule) catch NoWorkingCopy(_) {
      Console.print("{key} has no working copy")
      continue
    }

    follow(tree, key, moves, edit holders, rule)
  }
}

fn follow(tree: Tree, key: Text, moves: Repair, edit holders: List<Text>, rule: Rule) {
  forget_replaced(tree, edit holders, rule)
  for step in moves.steps {
    match step {
      :add(device) => {
        // If the copy fails, take no more of this key's steps.
        Console.print("copy {key} from {tree.source_for(moves, device)} to {device}")
        holders.push(device)
        forget_replaced(tree, edit holders, rule)
      }
      :remove(device) => {
        holders.retain(holder => holder != device)
        Console.print("remove {key} from {device}")
      }
    }
  }
}

// Once a key has enough working copies, those on devices that are down or gone no longer count.
fn forget_replaced(tree: Tree, edit holders: List<Text>, rule: Rule) {
  working = holders.filter(holder => tree.is_up(holder))
  if working.size >= rule.copies { holders = working }
}
```

A rebalance can be cut short after any step. Run it again with the copies that the key has by then.

**It's safe to unplug a device** once every process that places keys has it marked as draining, the writes that they began before that are in your record, and no key in that record has a copy there. Keep it up until then, since a device that's down is neither copied from nor emptied.

**A rebalance that ends `:complete` may not have emptied it,** so check your record. While a new placement would be partial, a rebalance is a repair, and that would rather keep a draining copy than make a new one. Add devices or bring them back up, and then rebalance again.

**Leave an emptied device in the tree, marked down.** That moves no other key. Dropping it from the tree changes the weights of the domains above it, so the next rebalance moves keys that never had a copy there. With 96 devices and 60,000 keys, emptying one made 1,843 new copies, and dropping it then made 3,530 more.

## When a device comes back
**Before you mark a device as up, check each key whose record still lists it.** Those keys were short of copies, or haven't been visited since it went down. If its copy is gone or has missed a write, take the device out of that key's record. If that's a key's last copy, it's for you to say whether old data is better than none.

```stet
// `current` has the keys whose copies are still on the device, and have missed no write.
fn bring_back(edit tree: Tree, device: Text, current: Set<Text>, edit held: Held) {
  for key, edit holders in held {
    if not current.has(key) { holders.retain(holder => holder != device) }
  }

  tree.mark_up(device)
}
```

**Copies that it holds and your record doesn't list are leftovers.** No step will ever remove them. Don't read them or put them back in the record, and delete them before you mark the device as up, since from then on it may get new copies of the same keys. An addition has to overwrite whatever it finds there. Then rebalance every key.

## Moving a little at a time
To share a budget of new copies among many keys, give each a limit out of what's left. Run this again, with a new budget, until it returns 0.

```stet
// Makes at most `budget` new copies in all, and returns how many keys have further to go.
fn rebalance_some(tree: Tree, edit held: Held, rule: Rule, budget: Limit) -> Int {
  var left = budget, unfinished = 0
  for key, edit holders in held {
    // Each key gets one new copy at most. Pass `left` to let it take all that it needs. Carry on
    // once the budget is spent, since a key that has all of its new copies can still drop old ones.
    moves = tree.rebalance_up_to(key, holders, rule, min(left, 1)) catch NoWorkingCopy(_) {
      Console.print("{key} has no working copy")
      continue
    }

    follow(tree, key, moves, edit holders, rule)
    left -= moves.steps.count(step => step is :add(_))
    if not tree.rebalance(key, holders, rule).steps.is_empty() { unfinished += 1 }
  }

  unfinished
}
```

**A key has further to go if a rebalance without a limit still has steps for it.** `:complete` only says that its copies meet the rule, and a limit of 0 may give no steps to a key that has yet to move. The budget goes to keys in the order that you visit them, so repair those that are short of copies first.

When the limit holds some additions back:
- The answer makes the first of the additions that `rebalance` would, as many as the limit.
- Then each new copy in turn replaces an old one, so long as the key has more working copies than the rule asks for. Of those that `rebalance` would remove, it's the one whose path begins with the most names in common with the new device's, and on a tie the first in the order given.
- An old copy is passed over, for the next nearest, if the key would be further from an "at least" without it than it was before the rebalance.
- It ends on the copies that stay, in the order given, and then the new ones, and is complete or partial as an audit of those says. So on its way a key may have too few copies or too many, and even one that met the rule may crowd a domain, if a copy was passed over.

## What to expect
- **Rules.** `:at_least(n, level)` asks for n different domains, and `:at_most_per(n, level)` limits the copies in each. Copies are spread only as far as the rule says, so two may share a rack unless it forbids that.
- **When a rule can't be met,** `place` keeps the "at most" limits, even if that means fewer copies. `repair` aims for the same, but won't remove a copy from a key that would then be short of them, or further from an "at least" than it was. So it can leave a domain crowded, even by adding a copy there for spread, and `after` says so. It removes the copies that crowd the most, looking at wider levels first, and moves a crowded copy if another device has room for it. But new copies on other devices might still have left the key less crowded.
- **A repair that has steps gains something.** It leaves the key closer to the rule's count, an "at least" or an "at most". Nor does it remove one copy and keep another, if the other way round would be better in one of these ways and worse in none: closer to an "at least", less crowded, on fewer draining devices or, if the key ends crowded, more widely spread.
- **When a device goes down,** its copy is replaced and the key's others stay, though their order may change. If the rule can be met, a repair makes as few new copies as it can. The exception to both is a rule with an "at most" on a wider level than one of its "at least"s, where more copies may move.
- **A repair never touches a device that's down.** Once its copy has been replaced, your record drops it. When the device is back, a repair leaves the stand-in where it is, and a rebalance copies the key to the device again before it removes the stand-in.
- **When a device is draining,** `place` treats it as down. A repair still leaves copies that meet the rule alone, but prefers draining ones least, so it keeps none if the key's other copies can meet the rule by themselves.
- **Record where each key's copies are.** A repair leaves good copies where it finds them, so its `after` can differ from what `place` returns, and it never moves them to a new device to even out the load. Only a rebalance does.
- **Load.** Keys' first copies are shared among the working devices by weight. Later copies are shared evenly in an even tree. In any other, light devices and small domains get more than their share, even where the rule would allow better. With three copies and weights of 1, 1, 1, 1, 1, 1 and 3, each light device gets 12% too many. With three copies in two regions, of 4 and 8 devices, the small region gets 24% too many.
- **Adding, removing or reweighting a device** changes the weights of the domains above it, so it also moves some keys between other devices. For an outage, use `mark_down`, which doesn't.
- **Speed.** A call scores only the children of the branches that it enters. In bench/main.stet, placing three copies takes about 4 µs among 1,024 devices (4 × 16 × 16), and 130 µs among a million (10 × 1,000 × 100). A rebalance takes about as long, with or without a limit, and `with_devices` as long as building a tree, which is a second for a million devices. A key's time also grows with the square of the number of copies, and most steeply when a limit holds some back: replacing 1,000 of one key's copies then takes half a second. A repair that has to leave a key crowded is slower too, since it compares each copy that goes with each that stays. That hardly shows with three copies, but cutting 400 down to 200 takes 10 to 35 ms among a million devices, and 4,000 down to 2,000 can take 4 seconds.

## What's proved
These hold for every tree, rule and key.

**Every call**
- No call panics or loops forever, unless memory runs out. `stet add` proves that again, which takes about two minutes. But a weight or count below 1, or a negative limit, panics in your own code before the call, so check numbers that come from outside.
- An audit lists exactly the unmet parts of the rule, with the right names and numbers, and is empty exactly when the rule is met.
- A placement, whether new, repaired or rebalanced, is on different devices that are all up. It's complete exactly when an audit of it is empty, and otherwise lists the same unmet parts as that audit.
- No new placement has a draining device, and no step adds a copy to one. No step touches a device that's down or unknown.
- Following the steps of a repair or a rebalance takes a key from `sources` to `after`. Every addition comes before any removal, and no step comes twice.
- Every addition has a source, which is up and has a copy by then. That it's the nearest is only tested.

**Trees**
- A tree is accepted exactly when its levels' names differ, its devices' names differ, and each path has a name for each level. That goes for a changed tree too, which has the same levels, the new devices, and the marks of those that stayed.
- `Tree.new` makes an identical tree, and so the same placements, in whatever order the devices are declared. If they're refused, it's with the same error. That a changed tree places keys like a new one is only tested.
- Marking a device changes no other device's marks. Marking it as draining doesn't change whether it's up, nor the other way round.

**Placing and repairing**
- **If the working devices that aren't draining can meet the rule, a new or repaired placement does.** If they can't, no choice of them that keeps the "at most" limits has more copies, or comes closer to any "at least". For a repair, the key's own draining copies count among those devices.
- A new placement never exceeds an "at most", or the rule's count of copies. It has the same devices as if every device in the tree had been scored.
- Marking a device as down or draining doesn't change what `place` returns, unless that included the device. Marking it as down doesn't change a repair either, unless the device is among the holders, or the repair would have added a copy there.
- If a key's working copies meet the rule, its repair has no steps.
- A repair only removes a copy if as many remain as the rule asks for. It ends with no extra copy, and no further from any "at least" than the key was.

**Rebalancing**
- A rebalance, with or without a limit, fails exactly when a repair would.
- **If a new placement would be complete, a rebalance without a limit ends on exactly that, from any working copies.** Otherwise it's exactly the repair.
- **A rebalance never makes more new copies than its limit.** If one without a limit would stay within it, the two give the same answer, or the same error. Otherwise it makes the first of those additions, as many as the limit, and removes no copy that the other would keep.
- **If a new placement would be complete and the limit is at least 1, rebalancing again and again reaches it,** so long as the tree stays the same. That takes at most one round for each of the rule's copies. In all, it makes the same new copies, in the same order, as one rebalance without a limit.
- **After each step of a rebalance, with or without a limit,** the key has as many working copies as it had or as the rule asks for, whichever is fewer, and is no further from any "at least" than it was.

**Which old copies go, and how many, is only tested,** beyond those rules, for a repair and for a rebalance that its limit holds back. So is the promise that a repair with steps gains something. Either call may end over an "at most", and then says so.

The proofs are about one release. They say nothing of which scores the hashes give, or how fast a call is, and they take the claims of Stet's standard library and of `xxh` as given. proofs/counting.stet and proofs/passes.stet have the argument that a search never needs to backtrack.

Your own claims can rest on those of `place`, `repair`, `rebalance` and `rebalance_up_to`, as the program in slow/import.sh shows. But a program that says `must not panic` is refused, since Stet can't prove the package's guards again from there. It can say `must only panic explicitly` instead.

## What's only tested
- **That placements are the same in every release.** tests/pinned.txt pins the devices for over 5,000 cases, with long keys, "at most" limits, trees of 0 to 5 levels, devices that are down, and tied scores. test/reference.py works them out again without the package, and needs Python 3. No repair is pinned.
- That first copies follow weight, and that an even tree shares all copies evenly.
- In random trees of up to nine devices, against a search of every alternative where that's needed: how few copies move, that asking for more copies only adds to the end, that a key would be no less crowded if its repair removed other copies, and that a key which a repair leaves short has no other device that it could use without crowding a domain.
- In random trees of up to 39 devices: that a second repair has nothing to do, and that the order of the holders doesn't change which devices a repair ends with.
- In those trees with draining devices, and in ones with a crowded region: that a repair with steps ends closer to some part of the rule, and that keeping any removed copy in place of another wouldn't be plainly better.
- With draining devices, in random trees of up to nine: that a repair keeps no draining copy if the key's others can meet the rule. In those of up to 39: that a new placement is exactly as if they were down, that a changed tree places keys like a new one with the same marks, the order of a rebalance's additions and of its removals, and which source is named.
- With a limit, in random trees of up to 39 devices: which old copies are replaced, the order of the removals and of the copies that it ends on, and that rebalancing again and again comes to rest even if a new placement would be partial.
- On 96 devices: that rebalances fill a new rack and empty a draining device, that dropping that device moves other keys, and that a budget fills a new region with no more new copies in all.
- That the functions on this page keep a true record. demo/upkeep.tests runs them through random histories of six devices, against what each really holds.
- The order of the unmet parts in an audit or a placement, and which error a bad tree, rule or call gets.
- That a program which imports the package can be proved. slow/import.sh tries two, and takes several minutes, so the gate doesn't run it. Run it after changing a proof.
