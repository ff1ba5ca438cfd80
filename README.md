# replicas

A Stet package that places each key's copies across a tree of failure domains, such as regions and racks, by rendezvous hashing. It follows a spreading rule, and audits and repairs placements that already exist. It does no input or output, so every process that has the same tree gets the same answers.

Add it with `stet add PATH/TO/replicas local/replicas`, and then:

```stet
import local/replicas { Device, Rule, Tree }

fn main() {
  var tree = Tree.new(["region", "rack"], [
    Device { name: "eu-1", path: ["europe", "rack-a"] },
    Device { name: "eu-2", path: ["europe", "rack-b"], weight: 2 },
    Device { name: "us-1", path: ["america", "rack-a"] },
    Device { name: "us-2", path: ["america", "rack-b"] },
  ])

  rule = Rule { copies: 3, spread: [:at_least(2, "region"), :at_most_per(1, "rack")] }
  placement = tree.place("photos/42.jpg", rule)
  match placement {
    :complete(devices) => Console.print("write to {devices.join(", ")}")
    :partial(_, unmet) => for part in unmet { Console.print("unmet: {part}") }
  }

  holders = placement.devices()
  tree.mark_down(holders[0])
  repair = tree.repair("photos/42.jpg", holders, rule)
  for step in repair.steps {
    match step {
      :add(device) => Console.print("copy from {repair.sources[0]} to {device}")
      :remove(device) => Console.print("remove from {device}")
    }
  }
}
```

demo/main.stet goes on to lose a whole region.

| Call | What it does |
|-|-|
| `Tree.new(levels, devices)` | Builds a tree, with its levels from widest to narrowest. A device has a unique name, a path with a name for each level, and a weight of at least 1, which is the default. Two regions can each have a "rack-a". |
| `mark_down(name)`, `mark_up(name)`, `is_up(name)` | Change or read a device's state. Marking an unknown device fails. |
| `place(key, rule)` | Returns `:complete(devices)` or `:partial(devices, unmet)`. The key's favorite device is first, and asking for more copies only adds to the end. |
| `audit(holders, rule)` | Lists the parts of the rule that copies on those devices don't meet. Down, unknown and repeated devices don't count as copies. |
| `repair(key, holders, rule)` | Returns the working copies (`sources`), the `steps` to take in order, and the placement `after` them. Stop if an addition fails. It fails with `NoWorkingCopy` if there's nothing to copy from. |

A call fails with a `RuleError` if its rule names an unknown level, or asks for more domains than copies.

## What to expect
- **Rules.** `:at_least(n, level)` asks for n different domains, and `:at_most_per(n, level)` limits the copies in each. Copies are spread only as far as the rule says, so two may share a rack unless it forbids that.
- **When a rule can't be met,** `place` keeps the "at most" limits, even if that means fewer copies. `repair` aims for the same, but won't remove a copy from a key that would then be short of them, or further from an "at least" than it was. So it can leave a domain crowded, even by adding a copy there for spread, and `after` says so. It removes the copies that crowd the most, looking at wider levels first. But new copies on other devices might still have left the key less crowded.
- **When a device goes down,** its copy is replaced and the key's others stay, though their order may change. A repair makes as few new copies as it can. The exception to both is a rule with an "at most" on a wider level than one of its "at least"s, where more copies may move.
- **A repair never touches a device that's down.** When that's back, repair again with it among the holders, and the extra copy is removed. That's usually the stand-in, so only list the device if its copy is up to date.
- **Record where each key's copies are.** A repair leaves good copies where it finds them, so its `after` can differ from what `place` returns, and it never moves them to a new device to even out the load.
- **Load.** Keys' first copies are shared among the working devices by weight. Later copies are shared evenly in an even tree. In any other, light devices and small domains get more than their share, even where the rule would allow better. With three copies and weights of 1, 1, 1, 1, 1, 1 and 3, each light device gets 12% too many. With three copies in two regions, of 4 and 8 devices, the small region gets 24% too many.
- **Adding, removing or reweighting a device** takes a new tree, in which every device starts out up. It changes the weights of the domains above it, so it also moves some keys between other devices. For an outage, use `mark_down`, which doesn't.
- **Speed.** A call scores only the children of the branches that it enters. In bench/main.stet, placing three copies takes about 4 µs among 1,024 devices (4 × 16 × 16), and 130 µs among a million (10 × 1,000 × 100). The time also grows with the square of the number of copies.

## What's proved
These hold for every tree, rule and key.
- No call panics or loops forever, unless memory runs out. `stet add` proves that again, which takes about two minutes.
- A tree is accepted exactly when its levels' names differ, its devices' names differ, and each path has a name for each level.
- The same devices make an identical tree, and so the same placements, in whatever order they're declared. If they're refused, it's with the same error.
- An audit lists exactly the unmet parts of the rule, with the right names and numbers, and is empty exactly when the rule is met.
- A placement, new or repaired, is on different devices that are all up. It's complete exactly when an audit of it is empty, and otherwise carries that audit's list.
- **If any working devices meet the rule, a new or repaired placement does.** Otherwise it has as many copies, and comes as close to each "at least", as any working devices that keep the "at most" limits.
- A new placement never exceeds an "at most", or the rule's count of copies.
- Marking a device as down leaves the placement of a key that had no copy there exactly as it was. It leaves a repair exactly as it was too, unless the device is among the holders, or the repair would have added a copy there.
- If a key's working copies meet the rule, its repair has no steps.
- A repair's steps lead from its sources to its `after`, with every addition before any removal, and none of them twice. It only removes a copy if at least the rule's count remains. It ends with no extra copy, and no further from any "at least" than the key was.
- The descent picks the same devices as a scan of all the devices' scores would (favorites.stet).

The proofs are about one release. They say nothing of which scores the hashes give, or how fast a call is, and they take the claims of Stet's standard library and of `xxh` as given. proofs/counting.stet and proofs/passes.stet have the argument that a search never needs to backtrack.

Your own claims can rest on those of `place` and `repair`, as the program in slow/import.sh shows. But a program that says `must not panic` is refused, since Stet can't prove the package's guards again from there. It can say `must only panic explicitly` instead.

## What's only tested
- **That placements are the same in every release.** tests/pinned.txt pins the devices for over 5,000 cases, with long keys, "at most" limits, trees of 0 to 5 levels, devices that are down, and tied scores. test/reference.py works them out again without the package, and needs Python 3. No repair is pinned.
- That first copies follow weight, and that an even tree shares all copies evenly.
- In random trees of up to nine devices, against a search of every alternative where that's needed: how few copies move, that asking for more copies only adds to the end, that a key would be no less crowded if its repair removed other copies, and that a key which a repair leaves short has no other device that it could use without crowding a domain.
- In random trees of up to 39 devices: that a second repair has nothing to do, and that the order of the holders doesn't change which devices a repair ends with.
- The order of an audit's list, and which error a bad tree or rule gets.
- That a program which imports the package can be proved. slow/import.sh tries two, and takes about six minutes, so the gate doesn't run it. Run it after changing a proof.
