# Reviews

The bugs in both reviews below have since been mended, and so has the way that README.md kept its record. For the second review's third bug, it was NOTES.md that changed. tests/choosing.tests and demo/upkeep.tests have the cases.

## 2027-01-07, at 5580e1e

### What I tried
- Four million random trees of 0 to 4 levels and up to 50 devices, with odd names, extreme weights, and devices that are down or draining. In half of them, which had up to 10 devices, I compared each repair with every other choice of devices. That found the two bugs below.
- In the same trees: a second repair, limits of 1 and 2 until the key came to rest, one more copy, and `with_devices` in another order. No key went round in circles, and none made more copies with a limit than without.
- An empty tree, the largest count of copies, the load by weight, a million devices with and without levels, and 5,000 copies of one key. The slowest was marking down all of a million devices under one parent, which took 14 s.
- slow/import.sh, which passes.

### Bugs
Neither loses data, and both answers report their state truly. I only saw them with an "at most" on a wider level than an "at least". All weights are 1.

**1. A repair removes a healthy copy, and keeps a draining one that the rule doesn't need.**
- Input: the levels are region and rack, and the devices e1 (eu, a), e2 (eu, a), e3 (eu, b) and u1 (us, a). Mark e3 and u1 as draining. The rule is three copies, in at least two racks, with at most two in a region. Repair or rebalance "k2" on e1, e2, e3, u1.
- Right answer: remove e3. An audit of e1, e2, u1 is empty, and NOTES.md says that when a repair has more copies than it needs, "draining ones are the least preferred".
- What it did: it removes e1, and ends complete on e2, e3, u1. Another rebalance has no steps, so e3 can't be unplugged. Of the keys "k0" to "k999", 529 lose e1 or e2 in this way, and the rest lose e3.

**2. A repair removes the only copy in a rack, and so misses an "at least" that it could have met at no cost.**
- Input: the levels are region, zone and rack, and the devices e1 (eu, x, a), e2 (eu, x, b), e3 (eu, y, a), u1 (us, x, a) and u2 (us, x, a). The rule is four copies, in at least four racks, with at most one in a zone, which can't all be met. Repair or rebalance "k1" on e1, e2, u1, u2.
- Right answer: add e3, and remove u1 or u2. That leaves four racks, and one zone with two copies. NOTES.md says that a repair chooses among crowded copies "by how far they're over the limits, then by how widely they're spread", and the comment on `repair` says that it meets as much of the rule as it safely can.
- What it did: it adds e3, removes e1, and ends on e2, u1, u2, e3. That has just as many regions and zones, and one zone with two copies, but only three racks, which it reports as unmet. Another repair has no steps. Each of "k0" to "k999" loses e1 or e2.

### For the owner to decide
README.md or NOTES.md allows each of these, but they could hurt a user. Below, "the rule" is that of bug 1.
- **An outage can cost two new copies where one would do.** With the rule, on 96 devices (3 × 4 × 8), 30 of the 1,917 keys that lost a copy on one device also moved a healthy copy. On 16 devices (2 × 2 × 4), 491 of 11,363 did.
- **A limit can make a key break a rule that it met.** Take e1 and e2 (eu, a), e3 (eu, b), u1 and u2 (us, a) and u3 (us, b), and four copies in at least three racks, with at most two in a region. With a limit of 1, "k32" on e1, e3, u1, u2 adds e2 and removes u2. That leaves three copies in eu until the key's next turn.
- **A repair can break an "at most" that the key kept.** With the rule, and only e1, e2 and e3 of bug 1, a key on e1, e2 gets a third copy in eu.
- **A copy that was down displaces its stand-in, even if it has missed writes.** README.md warns of this for a repair. But its `follow` leaves a down device in the record, so `rebalance_all` and `rebalance_some` remove the stand-in once that device is back. That's only safe if a key's data never changes.
- **Small domains fill early.** With three copies in two regions, of 4 and 8 devices, the small region gets 24% more than its share.
- **A weight or count of 0, or a negative limit, stops the calling program,** and isn't a failure that it can catch. A weight read from a file, or an overspent budget, could be one.

## 2027-01-07, at 7eac244

### What I tried
- Seven million random trees of 1 to 4 levels and up to 11 devices, with some down or draining. I compared each repair with every other choice of devices, by what NOTES.md says a repair prefers, and looked hardest at rules that can't be met and have no "at most" on a wider level than an "at least". That found the bugs below.
- In the same trees, a repair that's cut short at each step and run again, which never made more copies in all. Repeated limited rebalances never came to rest on plainly worse copies than one without a limit. A key that had its whole placement and extra copies always kept the placement.
- README.md's own functions on 96 devices and 60,000 keys, with racks dropped and added again. Also a renamed region, all weights scaled up (which moves nothing), a source that goes down during a repair, and where a dead device's copies go.
- The pinned placements as JavaScript, as Wasm and optimized, which all agree. Keys that are also the names of domains or devices.
- The time of a repair against a placement, in flat trees, and with 2,000 crowded copies among a million devices (35 ms).

### Bugs
None loses data, and each answer reports its state truly. All three need a rule that can't be met. Unlike the last review's, they need no "at least", so check them separately when those are mended. All weights are 1, and a rebalance gives the same answers as the repair.

**1. A repair removes the only copy in a rack, and keeps two in another.**
- Input: the levels are region and rack, and the devices e1 (eu, a), e2 (eu, a), e3 (eu, b) and e4 (eu, c). The rule is three copies, with at most two in a region. Repair "k11" on e1, e2, e3, e4.
- Right answer: remove e1 or e2, which leaves three racks. Any choice is one over the limit, and NOTES.md says that a repair which has to keep crowded copies then goes "by how widely they're spread, and only then by the key's preference".
- What it did: it removes e4, and ends on e1, e2, e3, in two racks. Another repair has no steps. Of the keys "k0" to "k999", 155 lose e3 or e4 in this way. With at most one in a region, none does.

**2. A repair removes a healthy copy and keeps a draining one, though that's no less crowded and no more widely spread.**
- Input: the levels are region and rack, and the devices e1 (eu, a), e2 (eu, a), e3 (eu, b), u1 (us, a), u2 (us, a) and u3 (us, b). Mark u2 and u3 as draining. The rule is five copies, with at most two in a region. Repair "k0" on all six.
- Right answer: remove u2. The regions are alike, so removing u2 or e1 leaves four racks, and one region that's one over its limit. NOTES.md says that "draining ones are the least preferred".
- What it did: it removes e1, and keeps u2 and u3. Another repair has no steps. Of "k0" to "k999", 335 lose e1 or e2 in this way. Another 164 lose u3, and so a rack, as in bug 1.

**3. A repair makes a copy just to be less crowded, which NOTES.md rules out.** The answer looks sensible, so it may be the note that's wrong.
- Input: the only level is region, and the devices e1, e2 and e3 (eu) and u1 (us). The rule is three copies, with at most one in a region. Repair "k0" on e1, e2, e3.
- Right answer: no steps, going by NOTES.md's "A repair that can't meet the rule doesn't make copies just to be less crowded". The key has three copies, and the rule has no "at least".
- What it did: it adds u1, removes e3, and ends partial with two copies in eu. Each of "k0" to "k999" gets a new copy.

### For the owner to decide
README.md allows each of these, but they could hurt a user. Below, "the rule" is three copies, in at least two regions, with at most one in a rack.
- **README.md's own functions can lose a key, if new devices reuse the names of dead ones.** This is worse than the last review found, since it needs no write and no `mark_up`. `follow` never drops a dead device from the record, and a name that's added again starts up, so the empty device counts as a copy.
  - In the ticket's tree, with the rule, "k7" is on s1, u1, s2. Drop s1 and s2 by `with_devices`, and `rebalance_all` copies it to e1 and e2. Then `add_rack` with a new, empty s1 and s2 copies nothing, removes e1 and e2, and ends complete. Only u1 has the data.
  - On 96 devices (3 × 4 × 8), I dropped one rack in each region, rebalancing after each, and added all three again. Of 60,000 keys, 36,664 had fewer than three real copies, and 227 of those had none. Every audit was empty.
  - README.md says to list a returning device only if its copy is up to date, but that's about repairs, and its section on adding and retiring never says to clear a dead device from the record.
- **Renaming a domain moves much of the data.** On the same cluster, changing one region's name from "g0" to "G0" made 74,941 new copies, of 180,000. README.md only warns that adding, removing or reweighting a device moves keys.
- **`source_for` can name a device that it knows is down.** In the ticket's tree, rebalance "k7" on u1, e1, e2, and then mark u1 as down. The source for s1 is still u1, though e1 and e2 are up. A caller has to rebalance again to get another.
- **A repair can take 50 times as long as a placement, even with nothing to do.** With 20 copies among 10,000 devices and no levels, it took 13 ms a key, and `place` 0.26 ms. With three copies they're close. README.md gives no time for a repair, and a rebalance is one whenever a placement would be partial.
